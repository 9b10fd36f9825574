# Notes

## Open questions for the owner
There are none.

## Who may see and do what
- A **visitor** can sign in, reset a password and accept an invitation, and sees nothing else. The sign-in page tells them to ask the cooperative's manager for an invitation.
- A **trader** is someone whom a manager has invited, or who joined before that was needed. They see each week's terms, offers and totals, and their own orders. They order bags, and cancel their own orders while the week is taking orders.
- A **manager** opens a week and sets its terms, sees every order with its trader's name and email address, sees the roots to harvest, cancels orders, stops and reopens ordering, closes the week, and ticks off the orders that are collected. They invite and disable traders.
- An **admin** is a manager who also gives out roles.

## Rules that always hold
1. The batch count is the smallest that covers every grade's orders, discounted bags included.
2. Discounted bags never force an extra batch when they're ordered.
3. A trader pays the price that they accepted, whoever cancels and however the week's prices change.
4. An order is placed at its trader's prices of that moment. If the trader saw others, nothing is ordered.
5. A week's totals are the sum of its orders that aren't cancelled.
6. A week never needs more batches than the manager says can be made.
7. Orders are placed and cancelled only while the week is open. Once its Sunday has passed, a trader can do neither.
8. A closed week never changes.
9. Only a manager opens a week, changes its terms or its stage, or removes it.
10. Nobody orders in another's name, and managers, who set the prices, don't order at all.
11. Only its trader or a manager sees or cancels an order.
12. An order is never erased, and a cancelled one never comes back.
13. Only a manager marks an order as collected, and only after its week is closed. It isn't handed over again unless that's been undone.
14. A full-price bag costs the list price, and a discounted one costs that less the week's discount. The most demanded grade is never discounted, not even the odd bags that its last batch leaves over.
15. In a tie, the grade that got there first is the most demanded, which means that it has needed that many batches for the longest. So a grade that overtakes another and then falls back by a cancellation is second again. If the manager changes the proportions, the leader of that moment counts as first to every batch that it then needs, and the finer of the other two as second.
16. A trader places at most 500 orders for one week, counting those that are cancelled. After that they can't order from it, even if they cancel.
17. A trader can't cancel an order that their own later discounted bags depend on. They have to cancel those first, or ask a manager. The bags depend on it if, without it, they wouldn't have been on offer then, and wouldn't be now.
    - *Then* is the book that the bags were taken from, less this order and the other earlier ones that the trader has since cancelled themselves. Orders of the discounted grade itself are never taken out, so cancelling those earns no credit.
    - *Now* is the present book, less this order, the one with those bags, and the trader's orders after that. It goes by what's on offer to everyone, even if this trader has since given up the discount.
18. An order or a cancellation that no rule in these notes forbids is accepted. So a trader can always cancel their latest standing order while the week takes orders.
19. Nobody joins without an invitation.
20. A trader who cancels an order that has any full-price bags gives up that grade's discount for that week, and pays the list price even for spare bags. Other grades, weeks and traders are unaffected. Cancelling a wholly discounted order gives up nothing, and nor does a cancellation by a manager. Every saved cancellation counts, however old.
21. A trader can't cancel an order that has any full-price bags while a later order of theirs, for the same grade and week, stands with discounted bags. They have to cancel that one first, or ask a manager.
22. So no trader comes to hold discounted bags that they ordered after full-price bags of the same grade and week which they themselves cancelled. Any that an earlier release allowed keep their price.

## Other rules that a user would notice
- A week runs from Monday to Sunday, by Nigeria's clock. There's one book for each, which can be opened up to a year ahead.
- A week is open, then in production, then closed. Production freezes the orders, so that the harvest doesn't move. It can be reopened, but closing is final.
- The manager enters the proportions as whole bags to a batch, with at least one of each grade.
- Prices are whole naira. A discounted price is rounded down, in the trader's favor.
- Nobody pays full price for a bag that's on offer, unless they've given up its discount. Then no screen offers it to them, and the grade's card says why. The week's totals and spare bags read the same for everyone.
- The question before a cancellation warns a trader if it would give up a discount that they still have.
- A trader who wants more bags than are on offer gets the spare ones at the discount and the rest at full price, in one order. Only the rest can add a batch.
- A discount that was taken before the app saved what each one relied on is judged only by the present book, when its trader cancels an earlier order.
- After a cancellation, discounted bags can be all that keeps a batch on the plan. It's still made.
- The manager can correct a week's terms until it's closed, and the batch count follows.
- A new week's form starts from the latest week's terms.
- A week can be removed only if it's open and nobody has ever ordered from it.
- An order is for up to 10,000 bags of one grade, and is changed by cancelling it and ordering again.
- Disabling a trader leaves their orders in the book, for a manager to cancel.
- Bags that are still spare when orders stop are counted, but can't be ordered.
- The sheet shows and prints up to 1,000 orders at a time, and only those that match its search and filters.
- The app takes no payments, and sends no mail about orders.
