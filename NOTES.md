# Notes

## Open questions for the owner
There are none.

## Who may see and do what
- A **visitor** can sign in, reset a password and accept an invitation, and sees nothing else. The sign-in page tells them to ask the cooperative's manager for an invitation.
- A **trader** is someone whom a manager has invited, or who joined before that was needed. They see each week's terms, stock, offers and totals, and their own orders. They order bags, and reduce or cancel their own orders while the week is taking orders.
- A **manager** opens a week and sets its terms, sees every order with its trader's name and email address, sees the roots to harvest, cancels whole orders, stops and reopens ordering, closes the week, and ticks off the orders that are collected. Only they see the store, correct its free bags and set a week's stock. They invite and disable traders, and no trader learns who is disabled.
- An **admin** is a manager who also gives out roles.

## Rules that always hold
1. The batch count is the smallest that, with the week's stock, covers every grade's orders, discounted bags included.
2. Discounted bags never force an extra batch when they're ordered.
3. A trader pays the price that they accepted for each bag, whoever cancels or reduces an order and however the week's prices or stock change.
4. An order is placed at its trader's prices of that moment. If the trader saw others, nothing is ordered.
5. A week's totals are the sum of the bags that are left in its orders that aren't cancelled.
6. A week never needs more batches than the manager says can be made.
7. Orders are placed, reduced and cancelled only while the week is open. Once its Sunday has passed, a trader can do none of those.
8. A closed week never changes.
9. Only a manager opens a week, changes its terms, its stock or its stage, or removes it. Its stock changes only while it's open.
10. Nobody orders in another's name, and managers, who set the prices, don't order at all.
11. Only its trader or a manager sees or cancels an order. Only its trader reduces it, and a manager never does.
12. An order is never erased, and a cancelled one never comes back.
13. Only a manager marks an order as collected, and only after its week is closed. It isn't handed over again unless that's been undone.
14. A full-price bag costs the list price, and a discounted one costs that less the week's discount. The most demanded grade is the one that needs most batches. It's never discounted, not even the odd bags that its last batch leaves over. While a week needs no batch, no grade is most demanded, so all its spare stock is on offer.
15. In a tie, the grade that got there first is the most demanded, which means that it has needed that many batches for the longest. So a grade that overtakes another and then falls back by a cancellation is second again. If the manager changes the proportions or the stock, the leader of that moment counts as first to every batch that it then needs, and the finer of the other two as second. If no grade led, the finer comes first.
16. A trader places at most 500 orders for one week, counting those that are cancelled. A reduced order counts once. After that they can't order from it, even if they cancel.
17. A trader can't cancel an order that their own later discounted bags depend on. They have to cancel those first, or ask a manager. The bags depend on it if, without it, they wouldn't have been on offer then, and wouldn't be now.
    - *Then* is the book that the bags were taken from, with the stock of that time, less this order and the other earlier ones that the trader has since cancelled themselves. Orders of the discounted grade itself are never taken out, so cancelling those earns no credit.
    - *Now* is the present book, with today's stock, less this order, the one with those bags, and the trader's orders after that. It goes by what's on offer to everyone, even if this trader has since given up the discount.
    - In both, orders come out as if they were cancelled, so a tie goes to the grade that really got there first (rule 15).
    - So discounted bags depend on no order if the stock alone covers them, on top of the other orders of their grade, either then or now.
18. An order, a reduction or a cancellation that no rule in these notes forbids is accepted. So a trader can always reduce or cancel their latest standing order while the week takes orders.
19. Nobody joins without an invitation.
20. A trader who cancels an order that has any full-price bags gives up that grade's discount for that week, and pays the list price even for spare bags and stock. Other grades, weeks and traders are unaffected. Cancelling a wholly discounted order gives up nothing, and nor does a cancellation by a manager. Every saved cancellation counts, however old.
21. A trader can't cancel an order that has any full-price bags while a later order of theirs, for the same grade and week, stands with discounted bags. They have to cancel that one first, or ask a manager. That holds even if stock covers the discounted bags, since rule 22 needs it.
22. So no trader comes to hold discounted bags that they ordered after full-price bags of the same grade and week which they themselves cancelled. Any that an earlier release allowed keep their price.
23. Every bag is accounted for, and none is promised twice. For each grade, the free bags plus the stock of unclosed weeks equal what the weeks closed since the store began made, less their orders, plus additions, less write-offs. The store began empty, so weeks that were closed before it add nothing.
24. Free bags are never negative.
25. Closing a week makes all its spare bags free. Bags awaiting collection are never in the store.
26. A week's stock, from 0 to 10,000 bags of each grade, comes out of the free bags. It goes back to them when it's lowered or the week is removed.
27. Only a manager moves bags in or out of the free bags. Each movement is listed with its date and manager, and its week or a reason that isn't blank. None is ever changed or erased.
28. A week that has never had stock has the batches, prices and refusals that it would have with no store. Only closing has a new one, for a question that's out of date (below).
29. An order is reduced to between 1 bag and one fewer than it has. Its full-price bags come off first, and then its discounted ones. It stays one order, and can be reduced again or cancelled.
30. Reducing an order never adds a batch, and never changes another order.
31. The bags that a reduction takes off count as an order that their trader has cancelled, in rules 15, 17, 20, 21 and 22. That stays so if a manager later cancels the rest. Discounted bags that have come off depend on nothing.
32. Only the week that a manager was first shown, or then picked, is opened. The form's week never changes by itself.
33. A printed sheet lists every order, or says that it doesn't.

## Other rules that a user would notice
- A week runs from Monday to Sunday, by Nigeria's clock. There's one book for each, which can be opened up to a year ahead.
- A week is open, then in production, then closed. Production freezes the orders, so that the harvest doesn't move. It can be reopened, but closing is final.
- The manager enters the proportions as whole bags to a batch, with at least one of each grade.
- Prices are whole naira. A discounted price is rounded down, in the trader's favor.
- Nobody pays full price for a bag that's on offer, unless they've given up its discount. Then no screen offers it to them, and the grade's card says why. The week's totals and spare bags read the same for everyone.
- The question before a cancellation or a reduction warns a trader if it would give up a discount that they still have.
- A trader who wants more bags than are on offer gets the spare ones at the discount and the rest at full price, in one order. Only the rest can add a batch.
- A discount that was taken before the app saved what each one relied on is judged only by the present book, when its trader cancels or reduces an earlier order.
- If a discount was taken before orders could be reduced, *then* in rule 17 goes by all the discounted bags that were first ordered, even after some have come off. *Now* goes by those that are left.
- After a cancellation, or when stock is taken back, discounted bags can be all that keeps a batch on the plan. It's still made.
- Two traders acting together can get a discount by cancelling: one orders and cancels, and the other takes the bags that this left spare. The owner accepts that.
- The manager can correct a week's terms until it's closed, and the batch count follows.
- A new week's form starts from the latest week's terms, and shows the first week that can be opened. If its week has since been opened or has ended, nothing opens, the manager is told why, and what they typed stays. The week is in the form's address, so it outlasts a reload. If they had picked it, a reload only quotes the terms that they'd typed.
- A week can be removed only if it's open and nobody has ever ordered from it.
- An order is for up to 10,000 bags of one grade, and can't be increased. One that has a single bag has no Reduce button.
- A reduced order stays where it was in each list, and says "reduced from" with the bags first ordered. Cancelling it takes whatever is left, even if it was reduced after the question was shown.
- Disabling a trader leaves their orders in the book. They count until a manager cancels them, and don't prevent stopping orders. While the trader is disabled, the sheet marks those that aren't cancelled or collected "Trader disabled", on paper too, and an open week says beside "Stop orders" how many there are.
- Bags that are still spare when orders stop are counted, but can't be ordered until the week is closed and they've become another week's stock.
- A week's stock counts in its spare bags, and in how many can still be ordered. Spare stock sells at that week's prices and discount.
- Taking stock back may add batches, and is refused if the week would go over its limit. The form is also refused if that week's stock has changed since it was shown. Saving the same stock moves nothing, and leaves ties as they were.
- A week that needs no batch goes through the usual stages, but nothing tells its traders that bags are being made, or have been. From when its orders stop until it's closed, they read "Being packed", and the week reads "Orders stopped".
- A week that has ended but is still open keeps its stock, which a manager can still set.
- An open week's sheet says what the free bags would save, going by as many as the week may hold.
- The question before closing says how many bags of each grade go to the store. If those numbers have changed meanwhile, the week isn't closed. While it's still in production, the manager is told the new ones, whatever else has changed.
- A correction adds or writes off 1 to 10,000 free bags of one grade, with a reason of up to 200 characters. Spoiled stock is first taken back from its week.
- The store's list has a line for each grade that moved, dated by Nigeria's clock. Its bags are what the free bags gained or lost.
- The sheet shows and prints up to 1,000 orders at a time, and only those that match its search and filters. If the paper has fewer than all of the week's orders, counting cancelled ones, it says above them how many of how many, with the search and filters. So do a trader's printed lists.
- The app takes no payments, and sends no mail about orders.
