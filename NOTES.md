# Notes

## Rules that always hold
A trader *withdraws* bags when they cancel their own order or take bags off it. What a manager cancels isn't withdrawn, but bags that its trader had already taken off still are.

1. The batch count is the smallest that, with the week's stock, covers every grade's orders, discounted bags included.
2. Discounted bags never force an extra batch when they're ordered.
3. A trader pays the price that they accepted for each bag, whoever cancels or reduces an order and however the week's prices or stock change.
4. An order is placed at its trader's prices of that moment. If the trader saw others, nothing is ordered.
5. A week's totals are the sum of the bags that are left in its orders that aren't cancelled.
6. A week never needs more batches than the manager says can be made.
7. Orders are placed, reduced and cancelled only while the week is open. Once its Sunday has passed, a trader can do none of those.
8. A closed week never changes.
9. Only a manager opens a week, changes its terms, its stock or its stage, or removes it. Its stock changes only while it's open.
10. Nobody orders in another's name, and managers, who set the prices, don't order at all.
11. Only its trader or a manager sees or cancels an order. Only its trader reduces it, and a manager never does.
12. An order is never erased, and a cancelled one never comes back.
13. Only a manager marks an order as collected, and only after its week is closed. It isn't handed over again unless that's been undone.
14. A full-price bag costs the list price, and a discounted one costs that less the week's discount. The most demanded grade is the one that needs most batches. It's never discounted, not even the odd bags that its last batch leaves over. While a week needs no batch, no grade is most demanded, so all its spare stock is on offer.
15. In a tie, the grade that got there first is the most demanded, which means that it has needed that many batches for the longest. So a grade that overtakes another, and then falls back by a cancellation or a reduction, is second again. If the manager changes the proportions or the stock, the leader of that moment counts as first to every batch that it then needs, and the finer of the other two as second. If no grade led, the finer comes first.
16. A trader places at most 500 orders for one week, counting those that are cancelled, and a reduced one once.
17. A trader can't withdraw bags that a later discount of their own depends on. They have to cancel that order first, or ask a manager. The discounted bags that it still has depend on them if, without them, they wouldn't have been on offer then, and wouldn't be now.
    - *Then* is the book that the discount was taken from, with the stock of that time, less these bags and any that the trader has since withdrawn from earlier orders. Bags of the discounted grade itself are never taken out, so withdrawing those earns no credit.
    - *Now* is the present book, with today's stock, less these bags, the order with the discount, and the trader's orders after that. It goes by what's on offer to everyone, even if this trader has since given up the discount.
    - In both, bags come out as if they were cancelled, so a tie goes to the grade that really got there first (rule 15).
    - So discounted bags depend on nothing if the stock alone covers them, on top of the other orders of their grade, either then or now.
18. An order, a reduction or a cancellation that no rule in these notes forbids is accepted. So a trader can always reduce or cancel their latest standing order while the week takes orders.
19. Nobody joins without an invitation. A visitor can only sign in, reset a password or accept an invitation.
20. No trader comes to hold discounted bags that they ordered after full-price bags of the same grade and week which they've withdrawn. Any that an earlier release allowed keep their price.
    - A trader who withdraws a full-price bag gives up that grade's discount for that week, and pays the list price even for spare bags and stock. Every saved withdrawal counts, however old, and nothing else gives up a discount.
    - A trader can't withdraw a full-price bag while a later order of theirs, for the same grade and week, stands with discounted bags, even if stock covers those. They have to cancel that order first, or ask a manager.
21. An order is reduced to between 1 bag and one fewer than it has, and its full-price bags come off first. It stays one order, and can be reduced again or cancelled. Reducing it never adds a batch or changes another order.
22. Every bag is accounted for, and none is promised twice. For each grade, the store's free bags plus the stock of unclosed weeks equal what the weeks closed since the store began made, less their orders, plus additions, less write-offs. Free bags are never negative.
    - Closing a week makes all its spare bags free. Bags awaiting collection are never in the store.
    - A week's stock, from 0 to 10,000 bags of each grade, comes out of the free bags. It goes back to them when it's lowered or the week is removed.
23. Only a manager sees the store, or moves bags in or out of its free bags. Each movement is listed with its date and manager, and its week or a reason that isn't blank. None is ever changed or erased.
24. Only a manager invites or disables a trader, and no trader learns who is disabled. Only an admin gives out roles.
25. Only the week that a manager was first shown, or then picked, is opened. The form's week never changes by itself.
26. A printed list of orders has them all, counting cancelled ones, or says above them how many of how many it has, with any search and filters.

## Other rules that a user would notice
### Weeks
- A week runs from Monday to Sunday, by Nigeria's clock. There's one book for each, which can be opened up to a year ahead.
- A week is open, then in production, then closed. Production freezes the orders, so that the harvest doesn't move, and can be reopened.
- The proportions are whole bags to a batch, with at least one of each grade. The manager can correct a week's terms until it's closed, and the batch count follows.
- A new week's form starts from the latest week's terms, and shows the first week that can be opened. If its week has since been opened or has ended, nothing opens, the manager is told why, and what they typed stays. The week is in the form's address, so it outlasts a reload. If they had picked it, a reload only quotes the terms that they'd typed.
- A week can be removed only if it's open and nobody has ever ordered from it.
- A week that needs no batch goes through the usual stages, but nothing tells its traders that bags are being made, or have been. From when its orders stop until it's closed, they read "Being packed", and the week reads "Orders stopped". Its manager is asked about handing over the stock if it has any, and otherwise about the harvest as usual.
- The question before closing says how many bags of each grade go to the store. If those numbers have changed meanwhile, the week isn't closed. While it's still in production, the manager is told the new ones, whatever else has changed.

### Orders and discounts
- An order is for up to 10,000 bags of one grade, and can't be increased. One that has a single bag has no Reduce button.
- Prices are whole naira. A discounted price is rounded down, in the trader's favor.
- Nobody pays full price for a bag that's on offer, unless they've given up its discount. Then no screen offers it to them, and the grade's card says why. Every trader sees each week's terms and stock, and the same totals and spare bags.
- A trader who wants more bags than are on offer gets the spare ones at the discount and the rest at full price, in one order.
- The question before a cancellation or a reduction warns a trader if it would give up a discount that they still have.
- A reduced order stays where it was in each list, and says "reduced from" with the bags first ordered. Cancelling it takes whatever is left, even if it was reduced after the question was shown.
- Rule 17 knows less about older discounts. One that was taken before the app saved what each relied on is judged only by *now*. For one that was taken before orders could be reduced, *then* goes by all the discounted bags that were first ordered.
- After a cancellation or a reduction, or when stock is taken back, discounted bags can be all that keeps a batch on the plan. It's still made.
- Two traders acting together can get a discount by cancelling: one orders and cancels, and the other takes the bags that this left spare. The owner accepts that.

### Stock and the store
- A week's stock counts in its spare bags, and in how many can still be ordered. Spare stock sells at that week's prices and discount.
- Bags that are still spare when orders stop are counted, but can't be ordered until the week is closed and they've become another week's stock.
- Taking stock back may add batches, and is refused if the week would go over its limit. The form is also refused if that week's stock has changed since it was shown. Saving the same stock moves nothing, and leaves ties as they were.
- A week that has ended but is still open keeps its stock, which a manager can still set.
- An open week's sheet says what the free bags would save, going by as many as the week may hold.
- A correction adds or writes off 1 to 10,000 free bags of one grade, with a reason of up to 200 characters. Spoiled stock is first taken back from its week.
- The store's list has a line for each grade that moved, dated by Nigeria's clock. Its bags are what the free bags gained or lost.

### People and the manager's sheet
- The sign-in page tells a visitor to ask the cooperative's manager for an invitation. Anyone who joined before that was needed keeps their account.
- The sheet gives each order's trader by name and email address. It shows and prints up to 1,000 orders at a time, and only those that match its search and filters.
- Disabling a trader leaves their orders in the book. They count until a manager cancels them, and don't prevent stopping orders. While the trader is disabled, the sheet marks those that aren't cancelled or collected "Trader disabled", on paper too, and an open week says beside "Stop orders" how many there are.
- The app takes no payments, and sends no mail about orders.
