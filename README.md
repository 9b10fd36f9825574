# Fine, Medium and Coarse

A cassava cooperative's order book for gari. Every batch sifts into fine, medium and coarse bags, so the most demanded grade decides how many batches a week needs, and the other two are left over. Traders see that surplus at a discount as it appears, and can reduce or cancel an order while its week takes orders. The manager sees the roots to harvest, stops the orders, closes the week when the batches are made, and ticks off each order as it's collected. A closed week's spare bags go to the store, and the manager can give them to a later week as stock, which is sold before anything more is harvested.

## Starting it
It's written in Stet, and its tests and `stet run --watch` need Node 22.15 or later.

    ADMIN_EMAIL=you@example.com ADMIN_PASSWORD=a-long-password stet run --watch

Sign in at http://127.0.0.1:8081 with those details, and open a week. Managers can't order, so to try that, you need a trader:
1. Go to People, and invite someone as a trader, with any email address.
2. With no mail relay, the invitation is printed in the terminal. Open its link, such as `http://127.0.0.1:8080/reset#…`, in a private window.
3. Choose a password there, and sign in with that address.

While you work on it:

    stet test           # checks the code and runs its tests
    stet prove          # proves its claims
    stet accept         # records the stored types, after they change

Joining is by a manager's invitation only. Admins give out roles, and can demote or disable each other.

## Reading it
NOTES.md has the rules. share/book.stet works out batches, offers and quotes, share/quote.stet what's left of a reduced order, and src/dependence.stet whether a trader's later discount holds an order or part of one. src/storehouse.stet has the cooperative's store of bags. src/state.stet has the saved data and its rules, src/access.stet says who may do what, and src/requests.stet says when each request is valid and what it saves. The screens are in site/src/, and their tests in src/screens/.

## What's proved, and what's tested
**Proved of the arithmetic,** for any terms, stock and totals:
- The batch count is the smallest that, with the week's stock, covers every grade's total. More stock never adds a batch.
- A grade's spare bags are its stock and what's made, less its orders. With no stock, the batches, the spare bags and the room for orders go by the batches alone, as they did before there was a store.
- An order's discounted bags add no batch. Outside the most demanded grade, an order has full-price bags only if it does add one, unless its trader has given up the discount. A cancellation never adds one.
- A quote's full-price bags cost the list price. Its discounted bags cost that less the week's percentage, rounded down, and are never free. Its total is the sum of the two.
- Reducing an order leaves just the bags asked for, each at the price that it had, and takes the full-price ones off first. The total never rises, and reducing in two steps leaves the same as in one.
- The most demanded grade is never offered at the discount. All the spare bags of the others are, except to a trader who has given up that discount. A week has a most demanded grade just when it needs a batch, and bags that the stock alone covers are always on offer.
- In a tie for the most demanded grade, the one that came to need that many batches first wins. No order or cancellation takes that place from it while it still needs them.
- After new proportions or a change of stock, the most demanded grade stays so, unless another needs more batches or none needs any. If there was none before a change of stock, the finer grade wins a tie.
- An order that's cancelled straight away leaves the week's offers as they were, though its trader may have given up a discount.
- A week ends as its Sunday does, by Nigeria's clock.

**Proved of every change that the server can save,** by any route that's added later too:
- A week's totals are the sum of the bags left in its orders that aren't cancelled, and every order has its week. So the arithmetic above is about the real orders.
- Discounted bags never force an extra batch as they're added, and no week goes over its batch limit.
- An order is never erased, and its trader, week and grade never change. It never gains a bag, and each bag that's left keeps the price that was accepted.
- An order loses bags only if it stands and its own trader, who isn't a manager, takes them off while the week is open and hasn't ended. It keeps at least one, loses its full-price ones first, and remembers what was first ordered.
- A new order is placed by a trader, in their own name, while the week is open, and has their quote of that moment. No trader gets past 500 orders in a week.
- A trader gives up a grade's discount for a week by cancelling or taking off full-price bags of it, however long ago, and in no other way.
- A trader can't swap full-price bags for discounted ones of the same grade and week, even by ordering the discounted ones before they cancel or reduce. Swaps that an earlier release allowed are kept.
- Only its trader or a manager cancels an order, only while its week is open, and for good. Only a manager marks one as collected, once its week is closed.
- Only a manager adds or removes a week or changes its terms, its stock or its stage. Its stock changes only while it's open, and a closed week never changes.
- For each grade, the free bags plus the stock of unclosed weeks change by just what the weeks that close have made, less their orders, plus additions, less write-offs. The store starts empty, so every bag is accounted for. Free bags are never negative, since their type can't hold that.
- The free bags are the sum of the movements. Each movement is made by a manager, has their id and the time, and is never changed or erased.

**Proved of each request that changes a week, an order or the store:** if it's accepted, it saves what was asked, and touches no other week or order. These lines say just when it's accepted, apart from the gaps that they name.
- A trader's order is accepted if it's for 1 to 10,000 bags at their present quote, the week is open and hasn't ended, they've placed fewer than 500 orders for it, and the stock and the batches that can be made cover it. It's saved with the quote that they sent.
- While a week is open, a manager can cancel any standing order, but can't reduce one.
- While a week takes orders, a trader can cancel their own standing order, or reduce it to between 1 bag and one fewer than it has. The bags that come off leave the week as a cancelled order's do, so a reduction never adds a batch. They can always do either to their latest standing order. An earlier one is refused only in these two cases:
  - It has full-price bags, and a later order of theirs stands with discounted bags of the same grade and week. That's always refused.
  - Discounted bags that they took later depend on the bags that would go, which means that without those they wouldn't have been on offer then, and wouldn't be now (rule 17 in NOTES.md).
- **In that second case, only "now" is proved,** for ties too. Judging "then" is only tested, and so is listing the trader's orders once each and oldest first. Given those, a trader is refused just when they should be.
- A week's stock can be set just if the week is open, the form is up to date, the free bags are there and the week stays within its limit. The difference comes out of the free bags or goes back to them, and no order changes.
- A correction is refused just if it would write off more than is free. Its types limit its size and its reason.
- Closing a week frees exactly its spare bags, which have to be the numbers that the request gave. Removing one frees its stock.
- Setting stock, correcting the free bags, closing a week and removing one each record one movement, with its week or reason, if any bags moved. No other request about a week or an order touches the store.
- A week is opened once, and can be removed only while it's open and nobody has ever ordered from it. Its terms can change until it's closed, if its limit still covers the orders. It can be closed only after its orders have stopped.
- A standing order can be handed over once its week is closed, and not again unless that's undone.

Which Mondays can be opened is only tested. So is spotting that a manager's form, or the harvest that they saw, is out of date.

It's also proved that the one function by which a query can open an order opens it just for its trader or a manager, and that a visitor's request to join is always refused.

**Where the proofs stop.** They take it that Stet's store works as its authors say, that later orders get later ids, that sign-in finds the right person, and that the ranks in src/roles.stet are right. They're about calls that finish, so a valid request could still panic. The tests look for that with generated requests, and with the largest orders and weeks. What's proved of each request wouldn't bind a new route, which could cancel or reduce an order that a discount depends on, change who wins a tie, name the wrong week in a movement, or close a week that's still open.

**Checked at run time,** but not proved: only a manager sets someone else's name; a week that's being removed has no bags ordered; and the rows that a new release starts with have their weeks and add up, as do its movements. That every bag is accounted for is about changes, so it isn't checked at a start.

**Only tested:**
- Everything on the page, including that it sends the quote that it showed, and what the queries send it, such as the sums of several orders and the weight of roots. That covers the bags and total shown before a reduction, the words for a week that needs no batch, the warning before a discount is given up, and hiding it afterwards. It also covers the store's lists, the numbers in the question before closing, and the batches that the free bags would save.
- Only the week that a manager was first shown, or then picked, is opened.
- A printed list of orders has them all, or says that it doesn't.
- Which orders are marked and counted as a disabled trader's, and that no trader can tell who is disabled.
- A closing that's refused because the spare bags have changed gives the new numbers.
- A trader can't read the store.
- Data from before the store still opens, and its closed weeks add nothing. That test uses the files in src/before_the_store/, which that release saved.
- Orders from before they could be reduced still open, and can be. That test uses the files in src/before_reducing/.
- A trader who is alone in a week, on terms that don't change and with no stock, never has a batch started for a discounted bag. If nobody else acts meanwhile, cancelling or reducing never gets a trader a discount that ordering alone wouldn't, except that a grade keeps its place in a tie (rule 15).
- A trader can't tell who else has ordered, or another's email address.
- Accounts, including that no other request lets a visitor in without an invitation. The generated requests never manage to set a password by a link or to withdraw an invitation, so those have only a scene each.
- What happens in races, lost replies and crashes.

## Stet's parts
The page uses the starter's look, data_table, dialog, menus, toasts, avatar and icons. The batch chart and the pictures of the grades are drawn by hand, since there's no part for charts. Tabs were left out, so that the manager's sheet reads and prints as one page. People are in the starter's list and not a table, since each has only a name and a line under it.

## Putting it online
Stet's pages are experimental, and `stet doc KNOWN.pages` lists their known bugs.

For a hosting service, run `stet release --verify --target x86_64-linux-gnu` and then `stet deploy docker`, which adds a Dockerfile and out/backup. Ship everything in out/, and give it these settings. `stet doc DEPLOY BACKUPS` has the rest.
- HOST=0.0.0.0 serves other machines, and PORT is 8080 by default. HOSTS lists the names that people call it by, separated by commas, such as notes.example.com or a router's nas.lan or nas.fritz.box. The server refuses any other, apart from an address or a local name such as localhost.
- STET_BEHIND_PROXY=https says that a proxy in front of it handles TLS. With no proxy, as on a local network, set it to `none`. Passwords and cookies then travel unencrypted.
- DATA is the folder that it saves in, which has to be on a disk that lasts. After the first start, set DATA_THERE=1, so that it won't start empty if that disk is missing. Back it up with `out/backup --from FOLDER --to NEW_FOLDER`, and never with cp.
- ADMIN_EMAIL and ADMIN_PASSWORD add an admin. Use an address that's yours, since its mail can reset the password. If no admin can sign in, a new address adds another.
- SMTP is the mail relay's HOST:PORT, and SMTP_LOGIN is user:password@HOST if it needs a login. MAIL_FROM is the sender's address, and SITE_URL is where a mail's links lead. Invitations go by mail, so set these before you invite anyone.

Once the store has been used, which closing a week does, a release from before it won't start on the data. Nor will one from before orders could be reduced, once an order has been placed or reduced. So take a backup before you upgrade from either.
