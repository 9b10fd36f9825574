# Fine, Medium and Coarse

This is the order book of a Nigerian cooperative that makes gari, which is toasted cassava granules. Every batch sifts into fine, medium and coarse bags, so the grade that's most in demand decides how many batches a week needs, and bags of the other two are left spare. The app offers those spare bags at a discount, so that more of each harvest is sold.

A **trader** orders bags for a week, and can reduce or cancel an order while that week takes orders. A **manager** sets each week's terms, sees the roots to harvest, and closes the week when its batches are made. Bags that are still spare then go to the cooperative's **store**. The manager can give them to a later week as **stock**, which is used before anything more is harvested. An **admin** is a manager who also gives out roles, and can demote or disable another admin. People join only by invitation.

## Running a first week
The app is written in Stet. Start it from this folder, and it saves its data in data/.

    ADMIN_EMAIL=you@example.com ADMIN_PASSWORD=a-long-password stet run

1. Go to http://127.0.0.1:8080, and sign in with that address and password.
2. Press "Open a week", type these terms, and press "Open for orders".

   | Field | Type |
   |-|-|
   | Bags of fine | 3 |
   | Bags of medium | 5 |
   | Bags of coarse | 2 |
   | Roots for a batch (kg) | 2200 |
   | Most batches in the week | 12 |
   | Fine (₦) | 40000 |
   | Medium (₦) | 34000 |
   | Coarse (₦) | 30000 |
   | Discount on spare bags (%) | 15 |

3. Managers can't order, so go to "People" and invite two traders, Ada at ada@example.com and Bola at bola@example.com. No mail is sent. The terminal prints each one's link instead, which looks like `http://127.0.0.1:8080/reset#…`.
4. Open Ada's link in a private window, and set a password. Press "Sign in with it", and sign in as Ada.
5. Press "Order bags", type 19 in "Bags of fine", and press "Order fine" and then "Place order". It costs ₦760,000. That takes 7 batches, which leave 35 bags of medium and 14 of coarse spare.
6. In the same private window, open Bola's link and sign in as Bola in the same way. Press "Order bags", and coarse now says "14 bags spare, at 15% off". Order 4 of them. They cost ₦102,000 in place of ₦120,000, and add no batch.
7. Back in the first window, go to "Weeks" and press "Manage". This is the week's sheet, which says to harvest 15,400 kg of roots for 7 batches.
8. Press "Stop orders". Once the batches are made, press "Close the week" and then "Close it". The store gets 2 bags of fine, 35 of medium and 10 of coarse, and each order has a "Hand over" button for when its trader comes.

## What's proved, and what's only tested
Stet's prover checks a rule for every possible input, where a test tries only some. The three rules of the brief, SPEC.md, are proved.
1. **The batch count is the smallest that covers every grade's orders,** once the week's stock is used.
2. **Discounted bags never force an extra batch when they're ordered.**
3. **A trader keeps the price that they accepted** for each bag, whoever cancels later.

The first is proved of the arithmetic, and the totals that it's given are proved to be the sum of the week's orders. The other two are proved of every change that the server can save, even by a route that's added later. So are these:
- A new order has its trader's prices of that moment, and no week goes over its limit of batches. A closed week never changes.
- Only a trader orders, and only they reduce their order. Only they or a manager cancel it. Only a manager runs a week, hands over an order or moves bags in or out of the store.
- No trader can swap their full-price bags for discounted ones of the same grade and week.
- Every bag in the store or in a week's stock is accounted for, by a closed week or by a manager's correction.

These are proved of today's code:
- The most demanded grade is never discounted, and the others' spare bags all are, unless the trader has given up that discount (rule 20 in NOTES.md). In a tie, the grade that got there first is the most demanded.
- Each request that changes a week, an order or the store is accepted just when it's valid, and then saves what was asked. So a trader can always cancel their latest order while its week takes orders.
- A query can open an order only for its trader or a manager, and a request to join is always refused.

**Where the proofs stop.**
- A trader can't cancel or reduce an order if a later discount of theirs depends on it (rule 17). Whether that discount would be on offer now without those bags is proved. Whether it would have been when it was taken is only tested, and so is listing the trader's orders once each and oldest first.
- Which Mondays can be opened is only tested. So is spotting that a manager's form, or the harvest that they saw, is out of date.
- A new route wouldn't be bound by the proofs about today's requests. It could break rule 17, change who wins a tie, name the wrong week in the store's list, or close a week that's still open.
- The proofs take it that Stet's database works as its authors say, that later orders get later ids, that sign-in finds the right person, and that the ranks in src/roles.stet are right. They're about calls that finish, so a valid request could still crash, which the tests look for.
- The proofs are about changes, and not about data that an earlier release saved. When a new release starts, it only checks that the saved totals add up.
- Two rules are checked as the server runs, and not proved. Only a manager sets someone else's name, and a week that's being removed has no bags ordered.

**The screens are only tested,** with all that they show and print, such as the weight of roots, and that the page sends the price that it showed. So are accounts and mail, that there's no other way to join, and that a trader can't see the store or tell who else has ordered or is disabled. So are opening older data, races, lost replies and crashes.

## Reading it
NOTES.md has the rules, which the code's comments cite by number.
- share/book.stet works out a week's batches, ties, offers and prices. share/quote.stet has an order's price, and what's left when it's reduced.
- src/orders.stet places, cancels and reduces orders. src/withdrawing.stet has what cancelling and reducing share, and src/dependence.stet has rule 17.
- src/planning.stet opens a week, src/production.stet closes it, and src/storehouse.stet keeps the store.
- src/state.stet has the saved data and its rules, and src/access.stet says who may do what. src/requests.stet tells the prover when each request is valid, and what it saves.
- The screens are in site/src/, and their tests in src/screens/. The helpers that tests share are in src/helpers.tests, and their sample values in share/samples.tests.

Use these commands as you work. The first two need Node 22.15 or later.

    stet run --watch    # serves the app at http://127.0.0.1:8081, and follows your edits
    stet test           # checks the code and runs its tests
    stet prove          # proves its claims
    stet accept         # records the stored types, after they change

## Stet's parts
The page uses the starter's look, data_table, dialog, menus, toasts, avatar and icons. The batch chart and the pictures of the grades are drawn by hand, since there's no part for charts. Tabs were left out, so that the manager's sheet reads and prints as one page. People are in the starter's list and not a table, since each has only a name and a line under it.

## Putting it online
Stet's pages are experimental, and `stet doc KNOWN.pages` lists their known bugs.

For a hosting service, run `stet release --verify --target x86_64-linux-gnu` and then `stet deploy docker`, which adds a Dockerfile and out/backup. Ship everything in out/, and give it these settings. `stet doc DEPLOY BACKUPS` has the rest.
- HOST=0.0.0.0 serves other machines, and PORT is 8080 by default. HOSTS lists the names that people call it by, separated by commas, such as notes.example.com or a router's nas.lan or nas.fritz.box. The server refuses any other, apart from an address or a local name such as localhost.
- STET_BEHIND_PROXY=https says that a proxy in front of it handles TLS. With no proxy, as on a local network, set it to `none`. Passwords and cookies then travel unencrypted.
- DATA is the folder that it saves in, which has to be on a disk that lasts. After the first start, set DATA_THERE=1, so that it won't start empty if that disk is missing. Back it up with `out/backup --from FOLDER --to NEW_FOLDER`, and never with cp.
- ADMIN_EMAIL and ADMIN_PASSWORD add an admin. Use an address that's yours, since its mail can reset the password. If no admin can sign in, a new address adds another.
- SMTP is the mail relay's HOST:PORT, and SMTP_LOGIN is user:password@HOST if it needs a login. MAIL_FROM is the sender's address, and SITE_URL is where a mail's links lead. Invitations go by mail, so set these before you invite anyone.

Once the store has been used, which closing a week does, a release from before it won't start on the data. Nor will one from before orders could be reduced, once an order has been placed or reduced. So take a backup before you upgrade from either.
