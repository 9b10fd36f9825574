# Reviews
These say what each review found at the time. All three bugs have since been fixed. The owner has kept rule 31, and the sheet now marks a disabled trader's orders and says if its printout leaves any out.

## 8 January 2027, after orders became reducible
There's one bug. The examples use a batch of 3 fine, 5 medium and 2 coarse, from 2,200 kg of roots, at ₦40,000, ₦34,000 and ₦30,000, with 15% off, 12 batches at most and no stock. Each starts from an empty week.

### Bug: in a tie, a trader's cancellation can be judged wrongly, either way
Rule 17's *now* is the present book less some orders, and by rule 15 a tie in it goes to the grade that got there first. The program sometimes gives it to the other grade. It's rare, at 15 of about 48,000 random cancellations and reductions: 7 were wrongly accepted, and 8 wrongly refused.

**Wrongly accepted, so that the trader keeps a discount that their cancelled order made.**
1. Ada orders 3 coarse, for ₦90,000.
2. Ada orders 1 fine for ₦34,000, and then 2 fine for ₦68,000.
3. Bola orders 3 medium, for ₦86,700.
4. Ada cancels her coarse.

*Right answer:* it's refused. Without the coarse, her 2 fine weren't on offer then. Nor are they now, since fine and medium each need 1 batch, and fine got there first. The program agrees if she cancels the 2 fine and then the coarse: it quotes her ₦80,000 for 2 fine.

*What it did:* it cancelled the coarse, and she kept the 2 fine at ₦68,000. Reducing the coarse to 1 in step 4 is accepted too.

**Wrongly refused, against rule 18.**
1. Ada orders 27 fine, and then 3 fine.
2. Bola orders 4 coarse, and then Ada orders 1 coarse for ₦25,500.
3. Bola reduces his to 1.
4. Ada cancels her 27 fine.

*Right answer:* it's accepted. Now, 3 fine and Bola's 1 coarse each need 1 batch, and fine got there first, so 1 coarse is on offer. The program agrees if she cancels her coarse and then the 27 fine: it sells her that coarse again for ₦25,500.

*What it did:* it refused, with "Without this order, the discounted bags that you took later wouldn't be on offer."

### For the owner to decide
These follow NOTES.md, but could hurt someone.
- **Taking off one full-price bag costs a trader that grade's discount.** Ada reduces 16 fine to 15, and Bola orders 20 coarse. Ten spare bags of fine then cost her ₦400,000, and anyone else ₦340,000. She's warned, but it may put traders off reducing, which the ticket wants them to do. This and the next are the open question in NOTES.md.
- **A reduction that's in the ticket's range can be refused.** Ada orders 30 fine and then 20 discounted coarse, and can't reduce the fine to 27. A manager can only cancel all 30 for her.
- **A whole harvest can be left with no full-price bag, without two traders agreeing on it.** After those two orders of Ada's, Bola takes 46 discounted medium. Ada can then cancel her fine and keep her coarse at the discount, and 10 batches and 22,000 kg stay on the plan.
- **The harvest can move after orders stop.** With 19 fine ordered and orders stopped, changing a batch to 2 fine takes it from 7 batches to 10. The sheet had said to stop the orders "so that these figures can't change".
- **A disabled trader's orders are still harvested for.** Their 19 fine keep 7 batches on the plan, and the sheet doesn't say that the trader is disabled.

### What was tried, with nothing else found
- **A separate model of NOTES.md, against the built server:** 127,000 random steps by three traders and a manager. They ordered, reduced, cancelled, and changed the terms and the stock, and the weeks were then closed. Prices, refusals, batches and free bags were compared, and the server was killed and restarted between some weeks.
- **Strangers and odd input:** a visitor, another trader and a manager reducing an order; requests from another site; inviting someone twice; a disabled invitation's link; blank and long reasons; dates in the years 1 and 9999; and numbers such as "2,5", "1e1" and "١٢".
- **Races and faults:** five reductions and a manager's cancellation of one order at once, a lost reply followed by a crash, and orders stopping or Sunday ending while the Reduce dialog was open.
- **The largest week,** with 1,500 orders, 500 to a trader. A reduction took 4 ms, and the sheet's data 23 ms.
- **The page:** phone widths from 320 px in Chromium, double taps on "Reduce order" and "Hand over", two managers opening the same week, and what a trader reads in a week that needs no batch.

Data from earlier releases was left to the project's own tests. A real mail relay and backups weren't tried.

## 8 January 2027, a second look at the same code
This review went where the one above didn't, and its examples use the same terms. It found two small bugs, both on a manager's screens. The bug with ties is still open.

### Bug: "Open a week" can open a different week from the one that the manager was shown
1. The week of 4 January is open. Two managers each go to "Open a week", and both forms show the week of 11 January. Neither touches that field.
2. The first, on a phone, scrolls down and changes fine to ₦47,000.
3. The second presses "Open for orders".
4. A few seconds later, the first presses "Open for orders".

*Right answer:* nothing is opened, and the first manager is told that their week has been taken. Those prices were meant for 11 January. The form does stop them if they had picked the week from the list themselves.

*What it did:* in step 3 the first form's week changed to 18 January, off the top of the screen and with no notice. Step 4 opened 18 January for orders, with fine at ₦47,000. Only the dates on the next screen show it. Ada then ordered from that week, so it could no longer be removed.

The field also moves on by a week, with one manager alone, if it shows the present week as Sunday ends and they then come back to the tab.

### Bug: a manager whose closing is refused isn't always told the new numbers
1. Ada orders 19 fine. A manager stops the orders and presses "Close the week". The question says that the store gets 2 fine, 35 medium and 14 coarse.
2. Another manager changes a batch to 2 fine, which makes 10 batches.
3. The first presses "Close it".

*Right answer:* by NOTES.md, "the week isn't closed, and the manager is told the new ones", which are 1 fine, 50 medium and 20 coarse. It does that if the batch count stays the same.

*What it did:* it rightly didn't close the week, but said only "That wasn't saved, because this has changed since you opened it. Please check it and try again." Nothing is lost, and pressing "Close the week" again gives the new numbers.

### For the owner to decide
These break no rule, but could hurt someone.
- **A trader who orders in small steps pays full price for only one bag a batch.** Alone in a week, Ada orders 1 coarse and 4 fine, then 4 coarse and 6 fine five times over, and then 3 coarse and 60 medium. The grades keep overtaking each other, so 106 of her 118 bags are discounted, and she pays ₦3,565,000. The same bags in three orders, with the fine first, cost ₦3,706,000.
- **A printed sheet doesn't say that it's been searched or filtered.** It has the whole week's figures above only the matching orders, so whoever hands out bags from the paper could turn away a trader who has an order.
- **A manager isn't told when an invitation can't be delivered.** If the mail relay refuses the address, inviting succeeds and the person is listed like any other. The mail that does arrive says "You're invited", and its text doesn't say to what or by whom.

### What was tried, with nothing else found
- **Upgrades:** four earlier releases were built, from the first on, and given random orders and cancellations. Each one's data was opened by today's, and also passed through all of them in turn. Orders, harvests, offers and sessions were kept. Going back a release was refused as README.md says, and lost nothing. A tab left open on the last release still ordered.
- **Mail, through a small SMTP server on the same machine:** a relay that's down across a crash, 250 invitations in a row, capitals and line breaks in an address, SITE_URL with and without its last slash, a stranger asking to reset an invited address, and a manager re-inviting an invited admin.
- **The data folder:** a file cut short, changed or missing, and a second server on it. Each was refused at the start. A link to the folder worked.
- **The page in Chromium:** printing on A4, in dark mode too; searching for Yoruba and Hausa names; other time zones and number formats; reloading or going back from a form or a question; ordering before the script has loaded; two managers setting one week's stock; double taps on a filtered sheet; and being demoted or disabled with a screen open. The HTML that the server draws gave a trader or a visitor nobody else's address.
- **Size:** 53 weeks, a trader with 3,320 orders, and a week of 3,000,000 bags at the highest price, whose sales added up. On a sheet of 1,040 orders, "Hand over" took 3 to 5 seconds with the processor slowed four times, as on a cheap phone.

Backups still haven't been tried, since this copy of Stet can't make out/backup. Nor has a relay that needs TLS or a login.
