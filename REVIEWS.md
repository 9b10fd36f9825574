# Reviews

## 8 January 2027, after orders became reducible
There's one bug. The examples use a batch of 3 fine, 5 medium and 2 coarse, from 2,200 kg of roots, at ₦40,000, ₦34,000 and ₦30,000, with 15% off, 12 batches at most and no stock. Each starts from an empty week.

### Bug: in a tie, a trader's cancellation can be judged wrongly, either way
Rule 17's *now* is the present book less some orders, and by rule 15 a tie in it goes to the grade that got there first. The program sometimes gives it to the other grade. It's rare, at 15 of about 48,000 random cancellations and reductions: 7 were wrongly accepted, and 8 wrongly refused.

**Wrongly accepted, so that the trader keeps a discount that their cancelled order made.**
1. Ada orders 3 coarse, for ₦90,000.
2. Ada orders 1 fine for ₦34,000, and then 2 fine for ₦68,000.
3. Bola orders 3 medium, for ₦86,700.
4. Ada cancels her coarse.

*Right answer:* it's refused. Without the coarse, her 2 fine weren't on offer then. Nor are they now, since fine and medium each need 1 batch, and fine got there first. The program agrees if she cancels the 2 fine and then the coarse: it quotes her ₦80,000 for 2 fine.

*What it did:* it cancelled the coarse, and she kept the 2 fine at ₦68,000. Reducing the coarse to 1 in step 4 is accepted too.

**Wrongly refused, against rule 18.**
1. Ada orders 27 fine, and then 3 fine.
2. Bola orders 4 coarse, and then Ada orders 1 coarse for ₦25,500.
3. Bola reduces his to 1.
4. Ada cancels her 27 fine.

*Right answer:* it's accepted. Now, 3 fine and Bola's 1 coarse each need 1 batch, and fine got there first, so 1 coarse is on offer. The program agrees if she cancels her coarse and then the 27 fine: it sells her that coarse again for ₦25,500.

*What it did:* it refused, with "Without this order, the discounted bags that you took later wouldn't be on offer."

### For the owner to decide
These follow NOTES.md, but could hurt someone.
- **Taking off one full-price bag costs a trader that grade's discount.** Ada reduces 16 fine to 15, and Bola orders 20 coarse. Ten spare bags of fine then cost her ₦400,000, and anyone else ₦340,000. She's warned, but it may put traders off reducing, which the ticket wants them to do. This and the next are the open question in NOTES.md.
- **A reduction that's in the ticket's range can be refused.** Ada orders 30 fine and then 20 discounted coarse, and can't reduce the fine to 27. A manager can only cancel all 30 for her.
- **A whole harvest can be left with no full-price bag, without two traders agreeing on it.** After those two orders of Ada's, Bola takes 46 discounted medium. Ada can then cancel her fine and keep her coarse at the discount, and 10 batches and 22,000 kg stay on the plan.
- **The harvest can move after orders stop.** With 19 fine ordered and orders stopped, changing a batch to 2 fine takes it from 7 batches to 10. The sheet had said to stop the orders "so that these figures can't change".
- **A disabled trader's orders are still harvested for.** Their 19 fine keep 7 batches on the plan, and the sheet doesn't say that the trader is disabled.

### What was tried, with nothing else found
- **A separate model of NOTES.md, against the built server:** 127,000 random steps by three traders and a manager. They ordered, reduced, cancelled, and changed the terms and the stock, and the weeks were then closed. Prices, refusals, batches and free bags were compared, and the server was killed and restarted between some weeks.
- **Strangers and odd input:** a visitor, another trader and a manager reducing an order; requests from another site; inviting someone twice; a disabled invitation's link; blank and long reasons; dates in the years 1 and 9999; and numbers such as "2,5", "1e1" and "١٢".
- **Races and faults:** five reductions and a manager's cancellation of one order at once, a lost reply followed by a crash, and orders stopping or Sunday ending while the Reduce dialog was open.
- **The largest week,** with 1,500 orders, 500 to a trader. A reduction took 4 ms, and the sheet's data 23 ms.
- **The page:** phone widths from 320 px in Chromium, double taps on "Reduce order" and "Hand over", two managers opening the same week, and what a trader reads in a week that needs no batch.

Data from earlier releases was left to the project's own tests. A real mail relay and backups weren't tried.
