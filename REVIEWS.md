# Reviews

## 2027-01-07, of 36f0420
I read all of the program, and ran the build on terminals of 80 by 24. I tried:
- about 35 forms of export: semicolons, byte-order marks, quotes, odd numbers, files cut short, and links
- the largest amounts and quantities, odd dates and text, and disguised repeats, with restarts
- moved, renumbered and closed receipts and orders, changed units, and lost or damaged files
- 372 random sessions of two clerks, who keyed, credited, canceled and brought back while the exports changed (10,776 files). Nothing panicked, and every folder opened again. All 684 invoices that came back were as they had been, and all 229 later credits gave back just their quantity.
- 100,000 order lines from one supplier, which is quick enough, and many deliveries on one order line, which isn't

I found two bugs. Neither loses data or pays too much. The examples start from a fresh demo. A1 is 40 CTN of paper from PAP to VIS, on 4501/1, for 2500.00, which is held.

### Bug 1. Ctrl-B refuses, and gives a false reason, after the base unit becomes a larger one
**Input.** Save A1, and cancel it. Count 4501/1 in cartons: in orders.csv, give it the base unit `CTN` and the packs `PAL=40`, and in receipts.csv, write PZ-108 as `30,CTN`. PZ-101 is still `40,CTN`, and there's no other invoice. Press Ctrl-B and Y on A1.

**Right answer.** It comes back held. All 40 cartons of PZ-101 are in the export, and free. README.md only refuses a changed unit on an order line that another invoice uses, and NOTES.md says that an invoice that's alone on its order line fixes its old units again. It does come back if the new base unit is smaller, as from KG to G on 4522/1.

**What it did.** It stayed canceled, with "what it had of PZ-101 on order 4501/1 is now matched to another invoice, or is no longer in the export". Neither is true: a new invoice is then offered "40 from PZ-101". Correcting `CTN=5` to `CTN=4`, with no other change, gets the same refusal.

### Bug 2. Keying a long invoice takes minutes on an order line with many deliveries
**Input.** A year's order for milk: add `VIS,4600,1,MLY,MILK,Raw milk,100000000,L,2.00,L,,Piotr,Skawina`, with ten deliveries a day. That's 3,600 receipts, where PZ-i has 1000 + i % 97 litres. Eleven ready invoices have the first 3,300, with a line for each delivery. Key the twelfth, of 300 lines, each like `milk`, `1002`, –, `2004`.

**Right answer.** The form keeps up with the clerk. These are far fewer receipts and invoices than the sizes in README.md, and the project's own test keys 300 lines.

**What it did.** The answer was right, but the program alone took 14 minutes over the keys. It took 2 s for line 100, and 5.5 s for line 300, which is about a third of a second a key. The same invoice, on an order line with just its own 300 receipts, took 47 s in all. With 1,200 receipts and invoices of 100 lines, it took 30 s.

### For the owner to decide
I saw each of these. They follow the written rules, but could hurt.
1. **A receipt that's moved to another item or company is paid twice.** Bill all 720 PCS of tape on 4501/2: ready. Raise TAT's 7110/1 to 15 CTN, move PZ-115 there, and bill TAT for 10 CTN: ready, from PZ-115 again. A move to another item code does the same. The freeze doesn't cover these, though booking goods to the wrong item or company is a likely mistake. README.md said that one correction never gets more paid than arrived, and now gives this limit.
2. **One small invoice can keep a canceled one from coming back** (the open question in NOTES.md). Cancel A1, and save 10 CTN on 4501/1 for 600.00. That's ready, and takes from the oldest receipt, which was A1's. Ctrl-B on A1 is then refused, although 300 PCS are free and it needs 200. So on an order that's in use, the very next invoice is likely to block it. A renumbered receipt does too.
3. **The list doesn't show the end of a long number.** At 80 columns, FV/KRK/2027/01/SPRZ/000123 and …124 both show as `FV/KRK/2027/01/SPRZ…`. Neither the invoice's details nor "Cancel invoice #2?" gives the number, which makes it easy to cancel the wrong row.
4. **Some ordinary rows in receipts.csv stop every clerk.** One is a delivery with two rows for an order line, such as 40 CTN and 3 loose PCS. Another is a receipt of 0, even for an order that's closed.
5. **A mistyped year is saved without a warning,** as in 5.1.0027 or 5.1.2072, and a ready invoice can't be corrected.
6. **Leading zeros make a new number,** so FV/012/2027 is accepted after FV/12/2027. So is 12/2027.

The limits that README.md already gave are as it says. Goods are paid twice after a second move, a move with a new receipt number, or a renumbered order line. Returned goods can be billed again until the warehouse takes them off. Losing the newest file goes unnoticed, and damage to an earlier one only shows at the next start.

## 2027-01-07, of e1c31ce
I read all of the program again, and ran the build where the first review hadn't. I tried:
- a changed base unit or pack, together with a freeze
- 200 random folders that five earlier builds had saved in (3,215 files in the end). All opened, and all 112 invoices that came back were as they had been.
- keys in dialogs, typing ahead, pasted control characters, windows from 0 by 0 to 1000 by 300, signals, and a closed terminal
- 150 kills at the moment of saving. No confirmed save was lost, and the folder always opened.
- about 25 more forms of export: tabs, stray quotes, separators in names, and empty rows among those
- 199,000 invoices with 50,000 suppliers, which starts in 3 s, and receipt numbers that many order lines share

I found four bugs. The first pays twice. The examples start from a fresh demo. The first review's two are still open, since the code hasn't changed. I didn't try clerks who are different users of the system, or a network share.

### Bug 1. A moved receipt is paid twice if its old order line's units have changed too
**Input.** Save M1 from MLY to VIS, for order 4522: `flour`, `2`, –, `3700`. It's ready, with all 2,000 KG of PZ-117. Then change the exports:
- Add order line 4523/1, as a copy of 4522/1.
- Count 4522/1 in grams: the base unit `G`, and the packs `KG=1000 BAG=25000 T=1000000`.
- Move PZ-117 to 4523/1.

Save M2, with the same line, for order 4523.

**Right answer.** M2 is held, and PZ-117 is frozen, as it is without the change to grams. 4522/1 is short, since it has 1,487.5 KG and its invoice is matched to 2,000 KG. This is a single move, with the same company, supplier, item code and receipt number, so it's none of the exceptions in README.md. It breaks rules 1 and 7.

**What it did.** M2 was ready, with all of PZ-117 again and no note. That's 4,000 KG paid for the 3,487.5 that arrived.

A larger pack does the same. Write PZ-108 as `30,CTN`, and save 40 CTN on 4501/1 for 2400.00, which takes PZ-101. Change 4501/1 to `CTN=10`, and move PZ-101 to 4517/1. Then 40 CTN there for 2500.00 is ready, from PZ-101 again. With `CTN=5` it takes PZ-121. README.md says that a change to the packs frees nothing that's matched.

### Bug 2. A larger base unit freezes a receipt that never moved
**Input.** Rename PZ-121 to PZ-101, so that one delivery brought paper for both 4501/1 and 4517/1. Save 40 CTN on 4501/1 for 2400.00: ready. Count 4501/1 in cartons: the base unit `CTN`, the packs `PAL=40`, and PZ-108 as `30,CTN`. Save 40 CTN on 4517/1 for 2500.00.

**Right answer.** It's ready, as it is without the change. Nothing about 4517/1 has changed. 4501/1 has 70 cartons and is invoiced for 40, so it isn't short, and rule 7 says that the receipt is then never frozen.

**What it did.** It was held, and told the warehouse that "Receipt PZ-101 is frozen, since order 4501/1 was invoiced for it and has lost it", though 4501/1 still lists all of it. The proposals showed "-130 CTN" free on 4501/1, where 30 are.

### Bug 3. Keying takes minutes if deliveries are numbered within each order
**Input.** 5,000 orders of 20 lines, shared among 20 suppliers, with an item code for each line. Each order came in one delivery, whose receipt is `1`, as from a warehouse that numbers each order's deliveries 1, 2, 3. All but the last order have a ready invoice. Key that order's 20 lines, each like `I5000-7x`, `100`, –, `1200`.

**Right answer.** The form keeps up with the clerk. This is within the size in README.md, and nothing asks for receipt numbers to differ between orders.

**What it did.** It was ready, but the program alone took 4 minutes 24 seconds over the keys, and 24 s for line 20, which is over a second a key. With a receipt number for each order, the same invoice took 0.9 s. Numbers that start again each month are quick enough.

### Bug 4. A clerk who cancels a credit note to correct its invoice gets two false messages
**Input.** Save A1, as in the first review, and a credit note for 40.00. Reopen A1, and change its quantity to 39. That's refused, since "It has credit notes". Press Esc and Ctrl-O, cancel the credit note, go back with Esc, and change the quantity again. Then press Esc and Ctrl-S.

**Right answer.** The invoice can now be changed, or else the clerk is told to reopen it. Its only credit note is canceled, and there's no other clerk.

**What it did.** It still said "It has credit notes", and then "Another clerk has changed this invoice since you opened it". Nothing saved is lost, but the clerk has to guess that the form must be discarded.

### For the owner to decide
I saw each of these. They follow the written rules, but could hurt.
1. **A held credit note leaves the whole invoice ready to pay.** On 4501/1, save 50 CTN for 3000.00, and 20 CTN for 1250.00: both ready. The supplier credits all of the first. That's held, since the other's +50.00 is then beyond the allowance, and "3 000.00 of 3 000.00 is left to pay". So 3,000.00 that the supplier doesn't want can be paid, over a difference of 26.00.
2. **The warehouse is asked for goods that it has booked.** Save 720 PCS of tape on 4501/2 for 4000.00: held. A fair invoice for 360 PCS is then held, with "no receipt for 360 PCS". The note doesn't say that another invoice has the receipts, so the warehouse may book them again.
3. **Any freight holds an invoice,** even 1.00 on 2,400.00. No tolerance covers a line with no order line, so the buyer has to add one, and the warehouse a receipt.
4. **A failed export can be taken for an empty one.** A receipts.csv that only says `ERROR: export failed` is accepted, and a good invoice is saved as held, with a note to the warehouse.
5. **A stray file with a number for its name, such as invoices/2027.json, stops the program from starting.** The message says that 0000001.json is missing, and doesn't name the stray one.
