# Reviews

## 2027-01-07, of 36f0420
I read all of the program, and ran the build on terminals of 80 by 24. I tried:
- about 35 forms of export: semicolons, byte-order marks, quotes, odd numbers, files cut short, and links
- the largest amounts and quantities, odd dates and text, and disguised repeats, with restarts
- moved, renumbered and closed receipts and orders, changed units, and lost or damaged files
- 372 random sessions of two clerks, who keyed, credited, canceled and brought back while the exports changed (10,776 files). Nothing panicked, and every folder opened again. All 684 invoices that came back were as they had been, and all 229 later credits gave back just their quantity.
- 100,000 order lines from one supplier, which is quick enough, and many deliveries on one order line, which isn't

I found two bugs. Neither loses data or pays too much. The examples start from a fresh demo. A1 is 40 CTN of paper from PAP to VIS, on 4501/1, for 2500.00, which is held.

### Bug 1. Ctrl-B refuses, and gives a false reason, after the base unit becomes a larger one
**Input.** Save A1, and cancel it. Count 4501/1 in cartons: in orders.csv, give it the base unit `CTN` and the packs `PAL=40`, and in receipts.csv, write PZ-108 as `30,CTN`. PZ-101 is still `40,CTN`, and there's no other invoice. Press Ctrl-B and Y on A1.

**Right answer.** It comes back held. All 40 cartons of PZ-101 are in the export, and free. README.md only refuses a changed unit on an order line that another invoice uses, and NOTES.md says that an invoice that's alone on its order line fixes its old units again. It does come back if the new base unit is smaller, as from KG to G on 4522/1.

**What it did.** It stayed canceled, with "what it had of PZ-101 on order 4501/1 is now matched to another invoice, or is no longer in the export". Neither is true: a new invoice is then offered "40 from PZ-101". Correcting `CTN=5` to `CTN=4`, with no other change, gets the same refusal.

### Bug 2. Keying a long invoice takes minutes on an order line with many deliveries
**Input.** A year's order for milk: add `VIS,4600,1,MLY,MILK,Raw milk,100000000,L,2.00,L,,Piotr,Skawina`, with ten deliveries a day. That's 3,600 receipts, where PZ-i has 1000 + i % 97 litres. Eleven ready invoices have the first 3,300, with a line for each delivery. Key the twelfth, of 300 lines, each like `milk`, `1002`, –, `2004`.

**Right answer.** The form keeps up with the clerk. These are far fewer receipts and invoices than the sizes in README.md, and the project's own test keys 300 lines.

**What it did.** The answer was right, but the program alone took 14 minutes over the keys. It took 2 s for line 100, and 5.5 s for line 300, which is about a third of a second a key. The same invoice, on an order line with just its own 300 receipts, took 47 s in all. With 1,200 receipts and invoices of 100 lines, it took 30 s.

### For the owner to decide
I saw each of these. They follow the written rules, but could hurt.
1. **A receipt that's moved to another item or company is paid twice.** Bill all 720 PCS of tape on 4501/2: ready. Raise TAT's 7110/1 to 15 CTN, move PZ-115 there, and bill TAT for 10 CTN: ready, from PZ-115 again. A move to another item code does the same. The freeze doesn't cover these, though booking goods to the wrong item or company is a likely mistake. README.md said that one correction never gets more paid than arrived, and now gives this limit.
2. **One small invoice can keep a canceled one from coming back** (the open question in NOTES.md). Cancel A1, and save 10 CTN on 4501/1 for 600.00. That's ready, and takes from the oldest receipt, which was A1's. Ctrl-B on A1 is then refused, although 300 PCS are free and it needs 200. So on an order that's in use, the very next invoice is likely to block it. A renumbered receipt does too.
3. **The list doesn't show the end of a long number.** At 80 columns, FV/KRK/2027/01/SPRZ/000123 and …124 both show as `FV/KRK/2027/01/SPRZ…`. Neither the invoice's details nor "Cancel invoice #2?" gives the number, which makes it easy to cancel the wrong row.
4. **Some ordinary rows in receipts.csv stop every clerk.** One is a delivery with two rows for an order line, such as 40 CTN and 3 loose PCS. Another is a receipt of 0, even for an order that's closed.
5. **A mistyped year is saved without a warning,** as in 5.1.0027 or 5.1.2072, and a ready invoice can't be corrected.
6. **Leading zeros make a new number,** so FV/012/2027 is accepted after FV/12/2027. So is 12/2027.

The limits that README.md already gave are as it says. Goods are paid twice after a second move, a move with a new receipt number, or a renumbered order line. Returned goods can be billed again until the warehouse takes them off. Losing the newest file goes unnoticed, and damage to an earlier one only shows at the next start.
