# Notes

## Open questions about the spec
- **Should a freeze outlast a second move?** Here it doesn't, as the rule says, and then goods can be paid twice. Say that A and B, of 200 each, arrive on 4501/1, and A is invoiced. A moves to 4517/1, where it can be invoiced again, since B covers 4501/1. If B then moves too, 4501/1 is short but has only lost A, so B can be invoiced as well: 600 for 400. Catching it would take a limit on all of an item's order lines together.
- **Can an invoice that's ready be taken back?** Here it can't, since the program doesn't know whether it has been paid. So one that an approver rejects keeps its receipts.
- **Can a buyer accept a difference?** Only by changing the order, or the company's tolerances. There's no override in the form.
- **What about credit notes and returns?** They're left out, so amounts are never negative.

## Rules that must always hold
1. A unit that we received is matched to only one invoice.
2. The invoices that are ready for approval stay within the company's tolerances for each order line, taken together, however the supplier splits them.
3. A supplier's invoice number is entered only once, whatever its spaces, punctuation or case.
4. An invoice that's ready for approval never changes.
5. An invoice that was saved is never lost, and clerks who save at the same time can't break these rules between them.
6. A held invoice tells the buyer or the warehouse what's wrong.
7. No save takes anything from a frozen receipt, or is ready because of what's left of one. A receipt that no short line has lost is never frozen.
8. Empty rows in an export change no answer.

## Other rules
- One bad row in an export stops the program from starting or saving, with the file and the line. The exception is a receipt whose order line isn't listed, which is left out.
- Tabs and no-break spaces count as spaces in an empty row. A row that has quotes, such as `"",""`, isn't empty, and nor is a line inside a quoted cell.
- Amounts are net, and in the company's currency. There's no VAT or foreign currency.
- A held invoice is outside the running total, and is judged against it again before it can become ready.
- A tighter price tolerance covers what's ready already. If the earlier invoices' difference is beyond it, even an invoice at the exact price is held.
- What's billed is compared with an order's price after it's added up, and is rounded to the cent only then. An allowance is rounded down, and a difference that equals it passes.
- Numbers with the same letters and digits are repeats, even FV 1/11/2027 and FV 11/1/2027. A clerk who is sure that the second is new has to add a letter to it.
- A repeated number is caught across all of the companies. Accents and leading zeros count, so FV/012 isn't FV/12. A sign that stands for letters, such as №, counts as those letters. Canceling an invoice frees its number.
- A line takes a receipt that has exactly its quantity left, if there's one, and otherwise the oldest receipts. The clerk chooses the order line, but not the receipts.
- If the warehouse lowers or renumbers a receipt that's already matched, saved invoices keep their matches. Others can only take what the order line's receipts add up to beyond those.
- Whether a receipt is frozen is worked out from today's exports and all of the saved invoices, however old. Item codes are compared whatever their case.
- What's left of a frozen receipt is treated as if it weren't in the export, so it doesn't make up for a receipt that its new order line has had lowered or renumbered. It does count in telling whether that line is short itself.
- A note to the warehouse names the frozen receipts that the export lists on its order line.
- The running total is compared with the receipts as they are today. What the warehouse has withdrawn is missing, even if a ready invoice was matched to it. What a ready invoice lacked stops being missing when it arrives, as long as no other invoice takes it.
- An invoice line belongs to one order line. One that has none, such as freight, holds the invoice with a note to the buyer, or to "Purchasing" if the company has no order from that supplier.
- A saved line keeps the order's price as it was then, so a new price only applies to invoices that are saved after it.
- While a held or ready invoice is matched to an order line, its base unit is fixed, and so is the size of each pack that the invoice's receipts were counted in. If the export changes one, other invoices for that line are held, so a new carton needs a new name or a new order line. A held invoice lets go of the old units when it's saved again or canceled. A file that doesn't say what its receipts were counted in fixes the pack that it was billed in.
- Proposals are ranked by the exact item code, then the order that the invoice names, a unit that converts, not being fully billed, a price within tolerance, enough free receipts, and the closest price. Ties go to the earlier row of orders.csv.
- A save is refused unless the lines add up to the keyed net total. If the match has changed since the clerk reviewed it, nothing is saved until they've reviewed the new one.
- A save waits 5 seconds for another clerk's to finish. Then it fails, and the invoice stays in the form. If a write fails and its file may be there all the same, the clerk is told to look in the list.
- If a file in invoices/ is damaged, or is missing from the sequence, the program says so and won't start. Any change to a file's bytes is damage, even to its line ends. A program that's running won't save if that has happened to the last file that it read, or to a later one. It doesn't read the earlier ones again.
- Files from before checksums are still read, and are refused only if they can't have been saved as they are. The next save's checksum covers them too. From then on every new file needs one, so a build from before checksums can't use the folder.
- An invoice that's only partly keyed isn't saved anywhere. Ctrl-Q and Ctrl-C ask before dropping it, and a signal doesn't.
- In the list, every word has to fit. #7 finds invoice 7, and any number or supplier's name that contains #7. A word that's only punctuation is ignored.
- A held invoice stays held until a clerk reopens it and saves it again. It keeps its receipts meanwhile.
