# Notes

## Rules that must always hold
1. A unit that we received is matched to only one invoice. What a credit has given back is no longer matched.
2. The invoices that are ready for approval stay within the company's tolerances for each order line, taken together, however the supplier splits them. No credit takes a running total beyond a tolerance, or further beyond.
3. A supplier's number is entered only once, on an invoice or a credit note, whatever its spaces, punctuation or case.
4. An invoice that's ready for approval stays as it was saved, and can only be credited. A credit note that's ready never changes.
5. An invoice or a credit note that was saved is never lost, and no save overwrites another clerk's change. Clerks who save at the same time can't break these rules between them.
6. A held invoice or credit note tells the buyer or the warehouse what's wrong.
7. No save takes anything from a frozen receipt, or is ready because of what's left of one. A receipt is frozen only on account of a short order line that has lost it, and never of one that still lists it in full.
8. Empty rows in an export change no answer.
9. An invoice line's held and ready credits never add up to more than its quantity or its amount.
10. A credit note is ready only if its invoice is, even after a crash.
11. Bringing an invoice back never makes anything ready, and changes no other invoice.
12. An invoice and the credit notes that were canceled along with it come back together or not at all, even after a crash.
13. Counting the same goods in other units never gets a received unit paid twice, except as README.md says under [Goods can be paid twice](README.md#goods-can-be-paid-twice).

## Other rules
- One bad row in an export stops the program from starting or saving, with the file and the line. The exception is a receipt whose order line isn't listed, which is left out.
- Tabs and no-break spaces count as spaces in an empty row. A row that has quotes, such as `"",""`, isn't empty, and nor is a line inside a quoted cell.
- Amounts are net, and in the company's currency. There's no VAT or foreign currency.
- A held invoice is outside the running total, and is judged against it again before it can become ready.
- A tighter price tolerance covers what's ready already. If the earlier invoices' difference is beyond it, even an invoice at the exact price is held.
- What's billed is compared with an order's price after it's added up, and is rounded to the cent only then. An allowance is rounded down, and a difference that equals it passes.
- Numbers with the same letters and digits are repeats, even FV 1/11/2027 and FV 11/1/2027. A clerk who is sure that the second is new has to add a letter to it.
- A repeated number is caught across all of the companies. Accents and leading zeros count, so FV/012 isn't FV/12. A sign that stands for letters, such as №, counts as those letters. Canceling an invoice frees its number.
- A line takes a receipt that has exactly its quantity left, if there's one, and otherwise the oldest receipts. The clerk chooses the order line, but not the receipts.
- If the warehouse lowers or renumbers a receipt that's already matched, saved invoices keep their matches. Others can only take what the order line's receipts add up to beyond those.
- Whether a receipt is frozen is worked out from today's exports and all of the saved invoices, however old. Item codes are compared whatever their case.
- After a change of units, what's invoiced of a receipt is converted by the pack that it was counted in when it was last matched. If that pack has gone, or the receipt is now written in another unit, it's converted by the old base unit, or else by any pack that the order line's invoices were billed or counted in. A file that doesn't say what a receipt was counted in is taken to mean the pack that it was billed in.
- If a pack's size has changed, the line is short unless it has enough at both the old size and the new. A receipt that lacks less than a thousandth of the new base unit is listed in full.
- What's left of a frozen receipt is treated as if it weren't in the export, so it doesn't make up for a receipt that its new order line has had lowered or renumbered. It does count in telling whether that line is short itself.
- A note to the warehouse names the frozen receipts that the export lists on its order line.
- The running total is compared with the receipts as they are today. What the warehouse has withdrawn is missing, even if a ready invoice was matched to it. What a ready invoice lacked stops being missing when it arrives, as long as no other invoice takes it.
- An invoice line belongs to one order line. One that has none, such as freight, holds the invoice with a note to the buyer, or to "Purchasing" if the company has no order from that supplier.
- A saved line keeps the order's price as it was then, so a new price only applies to invoices that are saved after it.
- While a held or ready invoice is matched to an order line, its base unit is fixed, and so is the size of each pack that the invoice's receipts were counted in. If the export changes one, other invoices for that line are held, so a new carton needs a new name or a new order line. A held invoice lets go of the old units when it's saved again or canceled. A file that doesn't say what its receipts were counted in fixes the pack that it was billed in.
- Proposals are ranked by the exact item code, then the order that the invoice names, a unit that converts, not being fully billed, a price within tolerance, enough free receipts, and the closest price. Ties go to the earlier row of orders.csv.
- A save is refused unless the lines add up to the keyed net total. If the match has changed since the clerk reviewed it, nothing is saved until they've reviewed the new one.
- A save waits 5 seconds for another clerk's to finish. Then it fails, and the invoice stays in the form. If a write fails and its file may be there all the same, the clerk is told to look in the list.
- If a file in invoices/ is damaged, or is missing from the sequence, the program says so and won't start. Any change to a file's bytes is damage, even to its line ends. A program that's running won't save if that has happened to the last file that it read, or to a later one. It doesn't read the earlier ones again.
- Files from before checksums are still read, and are refused only if they can't have been saved as they are. The next save's checksum covers them too. From then on every new file needs one, so a build from before checksums can't use the folder.
- A reopened invoice follows what its own clerk does to it in the list, and keeps what's keyed. It goes by the credit notes that are left, and can be saved again if it's canceled and brought back. After any change by another clerk, it has to be reopened.
- If the clerk's own cancel, or a save of theirs that wasn't confirmed, keeps a form from being saved, the message says that and names no other clerk. A credit note that they've canceled while it was open has to be discarded and keyed again.
- An invoice or a credit note that's only partly keyed isn't saved anywhere. Ctrl-Q and Ctrl-C ask before dropping it, and a signal doesn't.
- In the list, an invoice's credit notes come after it, as #7.1, #7.2 and so on. Every word has to fit. #7 finds invoice 7 with its credit notes, and any number or supplier's name that contains #7. A word that's only punctuation is ignored.
- A held invoice stays held until a clerk saves it again, or saves a credit note for it. It keeps its receipts meanwhile.
- A ready invoice is never taken back, and keeps its number even when it's wholly credited. A buyer can only accept a difference by changing the order or the tolerances.

### Credit notes
- A credit note has no negative figures, credits a quantity or an amount, and adds up to its total. A field that's left empty is 0.
- A line counts net of its credits. One that's wholly credited, in quantity and amount, is ignored. The size limits apply to the line as it was billed.
- Credit that takes a line below the order's price, or further below it, is a rebate, and is left out of price differences and running totals. A credit note shows what it adds to the rebate of those that are listed before it.
- A line's credits are added up before its rebate is worked out, so a later return can use up an earlier rebate. After a rebate of 240.00 on 40 cartons at 60.00, a return of 10 for 540.00 is ready, and leaves a rebate of 180.00.
- "Further below the order's price" is measured in money, for the line. If 40 cartons at 60.00 were billed for 2360.00, a return of 30 for 1800.00 is no rebate. The line is still 40.00 below, which is now beyond the tolerance, so the credit note is held.
- Saving a credit note for a held invoice matches that again. The invoice and its credit notes are then ready or held together, and canceling the invoice cancels them. Canceling one of them leaves the invoice's matches and notes as they were.
- While a held invoice has a credit note that isn't canceled, only its lines' order lines and its remark can change. Keying over a line's item then only looks for another order line.
- A credit on a ready invoice is converted and valued as the line was. It's held if it takes a difference beyond the tolerance, or further beyond, and then it counts for nothing but the line's limit. It stays held until a clerk saves it again.
- How far a difference is beyond the tolerance is its size, less the allowance. So a return that shrinks the allowance can take it further beyond.
- If the order line has left the export, only the price is judged, and the note goes to the buyer who'd hear of a line with no order line. If the company has left too, a ready invoice can't be credited.
- A ready credit gives back what had no receipt, then what the export no longer lists, and then the line's receipts. Within each, the last that was matched goes first. What the export no longer lists is what all of the invoices have of a receipt, beyond what's listed on that order line, whatever that's now counted in.
- What's given back freezes nothing and fixes no pack. A line whose whole quantity is credited doesn't fix the base unit.
- A credit note isn't saved if another clerk has meanwhile canceled its invoice and not brought it back, changed what that bills, or changed the credit note itself.

### Bringing an invoice back
- It isn't matched or judged again, so its notes are those that it had, whatever has happened to prices and tolerances. A credit note that was canceled by itself never comes back.
- It stays canceled while another invoice or credit note has its number, or that of a credit note that would come back with it.
- It only comes back with its receipts. It stays canceled unless today's export has all that it had of each receipt, free and not frozen, even when counted in the receipt's own packs. The order line's receipts together have to have room for it too, as for a new invoice.
- It stays canceled if another held or ready invoice has one of its order lines in another base unit. If it had receipts on an order line that another has too, the base unit and the packs of both have to be the export's. Alone on an order line, it fixes its old units again.
- These are checked after the clerk's yes. Nothing is saved if another clerk has brought it back since the question, even if it has been canceled again.
