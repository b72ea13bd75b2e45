# Notes

## Rules that must always hold
1. A unit that we received is matched to only one invoice. What a credit has given back is no longer matched.
2. The invoices that are ready for approval stay within the company's tolerances for each order line, taken together, however the supplier splits them. No credit takes a running total beyond a tolerance, or further beyond.
3. A supplier's number is entered only once, on an invoice or a credit note, whatever its spaces, punctuation or case.
4. An invoice that's ready for approval stays as it was saved, and can only be credited. A credit note that's ready never changes.
5. An invoice or a credit note that was saved is never lost, and no save overwrites another clerk's change. Clerks who save at the same time can't break these rules between them.
6. A held invoice or credit note tells the buyer or the warehouse what's wrong.
7. No save takes anything from a frozen receipt, or is ready because of what's left of one. A receipt is frozen only on account of a short order line that has lost it, and never of one that still lists it in full.
8. Empty rows in an export change no answer.
9. An invoice line's held and ready credits never add up to more than its quantity or its amount.
10. A credit note is ready only if its invoice is, even after a crash.
11. Bringing an invoice back never makes anything ready, and changes no other invoice.
12. An invoice and the credit notes that were canceled along with it come back together or not at all, even after a crash.
13. Counting the same goods in other units never gets a received unit paid twice, except as README.md says under [Goods can be paid twice](README.md#goods-can-be-paid-twice).

## Other rules

### Exports and saved files
- One bad row in an export is reported with its file and line. A receipt whose order line isn't listed is left out.
- A row after the header is empty if it has only commas, semicolons and spaces, including tabs and no-break spaces. One that has quotes, such as `"",""`, isn't empty, and nor is a line inside a quoted cell.
- A file's checksum is its first field, and is the CRC-32 of it and the earlier files without that field. A credit note's figures are saved with no minus.
- If a file in invoices/ has any byte changed, or is missing from the sequence, the program says so and won't start. One that's running won't save if that has happened to the last file that it read, or to a later one.
- Files from before checksums are refused only if they can't have been saved as they are, so a plausible change is missed. The next save's checksum covers them, and every later file needs one.

### Keying and saving
- Amounts are net, in the company's currency, and below 10 billion. One with three decimals, such as 1.000, is refused. Quantities are below a billion. There's no VAT or foreign currency.
- Numbers with the same letters and digits are repeats across all of the companies, even FV 1/11/2027 and FV 11/1/2027, so a clerk who is sure has to add a letter. Accents count, and a sign such as № counts as its letters.
- Proposals are ranked by the exact item code, then the order that the invoice names, a unit that converts, not being fully billed, a price within tolerance, enough free receipts, and the closest price. Ties go to the earlier row of orders.csv.
- A save is refused unless the lines add up to the net total. If the match has changed since the review, the clerk has to review the new one.
- A save waits 5 seconds for another clerk's to finish. Then it fails, and what's keyed stays in the form. If a write fails and its file may be there all the same, the clerk is told to look in the list.
- What's only partly keyed isn't saved anywhere. Ctrl-Q and Ctrl-C ask before dropping it, and a signal doesn't.
- A reopened invoice follows what its own clerk does to it in the list, and keeps what's keyed. It goes by the credit notes that are left, and can be saved if it's canceled and brought back. After any change by another clerk, it has to be reopened.
- If the clerk's own cancel or unconfirmed save keeps a form from being saved, the message says so and names no other clerk. A credit note that they've canceled while it was open has to be keyed again.
- In the list, an invoice's credit notes follow it, as #7.1, #7.2 and so on. Every word of a search has to fit, unless it's only punctuation. A supplier is found by its code or its name in the latest export, and `credit` finds the credit notes. An invoice's number finds it with its credit notes. So does #7, along with any number or name that contains #7.

### Matching
- A line belongs to one order line, which the clerk chooses. It can't be matched if it has none on this company's orders from this supplier, if its unit doesn't convert, if it's too large, or if the order line's units have changed. Its note then goes to the buyer, or to "Purchasing" if the company has no order from that supplier.
- A line takes a receipt that has exactly its quantity left, and otherwise the oldest receipts.
- A saved line keeps the order's price as it was then.
- What's billed is added up before it's compared with the order's price, and is rounded to the cent only then. An allowance is rounded down, and a difference that equals it passes.
- The running total is judged by today's tolerances and receipts. So after a tighter tolerance, even an invoice at the exact price can be held. What the warehouse has withdrawn is missing, and what a ready invoice lacked stops being missing when it arrives, unless another invoice takes it.
- If the warehouse lowers, renumbers or moves a receipt, saved invoices keep their matches. Others can only take what the order line's receipts add up to beyond those.
- A held invoice keeps its receipts, and is outside the running total. It stays held until a clerk saves it again or saves a credit note for it, and then it releases its own receipts first, so they freeze nothing. Canceling it frees its receipts and its number.
- A ready invoice keeps its number even when it's wholly credited. A buyer can only accept a difference by changing the order or the tolerances.

### Frozen receipts
- An order line is *short* while it's in orders.csv, and its receipts add up to less than its held and ready invoices are matched to, however old those are. It has then *lost* each receipt that they have more of than the export lists on it.
- A lost receipt is frozen on every other order line with the same company, supplier and item code, in any case, for as long as it's lost. A note to the warehouse names each frozen receipt on its order line, and the lines that lost it.
- What isn't matched already of a frozen receipt is treated as if it weren't in the export. It isn't shown as free, and makes up for no other receipt. It does count in telling whether its new order line is short.

### Changed units
- A held or ready invoice fixes its order line's base unit, and the size of each pack that its receipts were counted in. If the export changes one, other invoices for that line are held. A held invoice lets go of the old units when it's saved again or canceled. A file that doesn't say what a receipt was counted in means the pack that it was billed in.
- What's short, lost and shown as free goes by the goods, in today's units. What's invoiced of a receipt is converted by the pack that it was counted in when it was last matched. If that pack has gone, or the receipt is now written in another unit, it's converted by the old base unit, or else by any pack that the line's invoices were billed or counted in.
- If a pack's size has changed, the line is short unless it has enough at both sizes. A receipt that lacks less than a thousandth of the new base unit is listed in full.
- A line whose old and new units can't be compared counts as short, shows nothing as free, and has lost just the receipts that the export no longer lists on it.

### Credit notes
- A credit note gives a quantity, an amount or both against any of its invoice's lines, in that line's unit. It has no negative figures, and adds up to its total. An empty field is 0.
- A line counts net of its credits, and is ignored once its quantity and amount are wholly credited. The size limits apply to it as it was billed.
- Credit that takes a line below the order's price, or further below it, is a *rebate*. That's paid less, but is left out of price differences and running totals. A credit note shows what it adds to the rebate of those that are listed before it.
- A line's credits are added up before its rebate is worked out. After a rebate of 240.00 on 40 cartons at 60.00, a return of 10 for 540.00 is ready, and leaves a rebate of 180.00.
- "Further below the order's price" is measured in money, for the line. If 40 cartons at 60.00 were billed for 2360.00, a return of 30 for 1800.00 is no rebate. The line is still 40.00 below, which is now beyond the tolerance, so the credit note is held.
- A held invoice's credit notes have its notes, and are canceled with it. Canceling one of them leaves the invoice's matches and notes as they were.
- While a held invoice has a credit note that isn't canceled, only its lines' order lines and its remark can change. Keying over a line's item then only looks for another order line.
- A ready invoice's credit is converted and valued as the line was. While it's held, it counts for nothing but the line's limit, and it stays held until a clerk saves it again.
- How far a difference is beyond the tolerance is its size, less the allowance. So a return that shrinks the allowance can take it further beyond.
- If the order line has left the export, only the price is judged, and the note goes to the buyer who'd hear of a line with no order line. If the company has left too, a ready invoice can't be credited.
- A ready credit lowers the running total. It gives back what had no receipt, then what the export no longer lists, and then the line's receipts. Within each, the last that was matched goes first. What's no longer listed is what all of the invoices have of a receipt beyond what's on that order line, in any units.
- What's given back freezes nothing and fixes no pack. A line whose whole quantity is credited doesn't fix the base unit.
- A credit note isn't saved if another clerk has meanwhile canceled its invoice and not brought it back, changed what that bills, or changed the credit note itself.

### Bringing an invoice back
- Any clerk can do it, at any time. It has the same #, and isn't matched or judged again. A credit note that was canceled by itself never comes back.
- It stays canceled, and the clerk is told why, while another invoice or credit note has its number, or that of a credit note that would come back with it.
- It also stays canceled unless today's export has all that it had of each receipt, free and not frozen, even when counted in the receipt's own packs. The order line's receipts together have to have room for it too.
- It also stays canceled if another held or ready invoice has one of its order lines in another base unit. If it had receipts on an order line that another has too, the base unit and the packs of both have to be the export's. Alone on an order line, it fixes its old units again.
- These are checked after the clerk's yes. Nothing is saved if another clerk has brought it back since the question, even if it has been canceled again.
