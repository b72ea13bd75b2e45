# Supplier invoice matching
A full-screen terminal form for keying supplier invoices. As each line goes in, it proposes the order line and the delivery receipts, converts cartons to pieces, and shows the price difference apart from the quantity difference. The invoice is saved as ready for approval, or held with notes to the buyer or the warehouse. Credit notes are keyed against an invoice's lines. Several clerks can work in one folder at once.

    stet release      # builds out/main
    out/main demo     # needs a terminal of 80 by 24 or more

## Try it
Press Enter after each value. A dash means just Enter.

1. Key the header `vis`, `pap`, `FV/1/2027`, `5.1.2027`, –, `3000`, and the line `paper`, `50`, –, `3000`. The 50 cartons are 250 pieces, from two deliveries. Ctrl-S and Enter save it as ready.
2. Key –, `pap`, `fv 1-2027`. That's caught as a repeat.
3. Clear the number with Ctrl-U. Key `FV/2/2027`, `5.1.2027`, `4501`, `1900`, and the line `paper`, `150`, `pcs`, `1900`, and save. It's held, since it's 100.00 too dear and 50 pieces haven't arrived.
4. The supplier sends a credit note for both. Press Ctrl-O, and Ctrl-R on FV/2/2027. Key `KOR/1/2027`, `7.1.2027`, `700`, and against the paper `50`, `700`. Ctrl-S and Enter save it, and the invoice becomes ready with it. The list then shows it as #2.1, at -700.00, and the invoice has 1 200.00 left to pay.

To start again, delete demo/invoices.

| Key | What it does |
|-|-|
| Enter, Tab | Go to the next field. Enter in a line's amount accepts the line. An empty item or unit is the order line's |
| Up, Down | Choose a company, a supplier, an order line, a row of the list or a line to credit |
| Page Up, Page Down | Go to another line, to correct it |
| Esc | Drop a change to a line, or go back |
| Ctrl-S | Review the invoice, with its notes and every line's receipts, and save it |
| Ctrl-O | List and search the saved invoices and credit notes, with their notes. A supplier is found by its code, or by its name in the latest export. `credit` finds the credit notes, and an invoice's number finds its own. Enter reopens a held one, and matches it again |
| Ctrl-R | In the list, start a credit note for a held or ready invoice |
| Ctrl-D | Delete the line, or in the list, cancel a held invoice or credit note |
| Ctrl-B | In the list, bring back a canceled invoice |
| Ctrl-X, Ctrl-Q | Discard what's keyed, or quit |

A comma or a point in a keyed number is a decimal mark, so a quantity of 1.000 is one, and an amount of 1.000 is refused. Amounts are below 10 billion, and quantities below a billion.

## The folder
Export four CSV files into it, in UTF-8, like those in demo/. They may also have semicolons and decimal commas. They're read again as each header is keyed, and before each save. A row after the header that has only commas, semicolons and spaces is skipped.

| File | A row for each |
|-|-|
| companies.csv | Company, with its tolerances |
| suppliers.csv | Supplier |
| orders.csv | Order line. `price` is for one `unit`. `packs`, such as `CTN=5 PAL=200`, says how many of the `base_unit` each other unit holds |
| receipts.csv | Order line of a delivery, in any of that line's units |

Tolerances apply to an order line's running total, which covers the invoices that are ready and the one being saved, net of their credits.

| The difference | May be up to | Or else a note goes to |
|-|-|-|
| Price, up or down | `price_percent` of the billed quantity's value, and no more than `price_limit` | the buyer |
| Billed with no receipt | `quantity_percent` of what's billed and has a receipt | the warehouse |
| Billed beyond the order | `quantity_percent` of what was ordered | the buyer |

### Credit notes
A credit note gives a quantity and an amount against any of its invoice's lines, in that line's unit. A quantity of 0 corrects only the price. A line's held and ready credits can't add up to more than it billed.

A line counts net of its credits, and is ignored once it's wholly credited. Credit that takes a line below the order's price, or further below it, is a *rebate*. That's paid less, but it's left out of the price differences and the running totals.

- **A held invoice** is matched again when a credit note is saved. It and its credit notes become ready together, or stay held together. While it has any, only its order lines and its remark can change. To change more, cancel them in the list, which you can do while it's open.
- **A ready invoice** stays as it was saved. Its credit note is held if it would take a running total beyond a tolerance, or further beyond. Once that's ready, it lowers the running total and gives back its quantity: first what had no receipt, then what the export no longer lists, and then the receipts that were matched last.

A held credit note can be reopened or canceled, and a ready one is final.

### An invoice that was canceled by mistake
Ctrl-B on its row in the list, and then Y, brings it back. Any clerk can do that, at any time. It's held under the same #, with the header, lines, receipts, notes and remark that it had just before, and isn't matched again until it's saved again. The credit notes that were canceled along with it come back held too. One that was canceled by itself stays canceled.

Canceling freed its numbers and receipts, so it can't always come back. Nothing is saved, and the clerk is told why, if:
- another invoice or credit note now has its number, or that of a credit note that would come back
- what it had of a receipt is matched to another invoice, is frozen, or is no longer in the export, as when the order has been closed
- the base unit or a pack has changed on an order line that another invoice uses

If what's in the way is a held invoice, correct or cancel that and try again. If its receipts have gone for good, key the invoice again.

### A receipt that's moved
An order line is *short* while it's in orders.csv, and its receipts add up to less than its held and ready invoices are matched to. It has then *lost* each receipt that those invoices have more of than the export lists on it. A lost receipt is *frozen* on every other order line with the same company, supplier and item code. There, what isn't matched already can't be matched, isn't shown as free, and doesn't count as arrived for a tolerance. If that holds an invoice, its note to the warehouse names the receipt and the line that lost it.

Both go by the goods, so it makes no difference if the line has since been given another base unit or pack. What's shown as free on it is in its new units, though an invoice for that line itself is held.

The freeze ends once that line is no longer short, or no longer lacks the receipt. Saved invoices keep their matches, and a reopened one gives its own back first, so they freeze nothing. Nor does what a credit has given back.

### What's saved
Each save adds a numbered JSON file to invoices/. The last file with an invoice's `version.id` has its current status and notes. Don't edit these files: each begins with a checksum, which is the CRC-32 of it and the earlier ones without that field. Nothing is sent to anyone, so buyers and warehouses find their notes there or in the list.

**What's left to pay** on a ready invoice is its `header.total`, less the `header.total` of each credit note whose `status` is `ready` and whose `id.invoice` is the invoice's `version.id`. Those totals are saved with no minus. A credit note is in one of two places, and the last file that has its `id` has its current status:
- in `credit_notes`, in the invoice's own file, if it was saved while the invoice was held
- as `credit_note`, in a file that has no `version`, if it was saved after the invoice became ready

So whatever pays the invoices has to read both. A build from before credit notes can't use a folder once it has one.

A `canceled` status isn't final, since a later file may bring the invoice back. A build from before Ctrl-B can't use the folder after that, so upgrade all of the clerks together.

## Limits

### Goods can be paid twice
- **A moved receipt is missed** if its number changed too, if its old order line has left the export, or if its new order line has another company, supplier or item code.
- **A second move can be missed.** Say that A and B, of 200 each, arrive on 4501/1, and A is invoiced. A moves to 4517/1, where it can be invoiced again, since B covers 4501/1. If B then moves too, it can be invoiced as well, since 4501/1 has only lost A. That's 600 paid for 400.
- **Old and new units can't always be compared.** That takes a unit that the order line still has, and that was its base unit or was used in its invoices or their receipts. Without one, part of a receipt can move unnoticed.
- **The warehouse's count of packs stands** when a pack's size changes under the same name. So a partial move is missed if the pack is made smaller and the row still gives as many packs as were invoiced. And a receipt that's rewritten from 40 cartons of 5 to 20 of 10 counts as half lost. To avoid both, give a new carton a new name.
- **Returned goods can be billed again** until the warehouse takes them off the receipt, since a credit only frees them.
- **Order lines must keep their numbers.** A renumbered line's goods can be matched again, and a new line with an old number starts with the old one's totals.
- **Losing the newest files in invoices/ goes unnoticed** at the next start, and frees their receipts and numbers. Damage to an earlier file only shows at the next start. Keep backups.
- **The disk must be able to create a file only if its name is free.** Some network shares can't, and there one clerk's save could replace another's.

### Whoever pays has to take care
- A held credit note leaves its whole ready invoice to be paid, so whoever pays should wait for it.
- A ready invoice stays ready even if its receipts are withdrawn later.
- After a change of units, the tolerances for a ready invoice's credit note compare quantities as they were saved, so it may be held or passed wrongly.
- A mistyped year, as in 5.1.2072, isn't questioned.
- Leading zeros make a new number, so FV/012 isn't caught as a repeat of FV/12.

### Work can be held up
- Two rows for one receipt and order line, or a receipt of 0, stop every clerk, as any bad row in an export does.
- A receipts.csv that has only one line, even an error message, is taken for an export with no receipts. Good invoices are then held.
- A stray file such as invoices/2027.json stops the start. The message names the next file in the sequence as missing, and doesn't name the stray one.
- Freight that has no order line holds an invoice, however little it is.
- The warehouse is asked for a receipt even when it's another invoice that has it, and the note doesn't say so.
- Ctrl-B compares quantities as they were saved. After a larger base unit or a smaller pack, it may say that an invoice's receipts aren't free when they are.
- The list cuts off a long invoice number, so two rows can look alike.

## What's proved
These rules are about what the program has read, and hold unless it crashes. Reading the exports, the keys and the saved files is only tested, and so is seeing other clerks' saves. The rules take the exports' word for which order line a receipt belongs to, so they don't stop a moved receipt from being paid twice where it isn't frozen (see Limits).

**Receipts**
- A save never matches more of a receipt than has arrived, counting all held and ready invoices, less what credits have given back. The same goes for an order line's receipts together.
- A save never takes anything from a frozen receipt, and what's left of one doesn't count as arrived. Noticing that an order line's units have changed, and what it has lost if they have, is only tested.
- Canceling an invoice frees just its own receipts, and changes no running total.

**Matching an invoice**

These hold at the moment when it's matched. A later export doesn't change a saved invoice, so a ready one stays ready even if its receipts are withdrawn.
- It's ready if every line is matched or wholly credited, and every running total is within the tolerances. Otherwise it's held.
- It's never ready if a running total would bill more than has arrived, plus the tolerance, whatever has happened to the earlier invoices' receipts.
- A line is only matched to an order that the invoice's company placed with its supplier. It's converted by that order line's packs, and valued at its price.
- A line is always matched to the order line that was chosen for it, if that's on such an order, its unit converts, and it's within the size limits. There are two exceptions. A wholly credited line is never matched. Nor is one whose order line has had its base unit or a pack changed, while another held or ready invoice relies on the old one. Noticing that a pack has changed is only tested.
- A line only lacks receipts if its order line has none left that are free and not frozen.
- There's a note to the warehouse if, and only if, receipts are missing beyond the tolerance. There's a note to the buyer if, and only if, anything else is wrong. What the notes say is only tested.

**Numbers**
- Two invoices or credit notes from a supplier never have numbers that differ only in separators, or in the case of A to Z, unless one is canceled. That the separators are all of Unicode's spaces, punctuation and control characters is only tested.
- Numbers that are plain ASCII are only taken for repeats if they have the same letters and digits, in the same order.

**Credit notes**
- A line's held and ready credits never add up to more than its quantity or its amount, and a credit note is ready only if its invoice is. Every file is checked for this, before it's written and when it's read. That a fair credit is accepted is only tested.
- A held invoice is matched net of its credit notes, and they get its status and its notes.
- A rebate is left out of the running total, so it makes no room for a dearer invoice.
- A ready invoice's credit note is held if it would take a running total beyond a tolerance, or further beyond. Otherwise it's ready. If the order line has left the export, only the price is judged.
- Such a credit note never takes a receipt. Until it's ready, it frees none and changes no running total. That it then takes the right figures off the running total, and gives back the right receipts and no more, is only tested. The rules above for receipts and running totals rely on that.
- Canceling a credit note frees no receipt, and changes no running total.

**Bringing an invoice back**
- It comes back held, with just what it and its credit notes had before it was canceled, all in one file.
- That makes nothing ready, and changes no other invoice or running total. The rules above for receipts and numbers hold for it too.
- That it does come back when nothing is in the way is only tested. So is allowing for a base unit or a pack that has changed meanwhile.

**Saving**
- A save only succeeds after its file is written, and an invoice is saved with the lines and notes that the clerk reviewed.
- No way of saving gets around the rules for receipts and tolerances.
- Only what's held ever changes, with two exceptions: a ready invoice can be credited, and a canceled one can come back, with the credit notes that were canceled along with it.
- The program only adds files, and never asks to overwrite or remove one.

## What's checked as it runs
These checks are tested, and not proved.
- Each file's checksum, as the file is read. It shows damage, but not a forgery by someone who works out new checksums.
- That each file's invoice or credit note agrees with itself and with the earlier ones. For a file from before checksums, that's the only check until the next save, and it misses a change that's plausible, such as another receipt's number.
- That there's no gap in the files, at the start. Before a save, that there's none among the new files, and that the last one read is still the same.

## What's only tested
- Reading the exports and what's keyed, ranking the proposals, the choice among free receipts, the search, and the screens.
- That a credit note is saved as it was keyed and reviewed, who gets its notes, the rebate that it shows, and what's left to pay.
- That empty rows in an export change nothing that's read, or the line that a message gives.
- In an invoice number, accents, full-width characters and the case of letters beyond A to Z.
- That a change to an order line's packs frees nothing that's matched. A file that doesn't record its receipts' packs is only covered for the pack that it was billed in.
- That what's frozen, shown as free and given back goes by the goods, with any base unit, packs or size of carton, and by the rule above where those can't be compared.
- That an open invoice or credit note allows for what its own clerk does in the list, and only blames another clerk for what another did. An open invoice is never saved over another clerk's change.
- Saving, crediting, correcting, canceling and bringing back as a whole, against a plain model. It has two clerks, two companies, fractional quantities, repeated numbers, moved receipts, and changing receipts, orders and tolerances.
- That one correction, which moves any deliveries between two order lines with the same company, supplier and item code, never gets more paid than arrived. A second one can, as above.
- That clerks see each other's saves and none is lost, and that an invoice and its credit notes become ready in one step, and come back in one, in a simulation with crashes, disk faults and power cuts.
- Size, with four clerks, 20,000 invoices and 100,000 order lines. The program then starts in about a second, and takes about 330 MB.
- That no key in a line takes more than a tenth of a second, with 100,000 order lines from 20 suppliers that share receipt numbers or items, or with 3,600 deliveries of one item and an invoice of hundreds of lines.

## The code
In src/, catalog and orders hold the exports. tolerance, freezes, pool and matching decide on an invoice, recounts compares saved matches with changed units, credits, returns and crediting decide on a credit note, reclaiming decides whether a canceled invoice can have its matches again, proposals ranks the order lines, ledger, books and credit_books keep what's saved, and checksum and audit check it as it's read. app and the forms have the interface's state, and the views draw it. NOTES.md has the finer rules.
