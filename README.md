# Supplier invoice matching
This is a full-screen terminal program for clerks who key supplier invoices. It checks each line against what was ordered and what arrived, even across partial deliveries and different units.

An invoice that agrees with both is saved as *ready* for approval. Any other is saved as *held*, with a note to the buyer or the warehouse. Several clerks can work in one folder at once.

## Key your first invoice
Build the program, and start it on the demo folder, in a terminal of at least 80 by 24.

    stet release
    out/main demo

Type each value below, and press Enter after it. Where a cell is empty, just press Enter.

| Company | Supplier | Invoice number | Invoice date | Order | Net total |
|-|-|-|-|-|-|
| `vis` | `pap` | `FV/1/2027` | `5.1.2027` | | `3000` |

| Item | Quantity | Unit | Net amount |
|-|-|-|-|
| `paper` | `50` | | `3000` |

As you key the line, the form proposes order line 4501/1, and shows that 50 cartons are 250 pieces from two deliveries. Press Ctrl-S to review the invoice, and Enter to save it. The program says "FV/1/2027 is saved as invoice #1: Ready for approval."

Now try an invoice that's wrong, and its credit note.

1. Press Enter to keep the company, and key `pap` and `fv 1-2027`. That number is caught as a repeat, so clear it with Ctrl-U.
2. Key `FV/2/2027`, `5.1.2027`, `4501` and `1900`, and then the line `paper`, `150`, `pcs` and `1900`. Save it. It's held, since it's 100.00 too dear and 50 pieces haven't arrived.
3. Press Ctrl-O for the list, and Ctrl-R to credit that invoice. Key `KOR/1/2027`, `7.1.2027` and `700`, and then `50` and `700` against the paper. Save it. Both are now ready, and the list shows that 1 200.00 is left to pay.

Ctrl-Q quits. To start again, delete demo/invoices.

| Key | What it does |
|-|-|
| Enter, Tab | Go to the next field. Enter in a line's amount accepts the line |
| Up, Down | Choose a company, a supplier, an order line or a row |
| Page Up, Page Down | Go to another line, to correct it |
| Esc | Drop a change to a line, or go back |
| Ctrl-S | Review what's keyed, and save it |
| Ctrl-O | List and search what's saved. Enter reopens a held invoice or credit note |
| Ctrl-D | Delete the line, or in the list, cancel a held invoice or credit note |
| Ctrl-R | In the list, start a credit note for a held or ready invoice |
| Ctrl-B | In the list, bring back a canceled invoice as held, if its numbers and receipts are still free |
| Ctrl-X | Discard what's keyed |

An empty item or unit is taken from the order line. A comma or a point in a number is a decimal mark, so a quantity of 1.000 is one.

## Use your own data
Export four CSV files into a folder, in UTF-8, like those in demo/. They may have semicolons and decimal commas. The program reads them again as each header is keyed, and before each save.

| File | It has a row for each |
|-|-|
| companies.csv | Company, with its tolerances |
| suppliers.csv | Supplier |
| orders.csv | Order line. `price` is for one `unit`. `packs`, such as `CTN=5 PAL=200`, says how many of the `base_unit` each other unit holds |
| receipts.csv | Order line of a delivery, in any of that line's units |

Tolerances apply to an order line's *running total*. That covers its ready invoices and the one being saved, less their credits.

| This difference | May be up to | Or else a note goes to |
|-|-|-|
| Price, up or down | `price_percent` of the billed quantity's value, and no more than `price_limit` | the buyer |
| Billed with no receipt | `quantity_percent` of what's billed and has a receipt | the warehouse |
| Billed beyond the order | `quantity_percent` of what was ordered | the buyer |

If the warehouse moves an invoiced receipt to another order line for the same goods, and that leaves the old line short, the receipt is *frozen*. It can't be matched on the new line while the old one is short of it.

## Pay what's ready
Each save adds a numbered JSON file to invoices/. Don't edit these files, since each has a checksum. Nothing is sent to anyone, so buyers and warehouses find their notes there or in the list.

The last file with an invoice's `version.id` has its current `status`. On a ready invoice, pay its `header.total`, less the `header.total` of each ready credit note whose `id.invoice` is that id.

The last file with a credit note's `id` has its current `status`. Look in both places: in the invoice's `credit_notes` if it was saved while that was held, and otherwise as `credit_note`, in a file of its own.

## Limits

### Goods can be paid twice
- **A moved receipt is missed** if its number changed too, if its old order line has left the export, or if its new order line has another company, supplier or item code.
- **A second move can be missed.** Say that A and B, of 200 each, arrive on 4501/1, and A is invoiced. A moves to 4517/1, where it can be invoiced again, since B covers 4501/1. If B then moves too, it can be invoiced as well, since 4501/1 has only lost A. That's 600 paid for 400.
- **Old and new units can't always be compared.** That takes a unit that the order line still has, and that was its base unit or was used in its invoices or their receipts. Without one, part of a receipt can move unnoticed.
- **The warehouse's count of packs stands** when a pack's size changes under the same name. So a partial move is missed if the pack is made smaller and the row still gives as many packs as were invoiced. And a receipt that's rewritten from 40 cartons of 5 to 20 of 10 counts as half lost. To avoid both, give a new carton a new name.
- **Returned goods can be billed again** until the warehouse takes them off the receipt, since a credit only frees them.
- **Order lines must keep their numbers.** A renumbered line's goods can be matched again, and a new line with an old number starts with the old one's totals.
- **Losing the newest files in invoices/ goes unnoticed** at the next start, and frees their receipts and numbers, so keep backups. Damage to an earlier file doesn't show until then.
- **The disk must be able to create a file only if its name is free.** Some network shares can't, and there one clerk's save could replace another's.

### Whoever pays has to take care
- A held credit note leaves its whole ready invoice to be paid, so whoever pays should wait for it.
- A ready invoice stays ready even if its receipts are withdrawn later.
- After a change of units, the tolerances for a ready invoice's credit note compare quantities as they were saved, so it may be held or passed wrongly.
- A mistyped year, as in 5.1.2072, isn't questioned.
- Leading zeros make a new number, so FV/012 isn't caught as a repeat of FV/12.

### Work can be held up
- Two rows for one receipt and order line, or a receipt of 0, stop every clerk, as any bad row in an export does.
- A receipts.csv that has only one line, even an error message, is taken for an export with no receipts. Good invoices are then held.
- A stray file such as invoices/2027.json stops the start, and any save. The message names the next file in the sequence as missing, and doesn't name the stray one.
- Freight that has no order line holds an invoice, however little it is.
- The warehouse is asked for a receipt even when it's another invoice that has it, and the note doesn't say so.
- Ctrl-B compares quantities as they were saved. After a larger base unit or a smaller pack, it may say that an invoice's receipts aren't free when they are.
- An older build can't use a folder once a newer one has saved a checksum, a credit note or an invoice that came back, so upgrade all of the clerks together.
- The list cuts off a long invoice number, so two rows can look alike.

## What's proved
The compiler proves these rules for every input, unless the program crashes. They're about what the program has read, and they take the exports' word for where a receipt belongs, so the limits above still apply.

- **Receipts.** A save never matches more than has arrived, counting all held and ready invoices, less what credits gave back. It takes nothing from a frozen receipt.
- **Matching.** A line is only matched to its own company's order from its own supplier, and is converted and valued by that order line. A line that can be matched always is, and it only lacks receipts if none are free.
- **Ready or held.** When an invoice is matched, it's ready just if every line is matched or wholly credited, and every running total is within the tolerances. The warehouse gets a note just if too much has no receipt, and the buyer just if anything else is wrong.
- **Numbers.** A supplier's invoices and credit notes never have numbers that differ only in separators or in the case of A to Z, unless one is canceled.
- **Credit notes.** A line is never credited for more than it billed, and a credit note is ready only if its invoice is. A held invoice's credit notes get its status. A ready invoice's is held just if it would take a running total beyond a tolerance, or further beyond. Credit below the order's price makes no room for a dearer invoice.
- **Canceling and bringing back.** Canceling an invoice frees just its own receipts. Bringing it back makes it held, as it was, and changes no other invoice.
- **Saving.** A save only succeeds once its file is written, and an invoice is saved with the lines and notes that the clerk reviewed. A ready invoice can only be credited. The program never asks to overwrite or remove a file.

## What's only tested
- Reading the exports, the keys and the saved files is only tested, and so are the screens, the search, the wording of notes, and which order lines and receipts are proposed.
- Noticing that a pack has changed is only tested, and so is what's frozen, free or given back after any change of units.
- The figures and receipts that a ready invoice's credit note gives back are only tested, and the proofs about receipts and running totals rely on them. So is what's left to pay.
- That a fair credit note is saved as it was keyed, and that an invoice comes back when nothing is in the way, are only tested. So is what an open form does after a change in the list.
- Which characters count as separators in a number is only tested, as are accents and the case of other letters.
- Each saved file is checked for damage and contradictions as it's read, and the sequence for gaps. Those checks are only tested, and wouldn't show a forgery.
- Clerks who save at once are tested in a simulation with crashes, disk faults and power cuts. Long runs of saving, crediting and canceling are compared with a plain model.
- With 20,000 invoices and 100,000 order lines, the program starts in about a second and takes about 330 MB. A test fails if a key in a line takes over a tenth of a second, in six large folders.

## The code
Start at `match_invoice` in src/matching.stet, and `Books.save` in src/books.stet. NOTES.md has the rules that must always hold, and the finer ones. After a change, run `stet prove` and `stet test --scripts`.

| Job | Files in src/ |
|-|-|
| Reading the exports | catalog, orders |
| Matching an invoice | matching, pool, freezes, saved_matches, tolerance, notes, proposals |
| Allowing for changed units | units, recounts |
| Judging a credit note, or an invoice that comes back | crediting, credits, returns, reclaiming |
| Keeping what's saved | invoice, ledger, tallies, number_index, line_index, unit_history |
| Saving it | books, credit_books, folder, checksum, audit, problems |
| Keying and showing it | app, own_changes, search, the forms, the views, dialogs, parts |
| Stating claims | matching_spec, ledger_spec |
| Helping the tests | samples.tests, office.tests, clerk.tests |
