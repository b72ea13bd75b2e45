// An office for the tests, which saves straight to the books in demo/, and helpers that change or
// read that folder.
import io
import ./amounts { Amount, LineQuantity, Money, Quantity, QuantityOrZero }
import ./books { Books }
import ./crediting { CreditDraft }
import ./credits
import ./invoice { CreditNote, DocumentId, Invoice, KeyedLine, Portion, Status }
import ./matching { Draft }
import ./pool { Pool }
import ./samples { header, keyed_paper, paper }

pub data Office { books: Books }

// The test has to provide a disk that has demo/.
pub fn Office.new() -> Office { Office { books: Books.open("demo") } }

pub fn portion(quantity: QuantityOrZero, amount: Amount) -> Portion { Portion { quantity, amount } }

pub fn cartons(count: LineQuantity, amount: Amount) -> KeyedLine {
  keyed_paper(count, "CTN", amount)
}

pub fn freight() -> KeyedLine {
  KeyedLine { item: "freight", quantity: 1, unit: "PCS", amount: 50, order_line: none }
}

pub fn change_export(name: Str, from: Str, to: Str) {
  path: Path = "demo/{name}.csv"
  text = io.read_text(path)
  expect text.contains(from)
  io.save(path, text.replace(from, to))
}

pub fn add_row(name: Str, row: Str) { io.append_lines("demo/{name}.csv", "{row}\n") }

// Drops the rows that have this text from each of these exports.
pub fn drop_rows(names: [Str], text: Str) {
  for name in names {
    path: Path = "demo/{name}.csv"
    exported = io.read_text(path)
    io.save(path, exported.lines().filter(row => not row.contains(text)).join("\n"))
  }
}

pub fn close_order_4501() { drop_rows(["orders", "receipts"], ",4501,") }

// Fills invoices/ with what an earlier build saved.
pub fn write_saved_files(files: [Str]) {
  io.make_folders("demo/invoices")
  for at, file in files {
    io.save("demo/invoices/{(at + 1).zero_pad(7)}.json", "{file}\n")
  }
}

pub fn file_count() -> Int { io.list_names("demo/invoices").size }

pub fn Office.invoice(self, id: Int) -> Invoice {
  @books.ledger.find(id) else panic("that invoice was saved")
}

pub fn Office.save(edit self, draft: Draft) -> Invoice {
  @books.refresh()
  @invoice(@books.save(draft, @books.prepare(draft)))
}

pub fn Office.bill(edit self, number: Str, lines: [KeyedLine]) -> Invoice {
  @save(Draft { header: header(number, Amount(lines.sum(line => Money(line.amount)))), lines })
}

// A credit note for an invoice, with a credit for each of its lines.
pub fn Office.draft(self, id: Int, number: Str, credits: [Portion]) -> CreditDraft {
  total = Amount(credits.sum(each => Money(each.amount)))
  CreditDraft { invoice: @invoice(id), header: header(number, total), credits }
}

pub fn Office.note(self, id: DocumentId) -> CreditNote {
  @invoice(id.invoice).credit_notes[id.credit_note - 1]
}

pub fn Office.save_credit(edit self, draft: CreditDraft) -> CreditNote {
  @books.refresh()
  @note(@books.save_credit(draft, @books.prepare_credit(draft)))
}

// Credits invoice 1.
pub fn Office.credit(edit self, number: Str, credits: [Portion]) -> CreditNote {
  @save_credit(@draft(1, number, credits))
}

pub fn Office.correct(edit self, note: CreditNote, credits: [Portion]) -> CreditNote {
  @save_credit(CreditDraft {
    ..@draft(note.id.invoice, note.header.number, credits),
    replaces: note,
  })
}

// The status of invoice 1, and then of each of its credit notes, as a new clerk reads them.
pub fn statuses() -> List<Status> {
  saved = Office.new().invoice(1)
  [saved.status] + saved.credit_notes.map(note => note.status)
}

// The status of each invoice, as a new clerk reads them.
pub fn invoice_statuses() -> List<Status> {
  Office.new().books.ledger.invoices.map(each => each.status)
}

pub fn Office.left_to_pay(self) -> Money { credits.left_to_pay(@invoice(1)) }

// How much paper a new invoice could have from 4501/1.
pub fn Office.free(self) -> Quantity {
  Pool.new(@books.catalog, @books.ledger, none, [paper()])
    .free_as_saved(@books.catalog.order_line(paper()))
}

// What the invoice's first line was matched to when it was saved.
pub fn receipts_of(saved: Invoice) -> List<(Text, LineQuantity)> {
  matched = saved.lines[0].matched else return []
  matched.allocations.map(part => (part.receipt, part.quantity))
}
