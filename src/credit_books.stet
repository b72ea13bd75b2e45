// Saving and canceling credit notes.
part of books

// A ready invoice is never saved again, so a credit note for one has a file to itself.
data CreditFile { credit_note: CreditNote }

CreditFile is Json {
  is_saved = true
  omits_defaults = true
}

const credit_file_start = `{"credit_note":`

// Returns the credit note as it would be saved, or fails with why it can't be.
pub fn Books.prepare_credit(self, draft: CreditDraft) -> Credited {
  invoice = invoice_of(@ledger, draft)
  check_credit(@ledger, invoice, draft)
  if invoice.status == :ready and not @catalog.companies.has(invoice.header.company) {
    fail Problem.no_company
  }

  credit(@catalog, @ledger, invoice, draft)
}

// The draft's invoice as it is today. It may have become ready, or have other credit notes.
fn invoice_of(ledger: Ledger, draft: CreditDraft) -> read Invoice {
  invoice = ledger.find(draft.invoice.version.id) else fail Problem.refused(:out_of_date)
  if invoice.status == :canceled or not bills_the_same(invoice, draft.invoice) {
    fail Problem.refused(:out_of_date)
  }

  if draft.replaces is some(replaced) { check_is_held(invoice, replaced) }
  invoice
}

fn check_is_held(invoice: Invoice, note: CreditNote) {
  if note.status != :held or invoice.credit_notes.get(note.id.credit_note - 1) != some(note) {
    fail Problem.refused(:out_of_date)
  }
}

fn check_credit(ledger: Ledger, invoice: Invoice, draft: CreditDraft) {
  claim if succeeds {
    draft.credits.sum(each => each.amount.units) == draft.header.total.units
  }

  key = number_key(draft.header.supplier, draft.header.number)
  if ledger.repeat(credit_id(invoice, draft.replaces), key) is some(reason) {
    fail Problem.refused(reason)
  }

  for at, left in creditable(invoice, draft.replaces) {
    if left.less(draft.credits[at]) is none {
      fail Problem.over_credited(at + 1, invoice.lines[at].keyed.unit, left)
    }
  }

  if draft.credits.all(each => each == Portion {}) { fail Problem.credits_nothing }
  if draft.keyed_total() != draft.header.total { fail Problem.unbalanced }
}

// Saves the credit note if it still does what it did in `reviewed`, and returns its id.
pub fn Books.save_credit(edit self, draft: CreditDraft, reviewed: Credited) -> DocumentId {
  claim if succeeds { io.save_new returned _ }

  loop {
    @refresh()
    @read_to_last_file()
    return @save_credit_as_reviewed(draft, reviewed) catch Overtaken(_) { continue }
  }
}

fn Books.save_credit_as_reviewed(edit self, draft: CreditDraft, reviewed: Credited) -> DocumentId {
  claim if succeeds { io.save_new returned _ }

  credited = @prepare_credit(draft)
  if not credited.is_as(reviewed) { fail Problem.changed }

  if @ledger.find(credited.note.id.invoice)?.status == :ready {
    @append_credit(credited.note)
  } else {
    // A held invoice's credit notes are in its own file, so no crash can come between them.
    @append(credited.invoice)
  }

  credited.note.id
}

// Cancels a held credit note, unless it has changed. Its invoice isn't matched again.
pub fn Books.cancel_credit(edit self, note: CreditNote) {
  claim if succeeds { io.save_new returned _ }

  loop {
    @read_to_last_file()
    return @cancel_credit_as_read(note) catch Overtaken(_) { continue }
  }
}

fn Books.cancel_credit_as_read(edit self, note: CreditNote) {
  claim if succeeds { io.save_new returned _ }

  invoice = @ledger.find(note.id.invoice) else fail Problem.refused(:out_of_date)
  check_is_held(invoice, note)
  canceled = CreditNote { ..note, status: :canceled }
  if invoice.status == :ready { return @append_credit(canceled) }
  @append(Invoice {
    ..invoice,
    version: @ledger.next_version(invoice.version),
    credit_notes: with_note(invoice.credit_notes, canceled),
  })
}

fn Books.append_credit(edit self, note: CreditNote) {
  claim if succeeds { io.save_new returned _ }

  // A file that the ledger refused would keep every clerk from starting.
  _ = @ledger.credited_by(note) catch reason { fail Problem.refused(reason) }

  (file, next) = @checksum.seal("{json.encode(CreditFile { credit_note: note })}\n")
  @write_next_file(file)
  @ledger.record_credit(note) catch _ { panic("the ledger had no objection") }
  @move_past(file, next)
}
