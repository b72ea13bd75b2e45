// Saving and canceling credit notes.
part of books

// Returns the credit note as it would be saved, or fails with why it can't be.
pub fn Books.prepare_credit(self, draft: CreditDraft) -> Credited {
  claim if succeeds
      and @ledger.find(draft.invoice.version.id) is some(invoice)
      and invoice.status == :ready {
    result.note.id.invoice == invoice.version.id
      and is_judged(@catalog, @ledger, invoice, result.note)
  }

  invoice = invoice_of(@ledger, draft)
  check_credit(@ledger, invoice, draft)
  if invoice.status == :ready and not @catalog.companies.has(invoice.header.company) {
    fail Problem.no_company
  }

  credit(@catalog, @ledger, invoice, draft)
}

// The draft's invoice as it is today. It may have become ready, or have other credit notes.
fn invoice_of(ledger: Ledger, draft: CreditDraft) -> read Invoice {
  invoice = ledger.find(draft.invoice.version.id) else fail Problem.refused(:out_of_date)
  if invoice.status == :canceled or not bills_the_same(invoice, draft.invoice) {
    fail Problem.refused(:out_of_date)
  }

  if draft.replaces is some(replaced) { check_is_held(invoice, replaced) }
  invoice
}

fn check_is_held(invoice: Invoice, note: CreditNote) {
  if note.status != :held or invoice.credit_notes.get(note.id.credit_note - 1) != some(note) {
    fail Problem.refused(:out_of_date)
  }
}

fn check_credit(ledger: Ledger, invoice: Invoice, draft: CreditDraft) {
  claim if succeeds {
    draft.credits.sum(each => each.amount.units) == draft.header.total.units
  }

  key = number_key(draft.header.supplier, draft.header.number)
  if ledger.repeat(credit_id(invoice, draft.replaces), key) is some(reason) {
    fail Problem.refused(reason)
  }

  for at, left in creditable(invoice, draft.replaces) {
    if left.less(draft.credits[at]) is none {
      fail Problem.over_credited(at + 1, invoice.lines[at].keyed.unit, left)
    }
  }

  if draft.credits.all(each => each == Portion {}) { fail Problem.credits_nothing }
  if draft.keyed_total() != draft.header.total { fail Problem.unbalanced }
}

// Saves the credit note if it still does what it did in `reviewed`, and returns its id.
pub fn Books.save_credit(edit self, draft: CreditDraft, reviewed: Credited) -> DocumentId {
  claim if succeeds { io.save_new returned _ }

  loop {
    @refresh()
    @read_to_last_file()
    return @save_credit_as_reviewed(draft, reviewed) catch Overtaken(_) { continue }
  }
}

fn Books.save_credit_as_reviewed(edit self, draft: CreditDraft, reviewed: Credited) -> DocumentId {
  // **Rule 1.** It never takes what all of the invoices have of a receipt past what was
  // received.
  claim every source: Source {
    used_by_invoices(@ledger.invoices, source)
      <= max(used_by_invoices(old @ledger.invoices, source), received_for(@catalog, source))
  }

  // **Rule 2.** It takes no running total beyond a tolerance, or further beyond.
  claim every id: OrderLineId {
    is_total_unchanged(old @ledger.invoices, @ledger.invoices, id)
      or is_total_tolerated(@catalog, @ledger.invoices, id)
      or is_no_worse(
        @catalog,
        id,
        standing(@catalog, old @ledger, id),
        standing(@catalog, @ledger, id),
      )
  }

  claim if succeeds { io.save_new returned _ }

  credited = @prepare_credit(draft)
  if not credited.is_as(reviewed) { fail Problem.changed }
  @own.add_credit_note(credited.note)

  invoice = @ledger.find(draft.invoice.version.id) else panic("it has just been credited")
  if invoice.status == :ready {
    @append_credit(credited.note)
  } else {
    // A held invoice's credit notes are in its own file, so no crash can come between them.
    again = Draft { ..Draft.of(invoice), credit_notes: credited.invoice.credit_notes }
    _ = @save_as_reviewed(again, credited.invoice)
  }

  credited.note.id
}

// Cancels a held credit note, unless it has changed. Its invoice isn't matched again.
pub fn Books.cancel_credit(edit self, note: CreditNote) {
  claim if succeeds { io.save_new returned _ }

  loop {
    @read_to_last_file()
    return @cancel_credit_as_read(note) catch Overtaken(_) { continue }
  }
}

fn Books.cancel_credit_as_read(edit self, note: CreditNote) {
  // **Rules 1 and 2.** No match or running total changes.
  claim every source: Source { @ledger.usage.of(source) == (old @ledger).usage.of(source) }
  claim every id: OrderLineId {
    is_total_unchanged(old @ledger.invoices, @ledger.invoices, id)
  }

  claim if succeeds { io.save_new returned _ }

  invoice = @ledger.find(note.id.invoice) else fail Problem.refused(:out_of_date)
  check_is_held(invoice, note)
  canceled = CreditNote { ..note, status: :canceled }
  @own.add_credit_note(canceled)
  if invoice.status == :ready { return @append_credit(canceled) }
  @append(Invoice {
    ..invoice,
    version: @ledger.next_version(invoice.version),
    credit_notes: with_note(invoice.credit_notes, canceled),
  })
}

// Whether recording this credit note for a ready invoice would keep rule 2.
spec fn may_be_credited(catalog: Catalog, ledger: Ledger, note: CreditNote) -> Bool {
  if ledger.find(note.id.invoice) is some(invoice) and invoice.status == :ready {
    is_judged(catalog, ledger, invoice, note)
  }
}

fn Books.append_credit(edit self, note: CreditNote) {
  proved require may_be_credited(@catalog, @ledger, note)
  claim if succeeds { io.save_new returned _ }
  claim identical(@catalog, old @catalog)
  claim if fails { identical(@ledger, old @ledger) }

  // **Rule 1.** It takes no receipts. Until it's ready, it frees none and changes no running total.
  claim every source: Source {
    (was, now) = ((old @ledger).usage.of(source), @ledger.usage.of(source))
    if note.status == :ready { now <= was } else { now == was }
  }

  claim every id: OrderLineId {
    is_total_unchanged(old @ledger.invoices, @ledger.invoices, id)
      or (note.status == :ready
        and is_no_worse(
          @catalog,
          id,
          standing(@catalog, old @ledger, id),
          standing(@catalog, @ledger, id),
        ))
  }

  // A file that the ledger refused would keep every clerk from starting.
  _ = @ledger.credited_by(note) catch reason { fail Problem.refused(reason) }

  @folder.write_credit_note(note)
  spec before = @ledger
  @ledger.record_credit(note) catch _ { panic("the ledger had no reason to refuse it") }
  proof credit_is_no_worse(@catalog, before, @ledger, note)
}

// What was judged beforehand is what the ledger has afterward.
proof fn credit_is_no_worse(catalog: Catalog, before: Ledger, after: Ledger, note: CreditNote) {
  require may_be_credited(catalog, before, note), is_credit_recorded(before, after, note)

  claim every id: OrderLineId {
    is_total_unchanged(before.invoices, after.invoices, id)
      or (note.status == :ready
        and is_no_worse(catalog, id, standing(catalog, before, id), standing(catalog, after, id)))
  }

  if note.status == :ready
      and before.find(note.id.invoice) is some(invoice)
      and effect_of(invoice.counted_lines(), note.lines) is some(effect) {
    only_usage_counts(catalog, before, effect.returned, after)
    prove every id: OrderLineId {
      standing(catalog, after, id) == standing_after(catalog, before, invoice, effect, id)
    }
  }
}
