// The terms that the ledger's claims are written in, and the proof of rule 3. None of this is
// built.
part of ledger

// **Rule 4.** No invoice or credit note is removed, and only one that's held ever changes. All that
// can happen to a ready invoice is that it's credited. A canceled one may come back, so it counts
// as it was before, and a credit note that was canceled by itself stays so.
pub spec fn keeps_what_is_final(before: Ledger, after: Ledger) -> Bool {
  before.invoices.size <= after.invoices.size and every at in 0..before.invoices.size {
    may_become(
      before.before_cancel(at + 1) else before.invoices[at],
      after.before_cancel(at + 1) else after.invoices[at],
    )
  }
}

spec fn may_become(was: Invoice, now: Invoice) -> Bool {
  has_final_notes_of(was, now) and match was.status {
    :held => true
    :ready => now == Invoice { ..was, credit_notes: now.credit_notes, net_lines: now.net_lines }
    :canceled => now == was
  }
}

// **Rule 3.** Unless one is canceled, two invoices or credit notes from a supplier never have the
// same number, whatever its spaces and punctuation.
pub proof fn no_number_is_repeated(
  ledger: Ledger,
  a: DocumentId,
  b: DocumentId,
  first: Header,
  second: Header,
) {
  require a != b, ledger.live_header(a) == some(first), ledger.live_header(b) == some(second)
  require first.supplier == second.supplier

  claim invoice_number.key(first.number) != invoice_number.key(second.number)
    and bare(first.number) != bare(second.number)
}

pub spec fn used_by_invoices(invoices: [Invoice], source: Source) -> Int {
  invoices.sum(each => if each.status == :canceled {
    0
  } else {
    used_by_all(each.counted_lines(), source)
  })
}

pub spec fn ready_total(invoices: [Invoice], id: OrderLineId, figure: Figure) -> Int {
  claim result >= 0

  invoices.sum(each => if each.status == :ready {
    added_by_all(each.counted_lines(), id, figure)
  } else {
    0
  })
}

// Whether nothing but `id` has this number.
spec fn is_free(ledger: Ledger, id: DocumentId, key: NumberKey) -> Bool {
  every at, saved in ledger.invoices {
    every credit_note in 0..=saved.credit_notes.size {
      if saved.live_header(credit_note) is some(header) and key_of(header) == key {
        id.invoice == at + 1 and id.credit_note == credit_note
      }
    }
  }
}

spec fn are_checked(
  ledger: Ledger,
  invoice: Invoice,
  own: Map<NumberKey, DocumentId>,
  count: Int,
) -> Bool {
  every credit_note in 0..count {
    if invoice.live_header(credit_note) is some(header) {
      own.get(key_of(header)) is some(listed)
        and listed.credit_note == credit_note
        and is_free(ledger, DocumentId { invoice: invoice.version.id, credit_note }, key_of(header))
    }
  }
}

// Whether the numbers of an invoice and its credit notes differ from all others, and each other.
spec fn has_free_numbers(ledger: Ledger, invoice: Invoice) -> Bool {
  has_distinct_numbers(invoice) and every credit_note in 0..=invoice.credit_notes.size {
    if invoice.live_header(credit_note) is some(header) {
      is_free(ledger, DocumentId { invoice: invoice.version.id, credit_note }, key_of(header))
    }
  }
}

// Whether the ledger's rules would still hold with this invoice in it.
spec fn may_put(ledger: Ledger, invoice: Invoice) -> Bool {
  is_within_billing(invoice)
    and leads_its_credit_notes(invoice)
    and has_free_numbers(ledger, invoice)
    and (invoice.status == :ready or invoice.net_lines is none)
    and match ledger.find(invoice.version.id) {
      some(was) if was.status == :canceled => is_brought_back(ledger, invoice)
      some(was) => may_become(was, invoice)
      none => invoice.version.id == ledger.invoices.size + 1
    }
}

// Whether it's a canceled invoice, held again with all that it had just before.
pub spec fn is_brought_back(ledger: Ledger, invoice: Invoice) -> Bool {
  invoice.status == :held
    and ledger.before_cancel(invoice.version.id) is some(held)
    and invoice == Invoice { ..held, version: invoice.version }
}

// How recording an invoice changes the sums.
pub spec fn is_recorded(before: Ledger, after: Ledger, invoice: Invoice) -> Bool {
  replaced = before.find(invoice.version.id)
  (if replaced is some(was) { was.status == :held or is_brought_back(before, invoice) })
    and every source: Source {
      after.usage.of(source).units
        == before.usage.of(source).units
          - (if replaced is some(held) and held.status == :held {
            used_by_all(held.lines, source)
          } else {
            0
          })
          + (if invoice.status == :canceled { 0 } else { used_by_all(invoice.lines, source) })
    }
    and every id: OrderLineId, figure: Figure {
      figure_of(after.ready_totals.of(id), figure)
        == figure_of(before.ready_totals.of(id), figure)
          + if invoice.status == :ready { added_by_all(invoice.lines, id, figure) } else { 0 }
    }
}

// The invoice is added, or takes the place of the one that has its id. If it cancels that, the
// ledger remembers it. No other invoice changes, and nor does what another would come back as.
pub spec fn is_only_change(before: Ledger, after: Ledger, invoice: Invoice) -> Bool {
  id = invoice.version.id
  id >= 1
    and after.invoices
      == if id > before.invoices.size {
        before.invoices + [invoice]
      } else {
        before.invoices.with_item_at(id - 1, invoice)
      }
    and (if invoice.status == :canceled and before.find(id) is some(held) {
      after.before_cancel(id) == some(held)
    })
    and every other: Int {
      other == id or after.before_cancel(other) == before.before_cancel(other)
    }
}

pub spec fn is_credit_recorded(before: Ledger, after: Ledger, note: CreditNote) -> Bool {
  before.find(note.id.invoice) is some(was)
    and after.find(note.id.invoice) is some(now)
    and was.status == :ready
    and is_credited_by(was, now, note)
    and is_replaced(before, after, now)
    and identical(after.histories, before.histories)
}

// How the sums change when an invoice takes the place of any that has its id.
spec fn is_replaced(before: Ledger, after: Ledger, invoice: Invoice) -> Bool {
  replaced = before.find(invoice.version.id)
  every source: Source {
    after.usage.of(source).units
      == before.usage.of(source).units
        - (if replaced is some(was) and was.status != :canceled {
          used_by_all(was.counted_lines(), source)
        } else {
          0
        })
        + (if invoice.status == :canceled {
          0
        } else {
          used_by_all(invoice.counted_lines(), source)
        })
  }
    and every id: OrderLineId, figure: Figure {
      figure_of(after.ready_totals.of(id), figure)
        == figure_of(before.ready_totals.of(id), figure)
          - (if replaced is some(was) and was.status == :ready {
            added_by_all(was.counted_lines(), id, figure)
          } else {
            0
          })
          + if invoice.status == :ready {
            added_by_all(invoice.counted_lines(), id, figure)
          } else {
            0
          }
    }
}
