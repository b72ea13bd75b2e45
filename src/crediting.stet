// Decides whether a keyed credit note is ready or held, and what it does to its invoice.
import ./amounts { Money }
import ./catalog { Catalog }
import ./credits { left_of, with_later_note, with_note }
import ./invoice { CreditLine, CreditNote, DocumentId, Header, Invoice, Note, Portion }
import ./ledger { Ledger }
import ./matching { Draft, match_invoice }
import ./notes { about_breach, about_closed_order }
import ./orders { OrderLineId }
import ./pool { Pool }
import ./returns { Effect, effect_of, with_returns }
import ./tallies { RunningTotals }
import ./tolerance { is_price_worse, worsened }

pub data CreditDraft {
  // The invoice as it was when the clerk began.
  invoice: Invoice,
  header: Header,
  // What's credited on each of its lines.
  credits: List<Portion>,
  remark: Text = "",
  // The held credit note that this one corrects.
  replaces: CreditNote? = none,
}

pub fn CreditDraft.keyed_total(self) -> Money { @credits.sum(each => Money(each.amount)) }

// A credit note, and its invoice as that is with it.
pub data Credited { invoice: Invoice, note: CreditNote }

// Whether it has the same effect as one that was reviewed. The remark is keyed in the review.
pub fn Credited.is_as(self, reviewed: Credited) -> Bool {
  (@note.lines, @note.notes, @invoice.lines)
    == (reviewed.note.lines, reviewed.note.notes, reviewed.invoice.lines)
}

// The id for a new credit note, or else that of the one that's `replaced`.
pub fn credit_id(invoice: Invoice, replaced: CreditNote?) -> DocumentId {
  replaced?.id
    else DocumentId { invoice: invoice.version.id, credit_note: invoice.credit_notes.size + 1 }
}

// What's left to credit of each of the invoice's lines, leaving out the note that's `replaced`.
pub fn creditable(invoice: Invoice, replaced: CreditNote?) -> List<Portion> {
  others = invoice.credit_notes.filter(note => some(note.id) != replaced?.id)
  List.filled_by(invoice.lines.size, at => {
    left_of(invoice.lines[at].keyed, at + 1, others) else panic("the ledger keeps to the limits")
  })
}

// Returns the credit note as it would be saved now. `invoice` is the draft's, as it is today, and
// the credits have to fit in what's left of it.
pub fn credit(catalog: Catalog, ledger: Ledger, invoice: Invoice, draft: CreditDraft) -> Credited {
  note = keyed_note(invoice, draft)
  if invoice.status == :ready {
    judged = judge(catalog, ledger, invoice, note)
    return Credited {
      invoice: with_later_note(invoice, judged) else panic("the credits fit"),
      note: judged,
    }
  }

  matched = match_invoice(catalog, ledger, Draft {
    ..Draft.of(invoice),
    credit_notes: with_note(invoice.credit_notes, note),
  })

  Credited { note: matched.credit_notes[note.id.credit_note - 1], invoice: matched }
}

fn keyed_note(invoice: Invoice, draft: CreditDraft) -> CreditNote {
  var lines = List<CreditLine>()
  for at, credited in draft.credits {
    if credited == Portion {} { continue }
    keyed = invoice.lines[at].keyed
    lines.push(CreditLine { line: at + 1, item: keyed.item, unit: keyed.unit, credited })
  }

  CreditNote {
    id: credit_id(invoice, draft.replaces),
    status: :held,
    header: draft.header,
    lines,
    remark: draft.remark,
  }
}

// A credit note for a ready invoice is ready too, unless it makes a running total worse.
fn judge(catalog: Catalog, ledger: Ledger, invoice: Invoice, note: CreditNote) -> CreditNote {
  lines = with_returns(catalog, ledger, invoice.counted_lines(), note.lines)
  effect = effect_of(invoice.counted_lines(), lines) else panic("the credits fit")
  notes = tolerance_notes(catalog, ledger, invoice, effect)
  if notes.is_empty() {
    CreditNote { ..note, status: :ready, lines }
  } else {
    CreditNote { ..note, notes }
  }
}

// Returns a note for each tolerance that the credits take a running total beyond, or further
// beyond.
fn tolerance_notes(
  catalog: Catalog,
  ledger: Ledger,
  invoice: Invoice,
  effect: Effect,
) -> List<Note> {
  company = catalog.companies.get(invoice.header.company) else panic("the company was checked")
  var gross = RunningTotals.new(), net = RunningTotals.new()
  gross.add_all(invoice.counted_lines())
  net.add_all(effect.lines)
  (now, then) =
    (Pool.new(catalog, ledger, none), Pool.after_return(catalog, ledger, effect.returned))

  var judged = Set<OrderLineId>(), found = List<Note>()
  for line in effect.returned {
    id = line.matched?.order_line else continue
    if not judged.add(id) { continue }

    (before, own) = (ledger.ready_totals.of(id), net.of(id))
    after = before.minus(gross.of(id)).plus(own)
    if catalog.order_lines.get(id) is some(order_line) {
      running = then.as_received(order_line, after)
      for breach in worsened(
        now.as_received(order_line, before),
        running,
        company,
        order_line.ordered,
      ) {
        found.push(about_breach(breach, company, order_line, own, running, then.freezes))
      }
    } else if is_price_worse(before, after, company) {
      found.push(about_closed_order(catalog, company, invoice.header, line.keyed, id, own, after))
    }
  }

  found
}
