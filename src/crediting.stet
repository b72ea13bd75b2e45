// Decides whether a keyed credit note is ready or held, and what it does to its invoice.
import ./amounts { Money }
import ./catalog { Catalog }
import ./credits { left_of, with_later_note, with_note }
import ./freezes { usable }
import ./invoice {
  CreditLine, CreditNote, DocumentId, Header, Invoice, Note, Portion, order_lines_of,
}
import ./ledger { Ledger }
import ./matching { Draft, match_invoice }
import ./notes { about_breach, about_closed_order }
import ./orders { OrderLineId }
import ./pool { Pool, covered }
import ./returns { Effect, effect_of, with_returns }
import ./tallies { Figure, RunningTotals, Source, added_by_all, figure_of, used_by_all }
import ./tolerance { is_price_worse, overrun, price_overrun, worsened }

pub data CreditDraft {
  // The invoice as it was when the clerk began.
  invoice: Invoice,
  header: Header,
  // What's credited on each of its lines.
  credits: List<Portion>,
  remark: Text = "",
  // The held credit note that this one corrects.
  replaces: CreditNote? = none,
}

pub fn CreditDraft.keyed_total(self) -> Money { @credits.sum(each => Money(each.amount)) }

// A credit note, and its invoice as that is with it.
pub data Credited { invoice: Invoice, note: CreditNote }

// Whether it has the same effect as one that was reviewed. The remark is keyed in the review.
pub fn Credited.is_as(self, reviewed: Credited) -> Bool {
  (@note.lines, @note.notes, @invoice.lines)
    == (reviewed.note.lines, reviewed.note.notes, reviewed.invoice.lines)
}

// The id for a new credit note, or else that of the one that's `replaced`.
pub fn credit_id(invoice: Invoice, replaced: CreditNote?) -> DocumentId {
  credit_note = replaced?.id.credit_note else (invoice.credit_notes.size + 1)
  DocumentId { invoice: invoice.version.id, credit_note }
}

// What's left to credit of each of the invoice's lines, leaving out the note that's `replaced`.
pub fn creditable(invoice: Invoice, replaced: CreditNote?) -> List<Portion> {
  others = invoice.credit_notes.filter(note => some(note.id) != replaced?.id)
  List.filled_by(invoice.lines.size, at => {
    left_of(invoice.lines[at].keyed, at + 1, others) else panic("the ledger keeps to the limits")
  })
}

// Returns the credit note as it would be saved now. `invoice` is the draft's, as it is today, and
// the credits have to fit in what's left of it.
pub fn credit(catalog: Catalog, ledger: Ledger, invoice: Invoice, draft: CreditDraft) -> Credited {
  claim if invoice.status == :ready {
    result.note.id.invoice == invoice.version.id
      and is_judged(catalog, ledger, invoice, result.note)
  }

  note = keyed_note(invoice, draft)
  if invoice.status == :ready {
    judged = judge(catalog, ledger, invoice, note)
    return Credited {
      invoice: with_later_note(invoice, judged) else panic("the credits fit"),
      note: judged,
    }
  }

  matched = match_invoice(catalog, ledger, Draft {
    ..Draft.of(invoice),
    credit_notes: with_note(invoice.credit_notes, note),
  })

  Credited { note: matched.credit_notes[note.id.credit_note - 1], invoice: matched }
}

fn keyed_note(invoice: Invoice, draft: CreditDraft) -> CreditNote {
  var lines = List<CreditLine>()
  for at, credited in draft.credits {
    if credited == Portion {} { continue }
    keyed = invoice.lines[at].keyed
    lines.push(CreditLine { line: at + 1, item: keyed.item, unit: keyed.unit, credited })
  }

  CreditNote {
    id: credit_id(invoice, draft.replaces),
    status: :held,
    header: draft.header,
    lines,
    remark: draft.remark,
  }
}

// A credit note for a ready invoice is ready too, unless it makes a running total worse.
fn judge(catalog: Catalog, ledger: Ledger, invoice: Invoice, note: CreditNote) -> CreditNote {
  require note.status == :held
  claim result.id == note.id and is_judged(catalog, ledger, invoice, result)

  // **Rules 2 and 6.** It's held just if it would make a running total worse, and then it has
  // notes.
  claim result.status == if result.notes.is_empty() { :ready } else { :held }
  claim effect_of(
    invoice.counted_lines(),
    with_returns(catalog, ledger, invoice.counted_lines(), note.lines),
  ) is some(effect) and (result.status == :ready) == is_harmless(catalog, ledger, invoice, effect)

  lines = with_returns(catalog, ledger, invoice.counted_lines(), note.lines)
  effect = effect_of(invoice.counted_lines(), lines) else panic("the credits fit")
  notes = tolerance_notes(catalog, ledger, invoice, effect)
  if notes.is_empty() {
    CreditNote { ..note, status: :ready, lines, notes }
  } else {
    CreditNote { ..note, notes }
  }
}

pub spec fn is_judged(
  catalog: Catalog,
  ledger: Ledger,
  invoice: Invoice,
  note: CreditNote,
) -> Bool {
  note.status != :ready
    or (effect_of(invoice.counted_lines(), note.lines) is some(effect)
      and is_harmless(catalog, ledger, invoice, effect))
}

spec fn is_harmless(catalog: Catalog, ledger: Ledger, invoice: Invoice, effect: Effect) -> Bool {
  every line in effect.returned {
    if line.matched is some(matched) {
      is_harmless_to(catalog, ledger, invoice, effect, matched.order_line)
    }
  }
}

pub spec fn is_harmless_to(
  catalog: Catalog,
  ledger: Ledger,
  invoice: Invoice,
  effect: Effect,
  id: OrderLineId,
) -> Bool {
  is_no_worse(
    catalog,
    id,
    standing(catalog, ledger, id),
    standing_after(catalog, ledger, invoice, effect, id),
  )
}

// All that an order line's running total is judged by, in raw units. `used` is what's matched to
// any invoice, including the held ones.
pub spec data Standing {
  amount: Int,
  value: Int,
  billed: Int,
  matched: Int,
  used: Int,
  usable: Int,
}

pub spec fn standing(catalog: Catalog, ledger: Ledger, id: OrderLineId) -> Standing {
  totals = ledger.ready_totals.of(id)
  Standing {
    amount: totals.amount.units,
    value: totals.value.units,
    billed: totals.billed.units,
    matched: totals.matched.units,
    used: ledger.usage.of(Source { order_line: id, receipt: none }).units,
    usable: if catalog.order_lines.get(id) is some(line) {
      usable(catalog, ledger, [], line)
    } else {
      0
    },
  }
}

pub spec fn standing_after(
  catalog: Catalog,
  ledger: Ledger,
  invoice: Invoice,
  effect: Effect,
  id: OrderLineId,
) -> Standing {
  whole = Source { order_line: id, receipt: none }
  Standing {
    amount: total_after(ledger, invoice, effect, id, :amount),
    value: total_after(ledger, invoice, effect, id, :value),
    billed: total_after(ledger, invoice, effect, id, :billed),
    matched: total_after(ledger, invoice, effect, id, :matched),
    used: ledger.usage.of(whole).units - used_by_all(effect.returned, whole),
    usable: if catalog.order_lines.get(id) is some(line) {
      usable(catalog, ledger, effect.returned, line)
    } else {
      0
    },
  }
}

spec fn total_after(
  ledger: Ledger,
  invoice: Invoice,
  effect: Effect,
  id: OrderLineId,
  figure: Figure,
) -> Int {
  figure_of(ledger.ready_totals.of(id), figure)
    - added_by_all(invoice.counted_lines(), id, figure)
    + added_by_all(effect.lines, id, figure)
}

// Whether no difference has gone beyond its tolerance, or further beyond. Only the price counts if
// the order line has left the export.
pub spec fn is_no_worse(catalog: Catalog, id: OrderLineId, was: Standing, now: Standing) -> Bool {
  company = catalog.companies.get(id.company) else return false
  price_overrun(company, now.amount, now.value) <= price_overrun(company, was.amount, was.value)
    and if catalog.order_lines.get(id) is some(line) {
      overrun(company, now.billed, covered(now.usable, now.billed, now.matched, now.used))
          <= overrun(company, was.billed, covered(was.usable, was.billed, was.matched, was.used))
        and overrun(company, now.billed, line.ordered.units)
          <= overrun(company, was.billed, line.ordered.units)
    }
}

// Returns a note for each tolerance that the credits take a running total beyond, or further
// beyond.
fn tolerance_notes(
  catalog: Catalog,
  ledger: Ledger,
  invoice: Invoice,
  effect: Effect,
) -> List<Note> {
  claim result.is_empty() == is_harmless(catalog, ledger, invoice, effect)

  var gross = RunningTotals.new(), net = RunningTotals.new()
  gross.add_all(invoice.counted_lines())
  net.add_all(effect.lines)
  ids = order_lines_of(effect.returned)
  today = Pool.after_release(catalog, ledger, [], ids)
  left = Pool.after_release(catalog, ledger, effect.returned, ids)

  var judged = Set<OrderLineId>(), found = List<Note>()
  for at, line in effect.returned {
    invariant found.is_empty() == every done in effect.returned[..at] {
      if done.matched is some(matched) {
        is_harmless_to(catalog, ledger, invoice, effect, matched.order_line)
      }
    }

    invariant if found.is_empty() {
      every id in judged { is_harmless_to(catalog, ledger, invoice, effect, id) }
    }

    id = line.matched?.order_line else continue
    if not judged.add(id) { continue }

    company = catalog.companies.get(id.company) else panic("the company was checked")
    (before, own) = (ledger.ready_totals.of(id), net.of(id))
    after = before.minus(gross.of(id)).plus(own)
    added: List<Note> = if catalog.order_lines.get(id) is some(order_line) {
      running = left.with_todays_receipts(order_line, after)
      worsened(today.with_todays_receipts(order_line, before), running, company, order_line.ordered)
        .map(breach => about_breach(breach, company, order_line, own, running, left.freezes))
    } else if is_price_worse(before, after, company) {
      [about_closed_order(catalog, company, invoice.header, line.keyed, id, own, after)]
    } else {
      []
    }

    prove added.is_empty() == is_harmless_to(catalog, ledger, invoice, effect, id)
    found.append(added)
  }

  found
}
