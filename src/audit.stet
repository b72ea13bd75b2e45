// Whether an invoice that's read from a file could have been saved by this program.
//
// A file from before checksums has nothing else to vouch for it. The exports can't, since receipts,
// prices and tolerances may all have changed since it was saved.
import ./amounts { LineValue, Money }
import ./catalog { Company }
import ./invoice { CreditNote, DocumentId, Invoice, Line, Match }
import ./ledger { Ledger }
import ./orders { OrderLineId }
import ./tallies { RunningTotals }
import ./tolerance { breaches }
import ./units { fixed_base_unit }

pub table Flaw | reason: Str {
  unbalanced   | "its lines don't add up to its total"
  wrong_status | "its status doesn't agree with its lines and notes"
  wrong_match  | "a line's match doesn't agree with what was keyed"
  intolerable  | "it's ready, but no tolerance could have allowed it"
  wrong_credit | "a credit note doesn't agree with itself or its invoice"
}

const most_lenient = Company {
  code: "-",
  name: "-",
  currency: "-",
  price_percent: 100,
  price_limit: 9_999_999_999.99,
  quantity_percent: 100,
}

// `ledger` has the files before this one.
pub fn find_flaw(ledger: Ledger, saved: Invoice) -> Flaw? {
  if not is_balanced(saved) { return :unbalanced }
  if not has_right_status(saved) { return :wrong_status }
  if not has_possible_matches(ledger, saved) { return :wrong_match }
  if saved.status == :ready and not could_be_tolerated(ledger, saved) { return :intolerable }
  for at, note in saved.credit_notes {
    is_in_place = note.id == DocumentId { invoice: saved.version.id, credit_note: at + 1 }
    if not is_in_place or not could_credit(saved, note) { return :wrong_credit }
  }

  none
}

// The invoice's lines may have changed since one was canceled.
pub fn could_credit(invoice: Invoice, note: CreditNote) -> Bool {
  note.lines.sum(credit => Money(credit.credited.amount)) == note.header.total
    and (note.status == :ready) == note.notes.is_empty()
    and (note.status == :canceled
      or note.lines.all(credit => 1 <= credit.line <= invoice.lines.size))
}

fn is_balanced(saved: Invoice) -> Bool {
  not saved.lines.is_empty()
    and saved.lines.sum(line => Money(line.keyed.amount)) == saved.header.total
}

// One that's canceled has the notes that it was held with.
fn has_right_status(saved: Invoice) -> Bool {
  match saved.status {
    :ready => saved.notes.is_empty()
      and saved.lines.all(line => line.matched is not none or line.is_wholly_credited())
    :held | :canceled => not saved.notes.is_empty()
  }
}

fn has_possible_matches(ledger: Ledger, saved: Invoice) -> Bool {
  var total_value: LineValue = 0
  for line in saved.lines {
    if line.keyed.billed().less(line.net()) is none { return false }
    matched = line.matched else continue
    total_value = LineValue.of(total_value + matched.value) else return false
    if matched.order_line.company != saved.header.company or not fits(matched, line) {
      return false
    }

    if line.is_matched_to(matched.order_line)
        and fixed_base_unit(ledger, matched.order_line, saved.version) is some(unit)
        and unit != matched.base_unit {
      return false
    }
  }

  true
}

// Every pack holds a whole number of the base unit.
fn fits(matched: Match, line: Line) -> Bool {
  keyed = line.keyed
  keyed.order_line == some(matched.order_line)
    and matched.quantity.units % keyed.quantity.units == 0
    and (keyed.unit != matched.base_unit or keyed.quantity == matched.quantity)
    and line.totals().quantity_difference() >= 0
}

fn could_be_tolerated(ledger: Ledger, saved: Invoice) -> Bool {
  var own = RunningTotals.new()
  own.add_all(saved.lines)
  saved.lines.all(line => {
    matched = line.matched else return line.is_wholly_credited()
    running = ledger.ready_totals.of(matched.order_line).plus(own.of(matched.order_line))
    breaches(running, most_lenient, running.billed).all(breach => {
      breach == :not_received and was_credited_later(ledger, matched.order_line)
    })
  })
}

// What a credit gave back makes up for what the other invoices lack, though none is matched to it.
fn was_credited_later(ledger: Ledger, id: OrderLineId) -> Bool {
  ledger.invoices.any(
    each => each.net_lines is some(lines) and lines.any(line => line.matched?.order_line == id)
  )
}
