// Every invoice that has been saved, and the rules for adding or changing one.
part ledger_spec

import ./credits {
  bills_the_same, has_final_notes_of, has_possible_credits, is_credited, is_credited_by,
  is_within_billing, keeps_credit_notes, leads_its_credit_notes, with_later_note,
}
import ./invoice { CreditNote, DocumentId, Header, Invoice, Line, Version }
import ./invoice_number { bare }
import ./line_index { LineIndex, Place }
import ./number_index { NumberIndex, NumberKey, has_distinct_numbers, key_of }
import ./orders { OrderLineId }
import ./tallies { Figure, RunningTotals, Source, Usage, added_by_all, figure_of, used_by_all }
import ./unit_history { HistoryIndex }

pub type Ledger {
  // An invoice's id is its position, from 1.
  pub readonly invoices: List<Invoice> = [],
  // What the held and the ready invoices have taken of each receipt.
  pub readonly usage: Usage = Usage.new(),
  pub readonly ready_totals: RunningTotals = RunningTotals.new(),
  numbers: NumberIndex = NumberIndex.new(),
  places: LineIndex = LineIndex.new(),
  // A credit leaves this as it is.
  pub readonly histories: HistoryIndex = HistoryIndex.new(),
  // Each invoice as it was just before it was last canceled, by its id. The canceled version
  // doesn't say which credit notes went with it.
  held_versions: Map<Int, Invoice> = Map(),
}
  claim every source: Source {
    @usage.of(source).units == used_by_invoices(@invoices, source)
  }
  claim every id: OrderLineId, figure: Figure {
    figure_of(@ready_totals.of(id), figure) == ready_total(@invoices, id, figure)
  }
  claim every at, saved in @invoices { saved.version.id == at + 1 }
  claim every at, saved in @invoices { @numbers.covers(at + 1, saved) }
  // **Rules 9 and 10.**
  claim every saved in @invoices { is_within_billing(saved) and leads_its_credit_notes(saved) }
  claim every at, saved in @invoices { @places.covers(at, saved.counted_lines()) }
  claim every saved in @invoices { saved.status == :ready or saved.net_lines is none }
  claim every id: OrderLineId, number: Text {
    @usage.of(Source { order_line: id, receipt: number }) <= 0 or @histories.has_receipt(id, number)
  }
  claim every id, held in @held_versions {
    held.status == :held and held.version.id == id and 1 <= id <= @invoices.size
  }
  // **Rule 4.**
  claim every method { keeps_what_is_final(old self, self) }

pub type Refusal =
  // Another invoice or credit note has this number.
  | repeated(DocumentId, Header)
  // It isn't the next version of an invoice that's held or comes back, as when another clerk got
  // there first.
  | out_of_date
  // It changes what an invoice bills, and that has credit notes.
  | credited
  // Its credit notes are for more than it bills, or can't have their status while it has its own.
  | impossible_credits

pub fn Ledger.new() -> Ledger { Ledger {} }

pub fn Ledger.find(self, id: Int) -> read Invoice? {
  if 1 <= id <= @invoices.size { @invoices[id - 1] } else { none }
}

// A canceled invoice as it was just before that. It's none for any other.
pub fn Ledger.before_cancel(self, id: Int) -> read Invoice? {
  if (try @find(id)).status == :canceled { @held_versions.get(id) } else { none }
}

// The version that would bring a canceled invoice back.
pub fn Ledger.brought_back(self, id: Int) -> Invoice? {
  Invoice { ..try @before_cancel(id), version: @next_version((try @find(id)).version) }
}

fn Ledger.live_header(self, id: DocumentId) -> read Header? {
  (try @find(id.invoice)).live_header(id.credit_note)
}

// The version for a new invoice, or else the one that comes after `replaced`.
pub fn Ledger.next_version(self, replaced: Version?) -> Version {
  current = replaced else return Version { id: @invoices.size + 1, revision: 1 }
  Version { ..current, revision: current.revision + 1 }
}

// Whether the test is true of each line that's matched to this order line, leaving out the canceled
// invoices and the one that's being replaced.
pub fn Ledger.all_other_lines(
  self,
  order_line: OrderLineId,
  replaced: Version?,
  test: fn(Line) -> Bool,
) -> Bool {
  @places.places_of(order_line).all(place => {
    line = @other_line_at(place, replaced) else return true
    not line.is_matched_to(order_line) or test(line)
  })
}

// The first of those same lines.
pub fn Ledger.first_other_line(self, order_line: OrderLineId, replaced: Version?) -> read Line? {
  for place in @places.places_of(order_line) {
    line = @other_line_at(place, replaced) else continue
    if line.is_matched_to(order_line) { return line }
  }

  none
}

// The receipts that have been matched on an order line. Some may have been given back since.
pub fn Ledger.receipts_of(self, id: OrderLineId) -> List<Text> {
  claim every number: Text {
    @usage.of(Source { order_line: id, receipt: number }) <= 0 or result.has(number)
  }

  @histories.of(id)?.receipts.keys() else []
}

fn Ledger.other_line_at(self, place: Place, replaced: Version?) -> read Line? {
  other = try @invoices.get(place.invoice)
  if other.status == :canceled or replaced?.id == place.invoice + 1 { return none }
  other.counted_lines().get(place.line)
}

// Returns why an invoice with this number can't be saved as this version, or none if it can. That's
// all that can be known before its lines are keyed, and `refusal_of_invoice` checks the rest.
pub fn Ledger.refusal_of_header(self, version: Version, key: NumberKey) -> Refusal? {
  // A number is only refused if another invoice or credit note really has it.
  claim if result is some(:repeated(id, _)) {
    id != DocumentId { invoice: version.id }
      and @live_header(id) is some(other)
      and key_of(other) == key
  }

  is_next = match @find(version.id) {
    some(saved) => saved.status == :held and version == @next_version(saved.version)
    none => version == @next_version(none)
  }

  if not is_next { return :out_of_date }
  @repeat(DocumentId { invoice: version.id }, key)
}

// Returns the refusal for giving `id` this number, if another invoice or credit note has it.
pub fn Ledger.repeat(self, id: DocumentId, key: NumberKey) -> Refusal? {
  claim match result {
    some(reason) => reason is :repeated(other, header)
      and other != id
      and @live_header(other) == some(header)
      and key_of(header) == key
    none => is_free(self, id, key)
  }

  other = try @numbers.last_with(key)
  header = try @live_header(other)
  if other == id or key_of(header) != key { none } else { :repeated(other, header) }
}

// Returns why this whole invoice can't be recorded with its credit notes, or none if it can. This
// is what `record` goes by.
pub fn Ledger.refusal_of_invoice(self, invoice: Invoice) -> Refusal? {
  claim if result is none {
    may_put(self, invoice)
      and invoice.net_lines is none
      and if @find(invoice.version.id) is some(was) { was.status != :ready }
  }

  if @brought_back(invoice.version.id) is some(back) {
    if invoice != back { return :out_of_date }
  } else if @refusal_of_header(invoice.version, key_of(invoice.header)) is some(reason) {
    return reason
  } else if @find(invoice.version.id) is some(held) {
    if not keeps_credit_notes(held, invoice) { return :out_of_date }
    if is_credited(held.credit_notes) and not bills_the_same(held, invoice) { return :credited }
  }

  if invoice.net_lines is not none { return :impossible_credits }
  @refusal_of_credits(invoice)
}

// Returns a ready invoice as it would be with this credit note, which is new or replaces one that's
// held. Fails if the note can't be recorded.
pub fn Ledger.credited_by(self, note: CreditNote) -> Invoice {
  claim if succeeds { may_put(self, result) }
  claim if succeeds {
    @find(note.id.invoice) is some(was)
      and was.status == :ready
      and result.version == was.version
      and is_credited_by(was, result, note)
  }

  invoice = @find(note.id.invoice) else fail Refusal.out_of_date
  is_next = match invoice.credit_notes.get(note.id.credit_note - 1) {
    some(saved) => saved.status == :held
    none => note.id.credit_note == invoice.credit_notes.size + 1
  }

  if invoice.status != :ready or not is_next { fail Refusal.out_of_date }
  credited = with_later_note(invoice, note) else fail Refusal.impossible_credits
  if @refusal_of_credits(credited) is some(reason) { fail reason }
  credited
}

fn Ledger.refusal_of_credits(self, invoice: Invoice) -> Refusal? {
  claim if result is none {
    is_within_billing(invoice)
      and leads_its_credit_notes(invoice)
      and has_free_numbers(self, invoice)
  }

  if not has_possible_credits(invoice) { return :impossible_credits }
  var own = Map<NumberKey, DocumentId>()
  for credit_note in 0..invoice.credit_notes.size + 1 {
    invariant are_checked(self, invoice, own, credit_note)

    header = invoice.live_header(credit_note) else continue
    (key, id) = (key_of(header), DocumentId { invoice: invoice.version.id, credit_note })
    if @repeat(id, key) is some(reason) { return reason }
    if own.get(key) is some(other) { return :repeated(other, header) }
    own[key] = id
  }

  none
}

// Adds an invoice, replaces one that's held, or brings back one that's canceled.
pub fn Ledger.record(edit self, take invoice: Invoice) {
  claim fails == ((old self).refusal_of_invoice(invoice) is not none)
  claim if fails { identical(self, old self) }
  claim if succeeds { is_recorded(old self, self, invoice) }
  claim if succeeds { is_only_change(old self, self, invoice) }

  if @refusal_of_invoice(invoice) is some(reason) { fail reason }
  if invoice.status != :canceled { @histories.add(invoice.lines) }
  @put(invoice)
}

// Adds a credit note to a ready invoice, or replaces one that's held.
pub fn Ledger.record_credit(edit self, note: CreditNote) {
  claim if fails { identical(self, old self) }
  claim if succeeds { is_credit_recorded(old self, self, note) }

  @put(@credited_by(note))
}

fn Ledger.put(edit self, take invoice: Invoice) {
  proved require may_put(self, invoice)
  proved require invoice.status == :canceled or @histories.covers(invoice.counted_lines())
  claim is_replaced(old self, self, invoice)
  claim is_only_change(old self, self, invoice)
  claim identical(@histories, old @histories)

  at = invoice.version.id - 1
  if @invoices.get(at) is some(replaced) {
    if replaced.status != :canceled { @usage.remove_all(replaced.counted_lines()) }
    if replaced.status == :ready { @ready_totals.remove_all(replaced.counted_lines()) }
    if invoice.status == :canceled { @held_versions[invoice.version.id] = replaced }
  }

  lines = invoice.counted_lines()
  if invoice.status != :canceled { @usage.add_all(lines) }
  if invoice.status == :ready { @ready_totals.add_all(lines) }
  @numbers.add(invoice)
  @places.add(at, lines)
  if at < @invoices.size { @invoices[at] = invoice } else { @invoices.push(invoice) }
}
