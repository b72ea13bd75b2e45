// Every invoice that has been saved, and the rules for adding or changing one.
import ./credits {
  bills_the_same, has_final_notes_of, has_possible_credits, is_credited, is_credited_by,
  is_within_billing, keeps_credit_notes, leads_its_credit_notes, with_later_note,
}
import ./invoice { CreditNote, DocumentId, Header, Invoice, Line, Version }
import ./invoice_number { bare }
import ./line_index { LineIndex, Place }
import ./number_index { NumberIndex, NumberKey, has_distinct_numbers, key_of }
import ./orders { OrderLineId }
import ./tallies { Figure, RunningTotals, Source, Usage, added_by_all, figure_of, used_by_all }
import ./unit_history { HistoryIndex }

pub type Ledger {
  // An invoice's id is its position, from 1.
  pub readonly invoices: List<Invoice> = [],
  // What the held and the ready invoices have taken of each receipt.
  pub readonly usage: Usage = Usage.new(),
  pub readonly ready_totals: RunningTotals = RunningTotals.new(),
  numbers: NumberIndex = NumberIndex.new(),
  places: LineIndex = LineIndex.new(),
  // A credit leaves this as it is.
  pub readonly histories: HistoryIndex = HistoryIndex.new(),
  // Each invoice as it was just before it was last canceled, by its id. The canceled version
  // doesn't say which credit notes went with it.
  held_versions: Map<Int, Invoice> = Map(),
}
  claim every source: Source {
    @usage.of(source).units == used_by_invoices(@invoices, source)
  }
  claim every id: OrderLineId, figure: Figure {
    figure_of(@ready_totals.of(id), figure) == ready_total(@invoices, id, figure)
  }
  claim every at, saved in @invoices { saved.version.id == at + 1 }
  claim every at, saved in @invoices { @numbers.covers(at + 1, saved) }
  // **Rules 9 and 10.**
  claim every saved in @invoices { is_within_billing(saved) and leads_its_credit_notes(saved) }
  claim every at, saved in @invoices { @places.covers(at, saved.counted_lines()) }
  claim every saved in @invoices { saved.status == :ready or saved.net_lines is none }
  claim every id: OrderLineId, number: Text {
    @usage.of(Source { order_line: id, receipt: number }) <= 0 or @histories.has_receipt(id, number)
  }
  claim every id, held in @held_versions {
    held.status == :held and held.version.id == id and 1 <= id <= @invoices.size
  }
  claim every method { keeps_what_is_final(old self, self) }

// **Rule 4.** No invoice or credit note is removed, and only one that's held ever changes. All that
// can happen to a ready invoice is that it's credited. A canceled one may come back, so it counts
// as it was before, and a credit note that was canceled by itself stays so.
pub spec fn keeps_what_is_final(before: Ledger, after: Ledger) -> Bool {
  before.invoices.size <= after.invoices.size and every at in 0..before.invoices.size {
    may_become(
      before.before_cancel(at + 1) else before.invoices[at],
      after.before_cancel(at + 1) else after.invoices[at],
    )
  }
}

spec fn may_become(was: Invoice, now: Invoice) -> Bool {
  has_final_notes_of(was, now) and match was.status {
    :held => true
    :ready => now == Invoice { ..was, credit_notes: now.credit_notes, net_lines: now.net_lines }
    :canceled => now == was
  }
}

// **Rule 3.** Unless one is canceled, two invoices or credit notes from a supplier never have the
// same number, whatever its spaces and punctuation.
pub proof fn no_number_is_repeated(
  ledger: Ledger,
  a: DocumentId,
  b: DocumentId,
  first: Header,
  second: Header,
) {
  require a != b, ledger.live_header(a) == some(first), ledger.live_header(b) == some(second)
  require first.supplier == second.supplier

  claim invoice_number.key(first.number) != invoice_number.key(second.number)
    and bare(first.number) != bare(second.number)
}

pub spec fn used_by_invoices(invoices: [Invoice], source: Source) -> Int {
  invoices.sum(each => if each.status == :canceled {
    0
  } else {
    used_by_all(each.counted_lines(), source)
  })
}

pub spec fn ready_total(invoices: [Invoice], id: OrderLineId, figure: Figure) -> Int {
  claim result >= 0

  invoices.sum(each => if each.status == :ready {
    added_by_all(each.counted_lines(), id, figure)
  } else {
    0
  })
}

pub type Refusal =
  // Another invoice or credit note has this number.
  | repeated(DocumentId, Header)
  // It isn't the next version of an invoice that's held or comes back, as when another clerk got
  // there first.
  | out_of_date
  // It changes what an invoice bills, and that has credit notes.
  | credited
  // Its credit notes are for more than it bills, or can't have their status while it has its own.
  | impossible_credits

pub fn Ledger.new() -> Ledger { Ledger {} }

pub fn Ledger.find(self, id: Int) -> read Invoice? {
  if 1 <= id <= @invoices.size { @invoices[id - 1] } else { none }
}

// A canceled invoice as it was just before that. It's none for any other.
pub fn Ledger.before_cancel(self, id: Int) -> read Invoice? {
  if (try @find(id)).status == :canceled { @held_versions.get(id) } else { none }
}

// The version that would bring a canceled invoice back.
pub fn Ledger.brought_back(self, id: Int) -> Invoice? {
  Invoice { ..try @before_cancel(id), version: @next_version((try @find(id)).version) }
}

fn Ledger.live_header(self, id: DocumentId) -> read Header? {
  (try @find(id.invoice)).live_header(id.credit_note)
}

// The version for a new invoice, or else the one that comes after `replaced`.
pub fn Ledger.next_version(self, replaced: Version?) -> Version {
  current = replaced else return Version { id: @invoices.size + 1, revision: 1 }
  Version { ..current, revision: current.revision + 1 }
}

// Whether the test is true of each line that's matched to this order line, leaving out the canceled
// invoices and the one that's being replaced.
pub fn Ledger.all_other_lines(
  self,
  order_line: OrderLineId,
  replaced: Version?,
  test: fn(Line) -> Bool,
) -> Bool {
  @places.places_of(order_line).all(place => {
    line = @other_line_at(place, replaced) else return true
    not line.is_matched_to(order_line) or test(line)
  })
}

// The first of those same lines.
pub fn Ledger.first_other_line(self, order_line: OrderLineId, replaced: Version?) -> read Line? {
  for place in @places.places_of(order_line) {
    line = @other_line_at(place, replaced) else continue
    if line.is_matched_to(order_line) { return line }
  }

  none
}

// The receipts that have been matched on an order line. Some may have been given back since.
pub fn Ledger.receipts_of(self, id: OrderLineId) -> List<Text> {
  claim every number: Text {
    @usage.of(Source { order_line: id, receipt: number }) <= 0 or result.has(number)
  }

  @histories.of(id)?.receipts.keys() else []
}

fn Ledger.other_line_at(self, place: Place, replaced: Version?) -> read Line? {
  other = try @invoices.get(place.invoice)
  if other.status == :canceled or replaced?.id == place.invoice + 1 { return none }
  other.counted_lines().get(place.line)
}

// Returns why an invoice with this number can't be saved as this version, or none if it can.
pub fn Ledger.refusal(self, version: Version, key: NumberKey) -> Refusal? {
  // A number is only refused if another invoice or credit note really has it.
  claim if result is some(:repeated(id, _)) {
    id != DocumentId { invoice: version.id }
      and @live_header(id) is some(other)
      and key_of(other) == key
  }

  is_next = match @find(version.id) {
    some(saved) => saved.status == :held and version == @next_version(saved.version)
    none => version == @next_version(none)
  }

  if not is_next { return :out_of_date }
  @repeat(DocumentId { invoice: version.id }, key)
}

// Returns the refusal for giving `id` this number, if another invoice or credit note has it.
pub fn Ledger.repeat(self, id: DocumentId, key: NumberKey) -> Refusal? {
  claim match result {
    some(reason) => reason is :repeated(other, header)
      and other != id
      and @live_header(other) == some(header)
      and key_of(header) == key
    none => is_free(self, id, key)
  }

  other = try @numbers.last_with(key)
  header = try @live_header(other)
  if other == id or key_of(header) != key { none } else { :repeated(other, header) }
}

// Whether nothing but `id` has this number.
spec fn is_free(ledger: Ledger, id: DocumentId, key: NumberKey) -> Bool {
  every at, saved in ledger.invoices {
    every credit_note in 0..=saved.credit_notes.size {
      if saved.live_header(credit_note) is some(header) and key_of(header) == key {
        id.invoice == at + 1 and id.credit_note == credit_note
      }
    }
  }
}

// Returns why this invoice can't be recorded with its credit notes, or none if it can.
pub fn Ledger.objection(self, invoice: Invoice) -> Refusal? {
  claim if result is none {
    may_put(self, invoice)
      and invoice.net_lines is none
      and if @find(invoice.version.id) is some(was) { was.status != :ready }
  }

  if @brought_back(invoice.version.id) is some(back) {
    if invoice != back { return :out_of_date }
  } else if @refusal(invoice.version, key_of(invoice.header)) is some(reason) {
    return reason
  } else if @find(invoice.version.id) is some(held) {
    if not keeps_credit_notes(held, invoice) { return :out_of_date }
    if is_credited(held.credit_notes) and not bills_the_same(held, invoice) { return :credited }
  }

  if invoice.net_lines is not none { return :impossible_credits }
  @objection_to_credits(invoice)
}

// Returns a ready invoice as it would be with this credit note, which is new or replaces one that's
// held. Fails if the note can't be recorded.
pub fn Ledger.credited_by(self, note: CreditNote) -> Invoice {
  claim if succeeds { may_put(self, result) }
  claim if succeeds {
    @find(note.id.invoice) is some(was)
      and was.status == :ready
      and result.version == was.version
      and is_credited_by(was, result, note)
  }

  invoice = @find(note.id.invoice) else fail Refusal.out_of_date
  is_next = match invoice.credit_notes.get(note.id.credit_note - 1) {
    some(saved) => saved.status == :held
    none => note.id.credit_note == invoice.credit_notes.size + 1
  }

  if invoice.status != :ready or not is_next { fail Refusal.out_of_date }
  credited = with_later_note(invoice, note) else fail Refusal.impossible_credits
  if @objection_to_credits(credited) is some(reason) { fail reason }
  credited
}

fn Ledger.objection_to_credits(self, invoice: Invoice) -> Refusal? {
  claim if result is none {
    is_within_billing(invoice)
      and leads_its_credit_notes(invoice)
      and has_free_numbers(self, invoice)
  }

  if not has_possible_credits(invoice) { return :impossible_credits }
  var own = Map<NumberKey, DocumentId>()
  for credit_note in 0..invoice.credit_notes.size + 1 {
    invariant are_checked(self, invoice, own, credit_note)

    header = invoice.live_header(credit_note) else continue
    (key, id) = (key_of(header), DocumentId { invoice: invoice.version.id, credit_note })
    if @repeat(id, key) is some(reason) { return reason }
    if own.get(key) is some(other) { return :repeated(other, header) }
    own[key] = id
  }

  none
}

spec fn are_checked(
  ledger: Ledger,
  invoice: Invoice,
  own: Map<NumberKey, DocumentId>,
  count: Int,
) -> Bool {
  every credit_note in 0..count {
    if invoice.live_header(credit_note) is some(header) {
      own.get(key_of(header)) is some(listed)
        and listed.credit_note == credit_note
        and is_free(ledger, DocumentId { invoice: invoice.version.id, credit_note }, key_of(header))
    }
  }
}

// Whether the numbers of an invoice and its credit notes differ from all others, and each other.
spec fn has_free_numbers(ledger: Ledger, invoice: Invoice) -> Bool {
  has_distinct_numbers(invoice) and every credit_note in 0..=invoice.credit_notes.size {
    if invoice.live_header(credit_note) is some(header) {
      is_free(ledger, DocumentId { invoice: invoice.version.id, credit_note }, key_of(header))
    }
  }
}

// Whether the ledger's rules would still hold with this invoice in it.
spec fn may_put(ledger: Ledger, invoice: Invoice) -> Bool {
  is_within_billing(invoice)
    and leads_its_credit_notes(invoice)
    and has_free_numbers(ledger, invoice)
    and (invoice.status == :ready or invoice.net_lines is none)
    and match ledger.find(invoice.version.id) {
      some(was) if was.status == :canceled => is_brought_back(ledger, invoice)
      some(was) => may_become(was, invoice)
      none => invoice.version.id == ledger.invoices.size + 1
    }
}

// Whether it's a canceled invoice, held again with all that it had just before.
pub spec fn is_brought_back(ledger: Ledger, invoice: Invoice) -> Bool {
  invoice.status == :held
    and ledger.before_cancel(invoice.version.id) is some(held)
    and invoice == Invoice { ..held, version: invoice.version }
}

// How recording an invoice changes the sums.
pub spec fn is_recorded(before: Ledger, after: Ledger, invoice: Invoice) -> Bool {
  replaced = before.find(invoice.version.id)
  (if replaced is some(was) { was.status == :held or is_brought_back(before, invoice) })
    and every source: Source {
      after.usage.of(source).units
        == before.usage.of(source).units
          - (if replaced is some(held) and held.status == :held {
            used_by_all(held.lines, source)
          } else {
            0
          })
          + (if invoice.status == :canceled { 0 } else { used_by_all(invoice.lines, source) })
    }
    and every id: OrderLineId, figure: Figure {
      figure_of(after.ready_totals.of(id), figure)
        == figure_of(before.ready_totals.of(id), figure)
          + if invoice.status == :ready { added_by_all(invoice.lines, id, figure) } else { 0 }
    }
}

// The invoice is added, or takes the place of the one that has its id. If it cancels that, the
// ledger remembers it. No other invoice changes, and nor does what another would come back as.
pub spec fn is_only_change(before: Ledger, after: Ledger, invoice: Invoice) -> Bool {
  id = invoice.version.id
  id >= 1
    and after.invoices
      == if id > before.invoices.size {
        before.invoices + [invoice]
      } else {
        before.invoices.with_item_at(id - 1, invoice)
      }
    and (if invoice.status == :canceled and before.find(id) is some(held) {
      after.before_cancel(id) == some(held)
    })
    and every other: Int {
      other == id or after.before_cancel(other) == before.before_cancel(other)
    }
}

// Adds an invoice, replaces one that's held, or brings back one that's canceled.
pub fn Ledger.record(edit self, take invoice: Invoice) {
  claim fails == ((old self).objection(invoice) is not none)
  claim if fails { identical(self, old self) }
  claim if succeeds { is_recorded(old self, self, invoice) }
  claim if succeeds { is_only_change(old self, self, invoice) }

  if @objection(invoice) is some(reason) { fail reason }
  if invoice.status != :canceled { @histories.add(invoice.lines) }
  @put(invoice)
}

// Adds a credit note to a ready invoice, or replaces one that's held.
pub fn Ledger.record_credit(edit self, note: CreditNote) {
  claim if fails { identical(self, old self) }
  claim if succeeds { is_credit_recorded(old self, self, note) }

  @put(@credited_by(note))
}

pub spec fn is_credit_recorded(before: Ledger, after: Ledger, note: CreditNote) -> Bool {
  before.find(note.id.invoice) is some(was)
    and after.find(note.id.invoice) is some(now)
    and was.status == :ready
    and is_credited_by(was, now, note)
    and is_replaced(before, after, now)
    and identical(after.histories, before.histories)
}

// How the sums change when an invoice takes the place of any that has its id.
spec fn is_replaced(before: Ledger, after: Ledger, invoice: Invoice) -> Bool {
  replaced = before.find(invoice.version.id)
  every source: Source {
    after.usage.of(source).units
      == before.usage.of(source).units
        - (if replaced is some(was) and was.status != :canceled {
          used_by_all(was.counted_lines(), source)
        } else {
          0
        })
        + (if invoice.status == :canceled {
          0
        } else {
          used_by_all(invoice.counted_lines(), source)
        })
  }
    and every id: OrderLineId, figure: Figure {
      figure_of(after.ready_totals.of(id), figure)
        == figure_of(before.ready_totals.of(id), figure)
          - (if replaced is some(was) and was.status == :ready {
            added_by_all(was.counted_lines(), id, figure)
          } else {
            0
          })
          + if invoice.status == :ready {
            added_by_all(invoice.counted_lines(), id, figure)
          } else {
            0
          }
    }
}

fn Ledger.put(edit self, take invoice: Invoice) {
  proved require may_put(self, invoice)
  proved require invoice.status == :canceled or @histories.covers(invoice.counted_lines())
  claim is_replaced(old self, self, invoice)
  claim is_only_change(old self, self, invoice)
  claim identical(@histories, old @histories)

  at = invoice.version.id - 1
  if @invoices.get(at) is some(replaced) {
    if replaced.status != :canceled { @usage.remove_all(replaced.counted_lines()) }
    if replaced.status == :ready { @ready_totals.remove_all(replaced.counted_lines()) }
    if invoice.status == :canceled { @held_versions[invoice.version.id] = replaced }
  }

  lines = invoice.counted_lines()
  if invoice.status != :canceled { @usage.add_all(lines) }
  if invoice.status == :ready { @ready_totals.add_all(lines) }
  @numbers.add(invoice)
  @places.add(at, lines)
  if at < @invoices.size { @invoices[at] = invoice } else { @invoices.push(invoice) }
}
