// An invoice as it's saved: what the clerk keyed, and what it was matched to.
import json { Json }
import time
import ./amounts { Amount, LineQuantity, LineValue, Money, Quantity, QuantityOrZero }
import ./orders { OrderLineId, Pack }
import ./tallies { Figure, added_by, figure_of, net_share }
import ./tolerance { Totals, to_money }

pub data Header {
  company: Text,
  supplier: Text,
  number: Text,
  date: time.Date,
  // The order that the invoice names, or empty. It only guides the proposals.
  order: Text,
  // The net total that's printed on the invoice, which its lines have to add up to.
  total: Amount,
}

pub data KeyedLine {
  item: Text,
  quantity: LineQuantity,
  unit: Text,
  amount: Amount,
  // The proposal that the clerk accepted.
  order_line: OrderLineId?,
}

// Some of what a line bills, in that line's unit.
pub data Portion { quantity: QuantityOrZero = 0, amount: Amount = 0 }

// Returns none if that's more than there is.
pub fn Portion.less(self, other: Portion) -> Portion? {
  Portion {
    quantity: try QuantityOrZero.of(Quantity(@quantity) - other.quantity),
    amount: try Amount.of(Money(@amount) - other.amount),
  }
}

pub fn KeyedLine.billed(self) -> Portion { Portion { quantity: @quantity, amount: @amount } }

// Converts part of the line's quantity to the base unit, in which all of it is `whole`.
pub fn KeyedLine.converted(self, part: QuantityOrZero, whole: LineQuantity) -> QuantityOrZero {
  QuantityOrZero(
    Quantity(whole).mul_div(part.units, @quantity.units, :floor)
      else panic("a part is less than the whole")
  )
}

// The part of a receipt that belongs to an invoice line.
pub data Allocation {
  receipt: Text,
  quantity: LineQuantity,
  // What the receipt was counted in, and what that held at the time. Older files don't say.
  pack: Pack? = none,
}

// The quantities are in `base_unit`. The value is at the price that the order had at the time, so a
// new price doesn't change what earlier invoices add to the running total.
pub data Match {
  order_line: OrderLineId,
  base_unit: Text,
  quantity: LineQuantity,
  value: LineValue,
  allocations: List<Allocation>,
}

pub data Line {
  keyed: KeyedLine,
  // Its quantity and value are for all that's billed, and its receipts are for what's net.
  matched: Match?,
  // What's left after the credits that count, if there are any.
  after_credits: Portion? = none,
}

pub fn Line.net(self) -> Portion { @after_credits else @keyed.billed() }

pub fn Line.is_wholly_credited(self) -> Bool {
  claim result == (@after_credits is some(net) and net.quantity == 0 and net.amount == 0)

  @net() == Portion {}
}

// Its net quantity in the base unit, in which all that it bills is `whole`.
pub fn Line.net_quantity(self, whole: LineQuantity) -> QuantityOrZero {
  claim result.units == net_share(@keyed, @after_credits, whole)

  if @after_credits is some(net) { @keyed.converted(net.quantity, whole) } else { whole }
}

// Whether it has any of that order line's goods.
pub fn Line.is_matched_to(self, order_line: OrderLineId) -> Bool {
  @matched is some(matched) and matched.order_line == order_line and @net().quantity > 0
}

pub fn order_lines_of(lines: [Line]) -> List<OrderLineId> {
  lines.filter_map(line => line.matched?.order_line)
}

// What the line adds to its order line's running total. It counts net, but without its rebate.
pub fn Line.totals(self) -> Totals {
  claim if @matched is some(matched) {
    every figure: Figure {
      figure_of(result, figure) == added_by(self, matched.order_line, figure)
    }
  }

  // A rebate makes no room for a dearer invoice, and leaving it out never makes a line too dear.
  claim if @matched is some(matched) {
    result.price_difference() >= min(matched.totals(@keyed.amount).price_difference(), 0)
      and result.amount >= @net().amount
      and (result.amount == @net().amount or result.price_difference() <= 0)
  }

  matched = @matched else return Totals {}
  gross = matched.totals(@keyed.amount)
  net = @after_credits else return gross

  // The whole was rounded down, so rounding up gives the order's exact price wherever there's one.
  value = gross.value.mul_div(net.quantity.units, @keyed.quantity.units, :ceiling)
    else panic("a part is less than the whole")
  lowest = to_money(value) + min(gross.price_difference(), 0)
  Totals {
    ..gross,
    billed: @net_quantity(matched.quantity),
    amount: max(Money(net.amount), lowest),
    value,
  }
}

// The credit that has taken the line below the order's price, or further below it.
pub fn Line.rebate(self) -> Money {
  if @matched is none { 0 } else { @totals().amount - @net().amount }
}

pub table Status | label: Str {
  ready          | "Ready for approval"
  held           | "Held"
  canceled       | "Canceled"
}

pub table Recipient | label: Str {
  buyer             | "Buyer"
  warehouse         | "Warehouse"
}

pub data Note { to: Recipient, name: Text, text: Text }

// Invoices are numbered from 1, and so are the times that each one has been saved.
pub data Version { id: Int, revision: Int }

// An invoice, or one of its credit notes. Those are numbered from 1.
pub data DocumentId { invoice: Int, credit_note: Int = 0 }

pub fn DocumentId.label(self) -> Text {
  if @credit_note == 0 { "{@invoice}" } else { "{@invoice}.{@credit_note}" }
}

pub fn DocumentId.kind(self) -> Str {
  if @credit_note == 0 { "invoice" } else { "credit note" }
}

pub data CreditLine {
  // The invoice's line, from 1. Its item and unit are repeated here, since a held invoice's lines
  // may change once its credit notes are canceled.
  line: Int,
  item: Text,
  unit: Text,
  credited: Portion,
  // What it gave back by becoming ready after its invoice did, in the base unit.
  without_receipt: Quantity = 0,
  given_back: List<Allocation> = [],
}

pub data CreditNote {
  id: DocumentId,
  status: Status,
  // It has the invoice's company, supplier and order, and its total has no minus.
  header: Header,
  lines: List<CreditLine>,
  notes: List<Note> = [],
  remark: Text = "",
}

pub data Invoice {
  version: Version,
  status: Status,
  header: Header,
  lines: List<Line>,
  notes: List<Note>,
  // What the clerk added to the notes.
  remark: Text,
  credit_notes: List<CreditNote> = [],
  // The lines, less the credit notes that became ready after the invoice did, if there are any.
  net_lines: List<Line>? = none,
}

// An invoice that has no credit notes is saved as it was before there were any.
pub Invoice is Json {
  is_saved = true
  omits_defaults = true
  skip net_lines
}

// The lines that count toward the receipts and the running totals.
pub fn Invoice.counted_lines(self) -> [Line] { @net_lines else @lines }

// The credit note that has this id, which has to be one of this invoice's. It's none for the
// invoice's own id.
pub fn Invoice.credit_note(self, id: DocumentId) -> read CreditNote? {
  if id.credit_note == 0 { none } else { @credit_notes[id.credit_note - 1] }
}

// The header of the invoice, for 0, or of that credit note. It's none for one that's canceled.
pub fn Invoice.live_header(self, credit_note: Int) -> read Header? {
  if credit_note == 0 {
    return if @status == :canceled { none } else { @header }
  }

  note = try @credit_notes.get(credit_note - 1)
  if note.status == :canceled { none } else { note.header }
}

pub fn Match.totals(self, amount: Amount) -> Totals {
  Totals {
    billed: @quantity,
    matched: @allocations.sum(allocation => allocation.quantity),
    amount,
    value: @value,
  }
}
