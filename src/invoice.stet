// An invoice as it's saved: what the clerk keyed, and what it was matched to.
import json { Json }
import time
import ./amounts { Amount, LineQuantity, LineValue }
import ./orders { OrderLineId, Pack }
import ./tolerance { Totals }

pub data Header {
  company: Text,
  supplier: Text,
  number: Text,
  date: time.Date,
  // The order that the invoice names, or empty. It only guides the proposals.
  order: Text,
  // The net total that's printed on the invoice, which its lines have to add up to.
  total: Amount,
}

pub data KeyedLine {
  item: Text,
  quantity: LineQuantity,
  unit: Text,
  amount: Amount,
  // The proposal that the clerk accepted.
  order_line: OrderLineId?,
}

// The part of a receipt that belongs to an invoice line.
pub data Allocation {
  receipt: Text,
  quantity: LineQuantity,
  // What the receipt was counted in, and what that held at the time. Older files don't say.
  pack: Pack? = none,
}

// The quantities are in `base_unit`. The value is at the price that the order had at the time, so a
// new price doesn't change what earlier invoices add to the running total.
pub data Match {
  order_line: OrderLineId,
  base_unit: Text,
  quantity: LineQuantity,
  value: LineValue,
  allocations: List<Allocation>,
}

pub data Line { keyed: KeyedLine, matched: Match? }

pub fn Line.is_matched_to(self, order_line: OrderLineId) -> Bool {
  @matched is some(matched) and matched.order_line == order_line
}

pub table Status | label: Str {
  ready          | "Ready for approval"
  held           | "Held"
  canceled       | "Canceled"
}

pub table Recipient | label: Str {
  buyer             | "Buyer"
  warehouse         | "Warehouse"
}

pub data Note { to: Recipient, name: Text, text: Text }

// Invoices are numbered from 1, and so are the times that each one has been saved.
pub data Version { id: Int, revision: Int }

pub data Invoice {
  version: Version,
  status: Status,
  header: Header,
  lines: List<Line>,
  notes: List<Note>,
  // What the clerk added to the notes.
  remark: Text,
}

pub Invoice is Json { is_saved = true }

pub fn Match.totals(self, amount: Amount) -> Totals {
  Totals {
    billed: @quantity,
    matched: @allocations.sum(allocation => allocation.quantity),
    amount,
    value: @value,
  }
}
