// The ledger's index of where to look for each order line's matches.
import ./invoice { Line }
import ./orders { OrderLineId }

// The position of an invoice, and of a line in it.
pub data Place { invoice: Int, line: Int }

// A place stays in it even if its line is replaced or canceled.
pub type LineIndex { by_order_line: Map<OrderLineId, List<Place>> = Map() }

pub fn LineIndex.new() -> LineIndex { LineIndex {} }

pub fn LineIndex.places_of(self, id: OrderLineId) -> [Place] { @by_order_line.get(id) else [] }

// Adds the lines of the invoice that's in this position.
pub fn LineIndex.add(edit self, invoice: Int, lines: [Line]) {
  claim @covers(invoice, lines)
  claim every id: OrderLineId, other: Int, line: Int {
    if (old self).has_place(id, other, line) { @has_place(id, other, line) }
  }

  for at, line in lines {
    matched = line.matched else continue
    @by_order_line.get_or_insert(matched.order_line, []).push(Place { invoice, line: at })
  }
}

// Whether each matched line of the invoice can be found under its order line.
pub spec fn LineIndex.covers(self, invoice: Int, lines: [Line]) -> Bool {
  every at, line in lines {
    if line.matched is some(matched) { @has_place(matched.order_line, invoice, at) }
  }
}

pub spec fn LineIndex.has_place(self, id: OrderLineId, invoice: Int, line: Int) -> Bool {
  @by_order_line.get(id) is some(listed)
    and any place in listed { place.invoice == invoice and place.line == line }
}
