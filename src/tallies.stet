// Sums of invoice lines, kept up to date so that nothing has to go through every invoice.
//
// The spec functions say what each sum means. They count in the numbers' raw units.
import ./amounts { LineQuantity, Quantity }
import ./invoice { Allocation, KeyedLine, Line, Match, Portion }
import ./orders { OrderLineId }
import ./tolerance { Totals, in_cents }

// One receipt of an order line, or all of them together.
pub data Source { order_line: OrderLineId, receipt: Text? }

pub spec fn drawn_by(allocations: [Allocation], receipt: Text?) -> Int {
  allocations.sum(part => if receipt is none or receipt == some(part.receipt) {
    part.quantity.units
  } else {
    0
  })
}

// How much of a source is matched to this line.
pub spec fn used_by(line: Line, source: Source) -> Int {
  if line.matched is some(matched) and matched.order_line == source.order_line {
    drawn_by(matched.allocations, source.receipt)
  } else {
    0
  }
}

pub spec fn used_by_all(lines: [Line], source: Source) -> Int {
  claim result >= 0

  lines.sum(line => used_by(line, source))
}

// How much of each source has been matched.
pub type Usage { by_source: Map<Source, Quantity> = Map() }

pub fn Usage.new() -> Usage { Usage {} }

pub fn Usage.of(self, source: Source) -> Quantity { @by_source.get(source) else 0 }

pub fn Usage.add(edit self, order_line: OrderLineId, part: Allocation) {
  claim every source: Source {
    is_drawn_on = source.order_line == order_line
      and (source.receipt is none or source.receipt == some(part.receipt))
    @of(source).units
      == (old self).of(source).units + if is_drawn_on { part.quantity.units } else { 0 }
  }

  @by_source.get_or_insert(Source { order_line, receipt: part.receipt }, 0) += part.quantity
  @by_source.get_or_insert(Source { order_line, receipt: none }, 0) += part.quantity
}

fn Usage.add_line(edit self, line: Line) {
  claim every source: Source {
    @of(source).units == (old self).of(source).units + used_by(line, source)
  }

  matched = line.matched else return
  for part in matched.allocations { @add(matched.order_line, part) }
}

pub fn Usage.add_all(edit self, lines: [Line]) {
  claim every source: Source {
    @of(source).units == (old self).of(source).units + used_by_all(lines, source)
  }

  for line in lines { @add_line(line) }
}

pub fn Usage.remove_all(edit self, lines: [Line]) {
  claim every source: Source {
    @of(source).units == (old self).of(source).units - used_by_all(lines, source)
  }

  var removed = Usage {}
  removed.add_all(lines)
  for source, quantity in removed.by_source { @by_source.get_or_insert(source, 0) -= quantity }
}

// A field of Totals.
pub type Figure = billed | matched | amount | value

pub spec fn figure_of(totals: Totals, figure: Figure) -> Int {
  match figure {
    :billed => totals.billed.units
    :matched => totals.matched.units
    :amount => totals.amount.units
    :value => totals.value.units
  }
}

// What this line adds to a figure of an order line's total.
pub spec fn added_by(line: Line, order_line: OrderLineId, figure: Figure) -> Int {
  matched = line.matched else return 0
  if matched.order_line != order_line { return 0 }
  match figure {
    :billed => net_quantity(line, matched)
    :matched => drawn_by(matched.allocations, none)
    :amount => counted_amount(line, matched)
    :value => net_value(line, matched)
  }
}

// A credited line is converted and valued in the same proportions as it was billed.
pub spec fn net_quantity(line: Line, matched: Match) -> Int {
  net_share(line.keyed, line.after_credits, matched.quantity)
}

pub spec fn net_share(keyed: KeyedLine, after_credits: Portion?, whole: LineQuantity) -> Int {
  opaque

  claim result >= 0

  net = after_credits else return whole.units
  (whole.units * net.quantity.units).floor_div(keyed.quantity.units)
}

spec fn net_value(line: Line, matched: Match) -> Int {
  net = line.after_credits else return matched.value.units
  (matched.value.units * net.quantity.units).ceil_div(line.keyed.quantity.units)
}

// Credits don't count beyond where they take a line below the order's price, or further below it.
spec fn counted_amount(line: Line, matched: Match) -> Int {
  net = line.after_credits else return line.keyed.amount.units
  below = max(in_cents(matched.value.units) - line.keyed.amount.units, 0)
  max(net.amount.units, in_cents(net_value(line, matched)) - below)
}

pub spec fn added_by_all(lines: [Line], order_line: OrderLineId, figure: Figure) -> Int {
  claim result >= 0

  lines.sum(line => added_by(line, order_line, figure))
}

pub proof fn only_matched_lines_add(lines: [Line]) {
  claim every id: OrderLineId, figure: Figure {
    added_by_all(lines, id, figure) == 0
      or any line in lines { line.matched is some(matched) and matched.order_line == id }
  }
}

pub type RunningTotals { by_order_line: Map<OrderLineId, Totals> = Map() }

pub fn RunningTotals.new() -> RunningTotals { RunningTotals {} }

pub fn RunningTotals.of(self, order_line: OrderLineId) -> Totals {
  @by_order_line.get(order_line) else Totals {}
}

pub fn RunningTotals.add_all(edit self, lines: [Line]) {
  claim every id: OrderLineId, figure: Figure {
    figure_of(@of(id), figure)
      == figure_of((old self).of(id), figure) + added_by_all(lines, id, figure)
  }

  for line in lines {
    matched = line.matched else continue
    @by_order_line[matched.order_line] = @of(matched.order_line).plus(line.totals())
  }
}

pub fn RunningTotals.remove_all(edit self, lines: [Line]) {
  claim every id: OrderLineId, figure: Figure {
    figure_of(@of(id), figure)
      == figure_of((old self).of(id), figure) - added_by_all(lines, id, figure)
  }

  for line in lines {
    matched = line.matched else continue
    @by_order_line[matched.order_line] = @of(matched.order_line).minus(line.totals())
  }
}
