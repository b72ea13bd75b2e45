// The received units that an invoice can still be matched to.
//
// Here and in the modules around it, each of these words has one meaning:
// - *Received* is all that the export lists, whether it's frozen or not.
// - *Usable* is what's received, less what's frozen and isn't matched already.
// - *Free* is what's usable and isn't matched.
// - *Released* lines are saved, but are left out as if their receipts weren't matched. They're the
//   lines of an invoice that's being replaced, or the parts that a credit would give back.
import ./amounts { LineQuantity, Quantity, QuantityOrZero }
import ./catalog { Catalog }
import ./freezes { Freezes, is_frozen, usable }
import ./invoice { Allocation, Line, Version }
import ./ledger { Ledger }
import ./orders { OrderLine, OrderLineId, Receipt }
import ./recounts { Recount }
import ./tallies { Source, Usage, drawn_by, used_by_all }
import ./tolerance { Totals }

// What there is to draw on in one order line, so that a long invoice only works it out once. `left`
// has a quantity for each receipt, which is 0 for one that's frozen.
data Stock { usable: Quantity, left: List<Quantity> }

// `changes` has what this invoice has taken so far, less what its last version had.
pub type Pool {
  saved: read Usage,
  changes: Usage,
  pub readonly freezes: Freezes,
  stocks: Map<OrderLineId, Stock> = Map(),
}
  claim every id, stock in @stocks {
    @freezes.catalog.order_lines.get(id) is some(line) and @is_stock_of(line, stock)
  }

// A held invoice that's being matched again releases its own receipts first. The pool can only be
// asked about the order lines in `ids`.
pub fn Pool.new(catalog: Catalog, ledger: Ledger, replaced: Version?, ids: [OrderLineId]) -> Pool {
  claim every source: Source {
    result.used(source)
      == ledger.usage.of(source).units - used_by_all(replaced_lines(ledger, replaced), source)
  }

  Pool.after_release(catalog, ledger, replaced_lines(ledger, replaced), ids)
}

// The pool once the receipts of these lines are no longer matched.
pub fn Pool.after_release(
  catalog: Catalog,
  ledger: Ledger,
  released: [Line],
  ids: [OrderLineId],
) -> Pool {
  claim every source: Source {
    result.used(source) == ledger.usage.of(source).units - used_by_all(released, source)
  }

  var changes = Usage.new()
  changes.remove_all(released)
  Pool { saved: ledger.usage, changes, freezes: Freezes.new(catalog, ledger, released, ids) }
}

// The saved lines of the held invoice that a new version would replace.
pub fn replaced_lines(ledger: Ledger, replaced: Version?) -> [Line] {
  version = replaced else return []
  if ledger.find(version.id) is some(held) and held.status == :held { held.lines } else { [] }
}

fn Pool.matched(self, source: Source) -> Quantity { @saved.of(source) + @changes.of(source) }

// The same for claims, where it can't overflow.
pub spec fn Pool.used(self, source: Source) -> Int {
  @saved.of(source).units + @changes.of(source).units
}

pub spec fn Pool.is_frozen(self, line: OrderLine, number: Text) -> Bool {
  is_frozen(@freezes.catalog, @freezes.saved.ledger, @freezes.saved.released, line, number)
}

pub spec fn Pool.usable(self, line: OrderLine) -> Int {
  usable(@freezes.catalog, @freezes.saved.ledger, @freezes.saved.released, line)
}

spec fn Pool.has_nothing_in(self, line: OrderLine, receipt: Receipt) -> Bool {
  @is_frozen(line, receipt.number)
    or @used(Source { order_line: line.id, receipt: receipt.number }) >= receipt.quantity.units
}

spec fn Pool.is_stock_of(self, line: OrderLine, stock: Stock) -> Bool {
  opaque

  stock.usable.units == @usable(line)
    and stock.left.size == line.receipts.size
    and every at, receipt in line.receipts {
      if stock.left[at] > 0 {
        not @is_frozen(line, receipt.number)
      } else {
        @has_nothing_in(line, receipt)
      }
    }
}

pub spec fn Pool.has_nothing_left(self, line: OrderLine) -> Bool {
  @used(Source { order_line: line.id, receipt: none }) >= @usable(line)
    or every receipt in line.receipts { @has_nothing_in(line, receipt) }
}

// Takes what these lines were matched to.
pub fn Pool.set_aside(edit self, lines: [Line]) {
  @stocks.clear()
  @changes.add_all(lines)
}

// What's free on an order line, comparing quantities as they were saved. That's exact for a line
// that can be matched, since its units are today's. Ctrl-B and a ready invoice's credit note go by
// it even if they aren't. It's negative if the warehouse has lowered a receipt.
pub fn Pool.free_as_saved(self, line: OrderLine) -> Quantity {
  claim result.units == @usable(line) - @used(Source { order_line: line.id, receipt: none })

  @balance_as_saved(line).free
}

fn Pool.balance_as_saved(self, line: OrderLine) -> Balance {
  matched = @matched_in_all(line)
  Balance { matched, free: @freezes.usable(line) - matched }
}

// What the saved invoices have of an order line, and what they leave free.
pub data Balance { matched: Quantity = 0, free: Quantity = 0 }

// This is what the clerk is shown. Unlike `free_as_saved`, it's in each line's units today. Nothing
// is known to be free on a line whose old and new units can't be compared.
pub fn balances_of(
  catalog: Catalog,
  ledger: Ledger,
  replaced: Version?,
  ids: [OrderLineId],
) -> List<Balance> {
  pool = Pool.new(catalog, ledger, replaced, ids)
  ids.map(id => {
    line = catalog.order_line(id)
    if pool.freezes.saved.recount(line) is some(recount) {
      pool.recounted_balance(line, recount) else Balance {}
    } else {
      pool.balance_as_saved(line)
    }
  })
}

fn Pool.recounted_balance(self, line: OrderLine, recount: Recount) -> Balance? {
  matched = try recount.invoiced_in_all()
  var free = line.total_received() - matched
  for receipt in line.receipts {
    if @freezes.has(line, receipt.number) {
      free -= max(receipt.quantity - try recount.invoiced(receipt.number), 0)
    }
  }

  Balance { matched, free }
}

fn Pool.matched_in_all(self, line: OrderLine) -> Quantity {
  @matched(Source { order_line: line.id, receipt: none })
}

pub fn Pool.free_in(self, line: OrderLine, receipt: Receipt) -> Quantity {
  receipt.quantity - @matched(Source { order_line: line.id, receipt: receipt.number })
}

// Whether more is matched than there is, of this receipt or of the line's receipts together.
pub fn Pool.is_overdrawn(self, line: OrderLine, number: Text) -> Bool {
  claim result
    == (@used(Source { order_line: line.id, receipt: none }) > @usable(line)
      or @used(Source { order_line: line.id, receipt: number }) > received(line, number))

  @free_as_saved(line) < 0
    or line.received_by(number) < @matched(Source { order_line: line.id, receipt: number })
}

// How much was received by one receipt of an order line, or by all of them.
pub spec fn received(line: OrderLine, number: Text?) -> Int {
  line.receipts.sum(receipt => if number is none or number == some(receipt.number) {
    receipt.quantity.units
  } else {
    0
  })
}

// The same for any source. Nothing was received for an order line that has left the export.
pub spec fn received_for(catalog: Catalog, source: Source) -> Int {
  if catalog.order_lines.get(source.order_line) is some(line) {
    received(line, source.receipt)
  } else {
    0
  }
}

// Returns the line's running total, with `matched` as what has a receipt today. Since the earlier
// invoices were saved, the warehouse may have withdrawn their receipts, or got what they lacked.
// The total's own lines have to be set aside already.
pub fn Pool.with_todays_receipts(self, line: OrderLine, running: Totals) -> Totals {
  claim result == Totals { ..running, matched: result.matched }
  claim result.matched.units
    == covered(@usable(line), running.billed.units, running.matched.units, @used(Source {
      order_line: line.id,
      receipt: none,
    }))

  available = min(@freezes.usable(line), running.matched + max(@free_as_saved(line), 0))
  Totals { ..running, matched: min(running.billed, available) }
}

// How much of a billed quantity has a receipt, counting those that no invoice has `used`.
pub spec fn covered(available: Int, billed: Int, matched: Int, used: Int) -> Int {
  min(billed, min(available, max(matched, available - (used - matched))))
}

// Takes up to `wanted` from the line's receipts. Suppliers usually bill one delivery at a time, so
// a receipt that has just that much left comes first. Otherwise the oldest do.
pub fn Pool.draw(edit self, line: OrderLine, wanted: QuantityOrZero) -> List<Allocation> {
  proved require @freezes.catalog.order_lines.get(line.id) == some(line)
  claim identical(@freezes, old @freezes)
  claim every source: Source {
    @used(source)
      == (old self).used(source)
        + if source.order_line == line.id { drawn_by(result, source.receipt) } else { 0 }
  }

  // It never takes a unit that's matched already.
  claim every receipt: Text? {
    drawn_by(result, receipt) == 0
      or @used(Source { order_line: line.id, receipt }) <= received(line, receipt)
  }

  claim every number: Text {
    if @is_frozen(line, number) { drawn_by(result, number) == 0 }
  }

  // It only comes up short if nothing is left.
  claim drawn_by(result, none) <= wanted.units
  claim drawn_by(result, none) == wanted.units or @has_nothing_left(line)
  claim every other: OrderLine {
    if (old self).has_nothing_left(other) { @has_nothing_left(other) }
  }

  var stock = @stocks.swap_remove(line.id) else @stock_of(line)

  // The total is a limit too, or a receipt that the warehouse replaced with one of another number
  // could be matched again.
  var missing = min(wanted, stock.usable - @matched_in_all(line)), parts = List<Allocation>()
  positions = in_drawing_order(stock.left, wanted)
  for step, at in positions {
    invariant @is_stock_of(line, stock)
    invariant every source: Source {
      @used(source)
        == (old self).used(source)
          + if source.order_line == line.id { drawn_by(parts, source.receipt) } else { 0 }
    }

    invariant missing.units
      == min(
        wanted.units,
        @usable(line) - (old self).used(Source { order_line: line.id, receipt: none }),
      ) - drawn_by(parts, none)
    invariant missing >= 0 or parts.is_empty()
    invariant every part in parts { not @is_frozen(line, part.receipt) }
    invariant every number: Text {
      drawn_by(parts, number) == 0
        or @used(Source { order_line: line.id, receipt: number }) <= received(line, number)
    }

    invariant missing <= 0 or every earlier in positions[..step] { stock.left[earlier] <= 0 }

    if missing <= 0 { break }
    if stock.left[at] <= 0 { continue }
    receipt = line.receipts[at]
    if LineQuantity.of(min(missing, @free_in(line, receipt))) is some(quantity) {
      part = Allocation { receipt: receipt.number, quantity, pack: receipt.pack }
      @changes.add(line.id, part)
      parts.push(part)
      missing -= quantity
    }

    stock.left[at] = @free_in(line, receipt)
  }

  prove missing <= 0 or every receipt in line.receipts { @has_nothing_in(line, receipt) }
  @stocks[line.id] = stock
  parts
}

fn Pool.stock_of(self, line: OrderLine) -> Stock {
  claim @is_stock_of(line, result)

  Stock {
    usable: @freezes.usable(line),
    left: line.receipts.map(receipt => {
      free = @free_in(line, receipt)
      if free > 0 and @freezes.has(line, receipt.number) { 0 } else { free }
    }),
  }
}

// The positions of the receipts that have something left. The first that has just what's wanted
// comes before them all.
fn in_drawing_order(left: [Quantity], wanted: Quantity) -> List<Size> {
  claim every at in result { at < left.size }
  claim every at, quantity in left { quantity <= 0 or result.has(at) }

  var positions = List<Size>()
  if left.find(wanted) is some(exact) { positions.push(exact) }
  for at, quantity in left {
    if quantity > 0 { positions.push(at) }
  }

  positions
}
