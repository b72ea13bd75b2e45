// The exports don't say that a receipt was moved. So while an order line is short of a receipt that
// it has been invoiced for, that receipt is frozen on the other lines for the same goods.
//
// In the spec functions, `returned` is the lines of a reopened invoice, or what a credit gives
// back. Those don't count.
import ./amounts { Quantity }
import ./catalog { Catalog }
import ./invoice { Line }
import ./ledger { Ledger }
import ./orders { Goods, OrderLine, OrderLineId, Receipt, code }
import ./pool { received }
import ./recounts { Recount }
import ./tallies { Source, Usage, used_by_all }

// A frozen receipt, and an order line that has lost it.
pub data Loss { receipt: Text, order_line: OrderLineId }

// For each receipt number, the order lines that have lost it.
type Losers = Map<Text, List<OrderLineId>>

// What's frozen for one invoice. Its own matches can't change that, since it can't take anything
// from a line that's short, or enough to make one short.
pub type Freezes {
  pub readonly catalog: read Catalog,
  pub readonly ledger: read Ledger,
  pub readonly returned: [Line],
  returned_usage: Usage,
  losers: Map<Goods, Losers> = Map(),
}
  claim every source: Source {
    @returned_usage.of(source).units == used_by_all(@returned, source)
  }
  claim every goods, found in @losers { are_losers(@catalog, @ledger, @returned, goods, found) }

// It can only be asked what's frozen on the order lines in `ids`. The lines for their goods are
// gone through once, here, so that no question has to.
pub fn Freezes.new(
  catalog: Catalog,
  ledger: Ledger,
  returned: [Line],
  ids: [OrderLineId],
) -> Freezes {
  var returned_usage = Usage.new()
  returned_usage.add_all(returned)
  var freezes = Freezes { catalog, ledger, returned, returned_usage }
  for id in ids {
    goods = catalog.order_lines.get(id)?.goods() else continue
    if not freezes.losers.has(goods) { freezes.losers[goods] = freezes.find_losers(goods) }
  }

  freezes
}

fn Freezes.find_losers(self, goods: Goods) -> Losers {
  claim are_losers(@catalog, @ledger, @returned, goods, result)

  var found: Losers = Map()
  for id in @catalog.lines_for(goods) {
    line = @catalog.order_lines.get(id) else continue
    numbers = @lost_by(line)
    if numbers.is_empty() or line.goods() != goods { continue }
    for number in numbers { found.get_or_insert(number, []).push(id) }
  }

  found
}

fn Freezes.lost_by(self, line: OrderLine) -> List<Text> {
  claim every number: Text {
    result.has(number) == has_lost(@ledger, @returned, line, number)
  }

  if @recount(line) is some(recount) { return recount.lost() }
  if line.total_received() >= @matched(line.id, none) { return [] }
  var listed = Map<Text, Quantity>()
  for receipt in line.receipts { listed.get_or_insert(receipt.number, 0) += receipt.quantity }
  @ledger.receipts_of(line.id)
    .filter(number => (listed.get(number) else 0) < @matched(line.id, number))
}

fn Freezes.losers_beside(self, line: OrderLine) -> read Losers {
  @losers.get(line.goods()) else panic("the order line was among those that it was made for")
}

// The line's frozen receipts, with the oldest first.
pub fn Freezes.losses(self, line: OrderLine) -> List<Loss> {
  losers = @losers_beside(line)
  var found = List<Loss>()
  for receipt in line.receipts {
    ids = losers.get(receipt.number) else continue
    for id in ids.sorted_by(each => @ledger.rank(each, receipt.number)) {
      if id != line.id { found.push(Loss { receipt: receipt.number, order_line: id }) }
    }
  }

  found
}

pub fn Freezes.has(self, line: OrderLine, number: Text) -> Bool {
  claim result == is_frozen(@catalog, @ledger, @returned, line, number)

  @losers_beside(line).get(number) is some(ids) and ids.any(id => id != line.id)
}

// What has arrived for the line, less what's frozen and isn't matched already.
pub fn Freezes.arrived(self, line: OrderLine) -> Quantity {
  claim result.units == usable(@catalog, @ledger, @returned, line)

  line.receipts.sum(receipt => @usable_part(line, receipt))
}

fn Freezes.usable_part(self, line: OrderLine, receipt: Receipt) -> Quantity {
  matched = @matched(line.id, receipt.number)
  if matched < receipt.quantity and @has(line, receipt.number) { matched } else { receipt.quantity }
}

// What the line's invoices have in its units today, if those have changed.
pub fn Freezes.recount(self, line: OrderLine) -> Recount? {
  counting = try @ledger.old_counting(line)
  Recount.new(counting, line, counting.receipts.keys().map(number => @matched(line.id, number)))
}

// What the saved invoices have, in the units that they were matched in.
pub fn Freezes.matched(self, id: OrderLineId, receipt: Text?) -> Quantity {
  source = Source { order_line: id, receipt }
  @ledger.usage.of(source) - @returned_usage.of(source)
}

// How much the held and ready invoices have of one receipt of an order line, or of all of them.
spec fn invoiced(ledger: Ledger, returned: [Line], id: OrderLineId, receipt: Text?) -> Int {
  source = Source { order_line: id, receipt }
  ledger.usage.of(source).units - used_by_all(returned, source)
}

spec fn has_lost(ledger: Ledger, returned: [Line], line: OrderLine, number: Text) -> Bool {
  if ledger.old_counting(line) is some(counting) {
    shares = counting.receipts.keys()
      .map(each => Quantity.units(invoiced(ledger, returned, line.id, each)))
    return Recount.new(counting, line, shares).lost().has(number)
  }

  received(line, none) < invoiced(ledger, returned, line.id, none)
    and received(line, number) < invoiced(ledger, returned, line.id, number)
}

spec fn are_losers(
  catalog: Catalog,
  ledger: Ledger,
  returned: [Line],
  goods: Goods,
  losers: Losers,
) -> Bool {
  every id: OrderLineId, number: Text {
    (losers.get(number) is some(ids) and ids.has(id))
      == (catalog.order_lines.get(id) is some(line)
        and line.goods() == goods
        and has_lost(ledger, returned, line, number))
  }
}

spec fn is_for_same_goods(other: OrderLine, line: OrderLine) -> Bool {
  other.id != line.id
    and other.id.company == line.id.company
    and other.supplier == line.supplier
    and code(other.item) == code(line.item)
}

pub spec fn is_frozen(
  catalog: Catalog,
  ledger: Ledger,
  returned: [Line],
  line: OrderLine,
  number: Text,
) -> Bool {
  any _, other in catalog.order_lines {
    is_for_same_goods(other, line) and has_lost(ledger, returned, other, number)
  }
}

// What has arrived for an order line. Of a frozen receipt, only what's matched already counts.
pub spec fn usable(catalog: Catalog, ledger: Ledger, returned: [Line], line: OrderLine) -> Int {
  claim result <= received(line, none)

  line.receipts.sum(receipt => if is_frozen(catalog, ledger, returned, line, receipt.number) {
    min(receipt.quantity.units, invoiced(ledger, returned, line.id, receipt.number))
  } else {
    receipt.quantity.units
  })
}

pub spec fn takes_nothing_frozen(
  catalog: Catalog,
  ledger: Ledger,
  returned: [Line],
  lines: [Line],
) -> Bool {
  every id: OrderLineId, number: Text {
    if catalog.order_lines.get(id) is some(line)
        and is_frozen(catalog, ledger, returned, line, number) {
      used_by_all(lines, Source { order_line: id, receipt: number }) == 0
    }
  }
}

// Leaving out what's returned is the same as asking a ledger that has given it back.
pub proof fn only_usage_counts(catalog: Catalog, before: Ledger, returned: [Line], after: Ledger) {
  require identical(after.countings, before.countings)
  require every source: Source {
    after.usage.of(source).units == before.usage.of(source).units - used_by_all(returned, source)
  }

  claim every line: OrderLine {
    usable(catalog, after, [], line) == usable(catalog, before, returned, line)
  }

  prove every line: OrderLine, number: Text {
    is_frozen(catalog, after, [], line, number)
      == is_frozen(catalog, before, returned, line, number)
  }
}
