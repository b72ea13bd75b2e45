// The exports don't say that a receipt was moved. So while an order line is short of a receipt that
// it has been invoiced for, that receipt is frozen on the other lines for the same goods.
//
// pool.stet says what received, usable and released mean.
import ./amounts { Quantity }
import ./catalog { Catalog }
import ./invoice { Line }
import ./ledger { Ledger }
import ./orders { Goods, OrderLine, OrderLineId, Receipt, code }
import ./pool { received }
import ./recounts { Recount }
import ./saved_matches { SavedMatches, are_shares, invoiced }
import ./tallies { Source, used_by_all }
import ./unit_history { UnitHistory }
import ./units { history_to_recount }

// A frozen receipt, and an order line that has lost it.
pub data Loss { receipt: Text, order_line: OrderLineId }

// For each receipt number, the order lines that have lost it.
type Losers = Map<Text, List<OrderLineId>>

// What's frozen for one invoice. Its own matches can't change that, since it can't take anything
// from a line that's short, or enough to make one short.
pub type Freezes {
  pub readonly catalog: read Catalog,
  pub readonly saved: SavedMatches,
  losers: Map<Goods, Losers> = Map(),
}
  claim every goods, found in @losers {
    are_losers(@catalog, @saved.ledger, @saved.released, goods, found)
  }

// It can only be asked what's frozen on the order lines in `ids`. The lines for their goods are
// gone through once, here, so that no question has to.
pub fn Freezes.new(
  catalog: Catalog,
  ledger: Ledger,
  released: [Line],
  ids: [OrderLineId],
) -> Freezes {
  claim identical(result.catalog, catalog) and identical(result.saved.ledger, ledger)
  claim result.saved.released == released

  var freezes = Freezes { catalog, saved: SavedMatches.new(ledger, released) }
  for id in ids {
    goods = catalog.order_lines.get(id)?.goods() else continue
    if not freezes.losers.has(goods) { freezes.losers[goods] = freezes.find_losers(goods) }
  }

  freezes
}

fn Freezes.find_losers(self, goods: Goods) -> Losers {
  claim are_losers(@catalog, @saved.ledger, @saved.released, goods, result)

  var found: Losers = Map()
  ids = @catalog.lines_for(goods)
  for at, id in ids {
    invariant every other: OrderLineId, number: Text {
      lists(found, number, other)
        == (ids[..at].has(other)
          and is_loser(@catalog, @saved.ledger, @saved.released, goods, other, number))
    }

    line = @catalog.order_lines.get(id) else continue
    numbers = @lost_by(line)
    if not numbers.is_empty() and line.goods() == goods { add_loser(edit found, id, numbers) }
  }

  found
}

fn add_loser(edit losers: Losers, id: OrderLineId, numbers: [Text]) {
  claim every other: OrderLineId, number: Text {
    lists(losers, number, other)
      == (lists(old losers, number, other) or (other == id and numbers.has(number)))
  }

  for number in numbers { losers.get_or_insert(number, []).push(id) }
}

fn Freezes.lost_by(self, line: OrderLine) -> List<Text> {
  claim every number: Text {
    result.has(number) == has_lost(@saved.ledger, @saved.released, line, number)
  }

  if history_to_recount(@saved.ledger, line) is some(history) {
    shares = @saved.shares(line.id, history)
    prove every other: List<Quantity> {
      if are_shares(@saved.ledger, @saved.released, line.id, history, other) { other == shares }
    }

    return Recount.new(history, line, shares).lost()
  }

  if line.total_received() >= @saved.of(line.id, none) { return [] }
  listed = received_by_number(line)
  @saved.ledger.receipts_of(line.id)
    .filter(number => (listed.get(number) else 0) < @saved.of(line.id, number))
}

fn received_by_number(line: OrderLine) -> Map<Text, Quantity> {
  claim every number: Text { (result.get(number)?.units else 0) == received(line, number) }

  var listed = Map<Text, Quantity>()
  for at, receipt in line.receipts {
    invariant every number: Text {
      (listed.get(number)?.units else 0)
        == line.receipts[..at].sum(each => if each.number == number {
          each.quantity.units
        } else {
          0
        })
    }

    listed.get_or_insert(receipt.number, 0) += receipt.quantity
  }

  listed
}

fn Freezes.losers_beside(self, line: OrderLine) -> read Losers {
  claim are_losers(@catalog, @saved.ledger, @saved.released, line.goods(), result)

  @losers.get(line.goods()) else panic("the order line was among those that it was made for")
}

// The line's frozen receipts, with the oldest first.
pub fn Freezes.losses(self, line: OrderLine) -> List<Loss> {
  losers = @losers_beside(line)
  var found = List<Loss>()
  for receipt in line.receipts {
    ids = losers.get(receipt.number) else continue
    for id in ids.sorted_by(each => @saved.ledger.histories.note_order(each, receipt.number)) {
      if id != line.id { found.push(Loss { receipt: receipt.number, order_line: id }) }
    }
  }

  found
}

pub fn Freezes.has(self, line: OrderLine, number: Text) -> Bool {
  claim result == is_frozen(@catalog, @saved.ledger, @saved.released, line, number)

  losers = @losers_beside(line)
  prove every id, other in @catalog.order_lines {
    (lists(losers, number, id) and id != line.id)
      == (is_for_same_goods(other, line)
        and has_lost(@saved.ledger, @saved.released, other, number))
  }

  prove if losers.get(number) is some(ids) {
    every id in ids { lists(losers, number, id) and @catalog.order_lines.has(id) }
  }

  losers.get(number) is some(ids) and ids.any(id => id != line.id)
}

pub fn Freezes.usable(self, line: OrderLine) -> Quantity {
  claim result.units == usable(@catalog, @saved.ledger, @saved.released, line)

  line.receipts.sum(receipt => @usable_part(line, receipt))
}

fn Freezes.usable_part(self, line: OrderLine, receipt: Receipt) -> Quantity {
  matched = @saved.of(line.id, receipt.number)
  if matched < receipt.quantity and @has(line, receipt.number) { matched } else { receipt.quantity }
}

spec fn has_lost(ledger: Ledger, released: [Line], line: OrderLine, number: Text) -> Bool {
  opaque

  if history_to_recount(ledger, line) is some(history) {
    return any shares: List<Quantity> {
      are_shares(ledger, released, line.id, history, shares)
        and Recount.new(history, line, shares).lost().has(number)
    }
  }

  received(line, none) < invoiced(ledger, released, line.id, none)
    and received(line, number) < invoiced(ledger, released, line.id, number)
}

spec fn are_losers(
  catalog: Catalog,
  ledger: Ledger,
  released: [Line],
  goods: Goods,
  losers: Losers,
) -> Bool {
  every id: OrderLineId, number: Text {
    lists(losers, number, id) == is_loser(catalog, ledger, released, goods, id, number)
  }
}

spec fn lists(losers: Losers, number: Text, id: OrderLineId) -> Bool {
  losers.get(number) is some(ids) and ids.has(id)
}

spec fn is_loser(
  catalog: Catalog,
  ledger: Ledger,
  released: [Line],
  goods: Goods,
  id: OrderLineId,
  number: Text,
) -> Bool {
  catalog.order_lines.get(id) is some(line)
    and line.is_for(goods)
    and has_lost(ledger, released, line, number)
}

spec fn is_for_same_goods(other: OrderLine, line: OrderLine) -> Bool {
  other.id != line.id
    and other.id.company == line.id.company
    and other.supplier == line.supplier
    and code(other.item) == code(line.item)
}

pub spec fn is_frozen(
  catalog: Catalog,
  ledger: Ledger,
  released: [Line],
  line: OrderLine,
  number: Text,
) -> Bool {
  any _, other in catalog.order_lines {
    is_for_same_goods(other, line) and has_lost(ledger, released, other, number)
  }
}

// What's usable on an order line. Of a frozen receipt, only what's matched already counts.
pub spec fn usable(catalog: Catalog, ledger: Ledger, released: [Line], line: OrderLine) -> Int {
  claim result <= received(line, none)

  line.receipts.sum(receipt => if is_frozen(catalog, ledger, released, line, receipt.number) {
    min(receipt.quantity.units, invoiced(ledger, released, line.id, receipt.number))
  } else {
    receipt.quantity.units
  })
}

pub spec fn takes_nothing_frozen(
  catalog: Catalog,
  ledger: Ledger,
  released: [Line],
  lines: [Line],
) -> Bool {
  every id: OrderLineId, number: Text {
    if catalog.order_lines.get(id) is some(line)
        and is_frozen(catalog, ledger, released, line, number) {
      used_by_all(lines, Source { order_line: id, receipt: number }) == 0
    }
  }
}

// Leaving out what's released is the same as asking a ledger that has freed it.
pub proof fn only_usage_counts(catalog: Catalog, before: Ledger, released: [Line], after: Ledger) {
  require identical(after.histories, before.histories)
  require every source: Source {
    after.usage.of(source).units == before.usage.of(source).units - used_by_all(released, source)
  }

  claim every line: OrderLine {
    usable(catalog, after, [], line) == usable(catalog, before, released, line)
  }

  prove every id: OrderLineId, history: UnitHistory, shares: List<Quantity> {
    are_shares(after, [], id, history, shares) == are_shares(before, released, id, history, shares)
  }

  prove every line: OrderLine, number: Text {
    has_lost(after, [], line, number) == has_lost(before, released, line, number)
  }
}
