// The ledger's index of the receipts that have been matched, and the units that they were in. It
// only records those: units.stet says whether they've changed, and recounts.stet converts them.
import ./invoice { KeyedLine, Line, Match }
import ./orders { OrderLineId, Pack, PackSize }
import ./tallies { Source, used_by, used_by_all }

pub data MatchedReceipt {
  // What it was counted in when it was last matched.
  pack: Pack,
  // This only orders the names in a note. If several order lines have lost a receipt, the one that
  // was invoiced for it first has the lowest, and is named first.
  note_order: Int,
}

// What all of an order line's saved matches show, even those that are now canceled or credited.
pub data UnitHistory {
  base_unit: Text,
  // Each pack that was billed or counted while that was the base unit. The latest is first.
  packs: List<Pack> = [],
  // Each receipt that has ever been matched, by its number.
  receipts: Map<Text, MatchedReceipt> = Map(),
}

pub fn UnitHistory.add(edit self, keyed: KeyedLine, matched: Match, note_order: Int) {
  claim every number: Text {
    if (old @receipts).has(number) or matched.allocations.any(part => part.receipt == number) {
      @receipts.has(number)
    }
  }

  if matched.base_unit != @base_unit { (@base_unit, @packs) = (matched.base_unit, []) }
  billed = if PackSize.of(matched.quantity.units / keyed.quantity.units) is some(size) {
    Pack { unit: keyed.unit, size }
  } else {
    @base()
  }

  add_latest(edit @packs, billed)
  for part in matched.allocations {
    // An older file only shows the pack that was billed.
    counted = part.pack else billed
    add_latest(edit @packs, counted)
    @receipts.get_or_insert(part.receipt, MatchedReceipt { pack: counted, note_order }).pack =
      counted
  }
}

fn add_latest(edit packs: List<Pack>, pack: Pack) {
  packs.retain(other => other != pack)
  packs.insert(0, pack)
}

pub fn UnitHistory.base(self) -> Pack { Pack { unit: @base_unit, size: 1 } }

// The history of each order line that has ever had a receipt matched.
pub type HistoryIndex { by_order_line: Map<OrderLineId, UnitHistory> = Map(), lines_added: Int = 0 }

pub fn HistoryIndex.new() -> HistoryIndex { HistoryIndex {} }

pub fn HistoryIndex.of(self, id: OrderLineId) -> read UnitHistory? { @by_order_line.get(id) }

pub fn HistoryIndex.note_order(self, id: OrderLineId, number: Text) -> Int {
  @of(id)?.receipts.get(number)?.note_order else panic("the receipt has been matched there")
}

pub fn HistoryIndex.add(edit self, lines: [Line]) {
  claim @covers(lines)
  claim every id: OrderLineId, number: Text {
    if (old self).has_receipt(id, number) { @has_receipt(id, number) }
  }

  for line in lines { @add_line(line) }
}

fn HistoryIndex.add_line(edit self, line: Line) {
  claim every id: OrderLineId, number: Text {
    if (old self).has_receipt(id, number)
        or used_by(line, Source { order_line: id, receipt: number }) > 0 {
      @has_receipt(id, number)
    }
  }

  matched = line.matched else return
  if matched.allocations.is_empty() { return }
  @lines_added += 1
  edit history =
    @by_order_line.get_or_insert(matched.order_line, UnitHistory { base_unit: matched.base_unit })
  history.add(line.keyed, matched, note_order: @lines_added)
}

// Whether it has every receipt that these lines are matched to.
pub spec fn HistoryIndex.covers(self, lines: [Line]) -> Bool {
  every id: OrderLineId, number: Text {
    if used_by_all(lines, Source { order_line: id, receipt: number }) > 0 {
      @has_receipt(id, number)
    }
  }
}

pub spec fn HistoryIndex.has_receipt(self, id: OrderLineId, number: Text) -> Bool {
  @by_order_line.get(id) is some(history) and history.receipts.has(number)
}
