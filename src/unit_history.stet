// The units that an order line's receipts were matched in. It only records them: units.stet says
// whether they've changed, and recounts.stet converts them.
import ./invoice { KeyedLine, Match }
import ./orders { Pack, PackSize }

pub data MatchedReceipt {
  // What it was counted in when it was last matched.
  pack: Pack,
  // This only orders the names in a note. If several order lines have lost a receipt, the one that
  // was invoiced for it first has the lowest, and is named first.
  note_order: Int,
}

// What all of an order line's saved matches show, even those that are now canceled or credited.
pub data UnitHistory {
  base_unit: Text,
  // Each pack that was billed or counted while that was the base unit. The latest is first.
  packs: List<Pack> = [],
  // Each receipt that has ever been matched, by its number.
  receipts: Map<Text, MatchedReceipt> = Map(),
}

pub fn UnitHistory.add(edit self, keyed: KeyedLine, matched: Match, note_order: Int) {
  claim every number: Text {
    if (old @receipts).has(number) or matched.allocations.any(part => part.receipt == number) {
      @receipts.has(number)
    }
  }

  if matched.base_unit != @base_unit { (@base_unit, @packs) = (matched.base_unit, []) }
  billed = if PackSize.of(matched.quantity.units / keyed.quantity.units) is some(size) {
    Pack { unit: keyed.unit, size }
  } else {
    @base()
  }

  add_latest(edit @packs, billed)
  for part in matched.allocations {
    // An older file only shows the pack that was billed.
    counted = part.pack else billed
    add_latest(edit @packs, counted)
    @receipts.get_or_insert(part.receipt, MatchedReceipt { pack: counted, note_order }).pack =
      counted
  }
}

fn add_latest(edit packs: List<Pack>, pack: Pack) {
  packs.retain(other => other != pack)
  packs.insert(0, pack)
}

pub fn UnitHistory.base(self) -> Pack { Pack { unit: @base_unit, size: 1 } }
