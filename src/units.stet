// Whether an order line's base unit or a pack has changed since its invoices were matched.
//
// Each job asks its own question, and the answers differ on purpose:
// - Matching a line asks `others_use_todays_units`, and holds the invoice if they don't. Only the
//   held and ready invoices have a say, so correcting or canceling one lets go of the old units.
// - Working out what's frozen, free or given back asks `history_to_recount`. That refuses nothing,
//   and goes by every match that was ever saved, including the packs that were only billed.
// - Bringing an invoice back asks `can_rejoin_others` and `has_enough_packs`. It isn't matched
//   again, so it may keep its old units, unless they clash with another invoice's or hide a move.
// - Checking a saved file asks `fixed_base_unit`. Today's export can't vouch for an old file, so
//   this one doesn't look at it.
import ./amounts { Quantity }
import ./catalog { Catalog }
import ./invoice { Allocation, Invoice, Line, Match, Version }
import ./ledger { Ledger }
import ./orders { OrderLine, OrderLineId }
import ./unit_history { UnitHistory }

pub fn others_use_todays_units(ledger: Ledger, replaced: Version?, ordered: OrderLine) -> Bool {
  claim result == others_agree_on_units(ledger.invoices, ordered, replaced)

  ledger.all_other_lines(ordered.id, replaced, line => {
    line.matched?.base_unit == ordered.base_unit and has_same_packs(line, ordered)
  })
}

// Neither a canceled invoice nor the one that's being replaced has a say, and nor does a line whose
// whole quantity is credited.
pub spec fn others_agree_on_units(
  invoices: [Invoice],
  ordered: OrderLine,
  replaced: Version?,
) -> Bool {
  every at, other in invoices {
    other.status == :canceled
      or (replaced is some(version) and version.id == at + 1)
      or every line in other.counted_lines() {
        if line.matched is some(matched)
            and matched.order_line == ordered.id
            and line.net().quantity > 0 {
          matched.base_unit == ordered.base_unit and has_same_packs(line, ordered)
        }
      }
  }
}

// Whether the packs that this line's receipts were counted in still hold what they did. A larger
// carton would add units to a receipt that's used up.
fn has_same_packs(line: Line, ordered: OrderLine) -> Bool {
  matched = line.matched else return true
  keyed = line.keyed
  matched.allocations.all(part => ordered.packs.all(pack => match part.pack {
    some(counted) => pack.unit != counted.unit or pack.size == counted.size
    // An older file only shows the pack that was billed.
    none => pack.unit != keyed.unit or pack.unpack(keyed.quantity) == some(matched.quantity)
  }))
}

// The units that the line's receipts were matched in. It's none if a saved quantity still means the
// same today.
pub fn history_to_recount(ledger: Ledger, ordered: OrderLine) -> read UnitHistory? {
  history = try ledger.histories.of(ordered.id)
  is_unchanged = history.base_unit == ordered.base_unit
    and history.packs.all(
      was => ordered.packs.all(now => now.unit != was.unit or now.size == was.size)
    )
  if is_unchanged { none } else { history }
}

// Whether a canceled line's quantities can be added to the other invoices', and its receipts
// compared with what those have left. A larger carton would make room in a receipt that's used up.
pub fn can_rejoin_others(catalog: Catalog, ledger: Ledger, line: Line, matched: Match) -> Bool {
  if not line.is_matched_to(matched.order_line) { return true }
  unit_of_others = fixed_base_unit(ledger, matched.order_line, none) else return true
  if unit_of_others != matched.base_unit { return false }
  ordered = catalog.order_lines.get(matched.order_line) else return true
  matched.allocations.is_empty()
    or (others_use_todays_units(ledger, none, ordered) and has_same_packs(line, ordered))
}

// Whether the receipt still has as many packs as a canceled invoice `had` of it. A larger carton
// would hide that some have been moved.
pub fn has_enough_packs(ordered: OrderLine, part: Allocation, had: Quantity) -> Bool {
  counted = part.pack else return true
  today = ordered.pack(counted.unit) else return true
  i128(had.units) * today.size <= i128(ordered.received_by(part.receipt).units) * counted.size
}

// The base unit that the other held and ready invoices have an order line in, if any has that line.
// They all have the same one.
pub fn fixed_base_unit(ledger: Ledger, id: OrderLineId, replaced: Version?) -> Text? {
  ledger.first_other_line(id, replaced)?.matched?.base_unit
}
