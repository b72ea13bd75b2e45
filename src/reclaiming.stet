// Whether a canceled invoice can have its matches again. Its receipts and units were free
// meanwhile, and the exports may have changed.
import ./catalog { Catalog }
import ./freezes { takes_nothing_frozen }
import ./invoice { Allocation, Line, Match, order_lines_of }
import ./ledger { Ledger }
import ./orders { OrderLine, OrderLineId }
import ./pool { Pool, received, received_for }
import ./tallies { Source, Usage, drawn_by, used_by_all }
import ./units { can_rejoin_others, has_enough_packs }

pub type Obstacle =
  // Another invoice has some of it, or the export now lists less.
  | not_free(OrderLineId, receipt: Text)
  | frozen(OrderLineId, receipt: Text)
  | units_changed(OrderLineId)

pub fn Obstacle.reason(self) -> Text {
  match self {
    :not_free(id, receipt) => "what it had of {receipt} on order {id.label()} is now matched to another invoice, or is no longer in the export"
    :frozen(id, receipt) => "{receipt} is frozen on order {id.label()}, since another order line was invoiced for it and has lost it"
    :units_changed(id) => "the base unit or a pack of order {id.label()} has changed, and another invoice uses that line"
  }
}

// Returns why a canceled invoice can't have these lines again, or none if it can.
pub fn find_obstacle(catalog: Catalog, ledger: Ledger, lines: [Line]) -> Obstacle? {
  // **Rules 1 and 7.**
  claim if result is none {
    takes_nothing_frozen(catalog, ledger, [], lines) and every source: Source {
      taken = used_by_all(lines, source)
      taken == 0 or ledger.usage.of(source).units + taken <= received_for(catalog, source)
    }
  }

  var own = Usage.new(), left = Pool.new(catalog, ledger, none, order_lines_of(lines))
  own.add_all(lines)
  left.set_aside(lines)
  for at, line in lines {
    invariant every source: Source {
      used_by_all(lines[..at], source) == 0 or has_room(catalog, left, source)
    }

    matched = line.matched else continue
    if not can_rejoin_others(catalog, ledger, line, matched) {
      return :units_changed(matched.order_line)
    }

    if obstacle_in_receipts(catalog, left, own, matched) is some(obstacle) { return obstacle }
  }

  none
}

// `own` is all that the invoice had, and `left` is what would be left once it has that again.
fn obstacle_in_receipts(catalog: Catalog, left: Pool, own: Usage, matched: Match) -> Obstacle? {
  claim if result is none {
    every receipt: Text? {
      drawn_by(matched.allocations, receipt) == 0
        or has_room(catalog, left, Source { order_line: matched.order_line, receipt })
    }
  }

  id = matched.order_line
  for part in matched.allocations {
    ordered = catalog.order_lines.get(id) else return :not_free(id, part.receipt)
    if left.freezes.has(ordered, part.receipt) { return :frozen(id, part.receipt) }
    had = own.of(Source { order_line: id, receipt: part.receipt })
    if left.is_overdrawn(ordered, part.receipt) or not has_enough_packs(ordered, part, had) {
      return :not_free(id, part.receipt)
    }
  }

  none
}

spec fn has_room(catalog: Catalog, left: Pool, source: Source) -> Bool {
  catalog.order_lines.get(source.order_line) is some(ordered)
    and left.used(source) <= received(ordered, source.receipt)
    and if source.receipt is some(number) { not left.is_frozen(ordered, number) }
}
