// What a credit gives back of a ready invoice, and what that leaves of the invoice's lines.
import ./amounts { LineQuantity, Quantity }
import ./catalog { Catalog }
import ./invoice { Allocation, CreditLine, Line, Match }
import ./ledger { Ledger }
import ./orders { OrderLineId }
import ./saved_matches { SavedMatches }
import ./tallies { Figure, Source, Usage, added_by_all, drawn_by, used_by_all }

// Says in each credit what it gives back of its line: first what had no receipt, then what the
// export no longer lists, and then the other receipts.
pub fn with_returns(
  catalog: Catalog,
  ledger: Ledger,
  lines: [Line],
  credits: [CreditLine],
) -> List<CreditLine> {
  var all = copy credits, returned = Usage.new()
  saved = SavedMatches.new(ledger, [])
  for edit credit in all {
    line = lines[credit.line - 1]
    matched = line.matched else panic("a ready line is matched, unless it has nothing to credit")
    id = matched.order_line
    quantity: Quantity = line.keyed.converted(credit.credited.quantity, matched.quantity)
    credit.without_receipt = min(quantity, line.totals().quantity_difference())

    wanted = quantity - credit.without_receipt
    ordered = catalog.order_lines.get(id)
    recount = if ordered is some(today) { saved.recount(today) } else { none }
    unlisted = last_first(matched.allocations, wanted, receipt => {
      beyond_export = recount?.unlisted(receipt)
        else (saved.of(id, receipt) - (ordered?.received_by(receipt) else 0))
      beyond_export - returned.of(Source { order_line: id, receipt })
    })

    kept =
      without(matched.allocations, unlisted) else panic("those are parts of the line's receipts")
    rest = wanted - unlisted.sum(part => Quantity(part.quantity))
    credit.given_back = unlisted + last_first(kept, rest, _ => rest)
    for part in credit.given_back { returned.add(id, part) }
  }

  all
}

// Picks up to `wanted`, starting with what was matched last, and up to `limit` of each receipt.
fn last_first(
  allocations: [Allocation],
  wanted: Quantity,
  limit: fn(Text) -> Quantity,
) -> List<Allocation> {
  var picked = List<Allocation>(), missing = wanted
  for _, part in reverse allocations {
    quantity = LineQuantity.of(min(min(missing, part.quantity), limit(part.receipt))) else continue
    picked.push(Allocation { ..part, quantity })
    missing -= quantity
  }

  picked
}

// Returns none if `allocations` don't have those parts.
fn without(allocations: [Allocation], parts: [Allocation]) -> List<Allocation>? {
  claim if result is some(kept) {
    every receipt: Text? {
      drawn_by(kept, receipt) == drawn_by(allocations, receipt) - drawn_by(parts, receipt)
    }
  }

  var kept = copy allocations
  for part in parts {
    at = try kept.find_where(each => each.receipt == part.receipt)
    if kept[at].quantity == part.quantity {
      _ = kept.remove(at)
    } else {
      kept[at].quantity = try LineQuantity.of(Quantity(kept[at].quantity) - part.quantity)
    }
  }

  kept
}

// `lines` are all of an invoice's, after some credits. `returned` has a line for each credit, whose
// receipts are what it gives back.
pub data Effect { lines: List<Line>, returned: List<Line> }

// Returns none if a credit is for something that the lines don't have.
pub fn effect_of(lines: [Line], credits: [CreditLine]) -> Effect? {
  // **Rule 1.** It takes no receipts, and frees just those that the lines give up.
  claim if result is some(effect) {
    every source: Source {
      used_by_all(effect.lines, source) + used_by_all(effect.returned, source)
        == used_by_all(lines, source)
    }
  }

  // Only the credited lines' running totals change.
  claim if result is some(effect) {
    every id: OrderLineId, figure: Figure {
      added_by_all(effect.lines, id, figure) == added_by_all(lines, id, figure)
        or any line in effect.returned {
          line.matched is some(matched) and matched.order_line == id
        }
    }
  }

  var net = copy lines, returned = List<Line>()
  for credit in credits {
    line = copy try net.get(credit.line - 1)
    matched = try line.matched
    net[credit.line - 1] = Line {
      keyed: line.keyed,
      matched: Match {
        ..matched,
        allocations: try without(matched.allocations, credit.given_back),
      },
      after_credits: try line.net().less(credit.credited),
    }

    returned.push(Line { ..line, matched: Match { ..matched, allocations: credit.given_back } })
  }

  Effect { lines: net, returned }
}
