// Matches a keyed invoice to orders and receipts, and decides whether it's ready or held.
//
// `match_invoice` first matches each line, by `match_lines`, and then judges the running totals, by
// `tolerance_notes`.
part matching_spec

import ./amounts { LineQuantity, LineValue, Money, Value }
import ./catalog { Catalog }
import ./credits { following, is_net_of, net_line }
import ./freezes { is_frozen, takes_nothing_frozen, usable }
import ./invoice {
  CreditNote, Header, Invoice, KeyedLine, Line, Match, Note, Recipient, Status, Version,
  order_lines_of,
}
import ./ledger { Ledger }
import ./notes { Mismatch, tells }
import ./orders { OrderLine, OrderLineId }
import ./pool { Pool, covered, received_for, replaced_lines }
import ./tallies {
  Figure, RunningTotals, Source, added_by_all, drawn_by, figure_of, net_quantity, used_by_all,
}
import ./tolerance { is_excess_tolerated, is_price_tolerated }
import ./units { others_agree_on_units, others_use_todays_units }

pub data Draft {
  header: Header,
  lines: List<KeyedLine> = [],
  remark: Text = "",
  // The held invoice that this one is a new version of.
  replaces: Version? = none,
  credit_notes: List<CreditNote> = [],
}

pub fn Draft.of(held: Invoice) -> Draft {
  Draft {
    header: held.header,
    lines: held.lines.map(line => line.keyed),
    remark: held.remark,
    replaces: held.version,
    credit_notes: held.credit_notes,
  }
}

pub fn Draft.keyed_total(self) -> Money { @lines.sum(line => Money(line.amount)) }

// Returns the invoice as it would be saved now.
pub fn match_invoice(catalog: Catalog, ledger: Ledger, draft: Draft) -> Invoice {
  claim result.version == ledger.next_version(draft.replaces) and result.header == draft.header
  claim result.lines.size == draft.lines.size
    and every at in 0..draft.lines.size { result.lines[at].keyed == draft.lines[at] }

  // Each line counts net. The credit notes are ready or held with it, and have its notes.
  claim every at, line in result.lines { is_net_of(line, at + 1, draft.credit_notes) }
  claim result.credit_notes == following(draft.credit_notes, result.status, result.notes)

  claim every line in result.lines { is_measured(catalog, ledger, draft, line) }

  // A good invoice isn't held for want of trying. Every line that can be matched is, unless it's
  // wholly credited, and a line only lacks receipts if its order line has none left that isn't
  // frozen.
  claim every line in result.lines {
    line.matched is not none
      or line.is_wholly_credited()
      or not can_match(catalog, ledger, draft, line.keyed, value_of_all(result.lines))
  }

  claim every line in result.lines {
    if short_of(catalog, line) is some(ordered) {
      has_nothing_left(catalog, ledger, draft, result.lines, ordered)
    }
  }

  // **Rule 1.** What it takes of a receipt, and what the other invoices have, fit in what was
  // received.
  claim every source: Source {
    taken = used_by_all(result.lines, source)
    others =
      ledger.usage.of(source).units - used_by_all(replaced_lines(ledger, draft.replaces), source)
    taken == 0 or others + taken <= received_for(catalog, source)
  }

  // Nor does it take any of a receipt that another order line for the same goods has lost.
  claim takes_nothing_frozen(catalog, ledger, replaced_lines(ledger, draft.replaces), result.lines)

  // **Rule 2.** It's ready just if every line that isn't wholly credited is matched, and is
  // tolerated in its running total.
  claim (result.status == :ready) == every line in result.lines {
    line.is_wholly_credited()
      or (line.matched is some(matched)
        and is_tolerated_with(catalog, ledger, draft.replaces, result.lines, matched.order_line))
  }

  // Whatever has happened to the receipts since the earlier invoices, it isn't ready if the company
  // would then pay for more than is usable and its tolerance.
  claim if result.status == :ready {
    every line in result.lines {
      line.is_wholly_credited()
        or (line.matched is some(matched)
          and has_enough_usable(catalog, ledger, draft.replaces, result.lines, matched.order_line))
    }
  }

  // Nor is a warehouse asked for goods that are there.
  claim if tells(result.notes, :warehouse) {
    any line in result.lines {
      line.matched is some(matched)
        and is_anything_missing(catalog, ledger, draft, result.lines, matched.order_line)
    }
  }

  // **Rule 6.** The warehouse is told just if receipts are missing, and the buyer just if anything
  // else is wrong.
  claim result.status == if result.notes.is_empty() { :ready } else { :held }
  claim every to: Recipient {
    tells(result.notes, to) == any line in result.lines {
      match line.matched {
        some(matched) =>
          has_to_act(catalog, ledger, draft.replaces, result.lines, matched.order_line, to)
        none => to == :buyer and not line.is_wholly_credited()
      }
    }
  }

  (lines, line_notes) = match_lines(catalog, ledger, draft)

  // Without this step, the claim about who's told takes a long search.
  prove tells(line_notes, :buyer)
    == any line in lines { line.matched is none and not line.is_wholly_credited() }

  all_notes = line_notes + tolerance_notes(catalog, ledger, draft.replaces, lines)
  status: Status = if all_notes.is_empty() { :ready } else { :held }
  Invoice {
    version: ledger.next_version(draft.replaces),
    status,
    header: draft.header,
    lines,
    notes: all_notes,
    remark: draft.remark,
    credit_notes: following(draft.credit_notes, status, all_notes),
  }
}

// Returns the lines, and a note for each that can't be matched. One that's wholly credited is
// ignored.
pub fn match_lines(catalog: Catalog, ledger: Ledger, draft: Draft) -> (List<Line>, List<Note>) {
  claim result.0.size == draft.lines.size
    and every at in 0..draft.lines.size { result.0[at].keyed == draft.lines[at] }
  claim every at, line in result.0 { is_net_of(line, at + 1, draft.credit_notes) }
  claim every line in result.0 { is_measured(catalog, ledger, draft, line) }
  claim every line in result.0 {
    line.matched is not none
      or line.is_wholly_credited()
      or not can_match(catalog, ledger, draft, line.keyed, value_of_all(result.0))
  }

  claim every line in result.0 {
    if short_of(catalog, line) is some(ordered) {
      has_nothing_left(catalog, ledger, draft, result.0, ordered)
    }
  }

  claim takes_nothing_frozen(catalog, ledger, replaced_lines(ledger, draft.replaces), result.0)
  claim every note in result.1 { note.to == :buyer }
  claim result.1.is_empty()
    == every line in result.0 { line.matched is not none or line.is_wholly_credited() }
  claim every source: Source {
    taken = used_by_all(result.0, source)
    others =
      ledger.usage.of(source).units - used_by_all(replaced_lines(ledger, draft.replaces), source)
    taken == 0 or others + taken <= received_for(catalog, source)
  }

  ids = draft.lines.filter_map(keyed => keyed.order_line)
  var free = Pool.new(catalog, ledger, draft.replaces, ids)
  var lines = List<Line>()
  var found = List<Note>()
  var total_value: LineValue = 0
  changed = with_changed_units(catalog, ledger, draft.replaces, ids)
  for at, keyed in draft.lines {
    invariant every line in lines { is_measured(catalog, ledger, draft, line) }
    invariant total_value.units == value_of_all(lines)
    invariant takes_nothing_frozen(catalog, ledger, replaced_lines(ledger, draft.replaces), lines)

    invariant every line in lines {
      if short_of(catalog, line) is some(ordered) { free.has_nothing_left(ordered) }
    }

    invariant every source: Source {
      free.used(source)
        == ledger.usage.of(source).units
          - used_by_all(replaced_lines(ledger, draft.replaces), source)
          + used_by_all(lines, source)
    }

    invariant every source: Source {
      used_by_all(lines, source) == 0 or free.used(source) <= received_for(catalog, source)
    }

    line = net_line(keyed, at + 1, draft.credit_notes)
    if line.is_wholly_credited() {
      lines.push(line)
      continue
    }

    matched = {
      order_line = chosen_order_line(catalog, draft.header, keyed)
      if changed.has(order_line.id) { fail Mismatch.units_changed }
      (quantity, value) = convert(order_line, keyed.quantity, keyed.unit)
      total_value = LineValue.of(total_value + value) else fail Mismatch.too_large
      allocations = free.draw(order_line, line.net_quantity(quantity))
      prove every done in lines {
        if short_of(catalog, done) is some(ordered) { free.has_nothing_left(ordered) }
      }

      some(Match {
        order_line: order_line.id,
        base_unit: order_line.base_unit,
        quantity,
        value,
        allocations,
      })
    } catch mismatch {
      found.push(notes.about_mismatch(catalog, draft.header, at + 1, line, mismatch))
      none
    }

    prove if short_of(catalog, Line { ..line, matched }) is some(ordered) {
      free.has_nothing_left(ordered)
    }

    lines.push(Line { ..line, matched })
  }

  (lines, found)
}

// Returns a note for each tolerance that these lines take a running total outside.
fn tolerance_notes(
  catalog: Catalog,
  ledger: Ledger,
  replaced: Version?,
  lines: [Line],
) -> List<Note> {
  claim result.is_empty() == every line in lines {
    if line.matched is some(matched) {
      is_tolerated_with(catalog, ledger, replaced, lines, matched.order_line)
    }
  }

  claim every to: Recipient {
    tells(result, to) == any line in lines {
      line.matched is some(matched)
        and has_to_act(catalog, ledger, replaced, lines, matched.order_line, to)
    }
  }

  var own = RunningTotals.new(), judged = Set<OrderLineId>(), found = List<Note>()
  own.add_all(lines)
  var left = Pool.new(catalog, ledger, replaced, order_lines_of(lines))
  left.set_aside(lines)
  for at, line in lines {
    invariant found.is_empty() == every done in lines[..at] {
      if done.matched is some(matched) {
        is_tolerated_with(catalog, ledger, replaced, lines, matched.order_line)
      }
    }

    invariant if found.is_empty() {
      every id in judged { is_tolerated_with(catalog, ledger, replaced, lines, id) }
    }

    invariant every to: Recipient {
      tells(found, to) == any done in lines[..at] {
        done.matched is some(matched)
          and has_to_act(catalog, ledger, replaced, lines, matched.order_line, to)
      }
    }

    invariant every to: Recipient {
      every id in judged {
        if has_to_act(catalog, ledger, replaced, lines, id, to) { tells(found, to) }
      }
    }

    id = line.matched?.order_line else continue
    if not judged.add(id) { continue }

    order_line = catalog.order_line(id)
    company = catalog.company_of(id)
    running = left.with_todays_receipts(order_line, ledger.ready_totals.of(id).plus(own.of(id)))
    added = notes.about_total(company, order_line, own.of(id), running, left.freezes)

    // Without these steps, the invariants take a long search.
    spec whole = Source { order_line: id, receipt: none }
    prove left.usable(order_line) == usable_for(catalog, ledger, replaced, id)
    prove left.used(whole) == used_with(ledger, replaced, lines, whole)
    prove running.billed.units == total_with(ledger, lines, id, :billed)
    prove ledger.ready_totals.of(id).matched.units + own.of(id).matched.units
      == total_with(ledger, lines, id, :matched)
    prove every to: Recipient {
      tells(added, to) == has_to_act(catalog, ledger, replaced, lines, id, to)
    }

    found.append(added)
  }

  found
}

// The order may have left the export, or the clerk may have changed the header, since it was
// chosen.
fn chosen_order_line(catalog: Catalog, header: Header, keyed: KeyedLine) -> read OrderLine {
  claim if succeeds {
    result.id.company == header.company and result.supplier == header.supplier
  }

  id = keyed.order_line else fail Mismatch.no_order_line
  line = catalog.order_lines.get(id) else fail Mismatch.no_order_line
  if id.company != header.company or line.supplier != header.supplier {
    fail Mismatch.no_order_line
  }

  line
}

// Converts what's billed to the order line's base unit, and values it at the order's price.
pub fn measure(
  ledger: Ledger,
  replaced: Version?,
  line: OrderLine,
  count: LineQuantity,
  unit: Str,
) -> (LineQuantity, LineValue) {
  if not others_use_todays_units(ledger, replaced, line) { fail Mismatch.units_changed }
  convert(line, count, unit)
}

fn convert(line: OrderLine, count: LineQuantity, unit: Str) -> (LineQuantity, LineValue) {
  pack = line.pack(unit) else fail Mismatch.unknown_unit
  quantity = pack.unpack(count) else fail Mismatch.too_large
  (quantity, line.value_of(quantity) else fail Mismatch.too_large)
}

// Those of the order lines whose units have changed. Each is looked at once, however often it's
// listed.
fn with_changed_units(
  catalog: Catalog,
  ledger: Ledger,
  replaced: Version?,
  ids: [OrderLineId],
) -> Set<OrderLineId> {
  claim every id in ids {
    if catalog.order_lines.get(id) is some(line) {
      result.has(id) != others_agree_on_units(ledger.invoices, line, replaced)
    }
  }

  Set.of(ids).filter(id => {
    catalog.order_lines.get(id) is some(line)
      and not others_use_todays_units(ledger, replaced, line)
  })
}
