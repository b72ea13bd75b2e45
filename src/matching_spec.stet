// The terms that matching's claims are written in. None of this is built. It has to stay apart from
// the code that it checks, however alike they look.
part of matching

// A line is only matched to this company's order from this supplier. Its quantity is converted by
// that order line's packs and valued at its price, and it takes no more from receipts than what's
// net of that. Its units mean what they do in the other invoices.
spec fn is_measured(catalog: Catalog, ledger: Ledger, draft: Draft, line: Line) -> Bool {
  matched = line.matched else return true
  ordered = catalog.order_lines.get(matched.order_line) else return false
  size = ordered.priced_pack.size
  not line.is_wholly_credited()
    and line.keyed.order_line == some(matched.order_line)
    and matched.order_line.company == draft.header.company
    and ordered.supplier == draft.header.supplier
    and matched.base_unit == ordered.base_unit
    and others_agree_on_units(ledger.invoices, ordered, draft.replaces)
    and ordered.packs.any(
      pack => pack.unit == line.keyed.unit
        and matched.quantity.units == line.keyed.quantity.units * pack.size
    )
    and 0 <= matched.quantity.units * ordered.price.units - matched.value.units * size < size
    and drawn_by(matched.allocations, none) <= net_quantity(line, matched)
}

// Whether the line has a fitting order line and unit, and is within the limits: below a billion of
// the base unit, and worth less than 10 billion together with the invoice's other lines.
spec fn can_match(
  catalog: Catalog,
  ledger: Ledger,
  draft: Draft,
  keyed: KeyedLine,
  value_of_others: Int,
) -> Bool {
  id = keyed.order_line else return false
  ordered = catalog.order_lines.get(id) else return false
  pack = ordered.pack(keyed.unit) else return false
  quantity = keyed.quantity.units * pack.size
  id.company == draft.header.company
    and ordered.supplier == draft.header.supplier
    and others_agree_on_units(ledger.invoices, ordered, draft.replaces)
    and quantity < 1_000_000_000 * 1000
    and ordered.worth(quantity) + value_of_others < 10_000_000_000 * 10_000_000
}

spec fn value_of_all(lines: [Line]) -> Int {
  lines.sum(line => if line.matched is some(matched) { matched.value.units } else { 0 })
}

// The line's order line, if some of its quantity has no receipt.
spec fn short_of(catalog: Catalog, line: Line) -> OrderLine? {
  matched = try line.matched
  if drawn_by(matched.allocations, none) == net_quantity(line, matched) { return none }
  catalog.order_lines.get(matched.order_line)
}

// Whether these lines and the other invoices have the order line's whole total, or each receipt.
// What's frozen is left out of both.
spec fn has_nothing_left(
  catalog: Catalog,
  ledger: Ledger,
  draft: Draft,
  lines: [Line],
  ordered: OrderLine,
) -> Bool {
  released = replaced_lines(ledger, draft.replaces)
  used_with(ledger, draft.replaces, lines, Source { order_line: ordered.id, receipt: none })
      >= usable(catalog, ledger, released, ordered)
    or every receipt in ordered.receipts {
      is_frozen(catalog, ledger, released, ordered, receipt.number)
        or used_with(ledger, draft.replaces, lines, Source {
          order_line: ordered.id,
          receipt: receipt.number,
        }) >= receipt.quantity.units
    }
}

// How much of a source these lines and the other invoices have between them.
spec fn used_with(ledger: Ledger, replaced: Version?, lines: [Line], source: Source) -> Int {
  ledger.usage.of(source).units
    - used_by_all(replaced_lines(ledger, replaced), source)
    + used_by_all(lines, source)
}

spec fn usable_for(catalog: Catalog, ledger: Ledger, replaced: Version?, id: OrderLineId) -> Int {
  line = catalog.order_lines.get(id) else return 0
  usable(catalog, ledger, replaced_lines(ledger, replaced), line)
}

spec fn has_enough_usable(
  catalog: Catalog,
  ledger: Ledger,
  replaced: Version?,
  lines: [Line],
  id: OrderLineId,
) -> Bool {
  catalog.companies.get(id.company) is some(company)
    and is_excess_tolerated(
      company,
      total_with(ledger, lines, id, :billed),
      usable_for(catalog, ledger, replaced, id),
    )
}

// Whether less is usable than the running total bills and the other held invoices have taken.
spec fn is_anything_missing(
  catalog: Catalog,
  ledger: Ledger,
  draft: Draft,
  lines: [Line],
  id: OrderLineId,
) -> Bool {
  whole = Source { order_line: id, receipt: none }
  held = used_with(ledger, draft.replaces, lines, whole) - total_with(ledger, lines, id, :matched)
  usable_for(catalog, ledger, draft.replaces, id)
    < total_with(ledger, lines, id, :billed) + max(held, 0)
}

// Whether the tolerances allow an order line's totals to be these, in raw units. `available` is
// what the receipts can cover, and `used` is what's matched to any invoice, including the held
// ones.
pub spec fn is_tolerated(
  catalog: Catalog,
  id: OrderLineId,
  available: Int,
  billed: Int,
  matched: Int,
  used: Int,
  amount: Int,
  value: Int,
) -> Bool {
  catalog.order_lines.get(id) is some(line)
    and catalog.companies.get(id.company) is some(company)
    and is_price_tolerated(company, amount, value)
    and is_excess_tolerated(company, billed, covered(available, billed, matched, used))
    and is_excess_tolerated(company, billed, line.ordered.units)
}

// Whether they allow these lines on top of the invoices that are ready.
pub spec fn is_tolerated_with(
  catalog: Catalog,
  ledger: Ledger,
  replaced: Version?,
  lines: [Line],
  id: OrderLineId,
) -> Bool {
  is_tolerated(
    catalog,
    id,
    usable_for(catalog, ledger, replaced, id),
    total_with(ledger, lines, id, :billed),
    total_with(ledger, lines, id, :matched),
    used_with(ledger, replaced, lines, Source { order_line: id, receipt: none }),
    total_with(ledger, lines, id, :amount),
    total_with(ledger, lines, id, :value),
  )
}

// What's tolerated without the frozen receipts is tolerated with them.
pub proof fn freezing_only_tightens(
  catalog: Catalog,
  ledger: Ledger,
  replaced: Version?,
  lines: [Line],
) {
  claim every id: OrderLineId {
    whole = Source { order_line: id, receipt: none }
    not is_tolerated_with(catalog, ledger, replaced, lines, id)
      or is_tolerated(
        catalog,
        id,
        received_for(catalog, whole),
        total_with(ledger, lines, id, :billed),
        total_with(ledger, lines, id, :matched),
        used_with(ledger, replaced, lines, whole),
        total_with(ledger, lines, id, :amount),
        total_with(ledger, lines, id, :value),
      )
  }
}

// Whether these lines take the running total outside a tolerance that's this recipient's business.
spec fn has_to_act(
  catalog: Catalog,
  ledger: Ledger,
  replaced: Version?,
  lines: [Line],
  id: OrderLineId,
  to: Recipient,
) -> Bool {
  line = catalog.order_lines.get(id) else return false
  company = catalog.companies.get(id.company) else return false
  billed = total_with(ledger, lines, id, :billed)
  matched = total_with(ledger, lines, id, :matched)
  used = used_with(ledger, replaced, lines, Source { order_line: id, receipt: none })
  available = usable_for(catalog, ledger, replaced, id)
  match to {
    :warehouse =>
      not is_excess_tolerated(company, billed, covered(available, billed, matched, used))
    :buyer => not is_excess_tolerated(company, billed, line.ordered.units)
      or not is_price_tolerated(
        company,
        total_with(ledger, lines, id, :amount),
        total_with(ledger, lines, id, :value),
      )
  }
}

spec fn total_with(ledger: Ledger, lines: [Line], id: OrderLineId, figure: Figure) -> Int {
  figure_of(ledger.ready_totals.of(id), figure) + added_by_all(lines, id, figure)
}
