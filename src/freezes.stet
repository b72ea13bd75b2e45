// The exports don't say that a receipt was moved. So while an order line is short of a receipt that
// it has been invoiced for, that receipt is frozen on the other lines for the same goods.
//
// In the spec functions, `returned` is the lines of a reopened invoice, which don't count.
import ./catalog { Catalog }
import ./invoice { Line }
import ./ledger { Ledger }
import ./orders { OrderLine, OrderLineId, code }
import ./pool { received }
import ./tallies { Source, used_by_all }

// How much the held and ready invoices have of one receipt of an order line, or of all of them.
spec fn invoiced(ledger: Ledger, returned: [Line], id: OrderLineId, receipt: Text?) -> Int {
  source = Source { order_line: id, receipt }
  ledger.usage.of(source).units - used_by_all(returned, source)
}

spec fn has_lost(ledger: Ledger, returned: [Line], line: OrderLine, number: Text) -> Bool {
  received(line, none) < invoiced(ledger, returned, line.id, none)
    and received(line, number) < invoiced(ledger, returned, line.id, number)
}

pub spec fn is_frozen(
  catalog: Catalog,
  ledger: Ledger,
  returned: [Line],
  line: OrderLine,
  number: Text,
) -> Bool {
  any id, other in catalog.order_lines {
    id != line.id
      and id.company == line.id.company
      and other.supplier == line.supplier
      and code(other.item) == code(line.item)
      and has_lost(ledger, returned, other, number)
  }
}

// What has arrived for an order line. Of a frozen receipt, only what's matched already counts.
pub spec fn usable(catalog: Catalog, ledger: Ledger, returned: [Line], line: OrderLine) -> Int {
  line.receipts.sum(receipt => if is_frozen(catalog, ledger, returned, line, receipt.number) {
    min(receipt.quantity.units, invoiced(ledger, returned, line.id, receipt.number))
  } else {
    receipt.quantity.units
  })
}

pub spec fn takes_nothing_frozen(
  catalog: Catalog,
  ledger: Ledger,
  returned: [Line],
  lines: [Line],
) -> Bool {
  every id: OrderLineId, number: Text {
    if catalog.order_lines.get(id) is some(line)
        and is_frozen(catalog, ledger, returned, line, number) {
      used_by_all(lines, Source { order_line: id, receipt: number }) == 0
    }
  }
}
