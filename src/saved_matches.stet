// What the held and ready invoices have of each receipt, leaving out any released lines.
import ./amounts { Quantity }
import ./invoice { Line }
import ./ledger { Ledger }
import ./orders { OrderLine, OrderLineId }
import ./recounts { Recount }
import ./tallies { Source, Usage, used_by_all }
import ./unit_history { UnitHistory }
import ./units { history_to_recount }

pub type SavedMatches {
  pub readonly ledger: read Ledger,
  pub readonly released: [Line],
  released_usage: Usage,
}
  claim every source: Source {
    @released_usage.of(source).units == used_by_all(@released, source)
  }

pub fn SavedMatches.new(ledger: Ledger, released: [Line]) -> SavedMatches {
  claim identical(result.ledger, ledger) and result.released == released

  var released_usage = Usage.new()
  released_usage.add_all(released)
  SavedMatches { ledger, released, released_usage }
}

// It's in the units that they were matched in.
pub fn SavedMatches.of(self, id: OrderLineId, receipt: Text?) -> Quantity {
  source = Source { order_line: id, receipt }
  @ledger.usage.of(source) - @released_usage.of(source)
}

// What the line's invoices have in its units today, if those have changed.
pub fn SavedMatches.recount(self, line: OrderLine) -> Recount? {
  history = try history_to_recount(@ledger, line)
  Recount.new(history, line, @shares(line.id, history))
}

pub fn SavedMatches.shares(self, id: OrderLineId, history: UnitHistory) -> List<Quantity> {
  claim are_shares(@ledger, @released, id, history, result)

  List.filled_by(history.receipts.size, at => @of(id, history.receipts.key_at(at)))
}

// How much the held and ready invoices have of one receipt of an order line, or of all of them.
pub spec fn invoiced(ledger: Ledger, released: [Line], id: OrderLineId, receipt: Text?) -> Int {
  source = Source { order_line: id, receipt }
  ledger.usage.of(source).units - used_by_all(released, source)
}

// Whether these are what the invoices have of each of the history's receipts.
pub spec fn are_shares(
  ledger: Ledger,
  released: [Line],
  id: OrderLineId,
  history: UnitHistory,
  shares: [Quantity],
) -> Bool {
  shares.size == history.receipts.size and every at, share in shares {
    share.units == invoiced(ledger, released, id, history.receipts.key_at(at))
  }
}
