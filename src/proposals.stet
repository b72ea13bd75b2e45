// Which order lines an invoice line may belong to, with the likeliest first. The clerk has the last
// word, and `matching` judges whatever is chosen.
import unicode
import ./amounts { Amount, LineQuantity, Money, Quantity }
import ./catalog { Catalog }
import ./invoice { Line, Version }
import ./ledger { Ledger }
import ./matching { Draft, measure }
import ./orders { OrderLine, OrderLineId }
import ./pool { Balance, balances_of }
import ./tallies { Source, Usage }
import ./tolerance { price_allowance, to_money }

// As much of a line as has been keyed. An empty unit stands for the order line's own.
pub data Clues {
  item: Text,
  quantity: LineQuantity? = none,
  unit: Text = "",
  amount: Amount? = none,
  // The order line that the clerk has chosen, which may have been reworded since.
  picked: OrderLineId? = none,
}

// `free` is in the order line's base unit today.
pub data Proposal { order_line: OrderLineId, free: Quantity }

// The lower one is likelier. An earlier field outweighs all of the later ones.
data Doubts {
  is_other_item_code: Bool,
  is_other_order: Bool,
  lacks_unit: Bool,
  is_fully_billed: Bool,
  is_price_off: Bool = false,
  lacks_receipts: Bool,
  price_gap: Money = 0,
}

Doubts is Ordered

pub fn Clues.unit_for(self, line: OrderLine) -> Str {
  if @unit.is_empty() { line.priced_pack.unit } else { @unit }
}

// A balance for each line that the draft's company has ordered from its supplier. No key in a line
// changes them.
pub fn find_balances(catalog: Catalog, ledger: Ledger, draft: Draft) -> List<Balance> {
  ids = catalog.lines_between(draft.header.company, draft.header.supplier)
  balances_of(catalog, ledger, draft.replaces, ids)
}

// Lists the picked line, and those whose item code or description has every keyed word. Ties stay
// in the file's order. What the invoice's `earlier` lines have taken isn't free.
pub fn propose(
  catalog: Catalog,
  ledger: Ledger,
  draft: Draft,
  balances: [Balance],
  earlier: [Line],
  clues: Clues,
) -> List<Proposal> {
  header = draft.header
  item = unicode.name_key(clues.item)
  var taken = Usage.new(), found = List<(Doubts, Proposal)>()
  taken.add_all(earlier)
  for at, id in catalog.lines_between(header.company, header.supplier) {
    line = catalog.order_line(id)
    searched = unicode.name_key("{line.item} {line.description}")
    if clues.picked != some(id) and not item.words().all(word => searched.contains(word)) {
      continue
    }

    own = taken.of(Source { order_line: id, receipt: none })
    free = balances[at].free - own
    var doubts = Doubts {
      is_other_item_code: unicode.name_key(line.item) != item,
      is_other_order: id.order != header.order,
      lacks_unit: line.pack(clues.unit_for(line)) is none,
      is_fully_billed: free <= 0 and balances[at].matched + own >= line.ordered,
      lacks_receipts: free <= 0,
    }

    doubts.weigh_numbers(catalog, ledger, draft.replaces, line, free, clues)
    found.push((doubts, Proposal { order_line: id, free }))
  }

  found.sort_by(((doubts, _)) => doubts)
  found.map(((_, proposal)) => proposal)
}

fn Doubts.weigh_numbers(
  edit self,
  catalog: Catalog,
  ledger: Ledger,
  replaced: Version?,
  line: OrderLine,
  free: Quantity,
  clues: Clues,
) {
  count = clues.quantity else return
  (quantity, value) = measure(ledger, replaced, line, count, clues.unit_for(line)) catch _ {
    @lacks_unit = true
    return
  }

  @lacks_receipts = free < quantity
  amount = clues.amount else return
  @price_gap = (amount - to_money(value)).abs()
  @is_price_off = @price_gap > price_allowance(catalog.company_of(line.id), value)
}
