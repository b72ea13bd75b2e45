// Counting an order line's goods in other units changes nothing for the lines beside it. Each test
// invoices 4501/1, moves some of its deliveries to 4517/1, and then exports that in two ways.
import random { Rng }
import ./amounts { LineQuantity, Price, Quantity }
import ./catalog { Catalog, Exports }
import ./invoice { CreditLine, Invoice, KeyedLine, Portion }
import ./ledger { Ledger }
import ./matching { Draft, match_invoice }
import ./orders { OrderLineId }
import ./proposals { Clues, find_balances, propose }
import ./returns { with_returns }
import ./samples { demo_exports, header, keyed_paper, paper }

table Unit | code: Str | sheets: Int {
  sheet    | "SHEET"   | 1
  piece    | "PCS"     | 500
  carton   | "CTN"     | 2500
  pallet   | "PAL"     | 100_000
}

fn Unit.count(self, pieces: Int) -> Quantity { Quantity.units(pieces * 500_000 / @sheets) }

// How many pieces the export lists on 4501/1, in `unit`, and how many on 4517/1.
type Delivery { here: Int, there: Int, unit: Unit }

// The first of 4501/1's units is its base unit. `carton` overrides what the order says that holds.
type Export { units: List<Unit>, deliveries: List<Delivery>, carton: Int? = none }

fn Export.size(self, unit: Unit) -> Int {
  if unit == :carton and @carton is some(size) { size } else { unit.sheets / @units[0].sheets }
}

fn Export.catalog(self) -> Catalog {
  base = @units[0]
  packs = @units[1..].map(unit => "{unit.code}={@size(unit)}").join(" ")
  row = "{base.count(4000)},{base.code},{Price.units(240 * base.sheets)},{base.code},{packs}"
  var receipts = "company,order,line,receipt,date,quantity,unit"
  for at, it in @deliveries {
    if it.here > 0 {
      receipts += "\nVIS,4501,1,PZ-{at},2026-12-07,{it.unit.count(it.here)},{it.unit.code}"
    }

    if it.there > 0 { receipts += "\nVIS,4517,1,PZ-{at},2026-12-07,{it.there},PCS" }
  }

  rows = demo_exports().orders.replace("100,CTN,60.00,PCS,CTN=5 PAL=200", row)
  Catalog.read(Exports { ..demo_exports(), orders: rows, receipts })
}

fn one_of(edit rng: Rng, units: [Unit]) -> Unit { units[rng.below(units.size)] }

// The invoices for 4501/1, and the export once deliveries have moved, still in the same units.
fn draw_history(edit rng: Rng, counted_in: [Unit]) -> (Ledger, Export) {
  var export = Export { units: [:piece, :carton, :pallet], deliveries: [] }, saved = Ledger.new()
  for _ in 0..1 + rng.below(4) {
    unit = one_of(edit rng, counted_in)
    export.deliveries.push(Delivery { here: 1 + rng.below(12), there: rng.below(3), unit })
  }

  for number in 0..1 + rng.below(4) {
    unit = one_of(edit rng, export.units)
    line = keyed_paper(LineQuantity(unit.count(1 + rng.below(12))), unit.code, 0)
    draft = Draft { header: header("{number}", 0), lines: [line] }
    saved.record(match_invoice(export.catalog(), saved, draft))
  }

  for edit it in export.deliveries {
    moved = [0, it.here, rng.below(it.here)][rng.below(3)]
    (it.here, it.there) = (it.here - moved, it.there + moved)
  }

  (saved, export)
}

// An invoice for more than 4517/1 has, which takes all that isn't frozen and names all that is.
fn bill_beside(export: Export, saved: Ledger) -> Invoice {
  order_line = OrderLineId { ..paper(), order: "4517" }
  line = KeyedLine { ..keyed_paper(100, "PCS", 1250), order_line }
  match_invoice(export.catalog(), saved, Draft { header: header("B", 1250), lines: [line] })
}

// What the proposal shows as free on 4501/1.
fn free(export: Export, saved: Ledger) -> Quantity {
  known = export.catalog()
  draft = Draft { header: header("C", 0) }
  found =
    propose(known, saved, draft, find_balances(known, saved, draft), [], Clues { item: "paper" })
  found.first_where(each => each.order_line == paper())?.free else panic("it's proposed")
}

// What a credit for half of the first invoice would give back.
fn given_back(export: Export, saved: Ledger) -> List<CreditLine> {
  lines = saved.invoices[0].lines
  half = Portion {
    quantity: amounts.QuantityOrZero(Quantity.units(lines[0].keyed.quantity.units / 2)),
  }

  credit = CreditLine { line: 1, item: "", unit: "", credited: half }
  with_returns(export.catalog(), saved, lines, [credit])
}

// Whether the invoices that have receipts show how many pieces this unit holds.
fn shows(saved: Ledger, unit: Unit) -> Bool {
  unit == :piece or saved.invoices.flat_map(each => each.lines).any(line => {
    parts = line.matched?.allocations else return false
    parts.any(part => line.keyed.unit == unit.code or part.pack?.unit == unit.code)
  })
}

test "what's frozen, free and given back goes by the goods, whatever they're counted in" (
  seed: u64,
) {
  var rng = random.new(seed)
  (saved, before) = draw_history(edit rng, [:piece, :carton, :pallet])
  base = one_of(edit rng, Unit.all)
  var after = copy before
  after.units = [base] + Unit.all.filter(unit => unit.sheets > base.sheets and rng.below(2) == 0)
  for edit it in after.deliveries { it.unit = one_of(edit rng, after.units) }

  if after.units.any(unit => shows(saved, unit)) {
    expect bill_beside(after, saved) == bill_beside(before, saved)
    expect free(after, saved).units * base.sheets == free(before, saved).units * 500
    expect given_back(after, saved) == given_back(before, saved)
    return
  }

  // The units can't be compared, so just what was invoiced and is no longer listed is frozen.
  matches = saved.invoices.filter_map(each => each.lines[0].matched)
  invoiced = matches.flat_map(matched => matched.allocations).map(part => part.receipt)
  taken = bill_beside(after, saved).lines[0].matched?.allocations else panic("it's matched")
  for at, it in after.deliveries {
    is_frozen = it.here == 0 and invoiced.has("PZ-{at}")
    expect taken.any(part => part.receipt == "PZ-{at}") == (it.there > 0 and not is_frozen)
  }

  expect free(after, saved) == 0
}

test "goods that all came in cartons go by the cartons, whatever the order says they hold" (
  seed: u64,
) {
  var rng = random.new(seed)
  (saved, before) = draw_history(edit rng, [:carton])
  after = Export { ..before, carton: 1 + rng.below(12) }
  expect bill_beside(after, saved) == bill_beside(before, saved)
  expect free(after, saved).units * 5 == free(before, saved).units * after.size(:carton)
  expect given_back(after, saved) == given_back(before, saved)
}

test "if only some came in cartons, what's frozen at the old size stays frozen at any other" (
  seed: u64,
) {
  var rng = random.new(seed)
  (saved, before) = draw_history(edit rng, [:piece, :carton, :pallet])
  if not saved.invoices.any(each => {
    each.lines[0].matched?.allocations.any(part => part.pack?.unit == "CTN") == true
  }) {
    return
  }

  after = Export { ..before, carton: 1 + rng.below(12) }
  was_free = bill_beside(before, saved).lines[0].matched?.allocations else panic("it's matched")
  is_free = bill_beside(after, saved).lines[0].matched?.allocations else panic("it's matched")
  expect is_free.all(part => was_free.has(part))
}
