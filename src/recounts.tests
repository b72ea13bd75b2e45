import ./catalog { Catalog, Exports }
import ./invoice { Allocation, Match }
import ./samples { demo_exports, keyed_paper, paper }

// 200 pieces were billed in `billed`, and matched to PZ-1, which was counted in `counted`. Then the
// order line got these units, and these receipts, such as "PZ-1 40 CTN".
fn lost(billed: Pack, counted: Pack?, units: Str, receipts: [Str]) -> List<Text> {
  var history = UnitHistory { base_unit: "PCS" }
  var rows = "company,order,line,receipt,quantity,unit,date"
  keyed = keyed_paper(amounts.LineQuantity(Quantity.units(200_000 / billed.size)), billed.unit, 0)
  history.add(
    keyed,
    Match {
      order_line: paper(),
      base_unit: "PCS",
      quantity: 200,
      value: 0,
      allocations: [Allocation { receipt: "PZ-1", quantity: 200, pack: counted }],
    },
    0,
  )

  for receipt in receipts {
    rows += "\nVIS,4501,1,{receipt.replace(" ", ",")},2026-12-07"
  }

  base = units.cut(',').0
  orders = demo_exports().orders.replace("100,CTN,60.00,PCS,CTN=5 PAL=200", "1,{base},1,{units}")
  known = Catalog.read(Exports { ..demo_exports(), orders, receipts: rows })
  Recount.new(history, known.order_line(paper()), [200]).lost()
}

const piece = Pack { unit: "PCS", size: 1 }
const carton = Pack { unit: "CTN", size: 5 }

test "a line whose units can't be compared has lost just what's no longer listed" {
  expect lost(piece, carton, "KG,", ["PZ-1 0.001 KG"]) == []
  expect lost(piece, carton, "KG,", ["PZ-2 999999 KG"]) == ["PZ-1"]
}

test "the pack that was billed compares the old and new units, if nothing else does" {
  counted = each(some(piece), none)
  expect lost(carton, counted, "CTN,", ["PZ-1 39 CTN", "PZ-2 1 CTN"]) == []
  expect lost(carton, counted, "CTN,", ["PZ-1 39 CTN", "PZ-2 0.999 CTN"]) == ["PZ-1"]
}

test "a receipt that's written in pieces once its carton has changed is still all there" {
  units = "PCS,CTN={each(4, 10)}"
  expect lost(carton, carton, units, ["PZ-1 200 PCS"]) == []
  expect lost(carton, carton, units, ["PZ-1 199 PCS"]) == ["PZ-1"]
}

test "a receipt whose new count had to be rounded is still all there" {
  dozen = Pack { unit: "DOZ", size: 12 }
  expect lost(piece, dozen, "DOZ,", ["PZ-1 {each("16.666", "16.667")} DOZ"]) == []
  expect lost(piece, dozen, "DOZ,", ["PZ-1 16.665 DOZ"]) == ["PZ-1"]
}

test "loose pieces have to make up for a moved carton at the larger of its two sizes" {
  (size, pieces) = each((2, 200), (10, 400))
  expect lost(carton, carton, "PCS,CTN={size}", ["PZ-2 {pieces} PCS"]) == []
  expect lost(carton, carton, "PCS,CTN={size}", ["PZ-2 {pieces - 1} PCS"]) == ["PZ-1"]
}

test "the largest pack is compared like any other" {
  expect lost(piece, piece, "G,PCS=999999999", ["PZ-1 999999999 G"]) == ["PZ-1"]
}
