import ./catalog { Exports }
import ./invoice { Header }
import ./matching { match_invoice }
import ./samples { demo_catalog, demo_exports, header, keyed_paper }

// Paper is on order 4501 at 60.00 a carton with 70 received, and on 4517 at 62.50 with 40.
fn proposed(clues: Clues, order: Str = "", ledger: Ledger = Ledger.new()) -> List<Text> {
  named = Header { ..header("1", 0), order }
  known = demo_catalog()
  draft = Draft { header: named }
  propose(known, ledger, draft, find_balances(known, ledger, draft), [], clues)
    .map(each => each.order_line.label())
}

test "an item is found by its code, or by words of its description" {
  expect proposed(Clues { item: each("a4-80", " 80 PAPER ") }) == ["4501/1", "4517/1"]
  expect proposed(Clues { item: "tape" }) == ["4501/2"]
  expect proposed(Clues { item: each("freight", "flour") }) == []
}

test "with nothing keyed, lines that have receipts come first" {
  expect proposed(Clues { item: "" }) == ["4501/1", "4501/2", "4517/1", "4517/2"]
}

test "the order that the invoice names comes first" {
  expect proposed(Clues { item: "paper", quantity: 10, amount: 600 }, "4517")[0] == "4517/1"
}

test "the price tells two orders apart, in any unit" {
  expect proposed(Clues { item: "paper", quantity: 10, amount: 625 })[0] == "4517/1"
  expect proposed(Clues { item: "paper", quantity: 50, unit: "PCS", amount: 600 })[0] == "4501/1"
}

test "a line that can't be counted in the unit comes last" {
  expect proposed(Clues { item: "", unit: "PAL" }).first_items(2) == ["4501/1", "4517/1"]
}

test "a line whose receipts are taken gives way to one that has enough" {
  var ledger = Ledger.new()
  draft = Draft { header: header("1", 0), lines: [keyed_paper(65, "CTN", 3900)] }
  ledger.record(match_invoice(demo_catalog(), ledger, draft))
  expect proposed(Clues { item: "paper", quantity: 5 }, "", ledger)[0] == "4501/1"
  expect proposed(Clues { item: "paper", quantity: 6 }, "", ledger)[0] == "4517/1"
}

// As it is, this fits 10 cartons of BOLT for 1000.00 exactly.
type Rival {
  item: Text = "BOLT",
  order: Text = "1",
  packs: Text = "CTN=1",
  price: Money = 100,
  arrived: Int = 20,
  is_billed: Bool = false,
}

// Returns the row of the order line that's proposed first.
fn winner(rivals: [Rival]) -> Int {
  var exports = demo_exports(), billed = List<invoice.KeyedLine>()
  for line, it in rivals {
    exports.orders += "VIS,{it.order},{line},PAP,{it.item},,20,PCS,{it.price},PCS,{it.packs},B,W\n"
    exports.receipts += "VIS,{it.order},{line},PZ,2027-01-01,{it.arrived},PCS\n"
    order_line = OrderLineId { company: "VIS", order: it.order, line }
    if it.is_billed {
      billed.push(invoice.KeyedLine { ..keyed_paper(20, "PCS", 0), order_line })
    }
  }

  known = Catalog.read(exports)
  named = Header { ..header("1", 0), order: "1" }
  var saved = Ledger.new()
  saved.record(match_invoice(known, saved, Draft { header: named, lines: billed }))
  clues = Clues { item: "bolt", quantity: 10, unit: "CTN", amount: 1000 }
  draft = Draft { header: named }
  propose(known, saved, draft, find_balances(known, saved, draft), [], clues)[0].order_line.line
}

test "each doubt outweighs the next, and a tie goes to the earlier row" {
  worst_first = [
    Rival { item: "BOLT-2" },
    Rival { order: "2" },
    Rival { packs: "" },
    Rival { is_billed: true },
    Rival { price: 110 },
    Rival { arrived: 9 },
    Rival { price: 101 },
    Rival {},
  ]

  at = each(1..worst_first.size)
  (worse, better) = (worst_first[at - 1], worst_first[at])
  expect winner([worse, better]) == 1 and winner([better, worse]) == 0
  expect winner([better, better]) == 0
}
