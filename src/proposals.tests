import ./matching { Draft, match_invoice }
import ./samples { demo_catalog, header, keyed_paper }

// Paper is on order 4501 at 60.00 a carton with 70 received, and on 4517 at 62.50 with 40.
fn proposed(clues: Clues, order: Str = "", ledger: Ledger = Ledger.new()) -> List<Text> {
  named = Header { ..header("1", 0), order }
  propose(demo_catalog(), ledger, Pool.new(ledger, none), named, clues)
    .map(each => each.order_line.label())
}

test "an item is found by its code, or by words of its description" {
  expect proposed(Clues { item: each("a4-80", " 80 PAPER ") }) == ["4501/1", "4517/1"]
  expect proposed(Clues { item: "tape" }) == ["4501/2"]
  expect proposed(Clues { item: each("freight", "flour") }) == []
}

test "with nothing keyed, lines that have receipts come first" {
  expect proposed(Clues { item: "" }) == ["4501/1", "4501/2", "4517/1", "4517/2"]
}

test "the order that the invoice names comes first" {
  expect proposed(Clues { item: "paper", quantity: 10, amount: 600 }, "4517")[0] == "4517/1"
}

test "the price tells two orders apart, in any unit" {
  expect proposed(Clues { item: "paper", quantity: 10, amount: 625 })[0] == "4517/1"
  expect proposed(Clues { item: "paper", quantity: 50, unit: "PCS", amount: 600 })[0] == "4501/1"
}

test "a line that can't be counted in the unit comes last" {
  expect proposed(Clues { item: "", unit: "PAL" }).first_items(2) == ["4501/1", "4517/1"]
}

test "a line whose receipts are taken gives way to one that has enough" {
  var ledger = Ledger.new()
  draft = Draft { header: header("1", 0), lines: [keyed_paper(65, "CTN", 3900)] }
  ledger.record(match_invoice(demo_catalog(), ledger, draft))
  expect proposed(Clues { item: "paper", quantity: 5 }, "", ledger)[0] == "4501/1"
  expect proposed(Clues { item: "paper", quantity: 6 }, "", ledger)[0] == "4517/1"
}
