import ./amounts { Quantity }
import ./samples { keyed_paper, paper }

// 40 cartons of 5, which are worth 60.00 each.
fn credited(billed: Amount, quantity: QuantityOrZero, amount: Amount) -> Line {
  Line {
    keyed: keyed_paper(40, "CTN", billed),
    matched: Match {
      order_line: paper(),
      base_unit: "PCS",
      quantity: 200,
      value: 2400,
      allocations: [],
    },
    after_credits: Portion { quantity, amount },
  }
}

fn Line.differences(self) -> (Money, Money) { (@totals().price_difference(), @rebate()) }

test "a credited line is converted and valued as it was billed" {
  expect credited(2400, 30, 1900).totals() == Totals { billed: 150, amount: 1900, value: 1800 }
}

test "credit is a rebate once it takes a line below the order's price" {
  expect credited(2500, 40, 2460).differences() == (60, 0)
  expect credited(2500, 40, 2400).differences() == (0, 0)
  expect credited(2500, 40, 2390).differences() == (0, 10)
  expect credited(2400, 30, 1700).differences() == (0, 100)
}

test "credit is a rebate if it takes a cheap line further below the order's price" {
  expect credited(2360, 40, 2300).differences() == (-40, 60)
  expect credited(2360, 10, 560).differences() == (-40, 0)
  expect credited(2360, 10, 590).differences() == (-10, 0)
}

test "a wholly credited line adds nothing, and one with just an amount left is too dear" {
  expect credited(each(0, 2360, 2400, 2500), 0, 0).totals() == Totals {}
  expect credited(2400, 0, 100).differences() == (100, 0)
}

test "what's left is worth the order's price, even if the whole was rounded" {
  // At 0.01 for 6 pieces, 4 are worth 0.00666…, and 3 are worth half a cent.
  line = Line {
    keyed: keyed_paper(4, "PCS", 0.01),
    matched: Match {
      order_line: paper(),
      base_unit: "PCS",
      quantity: 4,
      value: 0.0066666,
      allocations: [],
    },
    after_credits: Portion { quantity: 3, amount: 0.01 },
  }

  expect line.totals().value == 0.005
}
