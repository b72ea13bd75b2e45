fn company() -> Company {
  Company {
    code: "VIS",
    name: "Vistula",
    currency: "PLN",
    price_percent: 2,
    price_limit: 50,
    quantity_percent: 5,
  }
}

fn by_price(amount: Money, value: Value) -> List<Breach> {
  breaches(Totals { billed: 1, matched: 1, amount, value }, company(), 1)
}

fn by_quantity(billed: Quantity, matched: Quantity, ordered: Quantity) -> List<Breach> {
  breaches(Totals { billed, matched }, company(), ordered)
}

test "a small order is limited by the percentage, up or down" {
  expect by_price(each(98, 100, 102), 100) == []
  expect by_price(each(97.99, 102.01), 100) == [:price]
}

test "a large order is limited by the amount" {
  expect by_price(each(9950, 10050), 10000) == []
  expect by_price(each(9949.99, 10050.01), 10000) == [:price]
}

test "a supplier's rounding to the cent isn't a difference" {
  expect by_price(0.07, 0.0725) == [] and by_price(0.15, 0.145) == []
}

test "the quantity is compared with what arrived, and with what was ordered" {
  expect by_quantity(105, 100, 200) == [] and by_quantity(105.001, 100, 200) == [:not_received]
  expect by_quantity(105, 105, 100) == [] and by_quantity(106, 106, 100) == [:not_ordered]
  expect by_quantity(1, 0, 1000) == [:not_received]
  expect by_quantity(200, 100, 100) == [:not_received, :not_ordered]
}

test "a short delivery at the right price has no price difference" {
  totals = Totals { billed: 10, matched: 6, amount: 120, value: 120 }
  expect totals.price_difference() == 0 and totals.quantity_difference() == 4
}
