test "an amount can be keyed the Polish way or the English way" {
  expect read_amount(each("1234.50", "1234,5", "1 234,50", " 1\u{a0}234.50 ")) == some(1234.50)
}

test "an amount that could be misread is refused" {
  expect read_amount(each("", ".", "1,234.50", "1.234", "-5", "1e3", "12 zł")) is none
}

test "a round number of thousands isn't taken for a thousandth of itself" {
  expect read_amount(each("12.000", "12,000", "1.250")) is none
}

test "however its thousands are marked, an amount is read right or refused" (tens: u16) {
  (group, decimals) = (each(".", ",", " ", ""), each("", ".00", ",00"))
  whole = Int(tens) * 10
  found = read_amount("{whole.with_commas().replace(",", group)}{decimals}")
  expect found?.units == whole * 100 or (found is none and group is "." | ",")
}

test "amounts and quantities are only read within their limits" {
  expect read_amount("0") == some(0) and read_amount("9999999999.99") is not none
  expect read_amount("10000000000") is none
  expect read_quantity("0,001") == some(0.001) and read_quantity("999999999.999") is not none
  expect read_quantity(each("0", "0.0001", "1000000000")) is none
}

test "what's shown can be keyed again" (amount: Amount, quantity: LineQuantity) {
  expect read_amount(money_text(amount)) == some(amount)
  expect read_quantity(quantity_text(quantity)) == some(quantity)
}

expect money_text(-1234567.5) == "-1 234 567.50"
expect quantity_text(1200) == "1 200" and quantity_text(2.5) == "2.5" and quantity_text(0) == "0"
expect price_text(1850) == "1 850.00" and price_text(0.0725) == "0.0725"
