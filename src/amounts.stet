// The kinds of number on an order or an invoice, and how clerks key and read them.

pub type Money = Decimal(2)

// A number of cartons, pieces, kilograms or any other unit.
pub type Quantity = Decimal(3)

// The price of one unit, which may be a fraction of a cent.
pub type Price = Decimal(4)

// What a quantity is worth at an order's price. It isn't rounded to cents, or a supplier could gain
// half a cent on every line by splitting an invoice.
pub type Value = Decimal(7)

// These limit what comes in. They leave room to add up any number of lines that could be keyed.
pub type Amount = Money where 0 <= it < 10_000_000_000
pub type LineQuantity = Quantity where 0 < it < 1_000_000_000
pub type QuantityOrZero = Quantity where 0 <= it < 1_000_000_000
pub type UnitPrice = Price where 0 <= it < 10_000_000_000
pub type LineValue = Value where 0 <= it < 10_000_000_000

pub type Hundredths = Decimal(2)
pub type Percent = Hundredths where 0 <= it <= 100

pub const amount_rule = "Key an amount such as 1234.50 or 1 234,50, from 0 to 9 999 999 999.99."
pub const quantity_rule = "Key a quantity above 0 and below a billion, with up to three decimals."

pub const credit_quantity_rule =
  "Key a quantity of 0 or more and below a billion, with up to three decimals."

pub fn read_amount(keyed: Str) -> Amount? { Amount.of(try read_decimal<Money>(keyed, 2)) }

pub fn read_quantity(keyed: Str) -> LineQuantity? {
  LineQuantity.of(try read_decimal<Quantity>(keyed, 3))
}

pub fn read_quantity_or_zero(keyed: Str) -> QuantityOrZero? {
  QuantityOrZero.of(try read_decimal<Quantity>(keyed, 3))
}

// Takes 1 234,50 as well as 1234.50. A comma is always a decimal mark, as it is in Poland.
fn read_decimal<D: Decimal>(keyed: Str, max_decimals: Size) -> D? {
  plain = keyed.replace(" ", "").replace("\u{a0}", "").replace(",", ".")
  if not plain.bytes.all(byte => byte.is_digit() or byte == '.') { return none }

  // `D.read` drops extra zeros, but an amount of 12.000 probably means twelve thousand.
  if plain.cut('.') is (_, some(decimals)) and decimals.size > max_decimals { return none }
  D.read(plain)
}

pub fn money_text(money: Money) -> Text { with_spaces(money.text()) }

// It has two decimals, or four if it needs them.
pub fn price_text(price: Price) -> Text { with_spaces(price.text().trim_suffix("00")) }

pub fn quantity_text(quantity: Quantity) -> Text {
  with_spaces(quantity.text().without_trailing_zeros())
}

// Thousands are set apart by spaces, since a comma would be read as a decimal mark.
fn with_spaces(number: Str) -> Text { number.with_commas().replace(",", " ") }
