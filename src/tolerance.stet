// The running total of an order line, and whether a company's tolerances allow it.
import ./amounts { Money, Quantity, Value }
import ./catalog { Company }

// The sum of some invoice lines that belong to one order line. Quantities are in its base unit.
pub data Totals {
  billed: Quantity = 0,
  // How much of that is matched to receipts.
  matched: Quantity = 0,
  // What the supplier asks for.
  amount: Money = 0,
  // What the billed quantity is worth at the order's price.
  value: Value = 0,
}

pub fn Totals.plus(self, other: Totals) -> Totals {
  Totals {
    billed: @billed + other.billed,
    matched: @matched + other.matched,
    amount: @amount + other.amount,
    value: @value + other.value,
  }
}

pub fn Totals.minus(self, other: Totals) -> Totals {
  Totals {
    billed: @billed - other.billed,
    matched: @matched - other.matched,
    amount: @amount - other.amount,
    value: @value - other.value,
  }
}

const value_units_per_cent = 100_000

// Rounds to the nearest cent, and a half cent up, as a supplier does.
pub fn to_money(value: Value) -> Money {
  claim -50_000 < result.units * 100_000 - value.units <= 50_000

  Money.units((value.units + value_units_per_cent / 2).floor_div(value_units_per_cent))
}

// The same for claims, in raw units.
pub spec fn in_cents(value: Int) -> Int { (value + 50_000).floor_div(100_000) }

// The part of the amount that's due to the price alone, whatever arrived.
pub fn Totals.price_difference(self) -> Money { @amount - to_money(@value) }

// The quantity that's billed but has no receipt, whatever its price.
pub fn Totals.quantity_difference(self) -> Quantity { @billed - @matched }

pub type Breach = price | not_received | not_ordered

pub fn price_allowance(company: Company, value: Value) -> Money {
  min(company.price_limit, Money.units(share(to_money(value).units, company.price_percent.units)))
}

pub fn quantity_allowance(company: Company, quantity: Quantity) -> Quantity {
  Quantity.units(share(quantity.units, company.quantity_percent.units))
}

// It's rounded down, so that nothing beyond the percentage is allowed.
fn share(whole: Int, hundredths_of_percent: Int) -> Int {
  Int((i128(whole) * hundredths_of_percent).floor_div(10_000))
}

// Returns the tolerances that an order line's running total is outside.
pub fn breaches(totals: Totals, company: Company, ordered: Quantity) -> List<Breach> {
  claim result.has(:price)
    == not is_price_tolerated(company, totals.amount.units, totals.value.units)
  claim result.has(:not_received)
    == not is_excess_tolerated(company, totals.billed.units, totals.matched.units)
  claim result.has(:not_ordered)
    == not is_excess_tolerated(company, totals.billed.units, ordered.units)

  // Whatever the percentages are, nothing passes before the first delivery, and the company never
  // pays more above the order's price than its limit and half a cent.
  claim if result.is_empty() and totals.matched == 0 { totals.billed <= 0 }
  claim if result.is_empty() {
    (totals.amount.units - company.price_limit.units) * 100_000 <= totals.value.units + 50_000
  }

  var found = List<Breach>()
  if totals.price_difference().abs() > price_allowance(company, totals.value) { found.push(:price) }
  if totals.quantity_difference() > quantity_allowance(company, totals.matched) {
    found.push(:not_received)
  }

  if totals.billed - ordered > quantity_allowance(company, ordered) { found.push(:not_ordered) }
  found
}

// Whether a change takes the price difference beyond the tolerance, or further beyond.
pub fn is_price_worse(before: Totals, after: Totals, company: Company) -> Bool {
  claim result
    == (price_overrun(company, after.amount.units, after.value.units)
      > price_overrun(company, before.amount.units, before.value.units))

  beyond_price(after, company) > beyond_price(before, company)
}

// Returns the tolerances that a change takes a running total beyond, or further beyond.
pub fn worsened(
  before: Totals,
  after: Totals,
  company: Company,
  ordered: Quantity,
) -> List<Breach> {
  claim result.is_empty()
    == (price_overrun(company, after.amount.units, after.value.units)
        <= price_overrun(company, before.amount.units, before.value.units)
      and overrun(company, after.billed.units, after.matched.units)
        <= overrun(company, before.billed.units, before.matched.units)
      and overrun(company, after.billed.units, ordered.units)
        <= overrun(company, before.billed.units, ordered.units))

  var found = List<Breach>()
  if is_price_worse(before, after, company) { found.push(:price) }
  if beyond(after.billed, after.matched, company) > beyond(before.billed, before.matched, company) {
    found.push(:not_received)
  }

  if beyond(after.billed, ordered, company) > beyond(before.billed, ordered, company) {
    found.push(:not_ordered)
  }

  found
}

fn beyond_price(totals: Totals, company: Company) -> Money {
  max(totals.price_difference().abs() - price_allowance(company, totals.value), 0)
}

fn beyond(billed: Quantity, basis: Quantity, company: Company) -> Quantity {
  max(billed - basis - quantity_allowance(company, basis), 0)
}

// The difference, up or down, is within both the company's limit and its percentage. These two take
// the numbers' raw units, so that claims can pass them sums of any size.
pub spec fn is_price_tolerated(company: Company, amount: Int, value: Int) -> Bool {
  expected = in_cents(value)
  difference = max(amount - expected, expected - amount)
  difference <= company.price_limit.units
    and difference * 10_000 <= expected * company.price_percent.units
}

pub spec fn is_excess_tolerated(company: Company, billed: Int, basis: Int) -> Bool {
  (billed - basis) * 10_000 <= basis * company.quantity_percent.units
}

// How far a difference is beyond the tolerance.
pub spec fn price_overrun(company: Company, amount: Int, value: Int) -> Int {
  claim result >= 0 and (result == 0) == is_price_tolerated(company, amount, value)

  expected = in_cents(value)
  allowed =
    min(company.price_limit.units, (expected * company.price_percent.units).floor_div(10_000))
  max(max(amount - expected, expected - amount) - allowed, 0)
}

pub spec fn overrun(company: Company, billed: Int, basis: Int) -> Int {
  claim result >= 0 and (result == 0) == is_excess_tolerated(company, billed, basis)

  max(billed - basis - (basis * company.quantity_percent.units).floor_div(10_000), 0)
}
