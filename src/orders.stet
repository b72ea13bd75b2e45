// An order line, with the units that it can be counted in and the deliveries that arrived for it.
import time
import unicode
import ./amounts { LineQuantity, LineValue, Quantity, UnitPrice, Value }

pub data OrderLineId { company: Text, order: Text, line: Int }

pub fn OrderLineId.label(self) -> Text { "{@order}/{@line}" }

pub type PackSize = Int where 1 <= it < 1_000_000_000

// A unit such as a carton, and how many of the base unit it holds.
pub data Pack { unit: Text, size: PackSize }

// What one delivery brought for an order line, in the line's base unit. The warehouse counted it in
// `pack`.
pub data Receipt { number: Text, date: time.Date, quantity: LineQuantity, pack: Pack }

pub data OrderLine {
  id: OrderLineId,
  supplier: Text,
  item: Text,
  description: Text,
  buyer: Text,
  warehouse: Text,
  // All matching is done in this unit, which is usually pieces.
  base_unit: Text,
  // The base unit is the first of these. Each line has its own, so that a supplier's new carton
  // doesn't change what arrived in the old one.
  packs: List<Pack>,
  ordered: LineQuantity,
  // The price is for one `priced_pack`.
  price: UnitPrice,
  priced_pack: Pack,
  // The oldest is first.
  receipts: List<Receipt> = [],
}

// Returns the form in which the code of a company, a supplier, an order or a unit is compared.
pub fn code(keyed: Str) -> Text { unicode.nfc(unicode.upper(unicode.trim(keyed))) }

// A receipt can be frozen on the order lines that have these in common.
pub data Goods { company: Text, supplier: Text, item: Text }

pub fn OrderLine.goods(self) -> Goods {
  Goods { company: @id.company, supplier: @supplier, item: code(@item) }
}

// The same for claims.
pub spec fn OrderLine.is_for(self, goods: Goods) -> Bool {
  @id.company == goods.company and @supplier == goods.supplier and code(@item) == goods.item
}

pub fn OrderLine.total_received(self) -> Quantity {
  @receipts.sum(receipt => Quantity(receipt.quantity))
}

pub fn OrderLine.received_by(self, number: Text) -> Quantity {
  @receipts.sum(receipt => if receipt.number == number { Quantity(receipt.quantity) } else { 0 })
}

pub fn OrderLine.pack(self, unit: Str) -> Pack? {
  claim (result is not none) == @packs.any(pack => pack.unit == unit)

  @packs.first_where(pack => pack.unit == unit)
}

// Converts a number of these packs to the base unit. Returns none if that's too large.
pub fn Pack.unpack(self, count: LineQuantity) -> LineQuantity? {
  claim (result is not none) == (count.units * @size < 1_000_000_000_000)
  claim if result is some(quantity) { quantity.units == count.units * @size }

  LineQuantity.of(Quantity.units(try count.units.checked_mul(@size)))
}

// What a quantity in the base unit is worth at the order's price. Returns none if that's too large.
pub fn OrderLine.value_of(self, quantity: Quantity) -> LineValue? {
  // It's rounded down, so the parts of a quantity are never worth more than the whole.
  claim if result is some(value) {
    0 <= quantity.units * @price.units - value.units * @priced_pack.size < @priced_pack.size
  }

  claim (result is not none) == (0 <= @worth(quantity.units) < 10_000_000_000 * 10_000_000)
  claim if result is some(value) { value.units == @worth(quantity.units) }

  LineValue.of(Value.units(try quantity.units.mul_div(@price.units, @priced_pack.size, :floor)))
}

// The same for claims, in raw units and with no limit.
pub spec fn OrderLine.worth(self, quantity: Int) -> Int {
  (quantity * @price.units).floor_div(@priced_pack.size)
}
