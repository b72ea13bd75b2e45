// Saved matches stay in the units of their day. Once an order line's base unit or a pack has
// changed, they have to be recounted before they're compared with its receipts. units.stet says
// when that is.
import ./amounts { Quantity }
import ./orders { OrderLine, Pack, PackSize }
import ./unit_history { UnitHistory }

// What one unit held of the old base unit, and what it holds of today's.
data Rate { was: PackSize, now: PackSize }

fn rate_by(was: Pack, line: OrderLine) -> Rate? {
  Rate { was: was.size, now: (try line.pack(was.unit)).size }
}

// By the old base unit, or else by a pack that the line still has.
fn find_usual_rate(history: UnitHistory, line: OrderLine) -> Rate? {
  rate_by(history.base(), line) else history.packs.filter_map(pack => rate_by(pack, line)).first()
}

// It's rounded up, since an export can't give less than a thousandth of a unit.
fn Rate.in_old_units(self, quantity: Quantity) -> i128 {
  (i128(quantity.units) * @was + @now - 1) / @now
}

// What the invoices have of one receipt, in the old base unit, and what the export lists of it.
data Share { invoiced: Quantity, counted: Pack, listed: Quantity, rate: Rate? }

// What's invoiced, in today's base unit. It's rounded down if the receipt is listed, so that one
// that's there in full doesn't seem to lack the fraction that its row can't show.
fn Share.goods(self) -> Quantity? {
  rate = try @rate
  @invoiced.mul_div(rate.now, rate.was, if @listed > 0 { :floor } else { :ceiling })
}

fn Share.is_lacking(self) -> Bool {
  @listed == 0 or (@goods() is some(goods) and @listed < goods)
}

// What an order line's invoices have of its receipts, in its units today.
pub type Recount { line: read OrderLine, usual_rate: Rate?, shares: Map<Text, Share> }

// `invoiced` has a quantity for each of the history's receipts.
pub fn Recount.new(history: UnitHistory, line: OrderLine, invoiced: [Quantity]) -> Recount {
  usual_rate = find_usual_rate(history, line)
  receipts = Map.of(line.receipts, receipt => (receipt.number, receipt))
  var shares = Map<Text, Share>()
  for at, quantity in invoiced {
    if quantity <= 0 { continue }
    (number, counted) = (history.receipts.key_at(at), history.receipts.value_at(at).pack)
    listed = receipts.get(number)

    // The warehouse's count stands: 40 cartons are 40 cartons, whatever the order now says they
    // hold. That's no guide to a receipt that it has since written in another unit.
    is_rewritten = listed is some(receipt) and receipt.pack.unit != counted.unit
    shares[number] = Share {
      invoiced: quantity,
      counted,
      listed: if listed is some(receipt) { receipt.quantity } else { 0 },
      rate: if is_rewritten { usual_rate } else { rate_by(counted, line) else usual_rate },
    }
  }

  Recount { line, usual_rate, shares }
}

// What the invoices have of a receipt. It's none if the old and new units can't be compared.
pub fn Recount.invoiced(self, number: Text) -> Quantity? {
  if @shares.get(number) is some(share) { share.goods() } else { 0 }
}

pub fn Recount.invoiced_in_all(self) -> Quantity? {
  var total: Quantity = 0
  for _, share in @shares { total = try total.checked_add(try share.goods()) }
  total
}

// The receipts that the line lacks, if it's short.
pub fn Recount.lost(self) -> List<Text> {
  if not @is_short() { return [] }
  @shares.filter_map((number, share) => if share.is_lacking() { number } else { none })
}

// Nothing says whether a pack's old size or its new one was true of the goods that have gone, so
// the line has to have enough by both.
fn Recount.is_short(self) -> Bool {
  goods = @invoiced_in_all() else return true
  @line.total_received() < goods or @is_short_in_old_units()
}

fn Recount.is_short_in_old_units(self) -> Bool {
  usual = @usual_rate else return true
  var invoiced: i128 = 0, rates = Map<Text, Rate>()
  for _, share in @shares {
    invoiced += share.invoiced.units
    if rate_by(share.counted, @line) is some(rate) { rates[share.counted.unit] = rate }
  }

  @line.receipts.sum(each => (rates.get(each.pack.unit) else usual).in_old_units(each.quantity))
    < invoiced
}

// How much the invoices have of a receipt beyond what the export lists, in the old base unit.
pub fn Recount.unlisted(self, number: Text) -> Quantity {
  share = @shares.get(number) else return 0
  if not share.is_lacking() { return 0 }
  rate = share.rate else return share.invoiced
  share.invoiced - Quantity.units(Int(rate.in_old_units(share.listed)))
}
