// Compares two clerks' books with a plain model of the spec, which goes through every invoice each
// time. It counts in whole numbers: grams for quantities, and grosze for amounts and prices.
import io
import random { Rng }
import ./amounts { Amount, LineQuantity, Money, Quantity }
import ./books { Books }
import ./invoice { Header, Invoice, KeyedLine, Recipient, Status, Version }
import ./matching { Draft }
import ./orders { OrderLineId }
import ./samples { demo_disk, header }

with Fs, Disk, FileInfo, FileControl = demo_disk()

type Limits { price_percent: Int, price_limit: Int, quantity_percent: Int }
type Delivery { number: Text, day: Int, grams: Int }

// The price is for a bag, of `bag` kilograms.
type Order {
  id: OrderLineId,
  supplier: Text,
  item: Text,
  grams: Int = 24_000,
  bag: Int = 3,
  price: Int = 1000,
  deliveries: List<Delivery> = [],
}

// `count` is in thousandths of the unit.
type Billing { order: Size, count: Int, unit: Text, grosze: Int }

// The value is in hundred-thousandths of a grosz.
type ModelLine { order: Size, grams: Int, grosze: Int, value: Int, taken: List<(Text, Int)> }

type ModelInvoice {
  company: Text,
  supplier: Text,
  number: Int,
  billings: List<Billing>,
  status: Status = :held,
  lines: List<ModelLine?> = [],
  told: List<(Recipient, Text)> = [],
  // Each frozen receipt that a warehouse is told of, and the order line that lost it.
  frozen: List<(Text, Text)> = [],
}

type Model { limits: Map<Text, Limits>, orders: List<Order>, invoices: List<ModelInvoice> = [] }

// Both companies have an order 1 with a line 1. Three lines are for the same goods, and each of the
// others differs from those in one way.
fn Model.new() -> Model {
  rows = [
    ("VIS", "1", 1, "PAP", "I"),
    ("VIS", "1", 2, "PAP", "I"),
    ("TAT", "1", 1, "PAP", "I"),
    ("VIS", "2", 1, "SRU", "I"),
    ("VIS", "3", 1, "PAP", "i"),
    ("VIS", "3", 2, "PAP", "J"),
  ]
  Model {
    limits: Map.of_pairs([
      ("VIS", Limits { price_percent: 2, price_limit: 50, quantity_percent: 10 }),
      ("TAT", Limits { price_percent: 1, price_limit: 25, quantity_percent: 0 }),
    ]),
    orders: rows.map(((company, order, line, supplier, item)) => Order {
      id: OrderLineId { company, order, line },
      supplier,
      item,
    }),
  }
}

fn Model.lines_of(self, status: Status) -> List<ModelLine> {
  @invoices
    .filter(each => each.status == status)
    .flat_map(each => each.lines.filter_map(line => line))
}

fn grams_of(lines: [ModelLine], at: Size, number: Str) -> Int {
  lines
    .filter(line => line.order == at)
    .sum(line => line.taken.filter(part => part.0 == number).sum(part => part.1))
}

fn Order.goods(self) -> (Text, Text, Text) { (@id.company, @supplier, @item.upper_ascii()) }

// The other order lines for the same goods that are short, and have lost this receipt.
fn Model.losers(self, at: Size, number: Str) -> List<Text> {
  saved = @lines_of(:ready) + @lines_of(:held)
  var found = List<Text>()
  for other, order in @orders {
    if other == at or order.goods() != @orders[at].goods() { continue }
    matched = grams_taken(saved.filter(line => line.order == other))
    is_short = order.deliveries.sum(each => each.grams) < matched
    listed = order.deliveries.filter(each => each.number == number).sum(each => each.grams)
    if is_short and grams_of(saved, other, number) > listed { found.push(order.id.label()) }
  }

  found
}

// An order line's deliveries, without what's left of the frozen ones.
fn Model.deliveries(self, at: Size) -> List<Delivery> {
  saved = @lines_of(:ready) + @lines_of(:held)
  @orders[at].deliveries.map(each => if @losers(at, each.number).is_empty() {
    each
  } else {
    Delivery { ..each, grams: min(each.grams, grams_of(saved, at, each.number)) }
  })
}

// `others` are all the lines that have receipts already.
fn Model.match_line(self, bill: ModelInvoice, billing: Billing, others: [ModelLine]) -> ModelLine? {
  order = @orders[billing.order]
  if order.id.company != bill.company or order.supplier != bill.supplier or billing.unit == "BOX" {
    return none
  }

  grams = billing.grams(order)
  gone = others.filter(line => line.order == billing.order).flat_map(line => line.taken)
  deliveries = @deliveries(billing.order)
  left = deliveries.sorted_by(each => each.day).map(each => {
    (each.number, each.grams - gone.filter(part => part.0 == each.number).sum(part => part.1))
  })

  var wanted = min(grams, deliveries.sum(each => each.grams) - gone.sum(part => part.1))
  var taken = List<(Text, Int)>()
  for (number, free) in left.filter(part => part.1 == grams)
      + left.filter(part => part.1 != grams) {
    share = min(wanted, free)
    if share <= 0 { continue }
    taken.push((number, share))
    wanted -= share
  }

  ModelLine {
    order: billing.order,
    grams,
    grosze: billing.grosze,
    value: order.value(grams),
    taken,
  }
}

fn Billing.grams(self, order: Order) -> Int {
  if @unit == "BAG" { @count * order.bag } else { @count }
}

fn Order.value(self, grams: Int) -> Int { grams * @price * 100 / @bag }

fn to_grosze(value: Int) -> Int { (value + 50_000) / 100_000 }

fn grams_taken(lines: [ModelLine]) -> Int { lines.sum(line => line.taken.sum(part => part.1)) }

// Who has to hear about this running total.
fn Model.complaints(
  self,
  at: Size,
  running: [ModelLine],
  held: [ModelLine],
) -> List<(Recipient, Text)> {
  limits = @limits.get(@orders[at].id.company) else panic("each company has limits")
  grams = running.sum(line => line.grams)
  worth = to_grosze(running.sum(line => line.value))
  difference = (running.sum(line => line.grosze) - worth).abs()

  // If there isn't enough for both, the running total keeps what it took before held invoices do.
  arrived = @deliveries(at).sum(each => each.grams)
  received = max(arrived - grams_taken(held), min(arrived, grams_taken(running)))
  var told = List<(Recipient, Text)>()
  if difference > limits.price_limit or difference * 100 > worth * limits.price_percent {
    told.push((:buyer, "B"))
  }

  if grams * 100 > received * (100 + limits.quantity_percent) { told.push((:warehouse, "W{at}")) }
  if grams * 100 > @orders[at].grams * (100 + limits.quantity_percent) { told.push((:buyer, "B")) }
  told
}

fn Model.judge(self, bill: ModelInvoice) -> ModelInvoice {
  (ready, held) = (@lines_of(:ready), @lines_of(:held))
  var lines = List<ModelLine?>(), own = List<ModelLine>(), told = List<(Recipient, Text)>()
  for billing in bill.billings {
    line = @match_line(bill, billing, ready + held + own)
    if line is some(matched) { own.push(matched) } else { told.push((:buyer, "B")) }
    lines.push(line)
  }

  var frozen = List<(Text, Text)>()
  for at in Set.of(own.map(line => line.order)) {
    running = (ready + own).filter(line => line.order == at)
    told.append(@complaints(at, running, held.filter(line => line.order == at)))
    if not told.has((:warehouse, "W{at}")) { continue }
    for each in @orders[at].deliveries {
      frozen.append(@losers(at, each.number).map(loser => (each.number, loser)))
    }
  }

  ModelInvoice { ..bill, status: if told.is_empty() { :ready } else { :held }, lines, told, frozen }
}

fn Model.export(self) {
  var companies = "company,name,currency,price_percent,price_limit,quantity_percent"
  for company, limits in @limits {
    companies += "\n{company},N,PLN,{limits.price_percent},{Money.units(limits.price_limit)},{limits.quantity_percent}"
  }

  var order_rows = "company,order,line,supplier,item,description,quantity,unit,price,base_unit,packs,buyer,warehouse"
  var receipts = "company,order,line,receipt,date,quantity,unit"
  for at, order in @orders {
    id = "{order.id.company},{order.id.order},{order.id.line}"
    bags = Quantity.units(order.grams / order.bag)
    order_rows += "\n{id},{order.supplier},{order.item},,{bags},BAG,{Money.units(order.price)},KG,BAG={order.bag},B,W{at}"
    for each in order.deliveries {
      receipts += "\n{id},{each.number},2027-01-0{each.day},{Quantity.units(each.grams)},KG"
    }
  }

  io.save("demo/companies.csv", companies)
  io.save("demo/orders.csv", order_rows)
  io.save("demo/receipts.csv", receipts)
}

// A choice that's listed twice is drawn twice as often.
fn draw(edit rng: Rng, choices: [Int]) -> Int { choices[rng.below(choices.size)] }

fn draw_grams(edit rng: Rng) -> Int {
  draw(edit rng, [1, 500, 1000, 1500, 3000, 3000, 4125, 9000, 20_000])
}

// Makes a change of the kind that a warehouse, a buyer or a company does.
fn Model.change_exports(edit self, edit rng: Rng, fresh_number: Str) {
  edit order = @orders[rng.below(@orders.size)]
  at = rng.below(max(order.deliveries.size, 1))
  has_deliveries = not order.deliveries.is_empty()
  match rng.below(14) {
    0 if has_deliveries => order.deliveries[at].grams = order.deliveries[at].grams.ceil_div(4)
    1 if has_deliveries => order.deliveries[at].number = fresh_number
    2 if has_deliveries => _ = order.deliveries.remove(at)
    3 => order.price = draw(edit rng, [0, 1, 990, 1000, 1201])
    4 => order.grams = draw(edit rng, [3000, 6000, 60_000])
    5 => order.bag = draw(edit rng, [1, 3, 4])
    6 => @limits[order.id.company] = Limits {
      price_percent: draw(edit rng, [0, 2, 100]),
      price_limit: draw(edit rng, [0, 50, 9000]),
      quantity_percent: draw(edit rng, [0, 50, 100]),
    }
    else => order.deliveries.push(Delivery {
      number: fresh_number,
      day: 1 + rng.below(3),
      grams: draw_grams(edit rng),
    })
  }
}

// Moves all or half of a delivery to an order line, which may have some of it already. It's the
// one that's most invoiced, since a small one seldom leaves its line short.
fn Model.move_delivery(edit self, edit rng: Rng, to: Size) {
  from = rng.below(@orders.size)
  saved = @lines_of(:ready) + @lines_of(:held)
  at = @orders[from].deliveries.find_max_by(each => grams_of(saved, from, each.number)) else return
  whole = @orders[from].deliveries.remove(at)
  stays = draw(edit rng, [0, 0, whole.grams / 2])
  if stays > 0 {
    @orders[from].deliveries.push(Delivery { ..whole, grams: stays })
  }

  if edit @orders[to].deliveries.first_where(each => each.number == whole.number) is some(listed) {
    listed.grams += whole.grams - stays
  } else {
    @orders[to].deliveries.push(Delivery { ..whole, grams: whole.grams - stays })
  }
}

// Most lines are for one order line, at about its price.
fn Model.draw_bill(self, edit rng: Rng, usual: Size) -> ModelInvoice {
  var billings = List<Billing>()
  for _ in 0..draw(edit rng, [1, 1, 2, 3]) {
    var billing = Billing {
      order: if rng.below(6) == 0 { rng.below(@orders.size) } else { usual },
      count: draw(edit rng, [1, 500, 1000, 1000, 1375, 3000]),
      unit: match rng.below(20) {
        0 => "BOX"
        1..=8 => "BAG"
        else => "KG"
      },
      grosze: 0,
    }

    order = @orders[billing.order]
    markup = draw(edit rng, [0, 0, 0, 0, 0, 1, 10, 25, 25, -25, 51])
    billing.grosze = max(to_grosze(order.value(billing.grams(order))) + markup, 0)
    billings.push(billing)
  }

  ModelInvoice {
    company: @orders[usual].id.company,
    supplier: @orders[usual].supplier,
    number: rng.below(60),
    billings,
  }
}

fn Model.keyed(self, edit rng: Rng, bill: ModelInvoice, replaces: Version?) -> Draft {
  prefix = ["FV/", "fv ", " F.V-", "ＦＶ\u{a0}"][rng.below(4)]
  total = Amount(Money.units(bill.billings.sum(billing => billing.grosze)))
  Draft {
    header: Header {
      ..header("{prefix}{bill.number}", total),
      company: bill.company,
      supplier: bill.supplier,
    },
    lines: bill.billings.map(billing => KeyedLine {
      item: "I",
      quantity: LineQuantity(Quantity.units(billing.count)),
      unit: billing.unit,
      amount: Amount(Money.units(billing.grosze)),
      order_line: @orders[billing.order].id,
    }),
    replaces,
  }
}

// Saves the bill in both, at this position. That's one past the last for a new invoice.
fn save(edit model: Model, edit clerk: Books, edit rng: Rng, bill: ModelInvoice, at: Size) {
  draft = model.keyed(edit rng, bill, clerk.ledger.invoices.get(at)?.version)
  if model.invoices.get(at) is some(replaced) and replaced.status != :held {
    expect clerk.prepare(draft) fails :refused(:out_of_date)
    return
  }

  var without = copy model
  if at < without.invoices.size { without.invoices.remove(at) }
  if without.invoices.any(
    each => each.status != :canceled
      and each.supplier == bill.supplier
      and each.number == bill.number
  ) {
    expect clerk.prepare(draft) fails :refused(:repeated(_, _))
    return
  }

  expect clerk.save(draft, clerk.prepare(draft)) == at + 1
  without.invoices.insert(at, without.judge(bill))
  model = without
}

fn cancel(edit model: Model, edit clerk: Books, at: Size) {
  version = clerk.ledger.invoices[at].version
  if model.invoices[at].status == :held {
    clerk.cancel(version)
    model.invoices[at].status = :canceled
  } else {
    expect clerk.cancel(version) fails :refused(:out_of_date)
  }
}

fn expect_alike(real: Invoice, model: ModelInvoice) {
  expect real.status == model.status
  expect real.notes.map(note => (note.to, note.name)) == model.told
  told = real.notes.filter(note => note.to == :warehouse).map(note => note.text).join(" ")
  expect told.count("frozen") == model.frozen.size
  for (number, loser) in model.frozen {
    expect told.contains(" {number} is frozen, since order {loser} ")
  }

  expect real.lines.size == model.lines.size
  for at, line in real.lines {
    expect line.matched.map(
      it => (
        it.quantity.units,
        it.value.units,
        it.allocations.map(part => (part.receipt, part.quantity.units)),
      )
    ) == model.lines[at].map(it => (it.grams, it.value, it.taken))
  }
}

// The steps come from a seed, since a generated list seldom gets as far as using up a tolerance.
test "any invoices, corrections and new exports agree with the model" (seed: u64) {
  var rng = random.new(seed), model = Model.new()
  for number in 0..18 { model.change_exports(edit rng, "EARLY-{number}") }
  model.export()

  var clerks = [Books.open("demo"), Books.open("demo")]
  for step in 0..110 {
    edit clerk = clerks[rng.below(2)]
    clerk.refresh()
    count = model.invoices.size
    at = rng.below(max(count, 1))
    usual = rng.below(model.orders.size)
    match rng.below(15) {
      0..=3 => {
        model.change_exports(edit rng, "PZ-{step}")
        model.export()
      }
      4 if count > 0 => save(edit model, edit clerk, edit rng, model.invoices[at], at)
      5 if count > 0 => save(edit model, edit clerk, edit rng, model.draw_bill(edit rng, usual), at)
      6 if count > 0 => cancel(edit model, edit clerk, at)
      7..=9 => {
        model.move_delivery(edit rng, usual)
        model.export()
        clerk.refresh()
        save(edit model, edit clerk, edit rng, model.draw_bill(edit rng, usual), count)
      }
      else => save(edit model, edit clerk, edit rng, model.draw_bill(edit rng, usual), count)
    }

    if at < count { expect_alike(clerk.ledger.invoices[at], model.invoices[at]) }
  }

  saved = Books.open("demo").ledger.invoices
  expect saved.size == model.invoices.size
  for at, real in saved { expect_alike(real, model.invoices[at]) }
}
