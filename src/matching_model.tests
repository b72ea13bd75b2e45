// Compares two clerks' books with a plain model of the spec, which goes through every invoice each
// time. It counts in whole numbers: grams for quantities, and grosze for amounts and prices.
import io
import random { Rng }
import ./amounts { Amount, LineQuantity, Money, Quantity, QuantityOrZero }
import ./books { Books }
import ./crediting { CreditDraft }
import ./credits { left_to_pay }
import ./invoice { Header, Invoice, KeyedLine, Portion, Recipient, Status, Version }
import ./matching { Draft }
import ./orders { OrderLineId }
import ./samples { demo_disk, header }

with Fs, Disk, FileInfo, FileControl = demo_disk()

type Limits { price_percent: Int, price_limit: Int, quantity_percent: Int }
type Delivery { number: Text, day: Int, grams: Int }

// The price is for a bag, of `bag` kilograms.
type Order {
  id: OrderLineId,
  supplier: Text,
  item: Text,
  grams: Int = 24_000,
  bag: Int = 3,
  price: Int = 1000,
  deliveries: List<Delivery> = [],
}

// `count` is in thousandths of the unit.
type Billing { order: Size, count: Int, unit: Text, grosze: Int }

// The value is in hundred-thousandths of a grosz. These are what counts, after any credits.
type ModelLine {
  order: Size,
  grams: Int,
  grosze: Int,
  value: Int,
  taken: List<(Text, Int)> = [],
  billed_grams: Int,
  billed_value: Int,
}

// It has a count and an amount for each of its invoice's lines.
type ModelCredit {
  number: Int,
  parts: List<(Int, Int)>,
  status: Status = :held,
  told: List<(Recipient, Text)> = [],
  went_with_invoice: Bool = false,
}

type ModelInvoice {
  company: Text,
  supplier: Text,
  number: Int,
  billings: List<Billing>,
  status: Status = :held,
  lines: List<ModelLine?> = [],
  told: List<(Recipient, Text)> = [],
  // Each frozen receipt that a warehouse is told of, and the order line that lost it.
  frozen: List<(Text, Text)> = [],
  credits: List<ModelCredit> = [],
}

// What's left of a line's count and amount, after the credits that have one of these statuses.
fn ModelInvoice.left(self, at: Size, statuses: [Status] = [:held, :ready]) -> (Int, Int) {
  parts = @credits.filter(each => statuses.has(each.status)).map(each => each.parts[at])
  (
    @billings[at].count - parts.sum(part => part.0),
    @billings[at].grosze - parts.sum(part => part.1),
  )
}

fn ModelLine.net(self, billing: Billing, left: (Int, Int)) -> ModelLine {
  credited = billing.count - left.0
  value = @billed_value - @billed_value * credited / billing.count
  was_below = max(to_grosze(@billed_value) - billing.grosze, 0)
  rebate = max(to_grosze(value) - left.1 - was_below, 0)
  ModelLine {
    ..self,
    grams: @billed_grams / billing.count * left.0,
    grosze: left.1 + rebate,
    value,
  }
}

type Model { limits: Map<Text, Limits>, orders: List<Order>, invoices: List<ModelInvoice> = [] }

// Both companies have an order 1 with a line 1. Three lines are for the same goods, and each of the
// others differs from those in one way.
fn Model.new() -> Model {
  rows = [
    ("VIS", "1", 1, "PAP", "I"),
    ("VIS", "1", 2, "PAP", "I"),
    ("TAT", "1", 1, "PAP", "I"),
    ("VIS", "2", 1, "SRU", "I"),
    ("VIS", "3", 1, "PAP", "i"),
    ("VIS", "3", 2, "PAP", "J"),
  ]
  Model {
    limits: Map.of_pairs([
      ("VIS", Limits { price_percent: 2, price_limit: 50, quantity_percent: 10 }),
      ("TAT", Limits { price_percent: 1, price_limit: 25, quantity_percent: 0 }),
    ]),
    orders: rows.map(((company, order, line, supplier, item)) => Order {
      id: OrderLineId { company, order, line },
      supplier,
      item,
    }),
  }
}

fn Model.lines_of(self, status: Status) -> List<ModelLine> {
  @invoices
    .filter(each => each.status == status)
    .flat_map(each => each.lines.filter_map(line => line))
}

fn grams_of(lines: [ModelLine], at: Size, number: Str) -> Int {
  lines
    .filter(line => line.order == at)
    .sum(line => line.taken.filter(part => part.0 == number).sum(part => part.1))
}

fn Order.goods(self) -> (Text, Text, Text) { (@id.company, @supplier, @item.upper_ascii()) }

// The other order lines for the same goods that are short, and have lost this receipt.
fn Model.losers(self, at: Size, number: Str) -> List<Text> {
  saved = @lines_of(:ready) + @lines_of(:held)
  var found = List<Text>()
  for other, order in @orders {
    if other == at or order.goods() != @orders[at].goods() { continue }
    matched = grams_taken(saved.filter(line => line.order == other))
    is_short = order.deliveries.sum(each => each.grams) < matched
    listed = order.deliveries.filter(each => each.number == number).sum(each => each.grams)
    if is_short and grams_of(saved, other, number) > listed { found.push(order.id.label()) }
  }

  found
}

// An order line's deliveries, without what's left of the frozen ones.
fn Model.deliveries(self, at: Size) -> List<Delivery> {
  saved = @lines_of(:ready) + @lines_of(:held)
  @orders[at].deliveries.map(each => if @losers(at, each.number).is_empty() {
    each
  } else {
    Delivery { ..each, grams: min(each.grams, grams_of(saved, at, each.number)) }
  })
}

// `others` are all the lines that have receipts already.
fn Model.match_line(self, bill: ModelInvoice, at: Size, others: [ModelLine]) -> ModelLine? {
  billing = bill.billings[at]
  order = @orders[billing.order]
  if order.id.company != bill.company or order.supplier != bill.supplier or billing.unit == "BOX" {
    return none
  }

  (billed_grams, billed_value) = (billing.grams(order), order.value(billing.grams(order)))
  line = ModelLine {
    order: billing.order,
    grams: 0,
    grosze: 0,
    value: 0,
    billed_grams,
    billed_value,
  }.net(billing, bill.left(at))

  grams = line.grams
  gone = others.filter(other => other.order == billing.order).flat_map(other => other.taken)
  deliveries = @deliveries(billing.order)
  left = deliveries.sorted_by(each => each.day).map(each => {
    (each.number, each.grams - gone.filter(part => part.0 == each.number).sum(part => part.1))
  })

  var wanted = min(grams, deliveries.sum(each => each.grams) - gone.sum(part => part.1))
  var taken = List<(Text, Int)>()
  for (number, free) in left.filter(part => part.1 == grams)
      + left.filter(part => part.1 != grams) {
    share = min(wanted, free)
    if share <= 0 { continue }
    taken.push((number, share))
    wanted -= share
  }

  ModelLine { ..line, taken }
}

fn Billing.grams(self, order: Order) -> Int {
  if @unit == "BAG" { @count * order.bag } else { @count }
}

fn Order.value(self, grams: Int) -> Int { grams * @price * 100 / @bag }

fn to_grosze(value: Int) -> Int { (value + 50_000) / 100_000 }

fn grams_taken(lines: [ModelLine]) -> Int { lines.sum(line => line.taken.sum(part => part.1)) }

// Who has to hear about this running total.
fn Model.complaints(
  self,
  at: Size,
  running: [ModelLine],
  held: [ModelLine],
) -> List<(Recipient, Text)> {
  limits = @limits.get(@orders[at].id.company) else panic("each company has limits")
  grams = running.sum(line => line.grams)
  worth = to_grosze(running.sum(line => line.value))
  difference = (running.sum(line => line.grosze) - worth).abs()

  // If there isn't enough for both, the running total keeps what it took before held invoices do.
  arrived = @deliveries(at).sum(each => each.grams)
  received = max(arrived - grams_taken(held), min(arrived, grams_taken(running)))
  var told = List<(Recipient, Text)>()
  if difference > limits.price_limit or difference * 100 > worth * limits.price_percent {
    told.push((:buyer, "B"))
  }

  if grams * 100 > received * (100 + limits.quantity_percent) { told.push((:warehouse, "W{at}")) }
  if grams * 100 > @orders[at].grams * (100 + limits.quantity_percent) { told.push((:buyer, "B")) }
  told
}

fn Model.judge(self, bill: ModelInvoice) -> ModelInvoice {
  (ready, held) = (@lines_of(:ready), @lines_of(:held))
  var lines = List<ModelLine?>(), own = List<ModelLine>(), told = List<(Recipient, Text)>()
  for at in 0..bill.billings.size {
    if bill.left(at) == (0, 0) {
      lines.push(none)
      continue
    }

    line = @match_line(bill, at, ready + held + own)
    if line is some(matched) { own.push(matched) } else { told.push((:buyer, "B")) }
    lines.push(line)
  }

  var frozen = List<(Text, Text)>()
  for at in Set.of(own.map(line => line.order)) {
    running = (ready + own).filter(line => line.order == at)
    told.append(@complaints(at, running, held.filter(line => line.order == at)))
    if not told.has((:warehouse, "W{at}")) { continue }
    for each in @orders[at].deliveries {
      frozen.append(@losers(at, each.number).map(loser => (each.number, loser)))
    }
  }

  status: Status = if told.is_empty() { :ready } else { :held }
  following = bill.credits.map(each => if each.status == :canceled {
    each
  } else {
    ModelCredit { ..each, status, told }
  })

  ModelInvoice { ..bill, status, lines, told, frozen, credits: following }
}

// How far the ready invoices are beyond each tolerance of an order line, and whose business that
// is.
fn Model.overruns(self, at: Size) -> List<(Int, (Recipient, Text))> {
  limits = @limits.get(@orders[at].id.company) else panic("each company has limits")
  running = @lines_of(:ready).filter(line => line.order == at)
  (grams, worth) = (running.sum(line => line.grams), to_grosze(running.sum(line => line.value)))
  difference = (running.sum(line => line.grosze) - worth).abs()
  arrived = @deliveries(at).sum(each => each.grams)
  held = grams_taken(@lines_of(:held).filter(line => line.order == at))
  received = max(arrived - held, min(arrived, grams_taken(running)))
  [
    (difference - min(limits.price_limit, worth * limits.price_percent / 100), (:buyer, "B")),
    (grams - received * (100 + limits.quantity_percent) / 100, (:warehouse, "W{at}")),
    (grams - @orders[at].grams * (100 + limits.quantity_percent) / 100, (:buyer, "B")),
  ]
}

// Lowers a ready invoice's line to what its ready credits leave, and gives back its receipts.
fn Model.give_back(edit self, at: Size, position: Size) {
  bill = copy @invoices[at]
  before = bill.lines[position] else return
  var line = before.net(bill.billings[position], bill.left(position, [:ready]))
  saved = @lines_of(:ready) + @lines_of(:held)
  for i in reverse 0..line.taken.size {
    (number, grams) = copy line.taken[i]
    listed =
      @orders[line.order].deliveries.filter(each => each.number == number).sum(each => each.grams)
    unlisted = grams_of(saved, line.order, number) - listed
    line.taken[i].1 -= max(min(min(grams, unlisted), grams_taken([line]) - line.grams), 0)
  }

  for i in reverse 0..line.taken.size {
    line.taken[i].1 -= max(min(line.taken[i].1, grams_taken([line]) - line.grams), 0)
  }

  line.taken.retain(part => part.1 > 0)
  @invoices[at].lines[position] = line
}

// Judges a credit that has been put among a ready invoice's, as held.
fn Model.settle(edit self, at: Size, which: Size) {
  var after = copy self, touched = Set<Size>(), told = List<(Recipient, Text)>()
  after.invoices[at].credits[which].status = :ready
  for position, part in @invoices[at].credits[which].parts {
    if part == (0, 0) { continue }
    after.give_back(at, position)
    touched.add(@invoices[at].billings[position].order)
  }

  for order in touched {
    for kind, (overrun, recipient) in after.overruns(order) {
      if overrun > max(@overruns(order)[kind].0, 0) { told.push(recipient) }
    }
  }

  if told.is_empty() { self = after } else { @invoices[at].credits[which].told = told }
}

fn Model.has_number(self, supplier: Str, number: Int) -> Bool {
  @invoices.any(
    each => each.supplier == supplier
      and each.status != :canceled
      and (each.number == number
        or each.credits.any(credit => credit.status != :canceled and credit.number == number))
  )
}

fn Model.export(self) {
  var companies = "company,name,currency,price_percent,price_limit,quantity_percent"
  for company, limits in @limits {
    companies += "\n{company},N,PLN,{limits.price_percent},{Money.units(limits.price_limit)},{limits.quantity_percent}"
  }

  var order_rows = "company,order,line,supplier,item,description,quantity,unit,price,base_unit,packs,buyer,warehouse"
  var receipts = "company,order,line,receipt,date,quantity,unit"
  for at, order in @orders {
    id = "{order.id.company},{order.id.order},{order.id.line}"
    bags = Quantity.units(order.grams / order.bag)
    order_rows += "\n{id},{order.supplier},{order.item},,{bags},BAG,{Money.units(order.price)},KG,BAG={order.bag},B,W{at}"
    for each in order.deliveries {
      receipts += "\n{id},{each.number},2027-01-0{each.day},{Quantity.units(each.grams)},KG"
    }
  }

  io.save("demo/companies.csv", companies)
  io.save("demo/orders.csv", order_rows)
  io.save("demo/receipts.csv", receipts)
}

// A choice that's listed twice is drawn twice as often.
fn draw(edit rng: Rng, choices: [Int]) -> Int { choices[rng.below(choices.size)] }

fn draw_grams(edit rng: Rng) -> Int {
  draw(edit rng, [1, 500, 1000, 1500, 3000, 3000, 4125, 9000, 20_000])
}

// Makes a change of the kind that a warehouse, a buyer or a company does.
fn Model.change_exports(edit self, edit rng: Rng, fresh_number: Str) {
  edit order = @orders[rng.below(@orders.size)]
  at = rng.below(max(order.deliveries.size, 1))
  has_deliveries = not order.deliveries.is_empty()
  match rng.below(14) {
    0 if has_deliveries => order.deliveries[at].grams = order.deliveries[at].grams.ceil_div(4)
    1 if has_deliveries => order.deliveries[at].number = fresh_number
    2 if has_deliveries => _ = order.deliveries.remove(at)
    3 => order.price = draw(edit rng, [0, 1, 990, 1000, 1201])
    4 => order.grams = draw(edit rng, [3000, 6000, 60_000])
    5 => order.bag = draw(edit rng, [1, 3, 4])
    6 => @limits[order.id.company] = Limits {
      price_percent: draw(edit rng, [0, 2, 100]),
      price_limit: draw(edit rng, [0, 50, 9000]),
      quantity_percent: draw(edit rng, [0, 50, 100]),
    }
    else => order.deliveries.push(Delivery {
      number: fresh_number,
      day: 1 + rng.below(3),
      grams: draw_grams(edit rng),
    })
  }
}

// Moves all or half of a delivery to an order line, which may have some of it already. It's the
// one that's most invoiced, since a small one seldom leaves its line short.
fn Model.move_delivery(edit self, edit rng: Rng, to: Size) {
  from = rng.below(@orders.size)
  saved = @lines_of(:ready) + @lines_of(:held)
  at = @orders[from].deliveries.find_max_by(each => grams_of(saved, from, each.number)) else return
  whole = @orders[from].deliveries.remove(at)
  stays = draw(edit rng, [0, 0, whole.grams / 2])
  if stays > 0 {
    @orders[from].deliveries.push(Delivery { ..whole, grams: stays })
  }

  if edit @orders[to].deliveries.first_where(each => each.number == whole.number) is some(listed) {
    listed.grams += whole.grams - stays
  } else {
    @orders[to].deliveries.push(Delivery { ..whole, grams: whole.grams - stays })
  }
}

// Most lines are for one order line, at about its price.
fn Model.draw_bill(self, edit rng: Rng, usual: Size) -> ModelInvoice {
  var billings = List<Billing>()
  for _ in 0..draw(edit rng, [1, 1, 2, 3]) {
    var billing = Billing {
      order: if rng.below(6) == 0 { rng.below(@orders.size) } else { usual },
      count: draw(edit rng, [1, 500, 1000, 1000, 1375, 3000]),
      unit: match rng.below(20) {
        0 => "BOX"
        1..=8 => "BAG"
        else => "KG"
      },
      grosze: 0,
    }

    order = @orders[billing.order]
    markup = draw(edit rng, [0, 0, 0, 0, 0, 1, 10, 25, 25, -25, 51])
    billing.grosze = max(to_grosze(order.value(billing.grams(order))) + markup, 0)
    billings.push(billing)
  }

  ModelInvoice {
    company: @orders[usual].id.company,
    supplier: @orders[usual].supplier,
    number: rng.below(60),
    billings,
  }
}

fn Model.keyed(self, edit rng: Rng, bill: ModelInvoice, replaces: Version?) -> Draft {
  prefix = ["FV/", "fv ", " F.V-", "ＦＶ\u{a0}"][rng.below(4)]
  total = Amount(Money.units(bill.billings.sum(billing => billing.grosze)))
  Draft {
    header: Header {
      ..header("{prefix}{bill.number}", total),
      company: bill.company,
      supplier: bill.supplier,
    },
    lines: bill.billings.map(billing => KeyedLine {
      item: "I",
      quantity: LineQuantity(Quantity.units(billing.count)),
      unit: billing.unit,
      amount: Amount(Money.units(billing.grosze)),
      order_line: @orders[billing.order].id,
    }),
    replaces,
  }
}

// Saves the bill in both, at this position. That's one past the last for a new invoice.
fn save(edit model: Model, edit clerk: Books, edit rng: Rng, bill: ModelInvoice, at: Size) {
  var draft = model.keyed(edit rng, bill, clerk.ledger.invoices.get(at)?.version)
  if clerk.ledger.invoices.get(at) is some(saved) { draft.credit_notes = saved.credit_notes }
  if model.invoices.get(at) is some(replaced) and replaced.status != :held {
    expect clerk.prepare(draft) fails :refused(:out_of_date)
    return
  }

  var without = copy model
  if at < without.invoices.size { without.invoices.remove(at) }
  earlier = model.invoices.get(at)?.credits else []
  live = earlier.filter(each => each.status != :canceled)
  if without.has_number(bill.supplier, bill.number)
      or (live.any(each => each.number == bill.number)
        and bill.supplier == model.invoices[at].supplier) {
    expect clerk.prepare(draft) fails :refused(:repeated(_, _))
    return
  }

  if not live.is_empty() {
    if bill != model.invoices[at] {
      expect clerk.prepare(draft) fails :refused(:credited)
      return
    }

    draft.header = clerk.ledger.invoices[at].header  // Even its punctuation has to stay.
  }

  expect clerk.save(draft, clerk.prepare(draft)) == at + 1
  without.invoices.insert(at, without.judge(ModelInvoice { ..bill, credits: earlier }))
  model = without
}

// Most credits are for part of a line, at about the price that was billed.
fn ModelInvoice.draw_credit(self, edit rng: Rng) -> ModelCredit {
  var parts = List<(Int, Int)>()
  for at, billing in @billings {
    left = @left(at)
    count = draw(edit rng, [0, 1, left.0 / 3, left.0 / 2, left.0])
    grosze = max(billing.grosze * count / billing.count + draw(edit rng, [0, 0, 1, 25, 51, -25]), 0)
    parts.push(match rng.below(8) {
      0 => (0, 0)
      1 => left
      else => (count, grosze)
    })
  }

  ModelCredit { number: 50 + rng.below(100), parts }
}

// Saves a credit note in both, in the place of the invoice's last one or after that.
fn credit(edit model: Model, edit clerk: Books, edit rng: Rng, at: Size) {
  var bill = copy model.invoices[at]
  is_correction = not bill.credits.is_empty() and rng.below(3) == 0
  replaced = if is_correction { bill.credits.pop() } else { none }
  drawn = bill.draw_credit(edit rng)
  saved = copy clerk.ledger.invoices[at]
  draft = CreditDraft {
    invoice: saved,
    header: Header {
      ..saved.header,
      number: "fv-{drawn.number}",
      total: Amount(Money.units(drawn.parts.sum(part => part.1))),
    },
    credits: drawn.parts.map(((count, grosze)) => Portion {
      quantity: QuantityOrZero(Quantity.units(count)),
      amount: Amount(Money.units(grosze)),
    }),
    replaces: if is_correction { saved.credit_notes.last() } else { none },
  }

  var next = copy model
  next.invoices[at] = bill
  bill.credits.push(drawn)
  if bill.status == :canceled or (replaced is some(earlier) and earlier.status != :held) {
    expect clerk.prepare_credit(draft) fails :refused(:out_of_date)
  } else if next.has_number(bill.supplier, drawn.number) {
    expect clerk.prepare_credit(draft) fails :refused(:repeated(_, _))
  } else if any line in 0..bill.billings.size { bill.left(line).0 < 0 or bill.left(line).1 < 0 } {
    expect clerk.prepare_credit(draft) fails :over_credited(_, _, _)
  } else if drawn.parts.all(part => part == (0, 0)) {
    expect clerk.prepare_credit(draft) fails :credits_nothing
  } else {
    expect clerk.save_credit(draft, clerk.prepare_credit(draft)).credit_note == bill.credits.size
    if bill.status == :held {
      next.invoices.remove(at)
      next.invoices.insert(at, next.judge(bill))
    } else {
      next.invoices[at] = bill
      next.settle(at, bill.credits.size - 1)
    }

    model = next
  }
}

fn cancel_credit(edit model: Model, edit clerk: Books, edit rng: Rng, at: Size) {
  if model.invoices[at].credits.is_empty() { return }
  which = rng.below(model.invoices[at].credits.size)
  note = copy clerk.ledger.invoices[at].credit_notes[which]
  if model.invoices[at].credits[which].status == :held {
    clerk.cancel_credit(note)
    model.invoices[at].credits[which].status = :canceled
  } else {
    expect clerk.cancel_credit(note) fails :refused(:out_of_date)
  }
}

fn cancel(edit model: Model, edit clerk: Books, at: Size) {
  version = clerk.ledger.invoices[at].version
  if model.invoices[at].status == :held {
    clerk.cancel(version)
    model.invoices[at].status = :canceled
    for edit each in model.invoices[at].credits {
      (each.status, each.went_with_invoice) = (:canceled, each.status == :held)
    }
  } else {
    expect clerk.cancel(version) fails :refused(:out_of_date)
  }
}

// Whether all that a canceled invoice had is there for it, as it would be for a new one.
fn Model.has_room_for(self, bill: ModelInvoice) -> Bool {
  own = bill.lines.filter_map(line => line)
  all = @lines_of(:ready) + @lines_of(:held) + own
  own.all(line => line.taken.all(((number, _)) => {
    deliveries = @deliveries(line.order)
    listed = deliveries.filter(each => each.number == number).sum(each => each.grams)
    grams_of(all, line.order, number) <= listed
      and grams_taken(all.filter(each => each.order == line.order))
        <= deliveries.sum(each => each.grams)
  }))
}

fn bring_back(edit model: Model, edit clerk: Books, at: Size) {
  version = clerk.ledger.invoices[at].version
  var bill = copy model.invoices[at]
  numbers =
    [bill.number] + bill.credits.filter(each => each.went_with_invoice).map(each => each.number)
  if bill.status != :canceled {
    expect clerk.bring_back(version) fails :refused(:out_of_date)
  } else if numbers.any(number => model.has_number(bill.supplier, number)) {
    expect clerk.bring_back(version) fails :refused(:repeated(_, _))
  } else if not model.has_room_for(bill) {
    expect clerk.bring_back(version) fails :stays_canceled(:not_free(_, _) | :frozen(_, _))
  } else {
    clerk.bring_back(version)
    bill.status = :held
    for edit each in bill.credits {
      if each.went_with_invoice { each.status = :held }
    }

    model.invoices[at] = bill
  }

  expect_alike(clerk.ledger.invoices[at], model.invoices[at])
}

fn expect_alike(real: Invoice, model: ModelInvoice) {
  expect real.status == model.status
  expect real.notes.map(note => (note.to, note.name)) == model.told
  told = real.notes.filter(note => note.to == :warehouse).map(note => note.text).join(" ")
  expect told.count("frozen") == model.frozen.size
  for (number, loser) in model.frozen {
    expect told.contains(" {number} is frozen, since order {loser} ")
  }

  expect real.lines.size == model.lines.size
  for at, line in real.counted_lines() {
    own = line.totals()
    expect line.matched.map(
      it => (
        own.billed.units,
        own.amount.units,
        own.value.units,
        it.allocations.map(part => (part.receipt, part.quantity.units)),
      )
    ) == model.lines[at].map(it => (it.grams, it.grosze, it.value, it.taken))
  }

  expect real.credit_notes.map(each => (each.status, each.notes.map(note => (note.to, note.name))))
    == model.credits.map(each => (each.status, each.told))
  paid = model.credits.filter(each => each.status == :ready).flat_map(each => each.parts)
  expect left_to_pay(real).units
    == model.billings.sum(each => each.grosze) - paid.sum(part => part.1)
}

// The steps come from a seed, since a generated list seldom gets as far as using up a tolerance.
test "any invoices, credit notes, corrections and new exports agree with the model" (seed: u64) {
  var rng = random.new(seed), model = Model.new()
  for number in 0..18 { model.change_exports(edit rng, "EARLY-{number}") }
  model.export()

  var clerks = [Books.open("demo"), Books.open("demo")]
  for step in 0..170 {
    edit clerk = clerks[rng.below(2)]
    clerk.refresh()
    count = model.invoices.size
    at = rng.below(max(count, 1))
    usual = rng.below(model.orders.size)
    match rng.below(24) {
      0..=3 => {
        model.change_exports(edit rng, "PZ-{step}")
        model.export()
      }
      4 if count > 0 => save(edit model, edit clerk, edit rng, model.invoices[at], at)
      5 if count > 0 => save(edit model, edit clerk, edit rng, model.draw_bill(edit rng, usual), at)
      6 if count > 0 => cancel(edit model, edit clerk, at)
      7..=9 => {
        model.move_delivery(edit rng, usual)
        model.export()
        clerk.refresh()
        save(edit model, edit clerk, edit rng, model.draw_bill(edit rng, usual), count)
      }
      15..=19 if count > 0 => for _ in 0..=rng.below(2) {
        credit(edit model, edit clerk, edit rng, at)
      }
      20 if count > 0 => cancel_credit(
        edit model,
        edit clerk,
        edit rng,
        model.invoices.find_last_where(each => each.credits.any(note => note.status == :held))
          else at,
      )
      21 if count > 0 => cancel(
        edit model,
        edit clerk,
        model.invoices.find_last_where(each => each.status == :held) else at,
      )
      22 | 23 if count > 0 => bring_back(
        edit model,
        edit clerk,
        model.invoices[..=at].find_last_where(each => each.status == :canceled) else at,
      )
      else => save(edit model, edit clerk, edit rng, model.draw_bill(edit rng, usual), count)
    }

    if at < count { expect_alike(clerk.ledger.invoices[at], model.invoices[at]) }
  }

  saved = Books.open("demo").ledger.invoices
  expect saved.size == model.invoices.size
  for at, real in saved { expect_alike(real, model.invoices[at]) }
}
