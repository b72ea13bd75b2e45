import ./amounts { Amount }
import ./catalog { Exports }
import ./invoice { Recipient }
import ./samples { demo_catalog, demo_exports, header, keyed_paper, paper }

// It matches and records in memory, with no folder. Vistula allows 2% up to 50.00 on the price, and
// 5% on the quantity. Paper is 12.00 a piece.
type Matcher { catalog: Catalog = demo_catalog(), ledger: Ledger = Ledger.new() }

fn Matcher.save(edit self, lines: [KeyedLine], replaces: Version? = none) -> Invoice {
  number = "{@ledger.next_version(replaces).id}"
  saved = match_invoice(@catalog, @ledger, Draft { header: header(number, 0), lines, replaces })
  @ledger.record(saved)
  saved
}

fn Matcher.bill(edit self, pieces: LineQuantity, amount: Amount) -> Invoice {
  @save([keyed_paper(pieces, "PCS", amount)])
}

fn Matcher.change_orders(edit self, from: Str, to: Str) {
  @catalog =
    Catalog.read(Exports { ..demo_exports(), orders: demo_exports().orders.replace(from, to) })
}

fn Matcher.change_receipts(edit self, from: Str, to: Str) {
  @catalog =
    Catalog.read(Exports { ..demo_exports(), receipts: demo_exports().receipts.replace(from, to) })
}

fn Invoice.told(self) -> List<Recipient> { @notes.map(note => note.to) }

fn Invoice.note_lines(self) -> List<Text> { @notes.map(note => "{note.name}: {note.text}") }

test "cartons are matched across two partial deliveries" {
  var matcher = Matcher {}
  saved = matcher.save([keyed_paper(50, "CTN", 3000)])
  expect saved.status == :ready
  expect saved.lines[0].matched is some(matched)
    and matched.quantity == 250
    and matched.allocations.map(part => (part.receipt, part.quantity))
      == [("PZ-101", 200), ("PZ-108", 50)]
}

test "a price difference goes to the buyer, and a quantity difference to the warehouse" {
  var matcher = Matcher {}
  expect matcher.bill(400, 4900).note_lines() == [
    "Anna Nowak: Order 4501/1 (A4-80): the price differs by +100.00 PLN on this invoice, and by +100.00 in the running total. The tolerance is 50.00.",
    "Skawina: Order 4501/1 (A4-80): no receipt for 50 PCS on this invoice, and for 50 in the running total. The tolerance is 17.5.",
  ]
}

test "more than was ordered goes to the buyer, even though it arrived" {
  var matcher = Matcher {}
  matcher.change_orders("g,100,CTN", "g,60,CTN")
  expect matcher.bill(350, 4200).note_lines() == [
    "Anna Nowak: Order 4501/1 (A4-80): 350 PCS are billed in the running total, but 300 were ordered. The tolerance is 15.",
  ]
}

test "a delivery can't be billed twice, even if the first invoice is held" {
  var matcher = Matcher {}
  _ = matcher.bill(350, each(4200, 9000))
  expect matcher.bill(350, 4200).told().has(:warehouse)
}

test "splitting an invoice doesn't evade the price limit" {
  var matcher = Matcher {}
  expect matcher.bill(150, 1830).status == :ready
  expect matcher.bill(150, 1830).told() == [:buyer]
}

test "splitting a line doesn't evade the price limit" {
  var matcher = Matcher {}
  expect matcher.save([keyed_paper(150, "PCS", 1830), keyed_paper(30, "CTN", 1830)]).told()
    == [:buyer]
}

test "the quantity tolerance is used up once" {
  var matcher = Matcher {}
  expect matcher.bill(360, 4320).status == :ready and matcher.bill(7, 84).status == :ready
  expect matcher.bill(1, 12).told() == [:warehouse]
}

test "receipts that the warehouse has withdrawn leave no tolerance behind" {
  var matcher = Matcher {}
  _ = matcher.bill(350, 4200)
  matcher.change_receipts("VIS,4501,1,", "VIS,4599,1,")
  expect matcher.bill(17, 204).note_lines() == [
    "Skawina: Order 4501/1 (A4-80): no receipt for 17 PCS on this invoice, and for 367 in the running total. The tolerance is 0.",
  ]
}

test "pieces that arrived after their invoice aren't missing any more" {
  var matcher = Matcher {}
  expect matcher.bill(360, 4320).status == :ready

  var exports = demo_exports()
  exports.receipts += "VIS,4501,1,PZ-130,2027-01-06,100,PCS"
  exports.companies = exports.companies.replace("50.00,5", "50.00,0")
  matcher.catalog = Catalog.read(exports)
  expect matcher.bill(90, 1080).status == :ready

  // The first invoice has billed the ten that are left.
  expect matcher.bill(10, 120).told() == [:warehouse]
}

test "rounding up many tiny lines adds up" {
  var matcher = Matcher {}
  matcher.change_orders("CTN,60.00", "CTN,0.025")  // Half a grosz a piece.
  expect matcher.bill(1, 0.01).status == :ready and matcher.bill(1, 0.01).told() == [:buyer]
}

test "a cheap invoice that's held doesn't make room for a dear one" {
  var matcher = Matcher {}
  expect matcher.bill(100, 1000).status == :held and matcher.bill(100, 1400).status == :held
}

test "a new price releases a held invoice, and leaves the earlier ones at the old price" {
  var matcher = Matcher {}
  _ = matcher.bill(200, 2400)
  held = matcher.bill(150, 2100)
  matcher.change_orders("CTN,60.00", "CTN,70.00")
  expect held.status == :held
  expect matcher.save([held.lines[0].keyed], held.version).status == :ready
}

test "a line that can't be compared with its order line is held, with the reason" {
  line = keyed_paper(2, "PCS", 24)
  (keyed, reason): (KeyedLine, Mismatch) = each(
    (KeyedLine { ..line, order_line: none }, :no_order_line),
    (KeyedLine { ..line, order_line: OrderLineId { ..paper(), order: "4522" } }, :no_order_line),
    (
      KeyedLine { ..line, order_line: OrderLineId { company: "TAT", order: "7110", line: 1 } },
      :no_order_line,
    ),
    (KeyedLine { ..line, unit: "BOX" }, :unknown_unit),
    (keyed_paper(999_999_999, "PAL", 1), :too_large),
    (keyed_paper(999_999_999, "PCS", 1), :too_large),
  )
  var matcher = Matcher {}
  saved = matcher.save([keyed])
  expect saved.status == :held and saved.lines[0].matched is none
  expect saved.notes is [note] and note.name == "Anna Nowak" and note.text.contains(reason.reason)
}

test "huge lines can't overflow the running total" {
  var matcher = Matcher {}
  expect matcher.save(List.filled(200, keyed_paper(800_000_000, "PCS", 9_600_000_000))).status
    == :held
}

test "saved quantities aren't read in a new base unit" {
  var matcher = Matcher {}
  _ = matcher.save([keyed_paper(70, "CTN", 4200)])
  matcher.change_orders("PCS,CTN=5 PAL=200", "SHEET,PCS=500 CTN=2500 PAL=100000")
  expect matcher.save([keyed_paper(69, "CTN", 4140)]).notes is [note]
    and note.text.contains("base unit")
}

test "a larger carton doesn't free cartons that are matched already" {
  var matcher = Matcher {}
  expect matcher.save([keyed_paper(70, "CTN", 4200)]).status == :ready
  matcher.change_orders("CTN=5", "CTN=10")
  expect matcher.save([keyed_paper(20, "CTN", 1200)]).told() == [:buyer]
}

test "a larger carton frees nothing of an invoice whose file doesn't give its receipts' packs" {
  var matcher = Matcher {}
  draft = Draft { header: header("OLD", 0), lines: [keyed_paper(50, "CTN", 3000)] }
  var older = match_invoice(matcher.catalog, matcher.ledger, draft)
  if edit older.lines[0].matched is some(matched) {
    for edit part in matched.allocations { part.pack = none }
  }

  matcher.ledger.record(older)
  (packs, status): (Str, invoice.Status) = each(("CTN=5", :ready), ("CTN=10", :held))
  matcher.change_orders("CTN=5", packs)
  expect matcher.save([keyed_paper(20, "CTN", 1200)]).status == status
}

test "a pack can be corrected until another invoice has a receipt that was counted in it" {
  var matcher = Matcher {}
  held = matcher.bill(500, 3000)
  matcher.change_orders("CTN=5", "CTN=10")
  expect matcher.save([keyed_paper(500, "PCS", 3000)], held.version).status == :ready
  matcher.change_orders("CTN=5 PAL=200", "CTN=10 PAL=50")
  expect matcher.save([keyed_paper(1, "PAL", 300)]).status == :ready
}

test "a held invoice doesn't keep the buyer from correcting the base unit" {
  var matcher = Matcher {}
  matcher.change_orders("PCS,CTN=5 PAL=200", "SHEET,PCS=500 CTN=2500 PAL=100000")
  held = matcher.save([keyed_paper(10, "CTN", 900)])
  matcher.catalog = demo_catalog()

  var replaces = some(held.version)
  if each(true, false) {
    version = matcher.ledger.next_version(replaces.take())
    matcher.ledger.record(Invoice { ..held, version, status: :canceled })
  }

  expect matcher.save([keyed_paper(10, "CTN", 600)], replaces).status == :ready
}

test "a line with no order line goes to the named order's buyer, the last order's, or Purchasing" {
  (supplier, order, buyer) =
    each(("PAP", "4501", "Anna Nowak"), ("PAP", "", "Olga"), ("SRU", "", "Purchasing"))
  var matcher = Matcher {}
  matcher.change_orders("Anna Nowak,Wieliczka", "Olga,Wieliczka")
  draft = Draft {
    header: Header { ..header("1", 80), supplier, order },
    lines: [KeyedLine { ..keyed_paper(1, "PCS", 80), order_line: none }],
  }

  expect match_invoice(matcher.catalog, matcher.ledger, draft).notes is [note]
    and note.name == buyer
}
