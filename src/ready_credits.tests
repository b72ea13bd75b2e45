// Credit notes for an invoice that's ready.
import io
import ./amounts { Amount, LineQuantity, Quantity }
import ./invoice { CreditNote, KeyedLine }
import ./office { Office, cartons, change_export, drop_rows, portion, receipts_of, statuses }
import ./orders { OrderLineId }
import ./samples { demo_disk, keyed_paper, paper }

with Fs, Disk, FileInfo, FileControl = demo_disk()

fn billed(count: LineQuantity, amount: Amount) -> Office {
  var office = Office.new()
  expect office.bill("A1", [cartons(count, amount)]).status == :ready
  office
}

fn returns(note: CreditNote, at: Size = 0) -> (Quantity, List<(Text, LineQuantity)>) {
  credit = note.lines[at]
  (credit.without_receipt, credit.given_back.map(part => (part.receipt, part.quantity)))
}

test "a credited invoice stays as it was saved, and its running total is lowered" {
  var office = billed(40, 2400)
  before = office.invoice(1)
  _ = office.credit("K1", [portion(10, 600)])
  after = Office.new().invoice(1)
  expect after == office.invoice(1)
    and (after.version, after.lines) == (before.version, before.lines)
  expect not io.read_text("demo/invoices/0000002.json").contains(`"version"`)
  running = office.books.ledger.ready_totals.of(paper())
  expect (running.billed, running.matched, running.amount, running.value) == (150, 150, 1800, 1800)
}

test "each credit goes on from where the last one stopped" {
  var office = billed(73, 4380)
  expect returns(office.credit("K1", [portion(2, 120)])) == (10, [])
  expect returns(office.credit("K2", [portion(11, 660)])) == (5, [("PZ-108", 50)])
  expect returns(office.credit("K3", [portion(60, 3600)]))
    == (0, [("PZ-108", 100), ("PZ-101", 200)])
  expect office.free() == 350 and office.left_to_pay() == 0
}

test "what the export no longer lists is given back once, however many lines have that receipt" {
  var office = Office.new()
  _ = office.bill("A1", [cartons(20, 1200), cartons(40, 2400)])
  change_export("receipts", "40,CTN", "36,CTN")
  note = office.credit("K1", [portion(3, 180), portion(3, 180)])
  expect returns(note, 0) == (0, [("PZ-101", 15)])
  expect returns(note, 1) == (0, [("PZ-101", 5), ("PZ-108", 10)])
}

test "a credit is converted and valued as its line was, whatever the order says now" {
  var office = billed(40, 2400)
  change_export("orders", "60.00,PCS,CTN=5 ", "99.00,PCS,CTN=10 ")
  expect returns(office.credit("K1", [portion(10, 600)])) == (0, [("PZ-101", 50)])
  expect office.books.ledger.ready_totals.of(paper()).value == 1800
}

test "a held credit note changes nothing until it's corrected, and a ready one is final" {
  var office = billed(40, 2400)
  running = office.books.ledger.ready_totals.of(paper())
  held = office.credit("K1", [portion(10, 563.99)])
  expect statuses() == [:ready, :held] and returns(held) == (0, [])
  expect office.free() == 150 and office.books.ledger.ready_totals.of(paper()) == running

  ready = office.correct(held, [portion(10, 564)])
  expect office.books.cancel_credit(each(held, ready)) fails :refused(:out_of_date)
  expect office.correct(each(held, ready), [portion(9, 540)]) fails :refused(:out_of_date)
  expect statuses() == [:ready, :ready]
}

test "a difference that's beyond the tolerance already only holds a credit that makes it worse" {
  var office = billed(40, 2448)
  change_export("companies", "2,50.00,5", "1,50.00,5")
  change_export("receipts", "VIS,4501,1,", "VIS,4599,1,")
  expect office.credit("K1", [portion(0, 1)]).status == :ready
  expect office.credit("K2", [portion(10, 605.99)]).notes is [note] and note.to == :buyer
  expect office.credit("K3", [portion(10, 606)]).status == :ready
}

test "a return is held for the warehouse if it leaves too little for another invoice's tolerance" {
  var office = billed(20, 1200)
  _ = office.bill("HELD", [keyed_paper(250, "PCS", 1)])
  expect office.bill("A3", [cartons(1, 60)]).status == :ready
  change_export("receipts", "40,CTN", "20,CTN")
  expect office.credit("K1", [portion(10, 600)]).notes is [note] and note.to == :warehouse
}

test "a second credit for the money releases a return that had too little" {
  var office = billed(40, 2400)
  held = office.credit("K1", [portion(10, 500)])
  expect office.credit("K2", [portion(0, 100)]).status == :ready
  expect office.correct(held, [portion(10, 500)]).status == :ready
  expect office.books.ledger.ready_totals.of(paper()).price_difference() == 0
}

test "an invoice that became ready through a credit can be credited again" {
  var office = Office.new()
  _ = office.bill("A1", [cartons(80, 4800)])
  _ = office.credit("K1", [portion(10, 600)])
  expect returns(office.credit("K2", [portion(10, 600)])) == (0, [("PZ-108", 50)])
  expect statuses() == [:ready, :ready, :ready] and office.left_to_pay() == 3600
}

test "what's given back no longer fixes a pack or the base unit" {
  var office = billed(40, 2400)
  change_export(
    "orders",
    "60.00,PCS,CTN=5 PAL=200",
    each("60.00,PCS,CTN=10", "60.00,SHEET,PCS=500 CTN=2500"),
  )
  _ = office.credit("K1", [portion(39, 2340)])
  expect office.bill("A3", [cartons(1, 60)]).status == :held
  _ = office.credit("K2", [portion(1, 60)])
  expect office.bill("A4", [cartons(1, 60)]).status == :ready and statuses().size == 3
}

test "what's given back of a frozen receipt is frozen too" {
  var office = billed(40, 2400)
  change_export("receipts", "PZ-121", "PZ-101")
  other = KeyedLine { ..cartons(40, 2500), order_line: OrderLineId { ..paper(), order: "4517" } }
  _ = office.bill("A2", [other])
  change_export("receipts", "VIS,4501,1,PZ-101,2026-12-07,40,CTN\n", "")
  expect office.save_credit(office.draft(2, "K1", [portion(40, 2500)])).status == :ready
  expect receipts_of(office.bill("A3", [other])) == []
}

test "the folder still opens when what was given back makes up for another invoice's lack" {
  var office = billed(70, 4200)
  expect receipts_of(office.bill("A3", [cartons(3, 180)])) == []
  _ = office.credit("K1", [portion(70, 4200)])
  expect office.bill("A4", [cartons(1, 60)]).status == :ready
  expect statuses() == [:ready, :ready]
}

test "a credit note can't be judged once its company has left the export" {
  var office = billed(40, 2400)
  drop_rows(["companies", "orders"], "VIS,")
  expect office.credit("K1", [portion(0, 1)]) fails :no_company
}

test "a credit note's file that's changed, or that has lost its invoice, stops the program" {
  var office = billed(40, 2400)
  _ = office.credit("K1", [portion(10, 600)])
  (first, second): (Path, Path) = ("demo/invoices/0000001.json", "demo/invoices/0000002.json")
  if each(true, false) {
    io.save(second, io.read_text(second).replace("50.000", "60.000"))
  } else {
    io.rename(second, first)
  }

  expect Office.new() fails :unreadable(_)
}
