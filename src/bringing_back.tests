// Bringing back a canceled invoice, after other invoices and new exports.
import io
import sim
import tasks
import ./invoice { Invoice, Version }
import ./matching { Draft }
import ./office {
  Office, cartons, change_export, close_order_4501, file_count, invoice_statuses, portion,
  receipts_of, statuses,
}
import ./orders { OrderLineId }
import ./samples { demo_disk, header, keyed_paper }

with Fs, Disk, FileInfo, FileControl = demo_disk()

fn Office.cancel(edit self, id: Int) { @books.cancel(@invoice(id).version) }

fn Office.bring_back(edit self, id: Int) { @books.bring_back(@invoice(id).version) }

// A1 was held for its price, with all 200 pieces of PZ-101. PZ-108 has another 150.
fn with_canceled() -> Office {
  var office = Office.new()
  _ = office.bill("A1", [cartons(40, 2500)])
  office.cancel(1)
  office
}

// Returns why invoice 1 isn't brought back, once it's sure that nothing was saved.
fn Office.refusal(edit self) -> Text {
  files = io.list_names("demo/invoices")
  @bring_back(1) catch problem {
    expect io.list_names("demo/invoices") == files and statuses().all(each => each == :canceled)
    return problem.message()
  }

  "It's back."
}

fn count_in_sheets() {
  change_export("orders", "60.00,PCS,CTN=5 PAL=200", "60.00,SHEET,PCS=500 CTN=2500")
}

test "an invoice comes back as it last was, in one file, whoever canceled it" {
  var office = with_canceled()
  office.bring_back(1)
  _ = office.credit("K1", [portion(10, 100)])
  held = office.invoice(1)
  office.cancel(1)

  var other = Office.new()
  other.bring_back(1)
  expect Office.new().invoice(1) == Invoice { ..held, version: Version { id: 1, revision: 6 } }
  expect file_count() == 6 and other.free() == 200
}

test "only the latest version of a canceled invoice comes back" {
  var ann = with_canceled(), bob = Office.new()
  ann.bring_back(1)
  if each(true, false) { ann.cancel(1) }
  expect bob.bring_back(1) fails :refused(:out_of_date)

  _ = ann.bill("A2", [cartons(1, each(60, 99))])
  expect ann.bring_back(2) fails :refused(:out_of_date)
  expect ann.books.bring_back(Version { id: each(0, 3), revision: 2 }) fails :refused(:out_of_date)
}

test "a form that was opened before a cancel can't be saved over the invoice that came back" {
  var office = Office.new()
  draft = Draft.of(office.bill("A1", [cartons(40, 2500)]))
  office.cancel(1)
  office.bring_back(1)
  expect office.save(draft) fails :refused(:out_of_date)
}

test "an invoice stays canceled once it has been keyed again" {
  var office = with_canceled()
  var other = Office.new()
  _ = other.bill("a-1", [cartons(40, 2500)])
  expect office.refusal().starts_with("Repeated number: invoice #2 is a-1")
}

test "an invoice stays canceled while another has any of its receipts" {
  var office = with_canceled()
  expect receipts_of(office.bill("A2", [keyed_paper(0.001, "PCS", 99)])) == [("PZ-101", 0.001)]
  expect office.refusal()
    == "It stays canceled: what it had of PZ-101 on order 4501/1 is now matched to another invoice, or is no longer in the export."

  office.cancel(2)
  office.bring_back(1)
}

test "an invoice comes back beside another if the receipt and the order line have room for both" {
  var office = Office.new()
  _ = office.bill("A1", [cartons(10, 700), cartons(10, 700)])
  office.cancel(1)
  _ = office.bill("A2", [cartons(30, 1800)])
  _ = office.bill("A3", [keyed_paper(101, "PCS", 1)])
  expect office.refusal().contains("what it had of PZ-101")

  office.cancel(3)
  _ = office.bill("A4", [keyed_paper(100, "PCS", 1)])
  office.bring_back(1)
  expect office.free() == 0
}

test "an invoice stays canceled if the export no longer has all of its receipts" {
  var office = with_canceled()
  match each(0..4) {
    0 => change_export("receipts", "40,CTN", "39.999,CTN")
    1 => change_export("receipts", "4501,1,PZ-101", "4501,1,PZ-999")
    2 => change_export("receipts", "4501,1,PZ-101", "4517,1,PZ-101")
    else => close_order_4501()
  }

  expect office.refusal().contains("what it had of PZ-101 on order 4501/1")
}

test "an invoice stays canceled if its receipts have to make up for what another has lost" {
  var office = with_canceled()
  expect receipts_of(office.bill("A2", [cartons(30, 1800)])) == [("PZ-108", 150)]
  change_export("receipts", "150,PCS", "149,PCS")
  expect office.refusal().contains("what it had of PZ-101")
}

test "an invoice stays canceled if one of its receipts is frozen" {
  var office = with_canceled(), line = cartons(40, 2500)
  line.order_line = OrderLineId { company: "VIS", order: "4517", line: 1 }
  change_export("receipts", "PZ-121", "PZ-101")
  _ = office.bill("A2", [line])
  change_export("receipts", "VIS,4517,1,PZ-101,2027-01-04,1,PAL\n", "")
  expect office.refusal().contains("PZ-101 is frozen on order 4501/1")
}

test "a larger carton makes no room for a canceled invoice, whenever the other was matched" {
  var office = with_canceled()
  is_matched_first = each(true, false)
  if is_matched_first { _ = office.bill("A2", [cartons(40, 2400)]) }
  change_export("orders", "CTN=5", "CTN=10")
  if not is_matched_first { _ = office.bill("A2", [cartons(20, 1200)]) }
  expect receipts_of(office.invoice(2)) == [("PZ-101", 200)]
  expect office.refusal().contains("a pack of order 4501/1 has changed")
}

test "a carton that was smaller for a while makes no room for a canceled invoice" {
  var office = Office.new()
  _ = office.bill("A1", [cartons(20, 1300)])
  office.cancel(1)
  change_export("orders", "CTN=5", "CTN=1")
  expect receipts_of(office.bill("A2", [cartons(40, 2400)])) == [("PZ-101", 40)]
  change_export("orders", "CTN=1 ", "CTN=5 ")
  expect office.refusal().contains("a pack of order 4501/1 has changed")
}

test "an invoice that's alone on its order line comes back and fixes its old units" {
  var office = with_canceled()
  if each(true, false) { count_in_sheets() } else { change_export("orders", "CTN=5", "CTN=10") }
  office.bring_back(1)
  expect office.bill("A2", [cartons(1, 60)]).lines[0].matched is none
}

test "an invoice stays canceled if new units hide that its receipt has been lowered" {
  var office = with_canceled()
  if each(true, false) { count_in_sheets() } else { change_export("orders", "CTN=5", "CTN=10") }
  change_export("receipts", "40,CTN", "39,CTN")
  expect office.refusal().contains("what it had of PZ-101")
}

// Nothing had arrived for A1.
fn with_no_receipts() -> Office {
  change_export("receipts", "VIS,4501,1,", "VIS,4599,1,")
  var office = Office.new()
  expect receipts_of(office.bill("A1", [cartons(40, 2400)])) == []
  office.cancel(1)
  office
}

test "an invoice with no receipts comes back even if its order is closed or has new packs" {
  var office = with_no_receipts()
  change_export("receipts", "VIS,4599,1,", "VIS,4501,1,")
  _ = office.bill("A2", [cartons(1, 60)])
  if each(true, false) { close_order_4501() } else { change_export("orders", "CTN=5", "CTN=10") }
  office.bring_back(1)
  expect statuses() == [:held]
}

test "an invoice stays canceled in another base unit than the others', which no clerk could read" {
  var office = with_no_receipts()
  count_in_sheets()
  _ = office.bill("A2", [cartons(1, 60)])
  if each(true, false) { close_order_4501() }
  expect office.refusal().contains("the base unit or a pack of order 4501/1 has changed")
}

// Returns whether the clerk was told that it's back.
fn bring_back_alone(opened: Office) -> Bool {
  var office = copy opened
  office.bring_back(1) catch _ { return false }
  true
}

test "whatever fails, an invoice comes back together with its credit notes or not at all" {
  var office = Office.new()
  _ = office.bill("A1", [cartons(40, 2500)])
  office.books.cancel_credit(office.credit("K1", [portion(0, 40)]))
  for number in ["K2", "K3"] { _ = office.credit(number, [portion(0, 1)]) }
  office.cancel(1)

  is_back = simulate(() => sim.with_crashes(() => bring_back_alone(office)))
  Disk.restart(Sim.below(9))
  expect statuses() == [:held, :canceled, :held, :held]
    or (statuses() == [:canceled, :canceled, :canceled, :canceled] and not is_back)
}

test "clerks who bring back an invoice or bill the same at once share no receipt or number" {
  office = with_canceled()
  draft = Draft { header: header(each("a-1", "A2"), 2400), lines: [cartons(40, 2400)] }
  were_done = simulate(only: [], () => tasks.map_index(3, at => {
    if at < 2 { return bring_back_alone(office) }
    var books = copy office.books
    _ = books.save(draft, books.prepare(draft)) catch _ { return false }
    true
  }))

  expect were_done.count(is_done => is_done) == 1 and file_count() == 3
  expect invoice_statuses() == if were_done[2] { [:canceled, :ready] } else { [:held] }
}
