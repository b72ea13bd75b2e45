// Credit notes from start to finish, keyed as a clerk would.
import io
import ./clerk { Clerk, as_one_line, credit, delete, discard, erase, escape, free, list, save }
import ./office {
  Office, change_export, close_order_4501, receipts_of, statuses, write_saved_files,
}
import ./samples { demo_disk }

with Fs, Disk, FileInfo, FileControl = demo_disk()

test "an overcharged invoice becomes ready once its credit notes bring it within the tolerance" {
  var clerk = Clerk.new()
  expect clerk.bill_paper("A1", "4501", "40", "2500").contains("#1: Held")
  clerk.credit("K1", "0", "40")
  expect statuses() == [:held, :held]
  for number in ["A1", "K1"] {
    expect clerk.look_up(number).contains(
      "Buyer Anna Nowak: Order 4501/1 (A4-80): the price differs by +60.00 PLN on this invoice, and by +60.00 in the running total. The tolerance is 48.00."
    )
  }

  clerk.credit("K2", "0", "12")
  expect statuses() == [:ready, :ready, :ready]
  rows = [
    "A1 2027-01-05 2 500.00 ready",
    "K1 for A1 2027-01-07 -40.00 ready",
    "K2 for A1 2027-01-07 -12.00 ready",
  ]
  found = clerk.look_up("A1")
  expect found.contains("200 from PZ-101") and found.contains("2 448.00 of 2 500.00 is left to pay")
  expect rows.all(row => found.contains(row))
  expect rows.map(row => clerk.look_up("credit").contains(row)) == [false, true, true]
}

fn with_freight() -> Clerk {
  var clerk = Clerk.new()
  _ = clerk.start("A1", "4850")
  _ = clerk.press("paper\r80\r\r4800\rfreight\r1\rpcs\r50\r{save}\r")
  expect Office.new().invoice(1).notes.map(note => note.to) == [:buyer, :warehouse]
  clerk
}

test "a credit note for a short delivery and for freight makes the invoice ready" {
  var clerk = with_freight()
  _ = clerk.start_credit("A1", "K1", "650")
  _ = clerk.press("10\r600\r1\r50\r{save}\r")
  expect statuses() == [:ready, :ready]
  expect receipts_of(Office.new().invoice(1)) == [("PZ-101", 200), ("PZ-108", 150)]
  expect clerk.look_up("A1").contains("4 200.00 of 4 850.00 is left to pay")
}

test "freight that isn't credited keeps an invoice and its credit note held until a cancel" {
  var clerk = with_freight()
  clerk.credit("K1", "10", "600")
  saved = Office.new().invoice(1)
  expect statuses() == [:held, :held] and saved.credit_notes[0].notes == saved.notes
  expect saved.notes is [note] and note.to == :buyer and note.text.contains("freight")

  _ = clerk.press("{list}{erase}A1{delete}y{escape}")
  expect statuses() == [:canceled, :canceled] and free() == "350 PCS"
  expect clerk.bill_paper("K1", "4501", "1", "60").contains("#2: Ready")
}

test "a return is credited, and its replacement is billed from the new receipt" {
  var clerk = Clerk.new()
  expect clerk.bill_paper("A2", "4517", "40", "2500").contains("#1: Ready")
  change_export(
    "receipts",
    "2027-01-04,1,PAL",
    "2027-01-04,30,CTN\nVIS,4517,1,PZ-130,2027-01-06,10,CTN",
  )
  clerk.credit("K1", "10", "625")
  expect statuses() == [:ready, :ready]
    and clerk.look_up("A2").contains("1 875.00 of 2 500.00 is left")
  expect clerk.bill_paper("A3", "4517", "10", "625").contains("#2: Ready")
  expect receipts_of(Office.new().invoice(2)) == [("PZ-130", 50)]
}

test "a credit gives back what had no receipt, then what isn't listed, and then the last receipt" {
  (listed, given_back, left) = each(
    ("40", "15 with no receipt, 50 of PZ-108", "50 PCS"),
    ("36", "15 with no receipt, 20 of PZ-101, 30 of PZ-108", "30 PCS"),
  )
  var clerk = Clerk.new()
  expect clerk.bill_paper("A1", "4501", "73", "4380").contains("#1: Ready")
  expect clerk.look_up("A1").contains("15 short")
  change_export("receipts", "40,CTN", "{listed},CTN")
  clerk.credit("K1", "13", "780")
  expect statuses() == [:ready, :ready] and free() == left
  expect clerk.look_up("K1").contains("In PCS, it gives back {given_back} ")
}

test "a return for too little money is held until it's corrected, even if its order is closed" {
  is_order_listed = each(true, false)
  var clerk = Clerk.new()
  expect clerk.bill_paper("A1", "4501", "40", "2400").contains("#1: Ready")
  if not is_order_listed { close_order_4501() }
  clerk.credit("K1", "10", "500")
  expect statuses() == [:ready, :held]
    and clerk.look_up("A1").contains("2 400.00 of 2 400.00 is left")
  expect Office.new().invoice(1).credit_notes[0].notes is [note]
    and note.name == "Anna Nowak"
    and note.text.contains("+100.00 in the running total. The tolerance is 36.00.")
  expect not is_order_listed or free() == "150 PCS"

  _ = clerk.press("{list}{erase}K1\r\r\r{erase}564\r\r{erase}564\r{save}\r")
  expect statuses() == [:ready, :ready]
  expect not is_order_listed or free() == "200 PCS"
}

test "a rebate is paid less, and makes no room for a dearer invoice" {
  var clerk = Clerk.new()
  _ = clerk.bill_paper("A1", "4501", "40", "2400")
  clerk.credit("K1", "0", "240")
  expect statuses() == [:ready, :ready] and clerk.look_up("K1").contains("rebate 240.00")
  expect clerk.look_up("A1").contains("2 160.00 of 2 400.00 is left")
  if each(true, false) {
    expect clerk.bill_paper("A3", "4501", "10", "650").contains("#2: Ready")
  } else {
    expect clerk.bill_paper("A3", "4501", "10", "650.01").contains("#2: Held")
    expect clerk.look_up("A3").contains("+50.01 in the running total")
  }
}

test "a return for too little money uses up an earlier rebate" {
  var clerk = Clerk.new()
  _ = clerk.bill_paper("A1", "4501", "40", "2400")
  clerk.credit("K1", "0", "240")
  review = as_one_line(clerk.review_credit("K2", "10", "540"))
  expect review.contains("uses 60.00 of the earlier rebate")
    and review.contains("Invoice A1 stays ready")
  expect clerk.press("\r").contains("#1.2: Ready")
  expect clerk.look_up("K2").contains("In PCS, it gives back 50 of PZ-101")
  expect clerk.look_up("A1").contains("1 620.00 of 2 400.00 is left to pay")
}

test "a credit for a whole invoice is held if another's price needed its share of the tolerance" {
  var clerk = Clerk.new()
  expect clerk.bill_paper("A1", "4501", "50", "3000").contains("#1: Ready")
  expect clerk.bill_paper("A2", "4501", "20", "1250").contains("#2: Ready")
  clerk.credit("K1", "50", "3000")
  expect statuses() == [:ready, :held]
  expect Office.new().invoice(1).credit_notes[0].notes is [note]
    and note.text.contains("+50.00 in the running total. The tolerance is 24.00.")
  expect clerk.look_up("A1").contains("3 000.00 of 3 000.00 is left to pay")
}

test "a credit note can't exceed what's left or repeat a number, even if two clerks key one" {
  var ann = Clerk.new()
  _ = ann.bill_paper("A1", "4501", "40", "2400")
  ann.credit("K1", "30", "1000")
  expect statuses() == [:ready, :held]
  for (count, amount) in [("11", "660"), ("10", "1400.01")] {
    expect ann.review_credit("K2", count, amount).contains("only 10 CTN and 1 400.00 left")
    _ = ann.press("{discard}y")
  }

  for number in ["k-1", "a 1"] {
    expect ann.press("{list}{erase}A1{credit}{number}\r").contains("Repeated number")
    expect ann.press("{discard}y\rpap\r{number}\r").contains("Repeated number")
    _ = ann.press("{discard}y")
  }

  _ = ann.press("{list}{erase}K1{credit}")
  expect ann.app.screen == :invoices and not ann.app.has_unsaved_work()
  _ = ann.press("{delete}y")

  var bob = Clerk.new()
  expect ann.review_credit("K2", "30", "1800").contains("Ready for approval")
  expect bob.review_credit("K3", "30", "1800").contains("Ready for approval")
  expect ann.press("\r").contains("#1.2: Ready")
    and bob.press("\r").contains("only 10 CTN and 600.00 left")
  expect statuses() == [:ready, :canceled, :ready]
}

// The program saved these before it had credit notes. A1 is ready, and A2 is held.
const earlier_files = [
  `{"checksum":"5488038a","version":{"id":1,"revision":1},"status":"ready","header":{"company":"VIS","supplier":"PAP","number":"A1","date":"2027-01-05","order":"4501","total":2400.00},"lines":[{"keyed":{"item":"paper","quantity":40.000,"unit":"CTN","amount":2400.00,"order_line":{"company":"VIS","order":"4501","line":1}},"matched":{"order_line":{"company":"VIS","order":"4501","line":1},"base_unit":"PCS","quantity":200.000,"value":2400.0000000,"allocations":[{"receipt":"PZ-101","quantity":200.000,"pack":{"unit":"CTN","size":5}}]}}],"notes":[],"remark":""}`,
  `{"checksum":"017184cd","version":{"id":2,"revision":1},"status":"held","header":{"company":"VIS","supplier":"PAP","number":"A2","date":"2027-01-05","order":"4517","total":2500.00},"lines":[{"keyed":{"item":"paper","quantity":40.000,"unit":"CTN","amount":2500.00,"order_line":{"company":"VIS","order":"4517","line":1}},"matched":{"order_line":{"company":"VIS","order":"4517","line":1},"base_unit":"PCS","quantity":200.000,"value":2500.0000000,"allocations":[]}}],"notes":[{"to":"warehouse","name":"Wieliczka","text":"Order 4517/1 (A4-80): no receipt for 200 PCS on this invoice, and for 200 in the running total. The tolerance is 0. Receipt PZ-101 is frozen, since order 4501/1 was invoiced for it and has lost it."}],"remark":""}`,
]

test "crediting an earlier build's invoice for the wrong order frees its moved receipt" {
  change_export("receipts", "VIS,4517,1,PZ-121,2027-01-04,1,PAL\n", "")
  change_export("receipts", "4501,1,PZ-101", "4517,1,PZ-101")
  write_saved_files(earlier_files)

  var clerk = Clerk.new()
  clerk.credit("K1", "40", "2400")
  expect statuses() == [:ready, :ready]
    and clerk.look_up("A1").contains(" 0.00 of 2 400.00 is left")
  expect clerk.press("{list}{erase}A2\r{save}\r").contains("#2: Ready")
  expect receipts_of(Office.new().invoice(2)) == [("PZ-101", 200)]
  expect clerk.press("\rpap\rA1\r").contains("Repeated number")
}

test "an invoice with no credit notes is saved just as it was before" {
  var clerk = Clerk.new()
  _ = clerk.bill_paper("A1", "4501", "40", "2400")
  expect io.read_text("demo/invoices/0000001.json") == "{earlier_files[0]}\n"
}
