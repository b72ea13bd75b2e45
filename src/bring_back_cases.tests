// Bringing an invoice back from start to finish, keyed as a clerk would.
import ./clerk { Clerk, bring_back, delete, down, erase, escape, free, list, save, with_held_a1 }
import ./office { Office, change_export, file_count, statuses, write_saved_files }
import ./samples { demo_disk }

with Fs, Disk, FileInfo, FileControl = demo_disk()

test "an invoice comes back with its notes, its remark, its receipts and its number" {
  var clerk = Clerk.new()
  _ = clerk.start("A1", "2500", "4501")
  _ = clerk.press("paper\r40\r\r2500\r")
  expect clerk.press("{save}asked Anna\r").contains("#1: Held")
  clerk.cancel("A1")
  expect free() == "350 PCS"
  expect clerk.press("{list}{bring_back}").contains("Bring back invoice #1?")
  expect not clerk.press("n").contains("Bring back") and file_count() == 2

  clerk.bring_back_a1()
  found = clerk.look_up("A1")
  for text in [
    "#1 Held",
    "Remark: asked Anna",
    "in PCS, 200 from PZ-101",
    "Buyer Anna Nowak: Order 4501/1 (A4-80): the price differs by +100.00 PLN",
    "The tolerance is 48.00.",
  ] {
    expect found.contains(text)
  }

  expect free() == "150 PCS" and clerk.press("\rpap\ra-1\r").contains("Repeated number")
}

test "only the credit notes that were canceled with an invoice come back with it" {
  var clerk = with_held_a1()
  clerk.credit("K1", "0", "40")
  clerk.cancel("K1")
  clerk.credit("K2", "0", "12")
  clerk.cancel("A1")
  clerk.bring_back_a1()
  expect statuses() == [:held, :canceled, :held]
  for number in ["A1", "K2"] { expect clerk.look_up(number).contains("differs by +88.00") }

  clerk.credit("K3", "0", "40")
  expect statuses() == [:ready, :canceled, :ready, :ready]
  expect clerk.look_up("A1").contains("2 448.00 of 2 500.00 is left to pay")
}

test "a new price doesn't make an invoice that comes back ready until it's saved again" {
  var clerk = with_held_a1()
  clerk.cancel("A1")
  change_export("orders", "CTN,60.00", "CTN,62.50")
  clerk.bring_back_a1()
  expect statuses() == [:held] and clerk.look_up("A1").contains("differs by +100.00")
  expect clerk.press("{list}\r{save}\r").contains("#1: Ready")
}

test "an invoice can come back twice, and leaves a later one as it is" {
  var clerk = with_held_a1()
  clerk.cancel("A1")
  _ = clerk.start("T1", "1152")
  expect clerk.press("tape\r360\r\r1152\r{save}\r").contains("#2: Ready")
  tape = Office.new().invoice(2)
  clerk.bring_back_a1()
  clerk.cancel("A1")
  clerk.bring_back_a1()

  if each(false, true) { clerk = Clerk.new() }
  found = clerk.look_up("")
  expect found.contains("Invoices (2)") and Office.new().invoice(2) == tape
  expect found.contains(
    "2 VIS PAP T1 2027-01-05 1 152.00 ready 1 VIS PAP A1 2027-01-05 2 500.00 held"
  )
}

test "Ctrl-B says why it does nothing for a held invoice, or a credit note" {
  var clerk = with_held_a1()
  clerk.credit("K1", "0", "40")
  expect clerk.on_row("A1", bring_back).contains("Only a canceled invoice") and file_count() == 2
  clerk.cancel("A1")
  expect clerk.on_row("K1", bring_back).contains("A credit note only comes back with")
  expect file_count() == 3
}

// The program saved these before it could bring an invoice back: A1, then K1, and then the cancel.
const earlier_files = [
  `{"checksum":"53df8f09","version":{"id":1,"revision":1},"status":"held","header":{"company":"VIS","supplier":"PAP","number":"A1","date":"2027-01-05","order":"4501","total":2500.00},"lines":[{"keyed":{"item":"paper","quantity":40.000,"unit":"CTN","amount":2500.00,"order_line":{"company":"VIS","order":"4501","line":1}},"matched":{"order_line":{"company":"VIS","order":"4501","line":1},"base_unit":"PCS","quantity":200.000,"value":2400.0000000,"allocations":[{"receipt":"PZ-101","quantity":200.000,"pack":{"unit":"CTN","size":5}}]}}],"notes":[{"to":"buyer","name":"Anna Nowak","text":"Order 4501/1 (A4-80): the price differs by +100.00 PLN on this invoice, and by +100.00 in the running total. The tolerance is 48.00."}],"remark":""}`,
  `{"checksum":"fa752b19","version":{"id":1,"revision":2},"status":"held","header":{"company":"VIS","supplier":"PAP","number":"A1","date":"2027-01-05","order":"4501","total":2500.00},"lines":[{"keyed":{"item":"paper","quantity":40.000,"unit":"CTN","amount":2500.00,"order_line":{"company":"VIS","order":"4501","line":1}},"matched":{"order_line":{"company":"VIS","order":"4501","line":1},"base_unit":"PCS","quantity":200.000,"value":2400.0000000,"allocations":[{"receipt":"PZ-101","quantity":200.000,"pack":{"unit":"CTN","size":5}}]},"after_credits":{"quantity":40.000,"amount":2460.00}}],"notes":[{"to":"buyer","name":"Anna Nowak","text":"Order 4501/1 (A4-80): the price differs by +60.00 PLN on this invoice, and by +60.00 in the running total. The tolerance is 48.00."}],"remark":"","credit_notes":[{"id":{"invoice":1,"credit_note":1},"status":"held","header":{"company":"VIS","supplier":"PAP","number":"K1","date":"2027-01-07","order":"4501","total":40.00},"lines":[{"line":1,"item":"paper","unit":"CTN","credited":{"quantity":0.000,"amount":40.00},"without_receipt":0.000,"given_back":[]}],"notes":[{"to":"buyer","name":"Anna Nowak","text":"Order 4501/1 (A4-80): the price differs by +60.00 PLN on this invoice, and by +60.00 in the running total. The tolerance is 48.00."}],"remark":""}]}`,
  `{"checksum":"ec23fbe9","version":{"id":1,"revision":3},"status":"canceled","header":{"company":"VIS","supplier":"PAP","number":"A1","date":"2027-01-05","order":"4501","total":2500.00},"lines":[{"keyed":{"item":"paper","quantity":40.000,"unit":"CTN","amount":2500.00,"order_line":{"company":"VIS","order":"4501","line":1}},"matched":{"order_line":{"company":"VIS","order":"4501","line":1},"base_unit":"PCS","quantity":200.000,"value":2400.0000000,"allocations":[{"receipt":"PZ-101","quantity":200.000,"pack":{"unit":"CTN","size":5}}]},"after_credits":{"quantity":40.000,"amount":2460.00}}],"notes":[{"to":"buyer","name":"Anna Nowak","text":"Order 4501/1 (A4-80): the price differs by +60.00 PLN on this invoice, and by +60.00 in the running total. The tolerance is 48.00."}],"remark":"","credit_notes":[{"id":{"invoice":1,"credit_note":1},"status":"canceled","header":{"company":"VIS","supplier":"PAP","number":"K1","date":"2027-01-07","order":"4501","total":40.00},"lines":[{"line":1,"item":"paper","unit":"CTN","credited":{"quantity":0.000,"amount":40.00},"without_receipt":0.000,"given_back":[]}],"notes":[{"to":"buyer","name":"Anna Nowak","text":"Order 4501/1 (A4-80): the price differs by +60.00 PLN on this invoice, and by +60.00 in the running total. The tolerance is 48.00."}],"remark":""}]}`,
]

test "an invoice that an earlier build canceled comes back, and another clerk sees it" {
  write_saved_files(earlier_files)

  var ann = Clerk.new(), bob = Clerk.new()
  expect ann.press("{list}{bring_back}").contains("Bring back invoice #1 and its credit notes?")
  _ = ann.press("y")
  screen = bob.press(list)
  for number in [" A1  ", "K1 for A1"] {
    expect screen.lines().any(row => row.contains(number) and row.contains("held"))
  }

  expect screen.contains("differs by +60.00") and bob.press(down).contains("differs by +60.00")
}

test "Ctrl-B says why it does nothing for a ready invoice, or when nothing is found" {
  var clerk = Clerk.new()
  _ = clerk.bill_paper("A1", "4501", "40", "2400")
  expect clerk.on_row("A1", bring_back).contains("this one is ready")
  expect clerk.on_row("B7", bring_back).contains("No invoice is selected") and file_count() == 1
}

test "Ctrl-B says so if the invoice's receipts have gone, or another clerk was first" {
  var ann = with_held_a1()
  ann.cancel("A1")
  _ = ann.press("{list}{bring_back}")
  var bob = Clerk.new()
  if each(true, false) {
    _ = bob.bill_paper("A2", "4501", "40", "2400")
    expect ann.press("y").contains("It stays canceled: what it had of PZ-101")
  } else {
    bob.bring_back_a1()
    expect ann.press("y").contains("Another clerk has changed this invoice")
  }

  expect file_count() == 3
}

test "the list shows Ctrl-B, which works wherever the focus is, but not under a question" {
  var clerk = with_held_a1()
  expect clerk.press(list).contains("D cancel  B bring back  O reload  Q quit")
  expect clerk.press("{delete}{bring_back}").contains("Cancel invoice #1?")
  expect clerk.press("y{each("", "\t")}{bring_back}y").contains("is back")
}

test "what's being keyed stays, and loses the receipts that come back" {
  var clerk = with_held_a1()
  clerk.cancel("A1")
  _ = clerk.start("A2", "2400")
  expect clerk.press("paper\r40\r\r2400\r").contains("So far: Ready")
  clerk.bring_back_a1()
  expect clerk.press("").contains("So far: Held")
}
