import io
import ./clerk { Clerk, as_one_line, delete, down, erase, escape, list, page_down, page_up, save }
import ./office { Office, cartons, freight, portion, receipts_of, statuses }
import ./samples { demo_disk }

with Fs, Disk, FileInfo, FileControl = demo_disk()

fn started() -> Clerk {
  var clerk = Clerk.new()
  _ = clerk.start("FV/1", "3000")
  clerk
}

test "the receipts are proposed as soon as the quantity is keyed" {
  var clerk = started()
  expect clerk.press("paper\r50").contains("50 CTN = 250 PCS: 200 from PZ-101, 50 from PZ-108")
  screen = clerk.press("\r\r3000\r")
  expect screen.contains("Keyed 3 000.00 of 3 000.00 PLN") and screen.contains("Ready for approval")
  expect clerk.focus() == "item"
}

test "the price and the quantity are judged apart" {
  var clerk = started()
  screen = clerk.press("paper\r80\r\r4810")
  expect screen.contains("HOLD No receipt 50 PCS") and screen.contains("ok   Price diff +10.00 PLN")
}

test "the running total is shown against today's receipts" {
  var clerk = started()
  _ = clerk.press("paper\r50\r\r3000\r{save}\r")
  io.save("demo/receipts.csv", io.read_text("demo/receipts.csv").replace("4501,1,", "4599,1,"))
  screen = clerk.press("\rpap\rFV/2\r5.1.2027\r4501\r60\rpaper\r1")
  expect screen.contains("HOLD No receipt 5 PCS") and screen.contains("running total 255")
}

test "the arrows choose another order line, or none" {
  var clerk = started()
  expect clerk.press("paper\r10{down}").contains("50 from PZ-121")
  expect clerk.press(down).contains("With no order line")
}

test "a unit that the order doesn't have is pointed out" {
  var clerk = started()
  expect clerk.press("paper\r10\rbox").contains("doesn't say what that unit holds")
}

test "a line with a bad number stays in the fields" {
  var clerk = started()
  expect clerk.press("paper\r0\r\r60\r").contains("Key a quantity") and clerk.focus() == "quantity"
}

test "Page Up goes to an earlier line, but not from one that's half keyed" {
  var clerk = started()
  expect clerk.press("paper\r1\r\r60\rtape{page_up}").contains("First finish this line")
  _ = clerk.press(escape)
  expect clerk.press("{page_up}\r\r\r{erase}61\r").contains("Keyed 61.00")
  expect clerk.press("{page_up}{delete}").contains("Keyed 0.00")
}

test "the header can be corrected without losing the lines" {
  var clerk = started()
  expect clerk.press("paper\r1\r\r60\r{escape}").contains("Invoice number")
  expect clerk.press("{erase}60\r").contains("Keyed 60.00 of 60.00")
}

test "a line keeps its order line when it's corrected after the description has changed" {
  var clerk = started()
  _ = clerk.press("paper\r40\r\r3000\r{save}\r")
  chosen = copy clerk.app.books.ledger.invoices[0].lines[0].keyed.order_line
  io.save("demo/orders.csv", io.read_text("demo/orders.csv").replace("Paper", "Papier"))
  _ = clerk.press("{list}\r{page_up}\r{erase}48\r\r\r")
  expect chosen is not none
    and clerk.app.lines is some(form)
    and form.draft.lines[0].order_line == chosen
}

test "two orders with long numbers can be told apart" {
  io.save("demo/orders.csv", io.read_text("demo/orders.csv").replace(",45", ",ZAM/2026/12/45"))
  var clerk = started()
  screen = clerk.press("paper")
  expect screen.contains("ZAM/2026/12/4501/1") and screen.contains("ZAM/2026/12/4517/1")
}

test "a fourth partial delivery can be seen as the line is keyed" {
  for number in 1..=2 {
    io.append_lines("demo/receipts.csv", "VIS,4501,1,PZ/2026/12/000{number},2026-12-20,10,PCS\n")
  }

  var clerk = started()
  expect clerk.press("paper\r74\r\r4440").contains("PZ/2026/12/0002")
}

test "a line's order and figures are shown whole, up to millions" {
  (prefix, pieces, amount) =
    (each("", "45000", "ZAM/2026/12/"), each(1, 98_765, 654_321), each(1, 9_876_543))
  io.save("demo/orders.csv", io.read_text("demo/orders.csv").replace(",45", ",{prefix}45"))
  var clerk = started()
  screen = clerk.press("LBL\r{pieces}\r\r{amount}\r")
  line = clerk.app.lines?.matched.lines.first() else panic("the line was accepted")
  matched = line.matched else panic("the line is matched")
  row = screen.lines()[2]
  expect row.contains("{prefix}4517/2") and row.contains(money_text(line.keyed.amount))
  expect row.contains(signed(matched.totals(line.keyed.amount).price_difference()))

  // None have arrived, so it's also the quantity that has no receipt.
  expect row.count("{quantity_text(line.keyed.quantity)} PCS") == 2
}

test "every receipt can be seen before the invoice is saved, however many there are" {
  count = each(1, 5, 90)
  numbers = List.filled_by(count, at => "PZ/2026/{at.zero_pad(3)}")
  for number in numbers {
    io.append_lines("demo/receipts.csv", "VIS,4517,2,{number},2026-12-20,1,PCS\n")
  }

  var clerk = started()
  keying = clerk.press("LBL\r{count}\r\r3000")
  expect keying.contains("ok   No receipt") and keying.contains("HOLD Price diff")

  var seen = clerk.press("\r{save}")
  for _ in 0..3 { seen += clerk.press(page_down) }
  expect numbers.filter(number => not seen.contains(number)) == []
  expect clerk.press("\r").contains("is saved as")
}

// A1 is held, since it's on the wrong order. Its freight and 10 of its 50 cartons are credited.
fn reopened_with_credit() -> Clerk {
  var office = Office.new()
  _ = office.bill("A1", [cartons(50, 3125), freight()])
  _ = office.credit("K1", [portion(10, 625), portion(1, 50)])
  var clerk = Clerk.new()
  expect clerk.press("{list}\r").contains("only its order lines and its remark can change")
  clerk
}

test "a credited invoice is shown net, and its order lines and remark can be changed" {
  var clerk = reopened_with_credit()
  expect clerk.press(page_up).contains("It's wholly credited")
  screen = clerk.press(page_up)
  expect screen.contains("50 CTN = 250 PCS, or 200 PCS net of credits: 200 from PZ-101")
  expect screen.contains("HOLD Price diff +100.00")

  expect clerk.press("{erase}paper\r\r\r\r{save}").contains("2 500.00 of 3 175.00 is left")
  _ = clerk.press("Other order\r")
  saved = Office.new().invoice(1)
  expect statuses() == [:ready, :ready] and saved.remark == "Other order"
  expect saved.lines[0].keyed.item == "A4-80" and receipts_of(saved) == [("PZ-121", 200)]
}

test "a credited invoice's header, quantities, units and amounts can't be changed" {
  var clerk = reopened_with_credit()
  before = clerk.app.lines?.draft
  first = "{page_up}{page_up}"
  _ = clerk.press(
    each(
      "tape\r1\r\r3.20\r",
      "{first}\r{erase}5\r\r\r",
      "{first}\r\r{erase}pcs\r\r",
      "{first}\r\r\r{erase}1\r",
      "{first}{delete}",
      escape,
    )
  )
  expect clerk.app.message?.text.contains("only its order lines") == true
  expect clerk.app.screen == :lines and clerk.app.lines?.draft == before
}

test "a company's own currency and percentage apply, to the cent" {
  (amount, status) = each(("175.10", "Ready"), ("175.11", "Held"))
  var clerk = Clerk.new()
  _ = clerk.start("E1", amount, supplier: "sru", company: "elb")
  expect clerk.press("screw\r5\rctn\r{amount}\r{save}\r").contains("#1: {status}")

  saved = Office.new().invoice(1)
  expect receipts_of(saved) == [("WE-3307", 10_000)]
  expect status == "Ready"
    or (saved.notes is [note]
      and note.name == "Jonas Weber"
      and note.text.contains("the price differs by +5.11 EUR")
      and note.text.ends_with("The tolerance is 5.10."))
}

test "more than was ordered is shown as the line is keyed, and holds the invoice for the buyer" {
  var clerk = Clerk.new()
  _ = clerk.start("H1", "4510", supplier: "sru", company: "tat")
  screen = as_one_line(clerk.press("hinge\r11\rctn\r4510"))
  expect screen.contains("HOLD More than ordered running total 100 allowed 0")
  expect clerk.press("\r{save}\r").contains("#1: Held")

  saved = Office.new().invoice(1)
  expect receipts_of(saved) == [("PZ-55", 1100)]
  expect saved.notes is [note]
    and note.name == "Ewa Król"
    and note.text.contains("1 100 PCS are billed in the running total, but 1 000 were ordered")
}
