import io
import unicode
import ./clerk { Clerk, delete, down, erase, escape, list, page_up, save }
import ./invoice { Status }
import ./office { Office, cartons, drop_rows, portion, statuses }
import ./samples { demo_disk }

with Fs, Disk, FileInfo, FileControl = demo_disk()

// Invoice 1 is ready, and 2 is held because 30 of its 80 cartons haven't arrived.
fn with_invoices() -> Clerk {
  var clerk = Clerk.new()
  for (number, count, amount) in [("FV/1", "20", "1200"), ("FV/22", "80", "4800")] {
    _ = clerk.start(number, amount)
    _ = clerk.press("paper\r{count}\r\r{amount}\r{save}\r")
  }

  clerk
}

fn Clerk.invoice_statuses(self) -> List<Status> {
  @app.books.ledger.invoices.map(saved => saved.status)
}

fn Clerk.listed(self) -> List<Int> { @app.listed.map(id => id.invoice) }

test "the list shows the selected invoice's notes and receipts" {
  var clerk = with_invoices()
  expect clerk.press(list)
    .contains("Warehouse Skawina: Order 4501/1 (A4-80): no receipt for 150 PCS")
  expect clerk.press(down).contains("100 from PZ-101")
}

test "invoices are found by number, status or who has to act" {
  (query, ids): (Str, List<Int>) = each(
    ("", [2, 1]),
    ("fv-22", [2]),
    ("pap READY", [1]),
    ("skawina", [2]),
    ("#1", [1]),
    ("buyer", []),
  )
  var clerk = with_invoices()
  _ = clerk.press("{list}{query}")
  expect clerk.listed() == ids
}

// Invoice 1 is from Papirus Hurt, and 2 is from Młyny Małopolskie. Both are ready.
fn with_two_suppliers() -> Clerk {
  var clerk = Clerk.new()
  _ = clerk.start("A1", "2400")
  _ = clerk.press("paper\r40\r\r2400\r{save}\r")
  _ = clerk.press("\rmly\rM1\r5.1.2027\r\r3700\rflour\r2\r\r3700\r{save}\r")
  expect clerk.invoice_statuses() == [:ready, :ready]
  clerk
}

fn Clerk.find(edit self, query: Str) -> List<Int> {
  _ = @press("{list}{erase}{query}")
  @listed()
}

test "invoices are found by their supplier's name" {
  (query, ids): (Str, List<Int>) = each(
    ("papirus", [1]),
    ("hurt A1", [1]),
    ("papirus ready", [1]),
    ("MŁYNY", [2]),
    ("papirus held", []),
  )
  var clerk = with_two_suppliers()
  expect clerk.find(query) == ids
}

test "any part of the latest name finds just that supplier's invoices, in either case" {
  name = each("Żółć&Źdźbło", "#9-Qux", "O'Quinn", "Gęś")
  var clerk = with_two_suppliers()
  io.save("demo/suppliers.csv", "supplier,name\nPAP,PAP\nMLY,Firma {name}\nSRU,{name}")
  expect clerk.find("młyny") == []

  letters = name.char_list().map(char => "{char}")
  for from in 0..letters.size {
    for to in from + 3..=letters.size {
      part = letters[from..to].join("")
      for word in [unicode.upper(part), unicode.lower(part), unicode.nfd(part)] {
        expect clerk.find(word) == [2] and clerk.find("{word} A1") == []
      }
    }
  }
}

test "a supplier that has left the export is still found by its code" {
  var clerk = with_two_suppliers()
  drop_rows(["suppliers", "orders"], "MLY,")
  expect clerk.find("mly") == [2] and clerk.find("młyny") == []
}

fn is_found_by_its_number(number: Str) -> Bool {
  var clerk = Clerk.new()
  _ = clerk.start(number, "60")
  _ = clerk.press("paper\r1\r\r60\r{save}\r{list}{number}")
  clerk.listed() == [1]
}

test "a number that begins with # is found" { expect is_found_by_its_number("#77") }

test "a number is found with any punctuation, anywhere" {
  mark = each("#", "/", ".", "–")
  expect is_found_by_its_number(
    each("{mark}77", "FV {mark}77", "FV {mark} 77", "FV{mark}77", "77{mark}")
  )
}

test "a held invoice is reopened and saved as ready once the goods arrive" {
  var clerk = with_invoices()
  io.append_lines("demo/receipts.csv", "VIS,4501,1,PZ-130,2027-01-06,30,CTN\n")
  expect clerk.press("{list}\r").contains("So far: Ready for approval")
  expect clerk.press("{save}\r").contains("invoice #2: Ready for approval")
  expect clerk.invoice_statuses() == [:ready, :ready]
}

test "a held invoice's header and lines can be corrected" {
  var clerk = with_invoices()
  expect clerk.press("{list}\r{escape}").contains("Held invoice #2")
  _ = clerk.press("{erase}3000\r{page_up}\r{erase}50\r\r{erase}3000\r{save}\r")
  expect clerk.invoice_statuses() == [:ready, :ready]
}

test "a held invoice is canceled after a y" {
  var clerk = with_invoices()
  _ = clerk.press("{list}{delete}n")
  expect clerk.invoice_statuses() == [:ready, :held]
  expect clerk.press("{delete}y").contains("is canceled")
    and clerk.invoice_statuses() == [:ready, :canceled]
}

test "a ready invoice can't be reopened or canceled" {
  var clerk = with_invoices()
  expect clerk.press("{list}{down}{each("\r", delete)}").contains("Only a held invoice")
}

test "a look at the list leaves what's being keyed as it was" {
  var clerk = with_invoices()
  _ = clerk.start("FV/3", "3.20")
  expect clerk.press("tape\r1{list}\r").contains("First save or discard")
  expect clerk.press(escape).contains("1 PCS: 1 from PZ-101")
  _ = clerk.press("{escape}{escape}{list}")
  expect clerk.press(escape).contains("Invoice number")
}

test "two clerks can't both correct one invoice" {
  var ann = with_invoices(), bob = Clerk.new()
  _ = bob.press("{list}\r{save}")
  _ = ann.press("{list}\r{save}\r")
  expect bob.press("\r").contains("Another clerk has changed this invoice")
}

// A1 is ready, with a ready K1 and a held K2. B7 is held, with a held K3.
fn with_credit_notes() -> Clerk {
  var office = Office.new()
  _ = office.bill("A1", [cartons(40, 2400)])
  _ = office.credit("K1", [portion(10, 700)])
  _ = office.credit("K2", [portion(10, 100)])
  _ = office.bill("B7", [cartons(10, 900)])
  _ = office.save_credit(office.draft(2, "K3", [portion(0, 5)]))
  Clerk.new()
}

test "a credit note is found by its own number or status, its invoice's number, or the word credit" {
  (query, labels): (Str, Str) = each(
    ("", "2 2.1 1 1.1 1.2"),
    ("CREDIT", "2.1 1.1 1.2"),
    ("a-1", "1 1.1 1.2"),
    ("k2", "1.2"),
    ("credit held", "2.1 1.2"),
    ("papirus ready", "1 1.1"),
    ("A1 nowak", "1.2"),
    ("#1", "1 1.1 1.2"),
    ("#1.2", "1.2"),
  )
  var clerk = with_credit_notes()
  _ = clerk.press("{list}{query}")
  expect clerk.app.listed.map(id => id.label()).join(" ") == labels
}

test "an invoice shows its credit notes, and a credit note shows what it does" {
  var clerk = with_credit_notes()
  screen = clerk.press("{list}A1")
  expect screen.lines().any(row => row.contains("K1 for A1") and row.contains("-700.00"))
  expect screen.contains("1 700.00 of 2 400.00 is left to pay")
    and screen.contains("K2, -100.00, held")
  expect clerk.press(down).contains("credits 10 CTN, 700.00, rebate 100.00. In PCS, it gives back")
  expect clerk.press(down).contains("Buyer Anna Nowak: Order 4501/1")
}

test "only a held credit note is canceled, and its invoice stays as it is" {
  var clerk = with_credit_notes()
  expect clerk.press("{list}K1{delete}").contains("Only a held credit note")
  expect clerk.press("{erase}K2{delete}y").contains("#1.2 is canceled")
  expect statuses() == [:ready, :ready, :canceled]
  expect clerk.press("{erase}K3{delete}y{erase}B7").contains("Save it again")
}

test "the clerk is told that an invoice's credit notes are canceled with it" {
  var clerk = with_credit_notes()
  expect clerk.press("{list}B7{delete}").contains("Cancel invoice #2 and its credit notes")
}
