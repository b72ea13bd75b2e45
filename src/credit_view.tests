import ./clerk { Clerk, credit, delete, discard, down, erase, escape, list, quit, save, up }
import ./matching { Draft }
import ./office { Office, cartons, freight, portion, statuses }
import ./samples { demo_disk }

with Fs, Disk, FileInfo, FileControl = demo_disk()

// A1 is held, for its freight.
fn with_invoice() -> Clerk {
  var office = Office.new()
  _ = office.bill("A1", [cartons(40, 2400), freight()])
  Clerk.new()
}

test "a credit note is keyed against any of the lines, reviewed, and saved with a remark" {
  var clerk = with_invoice()
  screen = clerk.start_credit("A1", "K1", "50")
  expect screen.lines()
    .any(row => row.contains("A4-80") and row.contains("40 CTN") and row.contains("2 400.00"))
  expect clerk.press("{each("\r\r", down)}1\r50,00\r").contains("Keyed 50.00 of 50.00 PLN")
  expect clerk.press(save).contains("Invoice A1 becomes ready") and statuses() == [:held]
  expect clerk.press("By mail\r")
    .contains("K1 is saved as credit note #1.1: Ready for approval. Invoice #1 is ready.")
  expect Office.new().invoice(1).credit_notes is [note]
    and (note.remark, "{note.header.date}") == ("By mail", "2027-01-07")
    and note.lines.map(line => (line.line, line.credited)) == [(2, portion(1, 50))]
  expect not clerk.app.has_unsaved_work()
}

test "a field that's wrong keeps the focus" {
  (keys, name, message) = each(
    ("/\r", "number", "needs a letter or a digit"),
    ("a 1\r", "number", "invoice #1 is A1"),
    ("K1\r31.2.2027\r", "date", "Key the date"),
    ("K1\r7.1.2027\r-5\r", "total", "Key an amount"),
    ("K1\r7.1.2027\r5\r-1\r5\r", "quantity", "Key a quantity of 0 or more"),
    ("K1\r7.1.2027\r5\r0\r-5\r", "amount", "Key an amount"),
    ("K1\r7.1.2027\r5\r41\r5\r", "quantity", "only 40 CTN and 2 400.00 left"),
    ("K1\r7.1.2027\r5\r0\r2400.01\r", "amount", "only 40 CTN and 2 400.00 left"),
  )
  var clerk = with_invoice()
  expect clerk.press("{list}{credit}{keys}").contains(message) and clerk.focus() == name
}

test "the review goes back to a line that was passed over with a mistake" {
  var clerk = with_invoice()
  _ = clerk.start_credit("A1", "K1", "50")
  expect clerk.press("{down}2\r50{up}{save}").contains("Line 2 has only 1 PCS and 50.00 left")
  expect clerk.press("{erase}1{save}").contains("Save credit note K1 for -50.00")
}

test "a keyed credit note has to credit something, and add up" {
  var clerk = with_invoice()
  _ = clerk.start_credit("A1", "K1", "0")
  expect clerk.press(save).contains("has to credit")
  expect clerk.press("0\r5\r{save}").contains("don't add up")
}

test "a held credit note is reopened as it was keyed" {
  var office = Office.new()
  _ = office.bill("A1", [cartons(40, 2400)])
  before = office.credit("K1", [portion(10.5, 1)])
  var clerk = Clerk.new()
  expect clerk.press("{list}K1\r").contains("Held credit note #1.1")
  expect clerk.press("\r\r\r\r\r{save}\r").contains("saved as credit note #1.1")
  expect Office.new().invoice(1).credit_notes == [before]
}

test "a canceled invoice can't be credited" {
  var clerk = with_invoice()
  expect clerk.press("{list}{delete}y{credit}").contains("Only a held or ready invoice")
}

test "what's keyed outlasts a look at the list, and is only dropped after a y" {
  var clerk = with_invoice()
  _ = clerk.start_credit("A1", "K1", "50")
  expect clerk.press("0\r50{list}{each(credit, "\r")}")
    .contains("First save or discard the credit note")
  expect clerk.press("{escape}{quit}").contains("Quit without saving this credit note?")
  expect clerk.press("n").contains("Keyed 50.00 of 50.00")
  expect clerk.press("{each(escape, discard)}y").contains("New invoice") and statuses() == [:held]
}

test "a credit note isn't saved against lines that another clerk has changed meanwhile" {
  var clerk = with_invoice(), other = Office.new()
  _ = clerk.start_credit("A1", "K1", "50")
  _ = other.save(Draft { ..Draft.of(other.invoice(1)), lines: [cartons(30, 2450)] })
  expect clerk.press("\r\r1\r50\r{save}").contains("Another clerk has changed this invoice")
}
