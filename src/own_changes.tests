// What a clerk does in the list, to the invoice or credit note that they have open.
import io
import ./clerk { Clerk, delete, erase, escape, list, page_up, save }
import ./office { Office, receipts_of, statuses }
import ./samples { demo_disk }

with Fs, Disk, FileInfo, FileControl = demo_disk()

// Presses these keys on the first row that `query` finds, and returns the form's screen after that.
fn Clerk.in_list(edit self, query: Str, keys: Str) -> Text {
  _ = @press("{list}{erase}{query}{keys}")
  @press(escape)
}

fn Clerk.cancel(edit self, query: Str) -> Text { @in_list(query, "{delete}y") }

fn Clerk.reopen(edit self, query: Str) -> Text { @press("{list}{erase}{query}\r") }

// A1 is held for its price, with a credit note of 40.00 for each of these numbers.
fn with_a1(credit_notes: [Str]) -> Clerk {
  var clerk = Clerk.new()
  expect clerk.bill_paper("A1", "4501", "40", "2500").contains("#1: Held")
  for number in credit_notes { clerk.credit(number, "0", "40") }
  clerk
}

fn file_count() -> Int { io.list_names("demo/invoices").size }

test "once its only credit note is canceled, an open invoice can be changed and saved" {
  var clerk = with_a1(["K1"])
  expect clerk.reopen("A1").contains("It has credit notes")
  expect not clerk.cancel("K1").contains("It has credit notes")
  expect clerk.press("{page_up}\r{erase}39\r\r\r{save}\r").contains("#1: Held")

  saved = Office.new().invoice(1)
  expect statuses() == [:held, :canceled] and receipts_of(saved) == [("PZ-101", 195)]
  expect saved.notes is [note]
    and note.text.contains("differs by +160.00")
    and note.text.contains("The tolerance is 46.80.")
}

test "another clerk's credit note still stops the save" {
  var ann = with_a1(["K1"])
  _ = ann.reopen("A1")
  var bob = Clerk.new()
  bob.credit("K2", "0", "5")
  _ = ann.cancel("K1")
  expect ann.press("{save}").contains("Another clerk has changed this invoice")
  expect file_count() == 4 and statuses() == [:held, :canceled, :held]
}

test "a clerk who has canceled the open invoice is told so" {
  var clerk = with_a1([])
  _ = clerk.reopen("A1")
  _ = clerk.cancel("A1")
  screen = clerk.press(save)
  expect screen.contains("canceled") and not screen.contains("clerk")
  expect file_count() == 2 and statuses() == [:canceled]
}
