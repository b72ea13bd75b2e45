import io
import ./books { Books }
import ./clerk { Clerk, discard, escape, quit, save }
import ./samples { demo_disk }

with Fs, Disk, FileInfo, FileControl = demo_disk()

fn with_line(number: Str, count: Str, amount: Str) -> Clerk {
  var clerk = Clerk.new()
  _ = clerk.start(number, amount)
  _ = clerk.press("paper\r{count}\r\r{amount}\r")
  clerk
}

fn saved() -> List<Invoice> { Books.open("demo").ledger.invoices }

test "an invoice is saved after a review, and the form is ready for the next" {
  var clerk = with_line("FV/1", "50", "3000")
  expect clerk.press(save).contains("can't be changed") and saved().is_empty()
  expect clerk.press("\r").contains("FV/1 is saved as invoice #1: Ready for approval.")
  expect saved().size == 1 and clerk.focus() == "company" and not clerk.app.has_unsaved_work()
}

test "a held invoice is saved with its notes and the clerk's remark" {
  var clerk = with_line("FV/1", "80", "4700")
  screen = clerk.press(save)
  expect screen.contains("Buyer Anna Nowak:") and screen.contains("Warehouse Skawina:")
  expect clerk.press("Driver says 80\r").contains("#1: Held.")
  expect saved() is [held] and held.notes.size == 2 and held.remark == "Driver says 80"
}

test "a repeated number is caught as soon as it's keyed, even if another clerk just saved it" {
  var ann = with_line("FV/1/2027", "1", "60"), bob = Clerk.new()
  _ = ann.press("{save}\r")
  expect bob.press("tat\rpap\rfv 1-2027\r").contains("invoice #1 is FV/1/2027")
    and bob.focus() == "number"
}

test "two clerks who key the same invoice can't both save it" {
  var ann = with_line("FV/1", "1", "60"), bob = with_line("FV.1", "1", "60")
  _ = bob.press(save)
  _ = ann.press("{save}\r")
  expect bob.press("\r").contains("Repeated number") and saved().size == 1
}

test "a clerk whose receipts have just been taken sees the new match" {
  var ann = with_line("A", "70", "4200"), bob = with_line("B", "70", "4200")
  _ = bob.press(save)
  _ = ann.press("{save}\r")
  screen = bob.press("\r")
  expect screen.contains("Not saved") and screen.contains("So far: Held") and saved().size == 1
}

test "lines that don't add up, or one that's half keyed, aren't saved" {
  var clerk = with_line("FV/1", "1", "60")
  expect clerk.press("tape{save}").contains("First finish this line")
  expect clerk.press("\r1\r\r3.20\r{save}").contains("don't add up")
}

test "after a failed save, the invoice is still there to save again" {
  var clerk = with_line("FV/1", "1", "60")
  Fs.free_bytes = 0
  expect clerk.press("{save}\r").contains("The save failed")
  Fs.free_bytes = 1_000_000
  expect clerk.press("{save}\r").contains("saved as invoice #1")
}

test "a clerk isn't told that a save failed when the invoice is in the folder" {
  io.make_folders("demo/invoices")
  var were_doubtful = 0
  for good_syncs in 0..6 {
    var clerk = with_line("FV/{good_syncs}", "1", "60")
    before = saved().size
    Fs.syncs_before_failure = good_syncs
    screen = clerk.press("{save}\r")
    Fs.syncs_before_failure = none
    expect screen.contains("The save failed") == (saved().size == before)
    if screen.contains("may have been saved") { were_doubtful += 1 }
  }

  expect were_doubtful > 0
}

test "an order that leaves the export while it's being keyed holds the invoice" {
  var clerk = with_line("FV/1", "1", "60")
  io.save("demo/orders.csv", io.read_text("demo/orders.csv").replace("4501", "4502"))
  expect clerk.press(save).contains("matched: no order line was found")
}

test "unsaved work is only dropped after a y" {
  var clerk = with_line("FV/1", "1", "60")
  expect clerk.press(each(quit, "\x03")).contains("Quit without saving")
  expect clerk.press("\r{escape}{discard}n").contains("Keyed 60.00")
    and not clerk.session.has_quit()
  _ = clerk.press("{discard}y{quit}")
  expect clerk.session.has_quit() and saved().is_empty()
}
