// What a clerk does in the list, to the invoice or credit note that they have open.
import random
import ./clerk { Clerk, bring_back, delete, erase, escape, list, page_up, save, with_held_a1 }
import ./invoice { Status }
import ./office { Office, change_export, file_count, receipts_of, statuses }
import ./samples { demo_disk }

with Fs, Disk, FileInfo, FileControl = demo_disk()

test "once its only credit note is canceled, an open invoice can be changed and saved" {
  var clerk = with_held_a1(["K1"])
  expect clerk.reopen("A1").contains("It has credit notes")
  clerk.cancel("K1")
  expect not clerk.press("").contains("It has credit notes")
  expect clerk.press("{page_up}\r{erase}39\r\r\r{save}\r").contains("#1: Held")

  saved = Office.new().invoice(1)
  expect statuses() == [:held, :canceled] and receipts_of(saved) == [("PZ-101", 195)]
  expect saved.notes is [note]
    and note.text.contains("differs by +160.00")
    and note.text.contains("The tolerance is 46.80.")
}

test "another clerk's credit note still stops the save" {
  var ann = with_held_a1(["K1"])
  _ = ann.reopen("A1")
  var bob = Clerk.new()
  bob.credit("K2", "0", "5")
  ann.cancel("K1")
  expect ann.press("{save}").contains("Another clerk has changed this invoice")
  expect file_count() == 4 and statuses() == [:held, :canceled, :held]
}

test "a clerk who has canceled the open invoice is told so" {
  var clerk = with_held_a1()
  _ = clerk.reopen("A1")
  clerk.cancel("A1")
  screen = clerk.press(save)
  expect screen.contains("canceled") and not screen.contains("clerk")
  expect file_count() == 2 and statuses() == [:canceled]
}

test "a clerk who has canceled the open credit note is told so" {
  var clerk = with_held_a1(["K1"])
  expect statuses() == [:held, :held]
  _ = clerk.reopen("K1")
  clerk.cancel("K1")
  expect clerk.press(save).contains("Credit note #1.1 is canceled, so it can't be saved again.")
  expect file_count() == 3
}

test "canceling one credit note keeps what's keyed, and the others still count" {
  var clerk = with_held_a1(["K1", "K2"], "2700")
  _ = clerk.reopen("A1")
  _ = clerk.press("{page_up}{erase}A4")
  clerk.cancel("K1")
  expect clerk.press("").contains("+260.00") and clerk.app.lines?.fields.item == "A4"
  expect clerk.press("\r{erase}39\r\r\r").contains("It has credit notes")
}

test "an open invoice's header says that it's canceled, and can be corrected once it's back" {
  var clerk = with_held_a1()
  _ = clerk.reopen("A1")
  _ = clerk.press(escape)
  clerk.cancel("A1")
  expect clerk.press("\r").contains("Invoice #1 is canceled")
  clerk.bring_back_a1()
  expect clerk.press("\r\r{erase}A2\r\r\r\r{save}\r").contains("A2 is saved as invoice #1")
}

test "credit notes that come back fit the lines that were saved, and no others" {
  var clerk = with_held_a1(["K1"])
  _ = clerk.reopen("A1")
  clerk.cancel("A1")
  _ = clerk.press("{page_up}\r\r\r{erase}1\r")
  clerk.bring_back_a1()
  expect clerk.press(save).contains("It has credit notes")
  expect clerk.press("{page_up}\r\r\r{erase}2500\r{save}\r").contains("#1: Held")
  expect statuses() == [:held, :held]
}

test "a cancel that wasn't confirmed is still the clerk's own" {
  var clerk = with_held_a1(["K1"])
  _ = clerk.reopen("A1")
  _ = clerk.press("{list}{erase}K1{delete}")
  Fs.syncs_before_failure = each(0..6)
  _ = clerk.press("y")
  Fs.syncs_before_failure = none
  before = statuses()
  _ = clerk.press(escape)
  expect clerk.press("{save}\r").contains("#1: Held") and statuses() == before
}

test "a save that wasn't confirmed is still the clerk's own" {
  var clerk = with_held_a1(["K1"], "2700")
  change_export("orders", "CTN,60.00", "CTN,66.50")
  _ = clerk.reopen(each("A1", "K1"))
  _ = clerk.press(save)
  Fs.syncs_before_failure = each(0..6)
  is_doubtful = clerk.press("\r").contains("may have been saved")
  Fs.syncs_before_failure = none
  expect clerk.press(save).contains("You have saved") == is_doubtful
}

type Who = ann | bob

// Ann, who has something open, and Bob cancel and bring back at random. Returns who made each
// change, with its query and the statuses after it.
fn meddle(edit ann: Clerk, seed: u64) -> List<(Who, Text, List<Status>)> {
  var rng = random.new(seed), bob = Clerk.new(), changes = List<(Who, Text, List<Status>)>()
  for _ in 0..rng.below(6) {
    who: Who = if rng.below(4) == 0 { :bob } else { :ann }
    edit clerk = if who == :ann { ann } else { bob }
    (query, key) =
      [("K1", delete), ("K2", delete), ("A1", delete), ("A1", bring_back)][rng.below(4)]
    files = file_count()
    _ = clerk.press("{list}{erase}{query}{key}")
    if clerk.app.dialog is not none { _ = clerk.press("y") }
    _ = clerk.press(escape)
    if file_count() > files { changes.push((who, query, statuses())) }
  }

  changes
}

// Ann saves. `stopped_by` is who should have kept her from that.
fn expect_save(edit ann: Clerk, stopped_by: Who?) {
  (files, before) = (file_count(), statuses())
  var screen = ann.press(save)
  if ann.app.dialog is not none { screen = ann.press("\r") }
  expect statuses() == before
  expect screen.contains("clerk") == (stopped_by == some(:bob))
  expect screen.contains("is canceled") == (stopped_by == some(:ann))
  expect file_count() == files + if stopped_by is none { 1 } else { 0 }
}

test "an open invoice follows the clerk's own changes, and is never saved over another's" (
  seed: u64,
) {
  var ann = with_held_a1(["K1", "K2"], "2700")
  _ = ann.reopen("A1")
  changes = meddle(edit ann, seed)
  is_alone = changes.all(change => change.0 == :ann)
  if is_alone {
    expect ann.press("").contains("It has credit notes") == statuses()[1..].has(:held)
  }

  expect_save(
    edit ann,
    if changes.last() is some((who, _, now)) and now[0] == :canceled {
      who
    } else if is_alone {
      none
    } else {
      :bob
    },
  )
}

test "an open credit note only blames another clerk for what another clerk did" (seed: u64) {
  var ann = Clerk.new()
  _ = ann.bill_paper("A1", "4501", "40", each("2400", "2700"))
  for number in ["K1", "K2"] { ann.credit(number, "10", "1") }
  _ = ann.reopen("K1")
  changes = meddle(edit ann, seed)
  of_note = changes.first_where(change => change.1 == "K1")?.0
  of_invoice = if statuses()[0] == :canceled { changes.last()?.0 } else { none }
  expect_save(edit ann, if of_invoice == some(:ann) { of_invoice } else { of_note else of_invoice })
}
