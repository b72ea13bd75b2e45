import json
import sim
import tasks
import ./amounts { Amount, LineQuantity }
import ./office { cartons, invoice_statuses }
import ./samples { demo_disk, header }

with Fs, Disk, FileInfo, FileControl = demo_disk()

fn paper_draft(number: Str, count: LineQuantity, amount: Amount) -> Draft {
  Draft { header: header(number, amount), lines: [cartons(count, amount)] }
}

// Saves as a clerk does who accepts whatever the review shows.
fn Books.enter(edit self, draft: Draft) -> Int {
  loop {
    return @save(draft, @prepare(draft)) catch problem {
      if problem is not :changed { fail problem }
      continue
    }
  }
}

test "what's saved is there at the next start" {
  var books = Books.open("demo")
  expect books.enter(paper_draft("A", 10, 600)) == 1 and books.enter(paper_draft("B", 10, 700)) == 2
  books.cancel(Version { id: 2, revision: 1 })
  expect Books.open("demo").ledger.invoices == books.ledger.invoices
  expect invoice_statuses() == [:ready, :canceled]
}

test "an invoice needs lines that add up to its total" {
  books = Books.open("demo")
  expect books.prepare(Draft { header: header("A", 0) }) fails :no_lines
  expect books.prepare(Draft {
    ..paper_draft("A", 1, 60),
    header: header("A", 60.01),
  }) fails :unbalanced
}

test "a match that another clerk has spoiled isn't saved unseen" {
  var ann = Books.open("demo"), bob = Books.open("demo")
  reviewed = bob.prepare(paper_draft("B", 70, 4200))
  _ = ann.enter(paper_draft("A", 70, 4200))
  expect reviewed.status == :ready and bob.save(paper_draft("B", 70, 4200), reviewed) fails :changed
  expect invoice_statuses() == [:ready]
}

test "a held invoice becomes ready when the delivery is exported, and then can't be canceled" {
  var ann = Books.open("demo")
  _ = ann.enter(paper_draft("A", 100, 6000))
  var bob = Books.open("demo")
  held = Version { id: 1, revision: 1 }
  io.append_lines("demo/receipts.csv", "VIS,4501,1,PZ-130,2027-01-06,30,CTN\n")
  _ = ann.enter(Draft { ..paper_draft("A", 100, 6000), replaces: held })
  expect bob.cancel(each(held, Version { id: 1, revision: 2 })) fails :refused(:out_of_date)
  expect invoice_statuses() == [:ready]
}

test "a file that's missing, damaged or copied stops the program" {
  var books = Books.open("demo")
  for number in ["A", "B"] { _ = books.enter(paper_draft(number, 1, 60)) }
  first: Path = "demo/invoices/0000001.json"
  match each(0..3) {
    0 => io.remove(first)
    1 => io.save(first, "\{")
    else => io.copy_file(first, "demo/invoices/0000003.json")
  }

  expect Books.open("demo") fails :unreadable(_)
}

const first_file: Path = "demo/invoices/0000001.json"

fn change_first_file(from: Str, to: Str) {
  text = io.read_text(first_file)
  expect text.contains(from)
  io.save(first_file, text.replace(from, to))
}

// Saves the first invoice as the program did before it wrote checksums.
fn enter_without_checksum(draft: Draft) {
  io.make_folders("demo/invoices")
  io.save(first_file, "{json.encode(Books.open("demo").prepare(draft))}\n")
}

test "a file whose part of a receipt was changed stops the program" {
  var books = Books.open("demo")
  _ = books.enter(paper_draft("A", 40, 2400))
  change_first_file(
    `"PZ-101","quantity":200.000`,
    each(
      `"PZ-101","quantity":20.000`,
      `"PZ-101","quantity":199.999`,
      `"PZ-108","quantity":200.000`,
    ),
  )
  expect Books.open("demo") fails :unreadable(
    "invoices/0000001.json, or a file before it, has changed since it was saved"
  )
}

test "a file that has any one byte changed, or is cut short anywhere, stops the program" {
  var books = Books.open("demo")
  before = copy books
  _ = books.enter(paper_draft("A", 40, 2400))
  whole = io.read(first_file)
  is_cut = each(true, false)
  for at in 0..whole.size {
    var damaged = copy whole, reader = copy before
    if is_cut { damaged.truncate(at) } else { damaged[at] ^= 1 }
    io.save(first_file, damaged)
    expect reader.folder.read_new_files(edit reader.ledger) fails :unreadable(_)
  }
}

test "a file from before checksums is read, and the next save's checksum covers it" {
  enter_without_checksum(paper_draft("A", 40, 2400))
  var books = Books.open("demo")
  _ = books.enter(paper_draft("B", 40, 2400))
  expect invoice_statuses() == [:ready, :held]
  change_first_file("PZ-101", "PZ-102")
  expect Books.open("demo") fails :unreadable(_)
}

test "a file from before checksums stops the program if it can't have been saved like that" {
  enter_without_checksum(paper_draft("A", 40, 2400))
  change_first_file(`"PZ-101","quantity":200.000`, `"PZ-101","quantity":20.000`)
  expect Books.open("demo") fails :unreadable(
    "invoices/0000001.json is damaged: it's ready, but no tolerance could have allowed it"
  )
}

test "a copy of a file from before checksums stops the program" {
  enter_without_checksum(paper_draft("A", 1, 60))
  io.copy_file(first_file, "demo/invoices/0000002.json")
  expect Books.open("demo") fails :unreadable(
    "invoices/0000002.json contradicts the files before it"
  )
}

test "nothing is saved after a file has gone" {
  var books = Books.open("demo")
  _ = books.enter(paper_draft("A", 1, 60))
  io.remove("demo/invoices/0000001.json")
  expect books.enter(paper_draft("B", 1, 60)) fails :unreadable(_)
}

test "nothing is saved after a backup is restored and another clerk replaces the last file" {
  var ann = Books.open("demo")
  _ = ann.enter(paper_draft("A", 1, 60))
  io.remove(first_file)
  expect enter_alone(paper_draft("B", 70, 4200))
  expect ann.enter(paper_draft("C", 69, 4140)) fails :unreadable(
    "invoices/0000001.json has changed since it was read"
  )
  expect invoice_statuses() == [:ready]
}

test "neither a save nor a cancel fills a gap before files that it hasn't read" {
  var ann = Books.open("demo")
  _ = ann.enter(paper_draft("A", 1, 99))
  expect enter_alone(paper_draft("B", 1, 60)) and enter_alone(paper_draft("C", 68, 4080))
  io.remove("demo/invoices/0000002.json")
  expect ann.enter(paper_draft("D", 68, 4080)) fails :unreadable("invoices/0000002.json is missing")
  expect ann.cancel(Version { id: 1, revision: 1 }) fails :unreadable(
    "invoices/0000002.json is missing"
  )
}

test "nothing is saved while an export is broken, or the disk is full" {
  var books = Books.open("demo")
  if each(true, false) { io.save("demo/receipts.csv", "") } else { Fs.free_bytes = 0 }
  expect books.enter(paper_draft("A", 1, 60)) fails :unreadable(_) | :unwritable(_)
  expect books.ledger.invoices.is_empty()
}

test "a clerk isn't kept waiting by another who is stuck in the middle of a save" {
  io.make_folders("demo/invoices")
  start = Clock.monotonic()
  _ = tasks.map_index(2, at => {
    if at == 0 {
      io.save_with(first_file, _ => {
        _ = tasks.sleep(1h)
        fail io.error(first_file, :full)
      }) catch _ {}
    } else {
      _ = tasks.sleep(1s)
      var books = Books.open("demo")
      expect books.enter(paper_draft("A", 1, 60)) fails :unwritable(_)
      expect Clock.monotonic() - start < 10s
      _ = tasks.sleep(1h)
      expect books.enter(paper_draft("A", 1, 60)) == 1
    }

    at
  })
}

test "whatever the disk does, a save or a cancel that's said to have failed has written nothing" {
  var books = Books.open("demo")
  _ = books.enter(paper_draft("A", 1, 99))
  is_cancel = each(true, false)
  message = simulate(() => {
    {
      if is_cancel {
        books.cancel(Version { id: 1, revision: 1 })
      } else {
        _ = books.enter(paper_draft("B", 1, 60))
      }
    } catch problem {
      return problem.message()
    }

    Text()
  })

  expect message.contains("may have been saved")
    or message.is_empty() == (invoice_statuses() != [:held])
}

// Returns whether the clerk was told that it's saved.
fn enter_alone(draft: Draft) -> Bool {
  var books = Books.open("demo") catch _ { return false }
  _ = books.enter(draft) catch _ { return false }
  true
}

test "clerks who save at once share no receipt or number, and lose nothing that was saved" {
  // There are receipts for one of these, and two of them have the same number.
  drafts = [paper_draft("A-1", 40, 2400), paper_draft("a 1", 40, 2400), paper_draft("B", 40, 2400)]
  were_saved =
    simulate(() => sim.with_crashes(() => tasks.map_index(3, at => enter_alone(drafts[at]))))
  Disk.restart(Sim.below(9))

  saved = Books.open("demo").ledger.invoices
  numbers = saved.map(each => each.header.number)
  for at, draft in drafts {
    expect not were_saved[at] or numbers.has(draft.header.number)
  }

  expect not (numbers.has("A-1") and numbers.has("a 1"))
  expect saved.count(each => each.status == :ready) == min(saved.size, 1)
  expect saved.sum(each => each.lines[0].matched?.totals(0).matched else 0) <= 350
}

test "a held invoice that one clerk cancels while another releases it ends up just one way" {
  expect enter_alone(paper_draft("A", 70, 9000))
  held = Version { id: 1, revision: 1 }
  opened = Books.open("demo")
  were_done = simulate(only: [], () => tasks.map_index(3, at => {
    var books = copy opened
    {
      match at {
        0 => books.cancel(held)
        1 => _ = books.enter(Draft { ..paper_draft("A", 70, 4200), replaces: held })
        else => _ = books.enter(paper_draft("B", 70, 4200))
      }
    } catch problem {
      expect problem == :refused(:out_of_date)
      return false
    }

    true
  }))

  expect were_done[0] != were_done[1] and were_done[2]
  if were_done[0] {
    expect invoice_statuses() is [:canceled, :ready | :held]
  } else {
    expect invoice_statuses() == [:ready, :held]
  }
}

test "a receipt that's moved while two clerks bill it, one on each order, goes to just one" {
  before = io.read_text("demo/receipts.csv").replace("4517,1,PZ-121", "4599,1,PZ-121")
  io.save("demo/receipts.csv", before)
  var drafts = [paper_draft("A1", 40, 2400), paper_draft("A2", 40, 2500)]
  drafts[1].lines[0].order_line = OrderLineId { company: "VIS", order: "4517", line: 1 }
  _ = simulate(only: [], () => tasks.map_index(3, at => {
    if at < 2 { return enter_alone(drafts[at]) }
    io.save("demo/receipts.csv", before.replace("4501,1,PZ-101", "4517,1,PZ-101"))
    true
  }))

  expect invoice_statuses().size == 2 and invoice_statuses().has(:held)
}

test "an invoice that isn't there can't be canceled" {
  var books = Books.open("demo")
  expect books.cancel(Version { id: each(0, 1), revision: 0 }) fails :refused(:out_of_date)
}
