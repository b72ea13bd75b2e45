// Credit notes when clerks save at once, and when the disk or the power fails.
import sim
import tasks
import ./amounts { Amount }
import ./crediting { CreditDraft }
import ./matching { Draft }
import ./office { Office, cartons, portion, statuses }
import ./samples { demo_disk, header }

with Fs, Disk, FileInfo, FileControl = demo_disk()

fn billed(amount: Amount) -> Office {
  var office = Office.new()
  _ = office.bill("A1", [cartons(40, amount)])
  office
}

// Saves as a clerk does who accepts whatever the review shows. Returns whether they were told that
// it's saved.
fn enter(opened: Office, draft: CreditDraft) -> Bool {
  var books = copy opened.books
  loop {
    _ = books.save_credit(draft, books.prepare_credit(draft)) catch problem {
      if problem is :changed { continue }
      return false
    }

    return true
  }
}

test "clerks who credit one line at once never exceed it, and lose nothing that was saved" {
  office = billed(each(2400, 3000))
  drafts = ["K1", "K2"].map(number => office.draft(1, number, [portion(30, 1800)]))
  were_saved =
    simulate(() => sim.with_crashes(() => tasks.map_index(2, at => enter(office, drafts[at]))))
  Disk.restart(Sim.below(9))

  numbers = Office.new().invoice(1).credit_notes.map(note => note.header.number)
  expect numbers.size <= 1
  for at, draft in drafts {
    expect not were_saved[at] or numbers == [draft.header.number]
  }
}

test "two credit notes that fit together are both saved" {
  office = billed(each(2400, 2500))
  drafts = ["K1", "K2"].map(number => office.draft(1, number, [portion(0, 40)]))
  expect simulate(only: [], () => tasks.map_index(2, at => enter(office, drafts[at])))
    == [true, true]
  expect statuses() == [:ready, :ready, :ready] and Office.new().invoice(1).credit_notes.size == 2
}

test "whatever fails, a credit note is ready only together with its held invoice" {
  var office = billed(2500)
  _ = office.credit("K1", [portion(0, 40)])
  draft = office.draft(1, "K2", [portion(0, 12)])
  was_saved = simulate(() => sim.with_crashes(() => enter(office, draft)))
  Disk.restart(Sim.below(9))
  expect statuses() == [:ready, :ready, :ready] or (statuses() == [:held, :held] and not was_saved)
}

test "an invoice that one clerk cancels while another credits it ends up just one way" {
  office = billed(2500)
  were_done = simulate(only: [], () => tasks.map_index(2, at => {
    if at == 0 {
      return enter(office, office.draft(1, "K1", [portion(0, 100)]))
    }

    var books = copy office.books
    books.cancel(office.invoice(1).version) catch _ { return false }
    true
  }))

  expect were_done[0] != were_done[1]
  if were_done[0] {
    expect statuses() == [:ready, :ready]
  } else {
    expect statuses() == [:canceled]
  }
}

test "what a credit gives back goes to just one of the invoices that are saved with it" {
  var office = billed(2400)
  _ = office.bill("A2", [cartons(30, 1800)])
  _ = simulate(only: [], () => tasks.map_index(3, at => {
    if at == 0 {
      return enter(office, office.draft(1, "K1", [portion(10, 600)]))
    }

    var books = copy office.books
    draft = Draft { header: header("B{at}", 600), lines: [cartons(10, 600)] }
    loop {
      _ = books.save(draft, books.prepare(draft)) catch _ { continue }
      return true
    }
  }))

  saved = Office.new().books.ledger.invoices
  expect saved.size == 4 and saved.count(each => each.status == :ready) <= 3
  expect saved.sum(each => each.counted_lines()[0].totals().matched) <= 350
}
