// Credit notes for an invoice that's held.
import ./crediting { CreditDraft }
import ./matching { Draft }
import ./office {
  Office, cartons, change_export, file_count, freight, portion, receipts_of, statuses,
}
import ./samples { demo_disk, header, paper }

with Fs, Disk, FileInfo, FileControl = demo_disk()

// It's 100.00 too dear, and 48.00 is tolerated.
fn overcharged() -> Office {
  var office = Office.new()
  _ = office.bill("A1", [cartons(40, 2500)])
  office
}

test "an invoice and its credit notes are held together, and become ready in one file" {
  var office = overcharged()
  note = office.credit("K1", [portion(0, 40)])
  expect statuses() == [:held, :held] and note.notes == office.invoice(1).notes
  expect note.notes[0].text.contains("+60.00 in the running total. The tolerance is 48.00")

  _ = office.credit("K2", [portion(0, 12)])
  expect statuses() == [:ready, :ready, :ready] and file_count() == 3
  expect office.left_to_pay() == 2448
    and office.books.ledger.ready_totals.of(paper()).amount == 2448
}

test "a line takes receipts for its net quantity, and a wholly credited one is ignored" {
  var office = Office.new()
  _ = office.bill("A1", [cartons(80, 4800), freight()])
  _ = office.credit("K1", [portion(20, 1200), portion(1, 50)])
  expect statuses() == [:ready, :ready] and office.free() == 50
  expect receipts_of(office.invoice(1)) == [("PZ-101", 200), ("PZ-108", 100)]
}

test "a line that has a quantity or an amount left isn't ignored" {
  (credit, told) = each(
    (portion(1, 49), "(0 PCS of freight) for 1.00"),
    (portion(0, 50), "(1 PCS of freight) for 0.00"),
  )
  var office = Office.new()
  _ = office.bill("A1", [freight()])
  expect office.credit("K1", [credit]).notes is [note] and note.text.contains(told)
}

test "too much credit is a rebate, which holds nothing and makes no room" {
  var office = overcharged()
  _ = office.credit("K1", [portion(0, 500)])
  expect statuses() == [:ready, :ready] and office.invoice(1).lines[0].rebate() == 400
  expect office.bill("A3", [cartons(10, 650.01)]).status == :held
}

test "reopening the invoice matches it net, and releases its credit notes" {
  var office = overcharged()
  _ = office.credit("K1", [portion(0, 40)])
  change_export("orders", "CTN,60.00", "CTN,61.00")
  _ = office.save(Draft.of(office.invoice(1)))
  expect statuses() == [:ready, :ready]
}

test "a held credit note can be corrected" {
  var office = overcharged()
  _ = office.correct(office.credit("K1", [portion(40, 2000)]), [portion(40, 2500)])
  expect statuses() == [:ready, :ready] and office.left_to_pay() == 0 and office.free() == 350
}

test "canceling the invoice cancels its credit notes" {
  var office = overcharged()
  _ = office.credit("K1", [portion(0, 40)])
  office.books.cancel(office.invoice(1).version)
  expect statuses() == [:canceled, :canceled] and office.free() == 350
  expect office.bill("K1", [cartons(1, 60)]).status == :ready
}

test "canceling a credit note leaves the invoice held until it's saved again" {
  var office = overcharged()
  note = office.credit("K1", [portion(10, 100)])
  change_export("orders", "CTN,60.00", "CTN,62.50")
  office.books.cancel_credit(note)
  expect statuses() == [:held, :canceled] and office.free() == 200
  expect office.books.cancel_credit(note) fails :refused(:out_of_date)

  // It has no credit notes now, so its lines can change.
  saved = office.save(Draft {
    ..Draft.of(office.invoice(1)),
    lines: [cartons(30, 1875), cartons(10, 625)],
  })

  expect statuses() == [:ready, :canceled] and office.free() == 150
  expect saved.lines.all(line => line.after_credits is none)
}

test "a line whose quantity is all credited lets go of its base unit" {
  var office = overcharged()
  note = office.credit("K1", [portion(40, 100)])
  change_export("orders", "60.00,PCS,CTN=5 PAL=200", "60.00,SHEET,PCS=500 CTN=2500")
  expect office.bill("A3", [cartons(70, 4200)]).status == :ready
  office.books.cancel_credit(note)
  expect statuses() == [:held, :canceled]
}

test "a credit note has to credit something, add up, and fit in what's left" {
  var office = overcharged()
  _ = office.credit("K1", [portion(30, 1000)])
  expect office.credit("K2", [portion(0, 0)]) fails :credits_nothing
  expect office.save_credit(CreditDraft {
    ..office.draft(1, "K2", [portion(0, 5)]),
    header: header("K2", 6),
  }) fails :unbalanced

  expect office.credit(each("k-1", "a 1"), [portion(0, 5)]) fails :refused(:repeated(_, _))
  expect office.credit("K2", [each(portion(10.001, 0), portion(0, 1500.01))]) fails problem
    and problem.message() == "Line 1 has only 10 CTN and 1 500.00 left to credit."
}

test "a credit note isn't saved if another clerk has changed its invoice's lines, or canceled it" {
  var ann = overcharged(), bob = Office.new()
  draft = ann.draft(1, "K1", [portion(0, 100)])
  if each(true, false) {
    _ = bob.save(Draft { ..Draft.of(bob.invoice(1)), lines: [cartons(20, 2500)] })
  } else {
    bob.books.cancel(bob.invoice(1).version)
  }

  expect ann.save_credit(draft) fails :refused(:out_of_date)
}

test "a credit note isn't saved if another clerk's would make it ready since the review" {
  var ann = overcharged(), bob = Office.new()
  draft = ann.draft(1, "K1", [portion(0, 40)])
  reviewed = ann.books.prepare_credit(draft)
  _ = bob.credit("K2", [portion(0, 12)])
  expect ann.books.save_credit(draft, reviewed) fails :changed
  expect statuses() == [:held, :held]
}
