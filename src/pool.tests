import ./samples { demo_catalog, demo_line, header, paper, paper_from }

// PZ-101 brought 200 pieces of paper, and then PZ-108 brought 150.
fn Pool.draw_paper(edit self, wanted: LineQuantity) -> List<(Text, LineQuantity)> {
  @draw(demo_line(paper()), wanted).map(part => (part.receipt, part.quantity))
}

fn ledger_holding(receipt: Str) -> Ledger {
  var held = Ledger.new()
  held.record(invoice.Invoice {
    version: Version { id: 1, revision: 1 },
    status: :held,
    header: header("1", 120),
    lines: [paper_from(receipt)],
    notes: [],
    remark: "",
  })

  held
}

test "the oldest receipts go first, and each unit goes once" {
  (known, empty) = (demo_catalog(), Ledger.new())
  var pool = Pool.new(known, empty, none, [paper()])
  expect pool.draw_paper(220) == [("PZ-101", 200), ("PZ-108", 20)]
  expect pool.draw_paper(200) == [("PZ-108", 130)]
  expect pool.draw_paper(1) == []
}

test "a receipt of just the billed quantity is preferred" {
  (known, empty) = (demo_catalog(), Ledger.new())
  var pool = Pool.new(known, empty, none, [paper()])
  expect pool.draw_paper(150) == [("PZ-108", 150)]
}

test "a held invoice's receipts are free only to that invoice" {
  (known, held) = (demo_catalog(), ledger_holding("PZ-101"))
  var other = Pool.new(known, held, none, [paper()])
  var itself = Pool.new(known, held, Version { id: 1, revision: 1 }, [paper()])
  expect other.draw_paper(350) == [("PZ-101", 190), ("PZ-108", 150)]
  expect itself.draw_paper(350) == [("PZ-101", 200), ("PZ-108", 150)]
}

test "a receipt that was given a new number isn't matched again" {
  (known, held) = (demo_catalog(), ledger_holding("PZ-GONE"))
  var pool = Pool.new(known, held, none, [paper()])
  expect pool.draw_paper(350) == [("PZ-101", 200), ("PZ-108", 140)]
}
