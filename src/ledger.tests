import ./amounts
import ./invoice { CreditLine, CreditNote, Portion, Status }
import ./samples { header, paper, paper_from }

fn saved_as(id: Int, revision: Int, status: Status, number: Str) -> Invoice {
  Invoice {
    version: Version { id, revision },
    status,
    header: header(number, 120),
    lines: [paper_from("PZ-101")],
    notes: [],
    remark: "",
  }
}

fn ledger_with(status: Status) -> Ledger {
  var ledger = Ledger.new()
  ledger.record(saved_as(1, 1, status, "FV/1/2027"))
  ledger
}

fn Ledger.used(self) -> amounts.Quantity {
  @usage.of(Source { order_line: paper(), receipt: "PZ-101" })
}

test "a supplier's number is caught again, even at another company" {
  var ledger = ledger_with(each(:ready, :held)), again = saved_as(2, 1, :ready, "fv 1-2027")
  again.header.company = each("VIS", "TAT")
  expect ledger.record(again) fails :repeated(DocumentId { invoice: 1, credit_note: 0 }, _)
}

test "another supplier may use the same number" {
  var ledger = ledger_with(:ready), other = saved_as(2, 1, :ready, "FV/1/2027")
  other.header.supplier = "SRU"
  ledger.record(other)
  expect ledger.invoices.size == 2
}

test "a held invoice keeps its receipts, and joins the running total when it's ready" {
  var ledger = ledger_with(:held)
  expect ledger.used() == 10 and ledger.ready_totals.of(paper()).amount == 0
  ledger.record(saved_as(1, 2, :ready, "FV/1/2027"))
  expect ledger.used() == 10 and ledger.ready_totals.of(paper()).amount == 120
}

test "canceling frees the receipts and the number" {
  var ledger = ledger_with(:held)
  ledger.record(saved_as(1, 2, :canceled, "FV/1/2027"))
  expect ledger.used() == 0
  ledger.record(saved_as(2, 1, :ready, "FV/1/2027"))
}

test "correcting a number frees the old one, and can't take another invoice's" {
  var ledger = ledger_with(:held)
  ledger.record(saved_as(1, 2, :held, "FV/2/2027"))
  ledger.record(saved_as(2, 1, :held, "FV/1/2027"))
  expect ledger.record(saved_as(2, 2, :held, "FV22027")) fails :repeated(
    DocumentId { invoice: 1, credit_note: 0 },
    _,
  )
}

test "only the latest version of a held invoice can be replaced" {
  (status, id, revision): (Status, Int, Int) = each(
    (:ready, 1, 2),
    (:canceled, 1, 2),
    (:held, 1, 1),
    (:held, 1, 3),
    (:held, 3, 1),
    (:held, 0, 1),
  )
  var ledger = ledger_with(status)
  expect ledger.record(saved_as(id, revision, :held, "FV/9")) fails :out_of_date
}

// Invoice 1, for 10 pieces and 120.00, with a credit note for each of these.
fn with_credits(revision: Int, status: Status, credits: [(Status, Str, Portion)]) -> Invoice {
  var saved = saved_as(1, revision, status, "FV/1/2027")
  for at, (note_status, number, credited) in credits {
    saved.credit_notes.push(CreditNote {
      id: DocumentId { invoice: 1, credit_note: at + 1 },
      status: note_status,
      header: header(number, credited.amount),
      lines: [CreditLine { line: 1, item: "A4-80", unit: "PCS", credited }],
    })
  }

  saved
}

const half = Portion { quantity: 5, amount: 60 }

test "credit notes and invoices share their numbers, until one is canceled" {
  var ledger = ledger_with(:held)
  expect ledger.record(with_credits(2, :held, [(:held, "fv 1 2027", half)])) fails :repeated(_, _)
  expect ledger.record(with_credits(2, :held, [
    (:held, "K1", half),
    (:held, "k-1", half),
  ])) fails :repeated(_, _)

  ledger.record(with_credits(2, :held, [(:held, "K1", half)]))
  expect ledger.record(saved_as(2, 1, :held, "k-1")) fails :repeated(
    DocumentId { invoice: 1, credit_note: 1 },
    _,
  )
  ledger.record(with_credits(3, :held, [(:canceled, "K1", half)]))
  ledger.record(saved_as(2, 1, :held, "k-1"))
}

test "a line's credits can't add up to more than it billed, leaving out the canceled ones" {
  more = each(Portion { ..half, quantity: 5.001 }, Portion { ..half, amount: 60.01 })
  var ledger = ledger_with(:held)
  expect ledger.record(with_credits(2, :held, [
    (:held, "K1", half),
    (:held, "K2", more),
  ])) fails :impossible_credits
  ledger.record(with_credits(2, :held, [
    (:held, "K1", half),
    (:canceled, "K2", more),
    (:held, "K3", half),
  ]))
}

test "a credit note isn't ready without its invoice, and doesn't outlast it" {
  (status, note_status): (Status, Status) =
    each((:held, :ready), (:canceled, :ready), (:canceled, :held))
  var ledger = ledger_with(:held)
  expect ledger.record(with_credits(2, status, [
    (note_status, "K1", half),
  ])) fails :impossible_credits
}

test "a credit note can't be dropped, or brought back once it's canceled" {
  var ledger = ledger_with(:held)
  ledger.record(with_credits(2, :held, [(:canceled, "K1", half)]))
  expect ledger.record(with_credits(3, :held, [])) fails :out_of_date
  expect ledger.record(with_credits(3, :held, [(:held, "K1", half)])) fails :out_of_date
}

test "only the order lines and the remark of a credited invoice can change" {
  var ledger = ledger_with(:held), next = with_credits(3, :held, [(:held, "K1", half)])
  ledger.record(with_credits(2, :held, [(:held, "K1", half)]))
  (next.remark, next.lines[0].keyed.order_line, next.lines[0].matched) = ("Wrong order", none, none)
  expect ledger.refusal_of_invoice(next) is none

  match each(0..5) {
    0 => next.header.number = "FV/9"
    1 => next.lines[0].keyed.quantity = 11
    2 => next.lines[0].keyed.amount = 121
    3 => next.lines[0].keyed.unit = "CTN"
    else => next.lines.push(paper_from("PZ-108"))
  }

  expect ledger.record(next) fails :credited
}

// Invoice 1 was held with K2, after K1 had been canceled. Then it was canceled itself.
fn canceled_with_credits() -> Ledger {
  var ledger = ledger_with(:held)
  ledger.record(with_credits(2, :held, [(:canceled, "K1", half), (:held, "K2", half)]))
  ledger.record(with_credits(3, :canceled, [(:canceled, "K1", half), (:canceled, "K2", half)]))
  ledger
}

fn as_it_was() -> Invoice {
  with_credits(4, :held, [(:canceled, "K1", half), (:held, "K2", half)])
}

test "a canceled invoice comes back with its receipts, its numbers and its held credit notes" {
  var ledger = canceled_with_credits()
  expect ledger.brought_back(1) == as_it_was() and ledger.used() == 0
  ledger.record(as_it_was())
  expect ledger.brought_back(1) is none and ledger.used() == 10
  expect ledger.record(saved_as(2, 1, :held, each("FV/1/2027", "K2"))) fails :repeated(_, _)
  ledger.record(saved_as(2, 1, :held, "K1"))
}

test "a canceled invoice only comes back just as it was" {
  var ledger = canceled_with_credits(), back = as_it_was()
  match each(0..6) {
    0 => back.status = :ready
    1 => back.credit_notes[0].status = :held
    2 => back.credit_notes[1].status = :canceled
    3 => back.lines = [paper_from("PZ-108")]
    4 => back.remark = "New"
    else => back.version.revision = each(2, 3, 5)
  }

  expect ledger.record(back) fails :out_of_date
}

test "an invoice doesn't come back while another has its number, or its credit note's" {
  var ledger = canceled_with_credits()
  number = each("fv 1-2027", "k-2")
  ledger.record(saved_as(2, 1, :held, number))
  expect ledger.record(as_it_was()) fails :repeated(DocumentId { invoice: 2, credit_note: 0 }, _)

  ledger.record(saved_as(2, 2, :held, "K1"))
  ledger.record(as_it_was())
}
