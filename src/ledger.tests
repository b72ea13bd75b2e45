import ./amounts
import ./invoice { Status }
import ./samples { header, paper, paper_from }

fn saved_as(id: Int, revision: Int, status: Status, number: Str) -> Invoice {
  Invoice {
    version: Version { id, revision },
    status,
    header: header(number, 120),
    lines: [paper_from("PZ-101")],
    notes: [],
    remark: "",
  }
}

fn ledger_with(status: Status) -> Ledger {
  var ledger = Ledger.new()
  ledger.record(saved_as(1, 1, status, "FV/1/2027"))
  ledger
}

fn Ledger.used(self) -> amounts.Quantity {
  @usage.of(Source { order_line: paper(), receipt: "PZ-101" })
}

test "a supplier's number is caught again, even at another company" {
  var ledger = ledger_with(each(:ready, :held)), again = saved_as(2, 1, :ready, "fv 1-2027")
  again.header.company = each("VIS", "TAT")
  expect ledger.record(again) fails :repeated(1, _)
}

test "another supplier may use the same number" {
  var ledger = ledger_with(:ready), other = saved_as(2, 1, :ready, "FV/1/2027")
  other.header.supplier = "SRU"
  ledger.record(other)
  expect ledger.invoices.size == 2
}

test "a held invoice keeps its receipts, and joins the running total when it's ready" {
  var ledger = ledger_with(:held)
  expect ledger.used() == 10 and ledger.ready_totals.of(paper()).amount == 0
  ledger.record(saved_as(1, 2, :ready, "FV/1/2027"))
  expect ledger.used() == 10 and ledger.ready_totals.of(paper()).amount == 120
}

test "canceling frees the receipts and the number" {
  var ledger = ledger_with(:held)
  ledger.record(saved_as(1, 2, :canceled, "FV/1/2027"))
  expect ledger.used() == 0
  ledger.record(saved_as(2, 1, :ready, "FV/1/2027"))
}

test "correcting a number frees the old one, and can't take another invoice's" {
  var ledger = ledger_with(:held)
  ledger.record(saved_as(1, 2, :held, "FV/2/2027"))
  ledger.record(saved_as(2, 1, :held, "FV/1/2027"))
  expect ledger.record(saved_as(2, 2, :held, "FV22027")) fails :repeated(1, _)
}

test "only the latest version of a held invoice can be replaced" {
  (status, id, revision): (Status, Int, Int) = each(
    (:ready, 1, 2),
    (:canceled, 1, 2),
    (:held, 1, 1),
    (:held, 1, 3),
    (:held, 3, 1),
    (:held, 0, 1),
  )
  var ledger = ledger_with(status)
  expect ledger.record(saved_as(id, revision, :held, "FV/9")) fails :out_of_date
}
