import ./samples { paper, paper_from }

test "usage is counted for each receipt, and for the order line as a whole" {
  var usage = Usage.new()
  usage.add_all([paper_from("A"), paper_from("B"), paper_from("A")])
  usage.remove_all([paper_from("B")])
  expect usage.of(Source { order_line: paper(), receipt: "A" }) == 20
  expect usage.of(Source { order_line: paper(), receipt: "B" }) == 0
  expect usage.of(Source { order_line: paper(), receipt: none }) == 20
}

test "a line counts only toward the order line that it's matched to" {
  var totals = RunningTotals.new()
  totals.add_all([paper_from("A"), Line { ..paper_from("A"), matched: none }, paper_from("B")])
  expect totals.of(paper()) == Totals { billed: 20, matched: 20, amount: 240, value: 240 }
  expect totals.of(OrderLineId { ..paper(), company: "TAT" }) == Totals {}
}
