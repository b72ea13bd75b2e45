import ./samples { demo_disk, header, keyed_paper, paper }

with Fs, Disk, FileInfo, FileControl = demo_disk()

fn form_with(books: Books, lines: [KeyedLine]) -> LineForm {
  LineForm.new(books, Draft { header: header("1", 0), lines })
}

fn LineForm.key_in(edit self, books: Books, fields: LineFields) {
  @fields = fields
  @update_line(books)
}

test "an empty item and unit are taken from the proposal" {
  books = Books.open("demo")
  var form = form_with(books, [])
  form.key_in(books, LineFields { quantity: "2", amount: "120" })
  form.accept(books)
  expect form.draft.lines == [keyed_paper(2, "CTN", 120)] and form.fields == LineFields {}
}

test "the receipts are shown before the amount, less what the earlier lines took" {
  books = Books.open("demo")
  var form = form_with(books, [keyed_paper(38, "CTN", 2280)])
  form.key_in(books, LineFields { item: "paper", quantity: "3" })
  expect form.proposals[0] == Proposal { order_line: paper(), free: 160 }
  expect form.outlook is some(outlook)
    and outlook.running.billed == 205
    and outlook.matched.allocations.map(part => part.quantity) == [10, 5]
  expect form.accept(books) fails BadField { field: "amount", .. }
}

test "the clerk's choice outlasts a price that suggests another" {
  books = Books.open("demo")
  var form = form_with(books, [])
  form.key_in(books, LineFields { item: "paper" })
  form.select(books, 1)
  form.key_in(books, LineFields { item: "paper", quantity: "1", amount: "60" })
  expect form.chosen()?.order == "4517"
  form.forget_choice()
  expect form.chosen() == paper()
}

test "a line with no order line needs its own unit" {
  books = Books.open("demo")
  var form = form_with(books, [])
  form.key_in(books, LineFields { item: "Freight", quantity: "1", amount: "80" })
  expect form.chosen() is none
  expect form.accept(books) fails BadField { field: "unit", .. }
}

test "an earlier line is corrected in its place, or removed" {
  books = Books.open("demo")
  var form = form_with(books, [keyed_paper(1, "CTN", 600), keyed_paper(2, "CTN", 120)])
  form.go_to(books, 0)
  expect not form.has_pending_change() and form.matched.status == :held
  form.key_in(books, LineFields { ..form.fields, amount: "60" })
  expect form.has_pending_change()
  form.accept(books)
  expect form.draft.lines.map(line => line.amount) == [60, 120] and form.matched.status == :ready
  form.go_to(books, 0)
  form.remove(books)
  expect form.draft.lines == [keyed_paper(2, "CTN", 120)]
}

test "going through a line changes nothing, whatever its item and order line" (words: Text) {
  books = Books.open("demo")
  order_line = books.catalog.lines_between("VIS", "PAP").get(each(0..5))
  line = KeyedLine { ..keyed_paper(1.5, "CTN", 1200), item: unicode.trim("a{words}"), order_line }
  var form = form_with(books, [line])
  form.go_to(books, 0)
  form.accept(books)
  expect form.draft.lines == [line]
}
