import io
import ./books { Books }
import ./clerk { Clerk }
import ./samples { demo_disk, demo_exports }

with Fs, Disk, FileInfo, FileControl = demo_disk()

// Single random keys would seldom get past the header, so some of these are whole phrases.
table Keys  | typed: Str {
  header    | "\x15vis\r\x15pap\r7\r\x155.1.2027\r\x15\r\x152400\r"
  other     | "\x15tat\r\x15sru\r8\r\x155.1.2027\r\x15\r\x152400\r"
  line      | "paper\r40\r\r2400\r"
  freight   | "ż\r1\rkg\r2400\r"
  save      | "\x13\r"
  review    | "\x13"
  reopen    | "\x0f\r"
  credit    | "\x0f\x12K\r5.1.2027\r600\r10\r600\r"
  rebate    | "\x0f\x12R\r5.1.2027\r1900\r\r1900\r"
  list      | "\x0f"
  delete    | "\x04"
  cancel    | "\x0f\x04y"
  uncancel  | "\x0f\x02y"
  back      | "\x02"
  discard   | "\x18"
  yes       | "y"
  digit     | "9"
  enter     | "\r"
  tab       | "\t"
  escape    | "\x1b"
  up        | "\x1b[A"
  down      | "\x1b[B"
  page_up   | "\x1b[5~"
  page_down | "\x1b[6~"
}

type Step = press(Keys) | resize(u8, u8) | export_orders(has_paper: Bool)

test "no keys, sizes or new exports crash the form or bill a delivery twice" (steps: List<Step>) {
  var clerk = Clerk.new()
  if steps.size % 2 == 0 { _ = clerk.press("{Keys.header.typed}{Keys.line.typed}") }
  for step in steps.first_items(30) {
    match step {
      :press(keys) => _ = clerk.press(keys.typed)
      :resize(columns, rows) => clerk.session.resize((columns % 130, rows % 50))
      :export_orders(has_paper) => {
        io.save(
          "demo/orders.csv",
          demo_exports().orders.replace("4501,1", if has_paper { "4501,1" } else { "4501,9" }),
        )
      }
    }
  }

  saved = Books.open("demo").ledger.invoices
  expect saved == clerk.app.books.ledger.invoices

  // Each of the two orders for paper has had enough for one invoice of 40 cartons.
  expect saved.count(each => each.status == :ready) <= 2
}

test "no keys after a credit note crash the form, or credit a line for more than it billed" (
  steps: List<Keys>,
  is_held: Bool,
) {
  var clerk = Clerk.new()
  line = if is_held { Keys.freight } else { Keys.line }
  _ = clerk.press("{Keys.header.typed}{line.typed}{Keys.save.typed}{Keys.rebate.typed}")
  for keys in steps.first_items(30) { _ = clerk.press(keys.typed) }

  saved = Books.open("demo").ledger.invoices
  expect saved == clerk.app.books.ledger.invoices
  live = saved[0].credit_notes.filter(note => note.status != :canceled)
  expect live.sum(note => note.header.total.units) <= saved[0].header.total.units
}
