// A clerk for the tests, who types into the view on a screen of 80 by 24.
import extra/term_ui as ui
import ./app { App }
import ./books { Books }
import ./view

pub const up = "\x1b[A"
pub const down = "\x1b[B"
pub const page_up = "\x1b[5~"
pub const page_down = "\x1b[6~"
pub const escape = "\x1b"
pub const erase = "\x15"
pub const delete = "\x04"
pub const save = "\x13"
pub const discard = "\x18"
pub const list = "\x0f"
pub const credit = "\x12"
pub const bring_back = "\x02"
pub const quit = "\x11"

pub data Clerk { app: App, session: ui.Session }

// The test has to provide a disk that has demo/.
pub fn Clerk.new() -> Clerk {
  var clerk = Clerk { app: App { books: Books.open("demo") }, session: ui.Session.new((80, 24)) }
  _ = clerk.press("")
  clerk
}

// Returns the screen after these keys.
pub fn Clerk.press(edit self, keys: Str) -> Text {
  @session.send_keys(keys, uses_alt: false)
  @session.render((edit provider) => with ui.View = edit provider { view.show(edit @app) }).text()
}

pub fn Clerk.focus(self) -> Text { @session.focused_name() else "" }

// Keys the header of an invoice, on an empty form. It's from Papirus to Vistula by default.
pub fn Clerk.start(
  edit self,
  number: Str,
  total: Str,
  order: Str = "",
  supplier: Str = "pap",
  company: Str = "vis",
) -> Text {
  @press("{erase}{company}\r{supplier}\r{number}\r5.1.2027\r{order}\r{total}\r")
}

// Keys the top of a credit note for the first invoice that `query` finds.
pub fn Clerk.start_credit(edit self, query: Str, number: Str, total: Str) -> Text {
  @press("{list}{erase}{query}{credit}{number}\r7.1.2027\r{total}\r")
}

// Saves an invoice to Vistula that has one line, which is counted in the order's unit.
pub fn Clerk.bill(
  edit self,
  number: Str,
  order: Str,
  item: Str,
  count: Str,
  amount: Str,
  supplier: Str = "pap",
) {
  _ = @start(number, amount, order, supplier)
  expect @press("{item}\r{count}\r\r{amount}\r{save}\r").contains("is saved as")
}

// The same for cartons of paper. Returns the screen.
pub fn Clerk.bill_paper(edit self, number: Str, order: Str, count: Str, amount: Str) -> Text {
  @bill(number, order, "paper", count, amount)
  @press("")
}

// Keys a credit against the first line of invoice 1, as far as the review.
pub fn Clerk.review_credit(edit self, number: Str, count: Str, amount: Str) -> Text {
  _ = @start_credit("#1", number, amount)
  @press("{count}\r{amount}\r{save}")
}

pub fn Clerk.credit(edit self, number: Str, count: Str, amount: Str) {
  _ = @review_credit(number, count, amount)
  expect @press("\r").contains("is saved as credit note")
}

// Presses these keys on the first row that `query` finds, and goes back to the form. Returns the
// list's screen.
pub fn Clerk.on_row(edit self, query: Str, keys: Str) -> Text {
  screen = @press("{list}{erase}{query}{keys}")
  _ = @press(escape)
  screen
}

pub fn Clerk.look_up(edit self, query: Str) -> Text { as_one_line(@on_row(query, "")) }

pub fn Clerk.cancel(edit self, query: Str) {
  expect @on_row(query, "{delete}y").contains("is canceled")
}

pub fn Clerk.bring_back_a1(edit self) {
  expect @on_row("A1", "{bring_back}y").contains("Invoice #1 is back, and is held.")
}

pub fn Clerk.reopen(edit self, query: Str) -> Text { @press("{list}{erase}{query}\r") }

// A1 is held for its price, with a credit note of 40.00 for each of these numbers.
pub fn with_held_a1(credit_notes: [Str] = [], amount: Str = "2500") -> Clerk {
  var clerk = Clerk.new()
  expect clerk.bill_paper("A1", "4501", "40", amount).contains("#1: Held")
  for number in credit_notes { clerk.credit(number, "0", "40") }
  clerk
}

// A screen's words, so that a sentence can be found wherever it's wrapped.
pub fn as_one_line(screen: Str) -> Text { screen.replace("│", " ").words().list().join(" ") }

// What a new invoice's proposal shows as free on 4501/1.
pub fn free() -> Text {
  var clerk = Clerk.new()
  _ = clerk.start("NEW", "1")
  screen = clerk.press("paper")
  row = screen.lines().first_where(row => row.contains("4501/1")) else panic("it's proposed")
  row.cut_text("60.00/CTN").1?.replace("│", "").trim() else ""
}
