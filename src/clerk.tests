// A clerk for the tests, who types into the view on a screen of 80 by 24.
import extra/term_ui as ui
import ./app { App }
import ./books { Books }
import ./view

pub const up = "\x1b[A"
pub const down = "\x1b[B"
pub const page_up = "\x1b[5~"
pub const page_down = "\x1b[6~"
pub const escape = "\x1b"
pub const erase = "\x15"
pub const delete = "\x04"
pub const save = "\x13"
pub const discard = "\x18"
pub const list = "\x0f"
pub const credit = "\x12"
pub const bring_back = "\x02"
pub const quit = "\x11"

pub data Clerk { app: App, session: ui.Session }

// The test has to provide a disk that has demo/.
pub fn Clerk.new() -> Clerk {
  var clerk = Clerk { app: App { books: Books.open("demo") }, session: ui.Session.new((80, 24)) }
  _ = clerk.press("")
  clerk
}

// Returns the screen after these keys.
pub fn Clerk.press(edit self, keys: Str) -> Text {
  @session.send_keys(keys, uses_alt: false)
  @session.render((edit provider) => with ui.View = edit provider { view.show(edit @app) }).text()
}

pub fn Clerk.focus(self) -> Text { @session.focused_name() else "" }

// Keys the header of an invoice from Papirus to Vistula, on an empty form.
pub fn Clerk.start(edit self, number: Str, total: Str) -> Text {
  @press("{erase}vis\rpap\r{number}\r5.1.2027\r\r{total}\r")
}

// Keys the top of a credit note for the first invoice that `query` finds.
pub fn Clerk.start_credit(edit self, query: Str, number: Str, total: Str) -> Text {
  @press("{list}{erase}{query}{credit}{number}\r7.1.2027\r{total}\r")
}

// Saves an invoice whose first line is cartons of paper, and returns the screen.
pub fn Clerk.bill_paper(edit self, number: Str, order: Str, count: Str, amount: Str) -> Text {
  @press(
    "{erase}vis\rpap\r{number}\r5.1.2027\r{order}\r{amount}\rpaper\r{count}\r\r{amount}\r{save}\r"
  )
}

// Keys a credit against the first line of invoice 1, as far as the review.
pub fn Clerk.review_credit(edit self, number: Str, count: Str, amount: Str) -> Text {
  _ = @start_credit("#1", number, amount)
  @press("{count}\r{amount}\r{save}")
}

pub fn Clerk.credit(edit self, number: Str, count: Str, amount: Str) {
  _ = @review_credit(number, count, amount)
  expect @press("\r").contains("is saved as credit note")
}

// The list's screen for this search, as one line of text.
pub fn Clerk.look_up(edit self, query: Str) -> Text {
  screen = @press("{list}{erase}{query}")
  _ = @press(escape)
  screen.replace("│", " ").words().list().join(" ")
}

// What a new invoice's proposal shows as free on 4501/1.
pub fn free() -> Text {
  var clerk = Clerk.new()
  _ = clerk.start("NEW", "1")
  screen = clerk.press("paper")
  row = screen.lines().first_where(row => row.contains("4501/1")) else panic("it's proposed")
  row.cut_text("60.00/CTN").1?.replace("│", "").trim() else ""
}
