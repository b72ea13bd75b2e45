// A clerk for the tests, who types into the view on a screen of 80 by 24.
import extra/term_ui as ui
import ./app { App }
import ./books { Books }
import ./view

pub const up = "\x1b[A"
pub const down = "\x1b[B"
pub const page_up = "\x1b[5~"
pub const page_down = "\x1b[6~"
pub const escape = "\x1b"
pub const erase = "\x15"
pub const delete = "\x04"
pub const save = "\x13"
pub const discard = "\x18"
pub const list = "\x0f"
pub const credit = "\x12"
pub const quit = "\x11"

pub data Clerk { app: App, session: ui.Session }

// The test has to provide a disk that has demo/.
pub fn Clerk.new() -> Clerk {
  var clerk = Clerk { app: App { books: Books.open("demo") }, session: ui.Session.new((80, 24)) }
  _ = clerk.press("")
  clerk
}

// Returns the screen after these keys.
pub fn Clerk.press(edit self, keys: Str) -> Text {
  @session.send_keys(keys, uses_alt: false)
  @session.render((edit provider) => with ui.View = edit provider { view.show(edit @app) }).text()
}

pub fn Clerk.focus(self) -> Text { @session.focused_name() else "" }

// Keys the header of an invoice from Papirus to Vistula, on an empty form.
pub fn Clerk.start(edit self, number: Str, total: Str) -> Text {
  @press("{erase}vis\rpap\r{number}\r5.1.2027\r\r{total}\r")
}

// Keys the top of a credit note for the first invoice that `query` finds.
pub fn Clerk.start_credit(edit self, query: Str, number: Str, total: Str) -> Text {
  @press("{list}{erase}{query}{credit}{number}\r7.1.2027\r{total}\r")
}
