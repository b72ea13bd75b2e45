// What the screen shows, and what each key does.
import extra/term_ui as ui
import ./app { App, Screen }
import ./credit_view
import ./dialogs
import ./header_view
import ./invoices_view
import ./lines_view
import ./parts { bad, good, show_keys }

// This runs again after every key, so the state only changes inside a handler.
pub fn show(edit app: App) {
  ui.intercept_keys(event => {
    app.message = none

    // Someone who presses Ctrl-C to copy shouldn't lose what they've keyed. A second one quits.
    asks_first =
      event is :key(:char('c'), :ctrl) and app.has_unsaved_work() and app.dialog is not some(:quit)
    if asks_first { app.dialog = :quit }
    asks_first
  })

  if app.next_focus.take() is some(name) { ui.focus(name) }
  match app.screen {
    :header => header_view.show(edit app)
    :lines => lines_screen(edit app)
    :credit => credit_screen(edit app)
    :invoices => invoices_screen(edit app)
  }

  if app.message is some(message) {
    ui.text(message.text, style: if message.is_problem { bad } else { good })
  }

  show_keys(keys_of(app.screen))
  if is_ctrl('o') { app.open_list() }
  if is_ctrl('x') and app.has_unsaved_work() { app.dialog = :discard }
  if is_ctrl('q') {
    if app.has_unsaved_work() { app.dialog = :quit } else { ui.quit() }
  }

  dialogs.show(edit app)
}

table keys_of(screen: Screen) -> Str {
  :header   => " Enter next field   Up/Down choose   Ctrl: X discard  O invoices  Q quit"
  :lines    => " Esc back   Ctrl: S save  D delete line  X discard  O invoices  Q quit"
  :credit   => " Enter next field   Up/Down line   Ctrl: S save  X discard  O invoices  Q quit"
  :invoices => "Enter reopen  Esc back  Ctrl: R credit  D cancel  B bring back  O reload  Q quit"
}

fn is_ctrl(letter: Char) -> Bool { ui.is_pressed(:char(letter), mods: :ctrl) }

fn lines_screen(edit app: App) {
  edit form = app.lines else panic("the lines are only shown once there's a header")
  if lines_view.show(edit form, app.books) { app.accept_line() }

  // The list of proposals would take these keys.
  ui.intercept_keys(event => {
    if app.dialog is not none { return false }
    match event {
      :key(:page_up, :plain) => app.move_line(-1)
      :key(:page_down, :plain) => app.move_line(1)
      else => return false
    }

    true
  })

  if is_ctrl('s') { app.review() }
  if is_ctrl('d') { app.remove_line() }
  if ui.is_pressed(:escape) { app.step_back() }
}

fn credit_screen(edit app: App) {
  credit_view.show(edit app)
  if is_ctrl('s') { app.review_credit() }
  if ui.is_pressed(:escape) { app.dialog = :discard }
}

fn invoices_screen(edit app: App) {
  invoices_view.show(edit app)

  // The search field would take this key, as Left.
  ui.intercept_keys(event => {
    is_taken = event is :key(:char('b'), :ctrl) and app.dialog is none
    if is_taken { app.ask_to_bring_back() }
    is_taken
  })

  if is_ctrl('r') { app.start_credit() }
  if is_ctrl('d') { app.ask_to_cancel() }
  if ui.is_pressed(:escape) { app.close_list() }
}
