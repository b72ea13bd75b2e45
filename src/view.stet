// What the screen shows, and what each key does.
import extra/term_ui as ui
import ./app { App }
import ./header_view
import ./lines_view
import ./parts { bad, good }

// This runs again after every key, so the state only changes inside a handler.
pub fn show(edit app: App) {
  ui.intercept_keys(_ => {
    app.message = none
    false
  })

  if app.next_focus.take() is some(name) { ui.focus(name) }
  match app.screen {
    :header => header_view.show(edit app)
    :lines => lines_screen(edit app)
  }

  if app.message is some(message) {
    ui.text(message.text, style: if message.is_problem { bad } else { good })
  }

  if ui.is_pressed(:char('q'), mods: :ctrl, help: "quit") { ui.quit() }
  ui.key_help()
}

fn lines_screen(edit app: App) {
  edit form = app.lines else panic("the lines are only shown once there's a header")
  if lines_view.show(edit form, app.books) { app.accept_line() }

  // The list of proposals would take these keys.
  ui.intercept_keys(event => {
    match event {
      :key(:page_up, :plain) => app.move_line(-1)
      :key(:page_down, :plain) => app.move_line(1)
      else => return false
    }

    true
  })

  if ui.is_pressed(:char('d'), mods: :ctrl, help: "delete line") { app.remove_line() }
  if ui.is_pressed(:escape, help: "back") { app.step_back() }
}
