// What the screen shows, and what each key does.
import extra/term_ui as ui
import extra/tui { Style }
import ./app { App }
import ./header_view

// This runs again after every key, so the state only changes inside a handler.
pub fn show(edit app: App) {
  ui.intercept_keys(_ => {
    app.message = none
    false
  })

  if app.next_focus.take() is some(name) { ui.focus(name) }
  header_view.show(edit app)
  if app.message is some(message) {
    ui.text(message.text, style: Style {
      color: if message.is_problem { :red } else { :green },
      bold: true,
    })
  }

  if ui.is_pressed(:char('q'), mods: :ctrl, help: "quit") { ui.quit() }
  ui.key_help()
}
