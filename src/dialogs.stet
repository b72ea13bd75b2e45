// The questions that are asked before something is saved or thrown away.
import extra/term_ui as ui
import ./amounts { money_text }
import ./app { App }
import ./credits { is_credited }
import ./invoice { Invoice }
import ./parts { show_keys, show_lines, show_note, status_style }

pub fn show(edit app: App) {
  dialog = app.dialog else return
  match dialog {
    :review(reviewed) => review(edit app, reviewed)
    :cancel(held) => {
      also = if is_credited(held.credit_notes) { " and its credit notes" } else { "" }
      if is_confirmed(edit app, "Cancel invoice #{held.version.id}{also} for good?") {
        app.cancel(held.version)
      }
    }
    :cancel_credit(note) => if is_confirmed(
      edit app,
      "Cancel credit note #{note.id.label()} for good?",
    ) {
      app.cancel_credit(note)
    }
    :discard => if is_confirmed(edit app, "Discard what you've keyed?") { app.clear_form() }
    :quit => if is_confirmed(edit app, "Quit without saving this invoice?") { ui.quit() }
  }
}

fn review(edit app: App, reviewed: Invoice) {
  header = reviewed.header
  title = "Save {header.number} for {money_text(header.total)}?"
  ui.dialog("review", title, width: :fixed(76), gap: 1, () => {
    ui.label(reviewed.status.label, style: status_style(reviewed.status))
    edit form = app.lines else return
    is_entered =
      ui.text_input("remark", edit form.draft.remark, placeholder: "Add a remark, if you like")
    show_keys("Enter save   Esc back   PgUp/PgDn scroll")
    if reviewed.status is :ready { ui.text("Once it's saved, it can't be changed or canceled.") }
    for note in reviewed.notes { show_note(note) }
    ui.column(() => show_lines(reviewed.lines))
    if is_entered { app.save(reviewed) }
    if ui.is_pressed(:escape) { app.dialog = none }
  })
}

// It takes a y, since a clerk presses Enter by habit.
fn is_confirmed(edit app: App, question: Str) -> Bool {
  var is_yes = false
  ui.dialog("confirm", question, width: :fixed(60), () => {
    show_keys("Y yes   N no")
    is_yes = ui.is_pressed(:char('y')) or ui.is_pressed(:char('Y'))
    if ui.is_pressed(:char('n')) or ui.is_pressed(:char('N')) or ui.is_pressed(:escape) {
      app.dialog = none
    }
  })

  is_yes
}
