// The questions that are asked before something is saved or thrown away.
import extra/term_ui as ui
import ./amounts { money_text }
import ./app { App }
import ./crediting { CreditDraft, Credited }
import ./credits { is_credited }
import ./invoice { Invoice, Note, Status }
import ./parts {
  credit_total_text, show_credit_notes, show_credits, show_keys, show_lines, show_note,
  status_style,
}

pub fn show(edit app: App) {
  dialog = app.dialog else return
  match dialog {
    :review(reviewed) => review(edit app, reviewed)
    :review_credit(draft, reviewed) => review_credit(edit app, draft, reviewed)
    :cancel(held) => if is_confirmed(edit app, "Cancel {with_credit_notes(held)}?") {
      app.cancel(held.version)
    }
    :bring_back(version, held) => if is_confirmed(
      edit app,
      "Bring back {with_credit_notes(held)}?",
    ) {
      app.bring_back(version)
    }
    :cancel_credit(note) => if is_confirmed(
      edit app,
      "Cancel credit note #{note.id.label()} for good?",
    ) {
      app.cancel_credit(note)
    }
    :discard => if is_confirmed(edit app, "Discard what you've keyed?") { app.clear_form() }
    :quit => if is_confirmed(edit app, "Quit without saving this {app.form_kind()}?") { ui.quit() }
  }
}

fn with_credit_notes(held: Invoice) -> Text {
  also = if is_credited(held.credit_notes) { " and its credit notes" } else { "" }
  "invoice #{held.version.id}{also}"
}

fn review(edit app: App, reviewed: Invoice) {
  header = reviewed.header
  title = "Save {header.number} for {money_text(header.total)}?"
  ui.dialog("review", title, width: :fixed(76), gap: 1, () => {
    edit form = app.lines else return
    is_entered = verdict(reviewed.status, reviewed.notes, edit form.draft.remark)
    ui.column(() => {
      show_credit_notes(reviewed)
      show_lines(reviewed.lines)
    })

    if is_entered { app.save(reviewed) }
    if ui.is_pressed(:escape) { app.dialog = none }
  })
}

fn review_credit(edit app: App, draft: CreditDraft, reviewed: Credited) {
  (invoice, note) = (reviewed.invoice, reviewed.note)
  title = "Save credit note {note.header.number} for {credit_total_text(note)}?"
  ui.dialog("review", title, width: :fixed(76), gap: 1, () => {
    edit form = app.credit else return
    is_entered = verdict(note.status, note.notes, edit form.remark)
    ui.column(() => show_credits(invoice, note))
    ui.column(() => {
      was_held = draft.invoice.status is :held
      outcome = if was_held and invoice.status is :ready { "becomes" } else { "stays" }
      ui.text("Invoice {invoice.header.number} {outcome} {invoice.status.name}.")
      show_credit_notes(invoice)
      if was_held { show_lines(invoice.lines) }
    })

    if is_entered { app.save_credit(draft, reviewed) }
    if ui.is_pressed(:escape) { app.dialog = none }
  })
}

// The top of a review. Returns true when Enter is pressed.
fn verdict(status: Status, notes: [Note], edit remark: Text) -> Bool {
  ui.label(status.label, style: status_style(status))
  is_entered = ui.text_input("remark", edit remark, placeholder: "Add a remark, if you like")
  show_keys("Enter save   Esc back   PgUp/PgDn scroll")
  if status is :ready { ui.text("Once it's saved, it can't be changed or canceled.") }
  for note in notes { show_note(note) }
  is_entered
}

// It takes a y, since a clerk presses Enter by habit.
fn is_confirmed(edit app: App, question: Str) -> Bool {
  var is_yes = false
  ui.dialog("confirm", question, width: :fixed(60), () => {
    show_keys("Y yes   N no")
    is_yes = ui.is_pressed(:char('y')) or ui.is_pressed(:char('Y'))
    if ui.is_pressed(:char('n')) or ui.is_pressed(:char('N')) or ui.is_pressed(:escape) {
      app.dialog = none
    }
  })

  is_yes
}
