// The list of saved invoices, with the notes and the matches of the one that's selected.
import extra/term_ui as ui
import extra/tui { Style }
import ./amounts { money_text }
import ./app { App }
import ./credits { has_lost_credit }
import ./invoice { CreditNote, Invoice, Note }
import ./parts {
  bad, credit_total_text, show_credit_notes, show_credits, show_lines, show_note, status_style,
}

const columns = [
  ui.TableColumn { title: "#", width: :fit, align: :right },
  ui.TableColumn { title: "Company", width: :fixed(7) },
  ui.TableColumn { title: "Supplier", width: :fixed(10) },
  ui.TableColumn { title: "Number" },
  ui.TableColumn { title: "Date", width: :fixed(10) },
  ui.TableColumn { title: "Net total", width: :fixed(13), align: :right },
  ui.TableColumn { title: "Status", width: :fixed(8) },
]

pub fn show(edit app: App) {
  ui.panel("Invoices ({app.listed.size})", height: :fill, () => {
    hint = "Search by number, supplier, status, buyer, warehouse or \"credit\""
    if ui.text_input("search", edit app.query, placeholder: hint) { app.reopen() }
    if ui.has_changed("search", app.query) { app.search() }
    app.selected = ui.table_list(
      "invoices",
      columns,
      app.listed.size,
      app.selected,
      takes_focus: false,
      (row, column) => {
        saved = app.listed_at(row) else return
        note = app.credit_note_at(row)
        style = if column == columns.size - 1 {
          status_style(note?.status else saved.status)
        } else {
          Style {}
        }

        ui.label(cell(saved, note, column), style: style, align: columns[column].align)
      },
    )
  })

  saved = app.listed_at(app.selected) else return
  (id, note) = (app.listed[app.selected], app.credit_note_at(app.selected))
  status = note?.status else saved.status
  ui.panel("#{id.label()} {status.label} · Tab to scroll", height: :fill, () => {
    ui.component(id.label(), () => ui.scroll("details", () => {
      if note is some(shown) { credit_details(saved, shown) } else { details(saved) }
    }))
  })
}

fn cell(saved: Invoice, note: CreditNote?, column: Size) -> Text {
  match column {
    0 => note?.id.label() else "{saved.version.id}"
    1 => note?.header.company else saved.header.company
    2 => note?.header.supplier else saved.header.supplier
    3 if note is some(credit) => "{credit.header.number} for {saved.header.number}"
    3 => saved.header.number
    4 => "{note?.header.date else saved.header.date}"
    5 if note is some(credit) => credit_total_text(credit)
    5 => money_text(saved.header.total)
    else => (note?.status else saved.status).name
  }
}

fn details(saved: Invoice) {
  if has_lost_credit(saved) {
    ui.text(
      "It was last matched with a credit note that's now canceled. Save it again to match it without.",
      style: bad,
    )
  }

  show_notes(saved.notes, saved.remark)
  show_credit_notes(saved)
  show_lines(saved.lines)
}

fn credit_details(saved: Invoice, note: CreditNote) {
  ui.text(
    "Credit note {note.header.number}, for invoice #{saved.version.id}, {saved.header.number}."
  )
  show_notes(note.notes, note.remark)
  show_credits(saved, note)
}

fn show_notes(notes: [Note], remark: Str) {
  for note in notes { show_note(note) }
  if not remark.is_blank() { ui.text("Remark: {remark}") }
}
