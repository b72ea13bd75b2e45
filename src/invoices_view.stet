// The list of saved invoices, with the notes and the matches of the one that's selected.
import extra/term_ui as ui
import extra/tui { Style }
import ./amounts { money_text }
import ./app { App }
import ./invoice { Invoice }
import ./parts { show_lines, show_note, status_style }

const columns = [
  ui.TableColumn { title: "#", width: :fixed(6), align: :right },
  ui.TableColumn { title: "Company", width: :fixed(7) },
  ui.TableColumn { title: "Supplier", width: :fixed(10) },
  ui.TableColumn { title: "Number" },
  ui.TableColumn { title: "Date", width: :fixed(10) },
  ui.TableColumn { title: "Net total", width: :fixed(13), align: :right },
  ui.TableColumn { title: "Status", width: :fixed(8) },
]

pub fn show(edit app: App) {
  ui.panel("Invoices ({app.listed.size})", height: :fill, () => {
    hint = "Search by number, supplier, status, buyer or warehouse"
    if ui.text_input("search", edit app.query, placeholder: hint) { app.reopen() }
    if ui.has_changed("search", app.query) { app.search() }
    app.selected = ui.table_list(
      "invoices",
      columns,
      app.listed.size,
      app.selected,
      takes_focus: false,
      (row, column) => {
        saved = app.listed_at(row) else return
        style = if column == columns.size - 1 { status_style(saved.status) } else { Style {} }
        ui.label(cell(saved, column), style: style, align: columns[column].align)
      },
    )
  })

  saved = app.listed_at(app.selected) else return
  ui.panel("#{saved.version.id} {saved.status.label} · Tab to scroll", height: :fill, () => {
    ui.component("{saved.version.id}", () => ui.scroll("details", () => details(saved)))
  })
}

fn cell(saved: Invoice, column: Size) -> Text {
  match column {
    0 => "{saved.version.id}"
    1 => saved.header.company
    2 => saved.header.supplier
    3 => saved.header.number
    4 => "{saved.header.date}"
    5 => money_text(saved.header.total)
    else => saved.status.name
  }
}

fn details(saved: Invoice) {
  for note in saved.notes { show_note(note) }
  if not saved.remark.is_blank() { ui.text("Remark: {saved.remark}") }
  show_lines(saved.lines)
}
