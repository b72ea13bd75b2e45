// The first screen, where the top of the invoice is keyed.
import extra/term_ui as ui
import extra/tui { Style }
import ./app { App }
import ./catalog { Catalog }
import ./header_form { Field, HeaderForm }
import ./orders { code }

pub fn show(edit app: App) {
  title: Text = if app.reopened() is some(held) { "Held invoice #{held.id}" } else { "New invoice" }
  ui.panel(title, height: :fill, gap: 1, padding: (1, 1), () => {
    ui.column(() => for field in Field.all { field_row(edit app, field) })
    for field in [Field.company, Field.supplier] {
      if ui.has_focus(field.name) { suggestion_list(edit app, field) }
    }
  })
}

fn field_row(edit app: App, field: Field) {
  ui.row(gap: 2, () => {
    ui.label(field.label, style: Style { bold: ui.has_focus(field.name) }, width: :fixed(14))
    if ui.text_input(
      field.name,
      edit app.header.text(field),
      placeholder: field.hint,
      width: :fixed(28),
    ) {
      app.enter_header_field(field)
    }

    if ui.has_changed(field.name, app.header.text(field)) { app.suggestion = 0 }
    ui.label(
      meaning(app.books.catalog, app.header, field),
      style: Style { color: :cyan },
      width: :fill,
    )
  })
}

fn meaning(catalog: Catalog, form: HeaderForm, field: Field) -> Text {
  match field {
    :company => catalog.companies.get(code(form.company))?.name else ""
    :supplier => catalog.suppliers.get(code(form.supplier))?.name else ""
    :total => catalog.companies.get(code(form.company))?.currency else ""
    :number | :date | :order => ""
  }
}

fn suggestion_list(edit app: App, field: Field) {
  found = app.header.suggestions(app.books.catalog, field)
  app.suggestion = ui.list("suggestions", found.size, app.suggestion, takes_focus: false, at => {
    ui.label("{found[at].code.pad_end(14)}  {found[at].name}")
  })
}
