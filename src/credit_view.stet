// The screen where a credit note is keyed against its invoice's lines.
import extra/term_ui as ui
import extra/tui { Style }
import ./amounts { money_text, quantity_text, read_amount }
import ./app { App }
import ./credit_form { CreditForm }
import ./header_form { Field }
import ./parts { field, good, muted }

const columns = [
  ui.TableColumn { title: "#", width: :fit, align: :right },
  ui.TableColumn { title: "Item" },
  ui.TableColumn { title: "Quantity left", width: :fit, align: :right },
  ui.TableColumn { title: "Amount left", width: :fit, align: :right },
  ui.TableColumn { title: "Credit", width: :fit, align: :right },
  ui.TableColumn { title: "Net amount", width: :fit, align: :right },
]

pub fn show(edit app: App) {
  edit form = app.credit else panic("the screen is only shown once there's a credit note")
  entered = header_fields(edit form)
  line_table(edit form)
  is_line_entered = line_fields(edit form)

  currency = app.books.catalog.companies.get(form.invoice.header.company)?.currency else ""
  (keyed, total) = (form.keyed_total(), read_amount(form.total) else 0)
  ui.label(
    " Keyed {money_text(keyed)} of {money_text(total)} {currency}",
    style: if keyed == total { good } else { Style {} },
  )

  if entered is some(name) { app.enter_credit_field(name) }
  if is_line_entered { app.accept_credit_line() }
}

// Returns the field in which Enter is pressed.
fn header_fields(edit form: CreditForm) -> Field? {
  kind = if form.replaces is some(held) {
    "Held credit note #{held.id.label()}"
  } else {
    "New credit note"
  }

  header = copy form.invoice.header
  var entered: Field? = none
  ui.panel(
    "{kind} for {header.company} · {header.supplier} · {header.number}",
    () => ui.row(gap: 2, () => {
      if field("number", "Credit note number", edit form.number, Field.number.hint, :fill) {
        entered = :number
      }

      if field("date", "Date", edit form.date, Field.date.hint, :fixed(25)) { entered = :date }
      if field("total", "Net total", edit form.total, "with no minus", :fixed(17)) {
        entered = :total
      }
    }),
  )

  entered
}

fn line_table(edit form: CreditForm) {
  ui.panel("The invoice's lines, and what's left to credit", height: :fill, () => {
    form.position = ui.table_list(
      "credited",
      columns,
      form.credits.size,
      form.position,
      takes_focus: false,
      (row, column) => {
        ui.label(cell(form, row, column), align: columns[column].align)
      },
    )
  })
}

fn cell(form: CreditForm, row: Size, column: Size) -> Text {
  keyed = form.invoice.lines[row].keyed
  match column {
    0 => "{row + 1}"
    1 => keyed.item
    2 => "{quantity_text(form.left[row].quantity)} {keyed.unit}"
    3 => money_text(form.left[row].amount)
    4 => form.credits[row].quantity
    else => form.credits[row].amount
  }
}

// Returns true when Enter is pressed in the amount.
fn line_fields(edit form: CreditForm) -> Bool {
  keyed = copy form.invoice.lines[form.position].keyed
  var is_entered = false
  ui.panel("Line {form.position + 1} · {keyed.item}", () => {
    edit credit = form.credits[form.position]
    ui.row(gap: 2, () => {
      if field("quantity", "Quantity in {keyed.unit}", edit credit.quantity, "0", :fixed(25)) {
        ui.focus("amount")
      }

      is_entered = field("amount", "Net amount", edit credit.amount, "0", :fixed(17))
    })

    ui.label(
      "A quantity of 0 corrects only the price. Leave both empty to pass over a line.",
      style: muted,
    )
  })

  is_entered
}
