// The main screen: the invoice's lines, and below them the one that's being keyed.
import extra/term_ui as ui
import extra/tui { Style }
import ./amounts { Amount, money_text, price_text, quantity_text }
import ./books { Books }
import ./invoice { Line }
import ./line_form { LineForm, Outlook }
import ./matching { measure }
import ./notes { signed }
import ./orders { OrderLine }
import ./parts { bad, field, good, muted, receipts_text, status_style }
import ./tolerance { breaches, price_allowance, quantity_allowance }

const line_columns = [
  ui.TableColumn { title: "#", width: :fit, align: :right },
  ui.TableColumn { title: "Item" },
  ui.TableColumn { title: "Quantity", width: :fit, align: :right },
  ui.TableColumn { title: "Net amount", width: :fit, align: :right },
  ui.TableColumn { title: "Order", width: :fit },
  ui.TableColumn { title: "Price diff", width: :fit, align: :right },
  ui.TableColumn { title: "No receipt", width: :fit, align: :right },
]

const proposal_columns = [
  ui.TableColumn { title: "Order line", width: :fit },
  ui.TableColumn { title: "Ordered item" },
  ui.TableColumn { title: "Price", width: :fit, align: :right },
  ui.TableColumn { title: "Free to match", width: :fit, align: :right },
]

// Returns true when Enter is pressed in the line's last field.
pub fn show(edit form: LineForm, books: Books) -> Bool {
  header = form.draft.header
  ui.panel(
    "{header.company} · {header.supplier} · {header.number} · {header.date}",
    height: :fill,
    () => {
      _ = ui.table_list(
        "lines",
        line_columns,
        form.draft.lines.size + 1,
        form.position,
        takes_focus: false,
        (row, column) => {
          ui.label(
            line_cell(form.matched.lines.get(row), row, column),
            align: line_columns[column].align,
          )
        },
      )
    },
  )

  var is_entered = false
  title = "Line {form.position + 1} · Up/Down: order line · PgUp/PgDn: other lines"
  ui.panel(title, height: :fixed(15), () => {
    is_entered = fields(edit form, books)
    ui.separator()
    proposal_table(edit form, books)
    ui.separator()
    ui.column(height: :fixed(5), () => explanation(form, books))
  })

  summary(form, books)
  is_entered
}

fn line_cell(shown: Line?, row: Size, column: Size) -> Text {
  line = shown else return if column == 1 { "(new line)" } else { "" }
  own = line.totals()
  match column {
    0 => "{row + 1}"
    1 => line.keyed.item
    2 => "{quantity_text(line.keyed.quantity)} {line.keyed.unit}"
    3 => money_text(line.keyed.amount)
    4 if line.is_wholly_credited() => "credited"
    4 => line.matched?.order_line.label() else "not matched"
    5 if own.price_difference() != 0 => signed(own.price_difference())
    6 if own.quantity_difference() != 0 =>
      "{quantity_text(own.quantity_difference())} {line.matched?.base_unit else ""}"
    else => ""
  }
}

fn fields(edit form: LineForm, books: Books) -> Bool {
  before = copy form.fields
  usual_unit = if form.chosen() is some(id) {
    copy books.catalog.order_line(id).priced_pack.unit
  } else {
    ""
  }

  var is_entered = false
  ui.row(gap: 2, () => {
    if field("item", "Item", edit form.fields.item, "code or description", :fill) {
      ui.focus("quantity")
    }

    if field("quantity", "Quantity", edit form.fields.quantity, "", :fixed(12)) { ui.focus("unit") }
    if field("unit", "Unit", edit form.fields.unit, usual_unit, :fixed(6)) { ui.focus("amount") }
    is_entered = field("amount", "Net amount", edit form.fields.amount, "of the line", :fixed(17))
  })

  if form.fields.item != before.item { form.forget_choice() }
  if form.fields != before { form.update_line(books) }
  is_entered
}

fn proposal_table(edit form: LineForm, books: Books) {
  selected = ui.table_list(
    "proposals",
    proposal_columns,
    form.proposals.size + 1,
    form.selected(),
    takes_focus: false,
    (row, column) => {
      ui.label(proposal_cell(form, books, row, column), align: proposal_columns[column].align)
    },
  )
  if selected != form.selected() { form.select(books, selected) }
}

fn proposal_cell(form: LineForm, books: Books, row: Size, column: Size) -> Text {
  proposal = form.proposals.get(row) else return if column == 0 { "None" } else { "" }
  line = books.catalog.order_line(proposal.order_line)
  match column {
    0 => line.id.label()
    1 => "{line.item} {line.description}"
    2 => "{price_text(line.price)}/{line.priced_pack.unit}"
    else => "{quantity_text(proposal.free)} {line.base_unit}"
  }
}

fn explanation(form: LineForm, books: Books) {
  if form.refusal() is some(refused) { return ui.text(refused.message, style: muted) }
  if form.matched.lines.get(form.position)?.is_wholly_credited() == true {
    return ui.text("It's wholly credited, so it needs no order line.", style: muted)
  }

  id = form.chosen() else return ui.text(
    "With no order line, the invoice is held for the buyer. Empty the item to see all of the supplier's order lines.",
    style: muted,
  )
  line = books.catalog.order_line(id)
  clues = form.clues()
  unit = clues.unit_for(line)
  packs = line.packs[1..].map(pack => ", 1 {pack.unit} = {pack.size}").join("")
  count = clues.quantity else return ui.text("Counted in {line.base_unit}{packs}.", style: muted)
  outlook = form.outlook else {
    _ = measure(books.ledger, form.draft.replaces, line, count, unit) catch mismatch {
      return ui.text(
        "Can't be matched: {mismatch.reason}. It's counted in {line.base_unit}{packs}.",
        style: bad,
      )
    }

    return ui.text("Can't be matched: the invoice's value is too large.", style: bad)
  }

  converted = if unit == line.base_unit {
    ""
  } else {
    " = {quantity_text(outlook.matched.quantity)} {line.base_unit}"
  }

  net = if outlook.own.billed == outlook.matched.quantity {
    ""
  } else {
    ", or {quantity_text(outlook.own.billed)} {line.base_unit} net of credits"
  }

  // If they don't fit here, the review has them all.
  ui.column(
    height: :at_most(2),
    () => ui.text(
      "{quantity_text(count)} {unit}{converted}{net}: {receipts_text(outlook.matched)}",
      style: Style { color: :cyan },
    ),
  )
  differences(books, line, outlook, clues.amount)
}

// Shows each kind of difference on its own row: this line's, the running total's, and the limit.
fn differences(books: Books, line: OrderLine, outlook: Outlook, amount: Amount?) {
  company = books.catalog.company_of(line.id)
  (own, running) = (outlook.own, outlook.running)
  found = breaches(running, company, line.ordered)
  difference_row(
    "No receipt {quantity_text(own.quantity_difference())} {line.base_unit}",
    quantity_text(running.quantity_difference()),
    quantity_text(quantity_allowance(company, running.matched)),
    found.has(:not_received),
  )

  if amount is not none {
    difference_row(
      "Price diff {signed(own.price_difference())} {company.currency}",
      signed(running.price_difference()),
      money_text(price_allowance(company, running.value)),
      found.has(:price),
    )
  }

  if running.billed > line.ordered {
    difference_row(
      "More than ordered",
      quantity_text(running.billed - line.ordered),
      quantity_text(quantity_allowance(company, line.ordered)),
      found.has(:not_ordered),
    )
  }
}

fn difference_row(title: Str, running: Str, allowed: Str, is_breach: Bool) {
  verdict = if is_breach { "HOLD" } else { "ok" }
  ui.label(
    "{verdict.pad_end(4)} {title.pad_end(26)} running total {running.pad_end(10)} allowed {allowed}",
    style: if is_breach { bad } else { good },
  )
}

fn summary(form: LineForm, books: Books) {
  header = form.draft.header
  currency = books.catalog.companies.get(header.company)?.currency else ""
  keyed = form.draft.keyed_total()
  ui.row(() => {
    ui.label(
      " Keyed {money_text(keyed)} of {money_text(header.total)} {currency}",
      style: if keyed == header.total { good } else { Style {} },
      width: :fill,
    )
    if not form.draft.lines.is_empty() {
      ui.label("So far: {form.matched.status.label} ", style: status_style(form.matched.status))
    }
  })
}
