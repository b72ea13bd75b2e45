// Styles and pieces that several screens use.
import extra/term_ui as ui
import extra/tui { Run, Style }
import ./amounts { Money, money_text, quantity_text }
import ./credits { left_to_pay, rebate_of }
import ./invoice { CreditLine, CreditNote, Invoice, Line, Match, Note, Portion, Status }
import ./notes { signed }

pub const muted = Style { dim: true }
pub const good = Style { color: :green }
pub const bad = Style { color: :red, bold: true }

pub table status_style(status: Status) -> Style {
  :ready    => Style { color: :green, bold: true }
  :held     => Style { color: :yellow, bold: true }
  :canceled => Style { dim: true }
}

// An input below its title. Returns true when Enter is pressed in it.
pub fn field(name: Str, title: Str, edit text: Text, hint: Str, width: ui.Length) -> Bool {
  var is_entered = false
  ui.column(width: width, () => {
    ui.label(title, style: if ui.has_focus(name) { ui.theme().focus } else { Style { bold: true } })
    is_entered = ui.text_input(name, edit text, placeholder: hint)
  })

  is_entered
}

pub fn receipts_text(matched: Match) -> Text {
  if matched.allocations.is_empty() { return "no receipt" }
  matched.allocations.map(part => "{quantity_text(part.quantity)} from {part.receipt}").join(", ")
}

pub fn show_note(note: Note) {
  ui.styled_text([
    Run { text: "{note.to.label} {note.name}: ", style: Style { bold: true } },
    Run { text: note.text },
  ])
}

pub fn show_lines(lines: [Line]) {
  for at, line in lines {
    ui.text("{at + 1}. {line_text(line)}", style: Style { color: :cyan })
  }
}

fn line_text(line: Line) -> Text {
  keyed = line.keyed
  var billed = "{keyed.item}, {portion_text(keyed.billed(), keyed.unit)}"
  if line.is_wholly_credited() { return "{billed}: wholly credited" }
  if line.after_credits is some(net) { billed.add(" (net {portion_text(net, keyed.unit)})") }
  matched = line.matched else return "{billed}: not matched"
  own = line.totals()
  var text =
    "{billed}: order {matched.order_line.label()} in {matched.base_unit}, {receipts_text(matched)}"
  if own.quantity_difference() != 0 {
    text.add(", {quantity_text(own.quantity_difference())} short")
  }

  if own.price_difference() != 0 { text.add(", price {signed(own.price_difference())}") }
  if line.rebate() != 0 { text.add(", rebate {money_text(line.rebate())}") }
  text
}

// An invoice's credit notes, if it has any, and what's left to pay.
pub fn show_credit_notes(invoice: Invoice) {
  if invoice.credit_notes.is_empty() { return }
  if invoice.status != :canceled {
    ui.text(
      "{money_text(left_to_pay(invoice))} of {money_text(invoice.header.total)} is left to pay, after the ready credit notes.",
      style: Style { bold: true },
    )
  }

  for note in invoice.credit_notes {
    ui.text(
      "Credit note #{note.id.label()}: {note.header.number}, {credit_total_text(note)}, {note.status.name}"
    )
  }
}

pub fn credit_total_text(note: CreditNote) -> Text { money_text(-Money(note.header.total)) }

pub fn show_credits(invoice: Invoice, note: CreditNote) {
  for credit in note.lines {
    ui.text("Line {credit.line}. {credit_text(invoice, note, credit)}", style: Style {
      color: :cyan,
    })
  }
}

fn credit_text(invoice: Invoice, note: CreditNote, credit: CreditLine) -> Text {
  var text = "{credit.item}, credits {portion_text(credit.credited, credit.unit)}"
  rebate = rebate_of(invoice, note, credit)
  if rebate > 0 { text.add(", rebate {money_text(rebate)}") }
  if rebate < 0 {
    text.add(", uses {money_text(-rebate)} of the earlier rebate")
  }

  var returns = credit.given_back.map(part => "{quantity_text(part.quantity)} of {part.receipt}")
  if credit.without_receipt > 0 {
    returns.insert(0, "{quantity_text(credit.without_receipt)} with no receipt")
  }

  if not returns.is_empty() and invoice.lines[credit.line - 1].matched is some(matched) {
    text.add(". In {matched.base_unit}, it gives back {returns.join(", ")}")
  }

  text
}

fn portion_text(portion: Portion, unit: Str) -> Text {
  "{quantity_text(portion.quantity)} {unit}, {money_text(portion.amount)}"
}

// The library's own list of keys is too long for 80 columns.
pub fn show_keys(keys: Str) { ui.label(keys, style: muted) }
