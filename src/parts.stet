// Styles and pieces that several screens use.
import extra/term_ui as ui
import extra/tui { Run, Style }
import ./amounts { money_text, quantity_text }
import ./invoice { Line, Match, Note, Portion, Status }
import ./notes { signed }

pub const muted = Style { dim: true }
pub const good = Style { color: :green }
pub const bad = Style { color: :red, bold: true }

pub table status_style(status: Status) -> Style {
  :ready    => Style { color: :green, bold: true }
  :held     => Style { color: :yellow, bold: true }
  :canceled => Style { dim: true }
}

pub fn receipts_text(matched: Match) -> Text {
  if matched.allocations.is_empty() { return "no receipt" }
  matched.allocations.map(part => "{quantity_text(part.quantity)} from {part.receipt}").join(", ")
}

pub fn show_note(note: Note) {
  ui.styled_text([
    Run { text: "{note.to.label} {note.name}: ", style: Style { bold: true } },
    Run { text: note.text },
  ])
}

pub fn show_lines(lines: [Line]) {
  for at, line in lines {
    ui.text("{at + 1}. {line_text(line)}", style: Style { color: :cyan })
  }
}

fn line_text(line: Line) -> Text {
  keyed = line.keyed
  var billed = "{keyed.item}, {portion_text(keyed.billed(), keyed.unit)}"
  if line.is_wholly_credited() { return "{billed}: wholly credited" }
  if line.after_credits is some(net) { billed.add(" (net {portion_text(net, keyed.unit)})") }
  matched = line.matched else return "{billed}: not matched"
  own = line.totals()
  var text =
    "{billed}: order {matched.order_line.label()} in {matched.base_unit}, {receipts_text(matched)}"
  if own.quantity_difference() != 0 {
    text.add(", {quantity_text(own.quantity_difference())} short")
  }

  if own.price_difference() != 0 { text.add(", price {signed(own.price_difference())}") }
  if line.rebate() != 0 { text.add(", rebate {money_text(line.rebate())}") }
  text
}

fn portion_text(portion: Portion, unit: Str) -> Text {
  "{quantity_text(portion.quantity)} {unit}, {money_text(portion.amount)}"
}

// The library's own list of keys is too long for 80 columns.
pub fn show_keys(keys: Str) { ui.label(keys, style: muted) }
