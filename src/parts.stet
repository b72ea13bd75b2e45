// Styles and pieces that several screens use.
import extra/term_ui as ui
import extra/tui { Run, Style }
import ./amounts { quantity_text }
import ./invoice { Match, Note, Status }

pub const muted = Style { dim: true }
pub const good = Style { color: :green }
pub const bad = Style { color: :red, bold: true }

pub table status_style(status: Status) -> Style {
  :ready    => Style { color: :green, bold: true }
  :held     => Style { color: :yellow, bold: true }
  :canceled => Style { dim: true }
}

pub fn receipts_text(matched: Match) -> Text {
  if matched.allocations.is_empty() { return "no receipt" }
  matched.allocations.map(part => "{quantity_text(part.quantity)} from {part.receipt}").join(", ")
}

pub fn show_note(note: Note) {
  ui.styled_text([
    Run { text: "{note.to.label} {note.name}: ", style: Style { bold: true } },
    Run { text: note.text },
  ])
}

// The library's own list of keys is too long for 80 columns.
pub fn show_keys(keys: Str) { ui.label(keys, style: muted) }
