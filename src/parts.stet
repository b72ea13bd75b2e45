// Styles and pieces of text that several screens use.
import extra/tui { Style }
import ./amounts { quantity_text }
import ./invoice { Match, Status }

pub const muted = Style { dim: true }
pub const good = Style { color: :green }
pub const bad = Style { color: :red, bold: true }

pub table status_style(status: Status) -> Style {
  :ready    => Style { color: :green, bold: true }
  :held     => Style { color: :yellow, bold: true }
  :canceled => Style { dim: true }
}

pub fn receipts_text(matched: Match) -> Text {
  if matched.allocations.is_empty() { return "no receipt" }
  matched.allocations.map(part => "{quantity_text(part.quantity)} from {part.receipt}").join(", ")
}
