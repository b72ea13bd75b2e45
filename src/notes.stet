// What a held invoice tells the buyer and the warehouse.
import ./amounts { Money, money_text, quantity_text }
import ./catalog { Catalog, Company }
import ./freezes { Freezes, Loss }
import ./invoice { Header, KeyedLine, Line, Note, Recipient }
import ./orders { OrderLine, OrderLineId }
import ./tolerance {
  Breach, Totals, breaches, is_excess_tolerated, is_price_tolerated, price_allowance,
  quantity_allowance,
}

// Why an invoice line can't be compared with an order line.
pub table Mismatch | reason: Str {
  no_order_line    | "no order line was found"
  unknown_unit     | "the order line doesn't say what that unit holds"
  units_changed    | "the order line's base unit or a pack has changed since another invoice used it"
  too_large        | "its quantity or its value is too large"
}

pub fn about_mismatch(
  catalog: Catalog,
  header: Header,
  position: Int,
  line: Line,
  mismatch: Mismatch,
) -> Note {
  (keyed, net) = (line.keyed, line.net())
  order = if keyed.order_line is some(id) { ", order {id.label()}" } else { "" }
  what = "{quantity_text(net.quantity)} {keyed.unit} of {keyed.item}{order}"
  Note {
    to: :buyer,
    name: likely_buyer(catalog, header, keyed),
    text: "Line {position} ({what}) for {money_text(net.amount)} isn't matched: {mismatch.reason}.",
  }
}

// Looks at the line's order, then the invoice's, and then the supplier's last in the file.
fn likely_buyer(catalog: Catalog, header: Header, keyed: KeyedLine) -> Text {
  order = keyed.order_line?.order else header.order
  ids = catalog.lines_between(header.company, header.supplier)
  id = ids.first_where(each => each.order == order) else ids.last() else return "Purchasing"
  catalog.order_line(id).buyer
}

pub spec fn tells(notes: [Note], to: Recipient) -> Bool {
  any note in notes { note.to == to }
}

// Returns a note for each tolerance that the order line's `running` total is outside. `own` is this
// invoice's part of that total.
pub fn about_total(
  company: Company,
  line: OrderLine,
  own: Totals,
  running: Totals,
  freezes: Freezes,
) -> List<Note> {
  claim tells(result, :warehouse)
    != is_excess_tolerated(company, running.billed.units, running.matched.units)
  claim tells(result, :buyer)
    != (is_excess_tolerated(company, running.billed.units, line.ordered.units)
      and is_price_tolerated(company, running.amount.units, running.value.units))

  breaches(running, company, line.ordered)
    .map(breach => about_breach(breach, company, line, own, running, freezes))
}

pub fn about_breach(
  breach: Breach,
  company: Company,
  line: OrderLine,
  own: Totals,
  running: Totals,
  freezes: Freezes,
) -> Note {
  claim result.to == if breach == :not_received { :warehouse } else { :buyer }
  claim result.name == if result.to == :warehouse { line.warehouse } else { line.buyer }

  subject = "Order {line.id.label()} ({line.item})"
  unit = line.base_unit
  match breach {
    :price => about_price(subject, line.buyer, company, own, running)
    :not_received => Note {
      to: :warehouse,
      name: line.warehouse,
      text: "{subject}: no receipt for {quantity_text(own.quantity_difference())} {unit} "
        + "on this invoice, and for {quantity_text(running.quantity_difference())} in the running total. "
        + "The tolerance is {quantity_text(quantity_allowance(company, running.matched))}."
        + freezes.losses(line).map(loss => " {about_loss(loss)}").join(""),
    }
    :not_ordered => Note {
      to: :buyer,
      name: line.buyer,
      text: "{subject}: {quantity_text(running.billed)} {unit} are billed in the running total, "
        + "but {quantity_text(line.ordered)} were ordered. "
        + "The tolerance is {quantity_text(quantity_allowance(company, line.ordered))}.",
    }
  }
}

// For a credit on an order line that has left the export.
pub fn about_closed_order(
  catalog: Catalog,
  company: Company,
  header: Header,
  keyed: KeyedLine,
  id: OrderLineId,
  own: Totals,
  running: Totals,
) -> Note {
  about_price(
    "Order {id.label()} ({keyed.item})",
    likely_buyer(catalog, header, keyed),
    company,
    own,
    running,
  )
}

fn about_price(subject: Str, buyer: Str, company: Company, own: Totals, running: Totals) -> Note {
  Note {
    to: :buyer,
    name: buyer,
    text: "{subject}: the price differs by {signed(own.price_difference())} {company.currency} "
      + "on this invoice, and by {signed(running.price_difference())} in the running total. "
      + "The tolerance is {money_text(price_allowance(company, running.value))}.",
  }
}

fn about_loss(loss: Loss) -> Text {
  "Receipt {loss.receipt} is frozen, since order {loss.order_line.label()} was invoiced for it and has lost it."
}

pub fn signed(money: Money) -> Text {
  if money > 0 { "+{money_text(money)}" } else { money_text(money) }
}
