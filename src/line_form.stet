// An invoice whose lines are being keyed, with the proposals for the current line.
import unicode
import ./amounts {
  amount_rule, money_text, quantity_rule, quantity_text, read_amount, read_quantity,
}
import ./books { Books }
import ./credits
import ./header_form { BadField }
import ./invoice { Invoice, KeyedLine, Match }
import ./matching { Draft, match_invoice, match_lines }
import ./orders { OrderLineId, code }
import ./pool { Balance, Pool }
import ./problems { Problem }
import ./proposals { Clues, Proposal, find_balances, propose }
import ./tallies { RunningTotals }
import ./tolerance { Totals }

pub data LineFields { item: Text = "", quantity: Text = "", unit: Text = "", amount: Text = "" }

// How the current line would be matched. `own` is what it adds to `running`, which is its order
// line's total with this invoice.
pub data Outlook { matched: Match, own: Totals, running: Totals }

// A choice that the clerk made is kept while they key the numbers.
type Choice = likeliest | picked(OrderLineId?)

pub type LineForm {
  pub draft: Draft,
  pub fields: LineFields = LineFields {},
  // The line that the fields are for. It's one past the last for a new line.
  pub readonly position: Size,
  choice: Choice = :likeliest,
  // `update` works out the rest, and has to be called when the header or the books change.
  balances: List<Balance> = [],
  pub readonly matched: Invoice,
  pub readonly proposals: List<Proposal> = [],
  pub readonly outlook: Outlook? = none,
}

pub fn LineForm.new(books: Books, draft: Draft) -> LineForm {
  matched = match_invoice(books.catalog, books.ledger, draft)
  var form = LineForm { draft, position: draft.lines.size, matched }
  form.update(books)
  form
}

pub fn LineForm.update(edit self, books: Books) {
  @balances = find_balances(books.catalog, books.ledger, @draft)
  @match_again(books)
}

fn LineForm.match_again(edit self, books: Books) {
  @matched = match_invoice(books.catalog, books.ledger, @draft)
  @update_line(books)
}

// Call this when the fields have changed.
pub fn LineForm.update_line(edit self, books: Books) {
  @proposals =
    propose(books.catalog, books.ledger, @draft, @balances, @matched.lines[..@position], @clues())
  @outlook = @look_ahead(books)
}

pub fn LineForm.clues(self) -> Clues {
  Clues {
    item: unicode.trim(@fields.item),
    quantity: read_quantity(@fields.quantity),
    unit: code(@fields.unit),
    amount: read_amount(@fields.amount),
    picked: if @choice is :picked(id) { id } else { none },
  }
}

// The position of the chosen proposal. One past the last means that the line has no order line.
pub fn LineForm.selected(self) -> Size {
  match @choice {
    :likeliest => 0
    :picked(id) => @proposals.find_where(each => some(each.order_line) == id) else @proposals.size
  }
}

pub fn LineForm.chosen(self) -> OrderLineId? { @proposals.get(@selected())?.order_line }

pub fn LineForm.select(edit self, books: Books, at: Size) {
  @choice = :picked(@proposals.get(at)?.order_line)
  @outlook = @look_ahead(books)
}

// Call this when the item has changed, since the clerk's choice was for the old one.
pub fn LineForm.forget_choice(edit self) { @choice = :likeliest }

// The receipts can be shown before the amount is keyed, since they don't depend on it.
fn LineForm.look_ahead(self, books: Books) -> Outlook? {
  clues = @clues()
  pending = @line_from(books, Clues { ..clues, amount: clues.amount else 0 }) catch _ {
    return none
  }

  lines = match_lines(books.catalog, books.ledger, @draft_with(pending)).0
  matched = try lines[@position].matched
  var own = RunningTotals.new()
  own.add_all(lines)
  id = matched.order_line
  var left = Pool.new(books.catalog, books.ledger, @draft.replaces, [id])
  left.set_aside(lines)
  running = books.ledger.ready_totals.of(id).plus(own.of(id))
  Outlook {
    matched,
    own: lines[@position].totals(),
    running: left.with_todays_receipts(books.catalog.order_line(id), running),
  }
}

pub fn LineForm.is_credited(self) -> Bool { credits.is_credited(@draft.credit_notes) }

// Returns why the fields can't be accepted, if they change what a credited invoice bills. Its item
// may be keyed over, but only to look for another order line.
pub fn LineForm.refusal(self) -> BadField? {
  if not @is_credited() { return none }
  message = Problem.refused(:credited).message()
  line = @draft.lines.get(@position) else return BadField { field: "item", message }
  clues = @clues()
  if clues.quantity != some(line.quantity) { return BadField { field: "quantity", message } }
  if clues.unit != line.unit { return BadField { field: "unit", message } }
  if clues.amount != some(line.amount) { return BadField { field: "amount", message } }
  none
}

// An item or a unit that's left empty is the order line's.
fn LineForm.line_from(self, books: Books, clues: Clues) -> KeyedLine {
  if @refusal() is some(bad) { fail bad }
  if @is_credited() {
    return KeyedLine { ..@draft.lines[@position], order_line: @chosen() }
  }

  var item = copy clues.item, unit = copy clues.unit
  if @chosen() is some(id) {
    order_line = books.catalog.order_line(id)
    if item.is_empty() { item = order_line.item }
    unit = clues.unit_for(order_line)
  }

  if item.is_empty() { fail BadField { field: "item", message: "Key the item." } }
  quantity = clues.quantity else fail BadField { field: "quantity", message: quantity_rule }
  if unit.is_empty() { fail BadField { field: "unit", message: "Key the unit." } }
  amount = clues.amount else fail BadField { field: "amount", message: amount_rule }
  KeyedLine { item, quantity, unit, amount, order_line: @chosen() }
}

fn LineForm.draft_with(self, line: KeyedLine) -> Draft {
  var changed = @draft
  if @position < changed.lines.size {
    changed.lines[@position] = line
  } else {
    changed.lines.push(line)
  }

  changed
}

// Puts the fields in the invoice, and starts a new line.
pub fn LineForm.accept(edit self, books: Books) {
  @draft = @draft_with(@line_from(books, @clues()))
  @go_to(books, @draft.lines.size)
}

pub fn LineForm.remove(edit self, books: Books) {
  if @position < @draft.lines.size { @draft.lines.remove(@position) }
  @go_to(books, @draft.lines.size)
}

// Fills the fields from a line, and drops what they held.
pub fn LineForm.go_to(edit self, books: Books, position: Size) {
  require position <= @draft.lines.size

  @position = position
  @fields = @accepted_fields()
  @choice = if @draft.lines.get(position) is some(line) {
    :picked(line.order_line)
  } else {
    :likeliest
  }

  @match_again(books)
}

// Whether something has been keyed or chosen that isn't in the invoice yet.
pub fn LineForm.has_pending_change(self) -> Bool {
  @fields != @accepted_fields()
    or (@draft.lines.get(@position) is some(line) and @choice != :picked(line.order_line))
}

fn LineForm.accepted_fields(self) -> LineFields {
  line = @draft.lines.get(@position) else return LineFields {}
  LineFields {
    item: line.item,
    quantity: quantity_text(line.quantity),
    unit: line.unit,
    amount: money_text(line.amount),
  }
}
