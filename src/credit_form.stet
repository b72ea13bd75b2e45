// A credit note as it's being keyed.
import unicode
import ./amounts {
  Money, amount_rule, credit_quantity_rule, money_text, quantity_text, read_amount,
  read_quantity_or_zero,
}
import ./books { Books }
import ./crediting { CreditDraft, credit_id, creditable }
import ./credits { bills_the_same }
import ./header_form { BadField, Field, read_date, read_total, refuse }
import ./invoice { CreditNote, Header, Invoice, Portion }
import ./invoice_number
import ./number_index { number_key }
import ./problems { Problem }

// One that's left empty is 0.
pub data CreditFields { quantity: Text = "", amount: Text = "" }

pub type CreditForm {
  pub readonly invoice: Invoice,
  // The held credit note that's being corrected.
  pub readonly replaces: CreditNote?,
  pub number: Text = "",
  pub date: Text = "",
  pub total: Text = "",
  pub remark: Text = "",
  // For each of the invoice's lines, what's keyed against it, and what's left to credit.
  pub credits: List<CreditFields>,
  pub readonly left: List<Portion>,
  // The line that the fields are for.
  pub position: Size = 0,
}

pub fn CreditForm.new(invoice: Invoice, replaces: CreditNote?) -> CreditForm {
  var form = CreditForm {
    invoice,
    replaces,
    credits: List.filled(invoice.lines.size, CreditFields {}),
    left: creditable(invoice, replaces),
  }

  held = replaces else return form
  (form.number, form.date) = (held.header.number, "{held.header.date}")
  (form.total, form.remark) = (money_text(held.header.total), held.remark)
  for credit in held.lines {
    form.credits[credit.line - 1] = CreditFields {
      quantity: quantity_text(credit.credited.quantity),
      amount: money_text(credit.credited.amount),
    }
  }

  form
}

// Picks up other clerks' credit notes. If the invoice now bills something else, the form keeps the
// lines that it had, and can't be saved.
pub fn CreditForm.update(edit self, books: Books) {
  if books.ledger.find(@invoice.version.id) is some(now) and bills_the_same(now, @invoice) {
    (@invoice, @left) = (now, creditable(now, @replaces))
  }
}

// A repeated number is caught before any more is keyed.
pub fn CreditForm.check_number(self, books: Books) {
  if invoice_number.key(@number).is_empty() {
    refuse(Field.number, "A credit note's number needs a letter or a digit.")
  }

  key = number_key(@invoice.header.supplier, @number)
  if books.ledger.repeat(credit_id(@invoice, @replaces), key) is some(reason) {
    refuse(Field.number, Problem.refused(reason).message())
  }
}

// Reads what's keyed against the current line.
pub fn CreditForm.read_line(self) -> Portion {
  keyed = @credits[@position]
  quantity = read_quantity_or_zero(or_zero(keyed.quantity))
    else fail BadField { field: "quantity", message: credit_quantity_rule }
  amount = read_amount(or_zero(keyed.amount))
    else fail BadField { field: "amount", message: amount_rule }
  left = @left[@position]
  if quantity > left.quantity or amount > left.amount {
    fail BadField {
      field: if quantity > left.quantity { "quantity" } else { "amount" },
      message: Problem.over_credited(@position + 1, @invoice.lines[@position].keyed.unit, left)
        .message(),
    }
  }

  Portion { quantity, amount }
}

// If a line is wrong, this fails and leaves the form on that line.
pub fn CreditForm.read(edit self, books: Books) -> CreditDraft {
  @check_number(books)
  header = Header {
    ..@invoice.header,
    number: unicode.trim(@number),
    date: read_date(@date),
    total: read_total(@total),
  }

  var credits = List<Portion>()
  current = copy @position
  for at in 0..@credits.size {
    @position = at
    credits.push(@read_line())
  }

  @position = current
  CreditDraft { invoice: @invoice, header, credits, remark: @remark, replaces: @replaces }
}

// It leaves out an amount that can't be read.
pub fn CreditForm.keyed_total(self) -> Money {
  @credits.filter_map(keyed => read_amount(keyed.amount)).sum(amount => Money(amount))
}

fn or_zero(keyed: Str) -> Str {
  if keyed.is_blank() { "0" } else { keyed }
}
