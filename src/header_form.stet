// The fields at the top of an invoice, as they're being keyed.
import time
import unicode
import ./amounts { Amount, amount_rule, money_text, read_amount }
import ./books { Books }
import ./catalog { Catalog }
import ./invoice { Header, Invoice, Version }
import ./invoice_number
import ./number_index { number_key }
import ./orders { code }
import ./problems { Problem }

pub table Field | label: Str       | hint: Str {
  company       | "Company"        | "code or name"
  supplier      | "Supplier"       | "code or name"
  number        | "Invoice number" | "as it's printed"
  date          | "Invoice date"   | "2027-01-31 or 31.01.2027"
  order         | "Order"          | "if the invoice names one"
  total         | "Net total"      | "without VAT"
}

// `field` is the name of the input that has to be corrected.
pub data BadField { field: Text, message: Text }

pub data Suggestion { code: Text, name: Text }

pub data HeaderForm {
  company: Text = "",
  supplier: Text = "",
  number: Text = "",
  date: Text = "",
  order: Text = "",
  total: Text = "",
}

pub fn HeaderForm.of(held: Invoice) -> HeaderForm {
  header = held.header
  HeaderForm {
    company: header.company,
    supplier: header.supplier,
    number: header.number,
    date: "{header.date}",
    order: header.order,
    total: money_text(header.total),
  }
}

pub fn HeaderForm.text(self, field: Field) -> edit Text {
  match field {
    :company => @company
    :supplier => @supplier
    :number => @number
    :date => @date
    :order => @order
    :total => @total
  }
}

// The companies or suppliers that the field's text may mean. One with just that code is first.
pub fn HeaderForm.suggestions(self, catalog: Catalog, field: Field) -> List<Suggestion> {
  all: List<Suggestion> = match field {
    :company =>
      catalog.companies.map((key, company) => Suggestion { code: key, name: company.name })
    :supplier =>
      catalog.suppliers.map((key, supplier) => Suggestion { code: key, name: supplier.name })
    :number | :date | :order | :total => []
  }

  keyed = unicode.name_key(@text(field))
  keyed_code = code(@text(field))
  all
    .filter(each => unicode.name_key("{each.code} {each.name}").contains(keyed))
    .sorted_by(each => each.code != keyed_code)
}

// Whether the field's text is the code of a company or a supplier.
pub fn HeaderForm.is_known_code(self, catalog: Catalog, field: Field) -> Bool {
  match field {
    :company => catalog.companies.has(code(@company))
    :supplier => catalog.suppliers.has(code(@supplier))
    :number | :date | :order | :total => false
  }
}

// Fails if the field is wrong, so that a repeated number is caught before any more is keyed. A
// held invoice that's `reopened` may keep its own number.
pub fn HeaderForm.check(self, books: Books, reopened: Version?, field: Field) {
  match field {
    :company | :supplier => if not @is_known_code(books.catalog, field) {
      refuse(field, "There's no such {field.name}.")
    }
    :number => @check_number(books, reopened)
    :date => _ = read_date(@date)
    :order => @check_order(books.catalog)
    :total => _ = read_total(@total)
  }
}

pub fn HeaderForm.read(self, books: Books, reopened: Version?) -> Header {
  for field in Field.all { @check(books, reopened, field) }
  Header {
    company: code(@company),
    supplier: code(@supplier),
    number: unicode.trim(@number),
    date: read_date(@date),
    order: code(@order),
    total: read_total(@total),
  }
}

fn HeaderForm.check_number(self, books: Books, reopened: Version?) {
  if invoice_number.key(@number).is_empty() {
    refuse(:number, "An invoice number needs a letter or a digit.")
  }

  version = books.ledger.next_version(reopened)
  if books.ledger.refusal_of_header(version, number_key(code(@supplier), @number)) is some(reason) {
    refuse(:number, Problem.refused(reason).message())
  }
}

fn HeaderForm.check_order(self, catalog: Catalog) {
  order = code(@order)
  ids = catalog.lines_between(code(@company), code(@supplier))
  if not order.is_empty() and not ids.any(id => id.order == order) {
    refuse(
      :order,
      "This company has no such order from this supplier. Correct it, or leave it empty.",
    )
  }
}

pub fn read_date(date: Str) -> time.Date {
  keyed = date.trim()
  iso: Text = if keyed.split('.').list() is [day, month, year] {
    "{year}-{month.pad_start(2, '0')}-{day.pad_start(2, '0')}"
  } else {
    keyed
  }

  time.Date.read(iso) else fail BadField {
    field: Field.date.name,
    message: "Key the date as 2027-01-31 or 31.01.2027.",
  }
}

pub fn read_total(total: Str) -> Amount {
  read_amount(total) else fail BadField { field: Field.total.name, message: amount_rule }
}

pub fn refuse(field: Field, message: Str) { fail BadField { field: field.name, message } }
