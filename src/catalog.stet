// What the purchasing and warehouse systems know, read from the CSV files that they export.
import csv { Csv }
import time
import unicode
import ./amounts { Amount, LineQuantity, Percent, UnitPrice }
import ./orders { Goods, OrderLine, OrderLineId, Pack, PackSize, Receipt, code }

// The text of each file.
pub data Exports { companies: Text, suppliers: Text, orders: Text, receipts: Text }

pub type Required = Text where not unicode.trim(it).is_empty(), "can't be blank"

pub data Company {
  code: Required,
  name: Required,
  currency: Required,
  price_percent: Percent,
  price_limit: Amount,
  quantity_percent: Percent,
}

pub data Supplier { code: Required, name: Required }

data OrderRow {
  company: Required,
  order: Required,
  line: Int,
  supplier: Required,
  item: Required,
  description: Text,
  quantity: LineQuantity,
  unit: Required,
  price: UnitPrice,
  base_unit: Required,
  packs: Text,
  buyer: Required,
  warehouse: Required,
}

data ReceiptRow {
  company: Required,
  order: Required,
  line: Int,
  receipt: Required,
  date: time.Date,
  quantity: LineQuantity,
  unit: Required,
}

Company is Csv { code as "company" }
Supplier is Csv { code as "supplier" }
OrderRow is Csv
ReceiptRow is Csv

pub data BadFile { message: Text }
data BadRow { message: Text }

// The keys are in the form that `orders.code` gives.
pub type Catalog {
  pub readonly companies: Map<Text, Company> = Map(),
  pub readonly suppliers: Map<Text, Supplier> = Map(),
  pub readonly order_lines: Map<OrderLineId, OrderLine> = Map(),
  // The key is a company and a supplier.
  lines_by_parties: Map<(Text, Text), List<OrderLineId>> = Map(),
  lines_by_goods: Map<Goods, List<OrderLineId>> = Map(),
}
  claim every id, line in @order_lines { line.id == id }
  claim every id, line in @order_lines {
    every goods: Goods {
      if line.is_for(goods) { @lines_by_goods.get(goods) is some(ids) and ids.has(id) }
    }
  }

pub fn Catalog.read(exports: Exports) -> Catalog {
  var catalog = Catalog {}
  each_row<Company>("companies.csv", exports.companies, row => catalog.add_company(row))
  each_row<Supplier>("suppliers.csv", exports.suppliers, row => catalog.add_supplier(row))
  each_row<OrderRow>("orders.csv", exports.orders, row => catalog.add_order_line(row))
  each_row<ReceiptRow>("receipts.csv", exports.receipts, row => catalog.add_receipt(row))
  for _, edit line in catalog.order_lines { line.receipts.sort_by(receipt => receipt.date) }
  catalog
}

// The lines that this company has ordered from this supplier, in the order of their file.
pub fn Catalog.lines_between(self, company: Str, supplier: Str) -> [OrderLineId] {
  @lines_by_parties.get((Text(company), Text(supplier))) else []
}

pub fn Catalog.lines_for(self, goods: Goods) -> [OrderLineId] {
  claim every id, line in @order_lines {
    if line.is_for(goods) { result.has(id) }
  }

  @lines_by_goods.get(goods) else []
}

// The id has to come from this catalog.
pub fn Catalog.order_line(self, id: OrderLineId) -> read OrderLine {
  @order_lines.get(id) else panic("the order line is in the catalog")
}

pub fn Catalog.company_of(self, id: OrderLineId) -> read Company {
  @companies.get(id.company) else panic("an order line's company is checked as it's read")
}

fn each_row<Row: Csv + Owned>(file: Str, exported: Str, add: fn(Row) fails BadRow) {
  // This comes first, since empty rows would mislead the guess at the separator.
  text = clear_empty_rows(exported)

  // A Polish spreadsheet separates cells with semicolons, and writes a decimal comma.
  separator = csv.guess_separator(text)
  options = csv.RecordOptions {
    trim_cells: true,
    decimal_mark: if separator == ';' { :comma } else { :point },
  }

  var reader = csv.named_reader(text, separator) catch e { fail BadFile { message: "{file}: {e}" } }
  if reader.names.is_empty() { fail BadFile { message: "{file}: it has no header" } }
  {
    while reader.next() { add(reader.decode<Row>(options)) }
  } catch e {
    fail BadFile {
      message: match e {
        BadRow(row) => "{file}: line {reader.line}: {row.message}"
        csv.ParseError(problem) => "{file}: {problem}"
        csv.RecordError(problem) => "{file}: {problem}"
      },
    }
  }
}

// Turns each empty row after the header into a blank line, which the reader skips but still counts.
fn clear_empty_rows(exported: Str) -> Text {
  var text = "", is_after_header = false, is_in_quotes = false
  for line in exported.split('\n') {
    is_empty = line.chars.all(char => char.is_space() or char is ',' | ';')
    if not is_empty or is_in_quotes or not is_after_header { text.add(line) }
    text.push('\n')
    if not is_empty { is_after_header = true }
    if line.count(`"`) % 2 == 1 { is_in_quotes = not is_in_quotes }
  }

  _ = text.pop()  // The last line had no line end.
  text
}

fn Catalog.add_company(edit self, row: Company) {
  key = code(row.code)
  if @companies.has(key) { fail BadRow { message: "company {key} is listed twice" } }
  @companies[key] = row
}

fn Catalog.add_supplier(edit self, row: Supplier) {
  key = code(row.code)
  if @suppliers.has(key) { fail BadRow { message: "supplier {key} is listed twice" } }
  @suppliers[key] = row
}

fn Catalog.add_order_line(edit self, row: OrderRow) {
  id = OrderLineId { company: code(row.company), order: code(row.order), line: row.line }
  supplier = code(row.supplier)
  if not @companies.has(id.company) { fail BadRow { message: "there's no company {id.company}" } }
  if not @suppliers.has(supplier) { fail BadRow { message: "there's no supplier {supplier}" } }
  if @order_lines.has(id) {
    fail BadRow { message: "order line {id.label()} is listed twice" }
  }

  packs = read_packs(code(row.base_unit), row.packs)
  priced_pack = find_pack(packs, row.unit)
  line = OrderLine {
    id,
    supplier,
    item: row.item,
    description: row.description,
    buyer: row.buyer,
    warehouse: row.warehouse,
    base_unit: code(row.base_unit),
    packs,
    ordered: unpack(priced_pack, row.quantity),
    price: row.price,
    priced_pack,
  }

  if line.value_of(line.ordered) is none { fail BadRow { message: "the value is too large" } }
  @lines_by_parties.get_or_insert((id.company, supplier), []).push(id)
  @lines_by_goods.get_or_insert(line.goods(), []).push(id)
  @order_lines[id] = line
}

fn Catalog.add_receipt(edit self, row: ReceiptRow) {
  id = OrderLineId { company: code(row.company), order: code(row.order), line: row.line }

  // An order that's closed may leave its file before its receipts leave theirs.
  edit line = @order_lines.get(id) else return

  number = code(row.receipt)
  if line.receipts.any(receipt => receipt.number == number) {
    fail BadRow { message: "receipt {number} is listed twice for order line {id.label()}" }
  }

  pack = find_pack(line.packs, row.unit)
  line.receipts.push(Receipt { number, date: row.date, quantity: unpack(pack, row.quantity), pack })
}

// Reads a cell such as "CTN=12 PAL=480".
fn read_packs(base_unit: Str, cell: Str) -> List<Pack> {
  var packs: List<Pack> = [Pack { unit: base_unit, size: 1 }]
  for word in cell.words() {
    pack = read_pack(word) else fail BadRow { message: "{word} should be like CTN=12" }
    if packs.any(other => other.unit == pack.unit) {
      fail BadRow { message: "unit {pack.unit} is given twice" }
    }

    packs.push(pack)
  }

  packs
}

fn read_pack(word: Str) -> Pack? {
  (unit, some(size)) = word.cut('=') else return none
  if unit.is_empty() { return none }
  Pack { unit: code(unit), size: try PackSize.of(try size.to_int()) }
}

fn find_pack(packs: [Pack], unit: Str) -> Pack {
  wanted = code(unit)
  packs.first_where(pack => pack.unit == wanted)
    else fail BadRow { message: "the order line's packs don't say what a {wanted} holds" }
}

fn unpack(pack: Pack, count: LineQuantity) -> LineQuantity {
  pack.unpack(count) else fail BadRow { message: "the quantity is too large" }
}
