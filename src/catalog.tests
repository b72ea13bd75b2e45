import random { Rng }
import ./samples { demo_catalog, demo_exports, demo_line, paper }

fn problem(exports: Exports) -> Text {
  _ = Catalog.read(exports) catch e { return e.message }
  "none"
}

fn problem_with_order(row: Str) -> Text {
  problem(Exports { ..demo_exports(), orders: demo_exports().orders + row })
}

fn with_receipt(row: Str) -> Exports {
  Exports { ..demo_exports(), receipts: demo_exports().receipts + row }
}

test "orders and receipts are counted in pieces, whatever unit they came in" {
  line = demo_line(paper())
  expect line.ordered == 500 and line.value_of(7) == some(84)
  expect line.receipts.map(receipt => (receipt.number, receipt.quantity))
    == [("PZ-101", 200), ("PZ-108", 150)]
}

test "each company sees only its own orders from a supplier" {
  catalog = demo_catalog()
  expect catalog.lines_between("TAT", "PAP").map(id => id.label()) == ["7110/1"]
  expect catalog.lines_between("ELB", "PAP").is_empty()
}

test "receipts are sorted by date, and codes are read in any case" {
  catalog = Catalog.read(with_receipt(" vis ,4501,1,pz-9,2026-01-01,2,ctn"))
  expect catalog.order_lines.get(paper())?.receipts.first()?.number == "PZ-9"
}

test "a receipt whose order isn't listed is left out" {
  expect problem(with_receipt("VIS,1,1,PZ-9,2026-01-01,2,CTN")) == "none"
}

test "a Polish spreadsheet's file is read" {
  companies = demo_exports().companies.replace(",", ";").replace(".00", ",25").replace("\n", "\r\n")
  catalog = Catalog.read(Exports { ..demo_exports(), companies: "\u{feff}{companies}" })
  expect catalog.companies.get("VIS")?.price_limit == some(50.25)
}

test "a receipt that's exported twice is refused, since it would double what arrived" {
  expect problem(with_receipt("VIS,4501,1,pz-101,2026-12-07,40,CTN"))
    == "receipts.csv: line 14: receipt PZ-101 is listed twice for order line 4501/1"
}

test "a bad receipt is refused" {
  (row, message) = each(
    ("VIS,4501,1,PZ-9,2026-12-07,4,BOX", "the order line's packs don't say what a BOX holds"),
    ("VIS,4501,1,PZ-9,2026-12-07,999999999,CTN", "the quantity is too large"),
    ("VIS,4501,1,PZ-9,2026-12-07,-4,CTN", "quantity"),
    ("VIS,4501,1,PZ-9,2026-13-07,4,CTN", "date"),
    ("VIS,4501,1, ,2026-12-07,4,CTN", "receipt"),
  )
  found = problem(with_receipt(row))
  expect found.contains("receipts.csv") and found.contains("line 14") and found.contains(message)
}

test "a bad order line is refused" {
  (row, message) = each(
    ("XXX,1,1,PAP,X,,1,PCS,1,PCS,,B,W", "there's no company XXX"),
    ("VIS,1,1,XXX,X,,1,PCS,1,PCS,,B,W", "there's no supplier XXX"),
    ("VIS,4501,1,PAP,X,,1,PCS,1,PCS,,B,W", "order line 4501/1 is listed twice"),
    ("VIS,1,1,PAP,X,,1,CTN,1,PCS,,B,W", "the order line's packs don't say what a CTN holds"),
    ("VIS,1,1,PAP,X,,1,PCS,1,PCS,CTN=0,B,W", "CTN=0 should be like CTN=12"),
    ("VIS,1,1,PAP,X,,1,PCS,1,PCS,CTN=2 ctn=3,B,W", "unit CTN is given twice"),
    ("VIS,1,1,PAP,X,,999999999,PCS,11,PCS,,B,W", "the value is too large"),
  )
  expect problem_with_order(row) == "orders.csv: line 11: {message}"
}

test "a company or a supplier can't be listed twice, and an empty file isn't an empty list" {
  demo = demo_exports()
  expect problem(Exports { ..demo, companies: demo.companies + "vis,Again,PLN,0,0,0" })
    == "companies.csv: line 5: company VIS is listed twice"
  expect problem(Exports { ..demo, suppliers: demo.suppliers + "pap,Again" })
    == "suppliers.csv: line 5: supplier PAP is listed twice"
  expect problem(Exports { ..demo, receipts: "" }) == "receipts.csv: it has no header"
}

test "a damaged file is read or refused, and never crashes the program" (at: u16, patch: Text) {
  demo = demo_exports()
  head = demo.orders.first_bytes(at % demo.orders.size)
  _ = problem(Exports { ..demo, orders: "{head}{patch}{demo.orders[head.size..]}" })
}

test "a code that's only a no-break space is blank" {
  demo = demo_exports()
  expect problem(Exports { ..demo, suppliers: demo.suppliers + "\u{a0},Nobody" })
    .contains("can't be blank")
}

test "a spreadsheet's empty row is skipped" { expect problem(with_receipt(",,,,,,\n")) == "none" }

test "a partly filled row after an empty one is still bad, on its own line" {
  expect problem(with_receipt(",,,,,,\n,,,PZ-9,,,\n"))
    == "receipts.csv: company: can't be blank, on line 15"
}

fn draw_empty_row(edit rng: Rng) -> Text {
  var row = ""
  for _ in 0..rng.below(15) {
    row.add([",", ",", ";", ";", " ", "\t", "\u{a0}"][rng.below(7)])
  }

  row
}

// Puts empty rows after the header, and sometimes more than the 20 that tell what the separator is.
fn with_empty_rows(edit rng: Rng, file: Str) -> Text {
  var rows = List<Text>()
  for row in file.lines() {
    rows.push(row)
    for _ in 0..[0, 0, 1, 2, 25][rng.below(5)] { rows.push(draw_empty_row(edit rng)) }
  }

  ending = ["\n", "\r\n"][rng.below(2)]
  ["", "\u{feff}", "\n"][rng.below(3)] + rows.join(ending) + ["", ending][rng.below(2)]
}

fn maybe_polish(edit rng: Rng, file: Str) -> Text {
  if rng.below(2) == 0 { file } else { file.replace(",", ";").replace(".", ",") }
}

fn Exports.map(self, change: fn(Str) -> Text) -> Exports {
  Exports {
    companies: change(@companies),
    suppliers: change(@suppliers),
    orders: change(@orders),
    receipts: change(@receipts),
  }
}

test "empty rows change nothing that's read, in any export" (seed: u64) {
  var rng = random.new(seed)
  plain = demo_exports().map(file => maybe_polish(edit rng, file))
  expect Catalog.read(plain.map(file => with_empty_rows(edit rng, file))) == Catalog.read(plain)
}

test "empty rows don't hide a bad row, or change which line it's said to be on" (seed: u64) {
  var rng = random.new(seed)
  bad = [",,,BAD,,,", "BAD", `,,"BAD,,,`, "VIS,4501,1,BAD,2026-12-07,4,BOX"][rng.below(4)]
  receipts = with_empty_rows(edit rng, maybe_polish(edit rng, with_receipt(bad).receipts))
  at = receipts.lines().find_where(row => row.contains("BAD")) else panic("it was added")
  expected = problem(with_receipt(bad)).replace("line 14", "line {at + 1}")
  expect expected != "none" and problem(Exports { ..demo_exports(), receipts }) == expected
}

test "what looks like an empty row inside quotes is part of its cell" {
  name = each("A\n,,\nB", "A\"\r\n ; \r\n\"B", ",")
  suppliers = "{demo_exports().suppliers}X,\"{name.replace(`"`, `""`)}\"\n,\n"
  expect Catalog.read(Exports { ..demo_exports(), suppliers }).suppliers.get("X")?.name == name
}
