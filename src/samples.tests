// What the tests share. The orders and receipts are those in demo/.
import system { FakeDisk }
import time
import ./amounts { Amount, LineQuantity }
import ./catalog { Catalog, Exports }
import ./invoice { Header, KeyedLine, Line }
import ./orders { OrderLine, OrderLineId }

const companies: [u8] = embed "../demo/companies.csv"
const suppliers: [u8] = embed "../demo/suppliers.csv"
const order_rows: [u8] = embed "../demo/orders.csv"
const receipts: [u8] = embed "../demo/receipts.csv"

pub fn demo_exports() -> Exports {
  Exports {
    companies: companies.utf8_lossy(),
    suppliers: suppliers.utf8_lossy(),
    orders: order_rows.utf8_lossy(),
    receipts: receipts.utf8_lossy(),
  }
}

pub fn demo_files() -> [(Str, [u8]); 4] {
  [
    ("demo/companies.csv", companies),
    ("demo/suppliers.csv", suppliers),
    ("demo/orders.csv", order_rows),
    ("demo/receipts.csv", receipts),
  ]
}

pub fn demo_disk() -> FakeDisk {
  var disk = FakeDisk.new()
  for (path, bytes) in demo_files() { disk.files[path] = copy bytes }
  disk
}

pub fn demo_catalog() -> Catalog {
  Catalog.read(demo_exports()) catch e { panic("{e.message}") }
}

// 100 cartons of 5 at 60.00 a carton. 200 pieces arrived, and then 150.
pub fn paper() -> OrderLineId { OrderLineId { company: "VIS", order: "4501", line: 1 } }

pub fn demo_line(id: OrderLineId) -> OrderLine {
  demo_catalog().order_lines.get(id) else panic("the demo has no such line")
}

pub fn keyed_paper(quantity: LineQuantity, unit: Str, amount: Amount) -> KeyedLine {
  KeyedLine { item: "A4-80", quantity, unit, amount, order_line: paper() }
}

// Ten pieces of paper at the order's price, all from one receipt.
pub fn paper_from(receipt: Str) -> Line {
  Line {
    keyed: keyed_paper(10, "PCS", 120),
    matched: invoice.Match {
      order_line: paper(),
      base_unit: "PCS",
      quantity: 10,
      value: 120,
      allocations: [invoice.Allocation { receipt, quantity: 10 }],
    },
  }
}

pub fn header(number: Str, total: Amount) -> Header {
  date = time.Date.of(2027, 1, 5) else panic("that's a date")
  Header { company: "VIS", supplier: "PAP", number, date, order: "", total }
}
