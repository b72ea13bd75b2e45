// Rule 1 when the warehouse moves a receipt to another order line after it has been invoiced.
import random
import ./amounts { Amount, LineQuantity, Money, Quantity }
import ./catalog { Catalog, Exports }
import ./ledger { Ledger }
import ./matching { Draft, match_invoice }
import ./orders { OrderLineId }
import ./books { Books }
import ./clerk { Clerk, delete, down, erase, escape, free, list, page_up, save }
import ./invoice { Invoice, KeyedLine, Status }
import ./office { add_row, change_export, close_order_4501, receipts_of, statuses }
import ./samples { demo_disk, demo_exports, header, keyed_paper, paper }

with Fs, Disk, FileInfo, FileControl = demo_disk()

fn remove_pz_121() {
  change_export("receipts", "VIS,4517,1,PZ-121,2027-01-04,1,PAL\n", "")
}

fn move_pz_101() { change_export("receipts", "4501,1,PZ-101", "4517,1,PZ-101") }

fn saved(number: Str) -> Invoice {
  Books.open("demo").ledger.invoices.first_where(each => each.header.number == number)
    else panic("that invoice was saved")
}

// The status of an invoice that has one line, and what that took of each receipt.
fn outcome(number: Str) -> (Status, List<(Text, LineQuantity)>) {
  found = saved(number)
  expect found.lines[0].matched is not none
  (found.status, receipts_of(found))
}

fn Clerk.bill_a1(edit self, amount: Str = "2400") { @bill("A1", "4501", "paper", "40", amount) }

fn Clerk.bill_a2(edit self) { @bill("A2", "4517", "paper", "40", "2500") }

fn Clerk.save_again(edit self, number: Str) {
  expect @press("{list}{erase}{number}\r{save}\r").contains("is saved as")
}

// A1 has all of PZ-101, which is now the only receipt of 4517/1.
fn after_the_move(amount: Str = "2400") -> Clerk {
  var clerk = Clerk.new()
  remove_pz_121()
  clerk.bill_a1(amount)
  move_pz_101()
  clerk
}

test "a receipt that's moved after it was invoiced isn't paid again" {
  var clerk = after_the_move()
  clerk.bill_a2()
  expect outcome("A1") == (:ready, [("PZ-101", 200)]) and outcome("A2") == (:held, [])
  expect saved("A2").notes is [note]
    and (note.to, note.name) == (:warehouse, "Wieliczka")
    and note.text.contains("no receipt for 200 PCS")
    and note.text.contains("PZ-101")
    and note.text.contains("4501/1")

  clerk.bill("T1", "4501", "tape", "360", "1152")
  expect outcome("T1") == (:ready, [("PZ-101", 360)])
}

test "a frozen receipt isn't shown as free after a restart, and its line isn't taken as billed" {
  _ = after_the_move()
  var clerk = Clerk.new()
  _ = clerk.start("A2", "2500")
  screen = clerk.press("paper\r40\r\r2500")
  expect screen.lines().any(row => row.contains("4517/1") and row.contains(" 0 PCS"))
  expect clerk.app.lines?.chosen()?.order == "4517" and screen.contains("HOLD No receipt 200 PCS")
}

test "the freeze ends when the line that lost it has enough again" {
  var clerk = after_the_move()
  clerk.bill_a2()
  add_row("receipts", "VIS,4501,1,PZ-130,2027-01-06,49,PCS")
  clerk.save_again("A2")
  expect outcome("A2") == (:held, [])

  change_export("receipts", "49,PCS", "50,PCS")
  clerk.save_again("A2")
  expect outcome("A2") == (:ready, [("PZ-101", 200)])
}

test "the other receipts of a frozen one's new order line are used as usual" {
  var clerk = Clerk.new()
  clerk.bill_a1()
  move_pz_101()
  clerk.bill_a2()
  expect outcome("A2") == (:ready, [("PZ-121", 200)])
}

test "a held invoice freezes a receipt too, until it's canceled" {
  var clerk = after_the_move("2500")
  clerk.bill_a2()
  expect outcome("A1") == (:held, [("PZ-101", 200)]) and outcome("A2") == (:held, [])

  expect clerk.press("{list}A1{delete}y{escape}").contains("Invoice number")
  clerk.save_again("A2")
  expect outcome("A2") == (:ready, [("PZ-101", 200)])
}

test "a reopened invoice can follow its own receipt to the new order line" {
  var clerk = after_the_move("2500")
  _ = clerk.press("{list}\r{page_up}{down}\r\r\r\r{save}\r")
  expect saved("A1").lines[0].matched?.order_line.label() == "4517/1"
  expect outcome("A1") == (:ready, [("PZ-101", 200)])
}

test "one delivery for two orders can still be matched after one of them is closed" {
  var clerk = Clerk.new()
  add_row("receipts", "VIS,4517,1,PZ-101,2026-12-07,10,CTN")
  clerk.bill_a1()
  close_order_4501()
  clerk.bill("B", "4517", "paper", "10", "625")
  expect outcome("B") == (:ready, [("PZ-101", 50)])
}

test "what's left of a frozen receipt doesn't count for a tolerance, and what's matched of it does" {
  var clerk = Clerk.new()
  change_export("receipts", "PZ-121,2027-01-04,1,PAL", "PZ-101,2026-12-07,20,CTN")
  clerk.bill_a1()
  clerk.bill("B", "4517", "paper", "20", "1250")
  change_export("receipts", "VIS,4501,1,PZ-101,2026-12-07,40,CTN\n", "")
  change_export("receipts", "PZ-101,2026-12-07,20,CTN", "PZ-101,2026-12-07,60,CTN")

  // The tolerance is 5% of B's 20 cartons.
  clerk.bill("C", "4517", "paper", "1", "62.50")
  clerk.bill("D", "4517", "paper", "0.2", "12.50")
  expect outcome("C") == (:ready, []) and outcome("D") == (:held, [])
}

test "a frozen receipt doesn't let one that was given a new number be matched again" {
  var clerk = Clerk.new()
  clerk.bill_a1()
  clerk.bill_a2()
  move_pz_101()
  change_export("receipts", "PZ-121", "PZ-122")
  clerk.bill("B", "4517", "paper", "40", "2500")
  expect outcome("B") == (:held, [])
}

test "the note names each frozen receipt" {
  var clerk = Clerk.new()
  remove_pz_121()
  clerk.bill("A1", "4501", "paper", "70", "4200")
  change_export("receipts", "4501,1,", "4517,1,")
  clerk.bill_a2()
  expect saved("A2").notes.map(note => note.text) == [
    "Order 4517/1 (A4-80): no receipt for 200 PCS on this invoice, and for 200 in the running total. The tolerance is 0. "
      + "Receipt PZ-101 is frozen, since order 4501/1 was invoiced for it and has lost it. "
      + "Receipt PZ-108 is frozen, since order 4501/1 was invoiced for it and has lost it.",
  ]
}

test "the note names each line that has lost a receipt, in the order that they were invoiced" {
  var clerk = Clerk.new()
  add_row("orders", "VIS,4530,1,PAP,A4-80,Paper,40,CTN,60.00,PCS,CTN=5,A,W")
  change_export("receipts", "PZ-121", "PZ-101")
  clerk.bill_a2()
  clerk.bill_a1()
  change_export("receipts", "VIS,4501,1,PZ-101,2026-12-07,40,CTN\n", "")
  change_export("receipts", "4517,1,PZ-101,2027-01-04,1,PAL", "4530,1,PZ-101,2026-12-07,80,CTN")
  clerk.bill("B", "4530", "paper", "40", "2400")
  expect saved("B").notes is [note]
    and note.text.words().filter(word => word.contains("/1")) == ["4530/1", "4517/1", "4501/1"]
}

// Each delivery brought ten pieces of paper. `first` says how many are listed on 4501/1, and the
// rest are on 4517/1. The price is the same on both, and there's no quantity tolerance.
fn split_as(first: [Int]) -> Catalog {
  demo = demo_exports()
  var receipts = "company,order,line,receipt,date,quantity,unit"
  for at, pieces in first {
    for (order, share) in [("4501", pieces), ("4517", 10 - pieces)] {
      if share > 0 { receipts += "\nVIS,{order},1,PZ-{at},2026-12-07,{share},PCS" }
    }
  }

  Catalog.read(Exports {
    ..demo,
    companies: demo.companies.replace("50.00,5", "50.00,0"),
    orders: demo.orders.replace("62.50", "60.00"),
    receipts,
  })
}

test "however deliveries are shared out again between two orders, no more is paid than came" (
  seed: u64,
) {
  var rng = random.new(seed), books = Ledger.new(), paid = 0
  for _ in 0..2 {
    known = split_as(List.filled_by(4, _ => [0, 10, rng.below(11)][rng.below(3)]))
    for _ in 0..rng.below(16) {
      pieces = 1 + rng.below(10)
      line = KeyedLine {
        ..keyed_paper(
          LineQuantity(Quantity.units(pieces * 1000)),
          "PCS",
          Amount(Money.units(pieces * 1200)),
        ),
        order_line: OrderLineId { ..paper(), order: ["4501", "4517"][rng.below(2)] },
      }

      matched = match_invoice(known, books, Draft {
        header: header("{books.invoices.size}", 0),
        lines: [line],
      })

      if matched.status == :ready { paid += pieces }
      books.record(matched)
    }
  }

  expect paid <= 40
}

// The rest are for an order line whose units have changed.

fn Clerk.bill_flour(edit self, number: Str, order: Str, tonnes: Str, amount: Str) {
  @bill(number, order, "flour", tonnes, amount, supplier: "mly")
}

// M1 has all of PZ-117 on 4522/1, which is then counted in grams. 4523/1 is as that line was.
fn after_grams() -> Clerk {
  var clerk = Clerk.new()
  clerk.bill_flour("M1", "4522", "2", "3700")
  expect outcome("M1") == (:ready, [("PZ-117", 2000)])
  change_export("orders", "KG,BAG=25 T=1000", "G,KG=1000 BAG=25000 T=1000000")
  add_row(
    "orders",
    "VIS,4523,1,MLY,FLOUR-550,Wheat flour type 550,4,T,1850.00,KG,BAG=25 T=1000,Piotr,Skawina",
  )
  clerk
}

test "a moved receipt is frozen even if its old line is now counted in grams" {
  var clerk = after_grams()
  change_export("receipts", "4522,1,PZ-117", "4523,1,PZ-117")
  clerk.bill_flour("M2", "4523", "2", "3700")
  expect outcome("M2") == (:held, [])
  expect saved("M2").notes is [note]
    and note.to == :warehouse
    and note.text.contains("PZ-117 is frozen, since order 4522/1")
}

test "a receipt that's partly moved from a line in grams is frozen just if that leaves it short" {
  var clerk = after_grams()
  bags = each(20, 21)
  change_export("receipts", "80,BAG", "{bags},BAG")
  add_row("receipts", "VIS,4523,1,PZ-117,2026-12-22,{80 - bags},BAG")
  clerk.bill_flour("M2", "4523", "1", "1850")
  expect outcome("M2") == if bags == 20 { (:held, []) } else { (:ready, [("PZ-117", 1000)]) }
}

test "a larger carton doesn't hide that the line is short" {
  var clerk = Clerk.new()
  change_export("receipts", "150,PCS", "30,CTN")
  clerk.bill_a1()
  change_export("orders", "60.00,PCS,CTN=5", "60.00,PCS,CTN=10")
  move_pz_101()
  clerk.bill_a2()
  expect outcome("A1") == (:ready, [("PZ-101", 200)])
  expect outcome("A2") == (:ready, [("PZ-121", 200)])
}

test "a larger base unit freezes nothing that's still listed, though its own line is held" {
  var clerk = Clerk.new()
  change_export("receipts", "PZ-121", "PZ-101")
  clerk.bill_a1()
  change_export("orders", "60.00,PCS,CTN=5 PAL=200", "60.00,CTN,PAL=40")
  change_export("receipts", "150,PCS", "30,CTN")
  clerk.bill_a2()
  expect outcome("A2") == (:ready, [("PZ-101", 200)]) and free() == "30 CTN"

  _ = clerk.start("A3", "60", "4501")
  expect clerk.press("paper\r1\r\r60\r{save}\r").contains("#3: Held")
}

test "a held invoice in the old units freezes a receipt, but not against itself" {
  var clerk = after_the_move("2500")
  change_export("orders", "60.00,PCS,CTN=5 PAL=200", "60.00,SHEET,PCS=500 CTN=2500")
  clerk.bill_a2()
  expect outcome("A2") == (:held, [])

  _ = clerk.press("{list}A1\r{page_up}{down}\r\r\r\r{save}\r")
  expect outcome("A1") == (:ready, [("PZ-101", 200)])
}

test "a credit in the old units ends the freeze once the line has enough" {
  var clerk = after_grams()
  change_export("receipts", "4522,1,PZ-117", "4523,1,PZ-117")
  (tonnes, amount, status): (Str, Str, Status) =
    each(("0.512", "947.20", :held), ("0.513", "949.05", :ready))
  clerk.credit("K1", tonnes, amount)
  clerk.bill_flour("M2", "4523", "2", "3700")
  expect outcome("M2").0 == status
}

test "what's free is shown in the new units, and a credit gives back in the old ones" {
  var clerk = after_grams()
  _ = clerk.start("M2", "1", supplier: "mly")
  expect clerk.press("flour").contains(" 1 487 500 G")

  var other = Clerk.new()
  other.credit("K1", "0.5", "925")
  expect statuses() == [:ready, :ready]
  expect other.look_up("K1").contains("In KG, it gives back 500 of PZ-117")
  expect clerk.press("{list}{escape}").contains(" 1 987 500 G")
}
