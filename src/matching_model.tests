// Compares the matching with a plain model of the spec, which counts whole pieces and grosze and
// goes through every invoice each time.
import ./amounts { Amount, LineQuantity, Money, Quantity }
import ./catalog { Catalog, Exports }
import ./invoice { Invoice, KeyedLine, Recipient, Status }
import ./ledger { Ledger }
import ./matching { Draft, match_invoice }
import ./orders { OrderLineId }
import ./samples { demo_exports, header }

// Both order lines are for 40 pieces at 10.00, in cartons of 4.
const order_rows = """
  company,order,line,supplier,item,description,quantity,unit,price,base_unit,packs,buyer,warehouse
  VIS,1,0,PAP,A,,10,CTN,40,PCS,CTN=4,B,W
  VIS,1,1,PAP,B,,40,PCS,10,PCS,CTN=4,B,W
  """

const company_rows = """
  company,name,currency,price_percent,price_limit,quantity_percent
  VIS,Vistula,PLN,2,3.00,10
  """

type Which = Int where 0 <= it <= 1
type Count = Int where 1 <= it <= 8
type Markup = Int where -2 <= it <= 2
type Billing { which: Which, count: Count, in_cartons: Bool, markup: Markup }

type Step = deliver(Which, cartons: Count) | bill(Billing, Billing?) | match_again(u8) | cancel(u8)

fn Billing.pieces(self) -> Int {
  if @in_cartons { @count * 4 } else { @count }
}

fn Billing.grosze(self) -> Int { @pieces() * 1000 + @markup * 70 }

type ModelLine { billing: Billing, matched: Int }
type ModelInvoice { status: Status, lines: List<ModelLine>, told: Set<Recipient> }
type Model { arrived: [Int; 2] = [0, 0], invoices: List<ModelInvoice> = [] }

fn Model.judge(self, billings: [Billing]) -> ModelInvoice {
  live = @invoices.filter(each => each.status != :canceled).flat_map(each => each.lines)
  var lines = List<ModelLine>(), told = Set<Recipient>()
  for billing in billings {
    taken =
      (live + lines).filter(line => line.billing.which == billing.which).sum(line => line.matched)
    lines.push(ModelLine {
      billing,
      matched: min(billing.pieces(), @arrived[billing.which] - taken),
    })
  }

  counted = @invoices.filter(each => each.status == :ready).flat_map(each => each.lines) + lines
  for billing in billings {
    running = counted.filter(line => line.billing.which == billing.which)
    pieces = running.sum(line => line.billing.pieces())
    difference = (running.sum(line => line.billing.grosze()) - pieces * 1000).abs()
    if difference > 300 or difference > pieces * 20 or pieces > 44 { told.add(:buyer) }
    if pieces * 10 > running.sum(line => line.matched) * 11 { told.add(:warehouse) }
  }

  ModelInvoice { status: if told.is_empty() { :ready } else { :held }, lines, told }
}

fn keyed(billing: Billing) -> KeyedLine {
  KeyedLine {
    item: "",
    quantity: LineQuantity(Quantity(billing.count)),
    unit: if billing.in_cartons { "CTN" } else { "PCS" },
    amount: Amount(Money.units(billing.grosze())),
    order_line: OrderLineId { company: "VIS", order: "1", line: billing.which },
  }
}

fn expect_alike(real: Invoice, model: ModelInvoice) {
  expect real.status == model.status and Set.of(real.notes.map(note => note.to)) == model.told
  expect real.lines.map(line => line.matched?.totals(0).matched)
    == model.lines.map(line => some(Quantity(line.matched)))
}

test "any deliveries, invoices and cancellations agree with the model" (steps: List<Step>) {
  var model = Model {}
  var books = Ledger.new()
  var receipts = "company,order,line,receipt,date,quantity,unit"
  for number, step in steps.first_items(40) {
    known = Catalog.read(Exports {
      ..demo_exports(),
      companies: company_rows,
      orders: order_rows,
      receipts,
    })

    match step {
      :deliver(which, cartons) => {
        receipts += "\nVIS,1,{which},R{number},2027-01-01,{cartons},CTN"
        model.arrived[which] += cartons * 4
      }
      :bill(first, second) => {
        billings: List<Billing> = if second is some(other) { [first, other] } else { [first] }
        real = match_invoice(known, books, Draft {
          header: header("{number}", 0),
          lines: billings.map(keyed),
        })

        expected = model.judge(billings)
        expect_alike(real, expected)
        books.record(real)
        model.invoices.push(expected)
      }
      :match_again(choice) | :cancel(choice) => {
        at = choice % max(model.invoices.size, 1)
        if model.invoices.get(at)?.status != some(:held) { continue }
        held = books.invoices[at]
        model.invoices[at].status = :canceled
        if step is :cancel(_) {
          books.record(Invoice {
            ..held,
            version: books.next_version(held.version),
            status: :canceled,
          })

          continue
        }

        draft = Draft {
          header: held.header,
          lines: held.lines.map(line => line.keyed),
          replaces: held.version,
        }

        real = match_invoice(known, books, draft)
        model.invoices[at] = model.judge(model.invoices[at].lines.map(line => line.billing))
        expect_alike(real, model.invoices[at])
        books.record(real)
      }
    }
  }
}
