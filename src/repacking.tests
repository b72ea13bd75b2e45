// Rule 1 as the warehouse sees it: in the units that it counted, whatever the order says they hold.
import random
import ./amounts { LineQuantity, Quantity }
import ./catalog { Catalog, Exports }
import ./invoice { Invoice }
import ./ledger { Ledger }
import ./matching { Draft, match_invoice }
import ./samples { demo_exports, header, keyed_paper }

const receipts = """
  company,order,line,receipt,date,quantity,unit
  VIS,4501,1,CARTONS,2026-12-07,10,CTN
  VIS,4501,1,PIECES,2026-12-08,10,PCS
  VIS,4501,1,PALLETS,2026-12-09,10,PAL
  """

// Every size divides 8, so the parts of a receipt can be added up exactly in eighths.
const sizes = [1, 2, 4, 8]

type Packing { carton: Int = 2, pallet: Int = 4 }

fn Packing.catalog(self) -> Catalog {
  rows = demo_exports().orders.replace("CTN=5 PAL=200", "CTN={@carton} PAL={@pallet}")
  Catalog.read(Exports { ..demo_exports(), orders: rows, receipts })
}

// What the invoice takes of each receipt, in eighths of a thousandth of that receipt's own unit.
fn Packing.shares(self, saved: Invoice) -> List<(Text, Int)> {
  matched = saved.lines[0].matched else return []
  matched.allocations.map(part => {
    size = match part.receipt {
      "CARTONS" => @carton
      "PALLETS" => @pallet
      else => 1
    }

    (part.receipt, part.quantity.units * 8 / size)
  })
}

test "no change of packs lets the invoices have more of a delivery than was counted" (seed: u64) {
  var rng = random.new(seed), packing = Packing {}, saved = Ledger.new()
  var shares = Map<Int, List<(Text, Int)>>()
  for step in 0..12 {
    match rng.below(4) {
      0 => packing.carton = sizes[rng.below(4)]
      1 => packing.pallet = sizes[rng.below(4)]
      else => {}
    }

    // They're all held, for their price, so any of them can be corrected.
    count = LineQuantity(Quantity.units(1000 * (1 + rng.below(10))))
    draft = Draft {
      header: header("{step}", 0),
      lines: [keyed_paper(count, ["PCS", "CTN", "PAL"][rng.below(3)], 0)],
      replaces: saved.invoices.get(rng.below(12))?.version,
    }

    matched = match_invoice(packing.catalog(), saved, draft)
    shares[matched.version.id] = packing.shares(matched)
    saved.record(matched)

    taken = shares.values().flat_map(parts => parts)
    expect not taken.is_empty()
    for receipt in ["CARTONS", "PIECES", "PALLETS"] {
      expect taken.filter(part => part.0 == receipt).sum(part => part.1) <= 10 * 1000 * 8
    }
  }
}
