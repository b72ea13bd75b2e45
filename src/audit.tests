import ./catalog { Catalog, Exports }
import ./invoice { CreditLine, Portion }
import ./matching { Draft, match_invoice }
import ./samples { demo_catalog, demo_exports, header, keyed_paper }

fn forty_cartons() -> Invoice {
  draft = Draft { header: header("A", 2400), lines: [keyed_paper(40, "CTN", 2400)] }
  match_invoice(demo_catalog(), Ledger.new(), draft)
}

fn flaw_after(damage: fn(edit Invoice)) -> Flaw? {
  var saved = forty_cartons()
  damage(edit saved)
  find_flaw(Ledger.new(), saved)
}

fn flaw_in_match(damage: fn(edit Match)) -> Flaw? {
  flaw_after((edit saved) => if edit saved.lines[0].matched is some(matched) {
    damage(edit matched)
  })
}

test "an invoice has to agree with itself" {
  expect find_flaw(Ledger.new(), forty_cartons()) is none
  expect flaw_after((edit saved) => saved.header.total = 240) == :unbalanced
  expect flaw_after((edit saved) => (saved.header.total, saved.lines) = (0, [])) == :unbalanced
  expect flaw_after((edit saved) => saved.status = each(:held, :canceled)) == :wrong_status
  expect flaw_after((edit saved) => saved.lines[0].matched = none) == :wrong_status
  expect flaw_after((edit saved) => saved.header.company = "TAT") == :wrong_match
  expect flaw_in_match((edit matched) => matched.order_line.line = 2) == :wrong_match
  expect flaw_in_match((edit matched) => matched.quantity = 201) == :wrong_match
  expect flaw_in_match((edit matched) => matched.base_unit = "CTN") == :wrong_match
  expect flaw_in_match((edit matched) => matched.allocations[0].quantity = 200.001) == :wrong_match
  expect flaw_in_match((edit matched) => matched.allocations[0].quantity = 99.999) == :intolerable
  expect flaw_in_match((edit matched) => matched.value = 1199.99) == :intolerable
}

test "a saved invoice has to be in the base unit of the earlier ones" {
  var earlier = Ledger.new(), saved = forty_cartons()
  earlier.record(saved)
  saved.version = earlier.next_version(none)
  if edit saved.lines[0].matched is some(matched) { matched.base_unit = "KG" }
  expect find_flaw(earlier, saved) == :wrong_match

  // Its own last version doesn't count.
  saved.version = earlier.next_version(earlier.invoices[0].version)
  expect find_flaw(earlier, saved) is none
}

test "values that would overflow the running total are refused" {
  expect flaw_after((edit saved) => {
    if edit saved.lines[0].matched is some(matched) { matched.value = 9_000_000_000 }
    (saved.lines, saved.header.total) = (List.filled(200, saved.lines[0]), 480_000)
  }) == :wrong_match
}

test "what the widest tolerances let through is no flaw, even with no receipt of its own" {
  companies = demo_exports().companies.replace("2,50.00,5", "100,9999999999.99,100")
  lenient = Catalog.read(Exports { ..demo_exports(), companies })
  var earlier = Ledger.new()
  for number in ["A", "B"] {
    draft = Draft { header: header(number, 8400), lines: [keyed_paper(350, "PCS", 8400)] }
    saved = match_invoice(lenient, earlier, draft)
    expect saved.status == :ready and find_flaw(earlier, saved) is none
    earlier.record(saved)
  }
}

fn flaw_in_credit(damage: fn(edit CreditNote)) -> Flaw? {
  var note = CreditNote {
    id: DocumentId { invoice: 1, credit_note: 1 },
    status: :ready,
    header: header("K", 10),
    lines: [CreditLine { line: 1, item: "A4-80", unit: "CTN", credited: Portion { amount: 10 } }],
  }

  damage(edit note)
  flaw_after((edit saved) => saved.credit_notes.push(note))
}

test "a credit note has to agree with itself, and with its invoice" {
  expect flaw_in_credit((edit _note) => {}) is none
  expect flaw_in_credit((edit note) => note.header.total = 11) == :wrong_credit
  expect flaw_in_credit((edit note) => note.status = :held) == :wrong_credit
  expect flaw_in_credit((edit note) => note.lines[0].line = each(0, 2)) == :wrong_credit
  expect flaw_in_credit((edit note) => note.id.credit_note = 2) == :wrong_credit
}
