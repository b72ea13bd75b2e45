// The rules of saving, canceling and bringing back, for one clerk.
//
// Each of those reads what the other clerks have saved, and starts again if one of them writes the
// next file first. So every save is matched against all of the earlier ones.
part credit_books

import io
import ./catalog { Catalog, Exports }
import ./crediting {
  CreditDraft, Credited, credit, credit_id, creditable, is_harmless_to, is_judged, is_no_worse,
  standing, standing_after,
}
import ./credits { bills, bills_the_same, following, is_credited, with_note }
import ./folder { Folder, Overtaken }
import ./freezes { only_usage_counts, takes_nothing_frozen }
import ./invoice { CreditNote, DocumentId, Invoice, Portion, Version }
import ./ledger {
  Ledger, is_brought_back, is_credit_recorded, is_only_change, is_recorded, keeps_what_is_final,
  ready_total, used_by_invoices,
}
import ./matching { Draft, freezing_only_tightens, is_tolerated, is_tolerated_with, match_invoice }
import ./number_index { number_key }
import ./orders { OrderLineId }
import ./own_changes { OwnChanges }
import ./pool { received_for, replaced_lines }
import ./problems { Problem }
import ./reclaiming { find_obstacle }
import ./returns { effect_of }
import ./tallies { Figure, Source, only_matched_lines_add, used_by_all }

pub type Books {
  folder: Folder,
  // The text that `catalog` was read from.
  exports: Exports,
  pub readonly catalog: Catalog,
  pub readonly ledger: Ledger = Ledger.new(),
  pub readonly own: OwnChanges = OwnChanges.new(),
}
  // **Rule 4.** Whatever is saved or read, nothing is removed, and nothing final changes.
  claim every method { keeps_what_is_final(old @ledger, @ledger) }

pub fn Books.open(path: Path) -> Books {
  opened = Folder.new(path)
  exports = opened.read_exports()
  var books = Books { folder: opened, exports, catalog: read_catalog(exports) }
  books.read_to_last_file()
  books
}

// Picks up new exports, and what other clerks have saved.
pub fn Books.refresh(edit self) {
  exports = @folder.read_exports()
  if exports != @exports {
    @catalog = read_catalog(exports)
    @exports = exports
  }

  @folder.read_new_files(edit @ledger)
}

fn Books.read_to_last_file(edit self) { @folder.read_to_last_file(edit @ledger) }

fn read_catalog(exports: Exports) -> Catalog {
  Catalog.read(exports) catch e { fail Problem.unreadable(e.message) }
}

// Returns the invoice as it would be saved, or fails with why it can't be.
pub fn Books.prepare(self, draft: Draft) -> Invoice {
  check_draft(@ledger, draft)
  match_invoice(@catalog, @ledger, draft)
}

fn check_draft(ledger: Ledger, draft: Draft) {
  claim if succeeds {
    draft.lines.sum(line => line.amount.units) == draft.header.total.units
  }

  key = number_key(draft.header.supplier, draft.header.number)
  if ledger.refusal_of_header(ledger.next_version(draft.replaces), key) is some(reason) {
    fail Problem.refused(reason)
  }

  if draft.replaces is some(version)
      and ledger.find(version.id) is some(held)
      and is_credited(held.credit_notes)
      and not bills(held, draft.header, draft.lines) {
    fail Problem.refused(:credited)
  }

  if draft.lines.is_empty() { fail Problem.no_lines }
  if draft.keyed_total() != draft.header.total { fail Problem.unbalanced }
}

// Saves the draft if it's still matched as it was in `reviewed`, and returns its id.
pub fn Books.save(edit self, draft: Draft, reviewed: Invoice) -> Int {
  // The clerk is only told that it's saved if a file was written, and it's as they reviewed it.
  claim if succeeds { io.save_new returned _ }
  claim if succeeds { is_saved_as(@ledger, result, draft, reviewed) }

  // **Rules 1 and 2,** counting the other clerks' invoices that were read along the way.
  claim if succeeds { is_within_receipts(@catalog, @ledger.invoices, reviewed) }
  claim if succeeds and reviewed.notes.is_empty() {
    is_within_tolerances(@catalog, @ledger.invoices, reviewed)
  }

  loop {
    @refresh()
    @read_to_last_file()
    return @save_as_reviewed(draft, reviewed) catch Overtaken(_) { continue }
  }
}

fn Books.save_as_reviewed(edit self, draft: Draft, reviewed: Invoice) -> Int {
  // **Rule 1.** A save never takes what all of the invoices have of a receipt past what was
  // received.
  claim every source: Source {
    used_by_invoices(@ledger.invoices, source)
      <= max(used_by_invoices(old @ledger.invoices, source), received_for(@catalog, source))
  }

  // **Rule 2.** If it changes what the ready invoices add up to, the tolerances allow the new sums.
  claim every id: OrderLineId {
    is_total_unchanged(old @ledger.invoices, @ledger.invoices, id)
      or is_total_tolerated(@catalog, @ledger.invoices, id)
  }

  claim if succeeds { io.save_new returned _ }
  claim if succeeds { is_saved_as(@ledger, result, draft, reviewed) }
  claim if succeeds { is_within_receipts(@catalog, @ledger.invoices, reviewed) }
  claim if succeeds and reviewed.notes.is_empty() {
    is_within_tolerances(@catalog, @ledger.invoices, reviewed)
  }

  matched = @prepare(draft)
  if (matched.lines, matched.notes) != (reviewed.lines, reviewed.notes) { fail Problem.changed }
  proof freezing_only_tightens(@catalog, @ledger, draft.replaces, matched.lines)
  @append(matched)
  proof only_matched_lines_add(matched.lines)
  matched.version.id
}

spec fn is_saved_as(ledger: Ledger, id: Int, draft: Draft, reviewed: Invoice) -> Bool {
  ledger.find(id) is some(saved)
    and saved.header == draft.header
    and saved.lines == reviewed.lines
    and saved.notes == reviewed.notes
    and saved.status == if reviewed.notes.is_empty() { :ready } else { :held }
}

// Whether all of the invoices together have no more than was received, of whatever this one
// draws on.
spec fn is_within_receipts(catalog: Catalog, invoices: [Invoice], saved: Invoice) -> Bool {
  every source: Source {
    used_by_all(saved.lines, source) == 0
      or used_by_invoices(invoices, source) <= received_for(catalog, source)
  }
}

// Whether all of the ready invoices together are tolerated, on each of this one's order lines.
spec fn is_within_tolerances(catalog: Catalog, invoices: [Invoice], saved: Invoice) -> Bool {
  every line in saved.lines {
    line.is_wholly_credited()
      or (line.matched is some(matched)
        and is_total_tolerated(catalog, invoices, matched.order_line))
  }
}

spec fn is_total_unchanged(before: [Invoice], after: [Invoice], id: OrderLineId) -> Bool {
  every figure: Figure {
    ready_total(after, id, figure) == ready_total(before, id, figure)
  }
}

spec fn is_total_tolerated(catalog: Catalog, invoices: [Invoice], id: OrderLineId) -> Bool {
  is_tolerated(
    catalog,
    id,
    received_for(catalog, Source { order_line: id, receipt: none }),
    ready_total(invoices, id, :billed),
    ready_total(invoices, id, :matched),
    used_by_invoices(invoices, Source { order_line: id, receipt: none }),
    ready_total(invoices, id, :amount),
    ready_total(invoices, id, :value),
  )
}

// Cancels a held invoice and its credit notes, unless it has changed since this version.
pub fn Books.cancel(edit self, version: Version) {
  claim if succeeds { io.save_new returned _ }
  claim if succeeds { is_canceled(@ledger, version) }

  // All that it writes is covered by the claims of `cancel_as_read`.
  claim never uses io.save_new except [Books.cancel_as_read]

  loop {
    @read_to_last_file()
    return @cancel_as_read(version) catch Overtaken(_) { continue }
  }
}

fn Books.cancel_as_read(edit self, version: Version) {
  // **Rule 1.** It frees just what the held invoice had.
  claim if succeeds {
    (old @ledger).find(version.id) is some(was) and was.status == :held and every source: Source {
      used_by_invoices(@ledger.invoices, source)
        == used_by_invoices(old @ledger.invoices, source) - used_by_all(was.lines, source)
    }
  }

  // **Rule 2.** No running total changes.
  claim every id: OrderLineId {
    is_total_unchanged(old @ledger.invoices, @ledger.invoices, id)
  }

  claim if fails { identical(@ledger, old @ledger) }
  claim if succeeds { io.save_new returned _ }
  claim if succeeds { is_canceled(@ledger, version) }
  claim if succeeds {
    @ledger.before_cancel(version.id) == (old @ledger).find(version.id)
  }

  held = @ledger.find(version.id) else fail Problem.refused(:out_of_date)
  @append(Invoice {
    ..held,
    version: @ledger.next_version(version),
    status: :canceled,
    credit_notes: following(held.credit_notes, :canceled, held.notes),
  })
}

spec fn is_canceled(ledger: Ledger, version: Version) -> Bool {
  ledger.find(version.id) is some(saved)
    and saved.status == :canceled
    and saved.version.revision == version.revision + 1
}

// Brings a canceled invoice back as it was, unless it has changed since this version.
pub fn Books.bring_back(edit self, version: Version) {
  claim if succeeds { io.save_new returned _ }

  // All that it writes is covered by the claims of `bring_back_as_read`.
  claim never uses io.save_new except [Books.bring_back_as_read]

  loop {
    @refresh()
    @read_to_last_file()
    return @bring_back_as_read(version) catch Overtaken(_) { continue }
  }
}

fn Books.bring_back_as_read(edit self, version: Version) {
  // **Rules 11 and 12.** It's held as it was, with its credit notes, and nothing else changes.
  claim if succeeds {
    @ledger.find(version.id) is some(saved)
      and is_brought_back(old @ledger, saved)
      and is_only_change(old @ledger, @ledger, saved)
  }

  claim io.save_new.calls.size <= 1

  // Nothing more can be paid because of it.
  claim every at, saved in @ledger.invoices {
    if saved.status == :ready or saved.credit_notes.any(note => note.status == :ready) {
      (old @ledger).find(at + 1) == some(saved)
    }
  }

  claim every id: OrderLineId {
    is_total_unchanged(old @ledger.invoices, @ledger.invoices, id)
  }

  // **Rule 1.** It never takes what all of the invoices have of a receipt past what was
  // received.
  claim every source: Source {
    used_by_invoices(@ledger.invoices, source)
      <= max(used_by_invoices(old @ledger.invoices, source), received_for(@catalog, source))
  }

  claim if fails { identical(@ledger, old @ledger) }
  claim if succeeds { io.save_new returned _ }

  back = @ledger.brought_back(version.id) else fail Problem.refused(:out_of_date)
  if back.version != @ledger.next_version(version) { fail Problem.refused(:out_of_date) }

  // If it has been keyed again, its number says more than its receipts would.
  if @ledger.refusal_of_invoice(back) is some(reason) { fail Problem.refused(reason) }
  if find_obstacle(@catalog, @ledger, back.lines) is some(obstacle) {
    fail Problem.stays_canceled(obstacle)
  }

  // Its credit notes are in its own file, so no crash can come between them.
  @append(back)
}

// Whether recording this invoice would keep rules 1 and 2.
spec fn may_be_saved(catalog: Catalog, ledger: Ledger, invoice: Invoice) -> Bool {
  if invoice.status == :canceled { return true }

  // One that stays held may keep what it has, as when one of its credit notes is canceled.
  if invoice.status == :held
      and ledger.find(invoice.version.id) is some(held)
      and held.status == :held
      and held.lines == invoice.lines {
    return true
  }

  fits_receipts = every source: Source {
    taken = used_by_all(invoice.lines, source)
    freed = used_by_all(replaced_lines(ledger, invoice.version), source)
    taken == 0
      or used_by_invoices(ledger.invoices, source) - freed + taken <= received_for(catalog, source)
  }

  fits_tolerances = every line in invoice.lines {
    line.is_wholly_credited()
      or (line.matched is some(matched)
        and is_tolerated_with(catalog, ledger, invoice.version, invoice.lines, matched.order_line))
  }

  fits_receipts
    and takes_nothing_frozen(
      catalog,
      ledger,
      replaced_lines(ledger, invoice.version),
      invoice.lines,
    )
    and (invoice.status == :held or fits_tolerances)
}

// Every file is written from here or from `append_credit`, as main.stet claims. So a new way to
// save has to prove the rules.
fn Books.append(edit self, invoice: Invoice) {
  proved require may_be_saved(@catalog, @ledger, invoice)
  claim if succeeds { io.save_new returned _ }
  claim if succeeds {
    @ledger.find(invoice.version.id) is some(saved) and saved == invoice
  }

  claim identical(@catalog, old @catalog)
  claim if fails { identical(@ledger, old @ledger) }
  claim if succeeds { is_recorded(old @ledger, @ledger, invoice) }
  claim if succeeds { is_only_change(old @ledger, @ledger, invoice) }

  // A file that the ledger refused would keep every clerk from starting.
  if @ledger.refusal_of_invoice(invoice) is some(reason) { fail Problem.refused(reason) }

  @own.add_invoice(invoice)
  @folder.write_invoice(invoice)
  @ledger.record(invoice) catch _ { panic("the ledger had no reason to refuse it") }
}
