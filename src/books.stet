// The folder that the clerks share: the exports, and a file in invoices/ for each save.
//
// Those files are numbered from 1, and are never changed. A clerk reads them all and then creates
// the next, which fails if another clerk has just done so. So every save is matched against all of
// the earlier ones.
part credit_books

import io
import json { Json }
import ./amounts { money_text, quantity_text }
import ./audit
import ./catalog { Catalog, Exports }
import ./checksum { Checksum }
import ./crediting {
  CreditDraft, Credited, credit, credit_id, creditable, is_harmless_to, is_judged, is_no_worse,
  standing, standing_after,
}
import ./credits { bills, bills_the_same, following, is_credited, with_note }
import ./freezes { only_usage_counts, takes_nothing_frozen }
import ./invoice { CreditNote, DocumentId, Invoice, Portion, Version }
import ./ledger {
  Ledger, Refusal, is_brought_back, is_credit_recorded, is_only_change, is_recorded,
  keeps_what_is_final, number_key, ready_total, used_by_invoices,
}
import ./matching { Draft, freezing_only_tightens, is_tolerated, is_tolerated_with, match_invoice }
import ./orders { OrderLineId }
import ./own_changes { OwnChanges }
import ./pool { received_for, replaced_lines }
import ./reclaiming { Obstacle, find_obstacle }
import ./returns { effect_of }
import ./tallies { Figure, Source, only_matched_lines_add, used_by_all }

// How long a save waits for another clerk's to finish. The screen is frozen meanwhile.
const max_wait = 5s

pub type Books {
  folder: Path,
  // The text that `catalog` was read from.
  exports: Exports,
  pub readonly catalog: Catalog,
  pub readonly ledger: Ledger = Ledger.new(),
  files_read: Size = 0,
  last_file: List<u8> = [],
  checksum: Checksum = Checksum.new(),
  pub readonly own: OwnChanges = OwnChanges.new(),
}
  // **Rule 4.** Whatever is saved or read, nothing is removed, and nothing final changes.
  claim every method { keeps_what_is_final(old @ledger, @ledger) }

pub type Problem =
  | unreadable(Text)
  | unwritable(Text)
  // The write failed, but the file may be there all the same.
  | unconfirmed(Text)
  | refused(Refusal)
  | no_lines
  // The lines don't add up to the total.
  | unbalanced
  // The invoice isn't what the clerk reviewed, because of another save or a new export.
  | changed
  | credits_nothing
  // The company has left the export, so there are no tolerances to judge a credit by.
  | no_company
  // The line with this number has only this much left to credit.
  | over_credited(line: Int, unit: Text, left: Portion)
  | stays_canceled(Obstacle)

// Another clerk has saved since the books were read.
data Overtaken {}

pub fn Books.open(folder: Path) -> Books {
  exports = read_exports(folder)
  var books = Books { folder, exports, catalog: read_catalog(exports) }
  books.read_to_last_file()
  books
}

// Picks up new exports, and what other clerks have saved.
pub fn Books.refresh(edit self) {
  exports = read_exports(@folder)
  if exports != @exports {
    @catalog = read_catalog(exports)
    @exports = exports
  }

  @read_new_files()
}

// Returns the invoice as it would be saved, or fails with why it can't be.
pub fn Books.prepare(self, draft: Draft) -> Invoice {
  check_draft(@ledger, draft)
  match_invoice(@catalog, @ledger, draft)
}

fn check_draft(ledger: Ledger, draft: Draft) {
  claim if succeeds {
    draft.lines.sum(line => line.amount.units) == draft.header.total.units
  }

  key = number_key(draft.header.supplier, draft.header.number)
  if ledger.refusal(ledger.next_version(draft.replaces), key) is some(reason) {
    fail Problem.refused(reason)
  }

  if draft.replaces is some(version)
      and ledger.find(version.id) is some(held)
      and is_credited(held.credit_notes)
      and not bills(held, draft.header, draft.lines) {
    fail Problem.refused(:credited)
  }

  if draft.lines.is_empty() { fail Problem.no_lines }
  if draft.keyed_total() != draft.header.total { fail Problem.unbalanced }
}

// Saves the draft if it's still matched as it was in `reviewed`, and returns its id.
pub fn Books.save(edit self, draft: Draft, reviewed: Invoice) -> Int {
  // The clerk is only told that it's saved if a file was written, and it's as they reviewed it.
  claim if succeeds { io.save_new returned _ }
  claim if succeeds { is_saved_as(@ledger, result, draft, reviewed) }

  // **Rules 1 and 2,** counting the other clerks' invoices that were read along the way.
  claim if succeeds { is_within_receipts(@catalog, @ledger.invoices, reviewed) }
  claim if succeeds and reviewed.notes.is_empty() {
    is_within_tolerances(@catalog, @ledger.invoices, reviewed)
  }

  loop {
    @refresh()
    @read_to_last_file()
    return @save_as_reviewed(draft, reviewed) catch Overtaken(_) { continue }
  }
}

fn Books.save_as_reviewed(edit self, draft: Draft, reviewed: Invoice) -> Int {
  // **Rule 1.** A save never takes what all of the invoices have of a receipt past what was
  // received.
  claim every source: Source {
    used_by_invoices(@ledger.invoices, source)
      <= max(used_by_invoices(old @ledger.invoices, source), received_for(@catalog, source))
  }

  // **Rule 2.** If it changes what the ready invoices add up to, the tolerances allow the new sums.
  claim every id: OrderLineId {
    is_total_unchanged(old @ledger.invoices, @ledger.invoices, id)
      or is_total_tolerated(@catalog, @ledger.invoices, id)
  }

  claim if succeeds { io.save_new returned _ }
  claim if succeeds { is_saved_as(@ledger, result, draft, reviewed) }
  claim if succeeds { is_within_receipts(@catalog, @ledger.invoices, reviewed) }
  claim if succeeds and reviewed.notes.is_empty() {
    is_within_tolerances(@catalog, @ledger.invoices, reviewed)
  }

  matched = @prepare(draft)
  if (matched.lines, matched.notes) != (reviewed.lines, reviewed.notes) { fail Problem.changed }
  proof freezing_only_tightens(@catalog, @ledger, draft.replaces, matched.lines)
  @append(matched)
  proof only_matched_lines_add(matched.lines)
  matched.version.id
}

spec fn is_saved_as(ledger: Ledger, id: Int, draft: Draft, reviewed: Invoice) -> Bool {
  ledger.find(id) is some(saved)
    and saved.header == draft.header
    and saved.lines == reviewed.lines
    and saved.notes == reviewed.notes
    and saved.status == if reviewed.notes.is_empty() { :ready } else { :held }
}

// Whether all of the invoices together have no more than was received, of whatever this one
// draws on.
spec fn is_within_receipts(catalog: Catalog, invoices: [Invoice], saved: Invoice) -> Bool {
  every source: Source {
    used_by_all(saved.lines, source) == 0
      or used_by_invoices(invoices, source) <= received_for(catalog, source)
  }
}

// Whether all of the ready invoices together are tolerated, on each of this one's order lines.
spec fn is_within_tolerances(catalog: Catalog, invoices: [Invoice], saved: Invoice) -> Bool {
  every line in saved.lines {
    line.is_wholly_credited()
      or (line.matched is some(matched)
        and is_total_tolerated(catalog, invoices, matched.order_line))
  }
}

spec fn is_total_unchanged(before: [Invoice], after: [Invoice], id: OrderLineId) -> Bool {
  every figure: Figure {
    ready_total(after, id, figure) == ready_total(before, id, figure)
  }
}

spec fn is_total_tolerated(catalog: Catalog, invoices: [Invoice], id: OrderLineId) -> Bool {
  is_tolerated(
    catalog,
    id,
    received_for(catalog, Source { order_line: id, receipt: none }),
    ready_total(invoices, id, :billed),
    ready_total(invoices, id, :matched),
    used_by_invoices(invoices, Source { order_line: id, receipt: none }),
    ready_total(invoices, id, :amount),
    ready_total(invoices, id, :value),
  )
}

// Cancels a held invoice and its credit notes, unless it has changed since this version.
pub fn Books.cancel(edit self, version: Version) {
  claim if succeeds { io.save_new returned _ }
  claim if succeeds { is_canceled(@ledger, version) }

  // All that it writes is covered by the claims of `cancel_as_read`.
  claim never uses io.save_new except [Books.cancel_as_read]

  loop {
    @read_to_last_file()
    return @cancel_as_read(version) catch Overtaken(_) { continue }
  }
}

fn Books.cancel_as_read(edit self, version: Version) {
  // **Rule 1.** It frees just what the held invoice had.
  claim if succeeds {
    (old @ledger).find(version.id) is some(was) and was.status == :held and every source: Source {
      used_by_invoices(@ledger.invoices, source)
        == used_by_invoices(old @ledger.invoices, source) - used_by_all(was.lines, source)
    }
  }

  // **Rule 2.** No running total changes.
  claim every id: OrderLineId {
    is_total_unchanged(old @ledger.invoices, @ledger.invoices, id)
  }

  claim if fails { identical(@ledger, old @ledger) }
  claim if succeeds { io.save_new returned _ }
  claim if succeeds { is_canceled(@ledger, version) }
  claim if succeeds {
    @ledger.before_cancel(version.id) == (old @ledger).find(version.id)
  }

  held = @ledger.find(version.id) else fail Problem.refused(:out_of_date)
  @append(Invoice {
    ..held,
    version: @ledger.next_version(version),
    status: :canceled,
    credit_notes: following(held.credit_notes, :canceled, held.notes),
  })
}

spec fn is_canceled(ledger: Ledger, version: Version) -> Bool {
  ledger.find(version.id) is some(saved)
    and saved.status == :canceled
    and saved.version.revision == version.revision + 1
}

// Brings a canceled invoice back as it was, unless it has changed since this version.
pub fn Books.bring_back(edit self, version: Version) {
  claim if succeeds { io.save_new returned _ }

  // All that it writes is covered by the claims of `bring_back_as_read`.
  claim never uses io.save_new except [Books.bring_back_as_read]

  loop {
    @refresh()
    @read_to_last_file()
    return @bring_back_as_read(version) catch Overtaken(_) { continue }
  }
}

fn Books.bring_back_as_read(edit self, version: Version) {
  // **Rules 11 and 12.** It's held as it was, with its credit notes, and nothing else changes.
  claim if succeeds {
    @ledger.find(version.id) is some(saved)
      and is_brought_back(old @ledger, saved)
      and is_only_change(old @ledger, @ledger, saved)
  }

  claim io.save_new.calls.size <= 1

  // Nothing more can be paid because of it.
  claim every at, saved in @ledger.invoices {
    if saved.status == :ready or saved.credit_notes.any(note => note.status == :ready) {
      (old @ledger).find(at + 1) == some(saved)
    }
  }

  claim every id: OrderLineId {
    is_total_unchanged(old @ledger.invoices, @ledger.invoices, id)
  }

  // **Rule 1.** It never takes what all of the invoices have of a receipt past what was
  // received.
  claim every source: Source {
    used_by_invoices(@ledger.invoices, source)
      <= max(used_by_invoices(old @ledger.invoices, source), received_for(@catalog, source))
  }

  claim if fails { identical(@ledger, old @ledger) }
  claim if succeeds { io.save_new returned _ }

  back = @ledger.brought_back(version.id) else fail Problem.refused(:out_of_date)
  if back.version != @ledger.next_version(version) { fail Problem.refused(:out_of_date) }

  // If it has been keyed again, its number says more than its receipts would.
  if @ledger.objection(back) is some(reason) { fail Problem.refused(reason) }
  if find_obstacle(@catalog, @ledger, back.lines) is some(obstacle) {
    fail Problem.stays_canceled(obstacle)
  }

  // Its credit notes are in its own file, so no crash can come between them.
  @append(back)
}

// Whether recording this invoice would keep rules 1 and 2.
spec fn may_be_saved(catalog: Catalog, ledger: Ledger, invoice: Invoice) -> Bool {
  if invoice.status == :canceled { return true }

  // One that stays held may keep what it has, as when one of its credit notes is canceled.
  if invoice.status == :held
      and ledger.find(invoice.version.id) is some(held)
      and held.status == :held
      and held.lines == invoice.lines {
    return true
  }

  fits_receipts = every source: Source {
    taken = used_by_all(invoice.lines, source)
    freed = used_by_all(replaced_lines(ledger, invoice.version), source)
    taken == 0
      or used_by_invoices(ledger.invoices, source) - freed + taken <= received_for(catalog, source)
  }

  fits_tolerances = every line in invoice.lines {
    line.is_wholly_credited()
      or (line.matched is some(matched)
        and is_tolerated_with(catalog, ledger, invoice.version, invoice.lines, matched.order_line))
  }

  fits_receipts
    and takes_nothing_frozen(
      catalog,
      ledger,
      replaced_lines(ledger, invoice.version),
      invoice.lines,
    )
    and (invoice.status == :held or fits_tolerances)
}

// Every file is written from here or from `append_credit`, as main.stet claims. So a new way to
// save has to prove the rules.
fn Books.append(edit self, invoice: Invoice) {
  proved require may_be_saved(@catalog, @ledger, invoice)
  claim if succeeds { io.save_new returned _ }
  claim if succeeds {
    @ledger.find(invoice.version.id) is some(saved) and saved == invoice
  }

  claim identical(@catalog, old @catalog)
  claim if fails { identical(@ledger, old @ledger) }
  claim if succeeds { is_recorded(old @ledger, @ledger, invoice) }
  claim if succeeds { is_only_change(old @ledger, @ledger, invoice) }

  // A file that the ledger refused would keep every clerk from starting.
  if @ledger.objection(invoice) is some(reason) { fail Problem.refused(reason) }

  (file, next) = @checksum.seal("{json.encode(invoice)}\n")
  @own.add_invoice(invoice)
  @write_next_file(file)
  @ledger.record(invoice) catch _ { panic("the ledger had no objection") }
  @move_past(file, next)
}

fn Books.write_next_file(self, file: [u8]) {
  @check_last_file()
  io.make_folders("{@folder}/invoices") catch e { fail Problem.unwritable(e.unquoted()) }
  path: Path = "{@folder}/invoices/{file_name(@files_read + 1)}"
  io.save_new(path, file, wait: max_wait) catch e {
    if e.reason is :exists { fail Overtaken {} }
    may_be_there = io.exists(path) catch _ { true }
    if may_be_there { fail Problem.unconfirmed(e.unquoted()) }
    if e.reason is :busy {
      fail Problem.unwritable("the folder is busy, perhaps with another clerk's save.")
    }

    fail Problem.unwritable(e.unquoted())
  }
}

// If an older backup was restored while the program ran, the last file that was read has gone, or
// another clerk has saved a different one in its place.
fn Books.check_last_file(self) {
  if @files_read == 0 { return }
  name = file_name(@files_read)
  file = io.read("{@folder}/invoices/{name}") catch e {
    fail Problem.unreadable(
      if e.reason is :missing { "invoices/{name} is missing" } else { e.unquoted() }
    )
  }

  if file != @last_file {
    fail Problem.unreadable("invoices/{name} has changed since it was read")
  }
}

fn Books.move_past(edit self, take file: List<u8>, next: Checksum) {
  @files_read += 1
  (@last_file, @checksum) = (file, next)
}

// Reads the new files, and fails if there are more after a gap. A save would fill that gap, and
// wouldn't have been matched against them.
fn Books.read_to_last_file(edit self) {
  names = io.list_names("{@folder}/invoices") catch e {
    if e.reason is not :missing { fail Problem.unreadable(e.unquoted()) }
    []
  }

  @read_new_files()
  if names.any(name => file_number(name) is some(number) and number > @files_read) {
    fail Problem.unreadable("invoices/{file_name(@files_read + 1)} is missing")
  }
}

fn Books.read_new_files(edit self) {
  loop {
    name = file_name(@files_read + 1)
    file = io.read("{@folder}/invoices/{name}") catch e {
      if e.reason is :missing { return }
      fail Problem.unreadable(e.unquoted())
    }

    (object, next) = @checksum.unseal(file) else fail Problem.unreadable(
      "invoices/{name}, or a file before it, has changed since it was saved"
    )
    record_file(edit @ledger, object) catch e {
      fail Problem.unreadable(match e {
        json.Error(error) => "invoices/{name}: {error}"
        audit.Flaw(flaw) => "invoices/{name} is damaged: {flaw.reason}"
        Refusal(_) => "invoices/{name} contradicts the files before it"
      })
    }

    @move_past(file, next)
  }
}

fn record_file(edit ledger: Ledger, object: [u8]) {
  claim keeps_what_is_final(old ledger, ledger)

  if object.starts_with(credit_file_start) {
    note = json.decode_saved<CreditFile>(object).credit_note
    if ledger.find(note.id.invoice) is some(invoice) and not audit.could_credit(invoice, note) {
      fail audit.Flaw.wrong_credit
    }

    return ledger.record_credit(note)
  }

  saved = json.decode_saved<Invoice>(object)
  if audit.find_flaw(ledger, saved) is some(flaw) { fail flaw }
  ledger.record(saved)
}

fn file_name(number: Int) -> Text { "{number.zero_pad(7)}.json" }

fn file_number(name: Str) -> Int? { (try name.strip_suffix(".json")).to_int() }

fn read_exports(folder: Path) -> Exports {
  Exports {
    companies: read_export(folder, "companies.csv"),
    suppliers: read_export(folder, "suppliers.csv"),
    orders: read_export(folder, "orders.csv"),
    receipts: read_export(folder, "receipts.csv"),
  }
}

fn read_export(folder: Path, name: Str) -> Text {
  io.read_text("{folder}/{name}") catch e { fail Problem.unreadable(e.unquoted()) }
}

fn read_catalog(exports: Exports) -> Catalog {
  Catalog.read(exports) catch e { fail Problem.unreadable(e.message) }
}

pub fn Problem.message(self) -> Text {
  match self {
    :unreadable(reason) => reason
    :unwritable(reason) => "The save failed: {reason}"
    :unconfirmed(reason) => "It may have been saved, so look in the list (Ctrl-O). {reason}"
    :refused(:repeated(id, first)) => "Repeated number: {id.kind()} #{id.label()} is {first.number}, dated {first.date}, for {money_text(first.total)} at {first.company}."
    :refused(:out_of_date) => "Another clerk has changed this invoice since you opened it."
    :refused(:credited) => "It has credit notes, so only its order lines and its remark can change."
    :refused(:impossible_credits) => "The invoice's credit notes don't fit it."
    :no_lines => "The invoice has no lines."
    :unbalanced => "The lines don't add up to the net total."
    :changed => "Not saved: receipts or orders have changed meanwhile. Check the new match."
    :no_company => "The invoice's company is no longer in companies.csv, so it has no tolerances."
    :credits_nothing => "A credit note has to credit a quantity or an amount."
    :over_credited(line, unit, left) => "Line {line} has only {quantity_text(left.quantity)} {unit} and {money_text(left.amount)} left to credit."
    :stays_canceled(obstacle) => "It stays canceled: {obstacle.reason()}."
  }
}
