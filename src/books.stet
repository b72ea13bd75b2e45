// The folder that the clerks share: the exports, and a file in invoices/ for each save.
//
// Those files are numbered from 1, and are never changed. A clerk reads them all and then creates
// the next, which fails if another clerk has just done so. So every save is matched against all of
// the earlier ones, with no lock to wait for.
import io
import json
import ./amounts { money_text }
import ./audit
import ./catalog { Catalog, Exports }
import ./checksum { Checksum }
import ./invoice { Invoice, Version }
import ./ledger { Ledger, Refusal, is_recorded, number_key, ready_total, used_by_invoices }
import ./matching { Draft, arrived, is_tolerated, match_invoice }
import ./orders { OrderLineId }
import ./tallies { Figure, Source, only_matched_lines_add }

pub type Books {
  folder: Path,
  // The text that `catalog` was read from.
  exports: Exports,
  pub readonly catalog: Catalog,
  pub readonly ledger: Ledger = Ledger.new(),
  files_read: Size = 0,
  last_file: List<u8> = [],
  checksum: Checksum = Checksum.new(),
}

pub type Problem =
  | unreadable(Text)
  // The file may be there all the same.
  | unwritable(Text)
  | refused(Refusal)
  | no_lines
  // The lines don't add up to the total.
  | unbalanced
  // The invoice isn't what the clerk reviewed, because of another save or a new export.
  | changed

// Another clerk has saved since the books were read.
data Overtaken {}

pub fn Books.open(folder: Path) -> Books {
  exports = read_exports(folder)
  var books = Books { folder, exports, catalog: read_catalog(exports) }
  books.read_to_last_file()
  books
}

// Picks up new exports, and what other clerks have saved.
pub fn Books.refresh(edit self) {
  exports = read_exports(@folder)
  if exports != @exports {
    @catalog = read_catalog(exports)
    @exports = exports
  }

  @read_new_files()
}

// Returns the invoice as it would be saved, or fails with why it can't be.
pub fn Books.prepare(self, draft: Draft) -> Invoice {
  check_draft(@ledger, draft)
  match_invoice(@catalog, @ledger, draft)
}

fn check_draft(ledger: Ledger, draft: Draft) {
  claim if succeeds {
    draft.lines.sum(line => line.amount.units) == draft.header.total.units
  }

  key = number_key(draft.header.supplier, draft.header.number)
  if ledger.refusal(ledger.next_version(draft.replaces), key) is some(reason) {
    fail Problem.refused(reason)
  }

  if draft.lines.is_empty() { fail Problem.no_lines }
  if draft.keyed_total() != draft.header.total { fail Problem.unbalanced }
}

// Saves the draft if it's still matched as it was in `reviewed`, and returns its id.
pub fn Books.save(edit self, draft: Draft, reviewed: Invoice) -> Int {
  loop {
    @refresh()
    @read_to_last_file()
    return @save_as_reviewed(draft, reviewed) catch Overtaken(_) { continue }
  }
}

fn Books.save_as_reviewed(edit self, draft: Draft, reviewed: Invoice) -> Int {
  // **Rule 1.** A save never takes what all of the invoices have of a receipt past what arrived.
  claim every source: Source {
    used_by_invoices(@ledger.invoices, source)
      <= max(used_by_invoices(old @ledger.invoices, source), arrived(@catalog, source))
  }

  // **Rule 2.** If it changes what the ready invoices add up to, the tolerances allow the new sums.
  claim every id: OrderLineId {
    is_total_unchanged(old @ledger.invoices, @ledger.invoices, id)
      or is_total_tolerated(@catalog, @ledger.invoices, id)
  }

  matched = @prepare(draft)
  if (matched.lines, matched.notes) != (reviewed.lines, reviewed.notes) { fail Problem.changed }
  @append(matched)
  proof only_matched_lines_add(matched.lines)
  matched.version.id
}

spec fn is_total_unchanged(before: [Invoice], after: [Invoice], id: OrderLineId) -> Bool {
  every figure: Figure {
    ready_total(after, id, figure) == ready_total(before, id, figure)
  }
}

spec fn is_total_tolerated(catalog: Catalog, invoices: [Invoice], id: OrderLineId) -> Bool {
  is_tolerated(
    catalog,
    id,
    ready_total(invoices, id, :billed),
    ready_total(invoices, id, :matched),
    ready_total(invoices, id, :amount),
    ready_total(invoices, id, :value),
  )
}

// Cancels a held invoice, unless it has changed since this version.
pub fn Books.cancel(edit self, version: Version) {
  loop {
    @read_to_last_file()
    held = @ledger.find(version.id) else fail Problem.refused(:out_of_date)
    canceled = Invoice { ..held, version: @ledger.next_version(version), status: :canceled }
    return @append(canceled) catch Overtaken(_) { continue }
  }
}

fn Books.append(edit self, invoice: Invoice) {
  claim identical(@catalog, old @catalog)
  claim if fails { identical(@ledger, old @ledger) }
  claim if succeeds { is_recorded(old @ledger, @ledger, invoice) }

  // A file that the ledger refused would keep every clerk from starting.
  key = number_key(invoice.header.supplier, invoice.header.number)
  if @ledger.refusal(invoice.version, key) is some(reason) { fail Problem.refused(reason) }

  (file, next) = @checksum.seal("{json.encode(invoice)}\n")
  @write_next_file(file)
  @ledger.record(invoice) catch _ { panic("the ledger had no objection") }
  @move_past(file, next)
}

fn Books.write_next_file(self, file: [u8]) {
  @check_last_file()
  io.make_folders("{@folder}/invoices") catch e { fail Problem.unwritable(e.unquoted()) }
  io.save_new("{@folder}/invoices/{file_name(@files_read + 1)}", file) catch e {
    if e.reason is :exists { fail Overtaken {} }
    fail Problem.unwritable(e.unquoted())
  }
}

// If an older backup was restored while the program ran, the last file that was read has gone, or
// another clerk has saved a different one in its place.
fn Books.check_last_file(self) {
  if @files_read == 0 { return }
  name = file_name(@files_read)
  file = io.read("{@folder}/invoices/{name}") catch e {
    fail Problem.unreadable(
      if e.reason is :missing { "invoices/{name} is missing" } else { e.unquoted() }
    )
  }

  if file != @last_file {
    fail Problem.unreadable("invoices/{name} has changed since it was read")
  }
}

fn Books.move_past(edit self, take file: List<u8>, next: Checksum) {
  @files_read += 1
  (@last_file, @checksum) = (file, next)
}

// Reads the new files, and fails if there are more after a gap. A save would fill that gap, and
// wouldn't have been matched against them.
fn Books.read_to_last_file(edit self) {
  names = io.list_names("{@folder}/invoices") catch e {
    if e.reason is not :missing { fail Problem.unreadable(e.unquoted()) }
    []
  }

  @read_new_files()
  if names.any(name => file_number(name) is some(number) and number > @files_read) {
    fail Problem.unreadable("invoices/{file_name(@files_read + 1)} is missing")
  }
}

fn Books.read_new_files(edit self) {
  loop {
    name = file_name(@files_read + 1)
    file = io.read("{@folder}/invoices/{name}") catch e {
      if e.reason is :missing { return }
      fail Problem.unreadable(e.unquoted())
    }

    (object, next) = @checksum.unseal(file) else fail Problem.unreadable(
      "invoices/{name}, or a file before it, has changed since it was saved"
    )
    saved = json.decode_saved<Invoice>(object) catch e {
      fail Problem.unreadable("invoices/{name}: {e}")
    }

    if audit.find_flaw(@ledger, saved) is some(flaw) {
      fail Problem.unreadable("invoices/{name} is damaged: {flaw.reason}")
    }

    @ledger.record(saved) catch _ {
      fail Problem.unreadable("invoices/{name} contradicts the files before it")
    }

    @move_past(file, next)
  }
}

fn file_name(number: Int) -> Text { "{number.zero_pad(7)}.json" }

fn file_number(name: Str) -> Int? { (try name.strip_suffix(".json")).to_int() }

fn read_exports(folder: Path) -> Exports {
  Exports {
    companies: read_export(folder, "companies.csv"),
    suppliers: read_export(folder, "suppliers.csv"),
    orders: read_export(folder, "orders.csv"),
    receipts: read_export(folder, "receipts.csv"),
  }
}

fn read_export(folder: Path, name: Str) -> Text {
  io.read_text("{folder}/{name}") catch e { fail Problem.unreadable(e.unquoted()) }
}

fn read_catalog(exports: Exports) -> Catalog {
  Catalog.read(exports) catch e { fail Problem.unreadable(e.message) }
}

pub fn Problem.message(self) -> Text {
  match self {
    :unreadable(reason) => reason
    :unwritable(reason) => "The save failed: {reason}"
    :refused(:repeated(id, first)) => "Repeated number: invoice #{id} is {first.number}, dated {first.date}, for {money_text(first.total)} at {first.company}."
    :refused(:out_of_date) => "Another clerk has changed this invoice since you opened it."
    :no_lines => "The invoice has no lines."
    :unbalanced => "The lines don't add up to the invoice's net total."
    :changed => "Not saved: receipts or orders have changed meanwhile. Check the new match."
  }
}
