// The files in the folder that the clerks share: the exports, and one in invoices/ for each save.
//
// Those in invoices/ are numbered from 1, and are never changed. A clerk reads them all and then
// creates the next, which fails if another clerk has just done so.
import io
import json { Json }
import ./audit
import ./catalog { Exports }
import ./checksum { Checksum }
import ./invoice { CreditNote, Invoice }
import ./ledger { Ledger, Refusal, keeps_what_is_final }
import ./problems { Problem }

// How long a save waits for another clerk's to finish. The screen is frozen meanwhile.
const max_wait = 5s

// The folder, and how far this clerk has read in invoices/.
pub type Folder {
  path: Path,
  files_read: Size = 0,
  last_file: List<u8> = [],
  checksum: Checksum = Checksum.new(),
}

// Another clerk has saved since the files were read.
pub data Overtaken {}

// A ready invoice is never saved again, so a credit note for one has a file to itself.
data CreditFile { credit_note: CreditNote }

CreditFile is Json { is_saved = true }

const credit_file_start = `{"credit_note":`

pub fn Folder.new(path: Path) -> Folder { Folder { path } }

pub fn Folder.read_exports(self) -> Exports {
  Exports {
    companies: @read_export("companies.csv"),
    suppliers: @read_export("suppliers.csv"),
    orders: @read_export("orders.csv"),
    receipts: @read_export("receipts.csv"),
  }
}

fn Folder.read_export(self, name: Str) -> Text {
  io.read_text("{@path}/{name}") catch e { fail Problem.unreadable(e.unquoted()) }
}

pub fn Folder.write_invoice(edit self, invoice: Invoice) { @write_next_file(json.encode(invoice)) }

pub fn Folder.write_credit_note(edit self, note: CreditNote) {
  @write_next_file(json.encode(CreditFile { credit_note: note }))
}

// Seals this JSON object with a checksum, and writes it as the next file.
fn Folder.write_next_file(edit self, object: Str) {
  claim if succeeds { io.save_new returned _ }

  (file, next) = @checksum.seal("{object}\n")
  @check_last_file()
  io.make_folders("{@path}/invoices") catch e { fail Problem.unwritable(e.unquoted()) }
  path: Path = "{@path}/invoices/{file_name(@files_read + 1)}"
  io.save_new(path, file, wait: max_wait) catch e {
    if e.reason is :exists { fail Overtaken {} }
    may_be_there = io.exists(path) catch _ { true }
    if may_be_there { fail Problem.unconfirmed(e.unquoted()) }
    if e.reason is :busy {
      fail Problem.unwritable("the folder is busy, perhaps with another clerk's save.")
    }

    fail Problem.unwritable(e.unquoted())
  }

  @move_past(file, next)
}

// If an older backup was restored while the program ran, the last file that was read has gone, or
// another clerk has saved a different one in its place.
fn Folder.check_last_file(self) {
  if @files_read == 0 { return }
  name = file_name(@files_read)
  file = io.read("{@path}/invoices/{name}") catch e {
    fail Problem.unreadable(
      if e.reason is :missing { "invoices/{name} is missing" } else { e.unquoted() }
    )
  }

  if file != @last_file {
    fail Problem.unreadable("invoices/{name} has changed since it was read")
  }
}

fn Folder.move_past(edit self, take file: List<u8>, next: Checksum) {
  @files_read += 1
  (@last_file, @checksum) = (file, next)
}

// Reads the new files, and fails if there are more after a gap. A save would fill that gap, and
// wouldn't have been matched against them.
pub fn Folder.read_to_last_file(edit self, edit ledger: Ledger) {
  claim keeps_what_is_final(old ledger, ledger)

  names = io.list_names("{@path}/invoices") catch e {
    if e.reason is not :missing { fail Problem.unreadable(e.unquoted()) }
    []
  }

  @read_new_files(edit ledger)
  if names.any(name => file_number(name) is some(number) and number > @files_read) {
    fail Problem.unreadable("invoices/{file_name(@files_read + 1)} is missing")
  }
}

// Records the files that haven't been read yet in the ledger.
pub fn Folder.read_new_files(edit self, edit ledger: Ledger) {
  claim keeps_what_is_final(old ledger, ledger)

  loop {
    name = file_name(@files_read + 1)
    file = io.read("{@path}/invoices/{name}") catch e {
      if e.reason is :missing { return }
      fail Problem.unreadable(e.unquoted())
    }

    (object, next) = @checksum.unseal(file) else fail Problem.unreadable(
      "invoices/{name}, or a file before it, has changed since it was saved"
    )
    record_file(edit ledger, object) catch e {
      fail Problem.unreadable(match e {
        json.Error(error) => "invoices/{name}: {error}"
        audit.Flaw(flaw) => "invoices/{name} is damaged: {flaw.reason}"
        Refusal(_) => "invoices/{name} contradicts the files before it"
      })
    }

    @move_past(file, next)
  }
}

fn record_file(edit ledger: Ledger, object: [u8]) {
  claim keeps_what_is_final(old ledger, ledger)

  if object.starts_with(credit_file_start) {
    note = json.decode_saved<CreditFile>(object).credit_note
    if ledger.find(note.id.invoice) is some(invoice) and not audit.could_credit(invoice, note) {
      fail audit.Flaw.wrong_credit
    }

    return ledger.record_credit(note)
  }

  saved = json.decode_saved<Invoice>(object)
  if audit.find_flaw(ledger, saved) is some(flaw) { fail flaw }
  ledger.record(saved)
}

fn file_name(number: Int) -> Text { "{number.zero_pad(7)}.json" }

fn file_number(name: Str) -> Int? { (try name.strip_suffix(".json")).to_int() }
