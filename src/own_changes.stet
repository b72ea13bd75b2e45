// What becomes of an open form when its own clerk changes that invoice or credit note, in the list
// or by a save that wasn't confirmed.
//
// A reopened invoice goes on from its own clerk's changes, but never from another's. If a clerk's
// own change keeps a form from being saved, they're told that, and no other clerk is blamed.
import ./credits { bills, is_credited }
import ./invoice { CreditNote, DocumentId, Invoice, Status, Version }
import ./ledger { Ledger }
import ./matching { Draft }

// What this clerk has tried to write. A write that fails may be there all the same, so a change is
// known to be their own by what it says.
pub type OwnChanges { invoices: List<Invoice> = [], credit_notes: List<CreditNote> = [] }

pub fn OwnChanges.new() -> OwnChanges { OwnChanges {} }

pub fn OwnChanges.add_invoice(edit self, invoice: Invoice) { @invoices.push(invoice) }

pub fn OwnChanges.add_credit_note(edit self, note: CreditNote) { @credit_notes.push(note) }

// Moves a reopened invoice on to this clerk's latest version of it, and keeps what's keyed.
pub fn OwnChanges.follow(self, ledger: Ledger, edit draft: Draft) {
  opened = draft.replaces else return
  now = @next_from(ledger, opened) else return
  draft.replaces = now.version

  // If its credit notes have come back since its lines were changed, they don't fit those, and the
  // save is refused.
  if not is_credited(now.credit_notes) or bills(now, draft.header, draft.lines) {
    draft.credit_notes = now.credit_notes
  }
}

// The invoice that was opened at this version, if all that has changed is this clerk's last doing.
fn OwnChanges.next_from(self, ledger: Ledger, opened: Version) -> read Invoice? {
  // **Rule 5.** It never passes over a version, or accepts one that this clerk didn't ask for.
  claim if result is some(now) {
    ledger.find(opened.id) == some(now)
      and (now.version == opened
        or (now.version.revision == opened.revision + 1 and @invoices.has(now)))
  }

  now = try ledger.find(opened.id)
  is_next = now.version == ledger.next_version(opened)
  if now.version == opened or (is_next and @invoices.has(now)) { now } else { none }
}

// What this clerk has done that keeps a reopened invoice from being saved.
pub fn OwnChanges.obstacle_to_invoice(self, ledger: Ledger, id: Int) -> OwnObstacle? {
  now = try ledger.find(id)
  if now.status is :held or not @invoices.has(now) { return none }
  if now.status is :canceled { :invoice_canceled(id) } else { :invoice_ready(id) }
}

// The same for a credit note for this invoice. `opened` is none for a new one.
pub fn OwnChanges.obstacle_to_credit(
  self,
  ledger: Ledger,
  id: Int,
  opened: CreditNote?,
) -> OwnObstacle? {
  now = try ledger.find(id)
  if now.status is :canceled and @invoices.has(now) { return :invoice_canceled(id) }
  note = try now.credit_note((try opened).id)
  if opened == some(note) or not @credit_notes.has(note) { return none }
  if note.status is :canceled {
    :credit_canceled(note.id)
  } else {
    :credit_saved(note.id, note.status)
  }
}

pub type OwnObstacle =
  | invoice_canceled(Int)
  | invoice_ready(Int)
  | credit_canceled(DocumentId)
  | credit_saved(DocumentId, Status)

pub fn OwnObstacle.message(self) -> Text {
  match self {
    :invoice_canceled(id) =>
      "Invoice #{id} is canceled. To save this, first bring it back in the list."
    :invoice_ready(id) => "You have saved invoice #{id} already, and it's ready."
    :credit_canceled(id) => "Credit note #{id.label()} is canceled, so it can't be saved again."
    :credit_saved(id, status) =>
      "You have saved credit note #{id.label()} already, and it's {status.name}."
  }
}
