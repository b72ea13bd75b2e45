// The ledger's index of suppliers' numbers, so that a repeat is found without a search.
import ./invoice { DocumentId, Header, Invoice }
import ./invoice_number

// A supplier numbers its invoices once for all of its customers, so this has no company.
pub data NumberKey { supplier: Text, number: Text }

pub fn number_key(supplier: Str, number: Str) -> NumberKey {
  NumberKey { supplier, number: invoice_number.key(number) }
}

pub fn key_of(header: Header) -> NumberKey { number_key(header.supplier, header.number) }

pub type NumberIndex { by_key: Map<NumberKey, DocumentId> = Map() }

pub fn NumberIndex.new() -> NumberIndex { NumberIndex {} }

// The last invoice or credit note to have this number. It may have given that up since.
pub fn NumberIndex.last_with(self, key: NumberKey) -> DocumentId? { @by_key.get(key) }

// Adds the numbers of an invoice and its credit notes, apart from those that are canceled.
pub fn NumberIndex.add(edit self, invoice: Invoice) {
  claim if has_distinct_numbers(invoice) { @covers(invoice.version.id, invoice) }
  claim every key: NumberKey {
    @last_with(key) == (old self).last_with(key)
      or any credit_note in 0..=invoice.credit_notes.size {
        invoice.live_header(credit_note) is some(header) and key_of(header) == key
      }
  }

  for credit_note in 0..invoice.credit_notes.size + 1 {
    header = invoice.live_header(credit_note) else continue
    @by_key[key_of(header)] = DocumentId { invoice: invoice.version.id, credit_note }
  }
}

// Whether each of those numbers leads to its own invoice or credit note.
pub spec fn NumberIndex.covers(self, id: Int, invoice: Invoice) -> Bool {
  every credit_note in 0..=invoice.credit_notes.size {
    if invoice.live_header(credit_note) is some(header) {
      @last_with(key_of(header)) is some(listed)
        and listed.invoice == id
        and listed.credit_note == credit_note
    }
  }
}

pub spec fn has_distinct_numbers(invoice: Invoice) -> Bool {
  every a in 0..=invoice.credit_notes.size, b in 0..=invoice.credit_notes.size {
    if invoice.live_header(a) is some(first) and invoice.live_header(b) is some(second) {
      a == b or key_of(first) != key_of(second)
    }
  }
}
