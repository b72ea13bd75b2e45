// Finds saved invoices and credit notes.
import unicode
import ./catalog { Catalog }
import ./invoice { DocumentId, Header, Note, Status }
import ./invoice_number
import ./ledger { Ledger }

// Returns the ids of those that have every word. The newest invoice is first, and each is followed
// by its credit notes.
pub fn find(catalog: Catalog, ledger: Ledger, query: Str) -> List<DocumentId> {
  words = query.words().map(word => (unicode.name_key(word), invoice_number.key(word)))
  names = Map.of_pairs(catalog.suppliers.map((code, it) => (Text(code), unicode.name_key(it.name))))
  var ids = List<DocumentId>()
  for _, saved in reverse ledger.invoices {
    // A supplier that has left the export has no name.
    name = names.get(saved.header.supplier) else ""
    id = DocumentId { invoice: saved.version.id }
    if words.all(
      ((word, number)) => name.contains(word)
        or has_word(saved.status, saved.header, saved.notes, word)
        or has_number(id, saved.header, word, number)
    ) {
      ids.push(id)
    }

    for note in saved.credit_notes {
      if words.all(
        ((word, number)) => name.contains(word)
          or "credit note".contains(word)
          or has_word(note.status, note.header, note.notes, word)
          or has_number(id, saved.header, word, number)
          or has_number(note.id, note.header, word, number)
      ) {
        ids.push(note.id)
      }
    }
  }

  ids
}

// `number` is the word without its punctuation. One that has nothing else rules out no invoice.
fn has_number(id: DocumentId, header: Header, word: Str, number: Str) -> Bool {
  if number.is_empty() { return true }
  if word.starts_with("#") {
    return word == "#{id.label()}" or unicode.name_key(header.number).contains(word)
  }

  invoice_number.key(header.number).contains(number)
}

fn has_word(status: Status, header: Header, notes: [Note], word: Str) -> Bool {
  if word.starts_with("#") { return false }
  recipients = notes.map(note => "{note.to.label} {note.name}").join(" ")
  unicode.name_key("{status.name} {header.company} {header.supplier} {header.date} {recipients}")
    .contains(word)
}
