// Finds saved invoices.
import unicode
import ./catalog { Catalog }
import ./invoice { Invoice }
import ./invoice_number
import ./ledger { Ledger }

// Returns the ids of the invoices that have every word, with the newest first.
pub fn find(catalog: Catalog, ledger: Ledger, query: Str) -> List<Int> {
  words = query.words().map(word => (unicode.name_key(word), invoice_number.key(word)))
  names = Map.of_pairs(catalog.suppliers.map((code, it) => (Text(code), unicode.name_key(it.name))))
  var ids = List<Int>()
  for _, saved in reverse ledger.invoices {
    // A supplier that has left the export has no name.
    name = names.get(saved.header.supplier) else ""
    if words.all(((word, number)) => name.contains(word) or has_word(saved, word, number)) {
      ids.push(saved.version.id)
    }
  }

  ids
}

// `number` is the word without its punctuation. One that has nothing else rules out no invoice.
fn has_word(saved: Invoice, word: Str, number: Str) -> Bool {
  if number.is_empty() { return true }
  header = saved.header
  if word.starts_with("#") {
    return word == "#{saved.version.id}" or unicode.name_key(header.number).contains(word)
  }

  recipients = saved.notes.map(note => "{note.to.label} {note.name}").join(" ")
  unicode.name_key(
    "{saved.status.name} {header.company} {header.supplier} {header.date} {recipients}"
  ).contains(word) or invoice_number.key(header.number).contains(number)
}
