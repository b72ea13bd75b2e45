// What an invoice's credit notes add up to, and the limits on them.
import ./amounts { Money }
import ./invoice { CreditLine, CreditNote, Header, Invoice, KeyedLine, Line, Note, Portion, Status }
import ./returns { effect_of }

// What the held and ready credit notes take off a line, in raw units.
pub spec fn quantity_credited(credit_notes: [CreditNote], line: Int) -> Int {
  credit_notes.sum(note => if note.status == :canceled {
    0
  } else {
    note.lines.sum(credit => if credit.line == line { credit.credited.quantity.units } else { 0 })
  })
}

pub spec fn amount_credited(credit_notes: [CreditNote], line: Int) -> Int {
  credit_notes.sum(note => if note.status == :canceled {
    0
  } else {
    note.lines.sum(credit => if credit.line == line { credit.credited.amount.units } else { 0 })
  })
}

// What's left of the line with this number. Returns none if it's credited for more than it billed.
pub fn left_of(keyed: KeyedLine, line: Int, credit_notes: [CreditNote]) -> Portion? {
  spec quantity = keyed.quantity.units - quantity_credited(credit_notes, line)
  spec amount = keyed.amount.units - amount_credited(credit_notes, line)
  claim match result {
    some(left) => left.quantity.units == quantity and left.amount.units == amount
    none => quantity < 0 or amount < 0
  }

  var left = keyed.billed()
  for note in credit_notes {
    if note.status == :canceled { continue }
    for credit in note.lines {
      if credit.line == line { left = try left.less(credit.credited) }
    }
  }

  left
}

// The line with this number, net of the held and ready credit notes, before it's matched.
pub fn net_line(keyed: KeyedLine, line: Int, credit_notes: [CreditNote]) -> Line {
  claim result.keyed == keyed and result.matched is none and is_net_of(result, line, credit_notes)

  left = left_of(keyed, line, credit_notes) else panic("the credits were checked against the line")
  Line { keyed, matched: none, after_credits: if left == keyed.billed() { none } else { left } }
}

pub spec fn is_net_of(line: Line, number: Int, credit_notes: [CreditNote]) -> Bool {
  line.net().quantity.units == line.keyed.quantity.units - quantity_credited(credit_notes, number)
    and line.net().amount.units == line.keyed.amount.units - amount_credited(credit_notes, number)
}

// Gives the credit notes that aren't canceled their invoice's status and notes.
pub fn following(credit_notes: [CreditNote], status: Status, notes: [Note]) -> List<CreditNote> {
  claim result.size == credit_notes.size and every at, was in credit_notes {
    now = result[at]
    now.lines == was.lines
      and if was.status == :canceled {
        now == was
      } else {
        now.status == status and now.notes == notes
      }
  }

  credit_notes.map(note => if note.status == :canceled {
    note
  } else {
    CreditNote { ..note, status, notes }
  })
}

// Adds a credit note, or puts it in the place of the one that has its id.
pub fn with_note(credit_notes: [CreditNote], note: CreditNote) -> List<CreditNote> {
  var all = copy credit_notes
  at = note.id.credit_note - 1
  if at < all.size { all[at] = note } else { all.push(note) }
  all
}

// A ready invoice with this credit note, which only counts if it's ready too.
pub fn with_later_note(invoice: Invoice, note: CreditNote) -> Invoice? {
  claim if result is some(credited) { is_credited_by(invoice, credited, note) }

  var credited = Invoice { ..invoice, credit_notes: with_note(invoice.credit_notes, note) }
  if note.status == :ready {
    credited.net_lines = (try effect_of(invoice.counted_lines(), note.lines)).lines
  }

  credited
}

pub spec fn is_credited_by(was: Invoice, now: Invoice, note: CreditNote) -> Bool {
  now == Invoice { ..was, credit_notes: now.credit_notes, net_lines: now.net_lines }
    and now.credit_notes.has(note)
    and if note.status == :ready {
      effect_of(was.counted_lines(), note.lines) is some(effect)
        and now.net_lines == some(effect.lines)
    } else {
      now.net_lines == was.net_lines
    }
}

// The invoice's total, less its ready credit notes.
pub fn left_to_pay(invoice: Invoice) -> Money {
  invoice.header.total - invoice.credit_notes.sum(note => if note.status == :ready {
    Money(note.header.total)
  } else {
    0
  })
}

// What this credit adds to its line's rebate, after the earlier credit notes that count. It's
// negative if the credit uses some of that up.
pub fn rebate_of(invoice: Invoice, note: CreditNote, credit: CreditLine) -> Money {
  if note.status == :canceled { return 0 }
  line = invoice.lines[credit.line - 1]
  earlier =
    invoice.credit_notes[..note.id.credit_note - 1].filter(each => each.status == invoice.status)
  before = net_line(line.keyed, credit.line, earlier).net()
  after = before.less(credit.credited) else panic("the ledger keeps to the limits")
  Line { ..line, after_credits: after }.rebate() - Line { ..line, after_credits: before }.rebate()
}

// Whether a credit note was canceled after this held invoice was last matched.
pub fn has_lost_credit(invoice: Invoice) -> Bool {
  invoice.status == :held and any at, line in invoice.lines {
    left_of(line.keyed, at + 1, invoice.credit_notes) != some(line.net())
  }
}

// **Rule 9.** No line is credited for more than it billed.
pub spec fn is_within_billing(invoice: Invoice) -> Bool {
  every at, line in invoice.lines {
    quantity_credited(invoice.credit_notes, at + 1) <= line.keyed.quantity.units
      and amount_credited(invoice.credit_notes, at + 1) <= line.keyed.amount.units
  }
}

// **Rule 10.** A credit note is ready only if its invoice is. It's canceled if that is.
pub spec fn leads_its_credit_notes(invoice: Invoice) -> Bool {
  every note in invoice.credit_notes {
    (if note.status == :ready { invoice.status == :ready })
      and (if invoice.status == :canceled { note.status == :canceled })
  }
}

pub fn has_possible_credits(invoice: Invoice) -> Bool {
  claim result == (is_within_billing(invoice) and leads_its_credit_notes(invoice))

  for at, line in invoice.lines {
    if left_of(line.keyed, at + 1, invoice.credit_notes) is none { return false }
  }

  invoice.credit_notes.all(note => match note.status {
    :ready => invoice.status == :ready
    :held => invoice.status != :canceled
    :canceled => true
  })
}

pub fn is_credited(credit_notes: [CreditNote]) -> Bool {
  credit_notes.any(note => note.status != :canceled)
}

// Whether no credit note has gone, and only those that were held have changed.
pub fn keeps_credit_notes(before: Invoice, after: Invoice) -> Bool {
  claim result == has_final_notes_of(before, after)

  for at, note in before.credit_notes {
    later = after.credit_notes.get(at) else return false
    if later != note and note.status != :held { return false }
  }

  true
}

pub spec fn has_final_notes_of(was: Invoice, now: Invoice) -> Bool {
  was.credit_notes.size <= now.credit_notes.size
    and every at, note in was.credit_notes { note.status == :held or now.credit_notes[at] == note }
}

// Whether it has this header and these lines, which a credit note refers to. Order lines may
// differ.
pub fn bills(invoice: Invoice, header: Header, lines: [KeyedLine]) -> Bool {
  invoice.header == header and invoice.lines.size == lines.size and every at, keyed in lines {
    keyed == KeyedLine { ..invoice.lines[at].keyed, order_line: keyed.order_line }
  }
}

pub fn bills_the_same(a: Invoice, b: Invoice) -> Bool {
  bills(a, b.header, b.lines.map(line => line.keyed))
}
