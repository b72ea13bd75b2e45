// When two invoice numbers are the same.
import unicode

// Returns just the number's letters and digits, in one case. It's empty if there are none.
pub fn key(number: Str) -> Text {
  // If its letters and digits are all ASCII, the key is exactly those. So two numbers that differ
  // in one of them aren't taken for a repeat.
  claim if every char in bare(number) { Int(char) < 128 } {
    result.bytes.map(byte => Int(byte)) == bare(number).map(char => Int(char))
  }

  // Separators go first, or one could keep an accent from joining its letter.
  normalized(without_separators(number))
}

// What's left of a number without its separators, and with A to Z in lower case.
pub spec fn bare(number: Str) -> [Char] {
  number.chars.remaining().filter(char => not is_separator(char)).map(char => char.lower_ascii())
}

pub proof fn only_the_bare_number_counts(a: Str, b: Str) {
  require bare(a) == bare(b)

  claim key(a) == key(b)
}

// Nobody makes a new number by putting spaces or punctuation anywhere in an old one.
pub proof fn padding_is_ignored(plain: Str, padded: Str, head: Str, padding: Str, tail: Str) {
  require plain.bytes == head.bytes + tail.bytes
  require padded.bytes == head.bytes + padding.bytes + tail.bytes
  require every char in padding.chars { is_separator(char) }

  claim key(padded) == key(plain)

  prove bare(padding) == []
  prove bare(plain) == bare(head) + bare(tail)
  prove bare(padded) == bare(head) + bare(padding) + bare(tail)
}

fn without_separators(number: Str) -> List<Char> {
  claim result == bare(number)

  number.char_list().filter(char => not is_separator(char)).map(char => char.lower_ascii())
}

// A space, a punctuation mark or a character that can't be seen.
fn is_separator(char: Char) -> Bool {
  if Int(char) < 128 { return char is not '0'..='9' | 'a'..='z' | 'A'..='Z' }
  label = unicode.category(char).label
  label.starts_with("P") or label.starts_with("Z") or label == "Cc" or label == "Cf"
}

fn normalized(chars: [Char]) -> Text {
  claim if every char in chars { Int(char) < 128 } {
    result.bytes.map(byte => Int(byte)) == chars.map(char => Int(char))
  }

  var text = ""
  for char in chars { text.push_char(char) }
  if chars.all(char => Int(char) < 128) { return text }

  // A number that's pasted from a PDF may have full-width digits, or an accent apart from its
  // letter.
  var kept = ""
  for char in unicode.nfkc(unicode.fold_full(unicode.nfkc(text))).chars {
    if is_significant(char) { kept.push_char(char) }
  }

  kept
}

// Unicode counts some apostrophes and some invisible fillers as letters.
fn is_significant(char: Char) -> Bool {
  if unicode.category(char).label == "Lm" or unicode.is_default_ignorable(char) { return false }
  unicode.is_letter(char) or unicode.is_digit(char)
}
