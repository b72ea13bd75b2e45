// When two invoice numbers are the same.
import unicode

// Returns just the number's letters and digits, in one case. It's empty if there are none.
pub fn key(number: Str) -> Text {
  var kept = ""

  // A number that's pasted from a PDF may have full-width digits, or an accent apart from its
  // letter.
  for char in unicode.nfkc(unicode.fold_full(unicode.nfkc(number))).chars {
    if is_significant(char) { kept.push_char(char) }
  }

  kept
}

// Unicode counts some apostrophes and some invisible fillers as letters.
fn is_significant(char: Char) -> Bool {
  if unicode.category(char).label == "Lm" or unicode.is_default_ignorable(char) { return false }
  unicode.is_letter(char) or unicode.is_digit(char)
}
