test "spaces, punctuation and case don't make a new number" {
  spelling = each(
    "FV/12/2027",
    "fv 12 2027",
    " F.V.-12_2027# ",
    "FV\u{a0}12\u{2013}2027",
    "FV\u{200b}12\u{2bc}2027\u{3164}",
    "ＦＶ\u{ff0f}１２\u{ff0f}２０２７",
  )
  expect key(spelling) == "fv122027"
}

test "Polish letters count, however they're typed" {
  expect key("ŁÓD-7") == key("ło\u{301}d 7")
  expect key("Ł-7") != key("L-7") and key("Ł-7") != key("7")
}

expect key("FV/012") != key("FV/12")
expect key(" /-. ") == ""

test "any ASCII punctuation can go anywhere" (bytes: List<u8>) {
  var number = "", expected = ""
  for byte in bytes {
    char = Char(byte % 128)
    number.push_char(char)
    if char is '0'..='9' | 'a'..='z' | 'A'..='Z' { expected.push_char(char.lower_ascii()) }
  }

  expect key(number) == expected
}

test "a separator doesn't part an accent from its letter" {
  expect key(each("ło\u{200b}\u{301}d", "ło \u{301}d", "ło-\u{301}d")) == "łód"
}

fn chars_with(property: Str) -> List<Char> {
  ranges = unicode.property_ranges(property) else panic("that's a property")
  var chars = List<Char>()
  for range in ranges.chunks(2) {
    for code in range[0]..=range[1] { chars.push(Char.of(u32(code)) else panic("that's a Char")) }
  }

  chars
}

// The claims rely on `is_separator`, so these two try it on all of Unicode.
test "every space, punctuation mark and control character is a separator" {
  chars = chars_with(each("White_Space", "Punctuation", "Cc", "Cf"))
  expect chars.size > 20 and chars.filter(char => not is_separator(char)) == []
}

test "no letter, accent or number is a separator" {
  expect chars_with(each("L", "M", "N")).filter(is_separator) == []
}

test "every letter has the same key in either case, apart from the Turkish dotless i" {
  differing = chars_with("Cased_Letter").filter(char => {
    key("{char}") != key(unicode.upper("{char}")) or key("{char}") != key(unicode.lower("{char}"))
  })

  expect differing == ['ı']
}

test "a Polish letter doesn't change how the rest is read" (bytes: List<u8>) {
  var number = ""
  for byte in bytes { number.push_char(Char(byte % 128)) }
  expect key("Ż{number}") == "ż{key(number)}"
}
