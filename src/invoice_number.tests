test "spaces, punctuation and case don't make a new number" {
  spelling = each(
    "FV/12/2027",
    "fv 12 2027",
    " F.V.-12_2027# ",
    "FV\u{a0}12\u{2013}2027",
    "FV\u{200b}12\u{2bc}2027\u{3164}",
    "ＦＶ\u{ff0f}１２\u{ff0f}２０２７",
  )
  expect key(spelling) == "fv122027"
}

test "Polish letters count, however they're typed" {
  expect key("ŁÓD-7") == key("ło\u{301}d 7")
  expect key("Ł-7") != key("L-7") and key("Ł-7") != key("7")
}

expect key("FV/012") != key("FV/12")
expect key(" /-. ") == ""

test "any ASCII punctuation can go anywhere" (bytes: List<u8>) {
  var number = "", expected = ""
  for byte in bytes {
    char = Char(byte % 128)
    number.push_char(char)
    if char is '0'..='9' | 'a'..='z' | 'A'..='Z' { expected.push_char(char.lower_ascii()) }
  }

  expect key(number) == expected
}
