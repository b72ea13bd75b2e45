import io
import ./clerk { Clerk, down, erase }
import ./samples { demo_disk, header }

with Fs, Disk, FileInfo, FileControl = demo_disk()

test "a header is keyed with Enter after each field" {
  var clerk = Clerk.new()
  date = each("2027-01-05", "5.1.2027", " 05.01.2027")
  _ = clerk.press("vis\rpapirus\r FV/1 \r{date}\r\r1 200,50\r")
  expect clerk.app.lines?.draft.header == header("FV/1", 1200.50)
}

test "a company or a supplier can be picked from the list" {
  var clerk = Clerk.new()
  expect clerk.press("").contains("Elbe Handel")
  expect not clerk.press("{down}\rśRU").contains("Papirus")
  _ = clerk.press("\r")
  expect clerk.app.header.company == "TAT" and clerk.app.header.supplier == "SRU"
}

test "a wrong field keeps the cursor, and says why until the next key" {
  (keys, field, message) = each(
    ("xyz\r", "company", "no such company"),
    ("vis\rxyz\r", "supplier", "no such supplier"),
    ("vis\rpap\r--\r", "number", "needs a letter or a digit"),
    ("vis\rpap\r1\r30.02.2027\r", "date", "Key the date"),
    ("vis\rpap\r1\r1.1.2027\r7110\r", "order", "no such order"),
    ("vis\rpap\r1\r1.1.2027\r\r-5\r", "total", "Key an amount"),
    ("vis\r\t\t\t\t5\r", "supplier", "no such supplier"),
  )
  var clerk = Clerk.new()
  expect clerk.press(keys).contains(message) and clerk.focus() == field
  expect not clerk.press(erase).contains(message)
}

test "a supplier that was exported after the start is accepted" {
  var clerk = Clerk.new()
  _ = clerk.press("vis\r")
  io.append_lines("demo/suppliers.csv", "NOW,Nowy Dostawca\n")
  expect clerk.press("now\r").contains("Nowy Dostawca") and clerk.focus() == "number"
}

test "a new supplier's code isn't taken for another that begins the same way" {
  var clerk = Clerk.new()
  _ = clerk.press("vis\r")
  io.append_lines("demo/suppliers.csv", "PA,Pan Adam\n")
  _ = clerk.press("pa\r")
  expect clerk.app.header.supplier == "PA"
}

test "a code means its own company or supplier, whenever it's exported, unless another is chosen" {
  var clerk = Clerk.new()
  (before, file, other_cells) =
    each(("", "companies", "New,PLN,0,0,0"), ("vis\r", "suppliers", "New"))
  (keyed, choice) = (each("S", "A", "O", "P", "."), each("", down))
  _ = clerk.press("{before}{keyed}{choice}")
  field: Field = if before.is_empty() { :company } else { :supplier }
  offered = clerk.app.header.suggestions(clerk.app.books.catalog, field)
  expected = if choice == down and offered.size > 1 { offered[1].code } else { Text(keyed) }

  io.append_lines("demo/{file}.csv", "{keyed},{other_cells}\n")
  _ = clerk.press("\r")
  expect clerk.app.header.text(field) == expected
}
