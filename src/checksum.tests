test "the checksum is the CRC-32 of the objects so far" {
  (first, after_first) = Checksum.new().seal(`{"a":1}`)
  expect first == `{"checksum":"561bacaf","a":1}`.bytes
  expect after_first.seal(`{"b":2}`).0 == `{"checksum":"1cfd0143","b":2}`.bytes
}

test "what's sealed reads back" (bodies: List<List<u8>>) {
  var checksum = Checksum.new()
  for body in bodies {
    object = concat(["\{", body])
    (file, next) = checksum.seal(object)
    expect checksum.unseal(file) == some((object, next))
    checksum = next
  }
}

test "a file can only lack a checksum if the earlier ones do" {
  expect Checksum.new().unseal(`{"a":1}`) is some((_, next)) and next.unseal(`{"b":2}`) is not none
  expect Checksum.new().seal(`{"a":1}`).1.unseal(each(`{"b":2}`, `{"b":2,"c":3}`)) is none
}
