// The checksum that's the first field of a file in invoices/.
//
// It covers the rest of that file and all of the earlier ones. So it also shows a file that came
// from another copy of the folder, and damage to the files that were saved before there were
// checksums. It's no defense against someone who works out a new one.
import crc

const field_start = `{"checksum":"`

// The checksum of the files so far.
pub type Checksum {
  crc: u32 = 0,
  // Once a file has a checksum, all of the later ones need one.
  is_required: Bool = false,
}

pub fn Checksum.new() -> Checksum { Checksum {} }

// Returns the next file, which holds this JSON object, and the checksum up to its end.
pub fn Checksum.seal(self, object: [u8]) -> (List<u8>, Checksum) {
  require object.first() == some('{')

  next = Checksum { crc: crc.crc32(@crc, object), is_required: true }
  (concat([next.field(), object[1..]]), next)
}

// Undoes `seal`, or returns none if the checksum is wrong.
pub fn Checksum.unseal(self, file: [u8]) -> (List<u8>, Checksum)? {
  if not @is_required and not file.starts_with(field_start) {
    return (copy file, Checksum { crc: crc.crc32(@crc, file) })
  }

  (_, some(other_fields)) = file.cut(',') else return none
  object = concat(["\{", other_fields])
  (expected, next) = @seal(object)
  if expected == file { (object, next) } else { none }
}

fn Checksum.field(self) -> Text { "{field_start}{Int(@crc).hex(8)}\"," }
