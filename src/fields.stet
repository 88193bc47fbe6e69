// The stored form of a value, which is called a field.
//
// Fields of one kind compare as bytes just as their values do, with null last, and none is a prefix
// of another. So an entry, which is several fields in a row, is sorted by comparing its bytes. A
// field of a descending key has every bit flipped, which reverses that order.
//
//   null    0xff
//   int     a tag that gives the sign and the length, and then 0 to 8 bytes, highest first
//   text    each byte of its UTF-8 plus one, and then 0

pub type Kind = int | text
pub type Value = null | int(Int) | text(Text)

const null_tag: u8 = 0xff
const zero_tag = 0x80  // Tags count up from this for 0 and above, and down from below it otherwise.

pub fn put_null(edit out: List<u8>) { out.push(null_tag) }

pub fn put_int(edit out: List<u8>, number: Int) {
  var size = 0, rest = if number < 0 { ~number } else { number }
  while rest != 0 {
    size += 1
    rest >>= 8
  }

  out.push(u8(if number < 0 { zero_tag - 1 - size } else { zero_tag + size }))
  for place in reverse 0..size { out.push(u8.wrap(number >> (8 * place))) }
}

// UTF-8 has no byte above 0xf4, so adding one frees 0 for the end and never makes null's tag.
pub fn put_text(edit out: List<u8>, text: Str) {
  start = out.size
  out.extend(text)
  for edit byte in out[start..] { byte += 1 }
  out.push(0)
}

pub fn encode(value: Value) -> List<u8> {
  var field = List<u8>()
  match value {
    :null => put_null(edit field)
    :int(number) => put_int(edit field, number)
    :text(text) => put_text(edit field, text)
  }

  field
}

// Turns an ascending field into a descending one, or back.
pub fn flip(edit field: [u8]) {
  for edit byte in field { byte = ~byte }
}

pub fn is_null(field: [u8], descending: Bool = false) -> Bool {
  field.first() == if descending { ~null_tag } else { null_tag }
}

// Returns the size of the field that `bytes` begins with.
pub fn size_of_first(bytes: [u8], kind: Kind, descending: Bool) -> Size {
  mask: u8 = if descending { 0xff } else { 0 }
  tag = bytes[0] ^ mask
  if tag == null_tag { return 1 }
  match kind {
    :int => if tag >= zero_tag { 1 + Int(tag) - zero_tag } else { zero_tag - Int(tag) }
    :text => 1 + (bytes.find(mask) else panic("a text field has an end"))
  }
}

pub fn decode(stored: [u8], kind: Kind, descending: Bool = false) -> Value {
  if is_null(stored, descending) { return :null }
  var field = copy stored
  if descending { flip(edit field) }
  match kind {
    :int => {
      var number = if field[0] < zero_tag { -1 } else { 0 }
      for byte in field[1..] { number = number * 256 + Int(byte) }
      :int(number)
    }
    :text => {
      field.pop()
      for edit byte in field { byte -= 1 }
      :text(field.into_text() else panic("a text field is UTF-8"))
    }
  }
}
