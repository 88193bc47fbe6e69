// The stored form of a value, which is called a field.
//
// Fields of one kind compare as bytes just as their values do, with null last, and none is a prefix
// of another. So an entry, which is several fields in a row, is sorted by comparing its bytes. A
// field of a descending key has every bit flipped, which reverses that order.
//
//   null    0xff
//   int     a tag that gives the sign and the length, and then 0 to 8 bytes, highest first
//   text    each byte of its UTF-8 plus one, and then 0
//
// A key may move its nulls to the other end. Then one is added to each field's first byte before
// any flip, so that null's wraps around to 0, and the others keep their order.

part proofs/fields

pub type Kind = int | text
pub type Value = null | int(Int) | text(Text)

// How a part of a key sorts. Nulls count as the greatest values, unless they're moved.
pub data Order { descending: Bool = false, nulls_moved: Bool = false }

pub const ascending = Order {}

const null_tag: u8 = 0xff
const zero_tag = 0x80  // Tags count up from this for 0 and above, and down from below it otherwise.

pub spec fn is_of(value: Value, kind: Kind) -> Bool {
  value is :null or (value is :int(_)) == (kind is :int)
}

// The order of an ascending key.
pub spec fn is_less(a: Value, b: Value) -> Bool {
  match (a, b) {
    (:int(x), :int(y)) => x < y
    (:text(x), :text(y)) => x < y
    else => a is not :null and b is :null
  }
}

pub spec fn Order.has_nulls_first(self) -> Bool { @descending != @nulls_moved }

pub spec fn Order.puts_before(self, a: Value, b: Value) -> Bool {
  if (a is :null) != (b is :null) { return (a is :null) == @has_nulls_first() }
  if @descending { is_less(b, a) } else { is_less(a, b) }
}

// A value's field, in a key of any order.
pub spec fn stored_as(value: Value, order: Order) -> [u8] {
  field = if order.nulls_moved { raised(field_of(value)) } else { field_of(value) }
  if order.descending { flipped(field) } else { field }
}

pub spec fn raised(field: [u8]) -> [u8] {
  first = field.first() else return []
  [first +% 1] + field[1..]
}

pub spec fn flipped(bytes: [u8]) -> [u8] { bytes.map(byte => ~byte) }

pub spec fn field_of(value: Value) -> [u8] {
  match value {
    :null => [null_tag]
    :int(number) => int_field(number)
    :text(text) => text_field(text.bytes)
  }
}

// Whatever follows them, fields compare as their order has their values.
pub proof fn sort_as_values_do(a: Value, b: Value, order: Order, after_a: [u8], after_b: [u8]) {
  require order.puts_before(a, b)
  claim stored_as(a, order) + after_a < stored_as(b, order) + after_b

  if is_less(a, b) { fields_part(a, b) } else { fields_part(b, a) }
  if is_less(a, b) { raised_fields_part(a, b) } else { raised_fields_part(b, a) }
  unflipped = Order { ..order, descending: false }
  (x, y) = (stored_as(a, unflipped), stored_as(b, unflipped))
  if order.descending {
    parting_decides(y, x, after_b, after_a)
  } else {
    parting_decides(x, y, after_a, after_b)
  }
}

// Two values that a column can hold are the same, or else one is less.
pub proof fn are_comparable(a: Value, b: Value, kind: Kind) {
  require is_of(a, kind), is_of(b, kind)
  claim a == b or is_less(a, b) or is_less(b, a)
}

// Different values have different fields, and only null's begins as null's does.
pub proof fn are_distinct(a: Value, b: Value, kind: Kind) {
  require is_of(a, kind), is_of(b, kind)
  claim if field_of(a) == field_of(b) { a == b }
  claim (field_of(a).first() == null_tag) == (a is :null)

  shape_of(a, ascending)
  if is_less(a, b) { fields_part(a, b) }
  if is_less(b, a) { fields_part(b, a) }
}

// Whatever begins as a null does is taken for one.
pub spec fn is_no_later(a: [u8], b: [u8]) -> Bool {
  b.first() == null_tag or (a.first() != null_tag and a <= b)
}

pub fn put_null(edit out: List<u8>) { out.push(null_tag) }

pub fn put_int(edit out: List<u8>, number: Int) {
  claim out == old out + int_field(number)

  var size = 0, rest = if number < 0 { ~number } else { number }
  while rest != 0 {
    invariant rest >= 0 and size + byte_count(rest) == int_size(number)

    size += 1
    rest >>= 8
  }

  out.push(u8(if number < 0 { zero_tag - 1 - size } else { zero_tag + size }))
  for place in reverse 0..size {
    invariant out == old out + int_field(number)[..1 + size - place]

    out.push(u8.wrap(number >> (8 * place)))
  }
}

// UTF-8 has no byte above 0xf4, so adding one frees 0 for the end and never makes null's tag.
pub fn put_text(edit out: List<u8>, text: Str) {
  claim out == old out + text_field(text.bytes)

  start = out.size
  out.extend(text)
  for edit byte in out[start..] { byte += 1 }
  out.push(0)
}

pub fn encode(value: Value) -> List<u8> {
  claim result == field_of(value)

  var field = List<u8>()
  match value {
    :null => put_null(edit field)
    :int(number) => put_int(edit field, number)
    :text(text) => put_text(edit field, text)
  }

  field
}

// Turns an ascending field into one of another order.
pub inline fn arrange(edit field: [u8], order: Order) {
  claim every value: Value {
    if old field == field_of(value) { field == stored_as(value, order) }
  }

  if order.nulls_moved { field[0] +%= 1 }
  if order.descending { flip(edit field) }
}

// Turns it back.
pub inline fn restore(edit field: [u8], order: Order) {
  claim every value: Value {
    if old field == stored_as(value, order) { field == field_of(value) }
  }

  if order.descending { flip(edit field) }
  if order.nulls_moved { field[0] -%= 1 }
}

fn flip(edit field: [u8]) {
  claim field == flipped(old field)

  for edit byte in field { byte = ~byte }
}

pub spec fn lowered(value: Value) -> Value {
  if value is :text(text) { :text(text.lower_ascii()) } else { value }
}

// Turns A to Z into a to z, in an ascending field of a text column.
pub fn lower(edit field: [u8]) {
  claim every value: Value {
    if is_of(value, :text) and old field == field_of(value) { field == field_of(lowered(value)) }
  }

  for edit byte in field { byte = (byte -% 1).lower_ascii() +% 1 }
}

// Returns a field's first byte, as it would be if the field were ascending.
inline fn Order.tag_of(self, first: u8) -> u8 {
  (if @descending { ~first } else { first }) -% u8(@nulls_moved)
}

pub fn is_null(field: [u8], order: Order = ascending) -> Bool {
  claim every value: Value {
    if stored_as(value, order).is_prefix_of(field) { result == (value is :null) }
  } by {
    shape_of(value, order)
  }

  field.first() is some(first) and order.tag_of(first) == null_tag
}

// Returns the size of the field that `bytes` begins with.
pub fn size_of_first(bytes: [u8], kind: Kind, order: Order) -> Size {
  claim every value: Value {
    if is_of(value, kind) and stored_as(value, order).is_prefix_of(bytes) {
      result == stored_as(value, order).size
    }
  } by {
    shape_of(value, order)
  }

  mask: u8 = if order.descending { 0xff } else { 0 }
  tag = order.tag_of(bytes[0])
  if tag == null_tag { return 1 }
  match kind {
    :int => if tag >= zero_tag { 1 + Int(tag) - zero_tag } else { zero_tag - Int(tag) }
    :text if tag == 0 => 1  // The empty text's first byte is also its end.
    :text => 1 + (bytes.find(mask) else panic("a text field has an end"))
  }
}

pub fn decode(stored: [u8], kind: Kind, order: Order = ascending) -> Value {
  if is_null(stored, order) { return :null }
  var field = copy stored
  restore(edit field, order)
  match kind {
    :int => {
      var number = if field[0] < zero_tag { -1 } else { 0 }
      for byte in field[1..] { number = number * 256 + Int(byte) }
      :int(number)
    }
    :text => {
      field.pop()
      for edit byte in field { byte -= 1 }
      :text(field.into_text() else panic("a text field is UTF-8"))
    }
  }
}
