// Why fields sort as their values do.
part of fields

spec fn byte_count(number: Int) -> Int {
  claim result >= 0

  if number <= 0 { 0 } else { 1 + byte_count(number / 256) }
}

spec fn int_size(number: Int) -> Int {
  byte_count(if number < 0 { -1 - number } else { number })
}

spec fn int_tag(number: Int) -> Int {
  if number < 0 { zero_tag - 1 - int_size(number) } else { zero_tag + int_size(number) }
}

// The lowest `size` bytes of a number, highest first.
spec fn digits_of(number: Int, size: Int) -> [u8] {
  range_list(0, size).map(i => u8((number >> (8 * (size - 1 - i))).floor_mod(256)))
}

spec fn int_field(number: Int) -> [u8] {
  [u8(int_tag(number).floor_mod(256))] + digits_of(number, int_size(number))
}

spec fn text_field(text: [u8]) -> [u8] { text.map(byte => byte +% 1) + [0] }

// The first byte at which they differ is lower in `low`, and neither ends before it.
spec fn parts_below(low: [u8], high: [u8]) -> Bool { low < high and not low.is_prefix_of(high) }

proof fn parting_decides(low: [u8], high: [u8], after_low: [u8], after_high: [u8]) {
  require parts_below(low, high)
  decreases low.size
  claim low + after_low < high + after_high
  claim flipped(high) + after_high < flipped(low) + after_low

  if low[0] == high[0] { parting_decides(low[1..], high[1..], after_low, after_high) }
}

proof fn fields_part(a: Value, b: Value) {
  require is_less(a, b)
  claim parts_below(field_of(a), field_of(b))

  if a is :int(x) {
    size_bounds(x)
    if b is :int(y) { ints_part(x, y) }
  }

  if a is :text(x) {
    is_low(x.bytes)
    if b is :text(y) { texts_part(x.bytes, y.bytes) }
  }
}

// Only null's first byte wraps around.
proof fn raised_fields_part(a: Value, b: Value) {
  require is_less(a, b)

  spec low = raised(field_of(a))
  spec high = raised(field_of(b))
  claim if b is :null { parts_below(high, low) } else { parts_below(low, high) }

  fields_part(a, b)
  shape_of(a, ascending)
  shape_of(b, ascending)
}

proof fn is_low(text: [u8]) {
  require is_utf8(text)
  decreases text.size
  claim every byte in text { byte <= 0xf4 }

  if text.size > 0 { is_low(text[utf8_width(text[0])..]) }
}

proof fn texts_part(low: [u8], high: [u8]) {
  require low < high, every byte in low { byte <= 0xf4 }, every byte in high { byte <= 0xf4 }
  decreases low.size
  claim parts_below(text_field(low), text_field(high))

  if low.size > 0 and low[0] == high[0] { texts_part(low[1..], high[1..]) }
}

proof fn size_bounds(number: Int) {
  require Int.min_value() <= number <= Int.max_value()
  claim int_size(number) <= 8
  claim number >> (8 * int_size(number)) == if number < 0 { -1 } else { 0 }
}

proof fn counts_rise(low: Int, high: Int) {
  require low <= high
  claim byte_count(low) <= byte_count(high)
}

proof fn digits_rise(low: Int, high: Int, size: Int) {
  require low < high, 0 <= size <= 8, low >> (8 * size) == high >> (8 * size)
  decreases size
  claim digits_of(low, size) < digits_of(high, size)

  (x, y) = (low >> (8 * (size - 1)), high >> (8 * (size - 1)))
  prove x <= y and x >> 8 == y >> 8
  if x == y {
    digits_rise(low, high, size - 1)
    prove digits_of(low, size)[1..] == digits_of(low, size - 1)
    prove digits_of(high, size)[1..] == digits_of(high, size - 1)
    less_past(digits_of(low, size), digits_of(high, size), 1)
  }
}

proof fn ints_part(low: Int, high: Int) {
  require Int.min_value() <= low < high <= Int.max_value()
  claim parts_below(int_field(low), int_field(high))

  size_bounds(low)
  size_bounds(high)
  counts_rise(low, high)
  counts_rise(-1 - high, -1 - low)
  if int_tag(low) == int_tag(high) { digits_rise(low, high, int_size(low)) }
}

// What a reader sees of a field: its first byte, and for a text, where its only end is.
proof fn shape_of(value: Value, order: Order) {
  spec field = stored_as(value, order)
  spec mask = u8(if order.descending { 0xff } else { 0 })
  claim field.size > 0 and (order.tag_of(field[0]) == null_tag) == (value is :null)
  claim if value is :int(number) { order.tag_of(field[0]) == int_tag(number) }
  claim if value is :text(_) { (order.tag_of(field[0]) == 0) == (field.size == 1) }
  claim if value is :text(_) and field.size > 1 {
    every i, byte in field { (byte == mask) == (i == field.size - 1) }
  }

  if value is :int(number) { size_bounds(number) }
  if value is :text(text) { is_low(text.bytes) }
}
