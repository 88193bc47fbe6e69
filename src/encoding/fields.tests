fn stored(value: Value, order: Order) -> List<u8> {
  var field = encode(value)
  arrange(edit field, order)
  field
}

fn check_reads_back(value: Value, kind: Kind, order: Order, rest: [u8]) {
  field = stored(value, order)
  expect decode(field, kind, order) == value
  expect size_of_first(concat([field, rest]), kind, order) == field.size
  expect is_null(field, order) == (value is :null)
}

// `high` may be null.
fn check_order(low: Value, high: Value) {
  for descending in [false, true] {
    for nulls_moved in [false, true] {
      order = Order { descending, nulls_moved }
      (a, b) = (stored(low, order), stored(high, order))
      expect if descending == (nulls_moved and high is :null) { a < b } else { b < a }
      expect not a.starts_with(b) and not b.starts_with(a)
    }
  }
}

test "a field reads back, whatever follows it" (
  number: Int,
  text: Text,
  order: Order,
  rest: List<u8>,
) {
  check_reads_back(:int(number), :int, order, rest)
  check_reads_back(:text(text), :text, order, rest)
  check_reads_back(:null, each(Kind.all), order, rest)
}

test "ints keep their order, with null at the end that's asked for" (a: Int, b: Int) {
  if a != b { check_order(:int(min(a, b)), :int(max(a, b))) }
  check_order(:int(a), :null)
}

test "texts keep their order, with null at the end that's asked for" (
  shared: Text,
  a: Text,
  b: Text,
) {
  if a < b { check_order(:text(shared + a), :text(shared + b)) }
  check_order(:text(a), :null)
}

test "ints keep their order where their size changes" {
  var numbers: List<Int> = [Int.min_value(), Int.max_value()]
  for bits in 0..63 {
    numbers.extend([(1 << bits) - 1, 1 << bits, -(1 << bits), -(1 << bits) - 1])
  }

  numbers.sort()
  numbers.dedup()
  for number in numbers { check_reads_back(:int(number), :int, ascending, []) }
  for i in 1..numbers.size { check_order(:int(numbers[i - 1]), :int(numbers[i])) }
}

test "the empty text is neither a null nor the start of another text" (order: Order) {
  check_order(:text(""), each(Value.null, Value.text("\u{0}"), Value.text("\u{1}")))
  check_reads_back(:text(each("", "\u{0}", "\u{1}")), :text, order, [1, 254, 0, 255])
}

test "a text may hold any character" (order: Order) {
  check_order(:text("a"), :text("a\u{0}"))
  check_order(:text("a\u{0}"), :text("a\u{1}"))
  check_order(:text("\u{10ffff}"), :null)
  check_reads_back(:text("\u{0}\u{10ffff}"), :text, order, [0, 255])
}

test "lowering a field lowers its text" (text: Text?, order: Order) {
  var field = stored(if text is some(known) { :text("{known}@AZ[É") } else { :null }, order)
  restore(edit field, order)
  lower(edit field)
  arrange(edit field, order)
  expect decode(field, :text, order)
    == if text is some(known) { Value.text("{known.lower_ascii()}@az[É") } else { Value.null }
}
