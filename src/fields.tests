fn stored(value: Value, descending: Bool) -> List<u8> {
  var field = encode(value)
  if descending { flip(edit field) }
  field
}

fn check_reads_back(value: Value, kind: Kind, descending: Bool, rest: [u8]) {
  field = stored(value, descending)
  expect decode(field, kind, descending) == value
  expect size_of_first(concat([field, rest]), kind, descending) == field.size
  expect is_null(field, descending) == (value is :null)
}

fn check_order(low: Value, high: Value) {
  expect stored(low, false) < stored(high, false)
  expect stored(high, true) < stored(low, true)
  expect not encode(high).starts_with(encode(low))
}

test "a field reads back, whatever follows it" (
  number: Int,
  text: Text,
  descending: Bool,
  rest: List<u8>,
) {
  check_reads_back(:int(number), :int, descending, rest)
  check_reads_back(:text(text), :text, descending, rest)
  check_reads_back(:null, each(Kind.all), descending, rest)
}

test "ints keep their order, with null last" (a: Int, b: Int) {
  if a != b { check_order(:int(min(a, b)), :int(max(a, b))) }
  check_order(:int(a), :null)
}

test "texts keep their order, with null last" (shared: Text, a: Text, b: Text) {
  if a < b { check_order(:text(shared + a), :text(shared + b)) }
  check_order(:text(a), :null)
}

test "ints keep their order where their size changes" {
  var numbers: List<Int> = [Int.min_value(), Int.max_value()]
  for bits in 0..63 {
    numbers.extend([(1 << bits) - 1, 1 << bits, -(1 << bits), -(1 << bits) - 1])
  }

  numbers.sort()
  numbers.dedup()
  for number in numbers { check_reads_back(:int(number), :int, false, []) }
  for i in 1..numbers.size { check_order(:int(numbers[i - 1]), :int(numbers[i])) }
}

test "a text may hold any character" {
  check_order(:text("a"), :text("a\u{0}"))
  check_order(:text("a\u{0}"), :text("a\u{1}"))
  check_order(:text("\u{10ffff}"), :null)
  check_reads_back(:text("\u{0}\u{10ffff}"), :text, each(false, true), [0, 255])
}

test "lowering a field lowers its text" (text: Text?, descending: Bool) {
  var field = encode(if text is some(known) { :text("{known}@AZ[É") } else { :null })
  if descending { flip(edit field) }
  lower(edit field, descending)
  expect decode(field, :text, descending)
    == if text is some(known) { Value.text("{known.lower_ascii()}@az[É") } else { Value.null }
}
