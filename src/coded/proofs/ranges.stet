// Why trying a few codes tells which of them all pass a test.
part of ranges

spec fn field_at(coding: Coding, dictionary: Dictionary, code: Int) -> [u8] {
  coding.field_for([u64(code.clamp(0, u64.max_value()))], dictionary)
}

spec fn accepts_code(test: Test, coding: Coding, dictionary: Dictionary, code: Int) -> Bool {
  test.passes(field_at(coding, dictionary, code))
}

spec fn turns_at(test: Test, coding: Coding, dictionary: Dictionary, code: Int) -> Bool {
  accepts_code(test, coding, dictionary, code) != accepts_code(test, coding, dictionary, code - 1)
}

spec fn reaches(field: [u8], value: [u8], is_inclusive: Bool) -> Bool {
  value < field or (is_inclusive and field == value)
}

// This is the first code of all to reach the value, or to pass it.
spec fn is_first(
  coding: Coding,
  dictionary: Dictionary,
  value: [u8],
  is_inclusive: Bool,
  code: Int,
) -> Bool {
  every other in 0..coding.top() + 1 {
    reaches(field_at(coding, dictionary, other), value, is_inclusive) == (other >= code)
  }
}

spec fn crosses(coding: Coding, dictionary: Dictionary, value: [u8], code: Int) -> Bool {
  is_first(coding, dictionary, value, true, code)
    or is_first(coding, dictionary, value, false, code)
}

proof fn stays_the_same(test: Test, coding: Coding, dictionary: Dictionary, low: Int, high: Int) {
  require every code in low + 1..high + 1 { not turns_at(test, coding, dictionary, code) }
  decreases high - low
  claim every code in low..high + 1 {
    accepts_code(test, coding, dictionary, code) == accepts_code(test, coding, dictionary, low)
  }

  if low < high { stays_the_same(test, coding, dictionary, low, high - 1) }
}

proof fn turns_at_a_value(
  test: Test,
  coding: Coding,
  dictionary: Dictionary,
  values: [List<u8>],
  code: Int,
) {
  require coding.keeps_order(dictionary),
    1 <= code <= coding.top(),
    turns_at(test, coding, dictionary, code)
  require values.has([0xff]), every value in test.compared() { values.has(value) }
  claim any value in values { crosses(coding, dictionary, value, code) }

  (low, high) = (field_at(coding, dictionary, code - 1), field_at(coding, dictionary, code))
  prove fields.is_no_later(low, high)

  // The answer changes either at the first null, or at one of the test's own values.
  if high.first() == 0xff {
    first_null(coding, dictionary, code)
  } else {
    prove low < high
    prove any value in test.compared() { low <= value[..] and value[..] <= high }
    if test.compared().first_where(value => low <= value[..] and value[..] <= high) is some(value) {
      first_beyond(coding, dictionary, value, low < value[..], code)
    }
  }
}

proof fn first_null(coding: Coding, dictionary: Dictionary, code: Int) {
  require coding.keeps_order(dictionary), 1 <= code <= coding.top()
  require field_at(coding, dictionary, code).first() == 0xff,
    field_at(coding, dictionary, code - 1).first() != 0xff
  claim is_first(coding, dictionary, [0xff], true, code)
}

proof fn nulls_are_last(field: [u8]) {
  claim reaches(field, [0xff], true) == (field.first() == 0xff)
}

proof fn first_beyond(
  coding: Coding,
  dictionary: Dictionary,
  value: [u8],
  is_inclusive: Bool,
  code: Int,
) {
  require coding.keeps_order(dictionary), 1 <= code <= coding.top()
  require field_at(coding, dictionary, code).first() != 0xff
  require reaches(field_at(coding, dictionary, code), value, is_inclusive)
  require not reaches(field_at(coding, dictionary, code - 1), value, is_inclusive)
  claim is_first(coding, dictionary, value, is_inclusive, code)

  prove every other in 0..coding.top() + 1 {
    reaches(field_at(coding, dictionary, other), value, is_inclusive) == (other >= code)
  } by {
    (this, that) = (field_at(coding, dictionary, code), field_at(coding, dictionary, other))
    nulls_are_last(this)
    nulls_are_last(that)
    prove fields.is_no_later(field_at(coding, dictionary, code - 1), this)
    prove if other >= code { this <= that } else { that <= field_at(coding, dictionary, code - 1) }
  }
}
