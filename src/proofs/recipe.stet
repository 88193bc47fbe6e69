// Why trying a few codes tells which of them all pass a test.
part of recipe

spec fn field_at(coding: Coding, dictionary: Dictionary, code: Int) -> [u8] {
  coding.field_for([u64(code.clamp(0, u64.max_value()))], dictionary)
}

spec fn accepts_code(test: Test, coding: Coding, dictionary: Dictionary, code: Int) -> Bool {
  test.passes(field_at(coding, dictionary, code))
}

spec fn turns_at(test: Test, coding: Coding, dictionary: Dictionary, code: Int) -> Bool {
  accepts_code(test, coding, dictionary, code) != accepts_code(test, coding, dictionary, code - 1)
}

spec fn reaches(field: [u8], value: [u8], is_inclusive: Bool) -> Bool {
  value < field or (is_inclusive and field == value)
}

// This is the first code of all to reach the value, or to pass it.
spec fn is_first(
  coding: Coding,
  dictionary: Dictionary,
  value: [u8],
  is_inclusive: Bool,
  code: Int,
) -> Bool {
  every other in 0..coding.top() + 1 {
    reaches(field_at(coding, dictionary, other), value, is_inclusive) == (other >= code)
  }
}

spec fn crosses(coding: Coding, dictionary: Dictionary, value: [u8], code: Int) -> Bool {
  is_first(coding, dictionary, value, true, code)
    or is_first(coding, dictionary, value, false, code)
}

proof fn stays_the_same(test: Test, coding: Coding, dictionary: Dictionary, low: Int, high: Int) {
  require every code in low + 1..high + 1 { not turns_at(test, coding, dictionary, code) }
  decreases high - low
  claim every code in low..high + 1 {
    accepts_code(test, coding, dictionary, code) == accepts_code(test, coding, dictionary, low)
  }

  if low < high { stays_the_same(test, coding, dictionary, low, high - 1) }
}

proof fn turns_at_a_value(
  test: Test,
  coding: Coding,
  dictionary: Dictionary,
  values: [List<u8>],
  code: Int,
) {
  require coding.keeps_order(dictionary),
    1 <= code <= coding.top(),
    turns_at(test, coding, dictionary, code)
  require values.has([0xff]), every value in test.compared() { values.has(value) }
  claim any value in values { crosses(coding, dictionary, value, code) }

  (low, high) = (field_at(coding, dictionary, code - 1), field_at(coding, dictionary, code))
  prove fields.is_no_later(low, high)
  if high.first() == 0xff {
    first_null(coding, dictionary, code)
  } else {
    prove low < high
    prove any value in test.compared() { low <= value[..] and value[..] <= high }
    if test.compared().first_where(value => low <= value[..] and value[..] <= high) is some(value) {
      first_beyond(coding, dictionary, value, low < value[..], code)
    }
  }
}

proof fn first_null(coding: Coding, dictionary: Dictionary, code: Int) {
  require coding.keeps_order(dictionary), 1 <= code <= coding.top()
  require field_at(coding, dictionary, code).first() == 0xff,
    field_at(coding, dictionary, code - 1).first() != 0xff
  claim is_first(coding, dictionary, [0xff], true, code)

  prove every other in 0..coding.top() + 1 {
    (field_at(coding, dictionary, other).first() == 0xff) == (other >= code)
  }

  prove every other in 0..coding.top() + 1 {
    reaches(field_at(coding, dictionary, other), [0xff], true) == (other >= code)
  } by {
    nulls_are_last(field_at(coding, dictionary, other))
  }
}

proof fn nulls_are_last(field: [u8]) {
  claim reaches(field, [0xff], true) == (field.first() == 0xff)
}

proof fn first_beyond(
  coding: Coding,
  dictionary: Dictionary,
  value: [u8],
  is_inclusive: Bool,
  code: Int,
) {
  require coding.keeps_order(dictionary), 1 <= code <= coding.top()
  require field_at(coding, dictionary, code).first() != 0xff
  require reaches(field_at(coding, dictionary, code), value, is_inclusive)
  require not reaches(field_at(coding, dictionary, code - 1), value, is_inclusive)
  claim is_first(coding, dictionary, value, is_inclusive, code)

  prove every other in 0..coding.top() + 1 {
    reaches(field_at(coding, dictionary, other), value, is_inclusive) == (other >= code)
  } by {
    (this, that) = (field_at(coding, dictionary, code), field_at(coding, dictionary, other))
    nulls_are_last(this)
    nulls_are_last(that)
    prove fields.is_no_later(field_at(coding, dictionary, code - 1), this)
    prove if other >= code { this <= that } else { that <= field_at(coding, dictionary, code - 1) }
  }
}

spec fn Check.agrees_on(self, words: [u64]) -> Bool {
  ranges = @ranges else return true
  not @can_judge(words) or has_code(ranges, @field.lanes[0].in_entry(words)) == @is_met_by(words)
}

proof fn ranges_agree(check: Check, words: [u64]) {
  claim check.agrees_on(words)

  if check.ranges is none { return }
  lane = check.field.lanes[0]
  code = check.field.code_in(words)[0]
  lane_flips(lane, words.get(lane.plane) else 0)
  prove check.field.code_in(words) == [code] and check.field.stored(code) == lane.in_entry(words)
}

proof fn lane_flips(lane: Lane, word: u64) {
  claim lane.of(~word) + lane.of(word) == (1 << lane.width) - 1 by bits
}

proof fn low_bits_are_set(count: Int) {
  require 0 <= count < 64
  claim every k in 0..64 {
    has_bit(low_bits(count), k) == (k < count) and has_bit(u64.max_value(), k)
  } by bits
}

// The bits that are set, from the lowest up.
spec fn bits_of(word: u64) -> [Int] {
  decreases word
  claim result.size == word.count_ones() by { lowest_bit(word) }
  claim every bit in result { word.trailing_zeros() <= bit and has_bit(word, bit) } by {
    lowest_bit(word)
  }

  claim every bit in 0..64 {
    if has_bit(word, bit) { result.has(bit) }
  } by {
    lowest_bit(word)
  }

  claim every i in 1..result.size { result[i - 1] < result[i] } by { lowest_bit(word) }

  if word == 0 {
    []
  } else {
    [word.trailing_zeros()] + bits_of(masks.clear_first_set_bit(word))
  }
}

proof fn lowest_bit(word: u64) {
  spec rest = masks.clear_first_set_bit(word)
  claim if word == 0 {
    word.count_ones() == 0
  } else {
    word.count_ones() == rest.count_ones() + 1
  } by bits

  claim if word != 0 {
    has_bit(word, word.trailing_zeros()) and word.trailing_zeros() < rest.trailing_zeros()
  } by bits

  claim every k in 0..64 {
    has_bit(rest, k) == (has_bit(word, k) and k != word.trailing_zeros())
  } by bits
}

spec fn marked_rows(marks: [u64]) -> [Int] {
  claim every row in result { 0 <= row < 64 * marks.size and is_marked(marks, row) }
  claim every row in 0..64 * marks.size {
    if is_marked(marks, row) { result.has(row) }
  }

  claim every i in 1..result.size { result[i - 1] < result[i] }

  last = marks.last() else return []
  marked_rows(marks[..marks.size - 1]) + bits_of(last).map(bit => 64 * (marks.size - 1) + bit)
}

proof fn flips_in_lane(lane: Lane, word: u64) {
  claim lane.of(word) ^ low_bits(lane.width) == lane.of(~word) by bits
}

proof fn lane_takes(lane: Lane, word: u64, code: u64) {
  require code <= low_bits(lane.width)
  claim lane.of(word | (code <<% lane.shift)) == lane.of(word) | code by bits
}

proof fn lane_ignores(lane: Lane, other: Lane, word: u64, code: u64) {
  require code <= low_bits(other.width)
  require lane.shift >= other.shift + other.width or other.shift >= lane.shift + lane.width
  claim lane.of(word | (code <<% other.shift)) == lane.of(word)

  moved = code <<% other.shift
  prove lane.of(word | moved) == lane.of(word) | lane.of(moved) by bits
  prove every bit in 0..64 { has_bit(lane.of(moved), bit) == has_bit(0, bit) } by {
    layout.bit_in_lane(lane, moved, bit)
    if has_bit(0 | moved, lane.shift + bit) { bit_is_moved(other, 0, code, lane.shift + bit) }
  }

  lemmas.same_bits_are_equal(lane.of(moved), 0)
}

proof fn lane_is_filled(moves: [Move], words: [u64], at: Size, done: Size) {
  require at < moves.size, done <= moves.size, layout.are_in_order(moves.map(move => move.to))
  decreases done

  spec own = moves[at]
  spec word = words.get(own.from.plane) else 0
  claim own.to.of(word_from(moves[..done], words, own.to.plane))
    == if at < done {
      own.from.of(if own.flip { ~word } else { word })
    } else {
      0
    }

  if done == 0 { return }
  lane_is_filled(moves, words, at, done - 1)
  prove moves[..done][..done - 1] == moves[..done - 1]
  (last, earlier) = (moves[done - 1], word_from(moves[..done - 1], words, own.to.plane))
  given = words.get(last.from.plane) else 0
  code = last.from.of(if last.flip { ~given } else { given })
  prove moves.map(move => move.to)[at] == own.to and moves.map(move => move.to)[done - 1] == last.to
  if at == done - 1 {
    lane_takes(own.to, earlier, code)
  } else if last.to.plane == own.to.plane {
    lane_ignores(own.to, last.to, earlier, code)
  }
}

proof fn bit_is_moved(lane: Lane, word: u64, code: u64, bit: Shift) {
  require code <= low_bits(lane.width), has_bit(word | (code <<% lane.shift), bit)
  claim has_bit(word, bit) or lane.shift <= bit < lane.shift + lane.width by bits
}

proof fn bit_has_a_lane(moves: [Move], words: [u64], plane: Int, bit: Shift) {
  decreases moves.size
  claim not has_bit(word_from(moves, words, plane), bit)
    or any move in moves { move.to.has(plane, bit) }

  last = moves.last() else return
  bit_has_a_lane(moves[..moves.size - 1], words, plane, bit)
  given = words.get(last.from.plane) else 0
  if last.to.plane == plane and has_bit(word_from(moves, words, plane), bit) {
    bit_is_moved(
      last.to,
      word_from(moves[..moves.size - 1], words, plane),
      last.from.of(if last.flip { ~given } else { given }),
      bit,
    )
  }
}
