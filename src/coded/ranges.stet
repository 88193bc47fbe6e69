// Turns a condition on a field of one lane into the ranges of stored numbers that pass it.
import ../encoding/coding { Coding }
import ../encoding/fields
import ../encoding/layout { Field }
import ../encoding/packing { low_bits }
import ../encoding/texts { Dictionary }
import ../filter { Test }

part proofs/ranges

// The codes from `low` to `high`, inclusive.
pub data Range { low: u64, high: u64 }

pub spec fn has_code(ranges: [Range], code: Int) -> Bool {
  any range in ranges { range.low <= code <= range.high }
}

pub spec fn are_in_order(ranges: [Range]) -> Bool {
  every i, range in ranges {
    range.low <= range.high and every k in 0..i { ranges[k].high < range.low }
  }
}

// The ranges have the numbers that a field stores for the values that pass a test, and no others.
pub spec fn are_exact(ranges: [Range], test: Test, field: Field, dictionary: Dictionary) -> Bool {
  coding = field.coding
  not coding.keeps_order(dictionary) or every code: u64 {
    if coding.has(code) {
      has_code(ranges, field.stored(code)) == test.passes(coding.field_for([code], dictionary))
    }
  }
}

pub fn is_in(ranges: [Range], code: u64) -> Bool {
  proved require are_in_order(ranges)
  claim result == has_code(ranges, code)

  ranges.get(ranges.partition_point(range => range.high < code)) is some(next) and next.low <= code
}

pub fn passing(test: Test, field: Field, dictionary: Dictionary) -> List<Range> {
  require field.origin() <= low_bits(field.lanes[0].width)
  claim are_in_order(result) and are_exact(result, test, field, dictionary)

  if field.coding is :ranked(ranking) and ranking.count == 0 { return [] }
  var ranges = passing_codes(test, field.coding, dictionary)
  all = low_bits(field.lanes[0].width)
  if field.origin() > 0 { ranges = with_null_first(ranges, field.origin(), all) }
  if field.part.descending { flipped(ranges, all) } else { ranges }
}

// Null's code, which is the highest, becomes 0, and the others move up to end at `all`.
fn with_null_first(ranges: [Range], null: u64, all: u64) -> List<Range> {
  require 0 < null <= all
  proved require are_in_order(ranges)
  claim are_in_order(result) and has_code(result, 0) == has_code(ranges, null)
  claim every code in 0..Int(null) {
    has_code(result, code + all + 1 - null) == has_code(ranges, code)
  }

  step = all - null + 1
  var moved = List<Range>()
  if is_in(ranges, null) { moved.push(Range { low: 0, high: 0 }) }
  for range in ranges {
    if range.low >= null { break }
    moved.push(Range { low: range.low + step, high: min(range.high, null - 1) + step })
  }

  moved
}

fn flipped(ranges: [Range], all: u64) -> List<Range> {
  claim if are_in_order(ranges) { are_in_order(result) }
  claim every code: u64 { has_code(result, all - code) == has_code(ranges, code) }

  ranges.reversed().map(range => Range { low: all - range.high, high: all - range.low })
}

// One code is tried from each stretch in which the answer can't change.
fn passing_codes(test: Test, coding: Coding, dictionary: Dictionary) -> List<Range> {
  claim are_in_order(result)
  claim if coding.keeps_order(dictionary) {
    every code in 0..coding.top() + 1 {
      has_code(result, code) == accepts_code(test, coding, dictionary, code)
    }
  }

  highest = coding.highest()
  starts = turning_codes(test, coding, dictionary)
  var ranges = List<Range>()
  for i, low in starts {
    spec done = if i < starts.size { Int(starts[i]) } else { coding.top() + 1 }

    invariant are_in_order(ranges) and every range in ranges { range.high < done }
    invariant if coding.keeps_order(dictionary) {
      every code in 0..done {
        has_code(ranges, code) == accepts_code(test, coding, dictionary, code)
      }
    }

    high = if starts.get(i + 1) is some(next) { next - 1 } else { highest }
    prove if coding.keeps_order(dictionary) {
      every code in Int(low)..high + 1 {
        accepts_code(test, coding, dictionary, code) == accepts_code(test, coding, dictionary, low)
      }
    } by {
      stays_the_same(test, coding, dictionary, low, high)
    }

    if test.accepts(field_of(low, coding, dictionary)) {
      add_range(edit ranges, Range { low, high })
    }
  }

  ranges
}

fn add_range(edit ranges: List<Range>, added: Range) {
  proved require are_in_order(ranges) and added.low <= added.high
  proved require every range in ranges { range.high < added.low }
  claim are_in_order(ranges) and every range in ranges { range.high <= added.high }
  claim every code: u64 {
    has_code(ranges, code) == (has_code(old ranges, code) or added.low <= code <= added.high)
  }

  if edit ranges.last() is some(last) and last.high + 1 == added.low {
    last.high = added.high
  } else {
    ranges.push(added)
  }
}

// A test's answer can only change at one of its own values, or at null.
fn turning_codes(test: Test, coding: Coding, dictionary: Dictionary) -> List<u64> {
  claim result.first() == 0 and every code in result { code <= coding.top() }
  claim every i in 0..result.size {
    every k in 0..i { result[k] < result[i] }
  }

  claim if coding.keeps_order(dictionary) {
    every code in 1..coding.top() + 1 {
      result.has(u64(code)) or not turns_at(test, coding, dictionary, code)
    }
  }

  values = test.values() + [fields.encode(:null)]
  var starts: List<u64> = [0]
  for i, value in values {
    invariant starts.has(0) and every code in starts { code <= coding.top() }
    invariant if coding.keeps_order(dictionary) {
      every code in 1..coding.top() + 1 {
        every k in 0..i {
          starts.has(u64(code)) or not crosses(coding, dictionary, values[k], code)
        }
      }
    }

    if first_code(coding, dictionary, value, is_inclusive: true) is some(code) { starts.push(code) }
    if first_code(coding, dictionary, value, is_inclusive: false) is some(code) {
      starts.push(code)
    }
  }

  prove if coding.keeps_order(dictionary) {
    every code in 1..coding.top() + 1 {
      starts.has(u64(code)) or not turns_at(test, coding, dictionary, code)
    }
  } by {
    prove every code in 1..coding.top() + 1 {
      if turns_at(test, coding, dictionary, code) {
        any value in values { crosses(coding, dictionary, value, code) }
      }
    } by {
      turns_at_a_value(test, coding, dictionary, values, code)
    }
  }

  starts.sort()
  starts.dedup()
  starts
}

fn field_of(code: u64, coding: Coding, dictionary: Dictionary) -> List<u8> {
  claim result == field_at(coding, dictionary, code)

  var out = List<u8>()
  coding.put_field([code], dictionary, edit out)
  out
}

// Finds the first code whose field is above a value, or else is that value, by halving.
fn first_code(coding: Coding, dictionary: Dictionary, value: [u8], is_inclusive: Bool) -> u64? {
  claim if result is some(code) {
    code <= coding.top()
      and reaches(field_at(coding, dictionary, code), value, is_inclusive)
      and (code == 0 or not reaches(field_at(coding, dictionary, code - 1), value, is_inclusive))
  } else {
    not reaches(field_at(coding, dictionary, coding.top()), value, is_inclusive)
  }

  var low: u64 = 0, high = coding.highest()
  if not is_high_enough(field_of(high, coding, dictionary), value, is_inclusive) { return none }
  while low < high {
    invariant low <= high <= coding.top()
      and reaches(field_at(coding, dictionary, high), value, is_inclusive)

    middle = low + (high - low) / 2
    if is_high_enough(field_of(middle, coding, dictionary), value, is_inclusive) {
      high = middle
    } else {
      low = middle + 1
    }
  }

  low
}

fn is_high_enough(field: [u8], value: [u8], is_inclusive: Bool) -> Bool {
  field > value or (is_inclusive and field == value)
}
