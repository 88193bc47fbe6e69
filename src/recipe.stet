// Makes the coded entries of an index from those of a source, many at a time.
import masks
import cpu/simd512
import ./coding { Coding }
import ./columns { Decoder }
import ./entries { Entries, Shift }
import ./fields
import ./feed { Feed }
import ./filter { Test }
import ./layout { Field, Lane, Layout }
import ./packing { low_bits }
import ./texts { Dictionary }

part proofs/recipe

data Move { from: Lane, to: Lane, flip: Bool }

// The codes from `low` to `high`, inclusive.
pub data Range { low: u64, high: u64 }

// A condition on a field of the source. If that has one lane, the test is turned into the ranges of
// stored numbers that pass it.
data Check { field: Field, test: Test, ranges: List<Range>? }

pub type Recipe { moves: List<Move>, checks: List<Check> }

const max_compared_range_count = 8

// `decoders` are the table's.
pub fn Recipe.new(way: Feed, source: Layout, target: Layout, decoders: [Decoder?]) -> Recipe {
  var moves = List<Move>(), checks = List<Check>()
  for i, pick in way.picks {
    for k, from in source.fields[pick.position].lanes {
      moves.push(Move { from, to: target.fields[i].lanes[k], flip: pick.flip })
    }
  }

  for check in way.checks {
    field = source.fields[check.pick.position]
    test = check.condition.test
    decoder = decoders[field.part.column] else panic("a tested column is being read")
    ranges = if field.lanes.size == 1 {
      some(passing(test, field, decoder.dictionary))
    } else {
      none
    }

    checks.push(Check { field, test, ranges })
  }

  Recipe { moves, checks }
}

spec fn has_code(ranges: [Range], code: Int) -> Bool {
  any range in ranges { range.low <= code <= range.high }
}

spec fn are_in_order(ranges: [Range]) -> Bool {
  every i, range in ranges {
    range.low <= range.high and every k in 0..i { ranges[k].high < range.low }
  }
}

// Returns the ranges of the numbers that a field stores for the values that pass a test.
fn passing(test: Test, field: Field, dictionary: Dictionary) -> List<Range> {
  spec coding = field.coding
  claim are_in_order(result)
  claim if coding.keeps_order(dictionary) {
    every code: u64 {
      if coding.has(code) {
        has_code(result, field.stored(code)) == test.passes(coding.field_for([code], dictionary))
      }
    }
  }

  if field.coding is :ranked(ranking) and ranking.count == 0 { return [] }
  ranges = passing_codes(test, field.coding, dictionary)
  if not field.part.descending { return ranges }
  flipped(ranges, low_bits(field.lanes[0].width))
}

fn flipped(ranges: [Range], all: u64) -> List<Range> {
  claim if are_in_order(ranges) { are_in_order(result) }
  claim every code: u64 { has_code(result, all - code) == has_code(ranges, code) }

  ranges.reversed().map(range => Range { low: all - range.high, high: all - range.low })
}

// One code is tried from each stretch in which the answer can't change.
fn passing_codes(test: Test, coding: Coding, dictionary: Dictionary) -> List<Range> {
  claim are_in_order(result)
  claim if coding.keeps_order(dictionary) {
    every code in 0..coding.top() + 1 {
      has_code(result, code) == accepts_code(test, coding, dictionary, code)
    }
  }

  highest = coding.highest()
  starts = turning_codes(test, coding, dictionary)
  var ranges = List<Range>()
  for i, low in starts {
    spec done = if i < starts.size { Int(starts[i]) } else { coding.top() + 1 }

    invariant are_in_order(ranges) and every range in ranges { range.high < done }
    invariant if coding.keeps_order(dictionary) {
      every code in 0..done {
        has_code(ranges, code) == accepts_code(test, coding, dictionary, code)
      }
    }

    high = if starts.get(i + 1) is some(next) { next - 1 } else { highest }
    prove every code in Int(low) + 1..high + 1 { not starts.has(u64(code)) }
    prove if coding.keeps_order(dictionary) {
      every code in Int(low)..high + 1 {
        accepts_code(test, coding, dictionary, code) == accepts_code(test, coding, dictionary, low)
      }
    } by {
      stays_the_same(test, coding, dictionary, low, high)
    }

    if test.accepts(field_of(low, coding, dictionary)) {
      add_range(edit ranges, Range { low, high })
    }
  }

  ranges
}

fn add_range(edit ranges: List<Range>, added: Range) {
  proved require are_in_order(ranges) and added.low <= added.high
  proved require every range in ranges { range.high < added.low }
  claim are_in_order(ranges) and every range in ranges { range.high <= added.high }
  claim every code: u64 {
    has_code(ranges, code) == (has_code(old ranges, code) or added.low <= code <= added.high)
  }

  if edit ranges.last() is some(last) and last.high + 1 == added.low {
    last.high = added.high
  } else {
    ranges.push(added)
  }
}

// A test's answer can only change at one of its own values, or at null.
fn turning_codes(test: Test, coding: Coding, dictionary: Dictionary) -> List<u64> {
  claim result.first() == 0 and every code in result { code <= coding.top() }
  claim every i in 0..result.size {
    every k in 0..i { result[k] < result[i] }
  }

  claim if coding.keeps_order(dictionary) {
    every code in 1..coding.top() + 1 {
      result.has(u64(code)) or not turns_at(test, coding, dictionary, code)
    }
  }

  values = test.values() + [fields.encode(:null)]
  var starts: List<u64> = [0]
  for i, value in values {
    invariant starts.has(0) and every code in starts { code <= coding.top() }
    invariant if coding.keeps_order(dictionary) {
      every code in 1..coding.top() + 1 {
        every k in 0..i {
          starts.has(u64(code)) or not crosses(coding, dictionary, values[k], code)
        }
      }
    }

    if first_code(coding, dictionary, value, is_inclusive: true) is some(code) { starts.push(code) }
    if first_code(coding, dictionary, value, is_inclusive: false) is some(code) {
      starts.push(code)
    }
  }

  prove if coding.keeps_order(dictionary) {
    every code in 1..coding.top() + 1 {
      starts.has(u64(code)) or not turns_at(test, coding, dictionary, code)
    }
  } by {
    prove every code in 1..coding.top() + 1 {
      if turns_at(test, coding, dictionary, code) {
        any value in values { crosses(coding, dictionary, value, code) }
      }
    } by {
      turns_at_a_value(test, coding, dictionary, values, code)
    }
  }

  starts.sort()
  starts.dedup()
  starts
}

fn field_of(code: u64, coding: Coding, dictionary: Dictionary) -> List<u8> {
  claim result == field_at(coding, dictionary, code)

  var out = List<u8>()
  coding.put_field([code], dictionary, edit out)
  out
}

// Finds the first code whose field is above a value, or else is that value, by halving.
fn first_code(coding: Coding, dictionary: Dictionary, value: [u8], is_inclusive: Bool) -> u64? {
  claim if result is some(code) {
    code <= coding.top()
      and reaches(field_at(coding, dictionary, code), value, is_inclusive)
      and (code == 0 or not reaches(field_at(coding, dictionary, code - 1), value, is_inclusive))
  } else {
    not reaches(field_at(coding, dictionary, coding.top()), value, is_inclusive)
  }

  var low: u64 = 0, high = coding.highest()
  if not is_high_enough(field_of(high, coding, dictionary), value, is_inclusive) { return none }
  while low < high {
    invariant low <= high <= coding.top()
      and reaches(field_at(coding, dictionary, high), value, is_inclusive)
    invariant low == 0 or not reaches(field_at(coding, dictionary, low - 1), value, is_inclusive)

    middle = low + (high - low) / 2
    if is_high_enough(field_of(middle, coding, dictionary), value, is_inclusive) {
      high = middle
    } else {
      low = middle + 1
    }
  }

  low
}

fn is_high_enough(field: [u8], value: [u8], is_inclusive: Bool) -> Bool {
  field > value or (is_inclusive and field == value)
}

// Says whether any entry from one to another can be chosen, in a source that's sorted by `leading`.
pub fn Recipe.may_choose(self, leading: Lane, first: [u64], last: [u64]?) -> Bool {
  low = leading.of(first[leading.plane])
  high = if last is some(words) { leading.of(words[leading.plane]) } else { u64.max_value() }
  @checks.all(check => {
    ranges = check.ranges else return true
    check.field.lanes[0] != leading or ranges.any(range => range.low <= high and low <= range.high)
  })
}

pub fn Recipe.chooses_all(self) -> Bool { @checks.is_empty() }

// Adds the entries for the source's from `start` to `end`.
pub fn Recipe.apply(self, source: Entries, start: Size, end: Size, edit out: Entries) {
  at = out.count()
  if @chooses_all() {
    for move in @moves {
      from = source.planes[move.from.plane][start..end]
      edit to = out.planes[move.to.plane]
      if to.size == at {
        push_all(move, from, edit to)
      } else {
        move_all(move, from, edit to[at..])
      }
    }

    return
  }

  chosen = @choose(source, start, end)
  for edit plane in out.planes { plane.grow_by(chosen.size, 0) }
  for move in @moves {
    move_chosen(
      move,
      source.planes[move.from.plane][start..end],
      chosen,
      edit out.planes[move.to.plane][at..],
    )
  }
}

// The parts of a move that a loop needs.
data Mover { down: Shift, mask: u64, flipped: u64, up: Shift }

inline fn Move.mover(self) -> Mover {
  mask = low_bits(@from.width)
  Mover { down: @from.shift, mask, flipped: if @flip { mask } else { 0 }, up: @to.shift }
}

inline fn Mover.moved(self, word: u64) -> u64 { (((word >> @down) & @mask) ^ @flipped) <<% @up }

simd fn push_all(move: Move, from: [u64], edit to: List<u64>) {
  simd512.enable()
  mover = move.mover()
  for word in from { to.push(mover.moved(word)) }
}

simd fn move_all(move: Move, from: [u64], edit to: [u64]) {
  require to.size == from.size

  simd512.enable()
  mover = move.mover()
  for i in 0..from.size { to[i] |= mover.moved(from[i]) }
}

simd fn move_chosen(move: Move, from: [u64], chosen: [u32], edit to: [u64]) {
  require to.size == chosen.size

  mover = move.mover()
  for i, row in chosen { to[i] |= mover.moved(from[row]) }
}

// Returns the entries that pass every check, counted from `start`.
fn Recipe.choose(self, source: Entries, start: Size, end: Size) -> List<u32> {
  var marks = List.filled((end - start).ceil_div(64), u64.max_value())
  if (end - start) % 64 > 0 { marks[marks.size - 1] = low_bits((end - start) % 64) }
  for check in @checks {
    passed = check.marks(source, start, end)
    for i, edit mark in marks { mark &= passed[i] }
  }

  positions_of(marks)
}

// Returns a bit for each entry, which is set if it passes.
fn Check.marks(self, source: Entries, start: Size, end: Size) -> List<u64> {
  var marks = List.filled((end - start).ceil_div(64), u64(0))
  lane = @field.lanes[0]
  words = source.planes[lane.plane][start..end]
  if @ranges is some(ranges) and ranges.size <= max_compared_range_count {
    for range in ranges { mark_range(words, lane, range, edit marks) }
  } else if @ranges is some(ranges) {
    for i, word in words {
      code = lane.of(word)
      next = ranges.get(ranges.partition_point(range => range.high < code)) else continue
      marks[i / 64] |= u64(next.low <= code) << (i % 64)
    }
  } else {
    // A field of several lanes is spelled, so it has no dictionary.
    var entry = List<u64>(), plain = List<u8>()
    dictionary = Dictionary()
    for i in 0..words.size {
      source.copy_entry(start + i, edit entry)
      plain.clear()
      @field.put(entry, dictionary, edit plain)
      marks[i / 64] |= u64(@test.accepts(plain)) << (i % 64)
    }
  }

  marks
}

simd fn mark_range(words: [u64], lane: Lane, range: Range, edit marks: [u64]) {
  (shift, mask, span) = (lane.shift, low_bits(lane.width), range.high - range.low)
  whole_count = words.size / 64
  for i in 0..whole_count {
    block = words[64 * i..64 * i + 64]
    marks[i] |= masks.bitmask_x64(k => ((block[k] >> shift) & mask) -% range.low <= span)
  }

  for k, word in words[64 * whole_count..] {
    marks[whole_count] |= u64(((word >> shift) & mask) -% range.low <= span) << k
  }
}

simd fn positions_of(marks: [u64]) -> List<u32> {
  var positions = List.filled(marks.sum(mark => mark.count_ones()) + 8, u32(0)), count = 0
  for i, mark in marks {
    var left = mark, at = count
    first = u32(64 * i)
    count += mark.count_ones()

    // Writing a few too many costs less than a branch for each.
    while at < count {
      edit next = positions[at..at + 8]
      for k in 0..8 {
        next[k] = first +% u32(left.trailing_zeros())
        left = masks.clear_first_set_bit(left)
      }

      at += 8
    }
  }

  positions.truncate(count)
  positions
}
