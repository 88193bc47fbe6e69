// Makes the coded entries of an index from those of a source, many at a time.
import masks
import cpu/simd512
import ./columns { Decoder }
import ./entries { Entries, Shift }
import ./fields
import ./feed { Feed }
import ./filter { Test }
import ./layout { Field, Lane, Layout }
import ./packing { low_bits }
import ./texts { Dictionary }

data Move { from: Lane, to: Lane, flip: Bool }

// The codes from `low` to `high`, inclusive.
pub data Range { low: u64, high: u64 }

// A condition on a field of the source. If that has one lane, the test is turned into the ranges of
// stored numbers that pass it.
data Check { field: Field, test: Test, ranges: List<Range>? }

pub type Recipe { moves: List<Move>, checks: List<Check> }

const max_compared_range_count = 8

// `decoders` are the table's.
pub fn Recipe.new(way: Feed, source: Layout, target: Layout, decoders: [Decoder?]) -> Recipe {
  var moves = List<Move>(), checks = List<Check>()
  for i, pick in way.picks {
    for k, from in source.fields[pick.position].lanes {
      moves.push(Move { from, to: target.fields[i].lanes[k], flip: pick.flip })
    }
  }

  for check in way.checks {
    field = source.fields[check.pick.position]
    test = check.condition.test
    decoder = decoders[field.part.column] else panic("a tested column is being read")
    ranges = if field.lanes.size == 1 {
      some(passing(test, field, decoder.dictionary))
    } else {
      none
    }

    checks.push(Check { field, test, ranges })
  }

  Recipe { moves, checks }
}

// A test's answer can only change at one of its own values, or at null. So one code is tried
// between each two of those.
fn passing(test: Test, field: Field, dictionary: Dictionary) -> List<Range> {
  if field.coding is :ranked(ranking) and ranking.count == 0 { return [] }
  highest = field.coding.highest()
  var starts: List<u64> = [0], ranges = List<Range>()
  for value in test.values() + [fields.encode(:null)] {
    for is_inclusive in [true, false] {
      found = first_code(highest, code => {
        other = field_of(code, field, dictionary)
        other > value or (is_inclusive and other == value)
      })

      if found is some(code) { starts.push(code) }
    }
  }

  starts.sort()
  starts.dedup()
  for i, low in starts {
    if not test.accepts(field_of(low, field, dictionary)) { continue }
    high = if starts.get(i + 1) is some(next) { next - 1 } else { highest }
    if edit ranges.last() is some(last) and last.high + 1 == low {
      last.high = high
    } else {
      ranges.push(Range { low, high })
    }
  }

  if not field.part.descending { return ranges }
  all = low_bits(field.lanes[0].width)
  ranges.reversed().map(range => Range { low: all - range.high, high: all - range.low })
}

fn field_of(code: u64, field: Field, dictionary: Dictionary) -> List<u8> {
  var out = List<u8>()
  field.coding.put_field([code], dictionary, edit out)
  out
}

// Finds the first code that's high enough, by halving.
fn first_code(highest: u64, is_high_enough: fn(u64) -> Bool) -> u64? {
  if not is_high_enough(highest) { return none }
  var low: u64 = 0, high = highest
  while low < high {
    middle = low + (high - low) / 2
    if is_high_enough(middle) { high = middle } else { low = middle + 1 }
  }

  low
}

// Says whether any entry from one to another can be chosen, in a source that's sorted by `leading`.
pub fn Recipe.may_choose(self, leading: Lane, first: [u64], last: [u64]?) -> Bool {
  low = leading.of(first[leading.plane])
  high = if last is some(words) { leading.of(words[leading.plane]) } else { u64.max_value() }
  @checks.all(check => {
    ranges = check.ranges else return true
    check.field.lanes[0] != leading or ranges.any(range => range.low <= high and low <= range.high)
  })
}

pub fn Recipe.chooses_all(self) -> Bool { @checks.is_empty() }

// Adds the entries for the source's from `start` to `end`.
pub fn Recipe.apply(self, source: Entries, start: Size, end: Size, edit out: Entries) {
  at = out.count()
  if @chooses_all() {
    for move in @moves {
      from = source.planes[move.from.plane][start..end]
      edit to = out.planes[move.to.plane]
      if to.size == at {
        push_all(move, from, edit to)
      } else {
        move_all(move, from, edit to[at..])
      }
    }

    return
  }

  chosen = @choose(source, start, end)
  for edit plane in out.planes { plane.grow_by(chosen.size, 0) }
  for move in @moves {
    move_chosen(
      move,
      source.planes[move.from.plane][start..end],
      chosen,
      edit out.planes[move.to.plane][at..],
    )
  }
}

// The parts of a move that a loop needs.
data Mover { down: Shift, mask: u64, flipped: u64, up: Shift }

inline fn Move.mover(self) -> Mover {
  mask = low_bits(@from.width)
  Mover { down: @from.shift, mask, flipped: if @flip { mask } else { 0 }, up: @to.shift }
}

inline fn Mover.moved(self, word: u64) -> u64 { (((word >> @down) & @mask) ^ @flipped) <<% @up }

simd fn push_all(move: Move, from: [u64], edit to: List<u64>) {
  simd512.enable()
  mover = move.mover()
  for word in from { to.push(mover.moved(word)) }
}

simd fn move_all(move: Move, from: [u64], edit to: [u64]) {
  require to.size == from.size

  simd512.enable()
  mover = move.mover()
  for i in 0..from.size { to[i] |= mover.moved(from[i]) }
}

simd fn move_chosen(move: Move, from: [u64], chosen: [u32], edit to: [u64]) {
  require to.size == chosen.size

  mover = move.mover()
  for i, row in chosen { to[i] |= mover.moved(from[row]) }
}

// Returns the entries that pass every check, counted from `start`.
fn Recipe.choose(self, source: Entries, start: Size, end: Size) -> List<u32> {
  var marks = List.filled((end - start).ceil_div(64), u64.max_value())
  if (end - start) % 64 > 0 { marks[marks.size - 1] = low_bits((end - start) % 64) }
  for check in @checks {
    passed = check.marks(source, start, end)
    for i, edit mark in marks { mark &= passed[i] }
  }

  positions_of(marks)
}

// Returns a bit for each entry, which is set if it passes.
fn Check.marks(self, source: Entries, start: Size, end: Size) -> List<u64> {
  var marks = List.filled((end - start).ceil_div(64), u64(0))
  lane = @field.lanes[0]
  words = source.planes[lane.plane][start..end]
  if @ranges is some(ranges) and ranges.size <= max_compared_range_count {
    for range in ranges { mark_range(words, lane, range, edit marks) }
  } else if @ranges is some(ranges) {
    for i, word in words {
      code = lane.of(word)
      next = ranges.get(ranges.partition_point(range => range.high < code)) else continue
      marks[i / 64] |= u64(next.low <= code) << (i % 64)
    }
  } else {
    // A field of several lanes is spelled, so it has no dictionary.
    var entry = List<u64>(), plain = List<u8>()
    dictionary = Dictionary()
    for i in 0..words.size {
      source.copy_entry(start + i, edit entry)
      plain.clear()
      @field.put(entry, dictionary, edit plain)
      marks[i / 64] |= u64(@test.accepts(plain)) << (i % 64)
    }
  }

  marks
}

simd fn mark_range(words: [u64], lane: Lane, range: Range, edit marks: [u64]) {
  (shift, mask, span) = (lane.shift, low_bits(lane.width), range.high - range.low)
  whole_count = words.size / 64
  for i in 0..whole_count {
    block = words[64 * i..64 * i + 64]
    marks[i] |= masks.bitmask_x64(k => ((block[k] >> shift) & mask) -% range.low <= span)
  }

  for k, word in words[64 * whole_count..] {
    marks[whole_count] |= u64(((word >> shift) & mask) -% range.low <= span) << k
  }
}

simd fn positions_of(marks: [u64]) -> List<u32> {
  var positions = List.filled(marks.sum(mark => mark.count_ones()) + 8, u32(0)), count = 0
  for i, mark in marks {
    var left = mark, at = count
    first = u32(64 * i)
    count += mark.count_ones()

    // Writing a few too many costs less than a branch for each.
    while at < count {
      edit next = positions[at..at + 8]
      for k in 0..8 {
        next[k] = first +% u32(left.trailing_zeros())
        left = masks.clear_first_set_bit(left)
      }

      at += 8
    }
  }

  positions.truncate(count)
  positions
}
