// Why a recipe's checks and moves do what the plain code would.
part of recipe

spec fn CodedCondition.agrees_on(self, words: [u64]) -> Bool {
  ranges = @ranges else return true
  not @can_judge(words) or has_code(ranges, @field.lanes[0].in_entry(words)) == @is_met_by(words)
}

proof fn ranges_agree(coded: CodedCondition, words: [u64]) {
  claim coded.agrees_on(words)

  if coded.ranges is none { return }
  lane = coded.field.lanes[0]
  word = words.get(lane.plane) else 0
  layout.lane_wraps(lane, word, coded.field.lowest_code())
  layout.lane_wraps(lane, ~word, coded.field.lowest_code())
}

proof fn flips_in_lane(lane: Lane, word: u64) {
  claim lane.of(word) ^ low_bits(lane.width) == lane.of(~word) by bits
}

proof fn high_bits_are_lost(lane: Lane, word: u64, step: u64) {
  claim lane.sum(word & low_bits(lane.width), step) == lane.sum(word, step) by bits
}

// `number` is the source's, as it is before any flip.
proof fn step_changes_origin(lane: Lane, number: u64, from: u64, to: u64) {
  spec mask = low_bits(lane.width)
  claim lane.sum(lane.sum(number, from -% to), to) == lane.sum(number, from)
  claim lane.sum(lane.sum(number ^ mask, 0 -% (from -% to)) ^ mask, to) == lane.sum(number, from)
}

proof fn lane_takes(lane: Lane, word: u64, code: u64) {
  require code <= low_bits(lane.width)
  claim lane.of(word | (code <<% lane.shift)) == lane.of(word) | code by bits
}

proof fn lane_ignores(lane: Lane, other: Lane, word: u64, code: u64) {
  require code <= low_bits(other.width)
  require lane.shift >= other.shift + other.width or other.shift >= lane.shift + lane.width
  claim lane.of(word | (code <<% other.shift)) == lane.of(word)

  moved = code <<% other.shift
  prove lane.of(word | moved) == lane.of(word) | lane.of(moved) by bits
  prove every bit in 0..64 { has_bit(lane.of(moved), bit) == has_bit(0, bit) } by {
    if has_bit(0 | moved, lane.shift + bit) { bit_is_moved(other, 0, code, lane.shift + bit) }
  }

  layout.same_bits_are_equal(lane.of(moved), 0)
}

proof fn lane_is_filled(moves: [Move], words: [u64], at: Size, done: Size) {
  require at < moves.size, done <= moves.size, layout.are_in_order(moves.map(move => move.to))
  decreases done

  spec own = moves[at]
  spec word = words.get(own.from.plane) else 0
  claim own.to.of(word_from(moves[..done], words, own.to.plane))
    == if at < done { own.number(word) } else { 0 }

  if done == 0 { return }
  lane_is_filled(moves, words, at, done - 1)
  (last, earlier) = (moves[done - 1], word_from(moves[..done - 1], words, own.to.plane))
  given = words.get(last.from.plane) else 0
  code = last.number(given)
  if at == done - 1 {
    lane_takes(own.to, earlier, code)
  } else if last.to.plane == own.to.plane {
    lane_ignores(own.to, last.to, earlier, code)
  }
}

proof fn bit_is_moved(lane: Lane, word: u64, code: u64, bit: Shift) {
  require code <= low_bits(lane.width), has_bit(word | (code <<% lane.shift), bit)
  claim has_bit(word, bit) or lane.shift <= bit < lane.shift + lane.width by bits
}

proof fn bit_has_a_lane(moves: [Move], words: [u64], plane: Int, bit: Shift) {
  decreases moves.size
  claim not has_bit(word_from(moves, words, plane), bit)
    or any move in moves { move.to.has(plane, bit) }

  last = moves.last() else return
  bit_has_a_lane(moves[..moves.size - 1], words, plane, bit)
  given = words.get(last.from.plane) else 0
  if last.to.plane == plane and has_bit(word_from(moves, words, plane), bit) {
    bit_is_moved(last.to, word_from(moves[..moves.size - 1], words, plane), last.number(given), bit)
  }
}
