// Why entries sort as their lanes do.
part of layout

pub proof fn bit_in_lane(lane: Lane, word: u64, bit: Shift) {
  claim has_bit(lane.of(word), bit)
    == (bit < lane.width and has_bit(word, lane.shift + bit)) by bits
}

pub proof fn same_bits_are_equal(a: u64, b: u64) {
  claim if every bit in 0..64 { has_bit(a, bit) == has_bit(b, bit) } { a == b } by bits
}

proof fn same_bit(lanes: [Lane], a: [u64], b: [u64], at: Size, plane: Size, bit: Shift) {
  require at < lanes.size,
    are_in_order(lanes),
    a.size == b.size,
    is_made_of(lanes, a),
    is_made_of(lanes, b)
  require every i in 0..at { lanes[i].in_entry(a) == lanes[i].in_entry(b) }
  require plane < lanes[at].plane
    or (plane == lanes[at].plane and bit >= lanes[at].shift + lanes[at].width)
  claim has_bit(a[plane], bit) == has_bit(b[plane], bit)
}

proof fn same_above(lanes: [Lane], a: [u64], b: [u64], at: Size) {
  require at < lanes.size,
    are_in_order(lanes),
    a.size == b.size,
    is_made_of(lanes, a),
    is_made_of(lanes, b)
  require every i in 0..at { lanes[i].in_entry(a) == lanes[i].in_entry(b) }

  spec plane = lanes[at].plane
  spec top = lanes[at].shift + lanes[at].width
  claim every earlier in 0..plane { a[earlier] == b[earlier] } by {
    prove every bit in 0..64 { has_bit(a[earlier], bit) == has_bit(b[earlier], bit) } by {
      same_bit(lanes, a, b, at, earlier, bit)
    }

    same_bits_are_equal(a[earlier], b[earlier])
  }

  claim top == 64 or a[plane] >> top == b[plane] >> top

  if top < 64 {
    prove every bit in 0..64 {
      has_bit(a[plane] >> top, bit) == has_bit(b[plane] >> top, bit)
    } by {
      if top + bit < 64 { same_bit(lanes, a, b, at, plane, top + bit) }
    }
  }
}

proof fn lane_decides(lane: Lane, a: u64, b: u64) {
  require lane.shift + lane.width == 64
    or a >> (lane.shift + lane.width) == b >> (lane.shift + lane.width)
  claim if lane.of(a) < lane.of(b) { a < b } by { cases lane.shift }
  claim if lane.of(a) == lane.of(b) { a >> lane.shift == b >> lane.shift } by { cases lane.shift }
}

proof fn same_in_lane(lane: Lane, a: u64, b: u64, shift: Shift) {
  claim if lane.shift >= shift and a >> shift == b >> shift { lane.of(a) == lane.of(b) } by bits
}

pub proof fn lane_wraps(lane: Lane, word: u64, step: u64) {
  require step <= low_bits(lane.width)

  spec total = lane.of(word) + step
  claim lane.of(~word) + lane.of(word) == (1 << lane.width) - 1 by bits
  claim lane.sum(lane.of(word), step)
    == if total < 1 << lane.width { total } else { total - (1 << lane.width) } by bits
}
