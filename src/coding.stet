// How the values of a column are turned into numbers of a fixed width that sort as the values do.
//
// A value's code is one or more such numbers, which are called its lanes. Null has the highest
// code.
import ./fields
import ./packing { low_bits }
import ./texts { Dictionary }

pub type Coding =
  | offset(Span)       // an int's distance from the least in its column
  | ranked(Ranking)    // a text's position in its column's dictionary
  | spelled(Spelling)  // the bytes of a text's field, without the start that its column shares
  | uncoded            // The values are too long or too far apart, so they're handled as fields.

pub data Span { low: Int, high: Int, has_null: Bool }
pub data Ranking { count: Size, has_null: Bool }
pub data Spelling { prefix: List<u8>, rest_size: Size }

const max_rest_size = 128
pub const max_lane_count = max_rest_size / 8

// Returns a number that sorts as the int does.
pub inline fn unsigned(number: Int) -> u64 {
  claim result == number + (1 << 63)

  u64.wrap(number) ^ (1 << 63)
}

pub fn signed(number: u64) -> Int {
  claim result == number - (1 << 63)

  Int.wrap(number ^ (1 << 63))
}

pub fn for_ints(span: Span) -> Coding {
  is_full = span.low == Int.min_value() and span.high == Int.max_value()
  if is_full and span.has_null { :uncoded } else { :offset(span) }
}

// Every code is as wide as the longest, so a few long texts would waste space on all the others.
pub fn for_texts(prefix: [u8], longest: Size, average: Size) -> Coding {
  rest_size = max(longest - prefix.size, 1)
  if rest_size > min(max_rest_size, 2 * average + 16) { return :uncoded }
  :spelled(Spelling { prefix, rest_size })
}

// The number of bits in each lane.
pub fn Coding.widths(self) -> List<Int> {
  match self {
    :offset(_) | :ranked(_) => [@highest().bit_width()]
    :spelled(Spelling { rest_size, .. }) =>
      List.filled_by(rest_size.ceil_div(8), i => 8 * min(rest_size - 8 * i, 8))
    :uncoded => panic("it has no codes")
  }
}

// The highest number that the first lane can have.
pub fn Coding.highest(self) -> u64 {
  match self {
    :offset(span) => unsigned(span.high) - unsigned(span.low) + u64(span.has_null)
    :ranked(ranking) => u64(max(ranking.count - 1, 0))
    :spelled(spelling) => low_bits(8 * min(spelling.rest_size, 8))
    :uncoded => panic("it has no codes")
  }
}

pub spec fn Coding.is_null_code(self, code: Int) -> Bool {
  match self {
    :offset(span) => span.has_null and code == span.high - span.low + 1
    :ranked(ranking) => ranking.has_null and code == max(ranking.count - 1, 0)
    :spelled(spelling) => code == (1 << (8 * min(spelling.rest_size, 8))) - 1
    :uncoded => false
  }
}

// What the first lane of a null is, if the column may have one.
pub fn Coding.null_code(self) -> u64? {
  claim every code: u64 { (result == code) == @is_null_code(code) }

  match self {
    :offset(Span { has_null, .. }) | :ranked(Ranking { has_null, .. }) => if has_null {
      @highest()
    } else {
      none
    }
    :spelled(_) => @highest()
    :uncoded => panic("it has no codes")
  }
}

// Adds the ascending field that a code stands for.
pub fn Coding.put_field(self, lanes: [u64], dictionary: Dictionary, edit out: List<u8>) {
  if lanes[0] == @null_code() { return fields.put_null(edit out) }
  match self {
    :offset(span) => fields.put_int(edit out, signed(unsigned(span.low) + lanes[0]))
    :ranked(_) => dictionary.put_field(Int(lanes[0]), edit out)
    :spelled(spelling) => spelling.put_field(lanes, edit out)
    :uncoded => panic("it has no codes")
  }
}

fn Spelling.put_field(self, lanes: [u64], edit out: List<u8>) {
  start = out.size
  for byte in @prefix { out.push(byte +% 1) }  // The empty text's cell wraps around to its field.
  for i, lane in lanes {
    out.extend(lane.be_bytes()[8 - min(@rest_size - 8 * i, 8)..])
  }

  out.truncate(start + out[start..].find_or_end(0))
  out.push(0)
}
