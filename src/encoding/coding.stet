// How the values of a column are turned into numbers of a fixed width that sort as the values do.
//
// A value's code is one or more such numbers, which are called its lanes. Null has the highest
// code.
import ./fields
import ./packing { low_bits }
import ./texts { Dictionary }

part proofs/coding

pub type Coding =
  | offset(Span)       // an int's distance from the least in its column
  | ranked(Ranking)    // a text's position in its column's dictionary
  | spelled(Spelling)  // the bytes of a text's field, without the start that its column shares
  | uncoded            // The values are too long or too far apart, so they're handled as fields.

pub data Span { low: Int, high: Int, has_null: Bool }
pub data Ranking { count: Size, has_null: Bool }
pub data Spelling { prefix: List<u8>, rest_size: Size }

const max_rest_size = 128
const max_prefix_size = 64 << 10  // Each index of the column has a copy of it in its summary.
pub const max_lane_count = max_rest_size / 8

// Returns a number that sorts as the int does.
pub inline fn unsigned(number: Int) -> u64 {
  claim result == number + (1 << 63)

  u64.wrap(number) ^ (1 << 63)
}

pub fn signed(number: u64) -> Int {
  claim result == number - (1 << 63)

  Int.wrap(number ^ (1 << 63))
}

// Each int has a code that stands for it, below null's, and a greater int has a higher one.
pub proof fn ints_keep_order(span: Span, dictionary: Dictionary) {
  require span.low <= span.high, for_ints(span) is :offset(_)

  spec coding = Coding.offset(span)
  claim coding.keeps_order(dictionary)
  claim every number in span.low..span.high + 1 {
    coding.field_for([u64(number - span.low)], dictionary) == fields.field_of(:int(number))
  }

  prove every low: u64, high: u64 {
    if low <= high <= coding.top() {
      fields.is_no_later(coding.field_for([low], dictionary), coding.field_for([high], dictionary))
    }
  } by {
    if high <= span.high - span.low { ints_rise(span.low + low, span.low + high) }
  }
}

// So do the codes of texts that are spelled out in one lane.
pub proof fn spellings_keep_order(spelling: Spelling, dictionary: Dictionary) {
  require 1 <= spelling.rest_size <= 8

  spec coding = Coding.spelled(spelling)
  claim coding.keeps_order(dictionary)

  prove every low: u64, high: u64 {
    if low <= high <= coding.top() {
      fields.is_no_later(coding.field_for([low], dictionary), coding.field_for([high], dictionary))
    }
  } by {
    spellings_rise(spelling, low, high)
    ends_keep_order(spelling.bytes_for([low]), spelling.bytes_for([high]))
  }
}

pub fn for_ints(span: Span) -> Coding {
  is_full = span.low == Int.min_value() and span.high == Int.max_value()
  if is_full and span.has_null { :uncoded } else { :offset(span) }
}

// Every code is as wide as the longest, so a few long texts would waste space on all the others.
pub fn for_texts(prefix: [u8], longest: Size, average: Size) -> Coding {
  rest_size = max(longest - prefix.size, 1)
  if rest_size > min(max_rest_size, 2 * average + 16) or prefix.size > max_prefix_size {
    return :uncoded
  }

  :spelled(Spelling { prefix, rest_size })
}

// The number of bits in each lane.
pub fn Coding.widths(self) -> List<Int> {
  match self {
    :offset(_) | :ranked(_) => [@highest().bit_width()]
    :spelled(Spelling { rest_size, .. }) =>
      List.filled_by(rest_size.ceil_div(8), i => 8 * min(rest_size - 8 * i, 8))
    :uncoded => panic("it has no codes")
  }
}

// The highest number that the first lane can have.
pub spec fn Coding.top(self) -> Int {
  claim 0 <= result <= u64.max_value()

  match self {
    :offset(span) => (span.high - span.low + Int(span.has_null)).clamp(0, u64.max_value())
    :ranked(ranking) => max(ranking.count - 1, 0)
    :spelled(spelling) => (1 << (8 * min(spelling.rest_size, 8))) - 1
    :uncoded => 0
  }
}

// A column with no rows has an empty dictionary, and no codes.
pub spec fn Coding.has(self, code: u64) -> Bool {
  code <= @top() and not (self is :ranked(ranking) and ranking.count == 0)
}

// Of two codes of one lane, the higher never stands for an earlier value.
pub spec fn Coding.keeps_order(self, dictionary: Dictionary) -> Bool {
  every low: u64, high: u64 {
    if low <= high <= @top() {
      fields.is_no_later(@field_for([low], dictionary), @field_for([high], dictionary))
    }
  }
}

pub fn Coding.highest(self) -> u64 {
  claim result == @top()

  match self {
    :offset(span) => unsigned(span.high) - unsigned(span.low) + u64(span.has_null)
    :ranked(ranking) => u64(max(ranking.count - 1, 0))
    :spelled(spelling) => low_bits(8 * min(spelling.rest_size, 8))
    :uncoded => panic("it has no codes")
  }
}

pub spec fn Coding.is_null_code(self, code: Int) -> Bool {
  match self {
    :offset(span) => span.has_null and code == span.high - span.low + 1
    :ranked(ranking) => ranking.has_null and code == max(ranking.count - 1, 0)
    :spelled(spelling) => code == (1 << (8 * min(spelling.rest_size, 8))) - 1
    :uncoded => false
  }
}

// What the first lane of a null is, if the column may have one.
pub fn Coding.null_code(self) -> u64? {
  claim every code: u64 { (result == code) == @is_null_code(code) }

  match self {
    :offset(Span { has_null, .. }) | :ranked(Ranking { has_null, .. }) => if has_null {
      @highest()
    } else {
      none
    }
    :spelled(_) => @highest()
    :uncoded => panic("it has no codes")
  }
}

// The ascending field that a code stands for.
pub spec fn Coding.field_for(self, lanes: [u64], dictionary: Dictionary) -> [u8] {
  first = lanes.first() else return []
  if @is_null_code(first) { return fields.field_of(:null) }
  match self {
    :offset(span) => fields.field_of(:int(min(span.low + first, Int.max_value())))
    :ranked(_) => dictionary.field_at(first)
    :spelled(spelling) => up_to_end(spelling.bytes_for(lanes)) + [0]
    :uncoded => []
  }
}

spec fn Spelling.bytes_for(self, lanes: [u64]) -> [u8] {
  last = lanes.last() else return @prefix.map(byte => byte +% 1)
  size = (@rest_size - 8 * (lanes.size - 1)).clamp(0, 8)
  @bytes_for(lanes[..lanes.size - 1]) + last.be_bytes()[8 - size..]
}

spec fn up_to_end(bytes: [u8]) -> [u8] {
  bytes[..bytes.find_where(byte => byte == 0) else bytes.size]
}

pub fn Coding.put_field(self, lanes: [u64], dictionary: Dictionary, edit out: List<u8>) {
  claim out == old out + @field_for(lanes, dictionary)

  if lanes[0] == @null_code() { return fields.put_null(edit out) }
  match self {
    :offset(span) => fields.put_int(edit out, signed(unsigned(span.low) + lanes[0]))
    :ranked(_) => dictionary.put_field(Int(lanes[0]), edit out)
    :spelled(spelling) => spelling.put_field(lanes, edit out)
    :uncoded => panic("it has no codes")
  }
}

fn Spelling.put_field(self, lanes: [u64], edit out: List<u8>) {
  claim out == old out + up_to_end(@bytes_for(lanes)) + [0]

  start = out.size
  for byte in @prefix { out.push(byte +% 1) }  // The empty text's cell wraps around to its field.
  for i, lane in lanes {
    invariant out == old out + @bytes_for(lanes[..i])

    out.extend(lane.be_bytes()[8 - min(@rest_size - 8 * i, 8)..])
  }

  out.truncate(start + out[start..].find_or_end(0))
  out.push(0)
}
