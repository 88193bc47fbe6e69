// Lists of numbers, stored in as few bits as their range needs.
//
// A list is a series of groups, so two packed lists are joined by joining their bytes. A group has
// a count, a width and its least number, and then each number's distance from that one. The
// distances are dealt out to eight streams of bits, so that eight are handled at once.

import cpu/simd512

const group_size = 512
const header_size = 11
const row_size = 64  // a word of each of the eight streams

type Row = [u64; 8]

// The mask for the lowest `width` bits.
pub fn low_bits(width: Int) -> u64 {
  claim 0 <= width <= 64 and result == (1 << width) - 1

  if width == 0 { 0 } else { u64.max_value() >> (64 - width) }
}

// Returns the least and the greatest.
pub simd fn range_of(numbers: [u64]) -> (u64, u64) {
  var lows = [u64.max_value(); 8], highs = [u64(0); 8], at: Size = 0
  while at + 8 <= numbers.size {
    for k in 0..8 {
      lows[k] = min(lows[k], numbers[at + k])
      highs[k] = max(highs[k], numbers[at + k])
    }

    at += 8
  }

  var low = u64.max_value(), high: u64 = 0
  for k in 0..8 { (low, high) = (min(low, lows[k]), max(high, highs[k])) }
  for number in numbers[at..] { (low, high) = (min(low, number), max(high, number)) }
  (low, high)
}

fn body_size(count: Size, width: Size) -> Size {
  (count.ceil_div(8) * width).ceil_div(64) * row_size
}

pub fn put(edit out: List<u8>, numbers: [u64]) {
  for group in numbers.chunks(group_size) { put_group(edit out, group) }
}

fn put_group(edit out: List<u8>, numbers: [u64]) {
  (low, high) = range_of(numbers)
  width = (high - low).bit_width()
  at = out.size
  out.grow_by(header_size + body_size(numbers.size, width), 0)
  out.store_le16(at, u16(numbers.size))
  out[at + 2] = u8(width)
  out.store_le64(at + 3, low)
  if width > 0 { pack(numbers, low, width, edit out[at + header_size..]) }
}

simd fn pack(numbers: [u64], low: u64, width: Int, edit body: [u8]) {
  require 1 <= width <= 64

  var pending: Row = [0; 8], filled: Int = 0, at: Size = 0, from: Size = 0
  while from < numbers.size {
    var row: Row = [0; 8]
    if from + 8 <= numbers.size {
      for k in 0..8 { row[k] = numbers[from + k] -% low }
    } else {
      row = short_row(numbers[from..], low)
    }

    for k in 0..8 { pending[k] |= row[k] <<% filled }
    store_row(edit body[at..at + row_size], pending)
    is_full = filled + width >= 64
    for k in 0..8 {
      pending[k] = if is_full { row[k] >> 1 >> (63 - filled) } else { pending[k] }
    }

    at += row_size * Int(is_full)
    filled = (filled + width) & 63
    from += 8
  }

  if filled > 0 { store_row(edit body[at..at + row_size], pending) }
}

fn short_row(numbers: [u64], low: u64) -> Row {
  var row: Row = [0; 8]
  for k, number in numbers { row[k] = number - low }
  row
}

inline fn store_row(edit bytes: [u8], row: Row) {
  require bytes.size == row_size

  for k in 0..8 { bytes.store_le64(8 * k, row[k]) }
}

// Returns `count` numbers from the groups at `at`, and moves `at` past them. Each is made less by
// `lowered`, and wraps around if it was less than that.
pub fn read(bytes: [u8], edit at: Size, count: Size, lowered: u64 = 0) -> List<u64> {
  var numbers = List<u64>()
  read_onto(bytes, edit at, count, lowered, edit numbers)
  numbers
}

fn read_onto(bytes: [u8], edit at: Size, count: Size, lowered: u64, edit out: List<u64>) {
  end = out.size + count
  out.reserve(count + 8)
  while out.size < end {
    size = Int(bytes.load_le16(at))
    width = Int(bytes[at + 2])
    low = bytes.load_le64(at + 3) -% lowered
    start = at + header_size
    at = start + body_size(size, width)
    if width == 0 {
      out.grow_by(size, low)
    } else {
      unpack(bytes[start..at], low, width, size, edit out)
    }
  }
}

simd fn unpack(body: [u8], low: u64, width: Int, count: Size, edit out: List<u64>) {
  require 1 <= width <= 64, body.size >= row_size, count <= group_size

  mask = low_bits(width)
  end = out.size + count
  for i in 0..count.ceil_div(8) {
    // A number may go on in the next row. If it doesn't, the mask drops what's taken from there.
    at = i * width / 64 * row_size
    shift = i * width % 64
    next_at = min(at + row_size, body.size - row_size)
    first = body[at..at + row_size]
    second = body[next_at..next_at + row_size]
    var row: Row = [0; 8]
    for k in 0..8 {
      bits = (first.load_le64(8 * k) >> shift) | (second.load_le64(8 * k) <<% 1 <<% (63 - shift))
      row[k] = (bits & mask) +% low
    }

    out.extend(row)
  }

  out.truncate(end)
}

// Stores the first number and then the steps between them, which is smaller if they're in order.
pub fn put_rising(edit out: List<u8>, numbers: [u64]) {
  out.put_le64(numbers.first() else return)
  var steps = [u64(0); group_size]
  for from in 1..numbers.size by group_size {
    count = min(group_size, numbers.size - from)
    subtract(numbers[from..from + count], numbers[from - 1..from - 1 + count], edit steps[..count])
    put_group(edit out, steps[..count])
  }
}

simd fn subtract(later: [u64], earlier: [u64], edit steps: [u64]) {
  require later.size == steps.size, earlier.size == steps.size

  simd512.enable()
  for i in 0..steps.size { steps[i] = later[i] -% earlier[i] }
}

pub fn read_rising(bytes: [u8], edit at: Size, count: Size) -> List<u64> {
  if count == 0 { return [] }
  var numbers: List<u64> = [bytes.load_le64(at)], total: u64 = 0
  at += 8
  read_onto(bytes, edit at, count - 1, 0, edit numbers)
  for edit number in numbers {
    total +%= number
    number = total
  }

  numbers
}
