// Lists of numbers, stored in as few bits as their range needs.
//
// A list is a series of groups, so two packed lists are joined by joining their bytes. A group has
// a count, a width and its least number, and then each number's distance from that one. The
// distances are dealt out to eight streams of bits, so that eight are handled at once.

import cpu/simd512

part proofs/packing

const group_size = 512
const header_size = 11
const row_size = 64  // a word of each of the eight streams

type Row = [u64; 8]

// The mask for the lowest `width` bits.
pub fn low_bits(width: Int) -> u64 {
  require 0 <= width <= 64
  claim result == (1 << width) - 1
  claim never panics

  if width == 0 { 0 } else { u64.max_value() >> (64 - width) }
}

// Returns the least and the greatest.
pub simd fn range_of(numbers: [u64]) -> (u64, u64) {
  claim every number in numbers { result.0 <= number <= result.1 }

  var lows = [u64.max_value(); 8], highs = [u64(0); 8], at: Size = 0
  while at + 8 <= numbers.size {
    for k in 0..8 {
      lows[k] = min(lows[k], numbers[at + k])
      highs[k] = max(highs[k], numbers[at + k])
    }

    at += 8
  }

  var low = u64.max_value(), high: u64 = 0
  for k in 0..8 { (low, high) = (min(low, lows[k]), max(high, highs[k])) }
  for number in numbers[at..] { (low, high) = (min(low, number), max(high, number)) }
  (low, high)
}

fn body_size(count: Size, width: Size) -> Size {
  (count.ceil_div(8) * width).ceil_div(64) * row_size
}

// The bytes are a series of groups that has just these numbers.
pub spec fn is_packed(bytes: [u8], numbers: [u64]) -> Bool {
  decreases bytes.size

  if bytes.size < header_size { return bytes.is_empty() and numbers.is_empty() }
  (count, end) = (Int(bytes.load_le16(0)), size_of_group(bytes))
  count <= numbers.size
    and end <= bytes.size
    and is_group(bytes[..end], numbers[..count])
    and is_packed(bytes[end..], numbers[count..])
}

pub fn put(edit out: List<u8>, numbers: [u64]) {
  claim (old out).is_prefix_of(out) and is_packed(out[old out.size..], numbers)

  spec start = out.size
  var from: Size = 0
  while from < numbers.size {
    end = min(from + group_size, numbers.size)
    spec before = out
    put_group(edit out, numbers[from..end])
    proof one_more_group(before[start..], numbers[..from], out[before.size..], numbers[from..end])
    from = end
  }
}

fn put_group(edit out: List<u8>, numbers: [u64]) {
  require 1 <= numbers.size <= group_size
  claim (old out).is_prefix_of(out) and is_group(out[old out.size..], numbers)

  (low, high) = range_of(numbers)
  width = (high - low).bit_width()
  at = out.size
  out.grow_by(header_size + body_size(numbers.size, width), 0)
  out.store_le16(at, u16(numbers.size))
  out[at + 2] = u8(width)
  out.store_le64(at + 3, low)
  if width > 0 { pack(numbers, low, width, edit out[at + header_size..]) }
}

simd fn pack(numbers: [u64], low: u64, width: Int, edit body: [u8]) {
  require 1 <= width <= 64
  proved require fits(numbers, low, width)
    and body.size == row_size * row_count(numbers.size, width)
  claim has_rows(body, numbers, low, width, (numbers.size + 7) / 8, row_count(numbers.size, width))

  var pending: Row = [0; 8], filled: Int = 0, at: Size = 0, from: Size = 0
  while from < numbers.size {
    spec done = from / 8

    invariant from % 8 == 0 and from < numbers.size + 8 and at % row_size == 0

    // Each stream has `done` numbers, in the rows before `at` and in `filled` bits of the next.
    invariant 0 <= filled < 64
      and at + filled == done * width
      and has_rows(body, numbers, low, width, done, at / row_size)
    invariant every k in 0..8 {
      pending[k] == word_of(numbers, low, width, done, at / row_size, k)
    }

    proof next_row(body, numbers, low, width, done, at / row_size, filled)
    var row: Row = [0; 8]
    if from + 8 <= numbers.size {
      for k in 0..8 { row[k] = numbers[from + k] -% low }
    } else {
      row = short_row(numbers[from..], low)
    }

    prove every k in 0..8 { row[k] == distance(numbers, low, 8 * done + k) }
    for k in 0..8 { pending[k] |= row[k] <<% filled }
    prove every k in 0..8 {
      pending[k] == word_of(numbers, low, width, done + 1, at / row_size, k)
    }

    store_row(edit body, at, pending)
    is_full = filled + width >= 64
    for k in 0..8 {
      pending[k] = if is_full { row[k] >> 1 >> (63 - filled) } else { pending[k] }
    }

    at += row_size * Int(is_full)
    filled = (filled + width) & 63
    from += 8
  }

  if filled > 0 { store_row(edit body, at, pending) }
}

fn short_row(numbers: [u64], low: u64) -> Row {
  claim every k in 0..8 { result[k] == distance(numbers, low, k) }

  var row: Row = [0; 8]
  for k, number in numbers { row[k] = number - low }
  row
}

inline fn store_row(edit body: [u8], at: Size, row: Row) {
  claim at + row_size <= body.size and body[..at] == (old body)[..at]
  claim every word in 0..at / 8 { body.load_le64(8 * word) == (old body).load_le64(8 * word) }
  claim every k in 0..8 { body.load_le64(at + 8 * k) == row[k] }

  edit bytes = body[at..at + row_size]
  for k in 0..8 { bytes.store_le64(8 * k, row[k]) }
}

// Returns `count` numbers from the groups at `at`, and moves `at` past them. Each is made less by
// `lowered`, and wraps around if it was less than that.
pub fn read(bytes: [u8], edit at: Size, count: Size, lowered: u64 = 0) -> List<u64> {
  // What was packed reads back.
  claim every packed: List<u64>, end: Size {
    if packed.size == count
        and old at <= end <= bytes.size
        and is_packed(bytes[old at..end], packed) {
      result == packed.map(number => number -% lowered) and at == end
    }
  }

  var numbers = List<u64>()
  read_onto(bytes, edit at, count, lowered, edit numbers)
  numbers
}

fn read_onto(bytes: [u8], edit at: Size, count: Size, lowered: u64, edit out: List<u64>) {
  claim every packed: List<u64>, last: Size {
    if packed.size == count
        and old at <= last <= bytes.size
        and is_packed(bytes[old at..last], packed) {
      out == old out + packed.map(number => number -% lowered) and at == last
    }
  }

  end = out.size + count
  out.reserve(count + 8)
  while out.size < end {
    spec done = out.size - old out.size

    invariant every packed: List<u64>, last: Size {
      if packed.size == count
          and old at <= last <= bytes.size
          and is_packed(bytes[old at..last], packed) {
        done <= count
          and at <= last
          and is_packed(bytes[at..last], packed[done..])
          and out == old out + packed[..done].map(number => number -% lowered)
      }
    }

    spec (from, before) = (at, out)
    read_group(bytes, edit at, lowered, edit out)
    prove every packed: List<u64>, last: Size {
      if done < packed.size
          and from <= last <= bytes.size
          and is_packed(bytes[from..last], packed[done..]) {
        spec next = done + out.size - before.size
        next <= packed.size
          and at <= last
          and is_packed(bytes[at..last], packed[next..])
          and out == before + packed[done..next].map(number => number -% lowered)
      }
    } by {
      first_group(bytes, from, last, packed, done)
    }
  }
}

inline fn read_group(bytes: [u8], edit at: Size, lowered: u64, edit out: List<u64>) {
  claim old at + header_size <= bytes.size
    and at == old at + size_of_group(bytes[old at..])
    and out.size >= old out.size
  claim every numbers: List<u64> {
    if at <= bytes.size and is_group(bytes[old at..at], numbers) {
      out == old out + numbers.map(number => number -% lowered)
    }
  } by {
    group_reads_back(bytes, old at, at, numbers, lowered)
  }

  size = Int(bytes.load_le16(at))
  width = Int(bytes[at + 2])
  low = bytes.load_le64(at + 3) -% lowered
  start = at + header_size
  at = start + body_size(size, width)
  if width == 0 {
    out.grow_by(size, low)
  } else {
    unpack(bytes[start..at], low, width, size, edit out)
  }
}

simd fn unpack(body: [u8], low: u64, width: Int, count: Size, edit out: List<u64>) {
  require 1 <= width <= 64, body.size >= row_size, count <= group_size
  claim out.size == old out.size + count and (old out).is_prefix_of(out)
  claim every j in 0..count {
    out[old out.size + j] == distance_in(body, width, j / 8, j % 8) +% low
  }

  mask = low_bits(width)
  end = out.size + count
  for i in 0..count.ceil_div(8) {
    invariant out.size == old out.size + 8 * i and (old out).is_prefix_of(out)
    invariant every j in 0..8 * i {
      out[old out.size + j] == distance_in(body, width, j / 8, j % 8) +% low
    }

    // A number may go on in the next row. If it doesn't, the mask drops what's taken from there.
    at = i * width / 64 * row_size
    shift = i * width % 64
    next_at = min(at + row_size, body.size - row_size)
    first = body[at..at + row_size]
    second = body[next_at..next_at + row_size]
    var row: Row = [0; 8]
    for k in 0..8 {
      bits = (first.load_le64(8 * k) >> shift) | (second.load_le64(8 * k) <<% 1 <<% (63 - shift))
      row[k] = (bits & mask) +% low
    }

    out.extend(row)
  }

  out.truncate(end)
}

spec fn steps_of(numbers: [u64]) -> [u64] {
  range_list(0, max(numbers.size - 1, 0)).map(i => numbers[i + 1] -% numbers[i])
}

pub spec fn is_packed_rising(bytes: [u8], numbers: [u64]) -> Bool {
  first = numbers.first() else return bytes.is_empty()
  bytes.size >= 8 and bytes.load_le64(0) == first and is_packed(bytes[8..], steps_of(numbers))
}

// Stores the first number and then the steps between them, which is smaller if they're in order.
pub fn put_rising(edit out: List<u8>, numbers: [u64]) {
  claim (old out).is_prefix_of(out) and is_packed_rising(out[old out.size..], numbers)

  out.put_le64(numbers.first() else return)
  spec head = out
  var steps = [u64(0); group_size], from: Size = 1
  while from < numbers.size {
    invariant 1 <= from <= numbers.size and head.is_prefix_of(out)

    count = min(group_size, numbers.size - from)
    subtract(numbers[from..from + count], numbers[from - 1..from - 1 + count], edit steps[..count])
    spec before = out
    put_group(edit out, steps[..count])
    proof one_more_group(
      before[head.size..],
      steps_of(numbers)[..from - 1],
      out[before.size..],
      steps[..count],
    )
    prove steps_of(numbers)[..from - 1] + steps[..count] == steps_of(numbers)[..from + count - 1]
    from += count
  }
}

simd fn subtract(later: [u64], earlier: [u64], edit steps: [u64]) {
  require later.size == steps.size, earlier.size == steps.size
  claim every i, step in steps { step == later[i] -% earlier[i] }

  simd512.enable()
  for i in 0..steps.size { steps[i] = later[i] -% earlier[i] }
}

pub fn read_rising(bytes: [u8], edit at: Size, count: Size) -> List<u64> {
  claim every packed: List<u64>, end: Size {
    if packed.size == count
        and old at <= end <= bytes.size
        and is_packed_rising(bytes[old at..end], packed) {
      result == packed and at == end
    }
  }

  if count == 0 { return [] }
  var numbers: List<u64> = [bytes.load_le64(at)]
  at += 8
  read_onto(bytes, edit at, count - 1, 0, edit numbers)
  add_up(edit numbers)
  numbers
}

inline fn add_up(edit numbers: [u64]) {
  claim every sums: List<u64> {
    if sums.size > 0 and old numbers == [sums[0]] + steps_of(sums) { numbers == sums }
  }

  var total: u64 = 0
  for i, edit number in numbers {
    invariant numbers[i..] == (old numbers)[i..]
      and total == if i == 0 { 0 } else { numbers[i - 1] }
    invariant every sums: List<u64> {
      if sums.size > 0 and old numbers == [sums[0]] + steps_of(sums) { numbers[..i] == sums[..i] }
    }

    total +%= number
    number = total
  }
}
