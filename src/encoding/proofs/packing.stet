// The format of a group, and why its numbers read back.
part of packing

spec fn row_count(count: Int, width: Int) -> Int { (max((count + 7) / 8 * width, 0) + 63) / 64 }

spec fn size_of_group(bytes: [u8]) -> Int {
  claim result >= header_size

  if bytes.size < header_size { return header_size }
  header_size + row_size * row_count(bytes.load_le16(0), bytes[2])
}

spec fn is_group(bytes: [u8], numbers: [u64]) -> Bool {
  if bytes.size != size_of_group(bytes) { return false }
  (width, low) = (Int(bytes[2]), bytes.load_le64(3))
  1 <= numbers.size
    and numbers.size == bytes.load_le16(0)
    and fits(numbers, low, width)
    and has_rows(
      bytes[header_size..],
      numbers,
      low,
      width,
      (numbers.size + 7) / 8,
      row_count(numbers.size, width),
    )
}

spec fn fits(numbers: [u64], low: u64, width: Int) -> Bool {
  0 <= width <= 64 and every number in numbers { low <= number and number - low <= low_bits(width) }
}

spec fn distance(numbers: [u64], low: u64, at: Int) -> u64 { (numbers.get(at) else low) -% low }

spec fn word_in(body: [u8], at: Int) -> u64 {
  if 0 <= at <= body.size - 8 { body.load_le64(at) } else { 0 }
}

// The first rows have the words that they have once `done` numbers of each stream are packed.
spec fn has_rows(body: [u8], numbers: [u64], low: u64, width: Int, done: Int, count: Int) -> Bool {
  row_size * count <= body.size and every word in 0..8 * count {
    body.load_le64(8 * word) == word_of(numbers, low, width, done, word / 8, word % 8)
  }
}

spec fn word_of(numbers: [u64], low: u64, width: Int, done: Int, row: Int, stream: Int) -> u64 {
  decreases done

  if done <= 0 { return 0 }
  word_of(numbers, low, width, done - 1, row, stream)
    | part_in(distance(numbers, low, 8 * (done - 1) + stream), (done - 1) * width - 64 * row)
}

// What a word gets of a number that begins this many bits above the word's lowest.
spec fn part_in(number: u64, offset: Int) -> u64 {
  if 0 <= offset < 64 {
    number <<% offset
  } else if -64 <= offset < 0 {
    number >> 1 >> (-1 - offset)
  } else {
    0
  }
}

// The bits from `shift` up in one word, and on into the next.
spec fn bits_from(first: u64, second: u64, shift: Int, width: Int) -> u64 {
  if not (0 <= shift < 64 and 0 <= width <= 64) { return 0 }
  ((first >> shift) | (second <<% 1 <<% (63 - shift))) & low_bits(width)
}

// What `unpack` takes for a stream's number.
spec fn distance_in(body: [u8], width: Int, place: Int, stream: Int) -> u64 {
  at = place * width / 64 * row_size
  next_at = min(at + row_size, body.size - row_size)
  bits_from(
    word_in(body, at + 8 * stream),
    word_in(body, next_at + 8 * stream),
    place * width % 64,
    width,
  )
}

proof fn rows_ahead_are_empty(
  numbers: [u64],
  low: u64,
  width: Int,
  done: Int,
  row: Int,
  stream: Int,
) {
  require fits(numbers, low, width), done * width <= 64 * row
  decreases done
  claim word_of(numbers, low, width, done, row, stream) == 0

  if done > 0 {
    rows_ahead_are_empty(numbers, low, width, done - 1, row, stream)
  }
}

proof fn next_row(
  body: [u8],
  numbers: [u64],
  low: u64,
  width: Int,
  done: Int,
  row: Int,
  filled: Int,
) {
  require fits(numbers, low, width), done >= 0, 0 <= filled < 64, 64 * row + filled == done * width
  require has_rows(body, numbers, low, width, done, row)
  claim has_rows(body, numbers, low, width, done + 1, row)
  claim every k in 0..8 {
    word_of(numbers, low, width, done + 1, row, k)
      == word_of(numbers, low, width, done, row, k)
        | (distance(numbers, low, 8 * done + k) <<% filled)
  }

  claim every k in 0..8 {
    word_of(numbers, low, width, done + 1, row + 1, k)
      == distance(numbers, low, 8 * done + k) >> 1 >> (63 - filled)
  } by {
    rows_ahead_are_empty(numbers, low, width, done, row + 1, k)
  }
}

// A number is found where it was put, and is no part of those before or after it.
proof fn part_is_found(number: u64, offset: Int, shift: Int, width: Int) {
  require 1 <= width <= 64, 0 <= shift < 64, number <= low_bits(width)
  require offset == shift or offset + width <= shift or shift + width <= offset

  spec found = bits_from(part_in(number, offset), part_in(number, offset - 64), shift, width)
  claim found == if offset == shift { number } else { 0 }

  if offset == shift {
    prove found == number by bits
  } else if -64 <= offset < 128 {
    prove found == 0 by bits
  }
}

proof fn bits_add_up(a: u64, b: u64, c: u64, d: u64, shift: Int, width: Int) {
  require 1 <= width <= 64, 0 <= shift < 64
  claim bits_from(a | c, b | d, shift, width)
    == bits_from(a, b, shift, width) | bits_from(c, d, shift, width) by bits
}

proof fn second_is_dropped(first: u64, second: u64, other: u64, shift: Int, width: Int) {
  require 1 <= width, 0 <= shift, shift + width <= 64
  claim bits_from(first, second, shift, width) == bits_from(first, other, shift, width) by bits
}

proof fn stream_reads_back(
  numbers: [u64],
  low: u64,
  width: Int,
  done: Int,
  place: Int,
  stream: Int,
  row: Int,
  shift: Int,
) {
  require fits(numbers, low, width),
    width >= 1,
    place >= 0,
    0 <= shift < 64,
    64 * row + shift == place * width
  decreases done
  claim bits_from(
    word_of(numbers, low, width, done, row, stream),
    word_of(numbers, low, width, done, row + 1, stream),
    shift,
    width,
  ) == if place < done { distance(numbers, low, 8 * place + stream) } else { 0 }

  if done <= 0 { return }
  stream_reads_back(numbers, low, width, done - 1, place, stream, row, shift)
  (number, offset) =
    (distance(numbers, low, 8 * (done - 1) + stream), (done - 1) * width - 64 * row)
  prove if place < done - 1 { (place + 1) * width <= (done - 1) * width }
  prove if place >= done { done * width <= place * width }
  part_is_found(number, offset, shift, width)
  bits_add_up(
    word_of(numbers, low, width, done - 1, row, stream),
    word_of(numbers, low, width, done - 1, row + 1, stream),
    part_in(number, offset),
    part_in(number, offset - 64),
    shift,
    width,
  )
}

proof fn body_reads_back(
  body: [u8],
  numbers: [u64],
  low: u64,
  width: Int,
  place: Int,
  stream: Int,
) {
  spec done = (numbers.size + 7) / 8

  require fits(numbers, low, width),
    width >= 1,
    0 <= place < (numbers.size + 7) / 8,
    0 <= stream < 8
  require body.size == row_size * row_count(numbers.size, width)
  require has_rows(
    body,
    numbers,
    low,
    width,
    (numbers.size + 7) / 8,
    row_count(numbers.size, width),
  )

  claim distance_in(body, width, place, stream) == distance(numbers, low, 8 * place + stream)

  (row, shift) = (place * width / 64, place * width % 64)
  (first, second) = (
    word_of(numbers, low, width, done, row, stream),
    word_of(numbers, low, width, done, row + 1, stream),
  )
  stream_reads_back(numbers, low, width, done, place, stream, row, shift)
  prove body.load_le64(8 * (8 * row + stream)) == first
  if row + 1 < row_count(numbers.size, width) {
    prove body.load_le64(8 * (8 * row + 8 + stream)) == second
  } else {
    second_is_dropped(first, second, first, shift, width)
  }
}

proof fn group_reads_back(bytes: [u8], at: Int, end: Int, numbers: [u64], lowered: u64) {
  require 0 <= at <= end <= bytes.size, is_group(bytes[at..end], numbers)

  spec width = Int(bytes[at + 2])
  spec low = bytes.load_le64(at + 3)
  claim numbers.size == bytes.load_le16(at)
  claim every j, number in numbers {
    number -% lowered
      == if width == 0 {
        low -% lowered
      } else {
        distance_in(bytes[at + header_size..end], width, j / 8, j % 8) +% (low -% lowered)
      }
  } by {
    if width > 0 {
      body_reads_back(bytes[at + header_size..end], numbers, low, width, j / 8, j % 8)
    }
  }
}

proof fn one_more_group(bytes: [u8], numbers: [u64], group: [u8], more: [u64]) {
  require is_packed(bytes, numbers), is_group(group, more)
  decreases bytes.size
  claim is_packed(bytes + group, numbers + more)

  if bytes.size == 0 {} else {
    (count, end) = (Int(bytes.load_le16(0)), size_of_group(bytes))
    one_more_group(bytes[end..], numbers[count..], group, more)
  }
}

proof fn first_group(bytes: [u8], at: Int, last: Int, numbers: [u64], done: Int) {
  require 0 <= at <= last <= bytes.size,
    0 <= done < numbers.size,
    is_packed(bytes[at..last], numbers[done..])

  spec end = at + size_of_group(bytes[at..])
  claim end <= last and done + bytes.load_le16(at) <= numbers.size
  claim is_group(bytes[at..end], numbers[done..done + bytes.load_le16(at)])
  claim is_packed(bytes[end..last], numbers[done + bytes.load_le16(at)..])
}
