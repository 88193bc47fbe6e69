// Reads a column's cells as integers, several at once.
import cpu/simd512
import ../encoding/coding { unsigned }
import ./cells { Strip }

const zeros: u64 = 0x3030_3030_3030_3030

// Puts each cell's number in `numbers`, as `unsigned` gives it, or returns false if one isn't an
// int. An empty cell gets any number.
pub fn parse(edit strip: Strip, text: [u8], edit numbers: [u64]) -> Bool {
  if strip.longest <= 8 and parse_short(strip.sizes, strip.heads, edit numbers) { return true }
  if 8 < strip.longest <= 16 {
    gather_ends(strip.starts, strip.sizes, text, edit strip.spare)
    if parse_long(strip.sizes, strip.heads, strip.spare, edit numbers) { return true }
  }

  for row in 0..numbers.size {
    cell = strip.cell(text, row)
    if cell.size > 0 { numbers[row] = unsigned(cell.to_int() else return false) }
  }

  true
}

fn gather_ends(starts: [cells.Position], sizes: [u64], text: [u8], edit ends: [u64]) {
  require sizes.size == starts.size, ends.size == starts.size

  for row, start in starts {
    ends[row] = text.load_le64(start + Int((max(sizes[row], 8) - 8) & 15))
  }
}

// These two return false unless each cell has only digits, after any minus sign.
simd fn parse_short(sizes: [u64], heads: [u64], edit numbers: [u64]) -> Bool {
  require sizes.size == numbers.size, heads.size == numbers.size

  simd512.enable()
  var marks: u64 = 0
  for row in 0..numbers.size {
    (size, sign) = (sizes[row], sign_of(heads[row], sizes[row]))
    digits = leading_digits(heads[row], size, sign)
    marks |= flaws(digits)
    numbers[row] = with_sign(value_of(digits), sign)
  }

  marks == 0
}

simd fn parse_long(sizes: [u64], heads: [u64], ends: [u64], edit numbers: [u64]) -> Bool {
  require sizes.size == numbers.size, heads.size == numbers.size, ends.size == numbers.size

  simd512.enable()
  var marks: u64 = 0
  for row in 0..numbers.size {
    (size, sign) = (sizes[row], sign_of(heads[row], sizes[row]))
    first = leading_digits(heads[row], if size > 8 { size -% 8 } else { size }, sign)
    last = if size > 8 { ends[row] ^ zeros } else { 0 }
    marks |= flaws(first) | flaws(last)
    scale: u64 = if size > 8 { 100_000_000 } else { 1 }
    numbers[row] = with_sign(value_of(first) *% scale +% value_of(last), sign)
  }

  marks == 0
}

// Returns all ones if a cell has a minus sign and something after it.
inline fn sign_of(head: u64, size: u64) -> u64 {
  if (head & 0xff == 0x2d) & (size > 1) { u64.max_value() } else { 0 }
}

// Returns the values of a word's first `count` digits in its last bytes. A sign counts as a zero.
inline fn leading_digits(word: u64, count: u64, sign: u64) -> u64 {
  digits = (word ^ zeros) & ~(sign & 0xff)
  if count == 0 { 0 } else { digits <<% Int((0 -% (count <<% 3)) & 63) }
}

// Returns a bit for each byte that isn't a digit's value.
inline fn flaws(digits: u64) -> u64 {
  (digits | (digits +% 0x7676_7676_7676_7676)) & 0x8080_8080_8080_8080
}

inline fn value_of(digits: u64) -> u64 {
  pairs = ((digits *% (1 + (10 << 8))) >> 8) & 0x00ff_00ff_00ff_00ff
  fours = ((pairs *% (1 + (100 << 16))) >> 16) & 0x0000_ffff_0000_ffff
  (fours *% (1 + (10_000 << 32))) >> 32
}

inline fn with_sign(value: u64, sign: u64) -> u64 { unsigned(Int.wrap((value ^ sign) -% sign)) }
