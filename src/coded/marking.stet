// Marks some of a list's rows, with a bit for each.
import masks
import ../encoding/layout { Lane }
import ../encoding/packing { low_bits }
import ./ranges { Range }

part proofs/marking

pub spec fn is_marked(marks: [u64], row: Int) -> Bool {
  has_bit(marks.get(row / 64) else 0, row % 64)
}

pub spec fn is_among(row: Int, rows: [u32]) -> Bool {
  any other in rows { other == row }
}

pub spec fn is_rising(rows: [u32]) -> Bool {
  every i in 1..rows.size { rows[i - 1] < rows[i] }
}

pub fn all_marks(count: Size) -> List<u64> {
  claim result.size == count.ceil_div(64)
  claim every row in 0..64 * result.size { is_marked(result, row) == (row < count) }

  var marks = List.filled(count.ceil_div(64), u64.max_value())
  if count % 64 > 0 { marks[marks.size - 1] = low_bits(count % 64) }
  marks
}

pub fn keep_marks(edit marks: [u64], passed: [u64]) {
  claim every row in 0..64 * marks.size {
    is_marked(marks, row) == (is_marked(old marks, row) and is_marked(passed, row))
  }

  for i, edit mark in marks { mark &= passed[i] }
}

pub fn add_marks(edit marks: [u64], passed: [u64]) {
  claim every row in 0..64 * marks.size {
    is_marked(marks, row) == (is_marked(old marks, row) or is_marked(passed, row))
  }

  for i, edit mark in marks { mark |= passed[i] }
}

// Marks a row that wasn't yet, if it passes.
pub inline fn mark_if(passes: Bool, row: Size, edit marks: [u64]) {
  claim every other in 0..64 * marks.size {
    is_marked(marks, other) == (is_marked(old marks, other) or (passes and other == row))
  }

  marks[row / 64] |= u64(passes) << (row % 64)
}

pub simd fn mark_range(words: [u64], lane: Lane, range: Range, edit marks: [u64]) {
  claim every row, word in words {
    is_marked(marks, row) == (is_marked(old marks, row) or range.low <= lane.of(word) <= range.high)
  }

  (shift, mask, span) = (lane.shift, low_bits(lane.width), range.high - range.low)
  whole_count = words.size / 64
  for i in 0..whole_count {
    invariant every row, word in words {
      is_marked(marks, row)
        == (is_marked(old marks, row)
          or (row < 64 * i and range.low <= lane.of(word) <= range.high))
    }

    block = words[64 * i..64 * i + 64]
    marks[i] |= masks.bitmask_x64(k => ((block[k] >> shift) & mask) -% range.low <= span)
  }

  for i in 64 * whole_count..words.size {
    invariant every row, word in words {
      is_marked(marks, row)
        == (is_marked(old marks, row) or (row < i and range.low <= lane.of(word) <= range.high))
    }

    mark_if(((words[i] >> shift) & mask) -% range.low <= span, i, edit marks)
  }
}

pub simd fn positions_of(marks: [u64]) -> List<u32> {
  claim is_rising(result)
    and every row in result { row < 64 * marks.size and is_marked(marks, row) }
  claim every row in 0..64 * marks.size {
    if is_marked(marks, row) { is_among(row, result) }
  }

  var positions = List.filled(marks.sum(mark => mark.count_ones()) + 8, u32(0)), count = 0
  for i, mark in marks {
    invariant count == marked_rows(marks[..i]).size
    invariant every k, row in marked_rows(marks[..i]) { positions.get(k) is some(at) and at == row }

    put_positions(mark, u32(64 * i), edit positions[count..])
    count += mark.count_ones()
  }

  positions.truncate(count)
  positions
}

// Writing a few too many costs less than a branch for each.
inline fn put_positions(mark: u64, first: u32, edit out: [u32]) {
  claim bits_of(mark).size == mark.count_ones() <= out.size
  claim every i, bit in bits_of(mark) { out[i] == first +% u32(bit) }

  spec bits = bits_of(mark)
  var left = mark, at: Size = 0
  while at < mark.count_ones() {
    invariant at <= out.size and bits_of(left) == bits[min(at, bits.size)..]
    invariant every i in 0..min(at, bits.size) { out[i] == first +% u32(bits[i]) }

    edit next = out[at..at + 8]
    for k in 0..8 {
      invariant bits_of(left) == bits[min(at + k, bits.size)..]
      invariant every i in 0..min(k, bits.size - at) { next[i] == first +% u32(bits[at + i]) }

      next[k] = first +% u32(left.trailing_zeros())
      left = masks.clear_first_set_bit(left)
    }

    at += 8
  }
}
