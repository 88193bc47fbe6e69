// Which rows some marks stand for.
part of marking

// The bits that are set, from the lowest up.
spec fn bits_of(word: u64) -> [Int] {
  decreases word
  claim result.size == word.count_ones() by { lowest_bit(word) }
  claim every bit in result { word.trailing_zeros() <= bit and has_bit(word, bit) } by {
    lowest_bit(word)
  }

  claim every bit in 0..64 {
    if has_bit(word, bit) { result.has(bit) }
  } by {
    lowest_bit(word)
  }

  claim every i in 1..result.size { result[i - 1] < result[i] } by { lowest_bit(word) }

  if word == 0 {
    []
  } else {
    [word.trailing_zeros()] + bits_of(masks.clear_first_set_bit(word))
  }
}

proof fn lowest_bit(word: u64) {
  spec rest = masks.clear_first_set_bit(word)
  claim if word == 0 {
    word.count_ones() == 0
  } else {
    word.count_ones() == rest.count_ones() + 1
  } by bits

  claim if word != 0 {
    has_bit(word, word.trailing_zeros()) and word.trailing_zeros() < rest.trailing_zeros()
  } by bits

  claim every k in 0..64 {
    has_bit(rest, k) == (has_bit(word, k) and k != word.trailing_zeros())
  } by bits
}

spec fn marked_rows(marks: [u64]) -> [Int] {
  claim every row in result { 0 <= row < 64 * marks.size and is_marked(marks, row) }
  claim every row in 0..64 * marks.size {
    if is_marked(marks, row) { result.has(row) }
  }

  claim every i in 1..result.size { result[i - 1] < result[i] }

  last = marks.last() else return []
  marked_rows(marks[..marks.size - 1]) + bits_of(last).map(bit => 64 * (marks.size - 1) + bit)
}
