// Why the sorts lose no entry, and why the counting sort puts words in order.
part of entries

proof fn xor_compares(a: u64, b: u64, shift: Shift) {
  claim ((a ^ b) >> shift == 0) == (a >> shift == b >> shift) by bits
}

proof fn within_range(word: u64, low: u64, high: u64, shift: Shift) {
  require low <= word <= high

  spec base = low & ~low_bits(shift)
  claim base <= word and high_part(word, base, shift) + (low >> shift) == word >> shift by bits
  claim high_part(word, base, shift + ((high >> shift) -% (low >> shift)).bit_width()) == 0 by bits
}

// The bits that one pass of a counting sort goes by.
spec data Digit { base: u64, shift: Int, width: Int }

spec fn Digit.is_valid(self) -> Bool { 0 <= @shift < 64 and 0 <= @width <= max_digit_width }

spec fn Digit.in_word(self, word: u64) -> Int {
  claim 0 <= result and (not @is_valid() or result < 1 << @width)

  if @is_valid() { Int(((word -% @base) >> @shift) & low_bits(@width)) } else { 0 }
}

spec fn Digit.among(self, words: [u64], digit: Int) -> [u64] {
  words.filter(word => @in_word(word) == digit)
}

// The words with lower digits, as a stable sort leaves them.
spec fn Digit.below(self, words: [u64], digit: Int) -> [u64] {
  decreases digit
  claim result.size == words.count(word => @in_word(word) < digit)
  claim every word in result { @in_word(word) < digit and words.has(word) }

  if digit <= 0 { [] } else { @below(words, digit - 1) + @among(words, digit - 1) }
}

// Where the next word with a digit goes, once `done` words have been placed.
spec fn Digit.place(self, from: [u64], done: Int, digit: Int) -> Int {
  @below(from, digit).size + @among(from[..done.clamp(0, from.size)], digit).size
}

spec fn Digit.has_placed(self, from: [u64], done: Int, to: [u64]) -> Bool {
  0 <= done <= from.size and every digit in 0..1 << max(@width, 0) {
    every k, word in @among(from[..done], digit) { to.get(@below(from, digit).size + k) == word }
  }
}

proof fn places_rise(by_digit: Digit, from: [u64], done: Int, low: Int, high: Int) {
  require 0 <= low < high, 0 <= done <= from.size
  claim by_digit.place(from, done, low) <= by_digit.below(from, high).size

  prove from == from[..done] + from[done..]
}

proof fn one_more_placed(by_digit: Digit, from: [u64], at: Int, to: [u64]) {
  require by_digit.is_valid(),
    0 <= at < from.size,
    to.size == from.size,
    by_digit.has_placed(from, at, to)

  spec place = by_digit.place(from, at, by_digit.in_word(from[at]))
  claim place < to.size and by_digit.has_placed(from, at + 1, to.with_item_at(place, from[at]))

  own = by_digit.in_word(from[at])
  places_rise(by_digit, from, at + 1, own, own + 1)
  prove every digit in 0..1 << by_digit.width {
    every k, word in by_digit.among(from[..at + 1], digit) {
      to.with_item_at(place, from[at]).get(by_digit.below(from, digit).size + k) == word
    }
  } by {
    if digit < own { places_rise(by_digit, from, at, digit, own) }

    // A higher digit's places all come after the new one, as a lower digit's come before it.
    if own < digit { places_rise(by_digit, from, at + 1, own, digit) }
  }
}

proof fn placed_below(by_digit: Digit, from: [u64], to: [u64], digit: Int) {
  require by_digit.is_valid(),
    by_digit.has_placed(from, from.size, to),
    0 <= digit <= 1 << by_digit.width
  decreases digit
  claim by_digit.below(from, digit).is_prefix_of(to)

  if digit > 0 { placed_below(by_digit, from, to, digit - 1) }
}

proof fn counts_below(by_digit: Digit, from: [u64], digit: Int, word: u64) {
  decreases digit
  claim by_digit.below(from, digit).count_of(word)
    == if by_digit.in_word(word) < digit { from.count_of(word) } else { 0 }

  if digit > 0 { counts_below(by_digit, from, digit - 1, word) }
}

proof fn digit_decides(by_digit: Digit, a: u64, b: u64) {
  require by_digit.is_valid(), by_digit.base <= a, by_digit.base <= b
  require high_part(a, by_digit.base, by_digit.shift + by_digit.width)
    == high_part(b, by_digit.base, by_digit.shift + by_digit.width)
  claim if by_digit.in_word(a) < by_digit.in_word(b) { a < b }
  claim if by_digit.in_word(a) == by_digit.in_word(b) {
    high_part(a, by_digit.base, by_digit.shift) == high_part(b, by_digit.base, by_digit.shift)
  }

  (base, shift, width) = (by_digit.base, by_digit.shift, by_digit.width)
  shifts_add(a, base, shift, width)
  shifts_add(b, base, shift, width)
  low_bits_decide(high_part(a, base, shift), high_part(b, base, shift), width)
}

proof fn shifts_add(word: u64, base: u64, shift: Shift, width: Shift) {
  claim high_part(word, base, shift + width) == high_part(word, base, shift) >> width by bits
}

proof fn low_bits_decide(a: u64, b: u64, width: Shift) {
  require a >> width == b >> width
  claim (a < b) == (a & low_bits(width) < b & low_bits(width)) by bits
  claim (a == b) == (a & low_bits(width) == b & low_bits(width)) by bits
}

proof fn ties_below(by_digit: Digit, from: [u64], digit: Int) {
  require by_digit.is_valid(), every word in from { by_digit.base <= word }
  require has_ties_in_order(from, by_digit.base, by_digit.shift)
  decreases digit
  claim has_ties_in_order(
    by_digit.below(from, digit),
    by_digit.base,
    by_digit.shift + by_digit.width,
  )

  if digit <= 0 { return }
  ties_below(by_digit, from, digit - 1)
  (base, end) = (by_digit.base, by_digit.shift + by_digit.width)
  (all, last) = (by_digit.below(from, digit), by_digit.among(from, digit - 1))
  prove every j, later in all {
    every i in 0..j {
      all[i] <= later or high_part(all[i], base, end) != high_part(later, base, end)
    }
  } by {
    if high_part(all[i], base, end) == high_part(later, base, end) {
      digit_decides(by_digit, all[i], later)
    }
  }
}

proof fn all_placed(by_digit: Digit, from: [u64], to: [u64]) {
  require by_digit.is_valid(), by_digit.has_placed(from, from.size, to), to.size == from.size
  require every word in from { by_digit.base <= word }
  claim is_permutation(to, from)
  claim if has_ties_in_order(from, by_digit.base, by_digit.shift) {
    has_ties_in_order(to, by_digit.base, by_digit.shift + by_digit.width)
  }

  count = 1 << by_digit.width
  placed_below(by_digit, from, to, count)
  prove to == by_digit.below(from, count)
  prove every word in to + from { to.count_of(word) == from.count_of(word) } by {
    counts_below(by_digit, from, count, word)
  }

  if has_ties_in_order(from, by_digit.base, by_digit.shift) { ties_below(by_digit, from, count) }
}

spec fn Entries.is_flat(self, plane: Int, start: Int, end: Int) -> Bool {
  words = @planes.get(plane) else return false
  0 <= start <= end <= words.size and every at in start..end { words[at] == words[start] }
}

spec fn positions_in(tags: [u64], width: Shift) -> [Int] {
  tags.map(tag => Int(tag & low_bits(width)))
}

// The words from `start` on are those that were at these distances from there.
spec fn is_moved(words: [u64], before: [u64], start: Int, order: [Int]) -> Bool {
  words.size == before.size and 0 <= start <= words.size - order.size and every at, word in words {
    before.get(if start <= at < start + order.size { start + order[at - start] } else { at })
      == word
  }
}

proof fn tag_has_position(high: u64, width: Shift, position: u64) {
  claim if position < 1 << width {
    ((high <<% width) | position) & low_bits(width) == position
  } by bits
}

proof fn tags_are_positions(tags: [u64], unsorted: [u64], width: Shift) {
  require is_permutation(tags, unsorted), every i, tag in unsorted { tag & low_bits(width) == i }
  claim is_permutation(positions_in(tags, width), range_list(0, unsorted.size))

  prove positions_in(unsorted, width) == range_list(0, unsorted.size)
}

proof fn part_moved(after: Entries, before: Entries, start: Int, end: Int) {
  require before.is_whole(),
    after.planes.size == before.planes.size,
    after.has_count(before.planes[0].size)
  require 0 <= start <= end <= before.planes[0].size
  require is_permutation(after.listed(start, end), before.listed(start, end))
  require every at in 0..before.planes[0].size {
    start <= at < end or after.words(at) == before.words(at)
  }

  claim after.is_reordering(before, start, end)

  count = before.planes[0].size
  (head, tail) = (before.listed(0, start), before.listed(end, count))
  prove after.listed(0, count) == head + after.listed(start, end) + tail
  prove before.listed(0, count) == head + before.listed(start, end) + tail
}

proof fn planes_moved(after: Entries, before: Entries, start: Int, order: [Int]) {
  require after.planes.size == before.planes.size, is_permutation(order, range_list(0, order.size))
  require every k, words in after.planes { is_moved(words, before.planes[k], start, order) }
  claim if before.is_whole() { after.is_reordering(before, start, start + order.size) }

  if not before.is_whole() { return }
  end = start + order.size

  prove after.listed(start, end) == order.map(from => before.words(start + from))
  prove before.listed(start, end)
    == range_list(0, order.size).map(from => before.words(start + from))
  part_moved(after, before, start, end)
}

proof fn one_plane_moved(after: Entries, before: Entries, start: Int, end: Int) {
  require after.planes.size == 1,
    before.planes.size == 1,
    after.planes[0].size == before.planes[0].size
  require 0 <= start <= end <= before.planes[0].size
  require is_permutation(after.planes[0][start..end], before.planes[0][start..end])
  require every at, word in after.planes[0] { start <= at < end or word == before.planes[0][at] }
  claim after.is_reordering(before, start, end)

  (sorted, given) = (after.planes[0][start..end], before.planes[0][start..end])
  prove after.listed(start, end) == sorted.map(word => alone(word))
  prove before.listed(start, end) == given.map(word => alone(word))
  part_moved(after, before, start, end)
}

spec fn alone(word: u64) -> [u64] { [word] }

proof fn planes_swapped(after: Entries, before: Entries, a: Size, b: Size) {
  require after.planes.size == before.planes.size
  require every k, words in before.planes {
    max(a, b) < words.size and after.planes[k] == words.swapped(a, b)
  }

  claim if before.is_whole() { after.is_reordering(before, min(a, b), max(a, b) + 1) }

  if not before.is_whole() { return }
  count = before.planes[0].size

  prove after.listed(0, count) == before.listed(0, count).swapped(a, b)
}
