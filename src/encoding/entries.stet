// Entries that are a few 64-bit words each, and are ordered by their first word, then their second,
// and so on. Each word has a list of its own, called a plane, so a loop only handles plain numbers.
import cpu/simd512
import sorted/numbers
import ./packing { low_bits, range_of }

part proofs/entries

const max_digit_width = 11
const max_insertion_count = 8

pub data Entries { planes: List<List<u64>> }

pub spec fn Entries.words(self, at: Int) -> [u64] { @planes.map(plane => plane.get(at) else 0) }

pub spec fn Entries.has_count(self, count: Int) -> Bool {
  @planes.size > 0 and every plane in @planes { plane.size == count }
}

// It has the other's entries, each as many times, and only those from `start` to `end` have moved.
spec fn Entries.is_reordering(self, other: Entries, start: Int, end: Int) -> Bool {
  count = other.planes.first()?.size else 0
  @planes.size == other.planes.size
    and @has_count(count)
    and is_permutation(@listed(0, count), other.listed(0, count))
    and every at in 0..count { start <= at < end or @words(at) == other.words(at) }
}

spec fn Entries.listed(self, start: Int, end: Int) -> [[u64]] {
  range_list(start, end).map(at => @words(at))
}

spec fn Entries.is_whole(self) -> Bool { @has_count(@planes.first()?.size else 0) }

// The order of entries.
pub spec fn is_lower(a: [u64], b: [u64]) -> Bool {
  any plane in 0..min(a.size, b.size) {
    a[plane] < b[plane] and every i in 0..plane { a[i] == b[i] }
  }
}

// Where an entry's first few fields end: they take the earlier planes, and this one's bits from
// `shift` up.
pub data Boundary { plane: Size, shift: Shift }

pub spec fn Boundary.joins(self, a: [u64], b: [u64]) -> Bool {
  @plane < min(a.size, b.size)
    and a[@plane] >> @shift == b[@plane] >> @shift
    and every i in 0..@plane { a[i] == b[i] }
}

// Returns the lowest words that agree with these up to the boundary.
pub fn Boundary.start_of(self, words: [u64]) -> List<u64> {
  List.filled_by(words.size, plane => {
    if plane < @plane {
      words[plane]
    } else if plane == @plane {
      words[plane] & ~low_bits(@shift)
    } else {
      0
    }
  })
}

pub type Shift = Int where 0 <= it < 64

pub fn Entries.new(plane_count: Size, count: Size = 0) -> Entries {
  Entries { planes: List.filled_by(plane_count, _ => List.filled(count, u64(0))) }
}

pub fn Entries.count(self) -> Size { @planes[0].size }

pub fn Entries.entry(self, at: Size) -> List<u64> { @planes.map(plane => plane[at]) }

pub fn Entries.copy_entry(self, at: Size, edit words: List<u64>) {
  claim words == @words(at)

  words.clear()
  for plane in @planes { words.push(plane[at]) }
}

pub fn Entries.part(self, start: Size, end: Size) -> Entries {
  claim result.planes.size == @planes.size
  claim every i, plane in @planes { result.planes[i] == plane[start..end] }

  Entries { planes: @planes.map(plane => copy plane[start..end]) }
}

pub fn Entries.extend(edit self, other: Entries, start: Size, end: Size) {
  claim @planes.size == old @planes.size
  claim every i, plane in other.planes { @planes[i] == (old @planes)[i] + plane[start..end] }

  for i, plane in other.planes { @planes[i].extend(plane[start..end]) }
}

pub fn Entries.reserve(edit self, count: Size) {
  for edit plane in @planes { plane.reserve(count) }
}

pub fn Entries.is_before(self, a: Size, b: Size) -> Bool {
  claim result == is_lower(@words(a), @words(b))

  for i, plane in @planes {
    invariant every k in 0..i { @words(a)[k] == @words(b)[k] }

    if plane[a] != plane[b] { return plane[a] < plane[b] }
  }

  false
}

// Says whether an entry comes before the one that has these words.
pub fn Entries.is_below(self, at: Size, words: [u64]) -> Bool {
  claim result == is_lower(@words(at), words)

  for i, plane in @planes {
    if plane[at] != words[i] { return plane[at] < words[i] }
  }

  false
}

pub fn Entries.agree(self, a: Size, b: Size, up_to: Boundary) -> Bool {
  claim result == up_to.joins(@words(a), @words(b))

  last = @planes[up_to.plane]
  proof xor_compares(@words(a)[up_to.plane], @words(b)[up_to.plane], up_to.shift)
  (last[a] ^ last[b]) >> up_to.shift == 0
    and @planes[..up_to.plane].all(plane => plane[a] == plane[b])
}

// Returns how many entries are below the one with these words. They have to be sorted.
pub fn Entries.count_below(self, words: [u64]) -> Size {
  first_failing(0, @count(), at => @is_below(at, words))
}

// Returns the end of the entries that agree with this one up to a boundary, which are together.
pub fn Entries.end_of_group(self, at: Size, group: Boundary) -> Size {
  var step = 16
  while at + step < @count() and @agree(at, at + step, group) { step *= 4 }
  first_failing(at + 1, min(at + step, @count()), other => @agree(at, other, group))
}

inline fn first_failing(start: Size, end: Size, passes: fn(Size) -> Bool) -> Size {
  var low = start, high = end
  while low < high {
    middle = (low + high) / 2
    (low, high) = if passes(middle) { (middle + 1, high) } else { (low, middle) }
  }

  low
}

// The lists that sorting works in, which are kept from one call to the next.
pub data Scratch { tags: List<u64> = [], spare: List<u64> = [] }

// Sorts the entries from `start` to `end`. Those that agree up to `key` have to be in order
// already, as a table's rows are if the row's number comes next. So those bits needn't be sorted.
pub fn Entries.sort(edit self, start: Size, end: Size, key: Boundary, edit scratch: Scratch) {
  claim if (old self).is_whole() { @is_reordering(old self, start, end) }

  if @planes.size == 1 {
    sort_words(edit @planes[0][start..end], key.shift, edit scratch.spare)
    proof one_plane_moved(self, old self, start, end)
    return
  }

  if end - start <= max_insertion_count { return @sort_few(start, end) }
  for plane in 0..key.plane + 1 {
    // A plane is passed over only if its words are all the same, so it needn't be rearranged.
    invariant plane > key.plane or every k in 0..plane { @is_flat(k, start, end) }

    shift = if plane == key.plane { key.shift } else { 0 }
    (low, high) = range_of(@planes[plane][start..end])
    width = ((high >> shift) - (low >> shift)).bit_width()
    if width == 0 { continue }

    // A tag has as many of the highest bits that differ as there's room for, and then a position.
    position_width = (end - start).bit_width()
    dropped = max(width + position_width - 63, 0)
    scratch.tags.grow_to(end - start, 0)
    edit tags = scratch.tags[..end - start]
    make_tags(@planes[plane][start..end], low, shift + dropped, position_width, edit tags)
    spec unsorted = tags
    sort_words(edit tags, position_width, edit scratch.spare)
    proof tags_are_positions(tags, unsorted, position_width)
    @rearrange(plane, start, end, tags, position_width, edit scratch.spare)
    if plane < key.plane or dropped > 0 {
      @sort_ties(start, end, Boundary { plane, shift: shift + dropped }, key, edit scratch)
    }

    return
  }
}

// Puts entries in the order of their tags. They all have the same words in the earlier planes.
inline fn Entries.rearrange(
  edit self,
  first_plane: Size,
  start: Size,
  end: Size,
  tags: [u64],
  position_width: Shift,
  edit spare: List<u64>,
) {
  proved require start <= end and every k in 0..first_plane { @is_flat(k, start, end) }
  proved require is_permutation(positions_in(tags, position_width), range_list(0, end - start))
  claim if (old self).is_whole() { @is_reordering(old self, start, end) }

  spec order = positions_in(tags, position_width)
  for plane in first_plane..@planes.size {
    rearrange_words(edit @planes[plane][start..end], tags, position_width, edit spare)
  }

  proof planes_moved(self, old self, start, order)
}

// Sorts each stretch of entries that agree in the bits that have just been sorted.
fn Entries.sort_ties(
  edit self,
  start: Size,
  end: Size,
  sorted: Boundary,
  key: Boundary,
  edit scratch: Scratch,
) {
  claim if (old self).is_whole() { @is_reordering(old self, start, end) }

  var from = start
  while @find_tie(from, end, sorted) is some((first, after)) {
    invariant from >= start and if (old self).is_whole() { @is_reordering(old self, start, end) }

    @sort(first, after, key, edit scratch)
    from = after
  }
}

pub spec fn Entries.ties_at(self, at: Int, boundary: Boundary) -> Bool {
  words = @planes.get(boundary.plane) else return false
  0 < at < words.size and words[at - 1] >> boundary.shift == words[at] >> boundary.shift
}

// Finds the next stretch of several entries whose words in the boundary's plane agree up to it.
pub fn Entries.find_tie(self, from: Size, end: Size, boundary: Boundary) -> (Size, Size)? {
  spec first = if result is some(tie) { tie.0 } else { end }
  spec after = if result is some(tie) { tie.1 } else { end }
  claim if result is not none { from <= first and first + 2 <= after <= end }

  // It passes over no tie, and doesn't stop in the middle of one.
  claim every i in from + 1..min(after + 1, end) { @ties_at(i, boundary) == (first < i < after) }

  words = @planes[boundary.plane][..end]
  shift = boundary.shift
  for i in from + 1..words.size {
    if (words[i - 1] ^ words[i]) >> shift != 0 { continue }
    var after = i + 1
    while after < words.size and (words[after] ^ words[i]) >> shift == 0 { after += 1 }
    return (i - 1, after)
  }

  none
}

fn Entries.sort_few(edit self, start: Size, end: Size) {
  claim if (old self).is_whole() { @is_reordering(old self, start, end) }

  for next in start + 1..end {
    invariant if (old self).is_whole() { @is_reordering(old self, start, end) }

    var at = next
    while at > start and @is_before(at, at - 1) {
      @swap(at - 1, at)
      at -= 1
    }
  }
}

inline fn Entries.swap(edit self, a: Size, b: Size) {
  claim if (old self).is_whole() { @is_reordering(old self, min(a, b), max(a, b) + 1) }

  for edit plane in @planes { plane.swap(a, b) }
  proof planes_swapped(self, old self, a, b)
}

simd fn make_tags(words: [u64], low: u64, shift: Shift, position_width: Shift, edit tags: [u64]) {
  require tags.size == words.size
  claim if words.size <= 1 << position_width {
    every i, tag in tags { tag & low_bits(position_width) == i }
  }

  simd512.enable()
  for i in 0..words.size {
    proof tag_has_position((words[i] >> shift) -% (low >> shift), position_width, u64(i))
    tags[i] = (((words[i] >> shift) -% (low >> shift)) <<% position_width) | u64(i)
  }
}

fn rearrange_words(edit words: [u64], tags: [u64], position_width: Shift, edit spare: List<u64>) {
  require tags.size == words.size
  claim every i, from in positions_in(tags, position_width) { (old words).get(from) == words[i] }

  spare.grow_to(words.size, 0)
  edit before = spare[..words.size]
  before.copy_from(words)
  mask = low_bits(position_width)
  for i, tag in tags { words[i] = before[Int(tag & mask)] }
}

// Of two words whose distances from `base` are the same from `shift` up, the lower comes first.
spec fn has_ties_in_order(words: [u64], base: u64, shift: Int) -> Bool {
  every j, later in words {
    every i in 0..j {
      words[i] <= later or high_part(words[i], base, shift) != high_part(later, base, shift)
    }
  }
}

spec fn high_part(word: u64, base: u64, shift: Int) -> u64 {
  if 0 <= shift < 64 { (word -% base) >> shift } else { 0 }
}

// Sorts words, of which those that are the same from `shift` up are in order already.
fn sort_words(edit words: [u64], shift: Shift, edit spare: List<u64>) {
  claim is_permutation(words, old words)
  claim if has_ties_in_order(old words, 0, shift) {
    every i in 1..words.size { words[i - 1] <= words[i] }
  }

  if words.size < 512 or words.size >= 1 << 32 { return numbers.sort_u64s(edit words) }
  (low, high) = range_of(words)
  width = ((high >> shift) - (low >> shift)).bit_width()
  spec aligned = low & ~low_bits(shift)
  prove every word in words {
    aligned <= word
      and high_part(word, aligned, shift) + (low >> shift) == word >> shift
      and high_part(word, aligned, shift + width) == 0
  } by {
    within_range(word, low, high, shift)
  }

  prove if has_ties_in_order(words, 0, shift) { has_ties_in_order(words, aligned, shift) }
  if width == 0 { return }
  digit_width = if width <= max_digit_width { width } else { width.ceil_div(2) }
  if digit_width > max_digit_width or (1 << digit_width) > words.size / 2 {
    return numbers.sort_u64s(edit words)
  }

  spare.grow_to(words.size, 0)
  edit other = spare[..words.size]
  base = low & ~low_bits(shift)
  sort_by_digit(words, edit other, base, shift, digit_width)
  if digit_width == width { return words.copy_from(other) }
  sort_by_digit(other, edit words, base, shift + digit_width, width - digit_width)
}

// A stable counting sort, by `width` bits of each word's distance from `base`.
simd fn sort_by_digit(from: [u64], edit to: [u64], base: u64, shift: Shift, width: Int) {
  require width <= max_digit_width
  proved require to.size == from.size < 1 << 32
    and width >= 0
    and every word in from { base <= word }
  claim is_permutation(to, from)
  claim if has_ties_in_order(from, base, shift) { has_ties_in_order(to, base, shift + width) }

  spec by_digit = Digit { base, shift, width }
  var places = [u32(0); 1 << max_digit_width]
  mask = low_bits(width) & ((1 << max_digit_width) - 1)
  prove mask == low_bits(width)
  for i, word in from {
    invariant every d in 0..1 << max_digit_width { places[d] == by_digit.among(from[..i], d).size }

    places[Int(((word -% base) >> shift) & mask)] +%= 1
  }

  var total: u32 = 0
  for digit in 0..1 << width {
    invariant total == by_digit.below(from, digit).size
    invariant every d in 0..1 << width {
      places[d]
        == if d < digit { by_digit.below(from, d).size } else { by_digit.among(from, d).size }
    }

    (places[digit], total) = (total, total + places[digit])
  }

  for i, word in from {
    invariant every d in 0..1 << width { places[d] == by_digit.place(from, i, d) }

    // The words so far are at the starts of their digits' places, in the order that they came.
    invariant by_digit.has_placed(from, i, to)

    proof one_more_placed(by_digit, from, i, to)
    digit = Int(((word -% base) >> shift) & mask)
    place = places[digit]
    to[place] = word
    places[digit] = place +% 1
  }

  proof all_placed(by_digit, from, to)
}
