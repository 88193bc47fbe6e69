// A list of cells of text, stored without the start that they all share.
import cpu/simd512
import ../loading/cells { Strip, empty_text, first_bytes, padding }
import ./entries { Boundary, Entries, Scratch }
import ./fields
import ./packing

pub type Texts {
  pub readonly prefix: List<u8>? = none,  // It's none until a cell isn't null.
  sizes: List<u64> = [],  // 0 for a null, and otherwise one more than the size of its rest
  rests: List<u8> = [],
}

pub fn Texts.new() -> Texts { Texts {} }

pub fn Texts.count(self) -> Size { @sizes.size }

pub fn Texts.has_null(self) -> Bool { packing.range_of(@sizes).0 == 0 }

// The size of the longest cell, with its prefix.
pub fn Texts.longest(self) -> Size {
  if @prefix is some(prefix) { prefix.size + Int(packing.range_of(@sizes).1) - 1 } else { 0 }
}

pub fn Texts.add(edit self, cell: [u8]) {
  if cell.is_empty() { return @sizes.push(0) }
  if @prefix is none { @prefix = cell }
  known = @prefix else panic("it was just set")
  shared_size = if cell.starts_with(known) { known.size } else { cell.common_prefix(known).size }
  if shared_size < known.size { @shorten_prefix(shared_size) }
  @sizes.push(u64(cell.size - shared_size + 1))
  @rests.extend(cell[shared_size..])
}

pub fn Texts.add_all(edit self, strip: Strip, text: [u8]) {
  var row = 0
  while row < strip.count() {
    if @prefix is some(prefix) {
      row = add_sharing(
        concat([prefix, [u8(0); padding]]),
        strip,
        text,
        row,
        edit @sizes,
        edit @rests,
      )
      if row == strip.count() { return }
    }

    @add(strip.cell(text, row))
    row += 1
  }
}

// Adds cells from row `first` on while they begin with a prefix, and returns the row where it
// stopped.
simd fn add_sharing(
  padded_prefix: [u8],
  strip: Strip,
  text: [u8],
  first: Size,
  edit sizes: List<u64>,
  edit rests: List<u8>,
) -> Size {
  prefix_size = padded_prefix.size - padding
  var to: Size = rests.size
  for row in first..strip.count() {
    (start, size) = (strip.starts[row], Int(strip.sizes[row]))
    if size == 0 {
      sizes.push(0)
      continue
    }

    cell = text[start..start + size + padding]
    var at: Size = 0
    while at < prefix_size <= size {
      same = cells.shared_size(cell[at..], padded_prefix[at..])
      at += same
      if same < padding { break }
    }

    if at < prefix_size {
      rests.truncate(to)
      return row
    }

    rest = cell[prefix_size..]
    if rests.size < to + rest.size { rests.grow_by(rest.size + 4096, 0) }
    for from in 0..size - prefix_size by padding {
      rests[to + from..to + from + padding].copy_from(rest[from..from + padding])
    }

    to += size - prefix_size
    sizes.push(u64(size - prefix_size + 1))
  }

  rests.truncate(to)
  strip.count()
}

// Moves the end of the prefix into each cell's rest.
pub fn Texts.shorten_prefix(edit self, size: Size) {
  edit prefix = @prefix else return
  if size == prefix.size { return }
  moved = prefix.split_off(size)
  var rests = List<u8>(), at = 0
  for edit stored in @sizes {
    if stored == 0 { continue }
    end = at + Int(stored) - 1
    rests.extend(moved)
    rests.extend(@rests[at..end])
    (at, stored) = (end, stored + u64(moved.size))
  }

  @rests = rests
}

pub fn Texts.put(self, edit out: List<u8>) {
  out.put_le_i64(@sizes.size)
  out.put_le_i64(if @prefix is some(prefix) { prefix.size } else { -1 })
  if @prefix is some(prefix) { out.extend(prefix) }
  packing.put(edit out, @sizes)
  out.extend(@rests)
}

// Reads what `put` wrote, which takes the rest of the bytes.
pub fn read(take bytes: List<u8>, start: Size) -> Texts {
  prefix_size = Int.wrap(bytes.load_le64(start + 8))
  var at: Size = start + 16 + max(prefix_size, 0)
  prefix: List<u8>? = if prefix_size < 0 { none } else { copy bytes[start + 16..at] }
  sizes = packing.read(bytes, edit at, Int(bytes.load_le64(start)))
  bytes.remove_range(0, at)
  Texts { prefix, sizes, rests: bytes }
}

// Returns a lane for each width, which has that many of the next bits of each cell's rest. These
// compare as the cells' fields do, and a null has all its bits set.
pub fn Texts.lanes(self, widths: [Int]) -> List<List<u64>> {
  var starts = List.filled(@sizes.size, u64(0)), at: u64 = 0
  for i, stored in @sizes {
    starts[i] = at
    at +%= max(stored, 1) - 1
  }

  List.filled_by(widths.size, i => {
    rests = @rests[min(8 * i, @rests.size)..]
    var lane = starts.map(start => word_at(rests, start))
    spell(edit lane, @sizes, u64(8 * i), 64 - widths[i])
    lane
  })
}

inline fn word_at(bytes: [u8], at: u64) -> u64 {
  bytes.le64(Int.wrap(at)) else bytes[min(Int(at), bytes.size)..].load_le64_padded()
}

// Turns the words at an offset in some rests into those of their fields.
simd fn spell(edit words: [u64], sizes: [u64], offset: u64, dropped: entries.Shift) {
  require sizes.size == words.size

  simd512.enable()
  for i in 0..words.size {
    kept =
      first_bytes(words[i] +% 0x0101_0101_0101_0101, max(sizes[i], offset +% 1) -% (offset +% 1))
    words[i] = (if sizes[i] == 0 { u64.max_value() } else { kept.swap_bytes() }) >> dropped
  }
}

// Texts that can be read in any order.
pub type Dictionary { pub readonly texts: Texts, starts: List<Size> }

pub fn Dictionary.new(take texts: Texts = Texts {}) -> Dictionary {
  var starts = List.filled(texts.sizes.size, Size(0)), at = 0
  for i, stored in texts.sizes {
    starts[i] = at
    at += max(Int(stored) - 1, 0)
  }

  Dictionary { texts, starts }
}

pub fn Dictionary.count(self) -> Size { @starts.size }

spec fn Dictionary.cell_at(self, position: Int) -> [u8] {
  (stored, start) = (@texts.sizes.get(position) else 0, @starts.get(position) else 0)
  if stored == 0 or start + stored - 1 > @texts.rests.size { return [] }
  (@texts.prefix else []) + @texts.rests[start..start + stored - 1]
}

spec fn field_of_cell(cell: [u8]) -> [u8] {
  first = cell.first() else return fields.field_of(:null)
  if first == empty_text { [0] } else { cell.map(byte => byte +% 1) + [0] }
}

pub spec fn Dictionary.field_at(self, position: Int) -> [u8] { field_of_cell(@cell_at(position)) }

pub fn Dictionary.put_cell(self, position: Size, edit out: List<u8>) {
  claim out == old out + @cell_at(position)

  stored = Int(@texts.sizes[position])
  if stored == 0 { return }
  out.extend(@texts.prefix else panic("a cell isn't null"))
  out.extend(@texts.rests[@starts[position]..@starts[position] + stored - 1])
}

pub fn Dictionary.put_field(self, position: Size, edit out: List<u8>) {
  claim out == old out + @field_at(position)

  start = out.size
  @put_cell(position, edit out)
  turn_into_field(edit out, start)
}

// Turns the cell at the end of `out` into a field.
fn turn_into_field(edit out: List<u8>, start: Size) {
  claim out == (old out)[..start] + field_of_cell((old out)[start..])

  if out.size == start { return fields.put_null(edit out) }
  if out[start] == empty_text { out.truncate(start) }
  for edit byte in out[start..] { byte += 1 }
  out.push(0)
}

fn Dictionary.rest(self, position: Size) -> [u8] {
  @texts.rests[@starts[position]..@starts[position] + max(Int(@texts.sizes[position]) - 1, 0)]
}

// Returns the texts in the order of their fields, and each one's position there. They're distinct.
pub fn Dictionary.sorted(self) -> (Texts, List<u64>) {
  count = @count()
  lane_count =
    (@texts.longest() - (@texts.prefix?.size else 0)).ceil_div(8).clamp(1, max_sorted_lane_count)
  var keys = Entries { planes: @texts.lanes(List.filled(lane_count, 64)) }
  var scratch = Scratch {}
  keys.planes.push(List.filled_by(count, i => u64(i)))
  key = Boundary { plane: lane_count - 1, shift: 0 }
  keys.sort(0, count, key, edit scratch)

  var order = keys.planes[lane_count].take(), start = 0
  while start < count {
    var end = start + 1
    while end < count and keys.agree(start, end, key) { end += 1 }
    if end > start + 1 {
      order[start..end].sort_with((a, b) => @rest(Int(a)) < @rest(Int(b)))
    }

    start = end
  }

  var ordered = Texts { prefix: @texts.prefix }, ranks = keys.planes[0].take()
  ordered.sizes = order.map(position => @texts.sizes[Int(position)])
  ordered.rests.reserve(@texts.rests.size)
  for rank, position in order {
    if order.get(rank + 32) is some(later) { @starts.prefetch(Int(later)) }
    if order.get(rank + 16) is some(later) { @texts.rests.prefetch(@starts[Int(later)]) }
    from = @starts[Int(position)]
    ordered.rests.extend(@texts.rests[from..from + max(Int(ordered.sizes[rank]) - 1, 0)])
    ranks[Int(position)] = u64(rank)
  }

  (ordered, ranks)
}

const max_sorted_lane_count = 2  // Texts that agree for longer are sorted by comparing them.

// Returns the texts with the same positions, but with only the prefix of those that aren't kept.
pub fn Dictionary.keeping(self, is_kept: [Bool]) -> Texts {
  var kept = Texts { prefix: @texts.prefix }
  for i, stored in @texts.sizes {
    if is_kept[i] and stored > 0 {
      kept.rests.extend(@texts.rests[@starts[i]..@starts[i] + Int(stored) - 1])
    }

    kept.sizes.push(if is_kept[i] { stored } else { min(stored, 1) })
  }

  kept
}
