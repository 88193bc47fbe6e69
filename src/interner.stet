// Numbers the distinct cells of a column, in the order that they first come.
import ./cells { Strip, padding }
import ./sort_buffer { SortBuffer }
import ./texts { Texts }

pub const max_cell_size = 1024

const header_size = 8
const cached_slot_count = 1 << 14  // With more slots than this, a lookup is worth prefetching.
const multiplier: u64 = 0x9e37_79b9_7f4a_7c15
const low_half: u64 = 0xffff_ffff

// A cell's mask is `padding` bytes of this, from `padding - size` on.
const mask_bytes: List<u8> =
  List.filled_by(2 * padding, i => if i < padding { u8(0xff) } else { 0 })

pub type Interner {
  // A slot is 0, or has the high half of a cell's hash and then where its record begins.
  slots: List<u64> = List.filled(16, u64(0)),
  shift: Int = 60,  // What's left of a hash after this shift is its first slot.

  // A record has a cell's size and its id, and then the cell. None begins at 0.
  records: List<u8> = List.filled(1 + padding, u8(0)),
  used_count: Size = 0,
  pub readonly next_id: Size,
}

pub fn Interner.new(first_id: Size = 0) -> Interner { Interner { next_id: first_id } }

pub fn Interner.byte_count(self) -> Size { @records.size }

inline fn mix(hash: u64, word: u64) -> u64 { (hash.rotate_left(26) +% word) *% multiplier }

// It begins with the last word, so zeros after a cell leave its hash the same.
fn hash_of(cell: [u8]) -> u64 {
  var hash: u64 = 0
  for i in reverse 0..cell.size.ceil_div(8) { hash = mix(hash, cell[8 * i..].load_le64_padded()) }
  hash
}

inline fn Interner.cell_at(self, record: Size) -> [u8] {
  @records[record + header_size..record + header_size + Int(@records.load_le32(record))]
}

// Returns the slot that has this cell, or the empty one where it belongs.
fn Interner.slot_for(self, cell: [u8], hash: u64) -> Size {
  var at = Int(hash >> @shift)
  loop {
    slot = @slots[at]
    if slot == 0 or ((slot ^ hash) >> 32 == 0 and @cell_at(Int(slot & low_half)) == cell) {
      return at
    }

    at = (at + 1) & (@slots.size - 1)
  }
}

fn Interner.id_in(self, slot: u64) -> u64 { @records.load_le32(Int(slot & low_half) + 4) }

// Returns the cell's id, which is the next one if it's new.
pub fn Interner.add(edit self, cell: [u8]) -> u64 {
  hash = hash_of(cell)
  at = @slot_for(cell, hash)
  if @slots[at] != 0 { return @id_in(@slots[at]) }

  record = @records.size - padding
  @slots[at] = (hash & ~low_half) | u64(u32(record))
  @records.grow_by(header_size + cell.size, 0)
  @records.store_le32(record, u32(cell.size))
  @records.store_le32(record + 4, u32(@next_id))
  @records[record + header_size..record + header_size + cell.size].copy_from(cell)
  @next_id += 1
  @used_count += 1
  @make_room()
  u64(@next_id - 1)
}

// A small table is kept emptier, since there a collision costs more than the rest of a lookup.
fn Interner.make_room(edit self) {
  var size = @slots.size
  while @used_count * (if size < cached_slot_count { 8 } else { 2 }) > size { size *= 2 }
  if size == @slots.size { return }
  before = replace(edit @slots, List.filled(size, u64(0)))
  @shift = 64 - size.trailing_zeros()
  @put_slots(before, 0)
}

fn Interner.put_slots(edit self, slots: [u64], moved_by: Size) {
  for slot in slots {
    if slot == 0 { continue }
    var at = Int(slot >> @shift)
    while @slots[at] != 0 { at = (at + 1) & (@slots.size - 1) }
    @slots[at] = (slot & ~low_half) | u64(u32(Int(slot & low_half) + moved_by))
  }
}

// Takes in cells that this one doesn't have, and whose ids go on from its own.
pub fn Interner.absorb(edit self, later: Interner) {
  require later.next_id == @next_id + later.used_count

  @next_id = later.next_id
  @used_count += later.used_count
  @make_room()
  @records.truncate(@records.size - padding)
  @put_slots(later.slots, @records.size - 1)
  @records.extend(later.records[1..])
}

// Puts each cell's id in `ids`, and passes on the rows of those that have none.
pub fn Interner.look_up(self, strip: Strip, longest: Size, edit ids: [u64], on_missing: fn(Size)) {
  require ids.size == strip.count

  if longest <= 8 {
    @look_up_short(strip, 1, edit ids, on_missing)
  } else if longest <= 16 {
    @look_up_short(strip, 2, edit ids, on_missing)
  } else if longest <= 32 {
    @look_up_short(strip, 4, edit ids, on_missing)
  } else {
    for row in 0..strip.count {
      ids[row] = @find(strip.cell(row)) else {
        on_missing(row)
        continue
      }
    }
  }
}

fn Interner.find(self, cell: [u8]) -> u64? {
  slot = @slots[@slot_for(cell, hash_of(cell))]
  if slot == 0 { none } else { @id_in(slot) }
}

// The same, for cells of up to `word_count` words, which it handles with no branch on their sizes.
inline fn Interner.look_up_short(
  self,
  strip: Strip,
  word_count: Size,
  edit ids: [u64],
  on_missing: fn(Size),
) {
  slots = @slots[..]
  records = @records[..]
  shift = @shift & 63
  span = 8 * word_count
  is_large = slots.size > cached_slot_count
  for row in 0..ids.size {
    (start, size) = strip.place(row)
    words = strip.text[start..start + span]
    mask = mask_bytes[padding - size..padding - size + span]
    var hash: u64 = 0
    for i in reverse 0..word_count {
      hash = mix(hash, words.load_le64(8 * i) & mask.load_le64(8 * i))
    }

    ids[row] = hash
    if is_large { slots.prefetch(Int(hash >> shift)) }
  }

  // Each hash gives way to the first record that has the same.
  for edit hash in ids {
    var at = Int(hash >> shift)
    while (slots[at] ^ hash) >> 32 != 0 and slots[at] != 0 { at = (at + 1) & (slots.size - 1) }
    hash = slots[at] & low_half
    if is_large {
      records.prefetch(Int(hash))
      records.prefetch(Int(hash) + span)
    }
  }

  for row in 0..ids.size {
    (start, size) = strip.place(row)
    at = Int(ids[row] & low_half)
    if at == 0 {
      on_missing(row)
      continue
    }

    words = strip.text[start..start + span]
    mask = mask_bytes[padding - size..padding - size + span]
    record = records[at..at + header_size + span]
    var difference = u64(record.load_le32(0)) ^ u64(size)
    for i in 0..word_count {
      stored = record.load_le64(header_size + 8 * i)
      difference |= (stored ^ words.load_le64(8 * i)) & mask.load_le64(8 * i)
    }

    ids[row] = record.load_le32(4)
    if difference != 0 {
      if @find(strip.cell(row)) is some(id) { ids[row] = id } else { on_missing(row) }
    }
  }
}

// Returns the cells in the order of their fields, and the position there of each id.
pub fn Interner.into_sorted(take self) -> (Texts, List<u64>) {
  @slots = []
  var buffer = SortBuffer(), entry = List<u8>(), record = 1
  while record < @records.size - padding {
    cell = @cell_at(record)
    entry.clear()
    entry.extend(cell)
    texts.turn_into_field(edit entry, 0)
    entry.put_le32(u32(record))
    buffer.add(entry)
    record += header_size + cell.size
  }

  buffer.sort_from(0)
  var sorted = Texts(), ranks = List.filled(@next_id, u64(0))
  buffer.each_entry(buffer.count(), found => {
    at = Int(found.load_le32(found.size - 4))
    ranks[@records.load_le32(at + 4)] = u64(sorted.count())
    sorted.add(@cell_at(at))
  })

  (sorted, ranks)
}
