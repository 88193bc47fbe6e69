// Numbers the distinct cells of a column, in the order that they first come.
import cpu/simd512
import ../encoding/entries
import ../encoding/texts { Texts }
import ./cells { Strip, padding }

pub const max_cell_size = 1024

const header_size = 8
const cached_slot_count = 1 << 14  // With more slots than this, a lookup is worth prefetching.
const multiplier: u64 = 0x9e37_79b9_7f4a_7c15
const low_half: u64 = 0xffff_ffff

pub type Interner {
  // A slot is 0, or has the high half of a cell's hash and then where its record begins.
  slots: List<u64> = List.filled(16, u64(0)),
  shift: entries.Shift = 60,  // What's left of a hash after this shift is its first slot.

  // A record has a cell's size and its id, and then the cell. The one at 0 matches no cell.
  records: List<u8> = List.filled(header_size + padding, u8(0xff)),
  starts: List<u32> = [],  // of the records, in order of id
  pub readonly next_id: Size,
}

pub fn Interner.new(first_id: Size = 0) -> Interner { Interner { next_id: first_id } }

pub fn Interner.memory(self) -> Size { @records.size + 8 * @slots.size }

inline fn mix(hash: u64, word: u64) -> u64 { (hash.rotate_left(26) +% word) *% multiplier }

// It begins with the last word, so zeros after a cell leave its hash the same.
fn hash_of(cell: [u8]) -> u64 {
  var hash: u64 = 0
  for i in reverse 0..cell.size.ceil_div(8) { hash = mix(hash, cell[8 * i..].load_le64_padded()) }
  hash
}

inline fn Interner.cell_at(self, record: Size) -> [u8] {
  @records[record + header_size..record + header_size + Int(@records.load_le32(record))]
}

pub fn Interner.cell_of(self, id: Size) -> [u8] {
  @cell_at(@starts[id - (@next_id - @starts.size)])
}

// Returns the slot that has this cell, or the empty one where it belongs.
fn Interner.slot_for(self, cell: [u8], hash: u64) -> Size {
  var at = Int(hash >> @shift)
  loop {
    slot = @slots[at]
    if slot == 0 or ((slot ^ hash) >> 32 == 0 and @cell_at(Int(slot & low_half)) == cell) {
      return at
    }

    at = (at + 1) & (@slots.size - 1)
  }
}

fn Interner.id_in(self, slot: u64) -> u64 { @records.load_le32(Int(slot & low_half) + 4) }

// Cells that an interner didn't have.
pub type Missing { bytes: List<u8> = [], ends: List<Size> = [], hashes: List<u64> = [] }

pub fn Missing.new() -> Missing { Missing {} }

pub fn Missing.add(edit self, cell: [u8]) {
  @bytes.extend(cell)
  @ends.push(@bytes.size)
  @hashes.push(hash_of(cell))
}

pub fn Missing.cell(self, position: Size) -> [u8] {
  @bytes[(@ends.get(position - 1) else 0)..@ends[position]]
}

// Returns each cell's id, which is the next one if it's new.
pub fn Interner.add_all(edit self, missing: Missing) -> List<u64> {
  var ids = List<u64>(), start = 0
  for i, end in missing.ends {
    if missing.hashes.get(i + 12) is some(hash) { @slots.prefetch(Int(hash >> @shift)) }
    if missing.hashes.get(i + 6) is some(hash) {
      @records.prefetch(Int(@slots[Int(hash >> @shift)] & low_half))
    }

    ids.push(@add(missing.bytes[start..end], missing.hashes[i]))
    start = end
  }

  ids
}

fn Interner.add(edit self, cell: [u8], hash: u64) -> u64 {
  at = @slot_for(cell, hash)
  if @slots[at] != 0 { return @id_in(@slots[at]) }

  record = @records.size - padding
  @slots[at] = (hash & ~low_half) | u64(u32(record))
  @records.grow_by(header_size + cell.size, 0)
  @records.store_le32(record, u32(cell.size))
  @records.store_le32(record + 4, u32(@next_id))
  @records[record + header_size..record + header_size + cell.size].copy_from(cell)
  @next_id += 1
  @starts.push(u32(record))
  @make_room()
  u64(@next_id - 1)
}

// A small table is kept emptier, since there a collision costs more than the rest of a lookup.
fn Interner.make_room(edit self) {
  var size = @slots.size
  while @starts.size * (if size < cached_slot_count { 8 } else { 2 }) > size { size *= 2 }
  if size == @slots.size { return }
  before = replace(edit @slots, List.filled(size, u64(0)))
  @shift = 64 - size.trailing_zeros()
  @put_slots(before, 0)
}

fn Interner.put_slots(edit self, slots: [u64], moved_by: Size) {
  for slot in slots {
    if slot == 0 { continue }
    var at = Int(slot >> @shift)
    while @slots[at] != 0 { at = (at + 1) & (@slots.size - 1) }
    @slots[at] = (slot & ~low_half) | u64(u32(Int(slot & low_half) + moved_by))
  }
}

// Takes in cells that this one doesn't have, and whose ids go on from its own.
pub fn Interner.absorb(edit self, later: Interner) {
  require later.next_id == @next_id + later.starts.size

  @next_id = later.next_id
  @records.truncate(@records.size - padding)
  moved_by = @records.size - header_size
  for start in later.starts { @starts.push(u32(Int(start) + moved_by)) }
  @make_room()
  @put_slots(later.slots, moved_by)
  @records.extend(later.records[header_size..])
}

// Puts each cell's id in `ids`, and returns the rows of those that have none.
pub fn Interner.look_up(self, edit strip: Strip, text: [u8], edit ids: [u64]) -> List<Size> {
  require ids.size == strip.count()

  var rows = List<Size>()
  if strip.longest > padding {
    rows = List.filled_by(ids.size, row => row)
  } else {
    hash_all(edit strip, text, edit ids)
    find_records(@slots, @shift, @records, edit ids)
    read_ids(@records, strip.starts, strip.sizes, text, edit ids, edit rows)
  }

  rows.retain(row => {
    cell = strip.cell(text, row)
    slot = @slots[@slot_for(cell, hash_of(cell))]
    if slot != 0 { ids[row] = @id_in(slot) }
    slot == 0
  })

  rows
}

// Gives what `hash_of` does, a word of every cell at a time. `hashes` has to be all zeros.
fn hash_all(edit strip: Strip, text: [u8], edit hashes: [u64]) {
  for i in reverse 1..strip.longest.ceil_div(8) {
    gather_words(strip.starts, text[8 * i..], edit strip.spare)
    mix_all(strip.spare, strip.sizes, u64(8 * i), edit hashes)
  }

  mix_all(strip.heads, strip.sizes, 0, edit hashes)
}

fn gather_words(starts: [cells.Position], text: [u8], edit words: [u64]) {
  require words.size == starts.size

  for row, start in starts { words[row] = text.load_le64(start) }
}

simd fn mix_all(words: [u64], sizes: [u64], offset: u64, edit hashes: [u64]) {
  require words.size == hashes.size, sizes.size == hashes.size

  simd512.enable()
  for row in 0..hashes.size {
    hashes[row] = mix(hashes[row], cells.first_bytes(words[row], max(sizes[row], offset) - offset))
  }
}

// Replaces each hash with the first record that has the same, or with 0.
simd fn find_records(slots: [u64], shift: entries.Shift, records: [u8], edit hashes: [u64]) {
  is_large = slots.size > cached_slot_count
  if is_large {
    for hash in hashes { slots.prefetch(Int(hash >> shift)) }
  }

  for edit hash in hashes {
    var at = Int(hash >> shift)
    while (slots[at] ^ hash) >> 32 != 0 and slots[at] != 0 { at = (at + 1) & (slots.size - 1) }
    hash = slots[at] & low_half
  }

  if is_large {
    for record in hashes {
      records.prefetch(Int(record & low_half))
      records.prefetch(Int(record & low_half) + header_size + padding - 1)
    }
  }
}

// Replaces each record with its id, and notes the rows whose cells it doesn't have.
simd fn read_ids(
  records: [u8],
  starts: [cells.Position],
  sizes: [u64],
  text: [u8],
  edit ids: [u64],
  edit doubtful: List<Size>,
) {
  require starts.size == ids.size, sizes.size == ids.size

  for row, start in starts {
    at = Int(ids[row] & low_half)
    record = records[at..at + header_size + padding]
    size = u64(record.load_le32(0))
    ids[row] = record.load_le32(4)
    same_size = cells.shared_size(record[header_size..], text[start..start + padding])
    if size != sizes[row] or u64(same_size) < size { doubtful.push(row) }
  }
}

// Returns the cells in order of id.
pub fn Interner.into_texts(take self) -> Texts {
  @slots = []
  var all = Texts()
  for record in @starts { all.add(@cell_at(record)) }
  all
}
