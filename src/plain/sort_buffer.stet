// Entries that are sorted in memory.
//
// The entries stay where they were added, and only small slots move. Slots are radix sorted by
// eight bytes of their entries at a time, so that most steps don't touch the entries at all.
import parallel
import ../storage/blocks

const slot_size = 16
const min_radix_count = 12          // Fewer slots than this are sorted by comparing their entries,
const max_radix_depth = 256         // and so are those whose entries agree for this many bytes.
const parallel_part_count = 32_768  // the number of slots that's worth giving to another core

data Slot { word: Int, at: Size }

pub type SortBuffer { records: List<u8> = [], slots: List<Slot> = [] }

pub fn SortBuffer.new() -> SortBuffer { SortBuffer {} }

// The memory that it takes to sort entries. Sorting copies the slots, and writing copies the rest.
pub fn memory_for(count: Size, bytes: Size) -> Int { 2 * (bytes + count * slot_size) }

pub fn SortBuffer.memory(self) -> Int { memory_for(@slots.size, @records.size) }

pub fn SortBuffer.count(self) -> Size { @slots.size }

pub fn SortBuffer.add(edit self, entry: [u8]) {
  @slots.push(Slot { word: word_of(entry), at: @records.size })
  blocks.put_record(edit @records, entry)
}

// Sorts the entries from position `start` on.
pub fn SortBuffer.sort_from(edit self, start: Size) {
  claim @records == old @records and @slots[..start] == (old @slots)[..start]
  claim has_same_entries(@slots[start..], (old @slots)[start..])

  sort(edit @slots[start..], @records, 0)
}

// No entry is lost or repeated.
spec fn has_same_entries(a: [Slot], b: [Slot]) -> Bool {
  every at: Size {
    a.count(slot => slot.at == at) == b.count(slot => slot.at == at)
  }
}

// Visits the first `count` entries.
pub fn SortBuffer.each_entry<E>(self, count: Size, visit: fn([u8]) fails E) {
  for i, slot in @slots[..count] {
    if @slots.get(i + 8) is some(later) { @records.prefetch(later.at) }
    visit(entry_of(slot, @records))
  }
}

// Returns how many entries are no greater than a ceiling. They all have to be sorted.
pub fn SortBuffer.count_up_to(self, ceiling: [u8]) -> Size {
  @slots.partition_point(slot => entry_of(slot, @records) <= ceiling)
}

// Keeps just the entries at these positions, in the order that they were added. They're moved down
// where they are, so the buffer is never copied, and needn't grow again.
pub fn SortBuffer.keep(edit self, start: Size, end: Size) {
  @slots.truncate(end)
  @slots.remove_range(0, start)
  @slots.sort_by_int(slot => slot.at)
  var size = 0
  for edit slot in @slots {
    var after: Int = slot.at
    word = word_of(blocks.next_entry(@records, edit after))
    from = slot.at
    @records.copy_items(from, size, after - from)
    slot = Slot { word, at: size }
    size += after - from
  }

  @records.truncate(size)
}

pub fn SortBuffer.clear(edit self) {
  @records.clear()
  @slots.clear()
}

pub fn SortBuffer.shrink(edit self) { @records.shrink_to_fit() }

// Returns a number that's ordered as the first eight bytes are.
pub fn word_of(bytes: [u8]) -> Int { Int.wrap(bytes.load_le64_padded().swap_bytes() ^ (1 << 63)) }

inline fn entry_of(slot: Slot, records: [u8]) -> [u8] {
  from records

  var at: Int = slot.at
  blocks.next_entry(records, edit at)
}

// Sorts slots whose entries agree before `depth`, and whose words hold the bytes from there on.
fn sort(edit slots: [Slot], records: [u8], depth: Size) {
  claim has_same_entries(slots, old slots)

  if slots.size < min_radix_count or depth >= max_radix_depth {
    return slots.sort_with((a, b) => {
      if a.word != b.word { a.word < b.word } else { entry_of(a, records) < entry_of(b, records) }
    })
  }

  if slots.size < 2 * parallel_part_count {
    slots.sort_by_int(slot => slot.word)
    return sort_ties(edit slots, records, depth + 8)
  }

  parallel.sort_by_int(edit slots, slot => slot.word)
  var bounds: List<Int> = [0], end = 0
  while end < slots.size {
    end = end_of_tie(slots, min(end + parallel_part_count, slots.size - 1))
    bounds.push(end)
  }

  parallel.parts(edit slots, bounds, (_, edit part) => { sort_ties(edit part, records, depth + 8) })
}

// Sorts each stretch of slots that have the same word, by their entries' bytes from `depth` on.
fn sort_ties(edit slots: [Slot], records: [u8], depth: Size) {
  claim has_same_entries(slots, old slots)

  var start = 0
  while start < slots.size {
    end = end_of_tie(slots, start)
    if end - start > 1 {
      for i in start..end {
        if slots.get(i + 8) is some(later) { records.prefetch(later.at) }
        entry = entry_of(slots[i], records)
        slots[i].word = word_of(entry[min(depth, entry.size)..])
      }

      sort(edit slots[start..end], records, depth)
    }

    start = end
  }
}

fn end_of_tie(slots: [Slot], start: Size) -> Size {
  var end = start + 1
  while end < slots.size and slots[end].word == slots[start].word { end += 1 }
  end
}
