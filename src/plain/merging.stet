// Merges sorted runs in a given amount of memory, however many they are and however long their
// entries.
//
// Each run has an equal share of it, which usually holds a block. If not, it holds as many entries
// as fit, or just the start of one, and the block is read again for the rest.
import io
import ../storage/blocks { Damaged }
import ./runs { Run }
import ./sort_buffer { word_of }

const min_share = 8  // A head's word takes this much of its entry.

// Where a record is in a run.
data Place { block: Size = 0, offset: Size = 0 }

type Cursor {
  run: read Run?,
  records: List<u8> = [],
  start: Size = 0,  // of the current entry
  end: Int = 0,
  next: Place = Place {},  // what follows the records
  cut: Place? = none,      // the current entry, if the records have only its start
}

fn Cursor.entry(self) -> [u8] { @records[@start..@end] }

// Moves to the next entry, and returns its word, or none if there's none.
fn Cursor.advance(edit self, scratch: io.Folder, share: Size) -> Int? {
  if @end == @records.size {
    run = try @run
    if @next.block == run.block_count() { return none }
    @refill(run.block(scratch, @next.block), share)
  }

  size = blocks.next_entry(@records, edit @end).size
  @start = @end - size
  word_of(@entry())
}

fn Cursor.refill(edit self, take block: List<u8>, share: Size) {
  (@end, @cut) = (0, none)
  if @next.offset == 0 and block.size <= share {
    (@records, @next) = (block, Place { block: @next.block + 1 })
    return
  }

  var end: Int = @next.offset
  first = blocks.next_entry(block, edit end)
  if first.size > share { @cut = @next }
  @records.clear()
  blocks.put_record(edit @records, first.first_items(share))
  while end < block.size {
    var after = end
    entry = blocks.next_entry(block, edit after)
    if after - @next.offset > share { break }
    blocks.put_record(edit @records, entry)
    end = after
  }

  @next = if end < block.size {
    Place { ..@next, offset: end }
  } else {
    Place { block: @next.block + 1 }
  }
}

inline fn Cursor.with_whole_entry<T: Owned, E>(
  self,
  scratch: io.Folder,
  visit: fn([u8]) -> T fails E | Damaged | io.Error,
) -> T {
  place = @cut else return visit(@entry())
  block = (@run else panic("only a run's entries are cut")).block(scratch, place.block)
  visit(blocks.first_entry(block[place.offset..]))
}

inline fn Cursor.is_before(self, other: Cursor, scratch: io.Folder) -> Bool {
  (a, b) = (@entry(), other.entry())
  is_in_doubt =
    (@cut is not none and b.starts_with(a)) or (other.cut is not none and a.starts_with(b))
  if not is_in_doubt { return a < b }
  @with_whole_entry(scratch, mine => other.with_whole_entry(scratch, theirs => mine < theirs))
}

// A cursor that has an entry, with the start of that at hand.
data Head { word: Int, cursor: Size }

inline fn earlier(first: Head?, second: Head?, cursors: [Cursor], scratch: io.Folder) -> Head? {
  a = first else return second
  b = second else return first
  is_before = if a.word != b.word {
    a.word < b.word
  } else {
    cursors[a.cursor].is_before(cursors[b.cursor], scratch)
  }

  if is_before { a } else { b }
}

// Visits the entries of some runs, and the sorted records of one more that's in memory, in order.
pub fn merge<E>(
  runs: [Run],
  take in_memory: List<u8>,
  scratch: io.Folder,
  memory: Size,
  visit: fn([u8]) fails E | Damaged | io.Error,
) {
  var cursors = List<Cursor>()
  for run in runs { cursors.push(Cursor { run }) }
  cursors.push(Cursor { run: none, records: in_memory })
  (count, share) = (cursors.size, max(memory / cursors.size, min_share))

  // A tournament. The cursors are in its second half, and node n has the earlier of 2n and 2n + 1.
  var heads = List<Head?>.filled(2 * count, none)
  for cursor in 0..count {
    heads[count + cursor] =
      cursors[cursor].advance(scratch, share).map(word => Head { word, cursor })
  }

  for node in reverse 1..count {
    heads[node] = earlier(heads[2 * node], heads[2 * node + 1], cursors, scratch)
  }

  var previous: Size? = none
  while heads[1] is some(winner) {
    // A cursor that wins twice often goes on winning, and then it need only meet the runner-up.
    cursor = winner.cursor
    is_on_streak = previous == cursor
    rival = if is_on_streak { runner_up(heads, count + cursor, cursors, scratch) } else { none }
    previous = cursor

    var node = count + cursor
    loop {
      cursors[cursor].with_whole_entry(scratch, visit)
      heads[node] = cursors[cursor].advance(scratch, share).map(word => Head { word, cursor })
      if not is_on_streak or earlier(heads[node], rival, cursors, scratch)?.cursor != cursor {
        break
      }
    }

    while node > 1 {
      heads[node / 2] = earlier(heads[node], heads[node ^ 1], cursors, scratch)
      node /= 2
    }
  }
}

// Returns the earliest of those that the winner met on its way up from a leaf.
fn runner_up(heads: [Head?], leaf: Size, cursors: [Cursor], scratch: io.Folder) -> Head? {
  var best: Head? = none, node = leaf
  while node > 1 {
    best = earlier(best, heads[node ^ 1], cursors, scratch)
    node /= 2
  }

  best
}
