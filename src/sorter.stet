// Sorts the entries of one index within a share of memory, by spilling sorted runs and merging
// them.
import io
import ./blocks { Damaged, Packer }
import ./runs { Runs }
import ./sort_buffer { SortBuffer }

// A merge holds a block of each run, so this many runs can be merged within the sorter's memory.
pub const merge_width = 256
const max_block_size = 64 << 10

// What a build may use, or one index's share of that.
pub data Budget { memory: Size }

pub type Sorter { budget: Budget, buffer: SortBuffer, runs: Runs }

pub fn Sorter.new(index: Str, budget: Budget) -> Sorter {
  Sorter { budget, buffer: SortBuffer(), runs: Runs(index) }
}

pub fn Sorter.add(edit self, entry: [u8]) { @buffer.add(entry) }

// It always has room for two entries, so that it gets somewhere with any share of memory.
pub fn Sorter.is_full(self) -> Bool { @buffer.count() >= 2 and @buffer.memory() > @budget.memory }

// Frees the memory of a sorter that's full.
pub fn Sorter.make_room(edit self, scratch: io.Folder) {
  if not @is_full() { return }
  @buffer.sort_from(0)
  var packer = Packer(min(@budget.memory / merge_width, max_block_size))
  @buffer.each_entry(@buffer.count(), entry => packer.add(entry))
  packer.end_block()
  @runs.add(scratch, packer)
  @buffer.clear()
}

// Passes on all the entries in order, and is then empty.
pub fn Sorter.drain<E>(edit self, scratch: io.Folder, emit: fn([u8]) fails E | Damaged | io.Error) {
  @buffer.sort_from(0)
  if @runs.is_empty() {
    @buffer.each_entry(@buffer.count(), emit)
  } else {
    var records = List<u8>()
    @buffer.each_entry(@buffer.count(), entry => blocks.put_record(edit records, entry))
    @runs.merge(scratch, records, emit)
  }

  @clear(scratch)
}

pub fn Sorter.clear(edit self, scratch: io.Folder) {
  @runs.clear(scratch)
  @buffer.clear()
}
