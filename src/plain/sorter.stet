// Sorts the entries of one index within a budget, by spilling sorted runs and merging them.
//
// Entries may arrive in groups that are already in order among themselves. Each group is then
// sorted alone, and passed on without waiting for the rest. A full sort is the case of a single
// group.
//
// When there's no space for another run, the sorter sets a ceiling, and lets go of the entries
// above it. That scan of the source then yields only the lowest slice of the index, and the next
// one begins where it ended. So a tight budget costs time, but never fails.
import io
import random
import ../planning/budget { Budget }
import ../storage/blocks { Damaged, Packer }
import ../storage/relation { Summary }
import ./merging
import ./runs { Runs }
import ./sort_buffer { SortBuffer }

// A merge holds a block of each run, so this many runs can be merged within the sorter's memory.
const merge_width = 256
const max_block_size = 64 << 10

const max_sample_count = 256     // A ceiling is chosen from up to this many entries,
const max_sample_size = 4 << 20  // or as many as fit in this, but at least three.

fn block_size_for(memory: Size) -> Size { min(memory / merge_width, max_block_size) }

// This is ample for `merge_width` runs. With many more, their blocks are read several times.
fn merge_memory_for(memory: Size) -> Size { min(16 * memory, merge_width * max_block_size) }

// The most space that the runs of an index can take, which is none if it fits in memory.
pub fn temp_for(index: Summary, memory: Size) -> Size {
  if memory_for(index) <= memory { return 0 }
  records = blocks.records_size(index.entry_count, index.entry_bytes)

  // Any two blocks in a row hold more than a block's size, and each run may end with a short one.
  run_count = memory_for(index) / max(memory, 1) + 1
  block_count = 2 * records / max(block_size_for(memory), 1) + run_count
  records + min(block_count, index.entry_count) * blocks.checksum_size
}

pub fn can_merge(index: Summary, memory: Size) -> Bool { memory_for(index) / merge_width <= memory }

fn memory_for(index: Summary) -> Int {
  sort_buffer.memory_for(
    index.entry_count,
    blocks.records_size(index.entry_count, index.entry_bytes),
  )
}

pub type Sorter {
  memory: Size,
  buffer: SortBuffer,
  packer: Packer,  // the latest run, whose memory is used again for the next
  runs: Runs,
  longest: Size = 1,          // of the entries so far
  group: List<u8> = [],       // what each entry of the latest group begins with
  closed_count: Size = 0,     // The buffer begins with this many sorted entries, of earlier groups.
  floor: List<u8>? = none,    // The entries up to and including this came from earlier scans.
  ceiling: List<u8>? = none,  // The entries above this are left for a later scan.
}

pub fn Sorter.new(index: Str, budget: Budget) -> Sorter {
  claim result.runs.allowance == budget.temp

  Sorter {
    memory: budget.memory,
    buffer: SortBuffer(),
    packer: Packer(block_size_for(budget.memory)),
    runs: Runs(index, budget.temp),
  }
}

pub fn Sorter.temp_peak(self) -> Size { @runs.peak }

// The entry's first `group_size` bytes say which group it's in.
pub fn Sorter.add(edit self, entry: [u8], group_size: Size) {
  if @floor is some(floor) and entry <= floor[..] { return }
  if is_above(entry, @ceiling) { return }
  if entry[..group_size] != @group[..] {
    @close_group()
    @group.clear()
    @group.extend(entry[..group_size])
  }

  @longest = max(@longest, entry.size)
  @buffer.add(entry)
}

fn Sorter.close_group(edit self) {
  @buffer.sort_from(@closed_count)
  @closed_count = @buffer.count()
}

fn is_above(entry: [u8], ceiling: List<u8>?) -> Bool { ceiling is some(top) and entry > top[..] }

// It always has room for two entries, so that it gets somewhere with any share of memory.
pub fn Sorter.is_full(self) -> Bool { @buffer.count() >= 2 and @buffer.memory() > @memory }

// Passes on the entries whose place is settled, unless that takes reading runs. It uses no files,
// so it can be done on any core, to leave less for `make_room`.
pub fn Sorter.emit_from_memory<E>(edit self, emit: fn([u8]) fails E) {
  if @closed_count == 0 or not @runs.is_empty() { return }
  @buffer.each_entry(@closed_count, emit)
  @forget_closed()
}

// Passes on the entries whose place is settled, and then frees memory until the sorter isn't full.
pub fn Sorter.make_room<E>(
  edit self,
  scratch: io.Folder,
  emit: fn([u8]) fails E | Damaged | io.Error,
) {
  if @closed_count > 0 { @emit_closed(scratch, emit) }
  while @is_full() {
    @buffer.sort_from(0)
    @packer.clear()
    @buffer.each_entry(@buffer.count(), entry => @packer.add(entry))
    @packer.end_block()
    if @runs.add(scratch, @packer) { @buffer.clear() } else { @lower_ceiling(scratch) }

    // Very long entries took more than the budget, which mustn't be kept for the next run.
    if @packer.bytes().size > @memory {
      @packer = Packer(block_size_for(@memory))
      @buffer.shrink()
    }
  }
}

// Returns an entry that about a quarter of the blocks begin above, in the runs and the one that's
// waiting to be saved. A full buffer makes at least two, so that's never none, and never all.
fn Sorter.choose_ceiling(self, scratch: io.Folder) -> List<u8> {
  saved_count = @runs.block_count()
  block_count = saved_count + @packer.fences.size
  if block_count < 2 { panic("a full buffer makes at least two blocks") }
  count = min(block_count, (max_sample_size / @longest).clamp(3, max_sample_count))

  // It takes a block at random from each stretch, since even steps could be in time with the runs.
  var rng = random.new(block_count)
  var sample: List<List<u8>> = List.filled_by(count, i => {
    (start, end) = (i * block_count / count, (i + 1) * block_count / count)
    position = start + rng.below(end - start)
    if position < saved_count { return @runs.first_in(scratch, position) }
    blocks.first_entry(@packer.bytes()[@packer.fences[position - saved_count].at..])
  })

  sample.sort()
  sample.swap_remove((count - 1) * 3 / 4)
}

fn Sorter.lower_ceiling(edit self, scratch: io.Folder) {
  @ceiling = none  // It may be very long.
  ceiling = @choose_ceiling(scratch)
  @runs.cut(scratch, ceiling)
  @buffer.keep(0, @buffer.count_up_to(ceiling))
  @ceiling = ceiling
}

// Passes on the entries of the scan that has just ended, in order. Returns false if some were left
// out, so that the source has to be scanned again.
pub fn Sorter.drain<E>(
  edit self,
  scratch: io.Folder,
  emit: fn([u8]) fails E | Damaged | io.Error,
) -> Bool {
  @close_group()
  @emit_closed(scratch, emit)
  @floor = @ceiling.take()
  @floor is none
}

// Runs are only spilled when the buffer has no closed group. So if it has one now, their entries
// are all of closed groups too.
fn Sorter.emit_closed<E>(
  edit self,
  scratch: io.Folder,
  emit: fn([u8]) fails E | Damaged | io.Error,
) {
  if @runs.is_empty() { return @emit_from_memory(emit) }
  var records = List<u8>()
  @buffer.each_entry(@closed_count, entry => blocks.put_record(edit records, entry))

  // A run is cut between blocks, so its last one may go past the ceiling.
  merging.merge(@runs.runs, records, scratch, merge_memory_for(@memory), entry => {
    if not is_above(entry, @ceiling) { emit(entry) }
  })

  @runs.clear(scratch)
  @forget_closed()
}

fn Sorter.forget_closed(edit self) {
  @buffer.keep(@closed_count, @buffer.count())
  @closed_count = 0
}

pub fn Sorter.clear(edit self, scratch: io.Folder) {
  @runs.clear(scratch)
  @buffer.clear()
  @closed_count = 0
}
