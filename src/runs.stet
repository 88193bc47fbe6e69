// The sorted runs that one index has spilled, each in a file of the scratch folder.
import io
import ./blocks { Damaged, Fence, Packer }
import ./sort_buffer { word_of }

data Run { file: Text, size: Size, fences: List<Fence> }

pub type Runs {
  index: Text,
  pub readonly allowance: Size,
  pub readonly peak: Size = 0,  // the most space that they've taken at once
  runs: List<Run> = [],
  made_count: Size = 0,
}
  claim @runs.sum(run => run.size) <= @peak <= @allowance

pub fn Runs.new(index: Str, allowance: Size) -> Runs { Runs { index, allowance } }

pub fn Runs.is_empty(self) -> Bool { @runs.is_empty() }

// Saves a run, or returns false if that would take more than the allowance.
pub fn Runs.add(edit self, scratch: io.Folder, packed: Packer) -> Bool {
  claim if succeeds {
    result == (old @runs.sum(run => run.size) + packed.bytes().size <= @allowance)
  }

  claim before io.File.add(_, data) { old @runs.sum(run => run.size) + data.size <= old @allowance }

  size = packed.bytes().size
  total = @runs.sum(run => run.size) + size
  if total > @allowance { return false }

  @made_count += 1
  name = "{@index}.{@made_count}"
  @peak = max(@peak, total)
  @runs.push(Run { file: name, size, fences: packed.fences })
  file = scratch.create_new(name, none)
  file.add(packed.bytes())
  file.close()
  true
}

// The first entry of every block, which makes an even sample of all the entries.
pub fn Runs.sample(self) -> List<List<u8>> {
  @runs.flat_map(run => run.fences.map(fence => fence.first))
}

// Gives back the space of each block whose entries are all above a ceiling.
pub fn Runs.cut(edit self, scratch: io.Folder, ceiling: [u8]) {
  for edit run in @runs {
    kept_count = run.fences.partition_point(fence => fence.first[..] <= ceiling)
    end = (run.fences.get(kept_count) else continue).at
    if end > run.size { panic("a run's blocks are inside it") }
    scratch.open_to_write(run.file, create: false).resize(end)
    run.size = end
    run.fences.truncate(kept_count)
  }

  for run in @runs {
    if run.size == 0 { scratch.remove(run.file, durable: false) }
  }

  @runs.retain(run => run.size > 0)
}

pub fn Runs.clear(edit self, scratch: io.Folder) {
  for run in @runs { scratch.remove(run.file, durable: false) }
  @runs.clear()
}

// A position in a run. Its file is opened for each block, so any number of runs can be merged.
type Cursor {
  run: Size,
  next_block: Size = 0,
  records: List<u8> = [],
  start: Size = 0,  // of the current entry
  end: Int = 0,
}

fn Cursor.entry(self) -> [u8] { @records[@start..@end] }

// Moves to the next entry, or returns false if there's none.
fn Cursor.advance(edit self, scratch: io.Folder, runs: [Run]) -> Bool {
  if @end == @records.size {
    run = runs.get(@run) else return false
    fence = run.fences.get(@next_block) else return false
    @records = blocks.read(scratch.open(run.file), fence.extent())
    @next_block += 1
    @end = 0
  }

  size = blocks.next_entry(@records, edit @end).size
  @start = @end - size
  true
}

// A cursor's place in the merge, with the start of its entry at hand.
data Head { word: Int, cursor: Size }

inline fn is_before(a: Head, b: Head, cursors: [Cursor]) -> Bool {
  if a.word != b.word { return a.word < b.word }
  cursors[a.cursor].entry() < cursors[b.cursor].entry()
}

// Visits the entries of all the runs, and the sorted records of one more that's in memory, in
// order.
pub fn Runs.merge<E>(
  self,
  scratch: io.Folder,
  take in_memory: List<u8>,
  visit: fn([u8]) fails E | Damaged | io.Error,
) {
  var cursors = List.filled_by(@runs.size, run => Cursor { run }), heads = List<Head>()
  cursors.push(Cursor { run: @runs.size, records: in_memory })
  for i in 0..cursors.size {
    if cursors[i].advance(scratch, @runs) {
      heads.push(Head { word: word_of(cursors[i].entry()), cursor: i })
    }
  }

  var heap = Heap.of(heads, (a, b) => is_before(a, b, cursors))
  while heap.peek() is some(Head { cursor, .. }) {
    visit(cursors[cursor].entry())
    if cursors[cursor].advance(scratch, @runs) {
      head = Head { word: word_of(cursors[cursor].entry()), cursor }
      heap.replace_first(head, (a, b) => is_before(a, b, cursors))
    } else {
      heap.pop((a, b) => is_before(a, b, cursors))
    }
  }
}
