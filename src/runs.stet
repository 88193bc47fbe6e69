// The sorted runs that one index has spilled, each in a file of the scratch folder.
import io
import ./blocks { Damaged, Fence, Packer }
import ./sort_buffer { word_of }

data Run { file: Text, fences: List<Fence> }

pub type Runs { index: Text, runs: List<Run> = [], made_count: Size = 0 }

pub fn Runs.new(index: Str) -> Runs { Runs { index } }

pub fn Runs.is_empty(self) -> Bool { @runs.is_empty() }

pub fn Runs.add(edit self, scratch: io.Folder, packed: Packer) {
  @made_count += 1
  name = "{@index}.{@made_count}"
  file = scratch.create_new(name, none)
  file.add(packed.bytes())
  file.close()
  @runs.push(Run { file: name, fences: packed.fences })
}

pub fn Runs.clear(edit self, scratch: io.Folder) {
  for run in @runs { scratch.remove(run.file, durable: false) }
  @runs.clear()
}

// A position in a run. Its file is opened for each block, so any number of runs can be merged.
type Cursor {
  run: Size,
  next_block: Size = 0,
  records: List<u8> = [],
  start: Size = 0,  // of the current entry
  end: Int = 0,
}

fn Cursor.entry(self) -> [u8] { @records[@start..@end] }

// Moves to the next entry, or returns false if there's none.
fn Cursor.advance(edit self, scratch: io.Folder, runs: [Run]) -> Bool {
  if @end == @records.size {
    run = runs.get(@run) else return false
    fence = run.fences.get(@next_block) else return false
    @records = blocks.read(scratch.open(run.file), fence.at, fence.size)
    @next_block += 1
    @end = 0
  }

  size = blocks.next_entry(@records, edit @end).size
  @start = @end - size
  true
}

// A cursor's place in the merge, with the start of its entry at hand.
data Head { word: Int, cursor: Size }

inline fn is_before(a: Head, b: Head, cursors: [Cursor]) -> Bool {
  if a.word != b.word { return a.word < b.word }
  cursors[a.cursor].entry() < cursors[b.cursor].entry()
}

// Visits the entries of all the runs, and the sorted records of one more that's in memory, in
// order.
pub fn Runs.merge<E>(
  self,
  scratch: io.Folder,
  take in_memory: List<u8>,
  visit: fn([u8]) fails E | Damaged | io.Error,
) {
  var cursors = List.filled_by(@runs.size, run => Cursor { run }), heads = List<Head>()
  cursors.push(Cursor { run: @runs.size, records: in_memory })
  for i in 0..cursors.size {
    if cursors[i].advance(scratch, @runs) {
      heads.push(Head { word: word_of(cursors[i].entry()), cursor: i })
    }
  }

  var heap = Heap.of(heads, (a, b) => is_before(a, b, cursors))
  while heap.peek() is some(Head { cursor, .. }) {
    visit(cursors[cursor].entry())
    if cursors[cursor].advance(scratch, @runs) {
      head = Head { word: word_of(cursors[cursor].entry()), cursor }
      heap.replace_first(head, (a, b) => is_before(a, b, cursors))
    } else {
      heap.pop((a, b) => is_before(a, b, cursors))
    }
  }
}
