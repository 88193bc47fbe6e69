// Makes one index from the rows of a source.
import cores
import io
import ../planning/budget { Budget }
import ../planning/feed { Feed }
import ../schema { Definition }
import ../storage/database { Editor }
import ../storage/records { Records }
import ../storage/relation { Summary }
import ../uniqueness { Duplicate, Outcome, Violation }
import ./rows { Rows }
import ./sorter { Sorter }

// The next row to take from the current batch.
data Position { block: Size = 0, row: Size = 0 }

// How many rows the current scan has read, and how many of those the index is to have.
data Tally { read_count: Size = 0, chosen_count: Size = 0 }

pub type Builder {
  name: Text,
  feed: Feed,
  sorter: Sorter,
  writer: relation.Writer,
  source_count: Size,
  tally: Tally = Tally {},
  position: Position = Position {},
  violation: Violation? = none,
  entry: List<u8> = [],  // reused for each row
}

pub fn Builder.new(source: Summary, target: Definition, budget: Budget) -> Builder {
  claim before Sorter.new(_, share) { share == budget }

  Builder {
    name: target.name,
    feed: feed.between(source.definition, target)
      else panic("the source was chosen for this index"),
    sorter: Sorter(target.name, budget),
    writer: relation.Writer(target, source.fingerprint),
    source_count: source.entry_count,
  }
}

// Reads a source once, and gives its rows to all the builders. They work on separate cores until
// they have used up a batch of blocks or their memory, and then write their files in turn.
pub fn read_into(edit builders: [Builder], editor: Editor, source: Records) {
  claim before io.Folder.remove(folder) { identical(folder, editor.scratch) }

  for edit builder in builders { builder.tally = Tally {} }
  for positions in source.batches(List.filled_by(source.block_count(), i => i)) {
    batch = cores.map(positions, position => rows.split(source.block(position), source.definition))
    for edit builder in builders { builder.position = Position {} }
    while builders.any(builder => builder.wants_more(batch)) {
      builders.parallel_each((_, edit builder) => builder.absorb(batch))
      for edit builder in builders { builder.make_room(editor) }
    }
  }
}

// A primary key that has failed still looks at every row, for the lowest that has a null.
fn Builder.wants_more(self, batch: [Rows]) -> Bool {
  @position.block < batch.size and (@violation is none or @writer.summary.definition.primary)
}

fn Builder.absorb(edit self, batch: [Rows]) {
  if not @wants_more(batch) { return }
  @take_rows(batch)
  if @violation is not none { return }
  @sorter.emit_from_memory(entry => add_checked(edit @writer, entry)) catch Duplicate(found) {
    @violation = :duplicate(found)
  }
}

fn Builder.take_rows(edit self, batch: [Rows]) {
  // No entry with a null in a primary key goes any further, and the index then fails.
  claim before Sorter.add(_, added) {
    last uniqueness.null_row(index, tried) returned none
      and index == old @writer.summary.definition
      and tried == added
  }

  claim if old @violation is not none or uniqueness.null_row returned some(_) {
    @violation is not none
  }

  while @wants_more(batch) {
    block = batch[@position.block]
    for row in @position.row..block.count {
      @tally.read_count += 1
      group_size = block.make_entry(row, @feed, edit @entry) else continue
      @tally.chosen_count += 1
      if uniqueness.null_row(@writer.summary.definition, @entry) is some(number) {
        @violation =
          :null(if @violation is some(:null(known)) { min(known, number) } else { number })
      }

      if @violation is not none { continue }
      @sorter.add(@entry, group_size)
      if @sorter.is_full() {
        @position.row = row + 1
        return
      }
    }

    @position = Position { block: @position.block + 1 }
  }
}

fn Builder.make_room(edit self, editor: Editor) {
  claim before io.Folder.remove(folder) { identical(folder, editor.scratch) }

  if @violation is not none { return }
  @writer.flush(bytes => editor.append_to_draft(@name, bytes))
  @sorter.make_room(
    editor.scratch,
    entry => write(edit @writer, editor, @name, entry),
  ) catch Duplicate(found) {
    @violation = :duplicate(found)
  }
}

// Writes the entries of the scan that has just ended. Returns false if another scan is needed.
pub fn Builder.end_scan(edit self, editor: Editor) -> Bool {
  claim before io.Folder.remove(folder) { identical(folder, editor.scratch) }

  if @violation is not none { return true }
  @sorter.drain(
    editor.scratch,
    entry => write(edit @writer, editor, @name, entry),
  ) catch Duplicate(found) {
    @violation = :duplicate(found)
    true
  }
}

pub fn Builder.temp_peak(self) -> Size { @sorter.temp_peak() }

// Completes the draft, or removes all its files if it has a violation.
pub fn Builder.finish(take self, editor: Editor) -> Outcome {
  // It has no violation, and as many entries as were chosen from all the rows of its source.
  claim before Editor.finish_draft(_, ending) {
    old @violation is none
      and old @tally.read_count == old @source_count
      and ending.summary.entry_count == old @tally.chosen_count
  }

  if @violation is some(violation) {
    @sorter.clear(editor.scratch)
    editor.discard_draft(@name)
    return :failed(violation)
  }

  if @tally.read_count != @source_count { panic("a scan reads each row of its source once") }
  if @writer.summary.entry_count != @tally.chosen_count { panic("no chosen row is lost") }
  :built(editor.finish_draft((take @writer).finish()))
}

fn add_checked(edit writer: relation.Writer, entry: [u8]) {
  claim before relation.Writer.add(_, added) {
    uniqueness.check(
      index: old writer.summary.definition,
      earlier: old writer.last,
      later: added,
    ) returned _
  }

  uniqueness.check(writer.summary.definition, writer.last, entry)
  writer.add(entry)
}

fn write(edit writer: relation.Writer, editor: Editor, name: Str, entry: [u8]) {
  add_checked(edit writer, entry)
  writer.flush(bytes => editor.append_to_draft(name, bytes))
}
