// Makes one index from the rows of a source.
import ./database { Editor }
import ./feed { Feed }
import ./relation { Summary }
import ./rows { Rows }
import ./schema { Definition }
import ./sorter { Budget, Sorter }
import ./uniqueness { Duplicate }

pub type Outcome = built(Summary) | not_unique(Duplicate)

pub type Builder {
  name: Text,
  feed: Feed,
  sorter: Sorter,
  writer: relation.Writer,
  duplicate: Duplicate? = none,
  entry: List<u8> = [],  // reused for each row
}

pub fn Builder.new(source: Definition, target: Definition, budget: Budget) -> Builder {
  Builder {
    name: target.name,
    feed: feed.between(source, target) else panic("the source was chosen for this index"),
    sorter: Sorter(target.name, budget),
    writer: relation.Writer(target),
  }
}

pub fn Builder.absorb(edit self, editor: Editor, rows: Rows) {
  for row in 0..rows.count {
    if @duplicate is not none { return }
    if rows.make_entry(row, @feed, edit @entry) is some(size) { @sorter.add(@entry, size) }
    if @sorter.is_full() { @make_room(editor) }
  }

  @make_room(editor)
}

fn Builder.make_room(edit self, editor: Editor) {
  @sorter.make_room(
    editor.scratch,
    entry => write(edit @writer, editor, @name, entry),
  ) catch Duplicate(found) {
    @give_up(editor, found)
  }
}

// Writes the entries of the scan that has just ended. Returns false if another scan is needed.
pub fn Builder.end_scan(edit self, editor: Editor) -> Bool {
  if @duplicate is not none { return true }
  @sorter.drain(
    editor.scratch,
    entry => write(edit @writer, editor, @name, entry),
  ) catch Duplicate(found) {
    @give_up(editor, found)
    true
  }
}

fn Builder.give_up(edit self, editor: Editor, take duplicate: Duplicate) {
  @duplicate = duplicate
  @sorter.clear(editor.scratch)
}

pub fn Builder.temp_peak(self) -> Size { @sorter.temp_peak() }

// Completes the draft, or removes it if it failed its uniqueness check.
pub fn Builder.finish(take self, editor: Editor) -> Outcome {
  if @duplicate is some(duplicate) {
    editor.discard_draft(@name)
    return :not_unique(duplicate)
  }

  :built((take @writer).finish(bytes => editor.append_to_draft(@name, bytes)))
}

fn write(edit writer: relation.Writer, editor: Editor, name: Str, entry: [u8]) {
  uniqueness.check(writer.summary.definition, writer.last, entry)
  writer.add(entry)
  writer.flush(bytes => editor.append_to_draft(name, bytes))
}
