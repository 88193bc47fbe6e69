// Makes one index from the rows of a source.
import ./database { Editor }
import ./feed { Feed }
import ./relation { Summary }
import ./rows { Rows }
import ./schema { Definition }
import ./sorter { Budget, Sorter }
import ./uniqueness { Duplicate }

pub type Outcome = built(Summary) | not_unique(Duplicate)

pub type Builder {
  feed: Feed,
  sorter: Sorter,
  writer: relation.Writer,
  duplicate: Duplicate? = none,
  entry: List<u8> = [],  // reused for each row
}

pub fn Builder.new(
  editor: Editor,
  source: Definition,
  target: Definition,
  budget: Budget,
) -> Builder {
  Builder {
    feed: feed.between(source, target) else panic("the source was chosen for this index"),
    sorter: Sorter(target.name, budget),
    writer: relation.Writer(editor.create_draft(target.name), target),
  }
}

pub fn Builder.absorb(edit self, editor: Editor, rows: Rows) {
  for row in 0..rows.count {
    if rows.make_entry(row, @feed, edit @entry) { @sorter.add(@entry) }
    @sorter.make_room(editor.scratch)
  }
}

// Writes the entries of the scan that has just ended. Returns false if another scan is needed.
pub fn Builder.end_scan(edit self, editor: Editor) -> Bool {
  @sorter.drain(editor.scratch, entry => write(edit @writer, entry)) catch Duplicate(duplicate) {
    @duplicate = duplicate
    @sorter.clear(editor.scratch)
    true
  }
}

// Completes the draft, or removes it if it failed its uniqueness check.
pub fn Builder.finish(take self, editor: Editor) -> Outcome {
  if @duplicate is some(duplicate) {
    editor.discard_draft(@writer.summary.definition.name)
    return :not_unique(duplicate)
  }

  :built((take @writer).finish())
}

fn write(edit writer: relation.Writer, entry: [u8]) {
  uniqueness.check(writer.summary.definition, writer.last, entry)
  writer.add(entry)
}
