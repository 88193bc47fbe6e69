// Makes one index from the rows of a source.
import ./database { Editor }
import ./feed { Feed }
import ./relation { Summary }
import ./rows { Rows }
import ./schema { Definition }
import ./sorter { Budget, Sorter }
import ./uniqueness { Duplicate }

pub type Outcome = built(Summary) | not_unique(Duplicate)

pub type Builder {
  feed: Feed,
  sorter: Sorter,
  writer: relation.Writer,
  entry: List<u8> = [],  // reused for each row
}

pub fn Builder.new(
  editor: Editor,
  source: Definition,
  target: Definition,
  budget: Budget,
) -> Builder {
  Builder {
    feed: feed.between(source, target) else panic("the source was chosen for this index"),
    sorter: Sorter(target.name, budget),
    writer: relation.Writer(editor.create_draft(target.name), target),
  }
}

pub fn Builder.absorb(edit self, editor: Editor, rows: Rows) {
  for row in 0..rows.count {
    if rows.make_entry(row, @feed, edit @entry) { @sorter.add(@entry) }
    @sorter.make_room(editor.scratch)
  }
}

// Completes the draft once the source has no more rows, or else removes all of its files.
pub fn Builder.finish(take self, editor: Editor) -> Outcome {
  @sorter.drain(editor.scratch, entry => write(edit @writer, entry)) catch Duplicate(duplicate) {
    @sorter.clear(editor.scratch)
    editor.discard_draft(@writer.summary.definition.name)
    return :not_unique(duplicate)
  }

  :built((take @writer).finish())
}

fn write(edit writer: relation.Writer, entry: [u8]) {
  uniqueness.check(writer.summary.definition, writer.last, entry)
  writer.add(entry)
}
