// Makes one index from the rows of a source.
import ./database { Editor }
import ./feed { Feed }
import ./relation { Summary }
import ./rows { Rows }
import ./schema { Definition }
import ./sort_buffer { SortBuffer }
import ./uniqueness

pub type Builder {
  feed: Feed,
  buffer: SortBuffer,
  writer: relation.Writer,
  entry: List<u8> = [],  // reused for each row
}

pub fn Builder.new(editor: Editor, source: Definition, target: Definition) -> Builder {
  Builder {
    feed: feed.between(source, target) else panic("the source was chosen for this index"),
    buffer: SortBuffer(),
    writer: relation.Writer(editor.create_draft(target.name), target),
  }
}

pub fn Builder.absorb(edit self, rows: Rows) {
  for row in 0..rows.count {
    if rows.make_entry(row, @feed, edit @entry) { @buffer.add(@entry) }
  }
}

// Completes the draft, once the source has no more rows.
pub fn Builder.finish(take self) -> Summary {
  @buffer.sort_from(0)
  @buffer.each_entry(@buffer.count(), entry => write(edit @writer, entry))
  (take @writer).finish()
}

fn write(edit writer: relation.Writer, entry: [u8]) {
  uniqueness.check(writer.summary.definition, writer.last, entry)
  writer.add(entry)
}
