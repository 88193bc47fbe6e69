// The six formats that a file may have, and what's done to make up for what the older ones lack.
//
// All are read, and only the sixth is written. Each lacks what's beside it, and all that's below:
//
//   first    Codes. Its tables are plain, and so is any index on one, even a new index.
//   second   A fingerprint of the table. Nor is a condition's list in order (`filter.ConditionV1`).
//   third    OR (`schema.DefinitionV1`), NOT IN, `lower` and primary keys.
//   fourth   NULLS FIRST and NULLS LAST.
//   fifth    The checksums by which a summary vouches for its directory, and that for each block.
//            The sizes of a table's longest texts. Nor is a fence cut down to its entry's start.
//   sixth    Nothing.
//
// A file doesn't say which it has, and a new index on an old table takes after both. So code asks
// the methods here what a file has, and not which format it's in. A field that a format lacks reads
// as its default, which is all that the third and the fourth need.
part of relation

// A table in the first two formats has none, and nor does any index that's built on one.
pub fn Summary.has_fingerprint(self) -> Bool { @fingerprint != 0 }

// Says whether a file's summary vouches for all its blocks, as only the sixth format's does.
fn Summary.vouches_for_blocks(self) -> Bool { @directory_checksum is not none }

// An index has a table's codings only for the columns that it stores, since one can be large. But
// without a fingerprint, they all help to tell that table from another.
pub fn Summary.codings_for(self, index: Definition) -> List<Coding> {
  if not @has_fingerprint() { return @codings }
  stored = Set.of(index.parts().map(part => part.column))
  List.filled_by(@codings.size, i => if stored.has(i) { @codings[i] } else { :uncoded })
}

// The size of a column's longest text that isn't in a dictionary. For a table from before the sixth
// format, the column's average has to do.
pub fn Summary.longest_text(self, column: Size) -> Size {
  @longest_texts.get(column) else (@column_bytes[column] / max(@entry_count, 1))
}

// A file whose summary doesn't vouch for its blocks is known by the time that it had when it was
// opened.
fn Summary.note_opening(edit self, stat: io.Stat) {
  if not @vouches_for_blocks() { @modified = stat.modified }
}

// Fails if such a file has been written since. A write changes its time. A copy may then put that
// back, but has brought its own summary.
fn Reader.check_unchanged(self) {
  opened = @summary.modified else return
  if @file.stat().modified != opened
      or blocks.read_checksum(@file, @summary_block) != @summary_block.checksum {
    fail @changed()
  }
}

// Says whether it's a table in the third, fourth or fifth format. Only its fingerprint can show
// that it was a mix of two files before it was opened. Nothing shows that of an older table, or of
// an index from before the sixth format.
pub fn Summary.needs_fingerprint_check(self) -> Bool {
  @definition.is_table() and @has_fingerprint() and not @vouches_for_blocks()
}

// Fails unless a table's blocks still make its fingerprint, going only by their checksums.
pub fn Reader.check_fingerprint(self, extents: [Extent]) {
  var found: u64 = 0
  for extent in extents.sorted_by(each => each.at) {
    found = blocks.extend_fingerprint(found, blocks.read_checksum(@file, extent))
  }

  if found != @summary.fingerprint { fail @damaged() }
}
