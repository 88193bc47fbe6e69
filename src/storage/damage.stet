// Looks for damage anywhere in the file of a table or an index.
import ./index_file
import ./relation { Reader }
import ./table_file

// Opening the file checked its trailer and its summary. This checks the directory, and the rest.
pub fn check(reader: Reader) {
  claim if succeeds { Reader.check_blocks returned _ }

  extents = if not reader.summary.is_coded() {
    reader.fences().map(fence => fence.extent())
  } else if reader.summary.definition.is_table() {
    table_file.directory_of(reader).extents()
  } else {
    index_file.directory_of(reader).extents()
  }

  check_unmixed(reader)
  reader.check_blocks(extents)
}

// Fails if a table in an older format is a mix of two. That takes a read for each block, so it's
// checked once, before any of them is relied on. The latest format shows a mix as it's read.
pub fn check_unmixed(reader: Reader) {
  if reader.summary.needs_fingerprint_check() {
    reader.check_fingerprint(table_file.directory_of(reader).extents())
  }
}
