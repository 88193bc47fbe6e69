// Looks for damage anywhere in the file of a table or an index.
import ./index_file
import ./relation { Reader }
import ./table_file

// Opening the file checked its trailer and its summary. This checks the directory, and the rest.
pub fn check(reader: Reader) {
  claim if succeeds { Reader.check_blocks returned _ }

  extents = if not reader.summary.is_coded() {
    reader.fences().map(fence => fence.extent())
  } else if reader.summary.definition.is_table() {
    table_file.directory_of(reader).extents()
  } else {
    index_file.directory_of(reader).extents()
  }

  check_unmixed(reader)
  reader.check_blocks(extents)
}

// An earlier release's directory doesn't vouch for its blocks, but a table's fingerprint does. That
// takes a read for each block, so a command checks it just once, before it relies on any of them.
pub fn check_unmixed(reader: Reader) {
  summary = reader.summary
  if summary.directory_checksum is none
      and summary.definition.is_table()
      and summary.fingerprint != 0
      and reader.fingerprint_of(table_file.directory_of(reader).extents()) != summary.fingerprint {
    fail reader.damaged()
  }
}
