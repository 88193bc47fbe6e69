// Which of the two engines builds an index, and what follows from that.
//
// The coded engine sorts a small number, called a code, in place of each value. The plain one sorts
// the values' bytes, which is many times slower, but works for any index.
import ../schema { Definition }
import ../storage/relation { Summary }
import ./feed { Feed }

// An index is coded if all its columns are, and none is lowered, since a lowered text may have no
// code.
pub fn is_coded(table: Summary, index: Definition) -> Bool {
  table.is_coded()
    and not index.has_lowered_part()
    and index.used_columns().all(column => table.codings[column] is not :uncoded)
}

// The summary that an index is saved with, but for its size. Its codings and its fingerprint tie it
// to its table.
pub fn blank_summary(table: Summary, index: Definition) -> Summary {
  Summary {
    definition: index,
    codings: if is_coded(table, index) { table.codings_for(index) } else { [] },
    fingerprint: table.fingerprint,
  }
}

// An index feeds only those that are stored as it is, but a table feeds both kinds.
pub fn way_between(source: Summary, index: Summary) -> Feed? {
  if not source.definition.is_table() and source.is_coded() != index.is_coded() { return none }
  feed.between(source.definition, index.definition)
}
