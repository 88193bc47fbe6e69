// How large an index will be, and how much work each source would make of it.
//
// Work is in rough nanoseconds. These numbers choose among sources and budgets that would all give
// the same files, so a bad one only costs time or memory. How an index is stored is up to
// `engines`.
import ../encoding/layout
import ../schema { Definition }
import ../storage/relation { Summary }
import ./engines

const read_work_per_byte = 1.0
const read_work_per_entry = 4.0
const sort_work_per_entry = 100.0

// The same for coded relations. A table's rows are read only in the few columns that are needed.
const coded_read_work_per_row = 1.6
const coded_read_work_per_entry = 0.7
const coded_read_work_per_byte = 0.1
const group_sort_work_per_entry = 2.4
const table_sort_work_per_entry = 4.0  // Its rows' numbers are in order already.
const index_sort_work_per_entry = 6.0

const max_small_group_size = 32_768.0

// The most that an index can hold, if it's fed from this source.
pub fn upper_bound(table: Summary, source: Summary, index: Definition) -> Summary {
  var bound = engines.blank_summary(table, index)
  bound.entry_count = source.entry_count
  bound.entry_bytes = if bound.is_coded() {
    source.entry_count * layout.of_index(index, table.codings).bit_count() / 8
  } else {
    // It may hold a field of the source twice, if it lowers one of them.
    source_bytes = source.entry_bytes * if index.has_lowered_part() { 2 } else { 1 }
    min(index.parts().sum(part => table.column_bytes[part.column]), source_bytes)
  }

  bound
}

// A guess at an index that isn't built yet, which supposes that half of all rows meet a clause.
pub fn forecast(table: Summary, index: Definition) -> Summary {
  var summary = upper_bound(table, table, index)
  for _ in index.filter {
    summary.entry_count = summary.entry_count.ceil_div(2)
    summary.entry_bytes = summary.entry_bytes.ceil_div(2)
  }

  summary
}

// About the most that a plain index's entry takes.
pub fn longest_entry(table: Summary, index: Definition) -> Size {
  index.parts().sum(part => table.longest_text(part.column))
}

pub fn read_work(source: Summary, index: Definition) -> F64 {
  (count, bytes) = (F64(source.entry_count), F64(source.entry_bytes))
  if not source.is_coded() {
    return bytes * read_work_per_byte + count * read_work_per_entry
  }

  // A column has to be spelled out before it's lowered, which is like reading it plain.
  if source.definition.is_table() and index.has_lowered_part() {
    field_bytes = Set.of(index.used_columns()).keys().sum(column => source.column_bytes[column])
    return F64(field_bytes) * read_work_per_byte + count * read_work_per_entry
  }

  if source.definition.is_table() { return count * coded_read_work_per_row }
  bytes * coded_read_work_per_byte + count * coded_read_work_per_entry
}

// Each field that's already in order leaves smaller groups to sort.
pub fn sort_work(source: Summary, index: Summary, presorted: Size) -> F64 {
  if presorted == index.definition.key.size { return 0.0 }
  F64(index.entry_count)
    * if not index.is_coded() {
      sort_work_per_entry / F64(1 + presorted)
    } else if has_small_groups(index, presorted) {
      group_sort_work_per_entry
    } else if source.definition.is_table() {
      table_sort_work_per_entry
    } else {
      index_sort_work_per_entry
    }
}

// Guesses whether a coded index's groups can each be sorted as they're read, by supposing that
// every code is as common as any other.
pub fn has_small_groups(index: Summary, presorted: Size) -> Bool {
  var size = F64(index.entry_count)
  for part in index.definition.key[..presorted] {
    size /= F64(index.codings[part.column].highest()) + 1.0
  }

  presorted > 0 and size <= max_small_group_size
}

pub data Route { source: Size, work: F64 }

// Finds the source that's the least work to read and to sort. The index's table is always one.
pub fn best_route(sources: [Summary], index: Summary) -> Route {
  var best: Route? = none
  for position, source in sources {
    way = engines.way_between(source, index) else continue
    work = read_work(source, index.definition) + sort_work(source, index, way.presorted)
    if best is some(known) and known.work <= work { continue }
    best = Route { source: position, work }
  }

  best else panic("a table feeds all of its indexes")
}
