// How large an index will be, and how much work each source would make of it.
//
// Work is in rough nanoseconds. A bad estimate makes a build slower, but can't make it wrong.
import ./feed
import ./relation { Summary }
import ./schema { Definition }

const read_work_per_byte = 1.0
const read_work_per_entry = 4.0
const sort_work_per_entry = 100.0

// The most that an index can hold, if it's fed from this source.
pub fn upper_bound(table: Summary, source: Summary, index: Definition) -> Summary {
  all_rows_bytes = index.parts().sum(part => table.column_bytes[part.column])
  Summary {
    definition: index,
    entry_count: source.entry_count,
    entry_bytes: min(all_rows_bytes, source.entry_bytes),
    codings: [],
  }
}

// A guess at an index that isn't built yet, which supposes that half of all rows meet a condition.
pub fn forecast(table: Summary, index: Definition) -> Summary {
  var summary = upper_bound(table, table, index)
  for _ in index.filter {
    summary.entry_count = summary.entry_count.ceil_div(2)
    summary.entry_bytes = summary.entry_bytes.ceil_div(2)
  }

  summary
}

pub fn read_work(source: Summary) -> F64 {
  F64(source.entry_bytes) * read_work_per_byte + F64(source.entry_count) * read_work_per_entry
}

// Each field that's already in order leaves smaller groups to sort.
pub fn sort_work(index: Summary, presorted: Size) -> F64 {
  if presorted == index.definition.key.size { return 0.0 }
  F64(index.entry_count) * sort_work_per_entry / F64(1 + presorted)
}

pub data Route { source: Size, work: F64 }

// Finds the source that's the least work to read and to sort. The index's table is always one.
pub fn best_route(sources: [Summary], index: Summary) -> Route {
  var best: Route? = none
  for position, source in sources {
    way = feed.between(source.definition, index.definition) else continue
    work = read_work(source) + sort_work(index, way.presorted)
    if best is some(known) and known.work <= work { continue }
    best = Route { source: position, work }
  }

  best else panic("a table feeds all of its indexes")
}
