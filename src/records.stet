// Reads a table or an index as blocks of records, in whichever form it's stored.
import io
import ./blocks { Damaged, Fence }
import ./fields
import ./index_file { Index, entries_per_block }
import ./relation { Reader }
import ./schema { Definition }
import ./table_file { Table }
import ./texts { Dictionary }

const max_batch_memory = 16 << 20

type Form = plain(Reader, List<Fence>) | table(Table) | index(Index, List<Dictionary>)

pub type Records { pub readonly definition: Definition, form: Form }

// Columns other than those `wanted` may read as null.
pub fn open(take reader: Reader, wanted: [Size]) -> Records {
  definition = copy reader.summary.definition
  if not reader.summary.is_coded() {
    fences = reader.fences()
    return Records { definition, form: :plain(reader, fences) }
  }

  if definition.is_table() {
    return Records { definition, form: :table(table_file.open(reader, wanted, decoded: wanted)) }
  }

  index = index_file.open(reader)
  dictionaries = index.dictionaries()
  Records { definition, form: :index(index, dictionaries) }
}

pub fn Records.block_count(self) -> Size {
  match @form {
    :plain(_, fences) => fences.size
    :table(table) => table.directory.stripes.size
    :index(index, _) => index.block_count()
  }
}

// Divides some blocks into batches to be read at once. Only a single block may take more than
// `max_batch_memory`.
pub fn Records.batches(self, positions: [Int]) -> List<List<Int>> {
  (max_count, longest) = match @form {
    :plain(_, _) => (64, 0)
    :table(_) => (4, 0)
    :index(index, dictionaries) => (16, index.layout.longest_entry(dictionaries))
  }

  var batches = List<List<Int>>(), memory = 0
  for position in positions {
    // Its entries are held in each form that they pass through, and codes are small beside those.
    needed = match @form {
      :plain(_, fences) => 2 * fences[position].size
      :table(table) => 3 * table.stored_size(table.directory.stripes[position])
      :index(_, _) => entries_per_block * longest
    }

    if edit batches.last() is some(batch)
        and batch.size < max_count
        and memory + needed <= max_batch_memory {
      batch.push(position)
      memory += needed
    } else {
      batches.push([position])
      memory = needed
    }
  }

  batches
}

pub fn Records.block(self, position: Size) -> List<u8> {
  match @form {
    :plain(reader, fences) => reader.block(fences[position].extent())
    :table(table) => table.records(table.directory.stripes[position])
    :index(_, _) => panic("a coded index feeds no plain one, and is read an entry at a time")
  }
}

// Returns the first entry of a block, or at least enough of it to compare with a key's prefix.
fn Records.first_key(self, position: Size, prefix: [u8]) -> List<u8> {
  match @form {
    :plain(_, fences) => {
      known = fences[position].first
      if prefix.size <= known.size or not prefix.starts_with(known) { return known }
      blocks.first_entry(@block(position))
    }
    :table(table) => fields.encode(:int(table.directory.stripes[position].rows_before + 1))
    :index(index, dictionaries) => {
      var entry = List<u8>()
      index.layout.put_entry(index.first(position), dictionaries, edit entry)
      entry
    }
  }
}

// Returns the blocks that may have an entry whose key begins with a prefix.
pub fn Records.blocks_with(self, prefix: [u8]) -> List<Int> {
  positions = List.filled_by(@block_count(), i => i)
  before_count = positions.partition_point(position => @first_key(position, prefix)[..] < prefix)
  end = positions.partition_point(
    position => @first_key(position, prefix).first_items(prefix.size) <= prefix
  )
  positions[max(before_count - 1, 0)..end]
}

// Visits those of a block's entries that begin with a prefix.
pub fn Records.each_entry<E>(
  self,
  position: Size,
  prefix: [u8],
  visit: fn([u8]) fails E | Damaged | io.Error,
) {
  // A small block of codes can stand for any amount of text.
  if @form is :index(index, dictionaries) {
    found = index.block(position)
    var entry = List<u8>(), words = List<u64>()
    for at in 0..found.count() {
      entry.clear()
      found.copy_entry(at, edit words)
      index.layout.put_entry(words, dictionaries, edit entry)
      if entry.starts_with(prefix) { visit(entry) }
    }

    return
  }

  records = @block(position)
  var at = 0
  while at < records.size {
    entry = blocks.next_entry(records, edit at)
    if entry.starts_with(prefix) { visit(entry) }
  }
}
