// Reads a table or an index as blocks of records, in whichever form it's stored.
import ./blocks { Damaged, Fence }
import ./fields
import ./index_file { Index }
import ./relation { Reader }
import ./schema { Definition }
import ./table_file { Table }
import ./texts { Dictionary }

type Form = plain(Reader, List<Fence>) | table(Table) | index(Index, List<Dictionary>)

pub type Records { pub readonly definition: Definition, form: Form }

// Columns other than those `wanted` may read as null.
pub fn open(take reader: Reader, wanted: [Size]) -> Records {
  definition = copy reader.summary.definition
  if not reader.summary.is_coded() {
    fences = reader.fences()
    return Records { definition, form: :plain(reader, fences) }
  }

  if definition.is_table() {
    return Records { definition, form: :table(table_file.open(reader, wanted, decoded: wanted)) }
  }

  index = index_file.open(reader)
  dictionaries = index.dictionaries()
  Records { definition, form: :index(index, dictionaries) }
}

pub fn Records.block_count(self) -> Size {
  match @form {
    :plain(_, fences) => fences.size
    :table(table) => table.directory.stripes.size
    :index(index, _) => index.block_count()
  }
}

// How many blocks make a few megabytes.
pub fn Records.batch_size(self) -> Size {
  match @form {
    :plain(_, _) => 64
    :table(_) => 4
    :index(_, _) => 16
  }
}

pub fn Records.block(self, position: Size) -> List<u8> {
  match @form {
    :plain(reader, fences) => reader.block(fences[position].extent())
    :table(table) => table.records(table.directory.stripes[position])
    :index(index, dictionaries) => {
      found = index.block(position)
      var records = List<u8>(), entry = List<u8>(), words = List<u64>()
      for at in 0..found.count() {
        entry.clear()
        found.copy_entry(at, edit words)
        index.layout.put_entry(words, dictionaries, edit entry)
        blocks.put_record(edit records, entry)
      }

      records
    }
  }
}

// Returns the first entry of a block, or at least enough of it to compare with a key's prefix.
fn Records.first_key(self, position: Size, prefix: [u8]) -> List<u8> {
  match @form {
    :plain(_, fences) => {
      known = fences[position].first
      if prefix.size <= known.size or not prefix.starts_with(known) { return known }
      blocks.first_entry(@block(position))
    }
    :table(table) => fields.encode(:int(table.directory.stripes[position].rows_before + 1))
    :index(index, dictionaries) => {
      var entry = List<u8>()
      index.layout.put_entry(index.first(position), dictionaries, edit entry)
      entry
    }
  }
}

// Returns the blocks that may have an entry whose key begins with a prefix.
pub fn Records.blocks_with(self, prefix: [u8]) -> List<Int> {
  positions = List.filled_by(@block_count(), i => i)
  before_count = positions.partition_point(position => @first_key(position, prefix)[..] < prefix)
  end = positions.partition_point(
    position => @first_key(position, prefix).first_items(prefix.size) <= prefix
  )
  positions[max(before_count - 1, 0)..end]
}

// Visits those of a block's entries that begin with a prefix.
pub fn Records.each_entry(self, position: Size, prefix: [u8], visit: fn([u8])) {
  records = @block(position)
  var at = 0
  while at < records.size {
    entry = blocks.next_entry(records, edit at)
    if entry.starts_with(prefix) { visit(entry) }
  }
}
