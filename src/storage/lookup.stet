// Finds the entries of any table or index whose keys begin with a prefix, and gives them as plain
// entries, one at a time.
import io
import ../encoding/texts { Dictionary }
import ../schema { Definition }
import ./blocks { Damaged }
import ./index_file { Index, entries_per_block }
import ./records { Records }
import ./relation { Reader }

const coded_blocks_per_batch = 16  // Their 65,536 entries are enough to keep the cores busy.

type Form = records(Records) | coded(Index, List<Dictionary>)

pub type Lookup { pub readonly definition: Definition, form: Form }

pub fn open(take reader: Reader) -> Lookup {
  definition = copy reader.summary.definition
  if records.can_open(reader.summary) {
    columns = definition.used_columns()
    return Lookup { definition, form: :records(records.open(reader, columns)) }
  }

  index = index_file.open(reader)
  dictionaries = index.dictionaries()
  Lookup { definition, form: :coded(index, dictionaries) }
}

// Returns the blocks that may have an entry whose key begins with a prefix.
pub fn Lookup.blocks_with(self, prefix: [u8]) -> List<Int> {
  positions = List.filled_by(@block_count(), i => i)
  before_count = positions.partition_point(position => @first_key(position, prefix)[..] < prefix)
  end = positions.partition_point(
    position => @first_key(position, prefix).first_items(prefix.size) <= prefix
  )
  positions[max(before_count - 1, 0)..end]
}

fn Lookup.block_count(self) -> Size {
  match @form {
    :records(source) => source.block_count()
    :coded(index, _) => index.block_count()
  }
}

fn Lookup.first_key(self, position: Size, prefix: [u8]) -> List<u8> {
  match @form {
    :records(source) => source.first_key(position, prefix)
    :coded(index, dictionaries) => {
      var entry = List<u8>()
      index.layout.put_entry(index.first(position), dictionaries, edit entry)
      entry
    }
  }
}

// Divides some blocks into batches to be read at once.
pub fn Lookup.batches(self, positions: [Int]) -> List<List<Int>> {
  match @form {
    :records(source) => source.batches(positions)
    :coded(index, dictionaries) => {
      // Codes are small beside the lines that are made of them, so only those are counted.
      memory = entries_per_block * index.layout.longest_entry(dictionaries)
      records.in_batches(positions, coded_blocks_per_batch, _ => memory)
    }
  }
}

// Visits those of a block's entries that begin with a prefix.
pub fn Lookup.each_entry<E>(
  self,
  position: Size,
  prefix: [u8],
  visit: fn([u8]) fails E | Damaged | io.Error,
) {
  match @form {
    :records(source) => {
      block = source.block(position)
      var at = 0
      while at < block.size {
        entry = blocks.next_entry(block, edit at)
        if entry.starts_with(prefix) { visit(entry) }
      }
    }
    :coded(index, dictionaries) => {
      found = index.block(position)
      var entry = List<u8>(), words = List<u64>()
      for at in 0..found.count() {
        entry.clear()
        found.copy_entry(at, edit words)
        index.layout.put_entry(words, dictionaries, edit entry)
        if entry.starts_with(prefix) { visit(entry) }
      }
    }
  }
}
