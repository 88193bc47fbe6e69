// Reads a table, or a plain index, as blocks of records. A coded table's stripes are spelled out.
//
// A coded index can't be read so, since a small block of codes can stand for any amount of text. It
// feeds no plain index, and `lookup` reads it an entry at a time.
import ../encoding/fields
import ../schema { Definition }
import ./blocks { Fence }
import ./relation { Reader, Summary }
import ./table_file { Table }

const max_batch_memory = 16 << 20

// A batch has enough blocks to keep the cores busy, which is a few megabytes of usual ones.
const plain_blocks_per_batch = 64  // Each is about 32 KB.
const stripes_per_batch = 4        // Each is about a megabyte of CSV.

// A block takes this many times its stored size, since it's held in each form that it passes
// through.
const plain_block_copy_count = 2  // its records, and the rows or lines that are made of them
const stripe_copy_count = 3       // those two, and its columns before them

type Form = plain(Reader, List<Fence>) | table(Table)

pub type Records { pub readonly definition: Definition, form: Form }

pub fn can_open(file: Summary) -> Bool { file.definition.is_table() or not file.is_coded() }

// Columns other than those `wanted` may read as null.
pub fn open(take reader: Reader, wanted: [Size]) -> Records {
  require can_open(reader.summary)

  definition = copy reader.summary.definition
  if reader.summary.is_coded() {
    return Records { definition, form: :table(table_file.open(reader, wanted, decoded: wanted)) }
  }

  fences = reader.fences()
  Records { definition, form: :plain(reader, fences) }
}

pub fn Records.block_count(self) -> Size {
  match @form {
    :plain(_, fences) => fences.size
    :table(table) => table.directory.stripes.size
  }
}

pub fn Records.block(self, position: Size) -> List<u8> {
  match @form {
    :plain(reader, fences) => reader.block(fences[position].extent())
    :table(table) => table.records(table.directory.stripes[position])
  }
}

// Returns the first entry of a block, or at least enough of it to compare with a key's prefix.
pub fn Records.first_key(self, position: Size, prefix: [u8]) -> List<u8> {
  match @form {
    :plain(_, fences) => {
      known = fences[position].first
      if prefix.size <= known.size or not prefix.starts_with(known) { return known }
      blocks.first_entry(@block(position))
    }
    :table(table) => fields.encode(:int(table.directory.stripes[position].rows_before + 1))
  }
}

// Divides some blocks into batches to be read at once.
pub fn Records.batches(self, positions: [Int]) -> List<List<Int>> {
  match @form {
    :plain(_, fences) => in_batches(positions, plain_blocks_per_batch, position => {
      plain_block_copy_count * fences[position].size
    })
    :table(table) => in_batches(positions, stripes_per_batch, position => {
      stripe_copy_count * table.stored_size(table.directory.stripes[position])
    })
  }
}

// Only a block that's a batch by itself may take more than `max_batch_memory`.
pub fn in_batches(
  positions: [Int],
  max_count: Size,
  memory_for: fn(Int) -> Int,
) -> List<List<Int>> {
  var batches = List<List<Int>>(), memory = 0
  for position in positions {
    needed = memory_for(position)
    if edit batches.last() is some(batch)
        and batch.size < max_count
        and memory + needed <= max_batch_memory {
      batch.push(position)
      memory += needed
    } else {
      batches.push([position])
      memory = needed
    }
  }

  batches
}
