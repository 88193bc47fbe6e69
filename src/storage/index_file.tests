import io
import system { FakeDisk }
import ../encoding/coding { Coding, Span }
import ../encoding/fields
import ../reading { entries_of }
import ../samples { index_on_t }
import ../schema

with Fs, Disk, FileInfo, FileControl = FakeDisk.new()

const null_code: u64 = 1 << 20

// An index on (a), which includes a `b` that takes a plane of its own.
fn index_of(unique: Bool) -> Summary {
  spans: List<Span> = [
    Span { low: 1, high: 1 << 16, has_null: false },
    Span { low: 0, high: Int(null_code) - 1, has_null: true },
    Span { low: 0, high: 1 << 50, has_null: false },
  ]

  Summary {
    definition: schema.Definition { ..index_on_t("(a) INCLUDE (b)"), unique },
    codings: spans.map(span => Coding.offset(span)),
  }
}

// Writes an entry for each key, in pieces, and publishes the index unless it fails.
fn write(keys: [u64], unique: Bool, piece_size: Size, knows_positions: Bool) -> Outcome {
  index = index_of(unique)
  shape = shape_of(index)
  all = Entries {
    planes: [
      List.filled_by(keys.size, row => (keys[row] << 16) | u64(row)),
      List.filled_by(keys.size, row => u64(7 * row)),
    ],
  }

  io.make_folders("db")
  database.change("db", editor => {
    var writer = Writer("i", shape)
    for at in 0..keys.size by piece_size {
      position = if knows_positions { some(at) } else { none }
      writer.add(editor, Piece(shape, all.part(at, min(at + piece_size, keys.size)), position))
    }

    outcome = writer.finish(editor, index, keys.size, _ => panic("it has no text"))
    if outcome is :built(finished) { editor.publish(finished) }
    outcome
  })
}

fn plain_entry(key: Int, row: Int) -> List<u8> {
  [key, row + 1, 7 * row].flat_map(number => fields.encode(:int(number)))
}

test "the file is the same however its entries are divided, and reads back" {
  keys = List.filled_by(2 * entries_per_block + 100, row => u64(row / 10))
  _ = write(keys, false, keys.size, true)
  whole = io.read("db/i.index")
  for (size, knows_positions) in [(1000, true), (entries_per_block, true), (5000, false)] {
    _ = write(keys, false, size, knows_positions)
    expect io.read("db/i.index") == whole
  }

  // This key's entries are in two blocks.
  found = entries_of(database.open("db").reader("i"), fields.encode(:int(409)))
  expect found == List.filled_by(10, i => plain_entry(409, 4090 + i))
}

test "the first duplicate is found, within a piece or between two, but nulls don't count" {
  size = each(1..6)
  expect write([1, 2, null_code, null_code], true, size, true) is :built(_)
  expect write([1, 2, 2, 3, 3], true, size, true)
    == :failed(:duplicate(Duplicate { earlier: plain_entry(2, 1), later: plain_entry(2, 2) }))
}
