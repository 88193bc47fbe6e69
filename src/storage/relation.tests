import system { FakeDisk }
import ../reading { entries_of }
import ../schema { Column }

with Fs, Disk, FileInfo, FileControl = FakeDisk.new()

fn notes_table() -> Definition {
  schema.table_definition("notes", [Column { name: "note", kind: :text }])
}

fn write_notes(notes: [Text]) -> Summary {
  file = io.create_new("notes", none)
  var writer = Writer(notes_table(), fingerprint: 1)
  for i, note in notes {
    writer.add(fields.encode(:int(i + 1)) + fields.encode(:text(note)))
  }

  ending = writer.finish()
  file.add(ending.bytes)
  ending.summary
}

fn read_notes() -> List<Text> {
  var notes = List<Text>()
  for entry in entries_of(Reader(io.open("notes"))) {
    [:int(number), :text(note)] = values_of(entry, notes_table()) else panic("it's a note")
    expect number == notes.size + 1
    notes.push(note)
  }

  notes
}

test "a relation reads back" (notes: List<Text>) {
  summary = write_notes(notes)
  expect summary.entry_count == notes.size
  expect Reader(io.open("notes")).summary == summary
  expect read_notes() == notes
}

test "a relation of many blocks and several writes reads back" {
  notes = List.filled_by(600, i => "{i}".repeat(400))
  _ = write_notes(notes)
  expect Reader(io.open("notes")).fences().size > 16
  expect read_notes() == notes
}

test "damage anywhere in the file is noticed" {
  _ = write_notes(["a", "bc"])
  whole = io.read("notes")
  for at in 0..whole.size {
    var changed = copy whole
    changed[at] ^= 0x10
    for damaged in [changed, copy whole[..at]] {
      Fs.files["notes"] = damaged
      expect read_notes() fails Damaged { .. }
    }
  }
}

test "a lookup finds every entry with its prefix, wherever the blocks end" {
  padding = List.filled(block_size / 4, u8(7))
  start = padding[..each(0, 63, 64, 65, 1000)]  // A fence has only so much of it.
  keys: List<u8> = [1, 1, 2, 2, 2, 2, 2, 2, 2, 4, 4, 5, 6]
  file = io.create_new("keys", none)
  var writer = Writer(notes_table(), fingerprint: 1)
  for i, key in keys { writer.add(concat([start, [key, u8(i)], padding])) }
  file.add(writer.finish().bytes)

  for wanted in u8(0)..8 {
    found =
      entries_of(Reader(io.open("keys")), concat([start, [wanted]])).map(entry => entry[start.size])
    expect found == keys.filter(key => key == wanted)
  }
}
