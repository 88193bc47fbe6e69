// Compares the loader with a plain one, which parses a row at a time into a plain table's entries.
import io
import random { Rng }
import system { FakeDisk }
import ../reading { entries_of }
import ../storage/database

with Fs, Disk, FileInfo, FileControl = FakeDisk.new()

const int_names: List<Text> = ["n"]

type Loaded = entries(List<List<u8>>) | refused(Text)

fn plain_load(text: [u8]) -> Loaded {
  var columns = List<Column>(), entries = List<List<u8>>()
  csv_rows.each_row_in(text, is_start: true, (cells, nulls) => {
    if columns.is_empty() {
      columns = parse_header(cells, int_names)
      return
    }

    csv_rows.check_row(cells, nulls, columns)
    var entry = fields.encode(:int(entries.size + 1))
    for i, column in columns { csv_rows.put_cell(edit entry, column, cells[i], nulls[i]) }
    entries.push(entry)
  }) catch bad {
    return :refused(bad.refusal().message)
  }

  :entries(entries)
}

fn real_load(text: [u8], limits: Limits, is_streamed: Bool = false) -> Loaded {
  Fs.files["in"] = copy text
  io.make_folders("db")
  _ = database.change("db", editor => {
    input = if is_streamed { csv_input.of_stream(io.reader("in")) } else { csv_input.open("in") }
    load(editor, "t", input, int_names, limits)
  }) catch Refusal(refusal) {
    return :refused(refusal.message)
  }

  :entries(entries_of(database.open("db").reader("t")))
}

fn random_cell(edit rng: Rng, is_int: Bool, oddness: Int) -> Text {
  if rng.below(100) >= oddness {
    return if is_int { "{rng.below(1 << rng.below(62)) - 9}" } else { "item {rng.below(40)}" }
  }

  odd: List<Text> = if is_int {
    ["", "+7", "\"3\"", "-9223372036854775808", "9223372036854775807", "000000000000000000000001"]
  } else {
    ["", "\"\"", "\"a,\n\"\"\r\n\"", "\u{feff}", "é\u{0}", "long".repeat(12), "longer".repeat(200)]
  }

  odd[rng.below(odd.size)]
}

test "a table has the rows that a plain loader finds, or is refused in the same words" (seed: u32) {
  var rng = random.new(seed)
  oddness = [0, 2, 30][rng.below(3)]
  ending: Str = if rng.below(4) == 0 { "\r\n" } else { "\n" }
  var text = concat([["", "\u{feff}", "\u{feff}\n"][rng.below(3)], "a,n,b", ending])
  for _ in 0..rng.below(80) {
    text.extend(List.filled_by(3, i => random_cell(edit rng, i == 1, oddness)).join(",") + ending)
  }

  mistakes: [u8] = [',', '\n', '\r', '"', 'x', 0xff]
  if rng.below(3) == 0 {
    text.insert(rng.below(text.size), mistakes[rng.below(mistakes.size)])
  }

  if rng.below(4) == 0 { text.pop() }
  limits = Limits { chunk_size: 1 + rng.below(600), dictionary_size: rng.below(6000) }
  expect real_load(text, limits, is_streamed: rng.below(2) == 1) == plain_load(text)
}

test "a larger table has a sample, and no dictionary for texts that never repeat" {
  lines = List.filled_by(7000, i => "kind {i % 7},{i},unique {i}\n")
  text = "a,n,b\n" + lines.join("")
  expect real_load(text, Limits { chunk_size: 70_000, sample_count: 2 }) == plain_load(text)
  reader = database.open("db").reader("t")
  expect reader.summary.codings is [_, :ranked(_), :offset(_), :spelled(_)]
  table = table_file.open(reader, [], [])
  samples = table.directory.samples
  expect 7 <= samples.sum(sample => sample.stripe.count) <= 28
}

test "a mistake is reported in the same words if its row has a cell of several lines" {
  text = concat([
    each("", "a,n,b\n1,2,3\n"),
    each("x\"y", "7\r\""),
    ",2,\"one\ntwo\"\n",
    "1,2,3\n".repeat(9),
  ])
  limits = Limits { chunk_size: each(1..30) }
  expect real_load(text, limits, is_streamed: each(false, true)) == plain_load(text)
}

// The size of the texts in the first column's dictionary, which a build may have to hold.
fn dictionary_size() -> Int {
  table = table_file.open(database.open("db").reader("t"), [1], decoded: [1])
  dictionary = (table.decoders[1] else panic("it's being read")).dictionary
  var cells = List<u8>()
  for position in 0..dictionary.count() { dictionary.put_cell(position, edit cells) }
  cells.size
}

test "a dictionary stops growing in the middle of a round" {
  lines = List.filled_by(1200, i => "{if i < 600 { "" } else { i.zero_pad(10) }},1\n")
  text = "a,n\n" + lines.join("")
  expect real_load(text, Limits { chunk_size: 30, dictionary_size: 1000 }) == plain_load(text)
  expect dictionary_size() <= 1000 + 30
}

test "however texts repeat, a dictionary passes its limit by just a chunk or so" (seed: u32) {
  var rng = random.new(seed), text = "a,n\n"
  for _ in 0..1 + rng.below(4) {
    distinct_count = [1, 20, 1 << 30][rng.below(3)]
    for _ in 0..rng.below(300) {
      cell: Text = if rng.below(10) == 0 {
        ["", "\"\""][rng.below(2)]
      } else {
        rng.below(distinct_count).zero_pad(100)
      }

      text += "{cell},1\n"
    }
  }

  limits = Limits { chunk_size: 110 + rng.below(200), dictionary_size: rng.below(8000) }
  expect real_load(text, limits, is_streamed: rng.below(2) == 1) == plain_load(text)
  expect dictionary_size() <= limits.dictionary_size + 2 * limits.chunk_size
}
