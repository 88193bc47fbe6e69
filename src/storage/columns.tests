import ../encoding/fields { Value }
import ../loading/cells { Sheet, empty_text }

fn cell_of(value: Value) -> List<u8> {
  match value {
    :null => []
    :int(number) => copy "{number}".bytes
    :text(text) => if text.is_empty() { [empty_text] } else { copy text.bytes }
  }
}

fn encode(given: [List<u8>], edit encoder: Encoder, known: Interner) -> Bool {
  var sheet = Sheet(1), strip = Strip()
  for cell in given { sheet.add(cell) }
  strip.fill(sheet.cells, sheet.text(), 0)
  encoder.add(edit strip, sheet.text(), known)
}

// Stores each list as a segment, and checks that its fields and its codes stand for its values.
fn check_column(kind: fields.Kind, parts: [List<Value>], dictionary_count: Size) -> Coding {
  var known = Interner(), survey = Survey {}, segments = List<List<u8>>()
  for i, values in parts {
    var encoder = Encoder(kind, has_dictionary: i < dictionary_count), segment = List<u8>()
    expect encode(values.map(cell_of), edit encoder, known)
    if encoder.lacks_ids() { encoder.add_ids(edit known) }
    survey.add(encoder.finish(edit segment))
    segments.push(segment)
  }

  (sorted, ranks) = Dictionary(known.into_texts()).sorted()
  decoder = Decoder {
    coding: survey.coding(kind, sorted, parts.sum(part => part.size)),
    dictionary: Dictionary(sorted),
    ranks: ranks.map(rank => u32(rank)),
  }

  var coded = List<(List<u8>, List<u64>)>()
  for i, values in parts {
    found = decoder.fields(segments[i], values.size)
    expect List.filled_by(values.size, row => copy found.field(row)) == values.map(fields.encode)
    if decoder.coding is :uncoded { continue }
    lanes = decoder.lanes(segments[i], values.size)
    for row, value in values {
      coded.push((fields.encode(value), lanes.map(lane => lane[row])))
    }
  }

  for (field, code) in coded {
    var decoded = List<u8>()
    decoder.coding.put_field(code, decoder.dictionary, edit decoded)
    expect decoded == field
    for i, width in decoder.coding.widths() { expect code[i].bit_width() <= width }
  }

  expect coded.sorted().is_sorted_by(((_, code)) => code)
  decoder.coding
}

test "ints read back, and their codes sort as they do" (parts: List<List<Int?>>) {
  values = parts.map(part => part.map(int => if int is some(n) { Value.int(n) } else { :null }))
  _ = check_column(:int, values, 0)
}

test "texts read back, and their codes sort as they do" (
  shared: Text,
  parts: List<List<Text?>>,
  dictionary_count: u8,
) {
  values = parts.map(part => {
    part.map(text => if text is some(end) { Value.text(shared + end) } else { :null })
  })

  _ = check_column(:text, values, dictionary_count % 4)
}

test "a column has no codes if they'd be too wide" {
  extremes: List<Value> = [:int(Int.min_value()), :int(Int.max_value())]
  expect check_column(:int, [extremes], 0).widths() == [64]
  expect check_column(:int, [extremes, [:null]], 0) is :uncoded
  expect check_column(:text, [[:text("a".repeat(200)), :text("b")]], 1) is :ranked(_)
  expect check_column(:text, [[:text("a".repeat(200)), :text("b")]], 0) is :uncoded
  expect check_column(:text, [[:text("a".repeat(2000)), :text("b")]], 1) is :uncoded
}

test "a cell is an int just when the library says so" {
  digits = "98765432101234567890"[..each(0..=20)]
  var cell = concat([each("", "-", "+"), digits])
  odd: u8? = each(none, '/', ':', ' ', '-', 0xff)
  if odd is some(byte) { cell.insert(each(0, cell.size / 2, cell.size), byte) }
  var encoder = Encoder(:int, has_dictionary: false)
  expect encode([cell], edit encoder, Interner()) == (cell.is_empty() or cell.to_int() is not none)
  if cell.to_int() is some(number) { expect encoder.numbers == [unsigned(number)] }
}

test "texts are spelled out up to the most lanes that a field can have" {
  longest = 8 * coding.max_lane_count
  size = each(longest - 8..=longest + 8)
  found = check_column(:text, [[:text("a".repeat(size)), :text("b".repeat(size)), :null]], 0)
  expect (found is :spelled(_)) == (size <= longest)
}
