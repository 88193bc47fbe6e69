import random

fn text_columns(count: Size) -> List<Column> {
  List.filled_by(count, i => Column { name: "c{i}", kind: :text })
}

fn rows_of(cells: Cells, text: [u8], column_count: Size) -> List<List<List<u8>>> {
  List.filled_by(cells.row_count, row => {
    List.filled_by(column_count, column => copy cells.cell(text, row, column))
  })
}

// Says whether the lines are simple, in which case the parser has to find the same cells.
fn is_simple(lines: [u8], column_count: Size) -> Bool {
  text = concat(["before", lines, "after,\n"])
  var cells = Cells(column_count)
  if not cells.split(text, 6, 6 + lines.size, column_count) { return false }
  sheet = parse(lines, text_columns(column_count)) catch bad { panic("{bad.message}") }
  expect rows_of(cells, text, column_count) == rows_of(sheet.cells, sheet.text(), column_count)
  true
}

test is_simple {
  "a,b\n,é\n", 2     => true
  "a,b\r\nc,\r\n", 2 => true
  "\n\na\n", 1       => true
  "\r\na\r\n", 1     => true
  "\u{feff}a\n", 1   => true
  "a,b\r\nc,d\n", 2  => false
  "a\rb\r\n", 2      => false
  "a,b,c\nd\n", 2    => false
  "a,\"b\"\n", 2     => false
  "a,b", 2           => false
}

test "lines that aren't UTF-8 aren't simple" { expect not is_simple([0xc3, '\n'], 1) }

test "whatever is taken for simple has the cells that the parser finds" (seed: u32) {
  var rng = random.new(seed), lines = List<u8>()
  column_count = 1 + rng.below(4)
  ending: Str = if rng.below(3) == 0 { "\r\n" } else { "\n" }
  longest = [0, 2, 90][rng.below(3)]
  for _ in 0..1 + rng.below(70) {
    cells = List.filled_by(column_count, _ => "x".repeat(rng.below(longest + 1)))
    lines.extend(cells.join(",") + ending)
  }

  expect is_simple(lines, column_count)
  odd_bytes: [u8] = [',', '\n', '\r', '"', 0, 0xff]
  for _ in 0..1 + rng.below(2) { lines[rng.below(lines.size)] = odd_bytes[rng.below(6)] }
  _ = is_simple(lines, column_count)
}

test "null and the empty text are different cells" {
  sheet = parse(",\"\",\"a\n\"\"b\"\n", text_columns(3))
  expect rows_of(sheet.cells, sheet.text(), 3) == [[[], [empty_text], copy "a\n\"b".bytes]]
}
