import system { FakeDisk, FakeStdin }

with Fs, Disk, FileInfo, FileControl = FakeDisk.new()

fn chunks_of(text: [u8], size: Size, is_streamed: Bool) -> List<List<u8>> {
  Fs.files["in"] = copy text
  var input = if is_streamed { of_stream(io.reader("in")) } else { open("in") }
  var found = List<List<u8>>()
  if input.next_row() is some(chunk) { found.push(chunk.rows()) }
  while input.next(size) is some(chunk) {
    expect chunk.text.size >= chunk.size + padding
    found.push(chunk.rows())
  }

  found
}

test "chunks have whole rows, even if a cell has several lines" {
  row = "\"a\n\"\"\n\",b\n"
  size = each(1..40)
  found = chunks_of(row.repeat(20), size, is_streamed: each(false, true))
  expect found[0] == row.bytes and found.size > 4
  expect found.all(chunk => chunk.size % row.size == 0)
  expect found.flatten() == row.repeat(20).bytes
}

test "a misplaced quote doesn't make one chunk of all the rest" {
  found = chunks_of("h\na\"b\n" + "c\n".repeat(100), 16, is_streamed: each(false, true))
  expect found[1].size <= 16
}

test "a large file is read to its end" {
  text = "h\n" + ("x".repeat(99_999) + "\n").repeat(12) + "last"
  expect chunks_of(text, 300_000, is_streamed: each(false, true)).map(chunk => chunk.size)
    == [2, 300_000, 300_000, 300_000, 300_004]
}
