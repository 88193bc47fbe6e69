// Cuts CSV into chunks of whole rows, which can then be parsed on any core.
//
// A line's end is a row's if an even number of quotes come before it. That only goes wrong after a
// misplaced quote, and then the parser says where the rows end.
//
// Counting quotes takes reading in order, so a large file is first cut at guesses: the ends of
// lines. Those are right unless a cell has several lines, and each core can read its own chunk.
import io
import ./cells { padding }
import ./csv_rows

// The rows are the first `size` bytes, and at least `padding` more follow.
pub data Chunk { text: List<u8>, size: Size, at: Size }

pub fn Chunk.rows(self) -> [u8] { @text[..@size] }

pub fn Chunk.line_count(self) -> Size { @rows().count(byte => byte == '\n') }

pub type Input {
  reader: io.Reader,
  file: io.File?,  // A large file is read through this, which saves a copy.
  file_size: Size,
  pub readonly at: Size = 0,
  has_guessed_wrong: Bool = false,
}

// Reads standard input if there's no path.
pub fn open(path: Path?, min_large_size: Size = 1 << 20) -> Input {
  reader = io.reader_or_stdin(path)
  file_size = reader.size() else 0
  is_large = file_size >= min_large_size and reader.position() == 0
  file = if is_large and path is some(name) { io.open(name) } else { none }
  Input { reader, file, file_size }
}

// Returns one row, or none at the end.
pub fn Input.next_row(edit self) -> Chunk? {
  var chunk = try @peek_rows(4096)
  chunk.size = csv_rows.row_ends(chunk.rows(), is_start: @at == 0).first() else chunk.size
  @skip(chunk.size)
  chunk
}

// Returns about `size` bytes of rows, or none at the end.
pub fn Input.next(edit self, size: Size) -> Chunk? {
  chunk = try @peek_rows(size)
  @skip(chunk.size)
  chunk
}

// A chunk from the last line end before `start` to the last before `end`.
pub data Guess { start: Size, end: Size }

const max_guessed_line_size = 8192

// Returns up to `count` guesses at the next chunks, or none if they have to be read in order.
pub fn Input.guesses(self, size: Size, count: Size) -> List<Guess> {
  if @file is none or @has_guessed_wrong { return [] }
  List.filled_by(min(count, max(@file_size - padding - @at, 0) / size), i => {
    Guess { start: @at + i * size, end: @at + (i + 1) * size }
  })
}

// Returns none if a line is too long to find its end. The chunk may begin or end inside quotes.
pub fn Input.read_guess(self, guess: Guess) -> Chunk? {
  file = @file else panic("only a file has guesses")
  earlier_size = min(guess.start, max_guessed_line_size)
  earlier = file.read_exact(guess.start - earlier_size, earlier_size) else fail file.error(:busy)
  at = guess.start - earlier_size + (try earlier.find_last('\n')) + 1
  text = file.read_exact(at, guess.end - at + padding) else fail file.error(:busy)
  size = (try text[..guess.end - at].find_last('\n')) + 1
  Chunk { text, size, at }
}

// Goes on from `at`, which is where the guesses that were right ended.
pub fn Input.resume(edit self, at: Size, were_all_right: Bool) {
  (@at, @has_guessed_wrong) = (at, not were_all_right)
}

fn Input.peek_rows(edit self, usual_size: Size) -> Chunk? {
  var size = usual_size
  loop {
    var text = @peek(size + padding)
    if text.is_empty() { return none }
    if text.size < size + padding {
      size = text.size
      text.grow_by(padding, 0)
      return Chunk { text, size, at: @at }
    }

    if end_of_rows(text[..size], is_start: @at == 0) is some(end) {
      return Chunk { text, size: end, at: @at }
    }

    size *= 2
  }
}

// Returns the next `size` bytes, or all that are left.
fn Input.peek(edit self, size: Size) -> List<u8> {
  if @file is some(file) {
    return file.read_exact(@at, min(size, @file_size - @at)) else fail file.error(:busy)
  }

  _ = @reader.fill(size)
  @reader.buffered().first_items(size)
}

fn Input.skip(edit self, size: Size) {
  if @file is none { @reader.skip(size) }
  @at += size
}

fn end_of_rows(text: [u8], is_start: Bool) -> Size? {
  lines = text[..(try text.find_last('\n')) + 1]
  var at = 0, end: Size? = none
  while lines[at..].find('"') is some(distance) {
    opening = at + distance
    if opening > 0 and lines[opening - 1] is not (',' | '\n' | '"') {
      return csv_rows.row_ends(lines, is_start).last()
    }

    if lines[at..opening].find_last('\n') is some(feed) { end = at + feed + 1 }
    at = opening + 2 + (lines[opening + 1..].find('"') else return end)
  }

  lines.size
}
