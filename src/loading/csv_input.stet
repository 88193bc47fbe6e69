// Cuts CSV into chunks of whole rows, which can then be parsed on any core.
//
// A line's end is a row's if an even number of quotes come before it. That only goes wrong after a
// misplaced quote, and then the parser says where the rows end.
//
// Counting quotes takes reading in order, so a large file is first cut at guesses: the ends of
// lines. Those are right unless a cell has several lines, and each core can read its own chunk.
import io
import ../csv_rows
import ./cells { padding }

// The rows are the first `size` bytes, and at least `padding` more follow.
pub data Chunk { text: List<u8>, size: Size, at: Size }

pub fn Chunk.rows(self) -> [u8] { @text[..@size] }

pub fn Chunk.line_count(self) -> Size { @rows().count(byte => byte == '\n') }

// A file can be read at any place. It comes with its size and time when it was opened.
type Origin = file(io.File, io.Stat) | stream(io.Reader)

pub type Input { origin: Origin, pub readonly at: Size = 0, has_guessed_wrong: Bool = false }

// Reads standard input if there's no path.
pub fn open(path: Path?) -> Input {
  if path is none and io.open_stdin() is some(file) { return of_file(file) }
  reader = io.reader_or_stdin(path)
  is_whole_file = (reader.size() else 0) > 0 and reader.position() == 0
  if is_whole_file and path is some(name) { of_file(io.open(name)) } else { of_stream(reader) }
}

fn of_file(take file: io.File) -> Input {
  opened = file.stat()
  Input { origin: :file(file, opened) }
}

pub fn of_stream(take reader: io.Reader) -> Input { Input { origin: :stream(reader) } }

// Returns one row, or none at the end.
pub fn Input.next_row(edit self) -> Chunk? {
  var chunk = try @peek_rows(4096)
  chunk.size = csv_rows.row_ends(chunk.rows(), is_start: @at == 0).first() else chunk.size
  @skip(chunk.size)
  chunk
}

// Returns about `size` bytes of rows, or none at the end.
pub fn Input.next(edit self, size: Size) -> Chunk? {
  chunk = try @peek_rows(size)
  @skip(chunk.size)
  chunk
}

// A chunk from the last line end before `start` to the last before `end`.
pub data Guess { start: Size, end: Size }

const max_guessed_line_size = 8192

// Returns up to `count` guesses at the next chunks, or none if they have to be read in order.
pub fn Input.guesses(self, size: Size, count: Size) -> List<Guess> {
  :file(_, opened) = @origin else return []
  if @has_guessed_wrong { return [] }
  List.filled_by(min(count, max(opened.size - padding - @at, 0) / size), i => {
    Guess { start: @at + i * size, end: @at + (i + 1) * size }
  })
}

// Returns none if a line is too long to find its end. The chunk may begin or end inside quotes.
pub fn Input.read_guess(self, guess: Guess) -> Chunk? {
  :file(file, _) = @origin else panic("only a file has guesses")
  earlier_size = min(guess.start, max_guessed_line_size)
  earlier = file.read_exact(guess.start - earlier_size, earlier_size) else fail file.error(:changed)
  at = guess.start - earlier_size + (try earlier.find_last('\n')) + 1
  text = file.read_exact(at, guess.end - at + padding) else fail file.error(:changed)
  size = (try text[..guess.end - at].find_last('\n')) + 1
  Chunk { text, size, at }
}

// Goes on from `at`, which is where the guesses that were right ended.
pub fn Input.resume(edit self, at: Size, were_all_right: Bool) {
  (@at, @has_guessed_wrong) = (at, not were_all_right)
}

fn Input.peek_rows(edit self, usual_size: Size) -> Chunk? {
  var size = usual_size
  loop {
    var text = @peek(size + padding)
    if text.is_empty() {
      @check_unchanged()
      return none
    }

    if text.size < size + padding {
      size = text.size
      text.grow_by(padding, 0)
      return Chunk { text, size, at: @at }
    }

    if end_of_rows(text[..size], is_start: @at == 0) is some(end) {
      return Chunk { text, size: end, at: @at }
    }

    size *= 2
  }
}

// Returns the next `size` bytes, or all that are left.
fn Input.peek(edit self, size: Size) -> List<u8> {
  match edit @origin {
    :file(file, opened) =>
      file.read_exact(@at, min(size, opened.size - @at)) else fail file.error(:changed)
    :stream(reader) => {
      _ = reader.fill(size)
      reader.buffered().first_items(size)
    }
  }
}

// A file that was written meanwhile may have been read only in part, or as a mix of two versions.
fn Input.check_unchanged(self) {
  if @origin is :file(file, opened) and file.stat() != opened { fail file.error(:changed) }
}

fn Input.skip(edit self, size: Size) {
  if edit @origin is :stream(reader) { reader.skip(size) }
  @at += size
}

fn end_of_rows(text: [u8], is_start: Bool) -> Size? {
  lines = text[..(try text.find_last('\n')) + 1]
  var at = 0, end: Size? = none
  while lines[at..].find('"') is some(distance) {
    opening = at + distance
    if opening > 0 and lines[opening - 1] is not (',' | '\n' | '"') {
      return csv_rows.row_ends(lines, is_start).last()
    }

    if lines[at..opening].find_last('\n') is some(feed) { end = at + feed + 1 }
    at = opening + 2 + (lines[opening + 1..].find('"') else return end)
  }

  lines.size
}
