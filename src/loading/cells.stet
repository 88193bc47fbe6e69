// Finds the cells of CSV, many rows at a time.
//
// A cell is its text without any quotes. An empty one is null, and the empty text is a byte that
// UTF-8 never has.
import masks
import ../csv_rows
import ../encoding/packing
import ../schema { Column }

pub const empty_text: u8 = 0xff

// This many bytes follow the last cell, so that a short cell can be loaded whole words at a time.
pub const padding = 32

pub type Position = Int where 0 <= it <= 1 << 58

// Returns how many of the first `padding` bytes are the same, up to the first that isn't.
pub inline fn shared_size(a: [u8], b: [u8]) -> Size {
  require a.size >= padding, b.size >= padding

  var first = [u8(0); padding], second = [u8(0); padding]
  for k in 0..padding { first[k] = a[k] }
  for k in 0..padding { second[k] = b[k] }
  masks.bitmask_x32(k => first[k] != second[k]).trailing_zeros()
}

// Keeps the first `count` bytes of a word that was loaded from a text.
pub inline fn first_bytes(word: u64, count: u64) -> u64 {
  if count >= 8 { word } else { word & ~(u64.max_value() <<% Int((count <<% 3) & 63)) }
}

// Where the cells of some rows are in a text. Each is followed by one byte that isn't part of it.
pub type Cells {
  bounds: List<Position>,  // where each cell begins, and then where the next row would
  stride: Size,            // the number of bounds for each row
  pub readonly row_count: Size = 0,
}

pub fn Cells.new(column_count: Size) -> Cells { Cells { bounds: [0], stride: column_count } }

pub fn Cells.cell(self, text: [u8], row: Size, column: Size) -> [u8] {
  from text

  at = row * @stride + column
  text[@bounds[at]..@bounds[at + 1] - 1]
}

// The cells of one column, in lists that vectors can work through. It's reused for each column.
pub type Strip {
  pub readonly starts: List<Position> = [],
  pub readonly sizes: List<u64> = [],
  pub readonly heads: List<u64> = [],  // the eight bytes from each start
  pub readonly shortest: Size = 0,
  pub readonly longest: Size = 0,
  pub spare: List<u64> = [],
}

pub fn Strip.new() -> Strip { Strip {} }

pub fn Strip.count(self) -> Size { @starts.size }

pub inline fn Strip.cell(self, text: [u8], row: Size) -> [u8] {
  from text

  text[@starts[row]..@starts[row] + Int(@sizes[row])]
}

pub fn Strip.fill(edit self, cells: Cells, text: [u8], column: Size) {
  count = cells.row_count
  @starts.truncate(count)
  @starts.grow_to(count, 0)
  resize(edit @sizes, count)
  resize(edit @heads, count)
  resize(edit @spare, count)
  if count == 0 { return }
  gather(cells.bounds[column..], cells.stride, text, edit @starts, edit @sizes, edit @heads)
  (shortest, longest) = packing.range_of(@sizes)
  (@shortest, @longest) = (Int(shortest), Int(longest))
}

fn resize(edit numbers: List<u64>, count: Size) {
  numbers.truncate(count)
  numbers.grow_to(count, 0)
}

fn gather(
  bounds: [Position],
  stride: Size,
  text: [u8],
  edit starts: [Position],
  edit sizes: [u64],
  edit heads: [u64],
) {
  require sizes.size == starts.size, heads.size == starts.size

  var at = 0
  for row in 0..starts.size {
    end = bounds[at + 1]
    start = bounds[at]
    (starts[row], sizes[row], heads[row]) =
      (start, u64.wrap(end - start - 1), text.load_le64(start))
    at += stride
  }
}

pub simd fn Strip.total_size(self) -> Size {
  var total: u64 = 0
  for size in @sizes { total +%= size }  // They're all parts of one text.
  Int(total)
}

// Finds the cells of the lines from `start` to `end`. Returns false unless those are simple: they
// have no quotes, they all end alike, and nothing is wrong with them but perhaps a number.
pub fn Cells.split(edit self, text: [u8], start: Size, end: Size, column_count: Size) -> Bool {
  lines = text[start..end]
  if not lines.ends_with("\n") { return false }
  found = find_separators(lines, start, edit @bounds)
  if found.has_quote or (found.has_high_byte and lines.utf8() is none) { return false }

  // A carriage return counts as a separator, with an empty cell between it and the line feed.
  has_returns = lines.ends_with("\r\n")
  @stride = column_count + Int(has_returns)
  @row_count = found.count / @stride
  if found.count % @stride != 0 or found.comma_count != @row_count * (column_count - 1) {
    return false
  }

  for row in 1..=@row_count {
    next = @bounds[row * @stride]
    if text[next - 1] != '\n' { return false }
    if has_returns and not text[..next].ends_with("\r\n") { return false }
  }

  true
}

data Separators { count: Size, comma_count: Size, has_quote: Bool, has_high_byte: Bool }

const span_size = 4096
const step_count = 11

// Puts `offset` in `bounds`, and then the position after each separator, counted from there.
fn find_separators(lines: [u8], offset: Size, edit bounds: List<Position>) -> Separators {
  var found = Separators { count: 0, comma_count: 0, has_quote: false, has_high_byte: false }
  whole_size = lines.size - lines.size % 64
  bounds[0] = offset
  for at in 0..whole_size by span_size {
    bounds.grow_to(found.count + span_size + 2 * 64, 0)
    find_in_blocks(
      lines[at..min(at + span_size, whole_size)],
      offset + at,
      edit bounds[1..],
      edit found,
    )
  }

  var last = [u8(0); 64]
  last[..lines.size - whole_size].copy_from(lines[whole_size..])
  bounds.grow_to(found.count + 2 * 64, 0)
  find_in_blocks(last, offset + whole_size, edit bounds[1..], edit found)
  found
}

simd fn find_in_blocks(text: [u8], offset: Size, edit bounds: [Position], edit found: Separators) {
  require text.size <= span_size

  var count: Int = found.count, comma_count = 0, quotes: u64 = 0, bits = [u8(0); 64], at: Size = 0
  while at + 64 <= text.size {
    var block = [u8(0); 64]
    for k in 0..64 { block[k] = text[at + k] }
    for k in 0..64 { bits[k] |= block[k] }
    commas = masks.bitmask_x64(k => block[k] == ',')
    quotes |= masks.bitmask_x64(k => block[k] == '"')
    var left = commas | masks.bitmask_x64(k => (block[k] == '\n') | (block[k] == '\r')), to = count
    count += left.count_ones()
    comma_count += commas.count_ones()
    after = offset + at + 1

    // Writing a few too many costs less than a branch for each.
    loop {
      edit next = bounds[to..to + step_count]
      for k in 0..step_count {
        next[k] = after + left.trailing_zeros()
        left = masks.clear_first_set_bit(left)
      }

      if left == 0 { break }
      to += step_count
    }

    at += 64
  }

  found = Separators {
    count,
    comma_count: found.comma_count + comma_count,
    has_quote: found.has_quote or quotes != 0,
    has_high_byte: found.has_high_byte or masks.bitmask_x64(k => bits[k] >= 0x80) != 0,
  }
}

// Cells that have a text of their own.
pub type Sheet { text: List<u8>, pub readonly cells: Cells }

pub fn Sheet.new(column_count: Size) -> Sheet {
  Sheet { text: List.filled(padding, u8(0)), cells: Cells(column_count) }
}

pub fn Sheet.text(self) -> [u8] { @text }

// Adds the next cell, row by row.
pub fn Sheet.add(edit self, cell: [u8]) {
  @text.truncate(@text.size - padding)
  @text.extend(cell)
  @cells.bounds.push(@text.size + 1)
  @text.grow_by(1 + padding, 0)
  @cells.row_count = (@cells.bounds.size - 1) / @cells.stride
}

// Reads rows of any kind with the library's parser, and checks them against the columns. They
// mustn't be the start of the input.
pub fn parse(lines: [u8], columns: [Column]) -> Sheet {
  var sheet = Sheet(columns.size)
  csv_rows.each_row_in(lines, is_start: false, (row, nulls) => {
    csv_rows.check_row(row, nulls, columns)
    for i, cell in row {
      if cell.is_empty() and not nulls[i] { sheet.add([empty_text]) } else { sheet.add(cell) }
    }
  })

  sheet
}
