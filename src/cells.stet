// Finds the cells of CSV, many rows at a time.
//
// A cell is its text without any quotes. An empty one is null, and the empty text is a byte that
// UTF-8 never has.
import masks
import ./csv_rows
import ./schema { Column }

pub const empty_text: u8 = 0xff

// This many bytes follow the last cell, so that a short cell can be loaded whole words at a time.
pub const padding = 32

// Where the cells of some rows are in a text. Each is followed by one byte that isn't part of it.
pub type Cells {
  bounds: List<Int>,  // where each cell begins, and then where the next row would
  stride: Size,       // the number of bounds for each row
  pub readonly row_count: Size = 0,
}

pub fn Cells.new(column_count: Size) -> Cells { Cells { bounds: [0], stride: column_count } }

// The cells of one column. A row's begins at `bounds[row * stride]`.
pub type Strip { pub text: [u8], bounds: [Int], stride: Size, pub readonly count: Size }

pub fn Cells.strip(self, text: [u8], column: Size) -> Strip {
  Strip { text, bounds: @bounds[min(column, @bounds.size)..], stride: @stride, count: @row_count }
}

// Returns where a cell begins, and its size.
pub inline fn Strip.place(self, row: Size) -> (Size, Size) {
  start = @bounds[row * @stride]
  (start, @bounds[row * @stride + 1] - start - 1)
}

pub inline fn Strip.cell(self, row: Size) -> [u8] {
  (start, size) = @place(row)
  @text[start..start + size]
}

// Returns the size of the longest cell, and of them all.
pub fn Strip.sizes(self) -> (Size, Size) {
  var longest = 0, total = 0
  for row in 0..@count {
    (_, size) = @place(row)
    (longest, total) = (max(longest, size), total + size)
  }

  (longest, total)
}

// Finds the cells of the lines from `start` to `end`. Returns false unless those are simple: they
// have no quotes, they all end alike, and nothing is wrong with them but perhaps a number.
pub fn Cells.split(edit self, text: [u8], start: Size, end: Size, column_count: Size) -> Bool {
  lines = text[start..end]
  if not lines.ends_with("\n") { return false }
  found = find_separators(lines, start, edit @bounds)
  if found.has_quote or (found.has_high_byte and lines.utf8() is none) { return false }

  // A carriage return counts as a separator, with an empty cell between it and the line feed.
  has_returns = found.return_count > 0
  @stride = column_count + Int(has_returns)
  @row_count = found.line_count
  if found.count != @row_count * @stride { return false }
  if has_returns and found.return_count != @row_count { return false }
  for row in 1..=@row_count {
    next = @bounds[row * @stride]
    if text[next - 1] != '\n' { return false }
    if has_returns and not text[..next].ends_with("\r\n") { return false }
  }

  true
}

data Separators {
  count: Size = 0,
  line_count: Size = 0,
  return_count: Size = 0,
  has_quote: Bool = false,
  has_high_byte: Bool = false,
}

// Puts `offset` in `bounds`, and then the position after each separator, counted from there.
simd fn find_separators(lines: [u8], offset: Size, edit bounds: List<Int>) -> Separators {
  var found = Separators {}, quotes: u64 = 0, high_bytes: u64 = 0, last = [u8(0); 64]
  whole_size = lines.size - lines.size % 64
  last[..lines.size - whole_size].copy_from(lines[whole_size..])
  bounds[0] = offset
  for at in 0..lines.size by 64 {
    if bounds.size < found.count + 66 { bounds.grow_to(2 * found.count + 66, 0) }
    source = if at < whole_size { lines[at..at + 64] } else { last[..] }
    var block = [u8(0); 64]
    for k in 0..64 { block[k] = source[k] }
    feeds = masks.bitmask_x64(k => block[k] == '\n')
    returns = masks.bitmask_x64(k => block[k] == '\r')
    quotes |= masks.bitmask_x64(k => block[k] == '"')
    high_bytes |= masks.bitmask_x64(k => block[k] >= 0x80)
    var left = masks.bitmask_x64(k => block[k] == ',') | feeds | returns
    edit next = bounds[found.count + 1..found.count + 65]
    found.count += left.count_ones()
    found.line_count += feeds.count_ones()
    found.return_count += returns.count_ones()

    // Writing a few too many costs less than a branch for each.
    for first in 0..64 by 12 {
      for k in 0..12 {
        if first + k < 64 { next[first + k] = offset + at + 1 + left.trailing_zeros() }
        left = masks.clear_first_set_bit(left)
      }

      if left == 0 { break }
    }
  }

  Separators { ..found, has_quote: quotes != 0, has_high_byte: high_bytes != 0 }
}

// Cells that have a text of their own.
pub type Sheet { text: List<u8>, pub readonly cells: Cells }

pub fn Sheet.new(column_count: Size) -> Sheet {
  Sheet { text: List.filled(padding, u8(0)), cells: Cells(column_count) }
}

pub fn Sheet.text(self) -> [u8] { @text }

// Adds the next cell, row by row.
pub fn Sheet.add(edit self, cell: [u8]) {
  @text.truncate(@text.size - padding)
  @text.extend(cell)
  @cells.bounds.push(@text.size + 1)
  @text.grow_by(1 + padding, 0)
  @cells.row_count = (@cells.bounds.size - 1) / @cells.stride
}

// Reads rows of any kind with the library's parser, and checks them against the columns. They
// mustn't be the start of the input.
pub fn parse(lines: [u8], columns: [Column]) -> Sheet {
  var sheet = Sheet(columns.size)
  csv_rows.each_row_in(lines, is_start: false, (row, nulls) => {
    csv_rows.check_row(row, nulls, columns)
    for i, cell in row {
      if cell.is_empty() and not nulls[i] { sheet.add([empty_text]) } else { sheet.add(cell) }
    }
  })

  sheet
}
