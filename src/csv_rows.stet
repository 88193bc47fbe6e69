// Rows as CSV, in the dialect of Postgres's COPY: an empty cell is null, unless it's in quotes.
import csv
import system
import ./encoding/fields { Value }
import ./refusal { Refusal }
import ./schema { Column, Definition }

// A mistake in CSV. Lines are counted from the start of the text that was being read.
pub data BadLine { number: Size, message: Text }

pub fn BadLine.refusal(self, lines_before: Size = 0) -> Refusal {
  Refusal { message: "line {lines_before + @number}: {@message}" }
}

// Only the input's start may have a byte-order mark, but the library drops one from the start of
// whatever it's given. So any other text is given after this blank line, which the library skips.
const mark_guard = "\n"

fn new_parser(is_start: Bool) -> csv.LineReader {
  var parser = csv.line_reader_with(csv.Options { max_row_bytes: system.no_limit })
  if not is_start { _ = parser.add_line(mark_guard) }
  parser
}

// Passes on each row's cells, and which of them are null.
pub fn each_row_in(text: [u8], is_start: Bool, visit: fn([Text], [Bool]) fails Refusal) {
  var parser = new_parser(is_start), nulls = List<Bool>(), number = 0
  {
    for line in text.split_inclusive('\n') {
      number += 1

      // The parser skips a blank line, but that's how a row with a single null is written.
      is_blank = line is ['\n'] | ['\r', '\n'] and not parser.is_mid_row()
      match parser.add_line(line) {
        :row => {
          parser.find_nulls(edit nulls)
          visit(parser.row, nulls)
        }
        :need_input => if is_blank { visit([""], [true]) }
        :invalid(kind) => fail Refusal { message: "{kind.message()}" }
      }
    }

    if parser.end() is :invalid(kind) { fail Refusal { message: "{kind.message()}" } }
  } catch refusal {
    fail BadLine { number, message: refusal.message }
  }
}

// Returns where each row of some lines ends, whether or not it has a mistake.
pub fn row_ends(lines: [u8], is_start: Bool) -> List<Size> {
  var parser = new_parser(is_start), ends = List<Size>(), at = 0
  for line in lines.split_inclusive('\n') {
    _ = parser.add_line(line)
    at += line.size
    if not parser.is_mid_row() { ends.push(at) }
  }

  ends
}

pub fn check_row(cells: [Text], nulls: [Bool], columns: [Column]) {
  if cells.size != columns.size {
    expected = columns.size.with_noun("cell", "cells")
    fail Refusal { message: "expected {expected}, but found {cells.size}" }
  }

  for i, column in columns {
    if column.kind is :int and not nulls[i] { _ = number_in(cells[i], column) }
  }
}

fn number_in(cell: Str, column: Column) -> Int {
  cell.to_int()
    else fail Refusal { message: "{column.name} holds 64-bit integers, and '{cell}' isn't one" }
}

// Adds the field that a cell stands for.
pub fn put_cell(edit out: List<u8>, column: Column, cell: Str, is_null: Bool) {
  if is_null { return fields.put_null(edit out) }
  match column.kind {
    :text => fields.put_text(edit out, cell)
    :int => fields.put_int(edit out, number_in(cell, column))
  }
}

// Returns the bytes that begin each entry whose key begins with the values in a row.
pub fn key_prefix(row: Str, definition: Definition) -> List<u8> {
  (cells, nulls) = cells_of(row) catch csv.ParseError(error) {
    fail Refusal { message: "--key: {error.kind.message()}" }
  }

  if cells.size > definition.key.size {
    fail Refusal { message: "--key has more values than the key of {definition.name}" }
  }

  var prefix = List<u8>()
  for i, part in definition.key[..cells.size] {
    start = prefix.size
    put_cell(edit prefix, definition.columns[part.column], cells[i], nulls[i])
    fields.arrange(edit prefix[start..], part.order())
  }

  prefix
}

fn cells_of(row: Str) -> (List<Text>, List<Bool>) {
  text = mark_guard + row
  var reader = csv.reader(text, ','), nulls = List<Bool>()
  if not reader.next_with_nulls(edit nulls) { return ([""], [true]) }
  cells = copy reader.row
  if reader.next() { fail Refusal { message: "--key has more than one row" } }
  (cells, nulls)
}

pub fn line_of(values: [Value]) -> Text {
  cells = values.map(value => match value {
    :null => Text()
    :int(number) => "{number}"
    :text(text) => text
  })

  var line = ""
  csv.add_row_with_nulls(edit line, cells, values.map(value => value is :null), ',')
  line
}
