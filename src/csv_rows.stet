// Rows as CSV, in the dialect of Postgres's COPY: an empty cell is null, unless it's in quotes.
import csv
import io
import streams
import system
import ./fields { Value }
import ./refusal { Refusal }
import ./schema { Column }

// Passes on each row's cells, and which of them are null. A refusal gains the number of its line.
pub fn each_row<E>(edit input: io.Reader, visit: fn([Text], [Bool]) fails E | Refusal | io.Error) {
  var lines = streams.LineReader.new(system.no_limit), parser = new_parser(), nulls = List<Bool>()
  loop {
    has_line = lines.next(() => input.next()) catch streams.LineTooLong(_) {
      panic("lines have no limit")
    }

    if not has_line and not parser.is_mid_row() { return }

    // The parser skips a blank line, but that's how a row with a single null is written.
    is_blank = has_line and lines.line().is_empty() and not parser.is_mid_row()
    step = if has_line { parser.add_line(lines.line_with_ending()) } else { parser.end() }
    {
      match step {
        :row => {
          parser.find_nulls(edit nulls)
          visit(parser.row, nulls)
        }
        :need_input => if is_blank { visit([""], [true]) }
        :invalid(kind) => fail Refusal { message: "{kind.message()}" }
      }
    } catch Refusal(refusal) {
      fail Refusal { message: "line {lines.number}: {refusal.message}" }
    }
  }
}

fn new_parser() -> csv.LineReader {
  csv.line_reader_with(csv.Options { max_row_bytes: system.no_limit })
}

// Adds the field that a cell stands for.
pub fn put_cell(edit out: List<u8>, column: Column, cell: Str, is_null: Bool) {
  if is_null { return fields.put_null(edit out) }
  match column.kind {
    :text => fields.put_text(edit out, cell)
    :int => {
      number = cell.to_int()
        else fail Refusal { message: "{column.name} holds 64-bit integers, and '{cell}' isn't one" }
      fields.put_int(edit out, number)
    }
  }
}

pub fn line_of(values: [Value]) -> Text {
  cells = values.map(value => match value {
    :null => Text()
    :int(number) => "{number}"
    :text(text) => text
  })

  var line = ""
  csv.add_row_with_nulls(edit line, cells, values.map(value => value is :null), ',')
  line
}
