// Makes a table from CSV whose first row names the columns.
import ./csv_input
import ./csv_rows
import ./database { Editor }
import ./fields
import ./refusal { Refusal }
import ./relation { Summary }
import ./schema { Column }

type Loader {
  columns: List<Column>,  // without the row's number
  writer: relation.Writer,
  column_bytes: List<Size>,
  row_count: Size = 0,
  entry: List<u8> = [],
}

// The columns in `int_names` hold integers, and the others hold text.
pub fn load(editor: Editor, name: Str, edit input: csv_input.Input, int_names: [Text]) -> Summary {
  if editor.database.role_of(name) is some(role) {
    fail Refusal { message: "the {role.name} {name} already exists" }
  }

  // If a table's file was removed by hand, its old indexes mustn't pass for the new table's.
  editor.database.check_has_no_index(name)

  var (columns, line_count) = read_header(edit input, int_names)
  var loader = Loader {
    columns,
    writer: relation.Writer(schema.table_definition(name, columns)),
    column_bytes: List.filled(columns.size + 1, 0),
  }

  while input.next(1 << 20) is some(chunk) {
    csv_rows.each_row_in(chunk.rows(), is_start: false, (cells, nulls) => {
      loader.add_row(cells, nulls)
    }) catch bad {
      fail bad.refusal(line_count)
    }

    line_count += chunk.line_count()
    loader.writer.flush(bytes => editor.append_to_draft(name, bytes))
  }

  Loader { writer, column_bytes, .. } = take loader
  summary = writer.finish(column_bytes, bytes => editor.append_to_draft(name, bytes))
  editor.publish(name, :table)
  summary
}

// Returns the columns, and the number of lines that it read.
fn read_header(edit input: csv_input.Input, int_names: [Text]) -> (List<Column>, Size) {
  var columns = List<Column>(), line_count = 0

  // A line that has only a byte-order mark isn't a row.
  while columns.is_empty() {
    chunk = input.next_row() else fail Refusal { message: "the input has no header row" }
    csv_rows.each_row_in(chunk.rows(), is_start: line_count == 0, (cells, _) => {
      columns = parse_header(cells, int_names)
    }) catch bad {
      fail bad.refusal(line_count)
    }

    line_count += chunk.line_count()
  }

  (columns, line_count)
}

fn parse_header(cells: [Text], int_names: [Text]) -> List<Column> {
  names = cells.map(cell => schema.parse_name(cell))
  for i, name in names {
    if names[..i].has(name) { fail Refusal { message: "two columns are called {name}" } }
  }

  for name in int_names {
    if not names.has(name) {
      fail Refusal { message: "there's no column {name}, for --int" }
    }
  }

  names.map(name => Column { name, kind: if int_names.has(name) { :int } else { :text } })
}

fn Loader.add_row(edit self, cells: [Text], nulls: [Bool]) {
  csv_rows.check_row(cells, nulls, @columns)
  @row_count += 1
  @entry.clear()
  fields.put_int(edit @entry, @row_count)
  @column_bytes[0] += @entry.size
  for i, column in @columns {
    start = @entry.size
    csv_rows.put_cell(edit @entry, column, cells[i], nulls[i])
    @column_bytes[i + 1] += @entry.size - start
  }

  @writer.add(@entry)
}
