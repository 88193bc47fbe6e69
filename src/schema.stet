// What a table or an index holds, and in what order.
//
// Both are relations: sorted entries, each with a key and then some included columns. Every key
// ends with the row's number, so no two entries tie. A table is just the relation whose key is that
// number alone, and which includes every column.
import ./fields
import ./filter { Condition }
import ./refusal { Refusal }

pub data Column { name: Text, kind: fields.Kind }

// A column as a relation stores it. `column` is a position in the table's columns.
pub data Part { column: Size, descending: Bool = false }

pub data Definition {
  name: Text,
  table: Text,
  columns: List<Column>,  // all of the table's, beginning with the row's number
  key: List<Part>,
  included: List<Part>,
  filter: List<Condition> = [],  // It has an entry for each row that meets all of these.
  unique: Bool = false,
}

pub const row_number = Part { column: 0 }

pub fn table_definition(name: Str, columns: [Column]) -> Definition {
  Definition {
    name,
    table: name,
    columns: [Column { name: "#row", kind: :int }] + columns,
    key: [row_number],
    included: List.filled_by(columns.size, i => Part { column: i + 1 }),
  }
}

pub fn Definition.is_table(self) -> Bool { @name == @table }

// The key as the user wrote it, without the row's number.
pub fn Definition.declared_key(self) -> [Part] { @key[..@key.size - 1] }

// The fields of an entry, in order.
pub fn Definition.parts(self) -> List<Part> { @key + @included }

// The columns that it stores or tests.
pub fn Definition.used_columns(self) -> List<Size> {
  @parts().map(part => part.column) + @filter.map(condition => condition.column)
}

pub fn Definition.kind_of(self, part: Part) -> fields.Kind { @columns[part.column].kind }

// A name becomes a file's, so it has to fit in one, and mean the same where case is ignored.
const max_name_size = 240
pub const name_characters = ascii_set_where(c => c is 'a'..='z' | 'A'..='Z' | '0'..='9' | '_')

pub fn parse_name(word: Str) -> Text {
  is_word = word.skip(0, name_characters) == word.size
  if not (is_word and 1 <= word.size <= max_name_size and not word[0].is_digit()) {
    fail Refusal {
      message: "'{word}' isn't a name, which has up to {max_name_size} letters, digits and "
        + "underscores, and doesn't begin with a digit",
    }
  }

  word.lower_ascii()
}
