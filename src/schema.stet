// What a table or an index holds, and in what order.
//
// Both are relations: sorted entries, each with a key and then some included columns. Every key
// ends with the row's number, so no two entries tie. A table is just the relation whose key is that
// number alone, and which includes every column.
import bytes { Bytes }
import ./encoding/fields { Value }
import ./filter { Clause, Condition }
import ./refusal { Refusal }

pub data Column { name: Text, kind: fields.Kind }

// A column as a relation stores it. `column` is a position in the table's columns.
pub data Part {
  column: Size,
  descending: Bool = false,
  lowered: Bool = false,  // It holds the column's text with A to Z in lowercase.
  // Its nulls are first though it's ascending, or last though it's descending.
  nulls_moved: Bool = false,
}

pub data Definition {
  name: Text,
  table: Text,
  columns: List<Column>,  // all of the table's, beginning with the row's number
  key: List<Part>,
  included: List<Part>,
  filter: List<Clause> = [],  // It has an entry for each row that meets all of these.
  unique: Bool = false,
  primary: Bool = false,  // A primary key is a unique index that allows no null in its key.
}

pub Definition is Bytes {
  version = 2
  fn upgrade(take old: DefinitionV1) -> Definition {
    Definition {
      name: old.name,
      table: old.table,
      columns: old.columns,
      key: old.key,
      included: old.included,
      filter: old.filter.map(condition => Clause.single(condition)),
      unique: old.unique,
    }
  }
}

// The first three `formats` have no OR.
data DefinitionV1 {
  name: Text,
  table: Text,
  columns: List<Column>,
  key: List<Part>,
  included: List<Part>,
  filter: List<Condition> = [],
  unique: Bool = false,
}

pub DefinitionV1 is Bytes

pub const row_number = Part { column: 0 }

pub fn table_definition(name: Str, columns: [Column]) -> Definition {
  Definition {
    name,
    table: name,
    columns: [Column { name: "#row", kind: :int }] + columns,
    key: [row_number],
    included: List.filled_by(columns.size, i => Part { column: i + 1 }),
  }
}

pub fn Definition.is_table(self) -> Bool { @name == @table }

// The key as the user wrote it, without the row's number.
pub fn Definition.declared_key(self) -> [Part] { @key[..@key.size - 1] }

// The fields of an entry, in order.
pub fn Definition.parts(self) -> List<Part> { @key + @included }

// The columns that it stores or tests.
pub fn Definition.used_columns(self) -> List<Size> {
  @parts().map(part => part.column) + filter.columns_of(@filter)
}

pub fn Definition.kind_of(self, part: Part) -> fields.Kind { @columns[part.column].kind }

// What the user calls a part, whatever its direction.
pub fn Definition.name_of(self, part: Part) -> Text {
  name = @columns[part.column].name
  if part.lowered { "lower({name})" } else { name }
}

pub fn Definition.has_lowered_part(self) -> Bool { @key.any(part => part.lowered) }

pub fn Part.order(self) -> fields.Order {
  fields.Order { descending: @descending, nulls_moved: @nulls_moved }
}

pub fn Part.ordered(self, descending: Bool, nulls_first: Bool) -> Part {
  claim result.is_like(self)

  // Its nulls go where they're asked to, and that has no effect on the other values.
  claim every a: Value, b: Value {
    if a is not :null and b is not :null {
      result.order().puts_before(:null, a) == nulls_first
        and result.order().puts_before(a, :null) != nulls_first
        and result.order().puts_before(a, b)
          == if descending { fields.is_less(b, a) } else { fields.is_less(a, b) }
    }
  }

  Part { ..self, descending, nulls_moved: nulls_first != descending }
}

// They hold the same values, perhaps in different orders.
pub fn Part.is_like(self, other: Part) -> Bool {
  @column == other.column and @lowered == other.lowered
}

// A row has a value for each column of its table.
pub spec fn value_in(row: [Value], part: Part) -> Value {
  value = row.get(part.column) else return :null
  if part.lowered { fields.lowered(value) } else { value }
}

// A row's fields, one after another.
pub spec fn fields_of(parts: [Part], row: [Value]) -> [u8] {
  part = parts.first() else return []
  fields.stored_as(value_in(row, part), part.order()) + fields_of(parts[1..], row)
}

// The order of rows under a key: the first part in which they differ decides.
pub spec fn is_before(key: [Part], a: [Value], b: [Value]) -> Bool {
  part = key.first() else return false
  (x, y) = (value_in(a, part), value_in(b, part))
  if x == y { return is_before(key[1..], a, b) }
  part.order().puts_before(x, y)
}

// Plain entries compare as bytes just as their rows do, whatever follows their keys.
pub proof fn entries_sort_as_rows_do(
  key: [Part],
  a: [Value],
  b: [Value],
  after_a: [u8],
  after_b: [u8],
) {
  require is_before(key, a, b)
  decreases key.size
  claim fields_of(key, a) + after_a < fields_of(key, b) + after_b

  (x, y) = (value_in(a, key[0]), value_in(b, key[0]))
  (rest_a, rest_b) = (fields_of(key[1..], a) + after_a, fields_of(key[1..], b) + after_b)
  (field_a, field_b) = (fields.stored_as(x, key[0].order()), fields.stored_as(y, key[0].order()))
  if x == y {
    entries_sort_as_rows_do(key[1..], a, b, after_a, after_b)
    less_past(field_a + rest_a, field_b + rest_b, field_a.size)
  } else {
    fields.sort_as_values_do(x, y, key[0].order(), rest_a, rest_b)
  }
}

// A name becomes a file's, so it has to fit in one, and mean the same where case is ignored.
const max_name_size = 240
pub const name_characters = ascii_set_where(c => c is 'a'..='z' | 'A'..='Z' | '0'..='9' | '_')

pub fn parse_name(word: Str) -> Text {
  is_word = word.skip(0, name_characters) == word.size
  if not (is_word and 1 <= word.size <= max_name_size and not word[0].is_digit()) {
    fail Refusal {
      message: "'{word}' isn't a name, which has up to {max_name_size} letters, digits and "
        + "underscores, and doesn't begin with a digit",
    }
  }

  word.lower_ascii()
}
