// Compares whole builds with a plain model, which filters and sorts values and shares no code with
// the program. Columns and values are few, so that indexes overlap and keys repeat.
import random { Rng }
import server/scenarios { run_command }
import ./commands { output_of, with_empty_machine }

// A cell is null, or a position in its column's values, which are listed in increasing order.
type Row = List<Int?>

const names: List<Text> = ["a", "b", "s", "t", "spelled", "uncoded", "mixed"]
const ints: List<Text> = ["-300", "0", "7", "70000"]
const texts: List<Text> = ["", "a long shared start", "a long shared start, and more", "é"]

// A key may lower the last column. That makes two of its texts the same, and moves them past
// another.
const mixed = 6
const mixed_texts: List<Text> = ["BO", "_", "bo", "É"]
const lowered_values: List<Int> = [2, 1, 2, 3]

// The two columns before it have texts that are too long for a dictionary. One's differ only at
// their ends, so they're spelled out as codes. The other's can't be, so its indexes are plain.
const long_text = "x".repeat(1100)

fn text_in(column: Int, value: Int) -> Text {
  match names[column] {
    "spelled" => long_text + texts[value]
    "uncoded" if value == 2 => long_text
    "mixed" => mixed_texts[value]
    else => texts[value]
  }
}

table Operator | sign: Str {
  equal        | "="
  unequal      | "<>"
  less         | "<"
  at_most      | "<="
  more         | ">"
  at_least     | ">="
  among        | "IN"
  not_among    | "NOT IN"
  null         | "IS NULL"
  not_null     | "IS NOT NULL"
}

data Condition { column: Int, operator: Operator, value: Int, other_value: Int }

type Filter = condition(Condition) | both(Filter, Filter) | either(Filter, Filter)

table Nulls | words: Str {
  unsaid    | ""
  first     | "NULLS FIRST"
  last      | "NULLS LAST"
}

data Key { column: Int, descending: Bool, lowered: Bool, nulls: Nulls = :unsaid }

// Rows with a lower rank come first.
fn Key.rank(self, row: Row) -> Int {
  if @cell(row) is some(value) {
    return if @descending { -value } else { value }
  }

  if @nulls is :first or (@nulls is :unsaid and @descending) { -99 } else { 99 }
}

fn Key.cell(self, row: Row) -> Int? {
  value = try row[@column]
  if @lowered { lowered_values[value] } else { value }
}

fn Key.sql(self) -> Text {
  name = names[@column]
  direction: Str = if @descending { "DESC" } else { "ASC" }
  "{if @lowered { "lower({name})" } else { name }} {direction} {@nulls.words}"
}

data Index {
  name: Text,
  key: List<Key>,
  included: List<Int>,
  conditions: List<Filter>,
  unique: Bool,
  primary: Bool,
  priority: Int,
}

fn random_rows(edit rng: Rng) -> List<Row> {
  List.filled_by(rng.below(2) * rng.below(50) + rng.below(8), _ => {
    names.map(_ => if rng.below(7) == 0 { none } else { some(rng.below(4)) })
  })
}

fn random_filter(edit rng: Rng, columns: [Int], depth: Int) -> Filter {
  if depth > 0 and rng.below(3) > 0 {
    left = random_filter(edit rng, columns, depth - 1)
    right = random_filter(edit rng, columns, depth - 1)
    return if rng.below(3) == 0 { :both(left, right) } else { :either(left, right) }
  }

  :condition(Condition {
    column: columns[rng.below(2) * (1 + rng.below(2) * rng.below(3))],
    operator: Operator.all[rng.below(2) * rng.below(Operator.all.size)],
    value: rng.below(4),
    other_value: rng.below(4),
  })
}

// Most keys put a column's nulls in the same place, so that they can reuse each other's order.
fn random_index(edit rng: Rng, name: Str, other_text: Int, usual_nulls: [Nulls]) -> Index {
  var columns: List<Int> = [2, 0, 1, other_text]
  rng.shuffle(edit columns[rng.below(4)..])
  key_size = 1 + rng.below(3)
  var key =
    columns[..key_size].map(column => Key { column, descending: rng.below(6) == 0, lowered: false })
  if other_text == mixed and rng.below(3) > 0 {
    key.insert(rng.below(2), Key { column: mixed, descending: rng.below(4) == 0, lowered: true })
  }

  for edit part in key {
    part.nulls = usual_nulls[if rng.below(6) == 0 { rng.below(names.size) } else { part.column }]
  }

  conditions = List.filled_by(rng.below(3), _ => random_filter(edit rng, columns, rng.below(4)))
  unique = rng.below(5) == 0
  Index {
    name,
    key,
    included: columns[key_size..key_size + rng.below(2)],
    conditions,
    unique,
    primary: unique and conditions.is_empty() and rng.below(3) > 0,
    priority: 1 + rng.below(2) * rng.below(3),
  }
}

fn as_csv(column: Int, cell: Int?) -> Text {
  value = cell else return ""
  if column < 2 { return ints[value] }
  text = text_in(column, value)
  if text.is_empty() or text.has(',') { "\"{text}\"" } else { text }
}

fn as_sql(column: Int, value: Int) -> Text {
  if column < 2 { ints[value] } else { "'{text_in(column, value)}'" }
}

fn Condition.sql(self) -> Text {
  operand: Text = match @operator {
    :null | :not_null => ""
    :among | :not_among => "({as_sql(@column, @value)}, {as_sql(@column, @other_value)})"
    else => as_sql(@column, @value)
  }

  "{names[@column]} {@operator.sign} {operand}"
}

// It has parentheses only where an OR is inside an AND.
fn Filter.sql(self, is_in_and: Bool) -> Text {
  match self {
    :condition(condition) => condition.sql()
    :both(left, right) => "{left.sql(true)} AND {right.sql(true)}"
    :either(left, right) if is_in_and => "({left.sql(false)} OR {right.sql(false)})"
    :either(left, right) => "{left.sql(false)} OR {right.sql(false)}"
  }
}

fn Index.sql(self) -> Text {
  var text = if @primary {
    "ALTER TABLE rows ADD CONSTRAINT {@name} PRIMARY KEY"
  } else {
    "CREATE {if @unique { "UNIQUE" } else { "" }} INDEX {@name} ON rows"
  }

  text += " ({@key.map(key => key.sql()).join(", ")})"
  if @included.size > 0 {
    text += " INCLUDE ({@included.map(column => names[column]).join(", ")})"
  }

  if @conditions.size > 0 {
    text += " WHERE {@conditions.map(each => each.sql(@conditions.size > 1)).join(" AND ")}"
  }

  "{text} PRIORITY {@priority};\n"
}

fn Condition.holds(self, row: Row) -> Bool {
  cell = row[@column] else return @operator is :null
  match @operator {
    :equal => cell == @value
    :unequal => cell != @value
    :less => cell < @value
    :at_most => cell <= @value
    :more => cell > @value
    :at_least => cell >= @value
    :among => cell == @value or cell == @other_value
    :not_among => cell != @value and cell != @other_value
    :null => false
    :not_null => true
  }
}

fn Filter.holds(self, row: Row) -> Bool {
  match self {
    :condition(condition) => condition.holds(row)
    :both(left, right) => left.holds(row) and right.holds(row)
    :either(left, right) => left.holds(row) or right.holds(row)
  }
}

fn Index.null_row(self, rows: [Row]) -> Int? {
  1 + try rows.find_where(row => @primary and @key.any(key => key.cell(row) is none))
}

// The lines that reading the index should print after its header, or none if it can't be built.
fn Index.expected_lines(self, rows: [Row]) -> List<Text>? {
  var chosen = List.filled_by(rows.size, i => i)
  chosen.retain(i => @conditions.all(condition => condition.holds(rows[i])))
  for key in reverse @key { chosen.sort_by(i => key.rank(rows[i])) }

  keys = chosen.map(i => @key.map(key => key.cell(rows[i])))
  whole_keys = keys.filter(key => key.all(cell => cell is not none))
  if @unique and whole_keys.any(key => whole_keys.count(other => other == key) > 1) { return none }
  if @null_row(rows) is not none { return none }
  chosen.map(i => {
    key = @key.map(part => as_csv(part.column, part.cell(rows[i])))
    included = @included.map(column => as_csv(column, rows[i][column]))
    (key + ["{i + 1}"] + included).join(",")
  })
}

fn check_batch(rows: [Row], indexes: [Index], options: Str) {
  result = run_command("db build - {options}", indexes.map(index => index.sql()).join(""))
  var expected_code = 0, finishes = List<(Int, Int)>()
  for index in indexes {
    found = run_command("db read {index.name}")
    if index.expected_lines(rows) is some(lines) {
      expect found.exit_code == 0 and found.stdout.lines()[1..].map(line => "{line}") == lines
      finishes.push((result.stdout.find_bytes("published {index.name}:") else -1, index.priority))
    } else {
      reason = if index.null_row(rows) is some(row) { "row {row} has a null" } else { Text("rows") }
      expect found.exit_code == 2 and result.stdout.contains("failed {index.name}: {reason}")
      expected_code = 1
    }
  }

  expect result.exit_code == expected_code
  expect finishes.all(((at, _)) => at >= 0)
  expect finishes.sorted().is_sorted_by(((_, priority)) => -priority)
}

test "every index matches the model, and they finish in order of priority" (seed: u32)
    with scenarios {
  set_time_limit(120s)
  var rng = random.new(seed)
  rows = random_rows(edit rng)
  lines = rows.map(
    row => List.filled_by(row.size, column => as_csv(column, row[column])).join(",") + "\n"
  )
  other_text = 3 + rng.below(4)
  usual_nulls = names.map(_ => Nulls.all[rng.below(Nulls.all.size)])
  with_empty_machine(() => {
    _ = output_of("db load rows - --int a,b", "{names.join(",")}\n{lines.join("")}")

    // The second batch finds the indexes of the first already there.
    for batch in ["first", "second"] {
      indexes = List.filled_by(
        1 + rng.below(8),
        i => random_index(edit rng, "{batch}_{i}", other_text, usual_nulls),
      )
      memory = [0, 300, 2000, 1 << 20][rng.below(4)]
      temp = [0, 200, 1000, 1 << 20][rng.below(4)]
      check_batch(rows, indexes, "--memory {memory}B --temp-limit {temp}B")
    }
  })
}
