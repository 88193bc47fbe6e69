// Reads a batch of index definitions, each in one of these forms:
//
//   CREATE [UNIQUE] INDEX name ON table [USING btree] (key, ...)
//     [INCLUDE (column, ...)] [WITH (...)] [WHERE filter] [PRIORITY n];
//
//   ALTER TABLE [ONLY] table ADD CONSTRAINT name {UNIQUE | PRIMARY KEY} (key, ...)
//     [INCLUDE (column, ...)] [WITH (...)] [PRIORITY n];
//
// Each key is a column or lower(column), then perhaps ASC or DESC, and then perhaps NULLS FIRST or
// NULLS LAST.
import scan { Scanner }
import ../encoding/fields
import ../filter { Bound, Choices, Clause, Condition, Test }
import ../refusal { Refusal }
import ../schema { Definition, Part, name_characters }

part sql_terms

// A higher priority is more useful. It's wider than any that a statement can give, to leave room
// above those for `--first`.
pub type Priority = i128 where it >= 1

pub data Request { definition: Definition, priority: Priority = 1 }

// `tables` are the definitions of the tables that the statements may name.
pub fn parse(text: Str, tables: [Definition]) -> List<Request> {
  var parser = Parser {
    scanner: scan.new(text, scan.Comments { line: "--", open: "/*", close: "*/" }),
  }

  parser.requests(tables) catch error {
    fail Refusal { message: "line {error.line}, column {error.column}: {error.message}" }
  }
}

// Reads one statement that has no comments or semicolon. Unless it `is_in_public`, a table that's
// named without a schema is in another.
pub fn parse_one(text: Str, tables: [Definition], is_in_public: Bool) -> Request {
  var parser = Parser { scanner: scan.new(text), is_in_public }
  {
    request = parser.request(tables)
    if parser.scanner.skip_to_token() is not none {
      fail parser.scanner.error("this clause isn't supported")
    }

    request
  } catch error {
    rest = text[error.offset..].trim().first_bytes(quoted_size)
    fail Refusal {
      message: if rest.is_empty() { error.message } else { "{error.message}, near: {rest}" },
    }
  }
}

const quoted_size = 40  // This much of a statement shows where its mistake is.

type Parser { scanner: Scanner, is_in_public: Bool = true }

fn Parser.requests(edit self, tables: [Definition]) -> List<Request> {
  var requests = List<Request>(), names = Set<Text>()
  while @scanner.skip_to_token() is not none {
    start = @scanner.offset()
    request = @request(tables)
    name = request.definition.name
    if names.has(name) {
      fail @scanner.error_at(start, "two indexes are called {name}")
    }

    names.add(name)
    requests.push(request)
    if @scanner.skip_to_token() is not none { @scanner.expect_token(";") }
  }

  @scanner.expect_end()
  requests
}

fn Parser.request(edit self, tables: [Definition]) -> Request {
  Request {
    definition: if @eat_keyword("ALTER") { @constraint(tables) } else { @index(tables) },
    priority: if @eat_keyword("PRIORITY") { @priority() } else { 1 },
  }
}

fn Parser.index(edit self, tables: [Definition]) -> Definition {
  @expect_keyword("CREATE")
  unique = @eat_keyword("UNIQUE")
  @expect_keyword("INDEX")
  name = @name()
  @expect_keyword("ON")
  table = @table(tables)
  if @eat_keyword("USING") {
    start = @next_offset()
    if not @eat_name("btree") { fail @scanner.error_at(start, "the only method is btree") }
  }

  (key, included) = @stored_parts(table)
  clauses = if @eat_keyword("WHERE") { @filter(table) } else { [] }
  Definition { ..table, name, key, included, filter: clauses, unique }
}

// Reads what follows ALTER.
fn Parser.constraint(edit self, tables: [Definition]) -> Definition {
  @expect_keyword("TABLE")

  // A table may be called "only".
  var ahead = copy self
  if not (ahead.eat_keyword("ONLY")
      and ahead.eat_keyword("ADD")
      and ahead.eat_keyword("CONSTRAINT")) {
    _ = @eat_keyword("ONLY")
  }

  table = @table(tables)
  @expect_keyword("ADD")
  @expect_keyword("CONSTRAINT")
  name = @name()
  primary = @eat_keyword("PRIMARY")
  @expect_keyword(if primary { "KEY" } else { "UNIQUE" })
  (key, included) = @stored_parts(table)
  Definition { ..table, name, key, included, unique: true, primary }
}

fn Parser.table(edit self, tables: [Definition]) -> Definition {
  start = @next_offset()
  var name = @name()
  if @scanner.eat_token(".") {
    if name != "public" {
      fail @scanner.error_at(start, "the only schema is public, not {name}")
    }

    name = @name()
  } else if not @is_in_public {
    fail @scanner.error_at(start, "the search path puts {name} in another schema than public")
  }

  tables.first_where(each => each.name == name)
    else fail @scanner.error_at(start, "there's no table called {name}")
}

// Reads the key and the included columns, and passes over any settings for their storage.
fn Parser.stored_parts(edit self, table: Definition) -> (List<Part>, List<Part>) {
  key = @parts(table, taken: [], is_key: true) + [schema.row_number]
  included = if @eat_keyword("INCLUDE") { @parts(table, taken: key, is_key: false) } else { [] }

  if @eat_keyword("WITH") { @skip_settings() }
  (key, included)
}

fn Parser.skip_settings(edit self) {
  @scanner.expect_token("(")
  loop {
    match @scanner.skip_to_token() {
      none | some('(' | ')' | ';') => return @scanner.expect_token(")")
      some('\'') => _ = @quoted_text()
      some('"') => _ = @quoted('"')
      else => _ = @scanner.next()
    }
  }
}

// Reads columns in parentheses, none of which may be among those already `taken`.
fn Parser.parts(edit self, table: Definition, taken: [Part], is_key: Bool) -> List<Part> {
  var parts = List<Part>()
  @scanner.expect_token("(")
  loop {
    start = @next_offset()
    part = @part(table, may_lower: is_key)
    if taken.any(other => other.is_like(part)) or parts.any(other => other.is_like(part)) {
      fail @scanner.error_at(start, "the index already has {table.name_of(part)}")
    }

    parts.push(if is_key { @order_of(part) } else { part })
    if not @scanner.eat_token(",") { break }
  }

  @scanner.expect_token(")")
  parts
}

// Reads the words that may end a part of a key.
fn Parser.order_of(edit self, part: Part) -> Part {
  descending = not @eat_keyword("ASC") and @eat_keyword("DESC")
  if not @eat_keyword("NULLS") { return part.ordered(descending, nulls_first: descending) }
  start = @next_offset()
  nulls_first = @eat_keyword("FIRST")
  if not (nulls_first or @eat_keyword("LAST")) {
    fail @scanner.error_at(start, "expected FIRST or LAST")
  }

  part.ordered(descending, nulls_first)
}

fn Parser.integer(edit self) -> Int {
  start = @next_offset()
  _ = @scanner.eat("-")
  @scanner.skip_while(name_characters)
  @scanner.text_since(start).to_int()
    else fail @scanner.error_at(start, "expected a 64-bit integer")
}

fn Parser.quoted_text(edit self) -> Text {
  if @scanner.skip_to_token() != '\'' { fail @scanner.error("expected text in single quotes") }
  @quoted('\'')
}

// Reads from an opening quote to its closing one. Two in a row stand for one.
fn Parser.quoted(edit self, quote: Ascii) -> Text {
  start = @scanner.offset()
  var text = ""
  loop {
    _ = @scanner.next()
    text.add(@scanner.eat_until(quote))
    if @scanner.next() is none { fail @scanner.error_at(start, "this quote isn't closed") }
    if @scanner.peek_byte() != quote { return text }
    text.push(quote)
  }
}

fn Parser.priority(edit self) -> Priority {
  start = @next_offset()
  Priority.of(@integer()) else fail @scanner.error_at(start, "a priority is at least 1")
}

fn Parser.column(edit self, table: Definition) -> Size {
  start = @next_offset()
  name = @name()
  table.columns.find_where(column => column.name == name)
    else fail @scanner.error_at(start, "{table.name} has no column called {name}")
}

fn Parser.name(edit self) -> Text {
  start = @next_offset()
  word: Text = if @scanner.peek_byte() == '"' {
    @quoted('"')
  } else {
    @scanner.eat_word(name_characters)
  }

  if word.is_empty() { fail @scanner.error("expected a name") }
  schema.parse_name(word) catch refusal { fail @scanner.error_at(start, refusal.message) }
}

// Reads the name of something that's built in, which a dump may have put in quotes.
fn Parser.eat_name(edit self, name: Str) -> Bool {
  @eat_keyword(name) or @scanner.eat_token("\"{name}\"")
}

fn Parser.eat_keyword(edit self, keyword: Str) -> Bool {
  var ahead = @scanner
  if not ahead.eat_word(name_characters).equals_no_case_ascii(keyword) { return false }
  @scanner = ahead
  true
}

fn Parser.expect_keyword(edit self, keyword: Str) {
  start = @next_offset()
  if not @eat_keyword(keyword) { fail @scanner.error_at(start, "expected {keyword}") }
}

// Skips to the next token, and returns where it is.
fn Parser.next_offset(edit self) -> Size {
  _ = @scanner.skip_to_token()
  @scanner.offset()
}
