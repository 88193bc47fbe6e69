// Reads filters, and the columns and values in them, which PostgreSQL wraps in parentheses and
// casts. Only casts that change nothing are accepted.
part of sql

type Cast = text | texts | date | integer

// A date is compared as text, but takes no other cast.
type Literal = int(Int) | text(Text) | date(Text)

// PostgreSQL can't parse any more, and code that follows a filter down needs stack for each level.
const max_open_count = 10_000

// What has been read so far of a filter, or of a part that's in parentheses.
data Group {
  branches: List<List<Clause>> = [],  // those before the last OR
  clauses: List<Clause> = [],
}

// An OR that's directly in another is merged with it, and so is an AND. So needless parentheses
// leave no trace.
fn Group.end_branch(edit self) {
  if edit @clauses is [:any_of(inner)] {
    @branches.append(inner.take())
    @clauses.clear()
  } else {
    @branches.push(@clauses.take())
  }
}

fn Group.close(take self) -> List<Clause> {
  if @branches.is_empty() { return @clauses }
  @end_branch()
  [:any_of(@branches)]
}

fn Parser.filter(edit self, table: Definition) -> List<Clause> {
  var outer = List<Group>(), group = Group {}
  loop {
    // The parentheses before a column are its own if they close before its test.
    var open_count = @opening_count()
    if outer.size + open_count > max_open_count {
      fail @scanner.error("parentheses nest more than {max_open_count.with_commas()} deep")
    }

    column = @column(table)
    kind = table.columns[column].kind
    @skip_casts(kind, edit open_count)
    for _ in 0..open_count { outer.push(replace(edit group, Group {})) }
    group.clauses.push(:single(Condition { column, test: @test(kind) }))

    while not @eat_keyword("AND") {
      if @eat_keyword("OR") {
        group.end_branch()
        break
      }

      closed = group.close()
      group = outer.pop() else return closed
      @scanner.expect_token(")")
      group.clauses.append(closed)
    }
  }
}

fn Parser.test(edit self, kind: fields.Kind) -> Test {
  if @eat_keyword("IS") {
    is_negated = @eat_keyword("NOT")
    @expect_keyword("NULL")
    return if is_negated { :not_null } else { :is_null }
  }

  if @eat_keyword("IN") { return :one_of(@list(kind)) }
  if @eat_keyword("NOT") {
    @expect_keyword("IN")
    return excluding(@list(kind))
  }

  if @scanner.eat_token("=") {
    return :one_of(if @eat_keyword("ANY") { @array(kind) } else { [@field(kind)] })
  }

  if @scanner.eat_token("<>") or @scanner.eat_token("!=") {
    return excluding(if @eat_keyword("ALL") { @array(kind) } else { [@field(kind)] })
  }

  if @scanner.eat_token(">") { return :above(@bound(kind)) }
  if @scanner.eat_token("<") { return :below(@bound(kind)) }
  fail @scanner.error("expected =, <>, <, <=, >, >=, IN or IS")
}

fn excluding(take choices: Choices) -> Test {
  if choices is [only] { :other_than(only) } else { :none_of(choices) }
}

// Reads what follows a < or a >.
fn Parser.bound(edit self, kind: fields.Kind) -> Bound {
  inclusive = @scanner.eat("=")
  Bound { field: @field(kind), inclusive }
}

// Reads what follows IN.
fn Parser.list(edit self, kind: fields.Kind) -> Choices {
  @scanner.expect_token("(")
  (choices, _) = @choices(kind)
  @scanner.expect_token(")")
  choices
}

// Reads what follows ANY or ALL.
fn Parser.array(edit self, kind: fields.Kind) -> Choices {
  @scanner.expect_token("(")
  var open_count = @opening_count()
  @expect_keyword("ARRAY")
  @scanner.expect_token("[")
  (choices, are_texts) = @choices(kind)
  @scanner.expect_token("]")
  while @next_cast(edit open_count) is some(cast) {
    if not (cast is :texts and are_texts) { fail @unfit(cast) }
  }

  @expect_closed(open_count)
  @scanner.expect_token(")")
  choices
}

// Reads values with commas between them, and also says whether they're all texts.
fn Parser.choices(edit self, kind: fields.Kind) -> (Choices, Bool) {
  var choices = List<List<u8>>(), are_texts = true
  loop {
    literal = @literal(kind)
    are_texts = are_texts and literal is :text(_)
    choices.push(literal.field())

    // allow(slow-guard): the list's order is checked once, which costs less than sorting it
    if not @scanner.eat_token(",") { return (choices.sorted(), are_texts) }
  }
}

fn Parser.field(edit self, kind: fields.Kind) -> List<u8> { @literal(kind).field() }

fn Literal.field(self) -> List<u8> {
  fields.encode(match self {
    :int(number) => :int(number)
    :text(text) | :date(text) => :text(text)
  })
}

// Reads a value that a column of this kind can be compared with.
fn Parser.literal(edit self, kind: fields.Kind) -> Literal {
  var open_count = @opening_count()
  start = @next_offset()
  var literal: Literal = if kind is :int and @scanner.peek_byte() != '\'' {
    :int(@integer())
  } else {
    :text(@quoted_text())
  }

  while @next_cast(edit open_count) is some(cast) {
    literal = literal.cast_to(cast) else fail @unfit(cast)
  }

  @expect_closed(open_count)
  match (kind, literal) {
    (:int, :int(_)) | (:text, :text(_) | :date(_)) => literal
    (:int, _) => fail @scanner.error_at(start, "expected a 64-bit integer")
    (:text, _) => fail @scanner.error_at(start, "expected text in single quotes")
  }
}

fn Literal.cast_to(self, cast: Cast) -> Literal? {
  match (self, cast) {
    (:int(_), :integer) | (:text(_), :text) | (:date(_), :date) => self
    (:text(text), :date) => :date(text)
    (:text(text), :integer) => :int(try text.to_int())
    else => none
  }
}

fn Parser.part(edit self, table: Definition, may_lower: Bool) -> Part {
  var open_count = @opening_count()
  start = @next_offset()

  // A column may be called "lower".
  var ahead = copy self
  lowered = may_lower and ahead.eat_name("lower") and ahead.scanner.eat_token("(")
  if lowered { self = ahead }
  column = if lowered { @part(table, may_lower: false).column } else { @column(table) }
  kind = table.columns[column].kind
  if lowered {
    if kind is not :text {
      fail @scanner.error_at(start, "lower takes a column of text")
    }

    @scanner.expect_token(")")
  }

  @skip_casts(kind, edit open_count)
  @expect_closed(open_count)
  Part { column, lowered }
}

// Passes over what's wrapped around the end of a column.
fn Parser.skip_casts(edit self, kind: fields.Kind, edit open_count: Size) {
  while @next_cast(edit open_count) is some(cast) {
    if not (cast is :text and kind is :text) { fail @unfit(cast) }
  }
}

fn Parser.opening_count(edit self) -> Size {
  var count = 0
  while @scanner.eat_token("(") { count += 1 }
  count
}

// Closes as many of a term's open parentheses as come next, and then reads a cast if there's one.
fn Parser.next_cast(edit self, edit open_count: Size) -> Cast? {
  while open_count > 0 and @scanner.eat_token(")") { open_count -= 1 }
  if not @scanner.eat_token("::") { return none }
  if @eat_name("text") {
    if not @scanner.eat_token("[") { return :text }
    @scanner.expect_token("]")
    return :texts
  }

  if @eat_name("date") { return :date }
  if @eat_keyword("integer") or @eat_keyword("bigint") { return :integer }
  if @eat_keyword("character") and @eat_keyword("varying") { return :text }
  fail @scanner.error("expected text, character varying, text[], date, integer or bigint")
}

fn Parser.expect_closed(edit self, open_count: Size) {
  for _ in 0..open_count { @scanner.expect_token(")") }
}

fn Parser.unfit(self, cast: Cast) -> scan.ParseError {
  @scanner.error("the cast to {cast.name} doesn't suit what it's put on")
}
