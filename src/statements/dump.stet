// Finds the statements of a PostgreSQL dump that define indexes, whether or not those can be built.
import io
import ./dump_tokens { Tokens }

pub data Statement {
  line: Size,
  names: List<Text>,   // of the indexes that it defines
  text: Text,          // without its comments
  is_in_public: Bool,  // That's the schema of a table that's named without one.
  obstacle: Text?,     // why it can't be built, if that's known without parsing it
} where names.size > 0

const unnamed = "(unnamed)"

// What a statement is about, as far as that matters here.
table Topic     | is_kept: Bool {
  index         | true
  new_table     | true
  changed_table | true
  copying       | true
  setting       | true
  rule          | false
  routine       | false
  other         | false
}

const modifiers: List<Text> = [
  "or", "replace", "unique", "unlogged", "temp", "temporary", "global", "local",
]

// Returns none if it's too soon to tell from a statement's first tokens.
fn topic_of(opening: [Token]) -> Topic? {
  match opening.map(token => token.text[..]).filter(word => not modifiers.has(word)) {
    ["create" | "alter"] => none
    ["create", "index"] => :index
    ["create", "table"] => :new_table
    ["alter", "table"] => :changed_table
    ["copy"] => :copying
    ["set"] => :setting
    ["create", "rule"] => :rule
    ["create", "function" | "procedure"] => :routine
    else => :other
  }
}

// Its text is in lowercase, and has its quotes. `depth` counts the parentheses around it.
data Token { text: Text, depth: Int }

// Returns what's inside a token's quotes, if it has any.
fn Token.unquoted(self) -> Text {
  for quote in ["\"", "'"] {
    if @text.strip_prefix(quote)?.strip_suffix(quote) is some(inner) {
      return inner.replace(quote + quote, quote)
    }
  }

  @text
}

// A statement up to its semicolon. It has its text and tokens only if its topic is kept.
data Raw { topic: Topic, text: List<u8>, tokens: List<Token> }

pub fn read(take input: io.Reader) -> List<Statement> {
  var source = Tokens(input), found = List<Statement>(), is_in_public = true
  loop {
    _ = source.skip_to_token()
    if source.is_at_end() { break }
    line = source.line
    raw = next_raw(edit source) else fail source.ends_inside("a statement", line)
    names = match raw.topic {
      :index => [index_name(raw.tokens)]
      :new_table => constraint_names(raw.tokens, depth: 1)
      :changed_table => constraint_names(raw.tokens, depth: 0)
      :copying => {
        if has_data(raw.tokens) { source.expect_data(line) }
        continue
      }
      :setting => {
        if values_for("search_path", raw.tokens) is some(path) {
          is_in_public = begins_with_public(path)
        }

        if values_for("standard_conforming_strings", raw.tokens) is some([value]) {
          source.has_escapes = value is "off" | "false" | "no" | "0"
        }

        continue
      }
      :rule | :routine | :other => continue
    }

    if names.is_empty() { continue }
    obstacle = obstacle_to(raw, names, source.has_escapes)
    found.push(Statement { line, names, text: raw.text.utf8_lossy(), is_in_public, obstacle })
  }

  source.check_closed()
  found
}

// Returns none if the dump ends first, unless that's only in stray text after its closing line.
fn next_raw(edit source: Tokens) -> Raw? {
  var topic: Topic? = none, text = List<u8>(), tokens = List<Token>(), depth = 0, body = Body {}
  loop {
    is_kept = topic?.is_kept else true
    if not is_kept { text.clear() }
    if source.skip_to_token() { text.push(' ') }
    start = text.size
    if not source.next(edit text, wanted: is_kept) {
      is_stray = source.closing is :found and topic is some(:other)
      return if is_stray { Raw { topic: :other, text, tokens } } else { none }
    }

    token = text[start..]

    // A rule's actions and a routine's body may have semicolons of their own.
    if token is [';'] and not (topic is some(:rule) and depth > 0) and body.depth == 0 {
      text.truncate(start)
      return Raw { topic: topic else :other, text, tokens }
    }

    if topic is some(:routine) { body.follow(token) }
    if token is [')'] { depth -= 1 }
    if is_kept {
      tokens.push(Token { text: token.utf8_lossy().lower_ascii(), depth })
    }

    if token is ['('] { depth += 1 }
    if topic is none { topic = topic_of(tokens) }
  }
}

// How far inside a routine's BEGIN ATOMIC ... END a statement has got.
data Body { depth: Size = 0, is_after_begin: Bool = false }

fn Body.follow(edit self, token: [u8]) {
  if @is_after_begin and token.equals_no_case_ascii("atomic") { @depth += 1 }
  if @depth > 0 and token.equals_no_case_ascii("case") { @depth += 1 }
  if @depth > 0 and token.equals_no_case_ascii("end") { @depth -= 1 }
  @is_after_begin = token.equals_no_case_ascii("begin")
}

fn text_at(tokens: [Token], at: Int) -> Str { tokens.get(at)?.text[..] else "" }

fn index_name(tokens: [Token]) -> Text {
  start = 1 + (tokens.find_where(token => token.text == "index") else panic("that's its topic"))
  end = tokens.find_where(token => token.text is "on" | "(") else tokens.size
  name = tokens[start..end].last() else return unnamed
  if name.text == "concurrently" { unnamed } else { name.unquoted() }
}

// Finds the constraints that have an index, among a table's columns or the changes to one.
fn constraint_names(tokens: [Token], depth: Int) -> List<Text> {
  var names = List<Text>()
  for at, token in tokens {
    is_named = text_at(tokens, at - 2) == "constraint"

    // Unlike the others, this word may be the name of a column or a table.
    excludes = token.text == "exclude"
      and (is_named or text_at(tokens, at - 1) is "add" | "(" | ",")
      and text_at(tokens, at + 1) is "using" | "("
    if token.depth == depth and (token.text is "unique" | "primary" or excludes) {
      names.push(if is_named { tokens[at - 1].unquoted() } else { unnamed })
    }
  }

  names
}

fn obstacle_to(raw: Raw, names: [Text], has_escapes: Bool) -> Text? {
  if raw.topic is :new_table { return "it's defined inside CREATE TABLE" }
  if names.has(unnamed) { return "its statement has an index with no name" }
  if raw.text.utf8() is none { return "its statement isn't UTF-8" }
  if has_escapes and raw.text.has('\\') {
    return "it has a backslash, while standard_conforming_strings is off"
  }

  none
}

fn has_data(tokens: [Token]) -> Bool {
  tokens.find_where(token => token.text == "from" and token.depth == 0) is some(at)
    and text_at(tokens, at + 1) == "stdin"
}

// Returns the values that a SET gives a setting, if it's that one's.
fn values_for(setting: Str, tokens: [Token]) -> List<Text>? {
  at = if text_at(tokens, 1) is "session" | "local" { 2 } else { 1 }
  if (try tokens.get(at)).unquoted() != setting { return none }
  (try tokens.slice(at + 2, tokens.size))
    .map(token => token.unquoted())
    .filter(value => value != ",")
}

// Older dumps name no schemas, and switch between them by their search path.
fn begins_with_public(path: [Text]) -> Bool {
  path.first_where(name => name is not ("" | "$user" | "pg_catalog" | "default")) is none
    | some("public")
}
