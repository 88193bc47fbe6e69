// Cuts a PostgreSQL dump into tokens as psql would, and passes over all that isn't SQL.
//
// Any line, quote or comment may be gigabytes long, and needn't be UTF-8. So none is held whole,
// unless it's asked for.
import io
import ../refusal { Refusal }

const opening_lines: List<Text> = ["--", "-- PostgreSQL database dump", "--"]
const closing_line = "-- PostgreSQL database dump complete"

// A dump needs the closing line only if it has the opening ones.
pub type Closing = needless | awaited | found

pub type Tokens {
  input: io.Reader,
  pub readonly line: Size = 1,
  pub has_escapes: Bool = false,  // A backslash escapes in any text, and not just in E'...'.
  copy_lines: List<Size> = [],    // where the COPY statements are whose data follows this line
  pub readonly closing: Closing = :needless,
}

pub fn Tokens.new(take input: io.Reader) -> Tokens {
  var tokens = Tokens { input }
  if tokens.comes_next("\u{feff}") { tokens.skip(3) }
  var at: Size = 0
  for line in opening_lines { at = tokens.after_line(at, line) else return tokens }
  tokens.closing = :awaited
  tokens
}

// Returns how far ahead the next line begins, if the one that's `start` ahead has just this text.
fn Tokens.after_line(edit self, start: Size, text: [u8]) -> Size? {
  var end = start + text.size
  if @input.fill(end) < end or @input.buffered()[start..end] != text { return none }
  if @peek(end) == '\r' { end += 1 }
  match @peek(end) {
    none => end
    some('\n') => end + 1
    else => none
  }
}

pub fn Tokens.ends_inside(self, what: Str, line: Size) -> Refusal {
  subject: Str = if @closing is :awaited { "the dump is cut short, and" } else { "the dump" }
  Refusal { message: "{subject} ends inside {what} that begins at line {line}" }
}

pub fn Tokens.check_closed(self) {
  if @closing is :awaited {
    fail Refusal { message: "the dump is cut short, as it lacks the line '{closing_line}'" }
  }
}

pub fn Tokens.expect_data(edit self, copy_line: Size) { @copy_lines.push(copy_line) }

// Passes over spaces, comments, backslash lines and data. Says whether there were any.
pub fn Tokens.skip_to_token(edit self) -> Bool {
  start = @input.position()
  loop {
    match @peek(0) {
      none | some('\n') if not @copy_lines.is_empty() => @skip_data()
      some('\n') => {
        @skip(1)
        if @closing is :awaited and @after_line(0, closing_line) is not none { @closing = :found }
      }
      some(' ' | '\t' | '\r' | 0x0b | 0x0c) => @skip(1)
      some('-') if @peek(1) == '-' => _ = @skip_to("\n")
      some('/') if @peek(1) == '*' => @skip_comment()
      some('\\') => @skip_backslash_line()
      else => return @input.position() > start
    }
  }
}

pub fn Tokens.is_at_end(edit self) -> Bool { @peek(0) is none }

// Data runs from the end of this line to one that has only a backslash and a dot.
fn Tokens.skip_data(edit self) {
  line = @copy_lines.remove(0)
  loop {
    if not @skip_to("\n\\.") { fail @ends_inside("the data of a COPY", line) }
    @skip(3)
    if @peek(0) == '\r' { @skip(1) }
    if @peek(0) is none | some('\n') { return }
  }
}

fn Tokens.skip_comment(edit self) {
  line = @line
  var depth = 0
  loop {
    if @comes_next("/*") {
      depth += 1
      @skip(2)
    } else if @comes_next("*/") {
      depth -= 1
      @skip(2)
      if depth == 0 { return }
    } else if @is_at_end() {
      fail @ends_inside("a comment", line)
    } else {
      @skip(
        @input.buffered()[1..].find_in(comment_marks).map(at => at + 1) else @input.buffered().size
      )
    }
  }
}

const comment_marks = ascii_set("/*")

// psql's own \copy may be followed by data, just as COPY is.
fn Tokens.skip_backslash_line(edit self) {
  if @comes_next("\\copy ") {
    size = @size_while(0, byte => byte != '\n')
    command = @input.buffered()[..size].lower_ascii()
    words = command.words().list()
    if words.find("from") is some(at) and words.get(at + 1)?.trim_chars(";") == "stdin" {
      @expect_data(@line)
    }
  }

  _ = @skip_to("\n")
}

// Adds the next token to `out`, or returns false if the dump ends before the token does. What's in
// quotes is left out unless it's `wanted`, and what's in dollar quotes always is.
pub fn Tokens.next(edit self, edit out: List<u8>, wanted: Bool) -> Bool {
  first = @peek(0) else return false
  match first {
    '\'' => return @pass_quoted('\'', @has_escapes, edit out, wanted)
    '"' => return @pass_quoted('"', false, edit out, wanted)
    'e' | 'E' if @peek(1) == '\'' => {
      @pass(1, edit out, wanted)
      return @pass_quoted('\'', true, edit out, wanted)
    }
    '$' if @dollar_quote() is some(quote) => {
      @pass(quote.size, edit out, wanted)
      if not @skip_to(quote) { return false }
      @pass(quote.size, edit out, wanted)
    }
    _ if is_in_word(first) =>
      @pass(@size_while(0, byte => is_in_word(byte) or byte == '$'), edit out, true)
    else => @pass(1, edit out, true)
  }

  true
}

fn is_in_word(byte: u8) -> Bool {
  byte is 'a'..='z' | 'A'..='Z' | '0'..='9' | '_' | 0x80..=0xff
}

// Returns the $tag$ that comes next, if one does.
fn Tokens.dollar_quote(edit self) -> List<u8>? {
  if @peek(1) is some('0'..='9') { return none }
  size = @size_while(1, is_in_word)
  if @peek(size) == '$' { copy @input.buffered()[..size + 1] } else { none }
}

// Returns false if the quote isn't closed.
fn Tokens.pass_quoted(
  edit self,
  quote: u8,
  has_escapes: Bool,
  edit out: List<u8>,
  wanted: Bool,
) -> Bool {
  @pass(1, edit out, wanted)
  loop {
    byte = @peek(0) else return false
    if byte == quote and @peek(1) != quote { break }
    size = if byte == quote or (byte == '\\' and has_escapes) {
      if @peek(1) is none { return false }
      2
    } else if has_escapes {
      @input.buffered().find_where(each => each == quote or each == '\\')
        else @input.buffered().size
    } else {
      @input.buffered().find_or_end(quote)
    }

    @pass(size, edit out, wanted)
  }

  @pass(1, edit out, wanted)
  true
}

// Stops just before the marker, or returns false at the end of the dump.
fn Tokens.skip_to(edit self, marker: [u8]) -> Bool {
  while @input.fill(marker.size) >= marker.size {
    if @input.buffered().find_bytes(marker) is some(at) {
      @skip(at)
      return true
    }

    @skip(@input.buffered().size - (marker.size - 1))  // The rest may be the start of a marker.
  }

  @skip(@input.buffered().size)
  false
}

// Returns how far ahead the first byte is that doesn't pass, of those from `start` on.
fn Tokens.size_while(edit self, start: Size, passes: fn(u8) -> Bool) -> Size {
  var size = start
  while @peek(size) is some(byte) and passes(byte) { size += 1 }
  size
}

inline fn Tokens.peek(edit self, ahead: Size) -> u8? {
  _ = @input.fill(ahead + 1)
  @input.buffered().get(ahead)
}

fn Tokens.comes_next(edit self, text: [u8]) -> Bool {
  _ = @input.fill(text.size)
  @input.buffered().starts_with(text)
}

inline fn Tokens.pass(edit self, size: Size, edit out: List<u8>, wanted: Bool) {
  if wanted { out.extend(@input.buffered()[..size]) }
  @skip(size)
}

inline fn Tokens.skip(edit self, size: Size) {
  @line += @input.buffered()[..size].count(byte => byte == '\n')
  @input.skip(size)
}
