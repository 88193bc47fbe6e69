import system { FakeDisk }

with Fs, Disk, FileInfo, FileControl = FakeDisk.new()

// Each token and its line. Data follows the word COPY.
fn tokens_in(dump: [u8]) -> Text {
  Fs.files["dump"] = dump
  var tokens = Tokens(io.reader("dump")), found = List<Text>()
  loop {
    _ = tokens.skip_to_token() catch Refusal(refusal) { return refusal.message }
    if tokens.is_at_end() { return found.join(" ") }
    line = tokens.line
    var token = List<u8>()
    if not tokens.next(edit token, wanted: true) { return "cut short" }
    if token == "COPY".bytes { tokens.expect_data(line) }
    found.push("{line}:{token.utf8_lossy()}")
  }
}

const cases: List<(Text, Text)> = [
  ("a1 é_$x$;-1/2", "1:a1 1:é_$x$ 1:; 1:- 1:1 1:/ 1:2"),
  ("'it''s;\n\\' \"a\"\";\"b", "1:'it''s;\n\\' 2:\"a\"\";\" 2:b"),
  (`E'\';''\\' date'\'`, `1:E'\';''\\' 1:date 1:'\'`),
  ("$$';\n$$ $é1$ $$ $é$é1$ $1$", "1:$$$$ 2:$é1$$é1$ 2:$ 2:1$"),
  ("a -- ';\n/* '/* ; */ **/ b /*/*/*/*/**/*/*/ */ */c --", "1:a 2:b 2:c"),
  ("\\restrict it's\na", "2:a"),
  ("COPY a\n'\t\\\\.\n\\.x\n \\.\n\\.\nb", "1:COPY 1:a 6:b"),
  ("COPY\r\n\\.\r\nCOPY\n\\.", "1:COPY 3:COPY"),
  ("\\copy t FROM stdin\n'\n\\.\n\\copy t from 'file'\na", "5:a"),
  ("'a''", "cut short"),
  (`E'a\'`, "cut short"),
  ("$a$ $b$", "cut short"),
  ("\n/* /* */", "the dump ends inside a comment that begins at line 2"),
  ("COPY", "the dump ends inside the data of a COPY that begins at line 1"),
  ("COPY\n1\n\\", "the dump ends inside the data of a COPY that begins at line 1"),
]

test "tokens are the same wherever the first read ends" {
  (dump, expected) = each(cases)
  for split in 0..=dump.size {
    expect tokens_in(" ".repeat(4096 - split) + dump) == expected
  }
}

test "a byte-order mark is passed over, and so are bytes that aren't UTF-8" {
  expect tokens_in(concat(["\u{feff}a -- ", [0xe9], "\nb"])) == "1:a 2:b"
}

test "no input makes the reader of tokens panic" (picks: List<u8>) {
  pieces: List<Text> = [
    "'", "\"", "$", "E", "\\", ".", "\n", "/*", "*/", "-", "COPY", "\\copy ", "é", " ",
  ]
  _ = tokens_in(picks.map(pick => pieces[Int(pick) % pieces.size]).join(""))
}
