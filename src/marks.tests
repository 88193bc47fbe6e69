// A byte-order mark means nothing at the very start of a file. Anywhere else it's a character.
import random
import server/scenarios { run_command, write_file }
import ./commands { output_of, with_empty_machine }

test "a mark is ignored before the statements, and kept in a key" with scenarios {
  with_empty_machine(() => {
    _ = output_of("db load t - --int n", "k,n\nann,30\n\u{feff}ann,10\nbo,20\n")
    write_file("s.sql", "\u{feff}CREATE INDEX i ON t (k);\r\n")
    expect output_of("db build s.sql --direct") == """
      scan table t
        for i: full sort
      published i: 3 entries
      built 1 index in 1 scan, with no temporary space

      """
    expect output_of("db read i --key \u{feff}ann") == "k,#row\n\"\u{feff}ann\",2\n"
    expect output_of("db read i --key ann") == "k,#row\nann,1\n"
    expect run_command("db plan -", "\u{feff}\u{feff}").stderr.contains("expected CREATE")
  })
}

// Those that a reader of text might drop, trim or take for something else.
const odd_characters: List<Text> = [
  "\u{feff}",
  "\u{fffe}",
  "\u{200b}",
  "\u{a0}",
  " ",
  "\t",
  "#",
  "\\",
  "A",
  "a",
]

test "--key finds just the rows that were loaded with the same cells" (seed: u32) with scenarios {
  var rng = random.new(seed)
  rows = List.filled_by(12, _ => List.filled_by(2, _ => {
    List.filled_by(rng.below(3), _ => odd_characters[rng.below(odd_characters.size)]).join("")
  }))

  with_empty_machine(() => {
    _ = output_of("db load t -", "a,b\n" + rows.map(row => "{row.join(",")}\n").join(""))
    _ = output_of("db build -", "CREATE INDEX i ON t (a, b)")
    for row in rows {
      key = row[..1 + rng.below(2)]
      lines = output_of("db read i --key '{key.join(",")}'").lines()
      found = lines[1..].filter_map(line => (try line.cut_last(',').1).to_int())
      expect found.sorted()
        == List.filled_by(rows.size, i => i + 1).filter(n => rows[n - 1][..key.size] == key)
    }
  })
}

test "any FILE means the same with a mark at its start" with scenarios {
  (command, contents) = each(
    ("load t -", "a\n1\n"),
    ("load t -", "\"a\"\n1\n"),
    ("plan -", ""),
    ("plan -", "-- A comment\nCREATE INDEX i ON orders (id)"),
    ("plan -", "CREATE INDEX i ON orders (missing)"),
    ("build -", "CREATE INDEX i ON orders (id) WHERE customer <> '\u{feff}ann'"),
    ("build - --dump", "CREATE INDEX i ON orders (id);"),
    ("build - --dump", "\\restrict a\nCREATE INDEX i ON orders USING gin (id);"),
  )

  with_empty_machine(() => {
    for folder in ["a", "b"] { _ = output_of("{folder} load orders orders.csv") }
    expect run_command("a {command}", "\u{feff}{contents}") == run_command("b {command}", contents)
  })
}
