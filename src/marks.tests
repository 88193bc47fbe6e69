// A byte-order mark means nothing at the very start of a file. Anywhere else it's a character.
import server/scenarios { write_file }
import ./commands { output_of, with_empty_machine }

test "a mark is ignored before the statements, and kept in a key" with scenarios {
  with_empty_machine(() => {
    _ = output_of("db load t - --int n", "k,n\nann,30\n\u{feff}ann,10\nbo,20\n")
    write_file("s.sql", "\u{feff}CREATE INDEX i ON t (k);\r\n")
    expect output_of("db build s.sql --direct") == """
      scan table t
        for i: full sort
      published i: 3 entries
      built 1 index in 1 scan, with no temporary space

      """
    expect output_of("db read i --key \u{feff}ann") == "k,#row\n\"\u{feff}ann\",2\n"
    expect output_of("db read i --key ann") == "k,#row\nann,1\n"
  })
}
