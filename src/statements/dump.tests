import system { FakeDisk }
import ../refusal { Refusal }

with Fs, Disk, FileInfo, FileControl = FakeDisk.new()

fn statements_in(dump: [u8]) -> List<Statement> {
  Fs.files["dump"] = dump
  read(io.reader("dump"))
}

fn names_in(dump: Str) -> Text { statements_in(dump).flat_map(each => each.names).join(" ") }

test names_in {
  `CREATE UNIQUE INDEX "A ""b""" ON t (a);create index c on t(a);`                   => `a "b" c`
  "CREATE INDEX CONCURRENTLY IF NOT EXISTS i ON ONLY t USING gin (a);"               => "i"
  "CREATE INDEX ON t (a); CREATE INDEX CONCURRENTLY ON t (a);"                       => "(unnamed) (unnamed)"
  "CREATE INDEX i ON t (a; CREATE INDEX j ON t (a);"                                 => "i j"
  "ALTER TABLE IF EXISTS t ADD CONSTRAINT i PRIMARY KEY (a) DEFERRABLE;"             => "i"
  "ALTER TABLE t ADD CONSTRAINT i EXCLUDE USING gist (a WITH &&);"                   => "i"
  "ALTER TABLE t ADD b int UNIQUE, ADD CONSTRAINT i UNIQUE USING INDEX j;"           => "(unnamed) i"
  "CREATE UNLOGGED TABLE t (a int CONSTRAINT i PRIMARY KEY, EXCLUDE (a WITH =));"    => "i (unnamed)"

  `CREATE TABLE exclude (exclude int, "unique" text DEFAULT 'unique');`              => ""
  "ALTER TABLE t ADD CONSTRAINT c CHECK (a IS JSON WITH UNIQUE KEYS);"               => ""
  "ALTER TABLE t ADD CONSTRAINT f FOREIGN KEY (a) REFERENCES exclude(a);"            => ""
  "ALTER INDEX i ATTACH PARTITION j; ALTER TABLE t REPLICA IDENTITY USING INDEX i;;" => ""
  "DROP INDEX i; COMMENT ON INDEX i IS 'x'; ALTER TABLE t DROP CONSTRAINT i;"        => ""

  "COPY t (a) FROM stdin; CREATE INDEX i ON t (a);\nCREATE INDEX j ON t (a);\n\\.\n" => "i"
  "COPY t TO stdout;\nCOPY (SELECT * FROM stdin) TO 'f';\nCREATE INDEX i ON t (a);"  => "i"
  `SET standard_conforming_strings = off; SELECT '\'; CREATE INDEX i ON t (a); --';` => ""
}

test "a statement has the line that it begins on, and no comments" {
  expect statements_in(
    "SET x = 1; -- one\n\n/* two */ CREATE/* /* ; */ */INDEX i\n\\echo\nON t (a);"
  )
    == [
      Statement {
        line: 3,
        names: ["i"],
        text: "CREATE INDEX i ON t (a)",
        is_in_public: true,
        obstacle: none,
      },
    ]
}

fn is_in_public(settings: Str) -> Bool {
  statements_in("{settings} CREATE INDEX i ON t (a);")[0].is_in_public
}

test is_in_public {
  "SELECT pg_catalog.set_config('search_path', '', false);"        => true
  "SET search_path = audit, pg_catalog;"                           => false
  "SET search_path = audit; SET search_path = public, pg_catalog;" => true
  `SET SESSION search_path TO "$user", 'public';`                  => true
}

test "some statements can't be built, whatever the tables are" {
  dump: List<u8> = each(
    concat(["CREATE TABLE t (a int CONSTRAINT i UNIQUE);"]),
    concat(["CREATE INDEX CONCURRENTLY ON t (a);"]),
    concat(["CREATE INDEX i ON t (a) WHERE s = '", [0xe9], "';"]),
    concat([`SET standard_conforming_strings = 'off'; CREATE INDEX i ON t (a) WHERE s = '\\';`]),
  )

  expect statements_in(dump) is [Statement { obstacle: some(_), .. }]
}

test "a dump that's cut anywhere inside a statement or its data is refused" {
  whole: Str = each(
    "CREATE INDEX i ON t (a) WHERE s = ';' /* ; */;",
    "CREATE OR REPLACE RULE r AS ON INSERT TO t DO (SELECT 1; SELECT 2;);",
    "CREATE FUNCTION f(begin int) RETURNS int BEGIN ATOMIC SELECT CASE WHEN a THEN 1 END; SELECT 2; END;",
    "CREATE FUNCTION f() RETURNS int AS $_$ BEGIN; END; $_$;",
    "COPY t (a) FROM stdin;\n1;\n\\\\.\n\\.",
  )

  _ = statements_in(whole)
  for size in 1..whole.size { expect statements_in(whole[..size]) fails Refusal { .. } }
}

const opening = "--\n-- PostgreSQL database dump\n--"
const closing = "-- PostgreSQL database dump complete"

// Each has the closing words, but not as a comment line.
const decoys: List<Text> = [
  "SELECT '\n{closing}\n';",
  "SELECT E'\\'\n{closing}\n';",
  "SELECT \"\n{closing}\n\";",
  "SELECT $a$\n{closing}\n$a$;",
  "/*\n{closing}\n*/",
  "COPY t FROM stdin;\n{closing}\n\\.",
  "\\copy t from stdin\n{closing}\n\\.",
  "\\echo {closing}",
  "SELECT 1; {closing}",
  "-- {closing}",
]

fn is_cut_short(dump: [u8]) -> Bool {
  _ = statements_in(dump) catch failure {
    return failure is Refusal(refusal) and refusal.message.contains("cut short")
  }

  false
}

test "wherever pg_dump's output is cut, it's refused as cut short, or has lost no index" {
  (mark, line_end, decoy) = (each("", "\u{feff}"), each("\n", "\r\n"), each(decoys))
  head = mark + opening.replace("\n", line_end)
  body = "\nCREATE INDEX a ON t (a);\n{decoy}\n\n-- Name: b\nCREATE INDEX b ON t (b);\n{closing}"
  closed = head + body.replace("\n", line_end)
  whole = closed + "\n--\n\n\\unrestrict a\n".replace("\n", line_end)
  for size in head.size..closed.size { expect is_cut_short(whole.bytes[..size]) }
  for size in closed.size..=whole.size { expect names_in(whole[..size]) == "a b" }
}

test "anything may follow the closing line, but for a statement that may have lost an index" {
  whole = "{opening}\nCREATE INDEX a ON t (a);\n{closing}\n"
  expect names_in(whole + each("-", "Sent from my phone", "That's all", "\u{0}\u{1a}")) == "a"
  for rest in ["CREATE", "CREATE INDEX b ON t (a) WHERE a > 9", "COPY t FROM stdin;\n1"] {
    expect statements_in(whole + rest) fails Refusal { .. }
  }
}

test "only pg_dump's exact lines open and close a dump" {
  expect is_cut_short("{opening}\n{closing}ly\n")
  expect names_in("{opening}\n{closing}\nCREATE INDEX a ON t (a);") == "a"
  for other in ["\n{opening}", "{opening}-", opening.replace("dump", "cluster dump")] {
    expect names_in("{other}\nCREATE INDEX a ON t (a);") == "a"
  }
}
