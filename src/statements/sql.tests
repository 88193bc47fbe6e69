import ../encoding/fields { Value }
import ../samples { index_on_t, table_t }

test "a statement may have every clause" {
  text = """
    -- The most urgent.
    create unique index By_A on T (a desc, B asc) include (s) /* why not */
      where c >= -5 and s in ('it''s', '') priority 7;
    CREATE INDEX plain ON t(b)
    """
  [full, plain] = parse(text, [table_t()]) else panic("there are two")
  expect full == Request {
    definition: Definition {
      ..table_t(),
      name: "by_a",
      key: [Part { column: 1, descending: true }, Part { column: 2 }, schema.row_number],
      included: [Part { column: 4 }],
      filter: [
        :single(Condition {
          column: 3,
          test: :above(Bound { field: fields.encode(:int(-5)), inclusive: true }),
        }),
        :single(Condition {
          column: 4,
          test: :one_of([fields.encode(:text("")), fields.encode(:text("it's"))]),
        }),
      ],
      unique: true,
    },
    priority: 7,
  }

  expect plain.priority == 1 and not plain.definition.unique and plain.definition.filter.is_empty()
}

// Which of 1, 2, 3 and null meet the condition.
fn accepted(condition: Str) -> Text {
  [:single(Condition { test, .. })] =
    index_on_t("(a) WHERE {condition}").filter else panic("it has one condition")
  values: List<Value> = [:int(1), :int(2), :int(3), :null]
  values
    .map(value => if test.accepts(fields.encode(value)) { Text("y") } else { Text("-") })
    .join("")
}

test accepted {
  "a = 2"           => "-y--"
  "a <> 2"          => "y-y-"
  "a != 2"          => "y-y-"
  "a < 2"           => "y---"
  "a <= 2"          => "yy--"
  "a > 2"           => "--y-"
  "a >= 2"          => "-yy-"
  "a IN (3, 1)"     => "y-y-"
  "a NOT IN (3, 1)" => "-y--"
  "a NOT IN (2)"    => "y-y-"
  "a IS NULL"       => "---y"
  "a IS NOT NULL"   => "yyy-"
}

fn mistake(text: Str) -> Text {
  _ = parse(text, [table_t()]) catch refusal { return refusal.message }
  "none"
}

test mistake {
  ""                                      => "none"
  "DROP INDEX i"                          => "line 1, column 1: expected CREATE"
  "CREATE INDEX i ON u (a)"               => "line 1, column 19: there's no table called u"
  "CREATE INDEX i ON t ()"                => "line 1, column 22: expected a name"
  "CREATE INDEX i ON t (z)"               => "line 1, column 22: t has no column called z"
  "CREATE INDEX i ON t (a) INCLUDE (a)"   => "line 1, column 34: the index already has a"
  "CREATE INDEX i ON t (a) WHERE a = 'x'" => "line 1, column 35: expected a 64-bit integer"
  "CREATE INDEX i ON t (a) WHERE s = 1"   => "line 1, column 35: expected text in single quotes"
  "CREATE INDEX i ON t (a) WHERE s = 'x"  => "line 1, column 35: this quote isn't closed"
  "CREATE INDEX i ON t (a) PRIORITY 0"    => "line 1, column 34: a priority is at least 1"
  "CREATE INDEX i ON t (a);\nCREATE INDEX I ON t (b)" => "line 2, column 1: two indexes are called i"
}

test "nothing after a statement is silently ignored" {
  rest = each("WHERE a = 1 XOR a = 2", "WHERE a = 1.5", "; /* CREATE INDEX j ON t (b)")
  expect mistake("CREATE INDEX i ON t (a) {rest}") != "none"
}

// The statements' definitions, on t and on two tables whose names are also words of SQL.
fn defined(text: Str) -> List<Definition> {
  tables = ["t", "only", "public"].map(name => Definition { ..table_t(), name, table: name })
  parse(text, tables).map(request => request.definition)
}

test "PostgreSQL's spellings don't make another definition" {
  spelling = each(
    `CREATE UNIQUE INDEX i ON public.t USING btree (a, b) INCLUDE (s)`,
    `CREATE UNIQUE INDEX "I" ON "public"."T" USING "btree" ("a", "B") INCLUDE ("s")`,
    `CREATE UNIQUE INDEX i ON t (a, b) INCLUDE (s) WITH (fillfactor='70', "x)"=1.5, y = ');')`,
    `ALTER TABLE t ADD CONSTRAINT i UNIQUE (a, b) INCLUDE (s) PRIORITY 2`,
    `alter table only public.t add constraint "i" unique (a, b) include (s) with (fillfactor=70);`,
  )

  expect defined(spelling) == defined("CREATE UNIQUE INDEX i ON t (a, b) INCLUDE (s)")
}

test "a table may be called only or public" {
  (name, before) = (each("only", "public"), each("", "ONLY ", "ONLY public."))
  expect defined("ALTER TABLE {before}{name} ADD CONSTRAINT i UNIQUE (a)")
    == defined("CREATE UNIQUE INDEX i ON {name} (a)")
}

test "PostgreSQL's other schemas, methods, expressions and clauses are refused" {
  statement = each(
    `CREATE INDEX i ON audit.t (a)`,
    `CREATE INDEX i ON "public.t" (a)`,
    `CREATE INDEX i ON ONLY t (a)`,
    `CREATE INDEX "i j" ON t (a)`,
    `CREATE INDEX "i""j" ON t (a)`,
    `CREATE INDEX "" ON t (a)`,
    `CREATE INDEX i ON t USING hash (a)`,
    `CREATE INDEX i ON t (upper(s))`,
    `CREATE INDEX i ON t (lower(a))`,
    `CREATE INDEX i ON t (lower((a)::text))`,
    `CREATE INDEX i ON t (lower(lower(s)))`,
    `CREATE INDEX i ON t (lower(s), lower(s) DESC)`,
    `CREATE INDEX i ON t (a) INCLUDE (lower(s))`,
    `CREATE INDEX i ON t (a) WHERE lower(s) = 'x'`,
    `CREATE INDEX i ON t (s COLLATE "C")`,
    `CREATE INDEX i ON t (s text_pattern_ops)`,
    `CREATE UNIQUE INDEX i ON t (a) NULLS NOT DISTINCT`,
    `CREATE INDEX i ON t (a) TABLESPACE fast`,
    `CREATE INDEX i ON t (a) WITH (x = 1; CREATE INDEX j ON t (b)`,
    `ALTER TABLE t ADD CONSTRAINT i UNIQUE (a) DEFERRABLE`,
    `ALTER TABLE t ADD CONSTRAINT i UNIQUE (a) WHERE a > 1`,
    `ALTER TABLE t ADD CONSTRAINT i CHECK (a > 1)`,
  )

  expect mistake(statement) != "none"
}

test "casts, needless parentheses and a list's spelling don't make another definition" {
  (dumped, plain) = each(
    (`("lower"(("s")::"text") DESC, (s))`, "(lower(s) DESC, s)"),
    ("((LOWER (s))::text) INCLUDE (s)", "(lower(s)) INCLUDE (s)"),
    ("((s)::text, ((a)) DESC)", "(s, a DESC)"),
    (`(a) WHERE ("s")::"text" = ('x'::character varying)::text`, "(a) WHERE s = 'x'"),
    ("(a) WHERE s >= '2026-01-01'::date", "(a) WHERE s >= '2026-01-01'"),
    ("(a) WHERE a < '-5'::integer AND b > (7)::bigint", "(a) WHERE a < -5 AND b > 7"),
    ("(a) WHERE a = ('-9223372036854775808'::bigint)", "(a) WHERE a = -9223372036854775808"),
    ("(a) WHERE a = ANY (ARRAY[2, '-1'::integer])", "(a) WHERE a IN (-1, 2)"),
    ("(a) WHERE ((a = 1) AND ((b = 2) AND (c = 3)))", "(a) WHERE a = 1 AND b = 2 AND c = 3"),
    (
      "(a) WHERE (a = 1 OR b = 2) OR ((c = 3 OR a = 4))",
      "(a) WHERE a = 1 OR b = 2 OR c = 3 OR a = 4",
    ),
    (
      "(a) WHERE ((((s))::text = 'x') OR (b = 2 AND c = 3))",
      "(a) WHERE s = 'x' OR b = 2 AND c = 3",
    ),
    ("(a) WHERE (a = 1 AND b = 2) OR (c) = 3", "(a) WHERE a = 1 AND b = 2 OR c = 3"),
    ("(a) WHERE a <> ALL (ARRAY[2, 1])", "(a) WHERE a NOT IN (1, 2)"),
    ("(a) WHERE a != ALL (ARRAY[2]) AND b NOT IN (3)", "(a) WHERE a <> 2 AND b <> 3"),
    (
      "(a) WHERE (s)::text = ANY ((ARRAY['x'::character varying, ('')::text])::text[])",
      "(a) WHERE s IN ('', 'x')",
    ),
  )

  expect index_on_t(dumped) == index_on_t(plain)
}

test "only nulls at the other end make another definition" {
  (part, direction) = (each("a", "lower(s)"), each("", "ASC", "DESC"))
  (usual, other) = if direction == "DESC" { ("FIRST", "last") } else { ("last", "FIRST") }
  plain = index_on_t("({part} {direction}, b)")
  expect index_on_t("({part} {direction} NULLS {usual}, b)") == plain
  expect index_on_t("({part} {direction} nulls {other}, b)").key
    == [Part { ..plain.key[0], nulls_moved: true }, plain.key[1], schema.row_number]
}

test "NULLS is a mistake anywhere but at the end of a key's part" {
  clauses = each(
    "(a NULLS FIRST DESC)",
    "(a NULLS LAST ASC)",
    "(a NULLS)",
    "(a FIRST)",
    "(a DESC LAST)",
    "(a NULLS FIRST LAST)",
    "(a NULLS FIRST NULLS FIRST)",
    `(a NULLS "first")`,
    "(a NULLS NOT DISTINCT)",
    "(a, a NULLS FIRST)",
    "((a NULLS FIRST))",
    "(lower(s NULLS FIRST))",
    "(a) NULLS FIRST",
    "(a) INCLUDE (b NULLS LAST)",
  )

  expect mistake("CREATE INDEX i ON t {clauses}") != "none"
  expect mistake("ALTER TABLE t ADD CONSTRAINT i UNIQUE {clauses}") != "none"
}

test "a column may be called nulls, first or last" {
  columns = ["nulls", "first", "last"].map(name => schema.Column { name, kind: :int })
  table = schema.table_definition("t", columns)
  text = "CREATE INDEX i ON t (nulls nulls first, first) INCLUDE (last)"
  expect parse(text, [table])[0].definition.parts() == [
    Part { column: 1, nulls_moved: true },
    Part { column: 2 },
    schema.row_number,
    Part { column: 3 },
  ]
}

test "a cast, a list or a condition that isn't supported is refused" {
  condition = each(
    "(a)::text = '1'",
    "(a)::bigint = 1",
    "(s)::date = '2026-01-01'",
    "(s)::integer = 1",
    "(s)::character varying(3) = 'x'",
    "s = 'xy'::character varying(1)",
    "s = 'x'::character",
    "s = 'x'::bpchar",
    "s = 'x'::text[]",
    "s = '1'::integer",
    "s = 1::text",
    "s = '2026-1-1'::date::text",
    "s = ANY ('\{x}'::text[])",
    "s = ANY (ARRAY['x']::text)",
    "s = ANY (ARRAY['2026-1-1'::date]::text[])",
    "a = '1'",
    "a = '1.5'::integer",
    "a = 1::numeric",
    "a = 1::date",
    "a = ANY (ARRAY[1]::text[])",
    "a = ANY (ARRAY[1]::integer[])",
    "a = ALL (ARRAY[1, 2])",
    "a <> ANY (ARRAY[1, 2])",
    "a NOT IN (1, NULL)",
    "a = (1",
    "(a = 1 OR b = 2",
    "a = 1 OR b = 2)",
    "a = 1 OR",
    "(a = 1)::text",
    "NOT (a = 1)",
  )

  expect mistake("CREATE INDEX i ON t (a) WHERE {condition}") != "none"
}
