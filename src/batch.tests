import server/scenarios { run_command }
import ./commands { Form, contents_of, output_of, refusal, with_orders, with_orders_as }

test "an index has the chosen rows in order, with nulls last and ties by row" with scenarios {
  with_orders_as(each(Form.all), () => {
    _ = output_of(
      "db build -",
      """
        CREATE INDEX by_customer ON orders (customer, total DESC) INCLUDE (status);
        CREATE INDEX open_totals ON orders (total) WHERE status = 'open' AND id > 1;
        CREATE INDEX nothing ON orders (id) WHERE total < 0;
        """,
    )
    expect output_of("db read by_customer") == """
      customer,total,#row,status
      ann,,3,paid
      ann,30,1,open
      bo,10,2,paid
      bo,10,5,open
      ,20,4,open

      """
    expect output_of("db read open_totals") == "total,#row\n10,5\n20,4\n"
    expect output_of("db read nothing") == "id,#row\n"
  })
}

// The names of the indexes that a build published, in order.
fn published(output: Str) -> Text {
  output.lines()
    .filter_map(line => (try line.trim().strip_prefix("published ")).cut(':').0)
    .join(" ")
}

test "the most useful index is published first" with scenarios {
  with_orders_as(each(Form.all), () => {
    output = output_of(
      "db build -",
      """
        CREATE INDEX low ON orders (customer, total, id);
        CREATE INDEX high ON orders (customer) PRIORITY 9;
        CREATE INDEX middle ON orders (customer, total) PRIORITY 5;
        """,
    )
    expect published(output) == "high middle low"
  })
}

const ranked = """
  CREATE INDEX a ON orders (customer, total);
  CREATE INDEX b ON orders (customer);
  CREATE INDEX c ON orders (id) PRIORITY 9223372036854775807;
  CREATE INDEX d ON orders (status) PRIORITY 2;
  """

test "--first outranks every priority, and ignores what's built" with scenarios {
  with_orders_as(each(Form.all), () => {
    plan = output_of("db plan - --first B,a", ranked)
    expect plan.lines().filter_map(line => (try line.strip_prefix("  for ")).cut(':').0).join(" ")
      == "b a c d"
    expect published(output_of("db build - --first B,a", ranked)) == "b a c d"
    for name in ["a", "c", "d"] { _ = output_of("db drop {name}") }
    expect published(output_of("db build - --first d,b --first a", ranked)) == "d a c"
  })
}

test "an urgent index doesn't wait for many less urgent wide ones" with scenarios {
  (option, priority) = each(("--first urgent", 1), ("", 2), ("", 10))
  wide = List.filled_by(
    19,
    i => "CREATE INDEX w{i} ON t (n, lower(email)) INCLUDE (note) WHERE n <> {i};",
  )
  urgent = "CREATE INDEX urgent ON t (lower(email)) PRIORITY {priority};"
  rows = List.filled_by(50, i => "{i},customer.{i}@example.com,{"Leave it outside. ".repeat(3)}\n")
  with_orders(() => {
    _ = output_of("db load t - --int n", "n,email,note\n{rows.join("")}")
    expect output_of("db build - {option}", wide.join("") + urgent)
      .starts_with("scan table t\n  for urgent: full sort\npublished urgent: 50 entries\n")
  })
}

test "a name in --first that's repeated or isn't defined is a mistake" with scenarios {
  command = each("build", "plan")
  (names, message) = each(
    ("a,b,A", "--first has a twice"),
    ("a,e", "--first has 'e', which the statements don't define"),
    ("a,", "--first has '', which the statements don't define"),
    ("orders", "--first has 'orders', which the statements don't define"),
  )

  with_orders(() => {
    expect run_command("db {command} - --first {names}", ranked) == refusal(message)
    expect output_of("db list").lines().size == 2
  })
}

test "an index that's already built is kept, and can't be redefined" with scenarios {
  first = "CREATE INDEX a ON orders (id);"
  with_orders_as(each(Form.all), () => {
    _ = output_of("db build -", first)
    expect published(output_of("db build -", "{first} CREATE INDEX b ON orders (total)")) == "b"
    for name in ["a", "orders"] {
      expect run_command("db build -", "CREATE INDEX {name} ON orders (id DESC)")
        == refusal("{name} already exists, with another definition")
    }
  })
}

test "a failed uniqueness check costs only its own index" with scenarios {
  with_orders_as(each(Form.all), () => {
    result = run_command(
      "db build -",
      """
        CREATE INDEX before ON orders (status) PRIORITY 3;
        CREATE UNIQUE INDEX clash ON orders (customer, total DESC) INCLUDE (id) PRIORITY 2;
        CREATE UNIQUE INDEX after ON orders (customer, total) WHERE status = 'open';
        """,
    )
    expect result.exit_code == 1 and result.stderr == "reindex: 1 index had a duplicate key\n"
    expect result.stdout.contains("failed clash: rows 2 and 5 both have the key ('bo', 10)\n")
    expect published(result.stdout) == "before after"
    expect output_of("db read before").lines().size == 6
    expect run_command("db read clash") == refusal("there's no table or index called clash")
  })
}

test "keys with a null in them never clash" with scenarios {
  direction = each("ASC", "DESC", "NULLS FIRST", "DESC NULLS LAST")
  with_orders_as(each(Form.all), () => {
    _ = output_of("db load t -", "a,b\nx,\nx,\n,\"\"\n,\"\"\nx,\"\"\n")
    _ = output_of("db build -", "CREATE UNIQUE INDEX i ON t (a {direction}, b {direction})")
    expect output_of("db read i").lines().size == 6
  })
}

test "a primary key fails on a null or a duplicate, and costs no other index" with scenarios {
  with_orders_as(each(Form.all), () => {
    result = run_command(
      "db build -",
      """
        ALTER TABLE orders ADD CONSTRAINT both PRIMARY KEY (customer, total) PRIORITY 3;
        ALTER TABLE orders ADD CONSTRAINT twice PRIMARY KEY (status) PRIORITY 2;
        ALTER TABLE orders ADD CONSTRAINT sound PRIMARY KEY (id) INCLUDE (customer);
        """,
    )
    expect result.stdout.contains("failed both: row 3 has a null in its key\n")
    expect result.stdout.contains("failed twice: rows 1 and 4 both have the key ('open')\n")
    expect result.exit_code == 1 and published(result.stdout) == "sound"
    expect result.stderr == "reindex: 1 index had a duplicate key, and 1 primary key had a null\n"
    expect run_command("db build -", "CREATE UNIQUE INDEX sound ON orders (id) INCLUDE (customer)")
      == refusal("sound already exists, with another definition")
  })
}

test "a build shares scans, derives indexes and reuses their order" with scenarios {
  with_orders_as(each(Form.all), () => {
    output = output_of(
      "db build -",
      """
        CREATE INDEX by_customer ON orders (customer);
        CREATE INDEX open_totals ON orders (total) WHERE status = 'open';
        CREATE INDEX by_id ON orders (id);
        CREATE INDEX wide ON orders (customer, status);
        CREATE INDEX by_status ON orders (status, total);
        """,
    )
    expect output == """
      scan table orders
        for wide: full sort
        for by_status: full sort
        for by_id: full sort
      published wide: 5 entries
      published by_status: 5 entries
      published by_id: 5 entries
      scan index wide
        for by_customer: sort within each (customer)
      published by_customer: 5 entries
      scan index by_status
        for open_totals: already in order
      published open_totals: 3 entries
      built 5 indexes in 3 scans, with no temporary space

      """
  })
}

test "an OR is saved with its index, which then feeds one of its branches" with scenarios {
  either = "CREATE INDEX either ON orders (total, id) INCLUDE (customer) WHERE total = 10 OR (customer = 'ann' AND (id = 9 OR total IS NULL));"
  with_orders_as(each(Form.all), () => {
    _ = output_of("db build -", either)
    expect output_of("db read either") == "total,id,#row,customer\n10,2,2,bo\n10,5,5,bo\n,3,3,ann\n"
    output = output_of("db build -", "{either} CREATE INDEX tens ON orders (id) WHERE total = 10")
    expect output.starts_with("scan index either\n") and published(output) == "tens"
    expect output_of("db read tens") == "id,#row\n2,2\n5,5\n"
  })
}

test "a lowered key orders, checks and reads by its lowered values" with scenarios {
  with_orders(() => {
    _ = output_of("db load t -", "lower,s\n1,Bo\n2,_\n3,bO\n4,ÉVA\n5,\n")
    result = run_command(
      "db build -",
      """
        CREATE INDEX wide ON t (lower(s) DESC, lower) INCLUDE (s) PRIORITY 2;
        CREATE UNIQUE INDEX once ON t (lower(s) DESC);
        """,
    )
    expect result.stdout.contains("""
      scan index wide
        for once: sort within each (lower(s))
      failed once: rows 1 and 3 both have the key ('bo')
      """)
    header = "lower(s),lower,#row,s\n"
    expect output_of("db read wide")
      == "{header},5,5,\nÉva,4,4,ÉVA\nbo,1,1,Bo\nbo,3,3,bO\n_,2,2,_\n"
    expect output_of("db read wide --key bo,3") == "{header}bo,3,3,bO\n"
    expect output_of("db read wide --key Bo") == header
  })
}

test "a lowered index feeds a narrower one, however long its texts are" with scenarios {
  start = "X".repeat(each(1, 100, 2000))
  with_orders(() => {
    _ = output_of("db load t -", "a,b\n{start}b,1\n{start}A,2\n")
    _ = output_of("db build -", "CREATE INDEX wide ON t (lower(a), b)")
    output = output_of("db build -", "CREATE INDEX narrow ON t (lower(a))")
    expect output.contains("scan index wide\n  for narrow: sort within each (lower(a))\n")
  })
}

test "an index from an earlier batch feeds a later one" with scenarios {
  with_orders_as(each(Form.all), () => {
    _ = output_of("db build -", "CREATE INDEX wide ON orders (customer, total)")
    output = output_of("db build -", "CREATE INDEX narrow ON orders (customer)")
    expect output.starts_with("scan index wide\n")
  })
}

test "an index whose source fails its uniqueness check is built from another" with scenarios {
  with_orders_as(each(Form.all), () => {
    result = run_command(
      "db build -",
      """
        CREATE UNIQUE INDEX wide ON orders (customer, total);
        CREATE INDEX narrow ON orders (customer);
        """,
    )
    expect result.stdout.contains("('bo', 10)\nscan table orders\n  for narrow: full sort\n")
    expect published(result.stdout) == "narrow" and result.exit_code == 1
  })
}

test "one table's index never feeds another table's" with scenarios {
  with_orders_as(each(Form.all), () => {
    _ = output_of("db load other - --int id,total", "id,customer,status,total\n9,cy,open,1\n")
    _ = output_of(
      "db build -",
      "CREATE INDEX a ON orders (id, total); CREATE INDEX b ON other (id)",
    )
    expect output_of("db read b") == "id,#row\n9,1\n"
  })
}

const nested =
  "CREATE INDEX narrow ON orders (customer); CREATE INDEX wide ON orders (customer, id)"

test "a plan shows the schedule, and builds nothing" with scenarios {
  form = each(Form.all)
  options = "{form.little_memory} --temp-limit 10B"
  with_orders_as(form, () => {
    expect output_of("db plan - {options}", nested) == """
      scan table orders
        for wide: full sort
        wide may take several scans, to stay within the temporary space
      scan index wide
        for narrow: sort within each (customer)
        narrow may take several scans, to stay within the temporary space
      would build 2 indexes in 2 scans, with up to 10 B of temporary space

      """
    expect output_of("db list").lines().size == 2
    expect output_of("db build - {options}", nested).contains("scanning again")
    expect output_of("db plan -", nested) == "nothing is left to build\n"
    for size in ["lots", "256"] {
      expect run_command("db plan - --temp-limit {size}", nested)
        == refusal("--temp-limit takes a size with a unit, such as 500K, 64M or 2G")
    }
  })
}

test "a direct build makes the very same files" with scenarios {
  with_orders(() => {
    _ = output_of("other load orders orders.csv --int id,total")
    expect output_of("db build -", nested).count("scan table") == 1
    expect output_of("other build - --direct", nested).count("scan table") == 2
    for name in ["narrow", "wide"] {
      file = scenarios.read_file_bytes("db/{name}.index")
      expect file is not none and file == scenarios.read_file_bytes("other/{name}.index")
    }
  })
}

test "an index that was finished is published even if the next scan fails" with scenarios {
  with_orders_as(each(Form.all), () => {
    _ = output_of("db build -", "CREATE INDEX wide ON orders (customer, total)")
    var bytes = contents_of("db/wide.index")
    bytes[0] ^= 1
    scenarios.write_file("db/wide.index", bytes)
    result = run_command(
      "db build -",
      "CREATE INDEX urgent ON orders (id) PRIORITY 9; CREATE INDEX narrow ON orders (customer)",
    )
    expect result.exit_code == 3 and result.stderr == "reindex: db/wide.index is damaged\n"
    expect published(result.stdout) == "urgent"
  })
}

test "an index that nearly fits in memory is scanned for again, and not spilled" with scenarios {
  rows = List.filled_by(200, i => "{i * 37 % 200}\n").join("")
  with_orders(() => {
    _ = output_of("db load t - --int n", "n\n{rows}")
    output = output_of("db build - --memory 1K", "CREATE INDEX i ON t (n)")
    expect output.contains("scanning again for the rest of i, which is quicker than spilling it\n")
    expect output.ends_with("with no temporary space\n")
  })
}

test "a small index doesn't copy all of a large dictionary" with scenarios {
  rows = List.filled_by(200, i => "{i},{i} {"x".repeat(100)}\n").join("")
  with_orders(() => {
    _ = output_of("db load t - --int n", "n,s\n{rows}")
    _ = output_of("db build -", "CREATE INDEX i ON t (s DESC) WHERE n = 7")
    expect output_of("db read i") == "s,#row\n7 {"x".repeat(100)},8\n"
    expect scenarios.read_file_bytes("db/i.index") is some(bytes) and bytes.size < 1000
  })
}

test "an index has no copy of a long text that it doesn't store" with scenarios {
  long_text = "x".repeat(each(5000, 100_000))
  with_orders(() => {
    _ = output_of("db load t - --int n", "n,s\n1,\n2,{long_text}\n3,\n")
    _ = output_of("db build -", "CREATE INDEX i ON t (n DESC) WHERE s IS NULL")
    expect output_of("db read i") == "n,#row\n3,3\n1,1\n"
    expect scenarios.read_file_bytes("db/i.index") is some(bytes) and bytes.size < 1000
  })
}

test "indexes that are larger than was guessed take turns, within the limit" with scenarios {
  rows = List.filled_by(2000, i => "{i * 37 % 2000},{i * 41 % 2000}\n").join("")
  every_row = "WHERE a >= 0 AND a < 2000 AND b >= 0 AND b < 2000"
  with_orders(() => {
    _ = output_of("db load t - --int a,b", "a,b\n{rows}")
    output = output_of(
      "db build - --memory 4K --temp-limit 5K",
      "CREATE INDEX i ON t (a) {every_row}; CREATE INDEX j ON t (b) {every_row}",
    )
    expect output.contains("published i: 2,000 entries\nscan table t\n  for j: full sort\n")
    peak = output.cut_text("with up to ").1?.strip_suffix(" KiB of temporary space\n")?.to_float()
    expect peak is some(kib) and kib <= 5.0
  })
}
