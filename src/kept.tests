// Indexes that were written to the end, but not yet published when their build was killed.
import server/scenarios {
  check_concurrent, main_host, power_loss, read_file_bytes, run_command, write_file,
}
import ./commands {
  Form, contents_of, draft_path, kill_at, move_file, output_of, with_orders, with_orders_as,
}

test "an index that's written to the end is published by the next build, with no scan"
    with scenarios {
  statement = "CREATE INDEX i ON orders (customer)"
  with_orders_as(each(Form.all), () => {
    _ = output_of("db build - --direct", statement)
    direct = read_file_bytes("db/i.index")
    _ = output_of("db drop i")
    for operation in 1..10_000 {
      expect kill_at(operation, "db build -", statement).exit_code != 0
      if read_file_bytes(draft_path("i")) == direct { break }
    }

    expect output_of("db list").lines().size == 2 and output_of("db verify") == "ok orders\n"
    expect run_command("db read i").exit_code == 2
    expect output_of("db plan -", statement)
      == "would build 1 index in 0 scans, with no temporary space\n"
    expect output_of("db build - --temp-limit 0", statement)
      == "published i: 5 entries\nbuilt 1 index in 0 scans, with no temporary space\n"
    expect read_file_bytes("db/i.index") == direct
  })
}

// Builds an index, and then leaves it as a kill just before its rename would have.
fn keep(name: Str, clauses: Str) {
  _ = output_of("db build -", "CREATE INDEX {name} ON orders {clauses}")
  unpublish(name)
}

fn unpublish(name: Str) { move_file("db/{name}.index", draft_path(name)) }

fn scratch_files() -> List<Text> {
  main_host().edit_disk((edit disk) => disk.files.filter_map((path, _) => {
    "{try path.cut_text("reindex.scratch/").1}"
  }))
}

test "a kept index waits only for more useful ones, and then feeds the rest" with scenarios {
  batch = """
    CREATE INDEX narrow ON orders (customer) PRIORITY 2;
    CREATE INDEX last ON orders (total);
    CREATE INDEX wide ON orders (customer, id) PRIORITY 2;
    CREATE INDEX urgent ON orders (status) PRIORITY 3;
    """
  with_orders_as(each(Form.all), () => {
    _ = output_of("db build -", "CREATE INDEX last ON orders (total)")
    last = contents_of("db/last.index")
    _ = output_of("db drop last")
    keep("wide", "(customer, id) PRIORITY 9")
    write_file(draft_path("last"), last)
    expect output_of("db plan -", batch) == """
      scan table orders
        for urgent: full sort
      scan index wide
        for narrow: sort within each (customer)
      would build 4 indexes in 2 scans, with no temporary space

      """
    expect output_of("db build -", batch) == """
      scan table orders
        for urgent: full sort
      published urgent: 5 entries
      published wide: 5 entries
      scan index wide
        for narrow: sort within each (customer)
      published narrow: 5 entries
      published last: 5 entries
      built 4 indexes in 2 scans, with no temporary space

      """
  })
}

test "half of an index is discarded without a word" with scenarios {
  with_orders(() => {
    write_file(draft_path("i"), "half of an index")
    expect output_of("db build - --memory 1M --direct", "CREATE INDEX i ON orders (id)") == """
      scan table orders
        for i: full sort
      published i: 5 entries
      built 1 index in 1 scan, with no temporary space

      """
    expect output_of("db verify") == "ok orders\nok i\n"
  })
}

test "a kept index isn't taken for a unique one on the same key" with scenarios {
  with_orders_as(each(Form.all), () => {
    keep("i", "(total)")
    expect run_command("db build -", "CREATE UNIQUE INDEX i ON orders (total)").exit_code == 1
    expect run_command("db read i").exit_code == 2
  })
}

test "a kept unique index isn't taken for a primary key" with scenarios {
  with_orders_as(each(Form.all), () => {
    _ = output_of("db build -", "ALTER TABLE orders ADD CONSTRAINT i UNIQUE (id, total)")
    unpublish("i")
    result =
      run_command("db build -", "ALTER TABLE orders ADD CONSTRAINT i PRIMARY KEY (id, total)")
    expect result.stdout.contains("failed i: row 3 has a null in its key\n")
    expect run_command("db read i").exit_code == 2 and scratch_files().is_empty()
  })
}

test "a build that runs to its end removes the kept indexes that it didn't ask for" with scenarios {
  (batch, exit_code) = each(
    ("", 0),
    ("CREATE INDEX j ON orders (id)", 0),
    ("CREATE UNIQUE INDEX j ON orders (total)", 1),
  )

  with_orders(() => {
    keep("i", "(customer)")
    expect run_command("db build -", batch).exit_code == exit_code
    expect scratch_files().is_empty() and run_command("db read i").exit_code == 2
  })
}

test "a load, a drop or a refused build removes all that a kill left but kept indexes"
    with scenarios {
  command = each("db load t orders.csv", "db drop orders", "db build orders.csv")
  with_orders(() => {
    keep("i", "(customer)")
    table = contents_of("db/orders.table")
    for file in ["i.runs", "j.1", "j.draft"] { write_file("db/reindex.scratch/{file}", "part") }
    for file in ["orders.draft", "table/t.draft"] { write_file("db/reindex.scratch/{file}", table) }
    _ = run_command(command)
    expect scratch_files() == ["i.draft"]
  })
}

test "a kept index isn't read in place of a table that has taken its name" with scenarios {
  with_orders(() => {
    keep("t", "(customer)")
    _ = output_of("db load t -", "a\nx\n")
    _ = output_of("db build -", "CREATE INDEX i ON t (a)")
    expect output_of("db read i") == "a,#row\nx,1\n"
  })
}

const wide_and_narrow =
  "CREATE INDEX wide ON orders (customer, id); CREATE INDEX narrow ON orders (customer)"

test "whatever fails as a kept index is published, the next build makes it last" with scenarios {
  set_time_limit(120s)
  with_orders(() => {
    keep("wide", "(customer, id)")
    _ = simulate(() => run_command("db build -", wide_and_narrow))
    _ = output_of("db build -", wide_and_narrow)
    power_loss()
    expect output_of("db verify") == "ok orders\nok narrow\nok wide\n"
  })
}

test "two builds at once publish a kept index once" with scenarios {
  set_time_limit(120s)
  with_orders(() => {
    keep("wide", "(customer, id)")
    write_file("batch.sql", wide_and_narrow)
    check_concurrent("db build batch.sql", "db build batch.sql", reads: ["db verify"])
  })
}
