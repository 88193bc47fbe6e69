import server/scenarios { CommandResult, check_all_or_nothing, check_concurrent, run_command }
import ./commands { copy_file, output_of, refusal, with_empty_machine, with_orders }

test "a table reads back with its rows numbered" with scenarios {
  with_orders(() => {
    expect output_of("db read Orders") == """
      #row,id,customer,status,total
      1,1,ann,open,30
      2,2,bo,paid,10
      3,3,ann,paid,
      4,4,,open,20
      5,5,bo,open,10

      """
  })
}

test "null, empty and quoted cells stay distinct" with scenarios {
  with_empty_machine(() => {
    _ = output_of("db load t -", "a\r\n\n\"\"\n\"x,\n\n\"\"y\"\né")
    expect output_of("db read t") == "#row,a\n1,\n2,\"\"\n3,\"x,\n\n\"\"y\"\n4,é\n"
  })
}

test "awkward CSV goes from a load to indexes, and later mistakes change nothing" with scenarios {
  rows = ["1,B,4,\"bolt, M4\"", "2,A,,\"\"", "3,A,9,\"two\nlines\"", "4,,0,", `5,A,-2,"6"" nail"`]
  batch = """
    CREATE INDEX stocked ON parts (bin, qty DESC) WHERE qty > 0;
    CREATE INDEX wide ON parts (bin, qty DESC) INCLUDE (label) PRIORITY 2;
    """
  cut_dump = """
    --
    -- PostgreSQL database dump
    --

    CREATE INDEX by_id ON public.parts USING btree (id);

    --
    -- PostgreSQL database dump complete
    --

    CREATE INDEX late ON public.parts USING btree (qty
    """
  with_empty_machine(() => {
    expect output_of("db load parts - --int id,qty", "id,bin,qty,label\r\n{rows.join("\r\n")}\r\n")
      == "loaded parts: 5 rows\n"
    expect output_of("db read parts") == """
      #row,id,bin,qty,label
      1,1,B,4,"bolt, M4"
      2,2,A,,""
      3,3,A,9,"two
      lines"
      4,4,,0,
      5,5,A,-2,"6"" nail"

      """
    expect output_of("db build -", batch) == """
      scan table parts
        for wide: full sort
      published wide: 5 entries
      scan index wide
        for stocked: already in order
      published stocked: 2 entries
      built 2 indexes in 2 scans, with no temporary space

      """
    expect output_of("db read wide --key A,") == "bin,qty,#row,label\nA,,2,\"\"\n"

    expect run_command("db build - --dump", cut_dump)
      == refusal("the dump ends inside a statement that begins at line 11")
    expect run_command("db drop parts") == refusal("parts still has the index stocked")
    expect run_command("db load more - --int n", "n,s\n1,a\n2.5,b\n")
      == refusal("line 3: n holds 64-bit integers, and '2.5' isn't one")
    expect output_of("db list") == """
      name     kind            entries
      parts    table                 5
      stocked  index on parts        2
      wide     index on parts        5

      """
  })
}

test "bad input is refused, and leaves no table" with scenarios {
  (input, message) = each(
    ("", "the input has no header row"),
    ("n,N\n", "line 1: two columns are called n"),
    ("a\n", "line 1: there's no column n, for --int"),
    ("n,a\n1,x\n2\n", "line 3: expected 2 cells, but found 1"),
    ("n\n1.5\n", "line 2: n holds 64-bit integers, and '1.5' isn't one"),
    ("n\n\"1\n", "line 2: a quote isn't closed"),
  )

  with_empty_machine(() => {
    expect run_command("db load t - --int n", input) == refusal(message)
    expect run_command("db read t") == refusal("there's no table or index called t")
  })
}

test "a name can't be reused, or lead out of the folder" with scenarios {
  with_orders(() => {
    expect run_command("db load orders orders.csv") == refusal("the table orders already exists")
    expect run_command("db load ../t orders.csv").stderr.contains("'../t' isn't a name")
  })
}

test "a damaged or missing file is reported" with scenarios {
  with_orders(() => {
    scenarios.write_file("db/orders.table", "junk")
    expect run_command("db read orders")
      == CommandResult { exit_code: 3, stderr: "reindex: db/orders.table is damaged\n" }
    expect run_command("other read orders")
      == CommandResult { exit_code: 3, stderr: "reindex: other: no such file or folder\n" }
  })
}

test "whatever fails, a table is loaded whole or not at all" with scenarios {
  with_orders(() => check_all_or_nothing("db load t orders.csv", reads: ["db read t"]))
}

test "two loads at once act as if one ran after the other" with scenarios {
  other = each("db load t orders.csv --int id", "db load u orders.csv", "db read t")
  with_orders(() => check_concurrent("db load t orders.csv", other, reads: ["db read t"]))
}

test "entries are looked up by the first values of their key" with scenarios {
  header = "customer,total,#row\n"
  with_orders(() => {
    _ = output_of("db build -", "CREATE INDEX i ON orders (customer, total DESC)")
    expect output_of("db read i --key ann") == "{header}ann,,3\nann,30,1\n"
    expect output_of("db read i --key ann,30") == "{header}ann,30,1\n"
    expect output_of("db read i --key ann,") == "{header}ann,,3\n"
    expect output_of("db read i --key ''") == "{header},20,4\n"
    expect output_of("db read i --key an") == header
    expect output_of("db read orders --key 2") == "#row,id,customer,status,total\n2,2,bo,paid,10\n"
    expect run_command("db read i --key a,1,2,3")
      == refusal("--key has more values than the key of i")
  })
}

test "a key is one row of CSV, whatever blank lines are around it" with scenarios {
  with_orders(() => {
    _ = output_of("db build -", "CREATE INDEX i ON orders (customer)")
    expect output_of("db read i --key '\nbo\r\n\n'") == "customer,#row\nbo,2\nbo,5\n"
    expect output_of("db read i --key '\n'") == "customer,#row\n,4\n"
    for (key, message) in [
      ("ann\nbo", "--key has more than one row"),
      ("ann\nbo\n\"", "--key has more than one row"),
      ("ann\n\"bo", "--key: a quote isn't closed"),
    ] {
      expect run_command("db read i --key '{key}'") == refusal(message)
    }
  })
}

test "a table is dropped only after its indexes" with scenarios {
  with_orders(() => {
    _ = output_of("db build -", "CREATE INDEX big ON orders (id) WHERE total > 10")
    expect output_of("db list") == """
      name    kind             entries
      orders  table                  5
      big     index on orders        2

      """
    expect run_command("db drop orders") == refusal("orders still has the index big")
    expect output_of("db drop big") == "" and output_of("db drop orders") == ""
    expect run_command("db drop big") == refusal("there's no table or index called big")
    expect output_of("db list") == "name  kind  entries\n"
  })
}

test "a damaged index is named, and can be dropped and built again" with scenarios {
  statement = "CREATE INDEX i ON orders (id)"
  with_orders(() => {
    scenarios.write_file("db/i.index", "junk")
    expect run_command("db build -", statement)
      == CommandResult { exit_code: 3, stderr: "reindex: db/i.index is damaged\n" }
    _ = output_of("db drop i")
    _ = output_of("db build -", statement)
  })
}

test "a drop is safe beside a build or a reader" with scenarios {
  other = each("db build i.sql", "db list", "db read orders")
  with_orders(() => {
    scenarios.write_file("i.sql", "CREATE INDEX i ON orders (id)")
    check_concurrent(other, "db drop orders", reads: ["db list"])
  })
}

test "files that were moved by hand aren't taken for something else" with scenarios {
  with_orders(() => {
    _ = output_of("db build -", "CREATE INDEX i ON orders (id)")
    scenarios.remove_file("db/orders.table")
    expect run_command("db load orders orders.csv") == refusal("orders still has the index i")

    copy_file("db/i.index", "db/j.index")
    expect run_command("db list") == refusal("j.index holds i, so it was renamed or copied")
  })
}

const too_little_memory = "--memory has to be at least 1M"

test "a --memory under 1M is refused" with scenarios {
  (command, size) = (each("build", "plan"), each("0", "10K", "1023K"))
  statements = "CREATE INDEX by_k ON t (k) PRIORITY 2;\nCREATE INDEX by_n ON t (n);\n"
  scenarios.run(main, autostart: false, () => {
    _ = output_of("db load t - --int n", "k,n\nbo,10\nann,30\ncy,20\n")
    expect run_command("db {command} - --memory {size}", statements) == refusal(too_little_memory)
    _ = output_of("db {command} - --memory 1M --temp-limit 0", statements)
  })
}

test "a --memory under 1M is refused in any unit, before any file is looked at" with scenarios {
  (command, size) = (each("build", "plan"), each("1048575B", "0.99M", "0.0009G"))
  scenarios.run(main, autostart: false, () => {
    expect run_command("nowhere {command} missing.sql --memory {size}")
      == refusal(too_little_memory)
  })
}
