// What can be done with files in each of the older formats.
import server/scenarios
import ./commands { move_file, output_of, with_empty_machine, with_orders }
import ./old_databases { OldDatabase }

test "files in the first format can be read, and feed new indexes" with scenarios {
  with_orders(() => {
    OldDatabase.first.copy_to("old")
    expect output_of("old read orders") == output_of("db read orders")
    expect output_of("old read wide --key ann") == "customer,total,#row\nann,,3\nann,30,1\n"
    batch = "CREATE INDEX narrow ON orders (customer); CREATE INDEX other ON orders (status, id)"
    expect output_of("old build -", batch).contains("scan index wide\n")
    _ = output_of("db build -", batch)
    for name in ["narrow", "other"] {
      expect output_of("old read {name}") == output_of("db read {name}")
    }
  })
}

test "an index in the second format feeds another, though its list isn't in order" with scenarios {
  with_empty_machine(() => {
    OldDatabase.second.copy_to("old")
    output = output_of(
      "old build -",
      """
        CREATE INDEX listed ON orders (id) INCLUDE (total) WHERE id IN (5, 1, 4, 2);
        CREATE INDEX fewer ON orders (id) WHERE id IN (5, 1);
        """,
    )
    expect output.starts_with("scan index listed\n  for fewer:")
      and output.contains("built 1 index")
    expect output_of("old read fewer") == "id,#row\n1,1\n5,5\n"
  })
}

test "a kept index in the third format is published, and feeds one with an OR" with scenarios {
  with_empty_machine(() => {
    OldDatabase.third.copy_to("old")
    move_file("old/partial.index", "old/reindex.scratch/partial.draft")
    listed = "id = ANY (ARRAY[1, 2, 4, 5]) AND (status NOT IN ('paid') AND total >= 10)"
    output = output_of(
      "old build -",
      """
        CREATE UNIQUE INDEX partial ON orders (id DESC) INCLUDE (total) WHERE {listed};
        CREATE INDEX fewer ON orders (id DESC) WHERE {listed} AND (total = 10 OR total = 30);
        """,
    )
    expect output.starts_with("published partial: 3 entries\nscan index partial\n")
    expect output_of("old read fewer") == "id,#row\n5,5\n1,1\n"
    expect output_of("old verify") == "ok orders\nok fewer\nok partial\n"
  })
}

test "indexes in the fourth format have the usual nulls, and feed ones that move them"
    with scenarios {
  with_empty_machine(() => {
    OldDatabase.fourth.copy_to("old")
    output = output_of(
      "old build -",
      """
        CREATE INDEX coded ON orders (total DESC NULLS FIRST, customer NULLS LAST);
        CREATE INDEX plain ON orders (lower(customer), total DESC);
        CREATE INDEX from_coded ON orders (total DESC, customer NULLS FIRST);
        CREATE INDEX from_plain ON orders (lower(customer), total DESC NULLS LAST);
        """,
    )
    expect output.contains("scan index coded\n  for from_coded: sort within each (total)\n")
    expect output.contains(
      "scan index plain\n  for from_plain: sort within each (lower(customer))\n"
    )
    expect output.contains("built 2 indexes")
    for name in ["coded", "from_coded"] {
      expect output_of("old read {name}")
        == "total,customer,#row\n,ann,3\n30,ann,1\n20,,4\n10,bo,2\n10,bo,5\n"
    }

    (header, rest) = ("lower(customer),total,#row\n", "bo,10,2\nbo,10,5\n,20,4\n")
    expect output_of("old read plain") == "{header}ann,,3\nann,30,1\n{rest}"
    expect output_of("old read from_plain") == "{header}ann,30,1\nann,,3\n{rest}"
  })
}
