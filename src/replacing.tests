// Files that someone replaces by hand, as a restore from a backup does.
import io
import random { Rng }
import sim
import server/scenarios { read_file_bytes, run_command, write_file }
import ./commands { copy_file, draft_path, kill_at, output_of, refusal, with_empty_machine }
import ./main
import ./old_databases { OldDatabase }

// A scene's own helpers can't rename, so its program also has the command `. mv FROM TO`.
fn main_with_mv() -> u8 {
  [_, command, from, to] = Env.args() else return main.main()
  if command != "mv" { return main.main() }
  io.rename("{from}", "{to}") catch e { panic("{e}") }
  0
}

fn with_mv(scene: fn()) { scenarios.run(main_with_mv, autostart: false, scene) }

// Whoever has the old file open goes on reading that one.
fn replace_file(from: Str, to: Str) {
  copy_file(from, "spare")
  _ = output_of(". mv spare {to}")
}

test "an index of a table that was replaced feeds nothing" with scenarios {
  with_empty_machine(() => {
    _ = output_of("db load t - --int n", "k,n\nann,30\nbo,10\ncy,20\n")
    _ = output_of("db build -", "CREATE INDEX wide ON t (k, n)")
    _ = output_of("backup load t - --int n", "k,n\nann,30\nbob,11\ncyd,20\n")
    copy_file("backup/t.table", "db/t.table")

    narrow = "CREATE INDEX narrow ON t (k) INCLUDE (n)"
    expect run_command("db build -", narrow)
      == refusal("t.table isn't the table that wide was built on, so one of them was replaced")
    _ = output_of("db drop wide")
    _ = output_of("db build -", narrow)
    expect output_of("db read narrow") == "k,#row,n\nann,1,30\nbob,2,11\ncyd,3,20\n"
  })
}

// The first can feed the second.
table Index | statement: Str {
  wide      | "CREATE INDEX wide ON t (k, n);"
  narrow    | "CREATE INDEX narrow ON t (k) INCLUDE (n);"
}

fn Index.read_from(self, folder: Str) -> scenarios.CommandResult {
  run_command("{folder} read {@name}")
}

// Loads a table, and builds each index alone from it.
fn make_reference(folder: Str, csv: Str) {
  _ = output_of("{folder} load t - --int n", csv)
  _ = output_of("{folder} build - --direct", Index.all.map(index => index.statement).join(""))
}

// Each index in `db` is either not to be had, or as it is in the reference for the table there.
fn check_indexes_match(reference: Str) {
  for index in Index.all {
    found = index.read_from("db")
    expect (found.exit_code == 2 and found.stdout.is_empty()) or found == index.read_from(reference)
  }
}

// Two tables that differ so little that their sizes and codings are often the same.
fn similar_tables(edit rng: Rng) -> (Text, Text) {
  long_text = "x".repeat(1100 * rng.below(2))  // This makes the indexes plain.
  var rows = List.filled_by(2 + rng.below(6), i => "{rng.below(3)},{i},{rng.below(3)}\n")
  rows.push("{long_text},1,1\n")
  first = "k,n,other\n{rows.join("")}"
  var header: Str = "k,n,other"
  match rng.below(4) {
    0 => rows.swap(0, 1)
    1 => rows.push("{rng.below(4)},{rng.below(9)},1\n")
    2 => rows[1] = "{rng.below(4)},0,1\n"
    else => header = "other,n,k"
  }

  (first, "{header}\n{rows.join("")}")
}

test "whichever file is replaced, no index passes for one of another table" (seed: u32)
    with scenarios {
  set_time_limit(120s)
  var rng = random.new(seed)
  (first, second) = similar_tables(edit rng)
  (folder_of_table, folder_of_index) = [("first", "second"), ("second", "first")][rng.below(2)]
  with_empty_machine(() => {
    make_reference("first", first)
    make_reference("second", second)
    copy_file("{folder_of_table}/t.table", "db/t.table")
    copy_file("{folder_of_index}/wide.index", "db/wide.index")
    _ = run_command("db build -", Index.narrow.statement)
    check_indexes_match(folder_of_table)

    // An index is welcome beside its own table, wherever they came from.
    copy_file("{folder_of_table}/wide.index", "db/wide.index")
    _ = output_of("db build -", Index.narrow.statement)
    for index in Index.all {
      expect index.read_from("db") == index.read_from(folder_of_table)
    }
  })
}

test "no index passes for another table's if a file is replaced during a build" with scenarios {
  set_time_limit(120s)
  file = each("t.table", "wide.index")
  last_row = each("", "{"x".repeat(1100)},1\n")
  with_mv(() => {
    for (folder, rows) in [("first", "ann,30\nbo,10\n"), ("second", "bo,31\ncy,11\n")] {
      make_reference(folder, "k,n\n{rows}{last_row}")
    }

    for operation in 1..10_000 {
      for name in ["t.table", "wide.index"] { copy_file("first/{name}", "db/{name}") }
      (_, replaced) = sim.pause_at_file_operation(
        operation,
        1m,
        () => run_command("db build -", Index.narrow.statement),
        _ => replace_file("second/{file}", "db/{file}"),
      )

      if replaced is none { break }
      check_indexes_match(if file == "t.table" { "second" } else { "first" })
      _ = run_command("db drop narrow")
    }
  })
}

test "a replaced table's kept index isn't published, even with no fingerprints" with scenarios {
  statement = "CREATE INDEX wide ON orders (customer, total)"
  with_mv(() => {
    OldDatabase.first.copy_to("db")
    OldDatabase.first_backup.copy_to("backup")
    _ = output_of("db drop wide")
    for operation in 1..10_000 {
      expect kill_at(operation, "db build -", statement).exit_code != 0
      if read_file_bytes(draft_path("wide")) is some(draft) and draft.size > 0 { break }
    }

    expect output_of("db plan -", statement).contains("in 0 scans")
    replace_file("backup/orders.table", "db/orders.table")
    for folder in ["db", "backup"] { _ = output_of("{folder} build -", statement) }
    expect output_of("db read wide") == output_of("backup read wide")
  })
}

test "a CSV that's exported again while a load waits its turn isn't loaded in part" with scenarios {
  with_empty_machine(() => {
    write_file("t.csv", "n\n10\n20\n")
    (result, _) = sim.pause_at_file_operation(
      8,  // It has opened the CSV by now, but read none of it.
      1m,
      () => run_command("db load t t.csv --int n"),
      _ => write_file("t.csv", "n\n1000\n2000\n3000\n"),
    )

    expect result.exit_code == 3 and result.stderr.contains("t.csv")
    expect run_command("db read t") == refusal("there's no table or index called t")
  })
}

type Change = longer | shorter | same_size | replaced

test "whenever a CSV changes, the table has all of one version of it, or isn't made"
    with scenarios {
  set_time_limit(120s)
  change = each(Change.all)
  row_count = each(3, 300)  // A file of over a megabyte is read by several cores.
  count_after = match change {
    :longer | :replaced => 2 * row_count
    :shorter => row_count - 1
    :same_size => row_count
  }

  before = "s\n" + "{"a".repeat(4000)}\n".repeat(row_count)
  after =
    "s\n" + "{"b".repeat(if change is :same_size { 4000 } else { 4010 })}\n".repeat(count_after)
  with_mv(() => {
    write_file("after.csv", after)
    versions = [("before", before), ("after", after)].map(((folder, csv)) => {
      _ = output_of("{folder} load t -", csv)
      output_of("{folder} read t")
    })

    for operation in 1..10_000 {
      write_file("t.csv", before)
      (result, changed) = sim.pause_at_file_operation(
        operation,
        1m,
        () => run_command("db{operation} load t t.csv"),
        _ => if change is :replaced {
          replace_file("after.csv", "t.csv")
        } else {
          copy_file("after.csv", "t.csv")
        },
      )

      found = run_command("db{operation} read t")
      if result.exit_code == 0 {
        expect versions.has(found.stdout)
      } else {
        expect changed is not none and result.exit_code == 3 and found.exit_code != 0
      }

      if changed is none { break }
    }
  })
}
