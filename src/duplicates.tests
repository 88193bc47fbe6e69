// One pair of equal keys, put at every place in an index's order in turn.
//
// A small table is its own sample, so with little memory, its buckets, slices and runs have only a
// few entries each, and every pair of neighbors is split between two of them by some budget.
import server/scenarios { run_command }
import ./commands { output_of, with_empty_machine }

const row_count = 12

// How the key's column is stored.
type Storage = offset | ranked | spelled | uncoded

fn Storage.cell(self, rank: Int) -> Text {
  match self {
    :offset => "{rank << 59}"  // With the row's number, this takes two words.
    :ranked => rank.zero_pad(2)
    :spelled => "{"x".repeat(1100)}{rank / 4} and more {rank % 4}"
    :uncoded => match rank {
      0 => "{Int.min_value()}"
      _ if rank == row_count => "{Int.max_value()}"
      else => "{rank}"
    }
  }
}

// The index that's there to feed the unique one, and how that's then built.
table Feeder | statement: Str                             | method: Str {
  table      | ""                                         | "full sort"
  grouped    | "CREATE INDEX feeder ON t (g) INCLUDE (k)" | "sort within each (g)"
  ordered    | "CREATE INDEX feeder ON t (g, k)"          | "already in order"
}

const budgets: List<Text> = [
  "--memory 0 --temp-limit 0",
  "--memory 0",
  "--memory 200B --temp-limit 60B",
  "--memory 2K",
  "--memory 1M",
]

fn row_of(rank: Int) -> Int { rank * 5 % row_count + 1 }

test "a lone duplicate is found wherever it is, and no other row is taken for one" with scenarios {
  set_time_limit(120s)
  (storage, feeder) = (each(Storage.all), each(Feeder.all))
  ranks = List.filled_by(row_count, rank => rank).sorted_by(row_of)
  last_lines = "3,{storage.cell(row_count)}\n3,\n3,\n"  // the highest key, and two nulls
  with_empty_machine(() => {
    // The row of this rank repeats the key before it. Rank 0 has none before it.
    for repeater in 0..row_count {
      lines = ranks.map(rank => {
        key = if rank == repeater { max(rank - 1, 0) } else { rank }
        "{key / 4},{storage.cell(key)}\n"
      })

      (db, ints) = ("db{repeater}", if storage is :offset | :uncoded { "g,k" } else { "g" })
      _ = output_of("{db} load t - --int {ints}", "g,k\n{lines.join("")}{last_lines}")
      _ = output_of("{db} build -", feeder.statement)
      for budget in budgets {
        result = run_command("{db} build - {budget}", "CREATE UNIQUE INDEX i ON t (g, k)")
        expect result.stdout.contains("for i: {feeder.method}\n")
        if repeater == 0 {
          expect result.exit_code == 0
            and output_of("{db} read i").lines().size == 1 + row_count + 3
          _ = output_of("{db} drop i")
        } else {
          rows = [row_of(repeater - 1), row_of(repeater)].sorted()
          expect result.stdout.contains("failed i: rows {rows[0]} and {rows[1]} both have")
          expect result.exit_code == 1 and run_command("{db} read i").exit_code == 2
        }
      }
    }
  })
}

test "a primary key names its lowest row with a null, wherever a duplicate is" with scenarios {
  set_time_limit(120s)
  (storage, direction) = (each(Storage.all), each("ASC", "DESC", "NULLS FIRST", "DESC NULLS LAST"))
  key = "(g {direction}, k {direction})"
  feeder = each("", "CREATE INDEX feeder ON t {key}", "CREATE INDEX feeder ON t (k DESC, g)")
  ints = if storage is :offset | :uncoded { "g,k" } else { "g" }
  ranks = List.filled_by(row_count, rank => rank).sorted_by(row_of)
  with_empty_machine(() => {
    // The lowest key and the highest are there twice, and each column has a null after this row.
    for row in 2..=row_count {
      var lines = ranks.map(rank => "{rank / 4},{storage.cell(rank)}\n")
      lines[row - 1] = if row % 2 == 0 { "{row / 4},\n" } else { ",{storage.cell(row)}\n" }
      highest = "3,{storage.cell(row_count)}\n"
      lines.extend([lines[0], highest, highest, "0,\n", ",{storage.cell(0)}\n"])
      _ = output_of("db{row} load t - --int {ints}", "g,k\n{lines.join("")}")
      _ = output_of("db{row} build -", feeder)
      for budget in budgets {
        result = run_command(
          "db{row} build - {budget}",
          "ALTER TABLE t ADD CONSTRAINT i PRIMARY KEY {key}",
        )
        expect result.stdout.contains("\nfailed i: row {row} has a null in its key\n")
        expect result.exit_code == 1 and run_command("db{row} read i").exit_code == 2
      }
    }
  })
}
