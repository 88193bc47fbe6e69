// Files that are overwritten in place, as `cp` or an interrupted restore does.
import sim
import server/scenarios { CommandResult, read_file_bytes, run_command, write_file }
import ./commands { output_of, with_empty_machine }

fn contents_of(path: Str) -> List<u8> { read_file_bytes(path) else panic("it's there") }

// Loads a table of several stripes, with these cents in a row near each end.
fn load_ledger(folder: Str, early: Int, late: Int) {
  rows = List.filled_by(1500, i => {
    cents = if i == 5 { early } else if i == 1491 { late } else { 100 + i % 900 }
    "{i},{cents},{"x".repeat(4000)}\n"
  })

  _ = output_of("{folder} load t - --int id,cents", "id,cents,note\n{rows.join("")}")
}

fn with_ledgers(scene: fn()) {
  with_empty_machine(() => {
    load_ledger("a", 111, 222)
    load_ledger("b", 333, 444)
    scene()
  })
}

test "a table that's copied over while it's read isn't printed as a mix" with scenarios {
  set_time_limit(120s)
  with_ledgers(() => {
    (result, copied) = sim.pause_at_file_operation(
      22,  // It has read the first stripe by now, but not the last.
      1m,
      () => run_command("a read t"),
      _ => write_file("a/t.table", contents_of("b/t.table")),
    )

    expect copied is not none and result.exit_code == 3 and result.stderr.contains("a/t.table")
    expect result.stdout.contains(",5,111,") and not result.stdout.contains(",1491,444,")
  })
}

test "a table whose restore was interrupted is damaged" with scenarios {
  set_time_limit(120s)
  with_ledgers(() => {
    _ = output_of("a build -", "CREATE INDEX wide ON t (cents) INCLUDE (id)")
    (first, second) = (contents_of("a/t.table"), contents_of("b/t.table"))
    write_file("a/t.table", second[..second.size / 2] + first[second.size / 2..])
    expect run_command("a verify") == CommandResult {
      exit_code: 3,
      stdout: "damaged t\nok wide\n",
      stderr: "reindex: 1 file is damaged\n",
    }
  })
}
