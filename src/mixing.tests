// Files that are overwritten in place, as `cp` or an interrupted restore does.
import sim
import server/scenarios { CommandResult, read_file_bytes, remove_file, run_command, write_file }
import ./commands { contents_of, copy_file, output_of, with_empty_machine }
import ./old_databases { OldDatabase }

// Loads a table of several stripes, with these cents in a row near each end.
fn load_ledger(folder: Str, early: Int, late: Int) {
  rows = List.filled_by(1500, i => {
    cents = if i == 5 { early } else if i == 1491 { late } else { 100 + i % 900 }
    "{i},{cents},{"x".repeat(4000)}\n"
  })

  _ = output_of("{folder} load t - --int id,cents", "id,cents,note\n{rows.join("")}")
}

fn with_ledgers(scene: fn()) {
  with_empty_machine(() => {
    load_ledger("a", 111, 222)
    load_ledger("b", 333, 444)
    scene()
  })
}

test "a table that's copied over while it's read isn't printed as a mix" with scenarios {
  set_time_limit(120s)
  with_ledgers(() => {
    (result, copied) = sim.pause_at_file_operation(
      22,  // It has read the first stripe by now, but not the last.
      1m,
      () => run_command("a read t"),
      _ => copy_file("b/t.table", "a/t.table"),
    )

    expect copied is not none and result.exit_code == 3 and result.stderr.contains("a/t.table")
    expect result.stdout.contains(",5,111,") and not result.stdout.contains(",1491,444,")
  })
}

test "a table whose restore was interrupted is damaged" with scenarios {
  set_time_limit(120s)
  with_ledgers(() => {
    _ = output_of("a build -", "CREATE INDEX wide ON t (cents) INCLUDE (id)")
    (first, second) = (contents_of("a/t.table"), contents_of("b/t.table"))
    write_file("a/t.table", second[..second.size / 2] + first[second.size / 2..])
    expect run_command("a verify") == CommandResult {
      exit_code: 3,
      stdout: "damaged t\nok wide\n",
      stderr: "reindex: 1 file is damaged\n",
    }
  })
}

// Makes the databases `a` and `b`, whose files have other contents in blocks of the same sizes. The
// old ones were made in the same way, in the last format whose directories had no checksums.
fn make_twins(is_old: Bool) {
  if is_old {
    OldDatabase.fifth.copy_to("a")
    OldDatabase.fifth_backup.copy_to("b")
    return
  }

  for (folder, rows) in [("a", "bo,20\nann,10\ncy,30\n"), ("b", "cz,20\nanx,30\nbz,10\n")] {
    _ = output_of("{folder} load t - --int n", "k,n\n{rows}")
    _ = output_of(
      "{folder} build -",
      "CREATE INDEX coded ON t (k) INCLUDE (n); CREATE INDEX plain ON t (lower(k)) INCLUDE (n)",
    )
  }
}

// Each file, and the keys of two indexes that a build would make from it, in a scan each.
table File | path: Str     | first_key: Str | second_key: Str {
  t        | "t.table"     | "lower(k), k"  | "lower(k), k, n"
  coded    | "coded.index" | "k, n"         | "k, n DESC"
  plain    | "plain.index" | "lower(k), n"  | "lower(k), n DESC"
}

fn File.in_folder(self, folder: Str) -> List<u8> { contents_of("{folder}/{@path}") }

type Use = read | build

fn Use.run(self, folder: Str, file: File) -> CommandResult {
  if self is :read { return run_command("{folder} read {file.name}") }
  run_command(
    "{folder} build -",
    "CREATE INDEX i ON t ({file.first_key}) PRIORITY 2; CREATE INDEX j ON t ({file.second_key})",
  )
}

// What a user got from a command: the entries that it printed, or those that it published.
fn Use.harvest(self, folder: Str, result: CommandResult) -> Text {
  if self is :read { return result.stdout }
  ["i", "j"]
    .map(name => {
      path = "{folder}/{name}.index"
      write_file("apart/{name}.index", read_file_bytes(path) else return "")
      remove_file(path)
      output_of("apart read {name}")
    })
    .join("")
}

fn Use.versions(self, file: File) -> List<Text> {
  ["a", "b"].map(folder => @harvest(folder, @run(folder, file)))
}

// It went wholly by one version, or else it stopped, with nothing from the other, and said why.
fn Use.check(self, file: File, result: CommandResult, versions: [Text]) {
  found = @harvest("a", result)
  if result.exit_code == 0 {
    expect versions.has(found)
  } else if result.exit_code == 2 {
    // The whole file had been replaced by the time that it was opened.
    expect result.stderr.contains("t.table isn't the table that") and result.stdout.is_empty()
  } else {
    expect result.exit_code == 3 and result.stderr.contains(file.path)
    expect versions.any(version => version.starts_with(found))
  }
}

// An old index has nothing to show that it was mixed before it was opened.
fn can_show_a_mix(is_old: Bool, file: File) -> Bool { not is_old or file is :t }

test "no file passes with a stretch of another in it, wherever that begins or ends" with scenarios {
  set_time_limit(120s)
  (is_old, file) = (each(true, false), each(File.all))
  if not can_show_a_mix(is_old, file) { return }
  with_empty_machine(() => {
    make_twins(is_old)
    (a, b) = (file.in_folder("a"), file.in_folder("b"))
    versions = Use.all.map(use => use.versions(file))
    var mixes = Set<List<u8>>()
    for at in 0..a.size {
      for end in [0, min(at + 64, a.size), a.size] {
        (low, high) = (min(at, end), max(at, end))
        mixes.add(a[..low] + b[low..high] + a[high..])
      }
    }

    for mix in mixes {
      if mix == a or mix == b { continue }
      write_file("a/{file.path}", mix)
      expect run_command("a verify").stdout.contains("damaged {file.name}\n")
      for i, use in Use.all { use.check(file, use.run("a", file), versions[i]) }
    }
  })
}

type Copying = whole | interrupted | keeping_time

fn Copying.write(self, path: Str, contents: [u8]) {
  if self is not :keeping_time { return write_file(path, contents) }
  scenarios.main_host().edit_disk((edit disk) => { disk.files[path] = copy contents })
}

test "a command goes by one version of a file, at whichever step that's overwritten"
    with scenarios {
  set_time_limit(120s)
  (is_old, file, use) = (each(true, false), each(File.all), each(Use.all))
  copying = each(Copying.all)
  if copying is :interrupted and not can_show_a_mix(is_old, file) { return }
  with_empty_machine(() => {
    make_twins(is_old)
    (a, b) = (file.in_folder("a"), file.in_folder("b"))
    versions = use.versions(file)
    copied_size = if copying is :interrupted { a.size / 3 } else { a.size }
    for operation in 1..10_000 {
      copying.write("a/{file.path}", a)
      (result, copied) = sim.pause_at_file_operation(
        operation,
        1m,
        () => use.run("a", file),
        _ => copying.write("a/{file.path}", b[..copied_size] + a[copied_size..]),
      )

      use.check(file, result, versions)
      if copied is none { break }
    }
  })
}
