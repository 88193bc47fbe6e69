import sim
import server/scenarios {
  CommandResult, check_concurrent, main_host, remove_file, run_command, write_file,
}
import ./commands { contents_of, copy_file, move_file, output_of, with_empty_machine }
import ./old_databases { OldDatabase }

// Runs a scene with the table `t`, and its indexes `by_k` and `by_n`.
fn with_indexes(scene: fn()) {
  with_empty_machine(() => {
    make_database("db", "k,n\nbo,10\nann,30\ncy,20\n")
    scene()
  })
}

fn make_database(folder: Str, csv: Str) {
  _ = output_of("{folder} load t - --int n", csv)
  _ = output_of("{folder} build -", "CREATE INDEX by_n ON t (n); CREATE INDEX by_k ON t (k)")
}

fn check_verdicts(lines: Str) {
  result = run_command("db verify")
  expect result.stdout == lines
  expect result.exit_code == if lines.contains("damaged") { 3 } else { 0 }
}

test "each file gets a line, in the order of a listing, whatever came before it" with scenarios {
  with_indexes(() => {
    expect output_of("db verify") == "ok t\nok by_k\nok by_n\n"
    write_file("db/by_k.index", "not an index")
    expect run_command("db verify") == CommandResult {
      exit_code: 3,
      stdout: "ok t\ndamaged by_k\nok by_n\n",
      stderr: "reindex: 1 file is damaged\n",
    }

    _ = output_of("db drop by_k")
    write_file("db/t.table", "")
    check_verdicts("damaged t\nok by_n\n")
    remove_file("db/t.table")
    check_verdicts("ok by_n\n")
  })
}

test "a flipped bit or a cut is found at any byte, in files of any format" with scenarios {
  set_time_limit(120s)
  older: OldDatabase? = each(:first, :second, :third, :fourth, :fifth, none)
  with_empty_machine(() => {
    if older is some(database) {
      database.copy_to("db")
    } else {
      make_database("db", "k,n\nbo,10\n,\nann,30\n")
    }

    sound = output_of("db verify")
    expect sound.lines().size >= 2
    for i, line in sound.lines() {
      name = line.strip_prefix("ok ") else panic("it's sound")
      path = "db/{name}.{if i == 0 { "table" } else { "index" }}"
      whole = contents_of(path)
      for at in 0..whole.size {
        var flipped = copy whole
        flipped[at] ^= 1 << (at % 8)
        for damaged in [flipped, copy whole[..at]] {
          write_file(path, damaged)
          check_verdicts(sound.replace("ok {name}\n", "damaged {name}\n"))
        }
      }

      write_file(path, whole)
    }
  })
}

test "a file that was renamed is damaged, under its new name" with scenarios {
  (from, to, lines) = each(
    ("by_k.index", "other.index", "ok t\nok by_n\ndamaged other\n"),
    ("by_k.index", "by_k.table", "damaged by_k\nok t\nok by_n\n"),
    ("t.table", "u.table", "damaged u\nok by_k\nok by_n\n"),
    ("t.table", "t.index", "ok by_k\nok by_n\ndamaged t\n"),
  )

  with_indexes(() => {
    move_file("db/{from}", "db/{to}")
    check_verdicts(lines)
  })
}

test "an index of another table than the sound one that's there is damaged" with scenarios {
  with_indexes(() => {
    make_database("backup", "k,n\nbo,10\nann,30\ncy,21\n")
    var table = contents_of("backup/t.table")
    write_file("db/t.table", table)
    copy_file("backup/by_n.index", "db/by_n.index")
    check_verdicts("ok t\ndamaged by_k\nok by_n\n")

    table[0] ^= 1
    write_file("db/t.table", table)
    check_verdicts("damaged t\nok by_k\nok by_n\n")
  })
}

test "a file that can't be read is called damaged, and the reason is given" with scenarios {
  with_indexes(() => {
    main_host().edit_disk((edit disk) => { disk.denied = ["db/by_k.index"] })
    check_verdicts("ok t\ndamaged by_k\nok by_n\n")
    expect run_command("db verify").stderr.contains("by_k.index: access is denied")
  })
}

test "verify neither waits for a build, nor sees its drafts" with scenarios {
  set_time_limit(120s)
  with_indexes(() => {
    var seen = List<Text>()
    for operation in 1..10_000 {
      (built, verified) = sim.pause_at_file_operation(
        operation,
        1m,
        () => run_command("db build -", "CREATE INDEX late ON t (n, k)"),
        _ => output_of("db verify"),
      )

      expect built.exit_code == 0
      seen.push_unique(verified else break)
      _ = output_of("db drop late")
    }

    expect seen == ["ok t\nok by_k\nok by_n\n", "ok t\nok by_k\nok by_n\nok late\n"]
  })
}

test "nothing is taken for damage if it's all dropped and made again meanwhile" with scenarios {
  set_time_limit(120s)
  with_indexes(() => {
    for operation in 1..10_000 {
      (result, remade) = sim.pause_at_file_operation(
        operation,
        1m,
        () => run_command("db verify"),
        _ => {
          for name in ["by_k", "by_n", "t"] { _ = output_of("db drop {name}") }
          make_database("db", "k,n\nbo,{operation}\n")
        },
      )

      expect result == CommandResult { stdout: "ok t\nok by_k\nok by_n\n" }
      if remade is none { break }
    }

    check_concurrent("db verify", "db drop by_n", reads: ["db list"])
  })
}
