// What a build leaves behind when it's interrupted, or watched while it runs.
import sim
import server/scenarios { check_concurrent, main_host, power_loss, run_command, write_file }
import ./commands { Form, output_of, with_orders_as }

// With so little room, this spills, scans twice for one index, derives another and fails a check.
fn build_command(form: Form) -> Text { "db build batch.sql {form.little_memory} --temp-limit 60B" }

const batch = """
  CREATE INDEX wide ON orders (customer, total) PRIORITY 3;
  CREATE UNIQUE INDEX clash ON orders (total) PRIORITY 2;
  CREATE INDEX narrow ON orders (customer);
  """

table Built | contents: Str {
  earlier   | "status,#row\nopen,1\nopen,4\nopen,5\npaid,2\npaid,3\n"
  wide      | "customer,total,#row\nann,30,1\nann,,3\nbo,10,2\nbo,10,5\n,20,4\n"
  narrow    | "customer,#row\nann,1\nann,3\nbo,2\nbo,5\n,4\n"
}

// Passes the command to a scene, for each form of the table.
fn with_batch(scene: fn(Str)) {
  form = each(Form.all)
  with_orders_as(form, () => {
    _ = output_of("db build -", "CREATE INDEX earlier ON orders (status)")
    write_file("batch.sql", batch)
    scene(build_command(form))
  })
}

// Returns the indexes that can be read, each of which has to be whole.
fn visible_indexes() -> List<Built> {
  expect run_command("db read clash").exit_code == 2
  Built.all.filter(index => {
    found = run_command("db read {index.name}")
    expect found.exit_code == 2 or (found.exit_code == 0 and found.stdout == index.contents)
    found.exit_code == 0
  })
}

// The sizes of the scratch files, apart from the drafts that become indexes.
fn run_sizes() -> List<Int> {
  main_host().edit_disk((edit disk) => disk.files.filter_map((path, contents) => {
    if path.contains("reindex.scratch/") and not path.ends_with(".draft") {
      contents.size
    } else {
      none
    }
  }))
}

test "whatever fails, finished indexes are kept, and the next run builds the rest" with scenarios {
  set_time_limit(120s)
  has_power_cuts = each(false, true)
  with_batch(build => {
    left_out: List<sim.FaultKind> = if has_power_cuts { [] } else { [:power_loss] }
    first = simulate(except: left_out, () => run_command(build))
    visible = visible_indexes()
    reported = Built.all.filter(index => {
      index is :earlier or first.stdout.contains("published {index.name}")
    })

    expect reported.all(index => visible.has(index))

    // An index is visible from its rename, but durable only from the sync just before it's
    // reported.
    kept = if has_power_cuts { reported } else { visible }

    second = run_command(build)
    expect second.exit_code == 1 and second.stdout.contains("failed clash")
    for index in kept { expect not second.stdout.contains("for {index.name}:") }
    expect run_sizes().is_empty()

    power_loss()
    expect visible_indexes() == Built.all
  })
}

test "at every step, runs are within the limit and finished indexes can be read" with scenarios {
  set_time_limit(120s)
  var most_seen = 0, counts_seen = List<Int>()
  with_batch(build => {
    for operation in 1..10_000 {
      (_, seen) = sim.pause_at_file_operation(
        operation,
        1m,
        () => run_command(build),
        _ => (run_sizes().sum(), visible_indexes().size),
      )

      (run_bytes, visible_count) = seen else break
      most_seen = max(most_seen, run_bytes)
      counts_seen.push_unique(visible_count)
      for name in ["wide", "narrow"] { _ = output_of("db drop {name}") }
    }
  })

  expect 30 < most_seen <= 60
  expect counts_seen == [1, 2, 3]
}

test "two builds at once act as if one ran after the other" with scenarios {
  set_time_limit(120s)
  with_batch(build => check_concurrent(build, "db build batch.sql", reads: [
    "db list", "db read narrow",
  ]))
}
