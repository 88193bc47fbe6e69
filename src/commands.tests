// Helpers for the tests that run the real main on a simulated machine.
import sim
import server/scenarios { CommandResult, run_command }
import ./main

pub const orders = """
  id,customer,status,total
  1,ann,open,30
  2,bo,paid,10
  3,ann,paid,
  4,,open,20
  5,bo,open,10

  """

// This takes any `--memory`, so that tiny tables can be spilled and scanned again.
fn main_without_floor() -> u8 { main.main_with_floor(0) }

pub fn with_empty_machine(scene: fn()) {
  scenarios.run(main_without_floor, autostart: false, files: [("orders.csv", orders)], scene)
}

// Runs a scene with the table `orders` in the database `db`.
pub fn with_orders(scene: fn()) {
  with_empty_machine(() => {
    expect output_of("db load orders orders.csv --int id,total") == "loaded orders: 5 rows\n"
    scene()
  })
}

// These were written by the first release, whose files are all plain.
pub const first_format = embed "../test/first_format/"

// These are from the second, which had no fingerprints and didn't sort a condition's list.
pub const second_format = embed "../test/second_format/"

// These are from the last one that had no OR.
pub const third_format = embed "../test/third_format/"

// These are from the last one that couldn't move a key's nulls.
pub const fourth_format = embed "../test/fourth_format/"

// How a table is stored, with options that leave too little room to sort the orders in.
pub table Form | little_memory: Str {
  plain        | "--memory 100B"
  coded        | "--memory 0"
}

// Runs a scene like `with_orders`, but with the table in either form.
pub fn with_orders_as(form: Form, scene: fn()) {
  with_orders(() => {
    for (name, contents) in first_format {
      if form is :plain and name == "orders.table" { scenarios.write_file("db/{name}", contents) }
    }

    scene()
  })
}

// Runs a command that has to succeed.
pub fn output_of(arguments: Str, input: Str = "") -> Text {
  result = run_command(arguments, input)
  expect result == CommandResult { stdout: result.stdout }
  result.stdout
}

// Runs a command, and kills it just before one of its file operations, if it makes that many.
pub fn kill_at(operation: Int, arguments: Str, input: Str) -> CommandResult {
  sim.pause_at_file_operation(
    operation,
    1m,
    () => run_command(arguments, input),
    caller => sim.kill(caller),
  ).0
}

pub fn draft_path(name: Str) -> Text { "db/reindex.scratch/{name}.draft" }

pub fn refusal(message: Str) -> CommandResult {
  CommandResult { exit_code: 2, stderr: "reindex: {message}\n" }
}
