// Helpers for the tests that run the real main on a simulated machine.
import sim
import server/scenarios { CommandResult, read_file_bytes, remove_file, run_command, write_file }
import ./main
import ./old_databases { OldDatabase }

pub const orders = """
  id,customer,status,total
  1,ann,open,30
  2,bo,paid,10
  3,ann,paid,
  4,,open,20
  5,bo,open,10

  """

// This takes any `--memory`, so that tiny tables can be spilled and scanned again.
fn main_without_floor() -> u8 { main.main_with_floor(0) }

pub fn with_empty_machine(scene: fn()) {
  scenarios.run(main_without_floor, autostart: false, files: [("orders.csv", orders)], scene)
}

// Runs a scene with the table `orders` in the database `db`.
pub fn with_orders(scene: fn()) {
  with_empty_machine(() => {
    expect output_of("db load orders orders.csv --int id,total") == "loaded orders: 5 rows\n"
    scene()
  })
}

// How a table is stored, with options that leave too little room to sort the orders in.
pub table Form | little_memory: Str {
  plain        | "--memory 100B"
  coded        | "--memory 0"
}

// Runs a scene like `with_orders`, but with the table in either form.
pub fn with_orders_as(form: Form, scene: fn()) {
  with_orders(() => {
    if form is :plain {
      OldDatabase.first.copy_to("db")
      remove_file("db/wide.index")
    }

    scene()
  })
}

// Runs a command that has to succeed.
pub fn output_of(arguments: Str, input: Str = "") -> Text {
  result = run_command(arguments, input)
  expect result == CommandResult { stdout: result.stdout }
  result.stdout
}

// Runs a command, and kills it just before one of its file operations, if it makes that many.
pub fn kill_at(operation: Int, arguments: Str, input: Str) -> CommandResult {
  sim.pause_at_file_operation(
    operation,
    1m,
    () => run_command(arguments, input),
    caller => sim.kill(caller),
  ).0
}

pub fn contents_of(path: Str) -> List<u8> { read_file_bytes(path) else panic("{path} is there") }

pub fn copy_file(from: Str, to: Str) { write_file(to, contents_of(from)) }

pub fn move_file(from: Str, to: Str) {
  copy_file(from, to)
  remove_file(from)
}

pub fn draft_path(name: Str) -> Text { "db/reindex.scratch/{name}.draft" }

pub fn refusal(message: Str) -> CommandResult {
  CommandResult { exit_code: 2, stderr: "reindex: {message}\n" }
}
