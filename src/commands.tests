// Helpers for the tests that run the real main on a simulated machine.
import server/scenarios { CommandResult, run_command }
import ./main

pub const orders = """
  id,customer,status,total
  1,ann,open,30
  2,bo,paid,10
  3,ann,paid,
  4,,open,20
  5,bo,open,10

  """

pub fn with_empty_machine(scene: fn()) {
  scenarios.run(main.main, autostart: false, files: [("orders.csv", orders)], scene)
}

// Runs a scene with the table `orders` in the database `db`.
pub fn with_orders(scene: fn()) {
  with_empty_machine(() => {
    expect output_of("db load orders orders.csv --int id,total") == "loaded orders: 5 rows\n"
    scene()
  })
}

// Runs a command that has to succeed.
pub fn output_of(arguments: Str, input: Str = "") -> Text {
  result = run_command(arguments, input)
  expect result == CommandResult { stdout: result.stdout }
  result.stdout
}

pub fn refusal(message: Str) -> CommandResult {
  CommandResult { exit_code: 2, stderr: "reindex: {message}\n" }
}
