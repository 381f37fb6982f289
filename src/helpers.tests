// Runs the real main on a simulated machine, for examples of its whole output.
import server/scenarios { CommandResult, run_command, write_file }
import ./main

pub fn outcome_of(rules: [Str], days: [Str], command: Str = "rules sun") -> CommandResult {
  var outcome = CommandResult { exit_code: 0 }
  scenarios.run(main.main, autostart: false, () => {
    write_file("rules", rules.join("\n"))
    write_file("sun", "date,sunrise,sunset\n" + days.join("\n"))
    outcome = run_command(command)
  })

  outcome
}

// Returns the rows at which the setpoint begins to move, or comes to rest.
pub fn turns(rules: [Str], days: [Str]) -> List<Text> {
  outcome = outcome_of(rules, days)
  expect outcome.exit_code == 0 and outcome.stderr == ""

  rows = outcome.stdout.lines()[1..]
  values = rows.map(row => "{row.cut(',').1 else ""}")
  var found = List<Text>()
  for i in 1..rows.size - 1 {
    if (values[i - 1] == values[i]) != (values[i] == values[i + 1]) { found.push(rows[i]) }
  }

  found
}

pub fn expect_refusal(rules: [Str], days: [Str], beginning: Str) {
  outcome = outcome_of(rules, days)
  expect outcome.exit_code == 1 and outcome.stdout == ""
  expect outcome.stderr.starts_with("setpoints: {beginning}")
}
