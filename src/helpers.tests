// What tests share. A test of the whole program gets an outcome from `outcome_of`, or from
// `outcome_of_files` if the files' exact bytes matter. It then reads a success with `rows_in`,
// `setpoint_changes` or `starts_and_stops`, and a refusal with `refusal_in`.
import server/scenarios { CommandResult, run_command, write_file }
import ./main
import ./reading { Mistake }

// Runs the real main on a schedule's lines and a table's rows. This adds the table's headings.
pub fn outcome_of(rules: [Str], days: [Str], command: Str = "rules sun") -> CommandResult {
  outcome_of_files(rules.join("\n"), "date,sunrise,sunset\n" + days.join("\n"), command)
}

pub fn outcome_of_files(rules: [u8], sun: [u8], command: Str = "rules sun") -> CommandResult {
  var outcome = CommandResult { exit_code: 0 }
  with_files(rules, sun, () => { outcome = run_command(command) })
  outcome
}

// Sets up a simulated machine with the files `rules` and `sun`. A test only calls this itself if it
// needs other files, or a process that's still running.
pub fn with_files(rules: [u8], sun: [u8], scene: fn()) {
  scenarios.run(main.main, autostart: false, () => {
    write_file("rules", rules)
    write_file("sun", sun)
    scene()
  })
}

// Expects a success, and returns the rows below the headings, so that row 0 is the first minute.
pub fn rows_in(outcome: CommandResult) -> List<Text> {
  expect outcome.exit_code == 0 and outcome.stderr == ""

  lines = outcome.stdout.lines()
  expect lines[0] == "time,setpoint"
  lines[1..].map(line => "{line}")
}

// Returns each row whose setpoint isn't that of the row before. This suits jumps and steps.
pub fn setpoint_changes(outcome: CommandResult) -> List<Text> {
  rows = rows_in(outcome)
  var found = List<Text>()
  for i in 1..rows.size {
    if differ(rows[i - 1], rows[i]) { found.push(rows[i]) }
  }

  found
}

// Returns each row at which the setpoint starts to move, or stops moving. This suits ramps.
pub fn starts_and_stops(outcome: CommandResult) -> List<Text> {
  rows = rows_in(outcome)
  var found = List<Text>()
  for i in 1..rows.size - 1 {
    if differ(rows[i - 1], rows[i]) != differ(rows[i], rows[i + 1]) { found.push(rows[i]) }
  }

  found
}

fn differ(row: Str, other: Str) -> Bool { row.cut(',').1 != other.cut(',').1 }

// Expects this exit code, no setpoints and a message of one line. Returns the message, without the
// program's name.
pub fn refusal_in(outcome: CommandResult, exit_code: Int = 1) -> Text {
  expect outcome.exit_code == exit_code and outcome.stdout == ""

  message = outcome.stderr.trim_prefix("setpoints: ").trim_suffix("\n")
  expect outcome.stderr == "setpoints: {message}\n" and not message.contains("\n")
  message
}

// For a test of one parser. Returns its mistake as "LINE: MESSAGE", with 0 if no line is to blame.
pub fn mistake_in<T>(parse: fn(Str) -> T fails Mistake, text: Str) -> Text {
  _ = parse(text) catch mistake { return "{mistake.line else 0}: {mistake.message}" }
  "no mistake"
}
