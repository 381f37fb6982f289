// Examples of --step, through the real main.
import server/scenarios
import ./helpers { outcome_of, refusal_in, rows_in, setpoint_changes }

const tomatoes: [Str; 4] = [
  "at sunrise - 1h ramp to 18.5 over 45m",
  "at 06:30 ramp to 21 over 30m",
  "at sunset + 30m ramp to 17 over 2h",
  "at 23:00 ramp to 15.5 over 2h",
]

const first_of_march: [Str; 1] = ["2027-03-01,07:28,18:18"]

// Runs with a step, and returns the first row and then the setpoint's changes, without their dates.
// The rows' times have to be those of a run with no step.
fn first_row_and_changes(step: Str, rules: [Str], days: [Str]) -> List<Text> {
  outcome = outcome_of(rules, days, "--step {step} rules sun")
  (rows, plain_rows) = (rows_in(outcome), rows_in(outcome_of(rules, days)))
  expect rows.map(row => "{row.cut(',').0}") == plain_rows.map(row => "{row.cut(',').0}")

  (rows[..1] + setpoint_changes(outcome)).map(row => "{row["2027-03-01 ".size..]}")
}

test "the tomatoes are printed in half degrees" with scenarios {
  expect first_row_and_changes("0.5", tomatoes, first_of_march) == [
    "00:00,16.50", "00:01,16.00", "00:41,15.50", "06:31,16.00", "06:34,16.50", "06:37,17.00",
    "06:40,17.50", "06:42,18.00", "06:45,18.50", "06:48,19.00", "06:51,19.50", "06:53,20.00",
    "06:56,20.50", "06:59,21.00", "18:56,20.50", "19:11,20.00", "19:26,19.50", "19:41,19.00",
    "19:56,18.50", "20:11,18.00", "20:26,17.50", "20:41,17.00", "23:21,16.50",
  ]
}

test "a tie goes to the warmer multiple, below zero too" with scenarios {
  rules: [Str; 2] = ["at 06:00 ramp to 1 over 1h", "at 18:00 ramp to -2 over 1h"]
  expect first_row_and_changes("0.5", rules, first_of_march) == [
    "00:00,-2.00", "06:05,-1.50", "06:15,-1.00", "06:25,-0.50", "06:35,0.00", "06:45,0.50",
    "06:55,1.00", "18:06,0.50", "18:16,0.00", "18:26,-0.50", "18:36,-1.00", "18:46,-1.50",
    "18:56,-2.00",
  ]
}

test "tenths are rounded from the value in hundredths" with scenarios {
  rules: [Str; 2] = ["at 06:00 ramp to 21 over 3h20m", "at sunset ramp to 20 over 1h"]
  expect first_row_and_changes("0.1", rules, first_of_march) == [
    "00:00,20.00", "06:09,20.10", "06:29,20.20", "06:49,20.30", "07:09,20.40", "07:29,20.50",
    "07:49,20.60", "08:09,20.70", "08:29,20.80", "08:49,20.90", "09:09,21.00", "18:22,20.90",
    "18:28,20.80", "18:34,20.70", "18:40,20.60", "18:46,20.50", "18:52,20.40", "18:58,20.30",
    "19:04,20.20", "19:10,20.10", "19:16,20.00",
  ]
}

test "a rule takes over from the value in hundredths, and not the printed one" with scenarios {
  rules: [Str; 3] = [
    "at 06:00 ramp to 21 over 1h",
    "at 06:24 ramp to 20 over 4h20m",
    "at 20:00 ramp to 15 over 1h",
  ]
  expect first_row_and_changes("1", rules, first_of_march) == [
    "00:00,15.00", "06:05,16.00", "06:15,17.00", "06:34,18.00", "08:14,19.00", "09:54,20.00",
    "20:07,19.00", "20:19,18.00", "20:31,17.00", "20:43,16.00", "20:55,15.00",
  ]
}

test "a step that doesn't divide a degree, with a zone, a stage and a limit" with scenarios {
  rules: [Str; 5] = [
    "timezone Europe/Amsterdam",
    "at 06:00 ramp to 18 over 1h",
    "from 2027-03-28",
    "at sunrise - 4h not after 01:45 ramp to 21 over 1h",
    "at sunset ramp to 16.5 over 1h30m",
  ]
  expect first_row_and_changes("0.3", rules, ["2027-03-28,07:25,20:08"]) == [
    "00:00+01:00,18.00", "01:48+01:00,18.30", "01:54+01:00,18.60", "03:00+02:00,18.90",
    "03:06+02:00,19.20", "03:12+02:00,19.50", "03:18+02:00,19.80", "03:24+02:00,20.10",
    "03:30+02:00,20.40", "03:36+02:00,20.70", "03:42+02:00,21.00", "20:12+02:00,20.70",
    "20:18+02:00,20.40", "20:24+02:00,20.10", "20:30+02:00,19.80", "20:36+02:00,19.50",
    "20:42+02:00,19.20", "20:48+02:00,18.90", "20:54+02:00,18.60", "21:00+02:00,18.30",
    "21:06+02:00,18.00", "21:12+02:00,17.70", "21:18+02:00,17.40", "21:24+02:00,17.10",
    "21:30+02:00,16.80", "21:36+02:00,16.50",
  ]
}

test "a step of 0.01 changes nothing" with scenarios {
  outcome = outcome_of(tomatoes, first_of_march, "--step 0.01 rules sun")
  expect outcome.stdout.starts_with(
    "time,setpoint\n2027-03-01 00:00,16.25\n2027-03-01 00:01,16.24\n"
  )
  expect outcome == outcome_of(tomatoes, first_of_march)
}

test "a step is written as a temperature is" with scenarios {
  expect first_row_and_changes(
    each("0.50", "0.500", ".5", "+0.5", "5e-1"),
    tomatoes,
    first_of_march,
  ) == first_row_and_changes("0.5", tomatoes, first_of_march)
}

test "the largest step is 10" with scenarios {
  expect first_row_and_changes(each("10", "1e1"), tomatoes, first_of_march) == ["00:00,20.00"]
}

test "a wrong step exits with 2, ahead of anything that's wrong with the files" with scenarios {
  step = each("0", "0.125", "0.009", "10.01", "-0.5", "half", "0,5", "nan", "1e99")
  files = each("rules sun", "missing sun")
  outcome = outcome_of(["at noon ramp to 20 over 1h"], first_of_march, "--step {step} {files}")
  expect refusal_in(outcome, exit_code: 2).starts_with("--step")
}

test "a missing step is named, wherever the option stands" with scenarios {
  command = each(
    "--step rules sun",
    "rules --step sun",
    "rules sun --step",
    "--step= rules sun",
    "--step -- rules sun",
    "--step",
  )

  outcome = outcome_of(tomatoes, first_of_march, command)
  expect refusal_in(outcome, exit_code: 2).contains("--step")
}

test "a missing file isn't blamed on a step that wasn't given" with scenarios {
  expect refusal_in(outcome_of(tomatoes, first_of_march, "rules"), exit_code: 2)
    == "too few arguments for SCHEDULE SUN_TABLE: expected 2 (see --help)"
}

test "targets that aren't whole steps are never passed" with scenarios {
  rules: [Str; 2] = ["at 06:00 ramp to 21.3 over 11m", "at 18:00 ramp to 20.2 over 11m"]
  expect first_row_and_changes("0.5", rules, first_of_march)
    == ["00:00,20.50", "06:06,21.00", "18:06,20.50"]
}

test "a day and a night that aren't whole steps are held at the steps within them" with scenarios {
  rules: [Str; 2] = ["at 06:00 ramp to 21.3 over 1h", "at sunset ramp to 15.2 over 1h"]
  expect first_row_and_changes("0.5", rules, first_of_march) == [
    "00:00,15.50", "06:06,16.00", "06:11,16.50", "06:16,17.00", "06:21,17.50", "06:26,18.00",
    "06:30,18.50", "06:35,19.00", "06:40,19.50", "06:45,20.00", "06:50,20.50", "06:55,21.00",
    "18:24,20.50", "18:29,20.00", "18:34,19.50", "18:39,19.00", "18:44,18.50", "18:49,18.00",
    "18:53,17.50", "18:58,17.00", "19:03,16.50", "19:08,16.00", "19:13,15.50",
  ]
}

test "the targets of a stage that the run never reaches count too" with scenarios {
  rules: [Str; 3] = [
    "at 06:00 ramp to 21.3 over 1h",
    "from 2028-01-01",
    "at 06:00 ramp to 25 over 1h",
  ]
  expect first_row_and_changes("0.5", rules, first_of_march) == ["00:00,21.50"]
}

test "a step with no multiple within the targets gets no setpoints" with scenarios {
  evening = "at {each("18:00", "sunset")} ramp to 18.1 over 1h"
  rules: [Str; 2] = ["at 06:00 ramp to 18.4 over 1h", evening]
  expect refusal_in(outcome_of(rules, first_of_march, "--step 0.5 rules sun"))
    == "rules: no multiple of --step 0.50 lies between the coldest target, 18.10, "
      + "and the hottest, 18.40. Make a target a whole number of steps, or use another step"

  expect refusal_in(outcome_of(rules, ["soon"], "--step 0.5 rules sun")).starts_with("sun:2: ")
}

test "the help describes the step" with scenarios {
  expect outcome_of([], [], "--help").stdout.contains("--step STEP  print the nearest multiple")
}
