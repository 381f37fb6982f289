// These tests run the real main on a simulated machine.
import server/scenarios { CommandResult, run_command, start_command, write_file }
import ./helpers { outcome_of, outcome_of_files, refusal_in, rows_in, starts_and_stops, with_files }
import ./notation { clock_text, degrees_text }

const tomatoes: [u8] = embed "../examples/tomatoes.schedule"
const whole_year: [u8] = embed "../examples/year.schedule"
const three_days: [u8] = embed "../examples/sun.csv"

test "the example prints a row for every minute of its three days" with scenarios {
  rows = rows_in(outcome_of_files(tomatoes, three_days))
  expect rows.size == 3 * 1440
  expect rows[0] == "2027-02-27 00:00,16.25"
  expect rows[1] == "2027-02-27 00:01,16.24"
  expect rows[390] == "2027-02-27 06:30,15.50" and rows[391] == "2027-02-27 06:31,15.68"
  expect rows[720] == "2027-02-27 12:00,18.50"
  expect rows[1440 + 720] == "2027-02-28 12:00,21.00"
  expect rows[2880 + 390] == "2027-03-01 06:30,15.63"
  expect rows[2880 + 720] == "2027-03-01 12:00,21.00"
  expect rows[2880 + 1439] == "2027-03-01 23:59,16.26"
}

test "the example of limits and stages does what the README says" with scenarios {
  rows = rows_in(outcome_of_files(whole_year, three_days))
  expect rows.size == 3 * 1440
  expect rows[0..=1440 + 345].all(row => row.ends_with(",20.00"))
  expect rows[1440 + 346] == "2027-02-28 05:46,19.97"
  expect rows[1440 + 720] == "2027-02-28 12:00,21.00"
}

test "the example of a step does what the README says" with scenarios {
  rows = rows_in(outcome_of_files(tomatoes, three_days, "--step 0.5 rules sun"))
  expect rows.size == 3 * 1440
  expect rows[0] == "2027-02-27 00:00,16.50" and rows[1] == "2027-02-27 00:01,16.00"
  expect rows.all(row => row.ends_with(".00") or row.ends_with(".50"))
}

test "two anchors swap order, in a table that a spreadsheet exported" with scenarios {
  rules = "at sunrise - 1h ramp to 18 over 0m\nat 06:00 ramp to 22 over 40m\n"
    + "at sunset ramp to 16 over 1h\n"
  sun = "\u{feff}Sunset;Note;Date;SUNRISE\r\n18:00;wet, windy;2027-03-01;07:10\r\n"
    + "18:02;wet, windy;2027-03-02;07:00\r\n18:04;wet, windy;2027-03-03;06:50\r\n"

  expect starts_and_stops(outcome_of_files(rules, sun)) == [
    "2027-03-01 06:00,16.00",
    "2027-03-01 06:10,18.00",
    "2027-03-01 18:00,18.00",
    "2027-03-01 19:00,16.00",
    "2027-03-02 06:00,16.00",
    "2027-03-02 06:40,22.00",
    "2027-03-02 18:02,22.00",
    "2027-03-02 19:02,16.00",
    "2027-03-03 05:49,16.00",
    "2027-03-03 05:50,18.00",
    "2027-03-03 06:00,18.00",
    "2027-03-03 06:40,22.00",
    "2027-03-03 18:04,22.00",
    "2027-03-03 19:04,16.00",
  ]
}

test "a mistake is reported with its file and line, and no setpoints" with scenarios {
  with_files(tomatoes, three_days, () => {
    write_file("typo", "# Night\nat sunset ramp too 16 over 1h\n")
    expect refusal_in(run_command("typo sun")) == `typo:2: expected "to", but found "too"`

    write_file("gap", concat([three_days, "2027-03-03,07:23,18:21\n"]))
    expect refusal_in(run_command("rules gap"))
      == `gap:5: expected the day after 2027-03-01, but found "2027-03-03"`

    write_file("empty", "")
    expect refusal_in(run_command("empty sun")) == "empty: the schedule has no rules"
  })
}

test "no setpoint is made up for a table that begins with no rule in force" with scenarios {
  days: [Str; 2] = ["2027-01-14,none,none", "2027-01-15,11:35,12:15"]
  rules: [Str; 2] = ["at sunrise ramp to 20 over 1h", "at sunset ramp to 14 over 1h"]
  expect refusal_in(outcome_of(rules[..each(1, 2)], days))
    == "rules: no rule starts on 2027-01-14, so there's no setpoint to begin with. "
      + "Add a rule with a clock time, or begin the table earlier"
}

test "a file that can't be read, or a wrong command line, exits with 2" with scenarios {
  expect refusal_in(outcome_of_files(tomatoes, three_days, "rules x"), exit_code: 2)
    == `"x": no such file or folder`
  expect outcome_of_files(tomatoes, three_days, "rules").exit_code == 2
  expect outcome_of_files(tomatoes, three_days, "--help").stdout.contains("SCHEDULE SUN_TABLE")
}

test "a reader that goes away ends the tool with 141" with scenarios {
  with_files(tomatoes, three_days, () => {
    process = start_command("rules sun")
    process.close_output()
    expect process.wait_for_exit(1m) == 141
  })
}

// Lines 3, 5 and 6 of each of these are the ones to spoil. The rest are there to be miscounted.
const spaced_rules: [Str; 6] = [
  "\u{feff}# Tomatoes",
  "",
  "at sunrise - 1h ramp to 18.5 over 45m",
  "  ",
  "timezone Europe/Amsterdam",
  "at 23:00 ramp to 15 over 2h",
]

const spaced_days: [Str; 6] = [
  "\u{feff}date,sunrise,sunset,note",
  "",
  "2027-02-27,07:32,18:14,\"wet, windy\"",
  "",
  "2027-02-28,07:30,18:16,",
  "2027-03-01,07:28,18:18,",
]

// Joins the lines, after putting a stray letter at `column` of each of the `spoiled` ones.
fn spoil(lines: [Str], spoiled: [Int], column: Size, ending: Str) -> Text {
  var text = ""
  for index, line in lines {
    text.add(if spoiled.has(index + 1) { "{line[..column]}x{line[column..]}" } else { line })
    text.add(ending)
  }

  text
}

test "a stray letter on any line of either file is reported there" with scenarios {
  (line, ending) = (each(3, 5, 6), each("\n", "\r\n"))
  (rules, sun) = (spoil(spaced_rules, [], 0, ending), spoil(spaced_days, [], 0, ending))
  expect outcome_of_files(rules, sun).exit_code == 0

  // The last line and the table are wrong too, but only the first mistake is reported.
  for column in 0..=22 {
    bad_rules = spoil(spaced_rules, [line, 6], column, ending)
    bad_sun = spoil(spaced_days, [line, 6], column, ending)
    expect refusal_in(outcome_of_files(bad_rules, bad_sun)).starts_with("rules:{line}: ")
    expect refusal_in(outcome_of_files(rules, bad_sun)).starts_with("sun:{line}: ")
  }
}

const day_and_night = "at sunrise - 1h ramp to 21 over 1h\nat sunset ramp to 15 over 2h\n"

test "a sunset before 10:00 is refused on its row" with scenarios {
  (rows, line, sunset) = each(
    ("2027-06-01,5:30,8:45\n2027-06-02,5:29,8:46\n", 2, "8:45"),
    ("2027-11-20,09:00,10:00\n2027-11-21,09:10,09:59\n", 3, "09:59"),
    ("2027-07-25,none,none\n2027-07-26,none,00:03\n2027-07-27,01:10,23:50\n", 3, "00:03"),
  )

  expect refusal_in(outcome_of_files(day_and_night, "date,sunrise,sunset\n{rows}"))
    == "sun:{line}: expected a sunset at 10:00 or later (use the 24-hour clock, and 24:03 for a "
      + "sunset after midnight), but found \"{sunset}\""
}

test "a sunset after the next sunrise is refused on its own row" with scenarios {
  (rows, line) = each(
    ("2027-02-27,07:32,38:14\n2027-02-28,07:30,18:16\n", 2),
    ("2027-02-27,07:32,18:14\n2027-02-28,07:30,31:31\n", 3),
  )

  rules = "at sunrise ramp to 22 over 1h\nat sunset ramp to 12 over 1h\n"
  outcome = outcome_of_files(rules, "date,sunrise,sunset\n{rows}")
  expect refusal_in(outcome).starts_with("sun:{line}: ")
}

test "the first row's sunset isn't compared with its own sunrise" with scenarios {
  rules: [Str; 2] = ["at sunrise ramp to 22 over 1h", "at sunset ramp to 12 over 1h"]
  outcome = outcome_of(rules, ["2027-05-17,00:30,24:40", "2027-05-18,00:50,24:20"])

  // The sunset that's guessed for the day before, at 00:40, cuts the first day's warming short.
  expect starts_and_stops(outcome) == [
    "2027-05-17 00:30,12.00",
    "2027-05-17 01:40,12.00",
    "2027-05-18 00:50,12.00",
    "2027-05-18 01:50,22.00",
  ]
}

test "a table that leaves out a leap day is refused" with scenarios {
  sun = "date,sunrise,sunset\n2028-02-27,07:32,18:14\n2028-02-28,07:30,18:16\n"
    + "2028-03-01,07:26,18:20\n"
  expect refusal_in(outcome_of_files(day_and_night, sun))
    == `sun:4: expected the day after 2028-02-28, but found "2028-03-01"`
}

// What `day_and_night` prints for one day, given its sunrise and sunset in minutes.
fn day_and_night_outcome(date: Str, sunrise: Int, sunset: Int) -> CommandResult {
  var stdout = "time,setpoint\n"
  for minute in 0..1440 {
    value = 1500 + 10 * (minute - sunrise + 60).clamp(0, 60) - 5 * (minute - sunset).clamp(0, 120)
    stdout.add("{date} {clock_text(minute)},{degrees_text(value)}\n")
  }

  CommandResult { exit_code: 0, stdout }
}

test "a sunset at 10:00 is in the morning" with scenarios {
  expect outcome_of_files(day_and_night, "date,sunrise,sunset\n2027-11-20,09:00,10:00\n")
    == day_and_night_outcome("2027-11-20", 540, 600)
}

const ditto_marks = "date,sunrise,sunset,note\n2027-06-01,05:30,20:45,fruit set\n"
  + "2027-06-02,05:29,20:46,\"\n2027-06-03,05:29,20:47,\"\n"

test "a quoted cell that runs past its line is refused where it opens" with scenarios {
  (sun, line) = each(
    ("{ditto_marks}", 3),
    ("{ditto_marks}2027-06-04,05:28,20:48,picking\n", 3),
    ("date,sunrise,sunset,\"max\ntemp\"\n2027-06-01,05:30,20:45,24\n", 1),
  )

  expect refusal_in(outcome_of_files(day_and_night, sun))
    == "sun:{line}: a quote isn't closed on this line"
}

test "a quoted cell on one line may hold separators and doubled quotes" with scenarios {
  sun = "date,sunrise,sunset,\"note, in °C\"\r\n2027-06-01,05:30,20:45,\"6\"\" pots, 21 °C\"\r\n"
  expect outcome_of_files(day_and_night, sun) == day_and_night_outcome("2027-06-01", 330, 1245)
}

test "a degree sign in Windows-1252 is a mistake on its line" with scenarios {
  rules = concat(["at 06:00 ramp to 18 over 1h\n# in ", [0xb0], "C\n"])
  sun = concat(["date,sunrise,sunset,max ", [0xb0], "C\n2027-06-01,05:30,20:45,24\n"])
  message = "this line isn't UTF-8 text. Save the file as UTF-8"
  expect refusal_in(outcome_of_files(rules, three_days)) == "rules:2: {message}"
  expect refusal_in(outcome_of_files(tomatoes, sun)) == "sun:1: {message}"
}

const invalid_utf8: List<List<u8>> = [
  [0xb0],                    // It continues no character.
  [0xe2, 0x82],              // It's cut short.
  [0xc0, 0x8a],              // It's an overlong LF.
  [0xed, 0xa0, 0x80],        // It's a surrogate.
  [0xf4, 0x90, 0x80, 0x80],  // It's beyond Unicode.
  [0xff, 0xfe],              // It's the byte-order mark of UTF-16.
]

test "the first invalid byte's line is reported, ahead of any other mistake" with scenarios {
  // This is neither a schedule nor a table, and only its LFs count as line ends.
  text = "\u{feff}°C\r\n\n\"a\rb\u{2028}c\n🍅\n"
  (invalid, has_another) = (invalid_utf8[each(0..invalid_utf8.size)], each(true, false))
  var line = 1
  for at in 0..=text.size {
    before = text.slice(0, at) else continue
    if before.ends_with("\n") { line += 1 }
    var spoiled = concat([before, invalid, text[at..]])
    if has_another { spoiled.extend(['\n', 0xb0]) }

    message = "{line}: this line isn't UTF-8 text. Save the file as UTF-8"
    expect refusal_in(outcome_of_files(spoiled, three_days)) == "rules:{message}"
    expect refusal_in(outcome_of_files(tomatoes, spoiled)) == "sun:{message}"
  }
}

test "a missing file comes first, then the schedule's mistake, then the table's" with scenarios {
  mistakes: List<List<u8>> = [['"'], [0xb0]]
  (rules, sun) = (mistakes[each(0, 1)], mistakes[each(0, 1)])
  outcome = outcome_of_files(rules, sun)
  expect refusal_in(outcome).starts_with("rules:1: ")
  for command in ["rules x", "x sun"] {
    expect refusal_in(outcome_of_files(rules, sun, command), exit_code: 2)
      == `"x": no such file or folder`
  }
}

test "a missing table is reported ahead of a misspelled rule" with scenarios {
  outcome = outcome_of(["at noon ramp to 20 over 1h"], [], "rules sun.csv")
  expect refusal_in(outcome, exit_code: 2) == `"sun.csv": no such file or folder`
}
