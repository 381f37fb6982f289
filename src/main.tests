// These tests run the real main on a simulated machine.
import server/scenarios { CommandResult, run_command, start_command, write_file }

const tomatoes: [u8] = embed "../examples/tomatoes.schedule"
const whole_year: [u8] = embed "../examples/year.schedule"
const three_days: [u8] = embed "../examples/sun.csv"

// Runs a test's commands on a machine that has the examples in the files `rules` and `sun`.
fn with_tool(scene: fn()) {
  scenarios.run(main, autostart: false, () => {
    write_file("rules", tomatoes)
    write_file("sun", three_days)
    scene()
  })
}

test "the example prints a row for every minute of its three days" with scenarios {
  with_tool(() => {
    outcome = run_command("rules sun")
    expect outcome.exit_code == 0 and outcome.stderr == ""

    rows = outcome.stdout.lines()
    expect rows.size == 1 + 3 * 1440
    expect rows[0] == "time,setpoint"
    expect rows[1] == "2027-02-27 00:00,16.25"
    expect rows[1 + 720] == "2027-02-27 12:00,18.50"
    expect rows[1 + 1440 + 720] == "2027-02-28 12:00,21.00"
    expect rows[1 + 2880 + 390] == "2027-03-01 06:30,15.63"
    expect rows[3 * 1440] == "2027-03-01 23:59,16.26"
  })
}

test "the example of limits and stages does what the README says" with scenarios {
  with_tool(() => {
    rows = run_on(whole_year, three_days).stdout.lines()
    expect rows.size == 1 + 3 * 1440
    expect rows[1..=1 + 1440 + 345].all(row => row.ends_with(",20.00"))
    expect rows[1 + 1440 + 346] == "2027-02-28 05:46,19.97"
    expect rows[1 + 1440 + 720] == "2027-02-28 12:00,21.00"
  })
}

test "the example of a step does what the README says" with scenarios {
  with_tool(() => {
    rows = run_command("--step 0.5 rules sun").stdout.lines()
    expect rows.size == 1 + 3 * 1440
    expect rows[1] == "2027-02-27 00:00,16.50" and rows[2] == "2027-02-27 00:01,16.00"
    expect rows[1..].all(row => row.ends_with(".00") or row.ends_with(".50"))
  })
}

test "a mistake is reported with its file and line, and no setpoints" with scenarios {
  with_tool(() => {
    write_file("typo", "# Night\nat sunset ramp too 16 over 1h\n")
    expect run_command("typo sun") == CommandResult {
      exit_code: 1,
      stderr: "setpoints: typo:2: expected \"to\", but found \"too\"\n",
    }

    write_file("gap", concat([three_days, "2027-03-03,07:23,18:21\n"]))
    expect run_command("rules gap") == CommandResult {
      exit_code: 1,
      stderr: "setpoints: gap:5: expected the day after 2027-03-01, but found \"2027-03-03\"\n",
    }

    write_file("empty", "")
    expect run_command("empty sun")
      == CommandResult { exit_code: 1, stderr: "setpoints: empty: the schedule has no rules\n" }
  })
}

test "no setpoint is made up for a table that begins with no rule in force" with scenarios {
  with_tool(() => {
    write_file("rules", "at sunrise ramp to 20 over 1h\n")
    write_file("sun", "date,sunrise,sunset\n2027-01-14,none,none\n2027-01-15,11:35,12:15\n")
    expect run_command("rules sun") == CommandResult {
      exit_code: 1,
      stderr: "setpoints: rules: no rule starts on 2027-01-14, so there's no setpoint to begin with. "
        + "Add a rule with a clock time, or begin the table earlier\n",
    }
  })
}

test "a file that can't be read, or a wrong command line, exits with 2" with scenarios {
  with_tool(() => {
    expect run_command("rules x")
      == CommandResult { exit_code: 2, stderr: "setpoints: \"x\": no such file or folder\n" }
    expect run_command("rules").exit_code == 2
    expect run_command("--help").stdout.contains("SCHEDULE SUN_TABLE")
  })
}

test "a reader that goes away ends the tool with 141" with scenarios {
  with_tool(() => {
    process = start_command("rules sun")
    process.close_output()
    expect process.wait_for_exit(1m) == 141
  })
}

// Lines 3, 5 and 6 of each of these are the ones to spoil. The rest are there to be miscounted.
const spaced_rules: [Str; 6] = [
  "\u{feff}# Tomatoes",
  "",
  "at sunrise - 1h ramp to 18.5 over 45m",
  "  ",
  "timezone Europe/Amsterdam",
  "at 23:00 ramp to 15 over 2h",
]

const spaced_days: [Str; 6] = [
  "\u{feff}date,sunrise,sunset,note",
  "",
  "2027-02-27,07:32,18:14,\"wet, windy\"",
  "",
  "2027-02-28,07:30,18:16,",
  "2027-03-01,07:28,18:18,",
]

// Joins the lines, after putting a stray letter at `column` of each of the `spoiled` ones.
fn spoil(lines: [Str], spoiled: [Int], column: Size, ending: Str) -> Text {
  var text = ""
  for index, line in lines {
    text.add(if spoiled.has(index + 1) { "{line[..column]}x{line[column..]}" } else { line })
    text.add(ending)
  }

  text
}

test "a stray letter on any line of either file is reported there" with scenarios {
  (line, ending) = (each(3, 5, 6), each("\n", "\r\n"))
  with_tool(() => {
    write_file("rules", spoil(spaced_rules, [], 0, ending))
    write_file("sun", spoil(spaced_days, [], 0, ending))
    expect run_command("rules sun").exit_code == 0

    // The last line and the table are wrong too, but only the first mistake is reported.
    for column in 0..=22 {
      write_file("bad_rules", spoil(spaced_rules, [line, 6], column, ending))
      write_file("bad_sun", spoil(spaced_days, [line, 6], column, ending))
      for (command, file) in [("bad_rules bad_sun", "bad_rules"), ("rules bad_sun", "bad_sun")] {
        outcome = run_command(command)
        expect outcome.exit_code == 1 and outcome.stdout == ""
        expect outcome.stderr.starts_with("setpoints: {file}:{line}: ")
        expect outcome.stderr.lines().size == 1
      }
    }
  })
}

const day_and_night = "at sunrise - 1h ramp to 21 over 1h\nat sunset ramp to 15 over 2h\n"

fn run_on(rules: [u8], sun: [u8]) -> CommandResult {
  write_file("rules", rules)
  write_file("sun", sun)
  run_command("rules sun")
}

fn refusal(message: Str) -> CommandResult {
  CommandResult { exit_code: 1, stderr: "setpoints: {message}\n" }
}

test "a sunset before 10:00 is refused on its row" with scenarios {
  (rows, line, sunset) = each(
    ("2027-06-01,5:30,8:45\n2027-06-02,5:29,8:46\n", 2, "8:45"),
    ("2027-11-20,09:00,10:00\n2027-11-21,09:10,09:59\n", 3, "09:59"),
    ("2027-07-25,none,none\n2027-07-26,none,00:03\n2027-07-27,01:10,23:50\n", 3, "00:03"),
  )

  with_tool(() => {
    expect run_on(day_and_night, "date,sunrise,sunset\n{rows}") == refusal(
      "sun:{line}: expected a sunset at 10:00 or later (use the 24-hour clock, and 24:03 for a "
        + "sunset after midnight), but found \"{sunset}\""
    )
  })
}

test "a sunset after the next sunrise is refused on its own row" with scenarios {
  (rows, line) = each(
    ("2027-02-27,07:32,38:14\n2027-02-28,07:30,18:16\n", 2),
    ("2027-02-27,07:32,18:14\n2027-02-28,07:30,31:31\n", 3),
  )

  with_tool(() => {
    rules = "at sunrise ramp to 22 over 1h\nat sunset ramp to 12 over 1h\n"
    outcome = run_on(rules, "date,sunrise,sunset\n{rows}")
    expect outcome.exit_code == 1 and outcome.stdout == ""
    expect outcome.stderr.starts_with("setpoints: sun:{line}: ")
  })
}

// What `day_and_night` prints for one day, given its sunrise and sunset in minutes.
fn one_day(date: Str, sunrise: Int, sunset: Int) -> CommandResult {
  var stdout = "time,setpoint\n"
  for minute in 0..1440 {
    value = 1500 + 10 * (minute - sunrise + 60).clamp(0, 60) - 5 * (minute - sunset).clamp(0, 120)
    stdout.add("{date} {(minute / 60).zero_pad(2)}:{(minute % 60).zero_pad(2)},")
    stdout.add("{value / 100}.{(value % 100).zero_pad(2)}\n")
  }

  CommandResult { exit_code: 0, stdout }
}

test "a sunset at 10:00 is in the morning" with scenarios {
  with_tool(() => {
    expect run_on(day_and_night, "date,sunrise,sunset\n2027-11-20,09:00,10:00\n")
      == one_day("2027-11-20", 540, 600)
  })
}

const ditto_marks = "date,sunrise,sunset,note\n2027-06-01,05:30,20:45,fruit set\n"
  + "2027-06-02,05:29,20:46,\"\n2027-06-03,05:29,20:47,\"\n"

test "a quoted cell that runs past its line is refused where it opens" with scenarios {
  (sun, line) = each(
    ("{ditto_marks}", 3),
    ("{ditto_marks}2027-06-04,05:28,20:48,picking\n", 3),
    ("date,sunrise,sunset,\"max\ntemp\"\n2027-06-01,05:30,20:45,24\n", 1),
  )

  with_tool(() => {
    expect run_on(day_and_night, sun) == refusal("sun:{line}: a quote isn't closed on this line")
  })
}

test "a quoted cell on one line may hold separators and doubled quotes" with scenarios {
  sun = "date,sunrise,sunset,\"note, in °C\"\r\n2027-06-01,05:30,20:45,\"6\"\" pots, 21 °C\"\r\n"
  with_tool(() => {
    expect run_on(day_and_night, sun) == one_day("2027-06-01", 330, 1245)
  })
}

test "a degree sign in Windows-1252 is a mistake on its line" with scenarios {
  rules = concat(["at 06:00 ramp to 18 over 1h\n# in ", [0xb0], "C\n"])
  sun = concat(["date,sunrise,sunset,max ", [0xb0], "C\n2027-06-01,05:30,20:45,24\n"])
  message = "this line isn't UTF-8 text. Save the file as UTF-8"
  with_tool(() => {
    expect run_on(rules, three_days) == refusal("rules:2: {message}")
    expect run_on(tomatoes, sun) == refusal("sun:1: {message}")
  })
}

const invalid_utf8: List<List<u8>> = [
  [0xb0],                    // It continues no character.
  [0xe2, 0x82],              // It's cut short.
  [0xc0, 0x8a],              // It's an overlong LF.
  [0xed, 0xa0, 0x80],        // It's a surrogate.
  [0xf4, 0x90, 0x80, 0x80],  // It's beyond Unicode.
  [0xff, 0xfe],              // It's the byte-order mark of UTF-16.
]

test "the first invalid byte's line is reported, ahead of any other mistake" with scenarios {
  // This is neither a schedule nor a table, and only its LFs count as line ends.
  text = "\u{feff}°C\r\n\n\"a\rb\u{2028}c\n🍅\n"
  (invalid, has_another) = (invalid_utf8[each(0..invalid_utf8.size)], each(true, false))
  with_tool(() => {
    var line = 1
    for at in 0..=text.size {
      before = text.slice(0, at) else continue
      if before.ends_with("\n") { line += 1 }
      var spoiled = concat([before, invalid, text[at..]])
      if has_another { spoiled.extend(['\n', 0xb0]) }

      message = "{line}: this line isn't UTF-8 text. Save the file as UTF-8"
      expect run_on(spoiled, three_days) == refusal("rules:{message}")
      expect run_on(tomatoes, spoiled) == refusal("sun:{message}")
    }
  })
}

test "a missing file comes first, then the schedule's mistake, then the table's" with scenarios {
  mistakes: List<List<u8>> = [['"'], [0xb0]]
  (rules, sun) = (mistakes[each(0, 1)], mistakes[each(0, 1)])
  with_tool(() => {
    outcome = run_on(rules, sun)
    expect outcome.exit_code == 1 and outcome.stdout == ""
    expect outcome.stderr.starts_with("setpoints: rules:1: ")
    for command in ["rules x", "x sun"] {
      expect run_command(command)
        == CommandResult { exit_code: 2, stderr: "setpoints: \"x\": no such file or folder\n" }
    }
  })
}
