// These tests run the real main on a simulated machine.
import server/scenarios { CommandResult, run_command, start_command, write_file }

const tomatoes: [u8] = embed "../examples/tomatoes.schedule"
const three_days: [u8] = embed "../examples/sun.csv"

// Runs a test's commands on a machine that has the examples in the files `rules` and `sun`.
fn with_tool(scene: fn()) {
  scenarios.run(main, autostart: false, () => {
    write_file("rules", tomatoes)
    write_file("sun", three_days)
    scene()
  })
}

test "the example prints a row for every minute of its three days" with scenarios {
  with_tool(() => {
    outcome = run_command("rules sun")
    expect outcome.exit_code == 0 and outcome.stderr == ""

    rows = outcome.stdout.lines()
    expect rows.size == 1 + 3 * 1440
    expect rows[0] == "time,setpoint"
    expect rows[1] == "2027-02-27 00:00,16.25"
    expect rows[1 + 720] == "2027-02-27 12:00,18.50"
    expect rows[1 + 1440 + 720] == "2027-02-28 12:00,21.00"
    expect rows[1 + 2880 + 390] == "2027-03-01 06:30,15.63"
    expect rows[3 * 1440] == "2027-03-01 23:59,16.26"
  })
}

test "a mistake is reported with its file and line, and no setpoints" with scenarios {
  with_tool(() => {
    write_file("typo", "# Night\nat sunset ramp too 16 over 1h\n")
    expect run_command("typo sun") == CommandResult {
      exit_code: 1,
      stderr: "setpoints: typo:2: expected \"to\", but found \"too\"\n",
    }

    write_file("gap", concat([three_days, "2027-03-03,07:23,18:21\n"]))
    expect run_command("rules gap") == CommandResult {
      exit_code: 1,
      stderr: "setpoints: gap:5: expected the day after 2027-03-01, but found \"2027-03-03\"\n",
    }

    write_file("empty", "")
    expect run_command("empty sun")
      == CommandResult { exit_code: 1, stderr: "setpoints: empty: the schedule has no rules\n" }
  })
}

test "no setpoint is made up for a table that begins with no rule in force" with scenarios {
  with_tool(() => {
    write_file("rules", "at sunrise ramp to 20 over 1h\n")
    write_file("sun", "date,sunrise,sunset\n2027-01-14,none,none\n2027-01-15,11:35,12:15\n")
    expect run_command("rules sun") == CommandResult {
      exit_code: 1,
      stderr: "setpoints: rules: no rule starts on 2027-01-14, so there's no setpoint to begin with. "
        + "Add a rule with a clock time, or begin the table earlier\n",
    }
  })
}

test "a file that can't be read, or a wrong command line, exits with 2" with scenarios {
  with_tool(() => {
    expect run_command("rules x")
      == CommandResult { exit_code: 2, stderr: "setpoints: \"x\": no such file or folder\n" }
    expect run_command("rules").exit_code == 2
    expect run_command("--help").stdout.contains("SCHEDULE SUN_TABLE")
  })
}

test "a reader that goes away ends the tool with 141" with scenarios {
  with_tool(() => {
    process = start_command("rules sun")
    process.close_output()
    expect process.wait_for_exit(1m) == 141
  })
}
