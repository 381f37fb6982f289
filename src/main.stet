// setpoints [--step STEP] SCHEDULE SUN_TABLE
import cli
import io
import system
import ./plan { Plan }
import ./reading { Mistake, decode }
import ./report
import ./rounding { Rounding, Step }
import ./schedule
import ./sun_table

// Prints a greenhouse's temperature setpoint for every minute of the days in a sun table.
data Options {
  schedule: cli.File,   // rules, such as "at sunrise - 1h ramp to 18.5 over 45m"
  sun_table: cli.File,  // CSV with the headings date, sunrise and sunset
  step: Step = 0.01,    // print the nearest multiple of STEP within the targets; 0.01 to 10
}

Options is cli.Cli {
  schedule as "SCHEDULE", sun_table as "SUN_TABLE", step as "--step STEP"
}

// The ways that a run can fail. Each one holds the message for the user.
type Failure = mistake(Text) | read_failed(Text) | write_failed(Text)

fn read_file(file: cli.File) -> List<u8> {
  claim if succeeds {
    any io.read(path, _) returned contents { identical(path, file.path()) and contents == result }
  }

  claim if fails { io.read failed _ }

  io.read(file.path()) catch e { fail Failure.read_failed("{e}") }
}

fn mistake_in(file: cli.File, mistake: Mistake) -> Failure {
  place = if mistake.line is some(line) { "{file.text()}:{line}" } else { "{file.text()}" }
  :mistake("{place}: {mistake.message}")
}

fn read_plan(options: Options) -> (Plan, Rounding) {
  // The plan and the rounding follow the step and what the parsers made of the two files.
  claim if succeeds {
    any schedule.parse(schedule_text) returned rules {
      any sun_table.parse(sun_text) returned sun {
        (any read_file(file) returned contents {
          identical(file, options.schedule) and contents == schedule_text.bytes
        })
          and (any read_file(file) returned contents {
            identical(file, options.sun_table) and contents == sun_text.bytes
          })
          and result.0.follows(rules, sun)
          and result.1.follows(options.step, rules)
      }
    }
  }

  // It refuses nothing of its own accord.
  claim if fails {
    read_file failed _
      or decode failed _
      or schedule.parse failed _
      or sun_table.parse failed _
      or Plan.new failed _
      or Rounding.new failed _
  }

  schedule_bytes = read_file(options.schedule)
  sun_bytes = read_file(options.sun_table)
  rules = schedule.parse(decode(schedule_bytes)) catch e { fail mistake_in(options.schedule, e) }
  sun = sun_table.parse(decode(sun_bytes)) catch e { fail mistake_in(options.sun_table, e) }
  plan = Plan.new(rules, sun) catch e { fail mistake_in(options.schedule, e) }
  rounding = Rounding.new(options.step, rules) catch e { fail mistake_in(options.schedule, e) }
  (plan, rounding)
}

fn run(options: Options) {
  // No setpoint is printed until both files have been read and accepted.
  claim before io.with_stdout(_) { read_plan returned _ }
  claim never uses Stdout except [io.with_stdout]

  // The output is that plan's report, and nothing else.
  claim if succeeds {
    any read_plan(given) returned accepted {
      identical(given, options) and io.printed() == report.report_of(accepted.0, accepted.1)
    }
  }

  // Once the plan is accepted, only a failed write can stop it.
  claim if fails { read_plan failed _ or report.print_rows failed _ }

  (plan, rounding) = read_plan(options)
  report.print_rows(plan, rounding) catch e {
    fail Failure.write_failed("the output is incomplete: {e.text()}")
  }
}

// Prints the message on standard error, with any control characters escaped, and returns the code.
fn report_error(exit_code: u8, message: Str) -> u8 {
  io.report(exit_code, "setpoints: {system.unquoted_line(message)}")
}

// If its number is left out, --step takes a file's name, and cli only says that a file is missing.
fn clarified(error: cli.Error) -> cli.Error {
  if error.reason is :too_few and Env.args().any(argument => argument == "--step") {
    cli.invalid("setpoints", "expected a number after --step, and both SCHEDULE and SUN_TABLE")
  } else {
    error
  }
}

fn main() -> u8 {
  // Apart from --help, the output is that of one run, and the exit code says if that failed.
  claim never uses Stdout except [run, cli.read, cli.report]
  claim run.calls.size <= 1
  claim cli.read<Options> called
  claim after cli.read<Options>(_, _, _, _, _) returned _ { run called }
  claim before run(used) {
    any cli.read<Options> returned given { identical(used, given) }
  }

  claim if run called { (result == 0) == (run returned _) }

  options = cli.read<Options>("setpoints") catch e { return cli.report(clarified(e)) }
  run(options) catch failure {
    return match failure {
      :mistake(message) => report_error(1, message)
      :read_failed(message) => report_error(2, message)
      :write_failed(message) => report_error(3, message)
    }
  }

  0
}
