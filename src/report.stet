// The output: CSV, with a row for each minute.
import io
import time
import ./minutes { Minute, hours_and_minutes, minutes_per_day, time_of }
import ./plan { Plan }
import ./rounding { Rounding }
import ./wall_clock { WallClock }

// The headings, and then one row for each of the plan's minutes, in order.
pub spec fn report_of(plan: Plan, rounding: Rounding) -> [u8] {
  "time,setpoint\n".bytes
    + range_list(plan.start, plan.end).flat_map(minute => row_of(plan, rounding, minute))
}

// Every minute from the plan's start takes the first branch.
spec fn row_of(plan: Plan, rounding: Rounding, at: Int) -> [u8] {
  opaque
  if Minute.of(at) is some(minute) and plan.start <= minute {
    label_of(plan.clock, minute) + ",{rounding.apply(plan.curve.setpoint(minute))}\n".bytes
  } else {
    []
  }
}

// The date and time that the clock shows, and in a zone, how far that is from UTC.
spec fn label_of(clock: WallClock, minute: Minute) -> [u8] {
  shown = clock.shows(minute)
  local =
    "{time.date_of_epoch_day(shown.floor_div(24 * 60))} ".bytes + time_of(shown.floor_mod(24 * 60))
  match clock {
    :steady => local
    :zoned(_) if shown < minute => local + ['-'] + time_of(minute - shown)
    :zoned(_) => local + ['+'] + time_of(shown - minute)
  }
}

// Prints a row at a time, so that a long table's output isn't held in memory.
pub fn print_rows(plan: Plan, rounding: Rounding) {
  claim if succeeds { io.printed() == report_of(plan, rounding) }
  claim if fails { io.with_stdout failed _ }

  io.with_stdout(write => {
    write("time,setpoint\n")
    for minute in plan.start..plan.end { write(row(plan, rounding, minute)) }
  })

  // The prover only follows the loop if this is spelled out.
  prove io.printed()
    == "time,setpoint\n".bytes
      + range_list(plan.start, plan.end).flat_map(minute => row_of(plan, rounding, minute))
}

fn row(plan: Plan, rounding: Rounding, minute: Minute) -> Text {
  require plan.start <= minute
  claim result == row_of(plan, rounding, minute)

  "{label(plan.clock, minute)},{rounding.apply(plan.curve.setpoint(minute))}\n"
}

// In a time zone, the offset from UTC tells the two passes of a repeated hour apart.
fn label(clock: WallClock, minute: Minute) -> Text {
  claim result == label_of(clock, minute)

  shown = clock.reading_at(minute).minutes
  date = time.Date.from_day_number(shown.floor_div(minutes_per_day))
  var text = "{date} {hours_and_minutes(shown.floor_mod(minutes_per_day))}"
  if clock is :zoned(_) {
    offset = shown - minute
    text.push(if offset < 0 { '-' } else { '+' })
    text.add(hours_and_minutes(offset.abs()))
  }

  text
}

expect label(:steady, 0) == "1970-01-01 00:00"
expect label(:steady, -1) == "1969-12-31 23:59"
expect label(:steady, 1440 + 65) == "1970-01-02 01:05"
expect WallClock.named("America/St_Johns").map(clock => label(clock, 0)) == "1969-12-31 20:30-03:30"
