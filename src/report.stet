// The output: CSV, with a row for each minute.
import time
import ./plan { Plan }
import ./ramp { Minute, minutes_per_day }
import ./wall_clock { WallClock }

// Passes the output to `write` a row at a time, so that a long table's isn't held in memory.
pub fn write_rows<E>(plan: Plan, write: fn([u8]) fails E) {
  write("time,setpoint\n")
  for minute in plan.start..plan.end {
    write("{label(plan.clock, minute)},{plan.curve.setpoint(minute)}\n")
  }
}

// In a time zone, the offset from UTC tells the two passes of a repeated hour apart.
fn label(clock: WallClock, minute: Minute) -> Text {
  shown = clock.reading_at(minute).minutes
  date = time.Date.from_day_number(shown.floor_div(minutes_per_day))
  var text = "{date} {hours_and_minutes(shown.floor_mod(minutes_per_day))}"
  if clock is :zoned(_) {
    offset = shown - minute
    text.push(if offset < 0 { '-' } else { '+' })
    text.add(hours_and_minutes(offset.abs()))
  }

  text
}

fn hours_and_minutes(minutes: Size) -> Text {
  "{(minutes / 60).zero_pad(2)}:{(minutes % 60).zero_pad(2)}"
}

expect label(:steady, 0) == "1970-01-01 00:00"
expect label(:steady, -1) == "1969-12-31 23:59"
expect label(:steady, 1440 + 65) == "1970-01-02 01:05"
expect WallClock.named("America/St_Johns").map(clock => label(clock, 0)) == "1969-12-31 20:30-03:30"
