// The output: CSV, with a row for each minute.
import time
import ./plan { Plan }
import ./ramp { Minute, minutes_per_day }

// Passes the output to `write` a row at a time, so that a long table's isn't held in memory.
pub fn write_rows<E>(plan: Plan, write: fn([u8]) fails E) {
  write("time,setpoint\n")
  for minute in plan.start..plan.end { write("{label(minute)},{plan.curve.setpoint(minute)}\n") }
}

fn label(minute: Minute) -> Text {
  date = time.Date.from_day_number(minute.floor_div(minutes_per_day))
  "{date} {hours_and_minutes(minute.floor_mod(minutes_per_day))}"
}

fn hours_and_minutes(minutes: Size) -> Text {
  "{(minutes / 60).zero_pad(2)}:{(minutes % 60).zero_pad(2)}"
}

expect label(0) == "1970-01-01 00:00"
expect label(-1) == "1969-12-31 23:59"
expect label(1440 + 65) == "1970-01-02 01:05"
