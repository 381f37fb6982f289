// Lays a schedule over the days of a sun table.
import time
import ./curve { Curve }
import ./firing { Firing }
import ./ramp { Minute, minutes_per_day }
import ./reading { Mistake }
import ./schedule { Anchor, Schedule }
import ./sun_table { SunDay, SunTable }

// The curve has a setpoint for each minute in `start..end`, which are the table's days.
pub type Plan { pub readonly start: Minute, pub readonly end: Minute, pub readonly curve: Curve }
  claim @curve.has_begun(@start)

// Rules also fire for this many days on each side of the table, with the nearest row's sun times.
// The days before it decide what's in force at its first midnight, and a rule of the day after it
// can start early enough to fall on its last evening.
const margin_days = 7

pub fn Plan.new(schedule: Schedule, sun: SunTable) -> Plan {
  var firings = List<Firing>()
  for row in -margin_days..sun.days.size + margin_days {
    day = sun.days[row.clamp(0, sun.days.size - 1)]
    for rule in schedule.rules {
      minute = falls_at(rule.anchor, midnight(sun.first, row), day) else continue
      firings.push(Firing { minute, line: rule.line, target: rule.target, ramp: rule.ramp })
    }
  }

  start = midnight(sun.first, 0)
  curve = Curve.new(firings)
  if not curve.has_begun(start) {
    message = "no rule starts on {sun.first}, so there's no setpoint to begin with. "
      + "Add a rule with a clock time, or begin the table earlier"
    fail Mistake { line: none, message }
  }

  Plan { start, end: midnight(sun.first, sun.days.size), curve }
}

fn midnight(date: time.Date, days_later: Int) -> Minute {
  (date.day_number() + days_later) * minutes_per_day
}

// An offset can carry an anchor into the day before or the day after. Returns none if the day
// doesn't have the sunrise or sunset that it's tied to.
fn falls_at(anchor: Anchor, day_start: Minute, day: SunDay) -> Minute? {
  match anchor {
    :clock(minutes) => day_start + minutes
    :sun(:sunrise, offset) => day_start + (try day.sunrise) + offset
    :sun(:sunset, offset) => day_start + (try day.sunset) + offset
  }
}
