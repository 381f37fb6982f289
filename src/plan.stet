// Lays a schedule over the days of a sun table.
import ./curve { Curve }
import ./firing { Firing }
import ./ramp { Minute, minutes_per_day }
import ./reading { Mistake }
import ./schedule { Rule, Schedule }
import ./sun_table { SunDay, SunTable }
import ./wall_clock { Reading, WallClock }

// The curve has a setpoint for each minute in `start..end`, which are the table's days.
pub type Plan {
  pub readonly start: Minute,
  pub readonly end: Minute,
  pub readonly curve: Curve,
  pub readonly clock: WallClock,
}
  claim @curve.has_begun(@start)

// Rules also fire for this many days on each side of the table, with the nearest row's sun times.
// The days before it decide what's in force at its first midnight, and a rule of the day after it
// can start early enough to fall on its last evening.
const margin_days = 7

pub fn Plan.new(schedule: Schedule, sun: SunTable) -> Plan {
  clock = schedule.clock
  first_day = sun.first.day_number()
  var firings = List<Firing>()
  for row in -margin_days..sun.days.size + margin_days {
    day = sun.days[row.clamp(0, sun.days.size - 1)]
    firings.append(schedule.rules.filter_map(rule => firing_of(rule, clock, first_day + row, day)))
  }

  start = clock.reaches(reading_on(first_day, 0))
  end = clock.passes(reading_on(first_day + sun.days.size, 0))
  curve = Curve.new(firings)
  if not curve.has_begun(start) {
    message = "no rule starts on {sun.first}, so there's no setpoint to begin with. "
      + "Add a rule with a clock time, or begin the table earlier"
    fail Mistake { line: none, message }
  }

  Plan { start, end, curve, clock }
}

fn reading_on(day_number: Int, minutes: Int) -> Reading {
  Reading { minutes: day_number * minutes_per_day + minutes }
}

// Returns none if the day doesn't have the sunrise or sunset that the rule is tied to.
fn firing_of(rule: Rule, clock: WallClock, day_number: Int, day: SunDay) -> Firing? {
  (time, offset): (Int, Int) = match rule.anchor {
    :clock(time) => (time, 0)
    :sun(:sunrise, offset) => (try day.sunrise, offset)
    :sun(:sunset, offset) => (try day.sunset, offset)
  }

  due = reading_on(day_number, time)
  reached = clock.reaches(due)

  // An offset is in real minutes, so it never lands on a skipped time. It can carry the rule into
  // the day before or after.
  delay = if offset == 0 { clock.reading_at(reached).minutes - due.minutes } else { 0 }
  Firing { minute: reached + offset, line: rule.line, target: rule.target, ramp: rule.ramp, delay }
}
