// Lays a schedule over the days of a sun table.
import ./curve { Curve }
import ./due {
  anchor_time, begins_too_early, each_is_due_once, has_rule_to_begin_with, is_day, is_due,
  is_usual_start, midnight, starts_on, time_due, usual_time, wins,
}
import ./firing { Firing, Start }
import ./minutes { Minute, minutes_per_day }
import ./ramp { Ramp }
import ./reading { Mistake }
import ./schedule { Rule, Schedule }
import ./sun_table { SunTable }
import ./wall_clock { Reading, WallClock }

// The curve has a setpoint for each minute in `start..end`, which are the table's days.
pub type Plan {
  pub readonly start: Minute,
  pub readonly end: Minute,
  pub readonly curve: Curve,
  pub readonly clock: WallClock,
}
  claim @curve.has_begun(@start)

// Whether this is the plan that README.md gives for a schedule and a table.
pub spec fn Plan.follows(self, schedule: Schedule, sun: SunTable) -> Bool {
  identical(@clock, schedule.clock)
    and @clock.first_reaches(midnight(sun, 0), @start)
    and @clock.finally_passes(midnight(sun, sun.days.size), @end)
    and misses_no_rule(@curve, schedule, sun)
    and every ramp in @curve.ramps { is_asked_for(ramp, schedule, sun) }
}

// Whether each rule is due on each day that it should start on, and a ramp starts in that minute.
spec fn misses_no_rule(curve: Curve, schedule: Schedule, sun: SunTable) -> Bool {
  every row: Int {
    every rule in schedule.rules {
      if is_day(sun, row) and starts_on(schedule, sun, rule, row) {
        any ramp in curve.ramps { is_due(schedule, sun, rule, row, ramp.start) }
      }
    }
  }
}

// Whether the ramp has the target and the length of the rule that wins its first minute.
spec fn is_asked_for(ramp: Ramp, schedule: Schedule, sun: SunTable) -> Bool {
  any row: Int {
    is_day(sun, row) and any rule in schedule.rules {
      wins(schedule, sun, rule, row, ramp.start)
        and ramp.target == rule.target
        and ramp.length == rule.ramp
    }
  }
}

// Rules also fire for this many days on each side of the table. The days before it decide what's in
// force at its first midnight, and a rule of the day after it can start early enough to fall on its
// last evening.
const margin_days = 7

pub fn Plan.new(schedule: Schedule, sun: SunTable) -> Plan {
  claim if succeeds { result.follows(schedule, sun) }
  claim succeeds == (not begins_too_early(schedule, sun) and has_rule_to_begin_with(schedule, sun))

  // A rule with a clock time on the day before the table is always enough, as the message says.
  spec eve = sun.first.day_number() - 1
  claim every rule in schedule.rules {
    if rule.anchor is :clock(_) and schedule.is_in_stage(rule, eve) {
      succeeds or begins_too_early(schedule, sun)
    }
  }

  if schedule.opening_stage() is some(stage) and sun.first < stage.date {
    message = "the table begins on {sun.first}, before this first stage. "
      + "Add rules above this line, or begin the stage earlier"
    fail Mistake { line: stage.line, message }
  }

  clock = schedule.clock
  start = clock.reaches(reading_on(sun, 0, 0))
  end = clock.passes(reading_on(sun, sun.days.size, 0))
  curve = curve_of(schedule, sun)
  if not curve.has_begun(start) {
    proof each_is_due_once(schedule, sun)

    // A clock rule would have started on the day before the table.
    prove every rule in schedule.rules {
      if rule.anchor is :clock(_) and schedule.is_in_stage(rule, eve) {
        any ramp in curve.ramps { is_due(schedule, sun, rule, -1, ramp.start) }
      }
    }

    fail nothing_to_begin_with(schedule, sun)
  }

  Plan { start, end, curve, clock }
}

// With stages, a clock rule only helps if it's in the right one.
fn nothing_to_begin_with(schedule: Schedule, sun: SunTable) -> Mistake {
  message = if schedule.stages.is_empty() {
    "no rule starts on {sun.first}, so there's no setpoint to begin with. "
      + "Add a rule with a clock time, or begin the table earlier"
  } else {
    "no rule starts before {sun.first}, so there's no setpoint to begin with. "
      + "Add a rule with a clock time to the stage for the day before, or begin the table earlier"
  }

  Mistake { line: none, message }
}

fn curve_of(schedule: Schedule, sun: SunTable) -> Curve {
  claim misses_no_rule(result, schedule, sun)
  claim every ramp in result.ramps { is_asked_for(ramp, schedule, sun) }

  proof each_is_due_once(schedule, sun)
  Curve.new(firings_of(schedule, sun))
}

spec fn is_firing_of(
  firing: Firing,
  schedule: Schedule,
  sun: SunTable,
  rule: Rule,
  row: Int,
) -> Bool {
  Start { minute, rank } = firing.start
  is_due(schedule, sun, rule, row, minute)
    and rank == time_due(schedule, sun, rule, row, minute) - schedule.clock.shows(minute)
    and firing.line == rule.line
    and firing.target == rule.target
    and firing.ramp == rule.ramp
}

fn firings_of(schedule: Schedule, sun: SunTable) -> List<Firing> {
  // Each rule fires on each day that it should start on, and nothing else does.
  claim every row: Int {
    every rule in schedule.rules {
      if is_day(sun, row) and starts_on(schedule, sun, rule, row) {
        any firing in result { is_firing_of(firing, schedule, sun, rule, row) }
      }
    }
  }

  claim every firing in result {
    any row: Int {
      is_day(sun, row)
        and any rule in schedule.rules { is_firing_of(firing, schedule, sun, rule, row) }
    }
  }

  var firings = List<Firing>()
  for row in -margin_days..sun.days.size + margin_days {
    firings.append(firings_on(schedule, sun, row))
  }

  firings
}

fn firings_on(schedule: Schedule, sun: SunTable, row: Int) -> List<Firing> {
  claim every rule in schedule.rules {
    if starts_on(schedule, sun, rule, row) {
      any firing in result { is_firing_of(firing, schedule, sun, rule, row) }
    }
  }

  claim every firing in result {
    any rule in schedule.rules { is_firing_of(firing, schedule, sun, rule, row) }
  }

  rules = schedule.rules_on(sun.first.day_number() + row)
  rules.filter_map(rule => firing_of(schedule, sun, rule, row))
}

fn reading_on(sun: SunTable, row: Int, minutes: Int) -> Reading {
  Reading { minutes: (sun.first.day_number() + row) * minutes_per_day + minutes }
}

// Returns none if the day doesn't have the sunrise or sunset that the rule is tied to, unless the
// rule has a limit.
fn firing_of(schedule: Schedule, sun: SunTable, rule: Rule, row: Int) -> Firing? {
  proved require schedule.is_in_stage(rule, sun.first.day_number() + row)
  claim (result is not none) == starts_on(schedule, sun, rule, row)
  claim if result is some(firing) { is_firing_of(firing, schedule, sun, rule, row) }

  // Limits keep to the clock on the rule's own date, even beyond the table.
  clock = schedule.clock
  earliest = rule.limits.not_before.map(time => start_at(clock, reading_on(sun, row, time), 0))
  latest = rule.limits.not_after.map(time => start_at(clock, reading_on(sun, row, time), 0))

  var start = usual_start(clock, sun, rule, row) else try start_without_sun(earliest, latest)
  if earliest is some(limit) and start < limit { start = limit }
  if latest is some(limit) and start > limit { start = limit }

  Firing { start, line: rule.line, target: rule.target, ramp: rule.ramp }
}

// A rule waits for its sunrise or sunset until its `not after` time, so on a day that has none,
// that's when it starts. Without that limit it would wait forever, so `not before` stands in.
fn start_without_sun(earliest: Start?, latest: Start?) -> Start? { latest else earliest }

// Returns when the rule would start if it had no limits.
fn usual_start(clock: WallClock, sun: SunTable, rule: Rule, row: Int) -> Start? {
  claim (result is none) == (anchor_time(rule, sun, row) is none)
  claim if result is some(start) {
    is_usual_start(clock, sun, rule, row, start.minute)
      and start.rank == usual_time(clock, sun, rule, row, start.minute) - clock.shows(start.minute)
  }

  // Beyond the table, the nearest row's sun comes round every 24 real hours, on any clock.
  nearest = row.clamp(0, sun.days.size - 1)
  day = sun.days[nearest]
  beyond = (row - nearest) * minutes_per_day
  (due, offset): (Reading, Int) = match rule.anchor {
    :clock(time) => (reading_on(sun, row, time), 0)
    :sun(:sunrise, offset) => (reading_on(sun, nearest, try day.sunrise), beyond + offset)
    :sun(:sunset, offset) => (reading_on(sun, nearest, try day.sunset), beyond + offset)
  }

  start_at(clock, due, offset)
}

fn start_at(clock: WallClock, due: Reading, offset: Int) -> Start {
  reached = clock.reaches(due)

  // An offset is in real minutes, so it never lands on a skipped time. It can carry the rule into
  // the day before or after.
  rank = if offset == 0 { due.minutes - clock.reading_at(reached).minutes } else { 0 }
  Start { minute: reached + offset, rank }
}
