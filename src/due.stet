// When a rule is due, in the terms of README.md. Only claims use these definitions, and they're
// kept apart from the code in plan.stet so that one slip can't change both.
import ./ramp { Minute }
import ./schedule { Rule, Schedule }
import ./sun_table { SunTable }

// Days are counted by `row`, which is 0 for the table's first. Rules run for a week on each side.
pub spec fn is_day(sun: SunTable, row: Int) -> Bool { -7 <= row < sun.days.size + 7 }

// What the clock shows at the midnight that begins a day.
pub spec fn midnight(sun: SunTable, row: Int) -> Int { (sun.first.day_number() + row) * 24 * 60 }

// The time of day that a rule is tied to, or none if the day has no such sunrise or sunset.
pub spec fn anchor_time(rule: Rule, sun: SunTable, row: Int) -> Int? {
  day = sun.days[max(0, min(row, sun.days.size - 1))]
  match rule.anchor {
    :clock(time) => Int(time)
    :sun(:sunrise, _) => Int(try day.sunrise)
    :sun(:sunset, _) => Int(try day.sunset)
  }
}

pub spec fn offset_of(rule: Rule) -> Int {
  if rule.anchor is :sun(_, offset) { offset } else { 0 }
}

// Whether `minute` is the rule's offset, in real minutes, from the first minute at which the clock
// reaches that day's anchor.
pub spec fn is_due(
  schedule: Schedule,
  sun: SunTable,
  rule: Rule,
  row: Int,
  minute: Minute,
) -> Bool {
  anchor_time(rule, sun, row) is some(time)
    and Minute.of(minute - offset_of(rule)) is some(reached)
    and schedule.clock.first_reaches(midnight(sun, row) + time, reached)
}

// The time on the clock that a rule is due for. That's what the clock shows at `minute`, unless it
// has just skipped the rule's time.
pub spec fn time_due(
  schedule: Schedule,
  sun: SunTable,
  rule: Rule,
  row: Int,
  minute: Minute,
) -> Int {
  if offset_of(rule) == 0 and anchor_time(rule, sun, row) is some(time) {
    midnight(sun, row) + time
  } else {
    schedule.clock.shows(minute)
  }
}

// A rule is due just once on a day, even if the clock shows its time twice.
pub proof fn is_due_once(
  schedule: Schedule,
  sun: SunTable,
  rule: Rule,
  row: Int,
  one: Minute,
  other: Minute,
) {
  require is_due(schedule, sun, rule, row, one), is_due(schedule, sun, rule, row, other)
  claim one == other
}
