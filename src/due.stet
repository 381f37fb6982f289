// When a rule is due, in the terms of README.md. Only claims use these definitions, and they're
// kept apart from the code in plan.stet so that one slip can't change both.
import ./ramp { Minute }
import ./schedule { Rule, Schedule }
import ./sun_table { SunTable }

// Days are counted by `row`, which is 0 for the table's first. Rules run for a week on each side.
pub spec fn is_day(sun: SunTable, row: Int) -> Bool { -7 <= row < sun.days.size + 7 }

// What the clock shows at the midnight that begins a day.
pub spec fn midnight(sun: SunTable, row: Int) -> Int { (sun.first.day_number() + row) * 24 * 60 }

// The time of day that a rule is tied to, or none if the day has no such sunrise or sunset.
pub spec fn anchor_time(rule: Rule, sun: SunTable, row: Int) -> Int? {
  day = sun.days[max(0, min(row, sun.days.size - 1))]
  match rule.anchor {
    :clock(time) => Int(time)
    :sun(:sunrise, _) => Int(try day.sunrise)
    :sun(:sunset, _) => Int(try day.sunset)
  }
}

pub spec fn offset_of(rule: Rule) -> Int {
  if rule.anchor is :sun(_, offset) { offset } else { 0 }
}

// Whether `minute` is the rule's offset, in real minutes, from the first minute at which the clock
// reaches that day's anchor.
pub spec fn is_due(
  schedule: Schedule,
  sun: SunTable,
  rule: Rule,
  row: Int,
  minute: Minute,
) -> Bool {
  anchor_time(rule, sun, row) is some(time)
    and Minute.of(minute - offset_of(rule)) is some(reached)
    and schedule.clock.first_reaches(midnight(sun, row) + time, reached)
}

// The time on the clock that a rule is due for. That's what the clock shows at `minute`, unless it
// has just skipped the rule's time.
pub spec fn time_due(
  schedule: Schedule,
  sun: SunTable,
  rule: Rule,
  row: Int,
  minute: Minute,
) -> Int {
  if offset_of(rule) == 0 and anchor_time(rule, sun, row) is some(time) {
    midnight(sun, row) + time
  } else {
    schedule.clock.shows(minute)
  }
}

// Whether the rule is due at `minute`, and no other that's due then has a later time, or the same
// time and a later line.
pub spec fn wins(schedule: Schedule, sun: SunTable, rule: Rule, row: Int, minute: Minute) -> Bool {
  time = time_due(schedule, sun, rule, row, minute)
  is_due(schedule, sun, rule, row, minute) and every other_row: Int {
    every other in schedule.rules {
      if is_day(sun, other_row) and is_due(schedule, sun, other, other_row, minute) {
        other_time = time_due(schedule, sun, other, other_row, minute)
        other_time < time or (other_time == time and other.line <= rule.line)
      }
    }
  }
}

// Whether some rule is due by the time that the clock reaches the table's first midnight.
pub spec fn has_rule_to_begin_with(schedule: Schedule, sun: SunTable) -> Bool {
  any row: Int {
    is_day(sun, row) and any rule in schedule.rules {
      any minute: Minute {
        is_due(schedule, sun, rule, row, minute) and every earlier: Minute {
          if earlier < minute { schedule.clock.shows(earlier) < midnight(sun, 0) }
        }
      }
    }
  }
}

// A rule is due just once on a day, even if the clock shows its time twice.
pub proof fn is_due_once(
  schedule: Schedule,
  sun: SunTable,
  rule: Rule,
  row: Int,
  one: Minute,
  other: Minute,
) {
  require is_due(schedule, sun, rule, row, one), is_due(schedule, sun, rule, row, other)
  claim one == other
}
