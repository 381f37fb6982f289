// When a rule is due, in the terms of README.md. Only claims use these definitions, and they're
// kept apart from the code in plan.stet so that one slip can't change both.
import ./ramp { Minute }
import ./schedule { Rule, Schedule }
import ./sun_table { SunTable }

// Days are counted by `row`, which is 0 for the table's first. Rules run for a week on each side.
pub spec fn is_day(sun: SunTable, row: Int) -> Bool { -7 <= row < sun.days.size + 7 }

// What the clock shows at the midnight that begins a day.
pub spec fn midnight(sun: SunTable, row: Int) -> Int { (sun.first.day_number() + row) * 24 * 60 }

spec fn nearest_row(sun: SunTable, row: Int) -> Int { max(0, min(row, sun.days.size - 1)) }

// The time on the clock that a rule counts from, or none if the day has no such sunrise or sunset.
// Beyond the table, a sun rule counts from the nearest row's sunrise or sunset.
pub spec fn anchor_time(rule: Rule, sun: SunTable, row: Int) -> Int? {
  nearest = nearest_row(sun, row)
  match rule.anchor {
    :clock(time) => midnight(sun, row) + time
    :sun(:sunrise, _) => midnight(sun, nearest) + try sun.days[nearest].sunrise
    :sun(:sunset, _) => midnight(sun, nearest) + try sun.days[nearest].sunset
  }
}

// The real minutes from that time to the rule's start, with 24 hours for each day beyond the table.
spec fn offset_of(rule: Rule, sun: SunTable, row: Int) -> Int {
  if rule.anchor is :sun(_, offset) { offset + (row - nearest_row(sun, row)) * 24 * 60 } else { 0 }
}

// Whether `minute` is the rule's offset, in real minutes, from the first minute at which the clock
// reaches that day's anchor.
pub spec fn is_due(
  schedule: Schedule,
  sun: SunTable,
  rule: Rule,
  row: Int,
  minute: Minute,
) -> Bool {
  anchor_time(rule, sun, row) is some(time)
    and Minute.of(minute - offset_of(rule, sun, row)) is some(reached)
    and schedule.clock.first_reaches(time, reached)
}

// The time on the clock that a rule is due for. That's what the clock shows at `minute`, unless it
// has just skipped the rule's time.
pub spec fn time_due(
  schedule: Schedule,
  sun: SunTable,
  rule: Rule,
  row: Int,
  minute: Minute,
) -> Int {
  if offset_of(rule, sun, row) == 0 and anchor_time(rule, sun, row) is some(time) {
    time
  } else {
    schedule.clock.shows(minute)
  }
}

// Whether the rule is due at `minute`, and no other that's due then has a later time, or the same
// time and a later line.
pub spec fn wins(schedule: Schedule, sun: SunTable, rule: Rule, row: Int, minute: Minute) -> Bool {
  time = time_due(schedule, sun, rule, row, minute)
  is_due(schedule, sun, rule, row, minute) and every other_row: Int {
    every other in schedule.rules {
      if is_day(sun, other_row) and is_due(schedule, sun, other, other_row, minute) {
        other_time = time_due(schedule, sun, other, other_row, minute)
        other_time < time or (other_time == time and other.line <= rule.line)
      }
    }
  }
}

// Whether some rule is due by the time that the clock reaches the table's first midnight.
pub spec fn has_rule_to_begin_with(schedule: Schedule, sun: SunTable) -> Bool {
  any row: Int {
    is_day(sun, row) and any rule in schedule.rules {
      any minute: Minute {
        is_due(schedule, sun, rule, row, minute) and every earlier: Minute {
          if earlier < minute { schedule.clock.shows(earlier) < midnight(sun, 0) }
        }
      }
    }
  }
}

// A rule is due just once on a day, even if the clock shows its time twice.
pub proof fn is_due_once(
  schedule: Schedule,
  sun: SunTable,
  rule: Rule,
  row: Int,
  one: Minute,
  other: Minute,
) {
  require is_due(schedule, sun, rule, row, one), is_due(schedule, sun, rule, row, other)
  claim one == other
}
