// When a rule is due, in the terms of README.md. Only claims use these definitions, and they're
// kept apart from the code in plan.stet so that one slip can't change both.
import ./limit { Limit, Limits }
import ./minutes { Minute }
import ./schedule { Rule, Schedule }
import ./sun_table { SunTable }
import ./wall_clock { WallClock }

// Days are counted by `row`, which is 0 for the table's first. Rules run for a week on each side.
pub spec fn is_day(sun: SunTable, row: Int) -> Bool { -7 <= row < sun.days.size + 7 }

// What the clock shows at the midnight that begins a day.
pub spec fn midnight(sun: SunTable, row: Int) -> Int { (sun.first.day_number() + row) * 24 * 60 }

spec fn nearest_row(sun: SunTable, row: Int) -> Int { max(0, min(row, sun.days.size - 1)) }

// The time on the clock that a rule counts from, or none if the day has no such sunrise or sunset.
// Beyond the table, a sun rule counts from the nearest row's sunrise or sunset.
pub spec fn anchor_time(rule: Rule, sun: SunTable, row: Int) -> Int? {
  nearest = nearest_row(sun, row)
  match rule.anchor {
    :clock(time) => midnight(sun, row) + time
    :sun(:sunrise, _) => midnight(sun, nearest) + try sun.days[nearest].sunrise
    :sun(:sunset, _) => midnight(sun, nearest) + try sun.days[nearest].sunset
  }
}

// The real minutes from that time to the rule's start, with 24 hours for each day beyond the table.
spec fn offset_of(rule: Rule, sun: SunTable, row: Int) -> Int {
  if rule.anchor is :sun(_, offset) { offset + (row - nearest_row(sun, row)) * 24 * 60 } else { 0 }
}

// Whether the day is in the rule's stage, and has its anchor or a limit to stand for it.
pub spec fn starts_on(schedule: Schedule, sun: SunTable, rule: Rule, row: Int) -> Bool {
  schedule.is_in_stage(rule, sun.first.day_number() + row)
    and (anchor_time(rule, sun, row) is not none
      or rule.limits.not_before is not none
      or rule.limits.not_after is not none)
}

// Whether `minute` is the rule's offset, in real minutes, from the first minute at which the clock
// reaches that day's anchor.
pub spec fn is_usual_start(
  clock: WallClock,
  sun: SunTable,
  rule: Rule,
  row: Int,
  minute: Minute,
) -> Bool {
  anchor_time(rule, sun, row) is some(time)
    and Minute.of(minute - offset_of(rule, sun, row)) is some(reached)
    and clock.first_reaches(time, reached)
}

// Whether there's such a limit, and it falls in `minute`, as a rule with that time would.
pub spec fn falls_in(
  clock: WallClock,
  sun: SunTable,
  limit: Limit?,
  row: Int,
  minute: Minute,
) -> Bool {
  limit is some(time) and clock.first_reaches(midnight(sun, row) + time, minute)
}

spec fn is_within_limits(
  clock: WallClock,
  sun: SunTable,
  rule: Rule,
  row: Int,
  minute: Minute,
) -> Bool {
  (every earliest: Minute {
    if falls_in(clock, sun, rule.limits.not_before, row, earliest) { earliest <= minute }
  })
    and every latest: Minute {
      if falls_in(clock, sun, rule.limits.not_after, row, latest) { minute <= latest }
    }
}

// Whether the rule has waited until `minute` for its `not before` time, or has nothing else to go
// by that day.
spec fn is_held_back(
  clock: WallClock,
  sun: SunTable,
  rule: Rule,
  row: Int,
  minute: Minute,
) -> Bool {
  has_nothing_else = anchor_time(rule, sun, row) is none and rule.limits.not_after is none
  falls_in(clock, sun, rule.limits.not_before, row, minute)
    and (has_nothing_else or any usual: Minute {
      is_usual_start(clock, sun, rule, row, usual) and usual < minute
    })
}

// Whether the rule's `not after` time has come at `minute`, and its usual start is later or never.
spec fn is_brought_forward(
  clock: WallClock,
  sun: SunTable,
  rule: Rule,
  row: Int,
  minute: Minute,
) -> Bool {
  falls_in(clock, sun, rule.limits.not_after, row, minute) and every usual: Minute {
    if is_usual_start(clock, sun, rule, row, usual) { minute < usual }
  }
}

// On the days of its stage, a rule is due at its usual start, or else at the limit that it's
// outside.
pub spec fn is_due(
  schedule: Schedule,
  sun: SunTable,
  rule: Rule,
  row: Int,
  minute: Minute,
) -> Bool {
  opaque
  clock = schedule.clock
  starts_on(schedule, sun, rule, row)
    and ((is_usual_start(clock, sun, rule, row, minute)
        and is_within_limits(clock, sun, rule, row, minute))
      or is_held_back(clock, sun, rule, row, minute)
      or is_brought_forward(clock, sun, rule, row, minute))
}

// The time on the clock that a rule's usual start at `minute` is for. That's what the clock shows,
// unless it has just skipped the rule's time.
pub spec fn usual_time(
  clock: WallClock,
  sun: SunTable,
  rule: Rule,
  row: Int,
  minute: Minute,
) -> Int {
  if offset_of(rule, sun, row) == 0 and anchor_time(rule, sun, row) is some(time) {
    time
  } else {
    clock.shows(minute)
  }
}

// The time on the clock that a rule is due for: its usual one, kept within its limits.
pub spec fn time_due(
  schedule: Schedule,
  sun: SunTable,
  rule: Rule,
  row: Int,
  minute: Minute,
) -> Int {
  opaque
  clock = schedule.clock
  Limits { not_before, not_after } = rule.limits
  var time = usual_time(clock, sun, rule, row, minute)
  if not_before is some(limit) and falls_in(clock, sun, not_before, row, minute) {
    if is_held_back(clock, sun, rule, row, minute) { return midnight(sun, row) + limit }
    time = max(time, midnight(sun, row) + limit)
  }

  if not_after is some(limit) and falls_in(clock, sun, not_after, row, minute) {
    if is_brought_forward(clock, sun, rule, row, minute) { return midnight(sun, row) + limit }
    time = min(time, midnight(sun, row) + limit)
  }

  time
}

// Whether the rule is due at `minute`, and no other that's due then has a later time, or the same
// time and a later line.
pub spec fn wins(schedule: Schedule, sun: SunTable, rule: Rule, row: Int, minute: Minute) -> Bool {
  time = time_due(schedule, sun, rule, row, minute)
  is_due(schedule, sun, rule, row, minute) and every other_row: Int {
    every other in schedule.rules {
      if is_day(sun, other_row) and is_due(schedule, sun, other, other_row, minute) {
        other_time = time_due(schedule, sun, other, other_row, minute)
        other_time < time or (other_time == time and other.line <= rule.line)
      }
    }
  }
}

// Whether the table begins before the date of a first stage that has no rule above it.
pub spec fn begins_too_early(schedule: Schedule, sun: SunTable) -> Bool {
  schedule.opens_with_from() and sun.first.day_number() < schedule.stages[0].date.day_number()
}

// Whether some rule is due by the time that the clock reaches the table's first midnight.
pub spec fn has_rule_to_begin_with(schedule: Schedule, sun: SunTable) -> Bool {
  any row: Int {
    is_day(sun, row) and any rule in schedule.rules {
      any minute: Minute {
        is_due(schedule, sun, rule, row, minute) and every earlier: Minute {
          if earlier < minute { schedule.clock.shows(earlier) < midnight(sun, 0) }
        }
      }
    }
  }
}

// A rule is due just once on a day, even if the clock shows its time twice.
pub proof fn is_due_once(
  schedule: Schedule,
  sun: SunTable,
  rule: Rule,
  row: Int,
  one: Minute,
  other: Minute,
) {
  require is_due(schedule, sun, rule, row, one), is_due(schedule, sun, rule, row, other)
  claim one == other
}

// `is_due_once` for every rule and day, so that other proofs needn't look inside `is_due`.
pub proof fn each_is_due_once(schedule: Schedule, sun: SunTable) {
  claim every rule in schedule.rules {
    every row: Int {
      every one: Minute {
        if is_due(schedule, sun, rule, row, one) {
          starts_on(schedule, sun, rule, row) and every other: Minute {
            if is_due(schedule, sun, rule, row, other) { one == other }
          }
        }
      }
    }
  }
}
