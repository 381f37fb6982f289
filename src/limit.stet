// How early and how late a rule that's tied to the sun may start.
import ./minutes { minutes_per_day }

// A time on the clock, as minutes after the midnight that begins the rule's day. It may fall on the
// day before that, or the day after.
pub type Limit = Int where -minutes_per_day <= it < 2 * minutes_per_day

pub data Limits { not_before: Limit? = none, not_after: Limit? = none }
  where are_in_order(not_before, not_after)

pub fn are_in_order(not_before: Limit?, not_after: Limit?) -> Bool {
  if not_before is some(earliest) and not_after is some(latest) { earliest <= latest } else { true }
}

// How far a limit may be from where its rule would typically start. That's under 6 hours, so a time
// that's 12 hours off one that's allowed is never allowed too.
pub const reach = 6 * 60 - 1

// Returns the limit that a time of day stands for, in a rule that would typically start at
// `typical`, or none if it's out of reach. That start is within a day of 06:00 or of 18:00.
pub fn near(typical: Int, time_of_day: Int) -> Limit? {
  require -18 * 60 <= typical <= 42 * 60, 0 <= time_of_day < minutes_per_day

  claim if result is some(limit) {
    limit.floor_mod(24 * 60) == time_of_day and (limit - typical).abs() < 6 * 60
  }

  claim every other: Int {
    if other.floor_mod(24 * 60) == time_of_day and (other - typical).abs() < 6 * 60 {
      result is some(limit) and limit == other
    }
  }

  earliest = typical - reach
  minutes = earliest + (time_of_day - earliest).floor_mod(minutes_per_day)
  if minutes <= typical + reach { minutes } else { none }
}

// If a limit is accepted, the same limit written 12 hours off is refused.
pub proof fn refuses_one_of_am_and_pm(typical: Int, morning: Int) {
  require -18 * 60 <= typical <= 42 * 60, 0 <= morning < 12 * 60
  claim near(typical, morning) is none or near(typical, morning + 12 * 60) is none
}
