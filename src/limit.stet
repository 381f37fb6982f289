// How early and how late a rule that's tied to the sun may start.
import ./ramp { minutes_per_day }

// A time on the clock, as minutes after the midnight that begins the rule's day. It may fall on one
// of the two days before that, or of the two after.
pub type Limit = Int where -2 * minutes_per_day <= it < 3 * minutes_per_day

pub data Limits { not_before: Limit? = none, not_after: Limit? = none }
  where are_in_order(not_before, not_after)

pub fn are_in_order(not_before: Limit?, not_after: Limit?) -> Bool {
  if not_before is some(earliest) and not_after is some(latest) { earliest <= latest } else { true }
}

// Returns the limit that a time of day stands for, in a rule that would typically start at
// `typical`.
pub fn nearest_to(typical: Int, time_of_day: Int) -> Limit {
  require -minutes_per_day <= typical <= 2 * minutes_per_day, 0 <= time_of_day < minutes_per_day

  // It's that time of day, and any other is further away, or as near and earlier.
  claim result.floor_mod(24 * 60) == time_of_day
  claim every other: Int {
    if other.floor_mod(24 * 60) == time_of_day {
      (result - typical).abs() < (other - typical).abs()
        or ((result - typical).abs() == (other - typical).abs() and other <= result)
    }
  }

  // Of two that are half a day away, this takes the later.
  latest = typical + minutes_per_day / 2
  latest - (latest - time_of_day).floor_mod(minutes_per_day)
}
