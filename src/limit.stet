// How early and how late a rule that's tied to the sun may start.
import ./minutes { ClockTime, minutes_per_day }

// A time on the clock, as minutes after the midnight that begins the rule's day. It may fall on the
// day before that, or the day after.
pub type Limit = Int where -minutes_per_day <= it < 2 * minutes_per_day

pub data Limits { not_before: Limit? = none, not_after: Limit? = none }
  where are_in_order(not_before, not_after)

pub fn are_in_order(not_before: Limit?, not_after: Limit?) -> Bool {
  if not_before is some(earliest) and not_after is some(latest) { earliest <= latest } else { true }
}

// A limit's day and range are chosen as if the sun always rose and set at these times.
pub const typical_sunrise = 6 * 60
pub const typical_sunset = 18 * 60

// Where a rule would start on such a day. Its offset may be up to a day either way.
pub type TypicalStart = Int
  where typical_sunrise - minutes_per_day <= it <= typical_sunset + minutes_per_day

// How far a limit may be from its rule's typical start. That's under 6 hours, so a time that's 12
// hours off one that's allowed is never allowed too.
const reach = 6 * 60 - 1

// Returns the earliest and the latest limit that a rule may have.
pub fn range_around(typical: TypicalStart) -> (Limit, Limit) { (typical - reach, typical + reach) }

// Returns the limit that a time of day stands for, or none if it's outside the rule's range.
pub fn near(typical: TypicalStart, time_of_day: ClockTime) -> Limit? {
  claim if result is some(limit) {
    limit.floor_mod(24 * 60) == time_of_day and (limit - typical).abs() < 6 * 60
  }

  claim every other: Int {
    if other.floor_mod(24 * 60) == time_of_day and (other - typical).abs() < 6 * 60 {
      result is some(limit) and limit == other
    }
  }

  (earliest, latest) = range_around(typical)
  minutes = earliest + (time_of_day - earliest).floor_mod(minutes_per_day)
  if minutes <= latest { minutes } else { none }
}

// If a limit is accepted, the same limit written 12 hours off is refused.
pub proof fn refuses_one_of_am_and_pm(typical: TypicalStart, morning: ClockTime) {
  require morning < 12 * 60
  claim near(typical, morning) is none or near(typical, morning + 12 * 60) is none
}
