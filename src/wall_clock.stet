// The grower's clock, which may change for daylight saving. Ramps and offsets run on real minutes,
// so only this module knows that a clock can skip an hour or repeat one.
import tzdata
import zone
import ./ramp { Minute, minutes_per_day }

// What a clock shows, as minutes after it showed the start of 1970. This is a separate type, so
// that it can't be mistaken for a real minute.
pub data Reading { minutes: Int }

pub type WallClock = steady | zoned(zone.Zone)

pub fn WallClock.named(name: Str) -> WallClock? { :zoned(try tzdata.load(name)) }

// The furthest from UTC, in minutes, that `zone.OffsetSeconds` lets any zone be.
const widest_offset = 10_200

fn moment(minute: Minute) -> Moment { Moment.from_seconds(minute * 60) }

// Returns how many minutes the clock is ahead of UTC. Before 1972 some zones had seconds in their
// offsets, which a clock that shows only minutes drops.
pub fn WallClock.offset_at(self, minute: Minute) -> Int {
  match self {
    :steady => 0
    :zoned(place) => place.offset_at(moment(minute)).seconds.floor_div(60)
  }
}

pub fn WallClock.reading_at(self, minute: Minute) -> Reading {
  Reading { minutes: minute + @offset_at(minute) }
}

// Returns the first minute at which the clock shows `reading` or anything later. So a time that it
// repeats is reached just once, and a time that it skips is reached as it jumps.
pub fn WallClock.reaches(self, reading: Reading) -> Minute {
  :zoned(place) = self else return reading.minutes

  // No zone is a whole day from UTC, so the clock shows an earlier time here.
  var since: Minute = reading.minutes - minutes_per_day
  loop {
    minute = max(since, reading.minutes - @offset_at(since))
    change = place.next_change(moment(since)) else return minute
    since = change.seconds().ceil_div(60)
    if minute < since { return minute }
  }
}

// Returns the minute from which the clock never again shows a time before `reading`. That's when it
// reaches `reading`, unless it then goes back across it.
pub fn WallClock.passes(self, reading: Reading) -> Minute {
  if self is :steady { return reading.minutes }

  var minute: Minute = reading.minutes + widest_offset
  while @reading_at(minute - 1).minutes >= reading.minutes { minute -= 1 }
  minute
}
