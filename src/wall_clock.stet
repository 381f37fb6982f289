// The grower's clock, which may skip an hour or repeat one for daylight saving. Ramps and offsets
// run on real minutes, and this module converts between those and what the clock shows.
import tzdata
import zone
import ./minutes { Minute }

// What a clock shows, as minutes after it showed the start of 1970. This is a separate type, so
// that it can't be mistaken for a real minute.
pub data Reading { minutes: Int }

pub type WallClock = steady | zoned(zone.Zone)

pub fn WallClock.named(name: Str) -> WallClock? { :zoned(try tzdata.load(name)) }

// The furthest from UTC, in minutes, that `zone.OffsetSeconds` lets any zone be.
const widest_offset = 10_200

fn moment(minute: Minute) -> Moment { Moment.from_seconds(minute * 60) }

// What the clock shows at `minute`, as the minutes of a Reading.
pub spec fn WallClock.shows(self, minute: Minute) -> Int {
  match self {
    :steady => minute
    :zoned(place) => {
      (minute * 60 + place.offset_at(Moment.from_seconds(minute * 60)).seconds).floor_div(60)
    }
  }
}

// Whether `minute` is the first at which the clock shows `time` or anything later.
pub spec fn WallClock.first_reaches(self, time: Int, minute: Minute) -> Bool {
  @shows(minute) >= time and every earlier: Minute {
    if earlier < minute { @shows(earlier) < time }
  }
}

// Whether `minute` comes straight after the last at which the clock shows anything before `time`.
pub spec fn WallClock.finally_passes(self, time: Int, minute: Minute) -> Bool {
  every other: Minute {
    if other >= minute { @shows(other) >= time } else { other < minute - 1 or @shows(other) < time }
  }
}

// Returns how many minutes the clock is ahead of UTC. Before 1972 some zones had seconds in their
// offsets, which a clock that shows only minutes drops.
pub fn WallClock.offset_at(self, minute: Minute) -> Int {
  match self {
    :steady => 0
    :zoned(place) => place.offset_at(moment(minute)).seconds.floor_div(60)
  }
}

pub fn WallClock.reading_at(self, minute: Minute) -> Reading {
  claim result.minutes == @shows(minute)

  Reading { minutes: minute + @offset_at(minute) }
}

// Returns the first minute at which the clock shows `reading` or anything later. So a time that it
// repeats is reached just once, and a time that it skips is reached as it jumps.
pub fn WallClock.reaches(self, reading: Reading) -> Minute {
  claim @first_reaches(reading.minutes, result)

  :zoned(place) = self else return reading.minutes

  var since: Minute = reading.minutes - widest_offset
  loop {
    invariant every earlier: Minute {
      if earlier < since { @shows(earlier) < reading.minutes }
    }

    minute = max(since, reading.minutes - @offset_at(since))
    change = place.next_change(moment(since)) else return minute
    since = change.seconds().ceil_div(60)
    if minute < since { return minute }
  }
}

// Returns the minute from which the clock never again shows a time before `reading`. That's when it
// reaches `reading`, unless it then goes back across it.
pub fn WallClock.passes(self, reading: Reading) -> Minute {
  claim @finally_passes(reading.minutes, result)

  if self is :steady { return reading.minutes }

  var minute: Minute = reading.minutes + widest_offset
  while @reading_at(minute - 1).minutes >= reading.minutes { minute -= 1 }

  minute
}
