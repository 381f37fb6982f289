// The basics of time, which is counted in whole minutes, and how it's read and written as HH:MM.

pub const minutes_per_day = 24 * 60

// A minute on the one timeline that all days share, counted from the start of 1970. The range has
// room for every date with a four-digit year.
pub type Minute = Int where -5_000_000_000 <= it <= 5_000_000_000

// The length of a ramp or an offset. Rules repeat daily, so neither is longer than a day.
pub type Span = Int where 0 <= it <= minutes_per_day

// A time of day, as minutes after midnight.
pub type ClockTime = Int where 0 <= it < minutes_per_day

// Reads H:MM or HH:MM as minutes after midnight. It's up to the caller how late that may be.
pub fn parse_time(text: Str) -> Size? {
  (hours_text, some(minutes_text)) = text.cut(':') else return none
  if hours_text.size > 2 or minutes_text.size != 2 { return none }
  hours = try hours_text.parse_digits(10)
  minutes = try minutes_text.parse_digits(10)
  if minutes < 60 { Int(hours) * 60 + Int(minutes) } else { none }
}

expect parse_time("00:00") == 0
expect parse_time("6:05") == 365
expect parse_time("24:03") == 1443

expect parse_time(each("", "6", "6:5", ":30", "06:60", "006:00", "06:00:00", "-1:00", "6pm"))
  is none

pub spec fn time_of(minutes: Int) -> [u8] {
  zero_padded(minutes / 60, 2) + [':'] + zero_padded(minutes % 60, 2)
}

pub fn hours_and_minutes(minutes: Size) -> Text {
  claim result == time_of(minutes)

  "{(minutes / 60).zero_pad(2)}:{(minutes % 60).zero_pad(2)}"
}
