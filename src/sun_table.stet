// The grower's table of sunrises and sunsets: CSV, with a row for each day.
import time
import ./csv_reader { Reader, row_count }
import ./minutes { hours_and_minutes, minutes_per_day, parse_time }
import ./reading { Mistake, unexpected }

// Minutes after the midnight that begins the row's date. In a northern summer the sun can set after
// the next midnight, which the table writes as 24:03.
pub type SunTime = Int where 0 <= it < 2 * minutes_per_day

// An earlier sunset is taken for a mistake, such as 8:45 for 20:45, or 00:03 for 24:03.
const earliest_sunset = 10 * 60
pub type Sunset = Int where earliest_sunset <= it < 2 * minutes_per_day

// Near the poles, a day may have no sunrise or no sunset.
pub data SunDay { sunrise: SunTime?, sunset: Sunset? }

// `days` are consecutive, and begin on `first`.
pub type SunTable { pub readonly first: time.Date, pub readonly days: List<SunDay> }
  where days.size > 0
  // No sunset comes after the next day's sunrise. The day after the table is like its last.
  claim every i in 1..@days.size { sets_by_sunrise(@days[i - 1], @days[i]) }
  claim sets_by_sunrise(@days[@days.size - 1], @days[@days.size - 1])

spec fn sets_by_sunrise(day: SunDay, next: SunDay) -> Bool {
  if day.sunset is some(sets) and next.sunrise is some(rises) {
    sets <= 24 * 60 + rises
  } else {
    true
  }
}

const columns: [Str; 3] = ["date", "sunrise", "sunset"]

pub fn parse(text: Str) -> SunTable {
  // No line is passed over. There's a day for each one, other than blanks and the headings.
  claim if succeeds { row_count(text.lines()) == 1 + result.days.size }

  var reader = Reader.new(text, columns)
  if not reader.next() {
    fail Mistake { line: none, message: "the table has no days" }
  }

  first = read_date(reader)
  var days: List<SunDay> = [read_day(reader)]
  var previous = first, previous_line = reader.line
  while reader.next() {
    invariant reader.lines == text.lines() and reader.rows_read() == 1 + days.size

    date = read_date_after(reader, previous)
    day = read_day(reader)
    check_night(previous_line, days[days.size - 1], day, "the next row's sunrise")
    days.push(day)
    (previous, previous_line) = (date, reader.line)
  }

  last = days[days.size - 1]
  check_night(previous_line, last, last, "a day after this last row's sunrise")
  SunTable { first, days }
}

// Fails if the sunset of `day`, which is on `line`, comes after the sunrise of `next`.
fn check_night(line: Size, day: SunDay, next: SunDay, sunrise_name: Str) {
  if day.sunset is some(sets) and next.sunrise is some(rises) and sets > rises + minutes_per_day {
    wanted = "a sunset no later than {sunrise_name} at {hours_and_minutes(rises)}"
    fail unexpected(line, wanted, hours_and_minutes(sets))
  }
}

fn read_date(reader: Reader) -> time.Date {
  text = reader.cell("date")
  time.Date.parse(text) else fail unexpected(reader.line, "a date such as 2027-03-01", text)
}

fn read_date_after(reader: Reader, previous: time.Date) -> time.Date {
  date = read_date(reader)
  if time.days_between(previous, date) == 1 { return date }
  fail unexpected(reader.line, "the day after {previous}", "{date}")
}

fn read_day(reader: Reader) -> SunDay {
  sunrise = read_time(reader, "sunrise", 0, minutes_per_day - 1)
  sunset = read_sunset(reader)

  // We don't guess, since this could as well be swapped columns or a 12-hour clock.
  if sunrise is some(rises) and sunset is some(sets) and sets <= rises {
    wanted = "a sunset after sunrise (write 18:30 for 6:30 pm, and 24:10 for ten past midnight)"
    fail unexpected(reader.line, wanted, reader.cell("sunset"))
  }

  SunDay { sunrise, sunset }
}

fn read_sunset(reader: Reader) -> Sunset? {
  text = reader.cell("sunset")
  if parse_time(text) is some(minutes) and minutes < earliest_sunset {
    wanted = "a sunset at {hours_and_minutes(earliest_sunset)} or later"
    advice = "use the 24-hour clock, and 24:03 for a sunset after midnight"
    fail unexpected(reader.line, "{wanted} ({advice})", text)
  }

  read_time(reader, "sunset", earliest_sunset, 2 * minutes_per_day - 1)
}

fn read_time(reader: Reader, column: Str, earliest: SunTime, latest: SunTime) -> SunTime? {
  text = reader.cell(column)
  if text == "none" { return none }
  if parse_time(text) is some(minutes) and earliest <= minutes <= latest { return minutes }
  range = "{hours_and_minutes(earliest)} to {hours_and_minutes(latest)}"
  fail unexpected(reader.line, "a {column} from {range}, or none", text)
}
