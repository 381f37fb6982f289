// The grower's table of sunrises and sunsets: CSV, with a row for each day.
import csv
import time
import ./minutes { hours_and_minutes, minutes_per_day, parse_time }
import ./reading { Mistake, unexpected }

// Minutes after the midnight that begins the row's date. In a northern summer the sun can set after
// the next midnight, which the table writes as 24:03.
pub type SunTime = Int where 0 <= it < 2 * minutes_per_day

// An earlier sunset is taken for a mistake, such as 8:45 for 20:45, or 00:03 for 24:03.
const earliest_sunset = 10 * 60
pub type Sunset = Int where earliest_sunset <= it < 2 * minutes_per_day

// Near the poles, a day may have no sunrise or no sunset.
pub data SunDay { sunrise: SunTime?, sunset: Sunset? }

// `days` are consecutive, and begin on `first`.
pub type SunTable { pub readonly first: time.Date, pub readonly days: List<SunDay> }
  where days.size > 0
  // No sunset comes after the next day's sunrise. The day after the table is like its last.
  claim every i in 1..@days.size { sets_by_sunrise(@days[i - 1], @days[i]) }
  claim sets_by_sunrise(@days[@days.size - 1], @days[@days.size - 1])

spec fn sets_by_sunrise(day: SunDay, next: SunDay) -> Bool {
  if day.sunset is some(sets) and next.sunrise is some(rises) {
    sets <= 24 * 60 + rises
  } else {
    true
  }
}

const columns: [Str; 3] = ["date", "sunrise", "sunset"]
const separators: [csv.Separator; 4] = [',', ';', '\t', '|']

spec fn row_count(lines: [Str]) -> Int { lines.count(line => not line.is_empty()) }

pub fn parse(text: Str) -> SunTable {
  // No line is passed over. There's a day for each one, other than blanks and the headings.
  claim if succeeds { row_count(text.lines()) == 1 + result.days.size }

  read_rows(text) catch csv.ParseError(error) {
    place = if error.kind is :unclosed_quote { " on this line" } else { "" }
    fail Mistake { line: error.line, message: "{error.kind.message()}{place}" }
  }
}

fn read_rows(text: Str) -> SunTable {
  claim if succeeds { row_count(text.lines()) == 1 + result.days.size }

  var reader = Reader.new(text, separator_of(text))
  for column in columns {
    copies = reader.headings.count(heading => heading == column)
    if copies == 0 {
      fail Mistake { line: none, message: "the table's first row has no \"{column}\" heading" }
    }

    if copies > 1 {
      fail csv.ParseError { line: reader.line, kind: :duplicate_column }
    }
  }

  if not reader.next() {
    fail Mistake { line: none, message: "the table has no days" }
  }

  first = read_date(reader)
  var days: List<SunDay> = [read_day(reader)]
  var previous = first, previous_line = reader.line
  while reader.next() {
    invariant reader.lines == text.lines() and reader.rows_read() == 1 + days.size

    date = read_date(reader)
    if time.days_between(previous, date) != 1 {
      fail unexpected(reader.line, "the day after {previous}", "{date}")
    }

    day = read_day(reader)
    check_night(previous_line, days[days.size - 1], day, "the next row's sunrise")
    days.push(day)
    (previous, previous_line) = (date, reader.line)
  }

  last = days[days.size - 1]
  check_night(previous_line, last, last, "a day after this last row's sunrise")
  SunTable { first, days }
}

// Fails if the sunset of `day`, which is on `line`, comes after the sunrise of `next`.
fn check_night(line: Size, day: SunDay, next: SunDay, sunrise_name: Str) {
  if day.sunset is some(sets) and next.sunrise is some(rises) and sets > rises + minutes_per_day {
    wanted = "a sunset no later than {sunrise_name} at {hours_and_minutes(rises)}"
    fail unexpected(line, wanted, hours_and_minutes(sets))
  }
}

// Returns the separator that gives the most of our headings, whatever the other columns hold. If
// none gives any, the likeliest one gets the grower the right message.
fn separator_of(text: Str) -> csv.Separator {
  likeliest = csv.guess_separator(text)
  separators.max_by(separator => (headings_found(text, separator), separator == likeliest))
    else panic("the list isn't empty")
}

fn headings_found(text: Str, separator: csv.Separator) -> Int {
  reader = Reader.new(text, separator) catch error {
    // With the wrong separator, a quoted heading isn't valid CSV. But none can close an open quote.
    if error.kind is :unclosed_quote { fail error }
    return 0
  }

  columns.count(column => reader.headings.any(heading => heading == column))
}

// Finds cells by their headings. Unlike `csv.named_reader`, it lets a heading be repeated, and
// reads each line by itself, so that a quote can't take in the rows below it.
// `line` is the number of the last line that was read, and `row` has its cells.
type Reader {
  lines: List<Str>,
  separator: csv.Separator,
  headings: List<Text> = [],
  line: Size = 0,
  row: List<Text> = [],
} where line <= lines.size

spec fn Reader.rows_read(self) -> Int { row_count(@lines[..@line]) }

fn Reader.new(text: Str, separator: csv.Separator) -> Reader {
  var reader = Reader { lines: text.lines(), separator }
  if reader.next_line() {
    reader.headings = reader.row.map(name => name.trim().lower_ascii())
  }

  reader
}

fn Reader.next(edit self) -> Bool {
  if not @next_line() { return false }
  if @row.size != @headings.size { fail csv.ParseError { line: @line, kind: :wrong_cell_count } }

  true
}

// Reads the next line that isn't empty. Returns false if there's none.
fn Reader.next_line(edit self) -> Bool {
  claim if succeeds {
    @rows_read() == (old self).rows_read() + if result { 1 } else { 0 }
  }

  claim if succeeds and not result { @line == @lines.size }

  while @line < @lines.size {
    source = @lines[@line]
    @line += 1
    if source.is_empty() { continue }

    // `csv.reader` would allow a byte-order mark on every line.
    var cells = csv.reader_with_blank_lines(source, @separator)
    _ = cells.next() catch error { fail csv.ParseError { ..error, line: @line } }
    @row = cells.row
    return true
  }

  false
}

fn Reader.cell(self, column: Str) -> Text {
  index = @headings.find_where(heading => heading == column) else panic("the headings were checked")
  @row[index].trim()
}

fn read_date(reader: Reader) -> time.Date {
  text = reader.cell("date")
  time.Date.parse(text) else fail unexpected(reader.line, "a date such as 2027-03-01", text)
}

fn read_day(reader: Reader) -> SunDay {
  sunrise = read_time(reader, "sunrise", minutes_per_day, "00:00 to 23:59")
  sunset = read_sunset(reader)

  // We don't guess, since this could as well be swapped columns or a 12-hour clock.
  if sunrise is some(rises) and sunset is some(sets) and sets <= rises {
    wanted = "a sunset after sunrise (write 18:30 for 6:30 pm, and 24:10 for ten past midnight)"
    fail unexpected(reader.line, wanted, reader.cell("sunset"))
  }

  SunDay { sunrise, sunset }
}

fn read_sunset(reader: Reader) -> Sunset? {
  minutes = try read_time(reader, "sunset", 2 * minutes_per_day, "10:00 to 47:59")
  if minutes >= earliest_sunset { return minutes }
  advice = "use the 24-hour clock, and 24:03 for a sunset after midnight"
  fail unexpected(reader.line, "a sunset at 10:00 or later ({advice})", reader.cell("sunset"))
}

fn read_time(reader: Reader, column: Str, end: Int, range: Str) -> SunTime? {
  require end <= 2 * minutes_per_day

  text = reader.cell(column)
  if text == "none" { return none }
  if parse_time(text) is some(minutes) and minutes < end { return minutes }
  fail unexpected(reader.line, "a {column} from {range}, or none", text)
}
