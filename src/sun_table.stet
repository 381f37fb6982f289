// The grower's table of sunrises and sunsets: CSV, with a row for each day.
import csv
import time
import ./ramp { minutes_per_day }
import ./reading { Mistake, parse_time, unexpected }

// Minutes after the midnight that begins the row's date. In a northern summer the sun can set after
// the next midnight, which the table writes as 24:03.
pub type SunTime = Int where 0 <= it < 2 * minutes_per_day

// An earlier sunset is taken for a mistake, such as 8:45 for 20:45, or 00:03 for 24:03.
const earliest_sunset = 10 * 60
pub type Sunset = Int where earliest_sunset <= it < 2 * minutes_per_day

// Near the poles, a day may have no sunrise or no sunset.
pub data SunDay { sunrise: SunTime?, sunset: Sunset? }

// `days` are consecutive, and begin on `first`.
pub data SunTable { first: time.Date, days: List<SunDay> } where days.size > 0

const columns: [Str; 3] = ["date", "sunrise", "sunset"]
const separators: [csv.Separator; 4] = [',', ';', '\t', '|']

pub fn parse(text: Str) -> SunTable {
  // No line is passed over. There's a day for each one, other than blanks and the headings.
  claim if succeeds {
    text.lines().count(line => not line.is_empty()) == 1 + result.days.size
  }

  read_rows(text) catch csv.ParseError(error) {
    fail Mistake { line: error.line, message: "{error.kind.message()}" }
  }
}

fn read_rows(text: Str) -> SunTable {
  var reader = Reader.new(text, separator_of(text))
  for column in columns {
    copies = reader.headings.count(heading => heading == column)
    if copies == 0 {
      fail Mistake { line: none, message: "the table's first row has no \"{column}\" heading" }
    }

    if copies > 1 {
      fail csv.ParseError { line: reader.line(), kind: :duplicate_column }
    }
  }

  if not reader.next() {
    fail Mistake { line: none, message: "the table has no days" }
  }

  first = read_date(reader)
  var days: List<SunDay> = [read_day(reader)]
  var previous = first
  while reader.next() {
    date = read_date(reader)
    if time.days_between(previous, date) != 1 {
      fail unexpected(reader.line(), "the day after {previous}", "{date}")
    }

    days.push(read_day(reader))
    previous = date
  }

  SunTable { first, days }
}

// Returns the separator that gives the most of our headings, whatever the other columns hold. If
// none gives any, the likeliest one gets the grower the right message.
fn separator_of(text: Str) -> csv.Separator {
  likeliest = csv.guess_separator(text)
  separators.max_by(separator => (headings_found(text, separator), separator == likeliest))
    else panic("the list isn't empty")
}

fn headings_found(text: Str, separator: csv.Separator) -> Int {
  // With the wrong separator, a quoted heading isn't valid CSV.
  reader = Reader.new(text, separator) catch _ { return 0 }
  columns.count(column => reader.headings.any(heading => heading == column))
}

// Finds cells by their headings. Unlike `csv.named_reader`, it lets a heading be repeated.
type Reader { rows: csv.Reader, headings: List<Text> }

fn Reader.new(text: Str, separator: csv.Separator) -> Reader {
  var rows = csv.reader(text, separator)
  headings = if rows.next() { rows.row.map(name => name.trim().lower_ascii()) } else { [] }
  Reader { rows, headings }
}

fn Reader.next(edit self) -> Bool {
  if not @rows.next() { return false }
  if @rows.row.size != @headings.size {
    fail csv.ParseError { line: @line(), kind: :wrong_cell_count }
  }

  true
}

fn Reader.line(self) -> Size { @rows.line }

fn Reader.cell(self, column: Str) -> Text {
  index = @headings.find_where(heading => heading == column) else panic("the headings were checked")
  @rows.row[index].trim()
}

fn read_date(reader: Reader) -> time.Date {
  text = reader.cell("date")
  time.Date.parse(text) else fail unexpected(reader.line(), "a date such as 2027-03-01", text)
}

fn read_day(reader: Reader) -> SunDay {
  sunrise = read_time(reader, "sunrise", minutes_per_day)
  sunset = read_sunset(reader)

  // We don't guess, since this could as well be swapped columns or a 12-hour clock.
  if sunrise is some(rises) and sunset is some(sets) and sets <= rises {
    wanted = "a sunset after sunrise (write 18:30 for 6:30 pm, and 24:10 for ten past midnight)"
    fail unexpected(reader.line(), wanted, reader.cell("sunset"))
  }

  SunDay { sunrise, sunset }
}

fn read_sunset(reader: Reader) -> Sunset? {
  minutes = try read_time(reader, "sunset", 2 * minutes_per_day)
  if minutes >= earliest_sunset { return minutes }
  advice = "use the 24-hour clock, and 24:03 for a sunset after midnight"
  fail unexpected(reader.line(), "a sunset at 10:00 or later ({advice})", reader.cell("sunset"))
}

fn read_time(reader: Reader, column: Str, end: Int) -> SunTime? {
  require end <= 2 * minutes_per_day

  text = reader.cell(column)
  if text == "none" { return none }
  if parse_time(text) is some(minutes) and minutes < end { return minutes }
  fail unexpected(reader.line(), "a {column} from 00:00 to {end / 60 - 1}:59, or none", text)
}
