import csv
import ./helpers { mistake_in }
import ./notation { clock_text }

const headings = "date,sunrise,sunset\n"

test "a table has a row for each day, leap days included" {
  sun = parse("{headings}2028-02-28,07:29,18:17\n2028-02-29,7:27,18:19\n\n2028-03-01,07:25,18:21")
  expect "{sun.first}" == "2028-02-28"
  expect sun.days == [
    SunDay { sunrise: 449, sunset: 1097 },
    SunDay { sunrise: 447, sunset: 1099 },
    SunDay { sunrise: 445, sunset: 1101 },
  ]
}

test "a spreadsheet's export is read by its headings" {
  rows = "\u{feff}Sunset|Note| Date |SUNRISE\r\n18:00|\"windy, wet\"|2027-03-01| 06:00\r\n"
  expect parse(rows.replace("|", each(",", ";", "\t"))).days
    == [SunDay { sunrise: 360, sunset: 1080 }]
}

test "the sun may set after midnight" {
  expect parse("{headings}2027-06-21,02:55,24:03").days == [SunDay { sunrise: 175, sunset: 1443 }]
}

test "a day may have no sunrise or no sunset" {
  expect parse("{headings}2027-05-18,01:05,none\n2027-05-19,none,none").days
    == [SunDay { sunrise: 65, sunset: none }, SunDay { sunrise: none, sunset: none }]
}

test "a day that's missing, repeated or out of order is refused" {
  date = each("2027-03-04", "2027-03-02", "2027-03-01")
  expect mistake_in(parse, "{headings}2027-03-02,06:00,18:00\n{date},06:00,18:00")
    == "3: expected the day after 2027-03-02, but found \"{date}\""
}

test "a bad cell is refused" {
  expect mistake_in(parse, "{headings}2027-02-29,06:00,18:00")
    == `2: expected a date such as 2027-03-01, but found "2027-02-29"`
  expect mistake_in(parse, "{headings}2027-03-01,24:00,25:00")
    == `2: expected a sunrise from 00:00 to 23:59, or none, but found "24:00"`
  expect mistake_in(parse, "{headings}2027-03-01,06:00,48:00")
    == `2: expected a sunset from 10:00 to 47:59, or none, but found "48:00"`
  expect mistake_in(parse, "{headings}2027-03-01,06:00,")
    == "2: expected a sunset from 10:00 to 47:59, or none, but found nothing"
}

test "a sunset has to be after its sunrise" {
  sunset = each("11:00", "10:30", "10:00")
  expect mistake_in(parse, "{headings}2027-03-01,11:00,{sunset}")
    == "2: expected a sunset after sunrise (write 18:30 for 6:30 pm, and 24:10 for ten past "
      + "midnight), but found \"{sunset}\""
}

test "a winter table on the 12-hour clock gets the same advice as a summer one" {
  sunset = each("07:00", "6:30", "00:10")
  expect mistake_in(parse, "{headings}2027-03-01,07:00,{sunset}")
    == "2: expected a sunset at 10:00 or later (use the 24-hour clock, and 24:03 for a sunset "
      + "after midnight), but found \"{sunset}\""
}

test "a table needs its headings, a day and whole rows" {
  expect mistake_in(parse, each("", "2027-03-01,06:00,18:00"))
    == `0: the table's first row has no "date" heading`
  expect mistake_in(parse, "date,sunrise\n") == `0: the table's first row has no "sunset" heading`
  expect mistake_in(parse, headings) == "0: the table has no days"
  expect mistake_in(parse, "{headings}2027-03-01,06:00")
    == "2: a row has a different number of cells than the header"
}

test "every sunrise and sunset is read as its minute" {
  for sunset in 600..2880 {
    sunrise = (sunset - 600) % 1440
    times = [sunrise, sunset].map(at => clock_text(at))
    expect parse("{headings}2027-03-01,{times.join(",")}\n2027-03-02,none,none").days
      == [SunDay { sunrise, sunset }, SunDay { sunrise: none, sunset: none }]
  }
}

test "a table that could be read in two ways is refused" {
  expect mistake_in(parse, "date,sunrise,sunset,Sunrise\n2027-03-01,06:00,18:00,07:00")
    == "1: two columns have the same name"
  expect mistake_in(
    parse,
    "date,sunrise,sunset,note\n2027-03-01,06:00,18:00,\"wet\n2027-03-02,06:00,18:00,",
  ) == "2: a quote isn't closed on this line"
}

test "columns that are ignored may share a heading" {
  expect parse("date,sunrise,sunset,Min,Max,Min,Max\n2027-03-01,06:00,18:00,2,9,60,85").days
    == [SunDay { sunrise: 360, sunset: 1080 }]
}

test "the separator is the one that's between the headings" {
  text = each(
    "date;sunrise;sunset;Wind, rain, fog, hail, snow\n2027-03-01;06:00;18:00;wind, rain",
    "date,\tsunrise,\tsunset\n2027-03-01,\t06:00,\t18:00",
  )

  expect parse(text).days == [SunDay { sunrise: 360, sunset: 1080 }]
}

// Other columns are made of few pieces, so that they often repeat a heading or hold a separator.
table Piece | text: Str {
  word      | "Note"
  comma     | ", "
  semicolon | ";"
  tab       | "\t"
  bar       | "|"
  quote     | "\""
}

type Cell = List<Piece> where it.size <= 8
type Place = Int where 0 <= it <= 3
data OtherColumn { place: Place, heading: Cell, cell: Cell }
type OtherColumns = List<OtherColumn> where it.size <= 6

test "no other column changes how a table is read" (others: OtherColumns, is_padded: Bool) {
  var rows: List<List<Text>> = [
    ["date", "sunrise", "sunset"],
    ["2027-03-01", "06:00", "18:00"],
    ["2027-03-02", "05:58", "none"],
  ]

  separator: csv.Separator = each(',', ';', '\t')
  var writer = csv.Writer.for_programs(separator)
  for index, edit row in rows {
    if is_padded { row = row.map(cell => "\t{cell} ") }
    for other in others {
      pieces = if index == 0 { other.heading } else { other.cell }
      row.insert(other.place, pieces.map(piece => piece.text).join(""))
    }

    writer.write_row(row)
  }

  // The owner allows another separator to be taken, but only if it gives all three headings too.
  text = writer.take_text()
  taken = separator_of(text)
  if taken != separator {
    expect columns.all(column => text.lines()[0].split(taken).any(cell => cell.trim() == column))
    return
  }

  sun = parse(text)
  expect "{sun.first}" == "2027-03-01"
  expect sun.days == [SunDay { sunrise: 360, sunset: 1080 }, SunDay { sunrise: 358, sunset: none }]
}

test "a row with a cell too many is refused" {
  expect mistake_in(parse, "{headings}2027-03-01,06:00,18:00\n2027-03-02,04:00,06:00,18:00")
    == "3: a row has a different number of cells than the header"
}

test "a missing heading is named, with any separator" {
  text = "\"Datum\",\"Aufgang\",\"Untergang\"\n2027-03-01,06:00,18:00"
  expect mistake_in(parse, text.replace(",", each(",", ";", "\t", "|")))
    == `0: the table's first row has no "date" heading`
}

test "a sunset is refused before 10:00 and read from then on, however its row is written" {
  (sunrise, width) = (each("none", "0:00", "5:30", "09:59"), each(1, 2))
  for minutes in 0..2880 {
    sunset = clock_text(minutes, width)
    text = "{headings}2027-06-01,{sunrise},{sunset}\n2027-06-02,none,none"
    if minutes < 600 {
      expect mistake_in(parse, text).starts_with("2: expected a sunset at 10:00 or later")
    } else {
      expect parse(text).days[0].sunset == minutes
    }
  }
}

table Note | text: Str    | is_left_open: Bool {
  plain    | `wet`        | false
  quoted   | `"a,b;c|d"`  | false
  doubled  | `"6"" pots"` | false
  ditto    | `"`          | true
  opened   | `"wet,`      | true
  inches   | `"6""`       | true
}

test "each line gives a day, or the first that leaves a quote open is refused" (
  notes: [Note; 4],
  place: Place,
  is_padded: Bool,
  has_last_ending: Bool,
) {
  (separator, ending) = (each(",", ";", "\t", "|"), each("\n", "\r\n", "\n\n"))
  padding = if is_padded and separator != "\t" { "\t" } else { "" }
  var lines = List<Text>()
  for index, note in notes {
    row = if index == 0 { "date sunrise sunset" } else { "2027-06-0{index} 05:30 20:45" }
    var cells = row.words().map(cell => "{padding}{cell}")
    cells.insert(place, note.text)
    lines.push(cells.join(separator))
  }

  text = lines.join(ending) + if has_last_ending { ending } else { "" }
  if notes.find_where(note => note.is_left_open) is some(index) {
    line = 1 + index * ending.count("\n")
    expect mistake_in(parse, text) == "{line}: a quote isn't closed on this line"
  } else {
    expect parse(text).days.size == 3
  }
}

// The owner has settled that the commas aren't tried as well.
test "a table whose headings are split by both tabs and commas may be read by its tabs" {
  text = "note,\tdate\t,\tsunrise\t,\tsunset\t\nwet,\t2027-06-01\t,\t05:30\t,\t20:45\t\n"
  expect parse(text).days == [SunDay { sunrise: 330, sunset: 1245 }]
  expect mistake_in(parse, "{text}\"a,b;c|d\",\t2027-06-02\t,\t05:30\t,\t20:45\t")
    == "3: there's text after a cell's closing quote"
}

test "a table whose headings are split by both tabs and commas may be read by its commas" {
  text = ", , \tdate\t, , \tsunrise\t, , \tsunset\n, \t2027-03-01\t\t06:00\t\t18:00\n"
    + ", \t2027-03-02\t\t05:58\t\tnone\n"
  expect mistake_in(parse, text) == "2: a row has a different number of cells than the header"
}

test "a byte-order mark is only allowed on the first line" {
  expect parse("{headings}\u{feff}2027-03-01,06:00,18:00") fails Mistake { line: some(2), .. }
}

// A sunset of 24:40 is the same time as the next day's sunrise of 00:40.
type Past = Int where 39 <= it <= 41
data ShortNight { sunrise: Past?, sunset: Past?, is_after_blank: Bool }
type ShortNights = List<ShortNight> where 1 <= it.size <= 5

test "a table is refused at its first sunset that's after the next sunrise, and only then" (
  rows: ShortNights,
) {
  var text = "{headings}", wrong_lines = List<Int>()
  for index, row in rows {
    if row.is_after_blank { text.add("\n") }
    sunrise = row.sunrise.map(past => "00:{past}") else "none"
    sunset = row.sunset.map(past => "24:{past}") else "none"
    text.add("2027-05-1{index},{sunrise},{sunset}\n")

    next = rows.get(index + 1) else row
    if row.sunset is some(sets) and next.sunrise is some(rises) and sets > rises {
      wrong_lines.push(text.count("\n"))
    }
  }

  if wrong_lines.first() is some(line) {
    expect mistake_in(parse, text).starts_with("{line}: expected a sunset no later than ")
  } else {
    expect parse(text).days.size == rows.size
  }
}

test "the message for a sunset after the next sunrise gives both times" {
  expect mistake_in(parse, "{headings}2027-02-27,07:32,38:14\n2027-02-28,07:30,18:16")
    == `2: expected a sunset no later than the next row's sunrise at 07:30, but found "38:14"`
  expect mistake_in(parse, "{headings}2027-02-27,07:32,18:14\n2027-02-28,07:30,31:31\n\n\n")
    == "3: expected a sunset no later than a day after this last row's sunrise at 07:30, "
      + `but found "31:31"`
}

test "a mistake in the next row comes ahead of a late sunset, but not one further down" {
  late = "{headings}2027-02-27,07:32,38:14\n"
  next = each(
    "2027-02-30,07:30,18:16",
    "2027-03-01,07:30,18:16",
    "2027-02-28,7.30,18:16",
    "2027-02-28,07:30,6:16",
    "2027-02-28,11:30,11:16",
    "2027-02-28,07:30",
    `2027-02-28,07:30,"18:16`,
  )

  expect mistake_in(parse, "{late}{next}").starts_with("3: ")
  expect mistake_in(parse, "{late}2027-02-28,07:30,18:16\n{next}").starts_with("2: ")
}
