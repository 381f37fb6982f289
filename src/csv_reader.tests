// These tests read sun tables, but are about their headings, separators and quotes.
import csv
import ./helpers { mistake_in }
import ./sun_table { SunDay, parse }

const headings = "date,sunrise,sunset\n"

test "a spreadsheet's export is read by its headings" {
  rows = "\u{feff}Sunset|Note| Date |SUNRISE\r\n18:00|\"windy, wet\"|2027-03-01| 06:00\r\n"
  expect parse(rows.replace("|", each(",", ";", "\t"))).days
    == [SunDay { sunrise: 360, sunset: 1080 }]
}

test "a table that could be read in two ways is refused" {
  expect mistake_in(parse, "date,sunrise,sunset,Sunrise\n2027-03-01,06:00,18:00,07:00")
    == "1: two columns have the same name"
  expect mistake_in(
    parse,
    "date,sunrise,sunset,note\n2027-03-01,06:00,18:00,\"wet\n2027-03-02,06:00,18:00,",
  ) == "2: a quote isn't closed on this line"
}

test "columns that are ignored may share a heading" {
  expect parse("date,sunrise,sunset,Min,Max,Min,Max\n2027-03-01,06:00,18:00,2,9,60,85").days
    == [SunDay { sunrise: 360, sunset: 1080 }]
}

test "the separator is the one that's between the headings" {
  text = each(
    "date;sunrise;sunset;Wind, rain, fog, hail, snow\n2027-03-01;06:00;18:00;wind, rain",
    "date,\tsunrise,\tsunset\n2027-03-01,\t06:00,\t18:00",
  )

  expect parse(text).days == [SunDay { sunrise: 360, sunset: 1080 }]
}

// Other columns are made of few pieces, so that they often repeat a heading or hold a separator.
table Piece | text: Str {
  word      | "Note"
  comma     | ", "
  semicolon | ";"
  tab       | "\t"
  bar       | "|"
  quote     | "\""
}

type Cell = List<Piece> where it.size <= 8
type Place = Int where 0 <= it <= 3
data OtherColumn { place: Place, heading: Cell, cell: Cell }
type OtherColumns = List<OtherColumn> where it.size <= 6

test "no other column changes how a table is read" (others: OtherColumns, is_padded: Bool) {
  expect_others_ignored(others, is_padded, each(',', ';', '\t'))
}

// Generated headings seldom tie two separators. These do, since their commas stand around ours.
test "other columns may make a tie between two separators" {
  commas: List<Piece> = [:comma, :comma]
  others = [2, 1, 0].map(place => OtherColumn { place: Place(place), heading: commas, cell: [] })
  expect_others_ignored(others, false, '\t')
}

fn expect_others_ignored(others: [OtherColumn], is_padded: Bool, separator: csv.Separator) {
  var rows: List<List<Text>> = [
    ["date", "sunrise", "sunset"],
    ["2027-03-01", "06:00", "18:00"],
    ["2027-03-02", "05:58", "none"],
  ]

  var writer = csv.Writer.for_programs(separator)
  for index, edit row in rows {
    if is_padded { row = row.map(cell => "\t{cell} ") }
    for other in others {
      pieces = if index == 0 { other.heading } else { other.cell }
      row.insert(other.place, pieces.map(piece => piece.text).join(""))
    }

    writer.write_row(row)
  }

  // The separator is chosen by the headings alone. So another may be taken, but only if it gives
  // all three of ours too, since the headings then can't tell the two apart.
  text = writer.take_text()
  columns: [Str; 3] = ["date", "sunrise", "sunset"]
  taken = separator_of(text, columns)
  if taken != separator {
    expect columns.all(column => text.lines()[0].split(taken).any(cell => cell.trim() == column))
    return
  }

  sun = parse(text)
  expect "{sun.first}" == "2027-03-01"
  expect sun.days == [SunDay { sunrise: 360, sunset: 1080 }, SunDay { sunrise: 358, sunset: none }]
}

test "a row with a cell too many is refused" {
  expect mistake_in(parse, "{headings}2027-03-01,06:00,18:00\n2027-03-02,04:00,06:00,18:00")
    == "3: a row has a different number of cells than the header"
}

test "a missing heading is named, with any separator" {
  text = "\"Datum\",\"Aufgang\",\"Untergang\"\n2027-03-01,06:00,18:00"
  expect mistake_in(parse, text.replace(",", each(",", ";", "\t", "|")))
    == `0: the table's first row has no "date" heading`
}

table Note | text: Str    | is_left_open: Bool {
  plain    | `wet`        | false
  quoted   | `"a,b;c|d"`  | false
  doubled  | `"6"" pots"` | false
  ditto    | `"`          | true
  opened   | `"wet,`      | true
  inches   | `"6""`       | true
}

test "each line gives a day, or the first that leaves a quote open is refused" (
  notes: [Note; 4],
  place: Place,
  is_padded: Bool,
  has_last_ending: Bool,
) {
  (separator, ending) = (each(",", ";", "\t", "|"), each("\n", "\r\n", "\n\n"))
  padding = if is_padded and separator != "\t" { "\t" } else { "" }
  var lines = List<Text>()
  for index, note in notes {
    row = if index == 0 { "date sunrise sunset" } else { "2027-06-0{index} 05:30 20:45" }
    var cells = row.words().map(cell => "{padding}{cell}")
    cells.insert(place, note.text)
    lines.push(cells.join(separator))
  }

  text = lines.join(ending) + if has_last_ending { ending } else { "" }
  if notes.find_where(note => note.is_left_open) is some(index) {
    line = 1 + index * ending.count("\n")
    expect mistake_in(parse, text) == "{line}: a quote isn't closed on this line"
  } else {
    expect parse(text).days.size == 3
  }
}

// The separator is chosen once, by the headings. So a row that's wrong by its tabs is a mistake,
// and the table isn't read again by its commas, which would let one row change how all are read.
test "a table whose headings are split by both tabs and commas may be read by its tabs" {
  text = "note,\tdate\t,\tsunrise\t,\tsunset\t\nwet,\t2027-06-01\t,\t05:30\t,\t20:45\t\n"
  expect parse(text).days == [SunDay { sunrise: 330, sunset: 1245 }]
  expect mistake_in(parse, "{text}\"a,b;c|d\",\t2027-06-02\t,\t05:30\t,\t20:45\t")
    == "3: there's text after a cell's closing quote"
}

test "a table whose headings are split by both tabs and commas may be read by its commas" {
  text = ", , \tdate\t, , \tsunrise\t, , \tsunset\n, \t2027-03-01\t\t06:00\t\t18:00\n"
    + ", \t2027-03-02\t\t05:58\t\tnone\n"
  expect mistake_in(parse, text) == "2: a row has a different number of cells than the header"
}

test "a byte-order mark is only allowed on the first line" {
  expect parse("{headings}\u{feff}2027-03-01,06:00,18:00") fails Mistake { line: some(2), .. }
}
