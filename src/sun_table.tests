import ./helpers { mistake_in }
import ./notation { clock_text }

const headings = "date,sunrise,sunset\n"

test "a table has a row for each day, leap days included" {
  sun = parse("{headings}2028-02-28,07:29,18:17\n2028-02-29,7:27,18:19\n\n2028-03-01,07:25,18:21")
  expect "{sun.first}" == "2028-02-28"
  expect sun.days == [
    SunDay { sunrise: 449, sunset: 1097 },
    SunDay { sunrise: 447, sunset: 1099 },
    SunDay { sunrise: 445, sunset: 1101 },
  ]
}

test "the sun may set after midnight" {
  expect parse("{headings}2027-06-21,02:55,24:03").days == [SunDay { sunrise: 175, sunset: 1443 }]
}

test "a day may have no sunrise or no sunset" {
  expect parse("{headings}2027-05-18,01:05,none\n2027-05-19,none,none").days
    == [SunDay { sunrise: 65, sunset: none }, SunDay { sunrise: none, sunset: none }]
}

test "a day that's missing, repeated or out of order is refused" {
  date = each("2027-03-04", "2027-03-02", "2027-03-01")
  expect mistake_in(parse, "{headings}2027-03-02,06:00,18:00\n{date},06:00,18:00")
    == "3: expected the day after 2027-03-02, but found \"{date}\""
}

test "a bad cell is refused" {
  expect mistake_in(parse, "{headings}2027-02-29,06:00,18:00")
    == `2: expected a date such as 2027-03-01, but found "2027-02-29"`
  expect mistake_in(parse, "{headings}2027-03-01,24:00,25:00")
    == `2: expected a sunrise from 00:00 to 23:59, or none, but found "24:00"`
  expect mistake_in(parse, "{headings}2027-03-01,06:00,48:00")
    == `2: expected a sunset from 10:00 to 47:59, or none, but found "48:00"`
  expect mistake_in(parse, "{headings}2027-03-01,06:00,")
    == "2: expected a sunset from 10:00 to 47:59, or none, but found nothing"
}

test "a sunset has to be after its sunrise" {
  sunset = each("11:00", "10:30", "10:00")
  expect mistake_in(parse, "{headings}2027-03-01,11:00,{sunset}")
    == "2: expected a sunset after sunrise (write 18:30 for 6:30 pm, and 24:10 for ten past "
      + "midnight), but found \"{sunset}\""
}

test "a winter table on the 12-hour clock gets the same advice as a summer one" {
  sunset = each("07:00", "6:30", "00:10")
  expect mistake_in(parse, "{headings}2027-03-01,07:00,{sunset}")
    == "2: expected a sunset at 10:00 or later (use the 24-hour clock, and 24:03 for a sunset "
      + "after midnight), but found \"{sunset}\""
}

test "a table needs its headings, a day and whole rows" {
  expect mistake_in(parse, each("", "2027-03-01,06:00,18:00"))
    == `0: the table's first row has no "date" heading`
  expect mistake_in(parse, "date,sunrise\n") == `0: the table's first row has no "sunset" heading`
  expect mistake_in(parse, headings) == "0: the table has no days"
  expect mistake_in(parse, "{headings}2027-03-01,06:00")
    == "2: a row has a different number of cells than the header"
}

test "every sunrise and sunset is read as its minute" {
  for sunset in 600..2880 {
    sunrise = (sunset - 600) % 1440
    times = [sunrise, sunset].map(at => clock_text(at))
    expect parse("{headings}2027-03-01,{times.join(",")}\n2027-03-02,none,none").days
      == [SunDay { sunrise, sunset }, SunDay { sunrise: none, sunset: none }]
  }
}

test "a sunset is refused before 10:00 and read from then on, however its row is written" {
  (sunrise, width) = (each("none", "0:00", "5:30", "09:59"), each(1, 2))
  for minutes in 0..2880 {
    sunset = clock_text(minutes, width)
    text = "{headings}2027-06-01,{sunrise},{sunset}\n2027-06-02,none,none"
    if minutes < 600 {
      expect mistake_in(parse, text).starts_with("2: expected a sunset at 10:00 or later")
    } else {
      expect parse(text).days[0].sunset == minutes
    }
  }
}

// A sunset of 24:40 is the same time as the next day's sunrise of 00:40.
type Past = Int where 39 <= it <= 41
data ShortNight { sunrise: Past?, sunset: Past?, is_after_blank: Bool }
type ShortNights = List<ShortNight> where 1 <= it.size <= 5

test "a table is refused at its first sunset that's after the next sunrise, and only then" (
  rows: ShortNights,
) {
  var text = "{headings}", wrong_lines = List<Int>()
  for index, row in rows {
    if row.is_after_blank { text.add("\n") }
    sunrise = row.sunrise.map(past => "00:{past}") else "none"
    sunset = row.sunset.map(past => "24:{past}") else "none"
    text.add("2027-05-1{index},{sunrise},{sunset}\n")

    next = rows.get(index + 1) else row
    if row.sunset is some(sets) and next.sunrise is some(rises) and sets > rises {
      wrong_lines.push(text.count("\n"))
    }
  }

  if wrong_lines.first() is some(line) {
    expect mistake_in(parse, text).starts_with("{line}: expected a sunset no later than ")
  } else {
    expect parse(text).days.size == rows.size
  }
}

test "the message for a sunset after the next sunrise gives both times" {
  expect mistake_in(parse, "{headings}2027-02-27,07:32,38:14\n2027-02-28,07:30,18:16")
    == `2: expected a sunset no later than the next row's sunrise at 07:30, but found "38:14"`
  expect mistake_in(parse, "{headings}2027-02-27,07:32,18:14\n2027-02-28,07:30,31:31\n\n\n")
    == "3: expected a sunset no later than a day after this last row's sunrise at 07:30, "
      + `but found "31:31"`
}

test "a mistake in the next row comes ahead of a late sunset, but not one further down" {
  late = "{headings}2027-02-27,07:32,38:14\n"
  next = each(
    "2027-02-30,07:30,18:16",
    "2027-03-01,07:30,18:16",
    "2027-02-28,7.30,18:16",
    "2027-02-28,07:30,6:16",
    "2027-02-28,11:30,11:16",
    "2027-02-28,07:30",
    `2027-02-28,07:30,"18:16`,
  )

  expect mistake_in(parse, "{late}{next}").starts_with("3: ")
  expect mistake_in(parse, "{late}2027-02-28,07:30,18:16\n{next}").starts_with("2: ")
}
