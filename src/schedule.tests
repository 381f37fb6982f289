import unicode
import ./helpers { mistake_in }
import ./notation { clock_text }

test "a schedule has a rule on each line, among comments and blank lines" {
  text = "\u{feff}# Tomatoes, in °C\r\n\r\n"
    + "at sunrise - 1h ramp to 18.5 over 45m  # warm up\r\n"
    + "\tat 9:05   ramp to 21 over 0m\n"
    + "at sunset ramp to -0.25 over 1h30m"

  expect parse(text).rules == [
    Rule { line: 3, anchor: :sun(:sunrise, -60), target: 18.5, ramp: 45 },
    Rule { line: 4, anchor: :clock(545), target: 21, ramp: 0 },
    Rule { line: 5, anchor: :sun(:sunset, 0), target: -0.25, ramp: 90 },
  ]
}

test "spaces around an offset's sign are optional" {
  anchor = each("sunset+90m", "sunset +1h30m", "sunset+ 90m", "sunset + 1h30m")
  expect parse("at {anchor} ramp to 1 over 1m").rules[0].anchor == :sun(:sunset, 90)
}

test "the ends of each range are allowed" {
  expect parse("at 23:59 ramp to 999.99 over 24h\nat sunrise - 1440m ramp to -999.99 over 0h").rules
    == [
      Rule { line: 1, anchor: :clock(1439), target: 999.99, ramp: 1440 },
      Rule { line: 2, anchor: :sun(:sunrise, -1440), target: -999.99, ramp: 0 },
    ]
}

test "a mistake in a rule's wording says what was expected" {
  expect mistake_in(parse, "\n06:00 ramp to 18 over 1h")
    == `2: expected "at", "from" or "timezone", but found "06:00"`
  expect mistake_in(parse, "at sunrise 1h ramp to 18 over 1h")
    == `1: expected "ramp", but found "1h"`
  expect mistake_in(parse, "at 06:00 ramp 18 over 1h") == `1: expected "to", but found "18"`
  expect mistake_in(parse, "at 06:00 ramp to 18") == `1: expected "over", but found nothing`
  expect mistake_in(parse, "at 06:00 ramp to 18 over 1h 30m")
    == `1: expected the end of the line, but found "30m"`
}

test "a bad anchor is refused" {
  word = each("dawn", "sunrises", "24:00", "6:60", "06:00+1h", "-1h")
  expect mistake_in(parse, "at {word} ramp to 18 over 1h")
    == "1: expected sunrise, sunset or a time from 00:00 to 23:59, but found \"{word}\""
}

test "a bad temperature is refused, and never rounded" {
  word = each("warm", "18C", "18,5", "18.125", "-", "99999999999999999999")
  expect mistake_in(parse, "at 06:00 ramp to {word} over 1h")
    == "1: expected a temperature such as 18.5, with at most two decimals, but found \"{word}\""
}

test "a temperature out of range is refused" {
  word = each("1000", "-1000")
  expect mistake_in(parse, "at 06:00 ramp to {word} over 1h")
    == "1: expected a temperature from -999.99 to 999.99, but found \"{word}\""
}

test "a bad duration is refused, as a ramp or as an offset" {
  word = each("30", "1h30", "h", "m", "1.5h", "-5m", "30m1h", "24h1m", "9223372036854775807h")
  rule = each("at 06:00 ramp to 18 over {word}", "at sunset + {word} ramp to 18 over 1h")
  expect mistake_in(parse, rule)
    == "1: expected a duration up to 24h, such as 45m or 1h30m, but found \"{word}\""
}

test "a schedule may name one time zone, on any line" {
  rule = "at 06:00 ramp to 18 over 1h"
  expect parse(rule).clock is :steady
  expect parse("{rule}\ntimezone Etc/GMT-3").clock.offset_at(0) == 180
  expect mistake_in(parse, "timezone Amsterdam\n{rule}")
    == `1: expected a zone such as Europe/Amsterdam, but found "Amsterdam"`
  expect mistake_in(parse, "timezone UTC\ntimezone UTC\n{rule}")
    == "2: the timezone was already given"
}

test "the zones that the README warns of mean what it says" {
  july = (time.Date.of(2027, 7, 1) else panic("that's a date")).day_number() * 1440
  (name, offset) = each(("America/New_York", -240), ("EST", -300), ("Etc/GMT+1", -60))
  expect parse("timezone {name}\n{any_rule}").clock.offset_at(july) == offset
}

test "a schedule needs a rule" {
  expect mistake_in(parse, each("", "# nothing yet\n")) == "0: the schedule has no rules"
}

test "a comment can't hide the rules after a line that ends in CR alone" {
  expect mistake_in(parse, "\nat 06:00 ramp to 20 over 1h # day\rat 18:00 ramp to 14 over 1h\r")
    == "2: expected lines that end in LF or CR LF, but found CR alone"
}

test "every time of day is read as its minute" {
  for minutes in 0..1440 {
    for word in [clock_text(minutes, hour_width: 1), clock_text(minutes)] {
      expect parse("at {word} ramp to 18 over 1h").rules[0].anchor == :clock(minutes)
    }
  }
}

test "every duration is read as its minutes, as a ramp and as an offset either way" {
  event = each(SunEvent.all)
  for minutes in 0..=1440 {
    var words: List<Text> = ["{minutes}m", "{minutes / 60}h{minutes % 60}m"]
    if minutes % 60 == 0 { words.push("{minutes / 60}h") }
    for word in words {
      text =
        "at {event.name} + {word} ramp to 1 over 5m\nat {event.name}-{word} ramp to 2 over {word}"
      expect parse(text).rules == [
        Rule { line: 1, anchor: :sun(event, minutes), target: 1, ramp: 5 },
        Rule { line: 2, anchor: :sun(event, -minutes), target: 2, ramp: minutes },
      ]
    }
  }
}

test "a comment can't hide a rule behind a word processor's line break" {
  ending = each("\u{2028}", "\u{b}")
  text = "at sunset ramp to 14 over 1h # night{ending}at sunrise ramp to 20 over 1h"
  expect parse(text) fails Mistake { line: some(1), .. }
}

// Of Unicode's white space, all but the tab and the spaces proper begin a new line.
test "whatever is in a comment, the rules that are read are the ones that an editor shows" {
  set_time_limit(120s)
  for code in 0..=0x10ffff {
    char = Char.of(u32(code)) else continue
    is_new_line =
      char.is_space() and char != '\t' and unicode.category(char) is not :space_separator
    text = "at 6:00 ramp to 1 over 1h #{char}at 7:00 ramp to 2 over 1h"
    schedule = parse(text) catch mistake {
      expect is_new_line and char != '\n' and mistake.line == 1
      continue
    }

    expect (code, schedule.rules.size) == (code, if is_new_line { 2 } else { 1 })
  }
}

test "a line break that has nothing after it hides nothing, and is allowed" {
  ending = each("\u{2028}", "\u{c}")
  expect parse("{ending}\nat sunset ramp to 14 over 1h # night{ending}\n").rules.size == 1
}

fn limits_of(anchor: Str) -> Limits { parse("at {anchor} ramp to 18 over 1h").rules[0].limits }

test "a sun rule may have either limit, or both, and they may be equal" {
  expect limits_of("sunrise") == Limits {}
  expect limits_of("sunrise-1h not after 5:45") == Limits { not_after: 345 }
  expect limits_of("sunset\tnot  before 18:00") == Limits { not_before: 1080 }
  expect limits_of("sunset not before 18:00 not after 18:00")
    == Limits { not_before: 1080, not_after: 1080 }
}

test "a limit may mean the coming night, or the evening before" {
  expect limits_of("sunset + 3h not before 22:00 not after 01:00")
    == Limits { not_before: 1320, not_after: 1500 }
  expect limits_of("sunrise - 6h not before 23:00") == Limits { not_before: -60 }
}

test "every limit means its nearest time, and is refused if that's 6 hours or more away" {
  (anchor, typical, range) = each(
    ("sunrise - 24h", -1080, "00:01 to 11:59"),
    ("sunrise - 6h1m", -1, "18:00 to 05:58"),
    ("sunrise", 360, "00:01 to 11:59"),
    ("sunset", 1080, "12:01 to 23:59"),
    ("sunset + 3h", 1260, "15:01 to 02:59"),
    ("sunset + 24h", 2520, "12:01 to 23:59"),
  )

  hour_width = each(1, 2)
  for minutes in 0..1440 {
    word = clock_text(minutes, hour_width)
    times = [-2, -1, 0, 1, 2].map(day => day * 1440 + minutes)
    nearest = times.min_by(time => (time - typical).abs()) else panic("there are five")
    if (nearest - typical).abs() < 360 {
      expect limits_of("{anchor} not before {word} not after {word}")
        == Limits { not_before: nearest, not_after: nearest }
      continue
    }

    for side in ["before", "after"] {
      expect mistake_in(parse, "at {anchor} not {side} {word} ramp to 18 over 1h")
        == "1: expected a limit from {range} (use the 24-hour clock), but found \"{word}\""
    }
  }
}

fn is_accepted(anchor: Str, side: Str, minutes: Int, hour_width: Size) -> Bool {
  word = clock_text(minutes, hour_width)
  mistake_in(parse, "at {anchor} not {side} {word} ramp to 18 over 1h") == "no mistake"
}

test "if a limit is accepted, the same limit written 12 hours off is refused" (
  event: SunEvent,
  offset: Offset,
) {
  (side, hour_width) = (each("before", "after"), each(1, 2))
  anchor = "{event.name} {if offset < 0 { "-" } else { "+" }} {offset.abs()}m"
  var accepted = 0
  for morning in 0..720 {
    halves = [morning, morning + 720].count(at => is_accepted(anchor, side, at, hour_width))
    expect halves <= 1
    accepted += halves
  }

  // Only the two times that are exactly 6 hours away are both refused.
  expect accepted == 719
}

test "a limit that's on a clock time, repeated or misplaced is refused" {
  (anchor, message) = each(
    ("06:00 not before 05:00", "only a sunrise or a sunset can have a limit"),
    ("06:00 not after 07:00", "only a sunrise or a sunset can have a limit"),
    ("sunrise not before 05:00 not before 05:00", `"not before" was already given`),
    ("sunrise not before 05:00 not after 07:00 not after 08:00", `"not after" was already given`),
    ("sunrise not after 07:00 not before 05:00", `"not before" has to come first`),
    ("sunrise not after 07:00 - 1h", `expected "ramp", but found "-"`),
    ("sunrise not 07:00", `expected "before" or "after", but found "07:00"`),
    ("sunrise notafter 07:00", `expected "ramp", but found "notafter"`),
  )

  expect mistake_in(parse, "\nat {anchor} ramp to 18 over 1h") == "2: {message}"
  expect mistake_in(parse, "at sunrise ramp to 18 over 1h not after 07:00")
    == `1: expected the end of the line, but found "not"`
}

test "a limit's time has to be from 00:00 to 23:59" {
  word = each("24:00", "6:60", "sunrise", "1h", "ramp")
  expect mistake_in(parse, "at sunset not {each("before", "after")} {word} ramp to 18 over 1h")
    == "1: expected a time from 00:00 to 23:59, but found \"{word}\""
}

test "limits that cross are refused, going by the times that they mean" {
  anchor = each(
    "sunrise not before 06:01 not after 06:00",
    "sunset + 3h not before 01:00 not after 22:00",
    "sunrise - 6h not before 05:00 not after 18:01",
  )

  expect mistake_in(parse, "at {anchor} ramp to 18 over 1h")
    .starts_with(`1: "not before" means a later time than "not after". `)
}

test "a limit that's too far away is reported ahead of limits that cross" {
  (limits, word) = each(
    ("not before 05:00 not after 18:01", "18:01"),
    ("not before 12:00 not after 07:00", "12:00"),
    ("not before 17:00 not after 19:00", "17:00"),
  )

  expect mistake_in(parse, "at sunrise {limits} ramp to 18 over 1h")
    == "1: expected a limit from 00:01 to 11:59 (use the 24-hour clock), but found \"{word}\""
}

const any_rule = "at 06:00 ramp to 18 over 1h"

// The lines of the rules for each day from 28 February to 4 March.
fn lines_by_day(lines: [Str]) -> List<List<Int>> {
  schedule = parse(lines.join("\n"))
  march = (time.Date.of(2027, 3, 1) else panic("that's a date")).day_number()
  [-1, 0, 1, 2, 3].map(day => schedule.rules_on(march + day).map(rule => rule.line))
}

test "a stage's rules replace all earlier ones from its date on" {
  expect lines_by_day([
    any_rule,
    "from 2027-03-01",
    any_rule,
    any_rule,
    "from 2027-03-03",
    any_rule,
  ]) == [[1], [3, 4], [3, 4], [6], [6]]
}

test "a stage with no rule above it covers the earlier days too" {
  expect lines_by_day(["timezone UTC", "from 2027-03-02", any_rule, "from 2027-03-03", any_rule])
    == [[3], [3], [3], [5], [5]]
}

test "a stage's date has to exist, and to stand alone" {
  word = each("2027-02-29", "2027-13-01", "2027-3-1", "01-03-2027", "2027-03-01T00:00", "March")
  expect mistake_in(parse, "{any_rule}\nfrom {word}\n{any_rule}")
    == "2: expected a date such as 2027-03-01, but found \"{word}\""
  expect mistake_in(parse, "from\n{any_rule}")
    == "1: expected a date such as 2027-03-01, but found nothing"
  expect mistake_in(parse, "from 2027-03-01 {any_rule}")
    == `1: expected the end of the line, but found "at"`
  expect mistake_in(parse, "from 2028-02-29  # leap day\n{any_rule}") == "no mistake"
}

test "a stage's date has to be later than the one before" {
  date = each("2027-03-01", "2027-02-28", "2026-12-31")
  expect mistake_in(
    parse,
    "from 2027-01-01\n{any_rule}\nfrom 2027-03-01\n{any_rule}\nfrom {date}\n{any_rule}",
  ) == "5: expected a date after 2027-03-01, but found \"{date}\""
}

test "a stage with no rules is refused on its own line, ahead of the next stage's date" {
  above = each("", any_rule)
  within = each("", "# later", "timezone UTC")
  below = each("", "from 2027-04-01\n{any_rule}", "from April\n{any_rule}")
  expect mistake_in(parse, "{above}\nfrom 2027-03-01\n{within}\n{below}")
    == "2: this stage has no rules"
}

test "a misspelled rule is reported, and not the stage that it leaves empty" {
  expect mistake_in(parse, "from 2027-03-01\nAt 06:00 ramp to 18 over 1h").starts_with("2: ")
}

test "each stage can't have its own time zone" {
  expect mistake_in(parse, "timezone UTC\n{any_rule}\nfrom 2027-03-01\ntimezone UTC\n{any_rule}")
    == "4: the timezone was already given"
}
