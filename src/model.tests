// Compares the whole output with a slow model that's written from the README's words. The model
// walks through the minutes and asks at each one which rules are due. It shares no code with the
// program.
import server/scenarios { run_command, write_file }
import ./main

// Times are mostly on a coarse grid, so that ties and interruptions are common.
type Block = Int where 0 <= it <= 7
type Nudge = Int where 0 <= it <= 1
data Minutes { blocks: Block, nudge: Nudge }

fn Minutes.count(self) -> Int { @blocks * 180 + @nudge }

type Anchor = clock | before_sunrise | after_sunrise | before_sunset | after_sunset
type Hundredths = Int where -99_999 <= it <= 99_999
data Rule { anchor: Anchor, time: Minutes, target: Hundredths, ramp: Minutes }
data Day { dawn: Minutes, daylight: Minutes, lacks: Lack? }
type Lack = sunrise | sunset | both
type Rules = List<Rule> where 1 <= it.size <= 5
type Days = List<Day> where 1 <= it.size <= 3

fn Day.sunrise(self) -> Int? {
  if @lacks is some(:sunrise | :both) { none } else { @dawn.count() }
}

fn Day.sunset(self) -> Int? {
  if @lacks is some(:sunset | :both) { none } else { @dawn.count() + 180 + @daylight.count() }
}

const dates: [Str; 3] = ["2027-12-30", "2027-12-31", "2028-01-01"]

fn clock_text(minutes: Int) -> Text { "{(minutes / 60).zero_pad(2)}:{(minutes % 60).zero_pad(2)}" }

fn sun_text(time: Int?) -> Text {
  if time is some(minutes) { clock_text(minutes) } else { "none" }
}

fn degrees_text(hundredths: Int) -> Text {
  sign = if hundredths < 0 { "-" } else { "" }
  "{sign}{hundredths.abs() / 100}.{(hundredths.abs() % 100).zero_pad(2)}"
}

fn Rule.source(self) -> Text {
  anchor = match @anchor {
    :clock => clock_text(@time.count())
    :before_sunrise => "sunrise - {@time.count()}m"
    :after_sunrise => "sunrise + {@time.count()}m"
    :before_sunset => "sunset - {@time.count()}m"
    :after_sunset => "sunset + {@time.count()}m"
  }

  "at {anchor} ramp to {degrees_text(@target)} over {@ramp.count()}m\n"
}

fn table_source(days: [Day]) -> Text {
  var text = "date,sunrise,sunset\n"
  for index, day in days {
    text.add("{dates[index]},{sun_text(day.sunrise())},{sun_text(day.sunset())}\n")
  }

  text
}

// Minutes after the day's midnight.
fn Rule.due_on(self, day: Day) -> Int? {
  match @anchor {
    :clock => @time.count()
    :before_sunrise => (try day.sunrise()) - @time.count()
    :after_sunrise => (try day.sunrise()) + @time.count()
    :before_sunset => (try day.sunset()) - @time.count()
    :after_sunset => (try day.sunset()) + @time.count()
  }
}

// Returns the last rule that's due at `now`, which counts from the table's first midnight.
fn rule_due(rules: [Rule], days: [Day], now: Int) -> Rule? {
  today = now.floor_div(1440)
  for rule in reverse rules {
    for index in max(today - 2, -7)..=today + 1 {
      day = if index < 0 {
        days[0]
      } else if index >= days.size {
        days[days.size - 1]
      } else {
        days[index]
      }

      if rule.due_on(day) == now - index * 1440 { return rule }
    }
  }

  none
}

data Move { from: Int, to: Int, length: Int, elapsed: Int }

fn Move.value(self) -> Int {
  if @elapsed >= @length { return @to }
  exact = F64(@from * (@length - @elapsed) + @to * @elapsed) / F64(@length)
  (exact + 0.5).floor().to_int() else panic("it's a temperature")
}

fn expected_rows(rules: [Rule], days: [Day]) -> List<Text> {
  var rows: List<Text> = ["time,setpoint"]
  var current: Move? = none
  for now in -8 * 1440..days.size * 1440 {
    if rule_due(rules, days, now) is some(rule) {
      from = current.map(move => move.value()) else rule.target
      current = Move { from, to: rule.target, length: rule.ramp.count(), elapsed: 0 }
    }

    edit move = current else continue
    if now >= 0 {
      rows.push("{dates[now / 1440]} {clock_text(now % 1440)},{degrees_text(move.value())}")
    }

    move.elapsed += 1
  }

  rows
}

fn expect_same_as_model(rules: [Rule], days: [Day]) {
  expected = expected_rows(rules, days)
  scenarios.run(main.main, autostart: false, () => {
    write_file("rules", rules.map(rule => rule.source()).join(""))
    write_file("sun", table_source(days))
    outcome = run_command("rules sun")
    if expected.size < 1 + days.size * 1440 {  // The model had no rule in force at first.
      expect outcome.exit_code == 1 and outcome.stdout == ""
      return
    }

    expect outcome.exit_code == 0 and outcome.stderr == ""

    rows = outcome.stdout.lines()
    expect rows.size == expected.size
    for index, row in rows { expect row == expected[index] }
  })
}

test "every minute matches the model" (rules: Rules, days: Days) with scenarios {
  set_time_limit(120s)
  expect_same_as_model(rules, days)
}

fn blocks(count: Block) -> Minutes { Minutes { blocks: count, nudge: 0 } }

// Generated schedules seldom tie, or leave every ramp unfinished. Many of these pairs do.
test "each pair of anchors matches the model" with scenarios {
  set_time_limit(120s)
  first = Rule { anchor: each(Anchor.all), time: blocks(each(2, 4)), target: 1000, ramp: blocks(7) }
  second = Rule {
    anchor: each(Anchor.all),
    time: blocks(2),
    target: 9000,
    ramp: blocks(each(0, 7)),
  }

  days = [1, 2, 3].map(dawn => Day { dawn: blocks(dawn), daylight: blocks(3), lacks: none })
  expect_same_as_model([first, second], days)
}
