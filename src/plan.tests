import ./minutes { parse_time }
import ./schedule as language
import ./sun_table

fn plan_for(rules: [Str], rows: [Str]) -> Plan {
  Plan.new(
    language.parse(rules.join("\n")),
    sun_table.parse("date,sunrise,sunset\n" + rows.join("\n")),
  )
}

// The setpoints at some times of one day of the table, where the first day is 1.
fn Plan.on_day(self, day: Int, times: [Str]) -> Text {
  minutes = times.map(text => parse_time(text) else panic("that's a time"))
  minutes.map(minute => "{@curve.setpoint(@start + (day - 1) * 1440 + minute)}").join(" ")
}

test "two anchors swap order as the days lengthen" {
  plan = plan_for(
    [
      "at sunrise - 1h ramp to 18 over 20m",
      "at 06:00 ramp to 22 over 20m",
      "at sunset ramp to 16 over 1h",
    ],
    ["2027-03-01,07:10,18:00", "2027-03-02,07:00,18:00", "2027-03-03,06:50,18:00"],
  )

  // The sun's rule comes second, then ties and loses, and then comes first.
  times: [Str; 5] = ["05:50", "06:00", "06:10", "06:20", "12:00"]
  expect plan.on_day(1, times) == "16.00 16.00 19.00 18.50 18.00"
  expect plan.on_day(2, times) == "16.00 16.00 19.00 22.00 22.00"
  expect plan.on_day(3, times) == "16.00 17.00 19.50 22.00 22.00"
}

test "a ramp runs across midnight and is taken over there, on the first day too" {
  plan = plan_for(
    ["at 23:00 ramp to 14 over 2h", "at 00:30 ramp to 20 over 45m"],
    ["2027-12-31,08:00,16:00", "2028-01-01,08:00,16:00"],
  )

  expect plan.on_day(each(1, 2), ["00:00", "00:30", "00:31", "23:59"]) == "17.00 15.50 15.60 17.05"
}

test "an offset carries a rule into the next day, after that day's earlier rules" {
  plan = plan_for(
    ["at sunset + 4h ramp to 12 over 0m", "at 00:30 ramp to 20 over 0m"],
    ["2027-06-01,05:00,21:00", "2027-06-02,05:00,21:30"],
  )

  expect plan.on_day(2, ["00:29", "00:30", "00:59", "01:00"]) == "12.00 20.00 20.00 12.00"
}

test "an offset carries a rule into the evening before, on the last day too" {
  plan = plan_for(
    ["at sunrise - 6h ramp to 18 over 0m", "at 22:00 ramp to 15 over 0m"],
    ["2027-06-01,05:10,21:00", "2027-06-02,05:00,21:00"],
  )

  expect plan.on_day(each(1, 2), ["22:59", "23:00"]) == "15.00 18.00"
}

test "a tie between two days' rules goes to the last line" {
  plan = plan_for(
    ["at 01:00 ramp to 20 over 0m", "at sunset + 4h ramp to 12 over 0m"],
    ["2027-06-01,05:00,21:00", "2027-06-02,05:00,21:00"],
  )

  expect plan.on_day(2, ["01:00"]) == "12.00"
}

test "a rule doesn't start on a day that lacks its sunrise" {
  plan = plan_for(
    ["at sunrise ramp to 20 over 0m", "at 18:00 ramp to 15 over 0m"],
    ["2027-11-26,11:05,11:55", "2027-11-27,none,none"],
  )

  expect plan.on_day(1, ["12:00"]) == "20.00"
  expect plan.on_day(2, ["12:00"]) == "15.00"
}

test "a table may be at either end of the calendar" {
  plan = plan_for(
    ["at sunset ramp to 16 over 1h"],
    [each("0000-01-01,06:00,18:00", "9999-12-31,06:00,18:00")],
  )
  expect plan.end - plan.start == 1440
  expect plan.on_day(1, ["00:00", "23:59"]) == "16.00 16.00"
}
