// Examples of the whole output around a change of the clock, worked out by hand.
import server/scenarios { CommandResult }
import ./helpers { outcome_of, rows_in, setpoint_changes }

fn in_zone(zone: Str, rules: [Str], days: [Str]) -> CommandResult {
  outcome_of(["timezone {zone}", rules.join("\n")], days)
}

fn day_in_amsterdam(rules: [Str], day: Str) -> CommandResult {
  in_zone("Europe/Amsterdam", rules, [day])
}

const early_warming: [Str; 2] = [
  "at sunrise - 6h ramp to 20 over 5h",
  "at sunset ramp to 14 over 1h",
]

test "a ramp doesn't jump when the clock skips an hour" with scenarios {
  rows = rows_in(day_in_amsterdam(early_warming, "2027-03-28,07:25,20:07"))
  expect rows.size == 23 * 60
  expect rows[25..=26].join(" ") == "2027-03-28 00:25+01:00,14.00 2027-03-28 00:26+01:00,14.02"
  expect rows[119..=120].join(" ") == "2027-03-28 01:59+01:00,15.88 2027-03-28 03:00+02:00,15.90"
}

test "a ramp doesn't go back when the clock repeats an hour" with scenarios {
  rows = rows_in(day_in_amsterdam(early_warming, "2027-10-31,07:32,17:15"))
  expect rows.size == 25 * 60
  expect rows[179..=180].join(" ") == "2027-10-31 02:59+02:00,14.54 2027-10-31 02:00+01:00,14.56"
}

test "rules in a skipped hour start as the clock jumps, and keep their order" with scenarios {
  rules: [Str; 3] = [
    "at 02:40 ramp to 20 over 0m",
    "at 02:10 ramp to 10 over 0m",
    "at 12:00 ramp to 15 over 0m",
  ]
  rows = rows_in(day_in_amsterdam(rules, "2027-03-28,07:25,20:07"))
  expect rows[119..=120].join(" ") == "2027-03-28 01:59+01:00,15.00 2027-03-28 03:00+02:00,20.00"
}

test "a zone works at either end of the calendar" with scenarios {
  date = each("0000-01-01", "9999-12-31")
  rows = rows_in(day_in_amsterdam(early_warming, "{date},08:50,16:38"))
  expect rows.size == 1440
  expect rows[0].starts_with("{date} 00:00+") and rows[1439].starts_with("{date} 23:59+")
}

test "a sun rule that's due as the clock jumps beats a skipped rule on any line" with scenarios {
  sun = "at sunrise - 4h25m ramp to 20 over 0m"
  skipped = "at 02:30 ramp to 10 over 0m"
  (first, second) = each((sun, skipped), (skipped, sun))
  outcome =
    day_in_amsterdam([first, second, "at 12:00 ramp to 15 over 0m"], "2027-03-28,07:25,20:07")
  expect setpoint_changes(outcome)
    == ["2027-03-28 03:00+02:00,20.00", "2027-03-28 12:00+02:00,15.00"]
}

test "a clock rule in the repeated hour starts only the first time" with scenarios {
  rules: [Str; 2] = ["at 02:10 ramp to 10 over 0m", "at 02:40 ramp to 20 over 0m"]
  expect setpoint_changes(day_in_amsterdam(rules, "2027-10-31,07:32,17:15"))
    == ["2027-10-31 02:10+02:00,10.00", "2027-10-31 02:40+02:00,20.00"]
}

test "a sun rule can fall in the second pass of the repeated hour" with scenarios {
  rules: [Str; 2] = ["at sunrise - 5h ramp to 20 over 0m", "at 02:32 ramp to 10 over 0m"]
  expect setpoint_changes(day_in_amsterdam(rules, "2027-10-31,07:32,17:15"))
    == ["2027-10-31 02:32+02:00,10.00", "2027-10-31 02:32+01:00,20.00"]
}

test "a day whose midnight is skipped begins as the clock jumps" with scenarios {
  rules: [Str; 2] = ["at 00:00 ramp to 10 over 10m", "at 12:00 ramp to 20 over 0m"]
  rows = rows_in(in_zone("America/Santiago", rules, ["2027-09-05,07:55,19:28"]))
  expect rows.size == 23 * 60
  expect rows[0..=1].join(" ") == "2027-09-05 01:00-03:00,20.00 2027-09-05 01:01-03:00,19.00"
}

test "a day whose last hour is repeated has both passes" with scenarios {
  rules: [Str; 2] = ["at 23:30 ramp to 10 over 100m", "at 12:00 ramp to 20 over 0m"]
  rows = rows_in(in_zone("America/Santiago", rules, ["2027-04-03,07:57,19:34"]))
  expect rows.size == 25 * 60
  expect rows[1439..=1440].join(" ") == "2027-04-03 23:59-03:00,17.10 2027-04-03 23:00-04:00,17.00"
  expect rows[1499] == "2027-04-03 23:59-04:00,11.10"
}

test "rules keep to the clock and the sun on the days around a change" with scenarios {
  rules: [Str; 2] = ["at sunrise - 6h ramp to 20 over 0m", "at 18:00 ramp to 14 over 0m"]
  days: [Str; 3] = ["2027-03-27,06:27,19:05", "2027-03-28,07:25,20:07", "2027-03-29,07:23,20:08"]
  outcome = in_zone("Europe/Amsterdam", rules, days)
  expect rows_in(outcome).size == (24 + 23 + 24) * 60
  expect setpoint_changes(outcome) == [
    "2027-03-27 00:27+01:00,20.00",
    "2027-03-27 18:00+01:00,14.00",
    "2027-03-28 00:25+01:00,20.00",
    "2027-03-28 18:00+02:00,14.00",
    "2027-03-29 01:23+02:00,20.00",
    "2027-03-29 18:00+02:00,14.00",
  ]
}

test "a rule at a skipped sunrise keeps its place among the other skipped rules" with scenarios {
  (sunrise, winner) = each(("02:10", "20.00"), ("02:50", "10.00"))
  sun = "at sunrise ramp to 10 over 0m"
  clock = "at 02:40 ramp to 20 over 0m"
  (first, second) = each((sun, clock), (clock, sun))
  rules: [Str; 3] = [first, second, "at 12:00 ramp to 15 over 0m"]
  outcome = day_in_amsterdam(rules, "2027-03-28,{sunrise},20:07")
  expect setpoint_changes(outcome)
    == ["2027-03-28 03:00+02:00,{winner}", "2027-03-28 12:00+02:00,15.00"]
}

test "the last day keeps its minutes when the clock goes back across midnight" with scenarios {
  rules: [Str; 1] = ["at 12:00 ramp to 15 over 0m"]
  rows = rows_in(in_zone("America/St_Johns", rules, ["2010-11-06,07:50,17:36"]))
  expect rows.size == 25 * 60
  expect rows[1439..=1441].join(" ")
    == "2010-11-06 23:59-02:30,15.00 2010-11-07 00:00-02:30,15.00 2010-11-06 23:01-03:30,15.00"
  expect rows[1499] == "2010-11-06 23:59-03:30,15.00"
}

test "the sun doesn't move with a clock change on the day after the table" with scenarios {
  rules: [Str; 2] = ["at sunrise - 6h ramp to 20 over 0m", "at 18:00 ramp to 14 over 0m"]
  expect setpoint_changes(day_in_amsterdam(rules, "2027-03-27,06:27,19:05"))
    == ["2027-03-27 00:27+01:00,20.00", "2027-03-27 18:00+01:00,14.00"]
}

test "the sun doesn't move with a clock change on the table's first day" with scenarios {
  rules: [Str; 2] = ["at sunrise ramp to 22 over 1h", "at sunset ramp to 14 over 8h"]

  // The evening before, the clock was an hour ahead, so the sun set at 18:15.
  rows = rows_in(day_in_amsterdam(rules, "2027-10-31,07:32,17:15"))
  expect rows[0] == "2027-10-31 00:00+02:00,16.25"
}
