// Examples of the whole output for schedules with stages.
import server/scenarios
import ./helpers { outcome_of, refusal_in, rows_in, starts_and_stops }

test "a rule may be carried into another stage's day, either way" with scenarios {
  rules: [Str; 7] = [
    "at 06:00 ramp to 20 over 1h",
    "at sunset + 8h ramp to 12 over 1h",
    "from 2027-03-02",
    "at sunrise - 8h ramp to 16 over 2h",
    "at 09:00 ramp to 24 over 2h",
    "from 2027-09-01",
    "at 00:00 ramp to 5 over 0m",
  ]

  expect starts_and_stops(outcome_of(rules, ["2027-03-01,07:02,18:00", "2027-03-02,07:00,18:02"]))
    == [
      "2027-03-01 02:00,20.00",
      "2027-03-01 03:00,12.00",
      "2027-03-01 06:00,12.00",
      "2027-03-01 07:00,20.00",
      "2027-03-01 23:00,20.00",
      "2027-03-02 01:00,16.00",
      "2027-03-02 02:00,16.00",
      "2027-03-02 03:00,12.00",
      "2027-03-02 09:00,12.00",
      "2027-03-02 11:00,24.00",
      "2027-03-02 23:00,24.00",
    ]
}

test "a ramp goes on across a stage's first midnight, from a day before the table" with scenarios {
  rules: [Str; 7] = [
    "from 2027-04-29",
    "at 06:00 ramp to 20 over 1h",
    "at 23:00 ramp to 16 over 2h",
    "from 2027-05-01",
    "at sunrise ramp to 22 over 1h",
    "at sunset ramp to 14 over 1h",
    "timezone Europe/Amsterdam",
  ]

  expect starts_and_stops(outcome_of(rules, ["2027-05-01,06:10,21:05"])) == [
    "2027-05-01 01:00+02:00,16.00",
    "2027-05-01 06:10+02:00,16.00",
    "2027-05-01 07:10+02:00,22.00",
    "2027-05-01 21:05+02:00,22.00",
    "2027-05-01 22:05+02:00,14.00",
  ]
}

test "a new stage takes over from the value reached, at midnight too" with scenarios {
  rules: [Str; 4] = [
    "at 12:00 ramp to 20 over 1h",
    "at 23:00 ramp to 10 over 2h",
    "from 2027-03-02",
    "at 00:00 ramp to 21 over 1h",
  ]

  rows = rows_in(outcome_of(rules, ["2027-03-01,07:28,18:18", "2027-03-02,07:26,18:20"]))
  expect rows[1439..=1441].join(" ")
    == "2027-03-01 23:59,15.08 2027-03-02 00:00,15.00 2027-03-02 00:01,15.10"
}

test "a tie between stages goes to the last line, whichever day it's for" with scenarios {
  (earlier, later, start) = each(
    ("sunset + 8h", "02:00", "2027-03-02 02:00"),
    ("23:00", "sunrise - 6h not after 23:00", "2027-03-01 23:00"),
  )

  rules: [Str; 4] = [
    "at 12:00 ramp to 15 over 0m",
    "at {earlier} ramp to 10 over 0m",
    "from 2027-03-02",
    "at {later} ramp to 20 over 1h",
  ]

  found = starts_and_stops(outcome_of(rules, ["2027-03-01,07:00,18:00", "2027-03-02,07:00,18:00"]))
  expect found[found.size - 2] == "{start},15.00"
}

test "the day after the table has its own stage" with scenarios {
  rules: [Str; 3] = [
    "at 12:00 ramp to 15 over 1h",
    "from 2027-03-02",
    "at sunrise - 9h ramp to 20 over 1h",
  ]

  expect starts_and_stops(outcome_of(rules, ["2027-03-01,07:00,18:00"]))
    == ["2027-03-01 22:00,15.00", "2027-03-01 23:00,20.00"]
}

test "a stage that begins with the table covers the run-in" with scenarios {
  rules: [Str; 3] = [
    "from 2027-03-01",
    "at 12:00 ramp to 20 over 1h",
    "at 23:00 ramp to 10 over 2h",
  ]
  days: [Str; 1] = ["2027-03-01,07:00,18:00"]
  expect starts_and_stops(outcome_of(rules, days))[0] == "2027-03-01 01:00,10.00"
  expect outcome_of(rules, days) == outcome_of(rules[1..], days)
}

test "a stage that the run never reaches is still checked" with scenarios {
  rules: [Str; 4] = [
    "at 06:00 ramp to 20 over 1h",
    "at sunset + 3h not before 22:00 not after 01:00 ramp to 17 over 1h",
    "from 2028-01-01",
    "at sunset + 3h not before 01:00 not after 22:00 ramp to 17 over 1h",
  ]

  expect refusal_in(outcome_of(rules, ["2027-03-01,07:28,18:18"])).starts_with("rules:4: ")
}

test "a table can't begin before the first stage, but other mistakes come first" with scenarios {
  rules: [Str; 3] = ["# Tomatoes", "from 2027-03-02", "at 06:00 ramp to 20 over 1h"]
  days: [Str; 2] = ["2027-03-01,07:28,18:18", "2027-03-02,07:26,18:20"]
  expect refusal_in(outcome_of(rules, days))
    == "rules:2: the table begins on 2027-03-01, before this first stage. "
      + "Add rules above this line, or begin the stage earlier"

  expect refusal_in(outcome_of([rules[0], rules[1], rules[2], "at noon"], days))
    .starts_with("rules:4: ")
  expect refusal_in(outcome_of(rules, [days[0], days[1], "2027-03-03,07:23,6:21"]))
    .starts_with("sun:4: ")
}

test "a later stage's clock rule doesn't make up a setpoint for the first midnight" with scenarios {
  rules: [Str; 3] = [
    "at sunrise ramp to 20 over 1h",
    "from 2027-01-14",
    "at 06:00 ramp to 18 over 1h",
  ]
  expect refusal_in(outcome_of(rules, ["2027-01-14,none,none"]))
    == "rules: no rule starts before 2027-01-14, so there's no setpoint to begin with. "
      + "Add a rule with a clock time to the stage for the day before, or begin the table earlier"
}
