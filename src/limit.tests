import server/scenarios
import ./helpers { outcome_of, refusal_in, rows_in, starts_and_stops }

test "a rule starts at a limit only when it would be outside it" with scenarios {
  rules: [Str; 3] = [
    "at sunrise - 1h not after 05:45 ramp to 18.5 over 45m",
    "at 06:30 ramp to 21 over 30m",
    "at sunset not before 18:00 not after 21:00 ramp to 17 over 2h",
  ]

  expect starts_and_stops(outcome_of(rules, ["2027-02-01,08:22,17:31", "2027-02-02,06:15,21:40"]))
    == [
      "2027-02-01 05:45,17.00",
      "2027-02-01 07:00,21.00",
      "2027-02-01 18:00,21.00",
      "2027-02-01 20:00,17.00",
      "2027-02-02 05:15,17.00",
      "2027-02-02 06:00,18.50",
      "2027-02-02 06:30,18.50",
      "2027-02-02 07:00,21.00",
      "2027-02-02 21:00,21.00",
      "2027-02-02 23:00,17.00",
    ]
}

test "a limit may fall on the day before or after, beyond the table too" with scenarios {
  rules: [Str; 3] = [
    "at sunrise - 6h not before 23:00 ramp to 14 over 1h",
    "at sunset + 3h not after 01:00 ramp to 16 over 1h",
    "at 08:00 ramp to 22 over 1h",
  ]

  expect starts_and_stops(outcome_of(rules, ["2027-06-21,04:00,22:45"])) == [
    "2027-06-21 01:00,14.00",
    "2027-06-21 02:00,16.00",
    "2027-06-21 08:00,16.00",
    "2027-06-21 09:00,22.00",
    "2027-06-21 23:00,22.00",
  ]
}

test "with no sunrise or sunset, a rule starts at its latest time, or its earliest" with scenarios {
  rules: [Str; 3] = [
    "at sunrise - 1h not before 06:00 not after 08:00 ramp to 20 over 1h",
    "at sunset not before 16:00 ramp to 17 over 1h",
    "at 22:00 ramp to 14 over 1h",
  ]

  expect starts_and_stops(outcome_of(rules, ["2027-11-26,11:05,11:58", "2027-11-27,none,none"]))
    == [
      "2027-11-26 08:00,14.00",
      "2027-11-26 09:00,20.00",
      "2027-11-26 16:00,20.00",
      "2027-11-26 17:00,17.00",
      "2027-11-26 22:00,17.00",
      "2027-11-26 23:00,14.00",
      "2027-11-27 08:00,14.00",
      "2027-11-27 09:00,20.00",
      "2027-11-27 16:00,20.00",
      "2027-11-27 17:00,17.00",
      "2027-11-27 22:00,17.00",
      "2027-11-27 23:00,14.00",
    ]
}

test "a limit in a skipped hour keeps its place among the clock's rules" with scenarios {
  rules: [Str; 4] = [
    "timezone Europe/Amsterdam",
    "at 02:40 ramp to 19 over 1h",
    "at sunrise - 3h not after 02:20 ramp to 17 over 20m",
    "at sunset ramp to 15 over 1h",
  ]

  expect starts_and_stops(outcome_of(rules, ["2027-03-27,06:28,19:06", "2027-03-28,07:26,20:08"]))
    == [
      "2027-03-27 02:20+01:00,15.00",
      "2027-03-27 03:40+01:00,19.00",
      "2027-03-27 19:06+01:00,19.00",
      "2027-03-27 20:06+01:00,15.00",
      "2027-03-28 03:00+02:00,15.00",
      "2027-03-28 04:00+02:00,19.00",
      "2027-03-28 20:08+02:00,19.00",
      "2027-03-28 21:08+02:00,15.00",
    ]
}

// The clock skips from 02:00 to 03:00, and the sun rises at 07:25.
test "in a tie at a jump, a rule's time is its usual one, kept within its limits" with scenarios {
  (anchor, winner) = each(
    ("sunrise - 6h not before 02:10", "10.00"),
    ("sunrise - 6h not before 02:50 not after 02:55", "20.00"),
    ("sunrise - 6h not before 02:10 not after 02:50", "10.00"),
    ("sunrise not before 02:10 not after 02:50", "20.00"),
    ("sunrise - 4h25m not before 02:10", "20.00"),  // Its usual time is 03:00.
    ("sunrise - 4h25m not after 02:10", "10.00"),
  )

  (limited, clock) = ("at {anchor} ramp to 20 over 1h", "at 02:30 ramp to 10 over 1h")
  (first, second) = each((limited, "{clock}"), ("{clock}", limited))
  rules: [Str; 4] = ["timezone Europe/Amsterdam", first, second, "at 12:00 ramp to 15 over 1h"]
  expect starts_and_stops(outcome_of(rules, ["2027-03-28,07:25,20:07"]))[..2]
    == ["2027-03-28 03:00+02:00,15.00", "2027-03-28 04:00+02:00,{winner}"]
}

// Five hours before sunrise, the clock shows 02:10 for the second time.
test "a limit in a repeated hour falls in its first pass" with scenarios {
  (limit, start) = each(("not after 02:30", "02:30+02:00"), ("not before 02:30", "02:10+01:00"))
  rules: [Str; 4] = [
    "timezone Europe/Amsterdam",
    "at 02:30 ramp to 15 over 0m",  // This loses any tie, and otherwise changes nothing.
    "at sunrise - 5h {limit} ramp to 20 over 1h",
    "at 12:00 ramp to 15 over 1h",
  ]

  expect starts_and_stops(outcome_of(rules, ["2027-10-31,07:10,17:15"]))[0]
    == "2027-10-31 {start},15.00"
}

test "a limited rule takes over a ramp in the second pass of a repeated hour" with scenarios {
  rules: [Str; 4] = [
    "timezone Europe/Amsterdam",
    "at 01:30 ramp to 18 over 2h",
    "at sunrise - 5h not before 02:30 ramp to 21 over 1h",
    "at sunset ramp to 14 over 1h",
  ]

  outcome = outcome_of(rules, ["2027-10-31,07:10,17:15"])
  expect rows_in(outcome)[190..=191].join(" ")
    == "2027-10-31 02:10+01:00,17.33 2027-10-31 02:11+01:00,17.39"
  expect starts_and_stops(outcome) == [
    "2027-10-31 01:30+02:00,14.00",
    "2027-10-31 03:10+01:00,21.00",
    "2027-10-31 17:15+01:00,21.00",
    "2027-10-31 18:15+01:00,14.00",
  ]
}

test "beyond the table, a limit keeps to the clock as it changes" with scenarios {
  rules: [Str; 3] = [
    "timezone Europe/Amsterdam",
    "at 12:00 ramp to 20 over 1h",
    "at sunset not after 17:00 ramp to 10 over 10h",
  ]

  // The evening before, the clock was an hour behind, and the ramp began at 17:00 by that clock.
  expect starts_and_stops(outcome_of(rules, ["2027-03-28,07:25,20:07"]))[0]
    == "2027-03-28 04:00+02:00,10.00"
}

test "either limit is enough to begin a table in the polar night" with scenarios {
  side = each("before", "after")
  day = "at sunrise not {side} 09:00 ramp to 20 over 1h"
  night = "at sunset not {side} 23:30 ramp to 14 over 1h"
  outcome = outcome_of([day, night], ["2027-12-21,none,none"])
  expect starts_and_stops(outcome)[0] == "2027-12-21 00:30,14.00"
}

test "a limit on the 12-hour clock is refused on its line" with scenarios {
  anchor = each("sunset not before 6:00", "sunset not after 9:00", "sunrise - 1h not after 18:00")
  slip = "at {anchor} ramp to 12 over 1h"
  outcome = outcome_of(["at sunrise ramp to 22 over 1h", slip], ["2027-02-27,07:32,18:14"])
  expect refusal_in(outcome).starts_with("rules:2: ")
}

test "a limit that's 6 hours away is refused, even in a stage that isn't reached" with scenarios {
  rules: [Str; 4] = [
    "at sunrise ramp to 22 over 1h",
    "at sunset ramp to 12 over 1h",
    "from 2028-01-01",
    "at sunset + 3h not after 03:00 ramp to 12 over 1h",
  ]

  expect refusal_in(outcome_of(rules, ["2027-02-27,07:32,18:14"])).starts_with("rules:4: ")
}

test "a limit may be a minute less than 6 hours away, on either side" with scenarios {
  rules: [Str; 2] = [
    "at sunrise - 1h not before 23:01 not after 10:59 ramp to 22 over 1h",
    "at sunset + 3h not before 15:01 not after 02:59 ramp to 12 over 1h",
  ]

  expect starts_and_stops(outcome_of(rules, ["2027-11-29,12:05,13:10"])) == [
    "2027-11-29 10:59,12.00",
    "2027-11-29 11:59,22.00",
    "2027-11-29 16:10,22.00",
    "2027-11-29 17:10,12.00",
  ]
}

test "under the midnight sun, the day's heat starts at its earliest time" with scenarios {
  rules: [Str; 2] = [
    "at sunrise not before 05:00 ramp to 22 over 1h",
    "at 21:00 ramp to 12 over 1h",
  ]

  days: [Str; 3] = ["2027-05-17,01:20,24:40", "2027-05-18,00:40,none", "2027-05-19,none,none"]
  daily: [Str; 4] = ["05:00,12.00", "06:00,22.00", "21:00,22.00", "22:00,12.00"]
  expect starts_and_stops(outcome_of(rules, days))
    == [17, 18, 19].flat_map(day => daily.map(turn => "2027-05-{day} {turn}"))
}

test "in the polar night, each rule with a limit starts, and no other does" with scenarios {
  rules: [Str; 3] = [
    "at sunrise not before 05:00 not after 08:00 ramp to 22 over 1h",
    "at sunrise + 2h ramp to 25 over 1h",
    "at sunset + 30m not before 17:00 ramp to 12 over 1h",
  ]

  expect starts_and_stops(outcome_of(rules, ["2027-12-21,none,none"])) == [
    "2027-12-21 08:00,12.00",
    "2027-12-21 09:00,22.00",
    "2027-12-21 17:00,22.00",
    "2027-12-21 18:00,12.00",
  ]
}

test "with no sunrise, the day after the table can still start on its last evening" with scenarios {
  rules: [Str; 2] = [
    "at sunrise - 6h not before 22:30 ramp to 20 over 1h",
    "at 12:00 ramp to 15 over 1h",
  ]

  expect starts_and_stops(outcome_of(rules, ["2027-06-21,none,none"]))[2..]
    == ["2027-06-21 22:30,15.00", "2027-06-21 23:30,20.00"]
}

test "with no sunrise, an earliest time that's skipped keeps its place in a tie" with scenarios {
  (limit, winner) = each(("02:10", "10.00"), ("02:50", "20.00"))
  limited = "at sunrise not before {limit} ramp to 20 over 1h"
  clock = "at 02:30 ramp to 10 over 1h"
  (first, second) = each((limited, "{clock}"), ("{clock}", limited))
  rules: [Str; 4] = ["timezone Europe/Oslo", first, second, "at 12:00 ramp to 15 over 1h"]
  expect starts_and_stops(outcome_of(rules, ["2027-03-28,none,none"]))[..2]
    == ["2027-03-28 03:00+02:00,15.00", "2027-03-28 04:00+02:00,{winner}"]
}
