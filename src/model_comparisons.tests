// Compares the program's whole output with the slow model's.
import server/scenarios
import ./helpers { outcome_of_files, refusal_in, rows_in }
import ./model { Anchor, Change, Clock, Day, Rule, Stage, expected_rows }
import ./model_files { schedule_source, table_source }
import ./model_inputs {
  Calendar, ChangeRow, GridDays, GridRules, GridStages, LimitedGridRule, LimitedGridRules,
  LimitedNearRules, NearDays, NearRules, NearStages, QuarterHours, Step, grid_days,
  grid_days_as_drawn, limit_near_change, near_days, one_stage, time_near,
}
import ./notation { degrees_text }

fn expect_same_as_model(stages: [Stage], days: [Day], clock: Clock, step: Int? = none) {
  option = if step is some(size) { "--step {degrees_text(size)} " } else { "" }
  (rules, sun) = (schedule_source(stages, clock), table_source(days, clock))
  outcome = outcome_of_files(rules, sun, "{option}rules sun")
  expected = expected_rows(stages, days, clock, step) else {
    _ = refusal_in(outcome)
    return
  }

  rows = rows_in(outcome)
  expect rows.size == expected.size
  for index, row in rows { expect row == expected[index] }
}

// Anchors, ties and ramps

test "every minute matches the model" (rules: GridRules, days: GridDays) with scenarios {
  set_time_limit(120s)
  expect_same_as_model(one_stage(rules.map(rule => rule.rule())), grid_days(days), :steady)
}

// Generated schedules seldom tie, or leave every ramp unfinished. Many of these pairs do.
test "each pair of anchors matches the model" with scenarios {
  set_time_limit(120s)
  first = Rule { anchor: each(Anchor.all), time: each(360, 720), target: 1000, ramp: 1260 }
  second = Rule { anchor: each(Anchor.all), time: 360, target: 9000, ramp: each(0, 1260) }
  days = [180, 360, 540].map(dawn => Day { sunrise: dawn, sunset: dawn + 720 })
  expect_same_as_model(one_stage([first, second]), days, :steady)
}

// The sun table

test "sunsets at any time match the model" (rules: GridRules, days: GridDays) with scenarios {
  set_time_limit(120s)
  clock = each(Clock.steady, Clock.changing(:spring, 1), Clock.changing(:autumn, 1))
  expect_same_as_model(one_stage(rules.map(rule => rule.rule())), grid_days_as_drawn(days), clock)
}

// Limits

test "rules with limits match the model" (rules: LimitedGridRules, days: GridDays) with scenarios {
  set_time_limit(120s)
  expect_same_as_model(one_stage(rules.map(rule => rule.rule())), grid_days(days), :steady)
}

test "limits at any distance match the model" (drawn: LimitedGridRule, days: GridDays)
    with scenarios {
  set_time_limit(120s)
  rule = drawn.rule_as_drawn()
  noon = Rule { anchor: :clock, time: 720, target: 2000, ramp: 60 }
  expect_same_as_model(one_stage([rule, noon]), grid_days(days), :steady)
}

// Stages

test "stages match the model" (dates: Calendar, stages: GridStages, days: GridDays) with scenarios {
  set_time_limit(120s)
  expect_same_as_model(
    dates.stages(stages.map(rules => rules.map(rule => rule.rule()))),
    grid_days(days),
    :steady,
  )
}

// These ramps never finish, so the first midnight depends on the whole run-in.
test "a stage that begins on any day around the table matches the model" with scenarios {
  set_time_limit(120s)
  earlier: List<Rule> = [
    Rule { anchor: :after_sunset, time: 720, target: 1000, ramp: 1440 },
    Rule { anchor: :clock, time: 400, target: 3000, ramp: 1440 },
  ]

  later: List<Rule> = [
    Rule { anchor: :before_sunrise, time: 1440, target: 9000, ramp: 1440 },
    Rule { anchor: :clock, time: 420, target: 7000, ramp: 1440 },
  ]

  stages = [
    Stage { from: each(none, -9), rules: earlier },
    Stage { from: each(-8..=4), rules: later },
  ]
  expect_same_as_model(stages, [Day { sunrise: 360, sunset: 1080 }; 2], :steady)
}

// Steps

test "setpoints in steps match the model" (
  step: Step,
  dates: Calendar,
  stages: GridStages,
  days: GridDays,
) with scenarios {
  set_time_limit(120s)
  expect_same_as_model(
    dates.stages(stages.map(rules => rules.map(rule => rule.rule()))),
    grid_days(days),
    :steady,
    step,
  )
}

// Generated targets are seldom close together. These ramps pass through every hundredth between
// theirs, on a day when the clock changes.
test "each step matches the model, between targets that are close together" with scenarios {
  set_time_limit(120s)
  rules: List<Rule> = [
    Rule { anchor: :clock, time: 60, target: each(-126, -100, -26, 0, 24), ramp: 600 },
    Rule { anchor: :clock, time: 720, target: each(-24, 25, 149), ramp: 600 },
  ]

  expect_same_as_model(
    one_stage(rules),
    [Day { sunrise: 360, sunset: 1080 }],
    :changing(:autumn, 0),
    each(1, 2, 7, 30, 50, 1000),
  )
}

// Daylight saving

test "rules near a clock change match the model" (
  change: Change,
  row: ChangeRow,
  rules: NearRules,
  days: NearDays,
) with scenarios {
  set_time_limit(120s)
  expect_same_as_model(
    one_stage(rules.map(rule => rule.rule(change))),
    near_days(days, change),
    :changing(change, row),
  )
}

// Where the clock skips, all but the last two of these are due as it jumps.
test "each clock change matches the model, wherever it comes in the table" with scenarios {
  set_time_limit(120s)
  change = each(Change.all)
  rules = [
    Rule { anchor: :clock, time: time_near(change, 1), target: 1000, ramp: 600 },
    Rule { anchor: :clock, time: time_near(change, 0), target: 2000, ramp: 0 },
    Rule { anchor: :after_sunrise, time: 0, target: 3000, ramp: 1440 },
    Rule { anchor: :before_sunset, time: 600, target: 4000, ramp: 45 },
    Rule { anchor: :before_sunrise, time: 1440, target: 5000, ramp: 1440 },
  ]

  sunrise = time_near(change, each(0, 1))
  days = [0, 1].map(late => Day { sunrise, sunset: max(sunrise + 540, 600) + 120 * late })
  expect_same_as_model(one_stage(rules), days, :changing(change, each(-1..=2)))
}

test "limits near a clock change match the model" (
  change: Change,
  row: ChangeRow,
  rules: LimitedNearRules,
  days: NearDays,
) with scenarios {
  set_time_limit(120s)
  expect_same_as_model(
    one_stage(rules.map(rule => rule.rule(change))),
    near_days(days, change),
    :changing(change, row),
  )
}

// Generated limits seldom tie at a jump. Here the limits and the sunrise fall on each side of a
// clock rule that's half an hour into the change.
test "each limit's tie at a clock change matches the model" with scenarios {
  set_time_limit(120s)
  change = each(Change.spring, Change.autumn)
  (not_before, not_after): (QuarterHours?, QuarterHours?) =
    each((1, none), (none, -3), (-1, 1), (1, 3), (2, 2))
  unlimited = Rule {
    anchor: each(:after_sunrise, :before_sunrise),
    time: each(0, 60),
    target: 1000,
    ramp: 600,
  }

  sun = limit_near_change(change, unlimited, not_before, not_after)
  clock = Rule { anchor: :clock, time: 150, target: 2000, ramp: 600 }
  day = Day { sunrise: each(none, 100, 140, 180, 240), sunset: 1080 }
  expect_same_as_model(one_stage([sun, clock]), [day], :changing(change, 0))
}

test "stages near a clock change match the model" (
  change: Change,
  row: ChangeRow,
  dates: Calendar,
  stages: NearStages,
  days: NearDays,
) with scenarios {
  set_time_limit(120s)
  expect_same_as_model(
    dates.stages(stages.map(rules => rules.map(rule => rule.rule(change)))),
    near_days(days, change),
    :changing(change, row),
  )
}
