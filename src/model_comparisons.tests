// Compares the program's whole output with the slow model's.
import server/scenarios
import ./helpers { outcome_of_files, refusal_in, rows_in }
import ./model { Anchor, Change, Clock, Day, Hundredths, Rule, Stage, expected_rows, next_sunrise }
import ./model_files { schedule_source, table_source }
import ./notation { degrees_text }

fn expect_same_as_model(stages: [Stage], days: [Day], clock: Clock, step: Int? = none) {
  option = if step is some(size) { "--step {degrees_text(size)} " } else { "" }
  (rules, sun) = (schedule_source(stages, clock), table_source(days, clock))
  outcome = outcome_of_files(rules, sun, "{option}rules sun")
  expected = expected_rows(stages, days, clock, step) else {
    _ = refusal_in(outcome)
    return
  }

  rows = rows_in(outcome)
  expect rows.size == expected.size
  for index, row in rows { expect row == expected[index] }
}

fn one_stage(rules: [Rule]) -> List<Stage> { [Stage { from: none, rules }] }

// Times are mostly on a coarse grid, so that ties and interruptions are common.
type Block = Int where 0 <= it <= 7
type Nudge = Int where 0 <= it <= 1
data Minutes { blocks: Block, nudge: Nudge }

fn Minutes.count(self) -> Int { @blocks * 180 + @nudge }

data GridRule { anchor: Anchor, time: Minutes, target: Hundredths, ramp: Minutes }
data GridDay { dawn: Minutes, daylight: Minutes, lacks: Lack? }
type Lack = sunrise | sunset | both
type GridRules = List<GridRule> where 1 <= it.size <= 5
type GridDays = List<GridDay> where 1 <= it.size <= 3

fn GridRule.rule(self) -> Rule {
  Rule { anchor: @anchor, time: @time.count(), target: @target, ramp: @ramp.count() }
}

fn day_of(sunrise: Int, sunset: Int, lacks: Lack?) -> Day {
  Day {
    sunrise: if lacks is some(:sunrise | :both) { none } else { sunrise },
    sunset: if lacks is some(:sunset | :both) { none } else { sunset },
  }
}

fn GridDay.day(self) -> Day {
  day_of(@dawn.count(), @dawn.count() + 180 + @daylight.count(), @lacks)
}

// Brings any sunset that's after the next sunrise back to it, so that few runs are refused.
fn possible(drawn: [Day]) -> List<Day> {
  var days = copy drawn
  for row, edit day in days {
    sunrise = next_sunrise(drawn, row) else continue
    day.sunset = day.sunset.map(sunset => min(sunset, sunrise))
  }

  days
}

test "every minute matches the model" (rules: GridRules, days: GridDays) with scenarios {
  set_time_limit(120s)
  expect_same_as_model(
    one_stage(rules.map(rule => rule.rule())),
    possible(days.map(day => day.day())),
    :steady,
  )
}

test "sunsets at any time match the model" (rules: GridRules, days: GridDays) with scenarios {
  set_time_limit(120s)
  clock = each(Clock.steady, Clock.changing(:spring, 1), Clock.changing(:autumn, 1))
  expect_same_as_model(one_stage(rules.map(rule => rule.rule())), days.map(day => day.day()), clock)
}

// Generated schedules seldom tie, or leave every ramp unfinished. Many of these pairs do.
test "each pair of anchors matches the model" with scenarios {
  set_time_limit(120s)
  first = Rule { anchor: each(Anchor.all), time: each(360, 720), target: 1000, ramp: 1260 }
  second = Rule { anchor: each(Anchor.all), time: 360, target: 9000, ramp: each(0, 1260) }
  days = [180, 360, 540].map(dawn => Day { sunrise: dawn, sunset: dawn + 720 })
  expect_same_as_model(one_stage([first, second]), days, :steady)
}

// These times are within an hour and a half of the time of day at which the clock changes.
type Step = Int where -6 <= it <= 6
type Row = Int where -1 <= it <= 3
data NearRule { anchor: Anchor, step: Step, is_day_away: Bool, target: Hundredths, ramp: Minutes }
data NearDay { dawn: Step, dusk: Step, lacks: Lack? }
type NearRules = List<NearRule> where 1 <= it.size <= 5
type NearDays = List<NearDay> where 1 <= it.size <= 3

fn Change.near(self, step: Step) -> Int { (@time + 15 * step).floor_mod(1440) }

fn NearRule.rule(self, change: Change) -> Rule {
  offset = if @is_day_away { 1440 - 15 * @step.abs() } else { 15 * @step.abs() }
  time = if @anchor is :clock { change.near(@step) } else { offset }
  Rule { anchor: @anchor, time, target: @target, ramp: @ramp.count() }
}

fn NearDay.day(self, change: Change) -> Day {
  (sunrise, dusk) = (change.near(@dawn), change.near(@dusk))
  day_of(sunrise, if dusk > sunrise and dusk >= 600 { dusk } else { dusk + 1440 }, @lacks)
}

test "rules near a clock change match the model" (
  change: Change,
  row: Row,
  rules: NearRules,
  days: NearDays,
) with scenarios {
  set_time_limit(120s)
  expect_same_as_model(
    one_stage(rules.map(rule => rule.rule(change))),
    possible(days.map(day => day.day(change))),
    :changing(change, row),
  )
}

// Where the clock skips, all but the last two of these are due as it jumps.
test "each clock change matches the model, wherever it comes in the table" with scenarios {
  set_time_limit(120s)
  change = each(Change.all)
  rules = [
    Rule { anchor: :clock, time: change.near(1), target: 1000, ramp: 600 },
    Rule { anchor: :clock, time: change.near(0), target: 2000, ramp: 0 },
    Rule { anchor: :after_sunrise, time: 0, target: 3000, ramp: 1440 },
    Rule { anchor: :before_sunset, time: 600, target: 4000, ramp: 45 },
    Rule { anchor: :before_sunrise, time: 1440, target: 5000, ramp: 1440 },
  ]

  sunrise = change.near(each(0, 1))
  days = [0, 1].map(late => Day { sunrise, sunset: max(sunrise + 540, 600) + 120 * late })
  expect_same_as_model(one_stage(rules), days, :changing(change, each(-1..=2)))
}

// Gives a sun rule the nearest limits to these that it can have, so that few runs are refused.
fn Rule.limited(self, one: Int?, other: Int?) -> Rule {
  @with_limits(one.map(time => @within_reach(time)), other.map(time => @within_reach(time)))
}

fn Rule.within_reach(self, limit: Int) -> Int {
  @meaning_of(limit).clamp(@typical_start() - 359, @typical_start() + 359).floor_mod(1440)
}

// Gives a sun rule these limits, in whichever order is allowed.
fn Rule.with_limits(self, one: Int?, other: Int?) -> Rule {
  if @anchor is :clock { return self }
  if one is some(first) and other is some(second) and @meaning_of(first) > @meaning_of(second) {
    return Rule { ..self, not_before: other, not_after: one }
  }

  Rule { ..self, not_before: one, not_after: other }
}

data LimitedGridRule { base: GridRule, not_before: Minutes?, not_after: Minutes? }
type LimitedGridRules = List<LimitedGridRule> where 1 <= it.size <= 5

fn LimitedGridRule.rule(self) -> Rule {
  @base.rule().limited(@not_before?.count(), @not_after?.count())
}

test "rules with limits match the model" (rules: LimitedGridRules, days: GridDays) with scenarios {
  set_time_limit(120s)
  expect_same_as_model(
    one_stage(rules.map(rule => rule.rule())),
    possible(days.map(day => day.day())),
    :steady,
  )
}

test "limits at any distance match the model" (drawn: LimitedGridRule, days: GridDays)
    with scenarios {
  set_time_limit(120s)
  rule = drawn.base.rule().with_limits(drawn.not_before?.count(), drawn.not_after?.count())
  noon = Rule { anchor: :clock, time: 720, target: 2000, ramp: 60 }
  expect_same_as_model(one_stage([rule, noon]), possible(days.map(day => day.day())), :steady)
}

data LimitedNearRule { base: NearRule, not_before: Step?, not_after: Step? }
type LimitedNearRules = List<LimitedNearRule> where 1 <= it.size <= 5

fn LimitedNearRule.rule(self, change: Change) -> Rule {
  not_before = @not_before.map(step => change.near(step))
  @base.rule(change).limited(not_before, @not_after.map(step => change.near(step)))
}

test "limits near a clock change match the model" (
  change: Change,
  row: Row,
  rules: LimitedNearRules,
  days: NearDays,
) with scenarios {
  set_time_limit(120s)
  expect_same_as_model(
    one_stage(rules.map(rule => rule.rule(change))),
    possible(days.map(day => day.day(change))),
    :changing(change, row),
  )
}

// Generated limits seldom tie at a jump. Here the limits and the sunrise fall on each side of a
// clock rule that's half an hour into the change.
test "each limit's tie at a clock change matches the model" with scenarios {
  set_time_limit(120s)
  change = each(Change.spring, Change.autumn)
  (not_before, not_after): (Step?, Step?) = each((1, none), (none, -3), (-1, 1), (1, 3), (2, 2))
  sun = Rule {
    anchor: each(:after_sunrise, :before_sunrise),
    time: each(0, 60),
    target: 1000,
    ramp: 600,
  }.limited(not_before.map(step => change.near(step)), not_after.map(step => change.near(step)))

  clock = Rule { anchor: :clock, time: 150, target: 2000, ramp: 600 }
  day = Day { sunrise: each(none, 100, 140, 180, 240), sunset: 1080 }
  expect_same_as_model(one_stage([sun, clock]), [day], :changing(change, 0))
}

// Stages last a day or two, and begin in the run-in, in the table or just after it.
type StageDays = Int where 1 <= it <= 2
type FirstRow = Int where -3 <= it <= 1
data Calendar { first: FirstRow, has_first_from: Bool, lengths: [StageDays; 4] }

fn Calendar.stages(self, rules: [List<Rule>]) -> List<Stage> {
  var stages = List<Stage>(), row: Int = @first
  for number, own in rules {
    stages.push(Stage { from: if number > 0 or @has_first_from { row } else { none }, rules: own })
    row += @lengths[number]
  }

  stages
}

type GridStages = List<LimitedGridRules> where 1 <= it.size <= 4
type NearStages = List<LimitedNearRules> where 1 <= it.size <= 4

test "stages match the model" (dates: Calendar, stages: GridStages, days: GridDays) with scenarios {
  set_time_limit(120s)
  expect_same_as_model(
    dates.stages(stages.map(rules => rules.map(rule => rule.rule()))),
    possible(days.map(day => day.day())),
    :steady,
  )
}

test "stages near a clock change match the model" (
  change: Change,
  row: Row,
  dates: Calendar,
  stages: NearStages,
  days: NearDays,
) with scenarios {
  set_time_limit(120s)
  expect_same_as_model(
    dates.stages(stages.map(rules => rules.map(rule => rule.rule(change)))),
    possible(days.map(day => day.day(change))),
    :changing(change, row),
  )
}

// These ramps never finish, so the first midnight depends on the whole run-in.
test "a stage that begins on any day around the table matches the model" with scenarios {
  set_time_limit(120s)
  earlier: List<Rule> = [
    Rule { anchor: :after_sunset, time: 720, target: 1000, ramp: 1440 },
    Rule { anchor: :clock, time: 400, target: 3000, ramp: 1440 },
  ]

  later: List<Rule> = [
    Rule { anchor: :before_sunrise, time: 1440, target: 9000, ramp: 1440 },
    Rule { anchor: :clock, time: 420, target: 7000, ramp: 1440 },
  ]

  stages = [
    Stage { from: each(none, -9), rules: earlier },
    Stage { from: each(-8..=4), rules: later },
  ]
  expect_same_as_model(stages, [Day { sunrise: 360, sunset: 1080 }; 2], :steady)
}

type StepSize = Int where 1 <= it <= 1000

test "setpoints in steps match the model" (
  step: StepSize,
  dates: Calendar,
  stages: GridStages,
  days: GridDays,
) with scenarios {
  set_time_limit(120s)
  expect_same_as_model(
    dates.stages(stages.map(rules => rules.map(rule => rule.rule()))),
    possible(days.map(day => day.day())),
    :steady,
    step,
  )
}

// Generated targets are seldom close together. These ramps pass through every hundredth between
// theirs, on a day when the clock changes.
test "each step matches the model, between targets that are close together" with scenarios {
  set_time_limit(120s)
  rules: List<Rule> = [
    Rule { anchor: :clock, time: 60, target: each(-126, -100, -26, 0, 24), ramp: 600 },
    Rule { anchor: :clock, time: 720, target: each(-24, 25, 149), ramp: 600 },
  ]

  expect_same_as_model(
    one_stage(rules),
    [Day { sunrise: 360, sunset: 1080 }],
    :changing(:autumn, 0),
    each(1, 2, 7, 30, 50, 1000),
  )
}
