// Compares the whole output with a slow model that's written from the README's words. The model
// watches the clock to see when each rule is due, and then walks through the minutes. It shares no
// code with the program, and has its own list of clock changes.
import time as calendar
import server/scenarios
import ./helpers { outcome_of_files, refusal_in, rows_in }
import ./notation { clock_text, degrees_text }

type Anchor = clock | before_sunrise | after_sunrise | before_sunset | after_sunset
type Hundredths = Int where -99_999 <= it <= 99_999

data Rule {
  anchor: Anchor,
  time: Int,
  target: Hundredths,
  ramp: Int,
  not_before: Int? = none,
  not_after: Int? = none,
}

// `from` is the table's row for the stage's date, and may be outside the table.
data Stage { from: Int?, rules: List<Rule> }
data Day { sunrise: Int?, sunset: Int? }

// As it's about to show `time` on `date`, the clock moves by `shift`. Until then, it's `offset`
// ahead of UTC. All three are in minutes.
table Change         | zone: Str             | date: Str    | time: Int | offset: Int | shift: Int {
  spring             | "Europe/Amsterdam"    | "2027-03-28" | 120       | 60          | 60
  autumn             | "Europe/Amsterdam"    | "2027-10-31" | 180       | 120         | -60
  skips_midnight     | "America/Santiago"    | "2027-09-05" | 0         | -240        | 60
  repeats_midnight   | "America/Havana"      | "2027-11-07" | 60        | -240        | -60
  skips_last_hour    | "America/Nuuk"        | "2027-03-27" | 1380      | -120        | 60
  repeats_last_hour  | "America/Santiago"    | "2027-04-04" | 0         | -180        | -60
  skips_half_hour    | "Australia/Lord_Howe" | "2027-10-03" | 120       | 630         | 30
  back_over_midnight | "America/St_Johns"    | "2010-11-07" | 1         | -150        | -60
  skips_a_day        | "Pacific/Apia"        | "2011-12-30" | 0         | -600        | 1440
}

// `row` is the table's row for the date of the change, and may be outside the table.
type Clock = steady | changing(Change, row: Int)

// Both `now` and the result count from the table's first midnight, by the clock before its change.
fn Clock.shows(self, now: Int) -> Int {
  :changing(change, row) = self else return now
  if now < row * 1440 + change.time { now } else { now + change.shift }
}

fn Clock.date(self, index: Int) -> Text {
  (date, row) = match self {
    :steady => ("2027-12-30", 0)
    :changing(change, row) => (change.date, row)
  }

  "{calendar.Date.parse(date)?.plus_days(index - row) else panic("that's a date")}"
}

fn Clock.label(self, now: Int) -> Text {
  shown = @shows(now)
  local = "{@date(shown.floor_div(1440))} {clock_text(shown.floor_mod(1440))}"
  :changing(change, _) = self else return local
  offset = change.offset + shown - now
  if offset < 0 { "{local}-{clock_text(-offset)}" } else { "{local}+{clock_text(offset)}" }
}

fn Clock.wait_for(self, time: Int) -> Int {
  var now = time - 1440
  while @shows(now) < time { now += 1 }
  now
}

fn sun_text(time: Int?) -> Text {
  if time is some(minutes) { clock_text(minutes) } else { "none" }
}

fn Rule.source(self) -> Text {
  anchor = match @anchor {
    :clock => clock_text(@time)
    :before_sunrise => "sunrise - {@time}m"
    :after_sunrise => "sunrise + {@time}m"
    :before_sunset => "sunset - {@time}m"
    :after_sunset => "sunset + {@time}m"
  }

  var limits = ""
  if @not_before is some(time) { limits.add(" not before {clock_text(time)}") }
  if @not_after is some(time) { limits.add(" not after {clock_text(time)}") }

  "at {anchor}{limits} ramp to {degrees_text(@target)} over {@ramp}m\n"
}

fn schedule_source(stages: [Stage], clock: Clock) -> Text {
  var text = ""
  for stage in stages {
    if stage.from is some(row) { text.add("from {clock.date(row)}\n") }
    for rule in stage.rules { text.add(rule.source()) }
  }

  if clock is :changing(change, _) { "{text}timezone {change.zone}\n" } else { text }
}

fn table_source(days: [Day], clock: Clock) -> Text {
  var text = "date,sunrise,sunset\n"
  for index, day in days {
    text.add("{clock.date(index)},{sun_text(day.sunrise)},{sun_text(day.sunset)}\n")
  }

  text
}

// A time of day to wait for, and the real minutes to add to it.
fn Rule.due_on(self, day: Day) -> (Int, Int)? {
  match @anchor {
    :clock => (@time, 0)
    :before_sunrise => (try day.sunrise, -@time)
    :after_sunrise => (try day.sunrise, @time)
    :before_sunset => (try day.sunset, -@time)
    :after_sunset => (try day.sunset, @time)
  }
}

// `time` is what the clock shows as the rule starts, or else the skipped time that it was set for.
data Start { rule: Rule, now: Int, time: Int }

fn Rule.usual_start(self, index: Int, days: [Day], clock: Clock) -> Start? {
  row = if index < 0 { 0 } else if index >= days.size { days.size - 1 } else { index }
  (time_of_day, offset) = try @due_on(days[row])

  // The clock has a time on any date, but the sun's is only known on the table's.
  date = if @anchor is :clock { index } else { row }
  wait = offset + (index - date) * 1440
  now = clock.wait_for(date * 1440 + time_of_day) + wait
  time = if wait == 0 { date * 1440 + time_of_day } else { clock.shows(now) }
  Start { rule: self, now, time }
}

// Looks further and further from the rule's start on a day from 06:00 to 18:00, later side first.
fn Rule.meaning_of(self, limit: Int) -> Int {
  typical = @typical_start()
  for distance in 0..=720 {
    for time in [typical + distance, typical - distance] {
      if time.floor_mod(1440) == limit { return time }
    }
  }

  panic("every time of day was tried")
}

fn Rule.typical_start(self) -> Int {
  (sun, offset) = @due_on(Day { sunrise: 360, sunset: 1080 }) else panic("that day has both")
  sun + offset
}

fn Rule.has_far_limit(self) -> Bool {
  [@not_before, @not_after].any(
    limit => limit is some(time) and (@meaning_of(time) - @typical_start()).abs() >= 360
  )
}

fn Rule.start(self, index: Int, days: [Day], clock: Clock) -> Start? {
  earliest = @not_before.map(limit => index * 1440 + @meaning_of(limit))
  latest = @not_after.map(limit => index * 1440 + @meaning_of(limit))
  usual = @usual_start(index, days, clock) else {
    limit = latest else try earliest
    return Start { rule: self, now: clock.wait_for(limit), time: limit }
  }

  var now = usual.now, time = usual.time
  if earliest is some(limit) {
    (now, time) = (max(now, clock.wait_for(limit)), max(time, limit))
  }

  if latest is some(limit) {
    (now, time) = (min(now, clock.wait_for(limit)), min(time, limit))
  }

  is_jump = clock.shows(now) > clock.shows(now - 1) + 1
  Start { rule: self, now, time: if is_jump { time } else { clock.shows(now) } }
}

fn stage_of(index: Int, stages: [Stage]) -> Int {
  stages.find_last_where(stage => stage.from is some(row) and row <= index) else 0
}

// Returns the rule that wins each minute in which any is due.
fn starts(stages: [Stage], days: [Day], clock: Clock) -> Map<Int, Start> {
  var winners = Map<Int, Start>()
  for number, stage in stages {
    for rule in stage.rules {
      for index in -7..days.size + 3 {
        if stage_of(index, stages) != number { continue }
        start = rule.start(index, days, clock) else continue
        if winners.get(start.now) is some(other) and other.time > start.time { continue }
        winners[start.now] = start
      }
    }
  }

  winners
}

data Move { from: Int, to: Int, length: Int, elapsed: Int }

fn Move.value(self) -> Int {
  if @elapsed >= @length { return @to }
  exact = F64(@from * (@length - @elapsed) + @to * @elapsed) / F64(@length)
  (exact + 0.5).floor().to_int() else panic("it's a temperature")
}

// Looks further and further from the value, warmer side first, for a whole number of steps that's
// no hotter than some target and no colder than some target.
fn in_steps(value: Int, step: Int, targets: [Int]) -> Int? {
  for distance in 0..step {
    for near in [value + distance, value - distance] {
      if near % step != 0 { continue }
      if targets.any(target => near <= target) and targets.any(target => near >= target) {
        return near
      }
    }
  }

  none
}

// Counts from the midnight that begins the row.
fn next_sunrise(days: [Day], row: Int) -> Int? {
  next = days.get(row + 1) else days[row]
  1440 + try next.sunrise
}

// Returns none if a limit is too far away, a sunset is before 10:00 or after the next sunrise, no
// stage or no rule is in force when the table begins, or a setpoint can't be put in steps.
fn expected_rows(stages: [Stage], days: [Day], clock: Clock, step: Int?) -> List<Text>? {
  if stages.any(stage => stage.rules.any(rule => rule.has_far_limit())) { return none }
  for row, day in days {
    sunset = day.sunset else continue
    if sunset < 600 { return none }
    if next_sunrise(days, row) is some(sunrise) and sunrise < sunset { return none }
  }

  if stages[0].from is some(row) and row > 0 { return none }
  due = starts(stages, days, clock)
  first = clock.wait_for(0)
  var last = (days.size + 1) * 1440
  while clock.shows(last) >= days.size * 1440 { last -= 1 }

  targets = stages.flat_map(stage => stage.rules.map(rule => Int(rule.target)))
  var rows = List<Text>()
  var current: Move? = none
  for now in -9 * 1440..=max(first, last) {
    if due.get(now) is some(Start { rule, .. }) {
      from = current.map(move => move.value()) else rule.target
      current = Move { from, to: rule.target, length: rule.ramp, elapsed: 0 }
    }

    if now == first and current is none { return none }
    edit move = current else continue
    if first <= now <= last {
      shown = if step is some(size) {
        try in_steps(move.value(), size, targets)
      } else {
        move.value()
      }

      rows.push("{clock.label(now)},{degrees_text(shown)}")
    }

    move.elapsed += 1
  }

  rows
}

fn expect_same_as_model(rules: [Rule], days: [Day], clock: Clock) {
  expect_stages_same_as_model([Stage { from: none, rules }], days, clock)
}

fn expect_stages_same_as_model(stages: [Stage], days: [Day], clock: Clock, step: Int? = none) {
  option = if step is some(size) { "--step {degrees_text(size)} " } else { "" }
  (rules, sun) = (schedule_source(stages, clock), table_source(days, clock))
  outcome = outcome_of_files(rules, sun, "{option}rules sun")
  expected = expected_rows(stages, days, clock, step) else {
    _ = refusal_in(outcome)
    return
  }

  rows = rows_in(outcome)
  expect rows.size == expected.size
  for index, row in rows { expect row == expected[index] }
}

// Times are mostly on a coarse grid, so that ties and interruptions are common.
type Block = Int where 0 <= it <= 7
type Nudge = Int where 0 <= it <= 1
data Minutes { blocks: Block, nudge: Nudge }

fn Minutes.count(self) -> Int { @blocks * 180 + @nudge }

data GridRule { anchor: Anchor, time: Minutes, target: Hundredths, ramp: Minutes }
data GridDay { dawn: Minutes, daylight: Minutes, lacks: Lack? }
type Lack = sunrise | sunset | both
type GridRules = List<GridRule> where 1 <= it.size <= 5
type GridDays = List<GridDay> where 1 <= it.size <= 3

fn GridRule.rule(self) -> Rule {
  Rule { anchor: @anchor, time: @time.count(), target: @target, ramp: @ramp.count() }
}

fn day_of(sunrise: Int, sunset: Int, lacks: Lack?) -> Day {
  Day {
    sunrise: if lacks is some(:sunrise | :both) { none } else { sunrise },
    sunset: if lacks is some(:sunset | :both) { none } else { sunset },
  }
}

fn GridDay.day(self) -> Day {
  day_of(@dawn.count(), @dawn.count() + 180 + @daylight.count(), @lacks)
}

// Brings any sunset that's after the next sunrise back to it, so that few runs are refused.
fn possible(drawn: [Day]) -> List<Day> {
  var days = copy drawn
  for row, edit day in days {
    sunrise = next_sunrise(drawn, row) else continue
    day.sunset = day.sunset.map(sunset => min(sunset, sunrise))
  }

  days
}

test "every minute matches the model" (rules: GridRules, days: GridDays) with scenarios {
  set_time_limit(120s)
  expect_same_as_model(
    rules.map(rule => rule.rule()),
    possible(days.map(day => day.day())),
    :steady,
  )
}

test "sunsets at any time match the model" (rules: GridRules, days: GridDays) with scenarios {
  set_time_limit(120s)
  clock = each(Clock.steady, Clock.changing(:spring, 1), Clock.changing(:autumn, 1))
  expect_same_as_model(rules.map(rule => rule.rule()), days.map(day => day.day()), clock)
}

// Generated schedules seldom tie, or leave every ramp unfinished. Many of these pairs do.
test "each pair of anchors matches the model" with scenarios {
  set_time_limit(120s)
  first = Rule { anchor: each(Anchor.all), time: each(360, 720), target: 1000, ramp: 1260 }
  second = Rule { anchor: each(Anchor.all), time: 360, target: 9000, ramp: each(0, 1260) }
  days = [180, 360, 540].map(dawn => Day { sunrise: dawn, sunset: dawn + 720 })
  expect_same_as_model([first, second], days, :steady)
}

// These times are within an hour and a half of the time of day at which the clock changes.
type Step = Int where -6 <= it <= 6
type Row = Int where -1 <= it <= 3
data NearRule { anchor: Anchor, step: Step, is_day_away: Bool, target: Hundredths, ramp: Minutes }
data NearDay { dawn: Step, dusk: Step, lacks: Lack? }
type NearRules = List<NearRule> where 1 <= it.size <= 5
type NearDays = List<NearDay> where 1 <= it.size <= 3

fn Change.near(self, step: Step) -> Int { (@time + 15 * step).floor_mod(1440) }

fn NearRule.rule(self, change: Change) -> Rule {
  offset = if @is_day_away { 1440 - 15 * @step.abs() } else { 15 * @step.abs() }
  time = if @anchor is :clock { change.near(@step) } else { offset }
  Rule { anchor: @anchor, time, target: @target, ramp: @ramp.count() }
}

fn NearDay.day(self, change: Change) -> Day {
  (sunrise, dusk) = (change.near(@dawn), change.near(@dusk))
  day_of(sunrise, if dusk > sunrise and dusk >= 600 { dusk } else { dusk + 1440 }, @lacks)
}

test "rules near a clock change match the model" (
  change: Change,
  row: Row,
  rules: NearRules,
  days: NearDays,
) with scenarios {
  set_time_limit(120s)
  expect_same_as_model(
    rules.map(rule => rule.rule(change)),
    possible(days.map(day => day.day(change))),
    :changing(change, row),
  )
}

// Where the clock skips, all but the last two of these are due as it jumps.
test "each clock change matches the model, wherever it comes in the table" with scenarios {
  set_time_limit(120s)
  change = each(Change.all)
  rules = [
    Rule { anchor: :clock, time: change.near(1), target: 1000, ramp: 600 },
    Rule { anchor: :clock, time: change.near(0), target: 2000, ramp: 0 },
    Rule { anchor: :after_sunrise, time: 0, target: 3000, ramp: 1440 },
    Rule { anchor: :before_sunset, time: 600, target: 4000, ramp: 45 },
    Rule { anchor: :before_sunrise, time: 1440, target: 5000, ramp: 1440 },
  ]

  sunrise = change.near(each(0, 1))
  days = [0, 1].map(late => Day { sunrise, sunset: max(sunrise + 540, 600) + 120 * late })
  expect_same_as_model(rules, days, :changing(change, each(-1..=2)))
}

// Gives a sun rule the nearest limits to these that it can have, so that few runs are refused.
fn Rule.limited(self, one: Int?, other: Int?) -> Rule {
  @with_limits(one.map(time => @within_reach(time)), other.map(time => @within_reach(time)))
}

fn Rule.within_reach(self, limit: Int) -> Int {
  @meaning_of(limit).clamp(@typical_start() - 359, @typical_start() + 359).floor_mod(1440)
}

// Gives a sun rule these limits, in whichever order is allowed.
fn Rule.with_limits(self, one: Int?, other: Int?) -> Rule {
  if @anchor is :clock { return self }
  if one is some(first) and other is some(second) and @meaning_of(first) > @meaning_of(second) {
    return Rule { ..self, not_before: other, not_after: one }
  }

  Rule { ..self, not_before: one, not_after: other }
}

data LimitedGridRule { base: GridRule, not_before: Minutes?, not_after: Minutes? }
type LimitedGridRules = List<LimitedGridRule> where 1 <= it.size <= 5

fn LimitedGridRule.rule(self) -> Rule {
  @base.rule().limited(@not_before?.count(), @not_after?.count())
}

test "rules with limits match the model" (rules: LimitedGridRules, days: GridDays) with scenarios {
  set_time_limit(120s)
  expect_same_as_model(
    rules.map(rule => rule.rule()),
    possible(days.map(day => day.day())),
    :steady,
  )
}

test "limits at any distance match the model" (drawn: LimitedGridRule, days: GridDays)
    with scenarios {
  set_time_limit(120s)
  rule = drawn.base.rule().with_limits(drawn.not_before?.count(), drawn.not_after?.count())
  noon = Rule { anchor: :clock, time: 720, target: 2000, ramp: 60 }
  expect_same_as_model([rule, noon], possible(days.map(day => day.day())), :steady)
}

data LimitedNearRule { base: NearRule, not_before: Step?, not_after: Step? }
type LimitedNearRules = List<LimitedNearRule> where 1 <= it.size <= 5

fn LimitedNearRule.rule(self, change: Change) -> Rule {
  not_before = @not_before.map(step => change.near(step))
  @base.rule(change).limited(not_before, @not_after.map(step => change.near(step)))
}

test "limits near a clock change match the model" (
  change: Change,
  row: Row,
  rules: LimitedNearRules,
  days: NearDays,
) with scenarios {
  set_time_limit(120s)
  expect_same_as_model(
    rules.map(rule => rule.rule(change)),
    possible(days.map(day => day.day(change))),
    :changing(change, row),
  )
}

// Generated limits seldom tie at a jump. Here the limits and the sunrise fall on each side of a
// clock rule that's half an hour into the change.
test "each limit's tie at a clock change matches the model" with scenarios {
  set_time_limit(120s)
  change = each(Change.spring, Change.autumn)
  (not_before, not_after): (Step?, Step?) = each((1, none), (none, -3), (-1, 1), (1, 3), (2, 2))
  sun = Rule {
    anchor: each(:after_sunrise, :before_sunrise),
    time: each(0, 60),
    target: 1000,
    ramp: 600,
  }.limited(not_before.map(step => change.near(step)), not_after.map(step => change.near(step)))

  clock = Rule { anchor: :clock, time: 150, target: 2000, ramp: 600 }
  day = Day { sunrise: each(none, 100, 140, 180, 240), sunset: 1080 }
  expect_same_as_model([sun, clock], [day], :changing(change, 0))
}

// Stages last a day or two, and begin in the run-in, in the table or just after it.
type StageDays = Int where 1 <= it <= 2
type FirstRow = Int where -3 <= it <= 1
data Calendar { first: FirstRow, has_first_from: Bool, lengths: [StageDays; 4] }

fn Calendar.stages(self, rules: [List<Rule>]) -> List<Stage> {
  var stages = List<Stage>(), row: Int = @first
  for number, own in rules {
    stages.push(Stage { from: if number > 0 or @has_first_from { row } else { none }, rules: own })
    row += @lengths[number]
  }

  stages
}

type GridStages = List<LimitedGridRules> where 1 <= it.size <= 4
type NearStages = List<LimitedNearRules> where 1 <= it.size <= 4

test "stages match the model" (dates: Calendar, stages: GridStages, days: GridDays) with scenarios {
  set_time_limit(120s)
  expect_stages_same_as_model(
    dates.stages(stages.map(rules => rules.map(rule => rule.rule()))),
    possible(days.map(day => day.day())),
    :steady,
  )
}

test "stages near a clock change match the model" (
  change: Change,
  row: Row,
  dates: Calendar,
  stages: NearStages,
  days: NearDays,
) with scenarios {
  set_time_limit(120s)
  expect_stages_same_as_model(
    dates.stages(stages.map(rules => rules.map(rule => rule.rule(change)))),
    possible(days.map(day => day.day(change))),
    :changing(change, row),
  )
}

// These ramps never finish, so the first midnight depends on the whole run-in.
test "a stage that begins on any day around the table matches the model" with scenarios {
  set_time_limit(120s)
  earlier: List<Rule> = [
    Rule { anchor: :after_sunset, time: 720, target: 1000, ramp: 1440 },
    Rule { anchor: :clock, time: 400, target: 3000, ramp: 1440 },
  ]

  later: List<Rule> = [
    Rule { anchor: :before_sunrise, time: 1440, target: 9000, ramp: 1440 },
    Rule { anchor: :clock, time: 420, target: 7000, ramp: 1440 },
  ]

  stages = [
    Stage { from: each(none, -9), rules: earlier },
    Stage { from: each(-8..=4), rules: later },
  ]
  expect_stages_same_as_model(stages, [Day { sunrise: 360, sunset: 1080 }; 2], :steady)
}

type StepSize = Int where 1 <= it <= 1000

test "setpoints in steps match the model" (
  step: StepSize,
  dates: Calendar,
  stages: GridStages,
  days: GridDays,
) with scenarios {
  set_time_limit(120s)
  expect_stages_same_as_model(
    dates.stages(stages.map(rules => rules.map(rule => rule.rule()))),
    possible(days.map(day => day.day())),
    :steady,
    step,
  )
}

// Generated targets are seldom close together. These ramps pass through every hundredth between
// theirs, on a day when the clock changes.
test "each step matches the model, between targets that are close together" with scenarios {
  set_time_limit(120s)
  rules: List<Rule> = [
    Rule { anchor: :clock, time: 60, target: each(-126, -100, -26, 0, 24), ramp: 600 },
    Rule { anchor: :clock, time: 720, target: each(-24, 25, 149), ramp: 600 },
  ]

  expect_stages_same_as_model(
    [Stage { from: none, rules }],
    [Day { sunrise: 360, sunset: 1080 }],
    :changing(:autumn, 0),
    each(1, 2, 7, 30, 50, 1000),
  )
}
