// What's generated for the comparisons with the slow model, and how it becomes the model's rules,
// stages and days. `Grid` inputs are spread over the day, and `Near` ones are at a clock change.
import ./model { Anchor, Change, Day, Hundredths, Rule, Stage, next_sunrise }

// The value of --step, in hundredths.
pub type Step = Int where 1 <= it <= 1000

// Inputs on a grid. It's coarse, so that ties and interruptions are common.

type Block = Int where 0 <= it <= 7
type Nudge = Int where 0 <= it <= 1
pub data Minutes { blocks: Block, nudge: Nudge }

fn Minutes.count(self) -> Int { @blocks * 180 + @nudge }

pub data GridRule { anchor: Anchor, time: Minutes, target: Hundredths, ramp: Minutes }
pub data LimitedGridRule { base: GridRule, not_before: Minutes?, not_after: Minutes? }
pub data GridDay { dawn: Minutes, daylight: Minutes, lacks: Lack? }

pub type GridRules = List<GridRule> where 1 <= it.size <= 5
pub type LimitedGridRules = List<LimitedGridRule> where 1 <= it.size <= 5
pub type GridStages = List<LimitedGridRules> where 1 <= it.size <= 4
pub type GridDays = List<GridDay> where 1 <= it.size <= 3

pub fn GridRule.rule(self) -> Rule {
  Rule { anchor: @anchor, time: @time.count(), target: @target, ramp: @ramp.count() }
}

pub fn LimitedGridRule.rule(self) -> Rule { pull_limits_into_range(@rule_as_drawn()) }

// Its limits may be too far away to be accepted.
pub fn LimitedGridRule.rule_as_drawn(self) -> Rule {
  with_limits(@base.rule(), @not_before?.count(), @not_after?.count())
}

pub fn grid_days(drawn: [GridDay]) -> List<Day> {
  pull_late_sunsets_back(grid_days_as_drawn(drawn))
}

// Their sunsets may be too late to be accepted.
pub fn grid_days_as_drawn(drawn: [GridDay]) -> List<Day> {
  drawn.map(
    day => day_of(day.dawn.count(), day.dawn.count() + 180 + day.daylight.count(), day.lacks)
  )
}

// Inputs near a clock change. Their times of day are within an hour and a half of the change's.

pub type QuarterHours = Int where -6 <= it <= 6

// The table's row for the date of the change.
pub type ChangeRow = Int where -1 <= it <= 3

pub data NearRule {
  anchor: Anchor,
  quarters: QuarterHours,
  is_day_away: Bool,
  target: Hundredths,
  ramp: Minutes,
}

pub data LimitedNearRule { base: NearRule, not_before: QuarterHours?, not_after: QuarterHours? }
pub data NearDay { dawn: QuarterHours, dusk: QuarterHours, lacks: Lack? }

pub type NearRules = List<NearRule> where 1 <= it.size <= 5
pub type LimitedNearRules = List<LimitedNearRule> where 1 <= it.size <= 5
pub type NearStages = List<LimitedNearRules> where 1 <= it.size <= 4
pub type NearDays = List<NearDay> where 1 <= it.size <= 3

pub fn time_near(change: Change, quarters: QuarterHours) -> Int {
  (change.time + 15 * quarters).floor_mod(1440)
}

pub fn NearRule.rule(self, change: Change) -> Rule {
  offset = if @is_day_away { 1440 - 15 * @quarters.abs() } else { 15 * @quarters.abs() }
  time = if @anchor is :clock { time_near(change, @quarters) } else { offset }
  Rule { anchor: @anchor, time, target: @target, ramp: @ramp.count() }
}

pub fn LimitedNearRule.rule(self, change: Change) -> Rule {
  limit_near_change(change, @base.rule(change), @not_before, @not_after)
}

pub fn limit_near_change(
  change: Change,
  rule: Rule,
  one: QuarterHours?,
  other: QuarterHours?,
) -> Rule {
  first = one.map(quarters => time_near(change, quarters))
  second = other.map(quarters => time_near(change, quarters))
  pull_limits_into_range(with_limits(rule, first, second))
}

pub fn near_days(drawn: [NearDay], change: Change) -> List<Day> {
  pull_late_sunsets_back(drawn.map(day => day.day(change)))
}

fn NearDay.day(self, change: Change) -> Day {
  (sunrise, dusk) = (time_near(change, @dawn), time_near(change, @dusk))
  day_of(sunrise, if dusk > sunrise and dusk >= 600 { dusk } else { dusk + 1440 }, @lacks)
}

// Stages. They last a day or two, and begin in the run-in, in the table or just after it.

type StageDays = Int where 1 <= it <= 2
type FirstRow = Int where -3 <= it <= 1
pub data Calendar { first: FirstRow, has_first_from: Bool, lengths: [StageDays; 4] }

pub fn Calendar.stages(self, rules: [List<Rule>]) -> List<Stage> {
  var stages = List<Stage>(), row: Int = @first
  for number, own in rules {
    stages.push(Stage { from: if number > 0 or @has_first_from { row } else { none }, rules: own })
    row += @lengths[number]
  }

  stages
}

pub fn one_stage(rules: [Rule]) -> List<Stage> { [Stage { from: none, rules }] }

// Limits and days, for either kind of input.

// Gives a sun rule these limits, in whichever order is allowed.
fn with_limits(rule: Rule, one: Int?, other: Int?) -> Rule {
  if rule.anchor is :clock { return rule }
  if one is some(first)
      and other is some(second)
      and rule.meaning_of(first) > rule.meaning_of(second) {
    return Rule { ..rule, not_before: other, not_after: one }
  }

  Rule { ..rule, not_before: one, not_after: other }
}

// Moves any limit that's too far away to the end of its range, so that few runs are refused.
fn pull_limits_into_range(rule: Rule) -> Rule {
  Rule {
    ..rule,
    not_before: rule.not_before.map(limit => nearest_in_range(rule, limit)),
    not_after: rule.not_after.map(limit => nearest_in_range(rule, limit)),
  }
}

fn nearest_in_range(rule: Rule, limit: Int) -> Int {
  typical = rule.typical_start()
  rule.meaning_of(limit).clamp(typical - 359, typical + 359).floor_mod(1440)
}

pub type Lack = sunrise | sunset | both

fn day_of(sunrise: Int, sunset: Int, lacks: Lack?) -> Day {
  Day {
    sunrise: if lacks is some(:sunrise | :both) { none } else { sunrise },
    sunset: if lacks is some(:sunset | :both) { none } else { sunset },
  }
}

// Brings any sunset that's after the next sunrise back to it, so that few runs are refused.
fn pull_late_sunsets_back(drawn: [Day]) -> List<Day> {
  var days = copy drawn
  for row, edit day in days {
    sunrise = next_sunrise(drawn, row) else continue
    day.sunset = day.sunset.map(sunset => min(sunset, sunrise))
  }

  days
}
