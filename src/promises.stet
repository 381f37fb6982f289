// What a grower can count on, stated in terms of the schedule and the printed setpoints alone.
// These don't mention firings or the curve's ramps, so they check the other claims' wording too.
import ./curve { never_jumps, set_out_within_targets }
import ./due { each_is_due_once, falls_in, is_day, is_due, midnight, wins }
import ./minutes { Minute }
import ./plan { Plan }
import ./ramp { Temperature, pace }
import ./rounding { Rounding, Step }
import ./schedule { Rule, Schedule, Stage }
import ./sun_table { SunTable }

// The setpoint is never colder than the schedule's coldest target, or hotter than its hottest.
pub proof fn is_never_too_hot_or_cold(
  plan: Plan,
  schedule: Schedule,
  sun: SunTable,
  coldest: Temperature,
  hottest: Temperature,
  minute: Minute,
) {
  require plan.follows(schedule, sun), plan.start <= minute
  require every rule in schedule.rules { coldest <= rule.target <= hottest }
  claim coldest <= plan.curve.setpoint(minute) <= hottest

  set_out_within_targets(plan.curve, coldest, hottest, plan.curve.ramps.size - 1)
}

// If every rule is slow enough to go from the coldest target to the hottest at `top_pace`
// hundredths a minute, the setpoint never moves more than that, whatever the sun and the clock do.
pub proof fn is_as_gentle_as_its_rules(
  plan: Plan,
  schedule: Schedule,
  sun: SunTable,
  coldest: Temperature,
  hottest: Temperature,
  top_pace: Size,
  minute: Minute,
  next: Minute,
) {
  require plan.follows(schedule, sun), plan.start <= minute, next == minute + 1
  require every rule in schedule.rules {
    coldest <= rule.target <= hottest
      and rule.ramp > 0
      and hottest.units - coldest.units <= top_pace * rule.ramp
  }

  claim (plan.curve.setpoint(next).units - plan.curve.setpoint(minute).units).abs() <= top_pace

  set_out_within_targets(plan.curve, coldest, hottest, plan.curve.ramps.size - 1)
  index = plan.curve.ramps.partition_point(ramp => ramp.start <= minute) - 1
  never_jumps(plan.curve, index, minute, next)
}

// Once a rule has started and had its time, its target is held until another rule is due.
pub proof fn holds_its_target(
  plan: Plan,
  schedule: Schedule,
  sun: SunTable,
  rule: Rule,
  row: Int,
  start: Minute,
  minute: Minute,
) {
  require plan.follows(schedule, sun), plan.start <= minute
  require schedule.rules.has(rule), is_day(sun, row), wins(schedule, sun, rule, row, start)
  require start + rule.ramp <= minute
  require every other_row: Int {
    every other in schedule.rules {
      every later: Minute {
        if start < later <= minute { not is_due(schedule, sun, other, other_row, later) }
      }
    }
  }

  claim plan.curve.setpoint(minute) == rule.target

  each_is_due_once(schedule, sun)
}

// The sun takes no notice of the clock. Where the table doesn't say how it moves from one day to
// the next, a rule that's tied to it is due every 24 real hours, even across a clock change, unless
// it's at one of its limits.
pub proof fn keeps_to_the_sun_beyond_the_table(
  schedule: Schedule,
  sun: SunTable,
  rule: Rule,
  row: Int,
  today: Minute,
  tomorrow: Minute,
) {
  require rule.anchor is :sun(_, _), row < 0 or row + 1 >= sun.days.size
  require is_due(schedule, sun, rule, row, today), is_due(schedule, sun, rule, row + 1, tomorrow)
  require every limit in [rule.limits.not_before, rule.limits.not_after] {
    not falls_in(schedule.clock, sun, limit, row, today)
      and not falls_in(schedule.clock, sun, limit, row + 1, tomorrow)
  }

  claim tomorrow - today == 24 * 60
}

// A rule never starts until the clock has reached its `not before` time, or in a later minute than
// the one in which it reaches its `not after` time.
pub proof fn never_starts_outside_its_limits(
  schedule: Schedule,
  sun: SunTable,
  rule: Rule,
  row: Int,
  minute: Minute,
) {
  require is_due(schedule, sun, rule, row, minute)
  claim every earliest: Minute {
    if rule.limits.not_before is some(limit)
        and schedule.clock.first_reaches(midnight(sun, row) + limit, earliest) {
      earliest <= minute
    }
  }

  claim every latest: Minute {
    if rule.limits.not_after is some(limit)
        and schedule.clock.first_reaches(midnight(sun, row) + limit, latest) {
      minute <= latest
    }
  }
}

// A rule that has a limit is due once for every day of its stage, whatever the sun does.
pub proof fn a_limited_rule_misses_no_day(
  plan: Plan,
  schedule: Schedule,
  sun: SunTable,
  rule: Rule,
  row: Int,
) {
  require plan.follows(schedule, sun), schedule.rules.has(rule)
  require rule.limits.not_before is not none or rule.limits.not_after is not none
  require is_day(sun, row), schedule.is_in_stage(rule, sun.first.day_number() + row)
  claim any start: Minute {
    is_due(schedule, sun, rule, row, start) and every minute: Minute {
      if is_due(schedule, sun, rule, row, minute) { minute == start }
    }
  }

  each_is_due_once(schedule, sun)
}

// Two rules with a `from` line between them never start for the same day. The upper one only starts
// for days before its date, and the lower one only from then on.
pub proof fn never_mixes_stages(
  schedule: Schedule,
  sun: SunTable,
  stage: Stage,
  upper: Rule,
  lower: Rule,
  row: Int,
  minute: Minute,
) {
  require schedule.stages.has(stage),
    schedule.rules.has(upper),
    upper.line < stage.line < lower.line

  spec has_begun = stage.date.day_number() <= sun.first.day_number() + row
  claim if is_due(schedule, sun, upper, row, minute) { not has_begun }
  claim if is_due(schedule, sun, lower, row, minute) { has_begun }
}

// What's printed is a whole number of steps, and less than one step from the setpoint in
// hundredths. With the step of 0.01 that's used by default, it's that setpoint itself.
pub proof fn prints_whole_steps_near_the_setpoint(
  plan: Plan,
  rounding: Rounding,
  schedule: Schedule,
  sun: SunTable,
  step: Step,
  minute: Minute,
) {
  require plan.follows(schedule, sun), rounding.follows(step, schedule), plan.start <= minute

  spec setpoint = plan.curve.setpoint(minute)
  spec printed = rounding.apply(setpoint)
  claim printed.units % step.units == 0
  claim (printed.units - setpoint.units).abs() < step.units
  claim if step == 0.01 { printed == setpoint }

  targets = schedule.rules.map(rule => rule.target)
  if targets.min() is some(coldest) and targets.max() is some(hottest) {
    is_never_too_hot_or_cold(plan, schedule, sun, coldest, hottest, minute)
  }
}

// No step makes a setpoint colder than the schedule's coldest target, or hotter than its hottest.
pub proof fn is_never_rounded_too_hot_or_cold(
  rounding: Rounding,
  schedule: Schedule,
  step: Step,
  coldest: Temperature,
  hottest: Temperature,
  setpoint: Temperature,
) {
  require rounding.follows(step, schedule)
  require every rule in schedule.rules { coldest <= rule.target <= hottest }
  claim coldest <= rounding.apply(setpoint) <= hottest
}

// What's printed never moves against the setpoint, and moves less than one step further than it.
pub proof fn rounding_adds_no_jump(
  rounding: Rounding,
  schedule: Schedule,
  step: Step,
  colder: Temperature,
  warmer: Temperature,
) {
  require rounding.follows(step, schedule), colder <= warmer

  spec rise = rounding.apply(warmer).units - rounding.apply(colder).units
  claim 0 <= rise < warmer.units - colder.units + step.units
}
