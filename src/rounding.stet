// Puts setpoints in a controller's steps. This only changes what's printed.
import ./ramp { Degrees, Temperature }
import ./reading { Mistake }
import ./schedule { Schedule }

pub type Step = Degrees where 0.01 <= it <= 10, "has to be from 0.01 to 10"

// `lowest` and `highest` are the outermost multiples of the step within the schedule's targets.
pub type Rounding { step: Step, lowest: Temperature, highest: Temperature }
  claim @lowest <= @highest

// Whether this many hundredths is a whole number of steps, and isn't beyond every target.
pub spec fn may_be_printed(hundredths: Int, step: Step, schedule: Schedule) -> Bool {
  hundredths % step.units == 0
    and (any rule in schedule.rules { rule.target.units <= hundredths })
    and (any rule in schedule.rules { rule.target.units >= hundredths })
}

// Whether this is the rounding that README.md gives for a step and a schedule.
pub spec fn Rounding.follows(self, step: Step, schedule: Schedule) -> Bool {
  @step == step
    and may_be_printed(@lowest.units, step, schedule)
    and may_be_printed(@highest.units, step, schedule)
    and every rule in schedule.rules {
      @lowest.units - step.units < rule.target.units < @highest.units + step.units
    }
}

// Fails if every multiple of the step is colder than the coldest target or hotter than the hottest.
pub fn Rounding.new(step: Step, schedule: Schedule) -> Rounding {
  claim if succeeds { result.follows(step, schedule) }
  claim succeeds == any hundredths: Int { may_be_printed(hundredths, step, schedule) }

  targets = schedule.rules.map(rule => rule.target)
  (some(coldest), some(hottest)) = (targets.min(), targets.max()) else panic("it has a rule")
  lowest = Degrees.units(coldest.units.ceil_div(step.units) * step.units)
  highest = Degrees.units(hottest.units.floor_div(step.units) * step.units)
  if lowest > highest {
    message = "no multiple of --step {step} lies between the coldest target, {coldest}, and the "
      + "hottest, {hottest}. Make a target a whole number of steps, or use another step"
    fail Mistake { line: none, message }
  }

  Rounding { step, lowest, highest }
}

// Returns the nearest multiple of the step that isn't beyond every target.
pub fn Rounding.apply(self, setpoint: Temperature) -> Temperature {
  // This spares a run without --step a division on every row.
  if @step == 0.01 { return setpoint.clamp(@lowest, @highest) }

  // Adding half of the divisor rounds to the nearest, and a tie to the warmer.
  steps = (2 * setpoint.units + @step.units).floor_div(2 * @step.units)
  Degrees.units(steps * @step.units).clamp(@lowest, @highest)
}

// Of all that may be printed, a setpoint gets the nearest, or the warmer of two that are as near.
pub proof fn picks_the_nearest(
  rounding: Rounding,
  step: Step,
  schedule: Schedule,
  setpoint: Temperature,
  other: Int,
) {
  require rounding.follows(step, schedule)

  spec printed = rounding.apply(setpoint).units
  claim may_be_printed(printed, step, schedule)
  claim if may_be_printed(other, step, schedule) {
    spec (gap, other_gap) = ((printed - setpoint.units).abs(), (other - setpoint.units).abs())
    gap < other_gap or (gap == other_gap and printed >= other)
  }
}
