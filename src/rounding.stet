// Puts setpoints in a controller's steps. This only changes what's printed.
import ./ramp { Degrees, Temperature }
import ./reading { Mistake }
import ./schedule { Schedule }

pub type Step = Degrees where 0.01 <= it <= 10, "has to be from 0.01 to 10"

// `lowest` and `highest` are the outermost multiples of the step within the schedule's targets.
pub type Rounding { step: Step, lowest: Temperature, highest: Temperature }

// Fails if every multiple of the step is colder than the coldest target or hotter than the hottest.
pub fn Rounding.new(step: Step, schedule: Schedule) -> Rounding {
  targets = schedule.rules.map(rule => rule.target)
  (some(coldest), some(hottest)) = (targets.min(), targets.max()) else panic("it has a rule")
  lowest = Degrees.units(coldest.units.ceil_div(step.units) * step.units)
  highest = Degrees.units(hottest.units.floor_div(step.units) * step.units)
  if lowest > highest {
    message = "no multiple of --step {step} lies between the coldest target, {coldest}, and the "
      + "hottest, {hottest}. Make a target a whole number of steps, or use another step"
    fail Mistake { line: none, message }
  }

  Rounding { step, lowest, highest }
}

// Returns the nearest multiple of the step that isn't beyond every target.
pub fn Rounding.apply(self, setpoint: Temperature) -> Temperature {
  // Adding half of the divisor rounds to the nearest, and a tie to the warmer.
  steps = (2 * setpoint.units + @step.units).floor_div(2 * @step.units)
  Degrees.units(steps * @step.units).clamp(@lowest, @highest)
}
