// One move of the setpoint, in a straight line from one temperature to another.
import ./minutes { Minute, Span }

// In the grower's own unit. Setpoints are exact hundredths, so the value that one rule hands to the
// next is the same as the one that's printed.
pub type Degrees = Decimal(2)
pub type Temperature = Degrees where -1000 < it < 1000

pub data Ramp { start: Minute, from: Temperature, target: Temperature, length: Span }

// Returns the setpoint at `minute`, if no other ramp has taken over by then.
pub fn Ramp.value_at(self, minute: Minute) -> Temperature {
  require @start <= minute

  // It sets out from where it was, arrives on time, stays there and never overshoots.
  claim if minute == @start and @length > 0 { result == @from }
  claim if minute >= @start + @length { result == @target }
  claim @from <= result <= @target or @target <= result <= @from

  // On the way, it's within half a hundredth of the straight line.
  claim if minute < @start + @length {
    spec moved = result.units - @from.units
    2 * (moved * @length - (@target.units - @from.units) * (minute - @start)).abs() <= @length
  }

  elapsed = minute - @start
  if elapsed >= @length { return @target }

  // Adding half of the divisor rounds to the nearest hundredth.
  rise = @target.units - @from.units
  Degrees.units(@from.units + (2 * rise * elapsed + @length).floor_div(2 * @length))
}

// The most hundredths that a ramp needs to move in a minute: its distance over its length, rounded
// up. A ramp of no length covers its whole distance as it starts, and doesn't move after that.
pub spec fn pace(ramp: Ramp) -> Int {
  if ramp.length == 0 {
    0
  } else {
    (ramp.target.units - ramp.from.units).abs().ceil_div(ramp.length)
  }
}

pub proof fn keeps_its_pace(ramp: Ramp, minute: Minute, next: Minute) {
  require ramp.start <= minute, next == minute + 1
  claim (ramp.value_at(next).units - ramp.value_at(minute).units).abs() <= pace(ramp)
}
