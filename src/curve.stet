// The setpoint as a function of time. There are no days here, so midnight is like any other minute.
import ./firing { Firing, winners }
import ./minutes { Minute }
import ./ramp { Ramp, Temperature, keeps_its_pace, pace }

// Each ramp is in force from its start until the next one's.
pub type Curve { pub readonly ramps: List<Ramp> }
  claim every i in 0..@ramps.size {
    every j in i + 1..@ramps.size { @ramps[i].start < @ramps[j].start }
  }
  // Each ramp takes over from the value that the one before it has reached.
  claim every i in 1..@ramps.size { @ramps[i].from == @ramps[i - 1].value_at(@ramps[i].start) }
  // The first has nothing to take over from, so it begins at its target.
  claim if @ramps.size > 0 { @ramps[0].from == @ramps[0].target }

spec fn is_made_from(ramp: Ramp, firing: Firing) -> Bool {
  ramp.start == firing.start.minute and ramp.target == firing.target and ramp.length == firing.ramp
}

// The firings may be in any order.
pub fn Curve.new(take firings: List<Firing>) -> Curve {
  claim result.ramps.size == winners(old firings).size
  claim every i, ramp in result.ramps { is_made_from(ramp, winners(old firings)[i]) }

  var ramps = List<Ramp>()
  for firing in winners(firings) {
    start = firing.start.minute
    from = if ramps.last() is some(previous) { previous.value_at(start) } else { firing.target }
    ramps.push(Ramp { start, from, target: firing.target, length: firing.ramp })
  }

  Curve { ramps }
}

pub fn Curve.has_begun(self, minute: Minute) -> Bool {
  @ramps.first() is some(first) and first.start <= minute
}

spec fn Curve.is_in_force(self, index: Int, minute: Minute) -> Bool {
  0 <= index < @ramps.size
    and @ramps[index].start <= minute
    and (index + 1 == @ramps.size or minute < @ramps[index + 1].start)
}

pub fn Curve.setpoint(self, minute: Minute) -> Temperature {
  require @has_begun(minute)
  claim every i, ramp in @ramps {
    if @is_in_force(i, minute) { result == ramp.value_at(minute) }
  }

  started = @ramps.partition_point(ramp => ramp.start <= minute)
  @ramps[started - 1].value_at(minute)
}

// From one minute to the next, the setpoint moves no faster than the ramp that was in force, even
// if another one takes over. The only exception is a ramp of no length, which asks for a jump.
pub proof fn never_jumps(curve: Curve, index: Int, minute: Minute, next: Minute) {
  require curve.has_begun(minute), curve.is_in_force(index, minute), next == minute + 1
  require not curve.ramps.any(ramp => ramp.start == next and ramp.length == 0)
  claim (curve.setpoint(next).units - curve.setpoint(minute).units).abs()
    <= pace(curve.ramps[index])

  keeps_its_pace(curve.ramps[index], minute, next)
}

// If every target is within a range, so is the value that each ramp up to `last` sets out from.
pub proof fn set_out_within_targets(
  curve: Curve,
  coldest: Temperature,
  hottest: Temperature,
  last: Int,
) {
  require 0 <= last < curve.ramps.size
  require every ramp in curve.ramps { coldest <= ramp.target <= hottest }
  claim every i in 0..=last { coldest <= curve.ramps[i].from <= hottest }

  if last > 0 { set_out_within_targets(curve, coldest, hottest, last - 1) }
}
