import ./firing { Start }

fn setpoints(firings: [Firing], minutes: [Minute]) -> Text {
  curve = Curve.new(firings)
  minutes.map(minute => "{curve.setpoint(minute)}").join(" ")
}

const night = Firing { start: Start { minute: 0 }, line: 1, target: 16, ramp: 60 }
const morning = Firing { start: Start { minute: 100 }, line: 2, target: 20, ramp: 40 }

test "the curve begins at the first firing, at its target" {
  expect not Curve.new([]).has_begun(0)
  expect not Curve.new([night]).has_begun(-1)
  expect setpoints([night], [0, 1, 5000]) == "16.00 16.00 16.00"
}

test "a ramp sets out from the target that was being held" {
  expect setpoints([morning, night], [99, 100, 101, 140, 141]) == "16.00 16.00 16.10 20.00 20.00"
}

test "a rule that interrupts a ramp takes over from the value reached" {
  cooling = Firing { start: Start { minute: 110 }, line: 3, target: 15, ramp: 10 }
  expect setpoints([night, morning, cooling], [109, 110, 111, 120, 140])
    == "16.90 17.00 16.80 15.00 15.00"
}

test "a jump that loses a tie leaves no trace" {
  jump = Firing { start: Start { minute: 100 }, line: 1, target: 30, ramp: 0 }
  expect setpoints([night, jump, morning], [99, 100, 101]) == "16.00 16.00 16.10"
}
