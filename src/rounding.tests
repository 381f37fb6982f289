import ./schedule as language

fn rounding_for(step: Step, targets: [Temperature]) -> Rounding {
  rules = targets.map(target => "at 06:00 ramp to {target} over 1h")
  Rounding.new(step, language.parse(rules.join("\n")))
}

fn Rounding.of_each(self, setpoints: [Temperature]) -> Text {
  setpoints.map(setpoint => "{@apply(setpoint)}").join(" ")
}

test "a setpoint goes to the nearest multiple of the step" {
  expect rounding_for(0.5, [-30, 30]).of_each([18, 18.24, 18.26, -0.74, -0.76])
    == "18.00 18.00 18.50 -0.50 -1.00"
}

test "a setpoint that's exactly between two multiples gets the warmer one" {
  expect rounding_for(0.5, [-30, 30]).of_each([18.25, -0.75, -0.25]) == "18.50 -0.50 0.00"
}

test "steps count from zero, and needn't divide a degree" {
  expect rounding_for(0.3, [-29, 29]).of_each([-0.16, -0.15, 0.14, 0.15, 1])
    == "-0.30 0.00 0.00 0.30 0.90"
}

test "a setpoint isn't rounded past the hottest target or the coldest" {
  expect rounding_for(0.5, [18.3, 21.3, 15.2]).of_each([15.2, 15.24, 18.3, 21.25, 21.3])
    == "15.50 15.50 18.50 21.00 21.00"
  expect rounding_for(0.5, [-4.9, -1.1]).of_each([-4.9, -1.1]) == "-4.50 -1.50"
  expect rounding_for(10, [-999.99, 999.99]).of_each([-999.99, 999.99]) == "-990.00 990.00"
}

test "one multiple within the targets is enough" {
  expect rounding_for(0.5, [18.5]).of_each([18.5]) == "18.50"
  expect rounding_for(0.5, [18.01, 18.99]).of_each([18.01, 18.99]) == "18.50 18.50"
}

test "a step with no multiple within the targets is refused" {
  (one, other): (Temperature, Temperature) = each((18.3, 18.3), (18.01, 18.49), (-0.01, -0.49))
  expect rounding_for(0.5, [one, other]) fails Mistake { line: none, .. }
}
