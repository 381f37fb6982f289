fn values(ramp: Ramp, minutes: [Minute]) -> Text {
  minutes.map(minute => "{ramp.value_at(minute)}").join(" ")
}

test "a ramp moves evenly, and then holds its target" {
  warming = Ramp { start: 100, from: 16, target: 18, length: 4 }
  expect values(warming, [100, 101, 102, 103, 104, 9999]) == "16.00 16.50 17.00 17.50 18.00 18.00"
}

test "values are rounded to the nearest hundredth, below zero too" {
  cooling = Ramp { start: -1, from: 0.5, target: -0.5, length: 3 }
  expect values(cooling, [-1, 0, 1, 2]) == "0.50 0.17 -0.17 -0.50"
}

test "a value that's exactly between two hundredths gets the warmer one" {
  expect Ramp { start: 0, from: 0, target: 0.01, length: 2 }.value_at(1) == 0.01
  expect Ramp { start: 0, from: 0.01, target: 0, length: 2 }.value_at(1) == 0.01
}

test "a ramp of no length is at its target as it starts" {
  expect Ramp { start: 7, from: 16, target: 20, length: 0 }.value_at(7) == 20
}
