fn firing(minute: Minute, line: Size) -> Firing { Firing { minute, line, target: 20, ramp: 30 } }

test "firings go by their minute, and not by their line" {
  expect winners([firing(400, 1), firing(-5, 3), firing(360, 2)])
    == [firing(-5, 3), firing(360, 2), firing(400, 1)]
}

test "in a tie, only the last line is kept" {
  expect winners([firing(360, 1), firing(360, 3), firing(361, 1), firing(360, 2)])
    == [firing(360, 3), firing(361, 1)]
}

test "no firings have no winners" { expect winners([]).is_empty() }
