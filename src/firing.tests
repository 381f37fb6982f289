fn firing(minute: Minute, line: Size) -> Firing {
  Firing { start: Start { minute }, line, target: 20, ramp: 30 }
}

test "firings go by their minute, and not by their line" {
  expect winners([firing(400, 1), firing(-5, 3), firing(360, 2)])
    == [firing(-5, 3), firing(360, 2), firing(400, 1)]
}

test "in a tie, only the last line is kept" {
  expect winners([firing(360, 1), firing(360, 3), firing(361, 1), firing(360, 2)])
    == [firing(360, 3), firing(361, 1)]
}

test "of two times that the clock skipped, the later wins on any line" {
  later = Firing { ..firing(180, each(1, 3)), start: Start { minute: 180, rank: -20 } }
  earlier = Firing { ..firing(180, 2), start: Start { minute: 180, rank: -50 } }
  expect winners([later, earlier]) == [later]
}

test "no firings have no winners" { expect winners([]).is_empty() }
