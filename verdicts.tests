test lowest_threshold_above {
  3400.0   => 3401
  3400.001 => 3401
  3400.999 => 3401
  65535.0  => 65536
}

expect lowest_threshold_above(F32.infinity()) is none

const cold = Place { row: 0, column: 0 }
const warm = Place { row: 1, column: 0 }

test "a place gets its neediest case's threshold, and the first case wins a tie" {
  verdicts = decide([cold, warm, cold, cold, cold], [3500, 3300, 3700, 3700, 3600])
  expect verdicts.size == 2
  expect verdicts.get(cold) == Verdict { case: 2, millivolts: 3700 }
  expect verdicts.get(warm) == Verdict { case: 1, millivolts: 3300 }
}

test "one case that can't be saved leaves its place without a threshold" {
  verdicts = decide([cold, cold, cold, cold, warm], [3500, none, 3700, none, 3300])
  expect verdicts.get(cold) == Verdict { case: 1, millivolts: none }
  expect verdicts.get(warm)?.millivolts == 3300
}

expect decide([], []).is_empty()
