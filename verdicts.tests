test lowest_threshold_above {
  3400.0   => 3401
  3400.001 => 3401
  3400.999 => 3401
  65535.0  => 65536
}

expect lowest_threshold_above(F32.infinity()) is none

const cold = Reach { own: Place { row: 0, column: 0 }, first_row: 0, last_row: 0 }
const warm = Reach { own: Place { row: 1, column: 0 }, first_row: 1, last_row: 1 }

test "a place gets its neediest case's threshold, and the first case wins a tie" {
  verdicts = decide([cold, warm, cold, cold, cold], [3500, 3300, 3700, 3700, 3600])
  expect verdicts.size == 2
  expect verdicts.get(cold.own) == Verdict { case: 2, millivolts: 3700 }
  expect verdicts.get(warm.own) == Verdict { case: 1, millivolts: 3300 }
}

test "one case that can't be saved leaves its place without a threshold" {
  verdicts = decide([cold, cold, cold, cold, warm], [3500, none, 3700, none, 3300])
  expect verdicts.get(cold.own) == Verdict { case: 1, millivolts: none }
  expect verdicts.get(warm.own)?.millivolts == 3300
}

test "a case decides each tested place that it reaches, and the first still wins a tie" {
  wide = Reach { ..cold, last_row: 2 }
  need = each(some(3500), none)
  verdicts = decide([warm, wide, warm], [3300, need, need])
  expect verdicts.size == 2 and verdicts.get(warm.own) == Verdict { case: 1, millivolts: need }
  expect decide([warm, wide], [need, need]).get(warm.own)?.case == 0
}

expect decide([], []).is_empty()
