import random
import ./circuit { circuits }
import ./plain { replay }
import ./samples { random_study }

test "readers that take turns end as each does alone" (seed: u64, case_count: u8) {
  all = circuits(random_study(seed, case_count / 4))
  var rng = random.new(seed)
  thresholds = all.map(_ => rng.between(2400, 4200))
  expect replay_all(all, thresholds) == List.filled_by(all.size, i => replay(all[i], thresholds[i]))
}
