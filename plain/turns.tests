import random
import ../circuit { circuits }
import ../tests/samples { odd_study, random_study, stops_in_time }
import ./plain { replay }

test "readers that take turns end as each does alone" (seed: u64, case_count: u8, is_odd: Bool) {
  study = if is_odd { odd_study(seed, case_count / 8) } else { random_study(seed, case_count / 4) }
  all = circuits(study)
  var rng = random.new(seed)
  thresholds = all.map(_ => for_each_tried(_ => rng.between(2400, 4200)))
  for i, outcome in run_all(all, thresholds) {
    expect replay(all[i], 0) == :died(outcome.possible)
    for k, threshold in thresholds[i] {
      expect (outcome.read[k] is not none) == stops_in_time(all[i], threshold)
      if outcome.read[k] is some(pages) { expect replay(all[i], threshold) == :saved(pages) }
    }
  }
}
