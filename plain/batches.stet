// Runs a study's cases through the plain version, in batches on every core.

import parallel
import ../circuit { Circuit, Circuits }
import ./turns { Outcome, Thresholds }

// Takes thresholds for each case, or none to leave that case out.
pub fn run_each(circuits: Circuits, thresholds: [Thresholds?]) -> List<Outcome?> {
  require thresholds.size == circuits.size()
  claim result.size == thresholds.size
  claim every case in 0..result.size {
    is_outcome(result[case], circuits.of(case), thresholds[case])
  }

  // Readers take turns faster if they download at the same pages.
  var order = List<Size>()
  for index, threshold in thresholds {
    if threshold is not none { order.push(index) }
  }

  order.sort_by_int(index => circuits.study.cases[index].reader)
  prove every case in order { case < thresholds.size }
  replayed = parallel.filled_by(order.size.ceil_div(turns.batch_size), batch => {
    run_batch(order.chunk_up_to(batch, turns.batch_size), circuits, thresholds)
  })

  var outcomes = List<Outcome?>.filled(thresholds.size, none)
  for batch in replayed {
    for (index, outcome) in batch { outcomes[index] = outcome }
  }

  outcomes
}

pub spec fn is_outcome(outcome: Outcome?, circuit: Circuit, thresholds: Thresholds?) -> Bool {
  found = outcome else return true
  thresholds is some(given) and found.is_for(circuit, given)
}

fn run_batch(cases: [Int], circuits: Circuits, thresholds: [Thresholds?]) -> List<(Int, Outcome)> {
  proved require thresholds.size == circuits.size(), cases.all(case => 0 <= case < thresholds.size)
  claim every (index, outcome) in result {
    0 <= index < thresholds.size and is_outcome(outcome, circuits.of(index), thresholds[index])
  }

  limits = cases.map(index => thresholds[index] else panic("these cases have thresholds"))
  outcomes = turns.run_all(circuits.at(cases), limits)
  List.filled_by(cases.size, k => (cases[k], outcomes[k]))
}
