// Has the plain version confirm a table, without relying on anything that the lanes did.

import parallel
import ./circuit { Circuit, Circuits }
import ./model
import ./tables { Entry, Table }
import ./turns { Outcome }

pub spec fn holds_for(entry: Entry, circuit: Circuit) -> Bool {
  match entry {
    :untested => false
    :unsavable(_) => true  // It gives no threshold, and so promises nothing.
    :threshold(threshold) => model.is_safe(circuit, F32(threshold.millivolts))
  }
}

// Returns a case that the table is wrong about.
pub fn first_unconfirmed(found: Table, circuits: Circuits) -> Int? {
  claim if result is none {
    every index, case in circuits.study.cases {
      holds_for(found.lookup(case.celsius, case.cycles), circuits.of(index))
    }
  }

  cases = circuits.study.cases[..]
  thresholds = cases.map(case => threshold_of(found.lookup(case.celsius, case.cycles)))
  outcomes = replay_each(circuits, thresholds)
  for index, case in cases {
    if found.lookup(case.celsius, case.cycles) is :unsavable(_) { continue }
    if outcomes[index]?.read is none { return index }
  }

  none
}

fn threshold_of(entry: Entry) -> Int? {
  if entry is :threshold(threshold) { threshold.millivolts } else { none }
}

// Takes a threshold for each case, or none to leave that case out.
fn replay_each(circuits: Circuits, thresholds: [Int?]) -> List<Outcome?> {
  require thresholds.size == circuits.size()
  claim result.size == thresholds.size
  claim every index in 0..result.size {
    if result[index] is some(outcome) { is_outcome(outcome, index, circuits, thresholds) }
  }

  // Readers take turns faster if they download at the same pages.
  var order = List<Size>()
  for index, threshold in thresholds {
    if threshold is not none { order.push(index) }
  }

  order.sort_by_int(index => circuits.study.cases[index].reader)
  batches = order.chunks(turns.batch_size).list()
  replayed = parallel.map(batches, batch => replay_batch(batch, circuits, thresholds))
  var outcomes = List<Outcome?>.filled(thresholds.size, none)
  for batch in replayed {
    for (index, outcome) in batch { outcomes[index] = outcome }
  }

  outcomes
}

spec fn is_outcome(outcome: Outcome, index: Int, circuits: Circuits, thresholds: [Int?]) -> Bool {
  0 <= index < min(circuits.size(), thresholds.size)
    and thresholds[index] is some(threshold)
    and outcome.is_for(circuits.of(index), F32(threshold))
}

fn replay_batch(cases: [Int], circuits: Circuits, thresholds: [Int?]) -> List<(Int, Outcome)> {
  claim every (index, outcome) in result { is_outcome(outcome, index, circuits, thresholds) }

  limits = cases.map(index => thresholds[index] else panic("these cases have thresholds"))
  outcomes = turns.replay_all(circuits.at(cases), limits)
  List.filled_by(cases.size, k => (cases[k], outcomes[k]))
}
