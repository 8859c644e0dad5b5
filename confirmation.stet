// Has the plain version confirm a table, without relying on anything that the lanes did.

import parallel
import ./circuit { Circuit, Circuits }
import ./grid { Place, cases_at, group_cases }
import ./model { is_safe, pages_possible, pages_read }
import ./rounding
import ./tables { Entry, Pages, Table }
import ./turns { Outcome }

// All that an entry says about the cases in its table cell.
pub spec fn is_right(entry: Entry, circuits: Circuits, cases: [Int]) -> Bool {
  require every case in cases { 0 <= case < circuits.size() }

  match entry {
    :untested => cases.is_empty()
    :unsavable(case) => cases.has(case) and needs_more_than(circuits.of(case), Int.max_value())
    :threshold(threshold) => (every case in cases {
      is_safe_from(circuits.of(case), threshold.millivolts)
    })
      and cases.has(threshold.deciding_case)
      and threshold.millivolts > Int.min_value()
      and needs_more_than(circuits.of(threshold.deciding_case), threshold.millivolts - 1)
      and are_counted(threshold.pages, circuits, cases, F32(threshold.millivolts))
  }
}

pub spec fn is_safe_from(circuit: Circuit, lowest: Int) -> Bool {
  every threshold: Int {
    if threshold >= lowest { is_safe(circuit, F32(threshold)) }
  }
}

spec fn needs_more_than(circuit: Circuit, highest: Int) -> Bool {
  every threshold: Int {
    if threshold <= highest { not is_safe(circuit, F32(threshold)) }
  }
}

spec fn are_counted(pages: Pages, circuits: Circuits, cases: [Int], threshold: F32) -> Bool {
  require every case in cases { 0 <= case < circuits.size() }

  pages.cases == cases.size
    and pages.total_read == cases.sum(case => pages_read(circuits.of(case), threshold))
    and pages.total_lost == cases.sum(case => pages_lost(circuits.of(case), threshold))
    and (every case in cases { pages_lost(circuits.of(case), threshold) <= pages.most_lost })
    and (pages.most_lost == 0
      or any case in cases { pages_lost(circuits.of(case), threshold) == pages.most_lost })
}

spec fn pages_lost(circuit: Circuit, threshold: F32) -> Int {
  pages_possible(circuit) - pages_read(circuit, threshold)
}

// What one case's reader gets from its entry.
pub spec fn is_safe_with(entry: Entry, circuit: Circuit) -> Bool {
  entry is not :untested
    and if entry is :threshold(found) { model.saves(circuit, F32(found.millivolts)) }
}

pub proof fn covers_each(entry: Entry, circuits: Circuits, cases: [Int], case: Int) {
  require every index in cases { 0 <= index < circuits.size() }
  require is_right(entry, circuits, cases), cases.has(case)
  claim is_safe_with(entry, circuits.of(case))
}

// Takes each case's place, and returns a case whose entry is wrong.
pub fn first_unconfirmed(found: Table, circuits: Circuits, places: [Place]) -> Int? {
  require places.size == circuits.size()
  claim if result is none {
    every place in places { is_right(found.at(place), circuits, cases_at(places, place)) }
  }

  outcomes = replay_each(circuits, places.map(place => threshold_of(found.at(place))))
  too_low = replay_each(
    circuits,
    List.filled_by(places.size, case => too_low_for(case, found.at(places[case]))),
  )
  for place, cases in group_cases(places) {
    entry = found.at(place)
    if unconfirmed_among(cases, entry, outcomes, too_low, circuits) is some(case) { return case }
  }

  none
}

fn threshold_of(entry: Entry) -> Int? {
  if entry is :threshold(threshold) { threshold.millivolts } else { none }
}

// The highest threshold that an entry says is too low for this case, if it's the one that it names.
fn too_low_for(case: Int, entry: Entry) -> Int? {
  match entry {
    :unsavable(named) if named == case => Int.max_value()
    :threshold(found) if found.deciding_case == case => found.millivolts.checked_sub(1)
    else => none
  }
}

fn unconfirmed_among(
  cases: [Int],
  entry: Entry,
  outcomes: [Outcome?],
  too_low: [Outcome?],
  circuits: Circuits,
) -> Int? {
  proved require cases.size > 0, cases.all(case => 0 <= case < min(outcomes.size, too_low.size))
  proved require every case in cases {
    case < circuits.size()
      and is_outcome(outcomes[case], circuits.of(case), threshold_of(entry))
      and is_outcome(too_low[case], circuits.of(case), too_low_for(case, entry))
  }

  claim if result is none { is_right(entry, circuits, cases) }

  if entry is :untested { return cases[0] }
  if entry is :threshold(threshold) {
    spec limit = F32(threshold.millivolts)
    var pages = Pages {}
    for done, case in cases {
      invariant are_counted(pages, circuits, cases[..done], limit)
      invariant every k in 0..done { is_safe_from(circuits.of(cases[k]), threshold.millivolts) }

      some(Outcome { read: [some(read), ..], possible }) = outcomes[case] else return case
      proof higher_are_safe(circuits.of(case), threshold.millivolts)
      pages.add_case(read, possible)
    }

    if pages != threshold.pages { return cases[0] }
  }

  // Only the case that the entry names was tried with too low a threshold.
  named = cases.first_where(case => too_low[case] is not none) else return cases[0]
  if too_low[named] is not some(Outcome { read: [none, ..], .. }) { return named }
  proof if too_low_for(named, entry) is some(highest) {
    lower_are_unsafe(circuits.of(named), highest)
  }

  none
}

proof fn higher_are_safe(circuit: Circuit, lowest: Int) {
  require Int.min_value() <= lowest <= Int.max_value(), is_safe(circuit, F32(lowest))
  claim every threshold: Int {
    if threshold >= lowest { is_safe(circuit, F32(threshold)) }
  } by {
    model.higher_is_safe(circuit, F32(lowest), F32(threshold))
  }
}

proof fn lower_are_unsafe(circuit: Circuit, highest: Int) {
  require Int.min_value() <= highest <= Int.max_value(), not is_safe(circuit, F32(highest))
  claim every threshold: Int {
    if threshold <= highest { not is_safe(circuit, F32(threshold)) }
  } by {
    if is_safe(circuit, F32(threshold)) { higher_are_safe(circuit, threshold) }
  }
}

// Takes a threshold for each case, or none to leave that case out.
fn replay_each(circuits: Circuits, thresholds: [Int?]) -> List<Outcome?> {
  require thresholds.size == circuits.size()
  claim result.size == thresholds.size
  claim every case in 0..result.size {
    is_outcome(result[case], circuits.of(case), thresholds[case])
  }

  // Readers take turns faster if they download at the same pages.
  var order = List<Size>()
  for index, threshold in thresholds {
    if threshold is not none { order.push(index) }
  }

  order.sort_by_int(index => circuits.study.cases[index].reader)
  prove every case in order { case < thresholds.size }
  replayed = parallel.filled_by(order.size.ceil_div(turns.batch_size), batch => {
    replay_batch(order.chunk_up_to(batch, turns.batch_size), circuits, thresholds)
  })

  var outcomes = List<Outcome?>.filled(thresholds.size, none)
  for batch in replayed {
    for (index, outcome) in batch { outcomes[index] = outcome }
  }

  outcomes
}

spec fn is_outcome(outcome: Outcome?, circuit: Circuit, threshold: Int?) -> Bool {
  found = outcome else return true
  threshold is some(given)
    and Int.min_value() <= given <= Int.max_value()
    and found.is_for(circuit, [given; 3])
}

fn replay_batch(cases: [Int], circuits: Circuits, thresholds: [Int?]) -> List<(Int, Outcome)> {
  proved require thresholds.size == circuits.size(), cases.all(case => 0 <= case < thresholds.size)
  claim every (index, outcome) in result {
    0 <= index < thresholds.size and is_outcome(outcome, circuits.of(index), thresholds[index])
  }

  limits = cases.map(index => thresholds[index] else panic("these cases have thresholds"))
  outcomes = turns.replay_all(circuits.at(cases), limits.map(limit => [limit; 3]))
  List.filled_by(cases.size, k => (cases[k], outcomes[k]))
}
