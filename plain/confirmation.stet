// Has the plain version confirm a table, without relying on anything that the lanes did.

import parallel
import ../circuit { Circuit, Circuits }
import ../grid { Place, Reach, cases_at, group_cases }
import ../models/model { as_voltage, is_safe, pages_possible, pages_read }
import ../models/rounding
import ../tables { Entry, Pages, Table, Threshold }
import ../verdicts { shifted }
import ./plain { Battery }
import ./turns { Outcome, Thresholds }

// All that a table cell's entry says, about its own cases and about those that reach it.
pub spec fn is_right(found: Table, place: Place, circuits: Circuits, reaches: [Reach]) -> Bool {
  require reaches.size == circuits.size()

  (entry, own) = (found.at(place), cases_at(reaches, place))
  named = entry.named_case() else return own.is_empty()
  named < reaches.size
    and reaches[named].has(place)
    and (every case, reach in reaches {
      if reach.has(place) { is_right_for(entry, case, circuits) }
    })
    and if entry is :threshold(threshold) {
      are_counted(threshold.pages, circuits, own, reaches.map(_ => threshold.millivolts))
        and are_counted(
          threshold.pages_at_worst,
          circuits,
          own,
          worst_of_each(found, circuits, reaches),
        )
    }
}

// What an entry says about a case that reaches it. The one that it names needs just that much, an
// earlier one needs less, and a later one needs no more.
pub spec fn is_right_for(entry: Entry, case: Int, circuits: Circuits) -> Bool {
  require 0 <= case < circuits.size()

  circuit = circuits.of(case)
  match entry {
    :untested => true
    :unsavable(named) => (if case < named { model.can_save_after(circuit, 1) })
      and (if case == named { needs_more_than(circuit, Int.max_value()) })
    :threshold(Threshold { millivolts, deciding_case, .. }) => {
      // A gauge that reads high by its full error only stops the reader below this true voltage.
      latest = millivolts - circuits.gauge_error(case)
      latest > Int.min_value()
        and is_safe_from(circuit, if case < deciding_case { latest - 1 } else { latest })
        and if case == deciding_case { needs_more_than(circuit, latest - 1) }
    }
  }
}

pub spec fn is_safe_from(circuit: Circuit, lowest: Int) -> Bool {
  every threshold: Int {
    if threshold >= lowest { is_safe(circuit, F32(threshold)) }
  }
}

spec fn needs_more_than(circuit: Circuit, highest: Int) -> Bool {
  every threshold: Int {
    if threshold <= highest { not is_safe(circuit, F32(threshold)) }
  }
}

spec fn worst_of_each(found: Table, circuits: Circuits, reaches: [Reach]) -> [Int] {
  require reaches.size == circuits.size()

  range_list(0, reaches.size)
    .map(case => worst_for(reaches[case], circuits.gauge_error(case), found) else 0)
}

// The true voltage below which a case stops, if it uses the highest threshold that it reaches, and
// its gauge reads low by its full error. This is none if it reaches no threshold.
pub spec fn worst_for(reach: Reach, gauge_error: Int, found: Table) -> Int? {
  (try highest_before(reach.last_row + 1, reach, found)) + gauge_error
}

// The highest threshold that a case reaches in the rows before this one.
spec fn highest_before(row: Int, reach: Reach, found: Table) -> Int? {
  require row <= reach.last_row + 1
  decreases max(row, 0)
  claim every place: Place {
    if reach.has(place) and place.row < row and found.at(place) is :threshold(threshold) {
      result is some(highest) and threshold.millivolts <= highest
    }
  }

  if row <= reach.first_row { return none }
  earlier = highest_before(row - 1, reach, found)
  :threshold(last) = found.at(reach.at(row - 1)) else return earlier
  max(last.millivolts, earlier else last.millivolts)
}

// Takes some of the cases, and a threshold for each one in the study.
spec fn are_counted(pages: Pages, circuits: Circuits, cases: [Int], thresholds: [Int]) -> Bool {
  require thresholds.size == circuits.size(), every case in cases { 0 <= case < circuits.size() }

  pages.cases == cases.size
    and pages.total_read
      == cases.sum(case => pages_read(circuits.of(case), as_voltage(thresholds[case])))
    and pages.total_lost
      == cases.sum(case => pages_lost(circuits.of(case), as_voltage(thresholds[case])))
    and (every case in cases {
      pages_lost(circuits.of(case), as_voltage(thresholds[case])) <= pages.most_lost
    })
    and (pages.most_lost == 0 or any case in cases {
      pages_lost(circuits.of(case), as_voltage(thresholds[case])) == pages.most_lost
    })
}

spec fn pages_lost(circuit: Circuit, threshold: F32) -> Int {
  pages_possible(circuit) - pages_read(circuit, threshold)
}

// Takes what each case reaches, and returns a case whose entry, or one that it reaches, is wrong.
pub fn first_unconfirmed(found: Table, circuits: Circuits, reaches: [Reach]) -> Int? {
  require reaches.size == circuits.size()
  claim if result is none {
    every reach in reaches { is_right(found, reach.own, circuits, reaches) }
  }

  demands = parallel.filled_by(reaches.size, case => {
    demands_on(case, reaches[case], circuits.gauge_error(case), found)
  })

  outcomes = run_each(circuits, demands.map(demand => demand.thresholds()))
  too_low = run_each(circuits, demands.map(demand => demand.too_low_thresholds()))
  are_met = parallel.filled_by(reaches.size, case => {
    demands[case].are_met(outcomes[case], too_low[case], case, circuits)
  })

  if are_met.find(false) is some(case) { return case }
  prove every case, reach in reaches {
    demands[case].are_from(found, case, reach, circuits.gauge_error(case))
      and demands[case].hold_for(circuits.of(case))
      and is_outcome(outcomes[case], circuits.of(case), demands[case].thresholds())
  }

  for place, cases in group_cases(reaches) {
    if not is_confirmed_at(place, cases, found, circuits, reaches, outcomes, demands) {
      return cases[0]
    }
  }

  none
}

// Takes a table cell's own cases, once the demands on every case have been met.
fn is_confirmed_at(
  place: Place,
  cases: [Int],
  found: Table,
  circuits: Circuits,
  reaches: [Reach],
  outcomes: [Outcome?],
  demands: [Demands],
) -> Bool {
  proved require reaches.size == circuits.size(),
    outcomes.size == reaches.size,
    demands.size == reaches.size
  proved require cases == cases_at(reaches, place)
  proved require every case, reach in reaches {
    demands[case].are_from(found, case, reach, circuits.gauge_error(case))
      and demands[case].hold_for(circuits.of(case))
      and is_outcome(outcomes[case], circuits.of(case), demands[case].thresholds())
  }

  claim if result { is_right(found, place, circuits, reaches) }

  entry = found.at(place)
  named = entry.named_case() else return false
  if not (reaches.get(named) is some(its) and its.has(place)) { return false }

  :threshold(threshold) = entry else return true
  prove every case in cases { 0 <= case < reaches.size and reaches[case].own == place }
  spec (own, worst) =
    (reaches.map(_ => threshold.millivolts), worst_of_each(found, circuits, reaches))

  // Each case was run at just the two thresholds at which its pages are counted.
  prove every case in cases {
    demands[case].thresholds() is some(tried)
      and tried[own_slot] == own[case]
      and tried[worst_slot] == worst[case]
  }

  pages_of(cases, outcomes, own_slot, circuits, proof_only(own)) == threshold.pages
    and pages_of(cases, outcomes, worst_slot, circuits, proof_only(worst))
      == threshold.pages_at_worst
}

// What all the entries that a case reaches say about it, in true voltages.
data Demands {
  safe: Int? = none,     // The lowest threshold that they say is safe.
  too_low: Int? = none,  // The highest that they say isn't.
  own: Int? = none,      // The one at which its pages are counted.
  worst: Int? = none,    // The one at which they're counted at worst.
  is_savable: Bool = false,
}

// Where each is among the thresholds that one run tries.
const safe_slot = 0
const own_slot = 1
const worst_slot = 2

spec fn Demands.are_from(self, found: Table, case: Int, reach: Reach, gauge_error: Int) -> Bool {
  (every place: Place {
    if reach.has(place) { @include(found.at(place), case, gauge_error) }
  })
    and (if found.at(reach.own) is :threshold(threshold) { @own == threshold.millivolts })
    and @worst == worst_for(reach, gauge_error, found)
}

// They ask at least as much of a case as this entry does.
spec fn Demands.include(self, entry: Entry, case: Int, gauge_error: Int) -> Bool {
  match entry {
    :untested => true
    :unsavable(named) =>
      (if case < named { @is_savable }) and (if case == named { @too_low == Int.max_value() })
    :threshold(Threshold { millivolts, deciding_case, .. }) => {
      below = millivolts - gauge_error - 1
      below >= Int.min_value()
        and @safe is some(safe)
        and safe <= (if case < deciding_case { below } else { below + 1 })
        and if case == deciding_case { @too_low is some(limit) and limit >= below }
    }
  }
}

spec fn Demands.hold_for(self, circuit: Circuit) -> Bool {
  (if @safe is some(safe) { is_safe_from(circuit, safe) })
    and (if @too_low is some(limit) { needs_more_than(circuit, limit) })
    and if @is_savable { model.can_save_after(circuit, 1) }
}

fn demands_on(case: Int, reach: Reach, gauge_error: Size, found: Table) -> Demands {
  claim result.are_from(found, case, reach, gauge_error)

  var demands = Demands {}
  for row in reach.first_row..reach.last_row + 1 {
    invariant every place: Place {
      if reach.has(place) and place.row < row {
        demands.include(found.at(place), case, gauge_error)
      }
    }

    invariant if reach.own.row < row and found.at(reach.own) is :threshold(threshold) {
      demands.own == threshold.millivolts
    }

    invariant demands.worst
      == highest_before(row, reach, found).map(highest => highest + gauge_error)

    match found.at(reach.at(row)) {
      :untested => {}
      :unsavable(named) => {
        if case < named { demands.is_savable = true }
        if case == named { demands.too_low = Int.max_value() }
      }
      :threshold(Threshold { millivolts, deciding_case, .. }) => {
        below = shifted(millivolts, -gauge_error - 1)
        safe = if case < deciding_case { below } else { below + 1 }
        demands.safe = min(safe, demands.safe else safe)
        if case == deciding_case { demands.too_low = max(below, demands.too_low else below) }
        if row == reach.own.row { demands.own = millivolts }
        earliest = shifted(millivolts, gauge_error)
        demands.worst = max(earliest, demands.worst else earliest)
      }
    }
  }

  demands
}

// A case that reaches no threshold needn't be run.
fn Demands.thresholds(self) -> Thresholds? {
  safe = try @safe
  [safe, @own else safe, @worst else safe]
}

fn Demands.too_low_thresholds(self) -> Thresholds? { [try @too_low; turns.tried_count] }

fn Demands.are_met(
  self,
  outcome: Outcome?,
  too_low: Outcome?,
  case: Int,
  circuits: Circuits,
) -> Bool {
  proved require 0 <= case < circuits.size(), is_outcome(outcome, circuits.of(case), @thresholds())
  proved require is_outcome(too_low, circuits.of(case), @too_low_thresholds())
  claim if result { @hold_for(circuits.of(case)) }

  spec circuit = circuits.of(case)
  proof if @safe is some(safe) and is_safe(circuit, F32(safe)) { higher_are_safe(circuit, safe) }
  proof if @too_low is some(limit) and not is_safe(circuit, F32(limit)) {
    lower_are_unsafe(circuit, limit)
  }

  (@safe is none or outcome is some(run) and run.read[safe_slot] is not none)
    and (@too_low is none or too_low is some(run) and run.read[0] is none)
    and (not @is_savable or can_save_at_once(circuits.at([case])[0]))
}

fn can_save_at_once(circuit: Circuit) -> Bool {
  claim result == model.can_save_after(circuit, 1)

  var battery = Battery()
  battery.supply(circuit, circuit.reading) is not none and battery.can_save(circuit)
}

// Returns none if one of the cases wasn't safe at that threshold.
fn pages_of(
  cases: [Int],
  outcomes: [Outcome?],
  slot: Int,
  circuits: Circuits,
  thresholds: ProofOnly<[Int]>,
) -> Pages? {
  proved require outcomes.size == circuits.size(),
    thresholds.size == circuits.size(),
    0 <= slot < turns.tried_count
  proved require every case in cases {
    0 <= case < outcomes.size
      and if outcomes[case] is some(outcome) and outcome.read[slot] is some(read) {
        read == pages_read(circuits.of(case), as_voltage(thresholds[case]))
          and outcome.possible == pages_possible(circuits.of(case))
      }
  }

  claim if result is some(pages) { are_counted(pages, circuits, cases, thresholds) }

  var pages = Pages {}
  for done, case in cases {
    invariant are_counted(pages, circuits, cases[..done], thresholds)

    outcome = try outcomes[case]
    pages.add_case(try outcome.read[slot], outcome.possible)
  }

  pages
}

proof fn higher_are_safe(circuit: Circuit, lowest: Int) {
  require Int.min_value() <= lowest <= Int.max_value(), is_safe(circuit, F32(lowest))
  claim every threshold: Int {
    if threshold >= lowest { is_safe(circuit, F32(threshold)) }
  } by {
    model.higher_is_safe(circuit, F32(lowest), F32(threshold))
  }
}

proof fn lower_are_unsafe(circuit: Circuit, highest: Int) {
  require Int.min_value() <= highest <= Int.max_value(), not is_safe(circuit, F32(highest))
  claim every threshold: Int {
    if threshold <= highest { not is_safe(circuit, F32(threshold)) }
  } by {
    if is_safe(circuit, F32(threshold)) { higher_are_safe(circuit, threshold) }
  }
}

// Takes thresholds for each case, or none to leave that case out.
fn run_each(circuits: Circuits, thresholds: [Thresholds?]) -> List<Outcome?> {
  require thresholds.size == circuits.size()
  claim result.size == thresholds.size
  claim every case in 0..result.size {
    is_outcome(result[case], circuits.of(case), thresholds[case])
  }

  // Readers take turns faster if they download at the same pages.
  var order = List<Size>()
  for index, threshold in thresholds {
    if threshold is not none { order.push(index) }
  }

  order.sort_by_int(index => circuits.study.cases[index].reader)
  prove every case in order { case < thresholds.size }
  replayed = parallel.filled_by(order.size.ceil_div(turns.batch_size), batch => {
    run_batch(order.chunk_up_to(batch, turns.batch_size), circuits, thresholds)
  })

  var outcomes = List<Outcome?>.filled(thresholds.size, none)
  for batch in replayed {
    for (index, outcome) in batch { outcomes[index] = outcome }
  }

  outcomes
}

spec fn is_outcome(outcome: Outcome?, circuit: Circuit, thresholds: Thresholds?) -> Bool {
  found = outcome else return true
  thresholds is some(given) and found.is_for(circuit, given)
}

fn run_batch(cases: [Int], circuits: Circuits, thresholds: [Thresholds?]) -> List<(Int, Outcome)> {
  proved require thresholds.size == circuits.size(), cases.all(case => 0 <= case < thresholds.size)
  claim every (index, outcome) in result {
    0 <= index < thresholds.size and is_outcome(outcome, circuits.of(index), thresholds[index])
  }

  limits = cases.map(index => thresholds[index] else panic("these cases have thresholds"))
  outcomes = turns.run_all(circuits.at(cases), limits)
  List.filled_by(cases.size, k => (cases[k], outcomes[k]))
}
