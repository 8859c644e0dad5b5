// Has the plain version confirm a table, without relying on anything that the lanes did.

import parallel
import ../circuit { Circuit, Circuits }
import ../grid { Place, Reach, cases_at, group_cases }
import ../models/model { as_voltage, is_safe, pages_possible, pages_read }
import ../models/table_model {
  are_counted, higher_are_safe, highest_before, is_right, is_safe_from, lower_are_unsafe,
  needs_more_than, worst_for, worst_of_each,
}
import ../tables { Entry, Pages, Table, Threshold }
import ../verdicts { shifted }
import ./batches { is_outcome, run_each }
import ./plain { Battery }
import ./turns { Outcome, Thresholds }

// Takes what each case reaches, and returns a case whose entry, or one that it reaches, is wrong.
pub fn first_unconfirmed(found: Table, circuits: Circuits, reaches: [Reach]) -> Int? {
  require reaches.size == circuits.size()
  claim if result is none {
    every reach in reaches { is_right(found, reach.own, circuits, reaches) }
  }

  demands = parallel.filled_by(reaches.size, case => {
    demands_on(case, reaches[case], circuits.gauge_error(case), found)
  })

  outcomes = run_each(circuits, demands.map(demand => demand.thresholds()))
  are_met = parallel.filled_by(reaches.size, case => {
    demands[case].are_met(outcomes[case], case, circuits)
  })

  if are_met.find(false) is some(case) { return case }
  prove are_all_met(demands, outcomes, found, circuits, reaches)

  for place, cases in group_cases(reaches) {
    if not is_confirmed_at(place, cases, found, circuits, reaches, outcomes, demands) {
      return cases[0]
    }
  }

  none
}

// Each case has the table's demands on it, which hold, and the outcome of its run.
spec fn are_all_met(
  demands: [Demands],
  outcomes: [Outcome?],
  found: Table,
  circuits: Circuits,
  reaches: [Reach],
) -> Bool {
  reaches.size == circuits.size()
    and outcomes.size == reaches.size
    and demands.size == reaches.size
    and every case, reach in reaches {
      demands[case].are_from(found, case, reach, circuits.gauge_error(case))
        and demands[case].hold_for(circuits.of(case))
        and is_outcome(outcomes[case], circuits.of(case), demands[case].thresholds())
    }
}

// Takes a table cell's own cases, once the demands on every case have been met.
fn is_confirmed_at(
  place: Place,
  cases: [Int],
  found: Table,
  circuits: Circuits,
  reaches: [Reach],
  outcomes: [Outcome?],
  demands: [Demands],
) -> Bool {
  proved require are_all_met(demands, outcomes, found, circuits, reaches)
  proved require cases == cases_at(reaches, place)

  claim if result { is_right(found, place, circuits, reaches) }

  entry = found.at(place)
  named = entry.named_case() else return false
  if not (reaches.get(named) is some(its) and its.has(place)) { return false }

  :threshold(threshold) = entry else return true
  prove every case in cases { 0 <= case < reaches.size and reaches[case].own == place }
  spec (own, worst) =
    (reaches.map(_ => threshold.millivolts), worst_of_each(found, circuits, reaches))

  // Each case was run at just the two thresholds at which its pages are counted.
  prove every case in cases {
    demands[case].thresholds() is some(tried)
      and tried[own_slot] == own[case]
      and tried[worst_slot] == worst[case]
  }

  pages_of(cases, outcomes, own_slot, circuits, proof_only(own)) == threshold.pages
    and pages_of(cases, outcomes, worst_slot, circuits, proof_only(worst))
      == threshold.pages_at_worst
}

// What all the entries that a case reaches say about it, in true voltages.
data Demands {
  safe: Int? = none,     // The lowest threshold that they say is safe.
  too_low: Int? = none,  // The highest that they say isn't.
  own: Int? = none,      // The one at which its pages are counted.
  worst: Int? = none,    // The one at which they're counted at worst.
  is_savable: Bool = false,
}

// Where each is among the thresholds that one run tries.
const safe_slot = 0
const too_low_slot = 1
const own_slot = 2
const worst_slot = 3

spec fn Demands.are_from(self, found: Table, case: Int, reach: Reach, gauge_error: Int) -> Bool {
  (every place: Place {
    if reach.has(place) { @include(found.at(place), case, gauge_error) }
  })
    and (if found.at(reach.own) is :threshold(threshold) { @own == threshold.millivolts })
    and @worst == worst_for(reach, gauge_error, found)
}

// They ask at least as much of a case as this entry does.
spec fn Demands.include(self, entry: Entry, case: Int, gauge_error: Int) -> Bool {
  match entry {
    :untested => true
    :unsavable(named) =>
      (if case < named { @is_savable }) and (if case == named { @too_low == Int.max_value() })
    :threshold(Threshold { millivolts, deciding_case, .. }) => {
      below = millivolts - gauge_error - 1
      below >= Int.min_value()
        and @safe is some(safe)
        and safe <= (if case < deciding_case { below } else { below + 1 })
        and if case == deciding_case { @too_low is some(limit) and limit >= below }
    }
  }
}

spec fn Demands.hold_for(self, circuit: Circuit) -> Bool {
  (if @safe is some(safe) { is_safe_from(circuit, safe) })
    and (if @too_low is some(limit) { needs_more_than(circuit, limit) })
    and if @is_savable { model.can_save_after(circuit, 1) }
}

fn demands_on(case: Int, reach: Reach, gauge_error: Size, found: Table) -> Demands {
  claim result.are_from(found, case, reach, gauge_error)

  var demands = Demands {}
  for row in reach.first_row..reach.last_row + 1 {
    invariant every place: Place {
      if reach.has(place) and place.row < row {
        demands.include(found.at(place), case, gauge_error)
      }
    }

    invariant if reach.own.row < row and found.at(reach.own) is :threshold(threshold) {
      demands.own == threshold.millivolts
    }

    invariant demands.worst
      == highest_before(row, reach, found).map(highest => highest + gauge_error)

    match found.at(reach.at(row)) {
      :untested => {}
      :unsavable(named) => {
        if case < named { demands.is_savable = true }
        if case == named { demands.too_low = Int.max_value() }
      }
      :threshold(Threshold { millivolts, deciding_case, .. }) => {
        below = shifted(millivolts, -gauge_error - 1)
        safe = if case < deciding_case { below } else { below + 1 }
        demands.safe = min(safe, demands.safe else safe)
        if case == deciding_case { demands.too_low = max(below, demands.too_low else below) }
        if row == reach.own.row { demands.own = millivolts }
        earliest = shifted(millivolts, gauge_error)
        demands.worst = max(earliest, demands.worst else earliest)
      }
    }
  }

  demands
}

// Returns none if the case needn't be run. A slot that has no demand repeats one that has, and its
// result isn't read.
fn Demands.thresholds(self) -> Thresholds? {
  spare = try (@safe else @too_low)
  [@safe else spare, @too_low else spare, @own else spare, @worst else spare]
}

fn Demands.are_met(self, outcome: Outcome?, case: Int, circuits: Circuits) -> Bool {
  proved require 0 <= case < circuits.size(), is_outcome(outcome, circuits.of(case), @thresholds())
  claim if result { @hold_for(circuits.of(case)) }

  spec circuit = circuits.of(case)
  proof if @safe is some(safe) and is_safe(circuit, F32(safe)) { higher_are_safe(circuit, safe) }
  proof if @too_low is some(limit) and not is_safe(circuit, F32(limit)) {
    lower_are_unsafe(circuit, limit)
  }

  (@safe is none or outcome is some(run) and run.read[safe_slot] is not none)
    and (@too_low is none or outcome is some(run) and run.read[too_low_slot] is none)
    and (not @is_savable or can_save_at_once(circuits.at([case])[0]))
}

fn can_save_at_once(circuit: Circuit) -> Bool {
  claim result == model.can_save_after(circuit, 1)

  var battery = Battery()
  battery.supply(circuit, circuit.reading) is not none and battery.can_save(circuit)
}

// Returns none if one of the cases wasn't safe at that threshold.
fn pages_of(
  cases: [Int],
  outcomes: [Outcome?],
  slot: Int,
  circuits: Circuits,
  thresholds: ProofOnly<[Int]>,
) -> Pages? {
  proved require outcomes.size == circuits.size(),
    thresholds.size == circuits.size(),
    0 <= slot < turns.tried_count
  proved require every case in cases {
    0 <= case < outcomes.size
      and if outcomes[case] is some(outcome) and outcome.read[slot] is some(read) {
        read == pages_read(circuits.of(case), as_voltage(thresholds[case]))
          and outcome.possible == pages_possible(circuits.of(case))
      }
  }

  claim if result is some(pages) { are_counted(pages, circuits, cases, thresholds) }

  var pages = Pages {}
  for done, case in cases {
    invariant are_counted(pages, circuits, cases[..done], thresholds)

    outcome = try outcomes[case]
    pages.add_case(try outcome.read[slot], outcome.possible)
  }

  pages
}
