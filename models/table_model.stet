// What a right table is. `is_right` is the package's main promise, which `shutdown_table` claims of
// every table cell. None of this is built.

import ../circuit { Circuit, Circuits }
import ../grid { Place, Reach, cases_at }
import ../tables { Entry, Pages, Table, Threshold }
import ./model { as_voltage, is_safe, pages_possible, pages_read }

// All that a table cell's entry says, about its own cases and about those that reach it.
pub spec fn is_right(found: Table, place: Place, circuits: Circuits, reaches: [Reach]) -> Bool {
  require reaches.size == circuits.size()

  (entry, own) = (found.at(place), cases_at(reaches, place))
  named = entry.named_case() else return own.is_empty()
  named < reaches.size
    and reaches[named].has(place)
    and (every case, reach in reaches {
      if reach.has(place) { is_right_for(entry, case, circuits) }
    })
    and if entry is :threshold(threshold) {
      are_counted(threshold.pages, circuits, own, reaches.map(_ => threshold.millivolts))
        and are_counted(
          threshold.pages_at_worst,
          circuits,
          own,
          worst_of_each(found, circuits, reaches),
        )
    }
}

// What an entry says about a case that reaches it. The one that it names needs just that much, an
// earlier one needs less, and a later one needs no more.
pub spec fn is_right_for(entry: Entry, case: Int, circuits: Circuits) -> Bool {
  require 0 <= case < circuits.size()

  circuit = circuits.of(case)
  match entry {
    :untested => true
    :unsavable(named) => (if case < named { model.can_save_after(circuit, 1) })
      and (if case == named { needs_more_than(circuit, Int.max_value()) })
    :threshold(Threshold { millivolts, deciding_case, .. }) => {
      // A gauge that reads high by its full error only stops the reader below this true voltage.
      latest = millivolts - circuits.gauge_error(case)
      latest > Int.min_value()
        and is_safe_from(circuit, if case < deciding_case { latest - 1 } else { latest })
        and if case == deciding_case { needs_more_than(circuit, latest - 1) }
    }
  }
}

pub spec fn is_safe_from(circuit: Circuit, lowest: Int) -> Bool {
  every threshold: Int {
    if threshold >= lowest { is_safe(circuit, F32(threshold)) }
  }
}

pub spec fn needs_more_than(circuit: Circuit, highest: Int) -> Bool {
  every threshold: Int {
    if threshold <= highest { not is_safe(circuit, F32(threshold)) }
  }
}

pub spec fn worst_of_each(found: Table, circuits: Circuits, reaches: [Reach]) -> [Int] {
  require reaches.size == circuits.size()

  range_list(0, reaches.size)
    .map(case => worst_for(reaches[case], circuits.gauge_error(case), found) else 0)
}

// The true voltage below which a case stops, if it uses the highest threshold that it reaches, and
// its gauge reads low by its full error. This is none if it reaches no threshold.
pub spec fn worst_for(reach: Reach, gauge_error: Int, found: Table) -> Int? {
  (try highest_before(reach.last_row + 1, reach, found)) + gauge_error
}

// The highest threshold that a case reaches in the rows before this one.
pub spec fn highest_before(row: Int, reach: Reach, found: Table) -> Int? {
  require row <= reach.last_row + 1
  decreases max(row, 0)
  claim every place: Place {
    if reach.has(place) and place.row < row and found.at(place) is :threshold(threshold) {
      result is some(highest) and threshold.millivolts <= highest
    }
  }

  if row <= reach.first_row { return none }
  earlier = highest_before(row - 1, reach, found)
  :threshold(last) = found.at(reach.at(row - 1)) else return earlier
  max(last.millivolts, earlier else last.millivolts)
}

// Takes some of the cases, and a threshold for each one in the study.
pub spec fn are_counted(pages: Pages, circuits: Circuits, cases: [Int], thresholds: [Int]) -> Bool {
  require thresholds.size == circuits.size(), every case in cases { 0 <= case < circuits.size() }

  pages.cases == cases.size
    and pages.total_read
      == cases.sum(case => pages_read(circuits.of(case), as_voltage(thresholds[case])))
    and pages.total_lost
      == cases.sum(case => pages_lost(circuits.of(case), as_voltage(thresholds[case])))
    and (every case in cases {
      pages_lost(circuits.of(case), as_voltage(thresholds[case])) <= pages.most_lost
    })
    and (pages.most_lost == 0 or any case in cases {
      pages_lost(circuits.of(case), as_voltage(thresholds[case])) == pages.most_lost
    })
}

spec fn pages_lost(circuit: Circuit, threshold: F32) -> Int {
  pages_possible(circuit) - pages_read(circuit, threshold)
}

pub proof fn higher_are_safe(circuit: Circuit, lowest: Int) {
  require Int.min_value() <= lowest <= Int.max_value(), is_safe(circuit, F32(lowest))
  claim every threshold: Int {
    if threshold >= lowest { is_safe(circuit, F32(threshold)) }
  } by {
    model.higher_is_safe(circuit, F32(lowest), F32(threshold))
  }
}

pub proof fn lower_are_unsafe(circuit: Circuit, highest: Int) {
  require Int.min_value() <= highest <= Int.max_value(), not is_safe(circuit, F32(highest))
  claim every threshold: Int {
    if threshold <= highest { not is_safe(circuit, F32(threshold)) }
  } by {
    if is_safe(circuit, F32(threshold)) { higher_are_safe(circuit, threshold) }
  }
}
