// Finds the latest point at which an e-reader can shut down and still have the power to save.

pub module

must only panic explicitly

import ./circuit
import ./confirmation
import ./grid as grids
import ./guesses
import ./plain
import ./runs
import ./schedule
import ./study as studies
import ./tables

pub type Study = studies.Study
pub type Cell = studies.Cell
pub type CurvePoint = studies.CurvePoint
pub type Derating = studies.Derating
pub type Reader = studies.Reader
pub type Pulse = studies.Pulse
pub type Download = studies.Download
pub type Case = studies.Case
pub type Invalid = studies.Invalid
pub type CellFault = studies.CellFault
pub type ReaderFault = studies.ReaderFault
pub type CaseFault = studies.CaseFault
pub type Grid = grids.Grid
pub type Place = grids.Place
pub type Table = tables.Table
pub type Entry = tables.Entry
pub type Threshold = tables.Threshold
pub type Pages = tables.Pages

// Returns the lowest safe threshold for each of the grid's table cells. Before it does, the plain
// version runs the cases again, from a full battery, and confirms all that the table says.
pub fn shutdown_table(study: Study, grid: Grid) -> Table fails Invalid {
  claim succeeds == study.is_acceptable(grid)
  claim if fails invalid { invalid.is_first_in(study, grid) }
  claim if succeeds { marks_untested(result, study, grid) }

  // No tested reader loses its save at the threshold that firmware would look up for it.
  claim if succeeds {
    every index, subject in circuit.circuits(study) {
      is_confirmed(result, study.cases[index], subject)
    }
  }

  // A threshold is safe, as are all higher ones and no lower one, and costs the pages that it says.
  // A table cell is only unsavable if the case that it names is.
  claim if succeeds {
    every place: Place {
      confirmation.is_right(result.at(place), circuit.Circuits(study), cases_in(study, grid, place))
    }
  }

  found = unconfirmed_table(study, grid)
  (circuits, places) = (circuit.Circuits(study), places_of(study.cases, grid))

  // The two versions do the same arithmetic, so only a bug in this package can make them disagree.
  if confirmation.first_unconfirmed(found, circuits, places) is some(index) {
    panic("the plain version doesn't confirm the table for case {index}")
  }

  prove every place: Place {
    cases_in(study, grid, place) == grids.cases_at(places, place)
  }

  prove every index, case in study.cases {
    identical(found.lookup(case.celsius, case.cycles), found.at(places[index]))
  }

  prove every index in 0..places.size {
    confirmation.is_safe_with(found.at(places[index]), circuits.of(index))
  } by {
    prove grids.cases_at(places, places[index]).has(index)
    confirmation.covers_each(
      found.at(places[index]),
      circuits,
      grids.cases_at(places, places[index]),
      index,
    )
  }

  found
}

// Returns the same table many times sooner, by the SIMD lanes alone. It's for trying out designs.
pub fn unconfirmed_table(study: Study, grid: Grid) -> Table fails Invalid {
  claim succeeds == study.is_acceptable(grid)
  claim if fails invalid { invalid.is_first_in(study, grid) }
  claim if succeeds { marks_untested(result, study, grid) }

  // The lanes are given this study's cases, each with its own table cell. What `runs.drain` and
  // `Runs.table` claim is then true of this result.
  claim if succeeds {
    any runs.drain(given, _, placed, _) returned drained {
      identical(given.study, study)
        and are_places_of(placed, study.cases, grid)
        and any runs.Runs.table(tabled, _) returned made {
          identical(tabled, drained) and identical(made, result)
        }
    }
  }

  studies.check(study, grid)
  places = places_of(study.cases, grid)
  circuits = circuit.Circuits(study)
  planned = schedule.plan(circuits)
  guessed = guesses.likely_thresholds(circuits, planned, places)
  runs.drain(circuits, planned, places, guessed).table(grid)
}

spec fn cases_in(study: Study, grid: Grid, place: Place) -> [Int] {
  range_list(0, study.cases.size).filter(index => {
    grid.holds(place, study.cases[index].celsius, study.cases[index].cycles)
  })
}

// A table cell is untested exactly when none of the cases is in its bands.
spec fn marks_untested(found: Table, study: Study, grid: Grid) -> Bool {
  found.grid == grid and every place: Place {
    (found.at(place) is :untested)
      == (not study.cases.any(case => grid.holds(place, case.celsius, case.cycles)))
  }
}

fn is_confirmed(found: Table, case: Case, subject: circuit.Circuit) -> Bool {
  match found.lookup(case.celsius, case.cycles) {
    :untested => false
    :unsavable(_) => true  // It gives no threshold, and so promises nothing.
    :threshold(threshold) => plain.replay(subject, threshold.millivolts) is :saved(_)
  }
}

spec fn are_places_of(places: [Place], cases: [Case], grid: Grid) -> Bool {
  places.size == cases.size and every index, case in cases {
    every place: Place {
      grid.holds(place, case.celsius, case.cycles) == (place == places[index])
    }
  }
}

fn places_of(cases: [Case], grid: Grid) -> List<Place> {
  proved require grid.has_bands(), every case in cases { grid.spans(case.celsius, case.cycles) }
  claim are_places_of(result, cases, grid)

  cases.map(case => grid.place_of(case.celsius, case.cycles) else never)
}
