// Finds the latest point at which an e-reader can shut down and still have the power to save.

pub module

must only panic explicitly

// The files beside this one have the inputs, the table, and all else that both versions share.
// - lanes/ is the fast SIMD version, which finds a table.
// - plain/ is the plain version, which takes one pulse at a time, and confirms a table.
// - bounds/ works out when a pulse is sure to succeed, so that both versions can skip tests.
// - models/ is only for proofs. It says what a right answer is, and none of it is built.

import ./circuit
import ./grid as grids
import ./lanes/draining
import ./lanes/guesses
import ./lanes/schedule
import ./models/sensor_model { Measurement }
import ./models/table_model { is_right }
import ./plain/confirmation
import ./scales
import ./study as studies { reaches_of }
import ./tables

pub type Study = studies.Study
pub type Cell = studies.Cell
pub type CurvePoint = studies.CurvePoint
pub type Derating = studies.Derating
pub type Reader = studies.Reader
pub type Pulse = studies.Pulse
pub type Download = studies.Download
pub type Case = studies.Case
pub type Invalid = studies.Invalid
pub type CellFault = studies.CellFault
pub type ReaderFault = studies.ReaderFault
pub type CaseFault = studies.CaseFault
pub type Grid = grids.Grid
pub type Place = grids.Place
pub type Table = tables.Table
pub type Entry = tables.Entry
pub type Threshold = tables.Threshold
pub type Pages = tables.Pages
pub type ScaleFault = scales.ScaleFault

// Returns the lowest safe threshold for each of the grid's table cells. Before it does, the plain
// version runs the cases again, from a full battery, and confirms all that the table says.
pub fn shutdown_table(study: Study, grid: Grid) -> Table fails Invalid {
  claim succeeds == study.is_acceptable(grid)
  claim if fails invalid { invalid.is_first_in(study, grid) }
  claim if succeeds { marks_untested(result, study, grid) }

  // A threshold is safe for every case that reaches it, even with a gauge that reads high. So are
  // all higher ones and no lower one, and it costs the pages that it says. A table cell is only
  // unsavable if the case that it names is. Either way, it names the first such case.
  claim if succeeds {
    every place: Place {
      is_right(result, place, circuit.Circuits(study), reaches_of(study, grid))
    }
  }

  // However its sensors err, a reader that finds a threshold at every page can always save, and
  // loses no more pages than are counted for it at worst.
  claim if succeeds {
    every index, reach in reaches_of(study, grid) {
      every measurements: List<Measurement> {
        sensor_model.is_protected(result, circuit.Circuits(study), index, reach, measurements)
      }
    }
  }

  found = unconfirmed_table(study, grid)
  (circuits, reaches) = (circuit.Circuits(study), reaches_of(study, grid))

  // The two versions do the same arithmetic, so only a bug in this package can make them disagree.
  if confirmation.first_unconfirmed(found, circuits, reaches) is some(index) {
    panic("the plain version doesn't confirm the table for case {index}")
  }

  prove every place: Place { is_right(found, place, circuits, reaches) }
  prove every index, reach in reaches {
    every measurements: List<Measurement> {
      sensor_model.is_protected(found, circuits, index, reach, measurements)
    }
  } by {
    sensor_model.right_table_protects(found, circuits, reaches, index, measurements)
  }

  found
}

// Returns the same table many times sooner, by the SIMD lanes alone. It's for trying out designs.
pub fn unconfirmed_table(study: Study, grid: Grid) -> Table fails Invalid {
  claim succeeds == study.is_acceptable(grid)
  claim if fails invalid { invalid.is_first_in(study, grid) }
  claim if succeeds { marks_untested(result, study, grid) }

  // The lanes are given this study's cases, each with what it reaches. What `draining.drain` and
  // `DrainedStudy.table` claim is then true of this result.
  claim if succeeds {
    any draining.drain(given, _, placed, _) returned drained {
      identical(given.study, study)
        and study.has_reaches(placed, grid)
        and any draining.DrainedStudy.table(tabled, _) returned made {
          identical(tabled, drained) and identical(made, result)
        }
    }
  }

  studies.check(study, grid)
  reaches = reaches_of(study, grid)
  circuits = circuit.Circuits(study)
  planned = schedule.plan(circuits)
  guessed = guesses.likely_thresholds(circuits, planned, reaches)
  draining.drain(circuits, planned, reaches, guessed).table(grid)
}

// A table cell is untested exactly when none of the cases is in its bands.
spec fn marks_untested(found: Table, study: Study, grid: Grid) -> Bool {
  found.grid == grid and every place: Place {
    (found.at(place) is :untested)
      == (not study.cases.any(case => grid.holds(place, case.celsius, case.cycles)))
  }
}
