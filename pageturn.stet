// Finds the latest point at which an e-reader can shut down and still have the power to save.

pub module

import parallel
import ./circuit
import ./grid as grids
import ./guesses
import ./lanes
import ./plain
import ./study as studies
import ./tables
import ./verdicts

pub type Study = studies.Study
pub type Cell = studies.Cell
pub type CurvePoint = studies.CurvePoint
pub type Derating = studies.Derating
pub type Reader = studies.Reader
pub type Pulse = studies.Pulse
pub type Download = studies.Download
pub type Case = studies.Case
pub type Invalid = studies.Invalid
pub type CellFault = studies.CellFault
pub type ReaderFault = studies.ReaderFault
pub type CaseFault = studies.CaseFault
pub type Grid = grids.Grid
pub type Place = grids.Place
pub type Table = tables.Table
pub type Entry = tables.Entry
pub type Threshold = tables.Threshold
pub type Pages = tables.Pages

// Returns the lowest safe threshold for each of the grid's table cells. Before it does, the plain
// version runs every case again at its threshold, from a full battery to the end of its save.
pub fn shutdown_table(study: Study, grid: Grid) -> Table fails Invalid {
  claim if succeeds { marks_untested(result, study, grid) }
  tested claim if succeeds {
    every index, subject in circuit.circuits(study) {
      is_confirmed(result, study.cases[index], subject)
    }
  }

  found = unconfirmed_table(study, grid)
  confirm(found, study)
  found
}

// Returns the same table many times sooner, by the SIMD lanes alone. It's for trying out designs.
pub fn unconfirmed_table(study: Study, grid: Grid) -> Table fails Invalid {
  claim if succeeds { marks_untested(result, study, grid) }

  studies.check(study)
  places = places_of(study.cases, grid)
  circuits = circuit.circuits(study)
  var order = List.filled_by(circuits.size, index => index)
  parallel.sort_by(edit order, i => {
    draw = circuits[i].reading.charge_per_amp
    (study.cases[i].reader, study.cases[i].cell, draw)
  })

  batches = order.chunks(lanes.lane_count).list()
  drains = drain_all(batches, places, circuits)
  needs = drains.map(run => verdicts.lowest_threshold_above(run.lowest_safe))
  decided = verdicts.decide(places, needs)
  tables.assemble(grid, decided, count_pages(batches, places, decided, circuits, drains))
}

// A table cell is untested exactly when none of the cases is in its bands.
spec fn marks_untested(found: Table, study: Study, grid: Grid) -> Bool {
  found.grid == grid and every place: Place {
    (found.at(place) is :untested)
      == (not study.cases.any(case => grid.holds(place, case.celsius, case.cycles)))
  }
}

// The two versions do the same arithmetic, so only a bug in this package can make them disagree.
fn confirm(found: Table, study: Study) {
  if first_unconfirmed(found, study) is some(index) {
    panic("the plain version doesn't confirm the table for case {index}")
  }
}

fn first_unconfirmed(found: Table, study: Study) -> Int? {
  circuits = circuit.circuits(study)

  // Readers take turns faster if they download at the same pages.
  var order = List.filled_by(study.cases.size, index => index)
  order.sort_by_int(index => study.cases[index].reader)
  parallel
    .map(order.chunks(plain.batch_size).list(), batch => {
      var replayed = List<Int>(), thresholds = List<Int>(), failed = List<Int>()
      for index in batch {
        match found.lookup(study.cases[index].celsius, study.cases[index].cycles) {
          :untested => failed.push(index)
          :unsavable(_) => {}
          :threshold(threshold) => {
            replayed.push(index)
            thresholds.push(threshold.millivolts)
          }
        }
      }

      for at, ending in plain.replay_all(replayed.map(index => circuits[index]), thresholds) {
        if ending is not :saved(_) { failed.push(replayed[at]) }
      }

      failed
    })
    .flatten()
    .min()
}

fn is_confirmed(found: Table, case: Case, subject: circuit.Circuit) -> Bool {
  match found.lookup(case.celsius, case.cycles) {
    :untested => false
    :unsavable(_) => true  // It gives no threshold, and so promises nothing.
    :threshold(threshold) => plain.replay(subject, threshold.millivolts) is :saved(_)
  }
}

// A case outside the grid is refused, since dropping it would hide that it was never tested.
fn places_of(cases: [Case], grid: Grid) -> List<Place> fails Invalid {
  claim if succeeds {
    result.size == cases.size and every index, case in cases {
      every place: Place {
        grid.holds(place, case.celsius, case.cycles) == (place == result[index])
      }
    }
  }

  if not grid.is_valid() { fail :grid }
  var places = List<Place>()
  for index, case in cases {
    places.push(grid.place_of(case.celsius, case.cycles) else fail :case(index, :place))
  }

  places
}

fn drain_all(batches: [[Int]], places: [Place], circuits: [circuit.Circuit]) -> List<lanes.Drain> {
  var likely = Map<Place, F32>()
  for case, need in parallel.map(circuits, subject => guesses.likely_need(subject)) {
    edit highest = likely.get_or_insert(places[case], need)
    highest = max(highest, need)
  }

  guessed = places.map(place => likely.get(place) else panic("each case's place has a guess"))
  drained = parallel.map(batches, batch => {
    lanes.drain(batch.map(i => circuits[i]), batch.map(i => guessed[i]))
  })

  var drains = List.filled(circuits.size, lanes.Drain {})
  for at, batch in batches {
    for k, case in batch { drains[case] = drained[at][k] }
  }

  drains
}

fn count_pages(
  batches: [[Int]],
  places: [Place],
  decided: Map<Place, verdicts.Verdict>,
  circuits: [circuit.Circuit],
  drains: [lanes.Drain],
) -> Map<Place, Pages> {
  // Where there's no threshold, the pages aren't reported, so the reader may as well stop at once.
  thresholds = places.map(place => decided.get(place)?.millivolts else Int.max_value())
  read = parallel.map(batches, batch => {
    lanes.pages_until(
      batch.map(i => circuits[i]),
      batch.map(i => drains[i]),
      batch.map(i => thresholds[i]),
    )
  })

  var pages = Map<Place, Pages>()
  for at, batch in batches {
    for k, case in batch {
      pages.get_or_insert(places[case], Pages {}).add_case(read[at][k], drains[case].pages)
    }
  }

  pages
}
