// Finds the latest point at which an e-reader can shut down and still have the power to save.

pub module

import ./circuit
import ./grid as grids
import ./lanes
import ./study as studies
import ./tables
import ./verdicts

pub type Study = studies.Study
pub type Cell = studies.Cell
pub type CurvePoint = studies.CurvePoint
pub type Derating = studies.Derating
pub type Reader = studies.Reader
pub type Pulse = studies.Pulse
pub type Download = studies.Download
pub type Case = studies.Case
pub type Invalid = studies.Invalid
pub type CellFault = studies.CellFault
pub type ReaderFault = studies.ReaderFault
pub type CaseFault = studies.CaseFault
pub type Grid = grids.Grid
pub type Place = grids.Place
pub type Table = tables.Table
pub type Entry = tables.Entry
pub type Threshold = tables.Threshold
pub type Pages = tables.Pages

// Finds the thresholds by the SIMD lanes alone.
pub fn unconfirmed_table(study: Study, grid: Grid) -> Table fails Invalid {
  // A table cell is untested exactly when none of the cases is in its bands.
  claim if succeeds {
    result.grid == grid and every place: Place {
      (result.at(place) is :untested)
        == (not study.cases.any(case => grid.holds(place, case.celsius, case.cycles)))
    }
  }

  studies.check(study)
  places = places_of(study.cases, grid)
  circuits = circuit.circuits(study)
  drains = lanes.drain(circuits)
  needs = drains.map(run => run.lowest_safe.map(v => verdicts.lowest_threshold_above(v)))
  decided = verdicts.decide(places, needs)
  tables.assemble(grid, decided, count_pages(places, decided, circuits, drains))
}

// A case outside the grid is refused, since dropping it would hide that it was never tested.
fn places_of(cases: [Case], grid: Grid) -> List<Place> fails Invalid {
  if not grid.is_valid() { fail :grid }
  var places = List<Place>()
  for index, case in cases {
    places.push(grid.place_of(case.celsius, case.cycles) else fail :case(index, :place))
  }

  places
}

fn count_pages(
  places: [Place],
  decided: Map<Place, verdicts.Verdict>,
  circuits: [circuit.Circuit],
  drains: [lanes.Drain],
) -> Map<Place, Pages> {
  // Where there's no threshold, the pages aren't reported, so the reader may as well stop at once.
  thresholds = places.map(place => decided.get(place)?.millivolts else Int.max_value())
  var pages = Map<Place, Pages>()
  for case, read in lanes.pages_until(circuits, drains, thresholds) {
    pages.get_or_insert(places[case], Pages {}).add_case(read, drains[case].pages)
  }

  pages
}
