// Runs 10,000 full-size batteries through built code, and compares the table with the plain
// version.
import parallel
import ../circuit
import ../demo/fleet
import ../pageturn { Pages, Place }
import ../plain

fn main() {
  (study, grid) = (fleet.study(10_000), fleet.grid())
  found = pageturn.shutdown_table(study, grid)
  circuits = circuit.circuits(study)

  // The pages that each case reads with its threshold, and with none.
  runs = parallel.filled_by(circuits.size, i => {
    case = study.cases[i]
    :threshold(threshold) = found.lookup(case.celsius, case.cycles) else panic("no threshold")
    :saved(read) = plain.replay(circuits[i], threshold.millivolts) else panic("a save was lost")
    :died(possible) = plain.replay(circuits[i], 0) else panic("a reader stopped by itself")
    (read, possible)
  })

  var expected = Map<Place, Pages>()
  for i, (read, possible) in runs {
    place = grid.place_of(study.cases[i].celsius, study.cases[i].cycles) else panic("no place")
    edit pages = expected.get_or_insert(place, Pages {})
    pages.cases += 1
    pages.total_read += read
    pages.total_lost += possible - read
    pages.most_lost = max(pages.most_lost, possible - read)
  }

  if expected.size != 23 or found.lookup(40, 800) is not :untested {
    panic("the fleet should leave just one table cell untested")
  }

  for place, pages in expected {
    if not (found.at(place) is :threshold(threshold) and threshold.pages == pages) {
      panic("the pages differ in row {place.row}, column {place.column}")
    }
  }
}
