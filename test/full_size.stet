// Runs 10,000 full-size batteries through built code, and compares the table with the plain
// version, with the demo's sensors and with true ones.
import parallel
import ../circuit
import ../demo/fleet
import ../pageturn { Pages, Place, Study }
import ../plain/plain

fn main() {
  var study = fleet.study(10_000)
  compare(study)
  for edit reader in study.readers {
    (reader.gauge_error_millivolts, reader.thermometer_error_celsius) = (0, 0)
  }

  compare(study)
}

fn compare(study: Study) {
  grid = fleet.grid()
  found = pageturn.shutdown_table(study, grid)
  circuits = circuit.circuits(study)

  // The pages that each case reads with its threshold, at worst, and with none.
  runs = parallel.filled_by(circuits.size, i => {
    case = study.cases[i]
    reader = study.readers[case.reader]
    (gauge, degrees) = (reader.gauge_error_millivolts, reader.thermometer_error_celsius)
    :threshold(threshold) = found.lookup(case.celsius, case.cycles) else panic("no threshold")
    var lowest = threshold.millivolts, highest = threshold.millivolts
    for shown in case.celsius - degrees..=case.celsius + degrees {
      :threshold(other) = found.lookup(shown, case.cycles) else continue
      (lowest, highest) = (min(lowest, other.millivolts), max(highest, other.millivolts))
    }

    _ = saved_after(circuits[i], lowest - gauge)
    :died(possible) = plain.replay(circuits[i], 0) else panic("a reader stopped by itself")
    (
      saved_after(circuits[i], threshold.millivolts),
      saved_after(circuits[i], highest + gauge),
      possible,
    )
  })

  var expected = Map<Place, (Pages, Pages)>()
  for i, (read, read_at_worst, possible) in runs {
    place = grid.place_of(study.cases[i].celsius, study.cases[i].cycles) else panic("no place")
    edit both = expected.get_or_insert(place, (Pages {}, Pages {}))
    count(edit both.0, read, possible)
    count(edit both.1, read_at_worst, possible)
  }

  if expected.size != 23 or found.lookup(40, 800) is not :untested {
    panic("the fleet should leave just one table cell untested")
  }

  for place, both in expected {
    if not (found.at(place) is :threshold(threshold)
        and (threshold.pages, threshold.pages_at_worst) == both) {
      panic("the pages differ in row {place.row}, column {place.column}")
    }
  }
}

fn saved_after(subject: circuit.Circuit, threshold: Int) -> Int {
  :saved(read) = plain.replay(subject, threshold) else panic("a save was lost")
  read
}

fn count(edit pages: Pages, read: Int, possible: Int) {
  pages.cases += 1
  pages.total_read += read
  pages.total_lost += possible - read
  pages.most_lost = max(pages.most_lost, possible - read)
}
