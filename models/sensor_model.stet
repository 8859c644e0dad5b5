// What happens to a reader whose sensors err differently at each page. None of this is built. It
// takes the errors from the study and the thresholds from `lookup`, as firmware would.

import ../circuit { Circuit, Circuits }
import ../grid { Place, Reach }
import ../study { Study }
import ../tables { Table }
import ./model { as_voltage, can_save_after, is_below, is_safe, pages_read }
import ./rounding
import ./table_model { is_right, is_right_for, worst_for }

// What the sensors do at the end of one page.
pub data Measurement {
  celsius: Int,     // What the thermometer shows.
  stop_below: F32,  // The true voltage below which the gauge reads less than the threshold.
}

// The reader finds a threshold, and both its sensors are within their limits.
spec fn Measurement.is_possible(self, found: Table, study: Study, index: Int) -> Bool {
  case = study.cases.get(index) else return false
  reader = study.readers.get(case.reader) else return false
  (gauge, degrees) = (reader.gauge_error_millivolts, reader.thermometer_error_celsius)
  case.celsius - degrees <= @celsius <= case.celsius + degrees
    and found.lookup(@celsius, case.cycles) is :threshold(given)
    and as_voltage(given.millivolts - gauge) <= @stop_below <= as_voltage(given.millivolts + gauge)
}

// Takes a measurement for each page so far. If none before the last has stopped the reader, it
// finishes that last page and could save. If it stops there, it has read as many as are counted at
// worst.
pub spec fn is_protected(
  found: Table,
  circuits: Circuits,
  index: Int,
  reach: Reach,
  measurements: [Measurement],
) -> Bool {
  require 0 <= index < circuits.size()

  (circuit, page) = (circuits.of(index), measurements.size)
  last = measurements.last() else return true
  if (every measurement in measurements { measurement.is_possible(found, circuits.study, index) })
      and (every earlier in 1..page {
        not is_below(circuit, earlier, measurements[earlier - 1].stop_below)
      }) {
    can_save_after(circuit, page)
      and worst_for(reach, circuits.gauge_error(index), found) is some(worst)
      and if is_below(circuit, page, last.stop_below) {
        page >= pages_read(circuit, as_voltage(worst))
      }
  } else {
    true
  }
}

pub proof fn right_table_protects(
  found: Table,
  circuits: Circuits,
  reaches: [Reach],
  index: Int,
  measurements: [Measurement],
) {
  require 0 <= index < circuits.size(), found.grid.has_bands()
  require circuits.study.has_reaches(reaches, found.grid)
  require every place: Place { is_right(found, place, circuits, reaches) }
  claim is_protected(found, circuits, index, reaches[index], measurements)

  spec circuit = circuits.of(index)
  if measurements.size > 0 and every measurement in measurements {
    measurement.is_possible(found, circuits.study, index)
  } {
    spec (latest, last) =
      (measurements[latest_of(measurements)], measurements[measurements.size - 1])
    is_within_bounds(found, circuits, reaches, index, latest)
    is_within_bounds(found, circuits, reaches, index, last)
    if every earlier in 1..measurements.size {
      not is_below(circuit, earlier, measurements[earlier - 1].stop_below)
    } {
      // The latest measurement's own stop would have stopped this reader too, so it hasn't been
      // passed.
      spec stop = pages_read(circuit, latest.stop_below)
      prove if stop < measurements.size { latest.stop_below <= measurements[stop - 1].stop_below }
      prove measurements.size <= stop  // So every page up to this one is safe.
    }

    if worst_for(reaches[index], circuits.gauge_error(index), found) is some(worst)
        and is_below(circuit, measurements.size, last.stop_below) {
      stops_by(circuit, as_voltage(worst), 0, measurements.size)
    }
  }
}

// The position of the measurement that would let the reader go on the longest.
spec fn latest_of(measurements: [Measurement]) -> Int {
  require measurements.size > 0
  decreases measurements.size
  claim 0 <= result < measurements.size
  claim if every measurement in measurements { not measurement.stop_below.is_nan() } {
    every measurement in measurements { measurements[result].stop_below <= measurement.stop_below }
  }

  last = measurements.size - 1
  if last == 0 { return 0 }
  earlier = latest_of(measurements[..last])
  if measurements[last].stop_below < measurements[earlier].stop_below { last } else { earlier }
}

// Any one measurement would be safe as a threshold, and is no higher than the worst.
proof fn is_within_bounds(
  found: Table,
  circuits: Circuits,
  reaches: [Reach],
  index: Int,
  measurement: Measurement,
) {
  require 0 <= index < circuits.size(), found.grid.has_bands()
  require circuits.study.has_reaches(reaches, found.grid)
  require every place: Place { is_right(found, place, circuits, reaches) }
  require measurement.is_possible(found, circuits.study, index)
  claim is_safe(circuits.of(index), measurement.stop_below)
  claim worst_for(reaches[index], circuits.gauge_error(index), found) is some(worst)
    and measurement.stop_below <= as_voltage(worst)

  spec (case, gauge) = (circuits.study.cases[index], circuits.gauge_error(index))
  if found.grid.place_of(measurement.celsius, case.cycles) is some(place)
      and found.at(place) is :threshold(given) {
    // The case reaches whatever it looks up.
    prove reaches[index].has(place)

    // So that entry has been confirmed for it.
    prove is_right_for(found.at(place), index, circuits)
    model.higher_is_safe(
      circuits.of(index),
      as_voltage(given.millivolts - gauge),
      measurement.stop_below,
    )
    if worst_for(reaches[index], gauge, found) is some(worst) {
      rounding.conversion_keeps_order(
        min(given.millivolts + gauge, Int.max_value()),
        min(worst, Int.max_value()),
      )
    }
  }
}

proof fn stops_by(circuit: Circuit, threshold: F32, from: Int, page: Int) {
  require 0 <= from < page, is_below(circuit, page, threshold)
  decreases page - from
  claim model.last_page(circuit, threshold, from) <= page

  if from + 1 < page { stops_by(circuit, threshold, from + 1, page) }
}
