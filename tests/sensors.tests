// Gauges and thermometers that read wrong.
import random
import ../circuit
import ../pageturn { Case, Grid, Pages, Place, unconfirmed_table }
import ../plain/plain { replay }
import ./helpers { alone, by_both, coarse, cold_and_warm, printed, threshold_at, verdict_at }
import ./readme_studies { at_celsius, readme_fleet }
import ./samples { peaky_study, random_study, with_random_errors }
import ./slow_model { gauge_of, pages_with_errors, thresholds_found }

test "a gauge's error is added to the threshold" {
  found = by_both(readme_fleet([at_celsius(0, gauge_error: 25)]), cold_and_warm())
  expect verdict_at(found, 0) == (3424, 0) and found.lookup(5, 590) is :untested
  cold = threshold_at(found, 0, 590)
  expect cold.pages == alone(3225, 23) and cold.pages_at_worst == alone(3214, 34)
  expect printed(found) == ["3424 mV (3225 read, 23 lost, 34 at worst)", "untested"]

  exact = by_both(readme_fleet([at_celsius(0)]), cold_and_warm())
  expect printed(exact) == ["3399 mV (3235 read, 13 lost)", "untested"]
  expect threshold_at(exact, 0, 590).pages_at_worst == threshold_at(exact, 0, 590).pages
}

test "each case needs its own reader's gauge error" {
  study = readme_fleet([at_celsius(0), at_celsius(4, gauge_error: 50)])
  cold = threshold_at(by_both(study, cold_and_warm()), 0, 590)
  expect cold.millivolts == 3416 and cold.deciding_case == 1
  expect cold.pages == Pages { cases: 2, total_read: 6550, total_lost: 54, most_lost: 34 }
  expect cold.pages_at_worst == Pages { cases: 2, total_read: 6527, total_lost: 77, most_lost: 57 }
}

test "a case decides a neighbor that it reaches, but isn't counted there" {
  study = readme_fleet([at_celsius(4, thermometer_error: 1), at_celsius(20, thermometer_error: 1)])
  found = by_both(study, cold_and_warm())
  expect verdict_at(found, 4) == (3366, 0) and verdict_at(found, 20) == (3366, 0)
  expect threshold_at(found, 4, 590).pages == alone(3344, 12)
  expect threshold_at(found, 20, 590).pages == alone(3727, 83)
  expect printed(found) == ["3366 mV (3344 read, 12 lost)", "3366 mV (3727 read, 83 lost)"]

  further =
    readme_fleet([at_celsius(3, thermometer_error: 1), at_celsius(20, thermometer_error: 1)])
  apart = by_both(further, cold_and_warm())
  expect verdict_at(apart, 3) == (3374, 0) and verdict_at(apart, 20) == (3210, 1)
}

test "a thermometer may show a temperature outside the grid and the data" {
  study = readme_fleet([
    at_celsius(-10, gauge_error: 10, thermometer_error: 1),
    at_celsius(5, gauge_error: 10, thermometer_error: 1),
  ])
  found = by_both(study, cold_and_warm())
  expect verdict_at(found, -10) == (3486, 0) and verdict_at(found, 5) == (3366, 1)
  expect found.lookup(-11, 590) is :untested
  (cold, warm) = (threshold_at(found, -10, 590), threshold_at(found, 5, 590))
  expect cold.pages == alone(2966, 18) and warm.pages == alone(3368, 15)
  expect cold.pages_at_worst == alone(2962, 22) and warm.pages_at_worst == alone(3309, 74)
}

test "a neighbor's case wins a tie if it comes first" {
  (gauge_error, verdict) = each((10, (3366, 0)), (11, (3367, 1)))
  study = readme_fleet([at_celsius(4, thermometer_error: 1), at_celsius(5, gauge_error)])
  expect verdict_at(by_both(study, cold_and_warm()), 5) == verdict
}

test "a case reaches past an untested band, but not into another age" {
  var study = readme_fleet([at_celsius(0, gauge_error: 10, thermometer_error: 15), at_celsius(20)])
  study.cases.push(Case { ..study.cases[1], cycles: 100 })
  found = by_both(study, Grid { celsius_edges: [-10, 5, 15, 25], cycle_edges: [0, 500, 1000] })
  expect verdict_at(found, 0) == (3409, 0) and verdict_at(found, 20) == (3409, 0)
  expect verdict_at(found, 20, 100) == (3145, 2)
  for (celsius, cycles) in [(5, 590), (0, 100), (5, 100)] {
    expect found.lookup(celsius, cycles) is :untested
  }

  (first, third) = (threshold_at(found, 0, 590), threshold_at(found, 20, 590))
  expect first.pages == alone(3231, 17) and third.pages == alone(3705, 105)
  expect first.pages_at_worst == alone(3227, 21) and third.pages_at_worst == third.pages
}

test "a case that can never save spoils each table cell that it reaches" {
  error = each(0, 1)
  var study = readme_fleet([
    at_celsius(20, thermometer_error: error),
    at_celsius(4, thermometer_error: error),
  ])
  study.cases[1].resistance = 20.0
  found = by_both(study, cold_and_warm())
  expect found.lookup(4, 590) == :unsavable(1)
  if error == 0 {
    expect verdict_at(found, 20) == (3210, 0)
  } else {
    expect found.lookup(20, 590) == :unsavable(1)
  }
}

test "however its sensors err, a reader saves, and loses no more than is counted" (
  seed: u64,
  case_count: u8,
  has_peaks: Bool,
) {
  exact = if has_peaks {
    peaky_study(seed, case_count / 16)
  } else {
    random_study(seed, case_count / 16)
  }

  study = with_random_errors(exact, seed)
  found = unconfirmed_table(study, coarse())
  var rng = random.new(seed), lost_so_far = Map<Place?, Int>()
  for i, subject in circuit.circuits(study) {
    case = study.cases[i]
    thresholds = thresholds_found(found, study, case)
    if thresholds.is_empty() { continue }
    read = pages_with_errors(subject, thresholds, gauge_of(study, i), edit rng)
    :threshold(own) = found.lookup(case.celsius, case.cycles) else continue
    :died(possible) = replay(subject, 0) else panic("only a threshold stops a reader")
    edit lost = lost_so_far.get_or_insert(coarse().place_of(case.celsius, case.cycles), 0)
    lost += possible - read
    expect possible - read <= own.pages_at_worst.most_lost and lost <= own.pages_at_worst.total_lost
  }
}
