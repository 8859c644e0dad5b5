// A table's bytes, as firmware would use them. scales.tests tries the rounding alone.
import random
import ../circuit
import ../pageturn { Case, Grid, unconfirmed_table }
import ../plain/plain { replay }
import ./helpers { by_both, coarse, cold_and_warm, printed, verdict_at }
import ./readme_studies { at_celsius, readme_fleet }
import ./samples { random_study, stops_in_time, with_random_errors }
import ./slow_model { gauge_of, pages_with_errors, shown_by }

test "a threshold between two steps takes the higher byte, and the table keeps its own" {
  found = by_both(readme_fleet([at_celsius(0)]), cold_and_warm())
  expect found.firmware_bytes(3000, 3) == [133, 255]
  expect found.firmware_bytes(3000, 4) == [100, 255]
  expect found.firmware_bytes(3398, 10) == [1, 255]
  expect printed(found) == ["3399 mV (3235 read, 13 lost)", "untested"]
}

test "a threshold may be at either end of the scale" {
  found = by_both(readme_fleet([at_celsius(0)]), cold_and_warm())
  expect found.firmware_bytes(3399, 1) == [0, 255]
  expect found.firmware_bytes(3146, 1) == [253, 255]
}

test "a threshold below the scale takes its first byte" {
  found = by_both(readme_fleet([at_celsius(4), at_celsius(20)]), cold_and_warm())
  expect verdict_at(found, 4) == (3366, 0) and verdict_at(found, 20) == (3210, 1)
  expect found.firmware_bytes(3300, 10) == [7, 0]
}

test "a threshold above the scale has none to use, since the top byte would lose the save" {
  study = readme_fleet([at_celsius(0), at_celsius(20)])
  found = by_both(study, cold_and_warm())
  expect found.firmware_bytes(each(3145, 3000), 1)[0] == 254
  expect found.firmware_bytes(3000, 1) == [254, 210]

  cold = circuit.circuits(study)[0]
  expect not stops_in_time(cold, 3145 + 253) and replay(cold, 3000 + 253) is not :saved(_)
}

test "an unsavable table cell's byte isn't an untested one's" {
  error = each(0, 1)
  var study = readme_fleet([
    at_celsius(20, thermometer_error: error),
    at_celsius(4, thermometer_error: error),
  ])
  study.cases[1].resistance = 20.0
  expect by_both(study, cold_and_warm()).firmware_bytes(3000, 10)
    == if error == 0 { [254, 21] } else { [254, 254] }
  expect by_both(readme_fleet([]), cold_and_warm()).firmware_bytes(3000, 5) == [255, 255]
}

test "the bytes go from cold to warm, and within each band from young to old" {
  var study = readme_fleet([at_celsius(0, gauge_error: 10, thermometer_error: 15), at_celsius(20)])
  study.cases.push(Case { ..study.cases[1], cycles: 100 })
  found = by_both(study, Grid { celsius_edges: [-10, 5, 15, 25], cycle_edges: [0, 500, 1000] })
  expect found.firmware_bytes(3000, 5) == [255, 82, 255, 255, 29, 82]
}

test "a base or a step outside its range is refused, the base first" {
  found = by_both(readme_fleet([at_celsius(0)]), cold_and_warm())
  expect found.firmware_bytes(0, 1000) == [4, 255]
  expect found.firmware_bytes(65_535, 1) == [0, 255]
  expect found.firmware_bytes(each(-1, 65_536), 5) fails :base
  expect found.firmware_bytes(3000, each(0, 1001)) fails :step
  expect found.firmware_bytes(-1, 0) fails :base
}

// The byte that firmware finds, from the bytes and the edges of the `coarse` grid alone.
fn byte_found(bytes: [u8], celsius: Int, cycles: Int) -> u8 {
  if not (-20 <= celsius <= 45) { return 255 }
  bytes[[-5, 15].count(edge => edge <= celsius) * 2 + [500].count(edge => edge <= cycles)]
}

test "however its sensors err, a reader that goes by the bytes saves" (seed: u64, case_count: u8) {
  study = with_random_errors(random_study(seed, case_count / 16), seed)
  var rng = random.new(seed)

  // These scales often begin or end among the thresholds.
  (base, step) = (rng.between(2500, 3800), [1, 2, 5, 40][rng.below(4)])
  bytes = unconfirmed_table(study, coarse()).firmware_bytes(base, step)
  for i, subject in circuit.circuits(study) {
    case = study.cases[i]
    thresholds = shown_by(study, case)
      .map(shown => byte_found(bytes, shown, case.cycles))
      .filter(byte => byte <= 253)
      .map(byte => base + Int(byte) * step)
    if thresholds.is_empty() { continue }
    _ = pages_with_errors(subject, thresholds, gauge_of(study, i), edit rng)
  }
}
