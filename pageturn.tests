import random
import ./plain { Battery, replay }
import ./verdicts { Verdict }
import ./tests/helpers {
  alone, by_both, coarse, cold_and_warm, one_table_cell, printed, threshold_at, verdict_at,
}
import ./tests/readme_studies { at_celsius, peaked_study, readme_fleet, readme_study }
import ./tests/slow_model {
  expect_plain_table, gauge_of, pages_with_errors, shown_by, thresholds_found,
}
import ./tests/samples {
  case_at, ideal_cell, lit_reader, odd_study, one_case, peaky_study, random_study, replayed_pages,
  stops_in_time, study_of, with_errors, with_random_errors,
}

test "a threshold that can be worked by hand" {
  // Reading takes 100 J a page, and the save 1,000 J, or 96 mV at the brownout voltage. After n
  // pages the battery is at sqrt(16 - n / 18) volts: 3,100.2 mV after 115 pages, 3,091.2 after
  // 116 and 3,009.2 after 125. So it can save after page 115, but not after 116.
  reader = Reader {
    brownout_millivolts: 2900,
    page_time: 100s,
    reading_milliwatts: 1000.0,
    refresh: Pulse { milliwatts: 0.0, time: 1us },
    save: Pulse { milliwatts: 0.0, time: 1000s },
  }

  // Steps of 100 s err low, and make that 3,097.9 mV, which is rounded up.
  expect shutdown_table(one_case(ideal_cell(), reader), coarse()).lookup(25, 0)
    == :threshold(Threshold {
      millivolts: 3098,
      deciding_case: 0,
      pages: alone(115, 10),
      pages_at_worst: alone(115, 10),
    })
}

test "cold and worn batteries have to stop sooner" {
  study = study_of([case_at(25, 0), case_at(25, 900), case_at(-15, 0), case_at(-15, 900)])
  found = shutdown_table(study, coarse())
  [fresh, worn, cold, both] = study.cases.map(
    c => threshold_at(found, c.celsius, c.cycles).millivolts
  ) else panic("there are four cases")
  expect fresh < worn < both and fresh < cold < both
}

test "a table cell with no cases is untested, whatever its neighbors have" {
  found = shutdown_table(study_of([case_at(-6, 499), case_at(15, 500)]), coarse())
  expect found.lookup(-20, 0) is :threshold(_) and found.lookup(45, 1000) is :threshold(_)
  for (celsius, cycles) in [(-5, 499), (-6, 500), (14, 500), (15, 499), (46, 500), (-21, 0)] {
    expect found.lookup(celsius, cycles) is :untested
  }

  expect shutdown_table(study_of([]), coarse()).lookup(0, 0) is :untested
}

test "a case that can never save is named, and spoils only its own table cell" {
  hopeless = Case { ..case_at(-20, 1000), resistance: each(3.0, 1000.0) }
  found = shutdown_table(study_of([case_at(-10, 600), hopeless, case_at(25, 0)]), coarse())
  expect found.lookup(-10, 600) == :unsavable(1)
  expect found.lookup(25, 0) is :threshold(_)
}

test "a reader that can't survive one refresh stops after its first page, and loses none" {
  var study = study_of([case_at(-20, 0)])
  study.readers[0].refresh.milliwatts = 5000.0
  expect threshold_at(shutdown_table(study, coarse()), -20, 0).pages
    == Pages { cases: 1, total_read: 1, total_lost: 0, most_lost: 0 }
}

test "each threshold is safe, is the lowest, and costs what it says" (seed: u64, case_count: u8) {
  expect_plain_table(random_study(seed, case_count / 2))
}

test "so it is for odd data" (seed: u64, case_count: u8) {
  expect_plain_table(odd_study(seed, case_count / 16))
}

test "so it is for curves with peaks" (seed: u64, case_count: u8) {
  expect_plain_table(peaky_study(seed, case_count / 8))
}

test "so it is with sensors that read wrong" (seed: u64, case_count: u8) {
  expect_plain_table(with_random_errors(random_study(seed, case_count / 8), seed))
}

test "so it is with those sensors, on odd data and on peaks" (
  seed: u64,
  case_count: u8,
  is_odd: Bool,
) {
  study = if is_odd { odd_study(seed, case_count / 16) } else { peaky_study(seed, case_count / 16) }
  expect_plain_table(with_random_errors(study, seed))
}

test "so it is for a study of several batches" {
  var study = study_of(List.filled_by(500, i => case_at(i * 13 % 66 - 20, i * 370 % 1000)))
  study.cells[0].capacity_mah = 12.0
  expect_plain_table(study)
}

test "so it is for batteries that last past several checkpoints" {
  var study = study_of(List.filled_by(40, i => case_at(i * 13 % 66 - 20, i * 370 % 1000)))
  study.readers[0].lighting_milliwatts = 10.0
  expect_plain_table(study)
}

test "a resistance that falls very steeply gives no voltage above the curve" {
  // Rounding once took this resistance below 0 near a full charge, and the call panicked.
  var cell = ideal_cell()
  (cell.capacity_mah, cell.curve[0].milliohms) = (1e8, 9e37)
  study = one_case(cell, Reader { ..lit_reader(), brownout_millivolts: 4001 })
  expect shutdown_table(study, coarse()).lookup(25, 0) == :unsavable(0)
}

test "a reader that can't survive one refresh is printed with its one page" {
  var study = readme_study()
  expect printed(by_both(study)) == ["3399 mV (3235 read, 13 lost)"]
  study.readers[0].refresh.milliwatts = 20_000.0
  expect printed(by_both(study)) == ["4173 mV (1 read, 0 lost)"]
}

test "a gauge's error is added to the threshold" {
  found = by_both(readme_fleet([at_celsius(0, gauge_error: 25)]), cold_and_warm())
  expect verdict_at(found, 0) == (3424, 0) and found.lookup(5, 590) is :untested
  cold = threshold_at(found, 0, 590)
  expect cold.pages == alone(3225, 23) and cold.pages_at_worst == alone(3214, 34)
  expect printed(found) == ["3424 mV (3225 read, 23 lost, 34 at worst)", "untested"]

  exact = by_both(readme_fleet([at_celsius(0)]), cold_and_warm())
  expect printed(exact) == ["3399 mV (3235 read, 13 lost)", "untested"]
  expect threshold_at(exact, 0, 590).pages_at_worst == threshold_at(exact, 0, 590).pages
}

test "each case needs its own reader's gauge error" {
  study = readme_fleet([at_celsius(0), at_celsius(4, gauge_error: 50)])
  cold = threshold_at(by_both(study, cold_and_warm()), 0, 590)
  expect cold.millivolts == 3416 and cold.deciding_case == 1
  expect cold.pages == Pages { cases: 2, total_read: 6550, total_lost: 54, most_lost: 34 }
  expect cold.pages_at_worst == Pages { cases: 2, total_read: 6527, total_lost: 77, most_lost: 57 }
}

test "a case decides a neighbor that it reaches, but isn't counted there" {
  study = readme_fleet([at_celsius(4, thermometer_error: 1), at_celsius(20, thermometer_error: 1)])
  found = by_both(study, cold_and_warm())
  expect verdict_at(found, 4) == (3366, 0) and verdict_at(found, 20) == (3366, 0)
  expect threshold_at(found, 4, 590).pages == alone(3344, 12)
  expect threshold_at(found, 20, 590).pages == alone(3727, 83)
  expect printed(found) == ["3366 mV (3344 read, 12 lost)", "3366 mV (3727 read, 83 lost)"]

  further =
    readme_fleet([at_celsius(3, thermometer_error: 1), at_celsius(20, thermometer_error: 1)])
  apart = by_both(further, cold_and_warm())
  expect verdict_at(apart, 3) == (3374, 0) and verdict_at(apart, 20) == (3210, 1)
}

test "a thermometer may show a temperature outside the grid and the data" {
  study = readme_fleet([
    at_celsius(-10, gauge_error: 10, thermometer_error: 1),
    at_celsius(5, gauge_error: 10, thermometer_error: 1),
  ])
  found = by_both(study, cold_and_warm())
  expect verdict_at(found, -10) == (3486, 0) and verdict_at(found, 5) == (3366, 1)
  expect found.lookup(-11, 590) is :untested
  (cold, warm) = (threshold_at(found, -10, 590), threshold_at(found, 5, 590))
  expect cold.pages == alone(2966, 18) and warm.pages == alone(3368, 15)
  expect cold.pages_at_worst == alone(2962, 22) and warm.pages_at_worst == alone(3309, 74)
}

test "a neighbor's case wins a tie if it comes first" {
  (gauge_error, verdict) = each((10, (3366, 0)), (11, (3367, 1)))
  study = readme_fleet([at_celsius(4, thermometer_error: 1), at_celsius(5, gauge_error)])
  expect verdict_at(by_both(study, cold_and_warm()), 5) == verdict
}

test "a case reaches past an untested band, but not into another age" {
  var study = readme_fleet([at_celsius(0, gauge_error: 10, thermometer_error: 15), at_celsius(20)])
  study.cases.push(Case { ..study.cases[1], cycles: 100 })
  found = by_both(study, Grid { celsius_edges: [-10, 5, 15, 25], cycle_edges: [0, 500, 1000] })
  expect verdict_at(found, 0) == (3409, 0) and verdict_at(found, 20) == (3409, 0)
  expect verdict_at(found, 20, 100) == (3145, 2)
  for (celsius, cycles) in [(5, 590), (0, 100), (5, 100)] {
    expect found.lookup(celsius, cycles) is :untested
  }

  (first, third) = (threshold_at(found, 0, 590), threshold_at(found, 20, 590))
  expect first.pages == alone(3231, 17) and third.pages == alone(3705, 105)
  expect first.pages_at_worst == alone(3227, 21) and third.pages_at_worst == third.pages
}

test "a case that can never save spoils each table cell that it reaches" {
  error = each(0, 1)
  var study = readme_fleet([
    at_celsius(20, thermometer_error: error),
    at_celsius(4, thermometer_error: error),
  ])
  study.cases[1].resistance = 20.0
  found = by_both(study, cold_and_warm())
  expect found.lookup(4, 590) == :unsavable(1)
  if error == 0 {
    expect verdict_at(found, 20) == (3210, 0)
  } else {
    expect found.lookup(20, 590) == :unsavable(1)
  }
}

test "however its sensors err, a reader saves, and loses no more than is counted" (
  seed: u64,
  case_count: u8,
  has_peaks: Bool,
) {
  exact = if has_peaks {
    peaky_study(seed, case_count / 16)
  } else {
    random_study(seed, case_count / 16)
  }

  study = with_random_errors(exact, seed)
  found = unconfirmed_table(study, coarse())
  var rng = random.new(seed), lost_so_far = Map<Place?, Int>()
  for i, subject in circuit.circuits(study) {
    case = study.cases[i]
    thresholds = thresholds_found(found, study, case)
    if thresholds.is_empty() { continue }
    read = pages_with_errors(subject, thresholds, gauge_of(study, i), edit rng)
    :threshold(own) = found.lookup(case.celsius, case.cycles) else continue
    :died(possible) = replay(subject, 0) else panic("only a threshold stops a reader")
    edit lost = lost_so_far.get_or_insert(coarse().place_of(case.celsius, case.cycles), 0)
    lost += possible - read
    expect possible - read <= own.pages_at_worst.most_lost and lost <= own.pages_at_worst.total_lost
  }
}

test "a threshold between two steps takes the higher byte, and the table keeps its own" {
  found = by_both(readme_fleet([at_celsius(0)]), cold_and_warm())
  expect found.firmware_bytes(3000, 3) == [133, 255]
  expect found.firmware_bytes(3000, 4) == [100, 255]
  expect found.firmware_bytes(3398, 10) == [1, 255]
  expect printed(found) == ["3399 mV (3235 read, 13 lost)", "untested"]
}

test "a threshold may be at either end of the scale" {
  found = by_both(readme_fleet([at_celsius(0)]), cold_and_warm())
  expect found.firmware_bytes(3399, 1) == [0, 255]
  expect found.firmware_bytes(3146, 1) == [253, 255]
}

test "a threshold below the scale takes its first byte" {
  found = by_both(readme_fleet([at_celsius(4), at_celsius(20)]), cold_and_warm())
  expect verdict_at(found, 4) == (3366, 0) and verdict_at(found, 20) == (3210, 1)
  expect found.firmware_bytes(3300, 10) == [7, 0]
}

test "a threshold above the scale has none to use, since the top byte would lose the save" {
  study = readme_fleet([at_celsius(0), at_celsius(20)])
  found = by_both(study, cold_and_warm())
  expect found.firmware_bytes(each(3145, 3000), 1)[0] == 254
  expect found.firmware_bytes(3000, 1) == [254, 210]

  cold = circuit.circuits(study)[0]
  expect not stops_in_time(cold, 3145 + 253) and replay(cold, 3000 + 253) is not :saved(_)
}

test "an unsavable table cell's byte isn't an untested one's" {
  error = each(0, 1)
  var study = readme_fleet([
    at_celsius(20, thermometer_error: error),
    at_celsius(4, thermometer_error: error),
  ])
  study.cases[1].resistance = 20.0
  expect by_both(study, cold_and_warm()).firmware_bytes(3000, 10)
    == if error == 0 { [254, 21] } else { [254, 254] }
  expect by_both(readme_fleet([]), cold_and_warm()).firmware_bytes(3000, 5) == [255, 255]
}

test "the bytes go from cold to warm, and within each band from young to old" {
  var study = readme_fleet([at_celsius(0, gauge_error: 10, thermometer_error: 15), at_celsius(20)])
  study.cases.push(Case { ..study.cases[1], cycles: 100 })
  found = by_both(study, Grid { celsius_edges: [-10, 5, 15, 25], cycle_edges: [0, 500, 1000] })
  expect found.firmware_bytes(3000, 5) == [255, 82, 255, 255, 29, 82]
}

test "a base or a step outside its range is refused, the base first" {
  found = by_both(readme_fleet([at_celsius(0)]), cold_and_warm())
  expect found.firmware_bytes(0, 1000) == [4, 255]
  expect found.firmware_bytes(65_535, 1) == [0, 255]
  expect found.firmware_bytes(each(-1, 65_536), 5) fails :base
  expect found.firmware_bytes(3000, each(0, 1001)) fails :step
  expect found.firmware_bytes(-1, 0) fails :base
}

// The byte that firmware finds, from the bytes and the edges of the `coarse` grid alone.
fn byte_found(bytes: [u8], celsius: Int, cycles: Int) -> u8 {
  if not (-20 <= celsius <= 45) { return 255 }
  bytes[[-5, 15].count(edge => edge <= celsius) * 2 + [500].count(edge => edge <= cycles)]
}

test "however its sensors err, a reader that goes by the bytes saves" (seed: u64, case_count: u8) {
  study = with_random_errors(random_study(seed, case_count / 16), seed)
  var rng = random.new(seed)

  // These scales often begin or end among the thresholds.
  (base, step) = (rng.between(2500, 3800), [1, 2, 5, 40][rng.below(4)])
  bytes = unconfirmed_table(study, coarse()).firmware_bytes(base, step)
  for i, subject in circuit.circuits(study) {
    case = study.cases[i]
    thresholds = shown_by(study, case)
      .map(shown => byte_found(bytes, shown, case.cycles))
      .filter(byte => byte <= 253)
      .map(byte => base + Int(byte) * step)
    if thresholds.is_empty() { continue }
    _ = pages_with_errors(subject, thresholds, gauge_of(study, i), edit rng)
  }
}

// The README's battery, tested with its light and then without.
fn lit_and_unlit(unlit_gauge_error: Int) -> Study {
  var study = readme_fleet([at_celsius(0), at_celsius(0, gauge_error: unlit_gauge_error)])
  study.readers[1].lighting_milliwatts = 0.0
  study
}

// Reads and turns a page, and notes its voltage. Returns false if the reader couldn't have saved,
// or dies. It mustn't download.
fn reads_on(edit battery: Battery, subject: circuit.Circuit, edit lowest: F32) -> Bool {
  millivolts = battery.draw(subject, subject.reading) else return false
  if not battery.can_save(subject) { return false }
  lowest = min(lowest, millivolts)
  battery.turn_page(subject, 1)
}

test "a light that comes on near the end needs more than either test, as the README warns" {
  expect verdict_at(by_both(lit_and_unlit(0)), 0).0 == 3404

  [lit, unlit] = circuit.circuits(lit_and_unlit(0)) else panic("there are two cases")
  var battery = Battery(), lowest = F32.infinity(), next_page = 1, needs = Map<Int, Int>()
  while reads_on(edit battery, unlit, edit lowest) {
    next_page += 1
    if next_page < 9600 { continue }
    var switched = copy battery, lowest_lit = lowest
    while reads_on(edit switched, lit, edit lowest_lit) {}
    needs[next_page] = verdicts.lowest_threshold_above(lowest_lit) else panic("it could save")
  }

  expect needs.filter((_, need) => need > 3404).keys() == List.filled_by(38, i => 9655 + i)
  expect needs.values().max() == 3433
}

test "the README's guide for the light covers that battery" {
  factor = circuit.circuits(readme_study())[0].resistance
  expect (70.0 * (300.0 + 80.0) * factor / 3000.0).ceil() == 48.0
  expect verdict_at(by_both(lit_and_unlit(48)), 0) == (3452, 1)
}
