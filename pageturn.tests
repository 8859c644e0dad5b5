// The two calls' ordinary answers, by hand and against the slow model. Other subjects are in
// tests/.
import ./tests/helpers { alone, by_both, coarse, printed, threshold_at }
import ./tests/readme_studies { readme_study }
import ./tests/samples {
  case_at, ideal_cell, lit_reader, odd_study, one_case, peaky_study, random_study, study_of,
  with_random_errors,
}
import ./tests/slow_model { expect_plain_table }

test "a threshold that can be worked by hand" {
  // Reading takes 100 J a page, and the save 1,000 J, or 96 mV at the brownout voltage. After n
  // pages the battery is at sqrt(16 - n / 18) volts: 3,100.2 mV after 115 pages, 3,091.2 after
  // 116 and 3,009.2 after 125. So it can save after page 115, but not after 116.
  reader = Reader {
    brownout_millivolts: 2900,
    page_time: 100s,
    reading_milliwatts: 1000.0,
    refresh: Pulse { milliwatts: 0.0, time: 1us },
    save: Pulse { milliwatts: 0.0, time: 1000s },
  }

  // Steps of 100 s err low, and make that 3,097.9 mV, which is rounded up.
  expect shutdown_table(one_case(ideal_cell(), reader), coarse()).lookup(25, 0)
    == :threshold(Threshold {
      millivolts: 3098,
      deciding_case: 0,
      pages: alone(115, 10),
      pages_at_worst: alone(115, 10),
    })
}

test "cold and worn batteries have to stop sooner" {
  study = study_of([case_at(25, 0), case_at(25, 900), case_at(-15, 0), case_at(-15, 900)])
  found = shutdown_table(study, coarse())
  [fresh, worn, cold, both] = study.cases.map(
    c => threshold_at(found, c.celsius, c.cycles).millivolts
  ) else panic("there are four cases")
  expect fresh < worn < both and fresh < cold < both
}

test "batteries of two cells share an entry, and a mean that ends in a half is rounded up" {
  var study = readme_study()
  study.cells.push(Cell {
    ..study.cells[0],
    capacity_mah: 1000.0,
    sag_milliohms: 200.0,
    recovery: 60s,
  })

  study.cases.push(Case { ..study.cases[0], cell: 1 })
  found = by_both(study)
  threshold = threshold_at(found, 0, 590)
  expect threshold.deciding_case == 0
  expect threshold.pages == Pages { cases: 2, total_read: 5376, total_lost: 23, most_lost: 13 }
  expect printed(found) == ["3399 mV (2688 read, 12 lost)"]
}

test "a reader may download after every page, or too rarely ever to do so" {
  (every_pages, entry) =
    each((u32(1), "3402 mV (1531 read, 7 lost)"), (u32(5000), "3399 mV (3235 read, 13 lost)"))
  var study = readme_study()
  study.readers[0].download = Download { pulse: Pulse { milliwatts: 800.0, time: 5s }, every_pages }
  expect printed(by_both(study)) == [entry]
}

test "a table cell with no cases is untested, whatever its neighbors have" {
  found = shutdown_table(study_of([case_at(-6, 499), case_at(15, 500)]), coarse())
  expect found.lookup(-20, 0) is :threshold(_) and found.lookup(45, 1000) is :threshold(_)
  for (celsius, cycles) in [(-5, 499), (-6, 500), (14, 500), (15, 499), (46, 500), (-21, 0)] {
    expect found.lookup(celsius, cycles) is :untested
  }

  expect shutdown_table(study_of([]), coarse()).lookup(0, 0) is :untested
}

test "a case that can never save is named, and spoils only its own table cell" {
  hopeless = Case { ..case_at(-20, 1000), resistance: each(3.0, 1000.0) }
  found = shutdown_table(study_of([case_at(-10, 600), hopeless, case_at(25, 0)]), coarse())
  expect found.lookup(-10, 600) == :unsavable(1)
  expect found.lookup(25, 0) is :threshold(_)
}

test "a reader that can't survive one refresh stops after its first page, and loses none" {
  var study = study_of([case_at(-20, 0)])
  study.readers[0].refresh.milliwatts = 5000.0
  expect threshold_at(shutdown_table(study, coarse()), -20, 0).pages
    == Pages { cases: 1, total_read: 1, total_lost: 0, most_lost: 0 }
}

test "a reader that can't survive one refresh is printed with its one page" {
  var study = readme_study()
  expect printed(by_both(study)) == ["3399 mV (3235 read, 13 lost)"]
  study.readers[0].refresh.milliwatts = 20_000.0
  expect printed(by_both(study)) == ["4173 mV (1 read, 0 lost)"]
}

test "a resistance that falls very steeply gives no voltage above the curve" {
  // Rounding once took this resistance below 0 near a full charge, and the call panicked.
  var cell = ideal_cell()
  (cell.capacity_mah, cell.curve[0].milliohms) = (1e8, 9e37)
  study = one_case(cell, Reader { ..lit_reader(), brownout_millivolts: 4001 })
  expect shutdown_table(study, coarse()).lookup(25, 0) == :unsavable(0)
}

test "each threshold is safe, is the lowest, and costs what it says" (seed: u64, case_count: u8) {
  expect_plain_table(random_study(seed, case_count / 2))
}

test "a table agrees with the slow model on odd data" (seed: u64, case_count: u8) {
  expect_plain_table(odd_study(seed, case_count / 16))
}

test "a table agrees with the slow model on curves with peaks" (seed: u64, case_count: u8) {
  expect_plain_table(peaky_study(seed, case_count / 8))
}

test "a table agrees with the slow model when sensors read wrong" (seed: u64, case_count: u8) {
  expect_plain_table(with_random_errors(random_study(seed, case_count / 8), seed))
}

test "a table agrees with the slow model when sensors read wrong, on odd data and on peaks" (
  seed: u64,
  case_count: u8,
  is_odd: Bool,
) {
  study = if is_odd { odd_study(seed, case_count / 16) } else { peaky_study(seed, case_count / 16) }
  expect_plain_table(with_random_errors(study, seed))
}

test "a table agrees with the slow model for a study of several batches" {
  var study = study_of(List.filled_by(500, i => case_at(i * 13 % 66 - 20, i * 370 % 1000)))
  study.cells[0].capacity_mah = 12.0
  expect_plain_table(study)
}

test "a table agrees with the slow model for batteries that last past several checkpoints" {
  var study = study_of(List.filled_by(40, i => case_at(i * 13 % 66 - 20, i * 370 % 1000)))
  study.readers[0].lighting_milliwatts = 10.0
  expect_plain_table(study)
}
