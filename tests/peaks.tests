// Curves with a peak in resistance, in which a pulse can brown out before its end.
import ../pageturn { CurvePoint, Entry, Pages, Study, Table, Threshold }
import ./helpers { alone, by_both, cold_and_warm, printed, threshold_at, verdict_at }
import ./readme_studies { peaked_study, readme_study }
import ./samples { case_at }

fn one_case_at(millivolts: Int, total_read: Int, total_lost: Int) -> Entry {
  pages = alone(total_read, total_lost)
  :threshold(Threshold { millivolts, deciding_case: 0, pages, pages_at_worst: pages })
}

test "a reader stops before a download that would die in a peak of resistance" {
  expect by_both(peaked_study(600.0)).lookup(0, 590) == one_case_at(3931, 715, 5)
  expect printed(by_both(peaked_study(600.0))) == ["3931 mV (715 read, 5 lost)"]
}

test "a reader stops before a peak that's narrower than a billionth of the battery" {
  threshold = threshold_at(by_both(peaked_study(600.0, side: 1e-10)), 0, 590)
  expect threshold.millivolts > 3900
    and threshold.pages.total_read + threshold.pages.total_lost == 720
}

test "a peak that the reader lives through costs it nothing" {
  expect by_both(peaked_study(300.0)).lookup(0, 590) == one_case_at(3400, 1526, 13)
  fresh = Study { ..peaked_study(600.0), cases: [case_at(25, 0)] }
  expect by_both(fresh).lookup(25, 0) == one_case_at(3094, 2348, 5)
}

test "a battery that would die in a peak decides for one that wouldn't" {
  study = Study { ..peaked_study(600.0), cases: [case_at(25, 0), case_at(0, 590)] }
  pages = Pages { cases: 2, total_read: 1856, total_lost: 1217, most_lost: 1212 }
  expect threshold_at(by_both(study), 0, 590)
    == Threshold { millivolts: 3931, deciding_case: 1, pages, pages_at_worst: pages }
}

test "a save that browns out at its start is lost, however well it would end" {
  var study = readme_study()
  study.cells[0].curve[2].milliohms = 800.0
  study.cells[0].curve.insert(2, CurvePoint { percent: 99.5, millivolts: 4197, milliohms: 150.0 })
  study.readers[0].save.time = 120s
  expect by_both(study).lookup(0, 590) == :unsavable(0)
}

test "the first save is judged at each point since the battery was full" {
  (milliohms, entry) = each((800.0, "unsavable (case 0)"), (600.0, "3399 mV (3235 read, 13 lost)"))
  var study = readme_study()
  study.cells[0].curve[2].milliohms = milliohms

  // The first page ends below this point.
  study.cells[0].curve.insert(2, CurvePoint { percent: 99.99, millivolts: 4200, milliohms: 150.0 })
  expect printed(by_both(study)) == [entry]
}

// A peak that a reader can live through, since its downloads take only 30 s.
fn passable_peak(capacity: F64, milliohms: F64 = 520.0) -> Study {
  var study = peaked_study(milliohms)
  if edit study.readers[0].download is some(download) { download.pulse.time = 30s }
  study.cases[0].capacity = capacity
  study
}

test "a reader stops before a peak in which it couldn't save, even if no page ends there" {
  (capacity, entry) = each(
    (0.968, "3883 mV (1320 read, 1500 lost)"),
    (1.1, "3882 mV (1500 read, 1711 lost)"),
    (1.056, "3882 mV (1440 read, 1641 lost)"),
  )

  expect printed(by_both(passable_peak(capacity))) == [entry]
}

test "a gauge's error is added to a threshold that a peak decides" {
  var study = passable_peak(0.968)
  study.readers[0].gauge_error_millivolts = 25
  expect printed(by_both(study)) == ["3908 mV (1305 read, 1515 lost, 1559 at worst)"]
}

// A warm battery that passes the peak, and a cold one that has to stop before it.
fn warm_and_cold_at_peak(thermometer_error: Int) -> Table {
  var study = passable_peak(0.968)
  study.cases.insert(0, case_at(20, 590))
  study.readers[0].thermometer_error_celsius = thermometer_error
  by_both(study, cold_and_warm())
}

test "a threshold that a peak decides spreads to a band that the thermometer reaches" {
  found = warm_and_cold_at_peak(5)
  expect printed(found) == ["3883 mV (1320 read, 1500 lost)", "3883 mV (1899 read, 1539 lost)"]
  expect verdict_at(found, 0) == (3883, 1) and verdict_at(found, 20) == (3883, 1)
  expect found.firmware_bytes(3000, 4) == [221, 221] and found.firmware_bytes(3000, 3) == [254, 254]
}

test "a threshold that a peak decides stays out of a band that the thermometer just misses" {
  found = warm_and_cold_at_peak(4)
  expect printed(found) == ["3883 mV (1320 read, 1500 lost)", "3210 mV (3430 read, 8 lost)"]
  expect verdict_at(found, 0) == (3883, 1) and verdict_at(found, 20) == (3210, 0)
  expect found.firmware_bytes(3000, 4) == [221, 53] and found.firmware_bytes(3000, 3) == [254, 70]
}

test "no capacity gets by luck past a peak in which it couldn't save" {
  for thousandths in 900..=1100 {
    found = by_both(passable_peak(F64(thousandths) / 1000.0))
    expect 3870 <= threshold_at(found, 0, 590).millivolts <= 3900
  }
}

test "a page that ends in the peak stops the reader, and a peak that it could save in doesn't" {
  expect printed(by_both(passable_peak(0.966))) == ["3880 mV (1319 read, 1501 lost)"]
  expect printed(by_both(passable_peak(0.970))) == ["3888 mV (1320 read, 1500 lost)"]
  expect printed(by_both(passable_peak(0.968, milliohms: 450.0))) == ["3400 mV (2818 read, 2 lost)"]
}

test "a download can miss a peak by luck, as the README warns" {
  (capacity, millivolts) = each((0.951, 3902), (0.952, 3410))
  var study = passable_peak(capacity, milliohms: 450.0)
  if edit study.readers[0].download is some(download) { download.pulse.milliwatts = 1000.0 }
  expect threshold_at(by_both(study), 0, 590).millivolts == millivolts
}
