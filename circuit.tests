import random
import ./plain/plain { Battery }
import ./tests/samples { case_at, peaky_study, random_study, small_cell, study_of }

test "cold, wear and the battery's own factors multiply" {
  // At -10 °C the factors are 0.8 and 4.75, and at 500 cycles they're 0.85 and 1.6.
  case = Case { ..case_at(-10, 500), capacity: 0.5, resistance: 1.25 }
  circuit = circuits(study_of([case]))[0]
  expect circuit.resistance == 9.5

  // That leaves 40.8 mAh, or 146.88 amp-seconds, and the save takes 2 s.
  expect circuit.save.charge_per_amp.is_near(2e9 / 146.88, 2.0)
}

test "every pulse comes on top of reading and lighting" {
  circuit = circuits(study_of([case_at(25, 0)]))[0]
  loads = [circuit.reading, circuit.refresh, circuit.download, circuit.save]
  expect loads.map(load => load.milliwatts) == [75.0, 975.0, 775.0, 1075.0]
}

test "the data's own points are used as they are" {
  points = small_cell().by_celsius
  for point in points { expect derating_at(points, point.at) == point }
  expect derating_at(points[..1], -20) == points[0]
}

test "interpolation doesn't overflow between points that are far apart" {
  points = [
    Derating { at: Int.min_value(), capacity: 1.0, resistance: 1.0 },
    Derating { at: Int.max_value(), capacity: 3.0, resistance: 5.0 },
  ]

  expect derating_at(points, 0) == Derating { at: 0, capacity: 2.0, resistance: 3.0 }
}

// What follows works a pulse out from the study alone, in doubles and in volts, ohms and watts. It
// shares nothing with circuit.stet or curves.stet.
data Level { percent: F64, sag_volts: F64 }

fn level_of(battery: Battery) -> Level {
  Level { percent: F64(battery.charge) / 1e7, sag_volts: F64(battery.sag) / 1000.0 }
}

fn on_line(points: [(F64, F64)], x: F64) -> F64 {
  i = (points[1..].find_where(point => point.0 >= x) else panic("past the data")) + 1
  ((x0, y0), (x1, y1)) = (points[i - 1], points[i])
  (y0 * (x1 - x) + y1 * (x - x0)) / (x1 - x0)
}

fn factor(cell: Cell, case: Case, of: fn(Derating) -> F64) -> F64 {
  on_line(cell.by_celsius.map(point => (F64(point.at), of(point))), F64(case.celsius))
    * on_line(cell.by_cycles.map(point => (F64(point.at), of(point))), F64(case.cycles))
}

// `least_volts` is the lowest at a pulse's start and at the points of the curve that it passes.
data Ended { volts: F64, least_volts: F64, level: Level }

// Returns none if the reader dies at the pulse's end. It's judged at the points up to `highest`.
fn from_study(study: Study, case: Case, pulse: Pulse, before: Level, highest: F64) -> Ended? {
  (cell, reader) = (study.cells[case.cell], study.readers[case.reader])
  amp_hours = cell.capacity_mah / 1000.0 * case.capacity * factor(cell, case, p => p.capacity)
  ohms_each = case.resistance * factor(cell, case, p => p.resistance) / 1000.0
  watts = (pulse.milliwatts + reader.lighting_milliwatts + reader.reading_milliwatts) / 1000.0
  brownout = F64(reader.brownout_millivolts) / 1000.0
  percent_per_amp = 100.0 * F64(pulse.time.ms()) / 3_600_000.0 / amp_hours
  lowest = before.percent - percent_per_amp * watts / brownout
  if lowest < 0.0 { return none }

  settled = 1.0 - (-F64(pulse.time.ms()) / F64(cell.recovery.ms())).exp()
  passed = cell.curve.map(p => p.percent).filter(percent => lowest < percent <= highest)
  judged = ([lowest, before.percent] + passed).map(percent => {
    open = on_line(cell.curve.map(p => (p.percent, F64(p.millivolts) / 1000.0)), percent)
    series = on_line(cell.curve.map(p => (p.percent, p.milliohms)), percent) * ohms_each
    var volts = open, sag_volts = 0.0
    for _ in 0..200 {
      full_sag = watts / volts * cell.sag_milliohms * ohms_each
      sag_volts = before.sag_volts + (full_sag - before.sag_volts) * settled
      volts = open - sag_volts - watts / volts * series
      if volts < brownout - 0.001 { break }
    }

    (volts, sag_volts)
  })

  (end_volts, end_sag) = judged[0]
  if end_volts < brownout { return none }
  Ended {
    volts: end_volts,
    least_volts: judged[1..].map(other => other.0).min() else panic("a pulse has a start"),
    level: Level {
      percent: before.percent - percent_per_amp * watts / end_volts,
      sag_volts: end_sag,
    },
  }
}

// Returns how many of the pulses would have ended well, but died on the way.
fn expect_pulses_agree(study: Study, seed: u64) -> Int {
  var rng = random.new(seed), deaths = 0
  for index, subject in circuits(study) {
    case = study.cases[index]
    reader = study.readers[case.reader]
    expect subject.download_every == (reader.download?.every_pages else 0)
    reading = Pulse { milliwatts: 0.0, time: reader.page_time }
    var battery =
      Battery.new(if index % 6 == 5 { full_charge } else { i32(rng.between(0, full_charge)) })
    for (load, pulse) in [
      (subject.download, reader.download?.pulse else reading),
      (subject.reading, reading),
      (subject.refresh, reader.refresh),
      (subject.save, reader.save),
    ] {
      before = level_of(battery)
      drawn = battery.supply(subject, load)
      expected = from_study(study, case, pulse, before, before.percent)

      // Rounding may decide a death at the very edge.
      edge = F64(subject.brownout)
      if expected is some(ended) {
        least = 1000.0 * ended.least_volts
        if drawn is none and least < edge + 0.02 {
          deaths += 1
          break
        }

        expect least > edge - 0.02
      }

      // So death at the end counts as the brownout voltage.
      expect (drawn.map(v => F64(v)) else edge).is_near(
        expected.map(e => 1000.0 * e.volts) else edge,
        0.02,
      )
      (some(_), some(after)) = (drawn, expected?.level) else break
      expect F64(battery.sag).is_near(1000.0 * after.sag_volts, 0.02)
      expect F64(battery.charge).is_near(1e7 * after.percent, 1e-5 * F64(load.most_charge) + 2.0)
    }
  }

  deaths
}

test "any case's pulses agree with ones worked out from the study alone" (seed: u64) {
  _ = expect_pulses_agree(random_study(seed, 14), seed)
}

test "pulses on a curve with peaks agree with ones worked out from the study alone" (seed: u64) {
  _ = expect_pulses_agree(peaky_study(seed, 14), seed)
}

test "many readers in the peaky studies die before a pulse's end" {
  expect List.filled_by(8, seed => expect_pulses_agree(peaky_study(u64(seed), 60), 0)).sum() > 10
}

// Follows each reader up to the first page after which it couldn't save. Returns for how many of
// them that's only because of a point that they've passed.
fn expect_saves_agree(study: Study) -> Int {
  var stopped_by_points = 0
  for index, subject in circuits(study) {
    case = study.cases[index]
    (save, edge) = (study.readers[case.reader].save, F64(subject.brownout) / 1000.0)
    var battery = Battery(), pages = 0, then = 100.0
    while battery.supply(subject, subject.reading) is not none {
      now = level_of(battery)
      least =
        from_study(study, case, save, now, then).map(e => min(e.volts, e.least_volts)) else 0.0

      // Rounding may decide a save at the very edge.
      expect battery.can_save(subject) == (least >= edge) or least.is_near(edge, 2e-5)
      if not battery.can_save(subject) {
        if from_study(study, case, save, now, now.percent) is some(e) and e.least_volts >= edge {
          stopped_by_points += 1
        }

        break
      }

      (pages, then) = (pages + 1, now.percent)
      if not battery.turn_page(subject, pages) { break }
    }
  }

  stopped_by_points
}

test "a reader can save after a page just if it could at every point since the last" (
  seed: u64,
  has_peaks: Bool,
) {
  _ = expect_saves_agree(if has_peaks { peaky_study(seed, 6) } else { random_study(seed, 6) })
}

test "many readers in the peaky studies can't save only because of a point that they've passed" {
  expect List.filled_by(8, seed => expect_saves_agree(peaky_study(u64(seed), 30))).sum() > 10
}
