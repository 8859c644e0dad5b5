// Data that several modules' tests share.
import random
import ../circuit { Circuit, Load }
import ../curves { Segment, full_charge, joined, no_segment }
import ../plain/plain { Battery, replay }
import ../study { Case, Cell, CurvePoint, Derating, Download, Pulse, Reader, Study }

// A lithium cell's shape, but so small that it drains in some hundreds of pages.
pub fn small_cell() -> Cell {
  Cell {
    capacity_mah: 120.0,
    curve: [
      CurvePoint { percent: 0.0, millivolts: 3000, milliohms: 320.0 },
      CurvePoint { percent: 4.0, millivolts: 3450, milliohms: 240.0 },
      CurvePoint { percent: 15.0, millivolts: 3680, milliohms: 180.0 },
      CurvePoint { percent: 55.0, millivolts: 3840, milliohms: 150.0 },
      CurvePoint { percent: 100.0, millivolts: 4200, milliohms: 150.0 },
    ],
    sag_milliohms: 90.0,
    recovery: 12s,
    by_celsius: [
      Derating { at: -20, capacity: 0.7, resistance: 7.0 },
      Derating { at: 0, capacity: 0.9, resistance: 2.5 },
      Derating { at: 25, capacity: 1.0, resistance: 1.0 },
      Derating { at: 45, capacity: 1.0, resistance: 0.8 },
    ],
    by_cycles: [
      Derating { at: 0, capacity: 1.0, resistance: 1.0 },
      Derating { at: 1000, capacity: 0.7, resistance: 2.2 },
    ],
  }
}

pub fn lit_reader() -> Reader {
  Reader {
    brownout_millivolts: 3100,
    page_time: 30s,
    reading_milliwatts: 15.0,
    lighting_milliwatts: 60.0,
    refresh: Pulse { milliwatts: 900.0, time: 500ms },
    save: Pulse { milliwatts: 1000.0, time: 2s },
    download: Download { pulse: Pulse { milliwatts: 700.0, time: 8s }, every_pages: 40 },
  }
}

pub fn with_errors(reader: Reader, gauge: Int, thermometer: Int) -> Reader {
  Reader { ..reader, gauge_error_millivolts: gauge, thermometer_error_celsius: thermometer }
}

pub fn case_at(celsius: Int, cycles: Int) -> Case { Case { cell: 0, reader: 0, celsius, cycles } }

pub fn study_of(cases: [Case]) -> Study {
  Study { cells: [small_cell()], readers: [lit_reader()], cases }
}

// A battery whose numbers can be worked by hand. It holds 3,600 amp-seconds, falls straight from
// 4,000 to 3,000 mV, and has almost no resistance.
pub fn ideal_cell() -> Cell {
  Cell {
    capacity_mah: 1000.0,
    curve: [
      CurvePoint { percent: 0.0, millivolts: 3000, milliohms: 1e-6 },
      CurvePoint { percent: 100.0, millivolts: 4000, milliohms: 1e-6 },
    ],
    sag_milliohms: 0.0,
    recovery: 1s,
    by_celsius: [Derating { at: 25, capacity: 1.0, resistance: 1.0 }],
    by_cycles: [Derating { at: 0, capacity: 1.0, resistance: 1.0 }],
  }
}

pub fn one_case(cell: Cell, reader: Reader) -> Study {
  Study { cells: [cell], readers: [reader], cases: [case_at(25, 0)] }
}

// A study of several unlike cells and readers, whose batteries last up to about a hundred pages.
// Some run empty, some die in a refresh or a download, and some can never save.
pub fn random_study(seed: u64, case_count: Size) -> Study {
  var rng = random.new(seed)
  Study {
    cells: List.filled_by(3, _ => random_cell(edit rng)),
    readers: List.filled_by(4, _ => random_reader(edit rng)),
    cases: List.filled_by(case_count, _ => Case {
      cell: rng.below(3),
      reader: rng.below(4),
      celsius: rng.between(-20, 45),
      cycles: rng.between(0, 1000),
      capacity: 0.5 + rng.float(),
      resistance: 0.5 + rng.float(),
    }),
  }
}

// Its curve may be flat in places, and have more points than a battery has pages. Its resistance
// goes up and down, so a reader that can't save may be able to later.
fn random_cell(edit rng: random.Rng) -> Cell {
  segments = [1, 2, 7, 60][rng.below(4)]
  var millivolts = rng.between(2800, 3500)
  curve = List.filled_by(segments + 1, i => {
    if rng.chance(0.8) { millivolts += rng.below(1400 / (segments + 1)) }
    CurvePoint {
      percent: 100.0 * F64(i) / F64(segments),
      millivolts: u16(millivolts),
      milliohms: 50.0 + 200.0 * rng.float(),
    }
  })

  Cell {
    ..small_cell(),
    capacity_mah: 3.0 + 12.0 * rng.float(),
    curve,
    sag_milliohms: if rng.chance(0.2) { 0.0 } else { 200.0 * rng.float() },
    recovery: rng.between(100, 60_000) * 1ms,
  }
}

fn random_reader(edit rng: random.Rng) -> Reader {
  download = Download { pulse: random_pulse(edit rng), every_pages: u32(rng.between(1, 12)) }
  Reader {
    brownout_millivolts: u16(rng.between(2400, 3200)),
    page_time: rng.between(10, 40) * 1s,
    reading_milliwatts: 20.0 + 40.0 * rng.float(),
    lighting_milliwatts: if rng.chance(0.5) { 0.0 } else { 100.0 * rng.float() },
    refresh: random_pulse(edit rng),
    save: random_pulse(edit rng),
    download: if rng.chance(0.7) { download } else { none },
  }
}

fn random_pulse(edit rng: random.Rng) -> Pulse {
  Pulse { milliwatts: 1800.0 * rng.float(), time: rng.between(100, 3000) * 1ms }
}

// Gives most of a study's readers errors, some of them as large as is allowed.
pub fn with_random_errors(take study: Study, seed: u64) -> Study {
  var rng = random.new(seed ^ 0x5e45)
  for edit reader in study.readers {
    gauge = [0, 1, rng.below(60), rng.below(60), rng.below(60), 1000][rng.below(6)]
    reader = with_errors(reader, gauge, [0, 1, rng.below(12), rng.below(12), 50][rng.below(5)])
  }

  study
}

// A random study whose curves have peaks in resistance, some narrower than a billionth of the
// battery, and some at its very ends.
pub fn peaky_study(seed: u64, case_count: Size) -> Study {
  var study = random_study(seed, case_count), rng = random.new(~seed)
  for edit cell in study.cells { cell.curve = with_peaks(cell.curve, edit rng) }
  study
}

fn with_peaks(points: [CurvePoint], edit rng: random.Rng) -> List<CurvePoint> {
  var curve = List<CurvePoint>()
  for point in points {
    if rng.below(points.size) > 1 {
      curve.push(point)
      continue
    }

    side = if rng.chance(0.5) { 0.8 } else { 1e-10 }
    if point.percent > 0.0 {
      curve.push(CurvePoint { ..point, percent: point.percent - side })
    }

    curve.push(CurvePoint { ..point, milliohms: point.milliohms * (1.0 + 9.0 * rng.float()) })
    if point.percent < 100.0 {
      curve.push(CurvePoint { ..point, percent: point.percent + side })
    }
  }

  curve
}

// A random study whose curves have so many points that a pulse may pass several, with up to 20% of
// noise on their resistances.
pub fn noisy_study(seed: u64, case_count: Size) -> Study {
  var study = random_study(seed, case_count), rng = random.new(~seed)
  for edit cell in study.cells {
    (pieces, noise) = ([100, 400, 1500][rng.below(3)], [0.01, 0.2][rng.below(2)])
    cell.curve = List.filled_by(pieces + 1, i => CurvePoint {
      percent: 100.0 * F64(i) / F64(pieces),
      millivolts: u16(3300 + 600 * i / pieces),
      milliohms: 150.0 * (1.0 + noise * (2.0 * rng.float() - 1.0)),
    })
  }

  study
}

// A random study, with some of its numbers moved far from any real battery's.
pub fn odd_study(seed: u64, case_count: Size) -> Study {
  var study = random_study(seed, case_count), rng = random.new(~seed)
  for edit cell in study.cells {
    cell.sag_milliohms *= odd_factor(edit rng)
    if rng.chance(0.4) { cell.recovery = [1us, 10m, 10h, 1_000_000h][rng.below(4)] }
    if rng.chance(0.3) { cell.curve[0].millivolts = 0 }
    if rng.chance(0.1) { cell.curve[cell.curve.size - 1].millivolts = 65_535 }
    if rng.chance(0.3) {
      for edit point in cell.curve { point.percent = 100.0 * (point.percent / 100.0).powi(6) }
    }

    factor = odd_factor(edit rng)
    for edit point in cell.curve { point.milliohms *= factor }
    cell.curve[rng.below(cell.curve.size)].milliohms *= odd_factor(edit rng)
  }

  for edit reader in study.readers {
    if rng.chance(0.3) {
      reader.brownout_millivolts = [u16(500), 900, 1800][rng.below(3)]
    }

    reader.refresh.milliwatts *= odd_factor(edit rng)
    reader.save.milliwatts *= odd_factor(edit rng)
    if rng.chance(0.2) { reader.save.time *= 20 }
    if edit reader.download is some(download) {
      download.pulse.milliwatts *= odd_factor(edit rng)
      if rng.chance(0.1) { download.every_pages = u32.max_value() }
    }
  }

  for edit case in study.cases { case.resistance *= odd_factor(edit rng) }
  study
}

fn odd_factor(edit rng: random.Rng) -> F64 {
  if rng.chance(0.7) { return 1.0 }
  [1e-60, 1e-40, 1e-6, 0.1, 0.3, 3.0, 10.0, 1e6, 1e35, 1e60][rng.below(10)]
}

// Whether a reader with this threshold stops, and could have saved after every page up to then.
pub fn stops_in_time(subject: Circuit, threshold: Int) -> Bool {
  var battery = Battery(), pages = 0
  loop {
    millivolts = battery.supply(subject, subject.reading) else return false
    pages += 1
    if not battery.can_save(subject) { return false }
    if F64(millivolts) < F64(threshold) { return true }
    if not battery.turn_page(subject, pages) { return false }
  }
}

// The pages that a reader with this threshold finishes, whether or not it then saves.
pub fn replayed_pages(subject: Circuit, threshold: Int) -> Int {
  match replay(subject, threshold) {
    :saved(pages) | :save_failed(pages) | :died(pages) => pages
  }
}

// A battery that's dead after some hundreds of billionths, with a few whole voltages. So its pulses
// often land exactly on the end of a piece, the brownout voltage or a threshold.
pub fn coarse_circuit(edit rng: random.Rng) -> Circuit {
  var pieces = List<Segment>(), end = full_charge, millivolts = 3012
  widest = [2, 8, 120][rng.below(3)]
  while end > 0 {
    is_last = end < full_charge - 300
    width = if pieces.is_empty() or rng.chance(0.1) { 0 } else { rng.between(1, widest) }
    start = if is_last { 0 } else { end - width }
    milliohms = F32(if rng.chance(0.8) { 0 } else { rng.below(40) })
    pieces.push(Segment {
      ..no_segment,
      start: i32(start),
      end: i32(end),
      millivolts: F32(if is_last { 0 } else { millivolts }),
      milliohms,
      most_milliohms: milliohms,
    })

    if rng.below(300) < 8 * widest { millivolts -= 1 }
    end = start
  }

  Circuit {
    curve: Frozen.of(joined(pieces.reversed())),
    resistance: 1.0,
    brownout: F32(rng.between(2995, 3008)),
    reading: coarse_load(edit rng, 3),
    refresh: coarse_load(edit rng, 3),
    save: coarse_load(edit rng, 12),
    download: coarse_load(edit rng, 12),
    download_every: u32(rng.below(6)),
  }
}

// It takes about a tenth of an amp.
fn coarse_load(edit rng: random.Rng, most: Int) -> Load {
  drawn = rng.between(1, most)
  Load {
    milliwatts: 300.0,
    charge_per_amp: 10.0 * F32(drawn) - 5.0,
    most_charge: i32(drawn + rng.below(2)),
    sag_kept: 0.0,
    sag_milliohms: 0.0,
  }
}
