// Works out each case's constants, so that a pulse costs only a little arithmetic.
//
// A pulse draws a constant power. It's solved in one step, as if the current at its end, which for
// a heavy pulse is the highest, had flowed throughout. The open-circuit voltage and the series
// resistance are read at the lowest charge that the pulse could leave. Both err toward a lower
// voltage, as long as the cell's resistance doesn't fall as it empties.

import ./study { Case, Cell, CurvePoint, Derating, Pulse, Reader, Study }

// Charge is counted in whole billionths of a full battery. A float near 1 would lose much of each
// small draw to rounding, and might never run down at all.
pub const full_charge = 1_000_000_000

// One battery in one reader, at its temperature and age.
pub data Circuit {
  curve: Frozen<List<Segment>>,
  resistance: F32,  // What the curve's resistances are multiplied by.
  brownout: F32,
  reading: Load,
  refresh: Load,
  save: Load,
  download: Load,
  download_every: u32,  // This is 0 if the reader never downloads.
}

// A straight piece of a cell's curve, from the charge `start` up to `end`, where the next begins.
pub data Segment {
  start: i32,
  end: i32,
  millivolts: F32,
  millivolts_slope: F32,
  milliohms: F32,
  milliohms_slope: F32,
  most_milliohms: F32,  // The highest resistance from `start` up to a full charge.
}

pub fn Segment.width(self) -> F64 { F64(@end) - F64(@start) }

pub fn Segment.end_millivolts(self) -> F64 { F64(@millivolts) + F64(@millivolts_slope) * @width() }

pub fn Segment.end_milliohms(self) -> F64 { F64(@milliohms) + F64(@milliohms_slope) * @width() }

// A piece that holds no charge at all.
pub const no_segment = Segment {
  start: 0,
  end: 0,
  millivolts: 0.0,
  millivolts_slope: 0.0,
  milliohms: 0.0,
  milliohms_slope: 0.0,
  most_milliohms: 0.0,
}

// One kind of pulse, in one circuit.
pub data Load {
  milliwatts: F32,
  charge_per_amp: F32,
  most_charge: i32,    // What it draws at the brownout voltage, which is the most that it can.
  sag_kept: F32,       // The share of earlier pulses' sag that's left at its end.
  sag_milliohms: F32,  // The sag that it adds, for each amp.
}

// Returns a circuit for each case. The study has to have passed `study.check`.
pub fn circuits(study: Study) -> List<Circuit> {
  curves = study.cells.map(cell => Frozen.of(segments(cell.curve)))
  study.cases.map(case => {
    circuit_for(case, study.cells[case.cell], study.readers[case.reader], curves[case.cell])
  })
}

fn circuit_for(case: Case, cell: Cell, reader: Reader, curve: Frozen<List<Segment>>) -> Circuit {
  cold = derating_at(cell.by_celsius, case.celsius)
  wear = derating_at(cell.by_cycles, case.cycles)
  resistance = cold.resistance * wear.resistance * case.resistance
  supply = Supply {
    amp_seconds: 3.6 * cell.capacity_mah * cold.capacity * wear.capacity * case.capacity,
    sag_milliohms: cell.sag_milliohms * resistance,
    recovery: cell.recovery,
    steady_milliwatts: reader.reading_milliwatts + reader.lighting_milliwatts,
    brownout: F64(reader.brownout_millivolts),
  }

  reading = supply.load(Pulse { milliwatts: 0.0, time: reader.page_time })
  Circuit {
    curve,
    resistance: F32(resistance),
    brownout: F32(reader.brownout_millivolts),
    reading,
    refresh: supply.load(reader.refresh),
    save: supply.load(reader.save),
    download: reader.download.map(download => supply.load(download.pulse)) else reading,
    download_every: reader.download?.every_pages else 0,
  }
}

// What all of a circuit's loads have in common.
data Supply {
  amp_seconds: F64,
  sag_milliohms: F64,
  recovery: Duration,
  steady_milliwatts: F64,
  brownout: F64,
}

fn Supply.load(self, pulse: Pulse) -> Load {
  milliwatts = @steady_milliwatts + pulse.milliwatts
  seconds = pulse.time.float_seconds()
  charge_per_amp = seconds / @amp_seconds * F64(full_charge)
  kept = (-seconds / @recovery.float_seconds()).exp()
  Load {
    milliwatts: F32(milliwatts),
    charge_per_amp: F32(charge_per_amp),

    // All amounts above a full charge are equally out of reach.
    most_charge: i32((milliwatts / @brownout * charge_per_amp).to_int_clamped(0, full_charge) + 1),

    // A share this small changes no voltage, but subnormal floats would slow every lane down.
    sag_kept: if kept < 1e-20 { 0.0 } else { F32(kept) },
    sag_milliohms: F32(@sag_milliohms * (1.0 - kept)),
  }
}

// Interpolates along a straight line between the two nearest points.
fn derating_at(points: [Derating], at: Int) -> Derating {
  next = points.partition_point(point => point.at < at)
  above = points[next]
  if above.at == at { return above }
  below = points[next - 1]
  share = F64(i128(at) - below.at) / F64(i128(above.at) - below.at)
  Derating {
    at,
    capacity: below.capacity + (above.capacity - below.capacity) * share,
    resistance: below.resistance + (above.resistance - below.resistance) * share,
  }
}

fn segments(curve: [CurvePoint]) -> List<Segment> {
  var pieces = List<Segment>()
  for i in 1..curve.size {
    (low, high) = (curve[i - 1], curve[i])
    width = F64(charge_at(high.percent) - charge_at(low.percent))
    if width == 0.0 { continue }  // The points are so close that no charge lies between them.
    pieces.push(Segment {
      start: charge_at(low.percent),
      end: charge_at(high.percent),
      millivolts: F32(low.millivolts),
      millivolts_slope: F32((F64(high.millivolts) - F64(low.millivolts)) / width),
      milliohms: F32(low.milliohms),
      milliohms_slope: F32((high.milliohms - low.milliohms) / width),
      most_milliohms: F32(max(low.milliohms, high.milliohms)),
    })
  }

  for i in reverse 1..pieces.size {
    pieces[i - 1].most_milliohms = max(pieces[i - 1].most_milliohms, pieces[i].most_milliohms)
  }

  pieces
}

fn charge_at(percent: F64) -> i32 {
  charge = (percent / 100.0 * F64(full_charge)).round()
  i32(charge.to_int(0, full_charge) else panic("a checked curve runs from 0% to 100%"))
}
