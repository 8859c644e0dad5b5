// Works out each case's constants, so that a pulse costs only a little arithmetic in pulses.stet.

import ./curves { Curve, curve_through, full_charge }
import ./models/circuit_model
import ./study { Case, Cell, Derating, Pulse, Reader, Study, is_derating, spans }

// One battery in one reader, at its temperature and age.
pub data Circuit {
  curve: Frozen<Curve>,
  resistance: F32,  // What the curve's resistances are multiplied by.
  brownout: F32,
  reading: Load,
  refresh: Load,
  save: Load,
  download: Load,
  download_every: u32,  // This is 0 if the reader never downloads.
}

// The charge that a pulse or a reserve needs. All amounts above a full one are equally out of
// reach.
pub type NeededCharge = i32 where 1 <= it <= full_charge + 1

// One kind of pulse, in one circuit.
pub data Load {
  milliwatts: F32,
  charge_per_amp: F32,
  // What it draws at the brownout voltage, which is the most that it can.
  most_charge: NeededCharge,
  sag_kept: F32,       // The share of earlier pulses' sag that's left at its end.
  sag_milliohms: F32,  // The sag that it adds, for each amp.
}

// Makes a study's circuits as they're needed, since together they'd be larger than the study.
pub type Circuits { pub readonly study: read Study, curves: List<Frozen<Curve>> }
  where curves.size == study.cells.size,
    study.cases.all(case => 0 <= case.cell < study.cells.size),
    study.cases.all(case => 0 <= case.reader < study.readers.size)
  claim @study.is_valid()
  claim every i in 0..@curves.size {
    identical(@curves[i][..], curve_through(@study.cells[i].curve)[..])
  }

pub fn Circuits.new(study: Study) -> Circuits {
  proved require study.is_valid()
  claim identical(result.study, study)

  // allow(slow-guard): this is one pass over the cases, for each of a call's two versions.
  Circuits { study, curves: study.cells.map(cell => Frozen.of(curve_through(cell.curve))) }
}

pub inline fn Circuits.size(self) -> Size { @study.cases.size }

// The circuit of the case at this position in the study.
pub spec fn Circuits.of(self, index: Int) -> Circuit {
  opaque

  require 0 <= index < @size()

  case = @study.cases[index]
  circuit_model.circuit(
    @study.cells[case.cell],
    @curves[case.cell],
    @study.readers[case.reader],
    case,
  )
}

// Takes positions in the study's list of cases. It's fastest if neighbors share a cell and a
// reader.
// allow(slow-guard): testing each position costs far less than making its circuit.
pub fn Circuits.at(self, cases: [Int]) -> List<Circuit> {
  require cases.all(index => 0 <= index < @size())
  claim result.size == cases.size
  claim every k in 0..cases.size { identical(result[k], @of(cases[k])) }

  // Fetching the cases first lets their cache misses overlap.
  chosen = cases.map(index => @study.cases[index])
  var made = List<Circuit>()
  made.reserve(cases.size)
  var last = chosen.first() else return made
  var usage = usage_of(@study.cells[last.cell], @study.readers[last.reader])
  for k, case in chosen {
    invariant 0 <= last.cell < @study.cells.size and 0 <= last.reader < @study.readers.size
    invariant identical(usage, usage_of(@study.cells[last.cell], @study.readers[last.reader]))
    invariant made.size == k and every j in 0..k { identical(made[j], @of(cases[j])) }

    cell = @study.cells[case.cell]
    if (case.cell, case.reader) != (last.cell, last.reader) {
      (last, usage) = (case, usage_of(cell, @study.readers[case.reader]))
    }

    subject = circuit_for(case, cell, usage, @curves[case.cell])
    prove identical(subject, @of(cases[k])) by { unfold @of(cases[k]) }
    made.push(subject)
  }

  made
}

// A case's `Circuit.resistance`, without the rest of its circuit.
pub fn Circuits.resistance(self, index: Int) -> F64 {
  require 0 <= index < @size()

  case = @study.cases[index]
  derate(case, @study.cells[case.cell]).resistance
}

// The gauge error of a case's own reader. It's no part of the circuit, as it changes no voltage.
pub fn Circuits.gauge_error(self, index: Int) -> Size {
  require 0 <= index < @size()
  claim result <= 1000

  @study.readers[@study.cases[index].reader].gauge_error_millivolts
}

// Returns a circuit for each case.
pub fn circuits(study: Study) -> List<Circuit> {
  proved require study.is_valid()
  claim result.size == study.cases.size
  claim every index in 0..result.size { identical(result[index], Circuits(study).of(index)) }

  Circuits(study).at(List.filled_by(study.cases.size, index => index))
}

fn circuit_for(case: Case, cell: Cell, usage: Usage, curve: Frozen<Curve>) -> Circuit {
  proved require spans(cell.by_celsius, case.celsius) and spans(cell.by_cycles, case.cycles)

  Derated { amp_seconds, resistance } = derate(case, cell)
  sag_milliohms = cell.sag_milliohms * resistance
  Circuit {
    curve,
    resistance: F32(resistance),
    brownout: usage.brownout,
    reading: usage.reading.derated(amp_seconds, sag_milliohms),
    refresh: usage.refresh.derated(amp_seconds, sag_milliohms),
    save: usage.save.derated(amp_seconds, sag_milliohms),
    download: usage.download.derated(amp_seconds, sag_milliohms),
    download_every: usage.download_every,
  }
}

// What all the cases of one cell in one reader have in common.
data Usage {
  brownout: F32,
  reading: BaseLoad,
  refresh: BaseLoad,
  save: BaseLoad,
  download: BaseLoad,
  download_every: u32,
}

// One kind of pulse, before a case's cold, wear and own factors make it a `Load`.
data BaseLoad { milliwatts: F64, most_amps: F64, seconds: F64, sag_kept: F64 }

fn usage_of(cell: Cell, reader: Reader) -> Usage {
  reading = base_load(cell, reader, Pulse { milliwatts: 0.0, time: reader.page_time })
  Usage {
    brownout: F32(reader.brownout_millivolts),
    reading,
    refresh: base_load(cell, reader, reader.refresh),
    save: base_load(cell, reader, reader.save),
    download: reader.download.map(download => base_load(cell, reader, download.pulse)) else reading,
    download_every: reader.download?.every_pages else 0,
  }
}

fn base_load(cell: Cell, reader: Reader, pulse: Pulse) -> BaseLoad {
  milliwatts = reader.reading_milliwatts + reader.lighting_milliwatts + pulse.milliwatts
  seconds = pulse.time.float_seconds()
  BaseLoad {
    milliwatts,
    most_amps: milliwatts / F64(reader.brownout_millivolts),
    seconds,
    sag_kept: (-seconds / cell.recovery.float_seconds()).exp(),
  }
}

fn BaseLoad.derated(self, amp_seconds: F64, sag_milliohms: F64) -> Load {
  charge_per_amp = @seconds / amp_seconds * F64(full_charge)
  Load {
    milliwatts: F32(@milliwatts),
    charge_per_amp: F32(charge_per_amp),
    most_charge: i32((@most_amps * charge_per_amp).to_int_clamped(0, full_charge) + 1),

    // A share this small changes no voltage, but subnormal floats would slow every lane down.
    sag_kept: if @sag_kept < 1e-20 { 0.0 } else { F32(@sag_kept) },
    sag_milliohms: F32(sag_milliohms * (1.0 - @sag_kept)),
  }
}

data Derated { amp_seconds: F64, resistance: F64 }

inline fn derate(case: Case, cell: Cell) -> Derated {
  cold = derating_at(cell.by_celsius, case.celsius)
  wear = derating_at(cell.by_cycles, case.cycles)
  resistance = cold.resistance * wear.resistance * case.resistance
  amp_seconds = 3.6 * cell.capacity_mah * cold.capacity * wear.capacity * case.capacity
  Derated { amp_seconds, resistance }
}

// Interpolates along a straight line between the two nearest points.
fn derating_at(points: [Derating], at: Int) -> Derating {
  require points.size > 0 and points[0].at <= at <= points[points.size - 1].at
  spec expected = circuit_model.factors_at(points, at)

  claim if is_derating(points) {
    identical(result.capacity, expected.capacity)
      and identical(result.resistance, expected.resistance)
  }

  prove if is_derating(points) {
    every j in 0..points.size {
      every i in 0..j { points[i].at < points[j].at }
    }
  }

  next = points.partition_point(point => point.at < at)
  above = points[next]
  if above.at == at { return above }
  below = points[next - 1]
  share = F64(i128(at) - below.at) / F64(i128(above.at) - below.at)
  Derating {
    at,
    capacity: below.capacity + (above.capacity - below.capacity) * share,
    resistance: below.resistance + (above.resistance - below.resistance) * share,
  }
}
