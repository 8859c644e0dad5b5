// What a case's constants are, worked out from its own cell and reader alone. None of this is
// built. The lanes and the plain version share circuit.stet, so they'd agree on a slip there, and
// this says the same again on purpose, so that such a slip breaks a proof.

import ../circuit { Circuit, Load }
import ../curves { Curve, full_charge }
import ../study { Case, Cell, Derating, Pulse, Reader }

pub spec fn circuit(cell: Cell, curve: Frozen<Curve>, reader: Reader, case: Case) -> Circuit {
  cold = factors_at(cell.by_celsius, case.celsius)
  wear = factors_at(cell.by_cycles, case.cycles)
  aged = Aged {
    cell,
    amp_seconds: 3.6 * cell.capacity_mah * cold.capacity * wear.capacity * case.capacity,
    resistance: cold.resistance * wear.resistance * case.resistance,
  }

  reading = aged.load(reader, Pulse { milliwatts: 0.0, time: reader.page_time })
  Circuit {
    curve,
    resistance: F32(aged.resistance),
    brownout: F32(reader.brownout_millivolts),
    reading,
    refresh: aged.load(reader, reader.refresh),
    save: aged.load(reader, reader.save),
    download: if reader.download is some(given) { aged.load(reader, given.pulse) } else { reading },
    download_every: if reader.download is some(given) { given.every_pages } else { 0 },
  }
}

data Aged { cell: Cell, amp_seconds: F64, resistance: F64 }

spec fn Aged.load(self, reader: Reader, pulse: Pulse) -> Load {
  milliwatts = reader.reading_milliwatts + reader.lighting_milliwatts + pulse.milliwatts
  seconds = pulse.time.float_seconds()
  charge_per_amp = seconds / @amp_seconds * F64(full_charge)
  at_brownout = milliwatts / F64(reader.brownout_millivolts) * charge_per_amp
  kept = (-seconds / @cell.recovery.float_seconds()).exp()
  Load {
    milliwatts: F32(milliwatts),
    charge_per_amp: F32(charge_per_amp),
    most_charge: i32(at_brownout.to_int_clamped(0, full_charge) + 1),
    sag_kept: if kept < 1e-20 { 0.0 } else { F32(kept) },
    sag_milliohms: F32(@cell.sag_milliohms * @resistance * (1.0 - kept)),
  }
}

pub spec data Factors { capacity: F64, resistance: F64 }

// A point's own factors, or those on the line between the two points around it. There are none
// outside the data.
pub spec fn factors_at(points: [Derating], at: Int) -> Factors {
  opaque

  next = points.find_where(point => point.at >= at) else return no_factors()
  above = points[next]
  if above.at == at {
    return Factors { capacity: above.capacity, resistance: above.resistance }
  }

  below = points.get(next - 1) else return no_factors()
  share = F64(i128(at - below.at)) / F64(i128(above.at - below.at))
  Factors {
    capacity: below.capacity + (above.capacity - below.capacity) * share,
    resistance: below.resistance + (above.resistance - below.resistance) * share,
  }
}

spec fn no_factors() -> Factors { Factors { capacity: F64.nan(), resistance: F64.nan() } }
