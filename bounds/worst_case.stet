// The worst that one pulse can do, in a pulse's own arithmetic.
//
// Rounding never reverses an order. So a pulse that starts with less sag, on a better part of the
// curve, ends at least as well as the one that's worked out here, and no margin is needed.

import ../circuit { Circuit, Load }
import ../curves { Segment, full_charge, holds_its_own, is_in_order }
import ../models/model
import ../models/rounding

// A real battery's numbers are far inside these limits, which keep overflows out of the argument.
pub fn is_ordinary(circuit: Circuit, load: Load) -> Bool {
  1.0 <= circuit.brownout <= 65_535.0
    and 0.0 <= circuit.resistance <= 1e9
    and 0.0 <= load.milliwatts <= 1e9
    and 0.0 <= load.charge_per_amp <= 1e20
    and 0.0 <= load.sag_kept <= 1.0
    and 0.0 <= load.sag_milliohms <= 1e12
}

// No battery could live with this much.
pub const sag_limit: F32 = 1e6

// A reader that's alive has never drawn more than it would at its brownout voltage.
pub fn most_amps(circuit: Circuit, load: Load) -> F32 { load.milliwatts / circuit.brownout }

pub fn most_sag_after(circuit: Circuit, load: Load, sag: F32) -> F32 {
  sag * load.sag_kept + most_amps(circuit, load) * load.sag_milliohms
}

// This rounds as a pulse does, and so can be a little more than `most_charge`.
pub fn most_drawn(circuit: Circuit, load: Load) -> Size {
  claim load.most_charge <= result <= full_charge + 1

  drawn = (most_amps(circuit, load) * load.charge_per_amp).to_int_clamped(0, full_charge)
  max(drawn + 1, Int(load.most_charge))
}

pub proof fn less_sag_stays_less(circuit: Circuit, load: Load, less: F32, more: F32) {
  require is_ordinary(circuit, load), 0.0 <= less <= more <= 1e30
  claim 0.0 <= most_sag_after(circuit, load, less) <= most_sag_after(circuit, load, more)
}

// A pulse that a reader lives through does no more than the worst.
pub proof fn sags_no_more(circuit: Circuit, load: Load, charge: Int, sag: F32, most: F32) {
  require is_ordinary(circuit, load), 0.0 <= sag <= most <= 1e30
  claim if model.pulse(circuit, load, charge, sag) is some(after) {
    0.0 <= after.sag <= most_sag_after(circuit, load, most)
  }

  unfold model.pulse(circuit, load, charge, sag)
  if model.pulse(circuit, load, charge, sag) is some(after) {
    (amps, at_worst) = (load.milliwatts / after.millivolts, most_amps(circuit, load))
    takes_no_more_amps(circuit, load, after.millivolts)
    rounding.product_keeps_order(sag, most, load.sag_kept)
    rounding.sum_keeps_order(
      sag * load.sag_kept,
      most * load.sag_kept,
      amps * load.sag_milliohms,
      at_worst * load.sag_milliohms,
    )
  }
}

pub proof fn draws_no_more(circuit: Circuit, load: Load, before: model.State?) {
  require is_ordinary(circuit, load)
  claim if before is some(state) and model.then(circuit, before, load) is some(after) {
    state.charge - after.charge <= most_drawn(circuit, load)
  }

  if before is some(state) and model.then(circuit, before, load) is some(after) {
    (amps, at_worst) = (load.milliwatts / after.millivolts, most_amps(circuit, load))
    takes_no_more_amps(circuit, load, after.millivolts)
    rounding.truncation_keeps_order(amps * load.charge_per_amp, at_worst * load.charge_per_amp)
  }
}

proof fn takes_no_more_amps(circuit: Circuit, load: Load, millivolts: F32) {
  require is_ordinary(circuit, load), millivolts >= circuit.brownout
  claim 0.0 <= load.milliwatts / millivolts <= most_amps(circuit, load) by {
    cases millivolts <= F32.max_value()
  }
}

// A pulse that starts with up to this much sag.
pub data Strain { circuit: read Circuit, load: Load, sag: F32 }

pub spec fn Strain.is_ordinary(self) -> Bool {
  is_ordinary(@circuit, @load) and 0.0 <= @sag <= sag_limit
}

// Whether the pulse stays above the brownout voltage, if it reads this piece at this charge.
pub spec fn Strain.is_borne_at(self, piece: Segment, charge: Int) -> Bool {
  opaque

  every sag: F32 {
    if 0.0 <= sag <= @sag {
      model.millivolts_on(@circuit, @load, sag, piece, charge) >= @circuit.brownout
    }
  }
}

// Whether it does all along a piece, from this charge up.
pub spec fn Strain.is_borne_along(self, piece: Segment, from: Int) -> Bool {
  every charge in from..Int(piece.end) + 1 { @is_borne_at(piece, charge) }
}

// Whether it does all along the curve, from this charge up.
pub spec fn Strain.is_borne_from(self, lowest: Int) -> Bool {
  every piece in @circuit.curve {
    if piece.end > lowest { @is_borne_along(piece, max(lowest, Int(piece.start))) }
  }
}

// The reader lives through the whole of this pulse, and would at any point above it.
pub spec fn lives_on_any_way(circuit: Circuit, load: Load, charge: Int, sag: F32) -> Bool {
  model.pulse(circuit, load, charge, sag) is not none
    and every top: Int { not model.dies_on_the_way(circuit, load, charge, sag, top) }
}

// That's true of any pulse that goes no lower than where it's borne from.
pub proof fn lives_above(strain: Strain, lowest: Int, charge: Int, sag: F32) {
  spec (circuit, load) = (strain.circuit, strain.load)
  spec charge_left = charge - load.most_charge

  require strain.is_borne_from(lowest), 0 <= lowest <= charge_left, charge <= full_charge
  require 0.0 <= sag <= strain.sag

  claim lives_on_any_way(circuit, load, charge, sag)

  index = circuit.curve.partition_point(piece => piece.start <= charge_left) - 1
  holds_its_own(circuit.curve, index)
  prove strain.is_borne_at(circuit.curve[index], charge_left)
  unfold strain.is_borne_at(circuit.curve[index], charge_left)
  prove every top: Int { not model.dies_on_the_way(circuit, load, charge, sag, top) } by {
    prove every piece in circuit.curve {
      not model.dies_on(circuit, load, charge, sag, top, piece)
    } by {
      if piece.start <= charge < piece.end { prove strain.is_borne_at(piece, charge) }
      if charge_left < piece.start { prove strain.is_borne_at(piece, piece.start) }
      unfold strain.is_borne_at(piece, charge)
      unfold strain.is_borne_at(piece, piece.start)
    }

    unfold model.dies_on_the_way(circuit, load, charge, sag, top)
  }

  unfold model.pulse(circuit, load, charge, sag)
}

// Whether it succeeds anywhere on this piece, from the given charge up.
pub fn Strain.is_borne_on(self, piece: Segment, from: i32) -> Bool {
  milliohms = max(piece.milliohms_at(from), piece.milliohms_at(piece.end))
  piece.most_milliohms <= 1e20 and @is_borne_by(piece.millivolts_at(from), milliohms)
}

pub proof fn covers_the_rest(strain: Strain, index: Int, from: i32) {
  spec piece = strain.circuit.curve[index]

  require strain.is_ordinary(), 0 <= index < strain.circuit.curve.size
  require piece.start <= from <= piece.end, strain.is_borne_on(piece, from)

  claim strain.is_borne_along(piece, from)

  milliohms = max(piece.milliohms_at(from), piece.milliohms_at(piece.end))
  prove every charge in Int(from)..Int(piece.end) + 1 { strain.is_borne_at(piece, charge) } by {
    is_between(piece, from, i32(charge))
    is_borne_by_better(strain, piece, i32(charge), piece.millivolts_at(from), milliohms)
  }
}

// Whether it succeeds anywhere on this piece, or on a higher one.
pub fn Strain.is_borne_above(self, piece: Segment) -> Bool {
  piece.most_milliohms <= 1e20 and @is_borne_by(piece.millivolts, piece.most_milliohms)
}

pub proof fn covers_those_above(strain: Strain, first: Int, index: Int) {
  spec curve = strain.circuit.curve

  require strain.is_ordinary(), 0 <= first <= index < curve.size
  require strain.is_borne_above(curve[first])

  claim strain.is_borne_along(curve[index], curve[index].start)

  (worst, piece) = (curve[first], curve[index])
  if first < index { is_in_order(curve, first, index) }
  prove every charge in Int(piece.start)..Int(piece.end) + 1 {
    strain.is_borne_at(piece, charge)
  } by {
    is_between(piece, piece.start, i32(charge))
    is_borne_by_better(strain, piece, i32(charge), worst.millivolts, worst.most_milliohms)
  }
}

fn Strain.is_borne_by(self, open_circuit: F32, series: F32) -> Bool {
  source = open_circuit - @sag * @load.sag_kept
  milliohms = series * @circuit.resistance + @load.sag_milliohms
  source >= 0.0 and solved(source, @load.milliwatts, milliohms) >= @circuit.brownout
}

fn solved(source: F32, milliwatts: F32, milliohms: F32) -> F32 {
  0.5 * (source + (source * source - 4.0 * milliwatts * milliohms).sqrt())
}

proof fn is_between(piece: Segment, from: i32, charge: i32) {
  require 0 <= piece.start <= from <= charge <= piece.end <= full_charge,
    piece.is_sound(),
    piece.most_milliohms <= 1e20
  claim piece.millivolts <= piece.millivolts_at(from) <= piece.millivolts_at(charge) <= 1e15
  claim 0.0 <= piece.milliohms_at(charge) <= piece.most_milliohms
  claim piece.milliohms_at(charge)
    <= max(piece.milliohms_at(from), piece.milliohms_at(piece.end))
    <= 1e20

  (near, far, end) =
    (F32(from - piece.start), F32(charge - piece.start), F32(piece.end - piece.start))
  rounding.conversion_keeps_order(from - piece.start, charge - piece.start)
  rounding.conversion_keeps_order(charge - piece.start, piece.end - piece.start)
  rounding.line_rises(piece.millivolts, piece.millivolts_slope, near, far)
  if piece.milliohms_slope >= 0.0 {
    rounding.line_rises(piece.milliohms, piece.milliohms_slope, far, end)
  } else {
    rounding.line_falls(piece.milliohms, piece.milliohms_slope, near, far)
    rounding.line_falls(piece.milliohms, piece.milliohms_slope, far, end)
  }
}

proof fn is_borne_by_better(
  strain: Strain,
  piece: Segment,
  charge: i32,
  open_circuit: F32,
  series: F32,
) {
  require strain.is_ordinary(), strain.is_borne_by(open_circuit, series)
  require open_circuit <= piece.millivolts_at(charge) <= 1e15
  require 0.0 <= piece.milliohms_at(charge) <= series <= 1e20

  claim strain.is_borne_at(piece, charge)

  (circuit, load) = (strain.circuit, strain.load)
  prove every sag: F32 {
    if 0.0 <= sag <= strain.sag {
      model.millivolts_on(circuit, load, sag, piece, charge) >= circuit.brownout
    }
  } by {
    (old_sag, most_old_sag) = (sag * load.sag_kept, strain.sag * load.sag_kept)
    rounding.product_keeps_order(sag, strain.sag, load.sag_kept)
    rounding.difference_keeps_order(
      open_circuit,
      piece.millivolts_at(charge),
      old_sag,
      most_old_sag,
    )
    is_no_lower(
      open_circuit - most_old_sag,
      piece.millivolts_at(charge) - old_sag,
      load.milliwatts,
      series * circuit.resistance + load.sag_milliohms,
      piece.milliohms_at(charge) * circuit.resistance + load.sag_milliohms,
    )
  }
}

proof fn is_no_lower(weak: F32, strong: F32, milliwatts: F32, high: F32, low: F32) {
  require 0.0 <= weak <= strong <= 1e16, 0.0 <= milliwatts, 0.0 <= low <= high
  require solved(weak, milliwatts, high) >= 1.0
  claim solved(strong, milliwatts, low) >= solved(weak, milliwatts, high)
}
