// The plain version, which follows a reader through one pulse at a time, and tests every pulse.

import ../bounds/worst_case
import ../circuit { Circuit, Load }
import ../curves { Segment, full_charge, no_segment, piece_at, piece_holding }
import ../models/model { State }

// How a run ended, and how many pages had been read by then.
pub type Ending = saved(Int) | save_failed(Int) | died(Int)

pub spec fn Ending.is_for(self, circuit: Circuit, threshold: F32) -> Bool {
  (stops, saves) = (model.stops(circuit, threshold), model.saves(circuit, threshold))
  match self {
    :saved(pages) => pages == model.pages_read(circuit, threshold) and saves
    :save_failed(pages) => pages == model.pages_read(circuit, threshold) and stops and not saves
    :died(pages) => pages == model.pages_read(circuit, threshold) and not stops
  }
}

// The tests' simple reference, which neither of the package's calls uses. What confirms a table is
// confirmation.stet.
//
// It reads from a full battery. After each page, the reader saves and shuts down if its voltage is
// below the threshold, and otherwise turns one more page.
pub fn replay(circuit: Circuit, threshold: Int) -> Ending {
  spec limit = F32(threshold)

  claim result.is_for(circuit, limit)
  claim never panics
  claim terminates

  var battery = Battery(), pages = 0
  loop {
    invariant pages >= 0 and battery.is_at(circuit, model.turned(circuit, pages))
    invariant battery.turned_at == model.charge_after(circuit, pages)
    invariant model.pages_read(circuit, limit) == model.last_page(circuit, limit, pages)
    invariant pages == 0 or not model.is_below(circuit, pages, limit)
    decreases battery.charge + full_charge

    millivolts = battery.supply(circuit, circuit.reading) else return :died(pages)
    pages += 1
    if millivolts < F32(threshold) { return battery.shut_down(circuit, pages) }
    if not battery.turn_page(circuit, pages) { return :died(pages) }
  }
}

// Rounding up can take a battery's last pulse a little past empty.
pub type Charge = i32 where -full_charge <= it <= full_charge

pub type Battery {
  pub readonly charge: Charge,
  pub readonly sag: F32,  // The voltage across the RC pair.
  pub readonly turned_at: Charge,  // Its charge at the end of the last page that was turned.
  segment: Segment,  // The piece of the curve that the last pulse read, which saves most searches.
} where segment.start >= 0, charge <= turned_at

pub fn Battery.new(charge: Charge = full_charge) -> Battery {
  Battery { charge, sag: 0.0, turned_at: charge, segment: no_segment }
}

pub spec fn Battery.is_at(self, circuit: Circuit, expected: State?) -> Bool {
  expected is some(state)
    and @charge == state.charge
    and identical(@sag, state.sag)
    and @segment.is_from(circuit.curve)
}

fn Battery.shut_down(self, circuit: Circuit, pages_read: Int) -> Ending {
  if @can_save(circuit) { :saved(pages_read) } else { :save_failed(pages_read) }
}

// The save is also judged at each point that has been passed since the page before ended.
pub fn Battery.can_save(self, circuit: Circuit) -> Bool {
  claim if @segment.is_from(circuit.curve) {
    result
      == (model.pulse(circuit, circuit.save, @charge, @sag) is not none
        and not model.dies_on_the_way(circuit, circuit.save, @charge, @sag, @turned_at))
  }

  var trial = copy self
  trial.supply(circuit, circuit.save) is not none
    and not dies_on_the_way(circuit, circuit.save, @charge, @sag, @turned_at, trial.segment)
}

// Returns false if the reader dies.
pub fn Battery.turn_page(edit self, circuit: Circuit, pages_read: Int) -> Bool {
  @refresh(circuit) and @download_if_due(circuit, pages_read)
}

pub inline fn Battery.refresh(edit self, circuit: Circuit) -> Bool {
  @turned_at = @charge
  @supply(circuit, circuit.refresh) is not none
}

pub inline fn Battery.download_if_due(edit self, circuit: Circuit, pages_read: Int) -> Bool {
  is_due = circuit.download_every != 0 and pages_read % circuit.download_every == 0
  not is_due or @supply(circuit, circuit.download) is not none
}

// Powers one pulse, and returns the voltage at its end, or none if the reader dies.
pub inline fn Battery.supply(edit self, circuit: Circuit, load: Load) -> F32? {
  spec after = model.pulse(circuit, load, old @charge, old @sag)

  claim if (old @segment).is_from(circuit.curve) {
    identical(result, after?.millivolts) and (result is none or @is_at(circuit, after))
  }

  charge_left = Int(@charge) - load.most_charge
  if not (@segment.start <= charge_left < @segment.end) {
    if charge_left < 0 { return none }
    @segment = piece_at(circuit.curve, charge_left)
  }

  millivolts = millivolts_on(circuit, load, @sag, @segment, i32(charge_left))
  if not (millivolts >= circuit.brownout) { return none }
  if dies_on_the_way(circuit, load, @charge, @sag, @charge, @segment) { return none }

  amps = load.milliwatts / millivolts
  @sag = @sag * load.sag_kept + amps * load.sag_milliohms
  @charge -= i32((amps * load.charge_per_amp).to_int_clamped(0, full_charge) + 1)  // Rounded up.
  millivolts
}

// Whether a pulse that ends on the piece `last` browns out at its start, or at a point up to `top`.
inline fn dies_on_the_way(
  circuit: Circuit,
  load: Load,
  charge: i32,
  sag: F32,
  top: i32,
  last: Segment,
) -> Bool {
  spec is_last = identical(piece_holding(circuit.curve, charge - load.most_charge), some(last))

  proved require charge <= top <= full_charge
  claim if is_last {
    result == model.dies_on_the_way(circuit, load, charge, sag, top)
  }

  proof if is_last { depends_on_rise(circuit, load, charge, sag, top, last) }
  if top < last.next_rise { return false }

  // Most pulses stay on one piece, and so pass no point.
  if top < last.end { return browns_out_on(circuit, load, sag, last, charge) }

  // A noisy curve rises in nearly every pulse, but few of those come close to a brownout.
  if worst_case.is_clear_above(circuit, load, sag, last) {
    proof if is_last {
      worst_case.clears_the_way(circuit, load, charge, sag, top, last)
    }

    return false
  }

  browns_out_early(circuit, load, charge, sag, top)
}

// The piece that a pulse ends on tells how much of the curve has to be looked at.
proof fn depends_on_rise(
  circuit: Circuit,
  load: Load,
  charge: Int,
  sag: F32,
  top: Int,
  last: Segment,
) {
  spec (curve, charge_left) = (circuit.curve, charge - load.most_charge)

  require charge <= top <= full_charge, identical(piece_holding(curve, charge_left), some(last))

  claim model.dies_on_the_way(circuit, load, charge, sag, top)
    == (top >= last.next_rise
      and if top < last.end {
        model.dies_on(circuit, load, charge, sag, top, last)
      } else {
        any piece in curve { model.dies_on(circuit, load, charge, sag, top, piece) }
      })

  unfold piece_holding(curve, charge_left)
  unfold model.dies_on_the_way(circuit, load, charge, sag, top)
  curves.all_are_in_order(curve)
  if curve.find_where(piece => piece.start <= charge_left < piece.end) is some(index) {
    prove identical(curve[index], last)
    curves.foresees_rises(curve, index, charge_left, top)
  }
}

// Whether a pulse browns out at its start, or at a point of the curve from its end up to `top`.
pub fn browns_out_early(circuit: Circuit, load: Load, charge: i32, sag: F32, top: i32) -> Bool {
  claim if charge <= top {
    result == any piece in circuit.curve { model.dies_on(circuit, load, charge, sag, top, piece) }
  }

  curve = circuit.curve[..]
  charge_left = Int(charge) - load.most_charge
  proof curves.all_are_in_order(circuit.curve)
  for index in curve.partition_point(piece => piece.end <= charge_left)..curve.size {
    invariant every i in 0..index { not model.dies_on(circuit, load, charge, sag, top, curve[i]) }

    piece = curve[index]
    if piece.start > top { break }
    if piece.start > charge_left and browns_out_on(circuit, load, sag, piece, piece.start) {
      return true
    }

    if piece.start <= charge < piece.end and browns_out_on(circuit, load, sag, piece, charge) {
      return true
    }
  }

  false
}

inline fn browns_out_on(
  circuit: Circuit,
  load: Load,
  sag: F32,
  piece: Segment,
  charge: i32,
) -> Bool {
  not (millivolts_on(circuit, load, sag, piece, charge) >= circuit.brownout)
}

// Returns a pulse's voltage, if it starts with this sag, and the curve is read at this charge.
inline fn millivolts_on(
  circuit: Circuit,
  load: Load,
  sag: F32,
  piece: Segment,
  charge: i32,
) -> F32 {
  source = piece.millivolts_at(charge) - sag * load.sag_kept
  milliohms = piece.milliohms_at(charge) * circuit.resistance + load.sag_milliohms

  // Solves V = source - amps × milliohms, with amps = milliwatts / V. If the battery can't deliver
  // that power at any voltage, there's no root, and V is NaN.
  0.5 * (source + (source * source - 4.0 * load.milliwatts * milliohms).sqrt())
}
