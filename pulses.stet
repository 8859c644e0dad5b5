// How a pulse is solved, and where on the curve it's judged. Both versions work this way.
//
// A pulse draws a constant power. It's solved in one step, as if the current at its end, which for
// a heavy pulse is the highest, had flowed throughout. The open-circuit voltage and the series
// resistance are read at its *end*, which is the lowest charge that it could leave. Both err toward
// a lower voltage, as long as the cell's resistance doesn't fall as it empties. That isn't a safety
// margin, since the voltage that a reader measures comes out low too, and so does its threshold.
//
// If the resistance rises with the charge, a reader that would last at the end can still *die on
// the way*. So a pulse is also judged at its start, and at each point of the curve above its end,
// up to its *top*. For most pulses, the top is the start. For the save, it's where the page before
// ended, which takes in the points passed between pages. Otherwise a reader could get past a peak
// in which it couldn't save, just because no page ended there.
//
//     empty ........ end ---------- start ---------- top ........ full
//                        the pulse        save only
//
// If the resistance doesn't rise anywhere from the end to the top, the end alone decides.

import ./bounds/worst_case { Strain }
import ./circuit { Circuit, Load }
import ./curves { Segment, full_charge, piece_holding }
import ./models/model

// The charge and the sag that a pulse starts with, and the highest charge at which it's judged.
pub data Way { start: i32, sag: F32, top: i32 }

pub inline fn Way.of_pulse(charge: i32, sag: F32) -> Way { Way { start: charge, sag, top: charge } }

pub inline fn Way.of_save(charge: i32, sag: F32, previous_page_end: i32) -> Way {
  Way { start: charge, sag, top: previous_page_end }
}

// Returns a pulse's voltage, if it starts with this sag, and the curve is read at this charge.
pub inline fn millivolts_on(
  circuit: Circuit,
  load: Load,
  sag: F32,
  piece: Segment,
  charge: i32,
) -> F32 {
  source = piece.millivolts_at(charge) - sag * load.sag_kept
  milliohms = piece.milliohms_at(charge) * circuit.resistance + load.sag_milliohms

  // Solves V = source - amps × milliohms, with amps = milliwatts / V. If the battery can't deliver
  // that power at any voltage, there's no root, and V is NaN.
  0.5 * (source + (source * source - 4.0 * load.milliwatts * milliohms).sqrt())
}

// Takes the piece that the pulse ends on, which usually settles it without a search.
pub inline fn dies_on_the_way(circuit: Circuit, load: Load, way: Way, last: Segment) -> Bool {
  proved require way.start <= way.top <= full_charge
  claim if way.ends_on(last, circuit, load) {
    result == model.dies_on_the_way(circuit, load, way.start, way.sag, way.top)
  }

  proof if way.ends_on(last, circuit, load) { depends_on_rise(circuit, load, way, last) }
  if way.top < last.next_rise { return false }

  // Most pulses stay on one piece, and so pass no point.
  if way.top < last.end {
    return browns_out_at(circuit, load, way.sag, last, way.start)
  }

  // A noisy curve rises in nearly every pulse, but few of those come close to a brownout.
  if bears_the_worst_above(circuit, load, way.sag, last) {
    proof if way.ends_on(last, circuit, load) { worst_covers_the_way(circuit, load, way, last) }
    return false
  }

  dies_on_the_way_by_search(circuit, load, way)
}

// Tries the start and every point, with no shortcut. It's only for a way that's known to have a
// rise, since elsewhere rounding mustn't overrule the end.
pub fn dies_on_the_way_by_search(circuit: Circuit, load: Load, way: Way) -> Bool {
  claim if way.start <= way.top {
    result == any piece in circuit.curve { way.dies_on(piece, circuit, load) }
  }

  (curve, end) = (circuit.curve[..], Int(way.start) - load.most_charge)
  proof curves.all_are_in_order(circuit.curve)
  for index in curve.partition_point(piece => piece.end <= end)..curve.size {
    invariant every i in 0..index { not way.dies_on(curve[i], circuit, load) }

    piece = curve[index]
    if piece.start > way.top { break }
    passes_point = piece.start > end
    if passes_point and browns_out_at(circuit, load, way.sag, piece, piece.start) { return true }
    starts_here = piece.start <= way.start < piece.end
    if starts_here and browns_out_at(circuit, load, way.sag, piece, way.start) { return true }
  }

  false
}

inline fn browns_out_at(
  circuit: Circuit,
  load: Load,
  sag: F32,
  piece: Segment,
  charge: i32,
) -> Bool {
  not (millivolts_on(circuit, load, sag, piece, charge) >= circuit.brownout)
}

// Whether a pulse lasts with the lowest voltage and the highest resistance from this piece up.
inline fn bears_the_worst_above(circuit: Circuit, load: Load, sag: F32, piece: Segment) -> Bool {
  worst_case.is_ordinary(circuit, load)
    and 0.0 <= sag <= worst_case.sag_limit
    and Strain { circuit, load, sag }.is_borne_above(piece)
}

spec fn Way.ends_on(self, piece: Segment, circuit: Circuit, load: Load) -> Bool {
  identical(piece_holding(circuit.curve, @start - load.most_charge), some(piece))
}

spec fn Way.dies_on(self, piece: Segment, circuit: Circuit, load: Load) -> Bool {
  model.dies_on(circuit, load, @start, @sag, @top, piece)
}

// The piece that a pulse ends on tells how much of the curve has to be looked at.
proof fn depends_on_rise(circuit: Circuit, load: Load, way: Way, last: Segment) {
  spec (curve, end) = (circuit.curve, way.start - load.most_charge)

  require way.start <= way.top <= full_charge, way.ends_on(last, circuit, load)

  claim model.dies_on_the_way(circuit, load, way.start, way.sag, way.top)
    == (way.top >= last.next_rise
      and if way.top < last.end {
        way.dies_on(last, circuit, load)
      } else {
        any piece in curve { way.dies_on(piece, circuit, load) }
      })

  unfold piece_holding(curve, end)
  unfold model.dies_on_the_way(circuit, load, way.start, way.sag, way.top)
  curves.all_are_in_order(curve)
  if curve.find_where(piece => piece.start <= end < piece.end) is some(index) {
    curves.foresees_rises(curve, index, end, way.top)
  }
}

proof fn worst_covers_the_way(circuit: Circuit, load: Load, way: Way, last: Segment) {
  spec (curve, end) = (circuit.curve, way.start - load.most_charge)

  require way.start <= full_charge, way.ends_on(last, circuit, load)
  require bears_the_worst_above(circuit, load, way.sag, last)

  claim not model.dies_on_the_way(circuit, load, way.start, way.sag, way.top)

  strain = Strain { circuit, load, sag: way.sag }
  unfold piece_holding(curve, end)
  curves.all_are_in_order(curve)
  if curve.find_where(piece => piece.start <= end < piece.end) is some(first) {
    prove every i in first..curve.size { strain.is_borne_along(curve[i], curve[i].start) } by {
      worst_case.covers_those_above(strain, first, i)
    }

    worst_case.lives_above(strain, last.start, way.start, way.sag)
  }
}
