// What a reader does, in the words that the claims use. None of this is built. It repeats the plain
// version's arithmetic on purpose, with no shortcuts, so that a slip there breaks a proof.
//
// Pages are numbered from 1. A run doesn't depend on its threshold until it stops, so most of these
// describe a reader that has none.

import ../circuit { Circuit, Load }
import ../curves { Segment, full_charge, piece_holding, rises_between }

// A battery at the end of a pulse.
pub spec data State { charge: Int, sag: F32, millivolts: F32 }

// This is none if the reader dies.
pub spec fn pulse(circuit: Circuit, load: Load, charge: Int, sag: F32) -> State? {
  opaque

  claim if result is some(after) { 0 < charge and after.charge < charge }

  charge_left = charge - load.most_charge
  piece = try piece_holding(circuit.curve, charge_left)
  millivolts = millivolts_on(circuit, load, sag, piece, charge_left)
  if not (millivolts >= circuit.brownout) { return none }
  if dies_on_the_way(circuit, load, charge, sag, top: charge) { return none }

  amps = load.milliwatts / millivolts
  State {
    charge: charge - (amps * load.charge_per_amp).to_int_clamped(0, full_charge) - 1,
    sag: sag * load.sag_kept + amps * load.sag_milliohms,
    millivolts,
  }
}

// A pulse's voltage, if it starts with this sag, and the curve is read at this charge.
pub spec fn millivolts_on(
  circuit: Circuit,
  load: Load,
  sag: F32,
  piece: Segment,
  charge: Int,
) -> F32 {
  along = F32(charge - piece.start)
  source = piece.millivolts + piece.millivolts_slope * along - sag * load.sag_kept
  series = piece.milliohms + piece.milliohms_slope * along
  milliohms = series * circuit.resistance + load.sag_milliohms
  0.5 * (source + (source * source - 4.0 * load.milliwatts * milliohms).sqrt())
}

// Whether the reader browns out at a pulse's start, or at a point of the curve above its end and no
// higher than `top`. Those are the points that it passes, if `top` is its starting charge.
//
// If the resistance doesn't rise with the charge anywhere on the way, none of those is worse than
// the pulse's end. So the end alone decides, and rounding can't overrule it.
pub spec fn dies_on_the_way(circuit: Circuit, load: Load, charge: Int, sag: F32, top: Int) -> Bool {
  opaque

  rises_between(circuit.curve, charge - load.most_charge, top)
    and any piece in circuit.curve { dies_on(circuit, load, charge, sag, top, piece) }
}

pub spec fn dies_on(
  circuit: Circuit,
  load: Load,
  charge: Int,
  sag: F32,
  top: Int,
  piece: Segment,
) -> Bool {
  starts_here = piece.start <= charge < piece.end
  passes_point = charge - load.most_charge < piece.start <= top
  (starts_here and not (millivolts_on(circuit, load, sag, piece, charge) >= circuit.brownout))
    or (passes_point
      and not (millivolts_on(circuit, load, sag, piece, piece.start) >= circuit.brownout))
}

pub spec fn then(circuit: Circuit, before: State?, load: Load) -> State? {
  state = try before
  pulse(circuit, load, state.charge, state.sag)
}

pub spec fn downloads_after(circuit: Circuit, page: Int) -> Bool {
  circuit.download_every != 0 and page % circuit.download_every == 0
}

// The battery once this many pages have been read and turned.
pub spec fn turned(circuit: Circuit, pages: Int) -> State? {
  decreases max(pages, 0)
  claim if result is some(state) { state.charge <= full_charge - pages and pages <= full_charge }

  if pages <= 0 {
    return State { charge: full_charge, sag: 0.0, millivolts: 0.0 }
  }

  has_read = then(circuit, turned(circuit, pages - 1), circuit.reading)
  refreshed = then(circuit, has_read, circuit.refresh)
  if downloads_after(circuit, pages) {
    then(circuit, refreshed, circuit.download)
  } else {
    refreshed
  }
}

// The battery at the end of a page, when the reader measures its voltage.
pub spec fn after_page(circuit: Circuit, page: Int) -> State? {
  then(circuit, turned(circuit, page - 1), circuit.reading)
}

// The charge at the end of a page, or before the first. A reader that has died has none.
pub spec fn charge_after(circuit: Circuit, page: Int) -> Int {
  if page <= 0 { full_charge } else { after_page(circuit, page)?.charge else 0 }
}

// The save has to work at each point that was passed since the page before, too, with the sag that
// there is now. Otherwise a reader could get past a peak just because no page ended in it.
pub spec fn can_save_after(circuit: Circuit, page: Int) -> Bool {
  after_page(circuit, page) is some(now)
    and pulse(circuit, circuit.save, now.charge, now.sag) is not none
    and not dies_on_the_way(
      circuit,
      circuit.save,
      now.charge,
      now.sag,
      top: charge_after(circuit, page - 1),
    )
}

pub spec fn is_below(circuit: Circuit, page: Int, threshold: F32) -> Bool {
  after_page(circuit, page) is some(state) and state.millivolts < threshold
}

// The last page that a reader with this threshold finishes, if it has gone on past `from`.
pub spec fn last_page(circuit: Circuit, threshold: F32, from: Int) -> Int {
  require from >= 0
  decreases max(full_charge + 1 - from, 0)
  claim result >= from

  if after_page(circuit, from + 1) is none { return from }
  if is_below(circuit, from + 1, threshold) { return from + 1 }
  last_page(circuit, threshold, from + 1)
}

pub spec fn pages_read(circuit: Circuit, threshold: F32) -> Int { last_page(circuit, threshold, 0) }

// Whether the reader shuts down before it dies.
pub spec fn stops(circuit: Circuit, threshold: F32) -> Bool {
  page = pages_read(circuit, threshold)
  page > 0 and is_below(circuit, page, threshold)
}

pub spec fn saves(circuit: Circuit, threshold: F32) -> Bool {
  stops(circuit, threshold) and can_save_after(circuit, pages_read(circuit, threshold))
}

// Whether the reader shuts down in time, which is before any page after which it couldn't save.
pub spec fn is_safe(circuit: Circuit, threshold: F32) -> Bool {
  stops(circuit, threshold) and could_always_save(circuit, pages_read(circuit, threshold))
}

pub spec fn could_always_save(circuit: Circuit, pages: Int) -> Bool {
  every page in 1..pages + 1 { can_save_after(circuit, page) }
}

// The last page that a reader with no threshold finishes, if it gets as far as `from`.
pub spec fn final_page(circuit: Circuit, from: Int) -> Int {
  require from >= 0
  decreases max(full_charge + 1 - from, 0)
  claim result >= from

  if after_page(circuit, from + 1) is none { from } else { final_page(circuit, from + 1) }
}

pub spec fn pages_possible(circuit: Circuit) -> Int { final_page(circuit, 0) }

// A whole threshold, as a reader compares it. A spec's sums have no limit, so this gives them one.
pub spec fn as_voltage(millivolts: Int) -> F32 {
  F32(min(max(millivolts, Int.min_value()), Int.max_value()))
}

// A safe threshold never takes a reader past a point of the curve at which its save would brown
// out, wherever its pages end.
pub proof fn passes_no_bad_point(circuit: Circuit, threshold: F32, index: Int) {
  spec (piece, last) = (circuit.curve[index], pages_read(circuit, threshold))

  require is_safe(circuit, threshold), 0 <= index < circuit.curve.size
  require piece.start > charge_after(circuit, last)

  claim any page in 1..last + 1 { could_save_at(circuit, page, piece) }

  page = page_passing(circuit, piece.start, last)
  saves_at_passed_point(circuit, page, index)
}

proof fn saves_at_passed_point(circuit: Circuit, page: Int, index: Int) {
  spec (piece, top) = (circuit.curve[index], charge_after(circuit, page - 1))

  require page >= 1, can_save_after(circuit, page), 0 <= index < circuit.curve.size
  require charge_after(circuit, page) < piece.start <= top

  claim could_save_at(circuit, page, piece)
}

// This page takes the reader past the point that starts this piece, and its save would work there.
// That's left to the save's own end, if the resistance doesn't rise from there up.
spec fn could_save_at(circuit: Circuit, page: Int, piece: Segment) -> Bool {
  now = after_page(circuit, page) else return false
  top = charge_after(circuit, page - 1)
  now.charge < piece.start <= top
    and if rises_between(circuit.curve, now.charge - circuit.save.most_charge, top) {
      millivolts_on(circuit, circuit.save, now.sag, piece, piece.start) >= circuit.brownout
    } else {
      pulse(circuit, circuit.save, now.charge, now.sag) is not none
    }
}

// The page in which a reader passes a charge, if it has by the end of this one.
spec fn page_passing(circuit: Circuit, charge: Int, page: Int) -> Int {
  require charge_after(circuit, page) < charge <= full_charge
  decreases max(page, 0)
  claim 1 <= result <= page
  claim charge_after(circuit, result) < charge <= charge_after(circuit, result - 1)

  if charge <= charge_after(circuit, page - 1) {
    page
  } else {
    page_passing(circuit, charge, page - 1)
  }
}

// So a gauge's error can be added to a threshold.
pub proof fn higher_is_safe(circuit: Circuit, threshold: F32, higher: F32) {
  require is_safe(circuit, threshold), threshold <= higher
  claim is_safe(circuit, higher) and saves(circuit, higher)

  stops_no_later(circuit, threshold, higher, 0)
}

proof fn stops_no_later(circuit: Circuit, threshold: F32, higher: F32, from: Int) {
  require from >= 0, threshold <= higher

  spec (late, early) = (last_page(circuit, threshold, from), last_page(circuit, higher, from))

  require late > from and is_below(circuit, late, threshold)
  decreases max(full_charge + 1 - from, 0)

  claim from < early <= late and is_below(circuit, early, higher)

  if not is_below(circuit, from + 1, higher) {
    stops_no_later(circuit, threshold, higher, from + 1)
  }
}
