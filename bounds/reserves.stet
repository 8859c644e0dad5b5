// Finds how much charge a battery needs for a page to be sure to go well, whatever came before it.
// The lanes don't test a pulse, or try the save, until a battery has less than that.
//
// Any doubt, including an overflow or a NaN, makes a reserve larger, and costs only time.

import ../circuit { Circuit, NeededCharge, Load }
import ../curves { Segment, full_charge }
import ../models/model { State }
import ./sags { Sags, most_sag }
import ./worst_case { Strain, draws_no_more, is_ordinary, most_amps, most_drawn }

// Each is a charge at the start of a page.
pub data Reserves { to_survive: NeededCharge, to_save: NeededCharge }

const out_of_reach = full_charge + 1

// With this much, a reader lives through its next page, the refresh and any download.
pub spec fn is_enough_to_survive(circuit: Circuit, reserve: Int) -> Bool {
  every pages: Size {
    if has(model.turned(circuit, pages), reserve) { model.turned(circuit, pages + 1) is not none }
  }
}

// With this much, it could save if it lived through its next page.
pub spec fn is_enough_to_save(circuit: Circuit, reserve: Int) -> Bool {
  every pages: Size {
    if has(model.turned(circuit, pages), reserve)
        and model.after_page(circuit, pages + 1) is not none {
      model.can_save_after(circuit, pages + 1)
    }
  }
}

spec fn has(battery: State?, reserve: Int) -> Bool {
  battery is some(state) and reserve <= state.charge <= full_charge
}

pub fn reserves_for(circuit: Circuit) -> Reserves {
  claim is_enough_to_survive(circuit, result.to_survive)
  claim is_enough_to_save(circuit, result.to_save)

  sag = most_sag(circuit) else return Reserves { to_survive: out_of_reach, to_save: out_of_reach }
  Reserves { to_survive: charge_to_survive(circuit, sag), to_save: charge_to_save(circuit, sag) }
}

fn charge_to_survive(circuit: Circuit, sag: Sags) -> NeededCharge {
  proved require sags.has_ordinary_pages(circuit) and sag.hold_for(circuit)
  claim is_enough_to_survive(circuit, result)

  after_reading = most_drawn(circuit, circuit.reading)
  after_refresh = after_reading + most_drawn(circuit, circuit.refresh)
  var needed = max(
    charge_for(circuit, circuit.reading, sag.before_reading),
    after_reading + charge_for(circuit, circuit.refresh, sag.after_reading),
  )

  if circuit.download_every != 0 {
    needed = max(needed, after_refresh + charge_for(circuit, circuit.download, sag.before_download))
  }

  prove every pages: Size {
    if has(model.turned(circuit, pages), needed) { model.turned(circuit, pages + 1) is not none }
  } by {
    prove sag.hold_after(circuit, pages)
    draws_no_more(circuit, circuit.reading, model.turned(circuit, pages))
  }

  i32(min(needed, out_of_reach))
}

fn charge_to_save(circuit: Circuit, sag: Sags) -> NeededCharge {
  proved require sags.has_ordinary_pages(circuit) and sag.hold_for(circuit)
  claim is_enough_to_save(circuit, result)

  after_reading = most_drawn(circuit, circuit.reading)
  needed = after_reading + charge_for(circuit, circuit.save, sag.after_reading)
  prove every pages: Size {
    if has(model.turned(circuit, pages), needed)
        and model.after_page(circuit, pages + 1) is not none {
      model.can_save_after(circuit, pages + 1)
    }
  } by {
    draws_no_more(circuit, circuit.reading, model.turned(circuit, pages))
  }

  i32(min(needed, out_of_reach))
}

// Returns the most charge that so many pages can use, with their refreshes and downloads. None of
// those pulses reads the curve any further down than that, either.
pub fn most_used(circuit: Circuit, pages: u8) -> i32 {
  claim 0 <= result <= out_of_reach
  claim every from: Size {
    result == out_of_reach or used(circuit, from, pages) <= result
  }

  if not sags.has_ordinary_pages(circuit) { return out_of_reach }
  var most = pages * (most_drawn(circuit, circuit.reading) + most_drawn(circuit, circuit.refresh))
  if circuit.download_every != 0 {
    most += Int(pages).ceil_div(circuit.download_every) * most_drawn(circuit, circuit.download)
  }

  prove every from: Size { used(circuit, from, pages) <= most } by {
    uses_no_more(circuit, from, pages)
  }

  i32(min(most, out_of_reach))
}

// The charge that some pages use, if the reader lives through them.
pub spec fn used(circuit: Circuit, from: Int, pages: Int) -> Int {
  (before, after) = (model.turned(circuit, from), model.turned(circuit, from + pages))
  if before is some(start) and after is some(end) { start.charge - end.charge } else { 0 }
}

spec fn downloads(circuit: Circuit, from: Int, pages: Int) -> Int {
  interval = circuit.download_every
  if interval == 0 { 0 } else { (from + pages) / interval - from / interval }
}

proof fn uses_no_more(circuit: Circuit, from: Int, pages: Int) {
  require sags.has_ordinary_pages(circuit), from >= 0, pages >= 0
  decreases pages

  spec page = most_drawn(circuit, circuit.reading) + most_drawn(circuit, circuit.refresh)

  claim used(circuit, from, pages)
    <= pages * page + downloads(circuit, from, pages) * most_drawn(circuit, circuit.download)

  if pages > 0 {
    last = from + pages
    uses_no_more(circuit, from, pages - 1)
    has_read = model.after_page(circuit, last)
    draws_no_more(circuit, circuit.reading, model.turned(circuit, last - 1))
    draws_no_more(circuit, circuit.refresh, has_read)
    draws_no_more(circuit, circuit.download, model.then(circuit, has_read, circuit.refresh))
    prove downloads(circuit, from, pages)
      == downloads(circuit, from, pages - 1)
        + if model.downloads_after(circuit, last) { 1 } else { 0 }
  }
}

// Returns a charge at and above which a pulse succeeds, if it starts with no more than this sag.
fn charge_for(circuit: Circuit, load: Load, sag: F32) -> Int {
  claim 1 <= result <= 2 * out_of_reach
  claim every charge in result..out_of_reach {
    every less: F32 {
      if 0.0 <= less <= sag { worst_case.lives_on_any_way(circuit, load, charge, less) }
    }
  }

  if not (is_ordinary(circuit, load) and 0.0 <= sag <= worst_case.sag_limit) { return out_of_reach }
  strain = Strain { circuit, load, sag }
  lowest = lowest_borne(strain)
  prove every charge in lowest + load.most_charge..out_of_reach {
    every less: F32 {
      if 0.0 <= less <= sag { worst_case.lives_on_any_way(circuit, load, charge, less) }
    }
  } by {
    worst_case.lives_above(strain, lowest, charge, less)
  }

  lowest + load.most_charge
}

// Returns a point on the curve at and above which the pulse succeeds.
fn lowest_borne(strain: Strain) -> Int {
  proved require strain.is_ordinary()
  claim 0 <= result <= full_charge
  claim strain.is_borne_from(result)

  curve = strain.circuit.curve[..]
  demand = demand_of(strain)
  proposed = curve.partition_point(
    piece => not (demand.headroom(piece.millivolts, piece.most_milliohms) >= 0.0)
  )
  good = if proposed < curve.size and strain.is_borne_above(curve[proposed]) {
    proposed
  } else {
    curve.size
  }

  proof curves.all_are_in_order(strain.circuit.curve)
  prove every i in good..curve.size { strain.is_borne_along(curve[i], curve[i].start) } by {
    worst_case.covers_those_above(strain, good, i)
  }

  for index in reverse 0..good {
    invariant every i in index..curve.size { strain.is_borne_along(curve[i], curve[i].start) }

    piece = curve[index]
    from = demand.proposed_start(piece)
    if not (piece.start <= from <= piece.end and strain.is_borne_on(piece, from)) {
      return piece.end
    }

    proof worst_case.covers_the_rest(strain, index, from)
    if from > piece.start { return from }
  }

  0
}

// The open-circuit voltage that a pulse needs, which rises with the curve's resistance. It's enough
// if the battery could give the most current that it draws, and stay above the brownout voltage.
// This only proposes where to look, so a slip here costs only time.
data Demand { millivolts: F32, per_milliohm: F32 }

fn demand_of(strain: Strain) -> Demand {
  circuit = strain.circuit
  top = circuit.curve[circuit.curve.size - 1].millivolts_at(full_charge)

  // A pulse squares the voltage, so its rounding errors are largest next to a low brownout voltage.
  margin = 1e-5 * top * top / circuit.brownout
  Demand {
    millivolts: circuit.brownout
      + margin
      + worst_case.most_sag_after(circuit, strain.load, strain.sag),
    per_milliohm: most_amps(circuit, strain.load) * circuit.resistance,
  }
}

fn Demand.headroom(self, millivolts: F32, milliohms: F32) -> F32 {
  millivolts - @millivolts - @per_milliohm * milliohms
}

// Returns the charge in a piece from which there's headroom up to its end.
fn Demand.proposed_start(self, piece: Segment) -> i32 {
  end_milliohms = piece.milliohms_at(piece.end)
  at_start = @headroom(piece.millivolts, max(piece.milliohms, end_milliohms))
  if at_start >= 0.0 { return piece.start }
  at_end = @headroom(piece.millivolts_at(piece.end), end_milliohms)
  good_width = (F64(piece.end) - F64(piece.start)) * F64(at_end / (at_end - at_start))
  i32((F64(piece.end) - good_width).ceil().to_int_clamped(0, full_charge))
}
