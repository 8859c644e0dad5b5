// Finds how much charge a battery needs for a page to be sure to go well, whatever came before it.
// The lanes don't test a pulse, or try the save, until a battery has less than that.
//
// A reader that's alive has never drawn more than it would at its brownout voltage, which limits
// its sag. And a pulse succeeds if the battery could give that current and stay above the brownout
// voltage. Any doubt, including an overflow or a NaN, makes a reserve larger, and costs only time.

import ./circuit { Circuit, Load }
import ./curves { Segment, full_charge }

// Each is a charge at the start of a page.
pub data Reserves {
  to_survive: i32,  // With this much, a reader lives through the page, its refresh and a download.
  to_save: i32,     // With this much, it could save if it lived through the page.
}

const out_of_reach = full_charge + 1

// Over ten times what one rounding of an F32 can add, as a share of the number.
const rounding = 1e-6

pub fn reserves_for(circuit: Circuit) -> Reserves {
  after_reading = most_drawn(circuit, circuit.reading)
  after_refresh = after_reading + most_drawn(circuit, circuit.refresh)
  sag = most_sag(circuit)
  var to_survive = max(
    charge_for(circuit, circuit.reading, sag.before_reading),
    after_reading + charge_for(circuit, circuit.refresh, sag.after_reading),
  )

  if circuit.download_every != 0 {
    to_download = after_refresh + charge_for(circuit, circuit.download, sag.before_download)
    to_survive = max(to_survive, to_download)
  }

  to_save = after_reading + charge_for(circuit, circuit.save, sag.after_reading)
  Reserves {
    to_survive: i32(min(to_survive, out_of_reach)),
    to_save: i32(min(to_save, out_of_reach)),
  }
}

// Returns the most charge that so many pages can use, with their refreshes and downloads. None of
// those pulses reads the curve any further down than that, either.
pub fn most_used(circuit: Circuit, pages: u8) -> i32 {
  var used = pages * (most_drawn(circuit, circuit.reading) + most_drawn(circuit, circuit.refresh))
  if circuit.download_every != 0 {
    used += Int(pages).ceil_div(circuit.download_every) * most_drawn(circuit, circuit.download)
  }

  i32(min(used, out_of_reach))
}

// This rounds as a pulse does, and so can be a little more than `most_charge`.
fn most_drawn(circuit: Circuit, load: Load) -> Int {
  drawn = (load.milliwatts / circuit.brownout * load.charge_per_amp).to_int_clamped(0, full_charge)
  max(drawn + 1, Int(load.most_charge))
}

data Sags { before_reading: F64, after_reading: F64, before_download: F64 }

// The most that some pulses can do to the sag: keep a share of it, and add to it.
data Effect { kept: F64, added: F64 }

fn effect_of(circuit: Circuit, load: Load) -> Effect {
  added = most_amps(circuit, load) * F64(load.sag_milliohms)
  Effect { kept: F64(load.sag_kept) * (1.0 + rounding), added: added * (1.0 + rounding) }
}

fn Effect.on(self, sag: F64) -> F64 { sag * @kept + @added }

// The sag that it builds up to from rest, if it's repeated forever.
fn Effect.limit(self) -> F64 {
  if @kept < 1.0 { @added / (1.0 - @kept) } else { F64.infinity() }
}

fn most_sag(circuit: Circuit) -> Sags {
  (reading, refresh) = (effect_of(circuit, circuit.reading), effect_of(circuit, circuit.refresh))
  page = Effect { kept: reading.kept * refresh.kept, added: refresh.on(reading.added) }
  settled = page.limit()
  var before_reading = settled, before_download = settled
  if circuit.download_every != 0 {
    // A download lifts the sag above where the pages settle it, and that fades until the next one.
    download = effect_of(circuit, circuit.download)
    faded = page.kept.powi(circuit.download_every)
    lift = download.on(settled) - settled
    if not (lift <= 0.0) {
      extra = Effect { kept: faded * download.kept, added: lift }.limit()
      before_reading += extra
      before_download += extra * faded
    }
  }

  Sags { before_reading, after_reading: reading.on(before_reading), before_download }
}

// This is added to each factor of a voltage drop, so that a huge one, which could overflow an F32
// in a pulse, can't be hidden by a tiny one.
const least_factor = 1e-12

fn most_amps(circuit: Circuit, load: Load) -> F64 {
  F64(load.milliwatts) / F64(circuit.brownout) + least_factor
}

// Returns a charge at and above which a pulse succeeds, if it starts with no more than this sag.
fn charge_for(circuit: Circuit, load: Load, sag: F64) -> Int {
  (curve, amps, brownout) = (circuit.curve[..], most_amps(circuit, load), F64(circuit.brownout))
  top = F64(curve[curve.size - 1].millivolts_at(full_charge))

  // A pulse squares the voltage, so its rounding errors are largest next to a low brownout voltage.
  margin = 10.0 * rounding * top * top / brownout
  demand = Demand {
    millivolts: brownout + margin + effect_of(circuit, load).on(sag) + amps * least_factor,
    per_milliohm: amps * (F64(circuit.resistance) + least_factor),
  }

  // The voltage never falls as the charge rises, so all of the curve from here up is good enough.
  good = curve.partition_point(piece => {
    not (demand.headroom(piece, F64(piece.millivolts), F64(piece.most_milliohms)) >= 0.0)
  })

  for piece in reverse curve[..good] {
    if demand.last_failure(piece) is some(charge) { return charge + 1 + load.most_charge }
  }

  load.most_charge
}

// The open-circuit voltage that a pulse needs, which rises with the curve's resistance.
data Demand { millivolts: F64, per_milliohm: F64 }

fn Demand.headroom(self, piece: Segment, millivolts: F64, milliohms: F64) -> F64 {
  margin = 10.0 * rounding * F64(piece.most_milliohms)
  millivolts - @millivolts - @per_milliohm * (milliohms + margin)
}

// Returns the highest charge in a piece at which the pulse might fail.
fn Demand.last_failure(self, piece: Segment) -> Int? {
  at_end = @headroom(piece, F64(piece.millivolts_at(piece.end)), F64(piece.milliohms_at(piece.end)))
  if not (at_end >= 0.0) { return piece.end }
  at_start = @headroom(piece, F64(piece.millivolts), F64(piece.milliohms))
  if at_start >= 0.0 { return none }
  good_width = ((F64(piece.end) - F64(piece.start)) * at_end / (at_end - at_start)).to_int()
    else return piece.end
  piece.end - good_width
}
