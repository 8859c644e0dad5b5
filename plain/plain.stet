// The plain version, which follows a reader through one pulse at a time, and tests every pulse.

import ../circuit { Circuit, Load }
import ../curves { Segment, full_charge, no_segment, piece_at }
import ../models/model { State }
import ../pulses { Way, dies_on_the_way, millivolts_on }

// How a run ended, and how many pages had been read by then.
pub type Ending = saved(Int) | save_failed(Int) | died(Int)

pub spec fn Ending.is_for(self, circuit: Circuit, threshold: F32) -> Bool {
  (stops, saves) = (model.stops(circuit, threshold), model.saves(circuit, threshold))
  match self {
    :saved(pages) => pages == model.pages_read(circuit, threshold) and saves
    :save_failed(pages) => pages == model.pages_read(circuit, threshold) and stops and not saves
    :died(pages) => pages == model.pages_read(circuit, threshold) and not stops
  }
}

// The tests' simple reference, which neither of the package's calls uses. What confirms a table is
// confirmation.stet.
//
// It reads from a full battery. After each page, the reader saves and shuts down if its voltage is
// below the threshold, and otherwise turns one more page.
pub fn replay(circuit: Circuit, threshold: Int) -> Ending {
  spec limit = F32(threshold)

  claim result.is_for(circuit, limit)
  claim never panics
  claim terminates

  var battery = Battery(), pages = 0
  loop {
    invariant pages >= 0 and battery.is_at(circuit, model.turned(circuit, pages))
    invariant battery.previous_page_end == model.charge_after(circuit, pages)
    invariant model.pages_read(circuit, limit) == model.last_page(circuit, limit, pages)
    invariant pages == 0 or not model.is_below(circuit, pages, limit)
    decreases battery.charge + full_charge

    millivolts = battery.supply(circuit, circuit.reading) else return :died(pages)
    pages += 1
    if millivolts < F32(threshold) { return battery.shut_down(circuit, pages) }
    if not battery.turn_page(circuit, pages) { return :died(pages) }
  }
}

// Rounding up can take a battery's last pulse a little past empty.
pub type Charge = i32 where -full_charge <= it <= full_charge

pub type Battery {
  pub readonly charge: Charge,
  pub readonly sag: F32,  // The voltage across the RC pair.
  pub readonly previous_page_end: Charge,  // Its charge when the page before this one ended.
  segment: Segment,  // The piece of the curve that the last pulse read, which saves most searches.
} where segment.start >= 0, charge <= previous_page_end

pub fn Battery.new(charge: Charge = full_charge) -> Battery {
  Battery { charge, sag: 0.0, previous_page_end: charge, segment: no_segment }
}

pub spec fn Battery.is_at(self, circuit: Circuit, expected: State?) -> Bool {
  expected is some(state)
    and @charge == state.charge
    and identical(@sag, state.sag)
    and @segment.is_from(circuit.curve)
}

fn Battery.shut_down(self, circuit: Circuit, pages_read: Int) -> Ending {
  if @can_save(circuit) { :saved(pages_read) } else { :save_failed(pages_read) }
}

// The save is also judged at each point that has been passed since the page before ended.
pub fn Battery.can_save(self, circuit: Circuit) -> Bool {
  claim if @segment.is_from(circuit.curve) {
    result
      == (model.pulse(circuit, circuit.save, @charge, @sag) is not none
        and not model.dies_on_the_way(circuit, circuit.save, @charge, @sag, @previous_page_end))
  }

  way = Way.of_save(@charge, @sag, @previous_page_end)
  var trial = copy self
  trial.supply(circuit, circuit.save) is not none
    and not dies_on_the_way(circuit, circuit.save, way, trial.segment)
}

// The reader has had its chance to save after this page, and goes on to the next.
pub inline fn Battery.leave_page(edit self) { @previous_page_end = @charge }

// Returns false if the reader dies.
pub fn Battery.turn_page(edit self, circuit: Circuit, pages_read: Int) -> Bool {
  @leave_page()
  @supply(circuit, circuit.refresh) is not none and @download_if_due(circuit, pages_read)
}

pub inline fn Battery.download_if_due(edit self, circuit: Circuit, pages_read: Int) -> Bool {
  is_due = circuit.download_every != 0 and pages_read % circuit.download_every == 0
  not is_due or @supply(circuit, circuit.download) is not none
}

// Powers one pulse, and returns the voltage at its end, or none if the reader dies.
pub inline fn Battery.supply(edit self, circuit: Circuit, load: Load) -> F32? {
  spec after = model.pulse(circuit, load, old @charge, old @sag)

  claim if (old @segment).is_from(circuit.curve) {
    identical(result, after?.millivolts) and (result is none or @is_at(circuit, after))
  }

  charge_left = Int(@charge) - load.most_charge
  if not (@segment.start <= charge_left < @segment.end) {
    if charge_left < 0 { return none }
    @segment = piece_at(circuit.curve, charge_left)
  }

  millivolts = millivolts_on(circuit, load, @sag, @segment, i32(charge_left))
  if not (millivolts >= circuit.brownout) { return none }
  if dies_on_the_way(circuit, load, Way.of_pulse(@charge, @sag), @segment) { return none }

  amps = load.milliwatts / millivolts
  @sag = @sag * load.sag_kept + amps * load.sag_milliohms
  @charge -= i32((amps * load.charge_per_amp).to_int_clamped(0, full_charge) + 1)  // Rounded up.
  millivolts
}
