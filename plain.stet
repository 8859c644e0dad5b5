// The plain version, which follows one reader through one pulse at a time.

import ./circuit { Circuit, Load, full_charge }

// How a run ended, and how many pages had been read by then.
pub type Ending = saved(Int) | save_failed(Int) | died(Int)

// Reads from a full battery. After each page, the reader saves and shuts down if its voltage is
// below the threshold, and otherwise turns one more page.
pub fn replay(circuit: Circuit, threshold: Int) -> Ending {
  var battery = Battery(), pages = 0
  loop {
    millivolts = battery.draw(circuit, circuit.reading) else return :died(pages)
    pages += 1
    if millivolts < F32(threshold) {
      return if battery.can_save(circuit) { :saved(pages) } else { :save_failed(pages) }
    }

    if not battery.turn_page(circuit, pages) { return :died(pages) }
  }
}

// `sag` is the voltage across the RC pair.
pub type Battery { charge: Int, sag: F32 }

pub fn Battery.new() -> Battery { Battery { charge: full_charge, sag: 0.0 } }

pub fn Battery.can_save(self, circuit: Circuit) -> Bool {
  var trial = copy self
  trial.draw(circuit, circuit.save) is not none
}

// Returns false if the reader dies.
pub fn Battery.turn_page(edit self, circuit: Circuit, pages_read: Int) -> Bool {
  if @draw(circuit, circuit.refresh) is none { return false }
  is_due = circuit.download_every != 0 and pages_read % circuit.download_every == 0
  not is_due or @draw(circuit, circuit.download) is not none
}

// Powers one pulse, and returns the voltage at its end, or none if the reader dies.
pub fn Battery.draw(edit self, circuit: Circuit, load: Load) -> F32? {
  charge_left = @charge - load.most_charge
  if charge_left < 0 { return none }
  segment = circuit.curve[circuit.curve.partition_point(piece => piece.start <= charge_left) - 1]
  along = F32(charge_left - segment.start)
  old_sag = @sag * load.sag_kept
  source = segment.millivolts + segment.millivolts_slope * along - old_sag
  series = segment.milliohms + segment.milliohms_slope * along
  milliohms = series * circuit.resistance + load.sag_milliohms

  // Solves V = source - amps × milliohms, with amps = milliwatts / V. If the battery can't deliver
  // that power at any voltage, there's no root, and V is NaN.
  millivolts = 0.5 * (source + (source * source - 4.0 * load.milliwatts * milliohms).sqrt())
  if not (millivolts >= circuit.brownout) { return none }

  amps = load.milliwatts / millivolts
  @sag = old_sag + amps * load.sag_milliohms
  @charge -= (amps * load.charge_per_amp).to_int_clamped(0, full_charge) + 1  // Rounded up.
  millivolts
}
