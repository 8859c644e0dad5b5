// Guesses at thresholds before any battery is drained, so that each needs only one checkpoint. A
// guess changes no answer. If it's too high, more pages are simulated twice, and if it's too low,
// whole runs are.

import ./circuit { Circuit, full_charge }
import ./plain { Battery }
import ./reserves { reserves_for }

// Returns a little more than the voltage that a reader measures as its reserves run out.
pub fn likely_need(circuit: Circuit) -> F32 {
  reserves = reserves_for(circuit)
  page = Int(circuit.reading.most_charge) + circuit.refresh.most_charge
  charge = Int(max(reserves.to_survive, reserves.to_save)) + 2 * page
  var lowest = measured_at(circuit, charge, false)

  // The voltage may have been lower still, just after the last download.
  between_downloads = page * circuit.download_every
  if 0 < between_downloads < (full_charge - charge) / 2 {
    lowest = min(lowest, measured_at(circuit, charge + between_downloads + reserves.page, true))
  }

  lowest + 1.0
}

// Turns a page from the given charge, and reads the next.
fn measured_at(circuit: Circuit, charge: Int, downloads: Bool) -> F32 {
  if charge > full_charge { return F32.infinity() }
  var battery = Battery.new(i32(charge))
  _ = battery.draw(circuit, circuit.reading)
  _ = battery.draw(circuit, circuit.refresh)
  if downloads { _ = battery.draw(circuit, circuit.download) }
  battery.draw(circuit, circuit.reading) else F32.infinity()
}
