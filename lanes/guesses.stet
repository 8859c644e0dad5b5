// Guesses at thresholds before any battery is drained, so that each needs only one checkpoint. A
// guess changes no answer. If it's too high, more pages are simulated twice, and if it's too low,
// whole runs are. Guesses are of no use if sensors have errors, and so take no account of those.

import parallel
import ../bounds/reserves { most_used, reserves_for }
import ../circuit { Circuit, Circuits }
import ../curves { full_charge }
import ../grid { Place, Reach }
import ../plain/plain { Battery }
import ./schedule { Schedule }

pub fn likely_thresholds(
  circuits: Circuits,
  planned: Schedule,
  reaches: [Reach],
) -> Map<Place, F32> {
  require reaches.size == circuits.size(), planned.order.size == reaches.size

  parts = planned.order.chunks(part_size).list()
  var guesses = Map<Place, F32>()
  for found in parallel.map(parts, cases => guess_from(cases, circuits, reaches)) {
    for place, need in found { raise(edit guesses, place, need) }
  }

  guesses
}

// How many cases a thread looks through at a time.
const part_size = 4096

// Of the cases with one cell and reader, the one with the most resistance is about the neediest.
// allow(slow-guard): it goes through the same cases anyway.
fn guess_from(cases: [Int], circuits: Circuits, reaches: [Reach]) -> Map<Place, F32> {
  require reaches.size == circuits.size(), cases.all(case => 0 <= case < reaches.size)

  var worst = Map<(Place, Int, Int), (F64, Int)>()
  for index in cases {
    invariant every _, (_, held) in worst { 0 <= held < reaches.size }

    (case, resistance) = (circuits.study.cases[index], circuits.resistance(index))
    edit held =
      worst.get_or_insert((reaches[index].own, case.cell, case.reader), (resistance, index))
    if resistance > held.0 { held = (resistance, index) }
  }

  var guesses = Map<Place, F32>()
  for _, (_, index) in worst {
    raise(edit guesses, reaches[index].own, likely_need(circuits.at([index])[0]))
  }

  guesses
}

fn raise(edit guesses: Map<Place, F32>, place: Place, need: F32) {
  edit guess = guesses.get_or_insert(place, need)
  guess = max(guess, need)
}

// Returns a little more than the voltage that a reader measures as its reserves run out.
fn likely_need(circuit: Circuit) -> F32 {
  reserves = reserves_for(circuit)
  page = Int(circuit.reading.most_charge) + circuit.refresh.most_charge
  charge = Int(max(reserves.to_survive, reserves.to_save)) + 2 * page
  var lowest = measured_at(circuit, charge, false)

  // The voltage may have been lower still, just after the last download.
  between_downloads = page * circuit.download_every
  if 0 < between_downloads < (full_charge - charge) / 2 {
    lowest =
      min(lowest, measured_at(circuit, charge + between_downloads + most_used(circuit, 1), true))
  }

  lowest + 1.0
}

// Turns a page from the given charge, and reads the next.
fn measured_at(circuit: Circuit, charge: Size, downloads: Bool) -> F32 {
  if charge > full_charge { return F32.infinity() }
  var battery = Battery.new(i32(charge))
  _ = battery.supply(circuit, circuit.reading)
  _ = battery.supply(circuit, circuit.refresh)
  if downloads { _ = battery.supply(circuit, circuit.download) }
  battery.supply(circuit, circuit.reading) else F32.infinity()
}
