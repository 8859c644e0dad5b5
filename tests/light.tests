// The figures in README.md's warning about switching the light on.
import ../circuit
import ../pageturn { Study }
import ../plain/plain { Battery }
import ../verdicts
import ./helpers { by_both, verdict_at }
import ./readme_studies { at_celsius, readme_fleet, readme_study }

// The README's battery, tested with its light and then without.
fn lit_and_unlit(unlit_gauge_error: Int) -> Study {
  var study = readme_fleet([at_celsius(0), at_celsius(0, gauge_error: unlit_gauge_error)])
  study.readers[1].lighting_milliwatts = 0.0
  study
}

// Reads and turns a page, and notes its voltage. Returns false if the reader couldn't have saved,
// or dies. It mustn't download.
fn reads_on(edit battery: Battery, subject: circuit.Circuit, edit lowest: F32) -> Bool {
  millivolts = battery.supply(subject, subject.reading) else return false
  if not battery.can_save(subject) { return false }
  lowest = min(lowest, millivolts)
  battery.turn_page(subject, 1)
}

test "a light that comes on near the end needs more than either test, as the README warns" {
  expect verdict_at(by_both(lit_and_unlit(0)), 0).0 == 3404

  [lit, unlit] = circuit.circuits(lit_and_unlit(0)) else panic("there are two cases")
  var battery = Battery(), lowest = F32.infinity(), next_page = 1, needs = Map<Int, Int>()
  while reads_on(edit battery, unlit, edit lowest) {
    next_page += 1
    if next_page < 9600 { continue }
    var switched = copy battery, lowest_lit = lowest
    while reads_on(edit switched, lit, edit lowest_lit) {}
    needs[next_page] = verdicts.lowest_threshold_above(lowest_lit) else panic("it could save")
  }

  expect needs.filter((_, need) => need > 3404).keys() == List.filled_by(38, i => 9655 + i)
  expect needs.values().max() == 3433
}

test "the README's guide for the light covers the example's battery" {
  factor = circuit.circuits(readme_study())[0].resistance
  expect (70.0 * (300.0 + 80.0) * factor / 3000.0).ceil() == 48.0
  expect verdict_at(by_both(lit_and_unlit(48)), 0) == (3452, 1)
}
