import random
import ./circuit { circuits }
import ./plain { Battery, replay }
import ./samples { case_at, lit_reader, one_case, random_study, small_cell, study_of }
import ./study { Cell, Pulse, Reader }

fn plain_drain(circuit: Circuit) -> Drain {
  var battery = Battery(), pages = 0, could_always_save = true
  var lowest_safe: F32? = none
  while battery.draw(circuit, circuit.reading) is some(millivolts) {
    pages += 1
    if not battery.can_save(circuit) { could_always_save = false }
    if could_always_save { lowest_safe = min(millivolts, lowest_safe else millivolts) }
    if not battery.turn_page(circuit, pages) { break }
  }

  Drain { pages, lowest_safe }
}

fn expect_agreement(all: [Circuit]) {
  runs = drain(all).map(run => Drain { ..run, checkpoints: [] })
  expect runs == all.map(circuit => plain_drain(circuit))
}

test "the lanes agree with the plain version to the last bit" (seed: u64, case_count: u8) {
  expect_agreement(circuits(random_study(seed, case_count)))
}

test "they agree when the cases just fill the lanes or a batch, or just don't" {
  case_count = each(0, 1, lane_count - 1, lane_count, lane_count + 1, batch_size, batch_size + 1)
  expect_agreement(circuits(random_study(7, case_count)))
}

test "they agree on long runs" {
  expect_agreement(circuits(study_of([case_at(25, 0), case_at(-20, 1000), case_at(0, 400)])))
}

test "they agree when the data is too large or too small for a float" {
  (cell, reader) = (small_cell(), lit_reader())
  extreme = each(1e-300, 1e30, 1e300)
  var resistive = copy cell
  resistive.curve[2].milliohms = extreme
  for study in [
    one_case(resistive, reader),
    one_case(Cell { ..cell, sag_milliohms: extreme }, reader),
    one_case(
      Cell { ..cell, capacity_mah: 1e-300 },
      Reader { ..reader, reading_milliwatts: extreme },
    ),
    one_case(cell, Reader { ..reader, refresh: Pulse { milliwatts: extreme, time: 1us } }),
    one_case(cell, Reader { ..reader, save: Pulse { milliwatts: extreme, time: 1000h } }),
  ] {
    expect_agreement(circuits(study))
  }
}

test "random studies have every kind of case" {
  drains = List.filled_by(8, seed => drain(circuits(random_study(u64(seed), 30)))).flatten()
  expect drains.count(run => run.lowest_safe is none) > 10
  expect drains.count(run => run.lowest_safe is not none and run.pages > 20) > 60
}

fn plain_pages(circuit: Circuit, threshold: Int) -> Int {
  match replay(circuit, threshold) {
    :saved(pages) | :save_failed(pages) | :died(pages) => pages
  }
}

type Interval = Int where 1 <= it <= 40

test "resuming from a checkpoint gives a whole run's pages" (seed: u64, interval: Interval) {
  all = circuits(random_study(seed, 100))
  var rng = random.new(seed)
  thresholds = all.map(_ => rng.between(2800, 4200))
  expected = List.filled_by(all.size, i => plain_pages(all[i], thresholds[i]))
  expect pages_until(all, drain(all, interval), thresholds) == expected
}

test "a checkpoint is kept every so many pages, for as long as the reader can save" {
  all = circuits(study_of([case_at(-20, 500)]))
  expect drain(all, 64)[0].checkpoints.map(point => point.pages) == [64, 128, 192]
  expect drain(all, 110)[0].checkpoints.map(point => point.pages) == [110]
}
