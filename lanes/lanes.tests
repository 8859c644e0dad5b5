import random
import ../circuit { circuits }
import ../plain/plain { Battery, replay }
import ../study { Cell, Pulse, Reader, Study }
import ../tests/samples {
  case_at, coarse_circuit, lit_reader, noisy_study, odd_study, one_case, peaky_study, random_study,
  replayed_pages, small_cell, study_of,
}

fn plain_drain(circuit: Circuit) -> Drain {
  var battery = Battery(), pages = 0, could_always_save = true
  var lowest_safe = F32.infinity()
  while battery.supply(circuit, circuit.reading) is some(millivolts) {
    pages += 1
    if not battery.can_save(circuit) { could_always_save = false }
    if could_always_save { lowest_safe = min(millivolts, lowest_safe) }
    if not battery.turn_page(circuit, pages) { break }
  }

  Drain { pages: u32(pages), lowest_safe }
}

fn drain_all(all: [Circuit]) -> List<Drain> {
  all.chunks(lane_count).map(batch => drain(batch, batch.map(_ => F32(3500)))).flatten()
}

fn expect_agreement(all: [Circuit]) {
  runs = drain_all(all).map(run => Drain { ..run, checkpoint: Checkpoint {} })
  expect runs == all.map(circuit => plain_drain(circuit))
}

test "the lanes agree with the plain version to the last bit" (seed: u64, case_count: u8) {
  expect_agreement(circuits(random_study(seed, case_count)))
}

test "the lanes agree with the plain version on odd data" (seed: u64, case_count: u8) {
  expect_agreement(circuits(odd_study(seed, case_count / 3)))
}

test "the lanes agree with the plain version on curves with peaks" (seed: u64, case_count: u8) {
  expect_agreement(circuits(peaky_study(seed, case_count / 2)))
}

test "the lanes agree with the plain version on noisy curves" (seed: u64, case_count: u8) {
  expect_agreement(circuits(noisy_study(seed, case_count / 2)))
}

// Larger batteries of one cell in one reader, which spend most of their pages cruising.
fn alike(take study: Study) -> Study {
  for edit case in study.cases {
    (case.cell, case.reader, case.celsius, case.capacity) = (0, 0, 20, 6.0 + case.capacity)
  }

  study
}

test "the lanes agree with the plain version when they cruise" (seed: u64, is_odd: Bool) {
  expect_agreement(circuits(alike(if is_odd { odd_study(seed, 6) } else { random_study(seed, 6) })))
}

test "a cruise doesn't carry the lanes over a peak" (seed: u64) {
  expect_agreement(circuits(alike(peaky_study(seed, 6))))
}

test "a cruise doesn't carry the lanes past a brownout on a noisy curve" (seed: u64) {
  expect_agreement(circuits(alike(noisy_study(seed, 6))))
}

test "the lanes agree with the plain version when the cases just fill them, or just don't" {
  case_count = each(0, 1, lane_count - 1, lane_count, lane_count + 1, 512, 513)
  expect_agreement(circuits(random_study(7, case_count)))
}

test "the lanes agree with the plain version on long runs" {
  expect_agreement(circuits(study_of([case_at(25, 0), case_at(-20, 1000), case_at(0, 400)])))
}

test "the lanes agree with the plain version on data that's too large or too small for a float" {
  (cell, reader) = (small_cell(), lit_reader())
  extreme = each(1e-300, 1e30, 1e300)
  var resistive = copy cell
  resistive.curve[2].milliohms = extreme
  for study in [
    one_case(resistive, reader),
    one_case(Cell { ..cell, sag_milliohms: extreme }, reader),
    one_case(
      Cell { ..cell, capacity_mah: 1e-300 },
      Reader { ..reader, reading_milliwatts: extreme },
    ),
    one_case(cell, Reader { ..reader, refresh: Pulse { milliwatts: extreme, time: 1us } }),
    one_case(cell, Reader { ..reader, save: Pulse { milliwatts: extreme, time: 1000h } }),
  ] {
    expect_agreement(circuits(study))
  }
}

test "random studies have every kind of case" {
  drains = List.filled_by(8, seed => drain_all(circuits(random_study(u64(seed), 30)))).flatten()
  expect drains.count(run => not run.lowest_safe.is_finite()) > 10
  expect drains.count(run => run.lowest_safe.is_finite() and run.pages > 20) > 60
}

test "resuming gives a whole run's pages, however bad the guess" (seed: u64, is_alike: Bool) {
  all = circuits(
    if is_alike { alike(random_study(seed, 6)) } else { random_study(seed, lane_count) }
  )
  var rng = random.new(seed)
  thresholds = all.map(_ => rng.between(2800, 4200))
  guesses =
    thresholds.map(threshold => F32(threshold + [-3000, -20, -1, 0, 20, 3000][rng.below(6)]))
  expected = List.filled_by(all.size, i => replayed_pages(all[i], thresholds[i]))
  saved = drain(all, guesses).map(run => run.checkpoint)
  expect pages_until(all, saved, thresholds).map(pages => Int(pages)) == expected
}

fn expect_both(all: [Circuit], lower: [Int], higher: [Int]) {
  for k, (more, fewer) in pages_until_both(all, lower, higher) {
    expect more == replayed_pages(all[k], lower[k]) and fewer == replayed_pages(all[k], higher[k])
  }
}

test "one run of the lanes gives the pages at two thresholds" (
  seed: u64,
  is_alike: Bool,
  has_peaks: Bool,
) {
  count = if is_alike { 6 } else { lane_count }
  study = if has_peaks { peaky_study(seed, count) } else { random_study(seed, count) }
  all = circuits(if is_alike { alike(study) } else { study })
  var rng = random.new(seed)
  lower = all.map(_ => rng.between(2800, 4200))
  expect_both(all, lower, lower.map(threshold => threshold + [0, 1, 25, 300, 1000][rng.below(5)]))
}

test "the lanes agree with the plain version when pulses land exactly on an edge" (
  seed: u64,
  is_alone: Bool,
) {
  var rng = random.new(seed)
  for _ in 0..if is_alone { 4 } else { 1 } {
    // A battery that's alone cruises for as long as its own reserves allow.
    all = List.filled_by(if is_alone { 1 } else { lane_count }, _ => coarse_circuit(edit rng))
    expect_agreement(all)
    thresholds = all.map(_ => rng.between(3000, 3013))
    drains = drain(all, thresholds.map(threshold => F32(threshold + rng.between(-1, 1))))
    for k, pages in pages_until(all, drains.map(run => run.checkpoint), thresholds) {
      expect pages == replayed_pages(all[k], thresholds[k])
    }

    expect_both(all, thresholds, thresholds.map(threshold => threshold + rng.below(3)))
  }
}

test "a checkpoint is taken shortly before the guess, and only while the reader can save" {
  all = circuits(study_of([case_at(-20, 500)]))
  expect replay(all[0], 3740) == :saved(192) and replay(all[0], 3700) == :save_failed(221)
  expect 192 - stint <= drain(all, [3740.0])[0].checkpoint.pages < 192
  expect 192 <= drain(all, [0.0])[0].checkpoint.pages < 220
}
