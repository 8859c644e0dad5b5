import ../circuit { circuits }
import ../study { Case, CurvePoint, Pulse, Reader }
import ../tests/samples {
  case_at, ideal_cell, lit_reader, one_case, random_study, small_cell, stops_in_time, study_of,
}

// A reader that draws 1 mW, apart from a save of the given power.
fn saver(milliwatts: F64, brownout_millivolts: u16) -> Reader {
  Reader {
    brownout_millivolts,
    page_time: 1s,
    reading_milliwatts: 1.0,
    refresh: Pulse { milliwatts: 0.0, time: 1ms },
    save: Pulse { milliwatts: milliwatts - 1.0, time: 1us },
  }
}

fn behind_one_ohm(reader: Reader) -> Circuit {
  var cell = ideal_cell()
  for edit point in cell.curve { point.milliohms = 1000.0 }
  circuits(one_case(cell, reader))[0]
}

test "3 W from 4 V behind 1 Ω is 1 A at 3 V" {
  circuit = behind_one_ohm(saver(3000.0, 2999))
  var battery = Battery()
  expect battery.supply(circuit, circuit.save) is some(v) and v.is_near(3000.0, 0.01)
  expect not Battery().can_save(behind_one_ohm(saver(3000.0, 3001)))
}

test "4 V behind 1 Ω can't give more than 4 W, however low the reader can go" {
  expect Battery().can_save(behind_one_ohm(saver(3999.0, 500)))
  expect not Battery().can_save(behind_one_ohm(saver(4001.0, 500)))
}

test "the voltage dips during a pulse, and recovers after it" {
  circuit = circuits(study_of([case_at(-10, 0)]))[0]
  var battery = Battery()
  loads = [circuit.reading, circuit.download, circuit.reading, circuit.reading]
  [before, during, after, later] =
    loads.filter_map(load => battery.supply(circuit, load)) else panic("a full battery died")

  expect during < before - 150.0
  expect before - 30.0 < after < before
  expect before - later < 2.0 * (before - after)
}

test "an ideal battery lasts as long as its energy" {
  // It holds 12,600 J, and each page takes 100 J. The last page that it finishes is the 125th, as a
  // pulse needs the charge that it would draw at the brownout voltage.
  reader = Reader { ..saver(1000.0, 2900), page_time: 100s, reading_milliwatts: 1000.0 }
  circuit = circuits(one_case(ideal_cell(), reader))[0]
  expect replay(circuit, 0) == :died(125)

  // Above 3,500 mV it holds 6,750 J.
  expect replay(circuit, 3500) == :saved(68)
  expect replay(circuit, 4000) == :saved(1)
}

test "a cold reader dies with charge left, unless it stops in time" {
  circuit = circuits(study_of([case_at(-20, 500)]))[0]
  expect replay(circuit, 3620) == :died(241)
  expect replay(circuit, 3700) == :save_failed(221)
  expect replay(circuit, 3740) == :saved(192)
}

test "a pulse is judged at a point that it starts on, and not at one below its reach" {
  // This curve can power the save anywhere, except at one point with no width.
  var cell = ideal_cell()
  cell.curve = [
    (0.0, 1.0),
    (50.0 - 1e-10, 1.0),
    (50.0, 9000.0),
    (50.0 + 1e-10, 1.0),
    (100.0, 1.0),
  ].map(((percent, milliohms)) => CurvePoint { percent, millivolts: 4000, milliohms })

  reader = Reader { ..saver(1000.0, 3000), save: Pulse { milliwatts: 1000.0, time: 1s } }
  circuit = circuits(one_case(cell, reader))[0]
  (peak, reach) = (i32(full_charge / 2), circuit.save.most_charge)
  expect [peak - 1, peak, peak + reach - 1, peak + reach].map(
    charge => Battery.new(charge).can_save(circuit)
  ) == [true, false, false, true]
}

test "remembering a piece of the curve changes no pulse" (seed: u64) {
  for circuit in circuits(random_study(seed, 5)) {
    loads = [circuit.reading, circuit.save, circuit.refresh, circuit.download]
    var battery = Battery()
    for pulse in 0..200 {
      var forgetful = Battery { ..battery, segment: no_segment }
      expect battery.supply(circuit, loads[pulse % 4])
        == forgetful.supply(circuit, loads[pulse % 4])
    }
  }
}

// The same physics, written from the study alone, in doubles and in many short steps.
data Fine { case: Case, percent: F64 = 100.0, sag: F64 = 0.0 }

fn between(points: [(F64, F64)], x: F64) -> F64 {
  i = (points[1..].find_where(point => point.0 >= x) else panic("past the data")) + 1
  ((x0, y0), (x1, y1)) = (points[i - 1], points[i])
  (y0 * (x1 - x) + y1 * (x - x0)) / (x1 - x0)
}

// Returns the voltage at the end of a pulse, or none if it's too low at any time.
fn Fine.supply(edit self, pulse: Pulse) -> F64? {
  (cell, reader) = (small_cell(), lit_reader())
  (celsius, cycles) = (F64(@case.celsius), F64(@case.cycles))
  mah = cell.capacity_mah * between(cell.by_celsius.map(p => (F64(p.at), p.capacity)), celsius)
    * between(cell.by_cycles.map(p => (F64(p.at), p.capacity)), cycles)
  factor = between(cell.by_celsius.map(p => (F64(p.at), p.resistance)), celsius)
    * between(cell.by_cycles.map(p => (F64(p.at), p.resistance)), cycles)
  voltages = cell.curve.map(p => (p.percent, F64(p.millivolts)))
  resistances = cell.curve.map(p => (p.percent, p.milliohms * factor))
  power = reader.reading_milliwatts + reader.lighting_milliwatts + pulse.milliwatts
  seconds = pulse.time.float_seconds() / 100.0

  var millivolts = 4000.0
  for _ in 0..100 {
    if @percent < 0.0 { return none }
    (source, milliohms) = (between(voltages, @percent) - @sag, between(resistances, @percent))
    for _ in 0..8 { millivolts = source - power / millivolts * milliohms }
    if millivolts < F64(reader.brownout_millivolts) { return none }
    amps = power / millivolts
    @percent -= 100.0 * (amps * 1000.0 * seconds / 3600.0) / mah
    @sag += (amps * cell.sag_milliohms * factor - @sag) * seconds / cell.recovery.float_seconds()
  }

  millivolts
}

test "one step for each pulse stays close to a fine simulation, and doesn't outlive it" {
  case = each(case_at(25, 0), case_at(-5, 300), case_at(-15, 900))
  circuit = circuits(study_of([case]))[0]
  reader = lit_reader()
  reading = Pulse { milliwatts: 0.0, time: reader.page_time }
  download = reader.download else panic("the sample downloads")
  :died(pages) = replay(circuit, 0) else panic("only a threshold stops a reader")

  var battery = Battery(), fine = Fine { case }
  for page in 1..=pages {
    // From the same state, one step reads a little low. This small battery moves by as much as
    // 20 mV in a page, and a real one's error is smaller in proportion.
    var twin = Fine { case, percent: F64(battery.charge) / 1e7, sag: F64(battery.sag) }
    exact = twin.supply(reading) else panic("the fine simulation died first")
    expect battery.supply(circuit, circuit.reading) is some(v) and 0.0 <= exact - F64(v) < 2.5

    // Over a whole run, it uses a little too much charge.
    expect fine.supply(reading) is not none
    expect 0.0 <= fine.percent - F64(battery.charge) / 1e7 < 0.05

    var trial = copy fine
    expect trial.supply(reader.save) is not none or not battery.can_save(circuit)

    is_alive = fine.supply(reader.refresh) is not none
      and (page % 40 != 0 or fine.supply(download.pulse) is not none)
    expect battery.turn_page(circuit, page) == (page < pages)
    expect is_alive or page == pages
  }
}

// The lowest threshold at which the fine simulation stops in time.
fn fine_threshold(case: Case) -> Int {
  reader = lit_reader()
  download = reader.download else panic("the sample downloads")
  var fine = Fine { case }, lowest = F64.infinity(), page = 0
  while fine.supply(Pulse { milliwatts: 0.0, time: reader.page_time }) is some(millivolts) {
    page += 1
    var trial = copy fine
    if trial.supply(reader.save) is none { break }
    lowest = min(lowest, millivolts)
    if fine.supply(reader.refresh) is none { break }
    if page % 40 == 0 and fine.supply(download.pulse) is none { break }
  }

  (lowest.floor().to_int() else panic("it could save after its first page")) + 1
}

// A reader stops when its voltage is low, so reading low isn't the safe side for a threshold.
test "the fine simulation can need a few millivolts more than the model does" {
  (case, in_model, in_fine) = each(
    (case_at(25, 0), 3223, 3228),
    (case_at(10, 700), 3421, 3425),
    (case_at(-5, 300), 3488, 3490),
    (case_at(-15, 900), 3767, 3766),
  )

  circuit = circuits(study_of([case]))[0]
  expect stops_in_time(circuit, in_model) and not stops_in_time(circuit, in_model - 1)
  expect fine_threshold(case) == in_fine
}
