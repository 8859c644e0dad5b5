// What engineers supply: cells, readers and the cases to test, and the checks on that data.
//
// The units are millivolts, milliohms and milliwatts throughout. They fit together with amps, since
// mV = A × mΩ and mW = A × mV.

import ./grid { Grid, Reach }

pub data Study { cells: List<Cell>, readers: List<Reader>, cases: List<Case> }

// A battery cell, as a voltage source behind a series resistance and one RC pair.
pub data Cell {
  capacity_mah: F64,
  curve: List<CurvePoint>,  // From 0% to 100% of a full charge.
  sag_milliohms: F64,       // The RC pair's resistance, whose drop builds up during a pulse.
  recovery: Duration,       // The RC pair's time constant.
  by_celsius: List<Derating>,
  by_cycles: List<Derating>,
}

// The open-circuit voltage and the series resistance at one state of charge.
pub data CurvePoint { percent: F64, millivolts: u16, milliohms: F64 }

// What capacity and resistance are multiplied by, at a temperature or a count of charge cycles.
pub data Derating { at: Int, capacity: F64, resistance: F64 }

// An e-reader, and how it's used. Reading and lighting are always on, and each pulse adds to them.
pub data Reader {
  brownout_millivolts: u16,  // At least 500. Below this, the reader dies at once.
  page_time: Duration,
  reading_milliwatts: F64,
  lighting_milliwatts: F64 = 0.0,
  refresh: Pulse,
  save: Pulse,
  download: Download? = none,

  // How far each sensor may be off, either way, and differently at each page.
  gauge_error_millivolts: Int = 0,     // From 0 to 1,000.
  thermometer_error_celsius: Int = 0,  // From 0 to 50.
}

internal fn Reader.has_true_sensors(self) -> Bool {
  @gauge_error_millivolts == 0 and @thermometer_error_celsius == 0
}

pub data Pulse { milliwatts: F64, time: Duration }

// A pulse that follows the refresh, once in so many page turns.
pub data Download { pulse: Pulse, every_pages: u32 }

// One battery in one reader. `cell` and `reader` are positions in the study's lists, and the two
// factors say how this battery differs from its cell's data.
pub data Case {
  cell: Int,
  reader: Int,
  celsius: Int,
  cycles: Int,  // 0 or more, even if its cell's aging data begins lower.
  capacity: F64 = 1.0,
  resistance: F64 = 1.0,
}

// The number is the position of the first item that's wrong.
pub type Invalid = cell(Int, CellFault) | reader(Int, ReaderFault) | case(Int, CaseFault) | grid

pub table CellFault | rule: Str {
  capacity          | "its capacity must be above 0"
  curve_percents    | "its curve must go from 0% up to 100%, with no percent repeated"
  curve_voltages    | "its curve's voltage must not fall as the charge rises"
  curve_resistances | "its curve's resistances must be above 0"
  sag               | "its sag must be 0 or more, and its recovery time above 0"
  by_celsius        | "it needs temperature data in rising order, with factors above 0"
  by_cycles         | "it needs aging data in rising order, with factors above 0"
}

pub table ReaderFault | rule: Str {
  brownout            | "its brownout voltage must be at least 500 mV"
  reading             | "its page time and reading power must be above 0"
  lighting            | "its lighting power must be 0 or more"
  refresh             | "its refresh needs a time above 0, and a power of 0 or more"
  save                | "its save needs a time above 0, and a power of 0 or more"
  download            | "its download needs a time and an interval above 0, and a power of 0 or more"
  gauge_error         | "its gauge error must be from 0 to 1,000 mV"
  thermometer_error   | "its thermometer error must be from 0 to 50 °C"
}

pub table CaseFault | rule: Str {
  cell              | "its cell must be in the study"
  reader            | "its reader must be in the study"
  celsius           | "its cell's data must cover its temperature"
  cycles            | "its cell's data must cover its age, which must be 0 cycles or more"
  factors           | "its capacity and resistance factors must be above 0"
  place             | "its temperature and age must be inside the grid"
}

pub Invalid is Shown {
  fn text(self) -> Text {
    match self {
      :cell(index, fault) => "cell {index}: {fault.rule}"
      :reader(index, fault) => "reader {index}: {fault.rule}"
      :case(index, fault) => "case {index}: {fault.rule}"
      :grid => "the grid needs at least two edges each way, in rising order"
    }
  }
}

// The data makes sense, and covers every case.
pub spec fn Study.is_valid(self) -> Bool {
  (every cell in @cells { cell.is_valid() })
    and (every reader in @readers { reader.is_valid() })
    and every case in @cases { @covers(case) }
}

pub spec fn Study.is_acceptable(self, grid: Grid) -> Bool {
  @is_valid()
    and grid.has_bands()
    and every case in @cases { grid.spans(case.celsius, case.cycles) }
}

// These are what the cases reach, each by its own reader's thermometer.
internal spec fn Study.has_reaches(self, reaches: [Reach], grid: Grid) -> Bool {
  reaches.size == @cases.size and every index, case in @cases {
    @readers.get(case.reader) is some(reader)
      and grid.is_reach_of(
        reaches[index],
        case.celsius,
        case.cycles,
        reader.thermometer_error_celsius,
      )
  }
}

internal fn reaches_of(study: Study, grid: Grid) -> List<Reach> {
  proved require study.is_acceptable(grid)
  claim study.has_reaches(result, grid)

  study.cases.map(case => {
    error = study.readers[case.reader].thermometer_error_celsius
    grid.reach_of(case.celsius, case.cycles, error) else never
  })
}

// The item that a refusal names is wrong, and those before it in its list are right.
pub spec fn Invalid.is_first_in(self, study: Study, grid: Grid) -> Bool {
  match self {
    :cell(index, _) => study.cells.find_where(cell => not cell.is_valid()) == index
    :reader(index, _) => study.readers.find_where(reader => not reader.is_valid()) == index
    :grid => not grid.has_bands()
    :case(index, _) => study.cases.find_where(case => not study.can_test(case, grid)) == index
  }
}

spec fn Study.can_test(self, case: Case, grid: Grid) -> Bool {
  @covers(case) and grid.spans(case.celsius, case.cycles)
}

spec fn Cell.is_valid(self) -> Bool {
  is_above_zero(@capacity_mah)
    and @curve.size > 0
    and @curve[0].percent == 0.0
    and @curve[@curve.size - 1].percent == 100.0
    and (every i in 1..@curve.size { @curve[i - 1].percent < @curve[i].percent })
    and (every i in 1..@curve.size { @curve[i - 1].millivolts <= @curve[i].millivolts })
    and (every point in @curve { is_above_zero(point.milliohms) })
    and is_amount(@sag_milliohms)
    and @recovery > 0s
    and is_derating(@by_celsius)
    and is_derating(@by_cycles)
}

pub spec fn is_derating(points: [Derating]) -> Bool {
  points.size > 0
    and (every i in 1..points.size { points[i - 1].at < points[i].at })
    and every point in points {
      is_above_zero(point.capacity) and is_above_zero(point.resistance)
    }
}

spec fn Reader.is_valid(self) -> Bool {
  @brownout_millivolts >= 500
    and @page_time > 0s
    and is_above_zero(@reading_milliwatts)
    and is_amount(@lighting_milliwatts)
    and @refresh.is_valid()
    and @save.is_valid()
    and 0 <= @gauge_error_millivolts <= 1000
    and 0 <= @thermometer_error_celsius <= 50
    and if @download is some(download) { download.every_pages > 0 and download.pulse.is_valid() }
}

spec fn Pulse.is_valid(self) -> Bool { is_amount(@milliwatts) and @time > 0s }

spec fn Study.covers(self, case: Case) -> Bool {
  0 <= case.cell < @cells.size
    and 0 <= case.reader < @readers.size
    and spans(@cells[case.cell].by_celsius, case.celsius)
    and case.cycles >= 0
    and spans(@cells[case.cell].by_cycles, case.cycles)
    and is_above_zero(case.capacity)
    and is_above_zero(case.resistance)
}

pub spec fn spans(points: [Derating], at: Int) -> Bool {
  points.size > 0 and points[0].at <= at <= points[points.size - 1].at
}

spec fn is_amount(x: F64) -> Bool { x.is_finite() and x >= 0.0 }

spec fn is_above_zero(x: F64) -> Bool { x.is_finite() and x > 0.0 }

pub fn check(study: Study, grid: Grid) fails Invalid {
  claim succeeds == study.is_acceptable(grid)
  claim if fails invalid { invalid.is_first_in(study, grid) }

  for index, cell in study.cells {
    if cell_fault(cell) is some(fault) { fail :cell(index, fault) }
  }

  for index, reader in study.readers {
    if reader_fault(reader) is some(fault) { fail :reader(index, fault) }
  }

  if not grid.is_valid() { fail :grid }
  for index, case in study.cases {
    if case_fault(study, case) is some(fault) { fail :case(index, fault) }

    // Dropping such a case would hide that it was never tested.
    if grid.place_of(case.celsius, case.cycles) is none { fail :case(index, :place) }
  }
}

fn cell_fault(cell: Cell) -> CellFault? {
  claim (result is none) == cell.is_valid()

  curve = cell.curve
  if not is_positive(cell.capacity_mah) { return :capacity }
  if curve.first()?.percent != 0.0 or curve.last()?.percent != 100.0 { return :curve_percents }
  for i in 1..curve.size {
    if not (curve[i - 1].percent < curve[i].percent) { return :curve_percents }

    // This also catches a curve that's given by depth of discharge, and so runs backward.
    if curve[i - 1].millivolts > curve[i].millivolts { return :curve_voltages }
  }

  if not curve.all(point => is_positive(point.milliohms)) { return :curve_resistances }
  if not is_zero_or_more(cell.sag_milliohms) or cell.recovery <= 0s { return :sag }
  if not is_usable(cell.by_celsius) { return :by_celsius }
  if not is_usable(cell.by_cycles) { return :by_cycles }
  none
}

fn reader_fault(reader: Reader) -> ReaderFault? {
  claim (result is none) == reader.is_valid()

  // A lower one was probably given in volts, and would have the battery count as empty far too
  // soon.
  if reader.brownout_millivolts < 500 { return :brownout }
  if reader.page_time <= 0s or not is_positive(reader.reading_milliwatts) { return :reading }
  if not is_zero_or_more(reader.lighting_milliwatts) { return :lighting }
  if not reader.refresh.is_possible() { return :refresh }
  if not reader.save.is_possible() { return :save }
  if reader.download is some(download) {
    if download.every_pages == 0 or not download.pulse.is_possible() { return :download }
  }

  if not (0 <= reader.gauge_error_millivolts <= 1000) { return :gauge_error }
  if not (0 <= reader.thermometer_error_celsius <= 50) { return :thermometer_error }
  none
}

fn case_fault(study: Study, case: Case) -> CaseFault? {
  claim (result is none) == study.covers(case)

  cell = study.cells.get(case.cell) else return :cell
  if study.readers.get(case.reader) is none { return :reader }

  // Resistance climbs steeply with cold and wear, so a guess past the data could be far too kind.
  if not covers(cell.by_celsius, case.celsius) { return :celsius }
  if case.cycles < 0 or not covers(cell.by_cycles, case.cycles) { return :cycles }
  if not is_positive(case.capacity) or not is_positive(case.resistance) { return :factors }
  none
}

fn is_usable(points: [Derating]) -> Bool {
  for i in 1..points.size {
    if points[i - 1].at >= points[i].at { return false }
  }

  not points.is_empty()
    and points.all(point => is_positive(point.capacity) and is_positive(point.resistance))
}

// The points have to be in order.
fn covers(points: [Derating], at: Int) -> Bool {
  points.first() is some(first) and points.last() is some(last) and first.at <= at <= last.at
}

fn Pulse.is_possible(self) -> Bool { is_zero_or_more(@milliwatts) and @time > 0s }

fn is_positive(x: F64) -> Bool { x.is_finite() and x > 0.0 }

fn is_zero_or_more(x: F64) -> Bool { x.is_finite() and x >= 0.0 }
