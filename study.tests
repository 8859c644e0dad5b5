import ./tests/samples { case_at, lit_reader, small_cell, study_of, with_errors }

fn wide() -> Grid { Grid { celsius_edges: [-100, 100], cycle_edges: [0, 2000] } }

fn not_positive() -> F64 { each(0.0, -1.0, F64.nan(), F64.infinity()) }

fn not_zero_or_more() -> F64 { each(-0.001, F64.nan(), F64.infinity()) }

test "cases at the very ends of the data are accepted, and so is an empty study" {
  expect check(study_of([case_at(-20, 0), case_at(45, 1000)]), wide()) succeeds
  expect check(Study { cells: [], readers: [], cases: [] }, wide()) succeeds
}

test "a cell's numbers have to be finite and positive" {
  cell = small_cell()
  bad = not_positive()
  expect cell_fault(Cell { ..cell, capacity_mah: bad }) == :capacity
  expect cell_fault(Cell { ..cell, recovery: 0s }) == :sag
  expect cell_fault(Cell { ..cell, sag_milliohms: not_zero_or_more() }) == :sag
  expect cell_fault(Cell { ..cell, sag_milliohms: 0.0 }) is none

  var changed = copy cell
  changed.by_cycles[1].resistance = bad
  expect cell_fault(changed) == :by_cycles
  changed.by_celsius[0].capacity = bad
  expect cell_fault(changed) == :by_celsius
  changed.curve[4].milliohms = bad
  expect cell_fault(changed) == :curve_resistances
}

test "a curve has to cover the whole charge, in order" {
  cell = small_cell()
  for curve in [cell.curve[..0], cell.curve[1..], cell.curve[..4]] {
    expect cell_fault(Cell { ..cell, curve }) == :curve_percents
  }

  var changed = copy cell
  changed.curve[2].percent = each(4.0, 3.0, F64.nan())
  expect cell_fault(changed) == :curve_percents
}

test "a curve may be flat, but may not fall" {
  var cell = small_cell()
  cell.curve[2].millivolts = 3450
  expect cell_fault(cell) is none
  cell.curve[2].millivolts = 3449
  expect cell_fault(cell) == :curve_voltages
}

test "temperature and aging data can't be empty, unsorted or repeated" {
  cell = small_cell()
  for points in [
    List<Derating>(),
    cell.by_cycles.reversed(),
    cell.by_cycles + cell.by_cycles[1..],
  ] {
    expect cell_fault(Cell { ..cell, by_celsius: points }) == :by_celsius
    expect cell_fault(Cell { ..cell, by_cycles: points }) == :by_cycles
  }
}

test "a reader has to draw power while it's read" {
  reader = lit_reader()
  expect reader_fault(Reader { ..reader, brownout_millivolts: 0 }) == :brownout
  expect reader_fault(Reader { ..reader, page_time: 0s }) == :reading
  expect reader_fault(Reader { ..reader, reading_milliwatts: not_positive() }) == :reading
  expect reader_fault(Reader { ..reader, lighting_milliwatts: not_zero_or_more() }) == :lighting
  expect reader_fault(Reader { ..reader, lighting_milliwatts: 0.0, download: none }) is none
}

test "a pulse has to take time, and can't charge the battery" {
  reader = lit_reader()
  pulse = each(Pulse { milliwatts: 1.0, time: 0s }, Pulse { milliwatts: -1.0, time: 1s })
  expect reader_fault(Reader { ..reader, refresh: pulse }) == :refresh
  expect reader_fault(Reader { ..reader, save: pulse }) == :save
  for download in [
    Download { pulse, every_pages: 1 },
    Download { pulse: reader.save, every_pages: 0 },
  ] {
    expect reader_fault(Reader { ..reader, download }) == :download
  }
}

test "a sensor's error has to be in its range, whether or not the reader downloads" {
  reader = each(lit_reader(), Reader { ..lit_reader(), download: none })
  for (gauge, thermometer) in [(0, 0), (1000, 50)] {
    expect reader_fault(with_errors(reader, gauge, thermometer)) is none
  }

  for gauge in [Int.min_value(), -1, 1001, Int.max_value()] {
    expect reader_fault(with_errors(reader, gauge, 0)) == :gauge_error
  }

  for thermometer in [Int.min_value(), -1, 51, Int.max_value()] {
    expect reader_fault(with_errors(reader, 1000, thermometer)) == :thermometer_error
  }
}

test "a sensor's error is named after the reader's other faults, and the gauge's first" {
  reader = with_errors(lit_reader(), 1001, 51)
  expect reader_fault(reader) == :gauge_error
  download = Download { pulse: reader.save, every_pages: 0 }
  expect reader_fault(Reader { ..reader, download }) == :download
}

test "a case has to be covered by the study's data" {
  study = study_of([])
  case = case_at(0, 0)
  expect case_fault(study, Case { ..case, cell: each(-1, 1) }) == :cell
  expect case_fault(study, Case { ..case, reader: each(-1, 1) }) == :reader
  expect case_fault(study, case_at(each(-21, 46), 0)) == :celsius
  expect case_fault(study, case_at(0, each(-1, 1001))) == :cycles
  bad = not_positive()
  expect case_fault(study, Case { ..case, capacity: bad }) == :factors
  expect case_fault(study, Case { ..case, resistance: bad }) == :factors
}

test "a failure says which item is wrong" {
  var study = study_of([case_at(0, 0), case_at(60, 0)])
  expect check(study, wide()) fails :case(1, :celsius)
  expect check(study, Grid { ..wide(), cycle_edges: [] }) fails :grid
  study.readers.push(Reader { ..lit_reader(), page_time: 0s })
  expect check(study, wide()) fails :reader(1, :reading)
  study.cells[0].curve.clear()
  expect check(study, wide()) fails :cell(0, :curve_percents)
}

expect "{Invalid.case(1, :celsius)}" == "case 1: its cell's data must cover its temperature"
expect "{Invalid.cell(0, :capacity)}" == "cell 0: its capacity must be above 0"
expect "{Invalid.reader(2, :lighting)}" == "reader 2: its lighting power must be 0 or more"
expect "{Invalid.reader(0, :gauge_error)}" == "reader 0: its gauge error must be from 0 to 1,000 mV"
expect "{Invalid.grid}" == "the grid needs at least two edges each way, in rising order"
