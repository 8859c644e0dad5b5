// What the two calls refuse, and what they only just accept. study.tests tries each fault alone.
import ../pageturn { Cell, Grid, Invalid, Reader, Study, shutdown_table, unconfirmed_table }
import ./helpers {
  alone, by_both, coarse, cold_and_warm, one_table_cell, printed, threshold_at, verdict_at,
}
import ./readme_studies { at_celsius, readme_fleet, readme_study }
import ./samples { case_at, study_of }

test "bad data, a bad grid and a case outside the grid are refused" {
  study = study_of([case_at(0, 0), case_at(45, 0)])
  expect shutdown_table(study_of([case_at(-21, 0)]), coarse()) fails :case(0, :celsius)
  expect shutdown_table(study, Grid { ..coarse(), cycle_edges: [0] }) fails :grid
  expect shutdown_table(study, Grid { ..coarse(), celsius_edges: [0, 45] }) fails :case(1, :place)
}

test "a case outside the grid is named before a later case with bad data" {
  study = study_of([case_at(0, 0), case_at(45, 0), case_at(60, 0)])
  grid = Grid { ..coarse(), celsius_edges: [0, 45] }
  expect shutdown_table(study, grid) fails :case(1, :place)
  expect unconfirmed_table(study, grid) fails :case(1, :place)
}

test "the sensors' largest errors are accepted, and larger ones are refused" {
  study = readme_fleet([at_celsius(0, gauge_error: 1000, thermometer_error: 50)])
  found = by_both(study, cold_and_warm())
  expect verdict_at(found, 0) == (4399, 0) and found.lookup(5, 590) is :untested
  cold = threshold_at(found, 0, 590)
  expect cold.pages == alone(1, 3247) and cold.pages_at_worst == cold.pages

  both = readme_fleet([at_celsius(0, gauge_error: 1001, thermometer_error: 51)])
  one = readme_fleet([at_celsius(0, gauge_error: 1000, thermometer_error: 51)])
  expect shutdown_table(both, cold_and_warm()) fails :reader(0, :gauge_error)
  expect unconfirmed_table(both, cold_and_warm()) fails :reader(0, :gauge_error)
  expect shutdown_table(one, cold_and_warm()) fails :reader(0, :thermometer_error)
  expect unconfirmed_table(one, cold_and_warm()) fails :reader(0, :thermometer_error)
}

test "a brownout that's given in volts is refused" {
  var study = readme_study()
  study.readers[0].brownout_millivolts = each(u16(0), 1, 3, 499)
  expect shutdown_table(study, coarse()) fails :reader(0, :brownout)
  expect unconfirmed_table(study, coarse()) fails :reader(0, :brownout)
}

test "a brownout of 500 mV gets a table" {
  var study = readme_study()
  study.readers[0].brownout_millivolts = 500
  expect printed(by_both(study)) == ["2936 mV (3413 read, 0 lost)"]
}

expect "{Invalid.reader(0, :brownout)}" == "reader 0: its brownout voltage must be at least 500 mV"

test "a bad reader or cell is refused even if no case uses it, and the cell first" {
  var study = readme_study()
  study.readers.push(Reader { ..study.readers[0], brownout_millivolts: 3 })
  expect shutdown_table(study, one_table_cell()) fails :reader(1, :brownout)
  expect unconfirmed_table(study, one_table_cell()) fails :reader(1, :brownout)
  expect "{Invalid.reader(1, :brownout)}"
    == "reader 1: its brownout voltage must be at least 500 mV"

  study.cells.push(Cell { ..study.cells[0], capacity_mah: 0.0 })
  expect shutdown_table(study, one_table_cell()) fails :cell(1, :capacity)
  expect unconfirmed_table(study, one_table_cell()) fails :cell(1, :capacity)
  expect "{Invalid.cell(1, :capacity)}" == "cell 1: its capacity must be above 0"
}

// The README's battery, with aging data and a band of ages that begin below 0.
fn aged(cycles: Int) -> (Study, Grid) {
  var study = readme_study()
  (study.cells[0].by_cycles[0].at, study.cases[0].cycles) = (-5, cycles)
  (study, Grid { celsius_edges: [-10, 26], cycle_edges: [-5, 5] })
}

test "a battery with fewer than 0 cycles is refused, even if the data covers it" {
  (study, grid) = aged(each(-1, -5))
  expect shutdown_table(study, grid) fails :case(0, :cycles)
  expect unconfirmed_table(study, grid) fails :case(0, :cycles)
}

test "an age below 0 is named after a case's temperature, and before its factors and its place" {
  var (study, grid) = aged(-1)
  (study.cases[0].capacity, grid.cycle_edges[0]) = (0.0, 0)
  expect shutdown_table(study, grid) fails :case(0, :cycles)
  study.cases[0].celsius = -11
  expect shutdown_table(study, grid) fails :case(0, :celsius)
}

test "aging data and bands may begin below 0" {
  (study, grid) = aged(0)
  expect printed(by_both(study, grid)) == ["3262 mV (4032 read, 10 lost)"]
}

expect "{Invalid.case(0, :cycles)}"
  == "case 0: its cell's data must cover its age, which must be 0 cycles or more"
