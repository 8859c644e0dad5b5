// Grids, and short ways to get a table and read it, for the tests of the two calls.
import ../pageturn { Grid, Pages, Study, Table, Threshold, shutdown_table, unconfirmed_table }

pub fn coarse() -> Grid {
  Grid { celsius_edges: [-20, -5, 15, 46], cycle_edges: [0, 500, 1001] }
}

pub fn cold_and_warm() -> Grid { Grid { celsius_edges: [-10, 5, 25], cycle_edges: [0, 1000] } }

pub fn one_table_cell() -> Grid { Grid { celsius_edges: [-10, 26], cycle_edges: [0, 1000] } }

// Expects the two calls to give the same table, and returns it.
pub fn by_both(study: Study, grid: Grid = one_table_cell()) -> Table {
  found = shutdown_table(study, grid)
  expect unconfirmed_table(study, grid) == found
  found
}

// The printed entries of a table with one column.
pub fn printed(found: Table) -> List<Text> {
  "{found}".lines()[1..].map(line => "{line[12..].trim()}")
}

pub fn threshold_at(found: Table, celsius: Int, cycles: Int) -> Threshold {
  :threshold(threshold) = found.lookup(celsius, cycles) else panic("there's no threshold there")
  threshold
}

// A threshold, and the case that it names.
pub fn verdict_at(found: Table, celsius: Int, cycles: Int = 590) -> (Int, Int) {
  threshold = threshold_at(found, celsius, cycles)
  (threshold.millivolts, threshold.deciding_case)
}

// The pages of a table cell that has one case.
pub fn alone(total_read: Int, total_lost: Int) -> Pages {
  Pages { cases: 1, total_read, total_lost, most_lost: total_lost }
}
