import random

fn sample() -> Grid {
  Grid { celsius_edges: [-20, 0, 25], cycle_edges: [0, 300, 600, 1001] }
}

test "a value on an edge belongs to the band above it" {
  grid = sample()
  expect grid.is_valid() and grid.rows() == 2 and grid.columns() == 3
  expect grid.place_of(-20, 0) == Place { row: 0, column: 0 }
  expect grid.place_of(-1, 300) == Place { row: 0, column: 1 }
  expect grid.place_of(0, 299) == Place { row: 1, column: 0 }
  expect grid.place_of(24, 1000) == Place { row: 1, column: 2 }
}

test "nothing outside the edges has a place" {
  expect sample().place_of(each(Int.min_value(), -21, 25), 0) is none
  expect sample().place_of(0, each(-1, 1001, Int.max_value())) is none
}

test "edges have to rise, and make at least one band" {
  for edges in [List<Int>(), [5], [5, 5], [0, 10, 5]] {
    expect not Grid { ..sample(), celsius_edges: edges }.is_valid()
    expect not Grid { ..sample(), cycle_edges: edges }.is_valid()
  }
}

fn rows_reached(grid: Grid, celsius: Int, error: Int) -> (Int, Int) {
  reach = grid.reach_of(celsius, 0, error) else panic("that's outside the grid")
  (reach.first_row, reach.last_row)
}

test "a thermometer reaches a band if it could show that band's nearest degree" {
  expect rows_reached(sample(), -2, 1) == (0, 0) and rows_reached(sample(), -1, 1) == (0, 1)
  expect rows_reached(sample(), 0, 1) == (0, 1) and rows_reached(sample(), 1, 1) == (1, 1)
  expect sample().reach_of(each(-21, 25), 0, 50) is none
}

test "a thermometer could show more than an Int holds" {
  (least, most) = (Int.min_value(), Int.max_value())
  grid = Grid { ..sample(), celsius_edges: [least, least + 50, most - 1, most] }
  expect rows_reached(grid, least, 50) == (0, 1) and rows_reached(grid, most - 1, 50) == (1, 2)
}

test "a case reaches just the table cells that it could look up" (seed: u64) {
  var rng = random.new(seed)
  inner = List.filled_by(64, i => i - 19).filter(_ => rng.chance(0.2))
  grid = Grid { ..sample(), celsius_edges: [-20] + inner + [45] }
  (celsius, cycles, error) = (rng.between(-20, 44), rng.below(1001), rng.below(51))
  shown = List.filled_by(2 * error + 1, i => celsius - error + i)
  reach = grid.reach_of(celsius, cycles, error) else panic("that's inside the grid")
  expect grid.place_of(celsius, cycles) == reach.own
  expect Set.of(shown.filter_map(degrees => grid.place_of(degrees, cycles))).keys()
    == List.filled_by(reach.last_row - reach.first_row + 1, i => reach.at(reach.first_row + i))
}
