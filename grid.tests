fn sample() -> Grid {
  Grid { celsius_edges: [-20, 0, 25], cycle_edges: [0, 300, 600, 1001] }
}

test "a value on an edge belongs to the band above it" {
  grid = sample()
  expect grid.is_valid() and grid.rows() == 2 and grid.columns() == 3
  expect grid.place_of(-20, 0) == Place { row: 0, column: 0 }
  expect grid.place_of(-1, 300) == Place { row: 0, column: 1 }
  expect grid.place_of(0, 299) == Place { row: 1, column: 0 }
  expect grid.place_of(24, 1000) == Place { row: 1, column: 2 }
}

test "nothing outside the edges has a place" {
  expect sample().place_of(each(Int.min_value(), -21, 25), 0) is none
  expect sample().place_of(0, each(-1, 1001, Int.max_value())) is none
}

test "edges have to rise, and make at least one band" {
  for edges in [List<Int>(), [5], [5, 5], [0, 10, 5]] {
    expect not Grid { ..sample(), celsius_edges: edges }.is_valid()
    expect not Grid { ..sample(), cycle_edges: edges }.is_valid()
  }
}
