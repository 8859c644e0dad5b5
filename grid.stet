// The bands of temperature and age that a table is divided into.

// Each two neighboring edges make a band, which includes the lower edge but not the upper one. So
// [0, 10, 25] is the bands 0 to 9 and 10 to 24.
pub data Grid { celsius_edges: List<Int>, cycle_edges: List<Int> }

// A table cell's position: its band of temperature, and its band of age.
pub data Place { row: Size, column: Size }

// A case's own table cell, and the rows of that column which its thermometer could lead it to.
internal data Reach { own: Place, first_row: Size, last_row: Size }
  where first_row <= own.row <= last_row

internal fn Reach.has(self, place: Place) -> Bool {
  place.column == @own.column and @first_row <= place.row <= @last_row
}

internal fn Reach.at(self, row: Size) -> Place { Place { row, column: @own.column } }

// Whether the edges make at least one band each way, and no two bands overlap.
pub fn Grid.is_valid(self) -> Bool {
  claim result == @has_bands()

  makes_bands(@celsius_edges) and makes_bands(@cycle_edges)
}

pub spec fn Grid.has_bands(self) -> Bool { rises(@celsius_edges) and rises(@cycle_edges) }

spec fn rises(edges: [Int]) -> Bool {
  edges.size >= 2 and every i in 1..edges.size { edges[i - 1] < edges[i] }
}

pub spec fn Grid.spans(self, celsius: Int, cycles: Int) -> Bool {
  is_inside(@celsius_edges, celsius) and is_inside(@cycle_edges, cycles)
}

spec fn is_inside(edges: [Int], value: Int) -> Bool {
  edges.size > 0 and edges[0] <= value < edges[edges.size - 1]
}

pub fn Grid.rows(self) -> Size { max(@celsius_edges.size - 1, 0) }

pub fn Grid.columns(self) -> Size { max(@cycle_edges.size - 1, 0) }

// Returns none outside the grid.
pub fn Grid.place_of(self, celsius: Int, cycles: Int) -> Place? {
  claim if result is some(place) { @holds(place, celsius, cycles) }
  claim if @is_valid() { (result is not none) == @spans(celsius, cycles) }
  claim if @is_valid() {
    every place: Place {
      if @holds(place, celsius, cycles) { result == place }
    }
  }

  Place { row: try band_of(@celsius_edges, celsius), column: try band_of(@cycle_edges, cycles) }
}

pub spec fn Grid.holds(self, place: Place, celsius: Int, cycles: Int) -> Bool {
  is_in_band(@celsius_edges, place.row, celsius) and is_in_band(@cycle_edges, place.column, cycles)
}

// Returns none if the true temperature or the age is outside the grid.
internal fn Grid.reach_of(self, celsius: Int, cycles: Int, error: Int) -> Reach? {
  proved require @has_bands(), error >= 0
  claim (result is not none) == @spans(celsius, cycles)
  claim if result is some(reach) { @is_reach_of(reach, celsius, cycles, error) }

  own = try @place_of(celsius, cycles)
  (coldest, warmest) = (i128(celsius) - error, i128(celsius) + error)
  var first_row = own.row, last_row = own.row
  while first_row > 0 and coldest < @celsius_edges[first_row] { first_row -= 1 }
  while last_row + 1 < @rows() and @celsius_edges[last_row + 1] <= warmest { last_row += 1 }

  // A band that's reached holds the true temperature, or else its nearest degree could be shown.
  prove every row in first_row..last_row + 1 {
    @could_hold(Place { row, column: own.column }, celsius, cycles, error)
  } by {
    spec nearest = min(max(celsius, @celsius_edges[row]), @celsius_edges[row + 1] - 1)
    prove celsius - error <= nearest <= celsius + error
    prove @holds(Place { row, column: own.column }, nearest, cycles)
  }

  Reach { own, first_row, last_row }
}

internal spec fn Grid.is_reach_of(
  self,
  reach: Reach,
  celsius: Int,
  cycles: Int,
  error: Int,
) -> Bool {
  every place: Place {
    @holds(place, celsius, cycles) == (place == reach.own)
      and @could_hold(place, celsius, cycles, error) == reach.has(place)
  }
}

// Whether a table cell's bands hold this age, and a temperature that's within the error of this
// one.
internal spec fn Grid.could_hold(
  self,
  place: Place,
  celsius: Int,
  cycles: Int,
  error: Int,
) -> Bool {
  any shown in celsius - error..celsius + error + 1 { @holds(place, shown, cycles) }
}

spec fn is_in_band(edges: [Int], band: Int, value: Int) -> Bool {
  0 <= band < edges.size - 1 and edges[band] <= value < edges[band + 1]
}

fn band_of(edges: [Int], value: Int) -> Size? {
  claim if result is some(band) { is_in_band(edges, band, value) }
  claim if result is none { not is_inside(edges, value) }
  claim if result is none {
    every band in 0..edges.size { not is_in_band(edges, band, value) }
  }

  for band in 0..edges.size - 1 {
    if edges[band] <= value < edges[band + 1] { return band }
  }

  none
}

fn makes_bands(edges: [Int]) -> Bool {
  claim result == rises(edges)
  claim if result {
    every j in 0..edges.size {
      every i in 0..j { edges[i] < edges[j] }
    }
  }

  for i in 1..edges.size {
    if edges[i - 1] >= edges[i] { return false }
  }

  edges.size >= 2
}

// The positions of a place's own cases.
internal spec fn cases_at(reaches: [Reach], place: Place) -> [Int] {
  range_list(0, reaches.size).filter(case => reaches[case].own == place)
}

internal fn group_cases(reaches: [Reach]) -> Map<Place, List<Int>> {
  claim every reach in reaches { result.has(reach.own) }
  claim every place, cases in result { cases.size > 0 and cases == cases_at(reaches, place) }

  var groups = Map<Place, List<Int>>()
  for case, reach in reaches {
    invariant every other: Place {
      (groups.get(other) else []) == range_list(0, case).filter(i => reaches[i].own == other)
    }

    invariant every _, cases in groups { cases.size > 0 }
    invariant every i in 0..case { groups.has(reaches[i].own) }

    groups.get_or_insert(reach.own, []).push(case)
  }

  groups
}
