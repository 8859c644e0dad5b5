import ./samples { case_at, small_cell, study_of }

test "cold, wear and the battery's own factors multiply" {
  // At -10 °C the factors are 0.8 and 4.75, and at 500 cycles they're 0.85 and 1.6.
  case = Case { ..case_at(-10, 500), capacity: 0.5, resistance: 1.25 }
  circuit = circuits(study_of([case]))[0]
  expect circuit.resistance == 9.5

  // That leaves 40.8 mAh, or 146.88 amp-seconds, and the save takes 2 s.
  expect circuit.save.charge_per_amp.is_near(2e9 / 146.88, 2.0)
}

test "every pulse comes on top of reading and lighting" {
  circuit = circuits(study_of([case_at(25, 0)]))[0]
  loads = [circuit.reading, circuit.refresh, circuit.download, circuit.save]
  expect loads.map(load => load.milliwatts) == [75.0, 975.0, 775.0, 1075.0]
}

test "the data's own points are used as they are" {
  points = small_cell().by_celsius
  for point in points { expect derating_at(points, point.at) == point }
  expect derating_at(points[..1], -20) == points[0]
}

test "interpolation doesn't overflow between points that are far apart" {
  points = [
    Derating { at: Int.min_value(), capacity: 1.0, resistance: 1.0 },
    Derating { at: Int.max_value(), capacity: 3.0, resistance: 5.0 },
  ]

  expect derating_at(points, 0) == Derating { at: 0, capacity: 2.0, resistance: 3.0 }
}
