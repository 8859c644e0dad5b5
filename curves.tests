test "two points with no charge between them make a step in the curve" {
  pieces = curve_through([
    CurvePoint { percent: 0.0, millivolts: 0, milliohms: 100.0 },
    CurvePoint { percent: 1e-12, millivolts: 3000, milliohms: 100.0 },
    CurvePoint { percent: 100.0, millivolts: 4000, milliohms: 100.0 },
  ])

  expect pieces.map(piece => (piece.start, piece.end, piece.millivolts))
    == [(0, 0, 0.0), (0, full_charge, 3000.0), (full_charge, full_charge, 4000.0)]
  expect piece_at(pieces, 0).millivolts == 3000.0
}

test "no resistance is rounded below 0, whatever its size and however steeply it falls" {
  percent = each(1e-7, 3e-7, 0.37, 12.5, 99.999_999_9)
  for exponent in -48..=42 {
    for digit in 1..30 {
      pieces = curve_through([
        CurvePoint { percent: 0.0, millivolts: 0, milliohms: F64(digit) * F64(10).powi(exponent) },
        CurvePoint { percent, millivolts: 65_535, milliohms: 1e-300 },
        CurvePoint { percent: 100.0, millivolts: 65_535, milliohms: 150.0 },
      ])

      expect not pieces.any(piece => piece.milliohms_at(piece.end) < 0.0)
    }
  }
}

test "a piece runs from one point to the next, at any voltage" (a: u16, b: u16, milliohms: u16) {
  points = [
    CurvePoint { percent: 0.0, millivolts: min(a, b), milliohms: F64(milliohms) + 1.0 },
    CurvePoint { percent: 100.0, millivolts: max(a, b), milliohms: 150.0 },
  ]

  piece = curve_through(points)[0]
  for (charge, point) in [(piece.start, points[0]), (piece.end, points[1])] {
    expect F64(piece.millivolts_at(charge)).is_near(F64(point.millivolts), 0.01)
    expect F64(piece.milliohms_at(charge)).is_near(point.milliohms, 0.01)
  }
}

test "a curve whose resistance never rises has no rise, however it rounds" (
  falls: List<(u8, F32)>,
) {
  var points: List<CurvePoint> = [CurvePoint { percent: 0.0, millivolts: 3000, milliohms: 1e12 }]
  for (digits, share) in falls {
    last = points[points.size - 1]
    points.push(CurvePoint {
      percent: last.percent + (100.0 - last.percent) * F64(10).powi(-1 - digits % 12),
      millivolts: 3000,
      milliohms: last.milliohms * if 1e-6 < share < 1.0 { F64(share) } else { 1.0 },
    })
  }

  points.push(CurvePoint { ..points[points.size - 1], percent: 100.0 })
  expect curve_through(points).all(piece => piece.next_rise > full_charge)
}
