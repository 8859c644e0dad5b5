// README.md's example, and the changes to it that several files test.
import ../pageturn { Case, Cell, CurvePoint, Derating, Download, Pulse, Reader, Study }
import ./samples { case_at, with_errors }

// The cell and the reader of README.md's example, with one cold and worn battery.
pub fn readme_study() -> Study {
  cell = Cell {
    capacity_mah: 1500.0,
    curve: [
      CurvePoint { percent: 0.0, millivolts: 3000, milliohms: 300.0 },
      CurvePoint { percent: 10.0, millivolts: 3670, milliohms: 180.0 },
      CurvePoint { percent: 100.0, millivolts: 4200, milliohms: 150.0 },
    ],
    sag_milliohms: 80.0,
    recovery: 15s,
    by_celsius: [
      Derating { at: -10, capacity: 0.8, resistance: 4.0 },
      Derating { at: 25, capacity: 1.0, resistance: 1.0 },
    ],
    by_cycles: [
      Derating { at: 0, capacity: 1.0, resistance: 1.0 },
      Derating { at: 1000, capacity: 0.7, resistance: 2.2 },
    ],
  }

  reader = Reader {
    brownout_millivolts: 3000,
    page_time: 40s,
    reading_milliwatts: 25.0,
    lighting_milliwatts: 70.0,
    refresh: Pulse { milliwatts: 900.0, time: 450ms },
    save: Pulse { milliwatts: 950.0, time: 2s },
  }

  Study { cells: [cell], readers: [reader], cases: [case_at(0, 590)] }
}

// The README's study, with a peak in resistance at 58% and a five-minute download. The peak's sides
// are this many percent wide.
pub fn peaked_study(milliohms: F64, side: F64 = 1.0) -> Study {
  var study = readme_study()
  study.cells[0].curve.insert(2, CurvePoint {
    percent: 58.0 - side,
    millivolts: 3947,
    milliohms: 164.0,
  })

  study.cells[0].curve.insert(3, CurvePoint { percent: 58.0, millivolts: 3953, milliohms })
  study.cells[0].curve.insert(4, CurvePoint {
    percent: 58.0 + side,
    millivolts: 3959,
    milliohms: 164.0,
  })

  study.readers[0].download = Download {
    pulse: Pulse { milliwatts: 800.0, time: 300s },
    every_pages: 60,
  }

  study
}

// A battery's true temperature, and its reader's errors.
pub data Sensed { celsius: Int, gauge_error: Int, thermometer_error: Int }

pub fn at_celsius(celsius: Int, gauge_error: Int = 0, thermometer_error: Int = 0) -> Sensed {
  Sensed { celsius, gauge_error, thermometer_error }
}

// The README's cell, with batteries at 590 cycles. Each is in its own copy of the README's reader.
pub fn readme_fleet(batteries: [Sensed]) -> Study {
  study = readme_study()
  Study {
    cells: study.cells,
    readers: batteries.map(
      its => with_errors(study.readers[0], its.gauge_error, its.thermometer_error)
    ),
    cases: List.filled_by(batteries.size, reader => Case {
      ..case_at(batteries[reader].celsius, 590),
      reader,
    }),
  }
}
