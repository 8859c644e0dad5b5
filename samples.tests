// Data that several modules' tests share.
import ./study { Case, Cell, CurvePoint, Derating, Download, Pulse, Reader, Study }

// A lithium cell's shape, but so small that it drains in some hundreds of pages.
pub fn small_cell() -> Cell {
  Cell {
    capacity_mah: 120.0,
    curve: [
      CurvePoint { percent: 0.0, millivolts: 3000, milliohms: 320.0 },
      CurvePoint { percent: 4.0, millivolts: 3450, milliohms: 240.0 },
      CurvePoint { percent: 15.0, millivolts: 3680, milliohms: 180.0 },
      CurvePoint { percent: 55.0, millivolts: 3840, milliohms: 150.0 },
      CurvePoint { percent: 100.0, millivolts: 4200, milliohms: 150.0 },
    ],
    sag_milliohms: 90.0,
    recovery: 12s,
    by_celsius: [
      Derating { at: -20, capacity: 0.7, resistance: 7.0 },
      Derating { at: 0, capacity: 0.9, resistance: 2.5 },
      Derating { at: 25, capacity: 1.0, resistance: 1.0 },
      Derating { at: 45, capacity: 1.0, resistance: 0.8 },
    ],
    by_cycles: [
      Derating { at: 0, capacity: 1.0, resistance: 1.0 },
      Derating { at: 1000, capacity: 0.7, resistance: 2.2 },
    ],
  }
}

pub fn lit_reader() -> Reader {
  Reader {
    brownout_millivolts: 3100,
    page_time: 30s,
    reading_milliwatts: 15.0,
    lighting_milliwatts: 60.0,
    refresh: Pulse { milliwatts: 900.0, time: 500ms },
    save: Pulse { milliwatts: 1000.0, time: 2s },
    download: Download { pulse: Pulse { milliwatts: 700.0, time: 8s }, every_pages: 40 },
  }
}

pub fn case_at(celsius: Int, cycles: Int) -> Case { Case { cell: 0, reader: 0, celsius, cycles } }

pub fn study_of(cases: [Case]) -> Study {
  Study { cells: [small_cell()], readers: [lit_reader()], cases }
}

// A battery whose numbers can be worked by hand. It holds 3,600 amp-seconds, falls straight from
// 4,000 to 3,000 mV, and has almost no resistance.
pub fn ideal_cell() -> Cell {
  Cell {
    capacity_mah: 1000.0,
    curve: [
      CurvePoint { percent: 0.0, millivolts: 3000, milliohms: 1e-6 },
      CurvePoint { percent: 100.0, millivolts: 4000, milliohms: 1e-6 },
    ],
    sag_milliohms: 0.0,
    recovery: 1s,
    by_celsius: [Derating { at: 25, capacity: 1.0, resistance: 1.0 }],
    by_cycles: [Derating { at: 0, capacity: 1.0, resistance: 1.0 }],
  }
}

pub fn one_case(cell: Cell, reader: Reader) -> Study {
  Study { cells: [cell], readers: [reader], cases: [case_at(25, 0)] }
}
