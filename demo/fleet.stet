// A made-up e-reader, and a fleet of batteries to try it with.
import pageturn { Case, Cell, CurvePoint, Derating, Download, Grid, Pulse, Reader, Study }
import random

pub fn study(size: Size) -> Study {
  Study { cells: [pouch_cell()], readers: readers(), cases: cases(size) }
}

pub fn grid() -> Grid {
  Grid { celsius_edges: [-20, -10, 0, 10, 20, 35, 45], cycle_edges: [0, 250, 500, 750, 1000] }
}

// The state of charge in percent, the open-circuit millivolts and the series milliohms.
const measured_curve = [
  (0.0, 3000, 300.0),
  (1.0, 3230, 265.0),
  (2.5, 3400, 235.0),
  (5.0, 3560, 205.0),
  (10.0, 3670, 180.0),
  (20.0, 3730, 165.0),
  (35.0, 3780, 155.0),
  (50.0, 3830, 150.0),
  (65.0, 3920, 150.0),
  (80.0, 4020, 150.0),
  (100.0, 4200, 150.0),
]

pub fn pouch_cell() -> Cell {
  Cell {
    capacity_mah: 1500.0,
    curve: measured_curve.map(((percent, millivolts, milliohms)) => {
      CurvePoint { percent, millivolts: u16(millivolts), milliohms }
    }),
    sag_milliohms: 80.0,
    recovery: 15s,
    by_celsius: [
      Derating { at: -20, capacity: 0.7, resistance: 7.5 },
      Derating { at: -10, capacity: 0.82, resistance: 4.2 },
      Derating { at: 0, capacity: 0.9, resistance: 2.5 },
      Derating { at: 10, capacity: 0.96, resistance: 1.6 },
      Derating { at: 25, capacity: 1.0, resistance: 1.0 },
      Derating { at: 45, capacity: 1.0, resistance: 0.8 },
    ],
    by_cycles: [
      Derating { at: 0, capacity: 1.0, resistance: 1.0 },
      Derating { at: 500, capacity: 0.86, resistance: 1.4 },
      Derating { at: 1000, capacity: 0.7, resistance: 2.2 },
    ],
  }
}

// The same device in daylight, in bed, and in bed with Wi-Fi on.
fn readers() -> List<Reader> {
  daylight = Reader {
    brownout_millivolts: 3000,
    page_time: 40s,
    reading_milliwatts: 25.0,
    refresh: Pulse { milliwatts: 900.0, time: 450ms },
    save: Pulse { milliwatts: 950.0, time: 2s },
    gauge_error_millivolts: 25,
    thermometer_error_celsius: 2,
  }

  in_bed = Reader { ..daylight, lighting_milliwatts: 70.0 }
  download = Download { pulse: Pulse { milliwatts: 800.0, time: 10s }, every_pages: 60 }
  [daylight, in_bed, Reader { ..in_bed, download }]
}

fn cases(size: Size) -> List<Case> {
  var rng = random.new(1)
  List.filled_by(size, index => {
    celsius = rng.between(-20, 44)
    Case {
      cell: 0,
      reader: index % 3,
      celsius,

      // Nobody has tried old batteries in the heat, so that corner comes out as untested.
      cycles: rng.below(if celsius < 35 { 1000 } else { 750 }),
      capacity: 0.95 + 0.1 * rng.float(),
      resistance: 0.85 + 0.3 * rng.float(),
    }
  })
}
