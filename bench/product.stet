// A made-up product's study: three cells, six readers, and ten designs of the refresh and the save.
import pageturn { Case, Cell, CurvePoint, Download, Grid, Pulse, Reader, Study }
import random
import ../demo/fleet

pub const design_count = 10

pub fn study(size: Size) -> Study {
  cells = [cell(1200.0, 11, 12s), cell(1500.0, 41, 15s), cell(2000.0, 101, 20s)]
  Study { cells, readers: readers(0), cases: cases(size) }
}

pub fn grid() -> Grid {
  Grid {
    celsius_edges: List.filled_by(14, band => 5 * band - 20),
    cycle_edges: List.filled_by(6, band => 200 * band),
  }
}

// With the light off and on, and with no downloads, frequent ones or rare ones.
pub fn readers(design: Int) -> List<Reader> {
  var all = List<Reader>()
  for (lighting_milliwatts, intervals) in [(0.0, [20, 120]), (70.0, [50, 200])] {
    offline = Reader {
      brownout_millivolts: 3000,
      page_time: 40s,
      reading_milliwatts: 25.0,
      lighting_milliwatts,
      refresh: Pulse { milliwatts: 700.0 + 40.0 * F64(design), time: 560ms - design * 20ms },
      save: Pulse { milliwatts: 1000.0 - 35.0 * F64(design), time: 1500ms + design * 150ms },
    }

    all.push(offline)
    for every_pages in intervals {
      pulse = Pulse { milliwatts: 800.0, time: 10s }
      all.push(Reader { ..offline, download: Download { pulse, every_pages: u32(every_pages) } })
    }
  }

  all
}

// A lithium cell's shape, with a knee near empty, and the demo's data on cold and wear.
fn cell(capacity_mah: F64, points: Int, recovery: Duration) -> Cell {
  curve = List.filled_by(points, i => {
    share = F64(i) / F64(points - 1)
    millivolts = 3680.0 + 120.0 * share + 400.0 * share * share - 680.0 * (-35.0 * share).exp()
    CurvePoint {
      percent: 100.0 * share,
      millivolts: u16(millivolts.round().to_int() else panic("the curve is finite")),
      milliohms: (150.0 + 150.0 * (-15.0 * share).exp()) * 1500.0 / capacity_mah,
    }
  })

  Cell { ..fleet.pouch_cell(), capacity_mah, curve, recovery }
}

fn cases(size: Size) -> List<Case> {
  var rng = random.new(2)
  List.filled_by(size, _ => Case {
    cell: rng.below(3),
    reader: rng.below(6),
    celsius: rng.between(-20, 44),
    cycles: rng.below(1000),
    capacity: 0.95 + 0.1 * rng.float(),
    resistance: 0.85 + 0.3 * rng.float(),
  })
}
