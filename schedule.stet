// Divides a study's cases into batches that run well side by side. That changes no answer.

import parallel
import ./circuit { Circuit, Circuits, Load }
import ./curves { Segment, full_charge }
import ./rows { lane_count }
import ./study { Case, Study }

// `order` has each case once, and batch i is the part of it from `bounds[i]` to `bounds[i + 1]`.
pub data Schedule { order: List<Int>, bounds: List<Int> }

pub fn Schedule.batch_count(self) -> Int { @bounds.size - 1 }

pub fn Schedule.batch(self, index: Int) -> [Int] { @order[@bounds[index]..@bounds[index + 1]] }

// A batch's cases come from one family, and use charge at nearly the same rate. So they download
// together, reach each piece of the curve together, and stop at about the same page.
pub fn plan(circuits: Circuits) -> Schedule {
  var planned = by_family(circuits.study)
  families = replace(edit planned.bounds, [0])
  parallel.parts(
    edit planned.order,
    families,
    (_, edit family) => sort_by_rate(edit family, circuits),
  )
  for i in 1..families.size {
    for start in families[i - 1]..families[i] by lane_count {
      planned.bounds.push(min(start + lane_count, families[i]))
    }
  }

  planned
}

// Makes one large batch of each family, which is the cases of one cell in one reader. If those
// would be too few to fill the lanes, it's all the cases in one reader, or else the whole study.
fn by_family(study: Study) -> Schedule {
  most = study.cases.size / (2 * lane_count)
  readers = if 0 < study.readers.size <= most { study.readers.size } else { 1 }
  cells = if 0 < study.cells.size <= most / readers { study.cells.size } else { 1 }

  // This is a counting sort, which fills each family from its end.
  var bounds = List.filled(readers * cells + 1, 0), order = List.filled(study.cases.size, 0)
  for case in study.cases { bounds[family_of(case, readers, cells)] += 1 }
  for i in 1..bounds.size { bounds[i] += bounds[i - 1] }
  for index, case in reverse study.cases {
    edit bound = bounds[family_of(case, readers, cells)]
    bound -= 1
    order[bound] = index
  }

  Schedule { order, bounds }
}

fn family_of(case: Case, readers: Int, cells: Int) -> Int {
  (if readers > 1 { case.reader * cells } else { 0 }) + (if cells > 1 { case.cell } else { 0 })
}

fn sort_by_rate(edit cases: [Int], circuits: Circuits) {
  if cases.size <= lane_count { return }
  var rated = cases.map(case => (F32(0), case))
  rated.parallel_chunks(lane_count, (start, edit chunk) => {
    for k, circuit in circuits.at(cases[start..start + chunk.size]) { chunk[k].0 = rate(circuit) }
  })

  rated.sort_by_int(pair => pair.0.ordered_bits())
  for k, (_, case) in rated { cases[k] = case }
}

// Roughly the charge that a page uses, when a battery is a little over half full.
fn rate(circuit: Circuit) -> F32 {
  middle = circuit.curve[circuit.curve.partition_point(piece => piece.end < full_charge / 5 * 3)]
  page = drawn(circuit, middle, circuit.reading) + drawn(circuit, middle, circuit.refresh)
  if circuit.download_every == 0 { return page }
  page + drawn(circuit, middle, circuit.download) / F32(circuit.download_every)
}

fn drawn(circuit: Circuit, piece: Segment, load: Load) -> F32 {
  milliohms = piece.milliohms * circuit.resistance + load.sag_milliohms
  square = max(piece.millivolts * piece.millivolts - 4.0 * load.milliwatts * milliohms, 0.0)
  2.0 * load.milliwatts * load.charge_per_amp / (piece.millivolts + square.sqrt())
}
