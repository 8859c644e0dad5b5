// Divides a study's cases into batches that run well side by side. That changes no answer.

import parallel
import ../circuit { Circuit, Circuits, Load }
import ../curves { Segment, full_charge }
import ../study { Case }
import ./rows { lane_count }

// Batch i is the part of `order` from `bounds[i]` to `bounds[i + 1]`.
pub type Schedule { pub readonly order: List<Int>, pub readonly bounds: List<Int> }
  where order.all(case => 0 <= case < order.size),
    bounds.size > 0,
    every i in 1..bounds.size { 0 <= bounds[i - 1] <= bounds[i] <= order.size },
    every i in 1..bounds.size { bounds[i] - bounds[i - 1] <= lane_count }
  // Each case is in just one batch.
  claim is_permutation(@order, range_list(0, @order.size))
  claim @bounds[0] == 0 and @bounds[@bounds.size - 1] == @order.size

pub inline fn Schedule.batch_count(self) -> Int { @bounds.size - 1 }

pub inline fn Schedule.batch(self, index: Int) -> [Int] {
  require 0 <= index < @batch_count()

  @order[@bounds[index]..@bounds[index + 1]]
}

// A batch's cases come from one family, and use charge at nearly the same rate. So they download
// together, reach each piece of the curve together, and stop at about the same page.
pub fn plan(circuits: Circuits) -> Schedule {
  claim result.order.size == circuits.size()

  families = by_family(circuits)
  sorted = parallel.map(families, family => sorted_by_rate(family, circuits))
  var order = List<Int>(), bounds: List<Int> = [0]
  order.reserve(circuits.size())
  for done, family in sorted {
    invariant is_permutation(order, families[..done].flat_map(cases => cases))

    end = order.size + family.size
    var at = order.size
    while at < end {
      invariant at <= end and ends_batches(bounds, at)

      at = min(at + lane_count, end)
      bounds.push(at)
    }

    order.extend(family)
  }

  // allow(slow-guard): this is one pass over the cases, which have just been sorted.
  Schedule { order, bounds }
}

spec fn ends_batches(bounds: [Int], end: Int) -> Bool {
  bounds.size > 0
    and bounds[0] == 0
    and bounds[bounds.size - 1] == end
    and every i in 1..bounds.size {
      0 <= bounds[i - 1] <= bounds[i] <= min(bounds[i - 1] + lane_count, end)
    }
}

// A family is the cases of one cell in one reader. If those would be too few to fill the lanes,
// it's all the cases in one reader, or else the whole study.
fn by_family(circuits: Circuits) -> List<List<Int>> {
  claim is_permutation(result.flat_map(cases => cases), range_list(0, circuits.size()))

  study = circuits.study
  most = study.cases.size / (2 * lane_count)
  readers = if 0 < study.readers.size <= most { study.readers.size } else { 1 }
  cells = if 0 < study.cells.size <= most / readers { study.cells.size } else { 1 }
  var families = List.filled(readers * cells, List<Int>())
  for index, case in study.cases {
    invariant is_permutation(families.flat_map(cases => cases), range_list(0, index))

    families[family_of(case, readers, cells)].push(index)
  }

  families
}

fn family_of(case: Case, readers: Int, cells: Int) -> Int {
  require 1 <= readers <= 1 << 48, 1 <= cells <= (1 << 48) / readers
  require readers == 1 or 0 <= case.reader < readers, cells == 1 or 0 <= case.cell < cells
  claim 0 <= result < readers * cells

  (if readers > 1 { case.reader * cells } else { 0 }) + (if cells > 1 { case.cell } else { 0 })
}

// allow(slow-guard): testing each case costs far less than sorting it.
fn sorted_by_rate(cases: [Int], circuits: Circuits) -> List<Int> {
  require cases.all(case => 0 <= case < circuits.size())
  claim is_permutation(result, cases)

  if cases.size <= lane_count { return copy cases }
  var rates = List.filled(cases.size, F32(0))
  rates.parallel_chunks(lane_count, (start, edit chunk) => {
    for k, circuit in circuits.at(cases[start..start + chunk.size]) { chunk[k] = rate(circuit) }
  })

  var rated = List.filled_by(cases.size, k => (rates[k].ordered_bits(), cases[k]))
  spec unsorted = rated
  prove unsorted.map(pair => pair.1) == cases
  rated.sort_by_int(pair => pair.0)
  rated.map(pair => pair.1)
}

// Roughly the charge that a page uses, when a battery is a little over half full.
fn rate(circuit: Circuit) -> F32 {
  middle = circuit.curve[circuit.curve.partition_point(piece => piece.end < full_charge / 5 * 3)]
  page =
    charge_used(circuit, middle, circuit.reading) + charge_used(circuit, middle, circuit.refresh)
  if circuit.download_every == 0 { return page }
  page + charge_used(circuit, middle, circuit.download) / F32(circuit.download_every)
}

fn charge_used(circuit: Circuit, piece: Segment, load: Load) -> F32 {
  milliohms = piece.milliohms * circuit.resistance + load.sag_milliohms
  square = max(piece.millivolts * piece.millivolts - 4.0 * load.milliwatts * milliohms, 0.0)
  2.0 * load.milliwatts * load.charge_per_amp / (piece.millivolts + square.sqrt())
}
