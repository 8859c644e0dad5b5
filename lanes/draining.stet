// Runs all of a study's batches through the lanes, on every core.

import parallel
import ../circuit { Circuits }
import ../grid { Grid, Place, Reach }
import ../tables { Pages, Table }
import ../verdicts { Verdict, is_lowest_above, lowest_threshold_above }
import ./lanes { Drain }
import ./rows { lane_count }
import ./schedule { Schedule }

// A study whose batteries have all been through the lanes. `reaches` is in the study's order, and
// `drains` in the schedule's.
pub type DrainedStudy {
  pub readonly circuits: read Circuits,
  pub readonly planned: read Schedule,
  pub readonly reaches: [Reach],
  pub readonly drains: List<Drain>,
}
  where reaches.size == circuits.study.cases.size,
    planned.order.size == reaches.size,
    drains.size == reaches.size

// Takes a guess at each place's threshold.
pub fn drain(
  circuits: Circuits,
  planned: Schedule,
  reaches: [Reach],
  guesses: Map<Place, F32>,
) -> DrainedStudy {
  from circuits, planned, reaches
  require reaches.size == circuits.size(), planned.order.size == reaches.size
  claim identical(result.planned, planned) and result.reaches == reaches
  claim identical(result.circuits, circuits)
  claim every index in 0..planned.batch_count() {
    holds_at(
      result.drains,
      planned.bounds[index],
      drain_batch(planned.batch(index), circuits, reaches, guesses),
    )
  }

  var drains = List.filled(reaches.size, Drain {})
  prove every later in 0..planned.bounds.size {
    every index in 0..later { planned.bounds[index] <= planned.bounds[later] }
  }

  parallel.parts(edit drains, planned.bounds, (index, edit part) => {
    part.copy_from(drain_batch(planned.batch(index), circuits, reaches, guesses))
  })

  DrainedStudy { circuits, planned, reaches, drains }
}

spec fn holds_at(drains: [Drain], start: Int, batch: [Drain]) -> Bool {
  0 <= start <= drains.size - batch.size
    and every k in 0..batch.size { identical(drains[start + k], batch[k]) }
}

fn drain_batch(
  batch: [Int],
  circuits: Circuits,
  reaches: [Reach],
  guesses: Map<Place, F32>,
) -> List<Drain> {
  require batch.size <= lane_count,
    reaches.size == circuits.size(),
    batch.all(case => 0 <= case < reaches.size)
  claim result.size == batch.size

  // The result is the lanes' own, for these cases in this order.
  claim any lanes.drain(given, _) returned drains {
    identical(drains, result)
      and every k in 0..batch.size { identical(given.get(k), some(circuits.of(batch[k]))) }
  }

  guessed = batch.map(case => guesses.get(reaches[case].own) else panic("each place has a guess"))
  lanes.drain(circuits.at(batch), guessed)
}

pub fn DrainedStudy.table(self, grid: Grid) -> Table {
  claim result.grid == grid
  claim every place: Place {
    (result.at(place) is :untested) == (not @reaches.any(reach => reach.own == place))
  }

  // Each run's reader stops in time at every threshold that it reaches, by what the lanes measured,
  // even if its gauge reads high by its full error.
  claim every at, case in @planned.order {
    every place: Place {
      if @reaches[case].has(place) and result.at(place) is :threshold(found) {
        @drains[at].lowest_safe < F32(found.millivolts - @circuits.gauge_error(case))
      }
    }
  }

  // The case that an entry names reaches it, and needs just what the entry says.
  claim every place: Place {
    if result.at(place).named_case() is some(named) {
      @reaches.get(named) is some(reach) and reach.has(place)
    }
  }

  claim every at, case in @planned.order {
    every place: Place {
      match result.at(place) {
        :threshold(found) if found.deciding_case == case => @is_need(at, found.millivolts)
        :unsavable(named) if named == case => @is_need(at, none)
        else => true
      }
    }
  }

  needs = @needs()
  decided = verdicts.decide(@reaches, needs)
  own = @own_thresholds(decided)
  if @circuits.study.readers.all(reader => reader.has_true_sensors()) {
    pages = @count_pages(own)
    return tables.assemble(grid, decided, pages, pages)
  }

  (pages, pages_at_worst) = @count_both(own, @worst_thresholds(decided))
  tables.assemble(grid, decided, pages, pages_at_worst)
}

// Whether this is a run's lowest safe threshold plus its gauge's error, or none if it has no safe
// one.
spec fn DrainedStudy.is_need(self, at: Int, need: Int?) -> Bool {
  require 0 <= at < @reaches.size

  given = need else return is_lowest_above(none, @drains[at].lowest_safe)
  is_lowest_above(given - @circuits.gauge_error(@planned.order[at]), @drains[at].lowest_safe)
}

fn DrainedStudy.needs(self) -> List<Int?> {
  claim result.size == @reaches.size
  claim every at, case in @planned.order { @is_need(at, result[case]) }

  var needs = List<Int?>.filled(@reaches.size, none)
  for at, case in @planned.order {
    lowest = lowest_threshold_above(@drains[at].lowest_safe)
    needs[case] = lowest.map(millivolts => millivolts + @circuits.gauge_error(case))
  }

  needs
}

// Where there's no threshold, the pages aren't reported, so the reader may as well stop at once.
const at_once = Int.max_value()

// Returns each case's own table cell's threshold.
fn DrainedStudy.own_thresholds(self, decided: Map<Place, Verdict>) -> List<Int> {
  claim result.size == @reaches.size

  parallel.map(@reaches, reach => decided.get(reach.own)?.millivolts else at_once)
}

// Returns the true voltage below which each case stops at worst.
fn DrainedStudy.worst_thresholds(self, decided: Map<Place, Verdict>) -> List<Int> {
  claim result.size == @reaches.size

  parallel.filled_by(@reaches.size, case => {
    reach = @reaches[case]
    var highest = decided.get(reach.own)?.millivolts else return at_once
    for row in reach.first_row..reach.last_row + 1 {
      if decided.get(reach.at(row))?.millivolts is some(other) { highest = max(highest, other) }
    }

    verdicts.shifted(highest, @circuits.gauge_error(case))
  })
}

// Returns the pages at each case's own threshold, and at its worst. Errors can put those far from
// each other and from any guess, so the checkpoints aren't used.
fn DrainedStudy.count_both(
  self,
  own: [Int],
  worst: [Int],
) -> (Map<Place, Pages>, Map<Place, Pages>) {
  require own.size == @reaches.size, worst.size == @reaches.size

  batches = parallel.filled_by(@planned.batch_count(), index => {
    cases = @planned.batch(index)
    lanes.pages_until_both(
      @circuits.at(cases),
      cases.map(case => own[case]),
      cases.map(case => worst[case]),
    )
  })

  var pages = Map<Place, Pages>(), pages_at_worst = Map<Place, Pages>()
  for index, batch in batches {
    for k, (read, read_at_worst) in batch {
      at = @planned.bounds[index] + k
      (place, possible) = (@reaches[@planned.order[at]].own, @drains[at].pages)
      pages.get_or_insert(place, Pages {}).add_case(read, possible)
      pages_at_worst.get_or_insert(place, Pages {}).add_case(read_at_worst, possible)
    }
  }

  (pages, pages_at_worst)
}

// Enough parts of the work to share it evenly among the cores.
const part_count = 64

// Takes a threshold for each case.
fn DrainedStudy.count_pages(self, thresholds: [Int]) -> Map<Place, Pages> {
  require thresholds.size == @reaches.size

  var total = tally(@planned.batch_count(), (edit pages, index) => {
    var ready = List<Int>()
    for at in @planned.bounds[index]..@planned.bounds[index + 1] {
      if @can_resume(at, thresholds) { ready.push(at) }
    }

    @count(ready, thresholds, edit pages)
  })

  // A run that has to start over would hold up a whole batch, so those get batches of their own.
  late =
    parallel.filter(List.filled_by(@reaches.size, at => at), at => not @can_resume(at, thresholds))
  rest = tally(late.size.ceil_div(lane_count), (edit pages, index) => {
    @count(late.chunk_up_to(index, lane_count), thresholds, edit pages)
  })

  add_all(edit total, rest)
  total
}

inline fn tally(batches: Int, count: pure fn(edit Map<Place, Pages>, Int)) -> Map<Place, Pages> {
  parallel.fold(
    batches,
    part_count,
    Map<Place, Pages>(),
    count,
    (edit total, take part) => add_all(edit total, part),
  )
}

fn add_all(edit total: Map<Place, Pages>, part: Map<Place, Pages>) {
  for place, pages in part { total.get_or_insert(place, Pages {}).add(pages) }
}

inline fn DrainedStudy.can_resume(self, at: Int, thresholds: [Int]) -> Bool {
  @drains[at].checkpoint.can_resume(thresholds[@planned.order[at]])
}

// Takes positions in the schedule.
fn DrainedStudy.count(self, batch: [Int], thresholds: [Int], edit pages: Map<Place, Pages>) {
  require batch.size <= lane_count, batch.all(at => 0 <= at < @reaches.size)
  require thresholds.size == @reaches.size

  cases = batch.map(at => @planned.order[at])
  saved = batch.map(at => @drains[at].checkpoint)
  for k, read in lanes.pages_until(
    @circuits.at(cases),
    saved,
    cases.map(case => thresholds[case]),
  ) {
    pages.get_or_insert(@reaches[cases[k]].own, Pages {}).add_case(read, @drains[batch[k]].pages)
  }
}
