// Runs all of a study's batches through the lanes, on every core.

import parallel
import ./circuit { Circuits }
import ./grid { Grid, Place }
import ./lanes { Drain }
import ./rows { lane_count }
import ./schedule { Schedule }
import ./tables { Pages, Table }
import ./verdicts { Verdict, is_lowest_above, lowest_threshold_above }

// `places` is in the study's order, and `drains` in the schedule's.
pub type Runs {
  circuits: read Circuits,
  pub readonly planned: read Schedule,
  pub readonly places: [Place],
  pub readonly drains: List<Drain>,
}
  where places.size == circuits.study.cases.size,
    planned.order.size == places.size,
    drains.size == places.size

// Takes a guess at each place's threshold.
pub fn drain(
  circuits: Circuits,
  planned: Schedule,
  places: [Place],
  guesses: Map<Place, F32>,
) -> Runs {
  from circuits, planned, places
  require places.size == circuits.size(), planned.order.size == places.size
  claim identical(result.planned, planned) and result.places == places
  claim every index in 0..planned.batch_count() {
    holds_at(
      result.drains,
      planned.bounds[index],
      drain_batch(planned.batch(index), circuits, places, guesses),
    )
  }

  var drains = List.filled(places.size, Drain {})
  prove every later in 0..planned.bounds.size {
    every index in 0..later { planned.bounds[index] <= planned.bounds[later] }
  }

  parallel.parts(edit drains, planned.bounds, (index, edit part) => {
    part.copy_from(drain_batch(planned.batch(index), circuits, places, guesses))
  })

  Runs { circuits, planned, places, drains }
}

spec fn holds_at(drains: [Drain], start: Int, batch: [Drain]) -> Bool {
  0 <= start <= drains.size - batch.size
    and every k in 0..batch.size { identical(drains[start + k], batch[k]) }
}

fn drain_batch(
  batch: [Int],
  circuits: Circuits,
  places: [Place],
  guesses: Map<Place, F32>,
) -> List<Drain> {
  require batch.size <= lane_count,
    places.size == circuits.size(),
    batch.all(case => 0 <= case < places.size)
  claim result.size == batch.size

  // The result is the lanes' own, for these cases in this order.
  claim any lanes.drain(given, _) returned drains {
    identical(drains, result)
      and every k in 0..batch.size { identical(given.get(k), some(circuits.of(batch[k]))) }
  }

  guessed = batch.map(case => guesses.get(places[case]) else panic("each place has a guess"))
  lanes.drain(circuits.at(batch), guessed)
}

pub fn Runs.table(self, grid: Grid) -> Table {
  claim result.grid == grid
  claim every place: Place { (result.at(place) is :untested) == (not @places.has(place)) }

  // Each run's reader stops in time at its own table cell's threshold, by what the lanes measured.
  claim every at, case in @planned.order {
    if result.at(@places[case]) is :threshold(found) {
      @drains[at].lowest_safe < F32(found.millivolts)
    }
  }

  // The case that an entry names is one of its own, and needs just what the entry says.
  claim every place: Place {
    match result.at(place) {
      :threshold(found) => @places.get(found.deciding_case) == place
      :unsavable(named) => @places.get(named) == place
      :untested => true
    }
  }

  claim every at, case in @planned.order {
    match result.at(@places[case]) {
      :threshold(found) if found.deciding_case == case =>
        is_lowest_above(found.millivolts, @drains[at].lowest_safe)
      :unsavable(named) if named == case => is_lowest_above(none, @drains[at].lowest_safe)
      else => true
    }
  }

  needs = @needs()
  decided = verdicts.decide(@places, needs)
  tables.assemble(grid, decided, @count_pages(decided))
}

// Returns each case's lowest safe threshold, or none if it has no safe one.
fn Runs.needs(self) -> List<Int?> {
  claim result.size == @places.size
  claim every at, case in @planned.order { is_lowest_above(result[case], @drains[at].lowest_safe) }

  var needs = List<Int?>.filled(@places.size, none)
  for at, case in @planned.order {
    needs[case] = lowest_threshold_above(@drains[at].lowest_safe)
  }

  needs
}

// Enough parts of the work to share it evenly among the cores.
const part_count = 64

fn Runs.count_pages(self, decided: Map<Place, Verdict>) -> Map<Place, Pages> {
  var total = tally(@planned.batch_count(), (edit pages, index) => {
    var ready = List<Int>()
    for at in @planned.bounds[index]..@planned.bounds[index + 1] {
      if @can_resume(at, decided) { ready.push(at) }
    }

    @count(ready, decided, edit pages)
  })

  // A run that has to start over would hold up a whole batch, so those get batches of their own.
  late = parallel.filter(List.filled_by(@places.size, at => at), at => not @can_resume(at, decided))
  rest = tally(late.size.ceil_div(lane_count), (edit pages, index) => {
    @count(late.chunk_up_to(index, lane_count), decided, edit pages)
  })

  add_all(edit total, rest)
  total
}

inline fn tally(batches: Int, count: pure fn(edit Map<Place, Pages>, Int)) -> Map<Place, Pages> {
  parallel.fold(
    batches,
    part_count,
    Map<Place, Pages>(),
    count,
    (edit total, take part) => add_all(edit total, part),
  )
}

fn add_all(edit total: Map<Place, Pages>, part: Map<Place, Pages>) {
  for place, pages in part { total.get_or_insert(place, Pages {}).add(pages) }
}

inline fn Runs.can_resume(self, at: Int, decided: Map<Place, Verdict>) -> Bool {
  @drains[at].can_resume(@threshold(at, decided))
}

// Takes positions in the schedule.
fn Runs.count(self, batch: [Int], decided: Map<Place, Verdict>, edit pages: Map<Place, Pages>) {
  require batch.size <= lane_count, batch.all(at => 0 <= at < @places.size)

  (cases, drains) = (batch.map(at => @planned.order[at]), batch.map(at => @drains[at]))
  thresholds = batch.map(at => @threshold(at, decided))
  for k, read in lanes.pages_until(@circuits.at(cases), drains, thresholds) {
    pages.get_or_insert(@places[cases[k]], Pages {}).add_case(read, drains[k].pages)
  }
}

// Where there's no threshold, the pages aren't reported, so the reader may as well stop at once.
fn Runs.threshold(self, at: Int, decided: Map<Place, Verdict>) -> Int {
  require 0 <= at < @places.size

  decided.get(@places[@planned.order[at]])?.millivolts else Int.max_value()
}
