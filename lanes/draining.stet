// Runs all of a study's batches through the lanes, on every core.

part counting

import parallel
import ../circuit { Circuits }
import ../grid { Grid, Place, Reach }
import ../tables { Table, Tally }
import ../verdicts { Verdict, is_lowest_above, lowest_threshold_above }
import ./lanes { Drain }
import ./rows { lane_count }
import ./schedule { Schedule }

// A study whose batteries have all been through the lanes. `reaches` is in the study's order, and
// `drains` in the schedule's.
pub type DrainedStudy {
  pub readonly circuits: read Circuits,
  pub readonly planned: read Schedule,
  pub readonly reaches: [Reach],
  pub readonly drains: List<Drain>,
}
  where reaches.size == circuits.study.cases.size,
    planned.order.size == reaches.size,
    drains.size == reaches.size

// Takes a guess at each place's threshold.
pub fn drain(
  circuits: Circuits,
  planned: Schedule,
  reaches: [Reach],
  guesses: Map<Place, F32>,
) -> DrainedStudy {
  from circuits, planned, reaches
  require reaches.size == circuits.size(), planned.order.size == reaches.size
  claim identical(result.planned, planned) and result.reaches == reaches
  claim identical(result.circuits, circuits)
  claim every index in 0..planned.batch_count() {
    holds_at(
      result.drains,
      planned.bounds[index],
      drain_batch(planned.batch(index), circuits, reaches, guesses),
    )
  }

  var drains = List.filled(reaches.size, Drain {})
  prove every later in 0..planned.bounds.size {
    every index in 0..later { planned.bounds[index] <= planned.bounds[later] }
  }

  parallel.parts(edit drains, planned.bounds, (index, edit part) => {
    part.copy_from(drain_batch(planned.batch(index), circuits, reaches, guesses))
  })

  DrainedStudy { circuits, planned, reaches, drains }
}

spec fn holds_at(drains: [Drain], start: Int, batch: [Drain]) -> Bool {
  0 <= start <= drains.size - batch.size
    and every k in 0..batch.size { identical(drains[start + k], batch[k]) }
}

// allow(slow-guard): testing each position costs far less than draining its battery.
fn drain_batch(
  batch: [Int],
  circuits: Circuits,
  reaches: [Reach],
  guesses: Map<Place, F32>,
) -> List<Drain> {
  require batch.size <= lane_count,
    reaches.size == circuits.size(),
    batch.all(case => 0 <= case < reaches.size)
  claim result.size == batch.size

  // The result is the lanes' own, for these cases in this order.
  claim any lanes.drain(given, _) returned drains {
    identical(drains, result)
      and every k in 0..batch.size { identical(given.get(k), some(circuits.of(batch[k]))) }
  }

  guessed = batch.map(case => guesses.get(reaches[case].own) else panic("each place has a guess"))
  lanes.drain(circuits.at(batch), guessed)
}

pub fn DrainedStudy.table(self, grid: Grid) -> Table {
  claim result.grid == grid
  claim every place: Place {
    (result.at(place) is :untested) == (not @reaches.any(reach => reach.own == place))
  }

  // Each run's reader stops in time at every threshold that it reaches, by what the lanes measured,
  // even if its gauge reads high by its full error.
  claim every at, case in @planned.order {
    every place: Place {
      if @reaches[case].has(place) and result.at(place) is :threshold(found) {
        @drains[at].lowest_safe < F32(found.millivolts - @circuits.gauge_error(case))
      }
    }
  }

  // The case that an entry names reaches it, and needs just what the entry says.
  claim every place: Place {
    if result.at(place).named_case() is some(named) {
      @reaches.get(named) is some(reach) and reach.has(place)
    }
  }

  claim every at, case in @planned.order {
    every place: Place {
      match result.at(place) {
        :threshold(found) if found.deciding_case == case => @is_need(at, found.millivolts)
        :unsavable(named) if named == case => @is_need(at, none)
        else => true
      }
    }
  }

  needs = @needs()
  decided = verdicts.decide(@reaches, needs)
  tables.assemble(grid, decided, @count_pages(decided))
}

// Whether this is a run's lowest safe threshold plus its gauge's error, or none if it has no safe
// one.
spec fn DrainedStudy.is_need(self, at: Int, need: Int?) -> Bool {
  require 0 <= at < @reaches.size

  given = need else return is_lowest_above(none, @drains[at].lowest_safe)
  is_lowest_above(given - @circuits.gauge_error(@planned.order[at]), @drains[at].lowest_safe)
}

fn DrainedStudy.needs(self) -> List<Int?> {
  claim result.size == @reaches.size
  claim every at, case in @planned.order { @is_need(at, result[case]) }

  var needs = List<Int?>.filled(@reaches.size, none)
  for at, case in @planned.order {
    lowest = lowest_threshold_above(@drains[at].lowest_safe)
    needs[case] = lowest.map(millivolts => millivolts + @circuits.gauge_error(case))
  }

  needs
}
