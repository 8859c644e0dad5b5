// Runs all of a study's batches through the lanes, on every core.

import parallel
import ./circuit { Circuits }
import ./grid { Place }
import ./lanes { Drain }
import ./rows { lane_count }
import ./schedule { Schedule }
import ./tables { Pages }
import ./verdicts { Verdict, lowest_threshold_above }

// `places` is in the study's order, and `drains` in the schedule's.
pub type Runs {
  circuits: read Circuits,
  planned: read Schedule,
  places: [Place],
  drains: List<Drain>,
}

// Takes a guess at each place's threshold.
pub fn drain(
  circuits: Circuits,
  planned: Schedule,
  places: [Place],
  guesses: Map<Place, F32>,
) -> Runs {
  from circuits, planned, places

  var drains = List.filled(places.size, Drain {})
  parallel.parts(edit drains, planned.bounds, (index, edit part) => {
    batch = planned.batch(index)
    guessed = batch.map(case => guesses.get(places[case]) else panic("each place has a guess"))
    part.copy_from(lanes.drain(circuits.at(batch), guessed))
  })

  Runs { circuits, planned, places, drains }
}

// Returns each case's lowest safe threshold, or none if it has no safe one.
pub fn Runs.needs(self) -> List<Int?> {
  var needs = List<Int?>.filled(@places.size, none)
  for at, case in @planned.order {
    needs[case] = lowest_threshold_above(@drains[at].lowest_safe)
  }

  needs
}

// Enough parts of the work to share it evenly among the cores.
const part_count = 64

pub fn Runs.count_pages(self, decided: Map<Place, Verdict>) -> Map<Place, Pages> {
  first = parallel.fold(
    @planned.batch_count(),
    part_count,
    Tally {},
    (edit tally, index) => {
      var ready = List<Int>()
      for at in @planned.bounds[index]..@planned.bounds[index + 1] {
        if @drains[at].can_resume(@threshold(at, decided)) {
          ready.push(at)
        } else {
          tally.late.push(at)
        }
      }

      @count(ready, decided, edit tally)
    },
    (edit tally, take part) => tally.add(part),
  )

  // A run that has to start over would hold up a whole batch, so those get batches of their own.
  batches = first.late.chunks(lane_count).list()
  var total = parallel.fold(
    batches.size,
    part_count,
    Tally {},
    (edit tally, index) => @count(batches[index], decided, edit tally),
    (edit tally, take part) => tally.add(part),
  )
  total.add(first)
  total.pages
}

// Takes positions in the schedule.
fn Runs.count(self, batch: [Int], decided: Map<Place, Verdict>, edit tally: Tally) {
  (cases, drains) = (batch.map(at => @planned.order[at]), batch.map(at => @drains[at]))
  thresholds = batch.map(at => @threshold(at, decided))
  for k, read in lanes.pages_until(@circuits.at(cases), drains, thresholds) {
    tally.pages.get_or_insert(@places[cases[k]], Pages {}).add_case(read, drains[k].pages)
  }
}

// Where there's no threshold, the pages aren't reported, so the reader may as well stop at once.
fn Runs.threshold(self, at: Int, decided: Map<Place, Verdict>) -> Int {
  decided.get(@places[@planned.order[at]])?.millivolts else Int.max_value()
}

// `late` has the runs that aren't counted yet, because their checkpoints are past their thresholds.
type Tally { pages: Map<Place, Pages> = Map(), late: List<Int> = [] }

fn Tally.add(edit self, other: Tally) {
  for place, pages in other.pages { @pages.get_or_insert(place, Pages {}).add(pages) }
  @late.extend(other.late)
}
