// Counts the pages that each table cell's cases read and lose, once its threshold is decided.

part of draining

type Tallies = Map<Place, Tally>

fn DrainedStudy.count_pages(self, decided: Map<Place, Verdict>) -> Tallies {
  own = @own_thresholds(decided)
  if @circuits.study.readers.all(reader => reader.has_true_sensors()) {
    @count_from_checkpoints(own)
  } else {
    @count_from_full(own, @worst_thresholds(decided))
  }
}

// Where there's no threshold, the pages aren't reported, so the reader may as well stop at once.
const at_once = Int.max_value()

// Returns each case's own table cell's threshold.
fn DrainedStudy.own_thresholds(self, decided: Map<Place, Verdict>) -> List<Int> {
  claim result.size == @reaches.size

  parallel.map(@reaches, reach => decided.get(reach.own)?.millivolts else at_once)
}

// Returns the true voltage below which each case stops at worst.
fn DrainedStudy.worst_thresholds(self, decided: Map<Place, Verdict>) -> List<Int> {
  claim result.size == @reaches.size

  parallel.filled_by(@reaches.size, case => {
    reach = @reaches[case]
    var highest = decided.get(reach.own)?.millivolts else return at_once
    for row in reach.first_row..reach.last_row + 1 {
      if decided.get(reach.at(row))?.millivolts is some(other) { highest = max(highest, other) }
    }

    verdicts.shifted(highest, @circuits.gauge_error(case))
  })
}

// With true sensors, a case has just one threshold, which is usually close to the guess at it.
fn DrainedStudy.count_from_checkpoints(self, thresholds: [Int]) -> Tallies {
  require thresholds.size == @reaches.size

  var total = over_batches(@planned.batch_count(), (edit tallies, index) => {
    var ready = List<Int>()
    for at in @planned.bounds[index]..@planned.bounds[index + 1] {
      if @can_resume(at, thresholds) { ready.push(at) }
    }

    @resume(ready, thresholds, edit tallies)
  })

  // A run that has to start over would hold up a whole batch, so those get batches of their own.
  late =
    parallel.filter(List.filled_by(@reaches.size, at => at), at => not @can_resume(at, thresholds))
  rest = over_batches(late.size.ceil_div(lane_count), (edit tallies, index) => {
    @resume(late.chunk_up_to(index, lane_count), thresholds, edit tallies)
  })

  add_all(edit total, rest)
  total
}

inline fn DrainedStudy.can_resume(self, at: Int, thresholds: [Int]) -> Bool {
  @drains[at].checkpoint.can_resume(thresholds[@planned.order[at]])
}

// Takes positions in the schedule.
// allow(slow-guard): testing each position costs far less than resuming its run.
fn DrainedStudy.resume(self, batch: [Int], thresholds: [Int], edit tallies: Tallies) {
  require batch.size <= lane_count, batch.all(at => 0 <= at < @reaches.size)
  require thresholds.size == @reaches.size

  (cases, saved) = (batch.map(at => @planned.order[at]), batch.map(at => @drains[at].checkpoint))
  limits = cases.map(case => thresholds[case])
  for k, read in lanes.pages_until(@circuits.at(cases), saved, limits) {
    @add_case(batch[k], read, read, edit tallies)
  }
}

// Errors can put a case's two thresholds far from each other and from any guess, so the checkpoints
// aren't used.
fn DrainedStudy.count_from_full(self, own: [Int], worst: [Int]) -> Tallies {
  require own.size == @reaches.size, worst.size == @reaches.size

  over_batches(@planned.batch_count(), (edit tallies, index) => {
    cases = @planned.batch(index)
    (lower, higher) = (cases.map(case => own[case]), cases.map(case => worst[case]))
    for k, (read, read_at_worst) in lanes.pages_until_both(@circuits.at(cases), lower, higher) {
      @add_case(@planned.bounds[index] + k, read, read_at_worst, edit tallies)
    }
  })
}

// Takes a position in the schedule.
inline fn DrainedStudy.add_case(
  self,
  at: Int,
  read: u32,
  read_at_worst: u32,
  edit tallies: Tallies,
) {
  place = @reaches[@planned.order[at]].own
  tallies.get_or_insert(place, Tally {}).add_case(read, read_at_worst, @drains[at].pages)
}

// Enough parts of the work to share it evenly among the cores.
const part_count = 64

inline fn over_batches(batches: Int, count: pure fn(edit Tallies, Int)) -> Tallies {
  parallel.fold(
    batches,
    part_count,
    Map<Place, Tally>(),
    count,
    (edit total, take part) => add_all(edit total, part),
  )
}

fn add_all(edit total: Tallies, part: Tallies) {
  for place, tally in part { total.get_or_insert(place, Tally {}).add(tally) }
}
