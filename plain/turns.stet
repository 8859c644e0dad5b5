// Runs several readers through the plain version, taking turns at each pulse. A pulse has to wait
// for the one before it, so a reader by itself leaves the processor idle most of the time.

import ../bounds/reserves { is_enough_to_save, reserves_for }
import ../circuit { Circuit, NeededCharge }
import ../models/model
import ../models/rounding
import ./plain { Battery }

// Enough readers to keep a processor busy.
pub const batch_size = 16

// A run doesn't depend on its threshold until it stops, so one run can try several.
pub const tried_count = 4

pub type Thresholds = [Int; tried_count]

inline fn for_each_tried<T: Plain>(item: fn(Int) -> T) -> [T; tried_count] {
  [item(0), item(1), item(2), item(3)]
}

// What some thresholds do for one reader.
pub data Outcome {
  read: [u32?; tried_count],  // The pages that it reads with each, or none if that one isn't safe.
  possible: u32,              // The pages that it would read with no threshold.
}

pub spec fn Outcome.is_for(self, circuit: Circuit, thresholds: Thresholds) -> Bool {
  @possible == model.pages_possible(circuit) and every k in 0..tried_count {
    (@read[k] is not none) == model.is_safe(circuit, F32(thresholds[k]))
      and if @read[k] is some(pages) { pages == model.pages_read(circuit, F32(thresholds[k])) }
  }
}

// Follows each reader from a full battery to its saves, and then on until it would have died.
//
// Nothing here is vectorized. `simd` only allows newer scalar instructions, of which it takes
// fewer.
pub simd fn run_all(circuits: [Circuit], thresholds: [Thresholds]) -> List<Outcome> {
  require thresholds.size == circuits.size
  claim result.size == circuits.size
  claim terminates
  claim every i in 0..circuits.size { result[i].is_for(circuits[i], thresholds[i]) }

  runs = List.filled_by(circuits.size, index => Run(index, circuits[index], thresholds[index]))
  var batch = Batch { circuits, thresholds, runs, outcomes: List.filled(circuits.size, none) }
  var pages = 0, next_download = 1
  while not batch.runs.is_empty() {
    invariant 0 <= pages < next_download and batch.is_ready_for(:reading, pages)
    invariant every run in batch.runs { run.has_no_download(pages, next_download) }
    invariant identical(batch.circuits, circuits) and batch.thresholds == thresholds
    decreases Int.max_value() - pages

    batch.take_turns(:reading, pages)
    pages += 1
    batch.take_turns(:refresh, pages)
    if pages == next_download {
      batch.take_turns(:download, pages)
      next_download = first_download_after(pages, batch.runs)
    }
  }

  batch.outcomes.map(outcome => outcome else panic("every run has ended"))
}

type Step = reading | refresh | download

type Batch {
  circuits: [Circuit],
  thresholds: [Thresholds],
  runs: List<Run>,
  outcomes: List<Outcome?>,
}

// Every run that's left is about to take this step, and those that have ended did so rightly.
spec fn Batch.is_ready_for(self, step: Step, pages: Int) -> Bool {
  @thresholds.size == @circuits.size
    and @outcomes.size == @circuits.size
    and (every run in @runs { @has_case(run) and run.is_ready_for(step, pages) })
    and every i in 0..@outcomes.size {
      if @outcomes[i] is some(outcome) { outcome.is_for(@circuits[i], @thresholds[i]) }
    }
}

spec fn Batch.has_case(self, run: Run) -> Bool {
  run.index < min(@circuits.size, @thresholds.size)
    and identical(run.circuit, @circuits[run.index])
    and run.thresholds == @thresholds[run.index]
}

// Gives each run a turn, and removes those that end.
inline fn Batch.take_turns(edit self, step: Step, pages: Size) {
  proved require @is_ready_for(step, pages)
  claim @is_ready_for(step.next(), step.pages_after(pages))
  claim identical(@circuits, old @circuits) and @thresholds == old @thresholds
  claim every run in @runs {
    any was in old @runs { was.circuit.download_every == run.circuit.download_every }
  }

  var at = 0
  while at < @runs.size {
    invariant every run in @runs { @has_case(run) }

    // The runs before `at` have had their turn, and the rest are waiting for it.
    invariant every k in 0..at { @runs[k].is_ready_for(step.next(), step.pages_after(pages)) }
    invariant every k in at..@runs.size { @runs[k].is_ready_for(step, pages) }

    decreases @runs.size - at

    if @runs[at].take_turn(step, pages) is some(outcome) {
      @outcomes[@runs.swap_remove(at).index] = outcome
    } else {
      at += 1
    }
  }
}

spec fn Step.next(self) -> Step {
  match self {
    :reading => :refresh
    :refresh => :download
    :download => :reading
  }
}

spec fn Step.pages_after(self, pages: Int) -> Int {
  if self is :reading { pages + 1 } else { pages }
}

// One reader's progress from a full battery to its death.
type Run {
  index: Size,
  circuit: Circuit,
  thresholds: Thresholds,
  highest: F32,  // Above this, one comparison clears a page for all the thresholds that are left.
  to_save: NeededCharge,
  battery: Battery = Battery(),
  stops: [Stop; tried_count] = [:not_yet; tried_count],
}

fn Run.new(index: Size, circuit: Circuit, thresholds: Thresholds) -> Run {
  claim result.is_ready_for(:reading, 0)
  claim result.index == index
    and identical(result.circuit, circuit)
    and result.thresholds == thresholds

  highest = highest_of(thresholds)
  Run { index, circuit, thresholds, highest, to_save: reserves_for(circuit).to_save }
}

fn highest_of(thresholds: Thresholds) -> F32 {
  claim every k in 0..tried_count { F32(thresholds[k]) <= result }

  highest = thresholds.max() else never
  prove every k in 0..tried_count { F32(thresholds[k]) <= F32(highest) } by {
    rounding.conversion_keeps_order(thresholds[k], highest)
  }

  F32(highest)
}

type Stop = not_yet | after(u32) | too_late

// The reader has finished this many pages, and its battery is the model's.
spec fn Run.is_ready_for(self, step: Step, pages: Int) -> Bool {
  has_read = model.after_page(@circuit, pages)
  expected = match step {
    :reading => model.turned(@circuit, pages)
    :refresh => has_read
    :download => model.then(@circuit, has_read, @circuit.refresh)
  }

  (if step is :reading { pages >= 0 } else { pages > 0 })
    and @battery.is_at(@circuit, expected)
    and @battery.previous_page_end == model.charge_after(@circuit, pages)
    and is_enough_to_save(@circuit, @to_save)
    and model.pages_possible(@circuit) == model.final_page(@circuit, pages)
    and every k in 0..tried_count {
      (if @stops[k] is :not_yet { F32(@thresholds[k]) <= @highest })
        and @stops[k].is_right_after(pages, @circuit, F32(@thresholds[k]))
    }
}

spec fn Stop.is_right_after(self, pages: Int, circuit: Circuit, threshold: F32) -> Bool {
  match self {
    :not_yet => pages >= 0
      and model.pages_read(circuit, threshold) == model.last_page(circuit, threshold, pages)
      and (pages == 0 or not model.is_below(circuit, pages, threshold))
      and model.could_always_save(circuit, pages)
    :after(page) =>
      model.is_safe(circuit, threshold) and page == model.pages_read(circuit, threshold)
    :too_late => not model.is_safe(circuit, threshold)
  }
}

// Returns the outcome once the reader has died.
inline fn Run.take_turn(edit self, step: Step, pages: Size) -> Outcome? {
  proved require @is_ready_for(step, pages)
  claim identical(self, Run { ..old self, highest: @highest, battery: @battery, stops: @stops })
  claim if result is some(outcome) {
    outcome.is_for(@circuit, @thresholds)
  } else {
    @is_ready_for(step.next(), step.pages_after(pages))
  }

  is_alive = match step {
    :reading => @read_page(pages + 1)
    :refresh => @battery.supply(@circuit, @circuit.refresh) is not none
    :download => @battery.download_if_due(@circuit, pages)
  }

  if is_alive { return none }
  Outcome { read: for_each_tried(k => @stops[k].pages_read()), possible: u32(pages) }
}

inline fn Stop.pages_read(self) -> u32? {
  if self is :after(page) { page } else { none }
}

// The save at a threshold is always run. Those before it are skipped while they're sure to work.
inline fn Run.read_page(edit self, page: Int) -> Bool {
  is_save_in_doubt = @battery.charge < @to_save
  millivolts = @battery.supply(@circuit, @circuit.reading) else return false
  if millivolts < @highest or is_save_in_doubt { @try_save(page, millivolts, is_save_in_doubt) }
  @battery.leave_page()
  true
}

inline fn Run.try_save(edit self, page: Int, millivolts: F32, is_save_in_doubt: Bool) {
  is_due = for_each_tried(k => {
    (millivolts < F32(@thresholds[k]) or is_save_in_doubt) and @stops[k] is :not_yet
  })

  if is_due.has(true) {
    can_save = @battery.can_save(@circuit)
    @stops =
      for_each_tried(k => @stops[k].after_page(page, can_save, millivolts < F32(@thresholds[k])))
    left = for_each_tried(k => if @stops[k] is :not_yet { @thresholds[k] } else { Int.min_value() })
    @highest = highest_of(left)
  }
}

inline fn Stop.after_page(self, page: Int, can_save: Bool, is_below: Bool) -> Stop {
  if self is not :not_yet { return self }
  if not can_save { :too_late } else if is_below { :after(u32(page)) } else { :not_yet }
}

spec fn Run.has_no_download(self, after: Int, before: Int) -> Bool {
  every page in after + 1..before { not model.downloads_after(@circuit, page) }
}

fn first_download_after(page: Size, runs: [Run]) -> Int {
  claim result > page and every run in runs { run.has_no_download(page, result) }

  var first = Int.max_value()
  for run in runs {
    interval = run.circuit.download_every
    if interval != 0 { first = min(first, (page / interval + 1) * interval) }
  }

  first
}
