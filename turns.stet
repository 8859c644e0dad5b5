// Runs several readers through the plain version, taking turns at each pulse. A pulse has to wait
// for the one before it, so a reader by itself leaves the processor idle most of the time.

import ./circuit { Circuit }
import ./curves { full_charge }
import ./model
import ./plain { Battery, Ending }

// Enough readers to keep a processor busy.
pub const batch_size = 16

// Nothing here is vectorized. `simd` only allows newer scalar instructions, of which it takes
// fewer.
pub simd fn replay_all(circuits: [Circuit], thresholds: [Int]) -> List<Ending> {
  require thresholds.size == circuits.size
  claim result.size == circuits.size
  claim every i in 0..circuits.size { result[i].is_for(circuits[i], F32(thresholds[i])) }

  runs = List.filled_by(circuits.size, index => {
    Run { index, circuit: circuits[index], threshold: F32(thresholds[index]) }
  })

  var batch = Batch { circuits, thresholds, runs, endings: List.filled(circuits.size, none) }
  var pages = 0, next_download = 1
  while not batch.runs.is_empty() {
    invariant 0 <= pages < next_download and batch.is_ready_for(:reading, pages)
    invariant every run in batch.runs { run.has_no_download(pages, next_download) }
    invariant identical(batch.circuits, circuits) and batch.thresholds == thresholds
    decreases max(full_charge + 1 - pages, 0)

    batch.take_turns(:reading, pages)
    pages += 1
    batch.take_turns(:refresh, pages)
    if pages == next_download {
      batch.take_turns(:download, pages)
      next_download = first_download_after(pages, batch.runs)
    }
  }

  batch.endings.map(ending => ending else panic("every run has ended"))
}

type Step = reading | refresh | download

type Batch { circuits: [Circuit], thresholds: [Int], runs: List<Run>, endings: List<Ending?> }

// Every run that's left is about to take this step, and those that have ended did so rightly.
spec fn Batch.is_ready_for(self, step: Step, pages: Int) -> Bool {
  @thresholds.size == @circuits.size
    and @endings.size == @circuits.size
    and (every run in @runs { @has_case(run) and run.is_ready_for(step, pages) })
    and every i in 0..@endings.size {
      if @endings[i] is some(ending) { ending.is_for(@circuits[i], F32(@thresholds[i])) }
    }
}

spec fn Batch.has_case(self, run: Run) -> Bool {
  run.index < min(@circuits.size, @thresholds.size)
    and identical(run.circuit, @circuits[run.index])
    and identical(run.threshold, F32(@thresholds[run.index]))
}

// Gives each run a turn, and removes those that end.
inline fn Batch.take_turns(edit self, step: Step, pages: Size) {
  proved require @is_ready_for(step, pages)
  claim @is_ready_for(step.next(), step.pages_after(pages))
  claim identical(@circuits, old @circuits) and @thresholds == old @thresholds
  claim every run in @runs {
    any was in old @runs { was.circuit.download_every == run.circuit.download_every }
  }

  var at = 0
  while at < @runs.size {
    invariant 0 <= at <= @runs.size and @endings.size == @circuits.size
    invariant every run in @runs { @has_case(run) }
    invariant every k in 0..at { @runs[k].is_ready_for(step.next(), step.pages_after(pages)) }
    invariant every k in at..@runs.size { @runs[k].is_ready_for(step, pages) }
    invariant every i in 0..@endings.size {
      if @endings[i] is some(ending) { ending.is_for(@circuits[i], F32(@thresholds[i])) }
    }

    invariant every run in @runs {
      any was in old @runs { was.circuit.download_every == run.circuit.download_every }
    }

    decreases @runs.size - at

    if @runs[at].take_turn(step, pages) is some(ending) {
      @endings[@runs.swap_remove(at).index] = ending
    } else {
      at += 1
    }
  }
}

spec fn Step.next(self) -> Step {
  match self {
    :reading => :refresh
    :refresh => :download
    :download => :reading
  }
}

spec fn Step.pages_after(self, pages: Int) -> Int {
  if self is :reading { pages + 1 } else { pages }
}

type Run { index: Size, circuit: Circuit, threshold: F32, battery: Battery = Battery() }

// The reader has finished this many pages without stopping, and its battery is the model's.
spec fn Run.is_ready_for(self, step: Step, pages: Int) -> Bool {
  has_read = model.after_page(@circuit, pages)
  expected = match step {
    :reading => model.turned(@circuit, pages)
    :refresh => has_read
    :download => model.then(@circuit, has_read, @circuit.refresh)
  }

  (if step is :reading { pages >= 0 } else { pages > 0 })
    and @battery.is_at(@circuit, expected)
    and model.pages_read(@circuit, @threshold) == model.last_page(@circuit, @threshold, pages)
    and (pages == 0 or not model.is_below(@circuit, pages, @threshold))
}

inline fn Run.take_turn(edit self, step: Step, pages: Size) -> Ending? {
  proved require @is_ready_for(step, pages)
  claim identical(self, Run { ..old self, battery: @battery })
  claim if result is some(ending) {
    ending.is_for(@circuit, @threshold)
  } else {
    @is_ready_for(step.next(), step.pages_after(pages))
  }

  match step {
    :reading => {
      millivolts = @battery.draw(@circuit, @circuit.reading) else return :died(pages)
      if millivolts < @threshold { @battery.shut_down(@circuit, pages + 1) } else { none }
    }
    :refresh => if @battery.draw(@circuit, @circuit.refresh) is none { :died(pages) } else { none }
    :download => if @battery.download_if_due(@circuit, pages) { none } else { :died(pages) }
  }
}

spec fn Run.has_no_download(self, after: Int, before: Int) -> Bool {
  every page in after + 1..before { not model.downloads_after(@circuit, page) }
}

fn first_download_after(page: Size, runs: [Run]) -> Int {
  claim result > page and every run in runs { run.has_no_download(page, result) }

  var first = Int.max_value()
  for run in runs {
    interval = run.circuit.download_every
    if interval != 0 { first = min(first, (page / interval + 1) * interval) }
  }

  first
}
