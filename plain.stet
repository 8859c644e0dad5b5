// The plain version, which follows a reader through one pulse at a time, and tests every pulse.

import ./circuit { Circuit, Load }
import ./curves { Segment, full_charge, no_segment, piece_at }
import ./model { State }

// How a run ended, and how many pages had been read by then.
pub type Ending = saved(Int) | save_failed(Int) | died(Int)

pub spec fn Ending.is_for(self, circuit: Circuit, threshold: F32) -> Bool {
  (stops, saves) = (model.stops(circuit, threshold), model.saves(circuit, threshold))
  match self {
    :saved(pages) => pages == model.pages_read(circuit, threshold) and saves
    :save_failed(pages) => pages == model.pages_read(circuit, threshold) and stops and not saves
    :died(pages) => pages == model.pages_read(circuit, threshold) and not stops
  }
}

// Reads from a full battery. After each page, the reader saves and shuts down if its voltage is
// below the threshold, and otherwise turns one more page.
pub fn replay(circuit: Circuit, threshold: Int) -> Ending {
  spec limit = F32(threshold)

  claim result.is_for(circuit, limit)
  claim never panics
  claim terminates

  var battery = Battery(), pages = 0
  loop {
    invariant pages >= 0 and battery.is_at(circuit, model.turned(circuit, pages))
    invariant model.pages_read(circuit, limit) == model.last_page(circuit, limit, pages)
    invariant pages == 0 or not model.is_below(circuit, pages, limit)
    decreases battery.charge + full_charge

    millivolts = battery.draw(circuit, circuit.reading) else return :died(pages)
    pages += 1
    if millivolts < F32(threshold) { return battery.shut_down(circuit, pages) }
    if not battery.turn_page(circuit, pages) { return :died(pages) }
  }
}

// Enough readers for `replay_all` to keep a processor busy.
pub const batch_size = 16

// Replays several readers, which take turns at each pulse. A pulse has to wait for the one before
// it, so a reader by itself leaves the processor idle most of the time.
//
// Nothing here is vectorized. `simd` only allows newer scalar instructions, of which it takes
// fewer.
pub simd fn replay_all(circuits: [Circuit], thresholds: [Int]) -> List<Ending> {
  require thresholds.size == circuits.size

  var endings = List.filled(circuits.size, Ending.died(0)), pages = 0, next_download = 1
  var runs = List.filled_by(circuits.size, index => {
    Run { index, circuit: circuits[index], threshold: F32(thresholds[index]) }
  })

  while not runs.is_empty() {
    take_turns(edit runs, edit endings, (edit run) => run.read_page(pages))
    pages += 1
    take_turns(edit runs, edit endings, (edit run) => run.refresh(pages))
    if pages == next_download {
      take_turns(edit runs, edit endings, (edit run) => run.download_if_due(pages))
      next_download = first_download_after(pages, runs)
    }
  }

  endings
}

type Run { index: Int, circuit: Circuit, threshold: F32, battery: Battery = Battery() }

// Gives each run a turn, and removes those that end.
inline fn take_turns(edit runs: List<Run>, edit endings: [Ending], turn: fn(edit Run) -> Ending?) {
  var at = 0
  while at < runs.size {
    if turn(edit runs[at]) is some(ending) {
      endings[runs.swap_remove(at).index] = ending
    } else {
      at += 1
    }
  }
}

inline fn Run.read_page(edit self, pages_read: Int) -> Ending? {
  millivolts = @battery.draw(@circuit, @circuit.reading) else return :died(pages_read)
  if millivolts < @threshold { @battery.shut_down(@circuit, pages_read + 1) } else { none }
}

inline fn Run.refresh(edit self, pages_read: Int) -> Ending? {
  if @battery.draw(@circuit, @circuit.refresh) is none { :died(pages_read) } else { none }
}

inline fn Run.download_if_due(edit self, pages_read: Int) -> Ending? {
  if @battery.download_if_due(@circuit, pages_read) { none } else { :died(pages_read) }
}

fn first_download_after(page: Int, runs: [Run]) -> Int {
  var first = Int.max_value()
  for run in runs {
    interval = run.circuit.download_every
    if interval != 0 { first = min(first, (page / interval + 1) * interval) }
  }

  first
}

// Rounding up can take a battery's last pulse a little past empty.
pub type Charge = i32 where -full_charge <= it <= full_charge

pub type Battery {
  pub readonly charge: Charge,
  pub readonly sag: F32,  // The voltage across the RC pair.
  segment: Segment,  // The piece of the curve that the last pulse read, which saves most searches.
}

pub fn Battery.new(charge: Charge = full_charge) -> Battery {
  Battery { charge, sag: 0.0, segment: no_segment }
}

pub spec fn Battery.is_at(self, circuit: Circuit, expected: State?) -> Bool {
  expected is some(state)
    and @charge == state.charge
    and identical(@sag, state.sag)
    and @segment.is_from(circuit.curve)
}

fn Battery.shut_down(self, circuit: Circuit, pages_read: Int) -> Ending {
  if @can_save(circuit) { :saved(pages_read) } else { :save_failed(pages_read) }
}

pub fn Battery.can_save(self, circuit: Circuit) -> Bool {
  var trial = copy self
  trial.draw(circuit, circuit.save) is not none
}

// Returns false if the reader dies.
pub fn Battery.turn_page(edit self, circuit: Circuit, pages_read: Int) -> Bool {
  @draw(circuit, circuit.refresh) is not none and @download_if_due(circuit, pages_read)
}

inline fn Battery.download_if_due(edit self, circuit: Circuit, pages_read: Int) -> Bool {
  is_due = circuit.download_every != 0 and pages_read % circuit.download_every == 0
  not is_due or @draw(circuit, circuit.download) is not none
}

// Powers one pulse, and returns the voltage at its end, or none if the reader dies.
pub inline fn Battery.draw(edit self, circuit: Circuit, load: Load) -> F32? {
  spec after = model.pulse(circuit, load, old @charge, old @sag)

  claim if (old @segment).is_from(circuit.curve) {
    identical(result, after?.millivolts) and (result is none or @is_at(circuit, after))
  }

  proof unfold model.pulse(circuit, load, @charge, @sag)
  charge_left = Int(@charge) - load.most_charge
  if not (@segment.start <= charge_left < @segment.end) {
    if charge_left < 0 { return none }
    @segment = piece_at(circuit.curve, charge_left)
  }

  segment = @segment
  along = F32(charge_left - segment.start)
  old_sag = @sag * load.sag_kept
  source = segment.millivolts + segment.millivolts_slope * along - old_sag
  series = segment.milliohms + segment.milliohms_slope * along
  milliohms = series * circuit.resistance + load.sag_milliohms

  // Solves V = source - amps × milliohms, with amps = milliwatts / V. If the battery can't deliver
  // that power at any voltage, there's no root, and V is NaN.
  millivolts = 0.5 * (source + (source * source - 4.0 * load.milliwatts * milliohms).sqrt())
  if not (millivolts >= circuit.brownout) { return none }

  amps = load.milliwatts / millivolts
  @sag = old_sag + amps * load.sag_milliohms
  @charge -= i32((amps * load.charge_per_amp).to_int_clamped(0, full_charge) + 1)  // Rounded up.
  millivolts
}
