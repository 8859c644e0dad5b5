// The fast version, in which each SIMD lane follows one battery and its reader.
//
// A lane does the plain version's arithmetic in the same order, so the two agree to the last bit.
// Whatever is rare is left to scalar code: moving to the next piece of a curve, and giving a lane
// a new battery as soon as its last one is done.

import masks
import parallel
import ./circuit { Circuit, Load, Segment, full_charge }

// Several vectors' worth, so that one's square root overlaps with another's division.
const lane_count = 64

// A thread takes this many batteries at a time. Lanes go idle only as a batch runs out.
const batch_size = 512

type Floats = [F32; lane_count]
type Ints = [i32; lane_count]
type Counts = [u32; lane_count]

// What became of a reader that ran until it died or shut down.
pub data Drain {
  pages: Int = 0,

  // The lowest voltage that it measured before the first page after which it couldn't save. This is
  // none if that was its very first page.
  lowest_safe: F32? = none,

  checkpoints: List<Checkpoint> = [],
}

// A reader that's about to read a page, and that could have saved after each one so far.
pub data Checkpoint {
  charge: i32 = full_charge,
  sag: F32 = 0.0,
  pages: u32 = 0,
  lowest_safe: F32 = F32.infinity(),
}

data Job { circuit: Circuit, from: Checkpoint, threshold: F32 }

// Runs each reader from a full battery until it dies.
pub fn drain(circuits: [Circuit], checkpoint_every: Int = 256) -> List<Drain> {
  require checkpoint_every > 0

  jobs = circuits.map(circuit => Job { circuit, from: Checkpoint {}, threshold: 0.0 })
  run_jobs(jobs, checkpoint_every)
}

// Returns how many pages each reader gets through if it has a threshold. A run doesn't depend on
// the threshold until it stops, so only the pages since the last checkpoint are simulated again.
pub fn pages_until(circuits: [Circuit], drains: [Drain], thresholds: [Int]) -> List<Int> {
  require drains.size == circuits.size, thresholds.size == circuits.size

  jobs = List.filled_by(circuits.size, i => {
    threshold = F32(thresholds[i])
    from = drains[i].checkpoints.last_where(point => point.lowest_safe >= threshold)
    Job { circuit: circuits[i], from: from else Checkpoint {}, threshold }
  })

  run_jobs(jobs, Int.max_value()).map(run => run.pages)
}

fn run_jobs(jobs: [Job], checkpoint_every: Int) -> List<Drain> {
  batches = jobs.chunks(batch_size).list()
  parallel.map(batches, batch => run_batch(batch, checkpoint_every)).flatten()
}

fn run_batch(jobs: [Job], checkpoint_every: Int) -> List<Drain> {
  var drains = List.filled(jobs.size, Drain {})
  var lanes = Lanes { until_checkpoint: checkpoint_every }, next = 0
  loop {
    for k in set_lanes(~lanes.busy) {
      if next == jobs.size { break }
      lanes.load(k, next, jobs[next])
      next += 1
    }

    if lanes.busy == 0 { return drains }
    for k in set_lanes(lanes.run(jobs)) { lanes.unload(k, edit drains[lanes.job[k]]) }
    if lanes.until_checkpoint == 0 {
      lanes.until_checkpoint = checkpoint_every
      for k in set_lanes(lanes.busy) {
        if lanes.checkpoint(k) is some(point) { drains[lanes.job[k]].checkpoints.push(point) }
      }
    }
  }
}

// Each array has an item for each lane. The flags are 0 or 1, and as wide as the floats beside
// them.
type Lanes {
  until_checkpoint: Int,
  busy: u64 = 0,  // A bit for each lane that has a job.
  job: [Int; lane_count] = [0; lane_count],
  resistance: Floats = [0.0; lane_count],
  brownout: Floats = [0.0; lane_count],
  threshold: Floats = [0.0; lane_count],
  download_every: Counts = [0; lane_count],
  reading: Loads = Loads {},
  refresh: Loads = Loads {},
  save: Loads = Loads {},
  download: Loads = Loads {},

  is_running: Counts = [0; lane_count],
  charge: Ints = [0; lane_count],
  sag: Floats = [0.0; lane_count],
  pages: Counts = [0; lane_count],
  next_download: Counts = [0; lane_count],  // The page that it follows, or 0 for never.
  could_always_save: Counts = [0; lane_count],
  lowest_safe: Floats = [0.0; lane_count],
}

// One kind of pulse in every lane, with the piece of the curve that it reads. Keeping that piece
// here spares a gather for each of its numbers.
type Loads {
  milliwatts: Floats = [0.0; lane_count],
  charge_per_amp: Floats = [0.0; lane_count],
  most_charge: Ints = [0; lane_count],
  sag_kept: Floats = [0.0; lane_count],
  sag_milliohms: Floats = [0.0; lane_count],

  segment: [Int; lane_count] = [0; lane_count],
  start: Ints = [i32.min_value(); lane_count],
  millivolts: Floats = [0.0; lane_count],
  millivolts_slope: Floats = [0.0; lane_count],
  milliohms: Floats = [0.0; lane_count],
  milliohms_slope: Floats = [0.0; lane_count],
}

// What lies below 0% of every curve. It powers nothing.
const empty = Segment {
  start: i32.min_value(),
  end: 0,
  millivolts: 0.0,
  millivolts_slope: 0.0,
  milliohms: 0.0,
  milliohms_slope: 0.0,
  most_milliohms: 0.0,
}

fn Lanes.load(edit self, k: Int, index: Int, job: Job) {
  circuit = job.circuit
  @busy |= u64(1) << k
  @job[k] = index
  @resistance[k] = circuit.resistance
  @brownout[k] = circuit.brownout
  @threshold[k] = job.threshold
  @download_every[k] = circuit.download_every
  @reading.set(k, circuit.reading, circuit.curve)
  @refresh.set(k, circuit.refresh, circuit.curve)
  @save.set(k, circuit.save, circuit.curve)
  @download.set(k, circuit.download, circuit.curve)

  (from, interval) = (job.from, circuit.download_every)
  @is_running[k] = 1
  @charge[k] = from.charge
  @sag[k] = from.sag
  @pages[k] = from.pages
  @next_download[k] = if interval == 0 { 0 } else { (from.pages / interval + 1) * interval }
  @could_always_save[k] = 1
  @lowest_safe[k] = from.lowest_safe
}

fn Lanes.unload(edit self, k: Int, edit run: Drain) {
  @busy &= ~(u64(1) << k)
  run.pages = @pages[k]
  if @lowest_safe[k].is_finite() { run.lowest_safe = @lowest_safe[k] }
}

fn Lanes.checkpoint(self, k: Int) -> Checkpoint? {
  if @could_always_save[k] == 0 { return none }
  Checkpoint { charge: @charge[k], sag: @sag[k], pages: @pages[k], lowest_safe: @lowest_safe[k] }
}

// Turns pages until some readers have stopped or a checkpoint is due, and returns the stopped
// lanes.
simd fn Lanes.run(edit self, jobs: [Job]) -> u64 {
  loop {
    @read_page(jobs)
    @turn_page(jobs)
    @until_checkpoint -= 1
    stopped = @busy & masks.bitmask_x64(k => @is_running[k] == 0)
    if stopped != 0 or @until_checkpoint <= 0 { return stopped }
  }
}

// The sums here and below use wrapping operators to keep guards out of the vectors. They can't wrap
// in a lane that has a job.
inline fn Lanes.read_page(edit self, jobs: [Job]) {
  var measured = [F32(0); lane_count]
  @reading.follow_curves(@charge, @job, jobs)
  for k in 0..lane_count {
    millivolts = @millivolts_under(@reading, k)
    measured[k] = millivolts
    @is_running[k] &= flag(millivolts >= @brownout[k])
    (@charge[k], @sag[k]) = @after(@reading, k, millivolts, @is_running[k])
    @pages[k] +%= @is_running[k]
  }

  // The save is only tried, and leaves the battery as it was.
  @save.follow_curves(@charge, @job, jobs)
  for k in 0..lane_count {
    @could_always_save[k] &= @is_running[k] & flag(@millivolts_under(@save, k) >= @brownout[k])
    is_lower = @could_always_save[k] & flag(measured[k] < @lowest_safe[k])
    @lowest_safe[k] = if is_lower != 0 { measured[k] } else { @lowest_safe[k] }
    @is_running[k] &= flag(measured[k] >= @threshold[k])
  }
}

inline fn Lanes.turn_page(edit self, jobs: [Job]) {
  var any_due: u32 = 0
  @refresh.follow_curves(@charge, @job, jobs)
  for k in 0..lane_count {
    millivolts = @millivolts_under(@refresh, k)
    @is_running[k] &= flag(millivolts >= @brownout[k])
    (@charge[k], @sag[k]) = @after(@refresh, k, millivolts, @is_running[k])
    any_due |= @is_download_due(k)
  }

  if any_due == 0 { return }
  @download.follow_curves(@charge, @job, jobs)
  for k in 0..lane_count {
    is_due = @is_download_due(k)
    millivolts = @millivolts_under(@download, k)
    @is_running[k] &= (is_due ^ 1) | flag(millivolts >= @brownout[k])
    (@charge[k], @sag[k]) = @after(@download, k, millivolts, is_due & @is_running[k])
    @next_download[k] +%= if is_due != 0 { @download_every[k] } else { 0 }
  }
}

inline fn Lanes.is_download_due(self, k: Int) -> u32 {
  @is_running[k] & flag(@pages[k] == @next_download[k])
}

// Returns the voltage at the end of a pulse, or NaN if no voltage can deliver its power.
inline fn Lanes.millivolts_under(self, loads: Loads, k: Int) -> F32 {
  along = F32(@charge[k] -% loads.most_charge[k] -% loads.start[k])
  source = loads.millivolts[k] + loads.millivolts_slope[k] * along - @sag[k] * loads.sag_kept[k]
  series = loads.milliohms[k] + loads.milliohms_slope[k] * along
  milliohms = series * @resistance[k] + loads.sag_milliohms[k]
  0.5 * (source + (source * source - 4.0 * loads.milliwatts[k] * milliohms).sqrt())
}

// Returns the charge and the sag after a pulse, or as they are if the lane sits this one out.
inline fn Lanes.after(self, loads: Loads, k: Int, millivolts: F32, is_on: u32) -> (i32, F32) {
  amps = loads.milliwatts[k] / millivolts
  drawn = i32((amps * loads.charge_per_amp[k]).to_int_clamped(0, full_charge)) +% 1
  charge = @charge[k] -% drawn
  sag = @sag[k] * loads.sag_kept[k] + amps * loads.sag_milliohms[k]
  (if is_on != 0 { charge } else { @charge[k] }, if is_on != 0 { sag } else { @sag[k] })
}

fn Loads.set(edit self, k: Int, load: Load, curve: [Segment]) {
  @milliwatts[k] = load.milliwatts
  @charge_per_amp[k] = load.charge_per_amp
  @most_charge[k] = load.most_charge
  @sag_kept[k] = load.sag_kept
  @sag_milliohms[k] = load.sag_milliohms
  @use_segment(k, curve, curve.size - 1)
}

// Moves each lane whose charge has left its piece of the curve down to the right one.
inline fn Loads.follow_curves(edit self, charge: Ints, job: [Int; lane_count], jobs: [Job]) {
  moved = masks.bitmask_x64(k => charge[k] -% @most_charge[k] < @start[k])
  for k in set_lanes(moved) {
    curve = jobs[job[k]].circuit.curve[..]
    while charge[k] - @most_charge[k] < @start[k] { @use_segment(k, curve, @segment[k] - 1) }
  }
}

inline fn Loads.use_segment(edit self, k: Int, curve: [Segment], index: Int) {
  segment = if index < 0 { empty } else { curve[index] }
  @segment[k] = index
  @start[k] = segment.start
  @millivolts[k] = segment.millivolts
  @millivolts_slope[k] = segment.millivolts_slope
  @milliohms[k] = segment.milliohms
  @milliohms_slope[k] = segment.milliohms_slope
}

inline fn flag(condition: Bool) -> u32 {
  if condition { 1 } else { 0 }
}

// The lanes whose bits are set in a mask.
type SetLanes { mask: u64 }

SetLanes is Iterator {
  fn next(edit self) -> Int? {
    if @mask == 0 { return none }
    k = masks.first_set_bit(@mask)
    @mask = masks.clear_first_set_bit(@mask)
    k
  }
}

fn set_lanes(mask: u64) -> SetLanes { SetLanes { mask } }
