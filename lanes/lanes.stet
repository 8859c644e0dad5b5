// The fast version, in which each SIMD lane follows one battery and its reader.
//
// A lane does the plain version's arithmetic in the same order, so the two agree to the last bit.
// A pulse's square root and division set the speed, so the aim is to do few of those in vain. The
// lanes *cruise* while every battery has its reserves, and otherwise take *tested pages*.
//
// A batch starts together and runs until its last reader stops. Any circuits can share one, but
// it's fastest if they last about as long, and download at the same pages.

part cruising, solving, tested_pages

import masks
import cpu/simd512
import ../bounds/reserves { most_used, reserves_for }
import ../circuit { Circuit }
import ../curves { full_charge }
import ../pulses { Way }
import ./checkpoints { Checkpoint, Checkpoints }
import ./loads { Loads }
import ./rows {
  Counts, Floats, Ints, Lane, any_lane, clear_flags, flag, flagged_lanes, lane_count, lesser, pick,
  row_of,
}
import ./windows { Pieces, Windows }

// The most pages that are read between two checkpoints.
const stint = 32

// What became of a reader that ran until it died.
pub data Drain {
  pages: u32 = 0,

  // The lowest voltage that it measured before the first page after which it couldn't save. This is
  // infinite if that was its very first page.
  lowest_safe: F32 = F32.infinity(),

  checkpoint: Checkpoint = Checkpoint {},
}

// Runs each reader from a full battery until it dies. Its checkpoint is taken shortly before its
// voltage falls below the guess at its threshold.
pub simd fn drain(circuits: [Circuit], guesses: [F32]) -> List<Drain> {
  require circuits.size <= lane_count, guesses.size == circuits.size
  claim result.size == circuits.size
  claim terminates

  simd512.enable()
  var lanes = Lanes {}, cruise = Cruise {}, saved = Checkpoints(row_of(guesses, guess => guess))
  for k, circuit in circuits { lanes.start(k, circuit, edit cruise) }
  while any_lane(k => lanes.is_running[k]) {
    decreases no_turn - lanes.turns

    lanes.take_checkpoints(edit saved)
    lanes.read_stint(circuits, edit cruise)
  }

  List.filled_by(circuits.size, k => {
    Drain { pages: lanes.pages[k], lowest_safe: lanes.lowest_safe[k], checkpoint: saved.at(k) }
  })
}

// Returns how many pages each reader gets through if it has a threshold. It resumes from its
// checkpoint, unless that was taken too late.
pub simd fn pages_until(circuits: [Circuit], saved: [Checkpoint], thresholds: [Int]) -> List<u32> {
  require circuits.size <= lane_count, saved.size == circuits.size, thresholds.size == circuits.size
  claim result.size == circuits.size
  claim terminates

  simd512.enable()
  var lanes = Lanes {}
  for k, circuit in circuits {
    from = if saved[k].can_resume(thresholds[k]) { saved[k] } else { Checkpoint {} }
    lanes.fill(k, circuit, from)
  }

  stop_below = row_of(thresholds, threshold => F32(threshold))
  lanes.follow_curves(circuits)
  while any_lane(k => lanes.is_running[k]) {
    decreases no_turn - lanes.turns

    lanes.read_page(circuits)
    for k in 0..lane_count {
      lanes.is_running[k] &= flag(lanes.measured[k] >= stop_below[k])
    }

    lanes.turn_page(circuits)
  }

  List.filled_by(circuits.size, k => lanes.pages[k])
}

// Returns how many pages each reader gets through with each of two thresholds. Reading far without
// cruising is slow, so this runs them again from full, to take a checkpoint shortly before each.
pub simd fn pages_until_both(circuits: [Circuit], lower: [Int], higher: [Int]) -> List<(u32, u32)> {
  require circuits.size <= lane_count, lower.size == circuits.size, higher.size == circuits.size
  claim result.size == circuits.size
  claim terminates

  simd512.enable()
  stop_below = row_of(lower, threshold => F32(threshold))
  var late = Checkpoints(stop_below)
  var early = Checkpoints(row_of(higher, threshold => F32(threshold)))
  var lanes = Lanes {}, cruise = Cruise {}
  for k, circuit in circuits { lanes.start(k, circuit, edit cruise) }
  while any_lane(k => lanes.is_running[k]) {
    decreases no_turn - lanes.turns

    lanes.take_checkpoints(edit late)
    lanes.take_checkpoints(edit early)
    lanes.read_stint(circuits, edit cruise)
    for k in 0..lane_count {
      lanes.is_running[k] &= flag(lanes.lowest_safe[k] >= stop_below[k])
    }
  }

  more = pages_until(circuits, List.filled_by(circuits.size, k => late.at(k)), lower)
  fewer = pages_until(circuits, List.filled_by(circuits.size, k => early.at(k)), higher)
  List.filled_by(circuits.size, k => (more[k], fewer[k]))
}

// Each array has an item for each lane. The flags are 0 or 1, and as wide as the floats beside
// them. A lane that isn't running goes on computing nonsense, which its flags keep from its
// results. Sums use wrapping operators for that reason, and can't wrap in a lane that's running.
type Lanes {
  resistance: Floats = [0.0; lane_count],
  brownout: Floats = [0.0; lane_count],
  download_every: Counts = [0; lane_count],
  reading: Loads = Loads(),
  refresh: Loads = Loads(),
  save: Loads = Loads(),
  download: Loads = Loads(),
  to_save: Ints = [0; lane_count],

  windows: Windows = Windows(),
  is_running: Counts = [0; lane_count],
  charge: Ints = [0; lane_count],
  sag: Floats = [0.0; lane_count],
  tested_page_end: Ints = [full_charge; lane_count],  // The charge when a tested page last ended.
  pages: Counts = [0; lane_count],
  measured: Floats = [0.0; lane_count],
  could_always_save: Counts = [0; lane_count],
  lowest_safe: Floats = [0.0; lane_count],
  download_turn: Counts = [no_turn; lane_count],  // The page turn that its next download follows.

  turns: u32 = 0,                 // How many pages the batch has turned.
  first_download: u32 = no_turn,  // No lane's `download_turn` is earlier.
}

const no_turn = u32.max_value()

inline fn next_turn(turns: u32) -> u32 {
  turns.checked_add(1) else panic("each page draws charge, so a battery can't last this long")
}

fn Lanes.fill(edit self, k: Lane, circuit: Circuit, from: Checkpoint) {
  @resistance[k] = circuit.resistance
  @brownout[k] = circuit.brownout
  @download_every[k] = circuit.download_every
  @reading.set(k, circuit.reading)
  @refresh.set(k, circuit.refresh)
  @save.set(k, circuit.save)
  @download.set(k, circuit.download)

  @is_running[k] = 1
  @charge[k] = from.charge
  @sag[k] = from.sag
  @pages[k] = from.pages
  @could_always_save[k] = 1
  @lowest_safe[k] = from.lowest_safe
  if circuit.download_every != 0 {
    @download_turn[k] = circuit.download_every - from.pages % circuit.download_every
    @first_download = min(@first_download, @download_turn[k])
  }
}

inline fn Lanes.take_checkpoints(self, edit saved: Checkpoints) {
  saved.update(
    k => Checkpoint {
      charge: @charge[k],
      sag: @sag[k],
      pages: @pages[k],
      lowest_safe: @lowest_safe[k],
    },
    k => @is_running[k] & @could_always_save[k],
  )
}

inline fn Lanes.read_stint(edit self, circuits: [Circuit], edit cruise: Cruise) {
  claim @turns > old @turns

  @follow_curves(circuits)

  // Each of these is slower than the one before, and so is kept up for fewer pages.
  if not @cruise(edit cruise, :upper, stint) and not @cruise(edit cruise, :both, stint / 4) {
    for _ in 0..stint / 8 { @test_page(circuits) }
  }
}

inline fn Lanes.note_measured(edit self, k: Int, millivolts: F32) {
  is_safe = (@is_running[k] & @could_always_save[k]) != 0
  @lowest_safe[k] = if is_safe { lesser(millivolts, @lowest_safe[k]) } else { @lowest_safe[k] }
}

// Moves the windows so that each one's upper piece has the highest charge that a pulse could leave.
inline fn Lanes.follow_curves(edit self, circuits: [Circuit]) {
  @windows.cover(circuits, @is_running, :upper, k => @charge[k] -% 1)
}
