// The fast version, in which each SIMD lane follows one battery and its reader.
//
// A lane does the plain version's arithmetic in the same order, so the two agree to the last bit.
// A pulse's square root and division set the speed, so the aim is to do few of those in vain. While
// every battery has its reserves, the lanes *cruise*: they test nothing, and don't try the save.
//
// A batch starts together and runs until its last reader stops. Any circuits can share one, but
// it's fastest if they last about as long, and download at the same pages.

part solving

import masks
import cpu/simd512
import ../bounds/reserves { most_used, reserves_for }
import ../circuit { Circuit }
import ../curves { full_charge }
import ../pulses { Way }
import ./checkpoints { Checkpoint, Checkpoints }
import ./loads { Loads }
import ./rows {
  Counts, Floats, Ints, Lane, any_lane, clear_flags, flag, flagged_lanes, lane_count, lesser, pick,
  row_of,
}
import ./windows { Pieces, Windows }

// The most pages that are read between two checkpoints.
const stint = 32

// A cruise looks at the batteries' charge once in this many pages.
const stride = 4

// What became of a reader that ran until it died.
pub data Drain {
  pages: u32 = 0,

  // The lowest voltage that it measured before the first page after which it couldn't save. This is
  // infinite if that was its very first page.
  lowest_safe: F32 = F32.infinity(),

  checkpoint: Checkpoint = Checkpoint {},
}

// Runs each reader from a full battery until it dies. Its checkpoint is taken shortly before its
// voltage falls below the guess at its threshold.
pub simd fn drain(circuits: [Circuit], guesses: [F32]) -> List<Drain> {
  require circuits.size <= lane_count, guesses.size == circuits.size
  claim result.size == circuits.size
  claim terminates

  simd512.enable()
  var lanes = Lanes {}, cruise = Cruise {}, saved = Checkpoints(row_of(guesses, guess => guess))
  for k, circuit in circuits { lanes.start(k, circuit, edit cruise) }
  while any_lane(k => lanes.is_running[k]) {
    decreases no_turn - lanes.turns

    lanes.take_checkpoints(edit saved)
    lanes.read_stint(circuits, edit cruise)
  }

  List.filled_by(circuits.size, k => {
    Drain { pages: lanes.pages[k], lowest_safe: lanes.lowest_safe[k], checkpoint: saved.at(k) }
  })
}

// Returns how many pages each reader gets through if it has a threshold. It resumes from its
// checkpoint, unless that was taken too late.
pub simd fn pages_until(circuits: [Circuit], saved: [Checkpoint], thresholds: [Int]) -> List<u32> {
  require circuits.size <= lane_count, saved.size == circuits.size, thresholds.size == circuits.size
  claim result.size == circuits.size
  claim terminates

  simd512.enable()
  var lanes = Lanes {}
  for k, circuit in circuits {
    lanes.fill(
      k,
      circuit,
      if saved[k].can_resume(thresholds[k]) { saved[k] } else { Checkpoint {} },
    )
  }

  stop_below = row_of(thresholds, threshold => F32(threshold))
  lanes.follow_curves(circuits)
  while any_lane(k => lanes.is_running[k]) {
    decreases no_turn - lanes.turns

    lanes.read_page(circuits)
    for k in 0..lane_count {
      lanes.is_running[k] &= flag(lanes.measured[k] >= stop_below[k])
    }

    lanes.turn_page(circuits)
  }

  List.filled_by(circuits.size, k => lanes.pages[k])
}

// Returns how many pages each reader gets through with each of two thresholds. Reading far without
// cruising is slow, so this runs them again from full, to take a checkpoint shortly before each.
pub simd fn pages_until_both(circuits: [Circuit], lower: [Int], higher: [Int]) -> List<(u32, u32)> {
  require circuits.size <= lane_count, lower.size == circuits.size, higher.size == circuits.size
  claim result.size == circuits.size
  claim terminates

  simd512.enable()
  stop_below = row_of(lower, threshold => F32(threshold))
  var late = Checkpoints(stop_below)
  var early = Checkpoints(row_of(higher, threshold => F32(threshold)))
  var lanes = Lanes {}, cruise = Cruise {}
  for k, circuit in circuits { lanes.start(k, circuit, edit cruise) }
  while any_lane(k => lanes.is_running[k]) {
    decreases no_turn - lanes.turns

    lanes.take_checkpoints(edit late)
    lanes.take_checkpoints(edit early)
    lanes.read_stint(circuits, edit cruise)
    for k in 0..lane_count {
      lanes.is_running[k] &= flag(lanes.lowest_safe[k] >= stop_below[k])
    }
  }

  more = pages_until(circuits, List.filled_by(circuits.size, k => late.at(k)), lower)
  fewer = pages_until(circuits, List.filled_by(circuits.size, k => early.at(k)), higher)
  List.filled_by(circuits.size, k => (more[k], fewer[k]))
}

// Each array has an item for each lane. The flags are 0 or 1, and as wide as the floats beside
// them. A lane that isn't running goes on computing nonsense, which its flags keep from its
// results. Sums use wrapping operators for that reason, and can't wrap in a lane that's running.
type Lanes {
  resistance: Floats = [0.0; lane_count],
  brownout: Floats = [0.0; lane_count],
  download_every: Counts = [0; lane_count],
  reading: Loads = Loads(),
  refresh: Loads = Loads(),
  save: Loads = Loads(),
  download: Loads = Loads(),
  stride_charge: Ints = [0; lane_count],
  to_survive: Ints = [0; lane_count],
  to_save: Ints = [0; lane_count],

  windows: Windows = Windows(),
  is_running: Counts = [0; lane_count],
  charge: Ints = [0; lane_count],
  sag: Floats = [0.0; lane_count],
  tested_page_end: Ints = [full_charge; lane_count],  // The charge when a tested page last ended.
  pages: Counts = [0; lane_count],
  measured: Floats = [0.0; lane_count],
  could_always_save: Counts = [0; lane_count],
  lowest_safe: Floats = [0.0; lane_count],
  download_turn: Counts = [no_turn; lane_count],  // The page turn that its next download follows.

  turns: u32 = 0,                 // How many pages the batch has turned.
  first_download: u32 = no_turn,  // No lane's `download_turn` is earlier.
}

const no_turn = u32.max_value()

inline fn next_turn(turns: u32) -> u32 {
  turns.checked_add(1) else panic("each page draws charge, so a battery can't last this long")
}

fn Lanes.fill(edit self, k: Lane, circuit: Circuit, from: Checkpoint) {
  @resistance[k] = circuit.resistance
  @brownout[k] = circuit.brownout
  @download_every[k] = circuit.download_every
  @reading.set(k, circuit.reading)
  @refresh.set(k, circuit.refresh)
  @save.set(k, circuit.save)
  @download.set(k, circuit.download)

  @is_running[k] = 1
  @charge[k] = from.charge
  @sag[k] = from.sag
  @pages[k] = from.pages
  @could_always_save[k] = 1
  @lowest_safe[k] = from.lowest_safe
  if circuit.download_every != 0 {
    @download_turn[k] = circuit.download_every - from.pages % circuit.download_every
    @first_download = min(@first_download, @download_turn[k])
  }
}

// Fills a lane with a full battery, and with what it takes to cruise.
inline fn Lanes.start(edit self, k: Lane, circuit: Circuit, edit cruise: Cruise) {
  @fill(k, circuit, Checkpoint {})
  reserves = reserves_for(circuit)
  @stride_charge[k] = most_used(circuit, stride)
  @to_survive[k] = reserves.to_survive
  @to_save[k] = reserves.to_save
  cruise.to_refresh[k] = circuit.reading.most_charge - circuit.refresh.most_charge - 1
  cruise.to_reading[k] = circuit.refresh.most_charge - circuit.reading.most_charge - 1
}

inline fn Lanes.take_checkpoints(self, edit saved: Checkpoints) {
  saved.update(
    k => Checkpoint {
      charge: @charge[k],
      sag: @sag[k],
      pages: @pages[k],
      lowest_safe: @lowest_safe[k],
    },
    k => @is_running[k] & @could_always_save[k],
  )
}

inline fn Lanes.read_stint(edit self, circuits: [Circuit], edit cruise: Cruise) {
  claim @turns > old @turns

  @follow_curves(circuits)

  // Each way is slower than the one before, and so is kept up for fewer pages.
  if not @cruise(edit cruise, :upper, stint) and not @cruise(edit cruise, :both, stint / 4) {
    for _ in 0..stint / 8 { @test_page(circuits) }
  }
}

// Turns pages for as long as every battery has its reserves, and stays within the given pieces of
// its curve. Returns false if that's none at all.
inline fn Lanes.cruise(edit self, edit cruise: Cruise, pieces: Pieces, most_pages: u32) -> Bool {
  claim if result { @turns > old @turns } else { @turns == old @turns }

  for k in 0..lane_count {
    to_save = pick(@could_always_save[k] != 0, @to_save[k], 0)
    needed = max(@windows.start(pieces, k), max(@to_survive[k], to_save)) +% @stride_charge[k]
    cruise.least[k] = pick(@is_running[k] != 0, needed -% @origin(@reading, k), i32.min_value())
    cruise.along[k] = @charge[k] -% @origin(@reading, k)
  }

  var pages: u32 = 0
  while pages < most_pages and not any_lane(k => flag(cruise.along[k] < cruise.least[k])) {
    invariant if pages > 0 { @turns > old @turns } else { @turns == old @turns }

    for _ in 0..stride { @cruise_page(edit cruise, pieces) }
    pages += stride
  }

  if pages == 0 { return false }
  for k in 0..lane_count {
    @charge[k] = cruise.along[k] +% @origin(@reading, k)
    @pages[k] +%= pick(@is_running[k] != 0, pages, 0)
    @note_measured(k, 0.5 * cruise.lowest_doubled[k])
  }

  true
}

// A cruise keeps its numbers in the forms that take the fewest instructions. Charge is counted from
// the next pulse's origin, and voltages are doubled, which rounds nothing.
type Cruise {
  along: Ints = [0; lane_count],
  least: Ints = [0; lane_count],  // What `along` has to be to start a stride.
  // These move `along` to the next origin, and round a draw up.
  to_refresh: Ints = [0; lane_count],
  to_reading: Ints = [0; lane_count],
  doubled: Floats = [0.0; lane_count],
  lowest_doubled: Floats = [F32.infinity(); lane_count],
}

// Square roots and divisions get separate loops, so that fewer instructions wait for each one.
inline fn Lanes.cruise_page(edit self, edit cruise: Cruise, pieces: Pieces) {
  claim @turns == old @turns + 1

  for k in 0..lane_count {
    cruise.doubled[k] = @doubled_millivolts(@reading, pieces, k, cruise.along[k])
  }

  for k in 0..lane_count {
    cruise.lowest_doubled[k] = lesser(cruise.doubled[k], cruise.lowest_doubled[k])
    amps = @reading.twice_milliwatts[k] / cruise.doubled[k]
    cruise.along[k] = cruise.along[k] +% cruise.to_refresh[k] -% @reading.whole_charge(k, amps)
    @sag[k] = @reading.sag_after(k, @sag[k], amps)
  }

  for k in 0..lane_count {
    cruise.doubled[k] = @doubled_millivolts(@refresh, pieces, k, cruise.along[k])
  }

  for k in 0..lane_count {
    amps = @refresh.twice_milliwatts[k] / cruise.doubled[k]
    cruise.along[k] = cruise.along[k] +% cruise.to_reading[k] -% @refresh.whole_charge(k, amps)
    @sag[k] = @refresh.sag_after(k, @sag[k], amps)
  }

  @turns = next_turn(@turns)
  if @turns == @first_download {
    for k in 0..lane_count { @charge[k] = cruise.along[k] +% @origin(@reading, k) }
    @download_where_due(pieces)
    for k in 0..lane_count { cruise.along[k] = @charge[k] -% @origin(@reading, k) }
  }
}

inline fn Lanes.note_measured(edit self, k: Int, millivolts: F32) {
  is_safe = (@is_running[k] & @could_always_save[k]) != 0
  @lowest_safe[k] = if is_safe { lesser(millivolts, @lowest_safe[k]) } else { @lowest_safe[k] }
}

// Reads and turns a page, in which a reader may die or lose the power to save.
inline fn Lanes.test_page(edit self, circuits: [Circuit]) {
  claim @turns == old @turns + 1

  var is_save_in_doubt: Counts = [0; lane_count]
  for k in 0..lane_count {
    is_save_in_doubt[k] = @is_running[k] & @could_always_save[k] & flag(@charge[k] < @to_save[k])
  }

  @read_page(circuits)
  if any_lane(k => is_save_in_doubt[k]) { @try_save(circuits, is_save_in_doubt) }
  for k in 0..lane_count { @note_measured(k, @measured[k]) }
  @tested_page_end = @charge
  @turn_page(circuits)
}

// This leaves the battery as it was. A cruise stops while every battery still has its reserves, so
// if a save is in doubt, the page before it was tested too, and `tested_page_end` is where it
// ended.
inline fn Lanes.try_save(edit self, circuits: [Circuit], is_in_doubt: Counts) {
  @windows.cover(circuits, @is_running, :both, k => @save.end_from(k, @charge[k]))
  dying = @dying_on_the_way(circuits, @save, k => @way_of_save(k), k => is_in_doubt[k])
  clear_flags(edit @could_always_save, dying)
  for k in 0..lane_count {
    @could_always_save[k] &= flag(@millivolts_under(@save, :both, k) >= @brownout[k])
  }
}

inline fn Lanes.read_page(edit self, circuits: [Circuit]) {
  @windows.cover(circuits, @is_running, :both, k => @reading.end_from(k, @charge[k]))
  dying = @dying_on_the_way(circuits, @reading, k => @way_of_pulse(k), _ => 1)
  clear_flags(edit @is_running, dying)
  for k in 0..lane_count {
    millivolts = @millivolts_under(@reading, :both, k)
    @measured[k] = millivolts
    @is_running[k] &= flag(millivolts >= @brownout[k])
    (@charge[k], @sag[k]) = @after(@reading, k, millivolts)
    @pages[k] +%= @is_running[k]
  }
}

inline fn Lanes.turn_page(edit self, circuits: [Circuit]) {
  @windows.cover(circuits, @is_running, :both, k => @refresh.end_from(k, @charge[k]))
  dying = @dying_on_the_way(circuits, @refresh, k => @way_of_pulse(k), _ => 1)
  clear_flags(edit @is_running, dying)
  for k in 0..lane_count {
    millivolts = @millivolts_under(@refresh, :both, k)
    @is_running[k] &= flag(millivolts >= @brownout[k])
    (@charge[k], @sag[k]) = @after(@refresh, k, millivolts)
  }

  @turns = next_turn(@turns)
  if @turns == @first_download {
    @windows.cover(circuits, @is_running, :both, k => @download.end_from(k, @charge[k]))
    dying_in_download = @dying_on_the_way(
      circuits,
      @download,
      k => @way_of_pulse(k),
      k => flag(@download_turn[k] == @turns),
    )
    clear_flags(edit @is_running, dying_in_download)
    @download_where_due(:both)
  }
}

inline fn Lanes.way_of_pulse(self, k: Int) -> Way { Way.of_pulse(@charge[k], @sag[k]) }

inline fn Lanes.way_of_save(self, k: Int) -> Way {
  Way.of_save(@charge[k], @sag[k], @tested_page_end[k])
}

// Returns a bit for each running lane that's due to take this pulse, and dies on the way. That
// takes a rise in resistance, which a noisy curve has everywhere. So the lanes first try the worst
// that a pulse could meet, and the few that fail are searched a lane at a time.
inline fn Lanes.dying_on_the_way(
  self,
  circuits: [Circuit],
  loads: Loads,
  way: fn(Int) -> Way,
  is_due: fn(Int) -> u32,
) -> u64 {
  var doubtful = flagged_lanes(k => {
    next_rise = @windows.next_rise(k, loads.end_from(k, @charge[k]))
    @is_running[k] & is_due(k) & flag(way(k).top >= next_rise)
  })

  if doubtful == 0 { return 0 }
  doubtful &= flagged_lanes(k => {
    (open_circuit, series) = @windows.worst_on_the_way(k, way(k), loads.end_from(k, @charge[k]))
    flag(not (0.5 * @doubled_from(loads, k, open_circuit, series) >= @brownout[k]))
  })

  var dying: u64 = 0
  while doubtful != 0 {
    k = masks.first_set_bit(doubtful)
    circuit = circuits.get(k) else panic("a lane that's running has a circuit")
    if pulses.dies_on_the_way_by_search(circuit, loads.at(k), way(k)) { dying |= u64(1) << k }
    doubtful = masks.clear_first_set_bit(doubtful)
  }

  dying
}

// Moves the windows so that each one's upper piece has the highest charge that a pulse could leave.
inline fn Lanes.follow_curves(edit self, circuits: [Circuit]) {
  @windows.cover(circuits, @is_running, :upper, k => @charge[k] -% 1)
}
