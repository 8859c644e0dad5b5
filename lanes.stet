// The fast version, in which each SIMD lane follows one battery and its reader.
//
// A lane does the plain version's arithmetic in the same order, so the two agree to the last bit.
// A pulse's square root and division set the speed, so the aim is to do few of those in vain. While
// every battery has its reserves, the lanes *cruise*: they test nothing, and don't try the save.
//
// A batch starts together and runs until its last reader stops. Any circuits can share one, but
// it's fastest if they last about as long, and download at the same pages.

import masks
import cpu/simd512
import ./circuit { Circuit, Load, Segment, full_charge, no_segment }
import ./reserves { reserves_for }

// Enough vectors that the divider has work while each of them waits for its last result.
pub const lane_count = 96

// The most pages that are read between two checkpoints.
const stint = 32

type Floats = [F32; lane_count]
type Ints = [i32; lane_count]
type Counts = [u32; lane_count]

// What became of a reader that ran until it died.
pub data Drain {
  pages: u32 = 0,

  // The lowest voltage that it measured before the first page after which it couldn't save. This is
  // infinite if that was its very first page.
  lowest_safe: F32 = F32.infinity(),

  checkpoint: Checkpoint = Checkpoint {},
}

// Whether the reader would have got as far as its checkpoint with this threshold.
pub fn Drain.can_resume(self, threshold: Int) -> Bool { @checkpoint.lowest_safe >= F32(threshold) }

// A reader that's about to read a page, and that could have saved after each one so far.
pub data Checkpoint {
  charge: i32 = full_charge,
  sag: F32 = 0.0,
  pages: u32 = 0,
  lowest_safe: F32 = F32.infinity(),
}

// Runs each reader from a full battery until it dies. Its checkpoint is taken shortly before its
// voltage falls below the guess at its threshold.
pub simd fn drain(circuits: [Circuit], guesses: [F32]) -> List<Drain> {
  require circuits.size <= lane_count, guesses.size == circuits.size

  simd512.enable()
  var lanes = Lanes {}, checkpoints = Checkpoints {}
  for k, circuit in circuits {
    lanes.load(k, circuit, Checkpoint {}, guesses[k])
    reserves = reserves_for(circuit)
    lanes.page_charge[k] = reserves.page
    lanes.to_survive[k] = reserves.to_survive
    lanes.to_save[k] = reserves.to_save
  }

  while any_lane(k => lanes.is_running[k]) {
    lanes.follow_curves(circuits)
    checkpoints.update(lanes)
    if not lanes.cruise(:upper, stint) and not lanes.cruise(:both, stint / 4) {
      for _ in 0..stint / 8 { lanes.test_page(circuits) }
    }
  }

  List.filled_by(circuits.size, k => {
    Drain {
      pages: lanes.pages[k],
      lowest_safe: lanes.lowest_safe[k],
      checkpoint: checkpoints.at(k),
    }
  })
}

// Returns how many pages each reader gets through if it has a threshold. A run doesn't depend on
// the threshold until it stops, so it resumes from its checkpoint, unless that was taken too late.
pub simd fn pages_until(circuits: [Circuit], drains: [Drain], thresholds: [Int]) -> List<Int> {
  require circuits.size <= lane_count,
    drains.size == circuits.size,
    thresholds.size == circuits.size

  simd512.enable()
  var lanes = Lanes {}
  for k, circuit in circuits {
    from = if drains[k].can_resume(thresholds[k]) { drains[k].checkpoint } else { Checkpoint {} }
    lanes.load(k, circuit, from, F32(thresholds[k]))
  }

  lanes.follow_curves(circuits)
  while any_lane(k => lanes.is_running[k]) {
    lanes.read_page(circuits)
    for k in 0..lane_count {
      lanes.is_running[k] &= flag(lanes.measured[k] >= lanes.threshold[k])
    }

    lanes.turn_page(circuits)
  }

  List.filled_by(circuits.size, k => Int(lanes.pages[k]))
}

// Each array has an item for each lane. The flags are 0 or 1, and as wide as the floats beside
// them. A lane that isn't running goes on computing nonsense, which its flags keep from its
// results. Sums use wrapping operators for that reason, and can't wrap in a lane that's running.
type Lanes {
  resistance: Floats = [0.0; lane_count],
  brownout: Floats = [0.0; lane_count],
  threshold: Floats = [0.0; lane_count],
  download_every: Counts = [0; lane_count],
  reading: Loads = Loads {},
  refresh: Loads = Loads {},
  save: Loads = Loads {},
  download: Loads = Loads {},
  page_charge: Ints = [0; lane_count],
  to_survive: Ints = [0; lane_count],
  to_save: Ints = [0; lane_count],

  windows: Windows = Windows {},
  is_running: Counts = [0; lane_count],
  charge: Ints = [0; lane_count],
  sag: Floats = [0.0; lane_count],
  pages: Counts = [0; lane_count],
  measured: Floats = [0.0; lane_count],
  could_always_save: Counts = [0; lane_count],
  lowest_safe: Floats = [0.0; lane_count],
  download_turn: Counts = [no_turn; lane_count],  // The page turn that its next download follows.

  turns: u32 = 0,                 // How many pages the batch has turned.
  first_download: u32 = no_turn,  // No lane's `download_turn` is earlier.
}

const no_turn = u32.max_value()

// One kind of pulse in every lane.
type Loads {
  milliwatts: Floats = [0.0; lane_count],
  charge_per_amp: Floats = [0.0; lane_count],
  most_charge: Ints = [0; lane_count],
  sag_kept: Floats = [0.0; lane_count],
  sag_milliohms: Floats = [0.0; lane_count],
}

fn Lanes.load(edit self, k: Int, circuit: Circuit, from: Checkpoint, threshold: F32) {
  @resistance[k] = circuit.resistance
  @brownout[k] = circuit.brownout
  @threshold[k] = threshold
  @download_every[k] = circuit.download_every
  @reading.set(k, circuit.reading)
  @refresh.set(k, circuit.refresh)
  @save.set(k, circuit.save)
  @download.set(k, circuit.download)

  @windows.index[k] = i32(circuit.curve.size - 1)
  @is_running[k] = 1
  @charge[k] = from.charge
  @sag[k] = from.sag
  @pages[k] = from.pages
  @could_always_save[k] = 1
  @lowest_safe[k] = from.lowest_safe
  if circuit.download_every != 0 {
    @download_turn[k] = circuit.download_every - from.pages % circuit.download_every
    @first_download = min(@first_download, @download_turn[k])
  }
}

fn Loads.set(edit self, k: Int, load: Load) {
  @milliwatts[k] = load.milliwatts
  @charge_per_amp[k] = load.charge_per_amp
  @most_charge[k] = load.most_charge
  @sag_kept[k] = load.sag_kept
  @sag_milliohms[k] = load.sag_milliohms
}

// Turns pages for as long as every battery has its reserves, and stays within the given pieces of
// its curve. Returns false if that's none at all.
inline fn Lanes.cruise(edit self, pieces: Pieces, most_pages: u32) -> Bool {
  var least = [i32(0); lane_count]
  for k in 0..lane_count {
    to_save = if @could_always_save[k] != 0 { @to_save[k] } else { 0 }
    needed = max(@windows.start(pieces, k) +% @page_charge[k], max(@to_survive[k], to_save))
    least[k] = if @is_running[k] != 0 { needed } else { i32.min_value() }
    @measured[k] = @lowest_safe[k]
  }

  var pages: u32 = 0
  while pages < most_pages and not any_lane(k => flag(@charge[k] < least[k])) {
    for k in 0..lane_count {
      millivolts = @millivolts_under(@reading, pieces, k)
      @measured[k] = if millivolts < @measured[k] { millivolts } else { @measured[k] }
      (@charge[k], @sag[k]) = @after(@reading, k, millivolts)
    }

    for k in 0..lane_count {
      (@charge[k], @sag[k]) = @after(@refresh, k, @millivolts_under(@refresh, pieces, k))
    }

    pages += 1
    @turns += 1
    if @turns == @first_download { @download_where_due(pieces) }
  }

  if pages == 0 { return false }
  for k in 0..lane_count {
    @pages[k] +%= if @is_running[k] != 0 { pages } else { 0 }
    is_safe = @is_running[k] & @could_always_save[k]
    @lowest_safe[k] = if is_safe != 0 { @measured[k] } else { @lowest_safe[k] }
  }

  true
}

// Reads and turns a page, in which a reader may die or lose the power to save.
inline fn Lanes.test_page(edit self, circuits: [Circuit]) {
  is_save_in_doubt =
    any_lane(k => @is_running[k] & @could_always_save[k] & flag(@charge[k] < @to_save[k]))

  @read_page(circuits)
  if is_save_in_doubt {
    // The save is only tried, and leaves the battery as it was.
    @windows.cover(circuits, @is_running, :both, k => @charge[k] -% @save.most_charge[k])
    for k in 0..lane_count {
      @could_always_save[k] &= flag(@millivolts_under(@save, :both, k) >= @brownout[k])
    }
  }

  for k in 0..lane_count {
    is_lower = @is_running[k] & @could_always_save[k] & flag(@measured[k] < @lowest_safe[k])
    @lowest_safe[k] = if is_lower != 0 { @measured[k] } else { @lowest_safe[k] }
  }

  @turn_page(circuits)
}

inline fn Lanes.read_page(edit self, circuits: [Circuit]) {
  @windows.cover(circuits, @is_running, :both, k => @charge[k] -% @reading.most_charge[k])
  for k in 0..lane_count {
    millivolts = @millivolts_under(@reading, :both, k)
    @measured[k] = millivolts
    @is_running[k] &= flag(millivolts >= @brownout[k])
    (@charge[k], @sag[k]) = @after(@reading, k, millivolts)
    @pages[k] +%= @is_running[k]
  }
}

inline fn Lanes.turn_page(edit self, circuits: [Circuit]) {
  @windows.cover(circuits, @is_running, :both, k => @charge[k] -% @refresh.most_charge[k])
  for k in 0..lane_count {
    millivolts = @millivolts_under(@refresh, :both, k)
    @is_running[k] &= flag(millivolts >= @brownout[k])
    (@charge[k], @sag[k]) = @after(@refresh, k, millivolts)
  }

  @turns += 1
  if @turns == @first_download {
    @windows.cover(circuits, @is_running, :both, k => @charge[k] -% @download.most_charge[k])
    @download_where_due(:both)
  }
}

inline fn Lanes.download_where_due(edit self, pieces: Pieces) {
  turns = @turns
  var first = no_turn
  for k in 0..lane_count {
    is_due = flag(@download_turn[k] == turns)
    millivolts = @millivolts_under(@download, pieces, k)
    @is_running[k] &= (is_due ^ 1) | flag(millivolts >= @brownout[k])
    (charge, sag) = @after(@download, k, millivolts)
    @charge[k] = if is_due != 0 { charge } else { @charge[k] }
    @sag[k] = if is_due != 0 { sag } else { @sag[k] }
    @download_turn[k] +%= if is_due != 0 { @download_every[k] } else { 0 }
    first = min(first, @download_turn[k])
  }

  @first_download = first
}

// Returns the voltage at the end of a pulse, or NaN if no voltage can deliver its power.
inline fn Lanes.millivolts_under(self, loads: Loads, pieces: Pieces, k: Int) -> F32 {
  (open_circuit, series) = @windows.read(pieces, k, @charge[k] -% loads.most_charge[k])
  source = open_circuit - @sag[k] * loads.sag_kept[k]
  milliohms = series * @resistance[k] + loads.sag_milliohms[k]
  0.5 * (source + (source * source - 4.0 * loads.milliwatts[k] * milliohms).sqrt())
}

// Returns the charge and the sag after a pulse.
inline fn Lanes.after(self, loads: Loads, k: Int, millivolts: F32) -> (i32, F32) {
  amps = loads.milliwatts[k] / millivolts
  drawn = i32((amps * loads.charge_per_amp[k]).to_int_clamped(0, full_charge)) +% 1
  (@charge[k] -% drawn, @sag[k] * loads.sag_kept[k] + amps * loads.sag_milliohms[k])
}

// Moves the windows so that each one's upper piece has the highest charge that a pulse could leave.
inline fn Lanes.follow_curves(edit self, circuits: [Circuit]) {
  @windows.cover(circuits, @is_running, :upper, k => @charge[k] -% 1)
}

type Checkpoints {
  charge: Ints = [full_charge; lane_count],
  sag: Floats = [0.0; lane_count],
  pages: Counts = [0; lane_count],
  lowest_safe: Floats = [F32.infinity(); lane_count],
}

inline fn Checkpoints.update(edit self, lanes: Lanes) {
  for k in 0..lane_count {
    is_above = flag(lanes.lowest_safe[k] >= lanes.threshold[k])
    is_due = (lanes.is_running[k] & lanes.could_always_save[k] & is_above) != 0
    @charge[k] = if is_due { lanes.charge[k] } else { @charge[k] }
    @sag[k] = if is_due { lanes.sag[k] } else { @sag[k] }
    @pages[k] = if is_due { lanes.pages[k] } else { @pages[k] }
    @lowest_safe[k] = if is_due { lanes.lowest_safe[k] } else { @lowest_safe[k] }
  }
}

fn Checkpoints.at(self, k: Int) -> Checkpoint {
  Checkpoint { charge: @charge[k], sag: @sag[k], pages: @pages[k], lowest_safe: @lowest_safe[k] }
}

// Two neighboring pieces of each lane's curve. Keeping them here spares a gather for each of their
// numbers, and keeping two lets the lanes cross from one to the next at different pages.
type Windows {
  upper: Segments = Segments {},
  lower: Segments = Segments {},
  index: Ints = [0; lane_count],  // The upper piece's position in its curve.
  end: Ints = [0; lane_count],    // Where the upper piece ends.
}

type Pieces = upper | both

type Segments {
  start: Ints = [0; lane_count],
  millivolts: Floats = [0.0; lane_count],
  millivolts_slope: Floats = [0.0; lane_count],
  milliohms: Floats = [0.0; lane_count],
  milliohms_slope: Floats = [0.0; lane_count],
}

// What lies below 0% of every curve. It powers nothing.
const below_empty = Segment { ..no_segment, start: i32.min_value() }

inline fn Windows.start(self, pieces: Pieces, k: Int) -> i32 {
  if pieces is :upper { @upper.start[k] } else { @lower.start[k] }
}

// Returns the open-circuit voltage and the series resistance at a charge within the given pieces.
inline fn Windows.read(self, pieces: Pieces, k: Int, charge: i32) -> (F32, F32) {
  upper = @upper.read(k, charge)
  if pieces is :upper { return upper }
  (lower, is_upper) = (@lower.read(k, charge), charge >= @upper.start[k])
  (if is_upper { upper.0 } else { lower.0 }, if is_upper { upper.1 } else { lower.1 })
}

inline fn Segments.read(self, k: Int, charge: i32) -> (F32, F32) {
  along = F32(charge -% @start[k])
  (@millivolts[k] + @millivolts_slope[k] * along, @milliohms[k] + @milliohms_slope[k] * along)
}

// Moves the window of each running lane whose charge isn't within the given pieces.
inline fn Windows.cover(
  edit self,
  circuits: [Circuit],
  is_running: Counts,
  pieces: Pieces,
  charge: fn(Int) -> i32,
) {
  for first in 0..lane_count by 32 {
    var outside = u64(masks.bitmask_x32(bit => {
      k = first + bit
      (is_running[k] & (flag(charge(k) < @start(pieces, k)) | flag(charge(k) >= @end[k]))) != 0
    }))

    while outside != 0 {
      k = first + masks.first_set_bit(outside)
      @move_to(k, circuits[k].curve, charge(k))
      outside = masks.clear_first_set_bit(outside)
    }
  }
}

fn Windows.move_to(edit self, k: Int, curve: [Segment], charge: i32) {
  var index = max(@index[k] - 1, 0)
  if not (curve[index].start <= charge < curve[index].end) {
    index = i32(curve[1..].partition_point(piece => piece.start <= charge))
  }

  @index[k] = index
  @end[k] = curve[index].end
  @upper.set(k, curve[index])
  @lower.set(k, if index == 0 { below_empty } else { curve[index - 1] })
}

inline fn Segments.set(edit self, k: Int, segment: Segment) {
  @start[k] = segment.start
  @millivolts[k] = segment.millivolts
  @millivolts_slope[k] = segment.millivolts_slope
  @milliohms[k] = segment.milliohms
  @milliohms_slope[k] = segment.milliohms_slope
}

inline fn flag(condition: Bool) -> u32 {
  if condition { 1 } else { 0 }
}

inline fn any_lane(flag_at: fn(Int) -> u32) -> Bool {
  var any: u32 = 0
  for k in 0..lane_count { any |= flag_at(k) }
  any != 0
}
