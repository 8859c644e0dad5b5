// Keeps two neighboring pieces of each lane's curve in rows. That spares a gather for each of their
// numbers, and having two lets the lanes cross from one piece to the next at different pages.

import masks
import ../circuit { Circuit }
import ../curves { Curve, Segment, no_segment }
import ../pulses { Way }
import ./rows { Counts, Floats, Ints, Lane, flag, flagged_lanes, lane_count, pick }

pub type Windows {
  upper: Segments = Segments {},
  lower: Segments = Segments {},
  index: [Size; lane_count] = [0; lane_count],  // The upper piece's position in its curve.
  end: Ints = [0; lane_count],                  // Where the upper piece ends.
  lower_width: Ints = [0; lane_count],
}

// The part of a window that's in use. Reading just its upper piece is faster.
pub type Pieces = upper | both

type Segments {
  start: Ints = [0; lane_count],
  millivolts: Floats = [0.0; lane_count],
  millivolts_slope: Floats = [0.0; lane_count],
  milliohms: Floats = [0.0; lane_count],
  milliohms_slope: Floats = [0.0; lane_count],
  most_milliohms: Floats = [0.0; lane_count],
  next_rise: Ints = [0; lane_count],
}

// What lies below 0% of every curve. It powers nothing.
const below_empty = Segment { ..no_segment, start: -i32.max_value() }

// These cover no charge yet.
pub inline fn Windows.new() -> Windows { Windows {} }

pub inline fn Windows.start(self, pieces: Pieces, k: Lane) -> i32 {
  if pieces is :upper { @upper.start[k] } else { @lower.start[k] }
}

// Returns the open-circuit voltage and the series resistance at a charge, which is counted from the
// start of the upper piece. The given pieces have to cover it.
pub inline fn Windows.read(self, pieces: Pieces, k: Lane, charge: i32) -> (F32, F32) {
  is_upper = pieces is :upper or charge >= 0
  along = F32(pick(is_upper, charge, charge +% @lower_width[k]))
  millivolts = pick(is_upper, @upper.millivolts[k], @lower.millivolts[k])
  millivolts_slope = pick(is_upper, @upper.millivolts_slope[k], @lower.millivolts_slope[k])
  milliohms = pick(is_upper, @upper.milliohms[k], @lower.milliohms[k])
  milliohms_slope = pick(is_upper, @upper.milliohms_slope[k], @lower.milliohms_slope[k])
  (millivolts + millivolts_slope * along, milliohms + milliohms_slope * along)
}

// Returns the `next_rise` of the piece that holds a charge. The window has to cover it.
pub inline fn Windows.next_rise(self, k: Lane, charge: i32) -> i32 {
  pick(charge >= @upper.start[k], @upper.next_rise[k], @lower.next_rise[k])
}

// Returns an open-circuit voltage and a series resistance that are at least as bad as those at a
// pulse's start and at each point on the way. The window has to cover its end.
pub inline fn Windows.worst_on_the_way(self, k: Lane, way: Way, end: i32) -> (F32, F32) {
  is_upper = end >= @upper.start[k]
  passes_no_point = way.top < pick(is_upper, @end[k], @upper.start[k])
  (millivolts, milliohms) = @read(:both, k, way.start -% @upper.start[k])
  least_millivolts = pick(is_upper, @upper.millivolts[k], @lower.millivolts[k])
  most_milliohms = pick(is_upper, @upper.most_milliohms[k], @lower.most_milliohms[k])
  (
    pick(passes_no_point, millivolts, least_millivolts),
    pick(passes_no_point, milliohms, most_milliohms),
  )
}

// Moves the window of each running lane whose charge isn't within the given pieces.
pub inline fn Windows.cover(
  edit self,
  circuits: [Circuit],
  is_running: Counts,
  pieces: Pieces,
  charge: fn(Int) -> i32,
) {
  var outside = flagged_lanes(k => {
    is_running[k] & (flag(charge(k) < @start(pieces, k)) | flag(charge(k) >= @end[k]))
  })

  while outside != 0 {
    k = masks.first_set_bit(outside)
    circuit = circuits.get(k) else panic("a lane that's running has a circuit")
    @move_to(k, circuit.curve, charge(k))
    outside = masks.clear_first_set_bit(outside)
  }
}

fn Windows.move_to(edit self, k: Lane, curve: Curve, charge: i32) {
  var index = max(@index[k] - 1, 0)  // It's usually the next piece down.
  if not (curve.get(index) is some(next) and next.start <= charge < next.end) {
    index = curve[1..].partition_point(piece => piece.start <= charge)
  }

  lower = curve[..index].last_where(piece => piece.start < piece.end) else below_empty
  @index[k] = index
  @end[k] = curve[index].end
  @lower_width[k] = lower.end - lower.start
  @upper.set(k, curve[index])
  @lower.set(k, lower)
}

inline fn Segments.set(edit self, k: Int, segment: Segment) {
  @start[k] = segment.start
  @millivolts[k] = segment.millivolts
  @millivolts_slope[k] = segment.millivolts_slope
  @milliohms[k] = segment.milliohms
  @milliohms_slope[k] = segment.milliohms_slope
  @most_milliohms[k] = segment.most_milliohms
  @next_rise[k] = segment.next_rise
}
