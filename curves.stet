// A cell's curve, as straight pieces in the units that a pulse uses.

import ./study { CurvePoint }

// Charge is counted in whole billionths of a full battery. A float near 1 would lose much of each
// small draw to rounding, and might never run down at all.
pub const full_charge = 1_000_000_000

// The pieces run from empty to full, with no gap, and each of the cell's points starts one. So the
// last holds no charge, and nor does one whose point is less than a billionth from the next.
pub type Curve = List<Segment>
  where it.size > 0,
    it[0].start == 0,
    it[it.size - 1].start == full_charge,
    it[it.size - 1].next_rise == no_rise,
    every i in 0..it.size {
      0 <= it[i].start <= it[i].end <= full_charge and it[i].is_sound()
    },
    every i in 1..it.size { it[i - 1].leads_to(it[i]) }

// A straight piece of a cell's curve, from the charge `start` up to `end`, where the next begins.
pub data Segment {
  start: i32,
  end: i32,
  millivolts: F32,
  millivolts_slope: F32,
  milliohms: F32,
  milliohms_slope: F32,
  most_milliohms: F32,  // The highest resistance from `start` up, or infinity if one overflows.
  next_rise: i32,       // Where the first piece whose resistance rises starts, from this one up.
}

// No battery has this much charge.
const no_rise = full_charge + 1

// A piece that holds no charge at all.
pub const no_segment = Segment {
  start: 0,
  end: 0,
  millivolts: 0.0,
  millivolts_slope: 0.0,
  milliohms: 0.0,
  milliohms_slope: 0.0,
  most_milliohms: 0.0,
  next_rise: no_rise,
}

// These two round just as a pulse does.
pub inline fn Segment.millivolts_at(self, charge: i32) -> F32 {
  @millivolts + @millivolts_slope * F32(Int(charge) - @start)
}

pub inline fn Segment.milliohms_at(self, charge: i32) -> F32 {
  @milliohms + @milliohms_slope * F32(Int(charge) - @start)
}

pub fn Segment.is_sound(self) -> Bool {
  is_bounded = @milliohms_slope.is_finite()
    and 0.0 <= @milliohms <= @most_milliohms
    and 0.0 <= @milliohms_at(@end) <= @most_milliohms
  0.0 <= @millivolts <= 65_535.0
    and 0.0 <= @millivolts_slope <= 65_535.0
    and (is_bounded or @most_milliohms == F32.infinity())
}

fn Segment.leads_to(self, next: Segment) -> Bool {
  @end == next.start
    and @millivolts <= next.millivolts
    and @most_milliohms >= next.most_milliohms
    and @next_rise == @rise_before(next)
}

fn Segment.rise_before(self, next: Segment) -> i32 {
  if @milliohms < next.milliohms { @start } else { next.next_rise }
}

pub spec fn piece_holding(curve: Curve, charge: Int) -> Segment? {
  opaque

  claim if result is some(piece) { 0 <= piece.start <= charge < piece.end <= full_charge }

  curve.first_where(piece => piece.start <= charge < piece.end)
}

// Whether the resistance rises with the charge anywhere above `low`, up to `high`.
pub spec fn rises_between(curve: Curve, low: Int, high: Int) -> Bool {
  opaque

  any i in 0..curve.size - 1 {
    curve[i].milliohms < curve[i + 1].milliohms and low < curve[i].end and curve[i].start <= high
  }
}

// Whether this piece may be used for any charge that it holds.
pub spec fn Segment.is_from(self, curve: Curve) -> Bool {
  every charge in Int(@start)..Int(@end) { identical(piece_holding(curve, charge), some(self)) }
}

pub inline fn piece_at(curve: Curve, charge: Int) -> Segment {
  require 0 <= charge < full_charge
  claim 0 <= result.start <= charge < result.end
  claim result.is_from(curve)

  index = curve.partition_point(piece => piece.start <= charge) - 1
  proof holds_its_own(curve, index)
  curve[index]
}

pub proof fn is_in_order(curve: Curve, i: Int, j: Int) {
  require 0 <= i < j < curve.size
  decreases j
  claim curve[i].end <= curve[j].start
  claim curve[i].millivolts <= curve[j].millivolts
  claim curve[i].most_milliohms >= curve[j].most_milliohms

  if i < j - 1 { is_in_order(curve, i, j - 1) }
}

pub proof fn holds_its_own(curve: Curve, index: Int) {
  require 0 <= index < curve.size
  claim curve[index].is_from(curve)
}

pub proof fn all_are_in_order(curve: Curve) {
  claim every j in 0..curve.size {
    every i in 0..j { curve[i].end <= curve[j].start }
  } by {
    is_in_order(curve, i, j)  // A curve's type only says this of neighbors.
  }
}

// A piece's `next_rise` tells whether a pulse that ends on it meets a rise.
pub proof fn foresees_rises(curve: Curve, index: Int, low: Int, high: Int) {
  require 0 <= index < curve.size, curve[index].start <= low < curve[index].end
  require high <= full_charge
  claim rises_between(curve, low, high) == (high >= curve[index].next_rise)

  all_are_in_order(curve)
  is_first_rise(curve, index)
}

proof fn is_first_rise(curve: Curve, index: Int) {
  require 0 <= index < curve.size
  decreases curve.size - index
  claim every i in index..curve.size - 1 {
    if curve[i].milliohms < curve[i + 1].milliohms { curve[index].next_rise <= curve[i].start }
  }

  claim curve[index].next_rise == no_rise or any i in index..curve.size - 1 {
    curve[i].milliohms < curve[i + 1].milliohms and curve[index].next_rise == curve[i].start
  }

  all_are_in_order(curve)
  if index < curve.size - 1 { is_first_rise(curve, index + 1) }
}

// The points have to have passed `study.check`.
pub fn curve_through(points: [CurvePoint]) -> Curve {
  joined(
    List.filled_by(points.size, i => piece_between(points[i], points.get(i + 1) else points[i]))
  )
}

// Tells each piece what lies above it.
pub fn joined(take pieces: List<Segment>) -> Curve {
  for i in reverse 1..pieces.size {
    pieces[i - 1].most_milliohms = max(pieces[i - 1].most_milliohms, pieces[i].most_milliohms)
    pieces[i - 1].next_rise = pieces[i - 1].rise_before(pieces[i])
  }

  Curve.of(pieces) else panic("checked points make a whole curve")
}

fn piece_between(low: CurvePoint, high: CurvePoint) -> Segment {
  (start, end) = (charge_at(low.percent), charge_at(high.percent))
  width = F64(end) - F64(start)
  var piece = Segment {
    start,
    end,
    millivolts: F32(low.millivolts),
    millivolts_slope: slope(F64(high.millivolts) - F64(low.millivolts), width),
    milliohms: F32(low.milliohms),
    milliohms_slope: slope(high.milliohms - low.milliohms, width),
    most_milliohms: F32.infinity(),
    next_rise: no_rise,
  }

  // Rounding can take a very steep fall past 0, where a pulse would raise the voltage.
  if piece.milliohms_at(end) < 0.0 {
    piece.milliohms_slope = (piece.milliohms_slope * 0.999_999).nextafter(0.0)
  }

  if piece.milliohms_at(end).is_finite() {
    piece.most_milliohms = max(piece.milliohms, piece.milliohms_at(end))
  }

  piece
}

fn slope(change: F64, width: F64) -> F32 {
  if width == 0.0 { 0.0 } else { F32(change / width) }
}

fn charge_at(percent: F64) -> i32 {
  charge = (percent / 100.0 * F64(full_charge)).round()
  i32(charge.to_int(0, full_charge) else panic("a checked curve runs from 0% to 100%"))
}
