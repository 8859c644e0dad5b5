// A row has a number for each SIMD lane, and a loop over one becomes a few vector instructions.

import masks

// Four of AVX-512's vectors, so that the divider has work while each waits for its last result.
pub const lane_count = 64

pub type Lane = Int where 0 <= it < lane_count
pub type Floats = [F32; lane_count]
pub type Ints = [i32; lane_count]
pub type Counts = [u32; lane_count]

// Takes an item for each of the first lanes. The rest get 0.
pub inline fn row_of<T>(items: [T], value: fn(T) -> F32) -> Floats {
  require items.size <= lane_count

  var row: Floats = [0.0; lane_count]
  for k, item in items { row[k] = value(item) }
  row
}

pub inline fn flag(condition: Bool) -> u32 {
  if condition { 1 } else { 0 }
}

// Both values are worked out first, as they are in a vector.
pub inline fn pick<T: Plain>(condition: Bool, then: T, otherwise: T) -> T {
  if condition { then } else { otherwise }
}

// Unlike `min`, this takes one instruction, since it has no special case for NaN.
pub inline fn lesser(a: F32, b: F32) -> F32 { pick(a < b, a, b) }

// Returns a bit for each lane whose flag is set.
pub inline fn flagged_lanes(flag_at: fn(Int) -> u32) -> u64 {
  masks.bitmask_x64(k => flag_at(k) != 0)
}

pub inline fn any_lane(flag_at: fn(Int) -> u32) -> Bool { flagged_lanes(flag_at) != 0 }

// Takes a bit for each lane whose flag is to be cleared. There are seldom any.
pub inline fn clear_flags(edit flags: Counts, lanes: u64) {
  if lanes == 0 { return }
  for k in 0..lane_count { flags[k] &= flag((lanes >> k) & 1 == 0) }
}
