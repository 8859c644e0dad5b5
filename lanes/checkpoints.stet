// A run doesn't depend on its threshold until it stops. So the lanes save its state shortly before
// the voltage at which it's expected to, and count its pages from there once the threshold is
// known.

import ../curves { full_charge }
import ./rows { Counts, Floats, Ints, Lane, flag, lane_count, pick }

// A reader that's about to read a page, and that could have saved after each one so far.
pub data Checkpoint {
  charge: i32 = full_charge,
  sag: F32 = 0.0,
  pages: u32 = 0,
  lowest_safe: F32 = F32.infinity(),
}

// Whether the reader would have got this far with this threshold.
pub fn Checkpoint.can_resume(self, threshold: Int) -> Bool { @lowest_safe >= F32(threshold) }

// Each lane's latest checkpoint from before its voltage fell below `above`.
pub type Checkpoints {
  above: Floats,
  charge: Ints = [full_charge; lane_count],
  sag: Floats = [0.0; lane_count],
  pages: Counts = [0; lane_count],
  lowest_safe: Floats = [F32.infinity(); lane_count],
}

pub inline fn Checkpoints.new(above: Floats) -> Checkpoints { Checkpoints { above } }

// Takes the state of each lane, and whether it's still running and could always have saved.
pub inline fn Checkpoints.update(edit self, state: fn(Int) -> Checkpoint, is_safe: fn(Int) -> u32) {
  for k in 0..lane_count {
    now = state(k)
    is_due = (is_safe(k) & flag(now.lowest_safe >= @above[k])) != 0
    @charge[k] = pick(is_due, now.charge, @charge[k])
    @sag[k] = pick(is_due, now.sag, @sag[k])
    @pages[k] = pick(is_due, now.pages, @pages[k])
    @lowest_safe[k] = pick(is_due, now.lowest_safe, @lowest_safe[k])
  }
}

pub fn Checkpoints.at(self, k: Lane) -> Checkpoint {
  Checkpoint { charge: @charge[k], sag: @sag[k], pages: @pages[k], lowest_safe: @lowest_safe[k] }
}
