// One kind of pulse in every lane, as a row for each of a `Load`'s numbers.

import ../circuit { Load, NeededCharge }
import ../curves { full_charge }
import ./rows { Floats, Lane, lane_count }

pub type Loads {
  pub readonly twice_milliwatts: Floats = [0.0; lane_count],
  pub readonly four_times_milliwatts: Floats = [0.0; lane_count],
  pub readonly milliwatts: Floats = [0.0; lane_count],
  pub readonly charge_per_amp: Floats = [0.0; lane_count],
  pub readonly most_charge: [NeededCharge; lane_count] = [1; lane_count],
  pub readonly sag_kept: Floats = [0.0; lane_count],
  pub readonly sag_milliohms: Floats = [0.0; lane_count],
}

// These have no power until they're set.
pub inline fn Loads.new() -> Loads { Loads {} }

pub fn Loads.set(edit self, k: Lane, load: Load) {
  @milliwatts[k] = load.milliwatts
  @twice_milliwatts[k] = 2.0 * load.milliwatts
  @four_times_milliwatts[k] = 4.0 * load.milliwatts
  @charge_per_amp[k] = load.charge_per_amp
  @most_charge[k] = load.most_charge
  @sag_kept[k] = load.sag_kept
  @sag_milliohms[k] = load.sag_milliohms
}

pub inline fn Loads.at(self, k: Lane) -> Load {
  Load {
    milliwatts: @milliwatts[k],
    charge_per_amp: @charge_per_amp[k],
    most_charge: @most_charge[k],
    sag_kept: @sag_kept[k],
    sag_milliohms: @sag_milliohms[k],
  }
}

// The lowest charge that a pulse could leave, if it starts with this one.
pub inline fn Loads.end_from(self, k: Lane, charge: i32) -> i32 { charge -% @most_charge[k] }

// Rounded down. A pulse draws one more than this.
pub inline fn Loads.whole_charge(self, k: Lane, amps: F32) -> i32 {
  i32((amps * @charge_per_amp[k]).to_int_clamped(0, full_charge))
}

pub inline fn Loads.sag_after(self, k: Lane, sag: F32, amps: F32) -> F32 {
  sag * @sag_kept[k] + amps * @sag_milliohms[k]
}
