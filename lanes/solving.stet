// Solves one pulse in the lanes, with the arithmetic of pulses.stet in the same order.

part of lanes

// Returns the voltage at the end of a pulse, or NaN if no voltage can deliver its power.
inline fn Lanes.millivolts_under(self, loads: Loads, pieces: Pieces, k: Int) -> F32 {
  0.5 * @doubled_millivolts(loads, pieces, k, @charge[k] -% @origin(loads, k))
}

inline fn Lanes.doubled_millivolts(self, loads: Loads, pieces: Pieces, k: Int, along: i32) -> F32 {
  (open_circuit, series) = @windows.read(pieces, k, along)
  @doubled_from(loads, k, open_circuit, series)
}

inline fn Lanes.doubled_from(self, loads: Loads, k: Int, open_circuit: F32, series: F32) -> F32 {
  source = open_circuit - @sag[k] * loads.sag_kept[k]
  milliohms = series * @resistance[k] + loads.sag_milliohms[k]
  source + (source * source - loads.four_times_milliwatts[k] * milliohms).sqrt()
}

// The charge from which a pulse would read the very start of the window's upper piece.
inline fn Lanes.origin(self, loads: Loads, k: Int) -> i32 {
  @windows.start(:upper, k) +% loads.most_charge[k]
}

// Returns the charge and the sag after a pulse.
inline fn Lanes.after(self, loads: Loads, k: Int, millivolts: F32) -> (i32, F32) {
  amps = loads.milliwatts[k] / millivolts
  (@charge[k] -% loads.whole_charge(k, amps) -% 1, loads.sag_after(k, @sag[k], amps))
}

inline fn Lanes.download_where_due(edit self, pieces: Pieces) {
  turns = @turns
  var first = no_turn
  for k in 0..lane_count {
    is_due = flag(@download_turn[k] == turns)
    millivolts = @millivolts_under(@download, pieces, k)
    @is_running[k] &= (is_due ^ 1) | flag(millivolts >= @brownout[k])
    (charge, sag) = @after(@download, k, millivolts)
    @charge[k] = if is_due != 0 { charge } else { @charge[k] }
    @sag[k] = if is_due != 0 { sag } else { @sag[k] }
    @download_turn[k] +%= if is_due != 0 { @download_every[k] } else { 0 }
    first = min(first, @download_turn[k])
  }

  @first_download = first
}
