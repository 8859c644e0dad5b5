// Pages in which a reader may die or lose the power to save, so that each pulse is judged as
// pulses.stet describes.

part of lanes

// Reads a page, tries the save if it's in doubt, and turns the page.
inline fn Lanes.test_page(edit self, circuits: [Circuit]) {
  claim @turns == old @turns + 1

  var is_save_in_doubt: Counts = [0; lane_count]
  for k in 0..lane_count {
    is_save_in_doubt[k] = @is_running[k] & @could_always_save[k] & flag(@charge[k] < @to_save[k])
  }

  @read_page(circuits)
  if any_lane(k => is_save_in_doubt[k]) { @try_save(circuits, is_save_in_doubt) }
  for k in 0..lane_count { @note_measured(k, @measured[k]) }
  @tested_page_end = @charge
  @turn_page(circuits)
}

// This leaves the battery as it was. A cruise stops while every battery still has its reserves, so
// a save that's in doubt follows a tested page, which ended at `tested_page_end`.
inline fn Lanes.try_save(edit self, circuits: [Circuit], is_in_doubt: Counts) {
  @windows.cover(circuits, @is_running, :both, k => @save.end_from(k, @charge[k]))
  dying = @dying_on_the_way(circuits, @save, k => @way_of_save(k), k => is_in_doubt[k])
  clear_flags(edit @could_always_save, dying)
  for k in 0..lane_count {
    @could_always_save[k] &= flag(@millivolts_under(@save, :both, k) >= @brownout[k])
  }
}

inline fn Lanes.read_page(edit self, circuits: [Circuit]) {
  @windows.cover(circuits, @is_running, :both, k => @reading.end_from(k, @charge[k]))
  dying = @dying_on_the_way(circuits, @reading, k => @way_of_pulse(k), _ => 1)
  clear_flags(edit @is_running, dying)
  for k in 0..lane_count {
    millivolts = @millivolts_under(@reading, :both, k)
    @measured[k] = millivolts
    @is_running[k] &= flag(millivolts >= @brownout[k])
    (@charge[k], @sag[k]) = @after(@reading, k, millivolts)
    @pages[k] +%= @is_running[k]
  }
}

inline fn Lanes.turn_page(edit self, circuits: [Circuit]) {
  @windows.cover(circuits, @is_running, :both, k => @refresh.end_from(k, @charge[k]))
  dying = @dying_on_the_way(circuits, @refresh, k => @way_of_pulse(k), _ => 1)
  clear_flags(edit @is_running, dying)
  for k in 0..lane_count {
    millivolts = @millivolts_under(@refresh, :both, k)
    @is_running[k] &= flag(millivolts >= @brownout[k])
    (@charge[k], @sag[k]) = @after(@refresh, k, millivolts)
  }

  @turns = next_turn(@turns)
  if @turns == @first_download { @test_download(circuits) }
}

inline fn Lanes.test_download(edit self, circuits: [Circuit]) {
  @windows.cover(circuits, @is_running, :both, k => @download.end_from(k, @charge[k]))
  dying = @dying_on_the_way(circuits, @download, k => @way_of_pulse(k), k => @is_download_due(k))
  clear_flags(edit @is_running, dying)
  @download_where_due(:both)
}

inline fn Lanes.is_download_due(self, k: Int) -> u32 { flag(@download_turn[k] == @turns) }

inline fn Lanes.way_of_pulse(self, k: Int) -> Way { Way.of_pulse(@charge[k], @sag[k]) }

inline fn Lanes.way_of_save(self, k: Int) -> Way {
  Way.of_save(@charge[k], @sag[k], @tested_page_end[k])
}

// Returns a bit for each running lane that's due to take this pulse, and dies on the way. That
// takes a rise in resistance, which a noisy curve has everywhere. So the lanes first try the worst
// that a pulse could meet, and the few that fail are searched a lane at a time.
inline fn Lanes.dying_on_the_way(
  self,
  circuits: [Circuit],
  loads: Loads,
  way: fn(Int) -> Way,
  is_due: fn(Int) -> u32,
) -> u64 {
  var doubtful = flagged_lanes(k => {
    next_rise = @windows.next_rise(k, loads.end_from(k, @charge[k]))
    @is_running[k] & is_due(k) & flag(way(k).top >= next_rise)
  })

  if doubtful == 0 { return 0 }
  doubtful &= flagged_lanes(k => {
    (open_circuit, series) = @windows.worst_on_the_way(k, way(k), loads.end_from(k, @charge[k]))
    flag(not (0.5 * @doubled_from(loads, k, open_circuit, series) >= @brownout[k]))
  })

  var dying: u64 = 0
  while doubtful != 0 {
    k = masks.first_set_bit(doubtful)
    circuit = circuits.get(k) else panic("a lane that's running has a circuit")
    if pulses.dies_on_the_way_by_search(circuit, loads.at(k), way(k)) { dying |= u64(1) << k }
    doubtful = masks.clear_first_set_bit(doubtful)
  }

  dying
}
