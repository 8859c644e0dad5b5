// While every battery has its reserves, the lanes test nothing, and don't try the save.

part of lanes

// A cruise looks at the batteries' charge once in this many pages.
const stride = 4

// A cruise keeps its numbers in the forms that take the fewest instructions. Charge is counted from
// the next pulse's origin, and voltages are doubled, which rounds nothing.
type Cruise {
  stride_charge: Ints = [0; lane_count],  // The most that a stride can use.
  to_survive: Ints = [0; lane_count],
  along: Ints = [0; lane_count],
  least: Ints = [0; lane_count],  // What `along` has to be to start a stride.
  // These move `along` to the next origin, and round a draw up.
  to_refresh: Ints = [0; lane_count],
  to_reading: Ints = [0; lane_count],
  doubled: Floats = [0.0; lane_count],
  lowest_doubled: Floats = [F32.infinity(); lane_count],
}

// Fills a lane with a full battery, and with what it takes to cruise.
inline fn Lanes.start(edit self, k: Lane, circuit: Circuit, edit cruise: Cruise) {
  @fill(k, circuit, Checkpoint {})
  reserves = reserves_for(circuit)
  cruise.stride_charge[k] = most_used(circuit, stride)
  cruise.to_survive[k] = reserves.to_survive
  @to_save[k] = reserves.to_save
  cruise.to_refresh[k] = circuit.reading.most_charge - circuit.refresh.most_charge - 1
  cruise.to_reading[k] = circuit.refresh.most_charge - circuit.reading.most_charge - 1
}

// Turns pages for as long as every battery has its reserves, and stays within the given pieces of
// its curve. Returns false if that's none at all.
inline fn Lanes.cruise(edit self, edit cruise: Cruise, pieces: Pieces, most_pages: u32) -> Bool {
  claim if result { @turns > old @turns } else { @turns == old @turns }

  for k in 0..lane_count {
    to_save = pick(@could_always_save[k] != 0, @to_save[k], 0)
    needed =
      max(@windows.start(pieces, k), max(cruise.to_survive[k], to_save)) +% cruise.stride_charge[k]
    cruise.least[k] = pick(@is_running[k] != 0, needed -% @origin(@reading, k), i32.min_value())
    cruise.along[k] = @charge[k] -% @origin(@reading, k)
  }

  var pages: u32 = 0
  while pages < most_pages and not any_lane(k => flag(cruise.along[k] < cruise.least[k])) {
    invariant if pages > 0 { @turns > old @turns } else { @turns == old @turns }

    for _ in 0..stride { @cruise_page(edit cruise, pieces) }
    pages += stride
  }

  if pages == 0 { return false }
  for k in 0..lane_count {
    @charge[k] = cruise.along[k] +% @origin(@reading, k)
    @pages[k] +%= pick(@is_running[k] != 0, pages, 0)
    @note_measured(k, 0.5 * cruise.lowest_doubled[k])
  }

  true
}

// Square roots and divisions get separate loops, so that fewer instructions wait for each one.
inline fn Lanes.cruise_page(edit self, edit cruise: Cruise, pieces: Pieces) {
  claim @turns == old @turns + 1

  for k in 0..lane_count {
    cruise.doubled[k] = @doubled_millivolts(@reading, pieces, k, cruise.along[k])
  }

  for k in 0..lane_count {
    cruise.lowest_doubled[k] = lesser(cruise.doubled[k], cruise.lowest_doubled[k])
    amps = @reading.twice_milliwatts[k] / cruise.doubled[k]
    cruise.along[k] = cruise.along[k] +% cruise.to_refresh[k] -% @reading.whole_charge(k, amps)
    @sag[k] = @reading.sag_after(k, @sag[k], amps)
  }

  for k in 0..lane_count {
    cruise.doubled[k] = @doubled_millivolts(@refresh, pieces, k, cruise.along[k])
  }

  for k in 0..lane_count {
    amps = @refresh.twice_milliwatts[k] / cruise.doubled[k]
    cruise.along[k] = cruise.along[k] +% cruise.to_reading[k] -% @refresh.whole_charge(k, amps)
    @sag[k] = @refresh.sag_after(k, @sag[k], amps)
  }

  @turns = next_turn(@turns)
  if @turns == @first_download {
    for k in 0..lane_count { @charge[k] = cruise.along[k] +% @origin(@reading, k) }
    @download_where_due(pieces)
    for k in 0..lane_count { cruise.along[k] = @charge[k] -% @origin(@reading, k) }
  }
}
