import ../circuit { circuits }
import ../plain/plain { Battery }
import ../study { Pulse, Reader }
import ../tests/samples {
  case_at, ideal_cell, lit_reader, odd_study, one_case, peaky_study, random_study, study_of,
}

// Follows a reader until it dies, and returns how many pages it began without its reserves.
fn doubtful_pages(circuit: Circuit) -> Int {
  reserves = reserves_for(circuit)
  var battery = Battery(), pages = 0, doubtful = 0, starts = List<Int>()
  loop {
    start = battery.charge
    if start < max(reserves.to_survive, reserves.to_save) { doubtful += 1 }
    has_read = battery.supply(circuit, circuit.reading) is not none
    pages += 1
    if has_read and start >= reserves.to_save { expect battery.can_save(circuit) }
    if not (has_read and battery.turn_page(circuit, pages)) {
      expect start < reserves.to_survive
      return doubtful
    }

    starts.push(start)
    for span in 1..=min(4, pages) {
      expect starts[pages - span] - battery.charge <= most_used(circuit, u8(span))
    }
  }
}

test "nothing goes wrong while a battery has its reserves" (seed: u64) {
  for study in [random_study(seed, 30), odd_study(seed, 30), peaky_study(seed, 30)] {
    for circuit in circuits(study) { expect doubtful_pages(circuit) > 0 }
  }
}

test "few pages of an ordinary run are in doubt" {
  expect doubtful_pages(circuits(study_of([each(case_at(25, 0), case_at(0, 400))]))[0]) < 10
}

test "the reserves hold where rounding decides whether the save works" {
  // 3 W from 4 V behind 1 Ω is just 3 V, and 4 W is the most that it can give, at 2 V.
  (milliwatts, brownout_millivolts) = each((3000.0, u16(3000)), (4000.0, u16(2000)))
  save = Pulse { milliwatts: milliwatts - 75.0, time: 1ms }
  var cell = ideal_cell()
  cell.capacity_mah = 2.0
  for step in -40..=40 {
    for edit point in cell.curve {
      (point.millivolts, point.milliohms) = (4000, 1000.0 + 2e-5 * F64(step))
    }

    study = one_case(cell, Reader { ..lit_reader(), brownout_millivolts, save })
    expect doubtful_pages(circuits(study)[0]) > 0
  }
}
