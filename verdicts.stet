// Decides each table cell's threshold from what its cases need.

import ./grid { Place, Reach }

// `case` is the first that needs the most, or that no threshold can save, of those that reach the
// cell.
pub data Verdict { case: Size, millivolts: Int? }

// A reader stops when its voltage is below the threshold, so this is the first whole millivolt
// above the given voltage, even if that's whole already. There's none above infinity.
pub fn lowest_threshold_above(millivolts: F32) -> Int? {
  claim is_lowest_above(result, millivolts)

  if millivolts == F32.infinity() { return none }
  if not (0.0 <= millivolts <= 1e6) { panic("a battery's voltage is never far above its curve") }

  // This makes the reader's own comparison, so it doesn't depend on how anything rounds.
  for threshold in millivolts.to_int_clamped(0, 1_000_000)..1_000_002 {
    if millivolts < F32(threshold) { return threshold }
  }

  never
}

// A reader that measures this voltage stops at the threshold, and wouldn't at a lower one.
pub spec fn is_lowest_above(threshold: Int?, millivolts: F32) -> Bool {
  given = threshold else return millivolts == F32.infinity()
  0 <= given <= 1_000_001 and F32(given - 1) <= millivolts < F32(given)
}

pub fn shifted(millivolts: Int, change: Int) -> Int {
  claim result == millivolts + change

  millivolts.checked_add(change) else panic("a threshold is never far from a battery's voltage")
}

// Takes what each case reaches and the threshold that it needs, which is none if no threshold is
// safe.
pub fn decide(reaches: [Reach], needs: [Int?]) -> Map<Place, Verdict> {
  require needs.size == reaches.size

  // A place has a verdict exactly when it has a case of its own.
  claim every place: Place {
    result.has(place) == reaches.any(reach => reach.own == place)
  }

  // That verdict is the need of a case that reaches it.
  claim every place, verdict in result {
    verdict.case < reaches.size
      and reaches[verdict.case].has(place)
      and needs[verdict.case] == verdict.millivolts
  }

  // No case can look up a lower threshold than it needs.
  claim every case, reach in reaches {
    every place, verdict in result {
      if reach.has(place) and verdict.millivolts is some(given) {
        needs[case] is some(need) and need <= given
      }
    }
  }

  // Of the cases that tie, the verdict names the first.
  claim every case, reach in reaches {
    every place, verdict in result {
      if reach.has(place) and needs[case] == verdict.millivolts { verdict.case <= case }
    }
  }

  // A case may reach 101 rows, so only the neediest of those with the same reach is taken to each.
  neediest = neediest_by_reach(reaches, needs)
  var verdicts = Map<Place, Verdict>()
  for reach, verdict in neediest { verdicts[reach.own] = verdict }
  for reach, verdict in neediest {
    invariant every done, offered in neediest {
      every place, held in verdicts {
        if done.has(place) and not _rest.has(done) { not offered.outranks(held) }
      }
    }

    offer(verdict, reach, edit verdicts)
  }

  verdicts
}

fn neediest_by_reach(reaches: [Reach], needs: [Int?]) -> Map<Reach, Verdict> {
  require needs.size == reaches.size
  claim every reach, verdict in result {
    verdict.case < reaches.size
      and reaches[verdict.case] == reach
      and needs[verdict.case] == verdict.millivolts
  }

  claim every case, reach in reaches {
    result.get(reach) is some(held) and not Verdict { case, millivolts: needs[case] }.outranks(held)
  }

  var neediest = Map<Reach, Verdict>()
  for case, reach in reaches {
    verdict = Verdict { case, millivolts: needs[case] }
    if neediest.get(reach) is some(held) and not verdict.outranks(held) { continue }
    neediest[reach] = verdict
  }

  neediest
}

// Puts a verdict in place of each one within its reach that it outranks.
fn offer(verdict: Verdict, reach: Reach, edit verdicts: Map<Place, Verdict>) {
  claim every place: Place {
    held = (old verdicts).get(place)
    is_outranked = reach.has(place) and held is some(other) and verdict.outranks(other)
    verdicts.get(place) == if is_outranked { some(verdict) } else { held }
  }

  for row in reach.first_row..reach.last_row + 1 {
    invariant every place: Place {
      held = (old verdicts).get(place)
      is_outranked = reach.has(place) and held is some(other) and verdict.outranks(other)
      verdicts.get(place) == if is_outranked and place.row < row { some(verdict) } else { held }
    }

    if edit verdicts.get(reach.at(row)) is some(held) and verdict.outranks(held) { held = verdict }
  }
}

fn Verdict.outranks(self, other: Verdict) -> Bool {
  if @millivolts == other.millivolts { return @case < other.case }
  needs_more(@millivolts, other.millivolts)
}

fn needs_more(need: Int?, than: Int?) -> Bool {
  other = than else return false
  own = need else return true
  own > other
}
