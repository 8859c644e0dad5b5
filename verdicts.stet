// Decides each table cell's threshold from what its cases need.

import ./grid { Place }

// `case` is the first of the cell's cases that needs the most, or that no threshold can save.
pub data Verdict { case: Size, millivolts: Int? }

// A reader stops when its voltage is below the threshold, so this is the first whole millivolt
// above the given voltage, even if that's whole already. There's none above infinity.
pub fn lowest_threshold_above(millivolts: F32) -> Int? {
  claim is_lowest_above(result, millivolts)

  if millivolts == F32.infinity() { return none }
  if not (0.0 <= millivolts <= 1e6) { panic("a battery's voltage is never far above its curve") }

  // This makes the reader's own comparison, so it doesn't depend on how anything rounds.
  for threshold in millivolts.to_int_clamped(0, 1_000_000)..1_000_002 {
    if millivolts < F32(threshold) { return threshold }
  }

  never
}

// A reader that measures this voltage stops at the threshold, and wouldn't at a lower one.
pub spec fn is_lowest_above(threshold: Int?, millivolts: F32) -> Bool {
  given = threshold else return millivolts == F32.infinity()
  0 <= given <= 1_000_001 and F32(given - 1) <= millivolts < F32(given)
}

// Takes each case's place and its lowest safe threshold, which is none if it has no safe one.
pub fn decide(places: [Place], needs: [Int?]) -> Map<Place, Verdict> {
  require needs.size == places.size

  // A place has a verdict exactly when it has a case, and that verdict is one case's own need.
  claim every place in places { result.has(place) }
  claim every place, verdict in result {
    verdict.case < places.size
      and places[verdict.case] == place
      and needs[verdict.case] == verdict.millivolts
  }

  // No case gets a lower threshold than it needs.
  claim every case, place in places {
    if result.get(place)?.millivolts is some(given) { needs[case] is some(need) and need <= given }
  }

  // Of the cases that tie, the verdict names the first.
  claim every case, place in places {
    if result.get(place) is some(verdict) and needs[case] == verdict.millivolts {
      verdict.case <= case
    }
  }

  var verdicts = Map<Place, Verdict>()
  for case, place in places {
    if verdicts.get(place) is some(verdict) and not needs_more(needs[case], verdict.millivolts) {
      continue
    }

    verdicts[place] = Verdict { case, millivolts: needs[case] }
  }

  verdicts
}

fn needs_more(need: Int?, than: Int?) -> Bool {
  other = than else return false
  own = need else return true
  own > other
}
