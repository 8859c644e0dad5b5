// Decides each table cell's threshold from what its cases need.

import ./grid { Place }

// `case` is the first of the cell's cases that needs the most, or that no threshold can save.
pub data Verdict { case: Size, millivolts: Int? }

// A reader stops when its voltage is below the threshold, so this is the first whole millivolt
// above the given voltage, even if that's whole already. There's none above infinity.
pub fn lowest_threshold_above(millivolts: F32) -> Int? {
  if millivolts == F32.infinity() { return none }
  (millivolts.floor().to_int() else panic("a battery's voltage is finite")) + 1
}

// Takes each case's place and its lowest safe threshold, which is none if it has no safe one.
pub fn decide(places: [Place], needs: [Int?]) -> Map<Place, Verdict> {
  require needs.size == places.size

  // A place has a verdict exactly when it has a case, and that verdict is one case's own need.
  claim every place in places { result.has(place) }
  claim every place, verdict in result {
    verdict.case < places.size
      and places[verdict.case] == place
      and needs[verdict.case] == verdict.millivolts
  }

  // No case gets a lower threshold than it needs.
  claim every case, place in places {
    if result.get(place)?.millivolts is some(given) { needs[case] is some(need) and need <= given }
  }

  var verdicts = Map<Place, Verdict>()
  for case, place in places {
    if verdicts.get(place) is some(verdict) and not needs_more(needs[case], verdict.millivolts) {
      continue
    }

    verdicts[place] = Verdict { case, millivolts: needs[case] }
  }

  verdicts
}

fn needs_more(need: Int?, than: Int?) -> Bool {
  other = than else return false
  own = need else return true
  own > other
}
