// Works out what a table should say, a case and a page at a time. It repeats the rules for
// thresholds and pages on purpose, so keep it apart from the code that decides or confirms them.
import random
import ../circuit
import ../pageturn { Case, Entry, Pages, Study, Table }
import ../plain/plain { Battery, replay }
import ./helpers { by_both, coarse }
import ./samples { stops_in_time }

pub fn expect_plain_table(study: Study) {
  found = by_both(study, coarse())
  for (coldest, warmest) in [(-20, -6), (-5, 14), (15, 45)] {
    for (newest, oldest) in [(0, 499), (500, 1000)] {
      reaching = List.filled_by(study.cases.size, i => i).filter(i => {
        case = study.cases[i]
        newest <= case.cycles <= oldest
          and shown_by(study, case).any(shown => coldest <= shown <= warmest)
      })

      cases = reaching.filter(i => coldest <= study.cases[i].celsius <= warmest)
      expect_entry(found.lookup(coldest, oldest), cases, reaching, study, found)
    }
  }
}

// Takes a table cell's own cases, and all those that reach it.
fn expect_entry(entry: Entry, cases: [Int], reaching: [Int], study: Study, found: Table) {
  if cases.is_empty() {
    expect entry is :untested
    return
  }

  circuits = circuit.circuits(study)
  if reaching.first_where(i => not stops_in_time(circuits[i], 100_000)) is some(hopeless) {
    expect entry == :unsavable(hopeless)
    return
  }

  :threshold(threshold) = entry else panic("these cases can all be saved")
  millivolts = threshold.millivolts
  expect reaching.all(i => stops_in_time(circuits[i], millivolts - gauge_of(study, i)))
  expect reaching.first_where(
    i => not stops_in_time(circuits[i], millivolts - gauge_of(study, i) - 1)
  ) == threshold.deciding_case

  for i in cases {
    expect [1, 7, 90].all(margin => replay(circuits[i], millivolts + margin) is :saved(_))
  }

  expect_pages(threshold.pages, cases, circuits, _ => millivolts)
  expect_pages(threshold.pages_at_worst, cases, circuits, i => {
    thresholds_found(found, study, study.cases[i])
        .max()
        .map(highest => highest + gauge_of(study, i))
      else panic("a case can find its own threshold")
  })
}

fn expect_pages(
  counted: Pages,
  cases: [Int],
  circuits: [circuit.Circuit],
  threshold_of: fn(Int) -> Int,
) {
  var read = List<Int>(), lost = List<Int>()
  for i in cases {
    :saved(pages) = replay(circuits[i], threshold_of(i)) else panic("case {i} lost its save")
    :died(possible) = replay(circuits[i], 0) else panic("only a threshold stops a reader")
    read.push(pages)
    lost.push(possible - pages)
  }

  expect counted.cases == cases.size and counted.most_lost == lost.max()
  expect counted.total_read == read.sum() and counted.total_lost == lost.sum()
}

// The temperatures that a case's thermometer could show.
pub fn shown_by(study: Study, case: Case) -> List<Int> {
  error = study.readers[case.reader].thermometer_error_celsius
  List.filled_by(2 * error + 1, i => case.celsius - error + i)
}

pub fn gauge_of(study: Study, index: Int) -> Int {
  study.readers[study.cases[index].reader].gauge_error_millivolts
}

// The threshold at each temperature that a case's thermometer could show, where there is one.
pub fn thresholds_found(found: Table, study: Study, case: Case) -> List<Int> {
  shown_by(study, case).filter_map(shown => {
    if found.lookup(shown, case.cycles) is :threshold(given) { given.millivolts } else { none }
  })
}

// Follows a reader whose sensors err anew at each page, often by all that they may. It's taken to
// find a threshold each time, and the result is the pages that it reads before it saves.
pub fn pages_with_errors(
  subject: circuit.Circuit,
  thresholds: [Int],
  gauge: Int,
  edit rng: random.Rng,
) -> Int {
  var battery = Battery(), pages = 0
  high_share = [0.0, 0.9, 1.0][rng.below(3)]
  loop {
    millivolts = battery.supply(subject, subject.reading) else panic("it died in a page")
    pages += 1
    expect battery.can_save(subject)
    share = if rng.chance(high_share) { 1.0 } else { [-1.0, 2.0 * rng.float() - 1.0][rng.below(2)] }
    threshold = thresholds[rng.below(thresholds.size)]
    if F64(millivolts) + share * F64(gauge) < F64(threshold) { return pages }
    expect battery.turn_page(subject, pages)
  }
}
