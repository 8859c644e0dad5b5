import ../circuit
import ../grid { Grid }
import ../pageturn { shutdown_table }
import ../study { Case, Cell, CurvePoint, Derating, Pulse, Reader, Study, reaches_of }
import ../tables { Tally }
import ../tests/helpers { alone, by_both, coarse, cold_and_warm, one_table_cell, threshold_at }
import ../tests/readme_studies { at_celsius, peaked_study, readme_fleet }
import ../tests/samples { case_at, ideal_cell, lit_reader, one_case, replayed_pages, study_of }
import ../tests/slow_model { gauge_of }
import ../verdicts { Verdict }
import ./plain { replay }

fn unconfirmed(found: Table, study: Study) -> Int? {
  first_unconfirmed(found, Circuits(study), reaches_of(study, found.grid))
}

fn naming(case: Size, millivolts: Int?) -> Verdict { Verdict { case, millivolts } }

// A table with these verdicts down its first column. Its pages are right for them, so that only the
// verdicts can keep it from being confirmed, unless `pages` replaces them, or those at worst are
// counted `worst_slip` millivolts too high.
fn made_up(
  study: Study,
  grid: Grid,
  column: [Verdict],
  pages: Pages? = none,
  worst_slip: Int = 0,
) -> Table {
  var tallies = Map<Place, Tally>()
  reaches = reaches_of(study, grid)
  for i, subject in circuit.circuits(study) {
    reach = reaches[i]
    own = column[reach.own.row].millivolts else 5000
    reached = column[reach.first_row..reach.last_row + 1].filter_map(verdict => verdict.millivolts)
    worst = (reached.max() else own) + gauge_of(study, i) + worst_slip
    (read, read_at_worst) = (replayed_pages(subject, own), replayed_pages(subject, worst))
    tallies.get_or_insert(reach.own, Tally {})
      .add_case(read, read_at_worst, replayed_pages(subject, 0))
  }

  var decided = Map<Place, Verdict>()
  for row, verdict in column {
    place = Place { row, column: 0 }
    decided[place] = verdict
    if pages is some(given) {
      tallies[place] = Tally { pages: given, pages_at_worst: given }
    }
  }

  tables.assemble(grid, decided, tallies)
}

test "the plain version doesn't confirm a table that was made for kinder cases" {
  kind = case_at(-6, 0)
  found = shutdown_table(study_of([kind]), coarse())
  for case in [kind, case_at(-20, 499), case_at(25, 0)] {
    subject = circuit.circuits(study_of([case]))[0]
    is_saved = found.lookup(case.celsius, case.cycles) is :threshold(given)
      and replay(subject, given.millivolts) is :saved(_)
    expect is_saved == (case == kind)
    for before in [20, 33, 300] {
      // The table is made for as many cases, so that its counts are right.
      made = shutdown_table(study_of(List.filled(before + 2, kind)), coarse())
      study = study_of(List.filled(before, kind) + [case, case])
      expect unconfirmed(made, study) == match case.celsius {
        -6 => none
        -20 => some(before)
        else => some(0)  // The first table cell has lost two of its cases.
      }
    }
  }

  two = study_of([kind, case_at(25, 0)])
  expect unconfirmed(found, two) == 1
}

test "the plain version doesn't confirm an entry with any one thing wrong" {
  study = study_of([case_at(-6, 0), case_at(-20, 499), case_at(-10, 100)])
  Threshold { millivolts, deciding_case, pages, .. } =
    threshold_at(shutdown_table(study, coarse()), -6, 0)
  right = naming(1, millivolts)
  expect deciding_case == 1 and unconfirmed(made_up(study, coarse(), [right], pages), study) is none
  for (verdict, counted) in [
    (naming(1, millivolts - 1), pages),
    (naming(0, millivolts), pages),
    (naming(3, millivolts), pages),
    (naming(1, none), pages),
    (naming(3, none), pages),
    (right, Pages { ..pages, cases: 2 }),
    (right, Pages { ..pages, total_read: pages.total_read + 1 }),
    (right, Pages { ..pages, total_lost: pages.total_lost - 1 }),
    (right, Pages { ..pages, most_lost: pages.most_lost + 1 }),
  ] {
    expect unconfirmed(made_up(study, coarse(), [verdict], counted), study) is not none
  }

  expect unconfirmed(made_up(study, coarse(), [naming(1, millivolts + 1)]), study) is not none
}

test "the plain version doesn't confirm a threshold that only works by luck" {
  // The resistance has a bump at half charge, where the reader lives but couldn't save.
  var cell = ideal_cell()
  cell.capacity_mah = 50.0
  cell.curve = [(0.0, 3400, 100.0), (50.0, 3700, 2500.0), (100.0, 4000, 100.0)].map(
    ((percent, millivolts, milliohms)) => CurvePoint {
      percent,
      millivolts: u16(millivolts),
      milliohms,
    }
  )

  reader = Reader { ..lit_reader(), refresh: Pulse { milliwatts: 0.0, time: 1ms }, download: none }
  var study = one_case(
    Cell { ..cell, by_celsius: [Derating { at: -20, capacity: 1.0, resistance: 1.0 }] },
    reader,
  )
  study.cases[0].celsius = -20
  subject = circuit.circuits(study)[0]
  expect replay(subject, 3450) is :saved(_) and replay(subject, 3650) is :save_failed(_)
  expect unconfirmed(made_up(study, coarse(), [naming(0, 3450)]), study) == 0
  expect threshold_at(shutdown_table(study, coarse()), -20, 0).millivolts > 3650
}

test "the plain version doesn't confirm a threshold that steps over a peak" {
  study = peaked_study(600.0)
  found = made_up(study, one_table_cell(), [naming(0, 3399)], alone(1525, 12))
  expect found.lookup(0, 590) is :threshold(_) and unconfirmed(found, study) == 0
}

test "the plain version doesn't confirm an entry that's wrong about the sensors" {
  // The first two cases tie for the warm band, and the third doesn't reach it.
  study = readme_fleet([
    at_celsius(4, thermometer_error: 1),
    at_celsius(5, gauge_error: 10),
    at_celsius(0, gauge_error: 25),
  ])
  cold = naming(2, 3424)
  grid = cold_and_warm()
  expect made_up(study, grid, [cold, naming(0, 3366)]) == by_both(study, grid)
  for wrong in [
    made_up(study, grid, [naming(2, 3399), naming(0, 3366)]),  // It leaves out the gauge.
    made_up(study, grid, [naming(2, 3423), naming(0, 3366)]),
    made_up(study, grid, [naming(2, 3425), naming(0, 3366)]),
    made_up(study, grid, [cold, naming(1, 3366)]),  // It names the later of the two.
    made_up(study, grid, [cold, cold]),
    made_up(study, grid, [cold, naming(0, 3366)], worst_slip: 5),
    made_up(study, grid, [cold, naming(0, 3366)], worst_slip: -5),
  ] {
    expect unconfirmed(wrong, study) is not none
  }
}

test "a case is confirmed at a neighbor's threshold, even if its own table cell is unsavable" {
  var study = readme_fleet([at_celsius(4, thermometer_error: 1), at_celsius(20), at_celsius(0)])
  study.cases[2].resistance = 20.0
  grid = cold_and_warm()
  expect made_up(study, grid, [naming(2, none), naming(0, 3366)]) == by_both(study, grid)
  expect unconfirmed(made_up(study, grid, [naming(2, none), naming(1, 3210)]), study) == 0
  expect unconfirmed(made_up(study, grid, [naming(2, none), naming(2, none)]), study) is not none
}

test "an unsavable entry is only confirmed if it names the first such case that reaches it" {
  var study = readme_fleet([at_celsius(4, thermometer_error: 1), at_celsius(20)])
  for edit case in study.cases { case.resistance = 50.0 }
  grid = cold_and_warm()
  expect made_up(study, grid, [naming(0, none), naming(0, none)]) == by_both(study, grid)
  expect unconfirmed(made_up(study, grid, [naming(0, none), naming(1, none)]), study) == 0
}
