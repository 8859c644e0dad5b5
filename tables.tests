test "a table prints each kind of entry in its row and column" {
  grid = Grid { celsius_edges: [-20, 0, 25], cycle_edges: [0, 500, 1000] }
  (cold, warm) = (Place { row: 0, column: 1 }, Place { row: 1, column: 0 })
  var pages = Pages {}
  pages.add_case(90, 100)
  pages.add_case(80, 150)
  expect pages.most_lost == 70 and pages.mean_read() == 85.0

  verdicts = Map.of_pairs([
    (cold, Verdict { case: 7, millivolts: none }),
    (warm, Verdict { case: 2, millivolts: 3412 }),
  ])

  counted = Map.of_pairs([(warm, Tally { pages, pages_at_worst: pages })])
  expect "{assemble(grid, verdicts, counted)}".lines() == [
    "°C / cycles  0 to 499                    500 to 999",
    "-20 to -1    untested                    unsavable (case 7)",
    "0 to 24      3412 mV (85 read, 40 lost)  untested",
  ]
}

test "the means keep their fractions" {
  pages = Pages { cases: 4, total_read: 401, total_lost: 11, most_lost: 5 }
  expect pages.mean_read() == 100.25 and pages.mean_lost() == 2.75
}

// The whole number that's nearest to a mean, or the higher one if two are.
fn nearest(total: Int, cases: Int) -> Int { (2 * total + cases) / (2 * cases) }

test "any threshold is printed with its mean pages read and lost" (
  millivolts: u16,
  first: (u16, u16),
  others: List<(u16, u16)>,
) {
  var pages = Pages {}
  cases = [first] + others
  for (read, lost) in cases { pages.add_case(read, Int(read) + lost) }

  read = nearest(cases.sum(case => Int(case.0)), cases.size)
  lost = nearest(cases.sum(case => Int(case.1)), cases.size)
  expect entry_text(:threshold(Threshold {
    millivolts,
    deciding_case: 0,
    pages,
    pages_at_worst: pages,
  })) == "{millivolts} mV ({read} read, {lost} lost)"
}

fn text_at_worst(total_lost: Int) -> Text {
  pages = Pages { cases: 4, total_read: 400, total_lost: 8, most_lost: 2 }
  pages_at_worst = Pages { ..pages, total_read: 408 - total_lost, total_lost }
  entry_text(:threshold(Threshold { millivolts: 3400, deciding_case: 0, pages, pages_at_worst }))
}

test text_at_worst {
  8  => "3400 mV (100 read, 2 lost)"
  9  => "3400 mV (100 read, 2 lost, 2 at worst)"
  10 => "3400 mV (100 read, 2 lost, 3 at worst)"
}
