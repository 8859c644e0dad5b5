#!/bin/sh
# Users copy the README's example, so its table has to be safe at every temperature and age that it
# gives a threshold for. This runs the example with a check of that added to the end of its main.
set -e
mkdir -p tmp
{
  sed -n '/^```stet$/,/^```$/p' README.md | grep -v '^```' | sed -e 's|lab/pageturn|pageturn|' -e '$d'
  cat <<'CHECK'

  var everywhere = List<Case>()
  for celsius in grid.celsius_edges[0]..grid.celsius_edges[grid.rows()] {
    for cycles in grid.cycle_edges[0]..grid.cycle_edges[grid.columns()] {
      everywhere.push(Case { cell: 0, reader: 0, celsius, cycles })
    }
  }

  needed = pageturn.shutdown_table(Study { ..study, cases: everywhere }, grid)
  for case in everywhere {
    :threshold(given) = found.lookup(case.celsius, case.cycles) else continue
    :threshold(need) = needed.lookup(case.celsius, case.cycles) else panic("a case can't be saved")
    if given.millivolts < need.millivolts {
      Console.print("{everywhere[need.deciding_case]} needs {need.millivolts} mV")
      panic("the example's threshold is too low for a battery in its own bands")
    }
  }
}
CHECK
} > tmp/readme.stet
stet build tmp/readme.stet -o tmp/readme
tmp/readme > tmp/readme.out || { cat tmp/readme.out; exit 1; }

# The README has to show just what the example prints.
sed -n '/^```text$/,/^```$/p' README.md | grep -v '^```' | diff - tmp/readme.out

# The README's firmware has to hold the bytes that the example prints.
bytes=$(sed -n 's/^The bytes are \[\(.*\)\]\.$/\1/p' tmp/readme.out)
grep -F "bytes[] = {$bytes};" README.md
