# One More Page Turn
An e-reader can die with charge remaining, because a screen refresh briefly drags down a cold or worn battery's voltage. `pageturn` is a Stet package that drains thousands of simulated batteries, one in each SIMD lane, and finds the lowest voltage at which a reader can shut down and still save. It returns a table of those thresholds by temperature and age, with the mean pages that each one leaves and costs. This is part of the demo's:

    °C / cycles  0 to 249                       250 to 499                     500 to 749                      750 to 999
    -20 to -11   3601 mV (5287 read, 232 lost)  3668 mV (4725 read, 476 lost)  3760 mV (3007 read, 1404 lost)  3927 mV (1306 read, 2324 lost)
    0 to 9       3287 mV (6763 read, 42 lost)   3319 mV (6624 read, 47 lost)   3386 mV (5821 read, 57 lost)    3450 mV (5562 read, 83 lost)
    35 to 44     3119 mV (7589 read, 10 lost)   3135 mV (7355 read, 10 lost)   3171 mV (6645 read, 13 lost)    untested

## Using it
Add the package to your project with `stet add DIR lab/pageturn`, where DIR is this folder.

```stet
import lab/pageturn { Case, Cell, CurvePoint, Derating, Grid, Pulse, Reader, Study }

fn main() {
  cell = Cell {
    capacity_mah: 1500.0,
    curve: [
      CurvePoint { percent: 0.0, millivolts: 3000, milliohms: 300.0 },
      CurvePoint { percent: 10.0, millivolts: 3670, milliohms: 180.0 },
      CurvePoint { percent: 100.0, millivolts: 4200, milliohms: 150.0 },
    ],
    sag_milliohms: 80.0,
    recovery: 15s,
    by_celsius: [
      Derating { at: -10, capacity: 0.8, resistance: 4.0 },
      Derating { at: 25, capacity: 1.0, resistance: 1.0 },
    ],
    by_cycles: [
      Derating { at: 0, capacity: 1.0, resistance: 1.0 },
      Derating { at: 1000, capacity: 0.7, resistance: 2.2 },
    ],
  }

  reader = Reader {
    brownout_millivolts: 3000,
    page_time: 40s,
    reading_milliwatts: 25.0,
    lighting_milliwatts: 70.0,
    refresh: Pulse { milliwatts: 900.0, time: 450ms },
    save: Pulse { milliwatts: 950.0, time: 2s },
  }

  // A threshold only covers the cases that were tested, so try every temperature and age.
  var cases = List<Case>()
  for celsius in -10..25 {
    for cycles in 0..1000 { cases.push(Case { cell: 0, reader: 0, celsius, cycles }) }
  }

  study = Study { cells: [cell], readers: [reader], cases }
  grid = Grid { celsius_edges: [-10, 5, 25], cycle_edges: [0, 500, 1000] }
  found = pageturn.shutdown_table(study, grid)
  Console.print("{found}")

  match found.lookup(3, 600) {
    :threshold(threshold) => Console.print("Shut down below {threshold.millivolts} mV.")
    :unsavable(case) => Console.print("No threshold can save case {case}.")
    :untested => Console.print("Nothing was tested there.")
  }
}
```

| Call | What it does |
|-|-|
| `shutdown_table(study, grid)` | Finds the thresholds, and has the plain version confirm every entry. It fails with an `Invalid` that names the first bad item. |
| `unconfirmed_table(study, grid)` | Finds the same table by the lanes alone, for trying out designs. |
| `found.lookup(celsius, cycles)` | Returns a table cell's entry. So does `found.at(Place { row, column })`. |
| `threshold.pages` | Has `mean_lost()`, `most_lost` and `mean_read()`, over the table cell's cases. |

study.stet describes each input. demo/fleet.stet has a fuller study, with downloads and batteries that vary. Its cases are a random sample, so its table is only for that fleet. To run it:

    stet build demo/main.stet -o tmp/demo && tmp/demo

bench/main.stet tries ten designs on 100,000 batteries, and confirms one. On four shared cores with AVX-512, a table takes about 0.3 s in the lanes, and 3 s more to confirm, in about 22 MB. The lanes are fastest when many cases share a cell and a reader. Where a curve's resistance rises with the charge, there's more to judge. One that rose throughout took the lanes three times as long, and a noisy one of 5,000 points five times.

## What's simulated
A reader starts full and rested. It shows a page for `page_time`, and then measures its voltage. If that's below the threshold, it saves and shuts down. Otherwise it refreshes the screen, downloads if one is due, and shows the next page. It dies if its battery runs empty, or if its voltage is below its brownout voltage in any *pulse*, which is a page, a refresh, a download or a save.

A battery is an open-circuit voltage behind a series resistance and one RC pair, which sags during a pulse and recovers afterward. Each pulse draws a constant power, and its current is solved in one step, at the lowest charge that it could leave. It's also judged at its starting charge, and at every point of the curve in between, with the same power and sag. So it can't step over a peak in resistance, however narrow.

**A threshold is safe for the tested cases in this model, and has no margin.** Any higher one is safe too, so add your gauge's error to it, and allow for these:
- **Solving a pulse in one step can make a threshold too low.** Simulated in fine steps, the demo's batteries need up to 3 mV more. In a study with five-minute downloads, some needed 19 mV more.
- **A battery that wasn't tested may need more,** even if it's a little better than one that was. Test each band's coldest and oldest corner. Vary the cases' capacities too, so that pages and downloads fall at different distances from the end. With the demo's cell and downloads, testing just one capacity left a threshold 16 mV too low for another within 2% of it.

## What's proved, checked and tested
The proofs are about the model in model.stet, with its 32-bit rounding, and cover the calls that return. A threshold is *safe* for a case if its reader shuts down before any page after which it couldn't save.

**Checked on every call of `shutdown_table`**

The plain version runs the cases again, and the call panics if it disagrees with the table, which only a bug here could cause. It's proved that this check misses nothing below, whatever the lanes did. That it always passes is only tested.
- Each threshold is safe for every case in its table cell, and so is every higher one.
- No lower one is safe for the case that it names.
- Its count of cases and its pages read, lost and most lost are right.
- A table cell is called unsavable only if no threshold is safe for the case that it names, which is one of its own.

**Proved, for both calls**
- A study is refused exactly when its data breaks a rule in study.stet, or the grid has no bands, is out of order or leaves a case out. The refusal names the first bad item.
- A table cell is marked untested exactly when no case is in its bands. `lookup` gives the entry whose bands hold its arguments, and untested outside the grid.
- The plain version and the lanes are each handed a case's own cell, reader, temperature and age, by the formulas in circuit_model.stet. What the lanes do with them is only tested.
- Each case is in just one of the lanes' batches. Given the lowest voltage at which the lanes say that it could still save, it needs the first whole millivolt above that. The table holds the highest need among a table cell's cases, and has no threshold if one of them can't be saved.
- The plain version lets a reader live through a pulse, or save, exactly when the model does. If the resistance rises with the charge anywhere in a pulse, the model judges its start, each point that it passes, and its end. Otherwise it judges just the end.
- A battery that has its reserves (reserves.stet) lives through its next page and could save, and a stride of pages uses no more charge than is allowed for. The lanes skip their tests on that ground, and the confirmation skips trying the saves before a reader's last.
- No index, sum or conversion can panic. That leaves 12 calls of `panic`, each of which says what it assumes. The loops that drain batteries end, though the lanes' are only proved to do so by a panic after four billion pages.

**Only tested**
- The lanes give the plain version's results to the last bit, and use the reserves rightly. So `unconfirmed_table`'s thresholds and pages are only tested.
- A cell's points become the right straight pieces. The lanes, the plain version and the model all share those, so a test compares pulses with ones worked out from the study alone.
- Where the resistance doesn't rise, a pulse's end is its worst moment, apart from rounding. That same test judges every start and every point.
- The model agrees with cases worked by hand, and stays within a few millivolts of a separate simulation in fine steps, for pulses of under a minute. It hasn't been compared with a real battery.
- The table names the first of several cases that tie, a refusal gives the right reason, and the printed table and the means are right.

`stet add` reports one unproved guard and two loops that may not end, and says that claims may rule those out. Your program's first `stet prove` repeats some of this package's proofs, which takes about 20 s. slow/as_a_user.sh tries that on the example above.
