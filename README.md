# One More Page Turn
An e-reader can die with charge remaining, because a screen refresh briefly drags down a cold or worn battery's voltage. `pageturn` is a Stet package that drains thousands of simulated batteries, and finds the lowest voltage at which a reader can shut down and still save. It returns a table of those *thresholds* by temperature and age, with the pages of reading that each one costs.

**A threshold has no margin.** It's only safe for the batteries that you tested, in a simulation that hasn't been compared with a real one. Read "Adding a margin" before you ship a table.

## Getting a table
Add the package to your project with `stet add DIR lab/pageturn`, where DIR is this folder. Then describe a *study*, which has battery cells, readers and the *cases* to test. A case is one battery in one reader, at one temperature and age.

```stet
import lab/pageturn { Case, Cell, CurvePoint, Derating, Grid, Pulse, Reader, Study }

fn main() {
  cell = Cell {
    capacity_mah: 1500.0,
    curve: [
      CurvePoint { percent: 0.0, millivolts: 3000, milliohms: 300.0 },
      CurvePoint { percent: 10.0, millivolts: 3670, milliohms: 180.0 },
      CurvePoint { percent: 100.0, millivolts: 4200, milliohms: 150.0 },
    ],
    sag_milliohms: 80.0,
    recovery: 15s,
    by_celsius: [
      Derating { at: -10, capacity: 0.8, resistance: 4.0 },
      Derating { at: 25, capacity: 1.0, resistance: 1.0 },
    ],
    by_cycles: [
      Derating { at: 0, capacity: 1.0, resistance: 1.0 },
      Derating { at: 1000, capacity: 0.7, resistance: 2.2 },
    ],
  }

  reader = Reader {
    brownout_millivolts: 3000,
    page_time: 40s,
    reading_milliwatts: 25.0,
    lighting_milliwatts: 70.0,
    refresh: Pulse { milliwatts: 900.0, time: 450ms },
    save: Pulse { milliwatts: 950.0, time: 2s },
  }

  // A threshold only covers the cases that were tested, so try every temperature and age.
  var cases = List<Case>()
  for celsius in -10..25 {
    for cycles in 0..1000 { cases.push(Case { cell: 0, reader: 0, celsius, cycles }) }
  }

  study = Study { cells: [cell], readers: [reader], cases }
  grid = Grid { celsius_edges: [-10, 5, 25], cycle_edges: [0, 500, 1000] }
  found = pageturn.shutdown_table(study, grid)
  Console.print("{found}")

  match found.lookup(3, 600) {
    :threshold(threshold) => Console.print("Shut down below {threshold.millivolts} mV.")
    :unsavable(case) => Console.print("No threshold can save case {case}.")
    :untested => Console.print("Nothing was tested there.")
  }

  // The base is 3,000 mV and the step 5 mV, so the bytes can stand for up to 4,265 mV.
  bytes = found.firmware_bytes(3000, 5)
  Console.print("The bytes are {bytes.map(byte => Int(byte))}.")
}
```

That prints:

```text
°C / cycles  0 to 499                      500 to 999
-10 to 4     3455 mV (3551 read, 67 lost)  3564 mV (2906 read, 58 lost)
5 to 24      3340 mV (4068 read, 78 lost)  3433 mV (3351 read, 75 lost)

Shut down below 3564 mV.
The bytes are [91, 113, 68, 87].
```

Each *table cell* has a threshold, and the mean pages that its cases read and lose by stopping there. It's `untested` if it has no case, and `unsavable` if no threshold can save one of them.

| Call | What it does |
|-|-|
| `shutdown_table(study, grid)` | Finds the table in fast SIMD *lanes*, and confirms every entry by a *plain version* that takes one pulse at a time. |
| `unconfirmed_table(study, grid)` | Finds the same table by the lanes alone, for trying out designs. |
| `found.lookup(celsius, cycles)` | Returns a table cell's entry, as `found.at(Place { row, column })` does. |
| `found.firmware_bytes(base, step)` | Returns a byte for each table cell. |
| `threshold.pages` | Has `mean_read()`, `mean_lost()` and `most_lost`, with true sensors. |
| `threshold.pages_at_worst` | Has the same, with the sensors at their worst. |

study.stet describes each input. If one is bad, both calls fail with an `Invalid` that names the first. A brownout has to be at least 500 mV, so one that's given in volts is refused. So is a case with fewer than 0 cycles, though aging data and bands may begin below 0.

## What's simulated
A reader starts full and rested. It shows a page for `page_time`, and then measures its voltage. If that's below the threshold, it saves and shuts down. Otherwise it refreshes the screen, downloads if one is due, and shows the next page. It dies if its battery runs empty, or falls below its brownout voltage in any *pulse*, which is a page, a refresh, a download or a save.

A battery is an open-circuit voltage behind a series resistance and one RC pair, which sags during a pulse and recovers afterward. Each pulse draws a constant power, and is solved in one step, at the lowest charge that it could leave. It's also judged at its start and at every point of the curve in between, with the same power and sag, so it can't step over a peak in resistance, however narrow.

A threshold is *safe* for a case if its reader shuts down before any page after which it couldn't save. That save is also judged at every point passed since the page before ended, or since the battery was full, with the sag that there is now. So a reader has to stop before a peak in which it couldn't save, even if no page ends there. If the resistance doesn't rise with the charge anywhere in a pulse or among those points, the pulse's end alone is judged.

## Adding a margin
A threshold allows for the sensors' errors that you give, and for nothing else. Any higher one is safe too, so add a margin for these:
- **Switching the light on can lose the save, even if the battery was tested both lit and unlit.** A study can't say when the light comes on, so a reader's light stays as given for its whole run. Tested both ways at 0 °C and 590 cycles, the example's battery gets 3404 mV. Read unlit, and then lit from any of pages 9,655 to 9,692, it passes its check and then can't save. It needs 3433 mV. So add this many millivolts to the unlit reader's gauge error, rounded up:

      light's milliwatts × (the curve's highest milliohms + the sag's) × the case's whole resistance factor ÷ brownout millivolts

  The whole factor is those for temperature, age and the case, multiplied. Here that's 70 × (300 + 80) × 5.37 ÷ 3,000, or 48 mV, and the threshold becomes 3452 mV. **This is only a guide.** Of 200 batteries that were drawn, 8 needed up to 14 mV more.
- **Solving a pulse in one step can make a threshold tens of millivolts too low,** even with pulses of under a minute. Simulated in fine steps, the demo's thresholds are up to 3 mV too low. A smaller battery, a lower brownout voltage or a longer pulse makes it worse. A 200 mAh battery with 55 s pages needed 39 mV more, and a slowly recovering 500 mAh one with five-minute downloads needed 79 mV more.
- **A battery that wasn't tested may need more,** even if it's a little better than one that was. Test each band's coldest and oldest corner. Vary the cases' capacities too, so that pages and downloads fall at different distances from the end. With the demo's cell and downloads, testing just one capacity left a threshold 16 mV too low for another within 2% of it. A download can also miss a peak in the curve's resistance by luck. That left one threshold 492 mV too low for a battery with 0.1% less capacity.

## Sensors that read wrong
The example's reader has perfect sensors, and no real one does. Give each reader its errors, which are 0 if you leave them out:

    Reader { ..reader, gauge_error_millivolts: 25, thermometer_error_celsius: 2 }

The voltage that it measures and the temperature that it looks up may then be off by that much, either way, and differently at each page. A gauge error can be from 0 to 1,000 mV, and a thermometer error from 0 to 50 °C. Neither changes the battery or the brownout, and the count of cycles is exact.

A case is a table cell's *own* if its true temperature and age are in the bands. It *reaches* each table cell of its age whose band holds a temperature that its thermometer could show.
- A case *needs* its lowest safe threshold plus its reader's gauge error, and a table cell gets the highest need among the cases that reach it. If one of those is unsavable, so is the table cell. Either way it names the first such case, which may be a neighbor's. With no case of its own, it stays untested.
- Pages are counted over a table cell's own cases. *At worst*, each uses the highest threshold that it reaches, and its gauge always reads low by its full error. If more pages are lost in all that way, the table prints their mean too, as in `3424 mV (3225 read, 23 lost, 34 at worst)`.

**A reader may look up an entry with no threshold,** even if its own table cell has one. Its thermometer may show a temperature outside the grid, or in a band that's untested or unsavable. The table then promises nothing, and the pages at worst don't allow for it, so your firmware has to decide what to do.

demo/fleet.stet has a fuller study, with such errors, downloads and batteries that vary. Its cases are a random sample, so its table is only for that fleet. `stet build demo/main.stet -o tmp/demo && tmp/demo` prints the table, of which this is a part:

    °C / cycles  0 to 249                                     750 to 999
    -20 to -11   3626 mV (5216 read, 302 lost, 417 at worst)  3952 mV (1142 read, 2487 lost, 2641 at worst)
    0 to 9       3335 mV (6738 read, 66 lost, 110 at worst)   3516 mV (5510 read, 136 lost, 368 at worst)
    35 to 44     3145 mV (7582 read, 17 lost, 26 at worst)    untested

## Bytes for firmware
`found.firmware_bytes(base, step)` works on a table from either call. The base is from 0 to 65,535 mV, and the step from 1 to 1,000 mV. One outside its range is refused with a `ScaleFault` of `:base` or `:step`, the base first.

| Byte | What it means |
|-|-|
| n, from 0 to 253 | A threshold of base + n × step millivolts. These make the *scale*. |
| 254 | Tested, but with no threshold to use. The table cell is unsavable, or its threshold is above the scale. |
| 255 | Untested. |

A threshold between two steps takes the higher, and one below the base takes 0. **One above the scale takes 254,** since 253 would stand for too little and could lose the save. If you get 254 where the table prints a threshold, raise the base or the step.

The bytes come in the printed order: the coldest band first, and within each band, the youngest first. There's no header or padding, so firmware keeps the edges, the base and the step itself. This reads the example's:

```c
static const uint8_t bytes[] = {91, 113, 68, 87};
static const int32_t celsius_edges[] = {-10, 5, 25}, cycle_edges[] = {0, 500, 1000};
enum { ROWS = 2, COLUMNS = 2, BASE = 3000, STEP = 5, NO_THRESHOLD = -1 };

static int band_of(const int32_t *edges, int bands, int32_t value) {
  for (int band = 0; band < bands; band++) {
    if (edges[band] <= value && value < edges[band + 1]) return band;
  }
  return -1;
}

// Returns millivolts, which may not fit in 16 bits. Your firmware has to handle NO_THRESHOLD.
int32_t threshold_at(int32_t celsius, int32_t cycles) {
  int row = band_of(celsius_edges, ROWS, celsius), column = band_of(cycle_edges, COLUMNS, cycles);
  if (row < 0 || column < 0) return NO_THRESHOLD;
  int32_t byte = bytes[row * COLUMNS + column];
  return byte <= 253 ? BASE + byte * STEP : NO_THRESHOLD;
}
```

**The pages are counted at the table's own thresholds,** and so are those at worst. A byte that stands for more than its threshold is just as safe, but can cost more pages.

## What's proved, and what's only tested
The proofs are about the simulation above, with its 32-bit rounding. They cover the cases in your study, and the calls that return. The plain version is proved to follow those rules, but the lanes aren't. **So `unconfirmed_table`'s thresholds and pages are only tested.**

### Checked on every call of `shutdown_table`
The call panics if the plain version disagrees with the table, which only a bug here could cause. It's proved that a table which passes keeps these rules, whatever the lanes did. That every table passes is only tested.
- However its sensors err within their limits, a tested reader that finds a threshold at every page shuts down in time and saves. It never loses more pages than are counted for it at worst.
- Each threshold, and every higher one, is safe for every case that reaches it, even with a gauge that reads high by its full error. So none lets such a case go past a point at which its save would brown out.
- No lower threshold is safe in that way, and the case that an entry names is the first that reaches it and needs that much. An unsavable entry names the first case that reaches it and has no safe threshold.
- Each threshold's count of cases, total pages read and lost, and most pages lost are right, both with true sensors and at worst.

### Proved for both calls
- A study is refused exactly when a number is out of range, a list is empty or out of order where it mustn't be, or the data or the grid leaves a case out. What the refusal names is bad, and nothing earlier in the same list is.
- A table cell is untested exactly when it has no case of its own. `lookup` gives the entry whose bands hold its arguments, and untested outside the grid.
- The lanes are handed every case. Both versions get each case's own cell, reader, temperature and age, and it reaches just the table cells that its thermometer could lead it to.
- A case's need is the first whole millivolt above the voltage that the lanes found, plus its gauge error. A table cell gets the highest need among the cases that reach it, and no threshold if the lanes can't save one of them.
- Both versions save time by skipping tests above a certain charge. A battery with that much does live through its next page, and could save.
- `firmware_bytes` refuses a base or a step exactly as described above. Otherwise it gives one byte for each table cell, and firmware that finds a byte by its two bands gets the one for the entry that `lookup` gives.
- No byte stands for less than its entry's threshold, or for a threshold where the entry has none. A threshold that's exactly on the scale reads back unchanged.
- No index, sum or conversion can panic. That leaves 13 calls of `panic`, each of which says what it assumes. The loops that drain batteries end, though the lanes' are only proved to do so by a panic after four billion pages.

### Only tested
- The lanes give the plain version's results to the last bit, and skip only the tests that they may.
- A cell's points are joined into the right curve. Both versions and the proofs use that same curve, so `shutdown_table`'s check wouldn't catch a mistake in it.
- Where the resistance doesn't rise, a pulse's end is its worst moment, apart from rounding.
- The simulation agrees with cases worked by hand. For one cell and reader, it's within a few millivolts of a separate simulation in fine steps. For others it can be further off, as "Adding a margin" says.
- A refusal gives the right reason, and names a bad cell before a bad reader, and either before a bad case.
- `unconfirmed_table` names the first of several cases that tie, and the printed table and the means are right.
- A reader that goes by the bytes, and finds a threshold at every page, saves even if its sensors err.
- On the studies that are timed for it, 1% of noise on a curve makes neither call more than twice as slow.

`stet add` reports one unproved guard and three loops that may not end, and says that claims may rule those out. Your program's first `stet prove` repeats some of this package's proofs, which takes about 20 s.

## How long it takes
On four shared cores with AVX-512, a table of 100,000 batteries takes about 0.3 s in the lanes, and 3 s more to confirm, in about 30 MB. The lanes are fastest when many cases share a cell and a reader.

With sensors' errors, `unconfirmed_table` takes up to about twice as long, and `shutdown_table` usually about a fifth longer. The exception is a study whose cases are mostly in unsavable table cells. Confirming skips those, but has to run each one that reaches a neighbor's threshold.

Every point of a curve is kept, and many points cost far more time than noise does. These times are for the demo's study, with 100,000 batteries, true sensors and its curve redrawn at evenly spaced points. The noise is 1% on the resistances. The machine was shared, so times varied by about a third.

| Points | Unconfirmed | With noise | Confirmed | With noise |
|-|-|-|-|-|
| The demo's own 11 | 0.2 s | | 2 s | |
| 100 | 0.2 s | 0.2 s | 2.1 s | 2.6 s |
| 1,000 | 0.5 s | 0.5 s | 3.4 s | 4.9 s |
| 5,000 | 2.5 s | 2.6 s | 8 s | 11 s |
| 50,000 | 9 s | 9 s | 25 s | 27 s |

## Working on the package
The top of pageturn.stet says what each folder of the source is for, and NOTES.md has the rules that a change must keep. bench/main.stet and bench/noise.stet measure the times above. Run the scripts in slow/ by hand, since `stet test --scripts` leaves them out.
