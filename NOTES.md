# Notes

## Open questions
None.

## Rules that always hold
1. However its sensors err within their limits, a tested reader that finds a threshold at every page shuts down before any page after which it couldn't save, and finishes its save. The same holds at any higher thresholds, including those that the table's bytes stand for.
2. A threshold is the lowest whole millivolt for which rule 1 holds. One millivolt less would be unsafe for the case that it names, with its gauge high by its full error.
3. A table cell is marked untested exactly when it has no case of its own, whatever reaches it. It never borrows a neighbor's threshold.
4. No case is left out. If no threshold can save one, every tested table cell that it reaches says so and has no number.
5. The pages that a threshold is said to cost are the pages that its own cases really lose with true sensors. At the table's own thresholds, a reader that finds one at every page never loses more than are counted for it at worst.
6. Data that makes no sense, or that doesn't cover a case, is refused and never guessed at.
7. No reader is counted as living through a pulse if it would brown out at the pulse's start, at a point of the curve that it passes, or at its end. No threshold lets a tested reader go past a point at which its save would brown out. Where the resistance doesn't rise with the charge, the end is the worst of those and is judged alone, so rounding can't overrule it.
8. There's exactly one byte for each table cell, and firmware that finds it by its two bands gets the byte for the entry that a lookup gives. No byte stands for less than its threshold, and one that's exactly on the scale reads back unchanged.
9. Sensors' errors make neither call more than about three times as slow, and cost almost no time when they're 0. The exception is a study that's mostly unsavable, since `shutdown_table` confirms every case that reaches a threshold, even if its own table cell has none.
10. Rule 7 costs almost no time on a curve whose resistance never rises. Noise of 1% on the resistances makes neither call more than about twice as slow as on the smooth curve of as many points.
11. README.md warns of each known way in which a reader could still lose its save. It gives the light first among the margins, with its example, and calls the formula for it only a guide. It gives true times for many points and for noise.

## Other rules
- A refusal names the first bad cell, or else the first bad reader, then the grid, then the first bad case. A sensor's error is named after its reader's other faults, and the gauge's first. Fewer than 0 cycles is the same fault as an age outside the aging data.
- A case outside the grid, or outside its cell's temperature or aging data, is refused. That goes by its true temperature, whatever its thermometer could show. Data is interpolated along straight lines.
- Temperatures are whole degrees Celsius, and age is a count of charge cycles. A band includes its lower edge and not its upper one.
- A case keeps one temperature for its whole run. Its resistance factor applies to both the series resistance and the sag, and its recovery time doesn't change. Its factors for capacity multiply, as those for resistance do.
- Reading and lighting draw power during every pulse, including the save, so the voltage is measured with the light still on. A download takes its own time, on top of the page's.
- A pulse needs the charge that it would draw at the brownout voltage, so a battery counts as empty slightly early.
- Each pulse draws at least a billionth of the battery, so every run ends. Nothing else limits its length, and the time taken grows with the pages.
- A pulse passes the points above the lowest charge that it could leave, up to and including its starting charge. For a save, they go up to and including the charge when the page before ended. Each counts, even if it's less than a billionth of the battery from the next. They only decide whether the pulse succeeds, and don't change the voltage, charge or sag that it ends with.
- A case that can't save after its first page is unsavable, even if it could later.
- A page counts as read once its whole reading time has passed. Pages are lost against a reader that has no threshold, and goes on until it dies. That reader never saves, so a point at which it couldn't doesn't stop it.
- A threshold is reported even if it stops a reader after its first page, as in `4173 mV (1 read, 0 lost)`.
- The means are printed to the nearest page, with a half rounded up.
