# Notes

## Open questions
- **Should a threshold include a margin for the model's own error?** It has none, since SPEC.md asks for the latest point and makes the plain version the judge. But the same circuit, simulated in fine steps, loses a save in 6 of the demo's 23 table cells, which are up to 3 mV too low. Long downloads make it worse (README.md). The alternative is to add a margin, or solve long pulses in several steps, which would cost pages or time.
- **Should a curve whose resistance has a peak be refused?** It's accepted, since real cells can have one. A pulse reads the curve only at its end, so a download of minutes can step over a peak that would kill the reader. The alternative is to use the highest resistance that a pulse passes.
- **Which voltage does the firmware compare with a threshold?** SPEC.md doesn't say. We take the voltage at the end of a page's reading time, just before the turn, with the light still on. Firmware that watches the dip during a refresh would need other numbers.
- **Is "confirmed by the plain version" a test, or a step of every call?** We take the safer reading, and confirm each table before it's returned. We also take "plain" to rule out vectors, so confirming takes about ten times as long as finding the table.
- **What if a lower threshold only works by luck?** A reader could pass a page where it couldn't save, recover, and stop later at one where it can. We don't count that as safe, since a slightly higher threshold could then lose the save. So a case that can't save when it's full is unsavable, even if it could later.

## Rules that always hold
1. At its table cell's threshold, every tested reader shuts down before any page after which it couldn't save, and finishes its save. So it does at any higher threshold.
2. A threshold is the lowest whole millivolt for which rule 1 holds, so no page is given up for nothing.
3. A table cell is marked untested exactly when no case falls in it. It never borrows a neighbor's threshold.
4. No case is left out. If no threshold can save one, its table cell says so and has no number.
5. The pages that a threshold is said to cost are the pages that its cases really lose.
6. Data that makes no sense, or that doesn't cover a case, is refused and never guessed at.

## Other rules
- Temperatures are whole degrees Celsius, and age is a count of charge cycles. A band includes its lower edge and not its upper one.
- A case outside the grid, or outside its cell's temperature or aging data, is refused. Data is interpolated along straight lines, and never extrapolated.
- A refusal names the first bad cell, or else the first bad reader, then the grid, then the first bad case.
- The factors for temperature, age and the case multiply. The resistance factor applies to both the series resistance and the sag, and the recovery time doesn't change.
- A case keeps one temperature for its whole run.
- Reading and lighting draw power during every pulse, including the save. A download takes its own time, on top of the page's.
- A page counts as read once its whole reading time has passed.
- A pulse needs the charge that it would draw at the brownout voltage, so a battery counts as empty slightly early.
- Each pulse draws at least a billionth of the battery, so every run ends. Nothing else limits its length, and the time taken grows with the pages.
- A threshold is reported even if it stops a reader after its first page. Its pages read show that, as in `4173 mV (1 read, 0 lost)`. Both numbers are means over the table cell's cases, printed to the nearest page, with a half rounded up.
- Pages are lost against a reader that has no threshold, and goes on until it dies unsaved.
- If several cases tie for a threshold, or can't be saved, the table names the first.
