# Notes

## Open questions
None.

## Rules that always hold
1. At its table cell's threshold, every tested reader shuts down before any page after which it couldn't save, and finishes its save. So it does at any higher threshold.
2. A threshold is the lowest whole millivolt for which rule 1 holds, so no page is given up for nothing.
3. A table cell is marked untested exactly when no case falls in it. It never borrows a neighbor's threshold.
4. No case is left out. If no threshold can save one, its table cell says so and has no number.
5. The pages that a threshold is said to cost are the pages that its cases really lose.
6. Data that makes no sense, or that doesn't cover a case, is refused and never guessed at.
7. No reader is counted as living through a page, refresh or download, or as saving, if it would brown out at that pulse's start, at a point of the curve that it passes, or at its end.
8. If a curve's resistance never rises with the charge, each pulse's end alone decides, and rule 7 costs it almost no time.

## Other rules
- A threshold has no built-in margin, and a pulse is solved in one step. README.md has to warn of that.
- The voltage compared with a threshold is the one just before a page turn, with the light still on.
- Every call of `shutdown_table` is confirmed by the plain version, without vectors.
- A threshold that only works by luck isn't safe. A reader has to stop before any page after which it couldn't save, even if it could later. So a case that can't save after its first page is unsavable.
- A curve whose resistance has a peak is accepted. Each point counts, even if it's less than a billionth of the battery from the next.
- A pulse passes the points above the lowest charge that it could leave, up to and including its starting charge. Those and its start only decide whether the reader lives, and don't change the voltage, charge or sag that it ends with.
- If the resistance doesn't rise anywhere in a pulse, nothing in it is worse than its end. So only the end is judged, and rounding can't set rule 7 against rule 8.
- Temperatures are whole degrees Celsius, and age is a count of charge cycles. A band includes its lower edge and not its upper one.
- A case outside the grid, or outside its cell's temperature or aging data, is refused. Data is interpolated along straight lines, and never extrapolated.
- A refusal names the first bad cell, or else the first bad reader, then the grid, then the first bad case.
- The factors for temperature, age and the case multiply. The resistance factor applies to both the series resistance and the sag, and the recovery time doesn't change.
- A case keeps one temperature for its whole run.
- Reading and lighting draw power during every pulse, including the save. A download takes its own time, on top of the page's.
- A page counts as read once its whole reading time has passed.
- A pulse needs the charge that it would draw at the brownout voltage, so a battery counts as empty slightly early.
- Each pulse draws at least a billionth of the battery, so every run ends. Nothing else limits its length, and the time taken grows with the pages.
- A threshold is reported even if it stops a reader after its first page. Its pages read show that, as in `4173 mV (1 read, 0 lost)`. Both numbers are means over the table cell's cases, printed to the nearest page, with a half rounded up.
- Pages are lost against a reader that has no threshold, and goes on until it dies unsaved, by rule 7 like any other.
- If several cases tie for a threshold, or can't be saved, the table names the first.
