# Notes

## Open questions
None.

## Rules that always hold
1. However its sensors err within their limits, a tested reader that finds a threshold at every page shuts down before any page after which it couldn't save, and finishes its save. So it does at any higher thresholds, and at those that the table's bytes stand for, so no byte stands for less than its table cell's threshold.
2. A threshold is the lowest whole millivolt for which rule 1 holds, so no page is given up for nothing. One millivolt less would be unsafe for the case that it names, with its gauge high by its full error.
3. A table cell is marked untested exactly when it has no case of its own, whatever reaches it. It never borrows a neighbor's threshold.
4. No case is left out. If no threshold can save one, every tested table cell that it reaches says so and has no number.
5. The pages that a threshold is said to cost are the pages that its own cases really lose with true sensors. A reader that finds a threshold at every page never loses more than are counted for it at worst. That's at the table's own thresholds, and a byte that stands for more can cost more.
6. Data that makes no sense, or that doesn't cover a case, is refused and never guessed at.
7. No reader is counted as living through a page, refresh or download, or as saving, if it would brown out at that pulse's start, at a point of the curve that it passes, or at its end.
8. If a curve's resistance never rises with the charge, each pulse's end alone decides, and rules 7 and 13 cost it almost no time.
9. Sensors with no errors change no entry, and cost almost no time. With errors, neither call takes more than about three times as long as without, except as rule 10 requires.
10. `shutdown_table` confirms every case that reaches a threshold, even if its own table cell is unsavable. So a study that's mostly unsavable may take over three times as long with errors as without.
11. There's exactly one byte for each table cell, and firmware that finds it by its two bands gets the byte for the entry that a lookup gives.
12. A threshold that's exactly on the scale reads back from its byte unchanged.
13. No threshold lets a tested reader go past a point of the curve at which its save would brown out.
14. Noise of 1% on a curve's resistances makes neither call more than about twice as slow as on the smooth curve of as many points. Every point is kept, and README.md has to give true times for many points and for noise.

## Other rules
- A threshold has no margin beyond its sensors' errors, and a pulse is solved in one step. README.md has to warn of that, and that a reader may look up an entry with no threshold.
- A reader's gauge error is 0 to 1,000 whole millivolts, and its thermometer error 0 to 50 whole degrees. Either sensor may be off by up to that much, either way, and differently at each page. Neither changes the battery or the brownout, and the count of cycles is exact.
- An error outside its range is its reader's fault. It's named after the reader's other faults, and the gauge's first.
- A case is a table cell's own if its true temperature and age are in the bands. It reaches each table cell of its age whose band holds a temperature that its thermometer could show.
- A case needs its lowest safe threshold plus its own reader's gauge error. A table cell's threshold is the highest need among the cases that reach it.
- A table cell's count of cases and its pages are over its own cases alone. At worst, each of those uses the highest threshold that it reaches, and its gauge always reads low by its full error. Untested and unsavable table cells play no part in that.
- An entry prints its mean pages lost at worst only if more are lost in all at worst, even if the two means round to the same number.
- The voltage compared with a threshold is the one just before a page turn, with the light still on.
- Every call of `shutdown_table` is confirmed by the plain version, without vectors.
- A threshold that only works by luck isn't safe. A reader has to stop before any page after which it couldn't save, even if it could later. So a case that can't save after its first page is unsavable.
- The save after a page is also judged at each point above the charge now, up to and including the charge when the page before ended, or a full one. It has the sag that there is now. If it would brown out at one, the reader couldn't save after that page. That doesn't kill a reader with no threshold.
- A download can miss a peak by luck, so README.md has to say to vary the capacities.
- A curve whose resistance has a peak is accepted. Each point counts, even if it's less than a billionth of the battery from the next.
- A pulse passes the points above the lowest charge that it could leave, up to and including its starting charge. Those and its start only decide whether the reader lives, and don't change the voltage, charge or sag that it ends with.
- If the resistance doesn't rise anywhere in a pulse, nothing in it is worse than its end. So only the end is judged, and rounding can't set rule 7 or 13 against rule 8. For the save after a page, that takes in the points passed since the page before.
- Temperatures are whole degrees Celsius, and age is a count of charge cycles. A band includes its lower edge and not its upper one.
- A case outside the grid, or outside its cell's temperature or aging data, is refused. That goes by its true temperature, whatever its thermometer could show. Data is interpolated along straight lines, and never extrapolated.
- A case with fewer than 0 cycles is refused for its age, just as one outside its aging data is.
- A refusal names the first bad cell, or else the first bad reader, then the grid, then the first bad case.
- The factors for temperature, age and the case multiply. The resistance factor applies to both the series resistance and the sag, and the recovery time doesn't change.
- A case keeps one temperature for its whole run, and its reader's light stays as given. README.md has to give the light first among its margins, with its example, and call the formula for it only a guide.
- Reading and lighting draw power during every pulse, including the save. A download takes its own time, on top of the page's.
- A page counts as read once its whole reading time has passed.
- A pulse needs the charge that it would draw at the brownout voltage, so a battery counts as empty slightly early.
- Each pulse draws at least a billionth of the battery, so every run ends. Nothing else limits its length, and the time taken grows with the pages.
- A threshold is reported even if it stops a reader after its first page. Its pages read show that, as in `4173 mV (1 read, 0 lost)`. The numbers are means over the table cell's own cases, printed to the nearest page, with a half rounded up.
- Pages are lost against a reader that has no threshold, and goes on until it dies unsaved, by rule 7 like any other.
- If several cases that reach a table cell tie for its threshold, or can't be saved, it names the first in the study, its own or not.
- A table's bytes take a base of 0 to 65,535 whole millivolts, and a step of 1 to 1,000. One outside its range is refused, the base first, and the refusal says which.
- A byte n from 0 to 253 stands for base + n × step millivolts, and those make the scale. 254 is a tested table cell with no threshold to use, and 255 is an untested one.
- A threshold between two steps takes the higher, and one below the base takes 0. One above the scale takes 254, as an unsavable table cell does.
- The bytes go from the coldest band to the warmest, and within each from the youngest to the oldest, with no header or padding.
