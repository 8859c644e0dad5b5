# Notes

## Open questions
- **Which voltage does the firmware compare with a threshold?** SPEC.md doesn't say. We take the voltage at the end of a page's reading time, just before the turn, with the light still on. Firmware that watches the dip during a refresh would need other numbers.
- **Is "confirmed by the plain version" a test, or a step of every call?** We take the safer reading, and confirm each table before it's returned.
- **What if a lower threshold only works by luck?** A reader could pass a page where it couldn't save, recover, and stop later at one where it can. We don't count that as safe, since a slightly higher threshold would then lose the save.
- **Pages sacrificed against what?** We compare with a reader that has no threshold, and goes on until it dies unsaved.

## Rules that always hold
1. At its table cell's threshold, every tested reader shuts down in time and finishes its save. So it does at any higher threshold.
2. A threshold is the lowest whole millivolt for which rule 1 holds, so no page is given up for nothing.
3. A table cell is marked untested exactly when no case falls in it. It never borrows a neighbor's threshold.
4. No case is left out. If no threshold can save one, its table cell says so and has no number.
5. The pages that a threshold is said to cost are the pages that its cases really lose.
6. Data that makes no sense, or that doesn't cover a case, is refused and never guessed at.
