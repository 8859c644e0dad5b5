# Reviews

## 2027-01-09, at 1199cdf: no bug found
**Tried,** through a caller that isn't committed:
- 6,000 random studies, with peaks, downloads, ties and sensors' errors, against a 64-bit model written apart from the package's. Of 47,649 thresholds, 27 were 1 mV off and the rest the same, as 32-bit rounding would explain. Pages differed in 32 table cells, and only slightly. Named cases and unsavable and untested entries agreed, and so did each entry's bytes and printed form.
- 16,000 studies with extreme numbers (5e-324 to 1.7e308, pulses of 1 µs to 30 years, edges at the ends of an Int), and 2,400 with batteries of up to 3,000 mAh. None panicked or took a second, and the two calls always gave the same table.
- Rule 9, on 14 studies of 35,000 to 50,000 cases, with bands down to one degree and one cycle. Errors made a call at most 2.3 times as slow.
- README.md's example, and adding the package to a new program.

**Gaps that could cost a save, for the owner to decide.** Each is deliberate, but the first two are far larger than README.md's figures suggested. They use its example's cell and reader, changed only as they say.

1. **With a peak in resistance, a battery almost the same as a tested one can need 489 mV more.** Add the points 57% at 3947 mV and 164 mΩ, 58% at 3953 mV and 520 mΩ, and 59% at 3959 mV and 164 mΩ. Download at 800 mW for 30 s, every 60 pages. At 0 °C and 590 cycles, a capacity factor of 0.968 gets 3399 mV, but 0.966 gets 3880 mV and 0.970 gets 3888 mV. The first passes the peak by luck, and the table gives no sign of that. README.md's figure was 16 mV. Should a table allow for a heavy pulse at any charge that a reader passes?
2. **Solving a pulse in one step can leave a tested case's threshold tens of millivolts too low.** README.md said "a few" for pulses of under a minute, as all but the last row's are. These were compared with the same circuit in 200 steps a pulse, and 2,000 steps gave the same. In each, the reader fails to stop in time. The demo's table is at most 3 mV short, as README.md says. Is a warning still enough?

   | Changes | Battery | Table | Fine steps |
   |-|-|-|-|
   | None | -10 °C, 600 cycles | 3477 mV | 3479 mV |
   | The demo's curve, a brownout of 2,500 mV and 55 s pages | 0 °C, 600 cycles | 3102 mV | 3115 mV |
   | The same, with 200 mAh | 10 °C, 900 cycles | 3136 mV | 3175 mV |
   | The demo's curve, 500 mAh, and 800 mW for 50 s every 60 pages | 24 °C, 500 cycles | 3169 mV | 3188 mV |
   | The same, but with downloads and a recovery time of 300 s | 0 °C, 100 cycles | 3298 mV | 3377 mV |

3. **A threshold above the scale takes 254, where the ticket asks for the nearest byte.** One battery at 0 °C and 590 cycles gets 3399 mV, and with a base of 3,000 and a step of 1 its byte is 254. The ticket's 253 would be worse, since at 3253 mV that reader dies without ever stopping. But the call succeeds, so a badly chosen scale silently leaves firmware with no threshold there. This is the open question in NOTES.md. Refusing the scale would show the mistake.
4. **A tested reader can look up an entry with no threshold, and nothing says which readers can.** With bands of -10 to 4 and 5 to 24 °C, one battery at 4 °C and 590 cycles with a thermometer error of 2 gets 3366 mV. It finds `untested` whenever its thermometer shows 5 or 6. Any case within its error of the grid's outer edges is in the same position. Should the table list such cases?

## 2027-01-09, at 849feab: no bug found
**Tried,** where the review above didn't look, through a caller that isn't committed:
- 2,092 random studies of up to 700 mixed cases, with curves of up to 8,000 points that were flat, stepped, noisy or had points under a billionth apart. None panicked. Shuffling or doubling the cases, or adding an unused cell and a reader with errors, changed only what it should. A build without AVX-512, on one core, gave the same tables. So did a release on 300 of the studies, and a development build on part of every fifth.
- 500 batteries whose thresholds have a closed form. None was too low, and none over 1.02 mV higher.
- 5,000 tied cases, means that end in a half, 32 calls at once, a printed table of 65,000 table cells, and README.md's C code at each edge of its bands.
- Times with 300,000 cases, a cell or a reader for each case, and curves of up to 200,000 points. Rule 9 held for short-lived batteries and thermometer errors of 50 too, where errors at most doubled the time.

**More gaps, for the owner to decide.** The four above are still open. Gaps 5 and 6 use the cell and reader of README.md's example, and one battery at 0 °C and 590 cycles.

5. **Switching the light on can cost the save, even if the battery was tested both with it and without.** Test it in two readers, with 70 mW of lighting and with none, and the threshold is 3404 mV. In a separate 64-bit model, it saves if the light stays on or stays off. But if it's read unlit and the light comes on at any of pages 9,655 to 9,692, it passes its last check and then can't save. That reader needs 3433 mV. With a gauge error of 25 the threshold is 3429 mV, and pages 9,655 to 9,660 still fail with a true reading. A study can't describe such a reader, and README.md's list of margins doesn't mention it, though the demo's readers are one device "in daylight" and "in bed". Should a threshold allow for the light coming on, or is a warning enough?
6. **With a peak in resistance, a tested case's own threshold can be 484 mV too low.** This is where gaps 1 and 2 meet, and README.md says "tens of millivolts" for a tested case. Use gap 1's curve and downloads. A capacity factor of 1.1 gets 3399 mV, and 1.056 gets 3400 mV. In 200 or 2,000 steps a pulse, they can't save in the peak, after pages 1,501 and 1,441, and so need 3883 or 3884 mV. They do live through it, so it's the rule against luck that they break there. It's rare: 2 of 201 capacities from 0.9 to 1.1. Gap 1's question covers it.
7. **A noisy curve of 5,000 points takes the lanes about 40 times as long, where README.md says five times.** Five is only about right against a smooth curve of as many points, whose own cost README.md leaves out. These are bench/main.stet's times, with its curves changed as shown. The noise multiplies point i's resistance by 1 + 0.01 × sin(i²). Is that fast enough for curves that come straight from a logger? If so, README.md should give these figures.

   | Curves | Ten designs | The confirmed table |
   |-|-|-|
   | As committed, of 11 to 101 points | 2.8 s | 3.1 s |
   | 5,000 points each | 21 s | 8.4 s |
   | The same, with noise | 118 s | 27 s |
