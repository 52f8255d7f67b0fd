# Reviews

## 2027-01-07, at f43d693
One small bug. Nothing broke the rules in SPEC.md, the ticket on second tries or NOTES.md.

Cases are on the default simulator and settings, after a reference at 25 °C, unless they say
otherwise. "The root" has carotene 0.8 and water 0.6, so its pixel 25 should read about 3,520.

### What was tried
- 40,000 random sessions of references, measurements and scans, with glossy and dark samples, glints,
  a stuck pixel, faults and moves in temperature. Half had no noise, and each of their 132,908 curves
  (46,912 from second tries) was within 0.4 points, with no healthy pixel lost. The rest had extreme
  settings and hardware, down to one pixel and one count. None panicked or left the light on.
- About 400,000 curves with noise, at the edges of README.md's bounds on accuracy.
- A full scan of glossy spots at 65,536 frames, one at 3,648 pixels whose 64th spot is glossy, and
  both demos.
- The gaps that README.md and NOTES.md name, which are listed below.

### Bugs
1. **A curve is now and then just outside README.md's half a point.** On `Simulator.new(seed: 4845)`,
   take a reference at 39 °C. Measure a sample of 115% at 39.75 °C, and again at 40 °C.
   - Right: every number is within 50 of 11,500. README.md promises that up to 40 °C, with the usual
     noise and a temperature that's steady during each call, and makes no exception.
   - Seen: pixel 4 of the second curve is 11,559. With a sample of 80%, it's 8,051.
   - Over seeds 0 to 9,999, 10 of 20,000 curves miss at 115%, and 2 at 80%.
   - A second try's one point is missed too. With seed 2380, a brightness of 0.25 and a reference at
     25 °C, a sample of 230% at 25.75 °C has 22,898 at pixel 2.
   - The wider bounds, for 10 to 55 °C, always held.

### For the owner to decide
These are known limits, and not bugs, but each could hurt a user.

Wrong numbers, with no warning:
1. **A pixel that fails after the reference can keep its number.** Stuck at 2,000, pixel 25 of the root
   reads 268, and that of a 130% sample reads 0. Gone blind (`weak(0.0)`) it reads -2, at half
   strength 1,760, and with nine times the leak 4,082.
2. **A scan can miss a stuck pixel.** Stuck at 30,000 for just the second of three spots, pixel 25
   reads 17,131 there, and its mean is 8,057. Stuck at 3,500 for good, it reads 1,171 if the sensor
   goes to 32 °C before the lamp is put out.
3. **A lamp that changes after the reference scales every curve.** A sample of 80% reads 5,601 at a
   brightness of 0.7. At 1.6 it saturates, but the second try now gives it a curve, of 12,797.
4. **Warming during a call spoils a hot, dim curve.** At 55 °C and a brightness of 0.05, the root is
   3.8 points out with a `warming_per_frame` of 5 (1.7 °C a minute), and 11 points with 14. At 40 °C
   and full brightness, it stays within 0.2.
5. **A spike that doesn't saturate is averaged in.** One count of 60,000 in one of the root's frames
   makes pixel 25 read 5,500.
6. **A root is accepted as the white tile.** It then reads 10,005 at pixel 25.
7. **Five weak pixels in a row aren't mapped.** At 8% strength, they put the root 1.2 points out.

Lost work or lamp time:

8. **A fault loses a whole scan.** One in the thermometer's very last reading loses 64 good spots.
9. **A glossy root can be refused just after `white_need` says none.** With 1.8 s of the reference's
   life left, a sample of 130% gets its warmup and both tries, and is refused as too old.
10. **A very bright lamp allows no second try** (NOTES.md's open question). At a brightness of 500 the
    exposure is 33 µs, and a sample of 130% is refused as saturated.
11. **The lamp stays on if both commands to put it out fail.** The `Fault` doesn't say that it's on.
12. **A row of 8 healthy pixels loses both ends** to the rule for dead pixels.

### What's called proved
In a scratch copy, each of these slips in a scan left all 197 claims proved, though tests caught it:
leaving out a spot that was read, dropping a healthy pixel, and refusing every spot that took a second
try. README.md now says that those are only tested.

README.md also said that no root is refused for a dark reading while the table has one within
`max_dark_drift`. That's only true of one at the root's own exposure, which a second try may lack.
