# Reviews
The three bugs below have since been dealt with, and so have limits 13 and 14. The other limits stay.

## 2027-01-07, at f43d693
One small bug. Nothing broke the rules in SPEC.md, the ticket on second tries or NOTES.md.

Cases are on the default simulator and settings, after a reference at 25 °C, unless they say
otherwise. "The root" has carotene 0.8 and water 0.6, so its pixel 25 should read about 3,520.

### What was tried
- 40,000 random sessions of references, measurements and scans, with glossy and dark samples, glints,
  a stuck pixel, faults and moves in temperature. Half had no noise, and each of their 132,908 curves
  (46,912 from second tries) was within 0.4 points, with no healthy pixel lost. The rest had extreme
  settings and hardware, down to one pixel and one count. None panicked or left the light on.
- About 400,000 curves with noise, at the edges of README.md's bounds on accuracy.
- A full scan of glossy spots at 65,536 frames, one at 3,648 pixels whose 64th spot is glossy, and
  both demos.
- The gaps that README.md and NOTES.md name, which are listed below.

### Bugs
1. **A curve is now and then just outside README.md's half a point.** On `Simulator.new(seed: 4845)`,
   take a reference at 39 °C. Measure a sample of 115% at 39.75 °C, and again at 40 °C.
   - Right: every number is within 50 of 11,500. README.md promises that up to 40 °C, with the usual
     noise and a temperature that's steady during each call, and makes no exception.
   - Seen: pixel 4 of the second curve is 11,559. With a sample of 80%, it's 8,051.
   - Over seeds 0 to 9,999, 10 of 20,000 curves miss at 115%, and 2 at 80%.
   - A second try's one point is missed too. With seed 2380, a brightness of 0.25 and a reference at
     25 °C, a sample of 230% at 25.75 °C has 22,898 at pixel 2.
   - The wider bounds, for 10 to 55 °C, always held.

### For the owner to decide
These are known limits, and not bugs, but each could hurt a user.

Wrong numbers, with no warning:
1. **A pixel that fails after the reference can keep its number.** Stuck at 2,000, pixel 25 of the root
   reads 268, and that of a 130% sample reads 0. Gone blind (`weak(0.0)`) it reads -2, at half
   strength 1,760, and with nine times the leak 4,082.
2. **A scan can miss a stuck pixel.** Stuck at 30,000 for just the second of three spots, pixel 25
   reads 17,131 there, and its mean is 8,057. Stuck at 3,500 for good, it reads 1,171 if the sensor
   goes to 32 °C before the lamp is put out.
3. **A lamp that changes after the reference scales every curve.** A sample of 80% reads 5,601 at a
   brightness of 0.7. At 1.6 it saturates, but the second try now gives it a curve, of 12,797.
4. **Warming during a call spoils a hot, dim curve.** At 55 °C and a brightness of 0.05, the root is
   3.8 points out with a `warming_per_frame` of 5 (1.7 °C a minute), and 11 points with 14. At 40 °C
   and full brightness, it stays within 0.2.
5. **A spike that doesn't saturate is averaged in.** One count of 60,000 in one of the root's frames
   makes pixel 25 read 5,500.
6. **A root is accepted as the white tile.** It then reads 10,005 at pixel 25.
7. **Five weak pixels in a row aren't mapped.** At 8% strength, they put the root 1.2 points out.

Lost work or lamp time:

8. **A fault loses a whole scan.** One in the thermometer's very last reading loses 64 good spots.
9. **A glossy root can be refused just after `white_need` says none.** With 1.8 s of the reference's
   life left, a sample of 130% gets its warmup and both tries, and is refused as too old.
10. **A very bright lamp allows no second try** (NOTES.md's open question). At a brightness of 500 the
    exposure is 33 µs, and a sample of 130% is refused as saturated.
11. **The lamp stays on if both commands to put it out fail.** The `Fault` doesn't say that it's on.
12. **A row of 8 healthy pixels loses both ends** to the rule for dead pixels.

### What's called proved
In a scratch copy, each of these slips in a scan left all 197 claims proved, though tests caught it:
leaving out a spot that was read, dropping a healthy pixel, and refusing every spot that took a second
try. README.md now says that those are only tested.

README.md also said that no root is refused for a dark reading while the table has one within
`max_dark_drift`. That's only true of one at the root's own exposure, which a second try may lack.

## 2027-01-08, at f1d8441
Two bugs. The first is rare, but gives wrong numbers with no warning, and the second is small. The
setup and "the root" are as in the review above.

### What was tried
That review mostly changed things between calls. This one wrapped the simulator in another
`Instrument`, to change them during one.
- At each of a reference's 48 frames, and each of a measurement's 37: a pixel that sticks for good, a
  spike, a blank frame and a sample that's lifted. The next root was measured too.
- About 21,000 references, at brightnesses from 0.02 to 9,000, with shortest exposures of 1 to 20 µs,
  at 25 and 55 °C. With 10 or 20 µs, only the two ends of that range were refused.
- Sensors of 8 to 14 bits, a slow readout, daylight, a fading lamp, frequent glints, small tables of
  dark readings, and scans while the sensor warms or cools.
- Adding the package to another project. Both of README.md's examples print what it says, and a
  provider on the real clock works.

Nothing panicked.

### Bugs
1. **A pixel that sticks for good during a call can give wrong numbers in later calls.** During
   `take_white`, stick pixel 25 at 9,000 just after the tile's frames, and leave it stuck. A wrapper
   can do that by calling `Bench.set_defect` in its `temperature`. Then measure the root.
   - Right: pixel 25 has no number. SPEC.md has faulty pixels mapped. README.md allows a miss within
     about 1,500 counts of the dark level, or for a pixel that's stuck for just part of a call. This
     one is 7,400 counts off, and is stuck for the whole of every measurement.
   - Seen: it reads 0, and still does 9 minutes later at 26.5 °C. A scan of five spots gives it a mean
     of 0 and a spread of 0. Pixel 136 reads 0 too, if it sticks at 25,000.
   - The window is short: 5 of the reference's frames at 9,000, 13 at 5,000 and 20 at 0.
   - It also happens after a good reference. Measure the root at 26 °C, and stick pixel 25 at 3,800
     after that call's 24th `read_frame`. That's 2,200 counts off its dark level. The next root should
     have no number there, and reads 589.
2. **A very bright tile is refused for a false reason.** Give the simulator and the driver a
   `shortest_exposure` of 1 µs, and take a first reference at a brightness of 3,020.
   - Right: anything but `too_bright`. NOTES.md says that a tile is only too bright if it's over 92%
     at the shortest exposure, and this one fills 17% there. It fills 78% at 5 µs and 93% at 6 µs.
   - Seen: "there's too much light, even at the shortest exposure". A brighter lamp, of 3,100, gets
     "there's too little light", and one of 3,200 gets a reference.

### For the owner to decide
These add to the 12 above.

Wrong numbers, with no warning:

13. **A sample that moves during its frames is averaged in.** This seems the likeliest in the field.
    A root that's lifted for its last 8 frames reads 1,753. If the tile tilts to 80% for its last 9,
    the reference is accepted, and a sample of 80% then reads 9,016.
14. **So is a blank frame.** One frame of zeros puts the root 5 points out. In the tile's frames, it
    does that to every root until the next reference.
15. **A spike in a dark frame lasts.** One count of 15,000 in a root's dark reading makes pixel 25 read
    about 3,015, for that root and the next. In the reference's, it reads 3,175, and 3,715 at 26 °C.
16. **Daylight can pass for a root.** A leak of 1% of the range at each pixel puts the root 7 points
    out. With 2%, an empty window gets a curve.
17. **A blown lamp can still give a curve.** Take a reference at 55 °C and a brightness of 0.05, and
    blow the lamp. With a `warming_per_frame` of -11 to -14 (cooling by about 4 °C a minute), the root
    gets 256 numbers, and pixel 25 reads 497 to 631.
18. **A reference that's refused as too dim leaves the old one in use.** After that refusal at a
    brightness of 0.027, `white_need` says none, and a sample of 80% reads 210.
19. **A sensor that clips just under `saturation` never looks saturated.** With 65,535 in the driver's
    `Hardware`, and the simulator's 65,000, a sample of 150% gets no second try, and pixel 136 reads
    11,754.
20. **A pixel that's too sensitive isn't mapped, and sets the exposure.** With pixel 136 at
    `weak(10.0)`, the root is 1.2 points out. At `weak(30.0)`, 102 healthy pixels have no number.
21. **An 8-bit sensor misses README.md's bounds,** which don't name a bit depth. The root is 1.1 points
    out, and 2 at 55 °C and a brightness of 0.05. With 10 bits or more, it met them.

Lost work or lamp time:

22. **With a slow readout and many frames, every reference succeeds and every root is refused.** With
    4 ms of readout a frame and 10,000 `frames`, `white_need` says none. The root then burns the lamp
    for 206 s and is refused as too old, and the same happens after a new reference.
23. **A root just at saturation costs more than README.md's extra 0.03 s.** A sample of 118.366% takes
    2.06 s of lamp time.
