# Notes
A root here is a single measurement or a spot of a scan.

## Rules that must always hold
1. A frame with a saturated working pixel never enters an average, and nor does the leftover frame
   after an exposure change.
2. No root is measured against a white reference that is too old, or was taken at too different a
   temperature. The lamp isn't lit for a root whose reference is already stale.
3. The lamp is never left on, unless it won't obey, which is reported. While the caller answers at
   once, it never burns between spots for more than the idle limit plus 100 ms.
4. No light is measured before the lamp has warmed up.
5. The dark reading that is subtracted was taken with the lamp off and the shutter closed, at the
   same exposure and nearly the same temperature, and no earlier than the white reference.
6. A pixel that is mapped as faulty never puts a number in a curve.
7. No exposure is outside the data sheet's limits.
8. A root is read once, at the reference's exposure, unless its own frames run out of spares. Then it
   gets just one more try, at half that exposure, if the data sheet allows it.
9. No frame that was exposed on another spot, or in a first try, enters a root's curve.
10. A scan's mean and spread come from exactly the spots that got curves.
11. No curve or reference comes from lit frames whose levels differ by over 1/64 of the range.
12. A steady sample on a healthy sensor, at a steady temperature, loses no number and no lamp time to
    the checks for movement and for stuck pixels.

## Other rules
### The lamp
- `take_white`, `measure` and `scan` begin by putting the light out, in case an earlier call left it
  on. `white_need` gives no commands.

### White references
- A reference's age runs from before the tile's first frame to after the root's last. Exactly the
  limit is allowed, for age and for temperature. A clock that reads earlier than it makes it too old.
- A reference that's refused for its temperature is good again if the temperature comes back.
- A reference is refused if the search doesn't settle in 32 probes, if its average peaks under 3/4 of
  the range, if the lamp's part of it peaks under 1/4, or if the median in the dark is over 1/3 at the
  shortest exposure. The tile gets no second try.
- No exposure suits a tile only once the exposures on both sides of the gap have each missed twice. At
  the longer one, and at the shortest exposure, a probe skips up to `spare_frames` saturated frames.

### Pixels
- Pixels are mapped afresh at each reference, and only then. So one that's found stuck for a root has
  a number again once it recovers, unless the root uses a dark reading from when it was stuck.
- A hot pixel reads over twice the median in the dark, plus 1/64 of the range, in a long exposure or
  in the shortest. Finding them takes about four of the longest exposures, with the lamp off.
- A dead pixel sees under half the light of most of its neighbors, four on each side.
- A curve's gaps aren't filled in, and its numbers aren't clamped.

### A root with more than one thing wrong
- Saturation is judged first, then the reference, and then the levels. So a root that moves and runs
  out of spares still gets its second try, and one that moves while its reference goes stale is
  refused for the reference.

### Dark readings
- A root's new dark reading is taken after the lamp goes out, and gets no second try.
- If it's saturated, or ends further from the root's temperature than an old one that suits the root,
  it's dropped and the old one is used. With no such old one, the root is refused if the new one is
  saturated or ends beyond `max_dark_drift`.
- Any other new reading goes in the table, and a full table drops its oldest. Readings are never
  interpolated.
- Before a scan lights the lamp, it takes a dark reading at the reference's exposure, if the present
  temperature calls for one. That ages the reference. If it's saturated, and no old one suits, the
  spot is refused without lighting the lamp.

### Scans
- The shutter stays open between the spots of a lighting.
- The idle limit is checked before each question, so a "ready" that comes late uses the lamp that's
  still warm. It counts from a refused spot's last frame too. A negative limit acts as zero, and a
  clock that has gone back past that frame puts the lamp out.
- A scan looks at the reference before each question, and again after "ready". It ends as soon as
  `white_need` would give a reason, which allows for a warmup even if the lamp is already warm.
- A spot that's "ready" isn't listed if a fresh reference is needed before its first frame. One whose
  reference goes stale during its frames is listed, as refused.
- Nothing is asked after the 64th spot. The scan is then full, unless that spot was itself refused for
  its reference.
