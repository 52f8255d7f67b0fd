# Notes

## Open questions
None.

## Rules that must always hold
A root here is a single measurement or a spot of a scan.

1. A frame with a saturated working pixel never enters an average.
2. The leftover frame after an exposure change never enters an average.
3. No root is measured against a white reference that is too old, or was taken at too different a
   temperature.
4. The lamp is never left on, unless it won't obey, which is reported. It isn't lit for a root whose
   white reference is already stale.
5. No light is measured before the lamp has warmed up.
6. The dark reading that is subtracted was taken with the lamp off and the shutter closed, at the
   same exposure and nearly the same temperature, and no earlier than the white reference.
7. A pixel that is mapped as faulty never puts a number in a curve.
8. No exposure is outside the data sheet's limits. So a root gets no second try if half the
   reference's exposure is under the shortest.
9. While the caller answers at once, the lamp never burns between spots for more than the idle limit
   plus 100 ms.
10. A scan's mean and spread come from exactly the spots that got curves, and no frame exposed on one
    spot enters another's curve.
11. A root that doesn't run out of spares is read once, at the reference's exposure.
12. No root gets more than two tries, and no frame of a first try enters the curve of a second.
13. No curve or reference comes from lit frames whose levels differ by over 1/64 of the range.
14. A steady sample on a healthy sensor, at a steady temperature, loses no number and no lamp time to
    the checks for movement and for stuck pixels.

## Other rules
- A reference's age runs from before the tile's first frame to after the root's last. Exactly the
  limit is allowed, for age and for temperature. A clock that reads earlier than it makes it too old.
- A reference that's refused for its temperature is good again if the temperature comes back.
- A command to put the lamp out or close the shutter gets a second try. Its `Fault` is reported even
  if that try works, and in place of any `Refusal`.
- `take_white`, `measure` and `scan` begin by putting the light out, in case an earlier call left it
  on. `white_need` gives no commands.
- A failed `take_white` keeps the old reference, and so does any root that's refused.
- Each root starts at the reference's exposure. If its own frames run out of spares, for whatever
  cause, it's tried again at once at half that, rounded down to a microsecond. The tile and dark
  readings get no second try.
- `white_need` doesn't allow time for a second try. A root whose reference goes stale during one is
  refused for that, unless it's saturated again.
- A root that moves while its reference goes stale is refused for the reference.
- Levels are judged once all of an average's frames are in. So a root that moves, and also runs out of
  spares, still gets its second try.
- A second try's dark reading has the halved exposure, and takes a place in the table like any other.
- Stuck pixels are looked for once in each lighting, at the reference's exposure.
- Pixels are mapped afresh at each white reference, and only then. Until the next, one that sticks at
  saturation stops measurements.
- A pixel that's found stuck for a root isn't put in the map. Once it recovers it has a number again,
  unless the root uses a dark reading from when it was stuck.
- A hot pixel reads over twice the median in the dark, plus 1/64 of the range, in a long exposure or
  in the shortest. Finding them takes about four of the longest exposures, with the lamp off.
- A dead pixel sees under half the light of most of its neighbors, four on each side.
- A pixel that gets under 1/64 of the range from the tile has no number. Gaps aren't filled in, and
  reflectance isn't clamped.
- A white reference is refused if the search doesn't settle in 32 probes, if its average peaks under
  3/4 of the range, if the lamp's part of it peaks under 1/4, or if the median in the dark is over
  1/3 at the shortest exposure.
- A tile is only too bright if it's over 92% at the shortest exposure. Up to `spare_frames` saturated
  frames are skipped there, as in an average.
- No exposure suits a tile only once the exposures on both sides of the gap have each missed twice.
  Saturated frames are skipped at the longer one, as at the shortest.
- The dark reading nearest in temperature is used, with no interpolation. If none is within
  `max_dark_drift`, one is taken after the lamp goes out, and the measurement is refused if the
  temperature has moved too far by then.
- An extra dark reading, taken just for accuracy, goes in the table like any other. If it's saturated,
  or ends further off in temperature than the old one, it's dropped and the old one is used.
- A full table drops its oldest reading. A new white reference starts the table afresh, with its own
  dark reading, since a pixel may have been faulty in the others without ever being mapped.
- Before a scan lights the lamp, it takes a dark reading at the reference's exposure, if the present
  temperature calls for one. That ages the reference. If it's saturated, and the table has none within
  `max_dark_drift`, the spot is refused without lighting the lamp.
- A spot that still needs a dark reading after its frames, as a second try may, ends its lighting, and
  gets one as a single measurement does.
- The shutter stays open between the spots of a lighting.
- The idle limit counts from a refused spot's last frame too. A negative limit acts as zero, and a
  clock that has gone back past that frame puts the lamp out.
- The idle limit is checked before each question. A "ready" that comes late uses the lamp that's
  still warm.
- A pixel that's found stuck by any of a lighting's dark readings has no number in any of its spots.
- A scan looks at the reference before each question, and again after "ready". Nothing is asked after
  the 64th spot, and the scan is then full, unless that spot was itself refused for its reference.
- A scan ends as soon as `white_need` would give a reason. That allows for a warmup, even if the lamp
  is already warm.
- A spot that's "ready" isn't listed if a fresh reference is needed before its first frame. One whose
  reference goes stale during its frames is listed, as refused.
