# Notes

## Open questions
- SPEC.md gives no numbers. How old may a white reference be, and how far off in temperature? The
  defaults are 10 minutes and 2 °C. They are settings, and need checking on a real instrument.
- Does the root cover the window? We assume so. Dark readings are taken behind the closed shutter,
  so they don't correct for daylight that leaks in around a sample.
- Is warmup a fixed time? We assume so, and wait for all of it whenever the lamp is lit.

## Rules that must always hold
1. A frame with a saturated working pixel never enters an average.
2. The leftover frame after an exposure change never enters an average.
3. No root is measured against a white reference that is too old, or was taken at too different a
   temperature.
4. The lamp is never left on, and isn't lit for a root that is already sure to be refused.
5. No light is measured before the lamp has warmed up.
6. The dark reading that is subtracted has the same exposure, and nearly the same temperature.
7. A pixel that is mapped as faulty never puts a number in a curve.
