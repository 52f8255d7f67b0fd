// Bounds how much dark current can grow as the sensor warms.

import ./settings { Drift }

// We assume that it never falls with warming, and takes at least 7 °C to double.
const doubling = 7000

// A growth is a fraction over this.
pub const no_growth = doubling

// So many take the least step of a mean past any sensor's range, and more would say nothing new.
const max_doublings = 24

// Returns the most that this much warming can multiply dark current by. Between doublings it
// follows a straight line, which is above the true curve.
pub fn growth(warming: i128) -> Int {
  claim result >= no_growth

  rise = Int(min(max(warming, 0), max_doublings * doubling))
  (doubling + rise % doubling) << (rise / doubling)
}

// What a reused dark reading may cost a point, in ten-thousandths. That leaves room for noise.
const max_error = 25

// Returns how far from a root's temperature a dark reading is sure to cost no more than that. Dark
// current was `share` ten-thousandths of the tile's light before the sensor warmed by `warming`.
pub fn harmless_drift(share: Int, warming: Int) -> Drift {
  require share > 0
  claim share * growth(warming) * (growth(result) - no_growth) <= max_error * no_growth * no_growth

  min(max_error * no_growth * doubling / growth(warming) / share, doubling)
}
