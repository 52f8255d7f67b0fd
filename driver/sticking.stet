// Finds the pixels that have stuck during or since the reference, by what they read in the dark.

import ../instrument { Fault, Hardware, Instrument, Temperature }
import ./accumulator { full_range, in_steps }
import ./baseline { Estimate }
import ./capture { Reading }
import ./dark_current { growth, no_growth }
import ./faults { has_faulted }
import ./reference { White }
import ./settings { Drift, Settings }

// What each pixel read in the dark just now.
pub type Check { counts: List<u16>, temperature: Temperature }

pub spec fn is_latest(used: Check) -> Bool { last check returned latest and latest == used }

// The light has to be out.
pub fn check(white: White, hardware: Hardware) -> Check {
  claim (fails Fault) == has_faulted()

  // The light stays as the caller set it.
  claim never uses Instrument.set_lamp
  claim never uses Instrument.set_shutter

  // The frames that are judged have the reference's exposure, so neither is a leftover.
  claim before capture.with_next(_, _) { capture.is_exposed_for(white.exposure) }

  var frame = List.filled(hardware.pixels, u16(0))
  capture.single(white.exposure, edit frame)
  counts = capture.with_next(white.exposure, frame).lower()
  Check { counts, temperature: Instrument.temperature() }
}

// Says for each pixel whether it was stuck in this dark reading, or had stuck by a later check.
pub fn find(
  dark: Reading,
  latest: Check,
  white: White,
  hardware: Hardware,
  settings: Settings,
) -> List<Bool> {
  require dark.mean.size == hardware.pixels, white.dark.size == hardware.pixels
  require latest.counts.size == hardware.pixels

  margin = full_range(hardware.saturation) / 64
  drift = settings.max_dark_drift
  baseline = white.baseline
  until_reading = Leeway.between(white.temperature, dark.temperature, drift)
  since_reading = Leeway.between(dark.temperature, latest.temperature, drift)
  since_reference = Leeway.between(white.temperature, latest.temperature, drift)
  since_survey = Leeway.since(baseline.coolest, baseline.warmest, latest.temperature, drift)

  // Counts are only compared at the same exposure, and a second try's reading has a shorter one.
  is_first_try = dark.exposure == white.exposure
  expected = if is_first_try { white.dark } else { baseline.scale_down(white.dark, dark.exposure) }

  List.filled_by(hardware.pixels, i => {
    now = in_steps(latest.counts[i])

    // Stuck in the root's dark reading. That spoils the curve, even if the pixel has recovered.
    if has_jumped(expected[i], dark.mean[i], until_reading, margin) { return true }

    // Stuck since that reading, which is usually the nearest to the check in temperature, and so
    // shows the smallest jumps.
    if is_first_try and has_jumped(dark.mean[i], now, since_reading, margin) { return true }

    // Stuck partway through that reading, which splits the jump into two that could each pass.
    // After a second try, this also stands in for the comparison above.
    if has_jumped(white.dark[i], now, since_reference, margin) { return true }

    // Stuck before the reference's own dark reading ended, so that every reading may look the same.
    // Only the survey, which came first, shows what the pixel read while healthy.
    is_unhealthy(baseline.pixels[i].healthy, now, since_survey, margin)
  })
}

// The most that temperature can have multiplied or divided a dark count by, between two readings.
data Leeway { rise: Int, fall: Int }

// The earlier reading was somewhere from `coolest` to `warmest`. The thermometer is read after a
// reading's frames, so they may be up to `drift` from it.
fn Leeway.since(
  coolest: Temperature,
  warmest: Temperature,
  later: Temperature,
  drift: Drift,
) -> Leeway {
  Leeway {
    rise: growth(max(i128(later) - coolest, 0) + drift),
    fall: growth(max(i128(warmest) - later, 0) + drift),
  }
}

fn Leeway.between(earlier: Temperature, later: Temperature, drift: Drift) -> Leeway {
  Leeway.since(earlier, earlier, later, drift)
}

// Whether a dark count has moved over the margin further than temperature can explain.
fn has_jumped(earlier: i32, later: i32, leeway: Leeway, margin: Int) -> Bool {
  (later - margin) * no_growth > earlier * leeway.rise
    or (earlier - margin) * no_growth > later * leeway.fall
}

// Whether a count is too far from the estimate for temperature to explain, and also too far for the
// estimate's own doubt to. Adding the two would let more stuck pixels through than either does.
fn is_unhealthy(healthy: Estimate, count: i32, leeway: Leeway, margin: Int) -> Bool {
  nearest = count.clamp(healthy.lowest, healthy.highest)
  has_jumped(nearest, count, leeway, margin) and (count - nearest).abs() > margin + healthy.doubt
}
