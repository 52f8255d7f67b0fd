// Finds the pixels that have stuck during or since the reference, by what they read in the dark.

import ../instrument { Fault, Hardware, Instrument, Temperature }
import ./accumulator { steps_per_count }
import ./baseline { Estimate }
import ./capture { Reading }
import ./dark_current { growth, no_growth }
import ./faults { has_faulted }
import ./reference { White }
import ./settings { Drift, Settings }

// The most that temperature can have multiplied or divided a dark count by, between two readings.
data Leeway { rise: Int, fall: Int }

// The thermometer is read after a reading's frames, so they may be up to `max_drift` from it.
fn Leeway.new(earlier: Temperature, later: Temperature, max_drift: Drift) -> Leeway {
  warming = i128(later) - earlier
  Leeway { rise: growth(max(warming, 0) + max_drift), fall: growth(max(-warming, 0) + max_drift) }
}

fn margin_for(saturation: u16) -> Int { Int(saturation) * steps_per_count / 64 }

// Whether a dark count has moved over 1/64 of the range further than temperature can explain.
fn has_jumped(earlier: i32, later: i32, leeway: Leeway, saturation: u16) -> Bool {
  margin = margin_for(saturation)
  (later - margin) * no_growth > earlier * leeway.rise
    or (earlier - margin) * no_growth > later * leeway.fall
}

// The doubt isn't added to the leeway, as the two together would pass README.md's limit on what's
// missed.
fn has_left(healthy: Estimate, count: i32, leeway: Leeway, saturation: u16) -> Bool {
  nearest = count.clamp(healthy.lowest, healthy.highest)
  has_jumped(nearest, count, leeway, saturation)
    and (count - nearest).abs() > margin_for(saturation) + healthy.doubt
}

// What each pixel read in the dark just now.
pub type Check { counts: List<u16>, temperature: Temperature }

// The light has to be out.
pub fn check(white: White, hardware: Hardware) -> Check {
  claim (fails Fault) == has_faulted()

  // The light stays as the caller set it.
  claim never uses Instrument.set_lamp
  claim never uses Instrument.set_shutter

  // The frames that are judged have the reference's exposure, so neither is a leftover.
  claim before capture.with_next(_, _) { capture.is_exposed_for(white.exposure) }

  var frame = List.filled(hardware.pixels, u16(0))
  capture.single(white.exposure, edit frame)
  counts = capture.with_next(white.exposure, frame).lower()
  Check { counts, temperature: Instrument.temperature() }
}

// Says for each pixel whether it was stuck in this dark reading, or had stuck by a later check.
pub fn find(
  dark: Reading,
  latest: Check,
  white: White,
  hardware: Hardware,
  settings: Settings,
) -> List<Bool> {
  require dark.mean.size == hardware.pixels, white.dark.size == hardware.pixels
  require latest.counts.size == hardware.pixels

  // Counts are only compared at the same exposure. So if this reading's is shorter, the reference's
  // dark count is scaled down to judge it, and it doesn't judge the check.
  is_shorter = dark.exposure < white.exposure
  before_dark = if is_shorter {
    white.baseline.scale_down(white.dark, dark.exposure)
  } else {
    white.dark
  }

  // A reading that a pixel stuck during splits its jump into two that could each pass. So the check
  // is compared with every earlier count, and not just the latest.
  drift = settings.max_dark_drift
  until_dark = Leeway.new(white.temperature, dark.temperature, drift)
  since_dark = Leeway.new(dark.temperature, latest.temperature, drift)
  since_white = Leeway.new(white.temperature, latest.temperature, drift)
  since_survey = Leeway {
    rise: Leeway.new(white.baseline.coolest, latest.temperature, drift).rise,
    fall: Leeway.new(white.baseline.warmest, latest.temperature, drift).fall,
  }

  List.filled_by(hardware.pixels, i => {
    count = i32(latest.counts[i]) * steps_per_count
    has_jumped(before_dark[i], dark.mean[i], until_dark, hardware.saturation)
      or (not is_shorter and has_jumped(dark.mean[i], count, since_dark, hardware.saturation))
      or has_jumped(white.dark[i], count, since_white, hardware.saturation)
      or has_left(white.baseline.pixels[i].healthy, count, since_survey, hardware.saturation)
  })
}
