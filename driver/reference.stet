// A white reference, and when it has gone stale.

import ../instrument { Exposure, Hardware, Instrument, Temperature }
import ./accumulator { full_range }
import ./baseline { Baseline }
import ./capture { Reading }
import ./dark_current
import ./pixels { Pixel }
import ./refusal { WhiteNeed }
import ./settings { Drift, Settings }

pub type White {
  pub readonly light: List<i32>,  // Each pixel's mean less its dark count, in 256ths of a count.
  pub readonly dark: List<i32>,   // The dark count that was taken out.
  internal baseline: Baseline,
  pub readonly dark_share: Int,  // Dark current over light, at worst, in ten-thousandths.
  pub readonly map: List<Pixel>,
  pub readonly exposure: Exposure,
  pub readonly temperature: Temperature,
  pub readonly taken_at: Duration,  // Just before its first frame, by the instrument's clock.
}
  where light.size == map.size
    and dark.size == map.size
    and baseline.pixels.size == map.size
    and dark_share > 0

// `light` is the tile's reading less the dark one.
internal fn White.new(
  tile: Reading,
  dark: Reading,
  take light: List<i32>,
  take map: List<Pixel>,
  take baseline: Baseline,
  hardware: Hardware,
) -> White {
  dark_share = baseline.dark_share(dark.mean, light, map, usable_light(hardware))
  White {
    light,
    dark: dark.mean,
    baseline,
    dark_share,
    map,
    exposure: tile.exposure,
    temperature: tile.temperature,
    taken_at: tile.started,
  }
}

// With less of the white tile's light than this, a pixel's reflectance would be mostly noise.
pub fn usable_light(hardware: Hardware) -> Int { full_range(hardware.saturation) / 64 }

// How near a dark reading has to be to a root at this temperature, to leave its curve accurate.
pub fn White.harmless_drift(self, temperature: Temperature) -> Drift {
  dark_current.harmless_drift(@dark_share, Int(temperature) - @temperature)
}

// It's within its limits, by the latest readings of the clock and the thermometer.
pub spec fn is_fresh(white: White, settings: Settings) -> Bool {
  last Instrument.now returned now
    and 0 <= now.micros() - white.taken_at.micros() <= settings.max_white_age.micros()
    and last Instrument.temperature returned temperature
    and -settings.max_white_drift <= temperature - white.temperature <= settings.max_white_drift
}

pub fn White.staleness(
  self,
  settings: Settings,
  now: Duration,
  temperature: Temperature,
) -> WhiteNeed? {
  // If the clock has gone backward, the age is unknown.
  if now < @taken_at or now.micros() - @taken_at.micros() > settings.max_white_age.micros() {
    :too_old
  } else if (Int(temperature) - @temperature).abs() > settings.max_white_drift {
    :temperature_changed
  } else {
    none
  }
}

// It won't be too old when a root's frames are in, if they take no longer than they have to.
pub spec fn will_last(
  taken_at: Duration,
  exposure: Duration,
  now: Duration,
  hardware: Hardware,
  settings: Settings,
) -> Bool {
  (now + hardware.warmup + exposure * settings.frames).micros()
    <= taken_at.micros() + settings.max_white_age.micros()
}

pub spec fn has_time_left(white: White, hardware: Hardware, settings: Settings) -> Bool {
  last Instrument.now returned now
    and will_last(white.taken_at, white.exposure, now, hardware, settings)
}

pub spec fn allows_root(white: White, hardware: Hardware, settings: Settings) -> Bool {
  is_fresh(white, settings) and has_time_left(white, hardware, settings)
}

// Says why a root that's begun now can't use this reference, which has to last until its frames are
// in.
pub fn White.need(
  self,
  hardware: Hardware,
  settings: Settings,
  now: Duration,
  temperature: Temperature,
) -> WhiteNeed? {
  soonest_end = now + hardware.warmup + @exposure * settings.frames
  @staleness(settings, now, temperature) else @staleness(settings, soonest_end, temperature)
}

// The same, by the instrument's thermometer and clock.
pub fn need_now(white: White, hardware: Hardware, settings: Settings) -> WhiteNeed? {
  temperature = Instrument.temperature()
  white.need(hardware, settings, Instrument.now(), temperature)
}
