// Takes a white reference, and decides when it has gone stale.

import ../instrument { Exposure, Fault, Hardware, Instrument, Temperature }
import ./accumulator { full_range }
import ./baseline { Baseline }
import ./capture { Reading }
import ./dark_current
import ./darks
import ./levels
import ./lighting
import ./pixels { Pixel }
import ./refusal { Refusal, WhiteNeed }
import ./search
import ./settings { Drift, Settings }
import ./survey

pub type White {
  pub readonly light: List<i32>,  // Each pixel's mean less its dark count, in 256ths of a count.
  pub readonly dark: List<i32>,   // The dark count that was taken out.
  internal baseline: Baseline,
  pub readonly dark_share: Int,  // Dark current over light, at worst, in ten-thousandths.
  pub readonly map: List<Pixel>,
  pub readonly exposure: Exposure,
  pub readonly temperature: Temperature,
  pub readonly taken_at: Duration,  // Just before its first frame, by the instrument's clock.
}
  where light.size == map.size
    and dark.size == map.size
    and baseline.pixels.size == map.size
    and dark_share > 0

pub fn White.staleness(
  self,
  settings: Settings,
  now: Duration,
  temperature: Temperature,
) -> WhiteNeed? {
  // If the clock has gone backward, the age is unknown.
  if now < @taken_at or now.micros() - @taken_at.micros() > settings.max_white_age.micros() {
    :too_old
  } else if (Int(temperature) - @temperature).abs() > settings.max_white_drift {
    :temperature_changed
  } else {
    none
  }
}

// Says why a root that's begun now can't use this reference, which has to last until its frames are
// in.
pub fn White.need(
  self,
  hardware: Hardware,
  settings: Settings,
  now: Duration,
  temperature: Temperature,
) -> WhiteNeed? {
  soonest_end = now + hardware.warmup + @exposure * settings.frames
  @staleness(settings, now, temperature) else @staleness(settings, soonest_end, temperature)
}

// The same, by the instrument's thermometer and clock.
pub fn need_now(white: White, hardware: Hardware, settings: Settings) -> WhiteNeed? {
  temperature = Instrument.temperature()
  white.need(hardware, settings, Instrument.now(), temperature)
}

// Refuses a root whose frames can't make a curve with this reference.
pub fn check_root(root: Reading, white: White, settings: Settings) {
  // The frames may have taken longer than planned, and the lamp may have warmed the sensor. This
  // comes first, since holding the root still wouldn't cure it.
  if white.staleness(settings, root.ended, root.temperature) is some(need) {
    fail Refusal.needs_white(need)
  }

  if not root.levels_agree { fail Refusal.unsteady_root }
}

// How near a dark reading has to be to a root at this temperature, to leave its curve accurate.
pub fn White.harmless_drift(self, temperature: Temperature) -> Drift {
  dark_current.harmless_drift(@dark_share, Int(temperature) - @temperature)
}

// With less of the white tile's light than this, a pixel's reflectance would be mostly noise.
pub fn usable_light(hardware: Hardware) -> Int { full_range(hardware.saturation) / 64 }

// Maps the pixels, finds an exposure and reads the white tile, all in one lighting of the lamp.
// Also returns the dark reading that it took.
pub fn take_white(hardware: Hardware, settings: Settings, guess: Exposure) -> (White, Reading) {
  // The reference is its lit frames less its dark ones, and carries the lit ones' conditions.
  claim before darks.subtract(lit, dark) {
    capture.is_average(0, lit) and capture.is_average(1, dark)
  }

  claim if succeeds {
    any darks.subtract(lit, dark) returned light {
      light == result.0.light
        and dark == result.1
        and dark.mean == result.0.dark
        and lit.started == result.0.taken_at
        and lit.temperature == result.0.temperature
        and lit.exposure == result.0.exposure
    }
  }

  // Each pixel that ends up mapped as working was tested for saturation.
  claim if succeeds {
    every capture.average(_, _, used, _) returned _ {
      used.size == result.0.map.size and every i in 0..used.size {
        if result.0.map[i] is :working { used[i] is :working }
      }
    }
  }

  claim if succeeds { result.1.is_clean(result.0.map, hardware.saturation) }

  // No reference comes from lit frames whose levels disagree.
  claim before darks.subtract(lit, _) {
    last survey.run returned found and levels.agree(lit.sources, found.map, hardware.saturation)
  }

  // A pixel that isn't hot filled 3/4 of the range, and one got 1/4 of it from the lamp.
  claim if succeeds {
    last survey.run returned found and any darks.subtract(lit, _) returned light {
      fills(lit.mean, found.map, 3, hardware) and fills(light, found.map, 1, hardware)
    }
  }

  claim lighting.is_put_out()
  claim fails Fault or lighting.is_dark()

  // It's only refused for want of time if it has too little.
  claim if fails Refusal(:white_cannot_last) {
    (last search.find_exposure returned exposure and not has_time_for(exposure, hardware, settings))
      or (last Instrument.now returned now and any darks.subtract(tile, _) returned _ {
        now < tile.started or not will_last(tile.started, tile.exposure, now, hardware, settings)
      })
  }

  surveyed = survey.run(hardware)
  var map = surveyed.map
  lit = lighting.lit(hardware.warmup, () => {
    exposure = search.find_exposure(hardware, settings, map, guess)

    // The reference has to last through the tile's frames, their dark reading and then a root.
    least_age = hardware.warmup + exposure * (3 * settings.frames)
    if least_age > settings.max_white_age { fail Refusal.white_cannot_last }

    capture.average(hardware, settings, map, exposure)
  })

  if not lit.levels_agree { fail Refusal.unsteady_light }

  // The search saw at least 80% of the range, so the tile has slipped since then.
  if not reaches(lit.mean, map, full_range(hardware.saturation) * 3 / 4) {
    fail Refusal.unsteady_light
  }

  dark = darks.take_for(lit, hardware, settings, map)
  light = darks.subtract(lit, dark)

  // On a hot day, dark current alone can fill the range, even if the lamp has blown.
  if not reaches(light, map, full_range(hardware.saturation) / 4) { fail Refusal.too_dim }

  pixels.mark_dead(edit map, light, usable_light(hardware))
  baseline = Baseline.new(surveyed, lit.exposure)
  dark_share = baseline.dark_share(dark.mean, light, map, usable_light(hardware))
  white = White {
    light,
    dark: dark.mean,
    dark_share,
    baseline,
    map,
    exposure: lit.exposure,
    temperature: lit.temperature,
    taken_at: lit.started,
  }

  // The frames may have taken longer than planned.
  if white.need(hardware, settings, Instrument.now(), white.temperature) == :too_old {
    fail Refusal.white_cannot_last
  }

  (white, dark)
}

// The tile, its dark reading and a root could all be read before the reference is too old.
pub spec fn has_time_for(exposure: Duration, hardware: Hardware, settings: Settings) -> Bool {
  hardware.warmup + exposure * (3 * settings.frames) <= settings.max_white_age
}

// It won't be too old when a root's frames are in, if they take no longer than they have to.
pub spec fn will_last(
  taken_at: Duration,
  exposure: Duration,
  now: Duration,
  hardware: Hardware,
  settings: Settings,
) -> Bool {
  (now + hardware.warmup + exposure * settings.frames).micros()
    <= taken_at.micros() + settings.max_white_age.micros()
}

// By the latest readings of the clock and the thermometer.
pub spec fn is_fresh(white: White, settings: Settings) -> Bool {
  last Instrument.now returned now
    and 0 <= now.micros() - white.taken_at.micros() <= settings.max_white_age.micros()
    and last Instrument.temperature returned temperature
    and -settings.max_white_drift <= temperature - white.temperature <= settings.max_white_drift
}

pub spec fn has_time_left(white: White, hardware: Hardware, settings: Settings) -> Bool {
  last Instrument.now returned now
    and will_last(white.taken_at, white.exposure, now, hardware, settings)
}

pub spec fn allows_root(white: White, hardware: Hardware, settings: Settings) -> Bool {
  is_fresh(white, settings) and has_time_left(white, hardware, settings)
}

spec fn fills(counts: [i32], map: [Pixel], quarters: Int, hardware: Hardware) -> Bool {
  counts.size == map.size and any i in 0..map.size {
    map[i] is :working and 4 * counts[i] >= quarters * 256 * hardware.saturation
  }
}

fn reaches(counts: [i32], map: [Pixel], wanted: Int) -> Bool {
  for i, count in counts {
    if map[i] is :working and count >= wanted { return true }
  }

  false
}
