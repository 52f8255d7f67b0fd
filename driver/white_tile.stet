// Takes a white reference from the tile on the window.

import ../instrument { Exposure, Fault, Hardware, Instrument }
import ./accumulator { full_range }
import ./baseline { Baseline }
import ./capture { Reading }
import ./darks
import ./levels
import ./lighting
import ./pixels { Pixel }
import ./reference { White, usable_light, will_last }
import ./refusal { Refusal }
import ./search
import ./settings { Settings }
import ./survey

// The tile, its dark reading and a root could all be read before the reference is too old.
pub spec fn has_time_for(exposure: Duration, hardware: Hardware, settings: Settings) -> Bool {
  hardware.warmup + exposure * (3 * settings.frames) <= settings.max_white_age
}

// Maps the pixels, finds an exposure and reads the white tile, all in one lighting of the lamp.
// Also returns the dark reading that it took.
pub fn take_reference(hardware: Hardware, settings: Settings, guess: Exposure) -> (White, Reading) {
  // The reference is its lit frames less its dark ones, and carries the lit ones' conditions.
  claim before darks.subtract(lit, dark) {
    capture.is_average(0, lit) and capture.is_average(1, dark)
  }

  claim if succeeds {
    any darks.subtract(lit, dark) returned light {
      light == result.0.light
        and dark == result.1
        and dark.mean == result.0.dark
        and lit.started == result.0.taken_at
        and lit.temperature == result.0.temperature
        and lit.exposure == result.0.exposure
    }
  }

  // Each pixel that ends up mapped as working was tested for saturation.
  claim if succeeds {
    every capture.average(_, _, used, _) returned _ {
      used.size == result.0.map.size and every i in 0..used.size {
        if result.0.map[i] is :working { used[i] is :working }
      }
    }
  }

  claim if succeeds { result.1.is_clean(result.0.map, hardware.saturation) }

  // No reference comes from lit frames whose levels disagree.
  claim before darks.subtract(lit, _) {
    last survey.run returned found and levels.agree(lit.sources, found.map, hardware.saturation)
  }

  // A pixel that isn't hot filled 3/4 of the range, and one got 1/4 of it from the lamp.
  claim if succeeds {
    last survey.run returned found and any darks.subtract(lit, _) returned light {
      fills(lit.mean, found.map, 3, hardware) and fills(light, found.map, 1, hardware)
    }
  }

  claim lighting.is_put_out()
  claim fails Fault or lighting.is_dark()

  // It's only refused for want of time if it has too little.
  claim if fails Refusal(:white_cannot_last) {
    (last search.find_exposure returned exposure and not has_time_for(exposure, hardware, settings))
      or (last Instrument.now returned now and any darks.subtract(tile, _) returned _ {
        now < tile.started or not will_last(tile.started, tile.exposure, now, hardware, settings)
      })
  }

  surveyed = survey.run(hardware)
  var map = surveyed.map
  lit = lighting.lit(hardware.warmup, () => {
    exposure = search.find_exposure(hardware, settings, map, guess)

    // The reference has to last through the tile's frames, their dark reading and then a root.
    least_age = hardware.warmup + exposure * (3 * settings.frames)
    if least_age > settings.max_white_age { fail Refusal.white_cannot_last }

    capture.average(hardware, settings, map, exposure)
  })

  if not lit.levels_agree { fail Refusal.unsteady_light }

  // The search saw at least 80% of the range, so the tile has slipped since then.
  if not reaches(lit.mean, map, full_range(hardware.saturation) * 3 / 4) {
    fail Refusal.unsteady_light
  }

  dark = darks.take_for(lit, hardware, settings, map)
  light = darks.subtract(lit, dark)

  // On a hot day, dark current alone can fill the range, even if the lamp has blown.
  if not reaches(light, map, full_range(hardware.saturation) / 4) { fail Refusal.too_dim }

  pixels.mark_dead(edit map, light, usable_light(hardware))
  white = White.new(lit, dark, light, map, Baseline.new(surveyed, lit.exposure), hardware)

  // The frames may have taken longer than planned.
  if white.need(hardware, settings, Instrument.now(), white.temperature) == :too_old {
    fail Refusal.white_cannot_last
  }

  (white, dark)
}

// A working pixel fills this many quarters of the range.
spec fn fills(counts: [i32], map: [Pixel], quarters: Int, hardware: Hardware) -> Bool {
  counts.size == map.size and any i in 0..map.size {
    map[i] is :working and 4 * counts[i] >= quarters * 256 * hardware.saturation
  }
}

fn reaches(counts: [i32], map: [Pixel], wanted: Int) -> Bool {
  for i, count in counts {
    if map[i] is :working and count >= wanted { return true }
  }

  false
}
