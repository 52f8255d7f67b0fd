// Searches for an exposure at which the white tile nearly fills the range.

import ../instrument { Exposure, Fault, Hardware, Instrument }
import ./capture
import ./faults { has_faulted }
import ./pixels { Pixel }
import ./refusal { Refusal }
import ./settings { Settings }

// The room above the band is for noise, and for dark current to grow before the next search.
const lowest_percent = 80
const target_percent = 86
const highest_percent = 92

// Enough to cross any range of exposures. Steady light needs about four.
const max_probes = 32

fn nearly_fills(peak: u16, saturation: u16) -> Bool {
  lowest_percent * Int(saturation) <= 100 * Int(peak) <= highest_percent * Int(saturation)
}

fn is_under(peak: u16, saturation: u16) -> Bool {
  100 * Int(peak) < lowest_percent * Int(saturation)
}

// This depends on the latest probe alone. A search that narrowed a bracket would never recover
// from one glint. It moves by at least a microsecond, unless the data sheet allows no further.
fn next_exposure(hardware: Hardware, exposure: Exposure, peak: u16) -> Exposure {
  wanted = if peak >= hardware.saturation {
    exposure / 8  // A saturated frame doesn't say how far over it is.
  } else {
    scaled_peak = 100 * max(Int(peak), 1)
    nearest =
      (exposure * (target_percent * Int(hardware.saturation)) + scaled_peak / 2 * 1us) / scaled_peak

    // Rounding up into saturation would only send the search back here.
    min(nearest, exposure * (100 * (Int(hardware.saturation) - 1)) / scaled_peak)
  }

  moved = if is_under(peak, hardware.saturation) {
    max(wanted, exposure + 1us)
  } else {
    min(wanted, exposure - 1us)
  }

  moved.clamp(hardware.shortest_exposure, hardware.longest_exposure)
}

// The exposures of the probes that were under the band, and of those that were over it.
type Misses { under: List<Exposure> = [], over: List<Exposure> = [] }

// It forgets the probes that this one contradicts, since the light has changed.
fn Misses.add(edit self, exposure: Exposure, is_low: Bool) {
  if is_low {
    @over.retain(other => other > exposure)
    @under.push(exposure)
  } else {
    @under.retain(other => other < exposure)
    @over.push(exposure)
  }
}

// Whether the band falls between this exposure and the one before. Each has to have missed twice,
// so that one bad frame can't end the search.
fn Misses.has_gap_below(self, exposure: Exposure) -> Bool {
  @under.count(other => other + 1us == exposure) >= 2
    and @over.count(other => other == exposure) >= 2
}

// Returns the peak of a frame at this exposure. If it's saturated, up to `spares` more are tried.
fn probe(hardware: Hardware, map: [Pixel], exposure: Exposure, spares: Int) -> u16 {
  require map.size == hardware.pixels

  var frame = List.filled(hardware.pixels, u16(0))
  capture.single(exposure, edit frame)
  for _ in 0..spares {
    if pixels.peak(frame, map) < hardware.saturation { break }
    Instrument.read_frame(edit frame)
  }

  pixels.peak(frame, map)
}

spec fn was_under(exposure: Duration, hardware: Hardware) -> Bool {
  any probe(_, _, tried, _) returned peak {
    tried == exposure and 100 * peak < 80 * hardware.saturation
  }
}

spec fn was_over(exposure: Duration, hardware: Hardware) -> Bool {
  any probe(_, _, tried, _) returned peak {
    tried == exposure and 100 * peak > 92 * hardware.saturation
  }
}

// Probes with single frames, starting from a guess. The lamp has to be lit.
pub fn find_exposure(
  hardware: Hardware,
  settings: Settings,
  map: [Pixel],
  guess: Exposure,
) -> Exposure {
  require map.size == hardware.pixels
  claim (fails Fault) == has_faulted()
  claim if succeeds and capture.is_allowed(guess, hardware) { capture.is_allowed(result, hardware) }

  // The brightest working pixel of the last probe, at that exposure, filled 80% to 92% of the
  // range.
  claim if succeeds {
    capture.is_exposed_for(result)
      and last Instrument.read_frame(frame) returned _
      and frame.size == map.size
      and 80 * hardware.saturation <= 100 * pixels.peak(frame, map) <= 92 * hardware.saturation
  }

  // Each reason for a refusal is true of what the probes saw.
  claim if fails Refusal(:too_dim) { was_under(hardware.longest_exposure, hardware) }
  claim if fails Refusal(:too_bright) { was_over(hardware.shortest_exposure, hardware) }
  claim if fails Refusal(:no_suitable_exposure) {
    any probe(_, _, tried, _) returned _ {
      was_under(tried, hardware) and was_over(tried + 1us, hardware)
    }
  }

  var exposure = guess, saturated_probes = 0, misses = Misses {}
  for _ in 0..max_probes {
    invariant every other in misses.under { was_under(other, hardware) }
    invariant every other in misses.over { was_over(other, hardware) }

    // Saturation may be a glint. At first it's believed, which saves lamp time, and each time that
    // it comes back it has to last longer. Where no shorter exposure will do, it could end the
    // search, so there it has to outlast the spares of an average.
    is_last_chance =
      exposure == hardware.shortest_exposure or misses.under.any(other => other + 1us == exposure)
    spares = if is_last_chance { settings.spare_frames } else { saturated_probes }
    peak = probe(hardware, map, exposure, spares)
    if nearly_fills(peak, hardware.saturation) { return exposure }
    if peak >= hardware.saturation { saturated_probes += 1 }

    is_low = is_under(peak, hardware.saturation)
    misses.add(exposure, is_low)
    if misses.has_gap_below(exposure) { fail Refusal.no_suitable_exposure }

    next = next_exposure(hardware, exposure, peak)
    if next == exposure {
      fail if is_low { Refusal.too_dim } else { Refusal.too_bright }
    }

    exposure = next
  }

  fail Refusal.unsteady_light
}
