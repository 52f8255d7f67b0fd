// Finds the hot pixels, with the lamp off. This has to come before the search for an exposure,
// which a pixel that's stuck high would defeat.

import ../instrument { Exposure, Fault, Hardware, Instrument }
import ./capture
import ./faults { has_faulted }
import ./lighting
import ./pixels { Pixel }
import ./refusal { Refusal }

pub data Survey {
  map: List<Pixel>,
  offsets: List<u16>,  // What each pixel reads in the dark at the shortest exposure.
}

// Leaks show best in a long exposure, so this uses the longest that leaves them room to stand out.
// Dark current can hide a stuck pixel there, so it uses the shortest too.
pub fn map_hot_pixels(hardware: Hardware) -> Survey {
  claim if succeeds { result.map.size == hardware.pixels }
  claim (fails Fault) == has_faulted()
  claim before Instrument.read_frame(_) { lighting.is_dark() }

  lighting.darken()
  var frame = List.filled(hardware.pixels, u16(0)), exposure = hardware.longest_exposure
  loop {
    capture.single(exposure, edit frame)
    if pixels.median(frame) <= hardware.saturation / 3 { break }
    if exposure == hardware.shortest_exposure { fail Refusal.not_dark }
    exposure = max(exposure / 4, hardware.shortest_exposure)
  }

  var map = pixels.map_hot(capture.lower_with_next(frame), hardware.saturation)

  // This comes last, so that the long leftover frame costs no lamp time.
  capture.single(hardware.shortest_exposure, edit frame)
  offsets = capture.lower_with_next(frame)
  for i, pixel in pixels.map_hot(offsets, hardware.saturation) {
    if pixel is :hot { map[i] = :hot }
  }

  Survey { map, offsets }
}
