// Surveys the sensor with the lamp off, which maps its hot pixels and shows what each pixel reads
// in the dark. This has to come before the search for an exposure, which a pixel that's stuck high
// would defeat.

import ../instrument { Exposure, Fault, Hardware, Instrument, Temperature }
import ./capture { TwoFrames }
import ./faults { has_faulted }
import ./lighting
import ./pixels { Pixel }
import ./refusal { Refusal }

pub data Survey {
  map: List<Pixel>,
  long: TwoFrames,
  short: TwoFrames,      // At the shortest exposure.
  coolest: Temperature,  // Of the thermometer's readings before and after the frames.
  warmest: Temperature,
}

// Leaks show best in a long exposure, so this uses the longest that leaves them room to stand out.
// Dark current can hide a stuck pixel there, so it uses the shortest too.
pub fn run(hardware: Hardware) -> Survey {
  claim if succeeds { result.map.size == hardware.pixels }
  claim (fails Fault) == has_faulted()
  claim before Instrument.read_frame(_) { lighting.is_dark() }

  lighting.darken()
  at_start = Instrument.temperature()
  var frame = List.filled(hardware.pixels, u16(0)), exposure = hardware.longest_exposure
  loop {
    capture.single(exposure, edit frame)
    if pixels.median(frame) <= hardware.saturation / 3 { break }
    if exposure == hardware.shortest_exposure { fail Refusal.not_dark }
    exposure = max(exposure / 4, hardware.shortest_exposure)
  }

  long = capture.with_next(exposure, frame)
  var map = pixels.map_hot(long.lower(), hardware.saturation)

  // This comes last, so that the long leftover frame costs no lamp time.
  capture.single(hardware.shortest_exposure, edit frame)
  short = capture.with_next(hardware.shortest_exposure, frame)
  for i, pixel in pixels.map_hot(short.lower(), hardware.saturation) {
    if pixel is :hot { map[i] = :hot }
  }

  at_end = Instrument.temperature()
  Survey { map, long, short, coolest: min(at_start, at_end), warmest: max(at_start, at_end) }
}
