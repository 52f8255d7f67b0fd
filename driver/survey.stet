// Finds the hot pixels, with the lamp off. This has to come before the search for an exposure,
// which a pixel that's stuck high would defeat.

import ../instrument { Exposure, Fault, Hardware, Instrument }
import ./capture
import ./faults { has_faulted }
import ./lighting
import ./pixels { Pixel }
import ./refusal { Refusal }

// Leaks show best in a long exposure, so this uses the longest that leaves them room to stand out.
pub fn map_hot_pixels(hardware: Hardware) -> List<Pixel> {
  claim if succeeds { result.size == hardware.pixels }
  claim (fails Fault) == has_faulted()
  claim before Instrument.read_frame(_) { lighting.is_dark() }

  lighting.darken()
  var frame = List.filled(hardware.pixels, u16(0)), exposure = hardware.longest_exposure
  loop {
    capture.single(exposure, edit frame)
    if pixels.median(frame) <= hardware.saturation / 3 { break }
    if exposure == hardware.shortest_exposure { fail Refusal.not_dark }
    exposure = max(exposure / 4, hardware.shortest_exposure)
  }

  // Each pixel is judged by the lower of two frames, so that one cosmic ray doesn't condemn it.
  var lowest = copy frame
  Instrument.read_frame(edit frame)
  for i, count in frame { lowest[i] = min(lowest[i], count) }

  // The long leftover frame is waited out here, where it costs no lamp time.
  capture.begin(hardware.shortest_exposure, edit frame)
  pixels.map_hot(lowest, hardware.saturation)
}
