// Tells whether the light held steady through an average. A frame's level is the mean count of the
// pixels that are tested for saturation.

import ./pixels { Pixel }

spec fn working_total(frame: [u16], map: [Pixel]) -> Int {
  range_list(0, map.size).sum(i => if map[i] is :working { Int(frame.get(i) else 0) } else { 0 })
}

// The rule for claims, which is kept apart from the code that applies it. No two of these frames
// have levels that differ by over 1/64 of the range.
pub spec fn agree(frames: [List<u16>], map: [Pixel], saturation: Int) -> Bool {
  every one in frames {
    every other in frames {
      64 * (working_total(one, map) - working_total(other, map))
        <= saturation * map.count(pixel => pixel is :working)
    }
  }
}
