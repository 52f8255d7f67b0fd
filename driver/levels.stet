// Tells whether the light held steady through an average. A frame's level is the mean count of the
// pixels that are tested for saturation, and the word is never used of a single pixel.

import ./pixels { Pixel }

spec fn working_total(frame: [u16], map: [Pixel]) -> Int {
  range_list(0, map.size).sum(i => if map[i] is :working { Int(frame.get(i) else 0) } else { 0 })
}

// The rule for claims, which is kept apart from the code that applies it. No two of these frames
// have levels that differ by over 1/64 of the range.
pub spec fn agree(frames: [List<u16>], map: [Pixel], saturation: Int) -> Bool {
  every one in frames {
    every other in frames {
      64 * (working_total(one, map) - working_total(other, map))
        <= saturation * map.count(pixel => pixel is :working)
    }
  }
}

// The lowest and highest totals of some frames. A total stands for a level, and needs no rounding.
pub type Span { lowest: Int, highest: Int }

pub spec fn Span.is_of(self, frames: [List<u16>], map: [Pixel]) -> Bool {
  (every frame in frames { @lowest <= working_total(frame, map) <= @highest })
    and if frames.is_empty() {
      self == Span.empty()
    } else {
      (any frame in frames { working_total(frame, map) == @lowest })
        and (any frame in frames { working_total(frame, map) == @highest })
    }
}

pub fn Span.empty() -> Span { Span { lowest: Int.max_value(), highest: 0 } }

pub fn Span.add(edit self, frame: [u16], map: [Pixel]) {
  total = add_up(frame, map)
  @lowest = min(@lowest, total)
  @highest = max(@highest, total)
}

pub fn Span.levels_agree(self, map: [Pixel], saturation: u16) -> Bool {
  64 * (@highest - @lowest) <= Int(saturation) * map.count(pixel => pixel is :working)
}

simd fn add_up(frame: [u16], map: [Pixel]) -> Int {
  require frame.size == map.size
  claim result >= 0 and result == working_total(frame, map)

  var total = 0
  for i, count in frame {
    total += if map[i] is :working { count } else { 0 }
  }

  total
}
