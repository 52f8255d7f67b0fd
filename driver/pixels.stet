// The map of faulty pixels, and the tests that tell one from a working pixel.

pub type Pixel =
  | working
  | hot   // It reads far more than the others in the dark.
  | dead  // It sees less than half as much of the white tile as its neighbors do.

// Returns the highest count of a working pixel, or 0 if there's none.
pub simd fn peak(frame: [u16], map: [Pixel]) -> u16 {
  require frame.size == map.size
  claim every i in 0..frame.size {
    if map[i] is :working { frame[i] <= result }
  }

  claim result == 0 or any i in 0..frame.size { map[i] is :working and frame[i] == result }

  var highest: u16 = 0
  for i, count in frame {
    highest = max(highest, if map[i] is :working { count } else { 0 })
  }

  highest
}

pub fn median(frame: [u16]) -> u16 {
  require frame.size > 0

  var counts = copy frame
  counts.sort_by_int(count => count)
  counts[counts.size / 2]
}

// Starts a map from a frame that was taken in the dark. The margin keeps noise from counting as a
// fault on a sensor whose dark count is near zero.
pub fn map_hot(dark: [u16], saturation: u16) -> List<Pixel> {
  require dark.size > 0

  limit = 2 * Int(median(dark)) + saturation / 64
  dark.map(count => if count > limit { Pixel.hot } else { Pixel.working })
}

// A pixel is compared with this many on each side, so a run of four dead ones is still found.
const neighbors = 4

// Marks the dead pixels, given how much of the white tile's light each pixel saw. A neighbor that
// saw less than `usable` is no evidence, since the lamp may just be faint there.
pub fn mark_dead(edit map: [Pixel], light: [i32], usable: Int) {
  require map.size == light.size
  claim every i in 0..map.size { map[i] == (old map)[i] or map[i] is :dead }

  for i, own in light {
    if map[i] is :hot { continue }
    var compared = 0, brighter = 0
    for other in max(i - neighbors, 0)..min(i + neighbors + 1, light.size) {
      if other == i or map[other] is :hot { continue }
      compared += 1
      brighter += Int(light[other] >= usable and light[other] > 2 * Int(own))
    }

    if 2 * brighter > compared { map[i] = :dead }
  }
}
