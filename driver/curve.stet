// Turns the light from a root into reflectance.

import ../instrument { Exposure, Temperature }
import ./pixels { Pixel }

pub data Curve {
  // For each pixel, where 10,000 is the white tile. It's none if the pixel is faulty, or the lamp
  // is too faint there. Noise or gloss can take it below 0 or above 10,000, and it isn't clamped.
  reflectance: List<Int?>,
  exposure: Exposure,
  temperature: Temperature,
}

pub fn reflectance(root: [i32], white: [i32], map: [Pixel], usable: Int) -> List<Int?> {
  require root.size == map.size, white.size == map.size, usable > 0

  List.filled_by(map.size, i => {
    if map[i] is :working and white[i] >= usable { some(ratio(root[i], white[i])) } else { none }
  })
}

// In ten-thousandths, rounded to the nearest.
fn ratio(root: i32, white: i32) -> Int {
  require white > 0
  claim -white <= 2 * (result * white - 10_000 * root) <= white

  (10_000 * Int(root) + white / 2).floor_div(white)
}
