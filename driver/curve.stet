// Turns the light from a root into reflectance.

import ../instrument { Exposure, Hardware, Temperature }
import ./capture { Reading }
import ./darks
import ./pixels { Pixel }
import ./reference { White }
import ./refusal { Refusal }

pub data Curve {
  // For each pixel, where 10,000 is the white tile. It's none if the pixel is faulty, or the lamp
  // is too faint there. Noise or gloss can take it below 0 or above 10,000, and it isn't clamped.
  reflectance: List<Int?>,
  exposure: Exposure,  // The reference's, or half of it after a second try.
  temperature: Temperature,
}

// The rule for claims, which is kept apart from the code that applies it. A working pixel that
// hasn't stuck and got 1/64 of the range from the tile has the nearest number to its true ratio
// of light per microsecond, and no other has any.
pub spec fn is_made_of(
  curve: Curve,
  root: Reading,
  dark: Reading,
  white: White,
  stuck: [Bool],
  hardware: Hardware,
) -> Bool {
  curve.reflectance.size == white.map.size
    and root.mean.size == white.map.size
    and dark.mean.size == white.map.size
    and stuck.size == white.map.size
    and every i in 0..white.map.size {
      if white.map[i] is :working
          and not stuck[i]
          and 64 * white.light[i] >= 256 * hardware.saturation {
        curve.reflectance[i] is some(point)
          and is_nearest(
            point,
            (root.mean[i] - dark.mean[i]) * white.exposure.micros(),
            white.light[i] * root.exposure.micros(),
          )
      } else {
        curve.reflectance[i] is none
      }
    }
}

spec fn is_nearest(point: Int, root: Int, white: Int) -> Bool {
  -white <= 2 * (point * white - 10_000 * root) <= white
}

// More of its numbers are under 2% of the tile than aren't.
pub spec fn is_mostly_dark(points: [Int?]) -> Bool {
  points.count(point => point is some(number) and number < 200)
    > points.count(point => point is some(number) and number >= 200)
}

pub spec fn is_blank(points: [Int?]) -> Bool {
  every point in points { point is none }
}

// It has numbers, which aren't mostly dark, and none is of a pixel that's mapped as faulty.
pub spec fn is_usable(curve: Curve, white: White) -> Bool {
  not is_blank(curve.reflectance)
    and not is_mostly_dark(curve.reflectance)
    and curve.reflectance.size == white.map.size
    and every i in 0..white.map.size { white.map[i] is :working or curve.reflectance[i] is none }
}

pub spec fn lacks_all(curve: Curve, stuck: [Bool]) -> Bool {
  stuck.size == curve.reflectance.size
    and every i in 0..stuck.size { not stuck[i] or curve.reflectance[i] is none }
}

pub fn make(
  root: Reading,
  dark: Reading,
  white: White,
  stuck: [Bool],
  hardware: Hardware,
) -> Curve {
  claim if succeeds { is_made_of(result, root, dark, white, stuck, hardware) }
  claim if succeeds {
    result.exposure == root.exposure and result.temperature == root.temperature
  }

  claim if succeeds { is_usable(result, white) and lacks_all(result, stuck) }

  light = darks.subtract(root, dark)
  exposures = Exposures { root: root.exposure, white: white.exposure }
  usable = reference.usable_light(hardware)
  points = reflectance(light, white.light, exposures, white.map, stuck, usable)
  if points.all(point => point is none) { fail Refusal.no_usable_pixels }
  if is_too_dark(points) { fail Refusal.root_too_dark }

  Curve { reflectance: points, exposure: root.exposure, temperature: root.temperature }
}

data Exposures { root: Exposure, white: Exposure }

fn reflectance(
  root: [i32],
  white: [i32],
  exposures: Exposures,
  map: [Pixel],
  stuck: [Bool],
  usable: Int,
) -> List<Int?> {
  require root.size == map.size, white.size == map.size, stuck.size == map.size, usable > 0

  List.filled_by(map.size, i => {
    has_number = map[i] is :working and not stuck[i] and white[i] >= usable
    if has_number { some(ratio(root[i], white[i], exposures)) } else { none }
  })
}

// A root reflects far more than this, which is 2% of the tile.
const least_reflectance = 200

fn is_too_dark(points: [Int?]) -> Bool {
  claim result == is_mostly_dark(points)

  var dark = 0, bright = 0
  for point in points {
    number = point else continue
    if number < least_reflectance { dark += 1 } else { bright += 1 }
  }

  dark > bright
}

// In ten-thousandths, rounded to the nearest.
fn ratio(root: i32, white: i32, exposures: Exposures) -> Int {
  require white > 0
  claim is_nearest(result, root * exposures.white.micros(), white * exposures.root.micros())

  // Most roots don't need the wide division, which would add a third to the driver's work.
  if exposures.root == exposures.white { return (10_000 * Int(root) + white / 2).floor_div(white) }

  scaled_root = i128(root) * exposures.white.micros()
  scaled_white = i128(white) * exposures.root.micros()
  Int((10_000 * scaled_root + scaled_white / 2).floor_div(scaled_white))
}
