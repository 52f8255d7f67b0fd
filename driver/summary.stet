// Sums up the spots of a scan.

import ./curve { Curve }
import ./refusal { Refusal }

pub type Spot = curve(Curve) | refused(Refusal)

// For each pixel, over the spots that got curves. One that lacks a number in any of them has
// neither.
pub data Summary {
  mean: List<Int?>,    // Rounded to the nearest, with halves going up.
  spread: List<Int?>,  // The highest less the lowest.
}

data Figures { mean: Int, spread: Int }

// Returns none if no spot got a curve.
pub fn summarize(spots: [Spot], pixels: Size) -> Summary? {
  if not spots.any(spot => spot is :curve(_)) { return none }
  figures = List.filled_by(pixels, pixel => figures_at(spots, pixel))
  Summary { mean: figures.map(found => found?.mean), spread: figures.map(found => found?.spread) }
}

fn figures_at(spots: [Spot], pixel: Size) -> Figures? {
  var count = 0, total = 0, lowest = Int.max_value(), highest = Int.min_value()
  for spot in spots {
    :curve(made) = spot else continue
    number = try made.reflectance[pixel]
    count += 1
    total += number
    lowest = min(lowest, number)
    highest = max(highest, number)
  }

  Figures { mean: (2 * total + count).floor_div(2 * count), spread: highest - lowest }
}
