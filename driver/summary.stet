// Sums up the spots of a scan.

import ./curve { Curve }
import ./refusal { Refusal }

pub type Spot = curve(Curve) | refused(Refusal)

// For each pixel, over the spots that got curves. One that lacks a number in any of them has
// neither.
pub data Summary {
  mean: List<Int?>,    // Rounded to the nearest, with halves going up.
  spread: List<Int?>,  // The highest less the lowest.
}

data Figures { mean: Int, spread: Int }

// The rule for claims, which is kept apart from the code that applies it.
pub spec fn sums_up(summary: Summary?, spots: [Spot], pixels: Int) -> Bool {
  if summary is some(found) {
    curve_count(spots) > 0
      and found.mean.size == pixels
      and found.spread.size == pixels
      and every pixel in 0..pixels {
        if has_gap(spots, pixel) {
          found.mean[pixel] is none and found.spread[pixel] is none
        } else {
          found.mean[pixel] is some(mean)
            and is_mean(mean, spots, pixel)
            and found.spread[pixel] is some(spread)
            and is_spread(spread, spots, pixel)
        }
      }
  } else {
    curve_count(spots) == 0
  }
}

spec fn curve_count(spots: [Spot]) -> Int { spots.count(spot => spot is :curve(_)) }

spec fn number_at(spot: Spot, pixel: Int) -> Int? {
  if spot is :curve(made) and 0 <= pixel < made.reflectance.size {
    made.reflectance[pixel]
  } else {
    none
  }
}

spec fn has_gap(spots: [Spot], pixel: Int) -> Bool {
  any spot in spots { spot is :curve(_) and number_at(spot, pixel) is none }
}

spec fn total_at(spots: [Spot], pixel: Int) -> Int {
  spots.sum(spot => number_at(spot, pixel) else 0)
}

spec fn is_mean(mean: Int, spots: [Spot], pixel: Int) -> Bool {
  count = curve_count(spots)
  -count < 2 * (mean * count - total_at(spots, pixel)) <= count
}

// Two of the numbers are that far apart, and no two are further.
spec fn is_spread(spread: Int, spots: [Spot], pixel: Int) -> Bool {
  any top in spots {
    any bottom in spots {
      number_at(top, pixel) is some(highest)
        and number_at(bottom, pixel) is some(lowest)
        and spread == highest - lowest
        and all_within(spots, pixel, lowest, highest)
    }
  }
}

spec fn all_within(spots: [Spot], pixel: Int, lowest: Int, highest: Int) -> Bool {
  every spot in spots {
    if number_at(spot, pixel) is some(number) { lowest <= number <= highest }
  }
}

// Returns none if no spot got a curve.
pub fn summarize(spots: [Spot], pixels: Size) -> Summary? {
  claim sums_up(result, spots, pixels)

  if not spots.any(spot => spot is :curve(_)) { return none }
  figures = List.filled_by(pixels, pixel => figures_at(spots, pixel))
  Summary { mean: figures.map(found => found?.mean), spread: figures.map(found => found?.spread) }
}

fn figures_at(spots: [Spot], pixel: Size) -> Figures? {
  claim (result is none) == has_gap(spots, pixel)
  claim if result is some(found) { is_mean(found.mean, spots, pixel) }
  claim if result is some(found) { is_spread(found.spread, spots, pixel) }

  var count = 0, total = 0, lowest = Int.max_value(), highest = Int.min_value()
  for at, spot in spots {
    invariant count == curve_count(spots[..at]) and total == total_at(spots[..at], pixel)
    invariant all_within(spots[..at], pixel, lowest, highest)
    invariant if count == 0 { lowest == Int.max_value() and highest == Int.min_value() }
    invariant count == 0 or any other in spots { number_at(other, pixel) == lowest }
    invariant count == 0 or any other in spots { number_at(other, pixel) == highest }

    :curve(made) = spot else continue
    number = try made.reflectance[pixel]
    count += 1
    total += number
    lowest = min(lowest, number)
    highest = max(highest, number)
  }

  Figures { mean: (2 * total + count).floor_div(2 * count), spread: highest - lowest }
}
