// Works out each pixel's healthy dark count at the reference's exposure, from the survey's frames.
//
// No later reading can be trusted for that, since the pixel may have stuck before it or partway
// through. One that had already stuck in the survey sees no light from the tile, so it gets no
// number anyway.

import ../instrument { Exposure, Temperature }
import ./accumulator { steps_per_count }
import ./capture { TwoFrames }
import ./survey { Survey }

// In 256ths of a count. Noise and rounding could put the truth `doubt` beyond the bounds.
pub data Estimate { lowest: i32, highest: i32, doubt: Int }

// The counts were read somewhere between these temperatures.
pub data Baseline { counts: List<Estimate>, coolest: Temperature, warmest: Temperature }

pub fn Baseline.new(surveyed: Survey, exposure: Exposure) -> Baseline {
  counts =
    List.filled_by(surveyed.map.size, i => estimate(surveyed.short, surveyed.long, i, exposure))
  Baseline { counts, coolest: surveyed.coolest, warmest: surveyed.warmest }
}

fn estimate(short: TwoFrames, long: TwoFrames, pixel: Size, exposure: Exposure) -> Estimate {
  part = (exposure - short.exposure).micros()
  whole = (long.exposure - short.exposure).micros()
  lower = Int(min(long.first[pixel], long.second[pixel])) * steps_per_count
  higher = Int(max(long.first[pixel], long.second[pixel])) * steps_per_count

  // A line through two exposures that are much alike can't be followed far, as its slope is mostly
  // noise.
  (one, other) = if whole >= short.exposure.micros() or part < 3 * whole {
    // Each line has frames of its own, so a spike or a blank frame leaves one of them right.
    (
      on_line(short.first[pixel], long.first[pixel], part, whole),
      on_line(short.second[pixel], long.second[pixel], part, whole),
    )
  } else {
    // There's no telling how much of the count is dark current, so it may be none or all.
    (lower, higher * exposure.micros() / long.exposure.micros())
  }

  (lowest, highest) = (as_count(min(one, other)), as_count(max(one, other)))

  // Errors only grow where a line goes on past the counts that were read.
  Estimate { lowest, highest, doubt: max(lowest - higher, 0) / 4 }
}

fn on_line(from: Int, to: Int, part: Int, whole: Int) -> Int {
  from * steps_per_count + (to - from) * steps_per_count * part / whole
}

// A line can run past what a count can hold, but a pixel can't.
fn as_count(steps: Int) -> i32 { i32(steps.clamp(0, 65_535 * steps_per_count)) }
