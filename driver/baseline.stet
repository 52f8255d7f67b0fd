// Works out what each pixel should read in the dark. All counts here are in 256ths.
//
// A dark count is a steady offset plus dark current, which is proportional to the exposure. So a
// pixel's dark counts lie on a line, and any two exposures give the rest. What is `inline` here was
// measurably slower without it.

import ../instrument { Exposure, Temperature }
import ./accumulator { in_steps }
import ./capture { TwoFrames }
import ./pixels { Pixel }
import ./survey { Survey }

data Point { exposure: Exposure, count: i32 }
data Line { short: Point, long: Point }

// From what a pixel read in two frames.
fn Line.new(short: Exposure, at_short: u16, long: Exposure, at_long: u16) -> Line {
  Line {
    short: Point { exposure: short, count: in_steps(at_short) },
    long: Point { exposure: long, count: in_steps(at_long) },
  }
}

// The dark current that builds up in this many microseconds.
fn Line.current_in(self, micros: Int) -> Int {
  require @short.exposure < @long.exposure

  gap = @long.exposure.micros() - @short.exposure.micros()
  (Int(@long.count) - @short.count) * micros / gap
}

fn Line.count_at(self, exposure: Exposure) -> Int {
  @short.count + @current_in(exposure.micros() - @short.exposure.micros())
}

// All that a reference keeps of its survey.
//
// No later reading can be trusted for a pixel's healthy count, since the pixel may have stuck
// before it or partway through. One that had already stuck in the survey sees no light from the
// tile, so it gets no number anyway.
pub data Baseline {
  pixels: List<Expected>,
  shortest_exposure: Exposure,
  white_exposure: Exposure,
  coolest: Temperature,  // The survey's frames were read somewhere between these.
  warmest: Temperature,
}

// One pixel's dark count at the shortest exposure, and at the reference's while it's healthy.
pub data Expected { at_shortest: i32, healthy: Estimate }

// Noise and rounding could put the truth `doubt` beyond the bounds.
pub data Estimate { lowest: i32, highest: i32, doubt: i32 }

pub inline fn Baseline.new(surveyed: Survey, white_exposure: Exposure) -> Baseline {
  short = surveyed.short
  Baseline {
    pixels: List.filled_by(surveyed.map.size, i => Expected {
      at_shortest: in_steps(min(short.first[i], short.second[i])),
      healthy: estimate(short, surveyed.long, i, white_exposure),
    }),
    shortest_exposure: short.exposure,
    white_exposure,
    coolest: surveyed.coolest,
    warmest: surveyed.warmest,
  }
}

inline fn estimate(short: TwoFrames, long: TwoFrames, pixel: Size, exposure: Exposure) -> Estimate {
  lower = in_steps(min(long.first[pixel], long.second[pixel]))
  higher = in_steps(max(long.first[pixel], long.second[pixel]))
  (one, other) = if can_follow_line(short.exposure, long.exposure, exposure) {
    // Each line has frames of its own, so a spike or a blank frame leaves one of them right.
    first = Line.new(short.exposure, short.first[pixel], long.exposure, long.first[pixel])
    second = Line.new(short.exposure, short.second[pixel], long.exposure, long.second[pixel])
    (first.count_at(exposure), second.count_at(exposure))
  } else {
    // There's no telling how much of the count is dark current, so it may be none or all.
    (Int(lower), Int(higher) * exposure.micros() / long.exposure.micros())
  }

  (lowest, highest) = (within_range(min(one, other)), within_range(max(one, other)))

  // Errors only grow where a line goes on past the counts that were read, so the doubt is a share
  // of that part. A quarter stays under the third of its dark count by which a stuck pixel may be
  // missed anyway, for temperature.
  Estimate { lowest, highest, doubt: max(lowest - higher, 0) / 4 }
}

// If the long exposure is under twice the short one, the slope between them is mostly noise. Such a
// line is only followed for three times the gap between them, where the noise of its two counts has
// grown at most fivefold.
fn can_follow_line(short: Exposure, long: Exposure, wanted: Exposure) -> Bool {
  gap = long.micros() - short.micros()
  gap >= short.micros() or wanted.micros() - short.micros() < 3 * gap
}

// A line can run past what a count can hold, but a pixel can't.
fn within_range(count: Int) -> i32 { i32(count.clamp(0, in_steps(65_535))) }

// The line from a pixel's count at the shortest exposure to this one, at the reference's.
inline fn Baseline.line_to(self, pixel: Size, count: i32) -> Line {
  Line {
    short: Point { exposure: @shortest_exposure, count: @pixels[pixel].at_shortest },
    long: Point { exposure: @white_exposure, count },
  }
}

// Returns what the reference's dark reading would have been at a shorter exposure.
pub inline fn Baseline.scale_down(self, dark: [i32], exposure: Exposure) -> List<i32> {
  require dark.size == @pixels.size, @shortest_exposure <= exposure < @white_exposure

  List.filled_by(dark.size, i => i32(@line_to(i, dark[i]).count_at(exposure)))
}

// Returns the highest ratio of dark current to light in a reference, in ten-thousandths, and at
// least 1. It leaves out pixels that get no number, and the offset, which doesn't drift.
pub fn Baseline.dark_share(self, dark: [i32], light: [i32], map: [Pixel], usable: Int) -> Int {
  require dark.size == @pixels.size, light.size == dark.size, map.size == dark.size

  // If the shortest exposure has most of the reference's dark current, the offset can't be told
  // from it, so all of the count is taken for dark current.
  has_slope = @white_exposure.micros() >= 2 * @shortest_exposure.micros()
  var highest = 1
  for i, count in dark {
    if map[i] is not :working or light[i] < usable { continue }
    current = if has_slope {
      @line_to(i, count).current_in(@white_exposure.micros())
    } else {
      Int(count)
    }

    if 10_000 * current > highest * light[i] { highest = (10_000 * current).ceil_div(light[i]) }
  }

  highest
}
