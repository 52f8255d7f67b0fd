// Finds the pixels that have stuck during or since the reference, by what they read in the dark.
// All counts here are in 256ths.

import ../instrument { Exposure, Fault, Hardware, Instrument, Temperature }
import ./accumulator { full_range, in_steps }
import ./baseline { Baseline }
import ./capture { Reading }
import ./dark_current { growth, no_growth }
import ./faults { has_faulted }
import ./reference { White }
import ./settings { Drift, Settings }

// What each pixel read in the dark just now.
pub type Check { counts: List<i32>, exposure: Exposure, temperature: Temperature }

pub spec fn is_latest(used: Check) -> Bool { last check returned latest and latest == used }

// The light has to be out.
pub fn check(white: White, hardware: Hardware) -> Check {
  claim (fails Fault) == has_faulted()

  // The light stays as the caller set it.
  claim never uses Instrument.set_lamp
  claim never uses Instrument.set_shutter

  // The frames that are judged have the reference's exposure, so neither is a leftover.
  claim before capture.with_next(_, _) { capture.is_exposed_for(white.exposure) }

  var frame = List.filled(hardware.pixels, u16(0))
  capture.single(white.exposure, edit frame)
  counts = capture.with_next(white.exposure, frame).lower().map(in_steps)
  Check { counts, exposure: white.exposure, temperature: Instrument.temperature() }
}

// Says for each pixel whether it was stuck in this dark reading, or had stuck by a later check.
pub fn find(
  dark: Reading,
  latest: Check,
  white: White,
  hardware: Hardware,
  settings: Settings,
) -> List<Bool> {
  require dark.mean.size == hardware.pixels, white.dark.size == hardware.pixels
  require latest.counts.size == hardware.pixels

  slack = Slack { margin: full_range(hardware.saturation) / 64, drift: settings.max_dark_drift }
  var stuck = List.filled(hardware.pixels, false)
  mark_stuck_in_reading(edit stuck, white, dark, slack)
  mark_stuck_since_reading(edit stuck, dark, latest, slack)
  mark_stuck_since_reference(edit stuck, white, latest, slack)
  mark_stuck_during_reference(edit stuck, white.baseline, latest, slack)
  stuck
}

// A pixel that was stuck in the root's dark reading spoils the curve, even if it has recovered
// since.
fn mark_stuck_in_reading(edit stuck: [Bool], white: White, dark: Reading, slack: Slack) {
  leeway = slack.between(white.temperature, dark.temperature)
  if dark.exposure < white.exposure {
    mark_jumps(edit stuck, white.baseline.scale_down(white.dark, dark.exposure), dark.mean, leeway)
  } else {
    mark_jumps(edit stuck, white.dark, dark.mean, leeway)
  }
}

// The root's dark reading is usually the nearest to the check in temperature, so it shows the
// smallest jumps. A second try's has another exposure, and can't be compared with the check.
fn mark_stuck_since_reading(edit stuck: [Bool], dark: Reading, latest: Check, slack: Slack) {
  if dark.exposure < latest.exposure { return }
  leeway = slack.between(dark.temperature, latest.temperature)
  mark_jumps(edit stuck, dark.mean, latest.counts, leeway)
}

// A pixel that stuck partway through the root's dark reading has its jump split in two, and each
// part could pass. This sees the whole of it, and is what judges the check after a second try.
fn mark_stuck_since_reference(edit stuck: [Bool], white: White, latest: Check, slack: Slack) {
  leeway = slack.between(white.temperature, latest.temperature)
  mark_jumps(edit stuck, white.dark, latest.counts, leeway)
}

// A pixel that stuck before the reference's own dark reading ended may look the same in every
// reading. Only the survey, which came first, shows what it read while healthy.
fn mark_stuck_during_reference(
  edit stuck: [Bool],
  baseline: Baseline,
  latest: Check,
  slack: Slack,
) {
  leeway = slack.since(baseline.coolest, baseline.warmest, latest.temperature)
  for i, count in latest.counts {
    healthy = baseline.pixels[i].healthy
    nearest = count.clamp(healthy.lowest, healthy.highest)

    // The count has to be too far off for temperature to explain, and also for the estimate's doubt
    // to. Adding the two would let more stuck pixels through than either does alone.
    is_beyond_doubt = (count - nearest).abs() > leeway.margin + healthy.doubt
    if is_beyond_doubt and leeway.is_jump(nearest, count) { stuck[i] = true }
  }
}

fn mark_jumps(edit stuck: [Bool], earlier: [i32], later: [i32], leeway: Leeway) {
  require earlier.size == stuck.size, later.size == stuck.size

  for i in 0..stuck.size {
    if leeway.is_jump(earlier[i], later[i]) { stuck[i] = true }
  }
}

// What every comparison allows for. The margin is for noise. The thermometer is read after a
// reading's frames, so they may have been up to `drift` from it.
data Slack { margin: Int, drift: Drift }

// How far a healthy dark count can move between two readings. Temperature can multiply it by `rise`
// or divide it by `fall`, and the margin is on top of that.
data Leeway { rise: Int, fall: Int, margin: Int }

// The earlier reading was somewhere from `coolest` to `warmest`.
fn Slack.since(self, coolest: Temperature, warmest: Temperature, later: Temperature) -> Leeway {
  Leeway {
    rise: growth(max(i128(later) - coolest, 0) + @drift),
    fall: growth(max(i128(warmest) - later, 0) + @drift),
    margin: @margin,
  }
}

fn Slack.between(self, earlier: Temperature, later: Temperature) -> Leeway {
  @since(earlier, earlier, later)
}

fn Leeway.is_jump(self, earlier: i32, later: i32) -> Bool {
  (later - @margin) * no_growth > earlier * @rise or (earlier - @margin) * no_growth > later * @fall
}
