// Scans with generated scripts, and with a fault at each call.

import spectrometer { Ending, Refusal, Settings }
import spectrometer/instrument { Instrument }
import spectrometer/operator { Operator }
import ./rig { Rig, fail_each_call, is_near, noiseless_rig, row_of }
import ./script { Step, play }

// A saturated try takes three frames here, as a good one does.
fn scan_rig(idle_limit: Duration = 250ms) -> Rig {
  settings = Settings { frames: 2, spare_frames: 1, dark_readings: each(1, 3), idle_limit }
  noiseless_rig(settings, row_of(20))
}

table Sample | percent: Int {
  black      | 1
  dull       | 20
  pale       | 90
  glossy     | 130
  glaring    | 250
}

table refusal_for(sample: Sample) -> Refusal? {
  :black   => :root_too_dark
  :glaring => :saturated
  else     => none
}

type Waits = Int where 0 <= it <= 5
type Warmer = Int where -2100 <= it <= 2100
type Position = Int where 0 <= it < 20
type Milliseconds = Int where 0 <= it <= 450

// What the operator does before one spot.
data Turn { sample: Sample, waits: Waits, warmer: Warmer?, sticks: Position? }
type Turns = List<Turn> where it.size <= 10

fn Turn.steps(self) -> List<Step> {
  var steps: List<Step> = [:not_yet(@waits), :change(:gray(F64(@sample.percent) / 100.0))]
  if @warmer is some(warmer) { steps.push(:change(:move_to(i32(25_000 + warmer)))) }
  if @sticks is some(pixel) { steps.push(:change(:stick(pixel, 9000))) }
  steps + [:ready]
}

test "whatever happens between spots, each gets its own true curve or refusal" (turns: Turns) {
  var kit = scan_rig()
  exposure = kit.white().exposure
  run = play(edit kit, turns.flat_map(turn => turn.steps()))
  stale = turns.find_where(turn => turn.warmer is some(warmer) and warmer.abs() > 2000)
  kept = turns[..stale else turns.size]
  ending: Ending = if stale is none { :done } else { :needs_white(:temperature_changed) }
  expect run.scan.ending == ending and run.refusals() == kept.map(turn => refusal_for(turn.sample))
  for progress in run.questions {
    expect progress.refusal
      == if progress.spots > 0 { run.refusals()[progress.spots - 1] } else { none }
  }

  for at, spot in run.scan.spots {
    :curve(curve) = spot else continue
    is_second_try = kept[at].sample is :glossy
    expect curve.exposure == if is_second_try { exposure / 2 } else { exposure }
    for pixel, point in curve.reflectance {
      if kept[..=at].any(turn => turn.sticks == pixel) {
        expect point is none
      } else if point is none {
        expect turns.any(turn => turn.sticks == pixel)
      } else {
        expect is_near(point, 100 * kept[at].sample.percent, 10)
      }
    }
  }
}

test "at a steady temperature, only idling or a second try costs another warmup" (
  turns: Turns,
  warmer: Warmer,
  limit: Milliseconds,
) {
  var kit = scan_rig(limit * 1ms)
  exposure = kit.white().exposure
  steady = turns.flat_map(turn => Turn { ..turn, warmer: none }.steps())
  run = play(edit kit, [Step.change(:move_to(i32(25_000 + warmer)))] + steady)

  var lightings = 0, lamp_time = 0s, is_lit = false, has_half_dark = false, leftover = exposure
  for turn in turns {
    if warmer.abs() > 2000 { break }
    if is_lit { lamp_time += min(turn.waits, limit.ceil_div(100)) * 100ms }
    if not is_lit or 100 * turn.waits >= limit {
      lightings += 1
      leftover = exposure
    }

    has_second_try = turn.sample is :glossy | :glaring
    lamp_time += leftover + 2 * exposure
    if has_second_try { lamp_time += exposure + 2 * (exposure / 2) }
    leftover = if has_second_try { exposure / 2 } else { exposure }

    // The lamp goes out for a dark reading at half the exposure, which a table of one can't keep.
    is_lit = turn.sample is not :glossy or has_half_dark
    if turn.sample is :glossy { has_half_dark = kit.driver.settings.dark_readings > 1 }
  }

  expect run.lightings == lightings and run.lamp_time == lamp_time + lightings * 1500ms
}

test "whichever call fails, the scan fails with the light out, and the next one works" {
  // It takes dark readings before and after a lighting, refuses a spot, lets the lamp idle and
  // saves a spot by a second try.
  steps: List<Step> = [
    :change(:move_to(25_500)),
    :ready,
    :change(:gray(2.5)),
    :ready,
    :change(:gray(0.5)),
    :change(:move_to(26_000)),
    :ready,
    :ready,
    :not_yet(4),
    :ready,
    :change(:gray(1.3)),
    :ready,
  ]
  start = scan_rig()
  var healthy = copy start
  expect play(edit healthy, steps).lightings == 3

  var faulted = fail_each_call(start, healthy, kit => play(edit kit, steps))
  for edit kit in faulted {
    expect play(edit kit, steps).refusals() == [none, :saturated, none, none, none, none]
  }
}

test "a scan with no reference asks nothing, but puts out a lamp that was left on" {
  var kit = Rig.new()
  with Instrument = edit kit.bench {
    Instrument.set_lamp(:on)
    Instrument.set_shutter(:open)
    expect kit.driver.scan() fails Refusal.needs_white(:missing)
    expect Operator.ask never called
  }

  expect kit.is_dark()
}
