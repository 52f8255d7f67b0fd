// Drives a field spectrometer through the `Instrument` port.

pub module

import ./driver/accumulator
import ./driver/asking
import ./driver/capture { Reading }
import ./driver/curve
import ./driver/darks { DarkTable }
import ./driver/faults { has_faulted }
import ./driver/levels
import ./driver/lighting
import ./driver/pixels
import ./driver/reference
import ./driver/refusal
import ./driver/scanning { Scanner }
import ./driver/settings as options
import ./driver/sticking
import ./driver/summary
import ./driver/tries
import ./driver/white_tile
import ./instrument { Fault, Hardware, Instrument }
import ./operator { Operator }

pub type Curve = curve.Curve
pub type Drift = options.Drift
pub type Ending = asking.Ending
pub type FrameCount = accumulator.FrameCount
pub type Pixel = pixels.Pixel
pub type Refusal = refusal.Refusal
pub type Scan = scanning.Scan
pub type Settings = options.Settings
pub type Spot = summary.Spot
pub type Summary = summary.Summary
pub type TableSize = options.TableSize
pub type White = reference.White
pub type WhiteNeed = refusal.WhiteNeed

// It remembers nothing about the state of the lamp, the shutter or the sensor, so after any
// failure a call can simply be made again.
pub type Driver {
  pub readonly hardware: Hardware,
  pub readonly settings: Settings,
  pub readonly white: White? = none,
  dark_table: DarkTable = DarkTable.new(),
}
  claim if @white is some(white) { capture.is_allowed(white.exposure, @hardware) }
  claim @dark_table.readings.size <= @settings.dark_readings

  // A stored dark reading has no saturated count for a pixel that's mapped as working now.
  claim every dark in @dark_table.readings {
    @white is some(white) and dark.is_clean(white.map, @hardware.saturation)
  }

  claim every pub method { @hardware == old @hardware and @settings == old @settings }

pub fn Driver.new(hardware: Hardware, settings: Settings = Settings {}) -> Driver {
  claim result.hardware == hardware and result.settings == settings
  claim result.white is none and result.dark_table.readings.is_empty()

  Driver { hardware, settings }
}

// A call's first average is of the tile, and a later one is a dark reading.
spec fn is_light_right_for_average() -> Bool {
  if capture.average called { lighting.is_dark() } else { lighting.is_shining() }
}

// It's in the table, or this call has taken it.
spec fn Driver.is_dark_reading(self, dark: Reading) -> Bool {
  @dark_table.readings.has(dark) or capture.is_average(1, dark)
}

// Takes a white reference from the tile on the window. If that fails, the old one is kept.
pub fn Driver.take_white(edit self) fails Fault | Refusal uses Instrument {
  claim (fails Fault) == has_faulted()
  claim before Instrument.set_exposure(exposure) { capture.is_allowed(exposure, old @hardware) }
  claim if fails { identical(self, old self) }
  claim if succeeds {
    last white_tile.take_reference returned taken and @white == taken.0
  }

  // Once its last frame is in, the reference still has time for a root.
  claim if succeeds { @white_will_last() }
  claim if succeeds {
    after Instrument.read_frame(_) returned _ { Instrument.now returned _ }
  }

  claim if succeeds {
    @white is some(white) and last Instrument.now returned now and now >= white.taken_at
  }

  // Nothing is averaged unless there could be time for the tile, its dark reading and a root.
  claim before capture.average(_, _, _, exposure) {
    white_tile.has_time_for(exposure, old @hardware, old @settings)
  }

  // The lamp warms up before it's used, and is put out afterward.
  claim lighting.is_put_out()
  claim fails Fault or lighting.is_dark()
  claim before Instrument.read_frame(_) { lighting.is_off_or_warm(old @hardware.warmup) }
  claim before Instrument.pause(wait) { lighting.is_only_warmup(wait, old @hardware.warmup) }

  // Every average is made by `capture.average`, whose claims keep bad frames out.
  claim before capture.average(hardware, settings, _, _) {
    hardware == old @hardware and settings == old @settings
  }

  claim never uses accumulator.Accumulator.offer except [capture.average]

  claim before darks.subtract(lit, dark) { darks.is_match(lit, dark, old @settings) }
  claim before DarkTable.store(_, _, capacity) { capacity == old @settings.dark_readings }

  // A dark reading is taken with the lamp off and the shutter closed, and nothing else is stored.
  claim before capture.average(_, _, _, _) { is_light_right_for_average() }
  claim every dark in @dark_table.readings { (old self).is_dark_reading(dark) }

  // A fresh reference is a fresh start. Nothing that the sensor read before it can reach a curve.
  claim if succeeds {
    every dark in @dark_table.readings { capture.is_average(1, dark) }
  }

  guess = @white?.exposure else @hardware.shortest_exposure
  (white, dark) = white_tile.take_reference(@hardware, @settings, guess)

  // A pixel may have been faulty in the earlier dark readings, in a way that no map showed.
  @dark_table = DarkTable.new()
  _ = @dark_table.store(dark, @settings.dark_readings)
  @white = white
}

// Says why the next root needs a fresh white reference first, or returns none if it doesn't.
pub fn Driver.white_need(self) -> WhiteNeed? fails Fault uses Instrument {
  claim fails == has_faulted()
  claim if succeeds { (result == :missing) == (@white is none) }
  claim if succeeds {
    (result is none) == (@white_is_fresh() and @white_will_last())
  }

  white = @white else return :missing
  reference.need_now(white, @hardware, @settings)
}

spec fn Driver.white_is_fresh(self) -> Bool {
  @white is some(white) and reference.is_fresh(white, @settings)
}

spec fn Driver.white_will_last(self) -> Bool {
  @white is some(white) and reference.has_time_left(white, @hardware, @settings)
}

// The settings allow this dark reading, and it's too near the root in temperature to spoil its
// curve.
spec fn Driver.will_do(self, root: Reading, dark: Reading) -> Bool {
  darks.is_match(root, dark, @settings)
    and @white is some(white)
    and darks.distance(root, dark) <= white.harmless_drift(root.temperature)
}

spec fn Driver.held_still(self, root: Reading) -> Bool {
  @white is some(white) and levels.agree(root.sources, white.map, @hardware.saturation)
}

// Measures the root on the window, at the white reference's exposure, or at half of it if the root
// saturates there.
pub fn Driver.measure(edit self) -> Curve fails Fault | Refusal uses Instrument {
  claim @white == old @white
  claim (fails Fault) == has_faulted()
  claim before Instrument.set_exposure(exposure) { capture.is_allowed(exposure, old @hardware) }

  // A root is only refused for its reference, for saturation, for frames that disagree, or for want
  // of a dark reading, of light or of pixels.
  claim if fails Refusal(_) {
    last Driver.white_need returned some(_)
      or (tries.read_root returned _
        and darks.take_for never called
        and not (old self).white_is_fresh())
      or tries.read_root failed :saturated
      or (last tries.read_root returned root and not (old self).held_still(root))
      or darks.take_for failed :saturated
      or darks.take_for failed :unsteady_temperature
      or (last curve.reflectance returned points and curve.is_mostly_dark(points))
      or (last curve.reflectance returned points and curve.is_blank(points))
  }

  // It's never refused for want of a dark reading while the table has one that the settings allow.
  claim fails Fault or curve.reflectance called or every darks.take_for(root, _, _, _) failed _ {
    every dark in old @dark_table.readings { not darks.is_match(root, dark, old @settings) }
  }

  // A dark reading is taken exactly if none in the table will do.
  claim before darks.take_for(root, _, _, _) {
    tries.is_root(root)
      and every dark in old @dark_table.readings { not (old self).will_do(root, dark) }
  }

  claim before darks.subtract(root, dark) {
    (old self).will_do(root, dark) or darks.take_for called
  }

  // The nearest in temperature is used, whether it's old or new.
  claim before darks.subtract(root, dark) {
    every other in old @dark_table.readings {
      if darks.is_match(root, other, old @settings) {
        darks.distance(root, dark) <= darks.distance(root, other)
      }
    }
  }

  claim before darks.subtract(root, dark) {
    every darks.take_for(_, _, _, _) returned fresh {
      darks.distance(root, dark) <= darks.distance(root, fresh)
    }
  }

  // A curve is only made if the reference was fresh once the root's frames were in.
  claim if succeeds { DarkTable.choose returned _ }
  claim before DarkTable.choose(_, lit, _, _, _) {
    last capture.average returned latest and latest == lit and (old self).white_is_fresh()
  }

  // The root gets one round of tries, and any other average is a dark reading.
  claim tries.read_root.calls.size <= 1
  claim never uses capture.average except [tries.read_root, darks.take_at]

  // The lamp is lit at most once, and only while the reference is fresh.
  claim before Instrument.set_lamp(lamp) { lamp is :off or (old self).white_is_fresh() }
  claim before Instrument.set_lamp(lamp) { lamp is :off or (old self).white_will_last() }
  claim Instrument.set_lamp(:on).calls.size <= 1
  claim lighting.is_put_out()
  claim fails Fault or lighting.is_dark()
  claim before Instrument.read_frame(_) { lighting.is_off_or_warm(old @hardware.warmup) }
  claim before Instrument.pause(wait) { lighting.is_only_warmup(wait, old @hardware.warmup) }

  // Each root's tries start from the reference's exposure.
  claim before tries.read_root(white, hardware, settings) {
    old @white == white and hardware == old @hardware and settings == old @settings
  }

  // Each average has all its frames and spares, and they're judged by the reference's map.
  claim before capture.average(hardware, settings, map, exposure) {
    old @white is some(white)
      and hardware == old @hardware
      and settings == old @settings
      and map == white.map
      and (exposure == white.exposure or tries.is_half(exposure, white))
  }

  claim never uses accumulator.Accumulator.offer except [capture.average]

  claim before darks.subtract(lit, dark) { darks.is_match(lit, dark, old @settings) }
  claim before DarkTable.store(_, _, capacity) { capacity == old @settings.dark_readings }
  claim if succeeds { darks.subtract returned _ }

  // A dark reading is taken with the lamp off and the shutter closed, and nothing else is stored
  // or subtracted.
  claim before capture.average(_, _, _, _) {
    if tries.read_root returned _ { lighting.is_dark() } else { lighting.is_shining() }
  }

  claim every dark in @dark_table.readings { darks.is_kept_or_taken(dark, old @dark_table) }
  claim before darks.subtract(_, dark) { darks.is_kept_or_taken(dark, old @dark_table) }

  // Stuck pixels are looked for in the dark, and in the very reading that's subtracted.
  claim before sticking.check(_, _) { lighting.is_dark() }
  claim before sticking.find(_, used, _, _, _) {
    last sticking.check returned latest and latest == used
  }

  claim before darks.subtract(_, dark) {
    last sticking.find(checked, _, _, _, _) returned _ and checked == dark
  }

  // The curve is the root's light over the tile's, once the dark reading is taken out.
  claim before darks.subtract(root, _) { tries.is_root(root) }
  claim if succeeds {
    @white is some(white) and any darks.subtract(root, dark) returned _ {
      result.exposure == root.exposure
        and result.temperature == root.temperature
        and last sticking.find returned stuck
        and curve.is_made_of(result, root, dark, white, stuck, @hardware)
    }
  }

  // No curve comes from frames whose levels disagree.
  claim before darks.subtract(root, _) { (old self).held_still(root) }

  // Whatever took the light away, darkness never passes for a root.
  claim if succeeds { not curve.is_mostly_dark(result.reflectance) }

  // Nor does a curve with no numbers.
  claim if succeeds { not curve.is_blank(result.reflectance) }

  // A faulty pixel gets no number.
  claim if succeeds {
    @white is some(white)
      and result.reflectance.size == white.map.size
      and every i in 0..white.map.size { white.map[i] is :working or result.reflectance[i] is none }
  }

  lighting.darken()  // An earlier call may have left a lamp that wouldn't obey.
  if @white_need() is some(need) { fail Refusal.needs_white(need) }

  white = @white else panic("`white_need` reports a missing reference")
  lit = lighting.lit(@hardware.warmup, () => tries.read_root(white, @hardware, @settings))
  tries.check_root(lit, white, @settings)

  at = @dark_table.choose(lit, white, @hardware, @settings)
  dark = @dark_table.readings[at]
  stuck = sticking.find(dark, sticking.check(white, @hardware), white, @hardware, @settings)
  curve.make(lit, dark, white, stuck, @hardware)
}

// It's the latest reading of the clock, and there's been no pause or question since the last frame.
spec fn is_just_after_frames(time: Duration) -> Bool {
  last Instrument.now returned now
    and now == time
    and (after Instrument.pause(_) returned _ { Instrument.read_frame returned _ })
    and (after Operator.ask(_) returned _ { Instrument.read_frame returned _ })
}

// Measures spot after spot of a root, and sums them up. It asks the `Operator` before each.
pub fn Driver.scan(edit self) -> Scan fails Fault | Refusal uses Instrument, Operator {
  claim @white == old @white
  claim (fails Fault) == has_faulted()
  claim before Instrument.set_exposure(exposure) { capture.is_allowed(exposure, old @hardware) }

  // It's only refused for its reference, and before anything is asked.
  claim if fails Refusal(_) {
    last Driver.white_need returned some(_) and Operator.ask never called
  }

  // The lamp is only lit for a spot that's ready, while the reference is fresh.
  claim before Instrument.set_lamp(lamp) { lamp is :off or last Operator.ask returned :ready }
  claim before Instrument.set_lamp(lamp) { lamp is :off or (old self).white_is_fresh() }
  claim before Instrument.set_lamp(lamp) { lamp is :off or (old self).white_will_last() }
  claim lighting.is_put_out()
  claim fails Fault or lighting.is_dark()
  claim before Instrument.read_frame(_) { lighting.is_off_or_warm(old @hardware.warmup) }

  // With the lamp on, it only waits within the idle limit, counted from just after a spot's frames.
  claim never uses Instrument.pause except [lighting.lit, asking.wait]
  claim never uses Operator.ask except [asking.wait]
  claim before asking.wait(_, last_frame, _, _, settings) {
    settings == old @settings
      and if last_frame is some(time) { is_just_after_frames(time) } else { lighting.is_dark() }
  }

  claim before Instrument.pause(wait) {
    last Operator.ask returned :not_yet or lighting.is_new_warmup(wait, old @hardware.warmup)
  }

  // Each root's tries start from the reference's exposure.
  claim before tries.read_root(white, hardware, settings) {
    old @white == white and hardware == old @hardware and settings == old @settings
  }

  // Each average has all its frames and spares, and they're judged by the reference's map.
  claim before capture.average(hardware, settings, map, exposure) {
    old @white is some(white)
      and hardware == old @hardware
      and settings == old @settings
      and map == white.map
      and (exposure == white.exposure or tries.is_half(exposure, white))
  }

  claim never uses accumulator.Accumulator.offer except [capture.average]

  // Each average is a spot's try or a dark reading.
  claim never uses capture.average except [Scanner.read_and_check_root, darks.take_at]

  // Spots are read in the light. Dark readings, and checks for stuck pixels, are made in the dark.
  claim before Scanner.read_and_check_root(_, _) { lighting.is_shining() }
  claim before sticking.check(_, _) { lighting.is_dark() }
  claim before DarkTable.store(_, _, capacity) { capacity == old @settings.dark_readings }
  claim every dark in @dark_table.readings { darks.is_kept_or_taken(dark, old @dark_table) }

  // A spot's frames come after its own "ready", and the check for stuck pixels after all of them.
  claim before Scanner.read_and_check_root(scanner, position) {
    asking.is_ready(position) and old @white == scanner.white and old @settings == scanner.settings
  }

  // One "ready" gets one round of tries.
  claim before Scanner.read_and_check_root(_, _) {
    (after Scanner.read_and_check_root(_, _) returned _ { Operator.ask returned _ })
      and (after Scanner.read_and_check_root(_, _) failed _ { Operator.ask returned _ })
  }

  claim before sticking.find(_, used, _, _, _) {
    last sticking.check returned latest
      and latest == used
      and after Scanner.read_and_check_root(_, _) returned _ { sticking.check returned _ }
  }

  // No curve comes from frames whose levels disagree.
  claim before curve.make(root, _, _, _, _) { (old self).held_still(root) }

  // Each curve is made as a single measurement's is, from its own spot's frames.
  claim before curve.make(_, _, white, _, hardware) {
    old @white == white and old @hardware == hardware
  }

  claim if succeeds {
    @white is some(white) and every at, spot in result.spots {
      Scanner { hardware: @hardware, settings: @settings, white }.is_made_right(
        at,
        spot,
        old @dark_table,
      )
    }
  }

  claim if succeeds {
    @white is some(white) and every spot in result.spots {
      if spot is :curve(made) { curve.is_usable(made, white) }
    }
  }

  claim if succeeds {
    summary.sums_up(result.summary, result.spots, @hardware.pixels)
  }

  claim if succeeds {
    result.spots.size <= 64 and asking.has_ended(result.ending, result.spots.size)
  }

  lighting.darken()  // An earlier call may have left a lamp that wouldn't obey.
  if @white_need() is some(need) { fail Refusal.needs_white(need) }

  white = @white else panic("`white_need` reports a missing reference")
  Scanner { hardware: @hardware, settings: @settings, white }.run(edit @dark_table)
}
