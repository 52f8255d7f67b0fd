// Drives a field spectrometer through the `Instrument` port.

pub module

import ./driver/accumulator
import ./driver/asking
import ./driver/capture { Reading }
import ./driver/curve
import ./driver/darks { DarkTable }
import ./driver/faults { has_faulted }
import ./driver/levels
import ./driver/lighting
import ./driver/pixels
import ./driver/reference
import ./driver/refusal
import ./driver/scanning { Scanner }
import ./driver/settings as options
import ./driver/sticking
import ./driver/summary
import ./driver/tries
import ./driver/white_tile
import ./instrument { Fault, Hardware, Instrument }
import ./operator { Operator }

pub type Curve = curve.Curve
pub type Drift = options.Drift
pub type Ending = asking.Ending
pub type FrameCount = accumulator.FrameCount
pub type Pixel = pixels.Pixel
pub type Refusal = refusal.Refusal
pub type Scan = scanning.Scan
pub type Settings = options.Settings
pub type Spot = summary.Spot
pub type Summary = summary.Summary
pub type TableSize = options.TableSize
pub type White = reference.White
pub type WhiteNeed = refusal.WhiteNeed

// It remembers nothing about the state of the lamp, the shutter or the sensor, so after any
// failure a call can simply be made again.
pub type Driver {
  pub readonly hardware: Hardware,
  pub readonly settings: Settings,
  pub readonly white: White? = none,
  dark_table: DarkTable = DarkTable.new(),
}
  claim if @white is some(white) { capture.is_allowed(white.exposure, @hardware) }
  claim @dark_table.readings.size <= @settings.dark_readings

  // A stored dark reading has no saturated count for a pixel that's mapped as working now.
  claim every dark in @dark_table.readings {
    @white is some(white) and dark.is_clean(white.map, @hardware.saturation)
  }

  // These hold for `take_white`, `measure` and `scan`.
  claim every pub method { @hardware == old @hardware and @settings == old @settings }
  claim every pub method { (fails Fault) == has_faulted() }
  claim every pub method {
    before Instrument.set_exposure(exposure) { capture.is_allowed(exposure, old @hardware) }
  }

  // The lamp warms up before it's used, and is put out afterward.
  claim every pub method { lighting.is_put_out() }
  claim every pub method { fails Fault or lighting.is_dark() }
  claim every pub method {
    before Instrument.read_frame(_) { lighting.is_off_or_warm(old @hardware.warmup) }
  }

  // Each average has all its frames and spares.
  claim every pub method {
    before capture.average(hardware, settings, _, _) {
      hardware == old @hardware and settings == old @settings
    }
  }

  // Nothing but a dark reading is stored, and the table is as large as the settings say.
  claim every pub method {
    every dark in @dark_table.readings { darks.is_kept_or_taken(dark, old @dark_table) }
  }

  claim every pub method {
    before DarkTable.store(_, _, capacity) { capacity == old @settings.dark_readings }
  }

  // The rest hold for `measure` and `scan`, which read roots. The lamp is only lit for one while
  // the reference is fresh and will last.
  claim every pub method except [take_white] { @white == old @white }
  claim every pub method except [take_white] {
    before Instrument.set_lamp(lamp) { lamp is :off or (old self).allows_root() }
  }

  // Each root's tries start from the reference's exposure, and are judged by the reference's map.
  claim every pub method except [take_white] {
    before tries.read_root(white, hardware, settings) {
      old @white == white and hardware == old @hardware and settings == old @settings
    }
  }

  claim every pub method except [take_white] {
    before capture.average(_, _, map, exposure) {
      old @white is some(white)
        and map == white.map
        and (exposure == white.exposure or tries.is_half(exposure, white))
    }
  }

  // Stuck pixels are looked for in the dark, and no curve comes from frames whose levels disagree.
  claim every pub method except [take_white] {
    before sticking.check(_, _) { lighting.is_dark() }
  }

  claim every pub method except [take_white] {
    before darks.subtract(root, _) { (old self).held_still(root) }
  }

spec fn Driver.allows_root(self) -> Bool {
  @white is some(white) and reference.allows_root(white, @hardware, @settings)
}

spec fn Driver.held_still(self, root: Reading) -> Bool {
  @white is some(white) and levels.agree(root.sources, white.map, @hardware.saturation)
}

pub fn Driver.new(hardware: Hardware, settings: Settings = Settings {}) -> Driver {
  claim result.hardware == hardware and result.settings == settings
  claim result.white is none and result.dark_table.readings.is_empty()

  Driver { hardware, settings }
}

// Takes a white reference from the tile on the window. If that fails, the old one is kept.
pub fn Driver.take_white(edit self) fails Fault | Refusal uses Instrument {
  claim if fails { identical(self, old self) }
  claim if succeeds {
    last white_tile.take_reference returned taken and @white == taken.0
  }

  // Once its last frame is in, the reference still has time for a root.
  claim if succeeds {
    @white is some(white) and reference.has_time_left(white, @hardware, @settings)
  }

  claim if succeeds {
    after Instrument.read_frame(_) returned _ { Instrument.now returned _ }
  }

  claim if succeeds {
    @white is some(white) and last Instrument.now returned now and now >= white.taken_at
  }

  // Every average is made by `capture.average`, whose claims keep bad frames out.
  claim never uses accumulator.Accumulator.offer except [capture.average]

  // Nothing is averaged unless there could be time for the tile, its dark reading and a root.
  claim before capture.average(_, _, _, exposure) {
    white_tile.has_time_for(exposure, old @hardware, old @settings)
  }

  // The first average is of the tile, after one warmup, and the next is a dark reading that suits
  // it.
  claim before Instrument.pause(wait) { lighting.is_only_warmup(wait, old @hardware.warmup) }
  claim before capture.average(_, _, _, _) {
    if capture.average called { lighting.is_dark() } else { lighting.is_shining() }
  }

  claim before darks.subtract(lit, dark) { darks.is_match(lit, dark, old @settings) }

  // A fresh reference is a fresh start. Nothing that the sensor read before it can reach a curve.
  claim if succeeds {
    every dark in @dark_table.readings { capture.is_average(1, dark) }
  }

  guess = @white?.exposure else @hardware.shortest_exposure
  (white, dark) = white_tile.take_reference(@hardware, @settings, guess)

  // A pixel may have been faulty in the earlier dark readings, in a way that no map showed.
  @dark_table = DarkTable.new()
  _ = @dark_table.store(dark, @settings.dark_readings)
  @white = white
}

// Says why the next root needs a fresh white reference first, or returns none if it doesn't.
pub fn Driver.white_need(self) -> WhiteNeed? fails Fault uses Instrument {
  claim fails == has_faulted()
  claim if succeeds { (result == :missing) == (@white is none) }
  claim if succeeds { (result is none) == @allows_root() }

  white = @white else return :missing
  reference.need_now(white, @hardware, @settings)
}

spec fn Driver.white_is_fresh(self) -> Bool {
  @white is some(white) and reference.is_fresh(white, @settings)
}

// A root is only refused for its reference, for saturation, for frames that disagree, or for want
// of a dark reading, of light or of pixels.
spec fn Driver.has_cause_to_refuse(self) -> Bool {
  last Driver.white_need returned some(_)
    or (tries.read_root returned _ and darks.take_for never called and not @white_is_fresh())
    or tries.read_root failed :saturated
    or (last tries.read_root returned root and not @held_still(root))
    or darks.take_for failed :saturated
    or darks.take_for failed :unsteady_temperature
    or (last curve.reflectance returned points and curve.is_mostly_dark(points))
    or (last curve.reflectance returned points and curve.is_blank(points))
}

// It's the root's light over the tile's, once the dark reading is taken out.
spec fn Driver.is_curve_of_root(self, made: Curve) -> Bool {
  @white is some(white) and any darks.subtract(root, dark) returned _ {
    made.exposure == root.exposure
      and made.temperature == root.temperature
      and last sticking.find returned stuck
      and curve.is_made_of(made, root, dark, white, stuck, @hardware)
  }
}

// Measures the root on the window, at the white reference's exposure, or at half of it if the root
// saturates there.
pub fn Driver.measure(edit self) -> Curve fails Fault | Refusal uses Instrument {
  claim if fails Refusal(_) { (old self).has_cause_to_refuse() }
  claim if succeeds { @is_curve_of_root(result) }
  claim if succeeds { @white is some(white) and curve.is_usable(result, white) }

  // The root gets one warmup and one round of tries, and any other average is a dark reading.
  claim Instrument.set_lamp(:on).calls.size <= 1
  claim before Instrument.pause(wait) { lighting.is_only_warmup(wait, old @hardware.warmup) }
  claim tries.read_root.calls.size <= 1
  claim never uses accumulator.Accumulator.offer except [capture.average]
  claim never uses capture.average except [tries.read_root, darks.take_at]
  claim before capture.average(_, _, _, _) {
    if tries.read_root returned _ { lighting.is_dark() } else { lighting.is_shining() }
  }

  // A curve is only made if the reference was fresh once the root's frames were in.
  claim if succeeds { DarkTable.choose returned _ }
  claim before DarkTable.choose(_, lit, _, _, _) {
    last capture.average returned latest and latest == lit and (old self).white_is_fresh()
  }

  // A dark reading is taken exactly if none in the table will do, and the nearest is subtracted.
  claim before darks.take_for(root, _, _, _) {
    tries.is_root(root)
      and old @white is some(white)
      and darks.none_will_do(root, old @dark_table, white, old @settings)
  }

  claim before darks.subtract(root, dark) {
    tries.is_root(root)
      and old @white is some(white)
      and darks.is_right_choice(root, dark, old @dark_table, white, old @settings)
  }

  // It's never refused for want of a dark reading while the table has one that the settings allow.
  claim fails Fault or curve.reflectance called or every darks.take_for(root, _, _, _) failed _ {
    every dark in old @dark_table.readings { not darks.is_match(root, dark, old @settings) }
  }

  // Stuck pixels are looked for in the very reading that's subtracted.
  claim before sticking.find(_, used, _, _, _) { sticking.is_latest(used) }
  claim before darks.subtract(_, dark) {
    last sticking.find(checked, _, _, _, _) returned _ and checked == dark
  }

  lighting.darken()  // An earlier call may have left a lamp that wouldn't obey.
  if @white_need() is some(need) { fail Refusal.needs_white(need) }

  white = @white else panic("`white_need` reports a missing reference")
  lit = lighting.lit(@hardware.warmup, () => tries.read_root(white, @hardware, @settings))
  tries.check_root(lit, white, @settings)

  at = @dark_table.choose(lit, white, @hardware, @settings)
  dark = @dark_table.readings[at]
  stuck = sticking.find(dark, sticking.check(white, @hardware), white, @hardware, @settings)
  curve.make(lit, dark, white, stuck, @hardware)
}

// It's the latest reading of the clock, and there's been no pause or question since the last frame.
spec fn is_just_after_frames(time: Duration) -> Bool {
  last Instrument.now returned now
    and now == time
    and (after Instrument.pause(_) returned _ { Instrument.read_frame returned _ })
    and (after Operator.ask(_) returned _ { Instrument.read_frame returned _ })
}

// Measures spot after spot of a root, and sums them up. It asks the `Operator` before each.
pub fn Driver.scan(edit self) -> Scan fails Fault | Refusal uses Instrument, Operator {
  // It's only refused for its reference, and before anything is asked.
  claim if fails Refusal(_) {
    last Driver.white_need returned some(_) and Operator.ask never called
  }

  // The lamp is only lit for a spot that's ready.
  claim before Instrument.set_lamp(lamp) { lamp is :off or last Operator.ask returned :ready }

  // With the lamp on, it only waits within the idle limit, counted from just after a spot's frames.
  claim never uses Instrument.pause except [lighting.lit, asking.wait]
  claim never uses Operator.ask except [asking.wait]
  claim before asking.wait(_, last_frame, _, _, settings) {
    settings == old @settings
      and if last_frame is some(time) { is_just_after_frames(time) } else { lighting.is_dark() }
  }

  claim before Instrument.pause(wait) {
    last Operator.ask returned :not_yet or lighting.is_new_warmup(wait, old @hardware.warmup)
  }

  // Each average is a spot's try, which is read in the light, or a dark reading.
  claim never uses accumulator.Accumulator.offer except [capture.average]
  claim never uses capture.average except [Scanner.read_and_check_root, darks.take_at]
  claim before Scanner.read_and_check_root(_, _) { lighting.is_shining() }

  // A spot's frames come after its own "ready", and the check for stuck pixels after all of them.
  claim before Scanner.read_and_check_root(scanner, position) {
    asking.is_ready(position) and old @white == scanner.white and old @settings == scanner.settings
  }

  // One "ready" gets one round of tries.
  claim before Scanner.read_and_check_root(_, _) {
    (after Scanner.read_and_check_root(_, _) returned _ { Operator.ask returned _ })
      and (after Scanner.read_and_check_root(_, _) failed _ { Operator.ask returned _ })
  }

  claim before sticking.find(_, used, _, _, _) {
    sticking.is_latest(used)
      and after Scanner.read_and_check_root(_, _) returned _ { sticking.check returned _ }
  }

  // Each curve is made as a single measurement's is, from its own spot's frames.
  claim before curve.make(_, _, white, _, hardware) {
    old @white == white and old @hardware == hardware
  }

  claim if succeeds {
    @white is some(white) and every at, spot in result.spots {
      Scanner { hardware: @hardware, settings: @settings, white }.is_made_right(
        at,
        spot,
        old @dark_table,
      )
    }
  }

  claim if succeeds {
    @white is some(white) and every spot in result.spots {
      if spot is :curve(made) { curve.is_usable(made, white) }
    }
  }

  claim if succeeds {
    summary.sums_up(result.summary, result.spots, @hardware.pixels)
  }

  claim if succeeds {
    result.spots.size <= 64 and asking.has_ended(result.ending, result.spots.size)
  }

  lighting.darken()  // An earlier call may have left a lamp that wouldn't obey.
  if @white_need() is some(need) { fail Refusal.needs_white(need) }

  white = @white else panic("`white_need` reports a missing reference")
  Scanner { hardware: @hardware, settings: @settings, white }.run(edit @dark_table)
}
