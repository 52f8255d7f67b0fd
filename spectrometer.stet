// Drives a field spectrometer through the `Instrument` port.

pub module

import ./driver/accumulator
import ./driver/capture
import ./driver/curve
import ./driver/darks { DarkTable }
import ./driver/lighting
import ./driver/pixels
import ./driver/reference
import ./driver/refusal
import ./driver/settings as options
import ./instrument { Fault, Hardware, Instrument }

pub type Curve = curve.Curve
pub type Drift = options.Drift
pub type FrameCount = accumulator.FrameCount
pub type Pixel = pixels.Pixel
pub type Refusal = refusal.Refusal
pub type Settings = options.Settings
pub type TableSize = options.TableSize
pub type White = reference.White
pub type WhiteNeed = refusal.WhiteNeed

// It remembers nothing about the state of the lamp, the shutter or the sensor, so after any
// failure a call can simply be made again.
pub type Driver {
  pub readonly hardware: Hardware,
  pub readonly settings: Settings,
  pub readonly white: White? = none,
  dark_table: DarkTable = DarkTable.new(),
}

pub fn Driver.new(hardware: Hardware, settings: Settings = Settings {}) -> Driver {
  Driver { hardware, settings }
}

// Takes a white reference from the tile on the window. If that fails, the old one is kept.
pub fn Driver.take_white(edit self) fails Fault | Refusal uses Instrument {
  guess = @white?.exposure else @hardware.shortest_exposure
  (white, dark) = reference.take_white(@hardware, @settings, guess)

  // The readings in the table say nothing true of a pixel that was faulty when they were taken.
  if @white is some(previous) and pixels.any_recovered(previous.map, white.map) {
    @dark_table = DarkTable.new()
  }

  _ = @dark_table.store(dark, @settings.dark_readings)
  @white = white
}

// Says why the next root needs a fresh white reference first, or returns none if it doesn't.
pub fn Driver.white_need(self) -> WhiteNeed? fails Fault uses Instrument {
  white = @white else return :missing
  temperature = Instrument.temperature()
  now = Instrument.now()

  // The reference has to last until the root's frames are in.
  soonest_end = now + @hardware.warmup + white.exposure * @settings.frames
  white.staleness(@settings, now, temperature)
    else white.staleness(@settings, soonest_end, temperature)
}

// Measures the root on the window, at the white reference's exposure.
pub fn Driver.measure(edit self) -> Curve fails Fault | Refusal uses Instrument {
  white = @white else fail Refusal.needs_white(:missing)
  if @white_need() is some(need) { fail Refusal.needs_white(need) }

  lit = lighting.lit(@hardware.warmup, () => {
    capture.average(@hardware, @settings, white.map, white.exposure)
  })

  // The frames may have taken longer than planned, and the lamp may have warmed the sensor.
  if white.staleness(@settings, lit.ended, lit.temperature) is some(need) {
    fail Refusal.needs_white(need)
  }

  light = @dark_table.correct(lit, @hardware, @settings, white.map)
  usable = reference.usable_light(@hardware)
  Curve {
    reflectance: curve.reflectance(light, white.light, white.map, usable),
    exposure: lit.exposure,
    temperature: lit.temperature,
  }
}
