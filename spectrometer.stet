// Drives a field spectrometer through the `Instrument` port.

pub module

import ./driver/accumulator
import ./driver/darks { DarkTable }
import ./driver/pixels
import ./driver/reference
import ./driver/refusal
import ./driver/settings as options
import ./instrument { Fault, Hardware, Instrument }

pub type Drift = options.Drift
pub type FrameCount = accumulator.FrameCount
pub type Pixel = pixels.Pixel
pub type Refusal = refusal.Refusal
pub type Settings = options.Settings
pub type TableSize = options.TableSize
pub type White = reference.White
pub type WhiteNeed = reference.WhiteNeed

// It remembers nothing about the state of the lamp, the shutter or the sensor, so after any
// failure a call can simply be made again.
pub type Driver {
  pub readonly hardware: Hardware,
  pub readonly settings: Settings,
  pub readonly white: White? = none,
  dark_table: DarkTable = DarkTable.new(),
}

pub fn Driver.new(hardware: Hardware, settings: Settings = Settings {}) -> Driver {
  Driver { hardware, settings }
}

// Takes a white reference from the tile on the window. If that fails, the old one is kept.
pub fn Driver.take_white(edit self) fails Fault | Refusal uses Instrument {
  guess = @white?.exposure else @hardware.shortest_exposure
  (white, dark) = reference.take_white(@hardware, @settings, guess)

  // The readings in the table say nothing true of a pixel that was faulty when they were taken.
  if @white is some(previous) and pixels.any_recovered(previous.map, white.map) {
    @dark_table = DarkTable.new()
  }

  _ = @dark_table.store(dark, @settings.dark_readings)
  @white = white
}

// Says why the next root needs a fresh white reference first, or returns none if it doesn't.
pub fn Driver.white_need(self) -> WhiteNeed? fails Fault uses Instrument {
  white = @white else return :missing
  temperature = Instrument.temperature()
  now = Instrument.now()

  // The reference has to last until the root's frames are in.
  soonest_end = now + @hardware.warmup + white.exposure * @settings.frames
  white.staleness(@settings, now, temperature)
    else white.staleness(@settings, soonest_end, temperature)
}
