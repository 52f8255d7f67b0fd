import spectrometer { Driver, Pixel, Refusal, Settings }
import spectrometer/instrument { Instrument }
import spectrometer/simulator { Simulator, hardware }

with Instrument = Simulator.new()

fn ready() -> Driver {
  var driver = Driver.new(hardware)
  driver.take_white()
  driver
}

test "a white reference maps just the bad pixels, and they don't sway the exposure" {
  Instrument.defects = Map.of_pairs([
    (3, :stuck(65_000)),
    (60, :stuck(0)),
    (61, :stuck(2000)),
    (136, :leaky(90.0)),
    (200, :weak(0.3)),
  ])

  white = ready().white else panic("there's a white reference")
  for i, pixel in white.map {
    expect pixel == match i {
      3 | 136 => Pixel.hot
      60 | 61 | 200 => Pixel.dead
      else => Pixel.working
    }
  }

  expect 15ms < white.exposure < 18ms
}

test "a white reference takes one warmup, and little more lamp time than its frames" {
  var driver = ready()
  expect Instrument.lamp == :off and Instrument.lamp_time < 1500ms + 20 * 18ms

  exposure = driver.white?.exposure
  driver.take_white()
  expect driver.white?.exposure == exposure
}

test "a fresh reference is needed at first, and once the last one is too old" {
  expect Driver.new(hardware).white_need() == :missing
  driver = ready()
  white = driver.white else panic("there's a white reference")
  last_start = white.taken_at + 10m - 1500ms - 16 * white.exposure
  Instrument.pause(last_start - Instrument.now())
  expect driver.white_need() is none
  Instrument.pause(each(1us, 1_000_000h))
  expect driver.white_need() == :too_old
}

test "a fresh reference is needed once it's over 2 degrees warmer or cooler" {
  driver = ready()
  sign = each(i32(1), -1)
  Instrument.sensor_temperature = 25_000 + sign * 2000
  expect driver.white_need() is none
  Instrument.sensor_temperature = 25_000 + sign * 2001
  expect driver.white_need() == :temperature_changed
}

test "a clock that has gone backward makes the reference too old" {
  driver = ready()
  white = driver.white else panic("there's a white reference")
  Instrument.now.answer_next(white.taken_at - 1us)
  expect driver.white_need() == :too_old
}

test "a blown lamp gives no reference, even when dark current fills the range" {
  var driver = ready()
  taken_at = driver.white?.taken_at
  Instrument.brightness = 0.0
  Instrument.sensor_temperature = each(25_000, 60_000)
  expect driver.take_white() fails Refusal.too_dim
  expect driver.white?.taken_at == taken_at and Instrument.lamp == :off
}

// Halves every frame after the first that nearly fills the range.
type SlippingTile { has_slipped: Bool = false }

SlippingTile is Instrument {
  forward set_lamp, set_shutter, set_exposure, temperature, now, pause

  fn read_frame(edit self, edit frame: [u16]) {
    Instrument.read_frame(edit frame)
    if @has_slipped {
      for edit count in frame { count /= 2 }
    }

    if frame.any(count => count >= 52_000) { @has_slipped = true }
  }
}

test "a tile that slips after the search gives no reference" {
  var driver = Driver.new(hardware)
  with Instrument = (SlippingTile {}) { expect driver.take_white() fails Refusal.unsteady_light }
  expect driver.white is none
}
