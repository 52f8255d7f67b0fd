import ../instrument { Exposure, Instrument, Shutter, Temperature }
import ../simulator { Simulator, hardware }

fn reading(temperature: Temperature, exposure: Exposure = 5ms) -> Reading {
  Reading { mean: [], exposure, temperature, started: 0s, ended: 0s, levels_agree: true }
}

fn found(temperature: Temperature, exposure: Exposure) -> Size? {
  readings = [reading(30_000), reading(29_800), reading(30_100, 6ms), reading(-500)]
  DarkTable { readings }.find(Conditions { exposure, temperature }, 250)
}

test found {
  30_250, 5ms => 0
  30_251, 5ms => none
  29_901, 5ms => 0
  29_900, 5ms => 1
  29_550, 5ms => 1
  29_549, 5ms => none
  30_000, 6ms => 2
  30_000, 7ms => none
  -400, 5ms   => 3
}

expect DarkTable.new().find(Conditions.of(reading(0)), 250) is none

test "a full table forgets its oldest reading" {
  var darks = DarkTable.new()
  for temperature in [i32(3), 1, 2] { _ = darks.store(reading(temperature), 2) }
  expect darks.readings.map(dark => dark.temperature) == [1, 2]
}

const map: List<Pixel> = List.filled(256, Pixel.working)

test "a dark reading is dark, even if the lamp was on" with Instrument = Simulator.new() {
  Instrument.set_lamp(:on)
  Instrument.set_shutter(:open)
  dark = take_for(reading(25_000), hardware, Settings {}, map)
  expect dark.mean.all(count => count < 1600 * 256)
}

// Daylight gets in whenever the shutter is open, whatever the lamp does.
type Daylight { shutter: Shutter = :open }

Daylight is Instrument {
  forward set_lamp, set_exposure, temperature, now, pause

  fn set_shutter(edit self, shutter: Shutter) { @shutter = shutter }

  fn read_frame(self, edit frame: [u16]) {
    frame.fill(if @shutter is :open { 9000 } else { 100 })
  }
}

test "it's taken behind the closed shutter" with Instrument = Simulator.new() {
  dark = with Instrument = (Daylight {}) { take_for(reading(25_000), hardware, Settings {}, map) }
  expect dark.mean.all(count => count == 100 * 256)
}

test "it's refused if the temperature has moved on" with Instrument = Simulator.new() {
  Instrument.warming_per_frame = each(15, -15)
  expect take_for(reading(25_000), hardware, Settings {}, map) fails Refusal.unsteady_temperature
}
