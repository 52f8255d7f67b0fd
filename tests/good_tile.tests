// A good tile under a good lamp gives a reference, despite what the driver is meant to cope with.

import spectrometer { Settings }
import spectrometer/instrument { Hardware, Instrument, Shutter }
import spectrometer/simulator
import ./rig { Rig, gaps, row_of }

test "a glint in every sixth frame doesn't keep a tile from being read, wherever it falls" {
  var kit = Rig.new(), frame = List.filled(256, u16(0))
  kit.bench.glint_every = 6
  with Instrument = edit kit.bench {
    Instrument.set_lamp(:on)
    Instrument.set_shutter(:open)
    for _ in 0..each(0..6) { Instrument.read_frame(edit frame) }
  }

  expect kit.take_white() succeeds
}

// Saturates a pixel in the first `burst` of every `period` lit frames.
type Glints { burst: Size, period: Size, position: Size, is_open: Bool = false }

Glints is Instrument {
  forward set_lamp, set_exposure, temperature, now, pause

  fn set_shutter(edit self, shutter: Shutter) {
    Instrument.set_shutter(shutter)
    @is_open = shutter is :open
  }

  fn read_frame(edit self, edit frame: [u16]) {
    Instrument.read_frame(edit frame)
    if not @is_open { return }
    if @position % @period < @burst { frame[0] = 65_000 }
    @position += 1
  }
}

test "nor do any bursts of glints that an average has the spare frames for" {
  // The shortest period puts 8 glints or fewer in any 24 frames.
  (burst, shortest_period) = each((1, 3), (2, 6), (3, 11), (4, 12), (6, 22), (8, 24))
  period = shortest_period + each(0..6)
  var kit = Rig.new(Settings { frames: 16, spare_frames: 8 }, row_of(8))

  // The search may start from an earlier exposure that's too long, right or too short.
  if each(none, some(0.1), some(1.0), some(10.0)) is some(earlier) {
    kit.bench.brightness = earlier
    kit.take_white()
    kit.bench.brightness = 1.0
  }

  with Instrument = edit kit.bench {
    with Instrument = (Glints { burst, period, position: each(0..period) }) {
      expect kit.driver.take_white() succeeds
    }
  }

  expect kit.driver.white is some(white) and 15ms < white.exposure < 18500us
}

test "a pixel that's stuck partway up doesn't keep a tile from being read on a hot day" {
  var kit = Rig.new()
  kit.bench.sensor_temperature = 43_500
  kit.bench.brightness = 0.2
  kit.bench.defects[9] = :stuck(43_000)
  expect kit.take_white() succeeds
}

test "at any count and temperature, a stuck pixel costs just its own point and a few frames" {
  hardware = Hardware { ..simulator.hardware, pixels: 20, shortest_exposure: each(1us, 20us) }
  var start = Rig.new(Settings { frames: 2 }, hardware)
  start.bench.sensor_temperature = i32(1000 * each(10..=60))
  start.bench.brightness = each(0.2, 1.0)
  var healthy = copy start
  healthy.take_white()
  exposure = healthy.white().exposure

  for count in 0..=65_000 by 2500 {
    var kit = copy start
    kit.bench.defects[3] = :stuck(u16(count))
    expect kit.take_white() succeeds
    expect kit.bench.lamp_time <= healthy.bench.lamp_time + 3 * exposure
    expect gaps(kit.measure_root()) == [3]
  }
}
