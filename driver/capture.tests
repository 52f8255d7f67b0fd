import ../simulator { Simulator, hardware }

fn noiseless() -> Simulator {
  var bench = Simulator.new()
  bench.noise = 0.0
  bench
}

with Instrument = noiseless()

const map: List<Pixel> = List.filled(256, Pixel.working)

fn light_up() {
  Instrument.set_shutter(:open)
  Instrument.set_lamp(:on)
  Instrument.pause(1m)
}

// With no noise, an average has to equal one clean frame.
fn clean_mean(exposure: Exposure) -> List<i32> {
  var frame = List.filled(256, u16(0))
  Instrument.set_exposure(exposure)
  for _ in 0..3 { Instrument.read_frame(edit frame) }
  frame.map(count => i32(count) * 256)
}

test "the leftover frame leaves no trace in an average" {
  light_up()
  expected = clean_mean(5ms)
  _ = clean_mean(each(1ms, 15ms))
  expect average(hardware, Settings { frames: each(1, 16) }, map, 5ms).mean == expected
}

test "nor does the last frame of the sample before, at the same exposure" {
  light_up()
  expected = clean_mean(5ms)
  Instrument.place(_ => 0.2)
  _ = clean_mean(5ms)
  Instrument.place_white_tile()
  expect average(hardware, Settings {}, map, 5ms).mean == expected
}

test "saturated frames are replaced until the spares run out" {
  light_up()
  expected = clean_mean(5ms)
  Instrument.glint_every = 2
  spare_frames = each(3, 4)
  settings = Settings { frames: 4, spare_frames }
  if spare_frames == 4 {
    expect average(hardware, settings, map, 5ms).mean == expected
  } else {
    expect average(hardware, settings, map, 5ms) fails Refusal.saturated
  }
}

test "a reading says when and how it was taken" {
  light_up()
  Instrument.sensor_temperature = 31_500
  reading = average(hardware, Settings {}, map, 5ms)
  expect reading.exposure == 5ms and reading.temperature == 31_500
  expect reading.started == 1m and reading.ended == 1m + 20us + 80ms
}
