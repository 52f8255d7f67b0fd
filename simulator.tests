fn quiet() -> Simulator {
  var simulator = Simulator.new()
  simulator.noise = 0.0
  simulator
}

with Instrument, Bench = quiet()

// Reads a frame, and returns the count of a pixel near the lamp's peak.
fn next_count(pixel: Size = 128) -> Int {
  var frame = List.filled(256, u16(0))
  Instrument.read_frame(edit frame)
  frame[pixel]
}

fn settled_count(pixel: Size = 128) -> Int {
  _ = next_count()
  next_count(pixel)
}

fn light_up() {
  Instrument.set_exposure(10ms)
  Instrument.set_shutter(:open)
  Instrument.set_lamp(:on)
}

test "the first frame after an exposure change is a leftover" {
  light_up()
  Instrument.pause(10s)
  before = settled_count()
  Instrument.set_exposure(1ms)
  expect next_count() == before
  expect next_count() < before / 5
}

test "the lamp is dim until it has warmed up, and only its time on is counted" {
  light_up()
  cold = settled_count()
  Instrument.pause(1500ms)
  expect settled_count() > cold * 3 / 2
  Instrument.set_lamp(:off)
  Instrument.pause(1h)
  expect Instrument.lamp_time == 1530ms + 20us
}

test "dark current doubles every 7 degrees" {
  offset = settled_count()
  Instrument.set_exposure(500ms)
  cool = settled_count() - offset
  Instrument.sensor_temperature = 32_000
  expect cool > 1000 and (settled_count() - offset - 2 * cool).abs() <= 2
}

test "bad pixels and glints show in a frame" {
  Instrument.defects = Map.of_pairs([(1, :stuck(77)), (2, :leaky(2000.0)), (130, :weak(0.0))])
  Instrument.glint_every = 1
  light_up()
  expect settled_count(1) == 77
  expect settled_count(2) == 65_000
  expect settled_count(130) < 1600
  expect settled_count(128) == 65_000
}

test "a chosen call fails" {
  Instrument.failing_calls = [2]
  Instrument.set_lamp(:on)
  expect Instrument.set_lamp(:off) fails Fault { code: 2 }
  expect Instrument.lamp == :on
}

test "a lighting is only counted if the lamp was off" {
  for lamp in [Lamp.on, :on, :off, :off, :on] { Instrument.set_lamp(lamp) }
  expect Instrument.lightings == 2
}

test "an operator changes the sample, the temperature and the faulty pixels" {
  light_up()
  Instrument.pause(10s)
  tile = settled_count()
  place(_ => 0.25)
  expect next_count() == tile
  root = next_count()
  expect tile / 4 < root < tile / 3

  Bench.set_defect(128, :stuck(77))
  expect settled_count() == 77
  Bench.set_defect(128, none)
  expect settled_count() == root

  Bench.set_temperature(31_000)
  expect Instrument.temperature() == 31_000
}
