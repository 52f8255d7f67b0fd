import spectrometer { Refusal, Settings }
import spectrometer/instrument { Hardware, Instrument }
import spectrometer/simulator
import ./rig { Rig, count_near, gaps, ready_rig, row_of }

test "a root's curve is within half a percent of the truth, despite bad pixels and glints" {
  var kit = Rig.new()
  kit.bench.sensor_temperature = each(18_000, 50_000)
  kit.bench.defects = Map.of_pairs([(7, :stuck(65_000)), (90, :weak(0.1)), (140, :leaky(50.0))])
  kit.take_white()
  kit.bench.glint_every = each(0, 4)
  curve = kit.measure_root()
  expect curve.reflectance.size == 256 and gaps(curve) == [7, 90, 140]
  expect kit.worst_error(curve) < 50.0
}

test "a pixel that gets under 1/64 of the range from the tile has no number" {
  // The light fades gently to nothing, so that no pixel looks dead.
  var kit = Rig.new()
  kit.bench.place(wavelength => ((wavelength - 400.0) / 300.0).clamp(0.0, 1.0))
  with Instrument = edit kit.bench { kit.driver.take_white() }
  white = kit.white()
  expect white.map.all(pixel => pixel is :working)

  faint = gaps(kit.measure_root())
  expect faint.size > 5
  for i, light in white.light { expect faint.has(i) == (64 * Int(light) < 65_000 * 256) }
}

test "a curve has the root's own temperature, and the reference's exposure" {
  var kit = ready_rig()
  kit.bench.sensor_temperature = each(25_200, 23_500)
  curve = kit.measure_root()
  expect curve.temperature == kit.bench.sensor_temperature
  expect curve.exposure == kit.driver.white?.exposure
}

test "other widths and bit depths work too" {
  pixels = each(1, 2, 37)
  var kit =
    ready_rig(hardware: Hardware { ..simulator.hardware, pixels, saturation: each(4095, 65_535) })
  curve = kit.measure_root()
  expect curve.reflectance.size == pixels and gaps(curve).is_empty()
  expect kit.worst_error(curve) < 50.0
}

test "a healthy sensor has no gaps, unless its row is so short that the lamp's slope looks dead" {
  pixels = each(15..=64)
  var kit = ready_rig(hardware: row_of(pixels))
  expect gaps(kit.measure_root()) == if pixels == 15 { [0] } else { List<Int>() }
}

test "a root costs one warmup and 17 frames of lamp time, even if it needs a dark reading" {
  var kit = ready_rig()
  kit.bench.sensor_temperature += each(0, 1000)
  before = kit.bench.lamp_time
  curve = kit.measure_root()
  expect kit.bench.lamp_time - before == 1500ms + 17 * curve.exposure
}

test "the tile, a root and its dark reading each get as many frames as the settings say" {
  frames = each(1, 5, 40)
  var kit = ready_rig(Settings { frames })
  before = kit.bench.lamp_time
  kit.take_white()
  exposure = kit.white().exposure

  // That's the survey's leftover, one probe, and the average with its own leftover.
  expect kit.bench.lamp_time - before == 1500ms + 20us + (frames + 2) * exposure

  kit.bench.sensor_temperature += 1000
  (clock, lamp_time) = (kit.bench.clock, kit.bench.lamp_time)
  _ = kit.measure_root()
  expect kit.bench.lamp_time - lamp_time == 1500ms + (frames + 1) * exposure

  // The check for stuck pixels takes two frames and a leftover.
  expect kit.bench.clock - clock == 1500ms + (2 * (frames + 1) + 3) * exposure
}

test "a saturated root is given just as many spare frames as the settings say, in each try" {
  spare_frames = each(0, 3, 20)
  var kit = ready_rig(Settings { spare_frames })
  exposure = kit.white().exposure
  before = kit.bench.lamp_time
  kit.bench.glint_every = 1
  expect kit.measure_root() fails Refusal.saturated

  // The second try's leftover frame has the first one's exposure.
  expect kit.bench.lamp_time - before
    == 1500ms + (spare_frames + 3) * exposure + (spare_frames + 1) * (exposure / 2)
}

test "dark current is tracked as the day warms, and old readings are reused as it cools" {
  var kit = ready_rig(Settings { max_white_drift: 30_000 })
  expect not kit.needs_a_dark(25_250)
  expect kit.needs_a_dark(40_000)
  expect kit.needs_a_dark(52_000)
  expect not kit.needs_a_dark(40_100)
  expect not kit.needs_a_dark(24_900)
}

test "a quarter of a degree takes a new dark reading only in the heat, and that's then reused" {
  start = each(i32(25_000), 40_000, 55_000)
  var kit = Rig.new()
  kit.bench.sensor_temperature = start
  kit.take_white()
  expect kit.needs_a_dark(start + 250) == (start == 55_000)
  expect not kit.needs_a_dark(start + 250)
  expect not kit.needs_a_dark(start)
}

test "a fresh reference leaves only its own dark reading" {
  var kit = ready_rig()
  kit.bench.sensor_temperature = 26_000
  kit.take_white()
  expect not kit.needs_a_dark(26_000)
  expect kit.needs_a_dark(25_000)
}

test "the table keeps just as many dark readings as the settings say" {
  dark_readings = each(1, 2, 3)
  var kit = ready_rig(Settings { dark_readings })
  expect kit.needs_a_dark(25_500)
  expect kit.needs_a_dark(25_000) == (dark_readings < 2)
  expect kit.needs_a_dark(26_000)
  expect kit.needs_a_dark(25_000) == (dark_readings < 3)
}

test "a dark reading is reused just as far away as the settings say" {
  max_dark_drift = each(0, 100, 600)
  var kit = ready_rig(Settings { max_dark_drift })
  expect not kit.needs_a_dark(i32(25_000 + max_dark_drift))
  expect kit.needs_a_dark(i32(25_001 + max_dark_drift))
}

test "a missing or stale reference is refused without lighting the lamp" {
  var kit = Rig.new()
  expect kit.measure_root() fails Refusal.needs_white(:missing)
  expect kit.bench.lamp_time == 0s

  kit.take_white()
  before = kit.bench.lamp_time
  kit.bench.sensor_temperature = each(22_999, 27_001)
  expect kit.measure_root() fails Refusal.needs_white(:temperature_changed)
  kit.bench.sensor_temperature = 25_000
  kit.bench.pass_time(10m)
  expect kit.measure_root() fails Refusal.needs_white(:too_old)
  expect kit.bench.lamp_time == before

  kit.take_white()
  expect kit.measure_root() succeeds
}

test "a reference that's refused for its temperature is good again once that comes back" {
  var kit = ready_rig()
  before = kit.bench.lamp_time
  kit.bench.sensor_temperature = 27_001
  expect kit.white_need() == :temperature_changed
  expect kit.measure(_ => 0.8) fails Refusal.needs_white(:temperature_changed)
  expect kit.bench.lamp_time == before

  kit.bench.sensor_temperature = 27_000
  expect kit.white_need() is none
  expect count_near(kit.measure(_ => 0.8).reflectance, 8000, 50) == 256
}

test "a reference that expires during the frames is refused" {
  var kit = ready_rig()
  white = kit.white()
  last_start = white.taken_at + 10m - 1500ms - 17 * white.exposure
  late = each(0us, 1us)
  kit.bench.pass_time(last_start + late - kit.bench.clock)
  if late == 0us {
    expect kit.measure_root() succeeds
  } else {
    expect kit.measure_root() fails Refusal.needs_white(:too_old)
  }
}

test "so is one whose temperature is left behind during the frames" {
  var kit = ready_rig()
  kit.bench.sensor_temperature += 1990
  kit.bench.warming_per_frame = 1
  expect kit.measure_root() fails Refusal.needs_white(:temperature_changed)
}

test "the lamp isn't lit for a reference that would expire during the warmup" {
  var kit = ready_rig()
  before = kit.bench.lamp_time
  kit.bench.pass_time(10m - 1s)
  expect kit.measure_root() fails Refusal.needs_white(:too_old)
  expect kit.bench.lamp_time == before
}

expect "{Refusal.needs_white(:too_old)}" == "the white reference is too old"
