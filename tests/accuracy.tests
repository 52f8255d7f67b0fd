// README.md's bounds of half a percentage point and of one, and the dark readings that they take.

import spectrometer { Settings }
import spectrometer/instrument { Fault, Hardware }
import spectrometer/simulator { Simulator }
import ./change { Change }
import ./rig { Rig, count_near, dim_rig, gaps, is_near, row_of }
import ./script { play, spot_after_each }

// The worst error of a root that's `warmer` than its white reference, in ten-thousandths.
fn error_at(edit kit: Rig, brightness: F64, degrees: Int, warmer: Int) -> F64 {
  kit.bench.brightness = brightness
  kit.bench.sensor_temperature = i32(1000 * degrees - warmer)
  kit.take_white()
  kit.bench.sensor_temperature = i32(1000 * degrees)
  curve = kit.measure_root()
  kit.worst_error(curve)
}

test "a curve is within half a point up to 40 °C, and 7 °C less for each halving of the light" {
  (brightness, limit) = each((60.0, 40), (1.0, 40), (0.5, 33), (0.25, 26), (0.0625, 12))
  var kit = Rig { ..Rig.new(), bench: Simulator.new(seed: each(0..3)) }

  // At 250 the reference's dark reading is still reused, which is the worst case.
  warmer = each(0, 250, -250, 2000, -2000)
  expect error_at(edit kit, brightness, each(limit, limit - 20), warmer) < 50.0
}

test "so is one with either heat or a dim lamp, whether or not `max_dark_drift` is lowered" {
  (brightness, degrees) = each((1.0, 55), (0.1, 45))
  var usual = Rig.new(), strict = Rig.new(Settings { max_dark_drift: 10 })
  expect error_at(edit usual, brightness, degrees, 250) < 50.0
  expect error_at(edit strict, brightness, degrees, each(10, 250)) < 50.0
}

// A sample of 115%, a degree above its reference, with a dark reading from 0.25 °C below.
fn hard_case(seed: Int, brightness: F64, white_temperature: i32) -> List<Int?> {
  var kit = Rig { ..Rig.new(), bench: Simulator.new(seed: seed) }
  kit.bench.brightness = brightness
  kit.bench.sensor_temperature = white_temperature
  kit.take_white()
  kit.bench.sensor_temperature += 750
  _ = kit.measure(_ => 1.15)
  kit.bench.sensor_temperature += 250
  kit.measure(_ => 1.15).reflectance
}

test "noise can take a number just past half a point" {
  expect hard_case(4845, 1.0, 39_000)[4] == 11_559
}

test "but 99 curves in 100 are within it, and the rest aren't far out" {
  set_time_limit(120s)
  curves = List.filled_by(500, seed => hard_case(seed, 0.25, 25_000))
  expect curves.count(points => count_near(points, 11_500, 50) == 256) >= 495
  expect curves.all(points => count_near(points, 11_500, 100) == 256)
}

test "heat and a dim lamp together leave a whole curve within one point" {
  var kit = dim_rig(55_000)
  kit.take_white()
  for temperature in [i32(55_250), 54_750, 53_000] {
    kit.bench.sensor_temperature = temperature
    curve = kit.measure_root()
    expect gaps(curve).is_empty() and kit.worst_error(curve) < 100.0
  }
}

test "a curve is within one point from 10 to 55 °C, however near the last dark reading was" {
  var kit = Rig.new(hardware: row_of(40))
  kit.bench.brightness = each(0.05, 0.1, 0.3, 1.0, 800.0)
  start = 1000 * each(10, 25, 35, 45, 50, 55)
  kit.bench.sensor_temperature = i32(start)
  kit.take_white()

  // The steps grow, so that both the reference's reading and later ones are tried at each distance.
  sign = each(1, -1)
  for step in 0..=20 {
    kit.bench.sensor_temperature = i32(start + sign * step.pow(3) / 4)
    curve = kit.measure_root()
    expect gaps(curve).is_empty() and kit.worst_error(curve) < 100.0
  }
}

test "so is each spot of a scan, however far the temperature moves between them" {
  var kit = Rig.new(hardware: row_of(40))
  (brightness, start, bound) =
    each((1.0, 40_000, 50.0), (0.05, 10_000, 100.0), (0.05, 55_000, 100.0))
  kit.bench.brightness = brightness
  kit.bench.sensor_temperature = i32(start)
  kit.take_white()
  sign = each(1, -1)
  temperatures = List.filled_by(21, step => i32(start + sign * step.pow(3) / 4))
  curves = play(edit kit, spot_after_each(temperatures.map(next => Change.move_to(next)))).curves()
  expect curves.count(curve => gaps(curve).is_empty() and kit.worst_error(curve) < bound) == 21
}

test "and where even the shortest exposure is full of dark current" {
  hardware = Hardware { ..simulator.hardware, pixels: 40, shortest_exposure: each(80ms, 150ms) }
  var kit = dim_rig(55_000, hardware: hardware)
  kit.take_white()
  kit.bench.sensor_temperature += each(3, 7, 22, 250, -2000)
  curve = kit.measure_root()
  expect gaps(curve).is_empty() and kit.worst_error(curve) < 100.0
}

test "a root isn't refused because the temperature ran away from an extra dark reading" {
  var kit = dim_rig(55_000, Settings { dark_readings: each(1, 16) })
  kit.take_white()

  // The root ends 0.01 °C from the reference, and the new dark reading 0.17 or 0.34 °C beyond that.
  per_frame = each(i32(10), 20)
  kit.bench.sensor_temperature = 55_010 - 17 * per_frame
  kit.bench.warming_per_frame = per_frame
  expect gaps(kit.measure_root()).is_empty()
}

test "a fault during an extra dark reading is still reported" {
  var kit = dim_rig(55_000)
  kit.take_white()
  kit.bench.sensor_temperature = 55_100
  call = kit.bench.calls + 35
  kit.bench.failing_calls = [call]
  expect kit.measure_root() fails Fault { code: call }
  expect kit.is_dark()
}

test "a second try is within twice those bounds, and loses no healthy pixel" {
  (brightness, start, shortest_exposure, bound) = each(
    (60.0, 38_000, 20us, 100),
    (1.0, 38_000, 20us, 100),
    (0.25, 24_000, 20us, 100),
    (0.05, 10_000, 20us, 200),
    (0.05, 55_000, 20us, 200),
    (0.05, 55_000, 88ms, 200),  // That's nearly the halved exposure, and is full of dark current.
    (390.0, 55_000, 20us, 200),
  )

  var kit = Rig.new(hardware: Hardware { ..simulator.hardware, pixels: 40, shortest_exposure })
  kit.bench.brightness = brightness
  kit.bench.sensor_temperature = i32(start)
  kit.take_white()
  exposure = kit.white().exposure
  (percent, sign) = (each(160, 220), each(1, -1))
  for step in 0..=20 {
    kit.bench.sensor_temperature = i32(start + sign * step.pow(3) / 4)
    curve = kit.measure(_ => F64(percent) / 100.0)
    expect curve.exposure == exposure / 2
    expect curve.reflectance.all(point => is_near(point, 100 * percent, bound))
  }
}
