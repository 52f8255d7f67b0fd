// Where README.md's bound of half a percentage point holds, and where it doesn't.

import spectrometer { Settings }
import spectrometer/instrument { Hardware }
import spectrometer/simulator { Simulator }
import ./rig { Rig, gaps }

// The worst error of a root that's `warmer` than its white reference, in ten-thousandths.
fn error_at(edit kit: Rig, brightness: F64, degrees: Int, warmer: Int) -> F64 {
  kit.bench.brightness = brightness
  kit.bench.sensor_temperature = i32(1000 * degrees - warmer)
  kit.take_white()
  kit.bench.sensor_temperature = i32(1000 * degrees)
  curve = kit.measure_root()
  kit.worst_error(curve)
}

test "a curve is within half a point up to 40 °C, and 7 °C less for each halving of the light" {
  (brightness, limit) = each((60.0, 40), (1.0, 40), (0.5, 33), (0.25, 26), (0.0625, 12))
  var kit = Rig { ..Rig.new(), bench: Simulator.new(seed: each(0..3)) }

  // At 250 the reference's dark reading is still reused, which is the worst case.
  warmer = each(0, 250, -250, 2000, -2000)
  expect error_at(edit kit, brightness, each(limit, limit - 20), warmer) < 50.0
}

test "beyond that, a reused dark reading costs more, unless `max_dark_drift` is lowered" {
  (brightness, degrees, low, high) = each((1.0, 55, 55.0, 80.0), (0.1, 45, 200.0, 240.0))
  var usual = Rig.new(), strict = Rig.new(Settings { max_dark_drift: 10 })
  expect low < error_at(edit usual, brightness, degrees, 250) < high
  expect error_at(edit strict, brightness, degrees, each(10, 250)) < 50.0
}

test "heat and a dim lamp together leave a whole curve within one point" {
  var kit = Rig.new()
  kit.bench.brightness = 0.05
  kit.bench.sensor_temperature = 55_000
  kit.take_white()
  for temperature in [i32(55_250), 54_750, 53_000] {
    kit.bench.sensor_temperature = temperature
    curve = kit.measure_root()
    expect gaps(curve).is_empty() and kit.worst_error(curve) < 100.0
  }
}

test "a curve is within one point from 10 to 55 °C, however near the last dark reading was" {
  var kit = Rig.new(hardware: Hardware { ..simulator.hardware, pixels: 40 })
  kit.bench.brightness = each(0.05, 0.1, 0.3, 1.0, 800.0)
  start = 1000 * each(10, 25, 35, 45, 50, 55)
  kit.bench.sensor_temperature = i32(start)
  kit.take_white()

  // The steps grow, so that both the reference's reading and later ones are tried at each distance.
  sign = each(1, -1)
  for step in 0..=20 {
    kit.bench.sensor_temperature = i32(start + sign * step.pow(3) / 4)
    curve = kit.measure_root()
    expect gaps(curve).is_empty() and kit.worst_error(curve) < 100.0
  }
}
