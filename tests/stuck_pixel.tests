// A pixel that sticks after the white reference, and so isn't in its map.

import spectrometer { Refusal }
import ./rig { Rig, gaps }

test "a pixel that sticks has no number from the first root on, and costs no lamp time" {
  var kit = Rig.new()
  kit.take_white()
  kit.bench.defects[25] = :stuck(each(9000, 0, 30_000))
  for _ in 0..2 {
    before = kit.bench.lamp_time
    curve = kit.measure_root()
    expect gaps(curve) == [25] and kit.worst_error(curve) < 50.0
    expect kit.bench.lamp_time - before < 1800ms
  }
}

test "at saturation it stops measurements until a new reference, even if it had no number" {
  var kit = Rig.new()
  kit.take_white()
  if each(false, true) {
    kit.bench.defects[25] = :stuck(9000)
    _ = kit.measure_root()
  }

  kit.bench.defects[25] = :stuck(65_000)
  expect kit.measure_root() fails Refusal.saturated
  kit.take_white()
  expect gaps(kit.measure_root()) == [25]
}

test "once it recovers, a dark reading from when it was stuck doesn't give it a wrong number" {
  var kit = Rig.new()
  kit.take_white()
  kit.bench.defects[25] = :stuck(9000)
  kit.bench.sensor_temperature = 25_500
  expect gaps(kit.measure_root()) == [25]

  kit.bench.defects.clear()
  curve = kit.measure_root()
  expect gaps(curve).all(pixel => pixel == 25) and kit.worst_error(curve) < 50.0
}
