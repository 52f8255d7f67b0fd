// A pixel that sticks for good partway through a call, and so spoils the levels that it's judged
// by.

import ./script { play }
import ./rig { Rig, gaps, ready_rig }

test "a pixel that sticks after any frame of a reference has no number in later calls" {
  (pixel, level) = each((25, 9000), (25, 5000), (136, 25_000))
  var kit = Rig.new()
  kit.upsets[each(1..=48)] = :stick(pixel, u16(level))
  kit.take_white()
  for temperature in [i32(25_000), 26_500] {
    kit.bench.sensor_temperature = temperature
    curve = kit.measure_root()
    expect gaps(curve) == [pixel] and kit.worst_error(curve) < 50.0
  }

  summary = play(edit kit, [:ready, :ready]).summary()
  expect summary.mean[pixel] is none and summary.spread[pixel] is none
}

test "nor has one that sticks after any frame of a root that takes a dark reading" {
  var kit = ready_rig()
  kit.bench.sensor_temperature = 26_000
  kit.upsets[each(1..=37)] = :stick(25, 3800)
  _ = kit.measure_root()
  curve = kit.measure_root()
  expect gaps(curve) == [25] and kit.worst_error(curve) < 50.0
}
