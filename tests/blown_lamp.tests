import spectrometer { Refusal }
import ./rig { count_near, gaps, ready_rig }

test "a blown lamp gives no curve, and the reference is still good once it shines again" {
  var kit = ready_rig()
  kit.bench.brightness = 0.0
  expect kit.measure_root() fails Refusal.root_too_dark
  expect kit.is_dark()
  expect kit.take_white() fails Refusal.too_dim
  expect kit.measure_root() fails Refusal.root_too_dark

  kit.bench.brightness = 1.0
  curve = kit.measure_root()
  expect gaps(curve).is_empty() and kit.worst_error(curve) < 50.0
}

test "a refused reference leaves the old one in use, even if the lamp has dimmed" {
  var kit = ready_rig()
  kit.bench.brightness = 0.027
  expect kit.take_white() fails Refusal.too_dim
  expect kit.white_need() is none
  curve = kit.measure(_ => 0.8)
  expect curve.exposure == 16_497us and count_near(curve.reflectance, 216, 25) == 256
}

test "a sample that reflects 1% is refused, and one that reflects 3% is measured" {
  var kit = ready_rig()
  expect kit.measure(_ => 0.01) fails Refusal.root_too_dark
  expect kit.is_dark()

  expect count_near(kit.measure(_ => 0.03).reflectance, 300, 50) == 256
}

expect "{Refusal.root_too_dark}".contains("check the lamp, and that a root covers the window")
