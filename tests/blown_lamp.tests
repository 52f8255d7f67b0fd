import spectrometer { Refusal }
import ./rig { Rig, gaps }

test "a blown lamp gives no curve, and the reference is still good once it shines again" {
  var kit = Rig.new()
  kit.take_white()
  kit.bench.brightness = 0.0
  expect kit.measure_root() fails Refusal
  expect kit.is_dark()
  expect kit.take_white() fails Refusal.too_dim
  expect kit.measure_root() fails Refusal

  kit.bench.brightness = 1.0
  curve = kit.measure_root()
  expect gaps(curve).is_empty() and kit.worst_error(curve) < 50.0
}
