// An odd width, so that the vector loops have a remainder.
const width = 19

test "the accumulator agrees with a plain average" (
  frames: List<[u16; width]>,
  map: [Pixel; width],
  limit: u16,
) {
  saturation = each(max(limit, 1), u16(65_535))
  var accumulator = Accumulator.new(width), kept = List<[u16; width]>()
  for frame in frames {
    var is_clean = true
    for i in 0..width {
      if map[i] is :working and frame[i] >= saturation { is_clean = false }
    }

    expect accumulator.offer(frame, map, saturation) == is_clean
    if is_clean { kept.push(frame) }
  }

  expect accumulator.frames == kept.size
  if kept.is_empty() { return }
  for i, mean in accumulator.mean() {
    expect F64(mean) == (F64(kept.sum(frame => Int(frame[i]))) * 256.0 / F64(kept.size)).round()
  }
}

test "only a working pixel at the limit keeps a frame out" {
  map = [Pixel.working, :hot, :dead]
  var accumulator = Accumulator.new(3)
  expect accumulator.offer([4094, 4095, 4095], map, 4095)
  expect not accumulator.offer([4095, 0, 0], map, 4095)
  expect accumulator.offer([1, 1, 1], map, 4095)
  expect accumulator.mean() == [2047 * 256 + 128, 2048 * 256, 2048 * 256]
}

test "the most frames of the highest counts don't overflow" {
  var accumulator = Accumulator.new(2)
  for _ in 0..65_536 {
    _ = accumulator.offer([65_534, 65_535], [:working, :hot], 65_535)
  }

  expect accumulator.mean() == [65_534 * 256, 65_535 * 256]
}
