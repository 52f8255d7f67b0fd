// 1/64 of this range is 100 counts.
fn levels_agree(frames: [[u16; 3]]) -> Bool {
  map = [Pixel.working, :hot, :working]
  var span = Span.empty()
  for frame in frames { span.add(frame, map) }
  span.levels_agree(map, 6400)
}

test "levels may differ by just 1/64 of the range, with no rounding" {
  expect levels_agree([[500, 0, 900]])
  expect levels_agree([[500, 0, 900], [700, 0, 900]])
  expect not levels_agree([[500, 0, 900], [700, 0, 901]])
}

test "it's the highest and the lowest that are compared, wherever they come" {
  expect not levels_agree([
    [500, 0, 500],
    [440, 0, 440],
    [500, 0, 500],
    [560, 0, 560],
    [500, 0, 500],
  ])
}

test "a faulty pixel has no part in a level" {
  expect levels_agree([[500, 0, 500], [500, 6400, 500]])
}
