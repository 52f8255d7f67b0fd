test "the peak is the highest count of the working pixels" (row: List<(u16, Pixel)>) {
  working = row.filter(pixel => pixel.1 is :working).map(pixel => pixel.0)
  expect peak(row.map(pixel => pixel.0), row.map(pixel => pixel.1)) == (working.max() else 0)
}

test map_hot {
  [100, 100, 100, 300, 301], 6400 => [:working, :working, :working, :working, :hot]
  [0, 0, 0, 100, 6400], 6400      => [:working, :working, :working, :working, :hot]
  [900], 6400                     => [:working]
}

fn dead_pixels(light: [i32], hot: [Int]) -> List<Int> {
  var map = List.filled_by(light.size, i => if hot.has(i) { Pixel.hot } else { Pixel.working })
  mark_dead(edit map, light, 10)
  List.filled_by(map.size, i => Int(i)).filter(i => map[i] is :dead)
}

test dead_pixels {
  [100, 100, 49, 100, 50, 100], [] => [2]
  [0, 100, 100, 100, 100, -3], []  => [0, 5]
  [90, 90, 90, 90, 0, 0, 0, 0, 90, 90, 90, 90], [] => [4, 5, 6, 7]
  [0, 0, 0, 100], [0, 1]           => [2]
  [0], []                          => []
}

test "neither faint light nor the edge of a filter makes a pixel dead" {
  expect dead_pixels([9, 9, 0, 9, 9], []).is_empty()
  expect dead_pixels([0, 0, 0, 0, 0, 90, 90, 90, 90, 90], []).is_empty()
}
