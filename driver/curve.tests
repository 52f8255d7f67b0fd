const same = Exposures { root: 5ms, white: 5ms }

fn plain_ratio(root: i32, white: i32) -> Int { ratio(root, white, same) }

test plain_ratio {
  1, 3          => 3333
  2, 3          => 6667
  -2, 3         => -6667
  11, 10        => 11_000
  16_776_960, 1 => 167_769_600_000
}

test ratio {
  1, 3, Exposures { root: 5ms, white: 10ms }                => 6667
  -1, 3, Exposures { root: 5ms, white: 10ms }               => -6667
  1, 1, Exposures { root: 20us, white: 41us }               => 20_500
  1, 1, Exposures { root: 8248us, white: 16_497us }         => 20_001
  16_776_960, 16_776_960, Exposures { root: 1h, white: 2h } => 20_000
}

test "a faulty, stuck or faintly lit pixel has no reflectance" {
  map = [Pixel.working, :working, :working, :hot, :dead, :working]
  stuck = [false, false, false, false, false, true]
  expect reflectance([5; 6], [10, 9, 0, 10, 10, 10], same, map, stuck, 10)
    == [some(5000), none, none, none, none, none]
}

test is_too_dark {
  [some(199), some(-5), some(200)] => true
  [some(199), some(200)]           => false
  [some(199), none, none]          => true
  [some(200), none, none]          => false
  [none]                           => false
}
