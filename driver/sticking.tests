// The margin is 400 on this sensor.
fn jumps(earlier: i32, later: i32, warmer: Temperature) -> Bool {
  has_jumped(earlier, later, Leeway.new(25_000, 25_000 + warmer, 0), 100)
}

test jumps {
  1000, 1400, 0     => false
  1000, 1401, 0     => true
  1000, 600, 0      => false
  1000, 599, 0      => true
  1000, 2400, 7000  => false
  1000, 2401, 7000  => true
  1000, 599, 7000   => true
  1000, 300, -7000  => false
  1000, 299, -7000  => true
  1000, 1401, -7000 => true
  401, 0, -60_000   => true
}
