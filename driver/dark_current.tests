test growth {
  -5000           => 7000
  0               => 7000
  250             => 7250
  7000            => 14_000
  17_500          => 42_000
  Int.max_value() => 117_440_512_000
}

test "growth is never less than a doubling every 7 °C, and at most 7% more" {
  for warming in 0..100_000 by 53 {
    exact = 2.0.pow(F64(warming) / 7000.0)
    expect exact <= F64(growth(warming)) / F64(no_growth) <= 1.07 * exact
  }
}

test harmless_drift {
  100, 0                           => 1750
  100, -7000                       => 1750
  100, 7000                        => 875
  50_000, 0                        => 3
  1, 0                             => 7000
  Int.max_value(), Int.max_value() => 0
}
