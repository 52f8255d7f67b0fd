import ../simulator { Simulator, hardware }
import ./darks
import ./white_tile

fn jumps(earlier: i32, later: i32, warmer: Temperature) -> Bool {
  has_jumped(earlier, later, Leeway.between(25_000, 25_000 + warmer, 0), 400)
}

test jumps {
  1000, 1400, 0     => false
  1000, 1401, 0     => true
  1000, 600, 0      => false
  1000, 599, 0      => true
  1000, 2400, 7000  => false
  1000, 2401, 7000  => true
  1000, 599, 7000   => true
  1000, 300, -7000  => false
  1000, 299, -7000  => true
  1000, 1401, -7000 => true
  401, 0, -60_000   => true
}

test "a dark reading at half the exposure shows just the pixels that stuck"
    with Instrument = Simulator.new() {
  // Dark counts are about 23,000 here, and 12,000 at half the exposure.
  Instrument.brightness = 0.05
  Instrument.sensor_temperature = 55_000
  (white, _) = white_tile.take_reference(hardware, Settings {}, 1ms)

  // Each pixel sticks at what would be its proper count at the other exposure.
  Instrument.defects[7] = :stuck(u16(white.dark[7] / 256))
  dark = darks.take_at(white.exposure / 2, hardware, Settings {}, white.map)
  Instrument.defects.clear()
  Instrument.defects[9] = :stuck(u16(dark.mean[9] / 256))

  stuck = find(dark, check(white, hardware), white, hardware, Settings {})
  expect stuck == List.filled_by(256, pixel => pixel is 7 | 9)
}
