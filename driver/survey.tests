import ../simulator { Bench, Simulator, hardware }
import ../tests/meddler { Meddler, Upsets }

with Instrument, Bench = Simulator.new()

fn hot_pixels() -> List<Int> {
  map = run(hardware).map
  List.filled_by(map.size, i => Int(i)).filter(i => map[i] is :hot)
}

test "just the stuck and leaky pixels are hot, at any temperature, and the lamp stays off" {
  Instrument.sensor_temperature = each(15_000, 30_000, 45_000, 60_000)
  Instrument.defects = Map.of_pairs([(0, :stuck(65_000)), (9, :leaky(20.0)), (255, :stuck(50_000))])
  expect hot_pixels() == [0, 9, 255]
  expect Instrument.lamp_time == 0s
}

test "a sensor that's flooded in the dark is refused, and not mapped as all hot" {
  Instrument.sensor_temperature = 170_000
  expect hot_pixels() fails Refusal.not_dark
}

test "one cosmic ray doesn't make a pixel hot" {
  upsets: Upsets = Map.of_pairs([(each(1..=6), :spike(40, 65_000))])
  with Instrument = (Meddler { upsets }) { expect hot_pixels().is_empty() }
}
