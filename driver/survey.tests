import ../simulator { Simulator, hardware }

with Instrument = Simulator.new()

fn hot_pixels() -> List<Int> {
  map = map_hot_pixels(hardware).map
  List.filled_by(map.size, i => Int(i)).filter(i => map[i] is :hot)
}

test "just the stuck and leaky pixels are hot, at any temperature, and the lamp stays off" {
  Instrument.sensor_temperature = each(15_000, 30_000, 45_000, 60_000)
  Instrument.defects = Map.of_pairs([(0, :stuck(65_000)), (9, :leaky(20.0)), (255, :stuck(50_000))])
  expect hot_pixels() == [0, 9, 255]
  expect Instrument.lamp_time == 0s
}

test "a sensor that's flooded in the dark is refused, and not mapped as all hot" {
  Instrument.sensor_temperature = 170_000
  expect hot_pixels() fails Refusal.not_dark
}

type CosmicRay { frames_until: Int }

CosmicRay is Instrument {
  forward set_lamp, set_shutter, set_exposure, temperature, now, pause

  fn read_frame(edit self, edit frame: [u16]) {
    Instrument.read_frame(edit frame)
    if @frames_until == 0 { frame[40] = 65_000 }
    @frames_until -= 1
  }
}

test "one cosmic ray doesn't make a pixel hot" {
  frames_until = each(0..6)
  with Instrument = (CosmicRay { frames_until }) { expect hot_pixels().is_empty() }
}
