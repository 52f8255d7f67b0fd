// A lamp so bright that one microsecond can take the tile from too little light to too much.

import spectrometer { Refusal }
import spectrometer/instrument { Hardware }
import spectrometer/simulator
import ./rig { Rig }

fn quick_rig(brightness: F64) -> Rig {
  var kit = Rig.new(hardware: Hardware { ..simulator.hardware, shortest_exposure: 1us })
  kit.bench.brightness = brightness
  kit
}

test "light that falls between two exposures is refused for that" {
  var kit = quick_rig(each(3020.0, 3100.0, 10_000.0))
  expect kit.take_white() fails Refusal.no_suitable_exposure
  expect kit.is_dark() and kit.driver.white is none
}

test "other light gets a reference, or is too much or too little" {
  var good = quick_rig(3200.0), glaring = quick_rig(20_000.0), faint = quick_rig(0.02)
  good.take_white()
  expect good.driver.white?.exposure == 5us
  expect glaring.take_white() fails Refusal.too_bright
  expect faint.take_white() fails Refusal.too_dim
}

expect "{Refusal.no_suitable_exposure}" == "no exposure suits this light, so dim the lamp"
