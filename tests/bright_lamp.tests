// A lamp so bright that one microsecond can take the tile from too little light to too much.

import spectrometer { Refusal }
import spectrometer/instrument { Hardware }
import spectrometer/simulator
import ./meddler { Upset }
import ./rig { Rig }

fn quick_rig(brightness: F64) -> Rig {
  var kit = Rig.new(hardware: Hardware { ..simulator.hardware, shortest_exposure: 1us })
  kit.bench.brightness = brightness
  kit
}

test "light that falls between two exposures is refused for that" {
  var kit = quick_rig(each(3020.0, 3100.0, 10_000.0))
  expect kit.take_white() fails Refusal.no_suitable_exposure
  expect kit.is_dark() and kit.driver.white is none
}

test "other light gets a reference, or is too much or too little" {
  var good = quick_rig(3200.0), glaring = quick_rig(20_000.0), faint = quick_rig(0.02)
  good.take_white()
  expect good.driver.white?.exposure == 5us
  expect glaring.take_white() fails Refusal.too_bright
  expect faint.take_white() fails Refusal.too_dim
}

test "glints or one bad frame don't pass for light that no exposure suits" {
  (brightness, exposure) = each((8400.0, 2us), (5600.0, 3us), (3200.0, 5us))
  (upset, frames) = each((Upset.blank, 1), (Upset.spike(9, 62_000), 1), (Upset.spike(9, 65_000), 8))
  var kit = quick_rig(brightness)

  // The tenth frame is the second probe's.
  for frame in 10..10 + frames { kit.upsets[frame] = upset }
  kit.take_white()
  expect kit.driver.white?.exposure == exposure
}

test "nor do two spikes at one exposure, if the next shorter one has only missed once" {
  var kit = quick_rig(3200.0)
  kit.take_white()
  expect kit.driver.white?.exposure == 5us
  for frame in [8, 12] { kit.upsets[frame] = :spike(9, 62_000) }
  expect kit.take_white() succeeds
  expect kit.driver.white?.exposure == 5us
}

test "nor do glints hide it" {
  var kit = quick_rig(each(3020.0, 3100.0, 10_000.0))
  kit.bench.glint_every = each(3..12)
  expect kit.take_white() fails Refusal.no_suitable_exposure
}

expect "{Refusal.no_suitable_exposure}" == "no exposure suits this light, so dim the lamp"
