// A white reference has to last for at least one root.

import spectrometer { Refusal, Settings }
import spectrometer/instrument { Instrument }
import ./rig { Rig }

test "a reference of 20,000 frames is refused before it burns the lamp" {
  var kit = Rig.new(Settings { frames: 20_000 })
  expect kit.take_white() fails Refusal
  expect kit.bench.lamp_time < 3s and kit.is_dark()
  with Instrument = edit kit.bench { expect kit.driver.white_need() == :missing }
}

test "a reference that may be 2 s old is refused, and one that may be 3 s old lasts for a root" {
  var brief = Rig.new(Settings { max_white_age: 2s })
  var longer = Rig.new(Settings { max_white_age: 3s })
  expect brief.take_white() fails Refusal
  longer.take_white()
  expect longer.measure_root() succeeds
}
