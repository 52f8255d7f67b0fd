// A white reference has to last for at least one root.

import spectrometer { Refusal, Settings }
import ./rig { Rig }

test "a reference of 20,000 frames is refused before it burns the lamp" {
  var kit = Rig.new(Settings { frames: 20_000 })
  expect kit.take_white() fails Refusal.white_cannot_last
  expect kit.bench.lamp_time < 3s and kit.is_dark()
  expect kit.white_need() == :missing
}

test "a reference that may be 2 s old is refused, and one that may be 3 s old lasts for a root" {
  var brief = Rig.new(Settings { max_white_age: 2s })
  var longer = Rig.new(Settings { max_white_age: 3s })
  expect brief.take_white() fails Refusal.white_cannot_last
  longer.take_white()
  expect longer.measure_root() succeeds
}

test "it's refused just when `white_need` would call it too old, to the microsecond" {
  frames = each(1, 16)
  var roomy = Rig.new(Settings { frames })
  roomy.bench.glint_every = each(0, 5)
  bench = roomy.bench
  roomy.take_white()
  white = roomy.white()
  age = roomy.bench.clock + 1500ms + frames * white.exposure - white.taken_at

  var enough = Rig { ..Rig.new(Settings { frames, max_white_age: age }), bench }
  enough.take_white()
  expect enough.white_need() is none

  var short = Rig { ..Rig.new(Settings { frames, max_white_age: age - 1us }), bench }
  expect short.take_white() fails Refusal.white_cannot_last
  expect short.driver.white is none and short.is_dark()
}

expect "{Refusal.white_cannot_last}".contains("use fewer frames, or allow a greater age")
