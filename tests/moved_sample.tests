// A tile or a root whose frames don't agree, as it moved or one was blank.

import spectrometer { Refusal }
import ./rig { Rig, count_near, gaps, ready_rig }
import ./script { play, spot_after_each }

test "a root that's lifted during its frames is refused" {
  var kit = ready_rig()
  kit.upsets[8] = :change(:gray(0.0))
  expect kit.measure_root() fails Refusal.unsteady_root
}

expect "{Refusal.unsteady_root}".contains("hold it still and try again")

test "a sample that drops by under 1/64 of the range is averaged" {
  var kit = ready_rig()
  kit.upsets[8] = :change(:gray(0.78))
  expect count_near(kit.measure(_ => 0.8).reflectance, 7900, 50) == 256
}

test "one that drops further, or has a blank frame, is refused with no second try" {
  start = ready_rig()
  var kit = copy start
  if each(false, true) {
    kit.upsets[5] = :blank
  } else {
    kit.upsets[8] = :change(:gray(each(0.76, 0.0)))
  }

  expect kit.measure(_ => 0.8) fails Refusal.unsteady_root
  expect kit.is_dark() and kit.bench.lightings == start.bench.lightings + 1
  expect kit.bench.lamp_time - start.bench.lamp_time <= 1_780_449us
  expect count_near(kit.measure(_ => 0.8).reflectance, 8000, 50) == 256
}

test "a tile that tilts, or has a blank frame, is refused, and any old reference is kept" {
  var kit = if each(false, true) { ready_rig() } else { Rig.new() }
  taken_at = kit.driver.white?.taken_at
  if each(false, true) { kit.upsets[25] = :blank } else { kit.upsets[21] = :change(:gray(0.8)) }
  expect kit.take_white() fails Refusal.unsteady_light
  expect kit.is_dark() and kit.driver.white?.taken_at == taken_at
}

test "a root that moves during its second try is refused" {
  var kit = ready_rig()
  kit.upsets[18] = :change(:gray(1.0))
  expect kit.measure(_ => 1.3) fails Refusal.unsteady_root

  steady = kit.measure(_ => 1.3)
  expect steady.exposure == 8248us and count_near(steady.reflectance, 13_000, 100) == 256
}

test "a root that moves in its first try, and also runs out of spares, gets its second" {
  var kit = ready_rig()
  kit.upsets = Map.of_pairs([(4, :change(:gray(0.4))), (8, :change(:gray(1.3)))])
  curve = kit.measure(_ => 0.8)
  expect curve.exposure == 8248us and count_near(curve.reflectance, 13_000, 100) == 256
}

test "a spot that moves is refused like any other, and the scan goes on" {
  var kit = ready_rig()
  kit.upsets[17 + 8] = :change(:gray(0.0))
  run = play(edit kit, spot_after_each([:gray(0.4), :gray(0.6), :gray(0.5)]))
  expect run.refusals() == [none, :unsteady_root, none]
  expect run.told() == [none, none, :unsteady_root, none] and run.lightings == 1
  expect count_near(run.summary().mean, 4500, 50) == 256
  expect count_near(run.summary().spread, 1000, 100) == 256
}

test "a blank frame is refused just if it's in the last try's average" {
  // At 26 °C, the root takes a dark reading of its own.
  var start = ready_rig()
  start.bench.sensor_temperature = 26_000
  (share, first_judged) = each((0.8, 2), (1.3, 12))
  for frame in 1..=50 {
    var kit = copy start
    kit.upsets[frame] = :blank
    if first_judged <= frame < first_judged + 16 {
      expect kit.measure(_ => share) fails Refusal.unsteady_root
    } else if frame - first_judged is 34 | 35 {
      // In the check for stuck pixels, it makes them all look stuck at zero.
      expect kit.measure(_ => share) fails Refusal.no_usable_pixels
    } else {
      expect kit.measure(_ => share) succeeds
    }
  }
}

test "or in the tile's" {
  var kit = Rig.new()
  frame = each(1..=48)
  kit.upsets[frame] = :blank
  if 16 <= frame <= 31 {
    expect kit.take_white() fails Refusal.unsteady_light
  } else {
    kit.take_white()
    expect gaps(kit.measure_root()).is_empty()
  }
}

test "a root that moves while its reference goes stale is refused for the reference" {
  var kit = ready_rig()
  kit.upsets = Map.of_pairs([(8, :change(:gray(0.0))), (9, :change(:move_to(28_000)))])
  if each(false, true) {
    expect play(edit kit, [:ready, :ready]).refusals() == [:needs_white(:temperature_changed)]
  } else {
    expect kit.measure_root() fails Refusal.needs_white(:temperature_changed)
  }
}
