// A root that runs out of spare frames, and is tried again at half the exposure.

import spectrometer { Driver, Refusal, Settings }
import spectrometer/instrument { Hardware }
import spectrometer/simulator
import ./change { Change }
import ./rig { Rig, count_near, fail_each_call, is_near, ready_rig }
import ./script { play, spot_after_each }

test "a glossy root gets its curve on one lighting, and the next starts at the full exposure" {
  start = ready_rig()
  var kit = copy start
  glossy = kit.measure(_ => 1.3)
  expect glossy.exposure == 8248us and count_near(glossy.reflectance, 13_000, 100) == 256
  expect kit.bench.lightings == start.bench.lightings + 1
  expect 1800ms <= kit.bench.lamp_time - start.bench.lamp_time <= 1830ms

  next = kit.measure(_ => 0.6)
  expect next.exposure == 16_497us and count_near(next.reflectance, 6000, 50) == 256
}

test "a root that doesn't saturate is read once" {
  var kit = ready_rig()
  before = kit.bench.lamp_time
  expect kit.measure(_ => 1.15).exposure == 16_497us
  expect kit.bench.lamp_time - before == 1_780_449us
}

test "a root that saturates twice is refused" {
  start = ready_rig()
  var kit = copy start
  expect kit.measure(_ => 2.5) fails Refusal.saturated
  expect kit.is_dark() and kit.bench.lightings == start.bench.lightings + 1
  expect 1740ms <= kit.bench.lamp_time - start.bench.lamp_time <= 1770ms
}

test "a root that's only glossy at some wavelengths is on the usual scale at all of them" {
  var kit = ready_rig()
  curve = kit.measure(wavelength => if wavelength < 600.0 { 0.3 } else { 1.5 })
  expect curve.exposure == 8248us
  expect is_near(curve.reflectance[25], 3000, 100) and is_near(curve.reflectance[200], 15_000, 100)
}

test "a fault in either try, or after them, puts the light out, and the root then gets its curve" {
  start = ready_rig()
  var healthy = copy start
  _ = healthy.measure(_ => 1.3)

  var faulted = fail_each_call(start, healthy, kit => kit.measure(_ => 1.3))
  for edit kit in faulted {
    expect count_near(kit.measure(_ => 1.3).reflectance, 13_000, 100) == 256
  }
}

test "there's no second try if half the exposure is under the shortest" {
  (shortest_exposure, brightness, is_allowed) =
    each((8248us, 0.97, true), (8249us, 0.97, false), (1us, 16_500.0, false))
  var kit = Rig.new(hardware: Hardware {
    ..simulator.hardware,
    shortest_exposure,
    longest_exposure: 16_497us,
  })

  kit.bench.brightness = brightness
  kit.take_white()
  expect kit.driver.white?.exposure == if shortest_exposure == 1us { 1us } else { 16_497us }
  if is_allowed {
    expect kit.measure(_ => 1.3).exposure == shortest_exposure
  } else {
    expect kit.measure(_ => 1.3) fails Refusal.saturated
  }
}

test "nor is there one if the sensor clips under the data sheet's `saturation`" {
  hardware = Hardware { ..simulator.hardware, saturation: 65_535 }
  var kit = Rig { ..Rig.new(), driver: Driver.new(hardware) }
  kit.take_white()
  curve = kit.measure(_ => 1.5)
  expect curve.exposure == kit.driver.white?.exposure
  expect is_near(curve.reflectance[136], 11_750, 50)
}

test "an odd exposure is scaled by the exact ratio, and not by two" {
  var kit = Rig.new(hardware: Hardware { ..simulator.hardware, longest_exposure: 41us })
  kit.bench.brightness = 395.0
  kit.take_white()
  curve = kit.measure(_ => 1.3)
  expect kit.driver.white?.exposure == 41us and curve.exposure == 20us
  expect count_near(curve.reflectance, 13_000, 100) == 256
}

test "a reference that goes stale during the second try is refused" {
  var kit = ready_rig()
  white = kit.white()
  if each(false, true) {
    kit.bench.pass_time(white.taken_at + 10m - 1800ms - kit.bench.clock)
    expect kit.measure(_ => 1.3) fails Refusal.needs_white(:too_old)
  } else {
    kit.bench.sensor_temperature += 1980
    kit.bench.warming_per_frame = 1
    expect kit.measure(_ => 1.3) fails Refusal.needs_white(:temperature_changed)
  }
}

test "a second try is judged too dark by its scaled numbers" {
  var kit = ready_rig()
  expect kit.measure(wavelength => if 700.0 < wavelength < 740.0 { 1.5 } else { 0.03 }) succeeds
  expect kit.measure(wavelength => if 700.0 < wavelength < 740.0 {
    1.5
  } else {
    0.01
  }) fails Refusal.root_too_dark
}

test "a second try's dark reading is kept for the next" {
  var kit = ready_rig()
  _ = kit.measure(_ => 1.3)
  before = kit.bench.clock - kit.bench.lamp_time
  _ = kit.measure(_ => 1.3)

  // That's just the check for stuck pixels, and its leftover.
  expect kit.bench.clock - kit.bench.lamp_time - before == 8248us + 2 * 16_497us
}

test "in a scan, both tries are one spot, whose curve counts like any other" {
  var kit = ready_rig()
  run = play(edit kit, spot_after_each([0.4, 1.3, 0.5, 0.01, 0.9].map(share => Change.gray(share))))
  expect run.told() == [none, none, none, none, :root_too_dark, none]
  expect run.refusals() == [none, none, none, :root_too_dark, none]
  expect run.curves().map(curve => curve.exposure) == [16_497us, 8248us, 16_497us, 16_497us]
  expect count_near(run.summary().mean, 7750, 100) == 256
  expect count_near(run.summary().spread, 9000, 150) == 256
}

test "the lamp only goes out after a glossy spot that needs a dark reading" {
  (dark_readings, lightings) = each((16, 2), (2, 2), (1, 4))
  var kit = ready_rig(Settings { dark_readings })
  run = play(edit kit, [:change(:gray(1.3)), :ready, :ready, :ready, :ready])
  expect run.curves().count(curve => count_near(curve.reflectance, 13_000, 100) == 256) == 4
  expect run.lightings == lightings
}
