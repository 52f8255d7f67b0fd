import spectrometer { Refusal, Settings }
import spectrometer/instrument { Fault, Instrument }
import spectrometer/operator { Operator }
import ./change { Change }
import ./rig { Rig, count_near, dim_rig, gaps, is_near, ready_rig }
import ./script { Step, play, spot_after_each }

test "five spots share one warmup, even if they need a new dark reading, and are summed up" {
  var kit = ready_rig()
  kit.bench.sensor_temperature = each(25_000, 26_000)
  amounts = [0.6, 0.7, 0.8, 0.9, 1.0]
  run = play(edit kit, spot_after_each(amounts.map(amount => Change.carotene(amount))))
  expect run.curves().size == 5 and run.scan.ending == :done
  for i, curve in run.curves() {
    expect gaps(curve).is_empty() and kit.worst_error(curve, amounts[i]) < 50.0
  }

  expect is_near(run.summary().mean[25], 3520, 50) and is_near(run.summary().spread[25], 2240, 100)
  expect run.lightings == 1 and 2900ms <= run.lamp_time <= 3s
}

test "the lamp is first lit at \"ready\", and goes out at the idle limit" {
  (settings, before, between, lightings, least) = each(
    (Settings {}, 50, 5, 1, 2500ms),
    (Settings {}, 0, 14, 1, 3400ms),
    (Settings {}, 0, 15, 2, 5s),
    (Settings {}, 50, 30, 2, 5s),
    (Settings { idle_limit: 0s }, 0, 0, 2, 3500ms),
  )

  var kit = ready_rig(settings)
  run = play(edit kit, [:not_yet(before), :ready, :not_yet(between), :ready])
  expect run.curves().count(curve => kit.worst_error(curve) < 50.0) == 2
  expect run.lightings == lightings and least <= run.lamp_time <= least + 100ms
}

test "the caller hears of a refused spot, which doesn't end the scan or enter its summary" {
  var kit = ready_rig()
  run = play(edit kit, spot_after_each([0.4, 2.5, 0.5, 0.01, 0.9].map(share => Change.gray(share))))
  expect run.refusals() == [none, :saturated, none, :root_too_dark, none]
  expect run.told() == [none, none, :saturated, none, :root_too_dark, none]
  expect run.questions.map(progress => progress.spots) == [0, 1, 2, 3, 4, 5]
  expect run.summary().mean.count(mean => is_near(mean, 6000, 50)) == 256
  expect run.summary().spread.count(spread => is_near(spread, 5000, 100)) == 256
  expect run.lightings == 1
}

test "spots stay accurate as the sensor warms, until the reference is left behind" {
  var kit = ready_rig()
  temperatures = [i32(25_500), 26_000, 26_500, 27_500]
  run = play(edit kit, spot_after_each(temperatures.map(next => Change.move_to(next))))
  expect run.refusals() == [none, none, none]
  expect run.scan.ending == :needs_white(:temperature_changed)
  curves = run.curves()
  expect curves.all(curve => gaps(curve).is_empty() and kit.worst_error(curve) < 50.0)
  for pixel, mean in run.summary().mean {
    expect mean == (curves.filter_map(curve => curve.reflectance[pixel]).sum() + 1) / 3
  }
}

test "an operator who walks away costs little lamp time, and the scan keeps its spot" {
  var kit = ready_rig()
  run = play(edit kit, [:ready, :not_yet(1_000_000)])
  expect run.scan.ending == :needs_white(:too_old) and run.lamp_time < 3400ms
  expect run.curves().map(curve => curve.reflectance) == [run.summary().mean]
  expect run.summary().spread.count(spread => spread == 0) == 256
  with Instrument = edit kit.bench {
    expect kit.driver.scan() fails Refusal.needs_white(:too_old)
    expect Operator.ask.calls.size == run.questions.size  // They were all the first scan's.
  }
}

test "\"done\" at once gives no spots, no summary and no lamp time" {
  var kit = ready_rig()
  run = play(edit kit, [])
  expect run.scan.spots.is_empty() and run.scan.summary is none and run.scan.ending == :done
  expect run.lightings == 0 and run.lamp_time == 0s
}

test "\"ready\" for ever fills the scan on one lighting, whether or not its spots are refused" {
  var kit = ready_rig()
  (sample, curves) = each((Step.change(:carotene(0.8)), 64), (Step.change(:gray(2.5)), 0))
  run = play(edit kit, [sample] + List.filled(100, Step.ready))
  expect run.scan.spots.size == 64 and run.curves().size == curves
  expect run.scan.ending == :full and run.questions.size == 64
  expect run.lightings == 1 and run.lamp_time < 19_500ms
}

test "a fault in a frame of the second spot fails the scan, and the next one works" {
  var kit = ready_rig()
  call = kit.bench.calls + 38
  kit.bench.failing_calls = [call]
  expect play(edit kit, [:ready, :ready]) fails Fault { code: call }
  expect kit.is_dark()
  expect play(edit kit, [:ready, :ready]).curves().size == 2
}

test "a dark reading that's only wanted for accuracy costs no warmup either" {
  var kit = dim_rig(55_000, Settings { dark_readings: each(1, 16) })
  kit.take_white()
  run = play(edit kit, [:change(:move_to(54_800)), :ready, :ready, :ready])
  expect run.lightings == 1
  expect run.curves().count(curve => gaps(curve).is_empty() and kit.worst_error(curve) < 100.0) == 3
}

test "a spot that can't have a dark reading is refused before the lamp is lit" {
  var kit = ready_rig()
  run = play(edit kit, [
    :change(:move_to(26_000)),
    :change(:stick(9, 65_000)),
    :ready,
    :change(:recover(9)),
    :ready,
    :ready,
  ])
  expect run.refusals() == [:saturated, none, none] and run.told()[1] == :saturated
  expect run.lightings == 1 and run.lamp_time < 2100ms
}

test "the lamp isn't lit if the dark reading has used up the reference's time" {
  var kit = ready_rig()
  white = kit.white()
  kit.bench.pass_time(white.taken_at + 10m - 1500ms - 20 * white.exposure - kit.bench.clock)
  run = play(edit kit, [:change(:move_to(26_000)), :ready])
  expect run.questions.size == 1 and run.scan.ending == :needs_white(:too_old)
  expect run.scan.spots.is_empty() and run.lightings == 0
}

test "a spot whose reference is left behind during its frames is refused, and ends the scan" {
  var kit = ready_rig()
  kit.bench.warming_per_frame = 1
  run = play(edit kit, [:change(:move_to(26_960)), :ready, :ready, :ready])
  expect run.refusals() == [none, :needs_white(:temperature_changed)]
  expect run.scan.ending == :needs_white(:temperature_changed) and run.questions.size == 2
}

test "if that's the 64th spot, the scan ends for its reference, and not as full" {
  var kit = ready_rig()
  kit.upsets[63 * 17 + 8] = :change(:move_to(28_000))
  run = play(edit kit, [Step.change(:gray(0.8))] + List.filled(100, Step.ready))
  expect run.scan.spots.size == 64 and run.curves().size == 63
  expect run.refusals()[63] == :needs_white(:temperature_changed)
  expect run.scan.ending == :needs_white(:temperature_changed) and run.lightings == 1
  expect count_near(run.summary().mean, 8000, 50) == 256
}

test "a spot whose temperature runs away from any dark reading is refused, and the scan goes on" {
  var kit = ready_rig(Settings { max_white_drift: 5000 })
  kit.bench.warming_per_frame = 20
  run = play(edit kit, [:ready, :ready])
  expect run.refusals() == [:unsteady_temperature, :unsteady_temperature]
  expect run.told()[1..] == run.refusals() and run.scan.ending == :done
}

test "glints and mapped pixels stay out of a scan's curves" {
  var kit = Rig.new()
  kit.bench.defects = Map.of_pairs([(7, :stuck(65_000)), (90, :weak(0.1)), (140, :leaky(50.0))])
  kit.take_white()
  kit.bench.glint_every = 4
  curves = play(edit kit, [:ready, :ready]).curves()
  expect curves.count(curve => gaps(curve) == [7, 90, 140] and kit.worst_error(curve) < 50.0) == 2
}
