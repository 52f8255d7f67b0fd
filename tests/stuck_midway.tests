// A pixel that sticks for good partway through a call, and so spoils the levels that it's judged
// by.

import spectrometer { Curve, Refusal, Settings }
import spectrometer/instrument { Hardware }
import spectrometer/simulator
import ./meddler { Upset }
import ./rig { Rig, count_near, gaps, ready_rig, row_of }
import ./script { play }

test "a pixel that sticks after any frame of a reference has no number in later calls" {
  (pixel, level) = each((25, 9000), (25, 5000), (136, 25_000))
  var kit = Rig.new()
  kit.upsets[each(1..=48)] = :change(:stick(pixel, u16(level)))
  kit.take_white()
  for temperature in [i32(25_000), 26_500] {
    kit.bench.sensor_temperature = temperature
    curve = kit.measure_root()
    expect gaps(curve) == [pixel] and kit.worst_error(curve) < 50.0
  }

  summary = play(edit kit, [:ready, :ready]).summary()
  expect summary.mean[pixel] is none and summary.spread[pixel] is none
}

test "nor has one that sticks after any frame of a root that takes a dark reading" {
  var kit = ready_rig()
  kit.bench.sensor_temperature = 26_000
  kit.upsets[each(1..=37)] = :change(:stick(25, 3800))
  _ = kit.measure_root()
  curve = kit.measure_root()
  expect gaps(curve) == [25] and kit.worst_error(curve) < 50.0
}

test "a pixel that sticks is found even if a spike in the survey hid its healthy dark count" {
  var kit = Rig.new()
  kit.upsets[5] = :spike(25, 60_000)
  kit.take_white()
  expect gaps(kit.measure(_ => 1.3)).is_empty()

  // A second try's dark reading can't judge the check, so only the reference's is left to.
  kit.bench.defects[25] = :stuck(9000)
  curve = kit.measure(_ => 1.3)
  expect gaps(curve) == [25] and count_near(curve.reflectance, 13_000, 100) == 255
}

type Call = white | root | glossy_root | scan

// Returns the curves that it made.
fn make_call(edit kit: Rig, call: Call) -> List<Curve> {
  match call {
    :white => {
      kit.take_white()
      []
    }
    :root => [kit.measure_root()]
    :glossy_root => [kit.measure(_ => 1.8)]
    :scan => play(edit kit, [:ready, :change(:gray(1.8)), :ready]).curves()
  }
}

table Lamp | brightness: F64 {
  dim      | 0.05
  usual    | 1.0
  bright   | 300.0
}

type Degrees = Int where 10 <= it <= 53
type Warmer = Int where -2000 <= it <= 2000
type Position = Int where 0 <= it < 40
type Beyond = Int where 1 <= it <= 15_000

test "wherever a pixel sticks in any call, it alone lacks a number in the next" (
  call: Call,
  lamp: Lamp,
  degrees: Degrees,
  warmer: Warmer,
  pixel: Position,
  beyond: Beyond,
  is_low: Bool,
) {
  settings = Settings { frames: 4, spare_frames: 1 }
  var start = Rig.new(settings, row_of(40))
  start.bench.noise = 0.0
  start.bench.brightness = lamp.brightness
  start.bench.sensor_temperature = i32(1000 * degrees)
  start.take_white()
  white = start.white()

  // README.md says that a pixel may be missed if it sticks this near its healthy dark level.
  healthy = Int(white.dark[pixel]) / 256
  away = 65_000 / 64 + healthy / 3 + beyond
  level = u16(if is_low { max(healthy - away, 0) } else { healthy + away })

  later = i32(1000 * degrees + warmer)
  if call is not :white { start.bench.sensor_temperature = later }
  var frame = 0
  loop {
    frame += 1
    var kit = copy start
    kit.upsets[frame] = :change(:stick(pixel, level))
    _ = make_call(edit kit, call) catch Refusal(_) { [] }
    if kit.bench.defects.is_empty() { break }  // The call has fewer frames.

    kit.bench.sensor_temperature = later
    for next in [Call.root, :glossy_root, :scan] {
      curves = make_call(edit kit, next)
      expect curves.count(curve => gaps(curve) == [pixel]) == if next is :scan { 2 } else { 1 }
    }
  }
}

test "a spike, a blank frame or a jump in temperature in the survey costs no healthy pixel" {
  var kit = Rig.new(hardware: row_of(40))
  (brightness, start, survey_frames) = each((1.0, i32(25_000), 6), (0.05, i32(53_000), 8))
  kit.bench.brightness = brightness
  kit.bench.sensor_temperature = start
  kit.upsets[each(1..=survey_frames)] = each(
    Upset.blank,
    :spike(5, 60_000),
    :change(:move_to(start + 2000)),
    :change(:move_to(start - 2000)),
  )
  kit.take_white()
  expect gaps(kit.measure_root()).is_empty()
}

test "nor does a survey whose exposures are far shorter than the tile's, or much alike" {
  shortest_exposure = each(20us, 80ms, 100ms, 124ms, 125ms)
  (saturation, noise) = each((u16(65_000), 0.0003), (u16(65_000), 0.002), (u16(255), 0.0003))
  hardware = Hardware { ..simulator.hardware, pixels: 40, saturation, shortest_exposure }
  var kit = Rig.new(Settings { max_dark_drift: each(0, 250) }, hardware)
  kit.bench.noise = noise
  kit.bench.brightness = each(0.025, 0.05)
  kit.bench.sensor_temperature = each(44_000, 50_000, 55_000)
  kit.take_white()
  kit.bench.sensor_temperature += each(0, 2000, -2000)
  expect gaps(kit.measure_root()).is_empty()
}
