// The rules for a pixel that sticks, and isn't in the reference's map.

import spectrometer { Curve, Refusal, Settings }
import spectrometer/instrument { Exposure, Instrument }
import spectrometer/simulator { Defect }
import ./rig { Rig, count_near, gaps, ready_rig, row_of }
import ./script { play }

// A pixel that sticks after the reference has no number.

test "a pixel that sticks has no number from the first root on, and costs no lamp time" {
  var kit = ready_rig()
  kit.bench.defects[25] = :stuck(each(9000, 0, 30_000))
  for _ in 0..2 {
    before = kit.bench.lamp_time
    curve = kit.measure_root()
    expect gaps(curve) == [25] and kit.worst_error(curve) < 50.0
    expect kit.bench.lamp_time - before < 1800ms
  }
}

test "a root is refused if every pixel has stuck, but not if one still works" {
  var kit = ready_rig()
  count = each(u16(9000), 0)
  for pixel in 0..256 { kit.bench.defects[pixel] = :stuck(count) }
  expect kit.measure_root() fails Refusal.no_usable_pixels
  expect kit.is_dark()

  _ = kit.bench.defects.swap_remove(25)
  expect gaps(kit.measure_root()).size == 255
}

expect "{Refusal.no_usable_pixels}".contains("check the sensor, and take a new white reference")

test "a pixel that sticks has no number after a second try, and at saturation stops both tries" {
  var kit = ready_rig()
  if each(false, true) { _ = kit.measure(_ => 1.3) }  // This leaves a dark reading to be reused.
  kit.bench.defects[25] = :stuck(9000)
  curve = kit.measure(_ => 1.3)
  expect gaps(curve) == [25] and count_near(curve.reflectance, 13_000, 100) == 255

  kit.bench.defects[25] = :stuck(65_000)
  expect kit.measure(_ => 1.3) fails Refusal.saturated
}

test "a pixel that sticks is found even if a spike in the survey hid its healthy dark count" {
  var kit = Rig.new()
  kit.upsets[5] = :spike(25, 60_000)
  kit.take_white()
  expect gaps(kit.measure(_ => 1.3)).is_empty()

  // A second try's dark reading can't judge the check, so only the reference's is left to.
  kit.bench.defects[25] = :stuck(9000)
  curve = kit.measure(_ => 1.3)
  expect gaps(curve) == [25] and count_near(curve.reflectance, 13_000, 100) == 255
}

// In a scan, that holds for each spot of its lighting.

test "a pixel that sticks has no number in any spot of its lighting" {
  var kit = ready_rig()
  run = play(edit kit, [:ready, :ready, :change(:stick(25, 9000)), :ready])
  expect run.lightings == 1 and run.curves().count(curve => gaps(curve) == [25]) == 3
  mean = Curve { ..run.curves()[0], reflectance: run.summary().mean }
  expect gaps(mean) == [25] and kit.worst_error(mean) < 50.0
  expect run.summary().spread[25] is none
}

test "it keeps its number in the spots of an earlier lighting" {
  var kit = ready_rig()
  run = play(edit kit, [:ready, :not_yet(20), :change(:stick(25, 9000)), :ready])
  expect run.curves().map(gaps) == [[], [25]]
  expect run.summary().mean[25] is none
}

test "a pixel that was only stuck in one of a lighting's dark readings has no number in any spot" {
  var kit = ready_rig()
  run = play(edit kit, [
    :change(:move_to(26_000)),
    :change(:stick(25, 9000)),
    :ready,
    :change(:recover(25)),
    :change(:move_to(25_000)),
    :ready,
  ])
  expect run.lightings == 1 and run.curves().map(gaps) == [[25], [25]]
}

test "if every pixel sticks, each spot is refused for that, whatever the caller was told" {
  var kit = ready_rig()
  count = each(u16(9000), 0)
  for pixel in 0..256 { kit.bench.defects[pixel] = :stuck(count) }
  run = play(edit kit, [:ready, :ready])
  expect run.told()[1] == if count == 0 { some(Refusal.root_too_dark) } else { none }
  expect run.refusals() == [:no_usable_pixels, :no_usable_pixels] and run.scan.summary is none
}

test "one check for stuck pixels serves both exposures of a lighting, even in heat and dim light" {
  var kit = Rig.new()
  kit.bench.brightness = each(1.0, 0.05)
  kit.bench.sensor_temperature = each(25_000, 55_000)
  kit.take_white()
  run = play(edit kit, [
    :change(:gray(0.5)),
    :ready,
    :change(:stick(25, 40_000)),
    :change(:gray(1.6)),
    :ready,
  ])
  expect run.lightings == 1 and run.curves().map(gaps) == [[25], [25]]
  expect run.curves()[1].exposure == run.curves()[0].exposure / 2
}

// It's only missed near its own dark count.

test "a stuck pixel is only missed near its own dark count, even in heat and dim light" {
  var start = Rig.new(Settings { frames: 2 }, row_of(20))
  start.bench.brightness = each(0.05, 1.0, 800.0)
  start.bench.sensor_temperature = each(10_000, 40_000, 53_000)
  start.take_white()
  start.bench.sensor_temperature += each(0, 250, 2000, -2000)
  var dark_counts = List.filled(20, u16(0))
  with Instrument = edit start.bench {
    for _ in 0..2 { Instrument.read_frame(edit dark_counts) }
  }

  // These have the lowest and the highest dark counts. A pixel that's stuck at 0 is always found.
  pixel = each(0, 3)
  dark = Int(dark_counts[pixel])
  for count in 0..65_000 by 1000 {
    if count > 0 and (count - dark).abs() <= 65_000 / 64 + dark / 3 { continue }
    var kit = copy start
    kit.bench.defects[pixel] = :stuck(u16(count))
    expect gaps(kit.measure_root()) == [pixel]
  }
}

fn dark_count(start: Rig, pixel: Size, exposure: Exposure) -> Int {
  var bench = copy start.bench, frame = List.filled(start.bench.hardware.pixels, u16(0))
  with Instrument = edit bench {
    Instrument.set_exposure(exposure)
    for _ in 0..2 { Instrument.read_frame(edit frame) }
  }

  frame[pixel]
}

test "a second try misses no more, whether the pixel is stuck now or was in the dark reading" {
  var start = Rig.new(Settings { frames: 2 }, row_of(20))
  start.bench.brightness = each(0.05, 1.0, 300.0)
  start.bench.sensor_temperature = each(10_000, 40_000, 53_000)
  start.take_white()
  start.bench.sensor_temperature += each(0, 250, 2000, -2000)
  exposure = start.white().exposure
  (pixel, has_recovered) = (each(0, 3), each(false, true))
  dark = dark_count(start, pixel, if has_recovered { exposure / 2 } else { exposure })
  for count in 0..65_000 by 1000 {
    if count > 0 and (count - dark).abs() <= 65_000 / 64 + dark / 3 { continue }
    var kit = copy start
    if has_recovered { kit.bench.defects[pixel] = :stuck(u16(count)) }
    _ = kit.measure(_ => 1.8)
    if has_recovered {
      kit.bench.defects.clear()
    } else {
      kit.bench.defects[pixel] = :stuck(u16(count))
    }

    curve = kit.measure(_ => 1.8)
    expect curve.exposure == exposure / 2 and gaps(curve) == [pixel]
  }
}

// One that sticks partway through a call, and so spoils a dark reading, has none in later calls.

test "a pixel that sticks after any frame of a reference has no number in later calls" {
  (pixel, count) = each((25, 9000), (25, 5000), (136, 25_000))
  var kit = Rig.new()
  kit.upsets[each(1..=48)] = :change(:stick(pixel, u16(count)))
  kit.take_white()
  for temperature in [i32(25_000), 26_500] {
    kit.bench.sensor_temperature = temperature
    curve = kit.measure_root()
    expect gaps(curve) == [pixel] and kit.worst_error(curve) < 50.0
  }

  summary = play(edit kit, [:ready, :ready]).summary()
  expect summary.mean[pixel] is none and summary.spread[pixel] is none
}

test "nor has one that sticks after any frame of a root that takes a dark reading" {
  var kit = ready_rig()
  kit.bench.sensor_temperature = 26_000
  kit.upsets[each(1..=37)] = :change(:stick(25, 3800))
  _ = kit.measure_root()
  curve = kit.measure_root()
  expect gaps(curve) == [25] and kit.worst_error(curve) < 50.0
}

type Call = white | root | glossy_root | scan

// Returns the curves that it made.
fn make_call(edit kit: Rig, call: Call) -> List<Curve> {
  match call {
    :white => {
      kit.take_white()
      []
    }
    :root => [kit.measure_root()]
    :glossy_root => [kit.measure(_ => 1.8)]
    :scan => play(edit kit, [:ready, :change(:gray(1.8)), :ready]).curves()
  }
}

table Lamp | brightness: F64 {
  dim      | 0.05
  usual    | 1.0
  bright   | 300.0
}

type Degrees = Int where 10 <= it <= 53
type Warmer = Int where -2000 <= it <= 2000
type Position = Int where 0 <= it < 40
type Beyond = Int where 1 <= it <= 15_000

test "wherever a pixel sticks in any call, it alone lacks a number in the next" (
  call: Call,
  lamp: Lamp,
  degrees: Degrees,
  warmer: Warmer,
  pixel: Position,
  beyond: Beyond,
  is_low: Bool,
) {
  settings = Settings { frames: 4, spare_frames: 1 }
  var start = Rig.new(settings, row_of(40))
  start.bench.noise = 0.0
  start.bench.brightness = lamp.brightness
  start.bench.sensor_temperature = i32(1000 * degrees)
  start.take_white()
  white = start.white()

  // README.md says that a pixel may be missed if it sticks this near its healthy dark count.
  healthy = Int(white.dark[pixel]) / 256
  away = 65_000 / 64 + healthy / 3 + beyond
  count = u16(if is_low { max(healthy - away, 0) } else { healthy + away })

  later = i32(1000 * degrees + warmer)
  if call is not :white { start.bench.sensor_temperature = later }
  var frame = 0
  loop {
    frame += 1
    var kit = copy start
    kit.upsets[frame] = :change(:stick(pixel, count))
    _ = make_call(edit kit, call) catch Refusal(_) { [] }
    if kit.bench.defects.is_empty() { break }  // The call has fewer frames.

    kit.bench.sensor_temperature = later
    for next in [Call.root, :glossy_root, :scan] {
      curves = make_call(edit kit, next)
      expect curves.count(curve => gaps(curve) == [pixel]) == if next is :scan { 2 } else { 1 }
    }
  }
}

// One that sticks at saturation stops measurements.

test "a pixel that sticks high stops measurements until a new reference maps it" {
  var kit = ready_rig()
  kit.bench.defects[30] = :stuck(65_000)
  expect kit.measure_root() fails Refusal.saturated
  kit.take_white()
  expect gaps(kit.measure_root()) == [30]
}

test "at saturation it stops measurements until a new reference, even if it had no number" {
  var kit = ready_rig()
  if each(false, true) {
    kit.bench.defects[25] = :stuck(9000)
    _ = kit.measure_root()
  }

  kit.bench.defects[25] = :stuck(65_000)
  expect kit.measure_root() fails Refusal.saturated
  kit.take_white()
  expect gaps(kit.measure_root()) == [25]
}

// One that recovers never gets a wrong number.

test "once it recovers, a dark reading from when it was stuck doesn't give it a wrong number" {
  var kit = ready_rig()
  kit.bench.defects[25] = :stuck(9000)
  kit.bench.sensor_temperature = 25_500
  expect gaps(kit.measure_root()) == [25]

  kit.bench.defects.clear()
  curve = kit.measure_root()
  expect gaps(curve).all(pixel => pixel == 25) and kit.worst_error(curve) < 50.0
}

test "a pixel that recovers isn't corrected by a dark reading from when it was stuck" {
  var kit = Rig.new()
  kit.bench.defects[30] = :stuck(each(0, 65_000))
  kit.take_white()
  kit.bench.defects.clear()
  kit.bench.sensor_temperature = 26_000
  kit.take_white()
  expect kit.needs_a_dark(25_000)
  expect gaps(kit.measure_root()).is_empty()
}

test "nor is one that stuck and recovered between two references, and so was never mapped" {
  var kit = ready_rig(Settings { dark_readings: each(1, 2, 16) })
  kit.bench.defects[30] = :stuck(each(0, 20_000))
  for temperature in [i32(26_000), 26_500] {
    kit.bench.sensor_temperature = temperature
    _ = kit.measure_root()
  }

  kit.bench.defects.clear()
  kit.bench.sensor_temperature = 25_000
  kit.take_white()
  expect kit.needs_a_dark(each(26_000, 26_500))
}

test "nor are pixels whose defect a reference missed, once they've recovered" {
  // Five in a row are too many to be mapped as dead, and this leak is too slight to be hot.
  defect: Defect = each(:stuck(0), :leaky(2.0))
  var kit = Rig.new()
  for pixel in 20..25 { kit.bench.defects[pixel] = defect }
  kit.take_white()

  kit.bench.defects.clear()
  kit.bench.sensor_temperature = 26_000
  kit.take_white()
  kit.bench.sensor_temperature = 25_000
  curve = kit.measure_root()
  expect gaps(curve).is_empty()
  expect kit.worst_error(curve) < 50.0
}

type Count = u16 where it < 65_000
type Event = stick(Position, Count) | recover | move_to(Warmer)
type Events = List<Event> where it.size <= 12

test "whenever pixels stick and recover, no number is wrong and only they lack one" (
  events: Events,
) {
  var kit = Rig.new(Settings { frames: 2, dark_readings: 3 }, row_of(40))
  start = each(i32(10_000), 25_000, 38_000)
  kit.bench.sensor_temperature = start
  kit.bench.noise = 0.0
  kit.take_white()
  var dark_counts = List.filled(40, u16(0))
  with Instrument = edit kit.bench { Instrument.read_frame(edit dark_counts) }

  var ever_stuck = Set<Int>()
  for event in events {
    match event {
      :stick(pixel, count) => {
        // README.md says that a pixel may be missed if it sticks this near its own dark count.
        dark = Int(dark_counts[pixel])
        if (count - dark).abs() <= 65_000 / 64 + dark / 3 { continue }
        kit.bench.defects[pixel] = :stuck(count)
        ever_stuck.add(pixel)
      }
      :recover => kit.bench.defects.clear()
      :move_to(warmer) => kit.bench.sensor_temperature = i32(start + warmer)
    }

    curve = kit.measure_root()
    expect kit.bench.defects.all((pixel, _) => curve.reflectance[pixel] is none)
    expect gaps(curve).all(pixel => ever_stuck.has(pixel))
    expect kit.worst_error(curve) < 50.0
  }
}
