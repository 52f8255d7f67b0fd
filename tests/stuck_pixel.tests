// A pixel that sticks after the white reference, and so isn't in its map.

import spectrometer { Refusal, Settings }
import spectrometer/instrument { Exposure, Instrument, Lamp, Temperature }
import spectrometer/simulator { Bench }
import ./rig { Rig, dim_rig, gaps, ready_rig, row_of }

test "a pixel that sticks has no number from the first root on, and costs no lamp time" {
  var kit = ready_rig()
  kit.bench.defects[25] = :stuck(each(9000, 0, 30_000))
  for _ in 0..2 {
    before = kit.bench.lamp_time
    curve = kit.measure_root()
    expect gaps(curve) == [25] and kit.worst_error(curve) < 50.0
    expect kit.bench.lamp_time - before < 1800ms
  }
}

test "at saturation it stops measurements until a new reference, even if it had no number" {
  var kit = ready_rig()
  if each(false, true) {
    kit.bench.defects[25] = :stuck(9000)
    _ = kit.measure_root()
  }

  kit.bench.defects[25] = :stuck(65_000)
  expect kit.measure_root() fails Refusal.saturated
  kit.take_white()
  expect gaps(kit.measure_root()) == [25]
}

test "once it recovers, a dark reading from when it was stuck doesn't give it a wrong number" {
  var kit = ready_rig()
  kit.bench.defects[25] = :stuck(9000)
  kit.bench.sensor_temperature = 25_500
  expect gaps(kit.measure_root()) == [25]

  kit.bench.defects.clear()
  curve = kit.measure_root()
  expect gaps(curve).all(pixel => pixel == 25) and kit.worst_error(curve) < 50.0
}

test "a root is refused if every pixel has stuck, but not if one still works" {
  var kit = ready_rig()
  level = each(u16(9000), 0)
  for pixel in 0..256 { kit.bench.defects[pixel] = :stuck(level) }
  expect kit.measure_root() fails Refusal.no_usable_pixels
  expect kit.is_dark()

  _ = kit.bench.defects.swap_remove(25)
  expect gaps(kit.measure_root()).size == 255
}

expect "{Refusal.no_usable_pixels}".contains("check the sensor, and take a new white reference")

type Position = Int where 0 <= it < 40
type Level = u16 where it < 65_000
type Warmer = Int where -2000 <= it <= 2000
type Event = stick(Position, Level) | recover | move_to(Warmer)
type Events = List<Event> where it.size <= 12

test "whenever pixels stick and recover, no number is wrong and only they lack one" (
  events: Events,
) {
  var kit = Rig.new(Settings { frames: 2, dark_readings: 3 }, row_of(40))
  start = each(i32(10_000), 25_000, 38_000)
  kit.bench.sensor_temperature = start
  kit.bench.noise = 0.0
  kit.take_white()
  var dark_levels = List.filled(40, u16(0))
  with Instrument = edit kit.bench { Instrument.read_frame(edit dark_levels) }

  var ever_stuck = Set<Int>()
  for event in events {
    match event {
      :stick(pixel, level) => {
        // README.md says that a pixel may be missed if it sticks this near its own dark level.
        dark = Int(dark_levels[pixel])
        if (level - dark).abs() <= 65_000 / 64 + dark / 3 { continue }
        kit.bench.defects[pixel] = :stuck(level)
        ever_stuck.add(pixel)
      }
      :recover => kit.bench.defects.clear()
      :move_to(warmer) => kit.bench.sensor_temperature = i32(start + warmer)
    }

    curve = kit.measure_root()
    expect kit.bench.defects.all((pixel, _) => curve.reflectance[pixel] is none)
    expect gaps(curve).all(pixel => ever_stuck.has(pixel))
    expect kit.worst_error(curve) < 50.0
  }
}

test "a healthy pixel keeps its number, however far the settings let the temperature go" {
  settings = Settings {
    frames: 2,
    max_white_drift: 60_000,
    max_dark_drift: each(0, 250, Int.max_value()),
  }

  var kit = Rig.new(settings, row_of(40))
  (brightness, coolest, warmest) = each((1.0, -5, 55), (0.05, 10, 40), (0.05, 53, 55))
  kit.bench.brightness = brightness
  kit.bench.sensor_temperature = i32(1000 * each(coolest, warmest))
  kit.take_white()
  for temperature in 1000 * coolest..=1000 * warmest by 250 {
    kit.bench.sensor_temperature = i32(temperature)
    expect gaps(kit.measure_root()).is_empty()
  }
}

test "and however fast they let it change, where dark current is at its highest" {
  (per_frame, max_dark_drift) = each((14, 250), (25, 1000))
  var kit = dim_rig(53_000, Settings { max_dark_drift, max_white_drift: 5000 })
  kit.bench.warming_per_frame = i32(per_frame * each(1, -1))
  kit.take_white()
  curve = if each(false, true) { kit.measure(_ => 1.8) } else { kit.measure_root() }
  expect gaps(curve).is_empty()
}

// Moves the temperature at each frame that's read with the lamp off.
type DarkWarming { per_frame: Temperature, lamp: Lamp = :off }

DarkWarming is Instrument {
  forward set_shutter, set_exposure, temperature, now, pause

  fn set_lamp(edit self, lamp: Lamp) {
    Instrument.set_lamp(lamp)
    @lamp = lamp
  }

  fn read_frame(self, edit frame: [u16]) {
    if @lamp is :off { Bench.set_temperature(Instrument.temperature() + @per_frame) }
    Instrument.read_frame(edit frame)
  }
}

test "a change that's too fast for lit frames to agree still costs no pixel in the dark" {
  per_frame = each(i32(50), -50)
  var kit = dim_rig(53_000, Settings { max_dark_drift: 1000, max_white_drift: 5000 })
  var throughout = copy kit
  throughout.bench.warming_per_frame = per_frame
  expect throughout.take_white() fails Refusal.unsteady_light

  share = each(0.5, 1.8)
  with Instrument, Bench = edit kit.bench {
    with Instrument = (DarkWarming { per_frame }) {
      kit.driver.take_white()
      simulator.place(_ => share)
      expect gaps(kit.driver.measure()).is_empty()
    }
  }
}

test "one cosmic ray in the frames after a root's doesn't pass for a stuck pixel" {
  var kit = ready_rig()
  kit.upsets[each(18..=20)] = :spike(25, 60_000)
  expect gaps(kit.measure(_ => 1.0)).is_empty()
}

test "a stuck pixel is only missed near its own dark level, even in heat and dim light" {
  var start = Rig.new(Settings { frames: 2 }, row_of(20))
  start.bench.brightness = each(0.05, 1.0, 800.0)
  start.bench.sensor_temperature = each(10_000, 40_000, 53_000)
  start.take_white()
  start.bench.sensor_temperature += each(0, 250, 2000, -2000)
  var dark_levels = List.filled(20, u16(0))
  with Instrument = edit start.bench {
    for _ in 0..2 { Instrument.read_frame(edit dark_levels) }
  }

  // These have the lowest and the highest dark levels. A pixel that's stuck at 0 is always found.
  pixel = each(0, 3)
  dark = Int(dark_levels[pixel])
  for level in 0..65_000 by 1000 {
    if level > 0 and (level - dark).abs() <= 65_000 / 64 + dark / 3 { continue }
    var kit = copy start
    kit.bench.defects[pixel] = :stuck(u16(level))
    expect gaps(kit.measure_root()) == [pixel]
  }
}

fn dark_level(start: Rig, pixel: Size, exposure: Exposure) -> Int {
  var bench = copy start.bench, frame = List.filled(start.bench.hardware.pixels, u16(0))
  with Instrument = edit bench {
    Instrument.set_exposure(exposure)
    for _ in 0..2 { Instrument.read_frame(edit frame) }
  }

  frame[pixel]
}

test "a second try misses no more, whether the pixel is stuck now or was in the dark reading" {
  var start = Rig.new(Settings { frames: 2 }, row_of(20))
  start.bench.brightness = each(0.05, 1.0, 300.0)
  start.bench.sensor_temperature = each(10_000, 40_000, 53_000)
  start.take_white()
  start.bench.sensor_temperature += each(0, 250, 2000, -2000)
  exposure = start.white().exposure
  (pixel, has_recovered) = (each(0, 3), each(false, true))
  dark = dark_level(start, pixel, if has_recovered { exposure / 2 } else { exposure })
  for level in 0..65_000 by 1000 {
    if level > 0 and (level - dark).abs() <= 65_000 / 64 + dark / 3 { continue }
    var kit = copy start
    if has_recovered { kit.bench.defects[pixel] = :stuck(u16(level)) }
    _ = kit.measure(_ => 1.8)
    if has_recovered {
      kit.bench.defects.clear()
    } else {
      kit.bench.defects[pixel] = :stuck(u16(level))
    }

    curve = kit.measure(_ => 1.8)
    expect curve.exposure == exposure / 2 and gaps(curve) == [pixel]
  }
}
