// The check for stuck pixels never costs a healthy one its number.

import spectrometer { Refusal, Settings }
import spectrometer/instrument { Hardware, Instrument, Lamp, Temperature }
import spectrometer/simulator { Bench }
import ./meddler { Upset }
import ./rig { Rig, dim_rig, gaps, ready_rig, row_of }

test "a healthy pixel keeps its number, however far the settings let the temperature go" {
  settings = Settings {
    frames: 2,
    max_white_drift: 60_000,
    max_dark_drift: each(0, 250, Int.max_value()),
  }

  var kit = Rig.new(settings, row_of(40))
  (brightness, coolest, warmest) = each((1.0, -5, 55), (0.05, 10, 40), (0.05, 53, 55))
  kit.bench.brightness = brightness
  kit.bench.sensor_temperature = i32(1000 * each(coolest, warmest))
  kit.take_white()
  for temperature in 1000 * coolest..=1000 * warmest by 250 {
    kit.bench.sensor_temperature = i32(temperature)
    expect gaps(kit.measure_root()).is_empty()
  }
}

test "and however fast they let it change, where dark current is at its highest" {
  (per_frame, max_dark_drift) = each((14, 250), (25, 1000))
  var kit = dim_rig(53_000, Settings { max_dark_drift, max_white_drift: 5000 })
  kit.bench.warming_per_frame = i32(per_frame * each(1, -1))
  kit.take_white()
  curve = if each(false, true) { kit.measure(_ => 1.8) } else { kit.measure_root() }
  expect gaps(curve).is_empty()
}

// Moves the temperature at each frame that's read with the lamp off.
type DarkWarming { per_frame: Temperature, lamp: Lamp = :off }

DarkWarming is Instrument {
  forward set_shutter, set_exposure, temperature, now, pause

  fn set_lamp(edit self, lamp: Lamp) {
    Instrument.set_lamp(lamp)
    @lamp = lamp
  }

  fn read_frame(self, edit frame: [u16]) {
    if @lamp is :off { Bench.set_temperature(Instrument.temperature() + @per_frame) }
    Instrument.read_frame(edit frame)
  }
}

test "a change that's too fast for lit frames to agree still costs no pixel in the dark" {
  per_frame = each(i32(50), -50)
  var kit = dim_rig(53_000, Settings { max_dark_drift: 1000, max_white_drift: 5000 })
  var throughout = copy kit
  throughout.bench.warming_per_frame = per_frame
  expect throughout.take_white() fails Refusal.unsteady_light

  share = each(0.5, 1.8)
  with Instrument, Bench = edit kit.bench {
    with Instrument = (DarkWarming { per_frame }) {
      kit.driver.take_white()
      simulator.place(_ => share)
      expect gaps(kit.driver.measure()).is_empty()
    }
  }
}

test "one cosmic ray in the frames after a root's doesn't pass for a stuck pixel" {
  var kit = ready_rig()
  kit.upsets[each(18..=20)] = :spike(25, 60_000)
  expect gaps(kit.measure(_ => 1.0)).is_empty()
}

test "a spike, a blank frame or a jump in temperature in the survey costs no healthy pixel" {
  var kit = Rig.new(hardware: row_of(40))
  (brightness, start, survey_frames) = each((1.0, i32(25_000), 6), (0.05, i32(53_000), 8))
  kit.bench.brightness = brightness
  kit.bench.sensor_temperature = start
  kit.upsets[each(1..=survey_frames)] = each(
    Upset.blank,
    :spike(5, 60_000),
    :change(:move_to(start + 2000)),
    :change(:move_to(start - 2000)),
  )
  kit.take_white()
  expect gaps(kit.measure_root()).is_empty()
}

test "nor does a survey whose exposures are far shorter than the tile's, or much alike" {
  shortest_exposure = each(20us, 80ms, 100ms, 124ms, 125ms)
  (saturation, noise) = each((u16(65_000), 0.0003), (u16(65_000), 0.002), (u16(255), 0.0003))
  hardware = Hardware { ..simulator.hardware, pixels: 40, saturation, shortest_exposure }
  var kit = Rig.new(Settings { max_dark_drift: each(0, 250) }, hardware)
  kit.bench.noise = noise
  kit.bench.brightness = each(0.025, 0.05)
  kit.bench.sensor_temperature = each(44_000, 50_000, 55_000)
  kit.take_white()
  kit.bench.sensor_temperature += each(0, 2000, -2000)
  expect gaps(kit.measure_root()).is_empty()
}
