import ../instrument { Instrument }
import ../simulator { Simulator, hardware }

with Instrument = Simulator.new()

const map: List<Pixel> = List.filled(256, Pixel.working)

fn light_up() {
  Instrument.set_shutter(:open)
  Instrument.set_lamp(:on)
  Instrument.pause(1m)
}

test "a few probes nearly fill the range, from any guess and in any usable light" {
  Instrument.brightness = each(0.035, 0.2, 1.0, 7.0, 60.0, 800.0)
  light_up()
  found = find_exposure(hardware, Settings {}, map, each(20us, 3ms, 500ms))
  expect Instrument.set_exposure.calls.size <= 7

  var frame = List.filled(256, u16(0))
  capture.single(found, edit frame)
  expect frame.max() is some(peak) and 52_000 <= peak <= 59_800
}

test "a guess that's still good is kept, at the cost of one probe" {
  light_up()
  expect find_exposure(hardware, Settings {}, map, 17ms) == 17ms
  expect Instrument.read_frame.calls.size == 2
}

test "a glint doesn't mislead the search for long" {
  Instrument.glint_every = each(5, 7)
  light_up()
  expect 15ms < find_exposure(hardware, Settings {}, map, 20us) < 18ms
}

test "light that no exposure suits is refused" {
  light_up()
  Instrument.brightness = 0.01
  expect find_exposure(hardware, Settings {}, map, 1ms) fails Refusal.too_dim
  Instrument.brightness = 2000.0
  expect find_exposure(hardware, Settings {}, map, 1ms) fails Refusal.too_bright
  expect Instrument.set_exposure.calls.all(call => 20us <= call.args.exposure <= 500ms)
}

// Whatever the exposure, its probes are by turns too dim and too bright.
type Flicker { frames: Int = 0 }

Flicker is Instrument {
  forward set_lamp, set_shutter, set_exposure, temperature, now, pause

  fn read_frame(edit self, edit frame: [u16]) {
    frame.fill(if @frames % 4 < 2 { 48_000 } else { 64_000 })
    @frames += 1
  }
}

test "the search gives up on light that keeps changing" {
  with Instrument = (Flicker {}) {
    expect find_exposure(hardware, Settings {}, map, 1ms) fails Refusal.unsteady_light
    expect Instrument.set_exposure.calls.size == 32
  }
}

// One pixel in steady light, with a range of 1,000 counts.
type Steady { offset: Int, per_microsecond: Int, exposure: Exposure = 1us }

fn Steady.count_at(self, exposure: Duration) -> Int {
  min(@offset + @per_microsecond * exposure.micros(), 1000)
}

Steady is Instrument {
  forward set_lamp, set_shutter, temperature, now, pause

  fn set_exposure(edit self, exposure: Exposure) { @exposure = exposure }

  fn read_frame(self, edit frame: [u16]) { frame.fill(u16(@count_at(@exposure))) }
}

test "in steady light, the search agrees with trying every exposure" {
  (shortest, longest) = each((1, 1), (1, 6), (1, 40), (2, 3), (5, 40))
  sensor = Hardware {
    ..hardware,
    pixels: 1,
    saturation: 1000,
    shortest_exposure: shortest * 1us,
    longest_exposure: longest * 1us,
  }

  (offset, guess) = (each(0, 20, 300), each(shortest, (shortest + longest) / 2, longest) * 1us)
  for per_microsecond in 0..=1000 {
    light = Steady { offset, per_microsecond }
    counts = List.filled_by(longest - shortest + 1, i => light.count_at((shortest + i) * 1us))
    expected: Refusal? = if counts.any(count => 800 <= count <= 920) {
      none
    } else if counts.all(count => count < 800) {
      :too_dim
    } else if counts.all(count => count > 920) {
      :too_bright
    } else {
      :no_suitable_exposure
    }

    refusal: Refusal? = {
      found = with Instrument = copy light { find_exposure(sensor, Settings {}, [:working], guess) }
      expect 800 <= light.count_at(found) <= 920
      none
    } catch Refusal(reason) {
      reason
    }

    expect refusal == expected
  }
}
