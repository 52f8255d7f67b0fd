import ../instrument { Instrument }
import ../simulator { Simulator, hardware }

with Instrument = Simulator.new()

const map: List<Pixel> = List.filled(256, Pixel.working)

fn light_up() {
  Instrument.set_shutter(:open)
  Instrument.set_lamp(:on)
  Instrument.pause(1m)
}

test "a few probes nearly fill the range, from any guess and in any usable light" {
  Instrument.brightness = each(0.035, 0.2, 1.0, 7.0, 60.0, 800.0)
  light_up()
  found = find_exposure(hardware, Settings {}, map, each(20us, 3ms, 500ms))
  expect Instrument.set_exposure.calls.size <= 7

  var frame = List.filled(256, u16(0))
  capture.single(found, edit frame)
  expect frame.max() is some(peak) and 52_000 <= peak <= 59_800
}

test "a guess that's still good is kept, at the cost of one probe" {
  light_up()
  expect find_exposure(hardware, Settings {}, map, 17ms) == 17ms
  expect Instrument.read_frame.calls.size == 2
}

test "a glint doesn't mislead the search for long" {
  Instrument.glint_every = each(5, 7)
  light_up()
  expect 15ms < find_exposure(hardware, Settings {}, map, 20us) < 18ms
}

test "light that no exposure suits is refused" {
  light_up()
  Instrument.brightness = 0.01
  expect find_exposure(hardware, Settings {}, map, 1ms) fails Refusal.too_dim
  Instrument.brightness = 2000.0
  expect find_exposure(hardware, Settings {}, map, 1ms) fails Refusal.too_bright
  expect Instrument.set_exposure.calls.all(call => 20us <= call.args.exposure <= 500ms)
}

// Whatever the exposure, its probes are by turns too dim and too bright.
type Flicker { frames: Int = 0 }

Flicker is Instrument {
  forward set_lamp, set_shutter, set_exposure, temperature, now, pause

  fn read_frame(edit self, edit frame: [u16]) {
    frame.fill(if @frames % 4 < 2 { 48_000 } else { 64_000 })
    @frames += 1
  }
}

test "the search gives up on light that keeps changing" {
  with Instrument = (Flicker {}) {
    expect find_exposure(hardware, Settings {}, map, 1ms) fails Refusal.unsteady_light
    expect Instrument.set_exposure.calls.size == 32
  }
}
