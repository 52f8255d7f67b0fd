import spectrometer { Refusal, Settings }
import spectrometer/instrument { Fault, Instrument, Temperature }
import ./rig { Rig, fail_each_call, ready_rig, row_of }

// The ways that a call can be refused while the lamp is lit.
type Mishap = glossy_root | glinting_tile | dim_lamp | glaring_lamp

fn run_into(edit kit: Rig, mishap: Mishap) {
  match mishap {
    :glossy_root => {
      _ = kit.measure(_ => 2.5)
      return
    }
    :glinting_tile => kit.bench.glint_every = 3
    :dim_lamp => kit.bench.brightness = 0.01
    :glaring_lamp => kit.bench.brightness = 2000.0
  }

  kit.take_white()
}

test "a lamp that misses its command after a refusal is told again" {
  var kit = ready_rig()
  call = kit.bench.calls + 28  // This puts the lamp out after the last spare frame.
  kit.bench.failing_calls = [call]
  expect run_into(edit kit, :glossy_root) fails Fault { code: call }
  expect kit.is_dark()
}

test "whichever call fails around a refusal, the fault is reported and the light goes out" {
  mishap = each(Mishap.all)
  var start = ready_rig(Settings { spare_frames: 2 }, row_of(8))
  var healthy = copy start
  expect run_into(edit healthy, mishap) fails Refusal
  expect healthy.is_dark() and healthy.bench.lamp_time > start.bench.lamp_time

  _ = fail_each_call(start, healthy, kit => run_into(edit kit, mishap))
}

test "a lamp that wouldn't obey goes out at the next measurement, even one that's refused" {
  var kit = Rig.new()
  if each(false, true) { kit.take_white() }
  with Instrument = edit kit.bench {
    Instrument.set_lamp(:on)
    Instrument.set_shutter(:open)
  }

  kit.bench.pass_time(11m)
  kit.bench.failing_calls = List.filled_by(9, i => kit.bench.calls + 1 + i)
  expect kit.measure_root() fails Fault
  expect kit.bench.lamp == :on

  kit.bench.failing_calls = []
  expect kit.measure_root() fails Refusal.needs_white(_)
  expect kit.is_dark()
}

type BrokenThermometer {}

BrokenThermometer is Instrument {
  forward set_lamp, set_shutter, set_exposure, read_frame, now, pause

  fn temperature(self) -> Temperature { fail Fault { code: 7 } }
}

test "it goes out even if the thermometer has failed by then" {
  var kit = ready_rig()
  with Instrument = edit kit.bench {
    Instrument.set_lamp(:on)
    Instrument.set_shutter(:open)
    with Instrument = (BrokenThermometer {}) { expect kit.driver.measure() fails Fault { code: 7 } }
  }

  expect kit.is_dark()
}
