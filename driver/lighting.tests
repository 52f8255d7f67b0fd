import ../simulator { Simulator }

with Instrument = Simulator.new()

type Spoiled {}

test "the work starts after the warmup, and the light then goes out" {
  expect lit(2s, () => Instrument.now()) == 2s
  expect Instrument.lamp == :off and Instrument.shutter == :closed
  expect Instrument.lamp_time == 2s
}

fn spoil() -> Int { fail Spoiled {} }

test "the light goes out when the work fails" {
  expect lit(2s, () => spoil()) fails Spoiled {}
  expect Instrument.lamp == :off and Instrument.shutter == :closed
}

test "the light goes out whichever call fails" {
  call = each(1..=5)
  Instrument.failing_calls = [call]
  expect lit(2s, () => Instrument.temperature()) fails Fault { code: call }
  expect Instrument.lamp == :off and Instrument.shutter == :closed
}

test "the shutter closes even if the lamp won't obey, and the lamp's fault is the one reported" {
  Instrument.failing_calls = if each(false, true) { [3, 4] } else { [3, 4, 5] }
  expect lit(2s, () => Instrument.now()) fails Fault { code: 4 }
  expect Instrument.lamp == :on and Instrument.shutter == :closed
}

test "the light goes out when the work faults, and so does one command after it" {
  second = each(4, 5)
  Instrument.failing_calls = [3, second]
  expect lit(2s, () => Instrument.temperature()) fails Fault { code: second }
  expect Instrument.lamp == :off and Instrument.shutter == :closed
}
