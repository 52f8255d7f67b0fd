import ../simulator { Simulator }

with Instrument = Simulator.new()

type Spoiled {}

test "the work starts after the warmup, and the light then goes out" {
  expect lit(2s, () => Instrument.now()) == 2s
  expect Instrument.lamp == :off and Instrument.shutter == :closed
  expect Instrument.lamp_time == 2s
}

fn spoil() -> Int { fail Spoiled {} }

test "the light goes out when the work fails" {
  expect lit(2s, () => spoil()) fails Spoiled {}
  expect Instrument.lamp == :off and Instrument.shutter == :closed
}

test "the light goes out whichever call fails" {
  call = each(1..=5)
  Instrument.failing_calls = [call]
  expect lit(2s, () => Instrument.temperature()) fails Fault { code: call }
  expect Instrument.lamp == :off and Instrument.shutter == :closed
}
