// The hardware that the driver controls: a lamp, a shutter, a row of light sensors, a thermometer
// and a clock.

pub module

// In thousandths of a degree Celsius.
pub type Temperature = i32

pub type Exposure = Duration where it > 0s

// What the instrument's data sheet says.
pub data Hardware {
  pixels: Size,
  saturation: u16,  // A pixel that reads this much or more is saturated.
  shortest_exposure: Exposure,
  longest_exposure: Exposure,
  warmup: Duration,  // How long the lamp takes to give steady light.
} where pixels > 0 and saturation > 0 and shortest_exposure <= longest_exposure and warmup >= 0s

// An operation went wrong, and may or may not have taken effect. The code is the provider's own.
pub data Fault { code: Int }

Fault is Shown {
  fn text(self) -> LogLine { "the instrument reported fault {@code}" }
}

pub type Lamp = on | off
pub type Shutter = open | closed

// Each operation returns once it's complete, so a provider waits for its shutter to stop moving.
pub port Instrument {
  set_lamp(lamp: Lamp) fails Fault
  set_shutter(shutter: Shutter) fails Fault
  set_exposure(exposure: Exposure) fails Fault

  // Fills in a count for each pixel. The sensor runs one frame ahead, so the first frame after any
  // change is a leftover, which was exposed before that change.
  read_frame(edit frame: [u16]) fails Fault

  // The temperature of the sensor.
  temperature() -> Temperature fails Fault

  // The time since some fixed moment. It has to keep counting while the instrument sleeps.
  now() -> Duration

  // Returns after at least this long.
  pause(duration: Duration)
}
