import spectrometer { Curve, Driver, Refusal, Settings, White, WhiteNeed }
import spectrometer/instrument { Fault, Hardware, Instrument, Temperature }
import spectrometer/simulator { Bench, Simulator }
import ./meddler { Meddler, Upsets }

// A driver and its simulated instrument. The upsets are for the next call alone.
pub data Rig { driver: Driver, bench: Simulator, upsets: Upsets = Map() }

pub fn Rig.new(settings: Settings = Settings {}, hardware: Hardware = simulator.hardware) -> Rig {
  Rig { driver: Driver.new(hardware, settings), bench: Simulator.new(hardware) }
}

// The simulator's usual sensor, with a row of another width.
pub fn row_of(pixels: Size) -> Hardware { Hardware { ..simulator.hardware, pixels } }

// It has just taken a white reference.
pub fn ready_rig(settings: Settings = Settings {}, hardware: Hardware = simulator.hardware) -> Rig {
  var kit = Rig.new(settings, hardware)
  kit.take_white()
  kit
}

// So has this, on an instrument with no noise.
pub fn noiseless_rig(settings: Settings, hardware: Hardware) -> Rig {
  var kit = Rig.new(settings, hardware)
  kit.bench.noise = 0.0
  kit.take_white()
  kit
}

// Its lamp is the dimmest that README.md promises anything of. It has no reference yet.
pub fn dim_rig(
  temperature: Temperature,
  settings: Settings = Settings {},
  hardware: Hardware = simulator.hardware,
) -> Rig {
  var kit = Rig.new(settings, hardware)
  kit.bench.brightness = 0.05
  kit.bench.sensor_temperature = temperature
  kit
}

fn yellow_root(wavelength: F64) -> F64 { simulator.root_reflectance(wavelength, 0.8, 0.6) }

pub fn Rig.next_meddler(edit self) -> Meddler { Meddler { upsets: replace(edit @upsets, Map()) } }

pub fn Rig.take_white(edit self) {
  @bench.place_white_tile()
  var wrapper = @next_meddler()
  with Instrument, Bench = edit @bench {
    with Instrument = edit wrapper { @driver.take_white() }
  }
}

pub fn Rig.white(self) -> White { @driver.white else panic("there's a white reference") }

pub fn Rig.white_need(edit self) -> WhiteNeed? {
  with Instrument = edit @bench { @driver.white_need() }
}

pub fn Rig.measure_root(edit self) -> Curve { @measure(yellow_root) }

pub fn Rig.measure(edit self, reflectance: fn(F64) -> F64) -> Curve {
  @bench.place(reflectance)
  var wrapper = @next_meddler()
  with Instrument, Bench = edit @bench {
    with Instrument = edit wrapper { @driver.measure() }
  }
}

// Measures a root at this temperature, and says whether that took a dark reading. With the lamp
// off, a measurement otherwise reads just three frames, for stuck pixels.
pub fn Rig.needs_a_dark(edit self, temperature: Temperature) -> Bool {
  @bench.sensor_temperature = temperature
  before = @bench.clock - @bench.lamp_time
  curve = @measure_root()
  expect gaps(curve).is_empty() and @worst_error(curve) < 50.0
  @bench.clock - @bench.lamp_time > before + 3 * curve.exposure
}

pub fn Rig.is_dark(self) -> Bool { @bench.lamp == :off and @bench.shutter == :closed }

// Does the work once for each of the instrument's calls that took `start` to `healthy`, with a
// fault in that call. The fault has to be reported, and the light put out. Returns the rigs that it
// left.
pub fn fail_each_call<T: Owned>(
  start: Rig,
  healthy: Rig,
  work: fn(edit Rig) -> T fails Fault | Refusal,
) -> List<Rig> {
  var faulted = List<Rig>()
  for call in start.bench.calls + 1..=healthy.bench.calls {
    var kit = copy start
    kit.bench.failing_calls = [call]
    expect work(edit kit) fails Fault { code: call }
    expect kit.is_dark()
    faulted.push(kit)
  }

  faulted
}

// How far a curve is from the root's true reflectance at its worst point, in ten-thousandths.
pub fn Rig.worst_error(self, curve: Curve, carotene: F64 = 0.8) -> F64 {
  var worst = 0.0
  for pixel, point in curve.reflectance {
    value = point else continue
    truth = simulator.root_reflectance(@bench.wavelength(pixel), carotene, 0.6)
    worst = max(worst, (F64(value) - 10_000.0 * truth).abs())
  }

  worst
}

pub fn gaps(curve: Curve) -> List<Int> {
  List.filled_by(curve.reflectance.size, i => Int(i)).filter(i => curve.reflectance[i] is none)
}

pub fn is_near(point: Int?, wanted: Int, margin: Int) -> Bool {
  point is some(number) and (number - wanted).abs() <= margin
}

pub fn count_near(points: [Int?], wanted: Int, margin: Int) -> Int {
  points.count(point => is_near(point, wanted, margin))
}
