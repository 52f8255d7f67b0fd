// A simulated instrument. Its lamp warms up, its dark current doubles every 7 °C and its sensor
// runs one frame ahead. It can be given bad pixels, glints and faults.

pub module

import random
import ./instrument { Exposure, Fault, Hardware, Instrument, Lamp, Shutter, Temperature }

pub const hardware: Hardware = Hardware {
  pixels: 256,
  saturation: 65_000,
  shortest_exposure: 20us,
  longest_exposure: 500ms,
  warmup: 1500ms,
}

pub type Defect =
  | stuck(u16)  // It always reads this count.
  | leaky(F64)  // It has this many times the usual dark current.
  | weak(F64)   // It sees this share of its light.

// What an operator can do to the simulator while the driver is using it, as between a scan's spots.
pub port Bench {
  wavelengths() -> List<F64>  // Each pixel's.
  set_sample(sample: [F64])   // The share of the light that it reflects at each of those.
  set_temperature(temperature: Temperature)
  set_defect(pixel: Int, defect: Defect?)  // With none, the pixel recovers.
}

// Does what `Simulator.place` does, through the port.
pub fn place(reflectance: fn(F64) -> F64) uses Bench {
  Bench.set_sample(Bench.wavelengths().map(reflectance))
}

pub type Simulator {
  pub readonly hardware: Hardware,
  pub sensor_temperature: Temperature = 25_000,
  pub warming_per_frame: Temperature = 0,
  pub brightness: F64 = 1.0,  // At 1, the white tile fills the range in about 20 ms.
  pub noise: F64 = 0.0003,    // The deviation of a count, as a share of the range.
  pub defects: Map<Int, Defect> = Map(),
  pub glint_every: Size = 0,  // Every so many lit frames, the middle pixel saturates. 0 is never.
  pub failing_calls: List<Int> = [],  // These calls fail, numbered as `calls` counts them.
  pub readonly calls: Int = 0,  // How many calls there have been of operations that can fail.
  pub readonly clock: Duration = 0s,
  pub readonly lamp_time: Duration = 0s,
  pub readonly lightings: Int = 0,  // How many times the lamp has gone from off to on.
  pub readonly lamp: Lamp = :off,
  pub readonly shutter: Shutter = :closed,
  lit_at: Duration = 0s,
  lit_frames: Int = 0,
  exposure: Exposure,
  sample: List<F64>,
  next_frame: List<u16>,
  next_frame_exposure: Exposure,
  rng: random.Rng,
}

// Makes an instrument with the white tile on its window. The seed decides the noise.
pub fn Simulator.new(model: Hardware = hardware, seed: Int = 0) -> Simulator {
  Simulator {
    hardware: model,
    exposure: model.shortest_exposure,
    sample: List.filled(model.pixels, 1.0),
    next_frame: List.filled(model.pixels, u16(0)),
    next_frame_exposure: model.shortest_exposure,
    rng: random.new(seed),
  }
}

// The row covers 400 to 1000 nanometers.
pub fn Simulator.wavelength(self, pixel: Int) -> F64 {
  400.0 + 600.0 * (F64(pixel) + 0.5) / F64(@hardware.pixels)
}

// Puts a sample on the window, given the share of the light that it reflects at each wavelength.
pub fn Simulator.place(edit self, reflectance: fn(F64) -> F64) {
  @sample = List.filled_by(@hardware.pixels, pixel => reflectance(@wavelength(pixel)))
}

pub fn Simulator.place_white_tile(edit self) { @place(_ => 1.0) }

// A made-up cut root, in which carotene absorbs blue light and water absorbs near 970 nm. Both
// amounts are from 0 to 1.
pub fn root_reflectance(wavelength: F64, carotene: F64, water: F64) -> F64 {
  0.8 * (1.0 - 0.7 * carotene * bell(wavelength, 460.0, 45.0))
    * (1.0 - 0.5 * water * bell(wavelength, 970.0, 40.0))
}

fn bell(x: F64, center: F64, width: F64) -> F64 { (-0.5 * ((x - center) / width).powi(2)).exp() }

pub fn Simulator.pass_time(edit self, duration: Duration) {
  @clock += duration
  if @lamp is :on { @lamp_time += duration }
}

pub Simulator is Instrument {
  fn set_lamp(edit self, lamp: Lamp) {
    @count_call()
    if @lamp is :off { @lit_at = @clock }
    if @lamp is :off and lamp is :on { @lightings += 1 }
    @lamp = lamp
  }

  fn set_shutter(edit self, shutter: Shutter) {
    @count_call()
    @shutter = shutter
  }

  fn set_exposure(edit self, exposure: Exposure) {
    @count_call()
    @exposure = exposure
  }

  fn read_frame(edit self, edit frame: [u16]) {
    @count_call()
    @pass_time(@next_frame_exposure)
    @sensor_temperature += @warming_per_frame
    frame.copy_from(@next_frame)
    @expose_next_frame()
  }

  fn temperature(edit self) -> Temperature {
    @count_call()
    @sensor_temperature
  }

  fn now(self) -> Duration { @clock }

  fn pause(edit self, duration: Duration) { @pass_time(duration) }
}

pub Simulator is Bench {
  fn wavelengths(self) -> List<F64> {
    List.filled_by(@hardware.pixels, pixel => @wavelength(pixel))
  }

  fn set_sample(edit self, sample: [F64]) { @sample.copy_from(sample) }

  fn set_temperature(edit self, temperature: Temperature) { @sensor_temperature = temperature }

  fn set_defect(edit self, pixel: Int, defect: Defect?) {
    if defect is some(kind) { @defects[pixel] = kind } else { _ = @defects.swap_remove(pixel) }
  }
}

fn Simulator.count_call(edit self) {
  @calls += 1
  if @failing_calls.has(@calls) { fail Fault { code: @calls } }
}

// Light and dark current here are shares of the range.
fn Simulator.expose_next_frame(edit self) {
  seconds = @exposure.float_seconds()
  light = if @shutter is :open { 50.0 * @lamp_output() * seconds } else { 0.0 }
  dark = 0.1 * 2.0.pow((F64(@sensor_temperature) - 25_000.0) / 7000.0) * seconds
  for pixel in 0..@hardware.pixels { @next_frame[pixel] = @expose_pixel(pixel, light, dark) }
  @next_frame_exposure = @exposure

  if light > 0.0 {
    @lit_frames += 1
    if @glint_every > 0 and @lit_frames % @glint_every == 0 {
      @next_frame[@hardware.pixels / 2] = @hardware.saturation
    }
  }
}

fn Simulator.expose_pixel(edit self, pixel: Size, light: F64, dark: F64) -> u16 {
  unevenness = 0.9 + 0.02 * F64(pixel * 7 % 11)
  var signal = light * @sample[pixel] * bell(@wavelength(pixel), 720.0, 170.0)
  var leak = dark * unevenness
  match @defects.get(pixel) {
    some(:stuck(count)) => return count
    some(:leaky(times)) => leak *= times
    some(:weak(share)) => signal *= share
    none => {}
  }

  filled = 0.02 * unevenness + leak + signal + @noise * @rng.normal()
  u16((filled * F64(@hardware.saturation)).round().to_int_clamped(0, @hardware.saturation))
}

// The lamp starts at half its light, and is within 0.02% of all of it when the warmup ends.
fn Simulator.lamp_output(self) -> F64 {
  if @lamp is :off { return 0.0 }
  if @hardware.warmup == 0s { return @brightness }
  progress = (@clock - @lit_at).float_seconds() / @hardware.warmup.float_seconds()
  @brightness * (1.0 - 0.5 * (-8.0 * progress).exp())
}
