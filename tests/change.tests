// What can happen to the simulator while the driver is using it, between spots or between frames.

import spectrometer/instrument { Temperature }
import spectrometer/simulator { Bench }

pub type Change =
  | carotene(F64)  // The sample is a root with this much.
  | gray(F64)      // The sample reflects this share at every wavelength.
  | move_to(Temperature)
  | stick(Int, u16)
  | recover(Int)

pub fn Change.apply(self) {
  match self {
    :carotene(amount) =>
      simulator.place(wavelength => simulator.root_reflectance(wavelength, amount, 0.6))
    :gray(share) => simulator.place(_ => share)
    :move_to(temperature) => Bench.set_temperature(temperature)
    :stick(pixel, count) => Bench.set_defect(pixel, :stuck(count))
    :recover(pixel) => Bench.set_defect(pixel, none)
  }
}
