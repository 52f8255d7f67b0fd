// The measurements that README.md shows.

import spectrometer { Driver }
import spectrometer/instrument { Instrument }
import spectrometer/simulator { Simulator }

fn main() {
  var bench = Simulator.new(), driver = Driver.new(simulator.hardware)
  for carotene in [0.0, 0.5, 1.0] {
    need = with Instrument = edit bench { driver.white_need() }
    if need is not none {
      bench.place_white_tile()
      with Instrument = edit bench { driver.take_white() }
    }

    bench.place(wavelength => simulator.root_reflectance(wavelength, carotene, 0.6))
    curve = with Instrument = edit bench { driver.measure() }
    if curve.reflectance[25] is some(blue) { Console.print("{(blue + 50) / 100}% of blue light") }
  }
}
