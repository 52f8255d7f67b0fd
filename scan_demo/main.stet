// The scan that README.md shows.

import spectrometer { Driver }
import spectrometer/instrument { Instrument }
import spectrometer/operator { Answer, Operator, Progress }
import spectrometer/simulator { Bench, Simulator }

type Breeder { carotene_by_spot: List<F64> }

Breeder is Operator {
  // A real one would look at a button here, and answer `:not_yet` until it was pressed.
  fn ask(self, progress: Progress) -> Answer {
    if progress.refusal is some(refusal) { Console.print("Spot {progress.spots}: {refusal}") }
    carotene = @carotene_by_spot.get(progress.spots) else return :done
    simulator.place(wavelength => simulator.root_reflectance(wavelength, carotene, 0.6))
    :ready
  }
}

fn main() {
  var bench = Simulator.new(), driver = Driver.new(simulator.hardware)
  breeder = Breeder { carotene_by_spot: [0.6, 0.7, 0.8, 0.9, 1.0] }
  scan = with Instrument, Bench = edit bench, Operator = breeder {
    driver.take_white()
    driver.scan()
  }

  summary = scan.summary else return
  if summary.mean[25] is some(mean) and summary.spread[25] is some(spread) {
    Console.print("{(mean + 50) / 100}% of blue light, with a spread of {(spread + 50) / 100}")
  }
}
