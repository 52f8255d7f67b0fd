// The scan that README.md shows.

import spectrometer { Answer, Driver, Progress }
import spectrometer/instrument { Instrument }
import spectrometer/simulator { Bench, Simulator }

const carotene_by_spot: List<F64> = [0.6, 0.7, 0.8, 0.9, 1.0]

// A real caller would look at its buttons here, and answer `:not_yet` until one was pressed.
fn play_operator(progress: Progress) -> Answer {
  if progress.refusal is some(refusal) { Console.print("Spot {progress.spots}: {refusal}") }
  carotene = carotene_by_spot.get(progress.spots) else return :done
  simulator.place(wavelength => simulator.root_reflectance(wavelength, carotene, 0.6))
  :ready
}

fn main() {
  var bench = Simulator.new(), driver = Driver.new(simulator.hardware)
  scan = with Instrument, Bench = edit bench {
    driver.take_white()
    driver.scan(progress => play_operator(progress))
  }

  summary = scan.summary else return
  if summary.mean[25] is some(mean) and summary.spread[25] is some(spread) {
    Console.print("{(mean + 50) / 100}% of blue light, with a spread of {(spread + 50) / 100}")
  }
}
