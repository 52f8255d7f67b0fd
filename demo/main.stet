// A morning at a cassava trial, on a simulated instrument that has bad pixels and is warming up.

import spectrometer { Curve, Driver }
import spectrometer/instrument { Instrument }
import spectrometer/simulator { Simulator }

data Root { name: Str, carotene: F64, water: F64 }

const roots: List<Root> = [
  Root { name: "white", carotene: 0.05, water: 0.5 },
  Root { name: "cream", carotene: 0.35, water: 0.6 },
  Root { name: "yellow", carotene: 0.7, water: 0.7 },
  Root { name: "deep yellow", carotene: 1.0, water: 0.9 },
  Root { name: "white, dry", carotene: 0.0, water: 0.2 },
  Root { name: "yellow, dry", carotene: 0.75, water: 0.3 },
]

fn main() {
  var bench = Simulator.new(), driver = Driver.new(simulator.hardware)
  bench.defects = Map.of_pairs([(70, :stuck(65_000)), (150, :weak(0.1)), (201, :leaky(40.0))])
  bench.glint_every = 11

  Console.print("root         400 nm{"1000 nm".pad_start(26)}  460 nm  970 nm")
  for root in roots {
    need = with Instrument = edit bench { driver.white_need() }
    if need is some(reason) {
      bench.place_white_tile()
      with Instrument = edit bench { driver.take_white() }
      degrees = (F64(bench.sensor_temperature) / 1000.0).to_fixed(1)
      Console.print("-- white reference at {degrees} °C ({reason.name})")
    }

    bench.place(wavelength => simulator.root_reflectance(wavelength, root.carotene, root.water))
    curve = with Instrument = edit bench { driver.measure() }
    bands = percent(curve.reflectance[25]) + percent(curve.reflectance[243])
    Console.print("{root.name.pad_end(12)} {chart(curve)}{bands}")

    bench.pass_time(3m)
    bench.sensor_temperature += 700
  }

  Console.print("The lamp was on for {bench.lamp_time.seconds()} s of {bench.clock.seconds()} s.")
}

fn percent(point: Int?) -> Text {
  text = if point is some(value) { "{(F64(value) / 100.0).to_fixed(1)}%" } else { "-" }
  text.pad_start(8)
}

// Draws a bar for every eight pixels.
fn chart(curve: Curve) -> Text {
  bars = "▁▂▃▄▅▆▇█".char_list()
  var line = ""
  for band in curve.reflectance.chunks(8) {
    known = band.filter_map(point => point)
    line.push_char(
      if known.is_empty() { ' ' } else { bars[(known.sum() / known.size / 1100).clamp(0, 7)] }
    )
  }

  line
}
