// A good tile under a good lamp gives a reference, despite what the driver is meant to cope with.

import spectrometer/instrument { Instrument }
import ./rig { Rig }

test "a glint in every sixth frame doesn't keep a tile from being read, wherever it falls" {
  var kit = Rig.new(), frame = List.filled(256, u16(0))
  kit.bench.glint_every = 6
  with Instrument = edit kit.bench {
    Instrument.set_lamp(:on)
    Instrument.set_shutter(:open)
    for _ in 0..each(0..6) { Instrument.read_frame(edit frame) }
  }

  expect kit.take_white() succeeds
}
