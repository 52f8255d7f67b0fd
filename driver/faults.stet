// For claims that a `Fault` is never swallowed or made up.

import ../instrument { Instrument }

pub spec fn has_faulted() -> Bool {
  Instrument.set_lamp failed _
    or Instrument.set_shutter failed _
    or Instrument.set_exposure failed _
    or Instrument.read_frame failed _
    or Instrument.temperature failed _
}
