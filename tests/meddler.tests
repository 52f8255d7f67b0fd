// Wraps the simulator, to change things partway through a call.

import spectrometer/instrument { Instrument }
import ./change { Change }

// A blank or a spike spoils its own frame. A change happens just after its frame, so it shows from
// the next frame but one.
pub type Upset = blank | spike(Int, u16) | change(Change)

// Each has the number of its frame, counting from 1, leftovers included.
pub type Upsets = Map<Int, Upset>

pub data Meddler { upsets: Upsets, frames: Int = 0 }

pub Meddler is Instrument {
  forward set_lamp, set_shutter, set_exposure, temperature, now, pause

  fn read_frame(edit self, edit frame: [u16]) {
    Instrument.read_frame(edit frame)
    @frames += 1
    match @upsets.get(@frames) else return {
      :blank => frame.fill(0)
      :spike(pixel, count) => frame[pixel] = count
      :change(change) => change.apply()
    }
  }
}
