// Reads a root's frames, with a second try if it's too glossy for the reference's exposure, and
// checks that they can make a curve.

import ../instrument { Fault, Hardware, Instrument }
import ../operator { Operator }
import ./capture { Reading }
import ./faults { has_faulted }
import ./reference { White }
import ./refusal { Refusal }
import ./settings { Settings }

// Rounded down to a whole microsecond.
pub spec fn is_half(exposure: Duration, white: White) -> Bool {
  0 <= white.exposure.micros() - 2 * exposure.micros() <= 1
}

pub spec fn is_root(reading: Reading) -> Bool { last read_root returned root and root == reading }

// The light has to be on.
pub fn read_root(white: White, hardware: Hardware, settings: Settings) -> Reading {
  claim (fails Fault) == has_faulted()
  claim fails Fault or Instrument.read_frame returned _

  // Nothing comes between the tries.
  claim never uses Instrument.set_lamp
  claim never uses Instrument.set_shutter
  claim never uses Instrument.pause
  claim never uses Operator.ask

  // The first is at the reference's exposure. Only if it runs out of spares is there one more.
  claim capture.average.calls.size <= 2
  claim before capture.average(_, _, _, exposure) {
    if capture.average called {
      capture.average failed :saturated and is_half(exposure, white)
    } else {
      exposure == white.exposure
    }
  }

  // The reading is the last try's alone.
  claim if succeeds {
    last capture.average(_, _, _, exposure) returned reading
      and reading == result
      and result.exposure == exposure
  }

  // A root isn't given up on while the data sheet allows it a second try.
  claim if fails Refusal(_) {
    fails Refusal(:saturated)
      and capture.average never returned _
      and capture.average.calls.size
        == if white.exposure.micros() >= 2 * hardware.shortest_exposure.micros() { 2 } else { 1 }
  }

  capture.average(hardware, settings, white.map, white.exposure) catch Refusal(:saturated) {
    half = white.exposure / 2
    if half < hardware.shortest_exposure { fail Refusal.saturated }
    capture.average(hardware, settings, white.map, half)
  }
}

// Refuses a root whose reference went stale during its frames, or that moved.
pub fn check_root(root: Reading, white: White, settings: Settings) {
  // The frames may have taken longer than planned, and the lamp may have warmed the sensor. This
  // comes first, since holding the root still wouldn't cure it.
  if white.staleness(settings, root.ended, root.temperature) is some(need) {
    fail Refusal.needs_white(need)
  }

  if not root.levels_agree { fail Refusal.unsteady_root }
}
