// Reads a root's frames, with a second try if it's too glossy for the reference's exposure.

import ../instrument { Hardware }
import ./capture { Reading }
import ./reference { White }
import ./refusal { Refusal }
import ./settings { Settings }

// The light has to be on.
pub fn read_root(white: White, hardware: Hardware, settings: Settings) -> Reading {
  capture.average(hardware, settings, white.map, white.exposure) catch Refusal(:saturated) {
    half = white.exposure / 2
    if half < hardware.shortest_exposure { fail Refusal.saturated }
    capture.average(hardware, settings, white.map, half)
  }
}
