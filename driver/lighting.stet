// Works the lamp and the shutter.

import ../instrument { Fault, Instrument }

// Does the work in steady light, and then puts the light out, whether or not anything failed.
pub fn lit<T: Owned, E>(warmup: Duration, work: fn() -> T fails E) -> T fails E | Fault {
  {
    Instrument.set_lamp(:on)
    Instrument.pause(warmup)
    Instrument.set_shutter(:open)
    outcome = work()
    darken()
    outcome
  } catch failure {
    // A command that failed may still have lit the lamp. If `darken` failed, this is a second try.
    darken()
    fail failure
  }
}

// The lamp goes first, so that a jammed shutter can't keep it burning.
pub fn darken() {
  Instrument.set_lamp(:off)
  Instrument.set_shutter(:closed)
}
