// Works the lamp and the shutter.

import ../instrument { Fault, Instrument }

pub spec fn is_off() -> Bool { last Instrument.set_lamp(lamp) returned _ and lamp is :off }

// The lamp is off, or has had its whole warmup since it was last switched.
pub spec fn is_steady(warmup: Duration) -> Bool {
  is_off()
    or (Instrument.set_lamp returned _
      and after Instrument.set_lamp(_) returned _ { Instrument.pause(warmup) returned _ })
}

// Each command to light the lamp, even one that failed, is followed by one to put it out.
pub spec fn is_put_out() -> Bool {
  (after Instrument.set_lamp(lamp) returned _ { lamp is :off or Instrument.set_lamp(:off) called })
    and after Instrument.set_lamp(lamp) failed _ {
      lamp is :off or Instrument.set_lamp(:off) called
    }
}

// Does the work in steady light, and then puts the light out, whether or not anything failed.
pub fn lit<T: Owned, E>(warmup: Duration, work: fn() -> T fails E) -> T fails E | Fault {
  {
    Instrument.set_lamp(:on)
    Instrument.pause(warmup)
    Instrument.set_shutter(:open)
    outcome = work()
    darken()
    outcome
  } catch failure {
    // A command that failed may still have lit the lamp. If `darken` failed, this is a second try.
    darken()
    fail failure
  }
}

// The lamp goes first, so that a jammed shutter can't keep it burning.
pub fn darken() {
  Instrument.set_lamp(:off)
  Instrument.set_shutter(:closed)
}
