// Works the lamp and the shutter.

import ../instrument { Fault, Instrument }

spec fn is_off() -> Bool { last Instrument.set_lamp(lamp) returned _ and lamp is :off }

pub spec fn is_dark() -> Bool {
  is_off() and last Instrument.set_shutter(shutter) returned _ and shutter is :closed
}

// The lamp is off, or has had its whole warmup since it was last switched.
pub spec fn is_off_or_warm(warmup: Duration) -> Bool {
  is_off()
    or (Instrument.set_lamp returned _
      and after Instrument.set_lamp(_) returned _ { Instrument.pause(warmup) returned _ })
}

// A call pauses just once, and no longer than the lamp needs.
pub spec fn is_only_warmup(wait: Duration, warmup: Duration) -> Bool {
  wait == warmup and Instrument.pause never called
}

// The lamp has been lit since any earlier pause or frame.
pub spec fn is_new_warmup(wait: Duration, warmup: Duration) -> Bool {
  wait == warmup
    and (after Instrument.pause(_) returned _ { Instrument.set_lamp(:on) returned _ })
    and (after Instrument.read_frame(_) returned _ { Instrument.set_lamp(:on) returned _ })
}

pub spec fn is_shining() -> Bool {
  last Instrument.set_lamp(lamp) returned _
    and lamp is :on
    and last Instrument.set_shutter(shutter) returned _
    and shutter is :open
}

// The light is put out, since an earlier call may have left it on. So it is after each command to
// light the lamp or open the shutter, even one that failed.
pub spec fn is_put_out() -> Bool {
  insisted_on_lamp()
    and insisted_on_shutter()
    and (after Instrument.set_lamp(lamp) returned _ { lamp is :off or insisted_on_lamp() })
    and (after Instrument.set_lamp(lamp) failed _ { lamp is :off or insisted_on_lamp() })
    and (after Instrument.set_shutter(to) returned _ { to is :closed or insisted_on_shutter() })
    and (after Instrument.set_shutter(to) failed _ { to is :closed or insisted_on_shutter() })
}

pub spec fn is_untouched() -> Bool {
  Instrument.set_lamp never called and Instrument.set_shutter never called
}

// It obeyed, or else it was told twice.
spec fn insisted_on_lamp() -> Bool {
  Instrument.set_lamp(:off) returned _ or Instrument.set_lamp(:off).calls.size >= 2
}

spec fn insisted_on_shutter() -> Bool {
  Instrument.set_shutter(:closed) returned _ or Instrument.set_shutter(:closed).calls.size >= 2
}

// Does the work in steady light, and then puts the light out, whether or not anything failed.
pub fn lit<T: Owned, E>(warmup: Duration, work: fn() -> T fails E) -> T fails E | Fault {
  outcome = {
    Instrument.set_lamp(:on)
    Instrument.pause(warmup)
    Instrument.set_shutter(:open)
    work()
  } catch failure {
    darken()  // A command that failed may still have lit the lamp.
    fail failure
  }

  darken()
  outcome
}

// The lamp goes first, so that a jammed shutter can't keep it burning. If both fail, it's the
// lamp's fault that is reported.
pub fn darken() {
  insist(() => Instrument.set_lamp(:off)) catch fault {
    insist(() => Instrument.set_shutter(:closed)) catch _ {}
    fail fault
  }

  insist(() => Instrument.set_shutter(:closed))
}

// Gives a command a second try. Its fault is reported even if that try works.
fn insist(command: fn() fails Fault) {
  command() catch fault {
    command()
    fail fault
  }
}
