// Waits for the next spot of a scan, by asking the caller.

import ../instrument { Hardware, Instrument }
import ../operator { Operator, Progress }
import ./faults { has_faulted }
import ./reference { White }
import ./refusal { Refusal, WhiteNeed }
import ./settings { Settings }

const max_spots = 64
const between_questions = 100ms

pub type Ending = done | full | needs_white(WhiteNeed)
pub type Next = spot | idle | end(Ending)

// The latest answer was "ready", and the caller knew that this many spots had been read.
pub spec fn is_ready(spots: Int) -> Bool {
  last Operator.ask(told) returned :ready and told.spots == spots
}

// That's a true reason to end a scan that has this many spots.
pub spec fn has_ended(ending: Ending, spots: Int) -> Bool {
  match ending {
    :done => last Operator.ask returned :done
    :full => spots >= 64
    :needs_white(need) => last White.staleness returned found and found == need
  }
}

// By the latest reading of the clock.
pub spec fn is_within_limit(last_frame: Duration, settings: Settings) -> Bool {
  last Instrument.now returned now
    and 0 <= now.micros() - last_frame.micros() < settings.idle_limit.micros()
}

// If the lamp is burning, `last_frame` is when the latest spot's frames ended.
pub fn wait(
  progress: Progress,
  last_frame: Duration?,
  white: White,
  hardware: Hardware,
  settings: Settings,
) -> Next {
  claim fails == has_faulted()

  // The caller is only asked for a spot that could be read.
  claim before Operator.ask(told) {
    told == progress and progress.spots < 64 and reference.allows_root(white, hardware, settings)
  }

  // "Not yet" is followed by a pause of 100 ms, and nothing else is.
  claim before Instrument.pause(time) { time == 100ms and last Operator.ask returned :not_yet }
  claim before Operator.ask(_) { Instrument.pause.calls.size == Operator.ask.calls.size }

  // While the lamp burns, each pause follows a reading of the clock that's short of the idle limit.
  claim before Instrument.pause(_) {
    after Instrument.pause(_) returned _ { Instrument.now returned _ }
  }

  claim before Instrument.pause(_) {
    if last_frame is some(since) { is_within_limit(since, settings) }
  }

  claim before Operator.ask(_) {
    if last_frame is some(since) { is_within_limit(since, settings) }
  }

  claim if succeeds {
    match result {
      :spot => progress.spots < 64
        and is_ready(progress.spots)
        and reference.allows_root(white, hardware, settings)
      :idle =>
        progress.spots < 64 and last_frame is some(since) and not is_within_limit(since, settings)
      :end(ending) => has_ended(ending, progress.spots)
    }
  }

  claim if succeeds and result is :end(:needs_white(_)) {
    not reference.allows_root(white, hardware, settings)
  }

  if progress.spots >= max_spots { return :end(:full) }
  loop {
    temperature = Instrument.temperature()
    now = Instrument.now()
    if white.need(hardware, settings, now, temperature) is some(need) {
      return :end(:needs_white(need))
    }

    if last_frame is some(since) and has_idled(since, now, settings) { return :idle }
    match Operator.ask(progress) {
      :ready => break
      :not_yet => Instrument.pause(between_questions)
      :done => return :end(:done)
    }
  }

  // The time and the temperature may have moved while the caller answered.
  if reference.need_now(white, hardware, settings) is some(need) {
    :end(:needs_white(need))
  } else {
    :spot
  }
}

// If the clock has gone backward, the lamp may have burned for any time.
fn has_idled(since: Duration, now: Duration, settings: Settings) -> Bool {
  now < since or now.micros() - since.micros() >= settings.idle_limit.micros()
}
