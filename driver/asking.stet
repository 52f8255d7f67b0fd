// Waits for the next spot of a scan, by asking the caller.

import ../instrument { Hardware, Instrument }
import ./reference { White }
import ./refusal { Refusal, WhiteNeed }
import ./settings { Settings }

const max_spots = 64
const between_questions = 100ms

// What the caller learns with each question.
pub data Progress {
  spots: Size,        // How many have been read, refused ones included.
  refusal: Refusal?,  // The latest one's. A stuck pixel that's found later may change it.
}

pub type Answer = ready | not_yet | done
pub type Ending = done | full | needs_white(WhiteNeed)
pub type Next = spot | idle | end(Ending)

// If the lamp is burning, `last_frame` is when the latest spot's frames ended.
pub fn wait(
  progress: Progress,
  last_frame: Duration?,
  white: White,
  hardware: Hardware,
  settings: Settings,
  ask: fn(Progress) -> Answer,
) -> Next {
  if progress.spots >= max_spots { return :end(:full) }
  loop {
    if reference.need_now(white, hardware, settings) is some(need) {
      return :end(:needs_white(need))
    }

    if last_frame is some(since) and has_idled(since, Instrument.now(), settings) { return :idle }
    match ask(progress) {
      :ready => break
      :not_yet => Instrument.pause(between_questions)
      :done => return :end(:done)
    }
  }

  // The time and the temperature may have moved while the caller answered.
  if reference.need_now(white, hardware, settings) is some(need) {
    :end(:needs_white(need))
  } else {
    :spot
  }
}

// If the clock has gone backward, the lamp may have burned for any time.
fn has_idled(since: Duration, now: Duration, settings: Settings) -> Bool {
  now < since or now.micros() - since.micros() >= settings.idle_limit.micros()
}
