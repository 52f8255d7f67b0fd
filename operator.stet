// The caller's side of a scan.

pub module

import ./driver/refusal

pub type Refusal = refusal.Refusal
pub type WhiteNeed = refusal.WhiteNeed

// What the caller learns with each question.
pub data Progress {
  spots: Size,        // How many have been read, refused ones included.
  refusal: Refusal?,  // The latest one's. A stuck pixel that's found later may change it.
}

pub type Answer = ready | not_yet | done

pub port Operator {
  // Says whether the next spot is on the window. It has to answer at once, as the lamp may be on.
  ask(progress: Progress) -> Answer
}
