// Plays the operator of a scan, from a script.

import spectrometer { Curve, Refusal, Scan, Summary }
import spectrometer/instrument { Instrument }
import spectrometer/operator { Answer, Operator, Progress }
import spectrometer/simulator { Bench }
import ./change { Change }
import ./rig { Rig }

pub type Step =
  | ready
  | not_yet(Size)  // It's said this many times.
  | change(Change)

// A script with one spot after each change.
pub fn spot_after_each(changes: [Change]) -> List<Step> {
  changes.flat_map(change => [Step.change(change), :ready])
}

// A scan, what it asked and what it cost the lamp.
pub data Run { scan: Scan, questions: List<Progress>, lightings: Int, lamp_time: Duration }

// It starts with the usual root on the window, and says "done" when the script runs out.
pub fn play(edit kit: Rig, script: [Step]) -> Run {
  (lightings, lamp_time) = (kit.bench.lightings, kit.bench.lamp_time)
  var player = Player { steps: script.reversed() + [Step.change(:carotene(0.8))] }
  var wrapper = kit.next_meddler()
  scan = with Instrument, Bench = edit kit.bench, Operator = edit player {
    with Instrument = edit wrapper { kit.driver.scan() }
  }

  expect kit.is_dark()
  Run {
    scan,
    questions: player.questions,
    lightings: kit.bench.lightings - lightings,
    lamp_time: kit.bench.lamp_time - lamp_time,
  }
}

// The next step is the last.
type Player { steps: List<Step>, questions: List<Progress> = [] }

Player is Operator {
  fn ask(edit self, progress: Progress) -> Answer {
    @questions.push(progress)
    next_answer(edit @steps)
  }
}

fn next_answer(edit steps: List<Step>) -> Answer {
  while steps.pop() is some(step) {
    match step {
      :ready => return :ready
      :not_yet(0) => {}
      :not_yet(times) => {
        steps.push(:not_yet(times - 1))
        return :not_yet
      }
      :change(change) => change.apply()
    }
  }

  :done
}

pub fn Run.curves(self) -> List<Curve> {
  @scan.spots.filter_map(spot => if spot is :curve(curve) { some(curve) } else { none })
}

// For each spot, and none for one that got a curve.
pub fn Run.refusals(self) -> List<Refusal?> {
  @scan.spots.map(spot => if spot is :refused(refusal) { some(refusal) } else { none })
}

// What each question said of the latest spot.
pub fn Run.told(self) -> List<Refusal?> { @questions.map(progress => progress.refusal) }

pub fn Run.summary(self) -> Summary { @scan.summary else panic("no spot got a curve") }
