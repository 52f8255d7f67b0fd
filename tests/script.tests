// Plays the operator of a scan, from a script.

import spectrometer { Curve, Refusal, Scan, Summary }
import spectrometer/instrument { Instrument, Temperature }
import spectrometer/operator { Answer, Operator, Progress }
import spectrometer/simulator { Bench }
import ./rig { Rig }

pub type Step =
  | ready
  | not_yet(Size)  // It's said this many times.
  | carotene(F64)
  | gray(F64)  // The sample reflects this share at every wavelength.
  | move_to(Temperature)
  | stick(Int, u16)
  | recover(Int)

// A scan, what it asked and what it cost the lamp.
pub data Run { scan: Scan, questions: List<Progress>, lightings: Int, lamp_time: Duration }

// It starts with the usual root on the window, and says "done" when the script runs out.
pub fn play(edit kit: Rig, script: [Step]) -> Run {
  (lightings, lamp_time) = (kit.bench.lightings, kit.bench.lamp_time)
  var player = Player { steps: script.reversed() + [Step.carotene(0.8)] }
  var wrapper = kit.next_meddler()
  scan = with Instrument, Bench = edit kit.bench, Operator = edit player {
    with Instrument = edit wrapper { kit.driver.scan() }
  }

  expect kit.is_dark()
  Run {
    scan,
    questions: player.questions,
    lightings: kit.bench.lightings - lightings,
    lamp_time: kit.bench.lamp_time - lamp_time,
  }
}

// The next step is the last.
type Player { steps: List<Step>, questions: List<Progress> = [] }

Player is Operator {
  fn ask(edit self, progress: Progress) -> Answer {
    @questions.push(progress)
    next_answer(edit @steps)
  }
}

fn next_answer(edit steps: List<Step>) -> Answer {
  while steps.pop() is some(step) {
    match step {
      :ready => return :ready
      :not_yet(0) => {}
      :not_yet(times) => {
        steps.push(:not_yet(times - 1))
        return :not_yet
      }
      :carotene(amount) =>
        simulator.place(wavelength => simulator.root_reflectance(wavelength, amount, 0.6))
      :gray(share) => simulator.place(_ => share)
      :move_to(temperature) => Bench.set_temperature(temperature)
      :stick(pixel, level) => Bench.set_defect(pixel, :stuck(level))
      :recover(pixel) => Bench.set_defect(pixel, none)
    }
  }

  :done
}

pub fn Run.curves(self) -> List<Curve> {
  @scan.spots.filter_map(spot => if spot is :curve(curve) { some(curve) } else { none })
}

// For each spot, and none for one that got a curve.
pub fn Run.refusals(self) -> List<Refusal?> {
  @scan.spots.map(spot => if spot is :refused(refusal) { some(refusal) } else { none })
}

// What each question said of the latest spot.
pub fn Run.told(self) -> List<Refusal?> { @questions.map(progress => progress.refusal) }

pub fn Run.summary(self) -> Summary { @scan.summary else panic("no spot got a curve") }

pub fn is_near(point: Int?, wanted: Int, margin: Int) -> Bool {
  point is some(number) and (number - wanted).abs() <= margin
}

pub fn count_near(points: [Int?], wanted: Int, margin: Int) -> Int {
  points.count(point => is_near(point, wanted, margin))
}
