import ../operator { Answer }
import ../simulator { Simulator, hardware }
import ./white_tile

type Away {}

Away is Operator {
  fn ask(self, _progress: Progress) -> Answer { :not_yet }
}

with Instrument = Simulator.new(), Operator = Away {}

fn fresh_white() -> White { white_tile.take_reference(hardware, Settings {}, 1ms).0 }

fn wait_for(white: White, spots: Size, last_frame: Duration?) -> Next {
  wait(Progress { spots, refusal: none }, last_frame, white, hardware, Settings {})
}

test "each \"not yet\" is followed by 100 ms and another question" {
  white = fresh_white()
  (last, next) = each((Answer.ready, Next.spot), (Answer.done, Next.end(:done)))
  for answer in [Answer.not_yet, :not_yet, last] { Operator.ask.answer_next(answer) }
  start = Instrument.now()
  expect wait_for(white, 63, none) == next
  expect Instrument.now() - start == 200ms
}

test "a burning lamp is only waited with until the idle limit" {
  white = fresh_white()
  start = Instrument.now()
  expect wait_for(white, 1, start) == :idle
  expect Instrument.now() - start == 1500ms
}

test "nothing is asked once the scan is full, or its reference is stale" {
  white = fresh_white()
  expect wait_for(white, 64, none) == :end(:full)
  Instrument.pause(10m)
  expect wait_for(white, 1, none) == :end(:needs_white(:too_old))
  expect Operator.ask never called
}

type Slow {}

Slow is Operator {
  fn ask(self, _progress: Progress) -> Answer {
    Instrument.pause(10m)
    :ready
  }
}

test "a reference that goes stale during an answer isn't used" {
  next = with Operator = (Slow {}) { wait_for(fresh_white(), 0, none) }
  expect next == :end(:needs_white(:too_old))
}

fn idled(now: Duration, idle_limit: Duration) -> Bool {
  has_idled(10s, now, Settings { idle_limit })
}

test idled {
  10s, 1s       => false
  11s - 1us, 1s => false
  11s, 1s       => true
  10s, 0s       => true
  10s, -1s      => true
  10s - 1us, 1s => true
}
