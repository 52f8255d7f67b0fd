import ../simulator { Simulator, hardware }

with Instrument = Simulator.new()

fn fresh_white() -> White { reference.take_white(hardware, Settings {}, 1ms).0 }

fn wait_for(white: White, spots: Size, last_frame: Duration?, ask: fn() -> Answer) -> Next {
  wait(Progress { spots, refusal: none }, last_frame, white, hardware, Settings {}, _ => ask())
}

test "each \"not yet\" is followed by 100 ms and another question" {
  white = fresh_white()
  (last, next) = each((Answer.ready, Next.spot), (Answer.done, Next.end(:done)))
  var answers: List<Answer> = [:not_yet, :not_yet, last]
  start = Instrument.now()
  expect wait_for(white, 63, none, () => answers.remove(0)) == next
  expect Instrument.now() - start == 200ms
}

test "a burning lamp is only waited with until the idle limit" {
  white = fresh_white()
  start = Instrument.now()
  expect wait_for(white, 1, start, () => :not_yet) == :idle
  expect Instrument.now() - start == 1500ms
}

test "nothing is asked once the scan is full, or its reference is stale" {
  white = fresh_white()
  expect wait_for(white, 64, none, () => panic("it asked")) == :end(:full)
  Instrument.pause(10m)
  expect wait_for(white, 1, none, () => panic("it asked")) == :end(:needs_white(:too_old))
}

test "a reference that goes stale during an answer isn't used" {
  next = wait_for(fresh_white(), 0, none, () => {
    Instrument.pause(10m)
    :ready
  })

  expect next == :end(:needs_white(:too_old))
}

fn idled(now: Duration, idle_limit: Duration) -> Bool {
  has_idled(10s, now, Settings { idle_limit })
}

test idled {
  10s, 1s       => false
  11s - 1us, 1s => false
  11s, 1s       => true
  10s, 0s       => true
  10s, -1s      => true
  10s - 1us, 1s => true
}
