// Times the driver's own work, on a 3,648-pixel sensor whose frames are ready at once.

import spectrometer { Driver, FrameCount, Settings }
import spectrometer/instrument { Exposure, Hardware, Instrument, Lamp, Shutter, Temperature }
import spectrometer/operator { Answer, Operator, Progress }
import spectrometer/simulator

type Instant { lamp: Lamp = :off }

Instant is Instrument {
  fn set_lamp(edit self, lamp: Lamp) { @lamp = lamp }
  fn set_shutter(self, _shutter: Shutter) {}
  fn set_exposure(self, _exposure: Exposure) {}

  fn read_frame(self, edit frame: [u16]) {
    frame.fill(if @lamp is :on { 56_000 } else { 1000 })
  }

  fn temperature(self) -> Temperature { 25_000 }
  fn now(self) -> Duration { 0s }
  fn pause(self, _duration: Duration) {}
}

type Eager {}

Eager is Operator {
  fn ask(self, _progress: Progress) -> Answer { :ready }
}

fn time(frames: FrameCount, rounds: Int) {
  var driver = Driver.new(Hardware { ..simulator.hardware, pixels: 3648 }, Settings { frames })
  start = Clock.monotonic()
  for _ in 0..rounds { driver.take_white() }
  middle = Clock.monotonic()
  for _ in 0..rounds {
    if driver.measure().reflectance[3647] != 10_000 { panic("the tile should match itself") }
  }

  root = (Clock.monotonic() - middle) / rounds
  white = (middle - start) / rounds
  Console.print("{frames} frames: {white.micros()} us a white reference, {root.micros()} us a root")

  scan_start = Clock.monotonic()
  scan = with Operator = (Eager {}) { driver.scan() }
  summary = scan.summary else panic("the tile should get curves")
  if summary.mean[3647] != 10_000 { panic("the tile should match itself") }
  Console.print("{frames} frames: {(Clock.monotonic() - scan_start).micros()} us a full scan")
}

fn main() {
  with Instrument = (Instant {}) {
    time(16, 2000)
    time(65_536, 5)
  }
}
