// One pixel's bounds in counts, from its frames at `shortest` and at 20 ms.
fn bounds(shortest: Exposure, short: [u16; 2], long: [u16; 2], exposure: Exposure) -> (Int, Int) {
  surveyed = Survey {
    map: [:working],
    short: TwoFrames { exposure: shortest, first: [short[0]], second: [short[1]] },
    long: TwoFrames { exposure: 20ms, first: [long[0]], second: [long[1]] },
    coolest: 25_000,
    warmest: 25_000,
  }

  found = Baseline.new(surveyed, exposure).pixels[0].healthy
  (found.lowest / 256, found.highest / 256)
}

test bounds {
  10ms, [100, 102], [200, 198], 10ms    => (100, 102)
  10ms, [100, 100], [200, 200], 15ms    => (150, 150)
  10ms, [100, 100], [200, 200], 90ms    => (900, 900)
  10ms, [100, 100], [200, 0], 30ms      => (0, 300)
  10ms, [100, 100], [60_000, 200], 30ms => (300, 65_535)
  18ms, [190, 190], [200, 200], 22ms    => (210, 210)
  18ms, [190, 190], [202, 200], 40ms    => (200, 404)
  20ms, [199, 199], [202, 200], 20ms    => (200, 202)
}
