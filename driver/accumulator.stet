// Averages frames in integers. The sums are private, so `offer` is the only way into an average.

import ./pixels { Pixel }

// The limit is what a 32-bit sum of 16-bit counts has room for.
pub const max_frames = 1 << 16
pub type FrameCount = Int where 1 <= it <= max_frames

// A mean is in 256ths of a count, which keeps the precision that averaging gains.
pub const steps_per_count = 256

pub fn in_steps(count: u16) -> i32 { i32(count) * steps_per_count }

pub fn full_range(saturation: u16) -> Int { in_steps(saturation) }

// The frames that went into an average. Only proofs have them, so they cost nothing.
pub type Sources = ProofOnly<List<List<u16>>>

pub spec fn total_at(sources: [List<u16>], pixel: Int) -> Int {
  sources.sum(frame => Int(frame.get(pixel) else 0))
}

pub spec fn none_saturated(sources: [List<u16>], map: [Pixel], saturation: Int) -> Bool {
  every frame in sources {
    frame.size == map.size and every i in 0..map.size {
      if map[i] is :working { frame[i] < saturation }
    }
  }
}

pub type Accumulator {
  sums: List<u32>,
  pub readonly frames: Size,
  pub readonly sources: Sources = proof_only([]),
} where frames <= max_frames
  claim every sum in @sums { sum <= 65_535 * @frames }
  claim @sources.size == @frames
  claim every i in 0..@sums.size { @sums[i] == total_at(@sources, i) }

pub fn Accumulator.new(width: Size) -> Accumulator {
  claim result.frames == 0 and result.sums.size == width

  Accumulator { sums: List.filled(width, u32(0)), frames: 0 }
}

// Adds the frame, unless one of its working pixels is saturated. Returns whether it was added.
pub fn Accumulator.offer(edit self, frame: [u16], map: [Pixel], saturation: u16) -> Bool {
  require frame.size == @sums.size, map.size == frame.size, saturation > 0, @frames < max_frames
  claim result == every i in 0..frame.size {
    if map[i] is :working { frame[i] < saturation }
  }

  claim if not result { identical(self, old self) }
  claim @sums.size == frame.size
  claim if result {
    @frames == old @frames + 1 and @sources == old @sources + [frame]
  }

  claim if result {
    every i in 0..frame.size { @sums[i] == (old @sums)[i] + frame[i] }
  }

  if pixels.peak(frame, map) >= saturation { return false }
  add_frame(edit @sums, frame)
  @frames += 1
  @sources = proof_only(@sources + [frame])
  true
}

// `offer` proves that these sums never wrap, so the loop needs no overflow test.
simd fn add_frame(edit sums: [u32], frame: [u16]) {
  require sums.size == frame.size

  for i, count in frame { sums[i] = sums[i] +% u32(count) }
}

// Returns each pixel's mean, rounded to the nearest step.
pub fn Accumulator.mean(self) -> List<i32> {
  require @frames > 0
  claim result.size == @sums.size
  claim every i in 0..@sums.size {
    -@frames <= 2 * (result[i] * @frames - @sums[i] * 256) <= @frames
  }

  @sums.map(sum => i32((Int(sum) * steps_per_count + @frames / 2) / @frames))
}
