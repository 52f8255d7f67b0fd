// Gets frames from the sensor, singly or averaged.

import ../instrument { Exposure, Fault, Hardware, Instrument, Temperature }
import ./accumulator { Accumulator, Sources }
import ./faults { has_faulted }
import ./levels { Span }
import ./pixels { Pixel }
import ./refusal { Refusal }
import ./settings { Settings }

// An average of frames, and the conditions that it was taken in.
pub data Reading {
  mean: List<i32>,
  exposure: Exposure,
  temperature: Temperature,  // Just after the last frame.
  started: Duration,
  ended: Duration,
  levels_agree: Bool,  // This only matters if its frames were lit.
  sources: Sources = proof_only([]),
}

// It's the rounded mean of its frames, and no working pixel is saturated in any of them.
pub spec fn Reading.is_clean(self, map: [Pixel], saturation: Int) -> Bool {
  count = @sources.size
  count > 0
    and @mean.size == map.size
    and accumulator.none_saturated(@sources, map, saturation)
    and every i in 0..@mean.size {
      -count <= 2 * (@mean[i] * count - accumulator.total_at(@sources, i) * 256) <= count
    }
}

// The reading is what a call of `average` returned, counting those calls from 0.
pub spec fn is_average(number: Size, reading: Reading) -> Bool {
  number < average.calls.size and average.calls[number].result == reading
}

pub spec fn is_allowed(exposure: Duration, hardware: Hardware) -> Bool {
  hardware.shortest_exposure <= exposure <= hardware.longest_exposure
}

// That's the exposure that was set last, and the latest frame is at least the second since then.
pub spec fn is_exposed_for(exposure: Duration) -> Bool {
  last Instrument.set_exposure(latest) returned _
    and latest == exposure
    and after Instrument.set_exposure(_) returned _ { Instrument.read_frame.calls.size >= 2 }
}

// Sets the exposure and drops the leftover frame. That's done even if the exposure is the same as
// before, since the lamp, the shutter or the sample may have changed, or a command may have failed.
fn begin(exposure: Exposure, edit scratch: [u16]) {
  Instrument.set_exposure(exposure)
  Instrument.read_frame(edit scratch)
}

pub fn single(exposure: Exposure, edit frame: [u16]) {
  begin(exposure, edit frame)
  Instrument.read_frame(edit frame)
}

pub data TwoFrames { exposure: Exposure, first: List<u16>, second: List<u16> }

// Reads another frame, to go with one that was just read at this exposure.
pub fn with_next(exposure: Exposure, take first: List<u16>) -> TwoFrames {
  var second = List.filled(first.size, u16(0))
  Instrument.read_frame(edit second)
  TwoFrames { exposure, first, second }
}

// Returns each pixel's lower count of the two, so that one cosmic ray doesn't condemn a pixel.
pub fn TwoFrames.lower(self) -> List<u16> {
  List.filled_by(@first.size, i => min(@first[i], @second[i]))
}

// Averages `settings.frames` frames, reading another in place of each one that's saturated.
pub fn average(
  hardware: Hardware,
  settings: Settings,
  map: [Pixel],
  exposure: Exposure,
) -> Reading {
  require map.size == hardware.pixels
  claim (fails Fault) == has_faulted()

  // The light stays as the caller set it.
  claim never uses Instrument.set_lamp
  claim never uses Instrument.set_shutter

  // A frame that's offered is the latest, and has the exposure that was asked for.
  claim before Accumulator.offer(_, offered, _, _) {
    last Instrument.read_frame(latest) returned _ and latest == offered
  }

  claim before Accumulator.offer(_, _, _, _) { is_exposed_for(exposure) }

  // It's tested for saturation by the caller's map and the sensor's own limit.
  claim before Accumulator.offer(_, _, used_map, limit) {
    used_map == map and limit == hardware.saturation
  }

  // The clock is read before the first frame, and again with the thermometer after the last.
  claim before Instrument.read_frame(_) { Instrument.now returned _ }
  claim if succeeds { Instrument.now.calls[0].result == result.started }
  claim if succeeds {
    last Instrument.temperature returned latest and latest == result.temperature
  }

  claim if succeeds {
    after Instrument.read_frame(_) returned _ {
      Instrument.temperature returned _ and Instrument.now returned _
    }
  }

  claim if succeeds {
    result.exposure == exposure and result.sources.size == settings.frames
  }

  claim if succeeds { result.is_clean(map, hardware.saturation) }
  claim if succeeds {
    result.levels_agree == levels.agree(result.sources, map, hardware.saturation)
  }

  // Each frame after the leftover is offered once, and the result is the mean of those accepted.
  claim before Accumulator.offer(_, _, _, _) {
    Instrument.read_frame.calls.size == Accumulator.offer.calls.size + 2
  }

  claim before Accumulator.mean(averaged) { averaged.frames == settings.frames }
  claim if succeeds { last Accumulator.mean returned mean and mean == result.mean }
  claim Instrument.read_frame.calls.size <= 1 + settings.frames + settings.spare_frames
  claim fails Fault or Instrument.read_frame returned _

  // It's only refused once every spare has been used.
  claim if fails Refusal {
    Accumulator.offer.calls.count(call => call.result == false) > settings.spare_frames
  }

  started = Instrument.now()
  var frame = List.filled(hardware.pixels, u16(0))
  var total = Accumulator.new(hardware.pixels), span = Span.empty(), skipped = 0
  begin(exposure, edit frame)
  while total.frames < settings.frames {
    invariant Instrument.read_frame.calls.size == 1 + total.frames + skipped
    invariant skipped <= settings.spare_frames
    invariant accumulator.none_saturated(total.sources, map, hardware.saturation)
    invariant span.is_of(total.sources, map)

    Instrument.read_frame(edit frame)
    if total.offer(frame, map, hardware.saturation) {
      span.add(frame, map)
    } else {
      if skipped == settings.spare_frames { fail Refusal.saturated }
      skipped += 1
    }
  }

  temperature = Instrument.temperature()
  ended = Instrument.now()
  levels_agree = span.levels_agree(map, hardware.saturation)
  Reading {
    mean: total.mean(),
    exposure,
    temperature,
    started,
    ended,
    levels_agree,
    sources: total.sources,
  }
}
