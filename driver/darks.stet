// Tracks dark current, by a small table of readings that were taken with the lamp off.

import ../instrument { Exposure, Hardware, Temperature }
import ./capture { Reading }
import ./lighting
import ./pixels { Pixel }
import ./refusal { Refusal }
import ./settings { Drift, Settings, TableSize }

pub type DarkTable {
  pub readonly readings: List<Reading> = [],  // The oldest is first.
}

pub fn DarkTable.new() -> DarkTable { DarkTable {} }

// The rule for claims, which is kept apart from the code that applies it.
pub spec fn is_match(lit: Reading, dark: Reading, settings: Settings) -> Bool {
  lit.exposure == dark.exposure
    and -settings.max_dark_drift <= lit.temperature - dark.temperature <= settings.max_dark_drift
}

// It's in the table, or this call has taken it.
pub spec fn is_kept_or_taken(dark: Reading, table: DarkTable) -> Bool {
  table.readings.has(dark) or any take_at returned taken { taken == dark }
}

pub spec fn distance(lit: Reading, dark: Reading) -> Int {
  max(lit.temperature - dark.temperature, dark.temperature - lit.temperature)
}

fn suits(dark: Reading, lit: Reading, max_drift: Drift) -> Bool {
  dark.exposure == lit.exposure and drift(dark, lit) <= max_drift
}

fn drift(dark: Reading, lit: Reading) -> Int {
  claim result == max(dark.temperature - lit.temperature, lit.temperature - dark.temperature)

  (Int(dark.temperature) - lit.temperature).abs()
}

// Finds the suitable reading that's nearest in temperature, and the newest of those that tie.
pub fn DarkTable.find(self, lit: Reading, max_drift: Drift) -> Size? {
  claim if result is some(at) { at < @readings.size and suits(@readings[at], lit, max_drift) }
  claim if result is none {
    every dark in @readings { not suits(dark, lit, max_drift) }
  }

  claim if result is some(at) {
    every dark in @readings {
      if suits(dark, lit, max_drift) { drift(@readings[at], lit) <= drift(dark, lit) }
    }
  }

  var best: Size? = none
  for at, dark in @readings {
    if not suits(dark, lit, max_drift) { continue }
    if best is some(other) and drift(@readings[other], lit) < drift(dark, lit) { continue }
    best = at
  }

  best
}

// Whether it has a reading that would suit a lit one, if that were taken in these conditions.
pub fn DarkTable.covers(
  self,
  exposure: Exposure,
  temperature: Temperature,
  max_drift: Drift,
) -> Bool {
  @readings.any(dark => {
    dark.exposure == exposure and (Int(dark.temperature) - temperature).abs() <= max_drift
  })
}

// Adds a reading, in place of the oldest if the table is full, and returns its position.
pub fn DarkTable.store(edit self, take dark: Reading, capacity: TableSize) -> Size {
  claim if old @readings.size <= capacity { @readings.size <= capacity }
  claim @readings == (old @readings)[if old @readings.size < capacity { 0 } else { 1 }..] + [dark]
  claim result == @readings.size - 1

  if @readings.size >= capacity { _ = @readings.remove(0) }
  @readings.push(dark)
  @readings.size - 1
}

// Returns the position of the reading to subtract from a lit one. Unless one in the table suits it
// and is within `harmless` of its temperature, a new one is taken, and kept if none is nearer.
pub fn DarkTable.choose(
  edit self,
  lit: Reading,
  harmless: Drift,
  hardware: Hardware,
  settings: Settings,
  map: [Pixel],
) -> Size {
  nearest = @find(lit, settings.max_dark_drift)
    else return @store(take_for(lit, hardware, settings, map), settings.dark_readings)
  away = drift(@readings[nearest], lit)
  if away <= harmless { return nearest }

  // The settings allow the old reading, so failing to better it doesn't cost the root its curve.
  fresh = take_for(lit, hardware, settings, map) catch Refusal(_) { return nearest }
  if drift(fresh, lit) <= away { @store(fresh, settings.dark_readings) } else { nearest }
}

// Takes a new dark reading to go with a lit one.
pub fn take_for(lit: Reading, hardware: Hardware, settings: Settings, map: [Pixel]) -> Reading {
  require map.size == hardware.pixels
  claim if fails Refusal(_) {
    capture.average failed :saturated
      or (last capture.average returned dark and not is_match(lit, dark, settings))
  }

  dark = take_at(lit.exposure, hardware, settings, map)
  if not suits(dark, lit, settings.max_dark_drift) { fail Refusal.unsteady_temperature }
  dark
}

pub fn take_at(
  exposure: Exposure,
  hardware: Hardware,
  settings: Settings,
  map: [Pixel],
) -> Reading {
  claim before capture.average(_, _, _, _) { lighting.is_dark() }
  claim if succeeds { capture.is_average(0, result) }

  lighting.darken()
  capture.average(hardware, settings, map, exposure)
}

// Returns the part of each pixel's mean that came from light. Noise can make that negative.
pub fn subtract(lit: Reading, dark: Reading) -> List<i32> {
  require lit.mean.size == dark.mean.size
  claim result.size == lit.mean.size
  claim every i in 0..result.size { result[i] == lit.mean[i] - dark.mean[i] }

  List.filled_by(lit.mean.size, i => lit.mean[i] - dark.mean[i])
}
