// Tracks dark current, by a small table of readings that were taken with the lamp off, and chooses
// the one to subtract. Single measurements and the spots of a scan both go by `DarkTable.best_for`.

import ../instrument { Exposure, Hardware, Instrument, Temperature }
import ./capture { Reading }
import ./lighting
import ./pixels { Pixel }
import ./reference { White }
import ./refusal { Refusal }
import ./settings { Drift, Settings, TableSize }

pub type DarkTable {
  pub readonly readings: List<Reading> = [],  // The oldest is first.
}

pub fn DarkTable.new() -> DarkTable { DarkTable {} }

// The rule for claims, which is kept apart from the code that applies it.
pub spec fn is_match(lit: Reading, dark: Reading, settings: Settings) -> Bool {
  lit.exposure == dark.exposure
    and -settings.max_dark_drift <= lit.temperature - dark.temperature <= settings.max_dark_drift
}

pub spec fn distance(lit: Reading, dark: Reading) -> Int {
  max(lit.temperature - dark.temperature, dark.temperature - lit.temperature)
}

// What a dark reading has to match.
pub data Conditions { exposure: Exposure, temperature: Temperature }

pub fn Conditions.of(lit: Reading) -> Conditions {
  Conditions { exposure: lit.exposure, temperature: lit.temperature }
}

fn suits(dark: Reading, lit: Conditions, max_drift: Drift) -> Bool {
  dark.exposure == lit.exposure and drift(dark, lit) <= max_drift
}

fn drift(dark: Reading, lit: Conditions) -> Int {
  claim result == max(dark.temperature - lit.temperature, lit.temperature - dark.temperature)

  (Int(dark.temperature) - lit.temperature).abs()
}

// Finds the suitable reading that's nearest in temperature, and the newest of those that tie.
fn DarkTable.find(self, lit: Conditions, max_drift: Drift) -> Size? {
  claim if result is some(at) { at < @readings.size and suits(@readings[at], lit, max_drift) }
  claim if result is none {
    every dark in @readings { not suits(dark, lit, max_drift) }
  }

  claim if result is some(at) {
    every dark in @readings {
      if suits(dark, lit, max_drift) { drift(@readings[at], lit) <= drift(dark, lit) }
    }
  }

  var best: Size? = none
  for at, dark in @readings {
    if not suits(dark, lit, max_drift) { continue }
    if best is some(other) and drift(@readings[other], lit) < drift(dark, lit) { continue }
    best = at
  }

  best
}

// The best that the table has for a root, by its position there.
pub type Best =
  | accurate(Size)  // No new reading is needed.
  | allowed(Size)   // It suits the root, but is far enough in temperature that a new one is tried.
  | missing

pub fn DarkTable.best_for(self, root: Conditions, white: White, settings: Settings) -> Best {
  at = @find(root, settings.max_dark_drift) else return :missing
  is_harmless = drift(@readings[at], root) <= white.harmless_drift(root.temperature)
  if is_harmless { :accurate(at) } else { :allowed(at) }
}

// If the settings allow an old reading, failing to better it doesn't cost a root its curve.
fn Best.fall_back(self, refusal: Refusal) -> Size {
  match self {
    :accurate(at) | :allowed(at) => at
    :missing => fail refusal
  }
}

// The settings allow this dark reading, and it's too near the root in temperature to spoil its
// curve.
spec fn will_do(root: Reading, dark: Reading, white: White, settings: Settings) -> Bool {
  is_match(root, dark, settings) and distance(root, dark) <= white.harmless_drift(root.temperature)
}

pub spec fn none_will_do(
  root: Reading,
  table: DarkTable,
  white: White,
  settings: Settings,
) -> Bool {
  every dark in table.readings { not will_do(root, dark, white, settings) }
}

// It suits the root, and none that does is nearer in temperature, whether it's old or new. Unless
// it will do, a new one has been tried.
pub spec fn is_right_choice(
  root: Reading,
  dark: Reading,
  table: DarkTable,
  white: White,
  settings: Settings,
) -> Bool {
  is_match(root, dark, settings)
    and is_kept_or_taken(dark, table)
    and (will_do(root, dark, white, settings) or take_for called)
    and (every other in table.readings {
      if is_match(root, other, settings) { distance(root, dark) <= distance(root, other) }
    })
    and (every take_for(_, _, _, _) returned fresh {
      distance(root, dark) <= distance(root, fresh)
    })
}

// Returns the position of the reading to subtract from a root. If that calls for a new one, the
// light is put out for it, and it's kept unless the old one is nearer.
pub fn DarkTable.choose(
  edit self,
  root: Reading,
  white: White,
  hardware: Hardware,
  settings: Settings,
) -> Size {
  wanted = Conditions.of(root)
  best = @best_for(wanted, white, settings)
  if best is :accurate(at) { return at }

  fresh = take_for(root, hardware, settings, white.map) catch Refusal(refusal) {
    return best.fall_back(refusal)
  }

  if best is :allowed(at) and drift(@readings[at], wanted) < drift(fresh, wanted) { return at }
  @store(fresh, settings.dark_readings)
}

// Takes any reading that a first try would call for now, so that a scan's lamp needn't go out for
// it. The root's own temperature isn't known yet, so the reading is kept wherever that ends up.
pub fn DarkTable.prepare(edit self, white: White, hardware: Hardware, settings: Settings) {
  wanted = Conditions { exposure: white.exposure, temperature: Instrument.temperature() }
  best = @best_for(wanted, white, settings)
  if best is :accurate(_) { return }

  fresh = take_at(white.exposure, hardware, settings, white.map) catch Refusal(refusal) {
    _ = best.fall_back(refusal)
    return
  }

  _ = @store(fresh, settings.dark_readings)
}

// It's in the table, or this call has taken it.
pub spec fn is_kept_or_taken(dark: Reading, table: DarkTable) -> Bool {
  table.readings.has(dark) or any take_at returned taken { taken == dark }
}

// Adds a reading, in place of the oldest if the table is full, and returns its position.
pub fn DarkTable.store(edit self, take dark: Reading, capacity: TableSize) -> Size {
  claim if old @readings.size <= capacity { @readings.size <= capacity }
  claim @readings == (old @readings)[if old @readings.size < capacity { 0 } else { 1 }..] + [dark]
  claim result == @readings.size - 1

  if @readings.size >= capacity { _ = @readings.remove(0) }
  @readings.push(dark)
  @readings.size - 1
}

// Takes a new dark reading to go with a lit one.
pub fn take_for(lit: Reading, hardware: Hardware, settings: Settings, map: [Pixel]) -> Reading {
  require map.size == hardware.pixels
  claim if fails Refusal(_) {
    capture.average failed :saturated
      or (last capture.average returned dark and not is_match(lit, dark, settings))
  }

  dark = take_at(lit.exposure, hardware, settings, map)
  if not suits(dark, Conditions.of(lit), settings.max_dark_drift) {
    fail Refusal.unsteady_temperature
  }

  dark
}

pub fn take_at(
  exposure: Exposure,
  hardware: Hardware,
  settings: Settings,
  map: [Pixel],
) -> Reading {
  claim before capture.average(_, _, _, _) { lighting.is_dark() }
  claim if succeeds { capture.is_average(0, result) }

  lighting.darken()
  capture.average(hardware, settings, map, exposure)
}

// Returns the part of each pixel's mean that came from light. Noise can make that negative.
pub fn subtract(lit: Reading, dark: Reading) -> List<i32> {
  require lit.mean.size == dark.mean.size
  claim result.size == lit.mean.size
  claim every i in 0..result.size { result[i] == lit.mean[i] - dark.mean[i] }

  List.filled_by(lit.mean.size, i => lit.mean[i] - dark.mean[i])
}
