import spectrometer { Refusal, Settings }
import ./rig { Rig, fail_each_call, gaps, noiseless_rig, row_of }

fn day_rig() -> Rig {
  noiseless_rig(Settings { frames: 4, dark_readings: 3 }, row_of(40))
}

// The root needs a dark reading of its own.
fn white_then_root(edit kit: Rig) -> F64 {
  kit.take_white()
  kit.bench.sensor_temperature += 500
  curve = kit.measure_root()
  kit.worst_error(curve)
}

test "whichever call fails, the fault is reported, the lamp is off, and trying again works" {
  start = day_rig()
  var healthy = copy start
  _ = white_then_root(edit healthy)

  var faulted = fail_each_call(start, healthy, white_then_root)
  for edit kit in faulted { expect white_then_root(edit kit) < 5.0 }
}

// In ten-thousandths. Whole counts and the last of the warmup account for 5. A dark reading that's
// reused 0.25 °C away misses 2.5% of the dark current, which at 25 °C is 3 at the faintest pixel.
fn error_budget(temperature: Int) -> F64 { 5.0 + 3.0 * 2.0.pow(F64(temperature - 25_000) / 7000.0) }

type Step = Int where 0 <= it <= 12

type Event =
  | white
  | root
  | wait_minutes(Step)
  | warm(Step)
  | cool(Step)
  | glints(Bool)
  | stick(Bool)

test "through any day, a root gets a true curve exactly when it should" (events: List<Event>) {
  var kit = day_rig()
  var white_time = kit.bench.clock, white_temperature = 25_000, is_mapped = false
  for event in events {
    match event {
      :wait_minutes(minutes) => kit.bench.pass_time(minutes * 1m)
      :warm(step) =>
        kit.bench.sensor_temperature = i32(min(kit.bench.sensor_temperature + 200 * step, 55_000))
      :cool(step) => kit.bench.sensor_temperature -= i32(200 * step)
      :glints(are_on) => kit.bench.glint_every = if are_on { 7 } else { 0 }
      :stick(true) => kit.bench.defects[5] = :stuck(65_000)
      :stick(false) => kit.bench.defects.clear()
      :white => {
        kit.take_white()
        white_time = kit.bench.clock
        white_temperature = kit.bench.sensor_temperature
        is_mapped = kit.bench.defects.has(5)
      }
      :root => {
        // The white tile's frames began under half a second before `white_time`, and the root's end
        // under two seconds from now. Other tests cover that edge to the microsecond.
        age = kit.bench.clock - white_time
        if 10m - 2500ms < age < 10m - 1500ms { continue }
        is_allowed = age <= 10m - 2500ms
          and (kit.bench.sensor_temperature - white_temperature).abs() <= 2000
          and (is_mapped or not kit.bench.defects.has(5))

        if is_allowed {
          curve = kit.measure_root()
          expect kit.worst_error(curve) < error_budget(curve.temperature)
          expect gaps(curve) == if is_mapped { [5] } else { List<Int>() }
        } else {
          expect kit.measure_root() fails Refusal
        }
      }
    }

    expect kit.bench.lamp == :off
  }
}

test "a dark reading that's reused in the heat stays within the budget" {
  var kit = day_rig()
  kit.bench.sensor_temperature = 45_600
  kit.take_white()
  kit.bench.sensor_temperature += each(200, 250, -250)
  curve = kit.measure_root()
  expect kit.worst_error(curve) < error_budget(curve.temperature)
}
