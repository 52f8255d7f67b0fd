// Reads spot after spot, keeping the lamp on between them.

import ../instrument { Fault, Hardware, Instrument }
import ../operator { Operator, Progress }
import ./asking { Ending, Next }
import ./capture { Reading }
import ./curve
import ./darks { Conditions, DarkTable }
import ./faults { has_faulted }
import ./levels
import ./lighting
import ./reference { White }
import ./refusal { Refusal }
import ./settings { Settings }
import ./sticking
import ./summary { Spot, Summary }
import ./tries

pub data Scan {
  spots: List<Spot>,
  summary: Summary?,  // It's none if no spot got a curve.
  ending: Ending,
}

// What stays the same throughout a scan.
pub data Scanner { hardware: Hardware, settings: Settings, white: White }

// A spot whose lighting hasn't been checked for stuck pixels yet.
type Attempt = paired(Pair) | refused(Refusal)
data Pair { root: Reading, dark: Reading }

// Why the lamp is going out.
type Stop = idle | needs_dark(Reading) | end(Ending)

// What the driver needs of its table.
spec fn Scanner.is_sound(self, table: DarkTable) -> Bool {
  table.readings.size <= @settings.dark_readings
    and every dark in table.readings { dark.is_clean(@white.map, @hardware.saturation) }
}

// It's what was read for the spot at this position.
spec fn is_root_of(position: Int, root: Reading) -> Bool {
  any Scanner.read_and_check_root(_, at) returned reading { at == position and reading == root }
}

// It suits the root, and was in the table or has been taken since.
spec fn Scanner.is_dark_for(self, root: Reading, dark: Reading, table: DarkTable) -> Bool {
  darks.is_match(root, dark, @settings) and darks.is_kept_or_taken(dark, table)
}

spec fn Scanner.is_paired_right(self, position: Int, attempt: Attempt, table: DarkTable) -> Bool {
  if attempt is :paired(pair) {
    is_root_of(position, pair.root)
      and levels.agree(pair.root.sources, @white.map, @hardware.saturation)
      and @is_dark_for(pair.root, pair.dark, table)
  }
}

// Stuck pixels were looked for with this dark reading, and all that were found are marked.
spec fn is_checked(dark: Reading, stuck: [Bool]) -> Bool {
  any sticking.find(checked, _, _, _, _) returned found {
    checked == dark and marks_all(stuck, found)
  }
}

spec fn marks_all(stuck: [Bool], found: [Bool]) -> Bool {
  found.size == stuck.size and every i in 0..found.size {
    if found[i] { stuck[i] }
  }
}

// If the spot got a curve, that's made from its own frames and a dark reading that suits them.
pub spec fn Scanner.is_made_right(self, position: Int, spot: Spot, table: DarkTable) -> Bool {
  if spot is :curve(listed) {
    any curve.make(root, dark, _, stuck, _) returned made {
      made == listed
        and curve.is_usable(made, @white)
        and is_root_of(position, root)
        and @is_dark_for(root, dark, table)
        and is_checked(dark, stuck)
    }
  }
}

pub fn Scanner.run(self, edit table: DarkTable) -> Scan {
  claim if @is_sound(old table) { @is_sound(table) }
  claim every dark in table.readings { darks.is_kept_or_taken(dark, old table) }
  claim if succeeds {
    every at, spot in result.spots { @is_made_right(at, spot, old table) }
  }

  var spots = List<Spot>()
  loop {
    invariant spots.size <= 64
    invariant every dark in table.readings { darks.is_kept_or_taken(dark, old table) }
    invariant every at, spot in spots { @is_made_right(at, spot, old table) }

    refusal = if spots.last() is some(spot) { refusal_of(spot) } else { none }
    next = @wait(Progress { spots: spots.size, refusal }, none)
    ended = if next is :end(ending) { some(ending) } else { @light_once(edit spots, edit table) }

    if ended is some(ending) {
      return Scan { summary: summary.summarize(spots, @hardware.pixels), spots, ending }
    }
  }
}

// Adds the spots of one lighting, the first of which is ready. Returns none if the scan goes on.
fn Scanner.light_once(self, edit spots: List<Spot>, edit table: DarkTable) -> Ending? {
  claim fails == has_faulted()
  claim lighting.is_untouched() or lighting.is_put_out()
  claim fails or lighting.is_untouched() or lighting.is_dark()
  claim if @is_sound(old table) { @is_sound(table) }
  claim every dark in table.readings { darks.is_kept_or_taken(dark, old table) }
  claim spots.size >= old spots.size and spots[..old spots.size] == old spots
  claim if old spots.size < 64 { spots.size <= 64 }
  claim if succeeds and result is some(ending) { asking.has_ended(ending, spots.size) }
  claim every at in old spots.size..spots.size { @is_made_right(at, spots[at], old table) }

  // A pixel that's found stuck has no number in any spot of the lighting.
  claim every at in old spots.size..spots.size {
    if spots[at] is :curve(made) {
      every sticking.find(_, _, _, _, _) returned found { curve.lacks_all(made, found) }
    }
  }

  table.prepare(@white, @hardware, @settings) catch Refusal(refusal) {
    spots.push(:refused(refusal))
    return none
  }

  // A dark reading takes time, so the reference may not last any more.
  if reference.need_now(@white, @hardware, @settings) is some(need) { return :needs_white(need) }

  var attempts = List<Attempt>()
  stop = lighting.lit(@hardware.warmup, () => @read_spots(edit attempts, spots.size, table))
  if stop is :needs_dark(root) { attempts.push(@pair_in_the_dark(root, edit table)) }

  stuck = @find_stuck(attempts)
  prove every i, attempt in attempts { @is_paired_right(old spots.size + i, attempt, old table) }
  for done, attempt in attempts {
    invariant spots.size == old spots.size + done and spots[..old spots.size] == old spots
    invariant every at in old spots.size..spots.size { @is_made_right(at, spots[at], old table) }

    spots.push(@judge(attempt, stuck))
  }

  if stop is :end(ending) { ending } else { none }
}

// Reads spots for as long as the lamp can stay on. Other lightings have read `earlier` of them.
fn Scanner.read_spots(self, edit attempts: List<Attempt>, earlier: Size, table: DarkTable) -> Stop {
  require attempts.is_empty()
  claim fails == has_faulted()
  claim if earlier < 64 { earlier + attempts.size <= 64 }
  claim if succeeds and result is :end(ending) { asking.has_ended(ending, earlier + attempts.size) }
  claim every i, attempt in attempts { @is_paired_right(earlier + i, attempt, table) }

  none_stuck = List.filled(@hardware.pixels, false)
  loop {
    invariant if earlier < 64 { earlier + attempts.size < 64 }
    invariant every i, other in attempts { @is_paired_right(earlier + i, other, table) }

    attempt = {
      root = @read_and_check_root(proof_only(earlier + attempts.size))
      best = table.best_for(Conditions.of(root), @white, @settings)
      :accurate(at) = best else return :needs_dark(root)
      Attempt.paired(Pair { root, dark: table.readings[at] })
    } catch Refusal(refusal) {
      Attempt.refused(refusal)
    }

    last_frame = Instrument.now()
    refusal = refusal_of(@judge(attempt, none_stuck))
    attempts.push(attempt)
    prove if refusal is some(:needs_white(need)) { asking.has_ended(:needs_white(need), 0) }
    if refusal is some(:needs_white(need)) { return :end(:needs_white(need)) }

    next = @wait(Progress { spots: earlier + attempts.size, refusal }, last_frame)

    prove if next is :end(ending) { asking.has_ended(ending, earlier + attempts.size) }
    match next {
      :spot => {}
      :idle => return :idle
      :end(ending) => return :end(ending)
    }
  }
}

fn Scanner.wait(self, progress: Progress, last_frame: Duration?) -> Next {
  asking.wait(progress, last_frame, @white, @hardware, @settings)
}

// Claims tell one spot's reading from another's by its position in the scan.
fn Scanner.read_and_check_root(self, _position: ProofOnly<Int>) -> Reading {
  claim if succeeds {
    tries.is_root(result) and reference.is_fresh(@white, @settings)
  }

  claim if succeeds {
    levels.agree(result.sources, @white.map, @hardware.saturation)
  }

  claim fails Fault or Instrument.read_frame returned _
  claim never uses Operator.ask
  claim tries.read_root.calls.size <= 1
  claim never uses capture.average except [tries.read_root]

  root = tries.read_root(@white, @hardware, @settings)
  tries.check_root(root, @white, @settings)
  root
}

fn Scanner.pair_in_the_dark(self, take root: Reading, edit table: DarkTable) -> Attempt {
  at = table.choose(root, @white, @hardware, @settings) catch Refusal(refusal) {
    return :refused(refusal)
  }

  :paired(Pair { root, dark: table.readings[at] })
}

// Says for each pixel whether it looks stuck for any of a lighting's spots. The light has to be
// out.
fn Scanner.find_stuck(self, attempts: [Attempt]) -> List<Bool> {
  claim fails == has_faulted()
  claim if succeeds {
    every attempt in attempts {
      if attempt is :paired(pair) { is_checked(pair.dark, result) }
    }
  }

  claim if succeeds {
    every sticking.find(_, _, _, _, _) returned found { marks_all(result, found) }
  }

  latest = sticking.check(@white, @hardware)
  var stuck = List.filled(@hardware.pixels, false)
  for done, attempt in attempts {
    invariant stuck.size == @hardware.pixels
    invariant every other in attempts[..done] {
      if other is :paired(both) { is_checked(both.dark, stuck) }
    }

    :paired(pair) = attempt else continue
    found = sticking.find(pair.dark, latest, @white, @hardware, @settings)
    stuck = List.filled_by(stuck.size, i => stuck[i] or found[i])
  }

  stuck
}

fn Scanner.judge(self, attempt: Attempt, stuck: [Bool]) -> Spot {
  match attempt {
    :paired(pair) => Spot.curve(
      curve.make(pair.root, pair.dark, @white, stuck, @hardware)
    ) catch refusal {
      Spot.refused(refusal)
    }
    :refused(refusal) => :refused(refusal)
  }
}

fn refusal_of(spot: Spot) -> Refusal? {
  if spot is :refused(refusal) { refusal } else { none }
}
