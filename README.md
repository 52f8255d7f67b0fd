# spectrometer
This package drives a portable spectrometer, which has a lamp, a shutter and a row of light sensors.
Cassava breeders in Nigeria use such an instrument in the field, to compare cut roots by the light
that they reflect. The package is for the programmer who writes the instrument's software.

The driver turns each root into a *reflectance curve*, which says how much light the root reflects
at each pixel of the row, compared with a white tile. Along the way it warms the lamp up, finds an
exposure that nearly fills the sensor's range, maps faulty pixels and corrects for dark current as
the day warms. It works in integers, and spends little lamp time on each root. A simulated
instrument is included, and **nothing has been tried on real hardware yet.**

## Taking a reference and measuring a root
Add the package to your project with `stet add DIR field/spectrometer`, where DIR is this folder.
Then follow these steps for each root.

1. Call `white_need()`. It says why a fresh white reference is needed, or returns none if the last
   one is still good. It uses no lamp time.
2. If one is needed, put the white tile on the window and call `take_white()`. By default, a
   reference lasts for 10 minutes, or until the temperature has moved by over 2 °C.
3. Put the root on the window, hold it still and call `measure()`.

This program measures three simulated roots, each with more carotene than the last.

```stet
import field/spectrometer { Driver }
import field/spectrometer/instrument { Instrument }
import field/spectrometer/simulator { Simulator }

fn main() {
  var bench = Simulator.new(), driver = Driver.new(simulator.hardware)
  for carotene in [0.0, 0.5, 1.0] {
    need = with Instrument = edit bench { driver.white_need() }
    if need is not none {
      bench.place_white_tile()
      with Instrument = edit bench { driver.take_white() }
    }

    bench.place(wavelength => simulator.root_reflectance(wavelength, carotene, 0.6))
    curve = with Instrument = edit bench { driver.measure() }
    if curve.reflectance[25] is some(blue) { Console.print("{(blue + 50) / 100}% of blue light") }
  }
}
```

It prints these lines, and so does `stet run measure_demo/main.stet` in this folder.

```text
80% of blue light
52% of blue light
24% of blue light
```

A curve's `reflectance` has a number for each pixel, where 10,000 means as much light as the tile. A
pixel that's faulty or barely lit has none. To see a whole morning's curves, run
`stet run demo/main.stet`.

A call can fail in two ways. A `Fault` means that the instrument reported an error. A `Refusal`
means that the driver couldn't get a result that it trusts, and it prints as advice for the
operator. You can use the driver again after either.

## What is proved, and what is only tested
The compiler proves these things, whatever counts, times, temperatures and faults the instrument
reports.
- No frame enters an average if a working pixel is saturated in it, or if it's the leftover frame
  after a change of exposure.
- No root gets a curve if its white reference is too old, or was taken at too different a
  temperature.
- No frame is read with the lamp on until it has warmed up, and every `take_white`, `measure` and
  `scan` leaves the lamp told to go out.
- Each number is the root's light over the tile's, after a dark reading is taken out. That reading
  has the same exposure and nearly the same temperature.
- A pixel that's mapped as faulty never has a number.
- No curve or reference comes from lit frames whose mean counts differ by over 1/64 of the range.

These things are only tested, on the simulator.
- At least 99 curves in 100 are within half a percentage point of the truth in mild conditions, and
  within one point in heat or dim light. A glossy root may be twice as far out.
- The right pixels are mapped as faulty, and one that sticks later is found, within limits.
- The search for an exposure settles, so that a good tile isn't refused.
- A root takes about 1.8 s of lamp time.

The rest of this page has the detail. Read [Limits](#limits) before you rely on a real instrument's
curves. [The proofs and tests in full](#the-proofs-and-tests-in-full) says exactly what's covered,
and NOTES.md has the finer rules.

## Settings
To change these, pass `Settings` to `Driver.new`. Temperatures are in thousandths of a degree.

| Setting | Default | Meaning |
|-|-|-|
| `frames` | 16 | Frames in an average, up to 65,536 |
| `spare_frames` | 8 | Saturated frames that an average may skip. Each of a root's tries has this many |
| `dark_readings` | 16 | Size of the table of dark readings |
| `max_dark_drift` | 250 | The outer limit on how far in temperature a dark reading may be from its use |
| `max_white_age` | 10m | How old a white reference may be |
| `max_white_drift` | 2000 | How far in temperature a white reference may be from its use |
| `idle_limit` | 1.5s | How long the lamp stays on for a scan's next spot. With zero, it goes out after each |

## Using a real instrument
Provide the `Instrument` port, and fill in a `Hardware` from the data sheet. Both are in
instrument.stet. The port's operations have to block and can't wait, so `pause` calls
`Timer.block_core` and not `Timer.sleep`. Turning pixels into wavelengths is left to the
instrument's calibration. After a reference, `driver.white` has the map of pixels and the exposure.

## Scanning a root
`scan()` reads several spots of a root while the lamp stays on, and sums them up.

To scan, provide the `Operator` port (operator.stet). The driver asks it before each spot, and it
answers `:ready`, `:not_yet` or `:done`. After `:not_yet`, the driver waits 100 ms and asks again.
**Answers have to come at once.** The lamp may be burning, and the driver can't put it out until
you've answered. Give the instrument no commands while you answer.

```stet
import field/spectrometer { Driver }
import field/spectrometer/instrument { Instrument }
import field/spectrometer/operator { Answer, Operator, Progress }
import field/spectrometer/simulator { Bench, Simulator }

type Breeder { carotene_by_spot: List<F64> }

Breeder is Operator {
  // A real one would look at a button here, and answer `:not_yet` until it was pressed.
  fn ask(self, progress: Progress) -> Answer {
    if progress.refusal is some(refusal) { Console.print("Spot {progress.spots}: {refusal}") }
    carotene = @carotene_by_spot.get(progress.spots) else return :done
    simulator.place(wavelength => simulator.root_reflectance(wavelength, carotene, 0.6))
    :ready
  }
}

fn main() {
  var bench = Simulator.new(), driver = Driver.new(simulator.hardware)
  breeder = Breeder { carotene_by_spot: [0.6, 0.7, 0.8, 0.9, 1.0] }
  scan = with Instrument, Bench = edit bench, Operator = breeder {
    driver.take_white()
    driver.scan()
  }

  summary = scan.summary else return
  if summary.mean[25] is some(mean) and summary.spread[25] is some(spread) {
    Console.print("{(mean + 50) / 100}% of blue light, with a spread of {(spread + 50) / 100}")
  }
}
```

That prints "35% of blue light, with a spread of 22" (`stet run scan_demo/main.stet`). Through the
simulator's `Bench` port, a program can change the sample (`simulator.place`), the temperature
(`Bench.set_temperature`) and the faulty pixels (`Bench.set_defect`) between spots.

| In a `Scan` | What it has |
|-|-|
| `spots` | Each spot's `:curve(curve)` or `:refused(refusal)`, in order, by the rules of `measure`. |
| `summary` | Each pixel's `mean` (halves go up) and `spread` (highest less lowest), over the spots that got curves. A pixel that lacks a number in any of them has neither. With no curves, it's none. |
| `ending` | `:done`, `:full` after 64 spots (refused ones included), or `:needs_white(reason)` once a fresh reference is needed. |

A scan that needs a reference at the very start is refused, and nothing is asked. A `Fault` fails
the whole scan.

The lamp is lit after the first `:ready`, and stays on until `idle_limit` after a spot's last frame.
If the temperature moves, or a spot takes a second try, it may go out sooner, for a dark reading.
The next spot then gets a whole warmup. Both tries are one spot, with no question between them.

Stuck pixels are looked for after each lighting, and have no number in any of its spots. That can
change whether a spot is refused after you were told, so **go by `spots`.**

## Refusals
A refused call keeps the old reference. If the instrument also reported a `Fault`, you get that in
place of the refusal. The *range* here runs from zero to the `Hardware`'s `saturation`.

`measure` can refuse a root for these reasons, and `scan` can refuse a spot for the same ones.

| Refusal | What happened | What to do |
|-|-|-|
| `needs_white` | The reference is missing, too old or from too different a temperature. | Take a new reference. |
| `saturated` | Too many frames were saturated, in the root's last try or in its dark reading. | Turn the root, or take a new reference. |
| `unsteady_root` | The root moved, or a frame was blank. | Hold it still and try again. |
| `unsteady_temperature` | The temperature moved too far before a dark reading was in. | Let the instrument settle. |
| `root_too_dark` | More than half of the numbers would be under 200, which is 2% of the tile. | Check the lamp, and that a root covers the window. |
| `no_usable_pixels` | The curve would have no numbers at all. | Check the sensor, and take a new reference. |

`take_white` can refuse a reference as `saturated` or `unsteady_temperature` too, and for these
reasons.

| Refusal | What happened | What to do |
|-|-|-|
| `too_dim` | The tile fills under 80% of the range at the longest exposure, or little of what it fills comes from the lamp. | Check the tile and the lamp. |
| `too_bright` | The tile fills over 92% of the range at the shortest exposure. | Dim the lamp. |
| `no_suitable_exposure` | The tile fills under 80% at one exposure, and over 92% at the next, a microsecond longer. | Dim the lamp. |
| `unsteady_light` | The tile moved, the light kept changing or a frame was blank. | Hold the tile still and try again. |
| `not_dark` | The sensor reads too much with the lamp off. | Check the shutter, and let the instrument cool. |
| `white_cannot_last` | `white_need`, asked at once, would say that the reference is too old. If a warmup and three averages (the tile, its dark reading and a root) already take too long, the tile isn't averaged. | Use fewer `frames`, or allow a greater `max_white_age`. |

## How the driver reads a root
### Glossy roots
A wet root can shine more than the tile. If a root's frames run out of spares, it gets a second try
at once, with the lamp still on, at half the reference's exposure. Its curve is on the usual scale,
and its `exposure` is the one that it was read at. The root is refused as `saturated` if that try
runs out too, as it does at 250% of the tile, or if half is under the `Hardware`'s shortest
exposure.

### Dark readings
A pixel's *dark count* is what it reads with no light. The driver keeps a table of dark readings,
which each reference starts afresh, and of those at the root's exposure, it subtracts the nearest in
temperature.

Heat raises dark current, and a dim lamp lengthens the exposure. So the driver takes a new dark
reading whenever reusing the nearest could cost over a quarter of a point, even within
`max_dark_drift`. At 55 °C and a `brightness` of 0.05, that's nearly every root, and takes 3 s with
the lamp off.

### Samples that move
A frame's *level* is the mean count of the pixels that are tested for saturation. **A lit average is
refused if its highest and lowest levels differ by over 1/64 of the range.** A tile is then refused
as `unsteady_light`, and the old reference is kept. A root or a spot is refused as `unsteady_root`,
which earns no second try. Leftover and saturated frames don't count, and of two tries, only the
second is judged.

### Pixels that stick
**A pixel that sticks for good has no number in any later call,** even if it stuck partway through a
reference or a dark reading. The exceptions are under [Limits](#limits).

After each root, or each lighting of a scan, the driver reads two frames in the dark, at the
reference's exposure, and takes each pixel's lower count. It compares that with the root's dark
reading, with the reference's, and with the pixel's healthy count. It also compares the two
readings. **A pixel has no number if any of those differ by over 1/64 of the range more than
temperature can explain.** A second try's dark reading is only compared with the reference's, scaled
to half the exposure.

The healthy count is worked out from the long and the short dark frames that a reference begins
with. If the tile's exposure is longer than both, as in heat and dim light, that count is less sure,
and is given more room.

## What it costs
A root takes one warmup and 17 frames of lamp time, which is 1.8 s on the simulator. Dark readings
take none, and nor do the three frames that look for stuck pixels. With 3,648 pixels, the driver's
own work was about 40 µs a root on an x86-64 server (bench/main.stet).

A glossy root's two tries take about 0.03 s more than that 1.8 s, since the first is soon given up
on and the second's frames are short. A second try also needs a dark reading at its own exposure.

A scan takes one warmup for each lighting, 17 frames for each spot and the waits between them. Five
spots that are ready at once take 2.9 s. The driver's own work on 64 spots was about 5 ms.

## How accurate it is
On the simulator, with its usual noise and the default settings, **at least 99 curves in 100** have
every number within:
- **one percentage point of the truth from 10 to 55 °C, at a `brightness` of 0.05 or more.**
- **half a point up to 40 °C, at a `brightness` of 1 or more.** That limit is 7 °C lower for each
  halving of the brightness.

**A curve from a second try may be twice as far from the truth:** two points, and one. Those too
hold for at least 99 curves in 100.

Noise can always pass a bound. These are the worst that we measured, with 10,000 seeds for each of
the hardest conditions that we found. Those have the most heat that the bound allows, a reused dark
reading, a tile that barely fills 80% of the range, and a sample that nearly saturates.

| Bound | Worst miss, from the truth | Most curves that missed, in 10,000 |
|-|-|-|
| Half a point | 0.66 points | 47 |
| One point | 1.24 points | 66 |
| A second try's one point | 1.22 points | 8 |
| A second try's two points | 2.72 points | 97 |

## Limits
### What the driver assumes
- Dark current is proportional to the exposure, rises with temperature and doubles no faster than
  every 7 °C. The rest of a pixel's dark count is steady.
- **The `Hardware`'s `saturation` must be no higher than where the sensor clips.** Otherwise no
  frame looks saturated, and a glossy root gets wrong numbers in place of a second try.
- The default limits on a reference, 10 minutes and 2 °C, need checking on a real instrument.
- Warmup is a fixed time, and the driver waits for all of it whenever it lights the lamp.
- The tile is on the window for a reference. The driver would accept a root in its place.
- A root has to cover the window. Dark readings are taken behind the closed shutter, so they don't
  correct for daylight that leaks in around it, and enough daylight can pass for a root.

### The lamp and the reference
- **Take a new white reference after changing the lamp.** The driver keeps the old one, and can't
  tell that the lamp is another.
- **A refused reference leaves the old one in use, even if the lamp has dimmed.** `white_need` can
  then say none, while every curve reads too low.
- On a hot sensor that's cooling fast, with a dim lamp's reference, a blown lamp can still give a
  curve. At 55 °C and a `brightness` of 0.05, that happens when it cools by about 4 °C a minute.

### Accuracy
- The bounds on accuracy take a sample and a temperature that are steady during each call or spot.
  They don't cover a faulty pixel that's missed, or a spike too weak to saturate. Beyond them, the
  error can be larger, and the driver doesn't refuse.
- An 8-bit sensor misses those bounds. One root was 1.1 points out at 25 °C, and 2 points in heat
  and dim light. With 10 bits, it was within them.
- An average doesn't skip a spike that doesn't saturate. One count of 60,000 in a tile's frame put a
  point 5 points out. A spike in a dark frame affects each root that uses that reading.

### Movement that's missed
- The driver misses a change in level of 1/64 of the range or less, which on the default simulator
  is up to about 3% of the tile's light. A sample of 80% that drops to 78% halfway reads 79%. More
  gets through where dark current takes up the range.
- It misses a change that leaves the level alone, such as a slide to a patch of another color, or
  one that's only in a few pixels.
- It misses a move that's over before the average's first frame, as during the warmup or a first
  try.
- It misses a blank frame in a dark reading, since those aren't judged. That affects each root that
  uses the reading, and the reference's affects them all.

### Faulty pixels that are missed
- A pixel that's too sensitive isn't mapped, and sets the exposure. The other pixels then get less
  light, so they're noisier or have no number.
- The rule for dead pixels (NOTES.md) misses five in a row, or three at an end, so weak ones there
  give noisy points.
- A pixel that sticks near the dark count that it had while healthy may be missed, and give wrong
  numbers until the next reference. With the default settings, that's within 1/64 of the range plus
  a third of that count, give or take its noise, or about 1,500 counts on the default simulator. A
  greater `max_white_drift` or `max_dark_drift` can widen it. So can a temperature that moves over
  2 °C between a spot and the end of its lighting. For a second try, it's the count at either
  exposure. For that, and for a pixel that stuck during a call, the 2 °C run from the reference.
- It can also be wider for a pixel that sticks during the reference, if those first dark frames were
  poor. That takes a spike, a blank frame or a move in temperature among them, or so much dark
  current that the long exposure is under twice the shortest.
- A pixel may be missed if it only turns weak or leaky, or in a call that it's stuck for just part
  of. In a scan, that includes one that's stuck for a whole spot, and recovers before the lamp goes
  out.

### Good work that's lost
- One spike in a probe at the shortest exposure can refuse a tile as `too_bright`. One blank frame
  in the check for stuck pixels can refuse a root as `no_usable_pixels`. Trying again cures both.
- With a slow readout and many frames, every reference can succeed and every root be refused as too
  old. The driver plans for the exposures, and not for the time that it takes to read them out.
- A root just at saturation can cost 0.3 s more lamp time, and not the 0.03 s of most glossy roots,
  since its first try runs out of spares late.
- The driver can't tell why a level changed. A flickering lamp is refused as a moved sample is, and
  so is a sensor that warms by 0.05 °C a frame at 53 °C and a `brightness` of 0.05.
- A pixel that sticks at saturation stops measurements until the next reference.
- A spike that moves a whole dark reading as far as a stuck pixel would is taken for a pixel that
  stuck and recovered.
- On a row of 4 to 15 pixels, the rule for dead pixels takes healthy end pixels for dead. On a row
  of 20, a hot pixel near an end can have the same effect.

### Where the proofs stop
- The proofs are about the commands that the driver gives and the answers that it gets. They can't
  tell if the lamp really lit, the shutter really closed, the thermometer is right, the sensor runs
  just one frame ahead, or the tile is on the window.
- They go by the latest reading of the thermometer, which isn't read during an average's frames.
- A lamp that fails both its commands stays on until a later `take_white`, `measure` or `scan` gets
  through. The `Fault` doesn't say that it's on.
- They assume that the `Operator` leaves the instrument alone, and can't tell how long it takes.
- They take the map of pixels as it is, and don't say that it's right.
- They don't show that a call ends, or that it never panics. After a panic, the lamp may be on.

## The proofs and tests in full
### What's proved
These hold whatever counts, times, temperatures and faults the instrument reports. "Curves" and
"Dark readings" are about single measurements, and scans have a list of their own. The rest apply to
both.

**Averages**
- A frame enters an average only if no pixel that's mapped as working is saturated in it.
- Every frame in an average has that average's exposure. The first one after the exposure is set
  never enters it.
- An average is of exactly `frames` frames, rounded to the nearest 256th of a count. It's given up
  on only when more than `spare_frames` were saturated.
- No curve or reference comes from lit frames whose levels differ by over 1/64 of the range.

**Tries**
- A root is first read at the reference's exposure, and only once unless that runs out of spares.
- If it does, there's exactly one more try, at half that exposure rounded down, unless that's under
  the shortest. No command to the lamp or the shutter, pause or question comes between them.
- Each try is an average of its own, with all its frames and spares, and only the last makes the
  curve.

**Curves**
- Each number is the root's light over the tile's, rounded to the nearest ten-thousandth. Light is
  an average less its dark reading, divided by its exposure.
- A curve has the temperature and the exposure that the root was read at.
- A pixel has a number exactly if it's mapped as working, got 1/64 of the range from the tile and
  wasn't found stuck.
- Every curve has been checked for stuck pixels, with the lamp off and the shutter closed, and with
  the dark reading that's subtracted. Which pixels that finds is only tested.
- A root gets a curve only if the white reference was within its limits of age and temperature, both
  before the lamp was lit and after the root's last frame.
- Every curve is checked before it's given: it has numbers, and at most half of them are under 200.
- A root is refused only if its curve fails that check, it needs a fresh reference, its last try ran
  out of spare frames or had levels over 1/64 of the range apart, or a new dark reading ran out of
  spares or was too far off in temperature.
- `white_need` returns none exactly if the reference is fresh and will last through the warmup and
  `frames` exposures, and only then is the lamp lit. A root takes longer than that, above all with a
  second try, so it can still be refused as too old.

**White references**
- `take_white` succeeds only if, after its last frame, the reference still has time for a warmup and
  `frames` exposures. It doesn't average the tile if a warmup and three times `frames` exposures
  take longer than `max_white_age`. It gives `white_cannot_last` only for those two causes, or for a
  clock that has gone backward.
- The search for an exposure gives `too_bright` only after a probe over 92% at the shortest
  exposure, `too_dim` only after one under 80% at the longest, and `no_suitable_exposure` only after
  one under 80% and one over 92% at the next exposure. That the light was steady is only tested.
- A `take_white` that fails changes nothing in the driver, and `measure` and `scan` never change the
  reference.

**Dark readings**
- They're taken with the lamp off and the shutter closed, and the tile and roots with the lamp on
  and the shutter open.
- The one that's subtracted *suits* the root: it has the exposure that the root was read at, and is
  within `max_dark_drift`. So one at the reference's exposure never suits a second try.
- A new one is tried exactly if none in the table suits the root and is near enough in temperature
  for an accurate curve. The driver works out how near that is, and its answer is only tested.
- No root is refused for want of a dark reading while the table has one that suits it. Of those and
  any new one, the nearest in temperature is used.
- None from before the latest white reference is used. The table never has more than
  `dark_readings`.

**Scans**

These cover the curves that a scan returns. That no spot is left out, and that no spot or pixel is
refused without good reason, is only tested.
- A spot's curve is made from an average that was taken in the light, after that spot's own "ready"
  and before the next question. Its leftover frame is dropped, so none comes from another spot.
- Its numbers, temperature and exposure are as under "Curves", and it gets the same check for having
  no numbers or mostly dark ones. A pixel that's mapped as faulty, or barely lit, has no number.
- The reference was within its limits after that spot's last frame. The lamp is only lit after a
  "ready", while the reference is fresh and will last through the warmup and `frames` exposures.
- Its dark reading was taken with the lamp off and the shutter closed, at the same exposure, within
  `max_dark_drift` and no earlier than the reference. Which one is chosen is only tested.
- It's checked for stuck pixels in the dark, after its frames and with that reading. One that's
  found has no number in any curve of that lighting.
- The mean and the spread are as described above, over exactly the curves in `spots`.
- The driver waits for a spot only after a "not yet", and for 100 ms at a time. With the lamp on, it
  begins no wait once `idle_limit` has passed since the last spot's frames.
- A scan has at most 64 spots. It's only `:full` with that many, and only `:done` if it was told so.
  It's only refused for its reference, and before any question.

**The instrument**
- Every `take_white`, `measure` and `scan` leaves the lamp told to go out and the shutter told to
  close, twice if the first try failed. One that reports no `Fault` ends with both done.
- A call reports a `Fault` exactly if one of the instrument's operations failed.
- No frame is read with the lamp on until the driver has paused for the whole warmup. That's a
  call's only pause, apart from a scan's later warmups and its waits.
- Every exposure is within the limits in `Hardware`.

### What's only tested
These are tested on the simulator.
- A curve is as accurate as "How accurate it is" says.
- Pixels are mapped as faulty by the rules in NOTES.md.
- A pixel that sticks during or after a reference has no number, within the limits above, and a
  healthy one keeps its number.
- The search settles and a good tile isn't refused, even with glints or a stuck pixel.
- A call takes as much lamp time as "What it costs" says. Spots at a steady temperature share one
  warmup, unless one needs a dark reading for its second try.
- A scan lists every spot that it reads, refuses a spot or drops a pixel only for good reason, and
  tells the caller of a refusal at the next question.
- The right dark readings are kept, and each refusal gives the right reason. The parts of that which
  are proved are listed above.
- If any one operation faults, the call ends with the lamp off and the shutter closed, even around a
  refusal. After such a fault in a good measurement or a scan, the next try works.

### What's checked at run time
- The search ends on a probe that fills 80% to 92% of the range, and the tile gives enough light
  (NOTES.md). Otherwise the reference is refused.
- Frames, maps and readings have the same width, and arithmetic doesn't overflow. Otherwise the call
  panics.
