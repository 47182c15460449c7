// Builds logs for the other tests, with times in seconds.
import random
import ./curve { Curve }
import ./input/log_file
import ./probe { Probe }
import ./roast_log { Events, Reading, RoastLog }
import ./timeline { Span }

pub fn seconds(start: Int, end: Int) -> Span { Span { start: start * 1000, end: end * 1000 } }

pub fn every_few(gap: Int, start: Int, end: Int) -> List<Int> {
  var times = List<Int>()
  for time in start..=end by gap { times.push(time) }
  times
}

// Gains 12 degrees a minute throughout.
pub fn steady_rise(time: F64) -> F64 { 100.0 + time / 5.0 }

// A roast without its dip. It gains over 21 degrees a minute at first, and about 7 by 10:00.
pub fn easing_rise(time: F64) -> F64 { 65.0 + 0.36 * time - 0.0002 * time * time }

// The fall after charge, which fades with the first time constant. A slow probe lags by the second,
// so that its dip starts gently. Both are in seconds.
pub data Dip { depth: Depth, fade: Fade, lag: Lag }
pub type Depth = Int where 0 <= it <= 250
pub type Fade = Int where 15 <= it <= 45
pub type Lag = Int where 0 <= it <= 10

// How far the dip is above the rest of the roast.
pub fn Dip.degrees_at(self, time: F64) -> F64 {
  (fade, lag) = (F64(@fade), F64(@lag))
  held_back = if @lag == 0 { 0.0 } else { lag * (-time / lag).exp() }
  F64(@depth) * (fade * (-time / fade).exp() - held_back) / (fade - lag)
}

// Falls steeply from 200 degrees, and turns at about 1:10.
pub fn steep_dip(time: F64) -> F64 {
  easing_rise(time) + Dip { depth: 135, fade: 25, lag: 0 }.degrees_at(time)
}

// Has a reading at each of the times, which are in milliseconds from charge. The last is the drop.
pub fn curve_at(times: [Int], first_crack: Int, degrees_at: fn(F64) -> F64) -> Curve {
  readings = times.map(time => Reading { time, degrees: degrees_at(F64(time) / 1000.0) })
  events = Events { charge: 0, first_crack, end: times[times.size - 1], has_drop: true }
  Curve(RoastLog { events, readings, missing: [], bare_labels: [] })
}

// A log with a row for each second from charge to `end`. All times but `charge` count from it.
pub fn log_text_from(charge: Int, first_crack: Int, end: Int, degrees_at: fn(F64) -> F64?) -> Text {
  var text = "time,temperature,event\n{charge},,charge\n{charge + first_crack},,first crack\n"
  for elapsed in 0..=end {
    cell = if degrees_at(F64(elapsed)) is some(degrees) { "{degrees}" } else { "" }
    text.add("{charge + elapsed},{cell}\n")
  }

  text
}

pub fn log_text(first_crack: Int, end: Int, degrees_at: fn(F64) -> F64?) -> Text {
  log_text_from(0, first_crack, end, degrees_at)
}

pub fn curve_of(first_crack: Int, end: Int, degrees_at: fn(F64) -> F64?) -> Curve {
  Curve(log_file.parse(log_text(first_crack, end, degrees_at)))
}

// The rows are separated by line breaks.
pub fn parse_rows(rows: Str) -> RoastLog { log_file.parse("time,temperature,event\n{rows}") }

// The rows are separated by spaces.
pub fn probe_from(rows: Str) -> Probe {
  Probe(log_file.parse("time,bt,event\n" + rows.replace(" ", "\n")))
}

// Gains 12 degrees a minute, with normal noise whose standard deviation is `noise`. It has a
// reading every `gap` seconds, and ends at first crack.
pub fn noisy_curve(seed: u64, noise: F64, gap: Int, end: Int) -> Curve {
  var rng = random.new(seed), readings = List<Reading>()
  for time in 0..=end by gap {
    degrees = 90.0 + F64(time) / 5.0 + noise * rng.normal()
    readings.push(Reading { time: time * 1000, degrees })
  }

  events = Events { charge: 0, first_crack: end * 1000, end: end * 1000 }
  Curve(RoastLog { events, readings, missing: [], bare_labels: [] })
}

// How a logger makes one value's noise last for several readings.
pub type Filter = repeats | averages

// A ten-minute roast with a steep dip, which ends at first crack. It has a reading every `gap`
// milliseconds, and each value's noise lasts for `count` of them.
pub fn filtered_curve(seed: Int, noise: F64, gap: Int, filter: Filter, count: Int) -> Curve {
  dip = Dip { depth: 112, fade: 20, lag: 0 }
  var rng = random.new(u64(seed)), raw = List<F64>(), readings = List<Reading>()
  for tick in -count..=600_000 / gap {
    time = F64(max(tick, 0) * gap) / 1000.0
    raw.push(88.0 + time / 5.0 + dip.degrees_at(time) + noise * rng.normal())
    if tick < 0 { continue }
    degrees = match filter {
      :repeats => raw[raw.size - 1 - (tick + seed / 2) % count]
      :averages => raw.last_items(count).sum() / F64(count)
    }

    readings.push(Reading { time: tick * gap, degrees })
  }

  events = Events { charge: 0, first_crack: 600_000, end: 600_000 }
  Curve(RoastLog { events, readings, missing: [], bare_labels: [] })
}

// What a logger does next: take a run of readings, write a missing one, or write nothing for a
// while.
pub type Burst = readings(count: Few, gain: i8) | missing | silence(Few)
pub type Few = Int where 1 <= it <= 40

// First crack may fall between readings, in a dropout or after the last row.
pub fn flaky_curve(bursts: [Burst], crack_millis: u16, charge: Int = 0) -> Curve {
  crack = F64(charge * 1000 + Int(crack_millis) + 1) / 1000.0
  var text = "time,bt,event\n{charge},,charge\n{crack},,fc\n", time = charge
  for burst in bursts {
    match burst {
      :readings(count, gain) => for i in 0..count {
        text.add("{time},{200.0 + F64(gain) * F64(i) / 100.0}\n")
        time += 1
      }
      :missing => {
        text.add("{time},\n")
        time += 1
      }
      :silence(length) => time += length
    }
  }

  Curve(log_file.parse(text))
}

// A short log that climbs unevenly through 150 or 300 degrees. It has ties, shared times, missing
// readings, spikes and long gaps, and its events may fall anywhere.
pub fn rough_curve(seed: Int) -> Curve {
  var rng = random.new(u64(seed)), time = 0
  charge = rng.below(8)
  crack = charge + 1 + rng.below(120)
  var rows = "{charge},,charge {crack},,fc"
  if rng.below(4) > 0 { rows.add(" {crack + rng.below(30)},,drop") }
  if rng.below(3) == 0 { rows.add(" {rng.below(120)},,yellow") }

  base = [143, 293][rng.below(2)]
  for _ in 0..60 {
    cell = match rng.below(80) {
      0 => "NaN"
      1 => "20"
      else => "{base + time / 10 + rng.below(4)}"
    }

    rows.add(" {time},{cell}")
    time += if rng.below(60) == 0 { 13 } else { rng.below(5) }
  }

  Curve(probe_from(rows).log)
}
