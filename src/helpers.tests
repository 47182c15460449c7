// Builds logs for the other tests. A builder's times are Durations, and count from charge. Its
// `degrees_at` is the roast's shape, which takes the seconds since charge.
import random
import ./curve { Curve }
import ./input/log_file
import ./probe { Probe }
import ./roast_log { Events, Reading, RoastLog }
import ./timeline { Span }

pub fn seconds(start: Int, end: Int) -> Span { Span { start: start * 1000, end: end * 1000 } }

pub fn every_few(gap: Duration, start: Duration, end: Duration) -> List<Duration> {
  List.filled_by((end - start) / gap + 1, i => start + gap * i)
}

// Gains 12 degrees a minute throughout.
pub fn steady_rise(time: F64) -> F64 { 100.0 + time / 5.0 }

// A roast without its dip. It gains over 21 degrees a minute at first, and about 7 by 10:00.
pub fn easing_rise(time: F64) -> F64 { 65.0 + 0.36 * time - 0.0002 * time * time }

// The fall after charge, which fades with the first time constant. A slow probe lags by the second,
// so that its dip starts gently. Both are in seconds.
pub data Dip { depth: Depth, fade: Fade, lag: Lag }
pub type Depth = Int where 0 <= it <= 250
pub type Fade = Int where 15 <= it <= 45
pub type Lag = Int where 0 <= it <= 10

// How far the dip is above the rest of the roast.
pub fn Dip.degrees_at(self, time: F64) -> F64 {
  (fade, lag) = (F64(@fade), F64(@lag))
  held_back = if @lag == 0 { 0.0 } else { lag * (-time / lag).exp() }
  F64(@depth) * (fade * (-time / fade).exp() - held_back) / (fade - lag)
}

// Falls steeply from 200 degrees, and turns at about 1:10.
pub fn steep_dip(time: F64) -> F64 {
  easing_rise(time) + Dip { depth: 135, fade: 25, lag: 0 }.degrees_at(time)
}

// Falls from 200 degrees to under 108, and from 2:00 gains 12 degrees a minute.
pub fn brief_dip(time: F64) -> F64 {
  88.0 + time / 5.0 + 112.0 * max(1.0 - time / 120.0, 0.0).powi(3)
}

// Falls to 100 degrees at 1:20, and then gains 12 degrees a minute.
pub fn turning(time: F64) -> F64 { max(120.0 - time / 4.0, 84.0 + time / 5.0) }

// Falls to 100 degrees at 1:20, gains 15 a minute to 150, and then 12 to first crack at 8:00.
pub fn planned(time: F64, last_rate: F64) -> F64 {
  if time > 480.0 { return 190.0 + last_rate * (time - 480.0) / 60.0 }
  max(120.0 - time / 4.0, min(80.0 + time / 4.0, 94.0 + time / 5.0))
}

// Has a reading at each of the times, and no spike is taken out. The last is the drop.
pub fn curve_at(times: [Duration], first_crack: Duration, degrees_at: fn(F64) -> F64) -> Curve {
  readings =
    times.map(time => Reading { time: time.ms(), degrees: degrees_at(time.float_seconds()) })
  end = readings[readings.size - 1].time
  events = Events { charge: 0, first_crack: first_crack.ms(), end, has_drop: true }
  Curve(RoastLog { events, readings, missing: [], bare_labels: [] })
}

pub type Drop = at_last_row | at(Duration) | unmarked

// A log with a row at each of the times, whose clock shows `charge` at charge. An event is written
// beside the reading at its time if there's room, and otherwise on a row of its own at the end.
// Temperatures are rounded to `places`, unless that's none.
pub fn csv_at(
  times: [Duration],
  first_crack: Duration,
  degrees_at: fn(F64) -> F64?,
  drop: Drop = :at_last_row,
  charge: Duration = 0s,
  places: Int? = 1,
) -> Text {
  var events: List<(Duration, Text)> = [(0s, "charge"), (first_crack, "first crack")]
  match drop {
    :at_last_row => events.insert(1, (times[times.size - 1], "drop"))
    :at(time) => events.insert(1, (time, "drop"))
    :unmarked => {}
  }

  var text = "time,temperature,event\n"
  for time in times {
    text.add("{(charge + time).float_seconds()},")
    if degrees_at(time.float_seconds()) is some(degrees) {
      text.add(if places is some(count) { "{degrees.to_fixed(count)}," } else { "{degrees}," })
      if events.find_where(event => event.0 == time) is some(at) { text.add(events.remove(at).1) }
    }

    text.push('\n')
  }

  for (time, name) in events { text.add("{(charge + time).float_seconds()},,{name}\n") }
  text
}

// Has a reading every 10 seconds, first crack at 8:00 and drop at 10:00.
pub fn usual_csv(degrees_at: fn(F64) -> F64?) -> Text {
  csv_at(every_few(10s, 0s, 10m), 8m, degrees_at)
}

// Has a reading every 5 seconds, first crack at 4:00 and drop at 5:00.
pub fn plain_csv() -> Text { csv_at(every_few(5s, 0s, 300s), 240s, steady_rise) }

// Has an exact reading each second, and marks no drop.
pub fn csv_of(
  first_crack: Duration,
  end: Duration,
  degrees_at: fn(F64) -> F64?,
  charge: Duration = 0s,
) -> Text {
  csv_at(every_few(1s, 0s, end), first_crack, degrees_at, :unmarked, charge, places: none)
}

// Has these readings, `gap` apart. The last is the drop.
pub fn listed_csv(gap: Duration, first_crack: Duration, degrees: [F64]) -> Text {
  csv_at(every_few(gap, 0s, gap * (degrees.size - 1)), first_crack, time => {
    degrees[(time / gap.float_seconds()).to_int() else panic("a roast lasts minutes")]
  })
}

// The planned roast, which goes on evenly from first crack to this drop.
pub fn planned_csv(drop: Duration = 600s, drop_degrees: F64 = 206.0) -> Text {
  last_rate = (drop_degrees - 190.0) * 60.0 / (drop - 480s).float_seconds()
  csv_at(every_few(10s, 0s, drop - 1s) + [drop], 480s, time => planned(time, last_rate), places: 2)
}

pub fn curve_of(first_crack: Duration, end: Duration, degrees_at: fn(F64) -> F64?) -> Curve {
  Curve(log_file.parse(csv_of(first_crack, end, degrees_at)))
}

// The rows are separated by line breaks.
pub fn parse_rows(rows: Str) -> RoastLog { log_file.parse("time,temperature,event\n{rows}") }

// The rows are separated by spaces.
pub fn probe_from(rows: Str) -> Probe {
  Probe(log_file.parse("time,bt,event\n" + rows.replace(" ", "\n")))
}

// Adds normal noise whose standard deviation is `noise`, and which is new after each `lasts`. The
// last of the times is first crack.
pub fn noisy_curve(
  seed: Int,
  noise: F64,
  lasts: Duration,
  times: [Duration],
  degrees_at: fn(F64) -> F64,
) -> Curve {
  var rng = random.new(u64(seed))
  end = times[times.size - 1]
  errors = List.filled_by(end / lasts + 1, _ => noise * rng.normal())
  curve_at(times, end, time => {
    degrees_at(time) + errors[(time / lasts.float_seconds()).to_int() else panic("times are small")]
  })
}

// What a logger does next: take a run of readings, write a missing one, or write nothing for a
// while.
pub type Burst = readings(count: Few, gain: i8) | missing | silence(Few)
pub type Few = Int where 1 <= it <= 40

// First crack may fall between readings, in a dropout or after the last row.
pub fn flaky_curve(bursts: [Burst], crack_millis: u16, charge: Duration = 0s) -> Curve {
  crack = (charge + (Int(crack_millis) + 1) * 1ms).float_seconds()
  var time = charge.seconds(), text = "time,bt,event\n{time},,charge\n{crack},,fc\n"
  for burst in bursts {
    match burst {
      :readings(count, gain) => for i in 0..count {
        text.add("{time},{200.0 + F64(gain) * F64(i) / 100.0}\n")
        time += 1
      }
      :missing => {
        text.add("{time},\n")
        time += 1
      }
      :silence(length) => time += length
    }
  }

  Curve(log_file.parse(text))
}

// A short log that climbs unevenly through 150 or 300 degrees. It has ties, shared times, missing
// readings, spikes and long gaps, and its events may fall anywhere.
pub fn rough_curve(seed: Int) -> Curve {
  var rng = random.new(u64(seed)), time = 0
  charge = rng.below(8)
  crack = charge + 1 + rng.below(120)
  var rows = "{charge},,charge {crack},,fc"
  if rng.below(4) > 0 { rows.add(" {crack + rng.below(30)},,drop") }
  if rng.below(3) == 0 { rows.add(" {rng.below(120)},,yellow") }

  base = [143, 293][rng.below(2)]
  for _ in 0..60 {
    cell = match rng.below(80) {
      0 => "NaN"
      1 => "20"
      else => "{base + time / 10 + rng.below(4)}"
    }

    rows.add(" {time},{cell}")
    time += if rng.below(60) == 0 { 13 } else { rng.below(5) }
  }

  Curve(probe_from(rows).log)
}
