import random
import server/scenarios { run_command, write_file }
import ./curve { Curve }
import ./helpers {
  Dip, csv_at, csv_of, curve_at, curve_of, easing_rise, every_few, listed_csv, noisy_curve,
  probe_from, seconds, steady_rise, steep_dip,
}
import ./roast_log { Events, RoastLog }
import ./run_helpers { findings, verdicts, with_logs }
import ./smoothing { Measurement, measure }

// How a logger makes one value's noise last for several readings.
type Filter = repeats | averages

// A ten-minute roast with a steep dip, which ends at first crack. It has a reading every `gap`, and
// each value's noise lasts for `count` of them.
fn filtered_curve(seed: Int, noise: F64, gap: Duration, filter: Filter, count: Int) -> Curve {
  dip = Dip { depth: 112, fade: 20, lag: 0 }
  var rng = random.new(u64(seed)), raw = List<F64>(), readings = List<Reading>()
  for tick in -count..=10m / gap {
    time = (gap * max(tick, 0)).float_seconds()
    raw.push(88.0 + time / 5.0 + dip.degrees_at(time) + noise * rng.normal())
    if tick < 0 { continue }
    degrees = match filter {
      :repeats => raw[raw.size - 1 - (tick + seed / 2) % count]
      :averages => raw.last_items(count).sum() / F64(count)
    }

    readings.push(Reading { time: tick * gap.ms(), degrees })
  }

  events = Events { charge: 0, first_crack: 600_000, end: 600_000 }
  Curve(RoastLog { events, readings, missing: [], bare_labels: [] })
}

// The share of measured rows that are called faster or slower, when only noise tells two logs
// apart. At three standard errors, it should be about 0.3%.
fn share_of_false_findings(curve_for: fn(Int) -> Curve, pairs: Int = 100) -> F64 {
  var measured = 0, mistaken = 0
  for seed in 0..pairs {
    found = verdicts(curve_for(2 * seed), curve_for(2 * seed + 1))
    measured += found.count(judged => judged is not :unknown(_))
    mistaken += found.count(judged => judged is :faster | :slower)
  }

  F64(mistaken) / F64(measured)
}

test "the scatter is the standard deviation of a reading's noise" {
  (noise, gap) = (each(0.1, 2.0), each(1s, 5s))
  curve = noisy_curve(each(1, 2), noise, gap, every_few(gap, 0s, 50_000s), steady_rise)
  expect (curve.noise.scatter / noise - 1.0).abs() < 0.04
}

test "the scatter is about the same whichever readings are missing" (pattern: [Bool; 12]) {
  if not pattern.has(true) { return }

  var rng = random.new(1)
  curve = curve_of(3000s, 3000s, time => {
    tick = time.to_int() else panic("a log has a row for each second")
    if pattern[tick % pattern.size] { 90.0 + time / 5.0 + rng.normal() } else { none }
  })

  expect 0.75 < curve.noise.scatter < 1.25
}

test "noise before charge and after drop isn't counted" {
  rows = "-4,90 -3,99 -2,90 -1,99 0,90,charge 1,91 2,92,fc 3,93,drop 4,99 5,90 6,99 7,90"
  expect Noise(probe_from(rows)).scatter == 0.0
}

test "uneven sampling isn't noise" {
  expect Noise(probe_from("0,90,charge 2,92 3,93 6,96 8,98 9,99 12,102,fc")).scatter < 1e-12
}

test "a smooth bend isn't noise" {
  expect curve_of(10s, 20s, time => 90.0 + time * time).noise.scatter == 0.0
}

test "a jump across a dropout isn't noise" {
  curve = curve_of(50s, 99s, time => {
    if time % 5.0 == 4.0 { none } else if time % 10.0 < 5.0 { 90.0 } else { 150.0 }
  })

  expect curve.noise.scatter == 0.0
}

test "a jump across a short log's only dropout isn't noise" {
  curve = curve_of(10s, 10s, time => {
    if time == 5.0 { none } else if time < 5.0 { 90.0 } else { 150.0 }
  })

  expect curve.noise.scatter == 0.0
}

test "a jump across a dropout isn't noise that lasts" {
  curve = curve_of(400s, 400s, time => {
    if time % 50.0 == 49.0 { none } else if time % 100.0 < 50.0 { 90.0 } else { 150.0 }
  })

  expect curve.noise.effective_scatter < 1e-9
}

test "noise that lasts isn't counted before charge or after drop" {
  log = filtered_curve(1, 1.0, 1s, :repeats, 5).probe.log
  events = Events { charge: 200_000, first_crack: 250_000, end: 300_000 }
  readings = log.readings.map(reading => {
    if 200_000 <= reading.time <= 300_000 { Reading { ..reading, degrees: 90.0 } } else { reading }
  })

  expect Curve(RoastLog { ..log, events, readings }).noise.effective_scatter < 1e-9
}

test "readings that are five seconds apart share no noise" {
  curve = filtered_curve(each(1..=10), 1.0, 5s, :repeats, 1)
  expect curve.noise.effective_scatter == curve.noise.scatter
}

test "allowing for noise that lasts adds at most a third where each reading's is its own" {
  (gap, noise) = (each(250ms, 1s, 2s, 4s, 5s, 10s), each(0.05, 1.0))
  var growth = 0.0
  for seed in 0..100 {
    curve = filtered_curve(seed, noise, gap, :repeats, count: 1)
    growth += curve.noise.effective_scatter / curve.noise.scatter / 100.0
  }

  expect growth <= 4.0 / 3.0
}

test "noise isn't called a difference where a logger took fewer readings" {
  times = every_few(5s, 0s, 395s) + every_few(2s, 400s, 600s)
  expect share_of_false_findings(seed => noisy_curve(seed, 1.5, 1s, times, steady_rise)) < 0.01
}

test "noise isn't called a difference where the probe keeps dropping out" {
  times = every_few(1s, 0s, 600s).filter(time => time.seconds() % 20 is 0 | 4 | 8)
  expect share_of_false_findings(seed => noisy_curve(seed, 0.5, 1s, times, steady_rise)) < 0.01
}

test "noise that lasts up to five seconds is called a difference in at most 1 row in 50" {
  // Each case has the time between readings, and the readings that noise lasts for.
  (gap, count) = each((1s, 2), (1s, 3), (1s, 4), (1s, 5), (2s, 2), (2.5s, 2), (250ms, 20))
  filter = each(Filter.all)
  expect share_of_false_findings(seed => filtered_curve(seed, 1.0, gap, filter, count)) <= 0.02
}

test "noise that lasts isn't called a difference where the probe keeps dropping out" {
  filter = each(Filter.all)
  share = share_of_false_findings(seed => {
    log = filtered_curve(seed, 1.0, 1s, filter, 5).probe.log
    readings = log.readings.filter(reading => reading.time % 20_000 < 17_000)
    Curve(RoastLog { ..log, readings })
  })

  expect share <= 0.02
}

test "noise is a difference in at most 1 row in 50, however few readings follow the dip" {
  (gap_in_dip, later_gap) = each((1m, 1m), (30s, 30s), (15s, 15s), (1s, 10s), (1s, 1m))
  (end, other_noise) = (each(3m, 5m, 6m, 10m), each(0.0, 1.5))
  times = every_few(gap_in_dip, 0s, 119s) + every_few(later_gap, 2m, end)
  share = share_of_false_findings(seed => {
    noisy_curve(seed, if seed % 2 == 0 { 1.5 } else { other_noise }, 5s, times, steep_dip)
  }, pairs: 500)

  expect share <= 0.02
}

// The time between readings after the dip.
type PaceInMillis = Int where 1000 <= it <= 60_000

// A noisy roast of at least eight minutes. Until 2:00, it has just the readings that are given,
// each as an eighth of a second and a temperature.
fn curve_with_dip(dip: [(u16, u8)], pace: PaceInMillis, seed: u8) -> Curve {
  var rng = random.new(seed)
  later = every_few(pace * 1ms, 2m, 8m + pace * 1ms)
  early = Map.of(dip, ((eighth, degrees)) => (Int(eighth) % 960 * 125, F64(degrees) + 1.0))
  curve_at(
    early.keys().sorted().map(millis => millis * 1ms) + later,
    later[later.size - 1],
    time => {
      millis = (time * 1000.0).round().to_int() else panic("a roast lasts minutes")
      early.get(millis) else (easing_rise(time) + 0.3 * rng.normal())
    },
  )
}

test "nothing in the dip changes a later rate, or how far it may be off" (
  dips: (List<(u16, u8)>, List<(u16, u8)>),
  pace: PaceInMillis,
  seed: u8,
) {
  (one, other) = (curve_with_dip(dips.0, pace, seed), curve_with_dip(dips.1, pace, seed))
  for start in 120..=420 by 60 {
    window = seconds(start, start + 60)
    expect measure(one, window) is some(measured) and measure(other, window) == measured
  }
}

test "a rate and how far it may be off are the same whenever the log's clock was started" (
  dip: List<(u16, u8)>,
  pace: PaceInMillis,
  seed: u8,
  charge: i32,
) {
  from_zero = curve_with_dip(dip + List.filled_by(120, i => (u16(8 * i), u8(100))), pace, seed)
  (log, end) = (from_zero.probe.log, from_zero.events().end + charge)
  readings = log.readings.map(reading => Reading { ..reading, time: reading.time + charge })
  shifted = Curve(RoastLog { ..log, events: Events { charge, first_crack: end, end }, readings })
  for start in 0..=420 by 60 {
    window = seconds(start, start + 60)
    moved = Span { start: window.start + charge, end: window.end + charge }
    expect measure(shifted, moved)
      == measure(from_zero, window).map(measured => Measurement { ..measured, window: moved })
  }
}

test "a noisy probe doesn't make up a difference, or hide a real one" with scenarios {
  with_logs(() => {
    var rng = random.new(each(1..=5))
    write_file("same", csv_of(480s, 600s, time => 89.0 + time / 5.0 + 3.0 * rng.float()))
    write_file("slow", csv_of(480s, 600s, time => 89.0 + time * 0.15 + 3.0 * rng.float()))
    expect not run_command("good same").stdout.contains("er by")
    expect run_command("good slow").stdout.contains("slower by")
  })
}

// Two logs of one roast, with a degree of noise. Their logger wrote each value three times.
const first_repeated = """
  99.3 100.7 103.4 101.6 102.4 101.1 105.3 104.5 105.6 106.0 105.2 106.6 106.1 107.5 109.2 109.2
  107.8 110.0 110.7 110.6 113.4 111.7 112.9 113.1 116.0 113.4 114.4 117.3 118.8 116.3 117.2 117.3
  120.4 121.3 120.2 119.8 122.7 120.7 124.3 122.9 122.7 124.6 126.2 126.1 126.4 127.5 129.1 129.2
  129.6 129.9 129.4 130.0 130.7 131.2 131.9 131.6 133.9 133.3 135.2 136.3 136.1 136.2 138.7 137.0
  138.7 138.5 139.5 139.7 140.9 142.1 143.6 141.9 142.0 143.6 143.2 143.8 145.0 147.0 147.5 147.1
  150.0 148.7 150.2 149.4 150.2 150.6 151.7 152.2 153.8 153.7 155.5 154.6 154.5 156.0 156.5 155.8
  157.6 158.0 157.0 158.8 158.5 160.0 161.9 162.0 162.5 161.8 163.2 164.9 163.6 166.6 166.9 165.2
  166.7 169.2 168.4 171.2 168.9 170.5 171.8 170.4 171.8 173.4 173.1 175.5 175.7 175.0 176.6 176.9
  177.4 178.9 178.6 178.7 180.6 178.2 181.2 181.1 182.1 182.3 182.1 184.6 185.5 185.1 186.3 185.7
  187.8 187.0 189.0 185.5 188.5 191.0 190.1 189.3 190.6 190.8 192.5 193.2 193.4 194.0 195.3 196.4
  196.3 196.5 195.8 196.8 197.2 199.8 199.0 200.6 200.8 202.4 201.2 199.8 201.9 204.2 205.8 205.1
  205.9 204.9 205.7 207.7 208.0 209.6 209.1 210.1 208.9 210.8 211.8 213.8 213.1 213.9 213.4 212.6
  215.6 216.2 217.5 217.6 218.8 217.2 218.1 218.5 219.8 219.8 220.0 221.2 222.1 222.8 223.1
  """
const second_repeated = """
  100.8 100.9 101.1 101.6 100.9 104.9 103.2 102.9 104.9 104.8 106.6 106.7 106.5 106.9 108.3 109.1
  110.3 109.2 111.4 113.1 112.3 111.4 113.5 113.2 115.5 114.9 115.1 115.1 116.0 117.1 117.7 118.9
  119.2 120.6 119.9 120.9 123.0 123.1 121.6 123.4 124.5 124.9 127.1 126.1 125.9 128.3 126.6 129.1
  128.4 129.5 130.7 131.0 132.6 131.8 132.1 132.3 134.0 135.3 136.2 135.4 135.7 138.0 136.8 140.6
  138.6 139.8 138.0 141.0 141.1 140.8 141.8 143.2 142.9 143.3 143.0 145.6 146.6 144.6 146.2 147.8
  148.8 149.1 148.7 149.0 150.7 150.9 152.4 152.4 154.0 152.8 153.6 153.8 155.9 154.5 156.6 157.6
  157.6 158.6 156.7 158.9 160.0 161.7 160.2 162.0 162.3 164.5 161.9 162.2 164.0 165.3 166.3 167.1
  166.8 169.2 167.2 169.3 172.4 168.0 171.9 171.9 171.3 172.7 173.9 173.9 176.2 175.0 177.0 178.3
  176.4 178.5 177.3 178.8 179.5 180.7 179.1 182.5 181.4 181.6 182.7 185.4 184.3 183.9 186.6 185.3
  187.0 187.8 189.1 187.7 188.4 189.9 189.0 189.9 191.0 192.8 192.1 193.1 193.9 194.3 194.5 194.7
  196.6 197.0 197.6 197.9 198.4 199.0 198.8 202.2 202.1 199.4 203.6 200.4 201.3 205.7 204.3 204.9
  206.2 208.9 207.4 207.4 207.1 208.1 207.8 211.8 210.1 211.5 209.8 212.5 212.8 213.8 213.9 215.5
  214.0 215.9 216.3 215.9 216.6 218.1 218.5 218.8 220.9 220.3 219.9 220.9 221.3 224.6 225.3
  """

fn written_three_times(values: Str) -> Text {
  degrees = values.words().filter_map(value => value.to_float())
  listed_csv(1s, 508s, List.filled_by(619, tick => degrees[tick / 3]))
}

test "noise that a logger repeats isn't a difference" with scenarios {
  with_logs(() => {
    expect findings(written_three_times(first_repeated), written_three_times(second_repeated)) == [
      "Probe dropouts: none",
      "Probe dropouts: none",
      "0:00-8:28 0:00-8:28 no clear difference (-0.2°/min)",
      "8:28-10:18 8:28-10:18 no clear difference (+1.0°/min)",
    ]
  })
}

// Two logs of one roast. Each has a value for every 5 seconds of the dip, and then for every 10.
const first_close_dip = """
  100.9 99.6 101.3 103.4 103.0 104.9 106.2 106.2 106.7 109.2 111.0 110.4 111.7 114.6 113.4 114.5
  118.4 115.5 118.8 117.0 119.4 122.5 123.2 122.1 123.5 124.7 130.2 128.0 131.9 133.8 135.8 138.7
  141.2 142.5 143.1 146.5 148.2 150.4 152.8 151.7 157.0 157.7 160.5 163.3 163.1 165.2 167.3 170.2
  170.9 173.6 176.1 179.7 181.8 181.0 183.8 186.7 189.1 191.3 190.6 196.2 196.1 197.1 198.7 202.1
  204.5 206.2 208.2 210.9 213.3 215.0 215.9 217.1 219.1
  """
const second_close_dip = """
  101.3 102.4 102.1 102.2 102.9 105.0 105.0 105.6 108.2 109.1 110.5 110.1 112.0 112.9 112.5 115.5
  116.3 119.4 118.2 118.9 121.2 121.2 122.9 122.6 124.2 126.7 126.9 130.1 132.2 133.9 136.7 137.6
  142.0 142.7 143.7 147.0 148.7 149.6 153.4 152.7 156.7 158.3 160.6 161.6 163.2 164.3 167.0 169.8
  173.5 175.3 175.5 175.2 180.2 182.5 181.5 185.0 187.8 190.1 192.4 195.2 196.4 197.0 201.9 201.4
  202.8 205.4 206.6 209.2 212.7 214.6 217.1 218.5 219.9
  """

// The dip is read each second, but its noise is only new with each value.
fn closely_read_dip(values: Str, charge: Duration) -> Text {
  degrees = values.words().filter_map(value => value.to_float())
  csv_at(every_few(1s, 0s, 119s) + every_few(10s, 120s, 600s), 480s, time => {
    tick = time.to_int() else panic("a roast lasts minutes")
    if tick < 120 { degrees[tick / 5] + F64(tick % 5) / 5.0 } else { degrees[12 + tick / 10] }
  }, charge: charge)
}

test "noise in a closely read dip isn't a difference, whenever the clocks were started"
    with scenarios {
  charges = each((300s, 600s), (0s, 0s))
  with_logs(() => {
    reference = closely_read_dip(first_close_dip, charges.0)
    expect findings(reference, closely_read_dip(second_close_dip, charges.1)) == [
      "Probe dropouts: none",
      "Probe dropouts: none",
      "0:00-8:00 0:00-8:00 no clear difference (-0.3°/min)",
      "8:00-10:00 8:00-10:00 no clear difference (+0.9°/min)",
    ]
  })
}
