import random
import ./curve { Curve }
import ./helpers { curve_of, every_few, filtered_curve, noisy_curve, probe_from, steady_rise }
import ./roast_log { Events, RoastLog }

test "the scatter is the standard deviation of a reading's noise" {
  (noise, gap) = (each(0.1, 2.0), each(1s, 5s))
  curve = noisy_curve(each(1, 2), noise, gap, every_few(gap, 0s, 50_000s), steady_rise)
  expect (curve.noise.scatter / noise - 1.0).abs() < 0.04
}

test "the scatter is about the same whichever readings are missing" (pattern: [Bool; 12]) {
  if not pattern.has(true) { return }

  var rng = random.new(1)
  curve = curve_of(3000s, 3000s, time => {
    tick = time.to_int() else panic("a log has a row for each second")
    if pattern[tick % pattern.size] { 90.0 + time / 5.0 + rng.normal() } else { none }
  })

  expect 0.75 < curve.noise.scatter < 1.25
}

test "noise before charge and after drop isn't counted" {
  rows = "-4,90 -3,99 -2,90 -1,99 0,90,charge 1,91 2,92,fc 3,93,drop 4,99 5,90 6,99 7,90"
  expect Noise(probe_from(rows)).scatter == 0.0
}

test "uneven sampling isn't noise" {
  expect Noise(probe_from("0,90,charge 2,92 3,93 6,96 8,98 9,99 12,102,fc")).scatter < 1e-12
}

test "a smooth bend isn't noise" {
  expect curve_of(10s, 20s, time => 90.0 + time * time).noise.scatter == 0.0
}

test "a jump across a dropout isn't noise" {
  curve = curve_of(50s, 99s, time => {
    if time % 5.0 == 4.0 { none } else if time % 10.0 < 5.0 { 90.0 } else { 150.0 }
  })

  expect curve.noise.scatter == 0.0
}

test "a jump across a short log's only dropout isn't noise" {
  curve = curve_of(10s, 10s, time => {
    if time == 5.0 { none } else if time < 5.0 { 90.0 } else { 150.0 }
  })

  expect curve.noise.scatter == 0.0
}

test "a jump across a dropout isn't noise that lasts" {
  curve = curve_of(400s, 400s, time => {
    if time % 50.0 == 49.0 { none } else if time % 100.0 < 50.0 { 90.0 } else { 150.0 }
  })

  expect curve.noise.effective_scatter < 1e-9
}

test "noise that lasts isn't counted before charge or after drop" {
  log = filtered_curve(1, 1.0, 1s, :repeats, 5).probe.log
  events = Events { charge: 200_000, first_crack: 250_000, end: 300_000 }
  readings = log.readings.map(reading => {
    if 200_000 <= reading.time <= 300_000 { Reading { ..reading, degrees: 90.0 } } else { reading }
  })

  expect Curve(RoastLog { ..log, events, readings }).noise.effective_scatter < 1e-9
}

test "readings that are five seconds apart share no noise" {
  curve = filtered_curve(each(1..=10), 1.0, 5s, :repeats, 1)
  expect curve.noise.effective_scatter == curve.noise.scatter
}

test "allowing for noise that lasts adds at most a third where each reading's is its own" {
  (gap, noise) = (each(250ms, 1s, 2s, 4s, 5s, 10s), each(0.05, 1.0))
  var growth = 0.0
  for seed in 0..100 {
    curve = filtered_curve(seed, noise, gap, :repeats, count: 1)
    growth += curve.noise.effective_scatter / curve.noise.scatter / 100.0
  }

  expect growth <= 4.0 / 3.0
}
