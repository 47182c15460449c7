import server/scenarios
import ./curve { Curve }
import ./helpers {
  Dip, brief_dip, csv_at, curve_at, easing_rise, every_few, listed_csv, probe_from, seconds,
  steady_rise, steep_dip,
}
import ./run_helpers { findings, verdicts, with_logs }

test "a gap of over 12 seconds is wholly unknown if it starts before 2:00, but isn't a dropout" {
  rows = "0,90,charge 12,90 24,90 36,90 48,90 60,90 72,90 84,90 96,90 108,90"
  expect probe_from("{rows} 120,90 145,90,fc").unknown_spans().is_empty()

  early = probe_from("{rows} 119.999,90 132,90 145,90,fc")
  expect early.unknown_spans() == [Span { start: 119_999, end: 132_000 }]
  expect early.dropouts().is_empty()
}

test "a log that's kept each minute says nothing about the dip after charge" with scenarios {
  with_logs(() => {
    logger = csv_at(every_few(5s, 0s, 600s), 480s, brief_dip)
    expect findings(logger, csv_at(every_few(60s, 0s, 600s), 480s, brief_dip)) == [
      "Probe dropouts: none",
      "Probe dropouts: none",
      "0:00-2:00 0:00-2:00 unknown: too few readings to measure",
      "2:00-8:00 2:00-8:00 no clear difference (0.0°/min)",
      "8:00-10:00 8:00-10:00 no clear difference (0.0°/min)",
    ]
  })
}

test "in the dip, readings may be 12 seconds apart but not 13" with scenarios {
  with_logs(() => {
    reference = csv_at(every_few(5s, 0s, 320s), 260s, steady_rise)
    development = every_few(10s, 260s, 320s)
    twelve =
      csv_at(every_few(12s, 0s, 252s) + development, 260s, time => 100.0 + time / 2.0, charge: 30s)
    expect findings(reference, twelve) == [
      "Probe dropouts: none",
      "Probe dropouts: none",
      "0:00-4:20 0:00-4:20 faster by 18.0°/min",
      "4:20-5:20 4:20-5:20 faster by 18.0°/min",
    ]

    thirteen =
      csv_at(every_few(13s, 0s, 247s) + development, 260s, time => 100.0 + time / 2.0, charge: 30s)
    expect findings(reference, thirteen) == [
      "Probe dropouts: none",
      "Probe dropouts: none",
      "0:00-2:10 0:00-2:10 unknown: too few readings to measure",
      "2:10-4:20 2:10-4:20 faster by 18.0°/min",
      "4:20-5:20 4:20-5:20 faster by 18.0°/min",
    ]
  })
}

fn allowance_for(times: [Duration], window: Span, degrees_at: fn(F64) -> F64) -> F64 {
  bend_allowance(curve_at(times, times[times.size - 1], degrees_at).probe.log, window)
}

test "a straight line misses nothing" {
  times = every_few(each(1s, 7s, 12s), 0s, 5m)
  expect allowance_for(times, seconds(0, 30), time => 200.0 - time / 2.0) < 1e-9
}

test "nothing is allowed for a gap that starts at 2:00 or later" {
  times = every_few(10s, 0s, 5m)
  expect allowance_for(times, seconds(119, 180), steep_dip) > 0.0
  expect allowance_for(times, seconds(120, 180), steep_dip) == 0.0
}

test "the turn at charge isn't part of the dip's bend" {
  window = seconds(0, 30)
  expect allowance_for(every_few(10s, -30s, 5m), window, time => steep_dip(max(time, 0.0)))
    == allowance_for(every_few(10s, 0s, 5m), window, steep_dip)
}

test "noise in a reading that's just after another isn't a bend" {
  times = every_few(10s, 0s, 5m)
  crowded = (times + [each(1ms, 10.001s, 20.001s)]).sorted()
  noisy = allowance_for(crowded, seconds(0, 30), time => {
    steep_dip(time) + if time % 10.0 == 0.0 { 0.0 } else { 0.1 }
  })

  expect (noisy - allowance_for(times, seconds(0, 30), steep_dip)).abs() < 0.2
}

test "a roast doesn't differ from itself, however often it's read" with scenarios {
  with_logs(() => {
    logger = csv_at(every_few(1s, 0s, 600s), 480s, brief_dip)
    for gap in every_few(1s, 2s, 90s) {
      sparse = csv_at(every_few(gap, 0s, 479s) + every_few(gap, 480s, 660s), 480s, brief_dip)
      expect not findings(logger, sparse).any(line => line.contains("er by"))
    }
  })
}

test "a steep dip isn't slower for being read less often" with scenarios {
  with_logs(() => {
    logs = [1s, 5s, 10s, 12s].map(gap => {
      csv_at(every_few(gap, 0s, 600s), 480s, time => steep_dip(time) * 1.8 + 32.0)
    })

    for (batch, amount) in [(1, "-0.1"), (2, "-0.4"), (3, "-0.6")] {
      expect findings(logs[0], logs[batch]) == [
        "Probe dropouts: none",
        "Probe dropouts: none",
        "0:00-8:00 0:00-8:00 no clear difference ({amount}°/min)",
        "8:00-10:00 8:00-10:00 no clear difference (0.0°/min)",
      ]
    }
  })
}

test "a plain difference shows in a steep dip" with scenarios {
  with_logs(() => {
    hot = csv_at(every_few(10s, 0s, 600s), 480s, time => steep_dip(time) + time / 5.0)
    expect findings(csv_at(every_few(5s, 0s, 600s), 480s, steep_dip), hot) == [
      "Probe dropouts: none",
      "Probe dropouts: none",
      "0:00-8:00 0:00-8:00 faster by 11.8°/min",
      "8:00-10:00 8:00-10:00 faster by 12.0°/min",
    ]
  })
}

// The time between readings that are close enough to give a rate in the dip.
type DipGapInMillis = Int where 500 <= it <= 12_000

// A roast with no noise, which is read to a tenth of a degree. It gains `extra` degrees a minute.
fn dipping_curve(dip: Dip, gap: DipGapInMillis, extra: F64 = 0.0) -> Curve {
  times = every_few(gap * 1ms, 0s, 8m - gap / 2 * 1ms) + [8m]
  curve_at(times, 8m, time => {
    ((easing_rise(time) + dip.degrees_at(time) + extra * time / 60.0) * 10.0).round() / 10.0
  })
}

test "a roast is never faster or slower than itself, whatever its dip and its two paces" (
  dip: Dip,
  gaps: (DipGapInMillis, DipGapInMillis),
) {
  (reference, batch) = (dipping_curve(dip, gaps.0), dipping_curve(dip, gaps.1))
  expect verdicts(reference, batch, each(10s, 30s, 60s)).all(judged => judged is :similar)
}

test "12 degrees a minute shows in every row of a usual dip, at any two paces" (
  gaps: (DipGapInMillis, DipGapInMillis),
) {
  dip = Dip { depth: 120, fade: each(25, 45), lag: 0 }
  (cool, hot) = (dipping_curve(dip, gaps.0), dipping_curve(dip, gaps.1, extra: 12.0))
  expect verdicts(cool, hot).all(judged => judged is :faster)
  expect verdicts(hot, cool).all(judged => judged is :slower)
}

// The time between readings after the dip.
type PaceInSeconds = Int where 1 <= it <= 60

// Is read at each of the gaps in turn until 2:00, and then at a steady pace. It gains `extra`
// degrees a minute from 3:00.
fn unevenly_read(dip: Dip, gaps: [DipGapInMillis], pace: PaceInSeconds, extra: F64) -> Curve {
  var times: List<Duration> = [0s]
  for gap in gaps { times.push(times[times.size - 1] + gap * 1ms) }
  later = every_few(pace * 1s, 2m, 10m)
  curve_at(times.filter(time => time < 2m) + later, later[later.size - 1], time => {
    easing_rise(time) + dip.degrees_at(time) + extra * max(time - 180.0, 0.0) / 60.0
  })
}

test "4 degrees a minute shows later in a smooth roast, whatever its dip and however it's read" (
  dip: Dip,
  gaps: (List<DipGapInMillis>, List<DipGapInMillis>),
  pace: PaceInSeconds,
) {
  reference = unevenly_read(dip, gaps.0, pace, extra: 0.0)
  batch = unevenly_read(dip, gaps.1, pace, extra: 4.0)
  expect verdicts(reference, batch).last_items(9).all(judged => judged is :faster)
}

test "the dip doesn't hide a plain difference in a log that's kept by hand" with scenarios {
  with_logs(() => {
    reference = listed_csv(1m, 480s, [200, 98, 109, 127, 144, 158, 171, 182, 193, 201, 209])
    slow = listed_csv(1m, 480s, [200, 98, 109, 127, 140, 150, 159, 166, 173, 177, 181])
    expect findings(reference, slow.replace("420,166.0", "420,")) == [
      "Probe dropouts: none",
      "Probe dropouts: 6:00-8:00",
      "0:00-2:00 0:00-2:00 unknown: too few readings to measure",
      "2:00-3:00 2:00-3:00 no clear difference (-0.3°/min)",
      "3:00-6:00 3:00-6:00 slower by 3.9°/min",
      "6:00-8:00 6:00-8:00 unknown: batch probe dropped out",
      "8:00-10:00 8:00-10:00 slower by 4.0°/min",
    ]

    short = listed_csv(1m, 360s, [200, 98, 109, 127, 145, 163, 181, 199])
    fast = listed_csv(1m, 360s, [200, 98, 109, 127, 150, 173, 196, 219])
    expect findings(short, fast).last_items(2)
      == ["3:00-6:00 3:00-6:00 faster by 4.9°/min", "6:00-7:00 6:00-7:00 faster by 5.0°/min"]
  })
}

// Its dip starts gently, and it gains `extra` degrees a minute from 3:00.
fn slow_probe_csv(times: [Duration], extra: F64) -> Text {
  csv_at(times, 480s, time => {
    dip = 178.0 * (-time / 25.0).exp() - 43.0 * (-time / 6.0).exp()
    easing_rise(time) + dip + extra * max(time - 180.0, 0.0) / 60.0
  })
}

test "a dip that's read unevenly, or more closely, doesn't hide a plain difference" with scenarios {
  with_logs(() => {
    reference = slow_probe_csv(every_few(5s, 0s, 600s), 0.0)
    var early = slow_probe_csv(every_few(5s, 0s, 600s), 5.0)
    for time in 5..50 by 10 { early = early.replace("\n{time},", "\n{time - 1}.999,") }
    expect findings(reference, early) == [
      "Probe dropouts: none",
      "Probe dropouts: none",
      "0:00-3:00 0:00-3:00 no clear difference (+0.1°/min)",
      "3:00-8:00 3:00-8:00 faster by 4.9°/min",
      "8:00-10:00 8:00-10:00 faster by 5.0°/min",
    ]

    close = slow_probe_csv(every_few(2s, 0s, 28s) + every_few(5s, 30s, 600s), 2.0)
    expect findings(reference, close) == [
      "Probe dropouts: none",
      "Probe dropouts: none",
      "0:00-3:00 0:00-3:00 no clear difference (-0.3°/min)",
      "3:00-8:00 3:00-8:00 faster by 2.0°/min",
      "8:00-10:00 8:00-10:00 faster by 2.0°/min",
    ]
  })
}
