import ./helpers { every_few, curve_at, seconds, steep_dip }

fn allowance_for(times: [Int], window: Span, degrees_at: fn(F64) -> F64) -> F64 {
  bend_allowance(curve_at(times, times[times.size - 1], degrees_at).probe.log, window)
}

test "a straight line misses nothing" {
  times = every_few(each(1000, 7000, 12_000), 0, 300_000)
  expect allowance_for(times, seconds(0, 30), time => 200.0 - time / 2.0) < 1e-9
}

test "nothing is allowed for a gap that starts at 2:00 or later" {
  times = every_few(10_000, 0, 300_000)
  expect allowance_for(times, seconds(119, 180), steep_dip) > 0.0
  expect allowance_for(times, seconds(120, 180), steep_dip) == 0.0
}

test "the turn at charge isn't part of the dip's bend" {
  window = seconds(0, 30)
  expect allowance_for(
    every_few(10_000, -30_000, 300_000),
    window,
    time => steep_dip(max(time, 0.0)),
  ) == allowance_for(every_few(10_000, 0, 300_000), window, steep_dip)
}

test "noise in a reading that's just after another isn't a bend" {
  times = every_few(10_000, 0, 300_000)
  crowded = (times + [each(1, 10_001, 20_001)]).sorted()
  noisy = allowance_for(crowded, seconds(0, 30), time => {
    steep_dip(time) + if time % 10.0 == 0.0 { 0.0 } else { 0.1 }
  })

  expect (noisy - allowance_for(times, seconds(0, 30), steep_dip)).abs() < 0.2
}
