import ./helpers { curve_at, every_few, seconds, steep_dip }

fn allowance_for(times: [Duration], window: Span, degrees_at: fn(F64) -> F64) -> F64 {
  bend_allowance(curve_at(times, times[times.size - 1], degrees_at).probe.log, window)
}

test "a straight line misses nothing" {
  times = every_few(each(1s, 7s, 12s), 0s, 5m)
  expect allowance_for(times, seconds(0, 30), time => 200.0 - time / 2.0) < 1e-9
}

test "nothing is allowed for a gap that starts at 2:00 or later" {
  times = every_few(10s, 0s, 5m)
  expect allowance_for(times, seconds(119, 180), steep_dip) > 0.0
  expect allowance_for(times, seconds(120, 180), steep_dip) == 0.0
}

test "the turn at charge isn't part of the dip's bend" {
  window = seconds(0, 30)
  expect allowance_for(every_few(10s, -30s, 5m), window, time => steep_dip(max(time, 0.0)))
    == allowance_for(every_few(10s, 0s, 5m), window, steep_dip)
}

test "noise in a reading that's just after another isn't a bend" {
  times = every_few(10s, 0s, 5m)
  crowded = (times + [each(1ms, 10.001s, 20.001s)]).sorted()
  noisy = allowance_for(crowded, seconds(0, 30), time => {
    steep_dip(time) + if time % 10.0 == 0.0 { 0.0 } else { 0.1 }
  })

  expect (noisy - allowance_for(times, seconds(0, 30), steep_dip)).abs() < 0.2
}
