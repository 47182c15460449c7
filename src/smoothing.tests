import ./helpers { curve_of, every_few, noisy_curve, seconds, steady_rise }
import ./roast_log { Events, RoastLog }

test "a window shrinks on both sides near a boundary" {
  bounds = seconds(0, 300)
  expect centered_window(seconds(60, 90), bounds, minute) == seconds(45, 105)
  expect centered_window(seconds(5, 35), bounds, minute) == seconds(0, 40)
  expect centered_window(seconds(270, 300), bounds, minute) == seconds(270, 300)
  expect centered_window(seconds(60, 180), bounds, minute) == seconds(60, 180)
}

test "a falling rate of rise is measured with no lag" {
  // The true rate is 30 degrees a minute at first, and falls by 0.1 each second.
  curve = curve_of(200s, 300s, time => 90.0 + time / 2.0 - time * time / 1200.0)
  reach = each(1, 15, 30)
  for center in 30..=270 {
    expect measure(curve, seconds(center - reach, center + reach))?.rate == Rate.units(300 - center)
  }
}

test "a sharp turn stays where it is, even if readings are denser on one side" {
  times = [0, 10, 20, 30, 31, 32, 33, 34, 35, 36, 60]
  readings =
    times.map(time => Reading { time: time * 1000, degrees: 90.0 + F64((time - 30).abs()) })
  expect per_minute(fitted_slope(readings, seconds(0, 60))) == 0
}

test "noise is smoothed away" {
  curve = curve_of(200s, 300s, time => 90.0 + time / 5.0 + 0.5 * (2.0 * time).sin())
  expect measure(curve, seconds(100, 160))?.rate == 12.0
}

test "a rate's standard error is within a twentieth of how far noise really moves it" {
  // Each case has the time between readings, and the seconds in a window.
  (gap, width) = each((1s, 60), (1s, 10), (5s, 30), (10s, 5))
  count = 2000
  curve = noisy_curve(1, 2.0, gap, every_few(gap, 0s, count * width * 1s), steady_rise)
  var actual = 0.0, predicted = 0.0
  for i in 0..count {
    measured = measure(curve, seconds(i * width, (i + 1) * width)) else panic("no reading is lost")
    actual += (F64(measured.rate.units) / 10.0 - 12.0).powi(2)
    predicted += measured.noise.powi(2)
  }

  expect ((actual / predicted).sqrt() - 1.0).abs() < 0.05
}

test "nothing leaks across a dropout" {
  curve = curve_of(200s, 300s, time => {
    if time == 100.0 { return none }
    time / 5.0 + if time < 100.0 { 90.0 } else { 400.0 }
  })

  expect measure(curve, seconds(40, 99))?.rate == 12.0
  expect measure(curve, seconds(40, 100)) is none
  expect measure(curve, seconds(70, 130)) is none
  expect measure(curve, seconds(101, 160))?.rate == 12.0
}

// Unevenly spaced readings, from a pause in milliseconds and a temperature for each.
fn uneven_readings(steps: [(u8, u8)]) -> List<Reading> {
  var readings: List<Reading> = [Reading { time: 0, degrees: 90.0 }], time = 0
  for (pause, degrees) in steps {
    time += 100 + Int(pause)
    readings.push(Reading { time, degrees: F64(degrees) })
  }

  readings + [Reading { time: time + 500, degrees: 100.0 }]
}

test "a standard error is how far the noise of each reading moves the fit" (steps: List<(u8, u8)>) {
  // No gap is over twice another, so none is a dropout.
  readings = uneven_readings(steps.map(((pause, degrees)) => (pause / 3 + 150, degrees)))
  end = readings[readings.size - 1].time
  events = Events { charge: 0, first_crack: end, end }
  curve = Curve(RoastLog { events, readings, missing: [], bare_labels: [] })
  window = Span { start: 30, end: end - 70 }
  var variance = 0.0
  for i in 0..readings.size {
    var nudged = copy readings
    nudged[i].degrees += curve.noise.effective_scatter
    variance += (fitted_slope(nudged, window) - fitted_slope(readings, window)).powi(2)
  }

  measured = measure(curve, window) else panic("no reading is lost")
  expect (measured.noise - variance.sqrt() * F64(minute)).abs() < 1e-6
}

// A method that lagged would lead when it's run backward, and so give another answer.
test "the past and the future count equally" (steps: List<(u8, u8)>) {
  readings = uneven_readings(steps)
  end = readings[readings.size - 1].time - 70
  mirrored = readings.reversed().map(reading => Reading { ..reading, time: -reading.time })
  forward = fitted_slope(readings, Span { start: 30, end })
  expect (forward + fitted_slope(mirrored, Span { start: -end, end: -30 })).abs() < 1e-12
}

test "the slope is that of a plain regression on each millisecond" (steps: List<(u8, u8)>) {
  readings = uneven_readings(steps)
  window = Span { start: 30, end: readings[readings.size - 1].time - 70 }
  var covariance = 0.0, variance = 0.0
  for i in 1..readings.size {
    (a, b) = (readings[i - 1], readings[i])
    for tick in max(a.time, window.start)..min(b.time, window.end) {
      time = F64(tick) + 0.5
      degrees = a.degrees + (b.degrees - a.degrees) * (time - F64(a.time)) / F64(b.time - a.time)
      offset = time - F64(window.start + window.end) / 2.0
      covariance += offset * degrees
      variance += offset * offset
    }
  }

  expect (fitted_slope(readings, window) - covariance / variance).abs() < 1e-5
}
