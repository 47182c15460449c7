// Measures a smoothed rate of rise, as the slope of the straight line that best fits a window.
import ./curve { Curve }
import ./dip
import ./noise { Noise }
import ./roast_log { Reading }
import ./timeline { Millis, Span, Time, minute }

// Degrees per minute of the log's own time.
pub type Rate = Decimal(1)

// `noise` is the rate's standard error, from the probe's effective scatter. `missed_bend` is how
// far the rate may be off because the dip bends between readings.
pub data Measurement { rate: Rate, noise: F64, missed_bend: F64 = 0.0, window: Span }

// Widens `focus` toward `width`, by the same amount on both sides. If `bounds` stops one side, it
// stops the other too, since a lopsided window would lag or lead.
pub fn centered_window(focus: Span, bounds: Span, width: Millis) -> Span {
  require bounds.contains(focus)
  claim result.start + result.end == focus.start + focus.end
  claim bounds.contains(result) and result.contains(focus)

  wanted = max(width - focus.length(), 0) / 2
  margin = min(wanted, min(focus.start - bounds.start, bounds.end - focus.end))
  Span { start: focus.start - margin, end: focus.end + margin }
}

// The share of a fit's weight that lies before `time`, from 0 at the window's start to 1 at its
// end.
fn weight_before(time: Time, window: Span) -> F64 {
  position = F64(time.clamp(window.start, window.end) - window.start) / F64(window.length())
  position * position * (3.0 - 2.0 * position)
}

// What each degree that's gained between two neighboring readings adds to the fitted slope.
fn pull_of_gap(earlier: Reading, later: Reading, window: Span) -> F64 {
  weight = weight_before(later.time, window) - weight_before(earlier.time, window)
  weight / F64(later.time - earlier.time)
}

// The least-squares slope of the curve that joins the readings, which is a weighted mean of the
// slopes between them. A fit to the readings alone would be pulled off center, toward wherever they
// are densest.
fn fitted_slope(readings: [Reading], window: Span) -> F64 {
  var slope = 0.0
  for i in 1..readings.size {
    (earlier, later) = (readings[i - 1], readings[i])
    slope += pull_of_gap(earlier, later, window) * (later.degrees - earlier.degrees)
  }

  slope
}

fn per_minute(degrees_per_milli: F64) -> Rate {
  Rate.from_float(degrees_per_milli * F64(minute), :half_even)
    else panic("temperatures are bounded, and readings are at least a millisecond apart")
}

// How far the readings' noise moves the fitted slope, in degrees per minute. A reading that's too
// high raises the slope before it and lowers the one after it, so only the difference counts.
fn standard_error(readings: [Reading], window: Span, noise: Noise) -> F64 {
  var variance = 0.0, pull_before = 0.0
  for i, reading in readings {
    pull = readings.get(i + 1).map(next => pull_of_gap(reading, next, window)) else 0.0
    variance += (pull_before - pull).powi(2) * noise.variance_at(readings, i)
    pull_before = pull
  }

  F64(minute) * variance.sqrt()
}

// The rate and its noise come from this curve's readings in the window, on its own clock. No event
// falls between two of those readings, and none of them is too far from the next to follow the dip.
pub spec fn Measurement.is_from(self, curve: Curve) -> Bool {
  probe = curve.probe
  @window.start < @window.end
    and probe.readings_over(@window) is some(readings)
    and (every i in 1..readings.size {
      not probe.log.events.any_between(readings[i - 1].time, readings[i].time)
        and not probe.log.events.dip_is_missed_between(readings[i - 1].time, readings[i].time)
    })
    and @rate == per_minute(fitted_slope(readings, @window))
    and identical(@noise, standard_error(readings, @window, curve.noise))
    and identical(@missed_bend, dip.bend_allowance(probe.log, @window))
}

// Returns none if the curve is unknown anywhere in the window.
pub fn measure(curve: Curve, window: Span) -> Measurement? {
  require window.start < window.end
  claim (result is not none) == curve.probe.knows(window)
  claim if result is some(measured) { measured.window == window and measured.is_from(curve) }

  readings = try curve.probe.curve_over(window)
  Measurement {
    rate: per_minute(fitted_slope(readings, window)),
    noise: standard_error(readings, window, curve.noise),
    missed_bend: dip.bend_allowance(curve.probe.log, window),
    window,
  }
}
