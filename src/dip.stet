// The dip after charge, where the temperature falls and turns too sharply for sparse readings to
// follow. A bend is a second derivative, in degrees and milliseconds.
import ./roast_log { Events, Reading, RoastLog }
import ./timeline { Millis, Span, minute, second }

const dip_length: Millis = 2 * minute
const longest_gap: Millis = 12 * second

// The bend may be a little sharper within a gap than it looks from either end.
const headroom = 1.1

// A probe that's slow to start falling hides a sharp bend the other way in its first gap. The only
// sign is less bend there than the next gaps lead up to. This many times the shortfall is allowed.
const slow_start_factor = 5.0

// The time on the log's own clock at which the dip is taken to be over.
pub fn end(events: Events) -> Millis { events.charge + dip_length }

// The gap is between two readings that are too far apart to follow the dip.
pub fn is_missed_by(gap: Span, events: Events) -> Bool {
  gap.length() > longest_gap and gap.start < end(events)
}

// The straight lines between readings cut across the dip's bend. Returns how far that may put the
// rate over this window off, in degrees per minute.
pub fn bend_allowance(log: RoastLog, window: Span) -> F64 {
  readings = log.readings_in(log.events.roast())
  limit = min(window.end, end(log.events))
  after_start = readings.partition_point(reading => reading.time <= window.start)
  var total = 0.0
  for i in max(after_start, 1)..readings.size {
    gap = Span { start: readings[i - 1].time, end: readings[i].time }
    if gap.start >= limit { break }
    total += sharpest_bend(readings, i) * pull_of_bend(gap, window)
  }

  headroom * total * F64(minute)
}

// How sharply the curve may bend in the gap before the reading at `index`. It's judged by readings
// that are at least half of that gap apart, since the noise in nearer ones would look like a bend.
fn sharpest_bend(readings: [Reading], index: Int) -> F64 {
  (first, last) = (readings[index - 1], readings[index])
  spacing = (last.time - first.time).ceil_div(2)
  before = readings.partition_point(reading => reading.time <= first.time - spacing) - 1
  if before >= 0 {
    at_start = bend(readings[before], first, last).abs()
    next = next_spaced(readings, last, spacing) else return at_start
    return max(at_start, bend(first, last, next).abs())
  }

  // The roast's first gap has only later readings to go by.
  third = next_spaced(readings, last, spacing) else return 0.0
  at_end = bend(first, last, third)
  fourth = next_spaced(readings, third, spacing) else return at_end.abs()
  later = bend(last, third, fourth)
  latest = next_spaced(readings, fourth, spacing).map(next => bend(third, fourth, next)) else later
  expected = later + max(later - latest, 0.0)
  max(at_end.abs(), later.abs()) + slow_start_factor * max(expected - at_end, 0.0)
}

fn next_spaced(readings: [Reading], previous: Reading, spacing: Millis) -> Reading? {
  readings.get(readings.partition_point(reading => reading.time < previous.time + spacing))
}

fn slope(earlier: Reading, later: Reading) -> F64 {
  (later.degrees - earlier.degrees) / F64(later.time - earlier.time)
}

// The bend of the parabola through three readings.
fn bend(before: Reading, middle: Reading, after: Reading) -> F64 {
  2.0 * (slope(middle, after) - slope(before, middle)) / F64(after.time - before.time)
}

// The most that a bend of 1 in this gap moves the slope that's fitted to the window. The two halves
// of a window tilt it opposite ways, but the bend may differ between them, so they never cancel.
fn pull_of_bend(gap: Span, window: Span) -> F64 {
  center = window.start + window.length() / 2
  var total = 0.0
  for half in [Span { ..window, end: center }, Span { ..window, start: center }] {
    part = gap.intersection(half) else continue

    // Simpson's rule, which is exact for this cubic.
    for (share, weight) in [(0.0, 1.0), (0.5, 4.0), (1.0, 1.0)] {
      elapsed = F64(part.start - gap.start) + share * F64(part.length())
      cut_off = elapsed * (F64(gap.length()) - elapsed) / 2.0
      leverage = (F64(gap.start - center) + elapsed).abs()
      total += cut_off * leverage * weight * F64(part.length()) / 6.0
    }
  }

  12.0 * total / F64(window.length()).powi(3)
}
