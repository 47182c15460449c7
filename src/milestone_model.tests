// A plain model of the milestones, which the tests of milestones and of averages both use.
import ./degrees { Degrees }
import ./milestones { Milestone }
import ./probe { Probe }

// The milestone that a test expects, so many seconds after charge.
pub fn at(seconds: Int, degrees: Degrees?) -> Milestone {
  Milestone { since_charge: i128(seconds) * 1_000_000_000_000_000, degrees }
}

// The model takes what's unknown from the probe's list, and does the rest in floats.
fn is_unknown(probe: Probe, start: Int, end: Int) -> Bool {
  roast = probe.log.events.roast()
  probe.unknown_spans().any(span => {
    max(max(start, span.start), roast.start) < min(min(end, span.end), roast.end)
  })
}

// The time is in milliseconds, on the log's clock.
pub data Point { time: F64, degrees: F64? }

pub fn model_point(probe: Probe, time: Int) -> Point {
  readings = probe.log.readings
  var degrees = readings.first_where(reading => reading.time == time)?.degrees
  for i in 1..readings.size {
    (a, b) = (readings[i - 1], readings[i])
    if a.time < time < b.time and not is_unknown(probe, time - 1, time + 1) {
      weighted = a.degrees * F64(b.time - time) + b.degrees * F64(time - a.time)
      degrees = weighted / F64(b.time - a.time)
    }
  }

  Point { time: F64(time), degrees }
}

// Returns the turning point, and the dry end that the log would have with no mark.
pub fn model_turn_and_dry_end(probe: Probe) -> (Point?, Point?) {
  events = probe.log.events
  early = probe.log.readings.filter(reading => events.charge <= reading.time <= events.first_crack)
  lowest = early.filter(reading => early.all(other => reading.degrees <= other.degrees))
  (some(first), some(last)) = (lowest.first(), lowest.last()) else return (none, none)

  middle = lowest[if lowest.size % 2 == 0 { lowest.size / 2 - 1 } else { lowest.size / 2 }]
  var turn: Point? = Point { time: F64(middle.time), degrees: middle.degrees }
  if is_unknown(probe, first.time - 15_000, last.time + 15_000) { turn = none }

  target = if early[early.size - 1].degrees > 300.0 { 300.0 } else { 150.0 }
  for i in 1..early.size {
    (a, b) = (early[i - 1], early[i])
    if b.time <= last.time or b.degrees < target { continue }
    if last.degrees >= target or is_unknown(probe, a.time, b.time) { break }
    overshoot = (b.degrees - target) / (b.degrees - a.degrees) * F64(b.time - a.time)
    return (turn, Point { time: F64(b.time) - overshoot, degrees: target })
  }

  (turn, none)
}
