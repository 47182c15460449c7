// Finds a roast's milestones, from its own log alone.
import ./probe { Probe }
import ./roast_log { Reading, RoastLog }
import ./timeline { Micros, Millis, Span, Time, micros_per_milli, second }

// Unknown time this close to the lowest readings may hide a lower one.
const turn_clearance: Millis = 15 * second

// Floats would break ties, since to them the average of 100.1 and 100.3 is under 100.2.
pub type Degrees = Decimal(9)

fn to_degrees(value: F64) -> Degrees {
  Degrees.units((value * 1e9).round().to_int() else panic("temperatures are bounded"))
}

// `degrees` is none if the temperature then is unknown.
pub data Milestone { since_charge: Micros, degrees: Degrees? }

// A milestone is none if it can't be told.
pub data Milestones {
  charge: Milestone,
  turning_point: Milestone?,
  dry_end: Milestone?,
  first_crack: Milestone,
  drop: Milestone?,
}

pub fn find(probe: Probe) -> Milestones {
  events = probe.log.events
  Milestones {
    charge: milestone_at(probe, events.charge),
    turning_point: turning_point(probe).map(time => milestone_at(probe, time)),
    dry_end: events.dry_end.map(time => milestone_at(probe, time)),
    first_crack: milestone_at(probe, events.first_crack),
    drop: if events.has_drop { milestone_at(probe, events.end) } else { none },
  }
}

fn milestone_at(probe: Probe, time: Time) -> Milestone {
  Milestone { since_charge: since_charge(probe, time), degrees: degrees_at(probe, time) }
}

fn since_charge(probe: Probe, time: Time) -> Micros {
  (time - probe.log.events.charge) * micros_per_milli
}

// The reading at that time, or else a point on the line between its neighbors.
fn degrees_at(probe: Probe, time: Time) -> Degrees? {
  readings = probe.log.readings
  next = readings.partition_point(reading => reading.time < time)
  later = try readings.get(next)
  if later.time == time { return to_degrees(later.degrees) }

  earlier = try readings.get(next - 1)
  gap = Span { start: earlier.time, end: later.time }
  if probe.curve_over(gap) is none { return none }
  share = F64(time - gap.start) / F64(gap.length())
  to_degrees(earlier.degrees + share * (later.degrees - earlier.degrees))
}

// Of the readings from charge to first crack, lists those that tie for lowest.
fn lowest_readings(log: RoastLog) -> List<Reading> {
  events = log.events
  readings = log.readings.filter(reading => events.charge <= reading.time <= events.first_crack)
  lowest = readings.min_by(reading => to_degrees(reading.degrees)) else return []
  readings.filter(reading => to_degrees(reading.degrees) == to_degrees(lowest.degrees))
}

fn turning_point(probe: Probe) -> Time? {
  lowest = lowest_readings(probe.log)
  (first, last) = (try lowest.first(), try lowest.last())
  around = Span {
    start: max(first.time - turn_clearance, probe.log.events.charge),
    end: min(last.time + turn_clearance, probe.log.events.end),
  }

  if probe.curve_over(around) is none { return none }
  lowest[(lowest.size - 1) / 2].time
}
