// Finds a roast's milestones, from its own log alone.
import ./probe { Probe }
import ./timeline { Micros, Span, Time, micros_per_milli }

// `degrees` is none if the temperature then is unknown.
pub data Milestone { since_charge: Micros, degrees: F64? }

// A milestone is none if it can't be told.
pub data Milestones {
  charge: Milestone,
  dry_end: Milestone?,
  first_crack: Milestone,
  drop: Milestone?,
}

pub fn find(probe: Probe) -> Milestones {
  events = probe.log.events
  Milestones {
    charge: milestone_at(probe, events.charge),
    dry_end: events.dry_end.map(time => milestone_at(probe, time)),
    first_crack: milestone_at(probe, events.first_crack),
    drop: if events.has_drop { milestone_at(probe, events.end) } else { none },
  }
}

fn milestone_at(probe: Probe, time: Time) -> Milestone {
  Milestone { since_charge: since_charge(probe, time), degrees: degrees_at(probe, time) }
}

fn since_charge(probe: Probe, time: Time) -> Micros {
  (time - probe.log.events.charge) * micros_per_milli
}

// The reading at that time, or else a point on the line between its neighbors.
fn degrees_at(probe: Probe, time: Time) -> F64? {
  readings = probe.log.readings
  next = readings.partition_point(reading => reading.time < time)
  later = try readings.get(next)
  if later.time == time { return later.degrees }

  earlier = try readings.get(next - 1)
  gap = Span { start: earlier.time, end: later.time }
  if probe.curve_over(gap) is none { return none }
  earlier.degrees + (later.degrees - earlier.degrees) * F64(time - gap.start) / F64(gap.length())
}
