// Finds a roast's milestones, from its own log alone.
import ./probe { Probe }
import ./roast_log { Reading, RoastLog }
import ./timeline { Micros, Millis, Span, Time, micros_per_milli, second }

// Unknown time this close to the lowest readings may hide a lower one.
const turn_clearance: Millis = 15 * second

// Floats would break ties, since to them the average of 100.1 and 100.3 is under 100.2.
pub type Degrees = Decimal(9)

fn to_degrees(value: F64) -> Degrees {
  Degrees.units((value * 1e9).round().to_int() else panic("temperatures are bounded"))
}

// `degrees` is none if the temperature then is unknown.
pub data Milestone { since_charge: Micros, degrees: Degrees? }

// A milestone is none if it can't be told.
pub data Milestones {
  charge: Milestone,
  turning_point: Milestone?,
  dry_end: Milestone?,
  first_crack: Milestone,
  drop: Milestone?,
}

// `chosen` is the dry-end temperature, if the user gave one.
pub fn find(probe: Probe, chosen: F64?) -> Milestones {
  events = probe.log.events
  Milestones {
    charge: milestone_at(probe, events.charge),
    turning_point: turning_point(probe).map(time => milestone_at(probe, time)),
    dry_end: dry_end(probe, chosen),
    first_crack: milestone_at(probe, events.first_crack),
    drop: if events.has_drop { milestone_at(probe, events.end) } else { none },
  }
}

fn milestone_at(probe: Probe, time: Time) -> Milestone {
  Milestone { since_charge: since_charge(probe, time), degrees: degrees_at(probe, time) }
}

fn since_charge(probe: Probe, time: Time) -> Micros {
  (time - probe.log.events.charge) * micros_per_milli
}

// The reading at that time, or else a point on the line between its neighbors.
fn degrees_at(probe: Probe, time: Time) -> Degrees? {
  readings = probe.log.readings
  next = readings.partition_point(reading => reading.time < time)
  later = try readings.get(next)
  if later.time == time { return to_degrees(later.degrees) }

  earlier = try readings.get(next - 1)
  gap = Span { start: earlier.time, end: later.time }
  if probe.curve_over(gap) is none { return none }
  share = F64(time - gap.start) / F64(gap.length())
  to_degrees(earlier.degrees + share * (later.degrees - earlier.degrees))
}

fn is_up_to_crack(log: RoastLog, reading: Reading) -> Bool {
  log.events.charge <= reading.time <= log.events.first_crack
}

// Of the readings from charge to first crack, lists those that tie for lowest.
fn lowest_readings(log: RoastLog) -> List<Reading> {
  readings = log.readings.filter(reading => is_up_to_crack(log, reading))
  lowest = readings.min_by(reading => to_degrees(reading.degrees)) else return []
  readings.filter(reading => to_degrees(reading.degrees) == to_degrees(lowest.degrees))
}

fn turning_point(probe: Probe) -> Time? {
  lowest = lowest_readings(probe.log)
  (first, last) = (try lowest.first(), try lowest.last())
  around = Span {
    start: max(first.time - turn_clearance, probe.log.events.charge),
    end: min(last.time + turn_clearance, probe.log.events.end),
  }

  if probe.curve_over(around) is none { return none }
  lowest[(lowest.size - 1) / 2].time
}

fn dry_end(probe: Probe, chosen: F64?) -> Milestone? {
  if probe.log.events.dry_end is some(time) { return milestone_at(probe, time) }
  degrees = if chosen is some(value) { to_degrees(value) } else { usual_dry_end(probe.log) }
  Milestone { since_charge: try time_to_reach(probe, degrees), degrees }
}

// A log that's over 300 degrees by first crack is in Fahrenheit.
fn usual_dry_end(log: RoastLog) -> Degrees {
  last = log.readings.last_where(reading => is_up_to_crack(log, reading))
  if last is some(reading) and to_degrees(reading.degrees) > 300 { 300 } else { 150 }
}

// How long after charge the curve first reaches `target`, on its way up from the lowest readings.
fn time_to_reach(probe: Probe, target: Degrees) -> Micros? {
  lowest = lowest_readings(probe.log)
  start = try lowest.last()
  if to_degrees(start.degrees) >= target { return none }

  readings = probe.log.readings
  index = try readings.find_where(reading => {
    start.time < reading.time <= probe.log.events.first_crack
      and to_degrees(reading.degrees) >= target
  })

  (earlier, later) = (readings[index - 1], readings[index])
  gap = Span { start: earlier.time, end: later.time }
  if probe.curve_over(gap) is none { return none }

  (low, high) = (to_degrees(earlier.degrees), to_degrees(later.degrees))
  into_gap = (gap.length() * micros_per_milli).mul_div(
    (target - low).units,
    (high - low).units,
    :half_up,
  ) else panic("the target is above the earlier reading, and at most the later one")
  since_charge(probe, gap.start) + into_gap
}

// Each length is none if a milestone at either end is. `total` is from charge to drop.
pub data Stages { drying: Micros?, browning: Micros?, development: Micros?, total: Micros? }

fn time_between(earlier: Milestone?, later: Milestone?) -> Micros? {
  (some(start), some(end)) = (earlier, later) else return none
  end.since_charge - start.since_charge
}

pub fn Milestones.stages(self) -> Stages {
  Stages {
    drying: time_between(@charge, @dry_end),
    browning: time_between(@dry_end, @first_crack),
    development: time_between(@first_crack, @drop),
    total: time_between(@charge, @drop),
  }
}

// With more places, placing a dry end to the microsecond could break a tie in rounding.
pub type Percent = Decimal(6)

pub fn Stages.share_of(self, length: Micros?) -> Percent? {
  (some(stage), some(total)) = (length, @total) else return none
  whole: Percent = 100
  whole.mul_div(stage, total, :half_up)
    else panic("a stage is part of a roast that takes some time")
}
