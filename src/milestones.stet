// Finds a roast's milestones, from its own log alone.
import ./degrees { Degrees, to_degrees }
import ./probe { Probe }
import ./roast_log { Reading, RoastLog, times_increase }
import ./timeline { Micros, Millis, Span, Time, second }

// Unknown time this close to the lowest readings may hide a lower one.
const turn_clearance: Millis = 15 * second

// An unmarked dry end falls between readings, at a time that no unit holds exactly. So it's kept
// more finely than it's ever used, and rounded down, which never changes the nearest coarser unit.
pub type Femtos = i128

const femtos_per_pico = 1000
const femtos_per_micro = 1_000_000_000
const femtos_per_milli = 1_000_000_000_000

// `degrees` is none if the temperature then is unknown.
pub data Milestone { since_charge: Femtos, degrees: Degrees? }

// The time since charge, as the tables of milestones and stages use it.
pub fn Milestone.micros(self) -> Micros {
  claim -500_000_000 < result * 1_000_000_000 - @since_charge <= 500_000_000

  Int((@since_charge + femtos_per_micro / 2).floor_div(femtos_per_micro))
}

// The same for averages, since a microsecond is enough to tip a short one that comes to a half.
pub fn Milestone.picos(self) -> i128 {
  claim -500 < result * 1000 - @since_charge <= 500

  (@since_charge + femtos_per_pico / 2).floor_div(femtos_per_pico)
}

// A milestone is none if it can't be told.
pub type Milestones {
  pub readonly charge: Milestone,
  pub readonly turning_point: Milestone?,
  pub readonly dry_end: Milestone?,
  pub readonly first_crack: Milestone,
  pub readonly drop: Milestone?,
}
  claim @charge.since_charge == 0 and @first_crack.since_charge > 0
  claim if @dry_end is some(dry) { 0 <= dry.since_charge <= @first_crack.since_charge }
  claim if @drop is some(drop) { @first_crack.since_charge <= drop.since_charge }

spec fn Milestone.is_at(self, probe: Probe, time: Time) -> Bool {
  @since_charge == (time - probe.log.events.charge) * 1_000_000_000_000
    and @degrees == degrees_at(probe, time)
}

// `chosen` is the dry-end temperature, if the user gave one.
pub fn find(probe: Probe, chosen: F64?) -> Milestones {
  // A marked milestone keeps its marked time.
  spec marked = probe.log.events
  claim result.charge.is_at(probe, marked.charge)
  claim result.first_crack.is_at(probe, marked.first_crack)
  claim if marked.dry_end is some(time) { result.dry_end is some(dry) and dry.is_at(probe, time) }
  claim (result.drop is not none) == marked.has_drop
  claim if result.drop is some(drop) { drop.is_at(probe, marked.end) }

  // Any other milestone is where its rule puts it.
  claim match turning_point(probe) {
    some(time) => result.turning_point is some(turn) and turn.is_at(probe, time)
    none => result.turning_point is none
  }

  claim result.dry_end == dry_end(probe, chosen)

  events = probe.log.events
  Milestones {
    charge: milestone_at(probe, events.charge),
    turning_point: turning_point(probe).map(time => milestone_at(probe, time)),
    dry_end: dry_end(probe, chosen),
    first_crack: milestone_at(probe, events.first_crack),
    drop: if events.has_drop { milestone_at(probe, events.end) } else { none },
  }
}

fn milestone_at(probe: Probe, time: Time) -> Milestone {
  Milestone { since_charge: since_charge(probe, time), degrees: degrees_at(probe, time) }
}

fn since_charge(probe: Probe, time: Time) -> Femtos {
  i128(time - probe.log.events.charge) * femtos_per_milli
}

spec fn knows_gap_before(probe: Probe, index: Int) -> Bool {
  readings = probe.log.readings
  probe.knows(Span { start: readings[index - 1].time, end: readings[index].time })
}

// The reading at that time, or else a point on the line between its neighbors.
fn degrees_at(probe: Probe, time: Time) -> Degrees? {
  spec all = probe.log.readings
  claim every reading in all {
    if reading.time == time { result == to_degrees(reading.degrees) }
  }

  // No temperature is worked out across unknown time, and no other is withheld.
  claim (result is not none)
    == ((any reading in all { reading.time == time }) or any i in 1..all.size {
      all[i - 1].time < time < all[i].time and knows_gap_before(probe, i)
    })

  readings = probe.log.readings
  proof times_increase(readings)
  next = readings.partition_point(reading => reading.time < time)
  later = try readings.get(next)
  if later.time == time { return to_degrees(later.degrees) }

  earlier = try readings.get(next - 1)
  gap = Span { start: earlier.time, end: later.time }
  if probe.curve_over(gap) is none { return none }
  share = F64(time - gap.start) / F64(gap.length())
  to_degrees(earlier.degrees + share * (later.degrees - earlier.degrees))
}

fn is_up_to_crack(log: RoastLog, reading: Reading) -> Bool {
  log.events.charge <= reading.time <= log.events.first_crack
}

spec fn is_lowest(log: RoastLog, reading: Reading) -> Bool {
  (charge, crack) = (log.events.charge, log.events.first_crack)
  charge <= reading.time <= crack and every other in log.readings {
    if charge <= other.time <= crack { to_degrees(reading.degrees) <= to_degrees(other.degrees) }
  }
}

// Of the readings from charge to first crack, lists those that tie for lowest.
fn lowest_readings(log: RoastLog) -> List<Reading> {
  claim every low in result {
    is_lowest(log, low) and any reading in log.readings { identical(reading, low) }
  }

  claim every reading in log.readings {
    if is_lowest(log, reading) {
      any low in result { low.time == reading.time }
    }
  }

  claim every j in 0..result.size {
    every i in 0..j { result[i].time < result[j].time }
  }

  proof times_increase(log.readings)
  readings = log.readings.filter(reading => is_up_to_crack(log, reading))
  prove every j in 0..readings.size {
    every i in 0..j { readings[i].time < readings[j].time }
  }

  lowest = readings.min_by(reading => to_degrees(reading.degrees)) else return []
  readings.filter(reading => to_degrees(reading.degrees) == to_degrees(lowest.degrees))
}

fn turning_point(probe: Probe) -> Time? {
  spec tied = lowest_readings(probe.log)
  claim (result is not none)
    == (tied.size > 0 and probe.knows(Span {
      start: max(tied[0].time - 15_000, probe.log.events.charge),
      end: min(tied[tied.size - 1].time + 15_000, probe.log.events.end),
    }))

  // As many of the lowest readings come after it as before it, or one more.
  claim if result is some(time) {
    any i in 0..tied.size { tied[i].time == time and i <= tied.size - 1 - i <= i + 1 }
  }

  lowest = lowest_readings(probe.log)
  (first, last) = (try lowest.first(), try lowest.last())
  around = Span {
    start: max(first.time - turn_clearance, probe.log.events.charge),
    end: min(last.time + turn_clearance, probe.log.events.end),
  }

  if probe.curve_over(around) is none { return none }
  lowest[(lowest.size - 1) / 2].time
}

fn dry_end(probe: Probe, chosen: F64?) -> Milestone? {
  claim if result is some(dry) {
    0 <= dry.since_charge <= probe.log.events.time_to_crack() * 1_000_000_000_000
  }

  spec target = if chosen is some(value) { to_degrees(value) } else { usual_dry_end(probe.log) }
  claim if probe.log.events.dry_end is none {
    result == first_reaching(probe, target) and (result is none or result?.degrees == target)
  }

  if probe.log.events.dry_end is some(time) { return milestone_at(probe, time) }
  degrees = if chosen is some(value) { to_degrees(value) } else { usual_dry_end(probe.log) }
  first_reaching(probe, degrees)
}

// A log that's over 300 degrees by first crack gets the temperature for °F, and any other gets the
// one for °C. This isn't the rule in `units.seeming_unit`, which also looks at the reading after
// first crack, and names no unit when it's in doubt. A dry end needs a temperature even then.
fn usual_dry_end(log: RoastLog) -> Degrees {
  last = log.readings.last_where(reading => is_up_to_crack(log, reading))
  if last is some(reading) and to_degrees(reading.degrees) > 300 { 300 } else { 150 }
}

// The reading at `index` is the first after `start` that's that hot, and isn't after first crack.
spec fn is_first_to_reach(log: RoastLog, index: Int, start: Time, target: Degrees) -> Bool {
  readings = log.readings
  start < readings[index].time <= log.events.first_crack
    and to_degrees(readings[index].degrees) >= target
    and every i in 0..index {
      if start < readings[i].time { to_degrees(readings[i].degrees) < target }
    }
}

// Rounded down to a femtosecond, that's when the line to the reading at `index` meets `target`.
spec fn meets_at(log: RoastLog, index: Int, target: Degrees, elapsed: Femtos) -> Bool {
  (a, b) = (log.readings[index - 1], log.readings[index])
  along = elapsed - (a.time - log.events.charge) * 1_000_000_000_000
  gap = (b.time - a.time) * 1_000_000_000_000
  (low, high) = (to_degrees(a.degrees).units, to_degrees(b.degrees).units)
  0 <= along <= gap and 0 <= gap * (target.units - low) - along * (high - low) < high - low
}

// Where the curve first reaches `target`, on its way up from the lowest readings.
fn first_reaching(probe: Probe, target: Degrees) -> Milestone? {
  spec log = probe.log
  spec last_lowest = lowest_readings(log).last()
  claim if result is some(reached) {
    0 <= reached.since_charge <= log.events.time_to_crack() * 1_000_000_000_000
  }

  // It's never worked out across unknown time.
  claim if result is some(reached) {
    last_lowest is some(last)
      and to_degrees(last.degrees) < target
      and any i in 1..log.readings.size {
        is_first_to_reach(log, i, last.time, target)
          and knows_gap_before(probe, i)
          and meets_at(log, i, target, reached.since_charge)
      }
  }

  // It's found whenever it can be.
  claim if result is none and last_lowest is some(last) and to_degrees(last.degrees) < target {
    every i in 1..log.readings.size {
      if is_first_to_reach(log, i, last.time, target) { not knows_gap_before(probe, i) }
    }
  }

  lowest = lowest_readings(probe.log)
  start = try lowest.last()
  if to_degrees(start.degrees) >= target { return none }

  readings = probe.log.readings
  proof times_increase(readings)
  index = try readings.find_where(reading => {
    start.time < reading.time <= probe.log.events.first_crack
      and to_degrees(reading.degrees) >= target
  })

  (earlier, later) = (readings[index - 1], readings[index])
  gap = Span { start: earlier.time, end: later.time }
  if probe.curve_over(gap) is none { return none }

  (low, high) = (to_degrees(earlier.degrees), to_degrees(later.degrees))
  along = time_to_gain(target - low, high - low, gap.length() * femtos_per_milli)
  Milestone { since_charge: since_charge(probe, gap.start) + along, degrees: target }
}

// How long a line takes to gain `part`, if it gains `whole` in `length`.
fn time_to_gain(part: Degrees, whole: Degrees, length: Int) -> Int {
  length.mul_div(part.units, whole.units, :floor)
    else panic("the part is over 0, and at most the whole")
}
