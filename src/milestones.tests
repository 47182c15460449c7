import ./helpers { probe_from, rough_curve }

fn found_in(rows: Str, chosen: F64? = none) -> Milestones { find(probe_from(rows), chosen) }

fn at(seconds: Int, degrees: Degrees?) -> Milestone {
  Milestone { since_charge: seconds * 1_000_000, degrees }
}

test "a marked milestone has its time since charge, and the averaged reading then" {
  found = found_in("30,90,charge 32,91,yellow 32,93 34,94,fc 36,96,drop 38,90")
  expect found.charge == at(0, 90.0) and found.dry_end == at(2, 92.0)
  expect found.first_crack == at(4, 94.0) and found.drop == at(6, 96.0)
}

test "a drop that isn't marked is unknown" {
  expect found_in("0,90,charge 2,92,fc 4,94").drop is none
}

test "between two readings, the temperature is on the line that joins them" {
  expect found_in("0,90,charge 1,,yellow 4,98 8,99,fc").dry_end == at(1, 92.0)
}

test "a mark in unknown time keeps its time, and has no temperature" {
  rows = each(
    "0,90 4,94 6,NaN 8,98 20,99,fc",  // a missing reading
    "0,90 4,94 5,400 8,98 20,99,fc",  // a spike
    "0,90 1,91 2,92 8,98 9,99,fc",    // a long gap
    "0,90 13,98 26,99,fc",            // a gap that misses the dip
    "0,90 4,94 6,,fc 8,98",           // a gap with an event in it
    "6,96 16,98 26,99,fc",            // before the first reading
    "0,90 4,94 6,,fc",                // after the last
    "6,,fc",
  )
  expect found_in("0,,charge 5,,yellow {rows}").dry_end == at(5, none)
}

test "charge, first crack and drop have no temperature between two readings" {
  found = found_in("0,90 1,,charge 2,92 3,,fc 4,94 5,,drop 6,96")
  expect found.charge == at(0, none) and found.first_crack == at(2, none)
  expect found.drop == at(4, none)
}

test "a reading gives its own moment a temperature, even between two dropouts" {
  expect found_in("0,90,charge 1, 2,92,fc 3, 4,94").first_crack == at(2, 92.0)
}

test "the turning point is the lowest reading from charge to first crack, both included" {
  expect found_in("0,95,charge 1,94 2,96,fc").turning_point == at(1, 94.0)
  expect found_in("-1,90 0,91,charge 1,92 2,93,fc").turning_point == at(0, 91.0)
  expect found_in("0,95,charge 1,94 2,93,fc 3,92").turning_point == at(2, 93.0)
  expect found_in("-1,90 0,,charge 2,,fc 3,92").turning_point is none
}

test "of equally low readings, the turning point is the middle one, or the earlier of two" {
  expect found_in("0,90,charge 1,91 2,91 3,90 4,90 5,92,fc").turning_point == at(3, 90.0)
  expect found_in("0,90,charge 1,90 2,91 3,90 4,90 5,92,fc").turning_point == at(1, 90.0)
}

test "an average is as low as a reading of the same temperature" {
  expect found_in("0,100.1,charge 0,100.3 1,100.2 2,100.2 3,101,fc").turning_point == at(1, 100.2)
}

test "the turning point needs 15 known seconds on either side of the lowest readings" {
  (before, after) = (each("5", "5.001"), each("45", "44.999"))
  rows = "0,95,charge 1, {before},94 10,92 20,90 30,90 40,92 {after},93 46, 50,94,fc"
  expect found_in(rows).turning_point
    == if before == "5" and after == "45" { some(at(20, 90.0)) } else { none }
}

test "unknown time hides the turning point after first crack too, but not outside the roast" {
  expect found_in("-2,93 -1, 0,91,charge 1,90 2,91,fc 3,92,drop 4, 5,94").turning_point
    == at(1, 90.0)
  expect found_in("0,91,charge 1,90 2,91,fc 3,92 4, 5,94,drop").turning_point is none
}

test "an unmarked dry end is where the curve first reaches 150 after the last lowest reading" {
  rows = "0,152,charge 4,145 8,151 12,145 16,149 20,153 24,148 28,155,fc"
  expect found_in(rows).dry_end == at(17, 150.0)
  expect found_in("0,145,charge 4,150,fc").dry_end == at(4, 150.0)
}

test "an unmarked dry end isn't rounded to a millisecond" {
  expect found_in("0,149,charge 1.499,152,fc").dry_end?.since_charge == 499_667
}

test "an unmarked dry end is unknown unless a known line rises to it by first crack" {
  rows = each(
    "0,,charge 2,,fc",
    "0,148,charge 1,149,fc 2,151",
    "0,152,charge 1,150 2,151,fc",
    "0,148,charge 1, 2,150 3,151,fc",
    "0,148,charge 13,151 26,155,fc",
  )
  expect found_in(rows).dry_end is none
}

test "dry end can be known though the turning point isn't" {
  found = found_in("0,148,charge 1, 2,149 3,150 4,151,fc")
  expect found.turning_point is none and found.dry_end == at(3, 150.0)
}

test "the dry-end temperature is 300 if the last reading up to first crack is over 300" {
  expect found_in("0,100,charge 2,200 4,301 5,300,fc 6,305").dry_end == at(1, 150.0)
  expect found_in("0,100,charge 2,200 4,300 5,300.1 6,,fc 7,299").dry_end == at(4, 300.0)
}

test "a chosen dry-end temperature replaces either usual one, but not a mark" {
  expect found_in("0,100,charge 4,200 8,{each(250, 350)},fc", 175.0).dry_end == at(3, 175.0)
  expect found_in("0,100,charge 1,,yellow 4,200,fc", 175.0).dry_end == at(1, 125.0)
}

// The model takes what's unknown from the probe's list, and does the rest in floats.
fn is_unknown(probe: Probe, start: Int, end: Int) -> Bool {
  roast = probe.log.events.roast()
  probe.unknown_spans().any(span => {
    max(max(start, span.start), roast.start) < min(min(end, span.end), roast.end)
  })
}

// The time is in milliseconds, on the log's clock.
data Point { time: F64, degrees: F64? }

fn model_point(probe: Probe, time: Int) -> Point {
  readings = probe.log.readings
  var degrees = readings.first_where(reading => reading.time == time)?.degrees
  for i in 1..readings.size {
    (a, b) = (readings[i - 1], readings[i])
    if a.time < time < b.time and not is_unknown(probe, time - 1, time + 1) {
      weighted = a.degrees * F64(b.time - time) + b.degrees * F64(time - a.time)
      degrees = weighted / F64(b.time - a.time)
    }
  }

  Point { time: F64(time), degrees }
}

// Returns the turning point, and the dry end that the log would have with no mark.
fn model_turn_and_dry_end(probe: Probe) -> (Point?, Point?) {
  events = probe.log.events
  early = probe.log.readings.filter(reading => events.charge <= reading.time <= events.first_crack)
  lowest = early.filter(reading => early.all(other => reading.degrees <= other.degrees))
  (some(first), some(last)) = (lowest.first(), lowest.last()) else return (none, none)

  middle = lowest[if lowest.size % 2 == 0 { lowest.size / 2 - 1 } else { lowest.size / 2 }]
  var turn: Point? = Point { time: F64(middle.time), degrees: middle.degrees }
  if is_unknown(probe, first.time - 15_000, last.time + 15_000) { turn = none }

  target = if early[early.size - 1].degrees > 300.0 { 300.0 } else { 150.0 }
  for i in 1..early.size {
    (a, b) = (early[i - 1], early[i])
    if b.time <= last.time or b.degrees < target { continue }
    if last.degrees >= target or is_unknown(probe, a.time, b.time) { break }
    overshoot = (b.degrees - target) / (b.degrees - a.degrees) * F64(b.time - a.time)
    return (turn, Point { time: F64(b.time) - overshoot, degrees: target })
  }

  (turn, none)
}

fn expect_at(probe: Probe, found: Milestone?, modeled: Point?) {
  expect (found is none) == (modeled is none)
  (some(milestone), some(point)) = (found, modeled) else return
  elapsed = point.time - F64(probe.log.events.charge)
  expect (F64(milestone.since_charge) - elapsed * 1000.0).abs() < 0.501
  expect (milestone.degrees is none) == (point.degrees is none)
  (some(degrees), some(wanted)) = (milestone.degrees, point.degrees) else return
  expect (F64(degrees.units) - wanted * 1e9).abs() < 0.501
}

test "milestones agree with a plain model" {
  for seed in 0..2000 {
    probe = rough_curve(seed).probe
    (found, events) = (find(probe, none), probe.log.events)
    (turn, reached) = model_turn_and_dry_end(probe)
    marked = events.dry_end.map(time => model_point(probe, time))
    drop = if events.has_drop { some(model_point(probe, events.end)) } else { none }
    expect_at(probe, found.charge, model_point(probe, events.charge))
    expect_at(probe, found.turning_point, turn)
    expect_at(probe, found.dry_end, marked else reached)
    expect_at(probe, found.first_crack, model_point(probe, events.first_crack))
    expect_at(probe, found.drop, drop)
  }
}

test "a stage may take no time" {
  expect found_in("0,145,charge 4,150,fc 4,,drop").stages()
    == Stages { drying: 4_000_000, browning: 0, development: 0, total: 4_000_000 }
}

test "the longest roast that a log can hold has stages" {
  stages =
    found_in("-1000000000000,90,charge 0,,yellow 500000000000,95,fc 1000000000000,99,drop").stages()
  expect stages.share_of(stages.drying) == 50 and stages.share_of(stages.browning) == 25
}

fn averages_in(rows: Str) -> Averages { found_in(rows).averages(probe_from(rows)) }

test "an average is the degrees gained from one milestone to the next, per minute" {
  expect averages_in("30,149,charge 40,147 50,149 60,153 70,154,fc 80,153.5,drop")
    == Averages { to_dry_end: 14.4, to_first_crack: 13.714286, to_drop: -3.0 }
}

test "an average needs its second milestone to be at least 5 seconds after its first" {
  expect averages_in("0,90,charge 5,91,fc 10,92,drop").to_drop == 12.0
  expect averages_in("0,90,charge 5,91,fc {each("5", "9.999")},92,drop").to_drop is none
  expect averages_in("0,95,charge 5,94,yellow 15,90 20,92,fc").to_dry_end is none

  // Dry end is half a millisecond too close to the milestone on either side.
  averages = averages_in("0,149,charge 9.999,151,fc")
  expect averages.to_dry_end is none and averages.to_first_crack is none
}

test "no average is taken across unknown time, though both of its milestones are known" {
  between = each(
    "14,94 16,NaN 18,95 22,96 26,97",  // a missing reading
    "14,94 16,400 18,95 22,96 26,97",  // a spike
    "11,93 12,94 13,95 24,96 25,97",   // a long gap
    "23,96",                           // a gap that misses the dip
  )
  rows = "0,90,charge 10,92,fc {between} 30,98,drop"
  expect found_in(rows).first_crack == at(10, 92.0) and found_in(rows).drop == at(30, 98.0)
  expect averages_in(rows).to_drop is none
}

test "unknown time hides no average that it only touches" {
  expect averages_in("0,90,charge 2, 4,91,yellow 10,92,fc 12, 16,93,drop")
    == Averages { to_dry_end: none, to_first_crack: 10.0, to_drop: none }
}

fn model_average(probe: Probe, earlier: Point?, later: Point?) -> F64? {
  (a, b) = (try earlier, try later)
  if b.time - a.time < 5000.0 { return none }
  if probe.unknown_spans().any(span => F64(span.start) < b.time and a.time < F64(span.end)) {
    return none
  }

  ((try b.degrees) - (try a.degrees)) / ((b.time - a.time) / 60_000.0)
}

fn expect_average(found: Average?, modeled: F64?) {
  expect (found is none) == (modeled is none)
  (some(average), some(wanted)) = (found, modeled) else return
  expect (F64(average.units) - wanted * 1e6).abs() < 0.51
}

test "averages agree with a plain model" {
  for seed in 0..2000 {
    probe = rough_curve(seed).probe
    (found, events) = (find(probe, none).averages(probe), probe.log.events)
    (turn, reached) = model_turn_and_dry_end(probe)
    dry = events.dry_end.map(time => model_point(probe, time)) else reached
    crack = model_point(probe, events.first_crack)
    drop = if events.has_drop { some(model_point(probe, events.end)) } else { none }
    expect_average(found.to_dry_end, model_average(probe, turn, dry))
    expect_average(found.to_first_crack, model_average(probe, dry, crack))
    expect_average(found.to_drop, model_average(probe, crack, drop))
  }
}
