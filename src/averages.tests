import ./helpers { probe_from, rough_curve }
import ./milestone_model { Point, at, model_point, model_turn_and_dry_end }

fn averages_in(rows: Str) -> Averages {
  probe = probe_from(rows)
  Averages(milestones.find(probe, none), probe)
}

test "an average is the degrees gained from one milestone to the next, per minute" {
  expect averages_in("30,149,charge 40,147 50,149 60,153 70,154,fc 80,153.5,drop")
    == Averages { to_dry_end: 14.4, to_first_crack: 13.714286, to_drop: -3.0 }
}

test "an average needs its second milestone to be at least 5 seconds after its first" {
  expect averages_in("0,90,charge 5,91,fc 10,92,drop").to_drop == 12.0
  expect averages_in("0,90,charge 5,91,fc {each("5", "9.999")},92,drop").to_drop is none
  expect averages_in("0,95,charge 5,94,yellow 15,90 20,92,fc").to_dry_end is none

  // Dry end is half a millisecond too close to the milestone on either side.
  averages = averages_in("0,149,charge 9.999,151,fc")
  expect averages.to_dry_end is none and averages.to_first_crack is none
}

test "no average is taken across unknown time, though both of its milestones are known" {
  between = each(
    "14,94 16,NaN 18,95 22,96 26,97",  // a missing reading
    "14,94 16,400 18,95 22,96 26,97",  // a spike
    "11,93 12,94 13,95 24,96 25,97",   // a long gap
    "23,96",                           // a gap that misses the dip
  )
  rows = "0,90,charge 10,92,fc {between} 30,98,drop"
  found = milestones.find(probe_from(rows), none)
  expect found.first_crack == at(10, 92.0) and found.drop == at(30, 98.0)
  expect averages_in(rows).to_drop is none
}

test "unknown time hides no average that it only touches" {
  expect averages_in("0,90,charge 2, 4,91,yellow 10,92,fc 12, 16,93,drop")
    == Averages { to_dry_end: none, to_first_crack: 10.0, to_drop: none }
}

fn model_average(probe: Probe, earlier: Point?, later: Point?) -> F64? {
  (a, b) = (try earlier, try later)
  if b.time - a.time < 5000.0 { return none }
  if probe.unknown_spans().any(span => F64(span.start) < b.time and a.time < F64(span.end)) {
    return none
  }

  ((try b.degrees) - (try a.degrees)) / ((b.time - a.time) / 60_000.0)
}

fn expect_average(found: Average?, modeled: F64?) {
  expect (found is none) == (modeled is none)
  (some(average), some(wanted)) = (found, modeled) else return
  expect (F64(average.units) - wanted * 1e6).abs() < 0.51
}

test "averages agree with a plain model" {
  for seed in 0..2000 {
    probe = rough_curve(seed).probe
    (found, events) = (Averages(milestones.find(probe, none), probe), probe.log.events)
    (turn, reached) = model_turn_and_dry_end(probe)
    dry = events.dry_end.map(time => model_point(probe, time)) else reached
    crack = model_point(probe, events.first_crack)
    drop = if events.has_drop { some(model_point(probe, events.end)) } else { none }
    expect_average(found.to_dry_end, model_average(probe, turn, dry))
    expect_average(found.to_first_crack, model_average(probe, dry, crack))
    expect_average(found.to_drop, model_average(probe, crack, drop))
  }
}
