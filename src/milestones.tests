import server/scenarios
import ./helpers { csv_at, every_few, probe_from, rough_curve, turning, usual_csv }
import ./milestone_model { Point, at, model_point, model_turn_and_dry_end }
import ./run_helpers { milestone_lines, with_logs }

fn found_in(rows: Str, chosen: F64? = none) -> Milestones { find(probe_from(rows), chosen) }

test "a marked milestone has its time since charge, and the averaged reading then" {
  found = found_in("30,90,charge 32,91,yellow 32,93 34,94,fc 36,96,drop 38,90")
  expect found.charge == at(0, 90.0) and found.dry_end == at(2, 92.0)
  expect found.first_crack == at(4, 94.0) and found.drop == at(6, 96.0)
}

test "a drop that isn't marked is unknown" {
  expect found_in("0,90,charge 2,92,fc 4,94").drop is none
}

test "between two readings, the temperature is on the line that joins them" {
  expect found_in("0,90,charge 1,,yellow 4,98 8,99,fc").dry_end == at(1, 92.0)
}

test "a mark in unknown time keeps its time, and has no temperature" {
  rows = each(
    "0,90 4,94 6,NaN 8,98 20,99,fc",  // a missing reading
    "0,90 4,94 5,400 8,98 20,99,fc",  // a spike
    "0,90 1,91 2,92 8,98 9,99,fc",    // a long gap
    "0,90 13,98 26,99,fc",            // a gap that misses the dip
    "0,90 4,94 6,,fc 8,98",           // a gap with an event in it
    "6,96 16,98 26,99,fc",            // before the first reading
    "0,90 4,94 6,,fc",                // after the last
    "6,,fc",
  )
  expect found_in("0,,charge 5,,yellow {rows}").dry_end == at(5, none)
}

test "charge, first crack and drop have no temperature between two readings" {
  found = found_in("0,90 1,,charge 2,92 3,,fc 4,94 5,,drop 6,96")
  expect found.charge == at(0, none) and found.first_crack == at(2, none)
  expect found.drop == at(4, none)
}

test "a reading gives its own moment a temperature, even between two dropouts" {
  expect found_in("0,90,charge 1, 2,92,fc 3, 4,94").first_crack == at(2, 92.0)
}

test "the turning point is the lowest reading from charge to first crack, both included" {
  expect found_in("0,95,charge 1,94 2,96,fc").turning_point == at(1, 94.0)
  expect found_in("-1,90 0,91,charge 1,92 2,93,fc").turning_point == at(0, 91.0)
  expect found_in("0,95,charge 1,94 2,93,fc 3,92").turning_point == at(2, 93.0)
  expect found_in("-1,90 0,,charge 2,,fc 3,92").turning_point is none
}

test "of equally low readings, the turning point is the middle one, or the earlier of two" {
  expect found_in("0,90,charge 1,91 2,91 3,90 4,90 5,92,fc").turning_point == at(3, 90.0)
  expect found_in("0,90,charge 1,90 2,91 3,90 4,90 5,92,fc").turning_point == at(1, 90.0)
}

test "an average is as low as a reading of the same temperature" {
  expect found_in("0,100.1,charge 0,100.3 1,100.2 2,100.2 3,101,fc").turning_point == at(1, 100.2)
}

test "the turning point needs 15 known seconds on either side of the lowest readings" {
  (before, after) = (each("5", "5.001"), each("45", "44.999"))
  rows = "0,95,charge 1, {before},94 10,92 20,90 30,90 40,92 {after},93 46, 50,94,fc"
  expect found_in(rows).turning_point
    == if before == "5" and after == "45" { some(at(20, 90.0)) } else { none }
}

test "unknown time hides the turning point after first crack too, but not outside the roast" {
  expect found_in("-2,93 -1, 0,91,charge 1,90 2,91,fc 3,92,drop 4, 5,94").turning_point
    == at(1, 90.0)
  expect found_in("0,91,charge 1,90 2,91,fc 3,92 4, 5,94,drop").turning_point is none
}

test "an unmarked dry end is where the curve first reaches 150 after the last lowest reading" {
  rows = "0,152,charge 4,145 8,151 12,145 16,149 20,153 24,148 28,155,fc"
  expect found_in(rows).dry_end == at(17, 150.0)
  expect found_in("0,145,charge 4,150,fc").dry_end == at(4, 150.0)
}

test "an unmarked dry end isn't rounded to a millisecond" {
  expect found_in("0,149,charge 1.499,152,fc").dry_end?.micros() == 499_667
}

test "an unmarked dry end isn't rounded twice" {
  // It's a hair under 499,999.5 microseconds after charge, and that's its nearest picosecond.
  dry_end = found_in("0,148.999502,charge 1,151.000500001,fc").dry_end
  expect dry_end?.picos() == 499_999_500_000 and dry_end?.micros() == 499_999
}

test "an unmarked dry end is unknown unless a known line rises to it by first crack" {
  rows = each(
    "0,,charge 2,,fc",
    "0,148,charge 1,149,fc 2,151",
    "0,152,charge 1,150 2,151,fc",
    "0,148,charge 1, 2,150 3,151,fc",
    "0,148,charge 13,151 26,155,fc",
  )
  expect found_in(rows).dry_end is none
}

test "dry end can be known though the turning point isn't" {
  found = found_in("0,148,charge 1, 2,149 3,150 4,151,fc")
  expect found.turning_point is none and found.dry_end == at(3, 150.0)
}

test "the dry-end temperature is 300 if the last reading up to first crack is over 300" {
  expect found_in("0,100,charge 2,200 4,301 5,300,fc 6,305").dry_end == at(1, 150.0)
  expect found_in("0,100,charge 2,200 4,300 5,300.1 6,,fc 7,299").dry_end == at(4, 300.0)
}

test "a chosen dry-end temperature replaces either usual one, but not a mark" {
  expect found_in("0,100,charge 4,200 8,{each(250, 350)},fc", 175.0).dry_end == at(3, 175.0)
  expect found_in("0,100,charge 1,,yellow 4,200,fc", 175.0).dry_end == at(1, 125.0)
}

fn expect_at(probe: Probe, found: Milestone?, modeled: Point?) {
  expect (found is none) == (modeled is none)
  (some(milestone), some(point)) = (found, modeled) else return
  elapsed = point.time - F64(probe.log.events.charge)
  expect (F64(milestone.micros()) - elapsed * 1000.0).abs() < 0.501
  expect (milestone.degrees is none) == (point.degrees is none)
  (some(degrees), some(wanted)) = (milestone.degrees, point.degrees) else return
  expect (F64(degrees.units) - wanted * 1e9).abs() < 0.501
}

test "milestones agree with a plain model" {
  for seed in 0..2000 {
    probe = rough_curve(seed).probe
    (found, events) = (find(probe, none), probe.log.events)
    (turn, reached) = model_turn_and_dry_end(probe)
    marked = events.dry_end.map(time => model_point(probe, time))
    drop = if events.has_drop { some(model_point(probe, events.end)) } else { none }
    expect_at(probe, found.charge, model_point(probe, events.charge))
    expect_at(probe, found.turning_point, turn)
    expect_at(probe, found.dry_end, marked else reached)
    expect_at(probe, found.first_crack, model_point(probe, events.first_crack))
    expect_at(probe, found.drop, drop)
  }
}

test "a flat dip turns at its middle reading" with scenarios {
  with_logs(() => {
    batch = usual_csv(time => {
      if 70.0 <= time <= 100.0 { 100.0 } else if time == 110.0 { 104.0 } else { turning(time) }
    })

    expect milestone_lines(usual_csv(turning), batch) == [
      "charge 0:00 0:00 0:00 120.0 120.0 0.0",
      "turning point 1:20 1:20 0:00 100.0 100.0 0.0",
      "dry end 5:30 5:30 0:00 150.0 150.0 0.0",
      "first crack 8:00 8:00 0:00 180.0 180.0 0.0",
      "drop 10:00 10:00 0:00 204.0 204.0 0.0",
      "drying 5:30 5:30 0:00 55.0 55.0 0.0",
      "browning 2:30 2:30 0:00 25.0 25.0 0.0",
      "development 2:00 2:00 0:00 20.0 20.0 0.0",
    ]
  })
}

test "a cold start turns at charge" with scenarios {
  with_logs(() => {
    batch = usual_csv(time => 25.0 + time * 0.3)
    expect milestone_lines(usual_csv(turning), batch) == [
      "charge 0:00 0:00 0:00 120.0 25.0 -95.0",
      "turning point 1:20 0:00 -1:20 100.0 25.0 -75.0",
      "dry end 5:30 6:57 +1:27 150.0 150.0 0.0",
      "first crack 8:00 8:00 0:00 180.0 169.0 -11.0",
      "drop 10:00 10:00 0:00 204.0 205.0 +1.0",
      "drying 5:30 6:57 +1:27 55.0 69.4 +14.4",
      "browning 2:30 1:03 -1:27 25.0 10.6 -14.4",
      "development 2:00 2:00 0:00 20.0 20.0 0.0",
    ]
  })
}

test "a dropout hides the turning point that's near it, or the dry end that's in it"
    with scenarios {
  with_logs(() => {
    times =
      every_few(10s, 0s, 90s) + [94s] + every_few(10s, 130s, 310s) + every_few(10s, 350s, 600s)
    batch = csv_at(times, 480s, turning)
    expect milestone_lines(usual_csv(turning), batch) == [
      "charge 0:00 0:00 0:00 120.0 120.0 0.0",
      "turning point 1:20 ? ? 100.0 ? ?",
      "dry end 5:30 ? ? 150.0 ? ?",
      "first crack 8:00 8:00 0:00 180.0 180.0 0.0",
      "drop 10:00 10:00 0:00 204.0 204.0 0.0",
      "drying 5:30 ? ? 55.0 ? ?",
      "browning 2:30 ? ? 25.0 ? ?",
      "development 2:00 2:00 0:00 20.0 20.0 0.0",
    ]
  })
}

test "a dropout hides no milestone that it only touches" with scenarios {
  with_logs(() => {
    times =
      every_few(10s, 0s, 90s) + [95s] + every_few(10s, 130s, 330s) + every_few(10s, 370s, 600s)
    batch = csv_at(times, 480s, turning)
    expect milestone_lines(usual_csv(turning), batch) == [
      "charge 0:00 0:00 0:00 120.0 120.0 0.0",
      "turning point 1:20 1:20 0:00 100.0 100.0 0.0",
      "dry end 5:30 5:30 0:00 150.0 150.0 0.0",
      "first crack 8:00 8:00 0:00 180.0 180.0 0.0",
      "drop 10:00 10:00 0:00 204.0 204.0 0.0",
      "drying 5:30 5:30 0:00 55.0 55.0 0.0",
      "browning 2:30 2:30 0:00 25.0 25.0 0.0",
      "development 2:00 2:00 0:00 20.0 20.0 0.0",
    ]
  })
}

test "a spike is never a milestone, or the temperature at one" with scenarios {
  with_logs(() => {
    batch = usual_csv(turning)
      .replace("\n200,124.0", "\n200,20")
      .replace("\n260,136.0", "\n260,400")
      .replace("\n480,180.0", "\n480,850")
    expect milestone_lines(usual_csv(turning), batch) == [
      "charge 0:00 0:00 0:00 120.0 120.0 0.0",
      "turning point 1:20 1:20 0:00 100.0 100.0 0.0",
      "dry end 5:30 5:30 0:00 150.0 150.0 0.0",
      "first crack 8:00 8:00 0:00 180.0 ? ?",
      "drop 10:00 10:00 0:00 204.0 204.0 0.0",
      "drying 5:30 5:30 0:00 55.0 55.0 0.0",
      "browning 2:30 2:30 0:00 25.0 25.0 0.0",
      "development 2:00 2:00 0:00 20.0 20.0 0.0",
    ]
  })
}

test "a log that's kept by hand, with no drop, shows only what can be told" with scenarios {
  with_logs(() => {
    batch = csv_at(every_few(30s, 0s, 600s), 495s, turning, drop: :unmarked)
    expect milestone_lines(usual_csv(turning), batch) == [
      "charge 0:00 0:00 0:00 120.0 120.0 0.0",
      "turning point 1:20 ? ? 100.0 ? ?",
      "dry end 5:30 5:30 0:00 150.0 150.0 0.0",
      "first crack 8:00 8:15 +0:15 180.0 ? ?",
      "drop 10:00 ? ? 204.0 ? ?",
      "drying 5:30 5:30 0:00 55.0 ? ?",
      "browning 2:30 2:45 +0:15 25.0 ? ?",
      "development 2:00 ? ? 20.0 ? ?",
    ]
  })
}

test "--dry-end turns on the tables, and places only a dry end that isn't marked" with scenarios {
  with_logs(() => {
    marked = usual_csv(turning).replace("\n320,148.0,", "\n320,148.0,dry end") + "305,,Dry End\n"
    late = usual_csv(turning).replace("\n500,184.0,", "\n500,184.0,yellow")
    expect milestone_lines(marked, late, "--dry-end 160.4") == [
      "charge 0:00 0:00 0:00 120.0 120.0 0.0",
      "turning point 1:20 1:20 0:00 100.0 100.0 0.0",
      "dry end 5:05 6:22 +1:17 145.0 160.4 +15.4",
      "first crack 8:00 8:00 0:00 180.0 180.0 0.0",
      "drop 10:00 10:00 0:00 204.0 204.0 0.0",
      "drying 5:05 6:22 +1:17 50.8 63.7 +12.8",
      "browning 2:55 1:38 -1:17 29.2 16.3 -12.8",
      "development 2:00 2:00 0:00 20.0 20.0 0.0",
    ]

    hidden =
      csv_at(every_few(10s, 0s, 270s) + every_few(10s, 310s, 600s), 480s, turning) + "290,,DRYe\n"
    expect milestone_lines(marked, hidden, "--dry-end 160.4") == [
      "charge 0:00 0:00 0:00 120.0 120.0 0.0",
      "turning point 1:20 1:20 0:00 100.0 100.0 0.0",
      "dry end 5:05 4:50 -0:15 145.0 ? ?",
      "first crack 8:00 8:00 0:00 180.0 180.0 0.0",
      "drop 10:00 10:00 0:00 204.0 204.0 0.0",
      "drying 5:05 4:50 -0:15 50.8 48.3 -2.5",
      "browning 2:55 3:10 +0:15 29.2 31.7 +2.5",
      "development 2:00 2:00 0:00 20.0 20.0 0.0",
    ]

    expect milestone_lines(late, marked, "--dry-end 160.4")[2]
      == "dry end 6:22 5:05 -1:17 160.4 145.0 -15.4"
  })
}
