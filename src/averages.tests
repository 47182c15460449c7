import server/scenarios { CommandResult, run_command, write_file }
import ./helpers {
  csv_at, every_few, planned_csv, probe_from, rough_curve, steady_rise, turning, usual_csv,
}
import ./milestone_model { Point, at, model_point, model_turn_and_dry_end }
import ./run_helpers { average_cells, steady_reference, with_logs }

fn averages_in(rows: Str) -> Averages {
  probe = probe_from(rows)
  Averages(milestones.find(probe, none), probe)
}

test "an average is the degrees gained from one milestone to the next, per minute" {
  expect averages_in("30,149,charge 40,147 50,149 60,153 70,154,fc 80,153.5,drop")
    == Averages { to_dry_end: 14.4, to_first_crack: 13.714286, to_drop: -3.0 }
}

test "an average needs its second milestone to be at least 5 seconds after its first" {
  expect averages_in("0,90,charge 5,91,fc 10,92,drop").to_drop == 12.0
  expect averages_in("0,90,charge 5,91,fc {each("5", "9.999")},92,drop").to_drop is none
  expect averages_in("0,95,charge 5,94,yellow 15,90 20,92,fc").to_dry_end is none

  // Dry end is half a millisecond too close to the milestone on either side.
  averages = averages_in("0,149,charge 9.999,151,fc")
  expect averages.to_dry_end is none and averages.to_first_crack is none
}

test "no average is taken across unknown time, though both of its milestones are known" {
  between = each(
    "14,94 16,NaN 18,95 22,96 26,97",  // a missing reading
    "14,94 16,400 18,95 22,96 26,97",  // a spike
    "11,93 12,94 13,95 24,96 25,97",   // a long gap
    "23,96",                           // a gap that misses the dip
  )
  rows = "0,90,charge 10,92,fc {between} 30,98,drop"
  found = milestones.find(probe_from(rows), none)
  expect found.first_crack == at(10, 92.0) and found.drop == at(30, 98.0)
  expect averages_in(rows).to_drop is none
}

test "unknown time hides no average that it only touches" {
  expect averages_in("0,90,charge 2, 4,91,yellow 10,92,fc 12, 16,93,drop")
    == Averages { to_dry_end: none, to_first_crack: 10.0, to_drop: none }
}

fn model_average(probe: Probe, earlier: Point?, later: Point?) -> F64? {
  (a, b) = (try earlier, try later)
  if b.time - a.time < 5000.0 { return none }
  if probe.unknown_spans().any(span => F64(span.start) < b.time and a.time < F64(span.end)) {
    return none
  }

  ((try b.degrees) - (try a.degrees)) / ((b.time - a.time) / 60_000.0)
}

fn expect_average(found: Average?, modeled: F64?) {
  expect (found is none) == (modeled is none)
  (some(average), some(wanted)) = (found, modeled) else return
  expect (F64(average.units) - wanted * 1e6).abs() < 0.51
}

test "averages agree with a plain model" {
  for seed in 0..2000 {
    probe = rough_curve(seed).probe
    (found, events) = (Averages(milestones.find(probe, none), probe), probe.log.events)
    (turn, reached) = model_turn_and_dry_end(probe)
    dry = events.dry_end.map(time => model_point(probe, time)) else reached
    crack = model_point(probe, events.first_crack)
    drop = if events.has_drop { some(model_point(probe, events.end)) } else { none }
    expect_average(found.to_dry_end, model_average(probe, turn, dry))
    expect_average(found.to_first_crack, model_average(probe, dry, crack))
    expect_average(found.to_drop, model_average(probe, crack, drop))
  }
}

test "averages follow a marked dry end, and --dry-end" with scenarios {
  with_logs(() => {
    marked = planned_csv() + "245,,yellow\n"
    expect average_cells(planned_csv(), marked, "--averages --dry-end 170")
      == ["14.0 15.0 +1.0", "12.0 12.4 +0.4", "8.0 8.0 0.0"]
  })
}

test "an average needs both of its milestones, in order and 5 seconds apart" with scenarios {
  with_logs(() => {
    plan = planned_csv()
    expect average_cells(plan, plan.replace("drop", ""))
      == ["15.0 15.0 0.0", "12.0 12.0 0.0", "8.0 ? ?"]
    expect average_cells(plan, plan.replace("\n60,105.00,", "\n60,105.00,dry end"))
      == ["15.0 ? ?", "12.0 12.1 +0.1", "8.0 8.0 0.0"]
    expect average_cells(plan, planned_csv(485s, 190.7))
      == ["15.0 15.0 0.0", "12.0 12.0 0.0", "8.0 8.4 +0.4"]
    expect average_cells(plan, planned_csv(484s, 190.6))
      == ["15.0 15.0 0.0", "12.0 12.0 0.0", "8.0 ? ?"]
  })
}

test "a batch that's dropped at first crack has no last average, or time after it" with scenarios {
  expected = """
    Batch: pulled.csv
      First crack: 8:00, the same as the reference
      Development: 0:00, 2:00 shorter than the reference
      Probe dropouts: none

      Milestones:
        milestone      reference  batch  difference  ref °  batch °  difference
        charge              0:00   0:00        0:00  100.0    100.0         0.0
        turning point       0:00   0:00        0:00  100.0    100.0         0.0
        dry end             4:10   4:10        0:00  150.0    150.0         0.0
        first crack         8:00   8:00        0:00  196.0    196.0         0.0
        drop               10:00   8:00       -2:00  220.0    196.0       -24.0

      Stages:
        stage        reference  batch  difference  ref %  batch %  difference
        drying            4:10   4:10        0:00   41.7     52.1       +10.4
        browning          3:50   3:50        0:00   38.3     47.9        +9.6
        development       2:00   0:00       -2:00   20.0      0.0       -20.0

      Average rate of rise:
        span                      ref °/min  batch °/min  difference
        turning point to dry end       12.0         12.0         0.0
        dry end to first crack         12.0         12.0         0.0
        first crack to drop            12.0            ?           ?

      Charge to first crack, stretched to line up:
        reference  batch      the batch's rate of rise
        0:00-8:00  0:00-8:00  no clear difference (0.0°/min)

      After first crack, until either roast ends:
        nothing to compare

    """
  pulled = csv_at(every_few(10s, 0s, 480s), 480s, steady_rise)
  with_logs(() => {
    write_file("ref.csv", usual_csv(steady_rise))
    write_file("pulled.csv", pulled)
    expect run_command("ref.csv pulled.csv --averages")
      == CommandResult { stdout: steady_reference + expected }
  })
}

test "a dropout hides just the average that would cross it" with scenarios {
  with_logs(() => {
    plan = planned_csv()
    expect average_cells(plan.replace("\n200,130.00", "\n200,"), plan.replace("174.00", "NaN"))
      == ["? 15.0 ?", "12.0 ? ?", "8.0 8.0 0.0"]
  })
}
