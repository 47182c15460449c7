import server/scenarios { CommandResult, run_command, write_file }
import ./curve { Curve }
import ./helpers {
  csv_at, curve_of, every_few, planned_csv, probe_from, rough_curve, turning, usual_csv,
}
import ./run_helpers { average_cells, batch_report, with_logs }

fn line_of(name: Str, reference: Probe, batch: Probe) -> Text {
  text = write(reference, batch, MilestoneSettings {}, false)
  text.lines().first_where(line => line.trim().starts_with(name)) else panic("it has no such line")
}

fn charge_degrees(reference: F64, batch: F64) -> Text {
  probes = [reference, batch].map(degrees => curve_of(1s, 1s, _ => degrees).probe)
  line_of("charge", probes[0], probes[1]).words().list().last_items(3).join(" ")
}

test "a difference of times is taken before rounding, and has no sign if it shows as zero" {
  expect Quantity.time.cells(499_999, 500_000, false) == ["0:00", "0:01", "0:00"]
  expect Quantity.time.cells(999_999, 500_000, false) == ["0:01", "0:01", "0:00"]
  expect Quantity.time.cells(500_000, 1_000_000, false) == ["0:01", "0:01", "+0:01"]
  expect Quantity.time.cells(1_000_000, 500_000, false) == ["0:01", "0:01", "-0:01"]
}

test "half of a tenth is rounded away from zero, whichever side floats put it on" {
  expect charge_degrees(100.0, 100.05) == "100.0 100.1 +0.1"
  expect charge_degrees(100.25, 100.0) == "100.3 100.0 -0.3"
  expect charge_degrees(100.06, 100.04) == "100.1 100.0 0.0"
}

test "a temperature that's a hair under a half is rounded down" {
  expect charge_degrees(200.0, 200.0499996) == "200.0 200.0 0.0"
}

test "percentages that differ by half of a tenth are rounded apart, though neither is exact" {
  // Drying takes 200 1/3 of 600 seconds, and then 401 4/15 of 1200.
  logs = ["200,149 201,152,fc 600,,drop", "401,149.6 402,151.1,fc 1200,,drop"]
  probes = logs.map(rows => probe_from("0,,charge {rows}"))
  expect line_of("drying", probes[0], probes[1]).ends_with("+0.1")
  expect line_of("drying", probes[1], probes[0]).ends_with("-0.1")
}

test "an average that falls has a minus sign, unless it shows as zero" with scenarios {
  with_logs(() => {
    expect average_cells(planned_csv(), planned_csv(600s, 187.5), "--milestones --averages")
      == ["15.0 15.0 0.0", "12.0 12.0 0.0", "8.0 -1.3 -9.3"]
    expect average_cells(planned_csv(), planned_csv(660s, 189.9), "--milestones --averages")
      == ["15.0 15.0 0.0", "12.0 12.0 0.0", "8.0 0.0 -8.0"]
  })
}

test "a difference of averages is taken before rounding" with scenarios {
  with_logs(() => {
    expect average_cells(planned_csv(580s, 203.4), planned_csv(590s, 204.8))
      == ["15.0 15.0 0.0", "12.0 12.0 0.0", "8.0 8.1 0.0"]
  })
}

test "an average's half is rounded away from zero, wherever an unmarked dry end falls"
    with scenarios {
  with_logs(() => {
    // The reference gains 12 degrees a minute, and the batch 12.75.
    reference = "time,bt,event\n0,148.8,charge\n12,151.2,fc\n"
    for hundredths in 107..=148 {
      start = 150.0 - F64(hundredths) / 100.0
      batch = "time,bt,event\n0,{start.to_fixed(2)},charge\n12,{(start + 2.55).to_fixed(2)},fc\n"
      expect average_cells(reference, batch) == ["12.0 12.8 +0.8", "12.0 12.8 +0.8", "? ? ?"]
    }
  })
}

test "--milestones puts its tables after each batch's opening lines" with scenarios {
  expected = """
    Reference: ref.csv
      First crack: 8:00 after charge
      Development: 2:00 after first crack
      Probe dropouts: none

    Batch: hot.csv
      First crack: 8:00, the same as the reference
      Development: 2:00, the same as the reference
      Probe dropouts: none

      Milestones:
        milestone      reference  batch  difference  ref °  batch °  difference
        charge              0:00   0:00        0:00  120.0    130.0       +10.0
        turning point       1:20   1:20        0:00  100.0    110.0       +10.0
        dry end             5:30   4:40       -0:50  150.0    150.0         0.0
        first crack         8:00   8:00        0:00  180.0    190.0       +10.0
        drop               10:00  10:00        0:00  204.0    214.0       +10.0

      Stages:
        stage        reference  batch  difference  ref %  batch %  difference
        drying            5:30   4:40       -0:50   55.0     46.7        -8.3
        browning          2:30   3:20       +0:50   25.0     33.3        +8.3
        development       2:00   2:00        0:00   20.0     20.0         0.0

      Charge to first crack, stretched to line up:
        reference  batch      the batch's rate of rise
        0:00-8:00  0:00-8:00  no clear difference (0.0°/min)

      After first crack, until either roast ends:
        reference   batch       the batch's rate of rise
        8:00-10:00  8:00-10:00  no clear difference (0.0°/min)

    Batch: slow.csv
      First crack: 9:00, 1:00 later than the reference
      Development: 1:30, 0:30 shorter than the reference
      Probe dropouts: none

      Milestones:
        milestone      reference  batch  difference  ref °  batch °  difference
        charge              0:00   0:00        0:00  120.0    117.5        -2.5
        turning point       1:20   1:30       +0:10  100.0     95.0        -5.0
        dry end             5:30   6:05       +0:35  150.0    150.0         0.0
        first crack         8:00   9:00       +1:00  180.0    185.0        +5.0
        drop               10:00  10:30       +0:30  204.0    203.0        -1.0

      Stages:
        stage        reference  batch  difference  ref %  batch %  difference
        drying            5:30   6:05       +0:35   55.0     57.9        +2.9
        browning          2:30   2:55       +0:25   25.0     27.8        +2.8
        development       2:00   1:30       -0:30   20.0     14.3        -5.7

      Charge to first crack, stretched to line up:
        reference  batch      the batch's rate of rise
        0:00-8:00  0:00-9:00  no clear difference (0.0°/min)

      After first crack, until either roast ends:
        reference  batch       the batch's rate of rise
        8:00-9:30  9:00-10:30  no clear difference (0.0°/min)

    """
  slow = csv_at(every_few(10s, 0s, 630s), 540s, time => turning(time - 10.0) - 5.0, charge: 30s)
    .replace("event\n", "event\n0,90,\n10,100,\n20,110,\n")
  with_logs(() => {
    write_file("ref.csv", usual_csv(turning))
    write_file("hot.csv", usual_csv(time => turning(time) + 10.0))
    write_file("slow.csv", "{slow}670,205.0,\n680,207.0,\n690,209.0,\n")
    expect run_command("ref.csv hot.csv slow.csv --milestones")
      == CommandResult { stdout: expected }
  })
}

test "--averages turns on the milestones, and puts its table after the stages" with scenarios {
  expected = """
    Reference: ref.csv
      First crack: 8:00 after charge
      Development: 2:00 after first crack
      Probe dropouts: none

    Batch: slow.csv
      First crack: 9:30, 1:30 later than the reference
      Development: 1:30, 0:30 shorter than the reference
      Probe dropouts: none

      Milestones:
        milestone      reference  batch  difference  ref °  batch °  difference
        charge              0:00   0:00        0:00  120.0    120.0         0.0
        turning point       1:20   1:20        0:00  100.0    100.0         0.0
        dry end             4:40   5:30       +0:50  150.0    150.0         0.0
        first crack         8:00   9:30       +1:30  190.0    190.0         0.0
        drop               10:00  11:00       +1:00  206.0    205.0        -1.0

      Stages:
        stage        reference  batch  difference  ref %  batch %  difference
        drying            4:40   5:30       +0:50   46.7     50.0        +3.3
        browning          3:20   4:00       +0:40   33.3     36.4        +3.0
        development       2:00   1:30       -0:30   20.0     13.6        -6.4

      Average rate of rise:
        span                      ref °/min  batch °/min  difference
        turning point to dry end       15.0         12.0        -3.0
        dry end to first crack         12.0         10.0        -2.0
        first crack to drop             8.0         10.0        +2.0

      Charge to first crack, stretched to line up:
        reference  batch      the batch's rate of rise
        0:00-0:30  0:00-0:36  no clear difference (0.0°/min)
        0:30-1:30  0:36-1:47  faster by 4.2°/min
        1:30-8:00  1:47-9:30  slower by 2.4°/min

      After first crack, until either roast ends:
        reference  batch       the batch's rate of rise
        8:00-9:30  9:30-11:00  faster by 2.0°/min

    """
  slow = csv_at(every_few(10s, 0s, 660s), 570s, time => {
    max(120.0 - time / 4.0, min(84.0 + time / 5.0, 95.0 + time / 6.0))
  }, charge: 30s, places: 2)

  with_logs(() => {
    write_file("ref.csv", planned_csv())
    write_file("slow.csv", slow)
    expect run_command("ref.csv slow.csv --averages") == CommandResult { stdout: expected }
    expect run_command("--help").stdout.contains("--averages")
  })
}

test "the rest of the report is the same with milestones as without" (seeds: (u16, u16)) {
  (reference, batch) = (rough_curve(seeds.0), rough_curve(seeds.1))
  var parts = batch_report(reference, batch, MilestoneSettings { dry_end: each(none, some(152.5)) })
    .split_text("\n\n")
    .map(part => "{part}")
  expect parts[1].starts_with("  Milestones:") and parts[2].starts_with("  Stages:")
  parts.remove_range(1, 3)
  expect parts.join("\n\n") == batch_report(reference, batch)
}

// Reads one log's cells back from both tables. `column` is 0 for the reference, and 1 for the
// batch.
fn own_cells(reference: Curve, batch: Curve, dry_end: F64?, column: Int) -> List<Text> {
  text = batch_report(reference, batch, MilestoneSettings { dry_end })
  var cells = List<Text>()
  for part in text.split_text("\n\n").list()[1..3] {
    for line in part.lines()[2..] {
      numbers = line.words().list().last_items(6)
      cells.push("{numbers[column]} {numbers[column + 3]}")
    }
  }

  cells
}

test "a log's milestones and stages are the same whatever it's compared with, on either side" (
  seeds: (u16, u16, u16),
) {
  (log, dry_end) = (rough_curve(seeds.0), each(none, some(152.5)))
  as_reference = own_cells(log, rough_curve(seeds.1), dry_end, 0)
  expect as_reference.size == 8 and as_reference == own_cells(rough_curve(seeds.2), log, dry_end, 1)
}

// Splits a batch's report into its table of averages and the rest.
fn averages_and_rest(reference: Curve, batch: Curve, dry_end: F64?) -> (Text, Text) {
  text = batch_report(reference, batch, MilestoneSettings { dry_end, shows_averages: true })
  var parts = text.split_text("\n\n").map(part => "{part}")
  averages = parts.remove(3)
  expect averages.starts_with("  Average rate of rise:") and averages.lines().size == 5
  (averages, parts.join("\n\n"))
}

test "the rest of the report is the same with averages as with milestones" (seeds: (u16, u16)) {
  (reference, batch) = (rough_curve(seeds.0), rough_curve(seeds.1))
  dry_end = each(none, some(152.5))
  expect averages_and_rest(reference, batch, dry_end).1
    == batch_report(reference, batch, MilestoneSettings { dry_end })
}

// `column` is 0 for the reference, and 1 for the batch.
fn own_averages(reference: Curve, batch: Curve, dry_end: F64?, column: Int) -> List<Text> {
  (averages, _) = averages_and_rest(reference, batch, dry_end)
  averages.lines()[2..].map(line => "{line.words().list().last_items(3)[column]}")
}

test "a log's averages are the same whatever it's compared with, on either side" (
  seeds: (u16, u16, u16),
) {
  (log, dry_end) = (rough_curve(seeds.0), each(none, some(152.5)))
  expect own_averages(log, rough_curve(seeds.1), dry_end, 0)
    == own_averages(rough_curve(seeds.2), log, dry_end, 1)
}
