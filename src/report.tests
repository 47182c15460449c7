import server/scenarios { CommandResult, run_command, write_file }
import ./helpers { Burst, csv_of, flaky_curve, rough_curve, steady_rise, usual_csv }
import ./run_helpers { no_drop, whole_report, with_logs }

test "a report is the same whenever either log's clock was started" (
  reference: (List<Burst>, u16),
  batch: (List<Burst>, u16),
  charges: (i32, i32),
) {
  from_zero = whole_report(flaky_curve(reference.0, reference.1), flaky_curve(batch.0, batch.1))
  shifted = whole_report(
    flaky_curve(reference.0, reference.1, Duration.from_seconds(charges.0)),
    flaky_curve(batch.0, batch.1, Duration.from_seconds(charges.1)),
  )
  expect shifted == from_zero
}

// Reads one column of times back from the tables, and returns where it ends. Each line has to start
// where the one above it ended. The report rounds most times to the second, so this rounds them
// all.
fn end_of_column(text: Str, column: Int) -> Text {
  var reached = "0:00"
  for line in text.lines() {
    if not line.starts_with("    ") or not line.trim()[0].is_digit() { continue }
    cell = line.words().get(column) else panic("a line has two columns of times")
    times = cell.split('-').filter_map(time => timeline.parse_time(time)).map(time => clock(time))
    expect times.size == 2 and times[0] == reached
    reached = times[1]
  }

  reached
}

test "the printed stretches cover the compared time once, on both clocks" (
  reference_log: (List<Burst>, u16),
  batch_log: (List<Burst>, u16),
) {
  reference = flaky_curve(reference_log.0, reference_log.1, charge: 7s)
  batch = flaky_curve(batch_log.0, batch_log.1, charge: 100s)
  (a, b) = (reference.events(), batch.events())
  development = min(a.end - a.first_crack, b.end - b.first_crack)
  text = whole_report(reference, batch, shows_rows: false)
  expect end_of_column(text, 0) == clock(a.first_crack - a.charge + development)
  expect end_of_column(text, 1) == clock(b.first_crack - b.charge + development)
}

test "a batch's events are earlier, later or the same" {
  expect timing(470_000, 480_000, "earlier", "later") == "7:50, 0:10 earlier than the reference"
  expect timing(480_500, 480_000, "earlier", "later") == "8:01, 0:01 later than the reference"
  expect timing(480_499, 480_000, "earlier", "later") == "8:00, the same as the reference"
}

test "a log is warned of, right after its dropouts, exactly when it marks no drop" (
  seeds: (u16, u16),
) {
  warning = "  Warning: no drop is marked, so the last row ends the roast. It may include cooling."
  (reference, batch) = (rough_curve(seeds.0), rough_curve(seeds.1))
  parts = whole_report(reference, batch).split_text("Batch: ").list()
  for i, curve in [reference, batch] {
    lines = parts[i].lines()
    is_due = not curve.events().has_drop
    expect lines[3].starts_with("  Probe dropouts:") and (lines.get(4) == warning) == is_due
    expect parts[i].count("no drop") == if is_due { 1 } else { 0 }
  }
}

test "a log whose drop is only a note, or is left out, is warned of" with scenarios {
  expected = """
    Reference: ref
      First crack: 8:00 after charge
      Development: 2:00 after first crack
      Probe dropouts: none
    {no_drop}
    Batch: marked
      First crack: 8:00, the same as the reference
      Development: 2:00, the same as the reference
      Probe dropouts: none

      Charge to first crack, stretched to line up:
        reference  batch      the batch's rate of rise
        0:00-8:00  0:00-8:00  no clear difference (0.0°/min)

      After first crack, until either roast ends:
        reference   batch       the batch's rate of rise
        8:00-10:00  8:00-10:00  no clear difference (0.0°/min)

    Batch: cooling
      First crack: 8:00, the same as the reference
      Development: 2:00, the same as the reference
      Probe dropouts: none
    {no_drop}
      Charge to first crack, stretched to line up:
        reference  batch      the batch's rate of rise
        0:00-8:00  0:00-8:00  no clear difference (0.0°/min)

      After first crack, until either roast ends:
        reference   batch       the batch's rate of rise
        8:00-9:00   8:00-9:00   no clear difference (0.0°/min)
        9:00-10:00  9:00-10:00  slower by 41.6°/min

    """
  cooling = usual_csv(time => min(steady_rise(time), 784.0 - time))
    .replace("drop", "")
    .replace("570,214.0,", "570,214.0,{each("drop (214)", "drop 下豆", "drop gas", "")}")
  with_logs(() => {
    write_file("ref", usual_csv(steady_rise).replace("drop", ""))
    write_file("marked", usual_csv(steady_rise))
    write_file("cooling", cooling)
    expect run_command("ref marked cooling") == CommandResult { stdout: expected }
  })
}

test "times count from each log's own charge, and each dropout names its probe" with scenarios {
  expected = """
    Reference: a
      First crack: 4:00 after charge
      Development: 2:00 after first crack
      Probe dropouts: 0:59-1:01, 4:59-5:01
    {no_drop}
    Batch: b
      First crack: 8:00, 4:00 later than the reference
      Development: 2:30, 0:30 longer than the reference
      Probe dropouts: 5:58-6:02, 8:59-9:01
    {no_drop}
      Charge to first crack, stretched to line up:
        reference  batch      the batch's rate of rise
        0:00-0:59  0:00-1:58  slower by 6.0°/min
        0:59-1:01  1:58-2:02  unknown: reference probe dropped out
        1:01-2:59  2:02-5:58  slower by 6.0°/min
        2:59-3:01  5:58-6:02  unknown: batch probe dropped out
        3:01-4:00  6:02-8:00  slower by 6.0°/min

      After first crack, until either roast ends:
        reference  batch       the batch's rate of rise
        4:00-4:59  8:00-8:59   slower by 6.0°/min
        4:59-5:01  8:59-9:01   unknown: both probes dropped out
        5:01-6:00  9:01-10:00  slower by 6.0°/min

    """
  reference = csv_of(240s, 360s, time => {
    if time == 60.0 or time == 300.0 { none } else { 90.0 + time / 5.0 }
  }, charge: each(0s, 45s, 1_799_213_938s))

  batch = csv_of(480s, 630s, time => {
    if 359.0 <= time <= 361.0 or time == 540.0 { none } else { 90.0 + time / 10.0 }
  }, charge: each(-20s, 0s, 100s))

  with_logs(() => {
    write_file("a", reference)
    write_file("b", batch)
    expect run_command("a b") == CommandResult { stdout: expected }
  })
}
