import ./helpers { Burst, csv_at, curve_of, every_few, flaky_curve, rough_curve }
import ./input/log_file
import ./run_helpers { whole_report }

test "a report is the same whenever either log's clock was started" (
  reference: (List<Burst>, u16),
  batch: (List<Burst>, u16),
  charges: (i32, i32),
) {
  from_zero = whole_report(flaky_curve(reference.0, reference.1), flaky_curve(batch.0, batch.1))
  shifted = whole_report(
    flaky_curve(reference.0, reference.1, Duration.from_seconds(charges.0)),
    flaky_curve(batch.0, batch.1, Duration.from_seconds(charges.1)),
  )
  expect shifted == from_zero
}

// Reads one column of times back from the tables, and returns where it ends. Each line has to start
// where the one above it ended. The report rounds most times to the second, so this rounds them
// all.
fn end_of_column(text: Str, column: Int) -> Text {
  var reached = "0:00"
  for line in text.lines() {
    if not line.starts_with("    ") or not line.trim()[0].is_digit() { continue }
    cell = line.words().get(column) else panic("a line has two columns of times")
    times = cell.split('-').filter_map(time => timeline.parse_time(time)).map(time => clock(time))
    expect times.size == 2 and times[0] == reached
    reached = times[1]
  }

  reached
}

test "the printed stretches cover the compared time once, on both clocks" (
  reference_log: (List<Burst>, u16),
  batch_log: (List<Burst>, u16),
) {
  reference = flaky_curve(reference_log.0, reference_log.1, charge: 7s)
  batch = flaky_curve(batch_log.0, batch_log.1, charge: 100s)
  (a, b) = (reference.events(), batch.events())
  development = min(a.end - a.first_crack, b.end - b.first_crack)
  text = whole_report(reference, batch, shows_rows: false)
  expect end_of_column(text, 0) == clock(a.first_crack - a.charge + development)
  expect end_of_column(text, 1) == clock(b.first_crack - b.charge + development)
}

test "a batch's events are earlier, later or the same" {
  expect timing(470_000, 480_000, "earlier", "later") == "7:50, 0:10 earlier than the reference"
  expect timing(480_500, 480_000, "earlier", "later") == "8:01, 0:01 later than the reference"
  expect timing(480_499, 480_000, "earlier", "later") == "8:00, the same as the reference"
}

test "a difference within the margin is shown with its sign" {
  (steady, quicker) =
    (curve_of(60s, 60s, time => 90.0 + time / 5.0), curve_of(60s, 60s, time => 90.0 + time * 0.21))
  expect whole_report(steady, quicker).contains("no clear difference (+0.6°/min)")
  expect whole_report(quicker, steady).contains("no clear difference (-0.6°/min)")
}

test "a log is warned of, right after its dropouts, exactly when it marks no drop" (
  seeds: (u16, u16),
) {
  warning = "  Warning: no drop is marked, so the last row ends the roast. It may include cooling."
  (reference, batch) = (rough_curve(seeds.0), rough_curve(seeds.1))
  parts = whole_report(reference, batch).split_text("Batch: ").list()
  for i, curve in [reference, batch] {
    lines = parts[i].lines()
    is_due = not curve.events().has_drop
    expect lines[3].starts_with("  Probe dropouts:") and (lines.get(4) == warning) == is_due
    expect parts[i].count("no drop") == if is_due { 1 } else { 0 }
  }
}

// Has a reading each minute. First crack and drop have rows of their own, between readings.
fn events_between_readings(degrees_at: fn(F64) -> F64?) -> Curve {
  Curve(log_file.parse(csv_at(every_few(1m, 0s, 14m), 505s, degrees_at, drop: :at(745s))))
}

test "a probe that cools after the drop doesn't make the batch slower" {
  cooled = events_between_readings(time => if time <= 745.0 { 90.0 + time / 5.0 } else { 150.0 })
  expect not whole_report(events_between_readings(time => 90.0 + time / 5.0), cooled)
    .contains("slower")
}

test "a batch that stalls at first crack isn't slower before it" {
  stalled = events_between_readings(time => 90.0 + min(time, 505.0) / 5.0)
  text =
    whole_report(events_between_readings(time => 90.0 + time / 5.0), stalled, shows_rows: false)
  (before, after) = text.cut_text("After first crack")
  expect not before.contains("slower")
  expect after is some(rest) and rest.contains("slower by 12.0°/min")
}
