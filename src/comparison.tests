import ./helpers { Burst, csv_at, curve_of, every_few, flaky_curve, seconds }
import ./input/log_file
import ./run_helpers { rows_before_crack, rows_in, whole_report }

fn steady() -> Curve { curve_of(130s, 200s, time => 90.0 + time / 5.0) }

test "a stretched batch's rate is per minute of its own time" {
  // Once it's lined up, this batch has the reference's temperatures, but it took twice as long.
  rows = rows_before_crack(steady(), curve_of(260s, 400s, time => 90.0 + time / 10.0))
  expect rows.map(row => row.span.batch)
    == [seconds(0, 60), seconds(60, 120), seconds(120, 180), seconds(180, 260)]
  for row in rows {
    expect row.outcome is :measured(rates)
      and rates.reference.rate == 12.0
      and rates.batch.rate == 6.0
  }
}

test "the batch's window is stretched like its row" {
  rows = rows_before_crack(steady(), curve_of(260s, 400s, time => 90.0 + time / 10.0))
  expect rows[1].outcome is :measured(rates)
    and rates.reference.window == seconds(15, 75)
    and rates.batch.window == seconds(30, 150)
}

test "a change at first crack shows on neither the wrong side of it, nor late" {
  batch = curve_of(130s, 200s, time => 90.0 + min(time, 130.0) / 5.0)
  before = rows_before_crack(steady(), batch)
  after = rows_in(alignment.after_crack(steady().events(), batch.events()), steady(), batch)
  expect before.count(row => row.outcome is :measured(rates) and rates.batch.rate == 12.0) == 4
  expect after.count(row => row.outcome is :measured(rates) and rates.batch.rate == 0.0) == 2
}

test "a flickering probe is blamed for just its dropouts, and the rest is measured if it can be" {
  batch = curve_of(130s, 200s, time => {
    if time == 50.0 or time == 54.0 { none } else { 90.0 + time / 5.0 }
  })

  rows = rows_before_crack(steady(), batch)
  expect rows.map(row => row.span.reference) == [
    seconds(0, 49),
    seconds(49, 51),
    seconds(51, 53),
    seconds(53, 55),
    seconds(55, 90),
    seconds(90, 130),
  ]
  expect rows[1].outcome == :unknown(Dropped { batch: true }) and rows[3].outcome == rows[1].outcome
  expect rows[2].outcome == :unknown(Dropped {})
  expect rows.count(row => row.outcome is :measured(_)) == 3
  expect rows_before_crack(batch, steady())[1].outcome == :unknown(Dropped { reference: true })
}

test "both probes are blamed only where their dropouts overlap" {
  reference =
    curve_of(130s, 200s, time => if 40.0 < time < 70.0 { none } else { 90.0 + time / 5.0 })
  batch = curve_of(130s, 200s, time => if 60.0 < time < 80.0 { none } else { 90.0 + time / 5.0 })
  unknown = rows_before_crack(reference, batch).filter(row => row.outcome is :unknown(_))
  expect unknown.map(row => (row.span.reference, row.outcome)) == [
    (seconds(40, 60), :unknown(Dropped { reference: true })),
    (seconds(60, 70), :unknown(Dropped { reference: true, batch: true })),
    (seconds(70, 80), :unknown(Dropped { batch: true })),
  ]
}

test "the reference's dropout is named even where it takes up no time in the batch" {
  reference = curve_of(130s, 200s, time => if time == 50.0 { none } else { 90.0 + time / 5.0 })
  instant = Curve(log_file.parse("time,bt,event\n0,90,charge\n0.01,91,fc"))
  expect rows_before_crack(reference, instant).map(row => row.outcome)
    == [:unknown(Dropped {}), :unknown(Dropped { reference: true }), :unknown(Dropped {})]
}

test "a mistyped time that makes a huge gap is a single row" {
  typo = curve_of(999_999_999_999s, 40s, time => 90.0 + time)
  expect rows_before_crack(typo, typo).size == 2
  expect rows_before_crack(typo, steady()).map(row => row.outcome)
    == [:unknown(Dropped {}), :unknown(Dropped { reference: true })]
  expect rows_before_crack(steady(), typo).size == 1
}

test "with flaky probes, a dropout is unknown, and time far from any hole in a curve is known" (
  reference_log: (List<Burst>, u16),
  batch_log: (List<Burst>, u16),
) {
  reference = flaky_curve(reference_log.0, reference_log.1)
  batch = flaky_curve(batch_log.0, batch_log.1)
  (a, b) = (reference.events(), batch.events())
  for phase in [alignment.before_crack(a, b), alignment.after_crack(a, b)] {
    var batch_reached = phase.batch.start
    for row in rows_in(phase, reference, batch, step: 15s) {
      expect row.span.batch.start == batch_reached
      batch_reached = row.span.batch.end
      if row.outcome is :measured(_) {
        expect not reference.probe.dropouts().any(dropout => dropout.overlaps(row.span.reference))
        expect not batch.probe.dropouts().any(dropout => dropout.overlaps(row.span.batch))
      } else if 2 * phase.batch.length() >= phase.reference.length() {
        for start in row.span.reference.start..row.span.reference.end - 12_000 by 3000 {
          part = phase.part(Span { start, end: start + 12_000 })
          expect reference.probe.curve_over(part.reference) is none
            or batch.probe.curve_over(part.batch) is none
        }
      }
    }

    expect batch_reached == phase.batch.end
  }
}

test "between readings on either side of an event, the rate is unknown and no probe is blamed" {
  var text = "time,bt,event\n0,,charge\n130,,fc\n200,,drop\n"
  for time in 0..=205 by 5 { text.add("{time - 2},{90 + time / 5}\n") }
  offbeat = Curve(log_file.parse(text))
  (reference, batch) = each((offbeat, steady()), (steady(), offbeat))
  rows = rows_before_crack(reference, batch)
    + rows_in(alignment.after_crack(reference.events(), batch.events()), reference, batch)
  unknown = rows.filter(row => row.outcome is :unknown(_))
  expect unknown.map(row => row.span.reference)
    == [seconds(0, 3), seconds(128, 130), seconds(130, 133), seconds(198, 200)]
  expect unknown.all(row => row.outcome == :unknown(Dropped {}))
    and offbeat.probe.dropouts().is_empty()
}

// Has a reading each minute. First crack and drop have rows of their own, between readings.
fn events_between_readings(degrees_at: fn(F64) -> F64?) -> Curve {
  Curve(log_file.parse(csv_at(every_few(1m, 0s, 14m), 505s, degrees_at, drop: :at(745s))))
}

test "a probe that cools after the drop doesn't make the batch slower" {
  cooled = events_between_readings(time => if time <= 745.0 { 90.0 + time / 5.0 } else { 150.0 })
  expect not whole_report(events_between_readings(time => 90.0 + time / 5.0), cooled)
    .contains("slower")
}

test "a batch that stalls at first crack isn't slower before it" {
  stalled = events_between_readings(time => 90.0 + min(time, 505.0) / 5.0)
  text =
    whole_report(events_between_readings(time => 90.0 + time / 5.0), stalled, shows_rows: false)
  (before, after) = text.cut_text("After first crack")
  expect not before.contains("slower")
  expect after is some(rest) and rest.contains("slower by 12.0°/min")
}
