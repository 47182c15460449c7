import ./helpers { seconds }
import ./smoothing { Measurement }

fn measured_row(window: Span, reference: Rate, batch: Rate, noise: F64 = 0.0) -> Row {
  rates = Rates {
    reference: Measurement { rate: reference, noise, window },
    batch: Measurement { rate: batch, noise, window },
  }

  Row { span: Aligned { reference: window, batch: window }, outcome: :measured(rates) }
}

test "a difference has to exceed the tolerance" {
  expect judge(measured_row(seconds(0, 30), 10.0, 11.0), 1.0) == :similar
  expect judge(measured_row(seconds(0, 30), 10.0, 9.0), 1.0) == :similar
  expect judge(measured_row(seconds(0, 30), 10.0, 11.1), 1.0) == :faster
  expect judge(measured_row(seconds(0, 30), 10.0, 8.9), 1.0) == :slower
}

test "a difference has to exceed the noise too" {
  expect judge(measured_row(seconds(0, 30), 10.0, 14.2, noise: 1.0), 1.0) == :similar
  expect judge(measured_row(seconds(0, 30), 10.0, 14.3, noise: 1.0), 1.0) == :faster
}

test "a difference well over the noise is never called unclear" (
  rate: i16,
  excess: u16,
  noise: u8,
) {
  (low, high) = (Rate.units(rate), Rate.units(Int(rate) + 11 + 5 * Int(noise) + Int(excess)))
  expect judge(measured_row(seconds(0, 30), low, high, F64(noise) / 10.0), 1.0) == :faster
  expect judge(measured_row(seconds(0, 30), high, low, F64(noise) / 10.0), 1.0) == :slower
}

test "the margin counts the noise of both probes" {
  (a, b) = each((3.0, 4.0), (5.0, 0.0), (0.0, 5.0))
  quiet = Measurement { rate: 10.0, noise: 0.0, window: seconds(0, 30) }
  rates = Rates {
    reference: Measurement { ..quiet, noise: a },
    batch: Measurement { ..quiet, noise: b },
  }

  expect margin(rates, 1.0) == 15.0 and margin(rates, 20.0) == 20.0
}

test "the margin adds the greater missed bend to the noise, but not to the tolerance" {
  (a, b) = each((2.0, 0.5), (0.5, 2.0))
  measured = Measurement { rate: 10.0, noise: 0.0, window: seconds(0, 30) }
  rates = Rates {
    reference: Measurement { ..measured, noise: 1.0, missed_bend: a },
    batch: Measurement { ..measured, missed_bend: b },
  }

  expect margin(rates, 1.0) == 5.0 and margin(rates, 6.0) == 6.0
}

test "while the temperature falls after charge, the batch that falls less is heating faster" {
  expect judge(measured_row(seconds(0, 30), -90.0, -80.0), 1.0) == :faster
}

test "rows with one verdict are averaged by time, but never across a dropout" {
  lost = seconds(90, 95)
  rows = [
    measured_row(seconds(0, 30), 10.0, 12.0),
    measured_row(seconds(30, 90), 10.0, 15.0),
    Row {
      span: Aligned { reference: lost, batch: lost },
      outcome: :unknown(Dropped { batch: true }),
    },
    measured_row(seconds(95, 150), 10.0, 13.0),
  ]
  found = stretches(rows, 1.0)
  expect found.map(stretch => stretch.span.batch) == [seconds(0, 90), lost, seconds(95, 150)]
  expect found[0].mean_difference == 4.0 and found[1].mean_difference is none
}
