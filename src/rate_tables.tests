import ./comparison { Rates }
import ./helpers { seconds }
import ./smoothing { Measurement }

test "a noisy row shows its wider margin, and no verdict for a difference within it" {
  window = seconds(0, 30)
  rates = Rates {
    reference: Measurement { rate: 10.0, noise: 0.0, window },
    batch: Measurement { rate: 12.5, noise: 1.0, window },
  }

  row = Row { span: Aligned { reference: window, batch: window }, outcome: :measured(rates) }
  events = Events { charge: 0, first_crack: 30_000, end: 30_000 }
  tables = RateTables { reference: events, batch: events, tolerance: 1.0 }
  expect tables.rate_cells(row) == ["10.0", "12.5", "+2.5", "3.0", ""]
}
