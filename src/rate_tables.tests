import server/scenarios { CommandResult, run_command, write_file }
import ./comparison { Rates }
import ./helpers { csv_at, curve_of, every_few, seconds, steady_rise }
import ./run_helpers { whole_report, with_logs }
import ./smoothing { Measurement }

test "a noisy row shows its wider margin, and no verdict for a difference within it" {
  window = seconds(0, 30)
  rates = Rates {
    reference: Measurement { rate: 10.0, noise: 0.0, window },
    batch: Measurement { rate: 12.5, noise: 1.0, window },
  }

  row = Row { span: Aligned { reference: window, batch: window }, outcome: :measured(rates) }
  events = Events { charge: 0, first_crack: 30_000, end: 30_000 }
  tables = RateTables { reference: events, batch: events, tolerance: 1.0 }
  expect tables.rate_cells(row) == ["10.0", "12.5", "+2.5", "3.0", ""]
}

test "a difference within the margin is shown with its sign" {
  (steady, quicker) =
    (curve_of(60s, 60s, time => 90.0 + time / 5.0), curve_of(60s, 60s, time => 90.0 + time * 0.21))
  expect whole_report(steady, quicker).contains("no clear difference (+0.6°/min)")
  expect whole_report(quicker, steady).contains("no clear difference (-0.6°/min)")
}

test "--rows lists both rates at each step" with scenarios {
  expected = """
        reference  batch       ref °/min  batch °/min  difference  margin
        0:00-3:59  0:00-4:59        12.0          9.0        -3.0     1.0  slower
        3:59-4:01  4:59-5:01           ?            ?           ?          unknown
        4:01-8:00  5:01-10:00       12.0          9.0        -3.0     1.0  slower
    """
  with_logs(() => {
    expect run_command("good batch --rows --step 120").stdout.contains(expected)
    expect run_command("good batch --rows").stdout.count("15.0        +3.0     1.0  faster") == 3
  })
}

test "--rows shows the tolerance as the margin, and a row for each probe's dropout" with scenarios {
  expected = """
    Reference: ref.csv
      First crack: 8:00 after charge
      Development: 2:00 after first crack
      Probe dropouts: 3:00-4:00

    Batch: batch.csv
      First crack: 8:00, the same as the reference
      Development: 2:00, the same as the reference
      Probe dropouts: 3:30-4:30

      Charge to first crack, stretched to line up:
        reference  batch      the batch's rate of rise
        0:00-3:00  0:00-3:00  no clear difference (0.0°/min)
        3:00-3:30  3:00-3:30  unknown: reference probe dropped out
        3:30-4:00  3:30-4:00  unknown: both probes dropped out
        4:00-4:30  4:00-4:30  unknown: batch probe dropped out
        4:30-8:00  4:30-8:00  no clear difference (0.0°/min)

        reference  batch      ref °/min  batch °/min  difference  margin
        0:00-3:00  0:00-3:00       12.0         12.0         0.0     2.5
        3:00-3:30  3:00-3:30          ?            ?           ?          unknown
        3:30-4:00  3:30-4:00          ?            ?           ?          unknown
        4:00-4:30  4:00-4:30          ?            ?           ?          unknown
        4:30-8:00  4:30-8:00       12.0         12.0         0.0     2.5

      After first crack, until either roast ends:
        reference   batch       the batch's rate of rise
        8:00-10:00  8:00-10:00  no clear difference (0.0°/min)

        reference   batch       ref °/min  batch °/min  difference  margin
        8:00-10:00  8:00-10:00       12.0         12.0         0.0     2.5

    """
  with_logs(() => {
    write_file(
      "ref.csv",
      csv_at(every_few(10s, 0s, 180s) + every_few(10s, 240s, 600s), 480s, steady_rise),
    )
    write_file(
      "batch.csv",
      csv_at(every_few(10s, 0s, 210s) + every_few(10s, 270s, 600s), 480s, steady_rise),
    )
    expect run_command("ref.csv batch.csv --rows --step 120 --tolerance 2.5")
      == CommandResult { stdout: expected }
  })
}
