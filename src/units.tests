import server/scenarios { run_command, write_file }
import ./curve { Curve }
import ./helpers {
  csv_at, csv_of, every_few, planned, planned_csv, probe_from, steady_rise, turning, usual_csv,
}
import ./roast_log { Events }
import ./run_helpers { average_cells, milestone_lines, no_drop, whole_report, with_logs }
import ./timeline { Millis }

fn unit_of(rows: Str) -> Unit? { seeming_unit(probe_from(rows).log) }

test "a spike at first crack doesn't decide the unit" {
  expect unit_of("0,90,charge 475,195 480,850,fc 485,197") == :celsius
  expect unit_of("0,190,charge 475,385 480,20,fc 485,387") == :fahrenheit
}

test "readings that average to just 300 or 250 are neither over nor under" {
  (middle, step) = (each(250.0, 300.0), each(1..=30))
  rows = [1, 1, -2].map(times => "480,{(middle + F64(times * step) / 10.0).to_fixed(1)}")
  expect unit_of("0,90,charge 480,,fc {rows.join(" ")}") is none
}

// Each log is given by its rows after charge.
fn are_called_mixed(reference: Str, batch: Str) -> Bool {
  curves = [reference, batch].map(rows => Curve(probe_from("0,90,charge {rows}").log))
  whole_report(curves[0], curves[1]).contains("°F")
}

test "a log seems °F if it's over 300 at first crack, and °C if it's under 250" {
  expect are_called_mixed("100,301,fc", "100,249,fc")
    and are_called_mixed("100,249,fc", "100,301,fc")
  expect not are_called_mixed("100,300,fc", "100,249,fc")
  expect not are_called_mixed("100,301,fc", "100,250,fc")
}

test "a log whose last reading is cool, and over a minute before first crack, seems neither" {
  expect not are_called_mixed("39,90 100,,fc", "100,400,fc")
}

// These are on either side of each limit. Charge is at 100 seconds, first crack at 400 and drop at
// 500.
const unit_times: List<Millis> = [
  99_999, 100_000, 339_999, 340_000, 399_999, 400_000, 400_001, 470_000, 500_000, 500_001,
]

const unit_degrees: List<F64> = [100.0, 249.9, 250.0, 300.0, 300.1, 400.0]

// Each pair picks a time and a temperature.
fn unit_curve(picks: [(u8, u8)]) -> Curve {
  chosen = Map.of(picks, ((time, degrees)) => {
    (unit_times[Int(time) % unit_times.size], unit_degrees[Int(degrees) % unit_degrees.size])
  })

  readings = chosen.map((time, degrees) => Reading { time, degrees }).sorted_by(each => each.time)
  events = Events { charge: 100_000, first_crack: 400_000, end: 500_000, has_drop: true }
  Curve(RoastLog { events, readings, missing: [], bare_labels: [] })
}

// NOTES.md's rule, which gives "F", "C" or nothing.
fn plain_unit(curve: Curve) -> Text {
  roast = curve.probe.log.readings.filter(reading => 100_000 <= reading.time <= 500_000)
  var taken = roast.filter(reading => reading.time == 400_000)
  if taken.is_empty() {
    taken.extend(roast.filter(reading => reading.time < 400_000).last_items(1))
    taken.extend(roast.filter(reading => reading.time > 400_000).first_items(1))
  }

  if taken.any(reading => reading.degrees > 300.0) { return "F" }
  is_cool = taken.all(reading => reading.degrees < 250.0)
  if is_cool and taken.any(reading => reading.time >= 340_000) { "C" } else { "" }
}

test "units are warned of exactly when one log, by itself, seems °F and the other °C" (
  picks: (List<(u8, u8)>, List<(u8, u8)>),
) {
  count = each(1, 2, 3, 6)
  (reference, batch) = (unit_curve(picks.0.first_items(count)), unit_curve(picks.1))
  for other in [batch, unit_curve([(5, 0)]), unit_curve([(5, 5)])] {
    is_due = plain_unit(reference) + plain_unit(other) is "FC" | "CF"
    expect whole_report(reference, other).contains("°F") == is_due
    expect whole_report(other, reference).contains("°F") == is_due
  }
}

const mixed_units =
  "  Warning: one log seems to be in °C and the other in °F. Nothing is converted.\n"

fn fahrenheit(time: F64) -> F64 { steady_rise(time) * 1.8 + 32.0 }

// The probe is out from just after `last` until `back`, or else for good.
fn csv_with_outage(last: Duration, back: Duration?, degrees_at: fn(F64) -> F64) -> Text {
  times = every_few(10s, 0s, last) + (back.map(time => every_few(10s, time, 600s)) else [])
  csv_at(times, 480s, degrees_at, drop: :unmarked)
}

test "mixing Celsius and Fahrenheit gets a warning" with scenarios {
  with_logs(() => {
    write_file("fahrenheit", csv_of(480s, 600s, time => 194.0 + time * 0.36))
    expect run_command(each("good fahrenheit", "fahrenheit good")).stdout.contains("°F")
    expect not run_command("fahrenheit fahrenheit").stdout.contains("°F")
  })
}

test "a log that has only just passed 300 at first crack seems °F" with scenarios {
  with_logs(() => {
    low = usual_csv(time => fahrenheit(time) - 75.0)
    expect milestone_lines(usual_csv(steady_rise), low)[3]
      == "first crack 8:00 8:00 0:00 196.0 309.8 ?"
    expect run_command("a b").stdout.contains("Probe dropouts: none\n{mixed_units}\n")
  })
}

test "a log whose probe was out around first crack still seems °F" with scenarios {
  with_logs(() => {
    out = csv_with_outage(400s, 560s, fahrenheit)
    expect milestone_lines(usual_csv(steady_rise), out)[0] == "charge 0:00 0:00 0:00 100.0 212.0 ?"
    expect run_command("a b").stdout.contains("Probe dropouts: 6:40-9:20\n{no_drop}{mixed_units}\n")
  })
}

test "a cool log seems °C unless its probe died over a minute before first crack" with scenarios {
  (last, back, is_warned) =
    each<(Duration, Duration?, Bool)>((400s, 560s, true), (420s, none, true), (410s, none, false))
  with_logs(() => {
    write_file("a", usual_csv(fahrenheit))
    write_file("b", csv_with_outage(last, back, steady_rise) + "600,,drop\n")
    run = run_command("a b")
    expect run.exit_code == 0 and run.stdout.contains(mixed_units) == is_warned
  })
}

test "temperatures in mixed units have no difference" with scenarios {
  with_logs(() => {
    batch = usual_csv(time => turning(time) * 1.8 + 32.0)
    expect milestone_lines(usual_csv(turning), batch) == [
      "charge 0:00 0:00 0:00 120.0 248.0 ?",
      "turning point 1:20 1:20 0:00 100.0 212.0 ?",
      "dry end 5:30 5:24 -0:06 150.0 300.0 ?",
      "first crack 8:00 8:00 0:00 180.0 356.0 ?",
      "drop 10:00 10:00 0:00 204.0 399.2 ?",
      "drying 5:30 5:24 -0:06 55.0 54.1 -0.9",
      "browning 2:30 2:36 +0:06 25.0 25.9 +0.9",
      "development 2:00 2:00 0:00 20.0 20.0 0.0",
    ]
    expect run_command("a b --milestones").stdout.contains("is converted.\n\n  Milestones:")
  })
}

test "averages in mixed units have no difference" with scenarios {
  with_logs(() => {
    batch = csv_at(every_few(10s, 0s, 600s), 480s, time => planned(time, 8.0) * 1.8 + 32.0)
    expect average_cells(planned_csv(), batch) == ["15.0 27.0 ?", "12.0 21.7 ?", "8.0 14.4 ?"]
  })
}
