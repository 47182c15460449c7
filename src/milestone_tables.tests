import ./helpers { curve_of, probe_from }

fn line_of(name: Str, reference: Probe, batch: Probe) -> Text {
  text = write(reference, batch, MilestoneSettings {}, false)
  text.lines().first_where(line => line.trim().starts_with(name)) else panic("it has no such line")
}

fn charge_degrees(reference: F64, batch: F64) -> Text {
  probes = [reference, batch].map(degrees => curve_of(1s, 1s, _ => degrees).probe)
  line_of("charge", probes[0], probes[1]).words().list().last_items(3).join(" ")
}

test "a difference of times is taken before rounding, and has no sign if it shows as zero" {
  expect Quantity.time.cells(499_999, 500_000, false) == ["0:00", "0:01", "0:00"]
  expect Quantity.time.cells(999_999, 500_000, false) == ["0:01", "0:01", "0:00"]
  expect Quantity.time.cells(500_000, 1_000_000, false) == ["0:01", "0:01", "+0:01"]
  expect Quantity.time.cells(1_000_000, 500_000, false) == ["0:01", "0:01", "-0:01"]
}

test "half of a tenth is rounded away from zero, whichever side floats put it on" {
  expect charge_degrees(100.0, 100.05) == "100.0 100.1 +0.1"
  expect charge_degrees(100.25, 100.0) == "100.3 100.0 -0.3"
  expect charge_degrees(100.06, 100.04) == "100.1 100.0 0.0"
}

test "a temperature that's a hair under a half is rounded down" {
  expect charge_degrees(200.0, 200.0499996) == "200.0 200.0 0.0"
}

test "percentages that differ by half of a tenth are rounded apart, though neither is exact" {
  // Drying takes 200 1/3 of 600 seconds, and then 401 4/15 of 1200.
  logs = ["200,149 201,152,fc 600,,drop", "401,149.6 402,151.1,fc 1200,,drop"]
  probes = logs.map(rows => probe_from("0,,charge {rows}"))
  expect line_of("drying", probes[0], probes[1]).ends_with("+0.1")
  expect line_of("drying", probes[1], probes[0]).ends_with("-0.1")
}
