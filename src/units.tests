import ./helpers { probe_from }

fn unit_of(rows: Str) -> Unit? { seeming_unit(probe_from(rows).log) }

test "a spike at first crack doesn't decide the unit" {
  expect unit_of("0,90,charge 475,195 480,850,fc 485,197") == :celsius
  expect unit_of("0,190,charge 475,385 480,20,fc 485,387") == :fahrenheit
}

test "readings that average to just 300 or 250 are neither over nor under" {
  (middle, step) = (each(250.0, 300.0), each(1..=30))
  rows = [1, 1, -2].map(times => "480,{(middle + F64(times * step) / 10.0).to_fixed(1)}")
  expect unit_of("0,90,charge 480,,fc {rows.join(" ")}") is none
}
