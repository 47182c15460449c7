import ./helpers { probe_from }

fn found_in(rows: Str) -> Milestones { find(probe_from(rows)) }

fn at(seconds: Int, degrees: F64?) -> Milestone {
  Milestone { since_charge: seconds * 1_000_000, degrees }
}

test "a marked milestone has its time since charge, and the averaged reading then" {
  found = found_in("30,90,charge 32,91,yellow 32,93 34,94,fc 36,96,drop 38,90")
  expect found.charge == at(0, 90.0) and found.dry_end == at(2, 92.0)
  expect found.first_crack == at(4, 94.0) and found.drop == at(6, 96.0)
}

test "a drop that isn't marked is unknown" {
  expect found_in("0,90,charge 2,92,fc 4,94").drop is none
}

test "between two readings, the temperature is on the line that joins them" {
  expect found_in("0,90,charge 1,,yellow 4,98 8,99,fc").dry_end == at(1, 92.0)
}

test "a mark in unknown time keeps its time, and has no temperature" {
  rows = each(
    "0,90 4,94 6,NaN 8,98 20,99,fc",  // a missing reading
    "0,90 4,94 5,400 8,98 20,99,fc",  // a spike
    "0,90 1,91 2,92 8,98 9,99,fc",    // a long gap
    "0,90 13,98 26,99,fc",            // a gap that misses the dip
    "0,90 4,94 6,,fc 8,98",           // a gap with an event in it
    "6,96 16,98 26,99,fc",            // before the first reading
    "0,90 4,94 6,,fc",                // after the last
    "6,,fc",
  )
  expect found_in("0,,charge 5,,yellow {rows}").dry_end == at(5, none)
}

test "charge, first crack and drop have no temperature between two readings" {
  found = found_in("0,90 1,,charge 2,92 3,,fc 4,94 5,,drop 6,96")
  expect found.charge == at(0, none) and found.first_crack == at(2, none)
  expect found.drop == at(4, none)
}

test "a reading gives its own moment a temperature, even between two dropouts" {
  expect found_in("0,90,charge 1, 2,92,fc 3, 4,94").first_crack == at(2, 92.0)
}
