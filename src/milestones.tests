import ./helpers { probe_from }

fn found_in(rows: Str) -> Milestones { find(probe_from(rows)) }

fn at(seconds: Int, degrees: Degrees?) -> Milestone {
  Milestone { since_charge: seconds * 1_000_000, degrees }
}

test "a marked milestone has its time since charge, and the averaged reading then" {
  found = found_in("30,90,charge 32,91,yellow 32,93 34,94,fc 36,96,drop 38,90")
  expect found.charge == at(0, 90.0) and found.dry_end == at(2, 92.0)
  expect found.first_crack == at(4, 94.0) and found.drop == at(6, 96.0)
}

test "a drop that isn't marked is unknown" {
  expect found_in("0,90,charge 2,92,fc 4,94").drop is none
}

test "between two readings, the temperature is on the line that joins them" {
  expect found_in("0,90,charge 1,,yellow 4,98 8,99,fc").dry_end == at(1, 92.0)
}

test "a mark in unknown time keeps its time, and has no temperature" {
  rows = each(
    "0,90 4,94 6,NaN 8,98 20,99,fc",  // a missing reading
    "0,90 4,94 5,400 8,98 20,99,fc",  // a spike
    "0,90 1,91 2,92 8,98 9,99,fc",    // a long gap
    "0,90 13,98 26,99,fc",            // a gap that misses the dip
    "0,90 4,94 6,,fc 8,98",           // a gap with an event in it
    "6,96 16,98 26,99,fc",            // before the first reading
    "0,90 4,94 6,,fc",                // after the last
    "6,,fc",
  )
  expect found_in("0,,charge 5,,yellow {rows}").dry_end == at(5, none)
}

test "charge, first crack and drop have no temperature between two readings" {
  found = found_in("0,90 1,,charge 2,92 3,,fc 4,94 5,,drop 6,96")
  expect found.charge == at(0, none) and found.first_crack == at(2, none)
  expect found.drop == at(4, none)
}

test "a reading gives its own moment a temperature, even between two dropouts" {
  expect found_in("0,90,charge 1, 2,92,fc 3, 4,94").first_crack == at(2, 92.0)
}

test "the turning point is the lowest reading from charge to first crack, both included" {
  expect found_in("0,95,charge 1,94 2,96,fc").turning_point == at(1, 94.0)
  expect found_in("-1,90 0,91,charge 1,92 2,93,fc").turning_point == at(0, 91.0)
  expect found_in("0,95,charge 1,94 2,93,fc 3,92").turning_point == at(2, 93.0)
  expect found_in("-1,90 0,,charge 2,,fc 3,92").turning_point is none
}

test "of equally low readings, the turning point is the middle one, or the earlier of two" {
  expect found_in("0,90,charge 1,91 2,91 3,90 4,90 5,92,fc").turning_point == at(3, 90.0)
  expect found_in("0,90,charge 1,90 2,91 3,90 4,90 5,92,fc").turning_point == at(1, 90.0)
}

test "an average is as low as a reading of the same temperature" {
  expect found_in("0,100.1,charge 0,100.3 1,100.2 2,100.2 3,101,fc").turning_point == at(1, 100.2)
}

test "the turning point needs 15 known seconds on either side of the lowest readings" {
  (before, after) = (each("5", "5.001"), each("45", "44.999"))
  rows = "0,95,charge 1, {before},94 10,92 20,90 30,90 40,92 {after},93 46, 50,94,fc"
  expect found_in(rows).turning_point
    == if before == "5" and after == "45" { some(at(20, 90.0)) } else { none }
}

test "unknown time hides the turning point after first crack too, but not outside the roast" {
  expect found_in("-2,93 -1, 0,91,charge 1,90 2,91,fc 3,92,drop 4, 5,94").turning_point
    == at(1, 90.0)
  expect found_in("0,91,charge 1,90 2,91,fc 3,92 4, 5,94,drop").turning_point is none
}
