import ./helpers { Burst, Few, flaky_curve, probe_from, seconds }

fn dropouts_in(rows: Str) -> List<Span> { probe_from(rows).dropouts() }

test "a missing reading makes the time between its neighbors unknown" {
  expect dropouts_in("0,90,charge 1,91 2, 3,93 4,94,fc") == [seconds(1, 3)]
}

test "a gap is a dropout once it's over two and a half times the usual one" {
  expect dropouts_in("0,90,charge 2,91 4,92 9,93 11,94,fc").is_empty()
  expect dropouts_in("0,90,charge 2,91 4,92 10,93 12,94,fc") == [seconds(4, 10)]
}

test "the usual gap is the median, and the longer of two in the middle" {
  // The gaps are 9, 1, 4, 30 and 2 seconds, and then 6.
  rows = "0,90,charge 9,91 10,92 14,93 44,94 46,95,fc"
  expect probe_from(rows).usual_gap == 4000 and dropouts_in(rows) == [seconds(14, 44)]
  expect probe_from("{rows} 52,96").usual_gap == 6000
  expect probe_from("{rows} 46,,drop 146,40 246,30").usual_gap == 4000
}

test "a gap of over 90 seconds is a dropout, however usual" {
  expect dropouts_in("0,90,charge 90,91 180,92 270.001,93,fc")
    == [Span { start: 180_000, end: 270_001 }]
}

test "a log kept by hand has no dropouts, but one with hardly any readings does" {
  expect dropouts_in("0,90,charge 60,91 120,92 180,93,fc").is_empty()
  expect dropouts_in("0,90,charge 240,150 480,196,fc") == [seconds(0, 480)]
}

// The seconds between readings, up to the longest that needn't be a dropout.
type TrustedGap = Int where 1 <= it <= 90

test "a logger that keeps each pace for five gaps or more loses nothing" (
  paces: List<(TrustedGap, Few)>,
) {
  var rows = "0,90,charge 0.5,,fc", time = 0
  for (gap, count) in paces {
    for _ in 0..4 + count {
      rows.add(" {time}.5,,gas {time + gap},90")
      time += gap
    }
  }

  expect paces.is_empty() or dropouts_in(rows).is_empty()
}

test "a steady gap is a dropout only if it's over 90 seconds, or a reading is missing in it" {
  quick = "0,90,charge 1,90 2,90 3,90 4,90 5,90 6,90 7,90 8,90 9,90 10,90,fc"
  expect dropouts_in("{quick} 20,90 30,90 35,,gas 40,90 50,90 65,90").is_empty()
  expect dropouts_in("{quick} 20,90 30,90 35,NaN 40,90 50,90 65,90") == [seconds(30, 40)]
  expect dropouts_in("{quick} 20,90 30,90 40,90 50,90 65.001,90")
    == [Span { start: 10_000, end: 65_001 }]
  expect dropouts_in("{quick} 100,90 190,90 281,90 371,90 461,90") == [seconds(190, 281)]
}

test "slow sampling before charge doesn't hide a dropout" {
  rows = "-150,90 -120,90 -90,90 -60,90 -30,90 0,90,charge 1,91 2,92 20,93 21,94,fc"
  expect dropouts_in(rows) == [seconds(2, 20)]
}

test "an event with no temperature is a dropout only if a reading was due" {
  expect dropouts_in("0,90,charge 2,91 3,,fc 4,92 6,93").is_empty()
  expect dropouts_in("0,90,charge 2,91 4,,fc 6,93 8,94") == [seconds(2, 6)]
}

test "before the first reading and after the last, a dropout is longer than the usual gap" {
  expect dropouts_in("0,,charge 1,91 2,92,fc 3, 4,") == [seconds(2, 4)]
  expect dropouts_in("-0.001,,charge 1,91 2,92,fc 3.001,,drop")
    == [Span { start: -1, end: 1000 }, Span { start: 2000, end: 3001 }]
  expect dropouts_in("0,,charge 9,,fc") == [seconds(0, 9)]
}

test "before the first reading and after the last, a reading that's missing makes a dropout" {
  rows = "4,90 14,91 24,92,fc 0,,charge 28,,drop"
  expect dropouts_in("{each(0, 2)},NaN {rows} {each(26, 28)},") == [seconds(0, 4), seconds(24, 28)]

  unblamed = probe_from("-1,NaN {rows} 26,,gas 29,NaN")
  expect unblamed.dropouts().is_empty() and unblamed.readings_over(seconds(0, 14)) is none
  expect unblamed.unknown_spans() == [seconds(0, 4), seconds(24, 28)]
}

test "a logger that misses nothing has no dropout, wherever charge and drop fall" (
  gap: TrustedGap,
  lead: u16,
  tail: u16,
) {
  (charge, drop) = (100 - Int(lead) % (gap + 1), 100 + 3 * gap + Int(tail) % (gap + 1))
  readings = List.filled_by(4, i => "{100 + i * gap},90").join(" ")
  expect dropouts_in("{charge},,charge {100 + gap},,fc {drop},,drop {readings}").is_empty()
}

test "readings are given for just the spans that they reach and no listed dropout overlaps" (
  bursts: List<Burst>,
  crack: u16,
) {
  probe = flaky_curve(bursts, crack).probe
  dropouts = probe.dropouts()
  for start in 0..probe.log.events.end - 1500 by 500 {
    span = Span { start, end: start + 1500 }
    found = probe.readings_over(span)
    is_lost = dropouts.any(dropout => dropout.overlaps(span))
    is_reached = probe.log.readings.any(reading => reading.time <= span.start)
      and probe.log.readings.any(reading => span.end <= reading.time)
    expect probe.has_dropout_in(span) == is_lost
    expect (found is none) == (is_lost or not is_reached)
    if found is some(readings) {
      expect readings[0].time <= span.start < readings[1].time
      expect readings[readings.size - 2].time < span.end <= readings[readings.size - 1].time
    }
  }
}
