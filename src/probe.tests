import server/scenarios
import ./helpers {
  Burst, Few, brief_dip, csv_at, every_few, flaky_curve, plain_csv, probe_from, seconds,
  steady_rise,
}
import ./run_helpers { findings, with_logs }

fn dropouts_in(rows: Str) -> List<Span> { probe_from(rows).dropouts() }

test "a missing reading makes the time between its neighbors unknown" {
  expect dropouts_in("0,90,charge 1,91 2, 3,93 4,94,fc") == [seconds(1, 3)]
}

test "a gap is a dropout once it's over two and a half times the usual one" {
  expect dropouts_in("0,90,charge 2,91 4,92 9,93 11,94,fc").is_empty()
  expect dropouts_in("0,90,charge 2,91 4,92 10,93 12,94,fc") == [seconds(4, 10)]
}

test "the usual gap is the median, and the longer of two in the middle" {
  // The gaps are 9, 1, 4, 30 and 2 seconds, and then 6.
  rows = "0,90,charge 9,91 10,92 14,93 44,94 46,95,fc"
  expect probe_from(rows).usual_gap == 4000 and dropouts_in(rows) == [seconds(14, 44)]
  expect probe_from("{rows} 52,96").usual_gap == 6000
  expect probe_from("{rows} 46,,drop 146,40 246,30").usual_gap == 4000
}

test "a gap of over 90 seconds is a dropout, however usual" {
  expect dropouts_in("0,90,charge 90,91 180,92 270.001,93,fc")
    == [Span { start: 180_000, end: 270_001 }]
}

test "a log kept by hand has no dropouts, but one with hardly any readings does" {
  expect dropouts_in("0,90,charge 60,91 120,92 180,93,fc").is_empty()
  expect dropouts_in("0,90,charge 240,150 480,196,fc") == [seconds(0, 480)]
}

// The seconds between readings, up to the longest that needn't be a dropout.
type TrustedGap = Int where 1 <= it <= 90

test "a logger that keeps each pace for five gaps or more loses nothing" (
  paces: List<(TrustedGap, Few)>,
) {
  var rows = "0,90,charge 0.5,,fc", time = 0
  for (gap, count) in paces {
    for _ in 0..4 + count {
      rows.add(" {time}.5,,gas {time + gap},90")
      time += gap
    }
  }

  expect paces.is_empty() or dropouts_in(rows).is_empty()
}

test "a steady gap is a dropout only if it's over 90 seconds, or a reading is missing in it" {
  quick = "0,90,charge 1,90 2,90 3,90 4,90 5,90 6,90 7,90 8,90 9,90 10,90,fc"
  expect dropouts_in("{quick} 20,90 30,90 35,,gas 40,90 50,90 65,90").is_empty()
  expect dropouts_in("{quick} 20,90 30,90 35,NaN 40,90 50,90 65,90") == [seconds(30, 40)]
  expect dropouts_in("{quick} 20,90 30,90 40,90 50,90 65.001,90")
    == [Span { start: 10_000, end: 65_001 }]
  expect dropouts_in("{quick} 100,90 190,90 281,90 371,90 461,90") == [seconds(190, 281)]
}

test "slow sampling before charge doesn't hide a dropout" {
  rows = "-150,90 -120,90 -90,90 -60,90 -30,90 0,90,charge 1,91 2,92 20,93 21,94,fc"
  expect dropouts_in(rows) == [seconds(2, 20)]
}

test "an event with no temperature is a dropout only if a reading was due" {
  expect dropouts_in("0,90,charge 2,91 3,,fc 4,92 6,93").is_empty()
  expect dropouts_in("0,90,charge 2,91 4,,fc 6,93 8,94") == [seconds(2, 6)]
}

test "before the first reading and after the last, a dropout is longer than the usual gap" {
  expect dropouts_in("0,,charge 1,91 2,92,fc 3, 4,") == [seconds(2, 4)]
  expect dropouts_in("-0.001,,charge 1,91 2,92,fc 3.001,,drop")
    == [Span { start: -1, end: 1000 }, Span { start: 2000, end: 3001 }]
  expect dropouts_in("0,,charge 9,,fc") == [seconds(0, 9)]
}

test "before the first reading and after the last, a reading that's missing makes a dropout" {
  rows = "4,90 14,91 24,92,fc 0,,charge 28,,drop"
  expect dropouts_in("{each(0, 2)},NaN {rows} {each(26, 28)},") == [seconds(0, 4), seconds(24, 28)]

  unblamed = probe_from("-1,NaN {rows} 26,,gas 29,NaN")
  expect unblamed.dropouts().is_empty() and unblamed.readings_over(seconds(0, 14)) is none
  expect unblamed.unknown_spans() == [seconds(0, 4), seconds(24, 28)]
}

test "a logger that misses nothing has no dropout, wherever charge and drop fall" (
  gap: TrustedGap,
  lead: u16,
  tail: u16,
) {
  (charge, drop) = (100 - Int(lead) % (gap + 1), 100 + 3 * gap + Int(tail) % (gap + 1))
  readings = List.filled_by(4, i => "{100 + i * gap},90").join(" ")
  expect dropouts_in("{charge},,charge {100 + gap},,fc {drop},,drop {readings}").is_empty()
}

test "readings are given for just the spans that they reach and no listed dropout overlaps" (
  bursts: List<Burst>,
  crack: u16,
) {
  probe = flaky_curve(bursts, crack).probe
  dropouts = probe.dropouts()
  for start in 0..probe.log.events.end - 1500 by 500 {
    span = Span { start, end: start + 1500 }
    found = probe.readings_over(span)
    is_lost = dropouts.any(dropout => dropout.overlaps(span))
    is_reached = probe.log.readings.any(reading => reading.time <= span.start)
      and probe.log.readings.any(reading => span.end <= reading.time)
    expect probe.has_dropout_in(span) == is_lost
    expect (found is none) == (is_lost or not is_reached)
    if found is some(readings) {
      expect readings[0].time <= span.start < readings[1].time
      expect readings[readings.size - 2].time < span.end <= readings[readings.size - 1].time
    }
  }
}

test "a change of pace isn't a dropout, but a reading that's missing there is" with scenarios {
  with_logs(() => {
    paced =
      csv_at(every_few(10s, 0s, 190s) + every_few(2s, 200s, 300s), 240s, time => 100.0 + time * 0.4)
    expect findings(plain_csv(), paced) == [
      "Probe dropouts: none",
      "Probe dropouts: none",
      "0:00-4:00 0:00-4:00 faster by 12.0°/min",
      "4:00-5:00 4:00-5:00 faster by 12.0°/min",
    ]

    expect findings(plain_csv(), paced.replace("\n100,140.0", "\n100,")) == [
      "Probe dropouts: none",
      "Probe dropouts: 1:30-1:50",
      "0:00-1:30 0:00-1:30 faster by 12.0°/min",
      "1:30-1:50 1:30-1:50 unknown: batch probe dropped out",
      "1:50-4:00 1:50-4:00 faster by 12.0°/min",
      "4:00-5:00 4:00-5:00 faster by 12.0°/min",
    ]
  })
}

test "five like gaps in a row are a pace, and four are a dropout" with scenarios {
  with_logs(() => {
    (early, late) = (every_few(2s, 0s, 130s), every_few(2s, 190s, 300s))
    expect findings(plain_csv(), csv_at(early + [140s, 152s, 167s, 178s] + late, 240s, steady_rise))
      == [
        "Probe dropouts: none",
        "Probe dropouts: none",
        "0:00-4:00 0:00-4:00 no clear difference (0.0°/min)",
        "4:00-5:00 4:00-5:00 no clear difference (0.0°/min)",
      ]

    expect findings(plain_csv(), csv_at(early + [145s, 160s, 175s] + late, 240s, steady_rise)) == [
      "Probe dropouts: none",
      "Probe dropouts: 2:10-3:10",
      "0:00-2:10 0:00-2:10 no clear difference (0.0°/min)",
      "2:10-3:10 2:10-3:10 unknown: batch probe dropped out",
      "3:10-4:00 3:10-4:00 no clear difference (0.0°/min)",
      "4:00-5:00 4:00-5:00 no clear difference (0.0°/min)",
    ]
  })
}

test "at either end of a log, the probe is blamed only if a reading was due" with scenarios {
  with_logs(() => {
    whole = csv_at(every_few(10s, 0s, 300s), 240s, steady_rise)
    near =
      whole.replace("0,100.0,charge", "4,100.8,").replace("300,160.0,drop", "0,,charge\n300,,drop")
    expect findings(plain_csv(), near) == [
      "Probe dropouts: none",
      "Probe dropouts: none",
      "0:00-0:04 0:00-0:04 unknown: too few readings to measure",
      "0:04-4:00 0:04-4:00 no clear difference (0.0°/min)",
      "4:00-4:50 4:00-4:50 no clear difference (0.0°/min)",
      "4:50-5:00 4:50-5:00 unknown: too few readings to measure",
    ]

    expect findings(plain_csv(), whole.replace("290,158.0,\n300,160.0,drop", "291,,drop")) == [
      "Probe dropouts: none",
      "Probe dropouts: 4:40-4:51",
      "0:00-4:00 0:00-4:00 no clear difference (0.0°/min)",
      "4:00-4:40 4:00-4:40 no clear difference (0.0°/min)",
      "4:40-4:51 4:40-4:51 unknown: batch probe dropped out",
    ]

    expect findings(plain_csv(), whole.replace("300,160.0,drop", "296,NaN,drop")) == [
      "Probe dropouts: none",
      "Probe dropouts: 4:50-4:56",
      "0:00-4:00 0:00-4:00 no clear difference (0.0°/min)",
      "4:00-4:50 4:00-4:50 no clear difference (0.0°/min)",
      "4:50-4:56 4:50-4:56 unknown: batch probe dropped out",
    ]
  })
}

test "a dropout isn't blamed for the unknown time beside it" with scenarios {
  with_logs(() => {
    by_hand = csv_at(every_few(60s, 0s, 600s), 480s, brief_dip).replace("\n180,124.0", "\n180,")
    expect findings(csv_at(every_few(5s, 0s, 600s), 480s, brief_dip), by_hand) == [
      "Probe dropouts: none",
      "Probe dropouts: 2:00-4:00",
      "0:00-2:00 0:00-2:00 unknown: too few readings to measure",
      "2:00-4:00 2:00-4:00 unknown: batch probe dropped out",
      "4:00-8:00 4:00-8:00 no clear difference (0.0°/min)",
      "8:00-10:00 8:00-10:00 no clear difference (0.0°/min)",
    ]
  })
}
