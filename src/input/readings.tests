import server/scenarios
import ../helpers { parse_rows, plain_csv }
import ../run_helpers { findings, with_logs }

// The rule for a spike, worked out in whole millionths of a degree.
fn spike_times(readings: [Reading]) -> List<Time> {
  var times = List<Time>()
  for i in 1..readings.size - 1 {
    (reading, neighbors) = (readings[i], [readings[i - 1], readings[i + 1]])
    rises = neighbors.map(neighbor => ((reading.degrees - neighbor.degrees) * 1e6).round())
    if (rises.all(rise => rise > 1e7) or rises.all(rise => rise < -1e7))
        and neighbors.all(neighbor => (neighbor.time - reading.time).abs() <= 12_000) {
      times.push(reading.time)
    }
  }

  times
}

test "readings that share a time are averaged" {
  log = parse_rows("0,90,charge\n0,91,charge\n0,\n1,95,fc")
  expect log.readings[0].degrees == 90.5 and log.missing.is_empty()
}

type Cell = degrees(Degrees) | empty | fault
type Degrees = Int where 1 <= it <= 900
type Line { is_later: Bool, cell: Cell, has_label: Bool }

test "readings, missing ones and bare labels agree with a plain reading of the rows" (
  lines: List<Line>,
) {
  var text = "0,90,charge\n", time = 1, timed = List<(Int, Line)>()
  for line in lines {
    if line.is_later { time += 1 }
    cell = match line.cell {
      :degrees(degrees) => "{degrees}"
      :empty => ""
      :fault => "NaN"
    }

    text.add("{time},{cell},{if line.has_label { "gas up" } else { "" }}\n")
    timed.push((time, line))
  }

  log = parse_rows("{text}{time + 1},99,fc")
  var readings: List<Reading> = [Reading { time: 0, degrees: 90.0 }]
  var missing = List<Time>(), bare_labels = List<Time>()
  for now in 1..=time {
    var total = 0, count = 0, is_lost = false
    for (at, line) in timed {
      if at != now { continue }
      match line.cell {
        :degrees(degrees) => {
          total += degrees
          count += 1
        }
        :empty if line.has_label => bare_labels.push(now * 1000)
        :empty | :fault => is_lost = true
      }
    }

    if count > 0 {
      readings.push(Reading { time: now * 1000, degrees: F64(total) / F64(count) })
    }

    if count == 0 and is_lost { missing.push(now * 1000) }
  }

  readings.push(Reading { time: (time + 1) * 1000, degrees: 99.0 })
  spikes = spike_times(readings)
  expect log.readings == readings.filter(reading => not spikes.has(reading.time))
  expect log.missing == (missing + spikes).sorted() and log.bare_labels == bare_labels
}

// These are on either side of each limit. As floats, 130.3 and 120.3 are over 10 apart.
table Pause | millis: Int {
  short     | 1000
  longest   | 12_000
  too_long  | 12_001
}

table Level     | degrees: F64 {
  low           | 120.3
  ten_more      | 130.3
  over_ten_more | 130.4
  wild          | 850.0
}

test "a log is read as if NaN were written for each spike, and for nothing else" (
  steps: List<(Pause, Level)>,
) {
  var readings = List<Reading>(), time = 0
  for (pause, level) in steps {
    time += pause.millis
    readings.push(Reading { time, degrees: level.degrees })
  }

  spikes = spike_times(readings)
  var spiked = "0,,charge\n", blanked = "0,,charge\n"
  for i, reading in readings {
    (at, label) = (F64(reading.time) / 1000.0, if i == readings.size / 2 { "fc" } else { "" })
    cell = if spikes.has(reading.time) { "NaN" } else { "{reading.degrees}" }
    spiked.add("{at},{reading.degrees},{label}\n")
    blanked.add("{at},{cell},{label}\n")
  }

  if readings.is_empty() { return }
  log = parse_rows(spiked)
  expect log.missing == spikes and log.events.first_crack == readings[readings.size / 2].time

  // Writing NaN gives the readings beside it new neighbors, which may make spikes of them.
  if spike_times(log.readings).is_empty() { expect log == parse_rows(blanked) }
}

test "a lone spike is a missing reading, and its event keeps its time" with scenarios {
  with_logs(() => {
    spiked = plain_csv().replace("\n100,120.0", "\n100,850").replace("\n240,148.0", "\n240,20")
    expect findings(plain_csv(), spiked) == [
      "Probe dropouts: none",
      "Probe dropouts: 1:35-1:45, 3:55-4:05",
      "0:00-1:35 0:00-1:35 no clear difference (0.0°/min)",
      "1:35-1:45 1:35-1:45 unknown: batch probe dropped out",
      "1:45-3:55 1:45-3:55 no clear difference (0.0°/min)",
      "3:55-4:00 3:55-4:00 unknown: batch probe dropped out",
      "4:00-4:05 4:00-4:05 unknown: batch probe dropped out",
      "4:05-5:00 4:05-5:00 no clear difference (0.0°/min)",
    ]
  })
}

test "a spike is over 10 degrees from both of its neighbors" with scenarios {
  with_logs(() => {
    ten = plain_csv().replace("\n150,130.0", "\n150,141")
    expect findings(plain_csv(), ten, "--tolerance 20") == [
      "Probe dropouts: none",
      "Probe dropouts: none",
      "0:00-4:00 0:00-4:00 no clear difference (0.0°/min)",
      "4:00-5:00 4:00-5:00 no clear difference (0.0°/min)",
    ]

    more = plain_csv().replace("\n150,130.0", "\n150,141.5")
    expect findings(plain_csv(), more, "--tolerance 20") == [
      "Probe dropouts: none",
      "Probe dropouts: 2:25-2:35",
      "0:00-2:25 0:00-2:25 no clear difference (0.0°/min)",
      "2:25-2:35 2:25-2:35 unknown: batch probe dropped out",
      "2:35-4:00 2:35-4:00 no clear difference (0.0°/min)",
      "4:00-5:00 4:00-5:00 no clear difference (0.0°/min)",
    ]
  })
}
