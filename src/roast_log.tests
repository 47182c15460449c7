import unicode

fn parse_rows(rows: Str) -> RoastLog { parse("time,temperature,event\n{rows}") }

test "a log has its readings and its events" {
  log = parse_rows("-5,200\n0,199.5,charge\n4:00,150,dry end\n8:00,196,first crack\n9:00,204\n")
  expect log.events == Events { charge: 0, dry_end: 240_000, first_crack: 480_000, end: 540_000 }
  expect log.readings.map(reading => reading.degrees) == [200.0, 199.5, 150.0, 196.0, 204.0]
}

test "a drop ends the roast" {
  expect parse_rows("0,90,charge\n5,95,fc\n7,97,drop\n9,40").events.end == 7000
}

test "the last row isn't a drop unless it's marked" {
  expect parse_rows("0,90,charge\n5,95,fc\n7,97,drop").events.has_drop
  expect not parse_rows("0,90,charge\n5,95,fc\n7,97").events.has_drop
}

test "dry end has several usual names" {
  name = each("dry end", "Dry_End", "DRYe", "Yellow!")
  expect parse_rows("0,90,charge\n2,92,yellowing\n3,93,{name}\n5,95,fc").events.dry_end == 3000
}

test "dry end is the earliest mark that's strictly between charge and first crack" {
  ignored = "0,90,charge\n5,95,fc\n-1,,yellow\n0,,yellow\n5,,yellow\n6,,yellow"
  expect parse_rows(ignored).events.dry_end is none
  expect parse_rows("{ignored}\n4,,dry end\n0.001,,DRYe\n2,,yellow").events.dry_end == 1
}

test "a dry-end mark changes no more of a log than any other note does" (marks: List<i8>) {
  rows = "0,90,charge\n20,94,note\n50,99,fc\n" + marks.map(time => "{time},,note\n").join("")
  var log = parse_rows(rows.replace("note", "dry end"))
  log.events.dry_end = none
  expect log == parse_rows(rows)
}

test "a spreadsheet's export is read" {
  log = parse("\u{feff}Event;ET;BT (°C);Time (s)\r\nCHARGE;1;90,5;0,5\r\n;;;\r\nFCs;1;95;5\r\n")
  expect log.readings[0] == Reading { time: 500, degrees: 90.5 }
  expect log.events.first_crack == 5000
}

test "first crack has several usual names" {
  name = each("First Crack", "first-crack start", "1st crack", "FC", "FCs", "FC start")
  expect parse_rows("0,90,charge\n5,95,{name}").events.first_crack == 5000
}

test "each column has several usual names" {
  header = each(
    "Time (sec),Temp (°F),Events",
    "Time (seconds),Bean Temperature,event",
    "Time (mm:ss),Bean temp (C),event",
    "Seconds,temperature_f,event",
  )
  expect parse("{header}\n0,90,charge\n5,95,fc") == parse_rows("0,90,charge\n5,95,fc")
}

test "a column for the change in temperature isn't the temperature" {
  delta = each("ΔBT", "Δ BT", "∆BT")
  expect parse("time,BT,{delta},event\n0,90,12,charge\n5,95,12,fc")
    == parse_rows("0,90,charge\n5,95,fc")
  expect parse("time,{delta},event\n0,12,charge\n5,12,fc") fails :no_column(:temperature)
}

test "the end of first crack isn't first crack, in any language" {
  expect parse_rows("0,90,charge\n5,95,FC结束") fails :no_event(:first_crack)
}

test "a note in another alphabet isn't a missing reading" {
  expect parse_rows("0,90,charge\n0.5,,газ\n1,91,fc").missing.is_empty()
}

// The ordinal sign is left out, since it's often typed for a degree sign.
test "a name with one more letter or digit, of any script, is another name" (code: u16) {
  extra = Char.of(code) else return
  if extra == 'º' or not (unicode.is_letter(extra) or unicode.is_digit(extra)) { return }

  name = "{extra}"
  expect parse("time,bt,event,{name}{each("time", "bt", "event")}\n0,90,charge\n5,95,fc")
    == parse_rows("0,90,charge\n5,95,fc")
  expect parse_rows("0,90,charge\n5,95,{name}fc") fails :no_event(:first_crack)
  expect parse_rows("0,90,charge\n1,,{name}\n5,95,fc").bare_labels == [1000]
}

// A log with notes beside readings and on rows of their own, and one row that has only a time.
fn log_with_note(note: Str, separator: Str) -> RoastLog {
  needs_quotes = note.contains(separator) or note.chars.any(c => c is '"' | '\r' | '\n')
  cell = if needs_quotes { "\"{note.replace("\"", "\"\"")}\"" } else { "{note}" }
  rows = "time/bt/event 0/90/charge 1 2/92/N 2.5//N 3/93/N 4/94/N 5/95/N 6/96/fc 3.5//N"
  parse(rows.replace(" ", "\n").replace("/", separator).replace("N", cell))
}

test "any note that names no event is read just as gas is" (codes: List<u8>, other: Char) {
  symbols = "+?-.,;|\t\" \nº↑🔥a1".char_list() + [other]
  var note = ""
  for code in codes.first_items(each(1, 3, 10)) {
    note.push_char(symbols[Int(code) % symbols.size])
  }

  if note.is_blank() or Event.all.any(event => event.spellings.words().has(name_key(note))) {
    return
  }

  separator = each(",", ";", "\t", "|")
  expect log_with_note(note, separator) == log_with_note("gas", separator)
}

test "a row with a blank temperature and event is a missing reading, whatever else it holds" {
  (event, gas) = (each("", " ", "\u{a0}", "\u{3000}"), each("", "40", "+"))
  log = parse("time,bt,event,gas\n0,90,charge\n1,,{event},{gas}\n2,92,fc")
  expect log.missing == [1000] and log.bare_labels.is_empty()
}

test "spaces, punctuation and degree signs of any script leave a name as it is" {
  heading = each("BT (ºC)", "BT ˚F", "BT（℃）", "bean\u{a0}temp", "«BT»")
  expect parse("time,{heading},event\n0,90,“charge”\n5,95,first–crack ✓")
    == parse_rows("0,90,charge\n5,95,fc")
}

test "cells may be separated by commas, semicolons, tabs or bars" {
  text = "time,bt,event\n0,90,charge\n5,95,fc\n"
  expect parse(text.replace(",", each(";", "\t", "|"))) == parse(text)
}

test "commas in notes or numbers don't outvote the header's separator" {
  rows = "time|bt|event\n0|90,5|charge\n1\n2|92,5|+,+\n3|93,5|+,+\n4|94,5|fc"
  expect parse(rows) == parse(rows.replace("|", ";")) and parse(rows).readings.size == 4
}

test "a temperature may be just over 0, or as high as 900" {
  expect parse_rows("0,0.1,charge\n1,900,fc").readings.map(reading => reading.degrees)
    == [0.1, 900.0]
}

test "what loggers write for a missing reading isn't a temperature" {
  cell = each("", " ", "NaN", "NA", "n/a", "null", "?", "-", "--", "-1", "0.0", "900.1", "999.9")
  log = parse_rows("0,90,charge\n1,{cell},\n2,92,first_crack")
  expect log.missing == [1000] and log.readings.size == 2
}

test "an event may have a row of its own, anywhere in the file" {
  log = parse_rows("0,90\n1,91\n2,92\n1.5,,first crack\n0.25,,charge")
  expect log.events == Events { charge: 250, first_crack: 1500, end: 2000 }
  expect log.bare_labels == [250, 1500] and log.missing.is_empty()
}

test "readings that share a time are averaged" {
  log = parse_rows("0,90,charge\n0,91,charge\n0,\n1,95,fc")
  expect log.readings[0].degrees == 90.5 and log.missing.is_empty()
}

type Cell = degrees(Degrees) | empty | fault
type Degrees = Int where 1 <= it <= 900
type Line { is_later: Bool, cell: Cell, has_label: Bool }

test "readings, missing ones and bare labels agree with a plain reading of the rows" (
  lines: List<Line>,
) {
  var text = "0,90,charge\n", time = 1, timed = List<(Int, Line)>()
  for line in lines {
    if line.is_later { time += 1 }
    cell = match line.cell {
      :degrees(degrees) => "{degrees}"
      :empty => ""
      :fault => "NaN"
    }

    text.add("{time},{cell},{if line.has_label { "gas up" } else { "" }}\n")
    timed.push((time, line))
  }

  log = parse_rows("{text}{time + 1},99,fc")
  var readings: List<Reading> = [Reading { time: 0, degrees: 90.0 }]
  var missing = List<Time>(), bare_labels = List<Time>()
  for now in 1..=time {
    var total = 0, count = 0, is_lost = false
    for (at, line) in timed {
      if at != now { continue }
      match line.cell {
        :degrees(degrees) => {
          total += degrees
          count += 1
        }
        :empty if line.has_label => bare_labels.push(now * 1000)
        :empty | :fault => is_lost = true
      }
    }

    if count > 0 {
      readings.push(Reading { time: now * 1000, degrees: F64(total) / F64(count) })
    }

    if count == 0 and is_lost { missing.push(now * 1000) }
  }

  readings.push(Reading { time: (time + 1) * 1000, degrees: 99.0 })
  spikes = spike_times(readings)
  expect log.readings == readings.filter(reading => not spikes.has(reading.time))
  expect log.missing == (missing + spikes).sorted() and log.bare_labels == bare_labels
}

// The rule for a spike, worked out in whole millionths of a degree.
fn spike_times(readings: [Reading]) -> List<Time> {
  var times = List<Time>()
  for i in 1..readings.size - 1 {
    (reading, neighbors) = (readings[i], [readings[i - 1], readings[i + 1]])
    rises = neighbors.map(neighbor => ((reading.degrees - neighbor.degrees) * 1e6).round())
    if (rises.all(rise => rise > 1e7) or rises.all(rise => rise < -1e7))
        and neighbors.all(neighbor => (neighbor.time - reading.time).abs() <= 12_000) {
      times.push(reading.time)
    }
  }

  times
}

// These are on either side of each limit. As floats, 130.3 and 120.3 are over 10 apart.
table Pause | millis: Int {
  short     | 1000
  longest   | 12_000
  too_long  | 12_001
}

table Level     | degrees: F64 {
  low           | 120.3
  ten_more      | 130.3
  over_ten_more | 130.4
  wild          | 850.0
}

test "a log is read as if NaN were written for each spike, and for nothing else" (
  steps: List<(Pause, Level)>,
) {
  var readings = List<Reading>(), time = 0
  for (pause, level) in steps {
    time += pause.millis
    readings.push(Reading { time, degrees: level.degrees })
  }

  spikes = spike_times(readings)
  var spiked = "0,,charge\n", blanked = "0,,charge\n"
  for i, reading in readings {
    (at, label) = (F64(reading.time) / 1000.0, if i == readings.size / 2 { "fc" } else { "" })
    cell = if spikes.has(reading.time) { "NaN" } else { "{reading.degrees}" }
    spiked.add("{at},{reading.degrees},{label}\n")
    blanked.add("{at},{cell},{label}\n")
  }

  if readings.is_empty() { return }
  log = parse_rows(spiked)
  expect log.missing == spikes and log.events.first_crack == readings[readings.size / 2].time

  // Writing NaN gives the readings beside it new neighbors, which may make spikes of them.
  if spike_times(log.readings).is_empty() { expect log == parse_rows(blanked) }
}

test "a log that lacks an event is refused" {
  expect parse_rows("") fails :no_events
  expect parse_rows("0,90\n5,95,first crack") fails :no_event(:charge)
  expect parse_rows("0,90,charge\n5,95,first crack end") fails :no_event(:first_crack)
}

test "a log whose events make no sense is refused" {
  expect parse_rows("0,90,fc\n{each(0, 5)},95,charge") fails :crack_not_after_charge
  expect parse_rows("0,90,charge\n4,94,drop\n5,95,fc") fails :drop_before_crack
  expect parse_rows("0,90,charge\n4,94,fc\n5,95,fc") fails :repeated_event(4, :first_crack)
}

test "a malformed log is refused" {
  expect parse("") fails :no_column(:time)
  expect parse("time (min),bt,event") fails :no_column(:time)
  expect parse("time,bt") fails :no_column(:event)
  expect parse("time,bt,temp,event") fails :repeated_column(:temperature)
  expect parse_rows("0,90,5,charge") fails :extra_cells(2)
  expect parse_rows("soon,90") fails :bad_time(2, "soon")
  expect parse_rows("0,hot") fails :bad_temperature(2, "hot")
  expect parse_rows("0,\"90") fails :not_csv(_)
  expect parse_rows("0,90,charge\n5,95,fc\n4,94") fails :time_goes_back(4)
}

fn explanation_for(text: Str) -> Text {
  _ = parse(text) catch refusal { return refusal.explanation() }
  "accepted"
}

test "a refusal says what's wrong, and where" {
  (rows, words) = each(
    ("0,90", "neither charge nor first crack is marked"),
    ("0,90,fc", "charge isn't marked"),
    ("0,90,charge", "first crack isn't marked"),
    ("0,90,fc\n1,91,charge", "first crack has to come after charge"),
    ("0,90,charge\n1,91,drop\n2,92,fc", "drop is marked before first crack"),
    ("0,90,charge\n1,91,charge", "line 3: charge is already marked at another time"),
    ("0,90,charge\n5,95,fc\n4,94", "line 4: the time is earlier"),
    ("soon,90", "line 2: 'soon' isn't a time"),
    ("0,hot", "line 2: 'hot' isn't a temperature"),
    ("0,90,5,charge", "line 2 has more cells than the header"),
  )
  expect explanation_for("time,bt,event\n{rows}").starts_with(words)
}

test "a refusal names the column that's missing or repeated" {
  expect explanation_for("time,event").starts_with("its first row names no temperature column")
  expect explanation_for("time,bt,event,events") == "it has more than one event column"
}
