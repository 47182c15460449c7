import server/scenarios { CommandResult, run_command, write_file }
import ../helpers { Drop, parse_rows, steady_rise, usual_csv }
import ../roast_log { Reading, RoastLog }
import ../run_helpers { average_cells, findings, steady_reference, with_logs }
import ../timeline { second }
import ./log_file { parse }

test "a spreadsheet's export is read" {
  log = parse("\u{feff}Event;ET;BT (°C);Time (s)\r\nCHARGE;1;90,5;0,5\r\n;;;\r\nFCs;1;95;5\r\n")
  expect log.readings[0] == Reading { time: 500, degrees: 90.5 }
  expect log.events.first_crack == 5000
}

test "cells may be separated by commas, semicolons, tabs or bars" {
  text = "time,bt,event\n0,90,charge\n5,95,fc\n"
  expect parse(text.replace(",", each(";", "\t", "|"))) == parse(text)
}

test "commas in notes or numbers don't outvote the header's separator" {
  rows = "time|bt|event\n0|90,5|charge\n1\n2|92,5|+,+\n3|93,5|+,+\n4|94,5|fc"
  expect parse(rows) == parse(rows.replace("|", ";")) and parse(rows).readings.size == 4
}

test "a temperature may be just over 0, or as high as 900" {
  expect parse_rows("0,0.1,charge\n1,900,fc").readings.map(reading => reading.degrees)
    == [0.1, 900.0]
}

test "what loggers write for a missing reading isn't a temperature" {
  cell = each("", " ", "NaN", "NA", "n/a", "null", "?", "-", "--", "-1", "0.0", "900.1", "999.9")
  log = parse_rows("0,90,charge\n1,{cell},\n2,92,first_crack")
  expect log.missing == [1000] and log.readings.size == 2
}

test "a row with a blank temperature and event is a missing reading, whatever else it holds" {
  (event, gas) = (each("", " ", "\u{a0}", "\u{3000}"), each("", "40", "+"))
  log = parse("time,bt,event,gas\n0,90,charge\n1,,{event},{gas}\n2,92,fc")
  expect log.missing == [1000] and log.bare_labels.is_empty()
}

test "a note in another alphabet isn't a missing reading" {
  expect parse_rows("0,90,charge\n0.5,,газ\n1,91,fc").missing.is_empty()
}

// A log with notes beside readings and on rows of their own, and one row that has only a time.
fn log_with_note(note: Str, separator: Str) -> RoastLog {
  needs_quotes = note.contains(separator) or note.chars.any(c => c is '"' | '\r' | '\n')
  cell = if needs_quotes { "\"{note.replace("\"", "\"\"")}\"" } else { "{note}" }
  rows = "time/bt/event 0/90/charge 1 2/92/N 2.5//N 3/93/N 4/94/N 5/95/N 6/96/fc 3.5//N"
  parse(rows.replace(" ", "\n").replace("/", separator).replace("N", cell))
}

test "any note that names no event is read just as gas is" (codes: List<u8>, other: Char) {
  symbols = "+?-.,;|\t\" \nº↑🔥a1".char_list() + [other]
  var note = ""
  for code in codes.first_items(each(1, 3, 10)) {
    note.push_char(symbols[Int(code) % symbols.size])
  }

  if note.is_blank() or Event.all.any(event => event.spellings.words().has(name_key(note))) {
    return
  }

  separator = each(",", ";", "\t", "|")
  expect log_with_note(note, separator) == log_with_note("gas", separator)
}

test "a note with no letters isn't a lost reading, even at the end of the file" with scenarios {
  with_logs(() => {
    plain = usual_csv(steady_rise)
    noted =
      each(plain.replace("\n310,", "\n302,,+\n310,"), plain + "302,,+\n345,,↑\n425,,?\n545,,🔥\n")
    expect average_cells(plain, noted) == ["12.0 12.0 0.0", "12.0 12.0 0.0", "12.0 12.0 0.0"]
    expect findings(plain, noted) == findings(plain, plain)
  })
}

// A spreadsheet's export, with decimal commas. It gains `rate` degrees a minute.
fn exported(rate: F64, separator: Str) -> Text {
  var text = "Event;ET;BT (°C);Time (mm:ss)\r\n"
  for time in 0..=600 by 10 {
    event = match time {
      0 => "CHARGE"
      480 => "FCs"
      600 => "Drop"
      else => ""
    }

    degrees = (100.0 + rate * F64(time) / 60.0).to_fixed(1).replace(".", ",")
    text.add("{event};230;{degrees};{timeline.clock(time * second)}\r\n")
  }

  text.replace(";", separator)
}

test "exports with semicolons or bars are compared like any log" with scenarios {
  expected = """
    Batch: semicolons.csv
      First crack: 8:00, the same as the reference
      Development: 2:00, the same as the reference
      Probe dropouts: none

      Charge to first crack, stretched to line up:
        reference  batch      the batch's rate of rise
        0:00-8:00  0:00-8:00  faster by 3.0°/min

      After first crack, until either roast ends:
        reference   batch       the batch's rate of rise
        8:00-10:00  8:00-10:00  faster by 3.0°/min

    Batch: bars.csv
      First crack: 8:00, the same as the reference
      Development: 2:00, the same as the reference
      Probe dropouts: 3:10-3:30

      Charge to first crack, stretched to line up:
        reference  batch      the batch's rate of rise
        0:00-3:10  0:00-3:10  slower by 3.0°/min
        3:10-3:30  3:10-3:30  unknown: batch probe dropped out
        3:30-8:00  3:30-8:00  slower by 3.0°/min

      After first crack, until either roast ends:
        reference   batch       the batch's rate of rise
        8:00-10:00  8:00-10:00  slower by 3.0°/min

    """
  with_logs(() => {
    write_file("ref.csv", usual_csv(steady_rise))
    write_file("semicolons.csv", exported(15.0, ";"))
    write_file("bars.csv", exported(9.0, "|").replace("130,0|3:20", "n/a|3:20"))
    expect run_command("ref.csv semicolons.csv bars.csv")
      == CommandResult { stdout: steady_reference + expected }
  })
}
