// These tests run the real main on a simulated machine.
import server/scenarios { CommandResult, run_command, write_file }
import ./helpers { Drop, brief_dip, csv_at, csv_of, every_few, steady_rise, usual_csv }
import ./run_helpers { average_cells, batch_report, findings, no_drop, steady_reference, with_logs }

test "the report says where a batch was slower, faster and unknown" with scenarios {
  expected = """
    Reference: good
      First crack: 8:00 after charge
      Development: 2:00 after first crack
      Probe dropouts: none
    {no_drop}
    Batch: batch
      First crack: 10:00, 2:00 later than the reference
      Development: 1:30, 0:30 shorter than the reference
      Probe dropouts: 4:59-5:01
    {no_drop}
      Charge to first crack, stretched to line up:
        reference  batch       the batch's rate of rise
        0:00-3:59  0:00-4:59   slower by 3.0°/min
        3:59-4:01  4:59-5:01   unknown: batch probe dropped out
        4:01-8:00  5:01-10:00  slower by 3.0°/min

      After first crack, until either roast ends:
        reference  batch        the batch's rate of rise
        8:00-9:30  10:00-11:30  faster by 3.0°/min

    """
  with_logs(() => {
    expect run_command("good batch") == CommandResult { stdout: expected }
  })
}

test "times count from each log's own charge, and each dropout names its probe" with scenarios {
  expected = """
    Reference: a
      First crack: 4:00 after charge
      Development: 2:00 after first crack
      Probe dropouts: 0:59-1:01, 4:59-5:01
    {no_drop}
    Batch: b
      First crack: 8:00, 4:00 later than the reference
      Development: 2:30, 0:30 longer than the reference
      Probe dropouts: 5:58-6:02, 8:59-9:01
    {no_drop}
      Charge to first crack, stretched to line up:
        reference  batch      the batch's rate of rise
        0:00-0:59  0:00-1:58  slower by 6.0°/min
        0:59-1:01  1:58-2:02  unknown: reference probe dropped out
        1:01-2:59  2:02-5:58  slower by 6.0°/min
        2:59-3:01  5:58-6:02  unknown: batch probe dropped out
        3:01-4:00  6:02-8:00  slower by 6.0°/min

      After first crack, until either roast ends:
        reference  batch       the batch's rate of rise
        4:00-4:59  8:00-8:59   slower by 6.0°/min
        4:59-5:01  8:59-9:01   unknown: both probes dropped out
        5:01-6:00  9:01-10:00  slower by 6.0°/min

    """
  reference = csv_of(240s, 360s, time => {
    if time == 60.0 or time == 300.0 { none } else { 90.0 + time / 5.0 }
  }, charge: each(0s, 45s, 1_799_213_938s))

  batch = csv_of(480s, 630s, time => {
    if 359.0 <= time <= 361.0 or time == 540.0 { none } else { 90.0 + time / 10.0 }
  }, charge: each(-20s, 0s, 100s))

  with_logs(() => {
    write_file("a", reference)
    write_file("b", batch)
    expect run_command("a b") == CommandResult { stdout: expected }
  })
}

test "--rows lists both rates at each step" with scenarios {
  expected = """
        reference  batch       ref °/min  batch °/min  difference  margin
        0:00-3:59  0:00-4:59        12.0          9.0        -3.0     1.0  slower
        3:59-4:01  4:59-5:01           ?            ?           ?          unknown
        4:01-8:00  5:01-10:00       12.0          9.0        -3.0     1.0  slower
    """
  with_logs(() => {
    expect run_command("good batch --rows --step 120").stdout.contains(expected)
    expect run_command("good batch --rows").stdout.count("15.0        +3.0     1.0  faster") == 3
  })
}

test "--window sets how far to either side a change is blurred" with scenarios {
  with_logs(() => {
    write_file(
      "jump",
      csv_of(480s, 600s, time => 90.0 + time / 5.0 + (time - 240.0).clamp(0.0, 30.0)),
    )
    expect run_command("good jump").stdout.contains("3:30-5:00  faster")
    expect run_command("good jump --window 30").stdout.contains("4:00-4:30  faster by 60.0")
  })
}

test "--rows, --step and --window work together" with scenarios {
  expected = """
    Batch: eased.csv
      First crack: 8:00, the same as the reference
      Development: 2:00, the same as the reference
      Probe dropouts: none

      Charge to first crack, stretched to line up:
        reference  batch      the batch's rate of rise
        0:00-4:00  0:00-4:00  no clear difference (-0.2°/min)
        4:00-8:00  4:00-8:00  slower by 5.8°/min

        reference  batch      ref °/min  batch °/min  difference  margin
        0:00-1:00  0:00-1:00       12.0         12.0         0.0     1.0
        1:00-2:00  1:00-2:00       12.0         12.0         0.0     1.0
        2:00-3:00  2:00-3:00       12.0         12.0         0.0     1.0
        3:00-4:00  3:00-4:00       12.0         11.1        -0.9     1.0
        4:00-5:00  4:00-5:00       12.0          6.9        -5.1     1.0  slower
        5:00-6:00  5:00-6:00       12.0          6.0        -6.0     1.0  slower
        6:00-7:00  6:00-7:00       12.0          6.0        -6.0     1.0  slower
        7:00-8:00  7:00-8:00       12.0          6.0        -6.0     1.0  slower

      After first crack, until either roast ends:
        reference   batch       the batch's rate of rise
        8:00-10:00  8:00-10:00  slower by 6.0°/min

        reference   batch       ref °/min  batch °/min  difference  margin
        8:00-9:00   8:00-9:00        12.0          6.0        -6.0     1.0  slower
        9:00-10:00  9:00-10:00       12.0          6.0        -6.0     1.0  slower

    """
  with_logs(() => {
    write_file("ref.csv", usual_csv(steady_rise))
    write_file("eased.csv", usual_csv(time => min(steady_rise(time), 124.0 + time / 10.0)))
    expect run_command("ref.csv eased.csv --rows --step 60 --window 120")
      == CommandResult { stdout: steady_reference + expected }
  })
}

test "--rows shows the tolerance as the margin, and a row for each probe's dropout" with scenarios {
  expected = """
    Reference: ref.csv
      First crack: 8:00 after charge
      Development: 2:00 after first crack
      Probe dropouts: 3:00-4:00

    Batch: batch.csv
      First crack: 8:00, the same as the reference
      Development: 2:00, the same as the reference
      Probe dropouts: 3:30-4:30

      Charge to first crack, stretched to line up:
        reference  batch      the batch's rate of rise
        0:00-3:00  0:00-3:00  no clear difference (0.0°/min)
        3:00-3:30  3:00-3:30  unknown: reference probe dropped out
        3:30-4:00  3:30-4:00  unknown: both probes dropped out
        4:00-4:30  4:00-4:30  unknown: batch probe dropped out
        4:30-8:00  4:30-8:00  no clear difference (0.0°/min)

        reference  batch      ref °/min  batch °/min  difference  margin
        0:00-3:00  0:00-3:00       12.0         12.0         0.0     2.5
        3:00-3:30  3:00-3:30          ?            ?           ?          unknown
        3:30-4:00  3:30-4:00          ?            ?           ?          unknown
        4:00-4:30  4:00-4:30          ?            ?           ?          unknown
        4:30-8:00  4:30-8:00       12.0         12.0         0.0     2.5

      After first crack, until either roast ends:
        reference   batch       the batch's rate of rise
        8:00-10:00  8:00-10:00  no clear difference (0.0°/min)

        reference   batch       ref °/min  batch °/min  difference  margin
        8:00-10:00  8:00-10:00       12.0         12.0         0.0     2.5

    """
  with_logs(() => {
    write_file(
      "ref.csv",
      csv_at(every_few(10s, 0s, 180s) + every_few(10s, 240s, 600s), 480s, steady_rise),
    )
    write_file(
      "batch.csv",
      csv_at(every_few(10s, 0s, 210s) + every_few(10s, 270s, 600s), 480s, steady_rise),
    )
    expect run_command("ref.csv batch.csv --rows --step 120 --tolerance 2.5")
      == CommandResult { stdout: expected }
  })
}

test "the defaults are those that the README gives" with scenarios {
  with_logs(() => {
    write_file("wavy", csv_of(480s, 600s, time => 90.0 + time / 5.0 + 3.0 * (time / 20.0).sin()))
    expect run_command("good wavy --rows")
      == run_command("good wavy --rows --tolerance 1.0 --step 30 --window 60")
  })
}

test "nothing differs from itself, or within the tolerance" with scenarios {
  with_logs(() => {
    output = run_command(each("batch batch", "good batch --tolerance 3")).stdout
    expect output.contains("no clear difference")
    expect not output.contains("faster") and not output.contains("slower")
  })
}

test "a log whose drop is only a note, or is left out, is warned of" with scenarios {
  expected = """
    Reference: ref
      First crack: 8:00 after charge
      Development: 2:00 after first crack
      Probe dropouts: none
    {no_drop}
    Batch: marked
      First crack: 8:00, the same as the reference
      Development: 2:00, the same as the reference
      Probe dropouts: none

      Charge to first crack, stretched to line up:
        reference  batch      the batch's rate of rise
        0:00-8:00  0:00-8:00  no clear difference (0.0°/min)

      After first crack, until either roast ends:
        reference   batch       the batch's rate of rise
        8:00-10:00  8:00-10:00  no clear difference (0.0°/min)

    Batch: cooling
      First crack: 8:00, the same as the reference
      Development: 2:00, the same as the reference
      Probe dropouts: none
    {no_drop}
      Charge to first crack, stretched to line up:
        reference  batch      the batch's rate of rise
        0:00-8:00  0:00-8:00  no clear difference (0.0°/min)

      After first crack, until either roast ends:
        reference   batch       the batch's rate of rise
        8:00-9:00   8:00-9:00   no clear difference (0.0°/min)
        9:00-10:00  9:00-10:00  slower by 41.6°/min

    """
  cooling = usual_csv(time => min(steady_rise(time), 784.0 - time))
    .replace("drop", "")
    .replace("570,214.0,", "570,214.0,{each("drop (214)", "drop 下豆", "drop gas", "")}")
  with_logs(() => {
    write_file("ref", usual_csv(steady_rise).replace("drop", ""))
    write_file("marked", usual_csv(steady_rise))
    write_file("cooling", cooling)
    expect run_command("ref marked cooling") == CommandResult { stdout: expected }
  })
}

const no_crack = "roastcmp: uncracked is refused: first crack isn't marked, so it can't be lined "
  + "up. Write 'first crack' in the event column, at the time it happened\n"

test "a refused reference ends the run" with scenarios {
  with_logs(() => {
    expect run_command("uncracked good") == CommandResult { exit_code: 1, stderr: no_crack }
  })
}

test "a reference that lacks charge is refused" with scenarios {
  with_logs(() => {
    write_file("uncharged", usual_csv(steady_rise).replace("charge", ""))
    run = run_command("uncharged good")
    expect run.exit_code == 1 and run.stdout.is_empty()
    expect run.stderr.contains("uncharged is refused: charge isn't marked")
  })
}

test "a refused or unreadable batch doesn't hold up the others" with scenarios {
  with_logs(() => {
    stdout = run_command("good batch").stdout
    stderr = "{no_crack}roastcmp: absent: no such file or folder\n"
    expect run_command("good uncracked absent batch")
      == CommandResult { exit_code: 1, stdout, stderr }
  })
}

test "a quicker batch is compared after one that lacks first crack" with scenarios {
  expected = """
    Batch: quick.csv
      First crack: 6:40, 1:20 earlier than the reference
      Development: 1:40, 0:20 shorter than the reference
      Probe dropouts: none

      Charge to first crack, stretched to line up:
        reference  batch      the batch's rate of rise
        0:00-8:00  0:00-6:40  faster by 3.0°/min

      After first crack, until either roast ends:
        reference  batch      the batch's rate of rise
        8:00-9:40  6:40-8:20  faster by 3.0°/min

    """
  with_logs(() => {
    write_file("ref.csv", usual_csv(steady_rise))
    write_file("uncracked", usual_csv(steady_rise).replace("first crack", ""))
    write_file("quick.csv", csv_at(every_few(10s, 0s, 500s), 400s, time => 100.0 + time / 4.0))
    expect run_command("ref.csv uncracked quick.csv")
      == CommandResult { exit_code: 1, stdout: steady_reference + expected, stderr: no_crack }
  })
}

test "control characters in a log or its name don't reach the terminal" with scenarios {
  with_logs(() => {
    write_file("a\u{1b}b", csv_of(480s, 600s, time => 90.0 + time / 5.0))
    stdout = run_command("good a\u{1b}b").stdout
    expect stdout.contains("Batch: a") and not stdout.contains("\u{1b}")

    write_file("odd", "time,bt,event\n0,\u{1b}[2J,charge\n")
    stderr = run_command("good odd").stderr
    expect stderr.contains("isn't a temperature") and not stderr.contains("\u{1b}")
  })
}

test "a Latin-1 log that ends at first crack is compared that far" with scenarios {
  with_logs(() => {
    rows = "0,90,charge\n10,92\n20,94\n30,96\n40,98\n50,100\n60,102,fc"
    write_file("short", concat(["time,BT ", [0xb0], "C,event\n{rows}"]))
    output = run_command("good short").stdout
    expect output.contains("0:30-7:30  0:04-0:56  no clear difference")
    expect output.contains("7:30-8:00  0:56-1:00  unknown: too few readings to measure")
    expect output.ends_with("nothing to compare\n")
  })
}

test "a Latin-1 note doesn't garble a UTF-8 header" with scenarios {
  with_logs(() => {
    write_file("mixed", concat(["\u{feff}time,BT °C,event\n0,90,charge\n60,102,fc\n90,,", [0xb0]]))
    expect run_command("good mixed").exit_code == 0
  })
}

// A spreadsheet's export, with decimal commas. It gains `rate` degrees a minute.
fn exported(rate: F64, separator: Str) -> Text {
  var text = "Event;ET;BT (°C);Time (mm:ss)\r\n"
  for time in 0..=600 by 10 {
    event = match time {
      0 => "CHARGE"
      480 => "FCs"
      600 => "Drop"
      else => ""
    }

    degrees = (100.0 + rate * F64(time) / 60.0).to_fixed(1).replace(".", ",")
    text.add("{event};230;{degrees};{timeline.clock(time * second)}\r\n")
  }

  text.replace(";", separator)
}

test "exports with semicolons or bars are compared like any log" with scenarios {
  expected = """
    Batch: semicolons.csv
      First crack: 8:00, the same as the reference
      Development: 2:00, the same as the reference
      Probe dropouts: none

      Charge to first crack, stretched to line up:
        reference  batch      the batch's rate of rise
        0:00-8:00  0:00-8:00  faster by 3.0°/min

      After first crack, until either roast ends:
        reference   batch       the batch's rate of rise
        8:00-10:00  8:00-10:00  faster by 3.0°/min

    Batch: bars.csv
      First crack: 8:00, the same as the reference
      Development: 2:00, the same as the reference
      Probe dropouts: 3:10-3:30

      Charge to first crack, stretched to line up:
        reference  batch      the batch's rate of rise
        0:00-3:10  0:00-3:10  slower by 3.0°/min
        3:10-3:30  3:10-3:30  unknown: batch probe dropped out
        3:30-8:00  3:30-8:00  slower by 3.0°/min

      After first crack, until either roast ends:
        reference   batch       the batch's rate of rise
        8:00-10:00  8:00-10:00  slower by 3.0°/min

    """
  with_logs(() => {
    write_file("ref.csv", usual_csv(steady_rise))
    write_file("semicolons.csv", exported(15.0, ";"))
    write_file("bars.csv", exported(9.0, "|").replace("130,0|3:20", "n/a|3:20"))
    expect run_command("ref.csv semicolons.csv bars.csv")
      == CommandResult { stdout: steady_reference + expected }
  })
}

test "a wrong command line exits with 2" with scenarios {
  with_logs(() => {
    arguments = each("", "good", "good batch --step 0", "good batch --tolerance -1")
    expect run_command(arguments).exit_code == 2
  })
}

test "a step is at least 10 seconds" with scenarios {
  with_logs(() => {
    expect run_command("good batch --step 10").exit_code == 0
    run = run_command("good batch --step 9")
    expect run.exit_code == 2 and run.stdout.is_empty() and run.stderr.contains("step")
  })
}

test "a damaged log is refused or compared, and never crashes the program" (
  damage: List<(u8, u8)>,
) {
  intact = "time,bt,event\n-5,99\n0,90,charge\n10,92\n20,94\n30,\n40,98\n0:50,99,fc\n60,99,drop\n"
  symbols = "0123456789.,:-\"\n"
  var bytes = copy intact.bytes
  for (position, symbol) in damage.first_items(3) {
    bytes[Int(position) % bytes.size] = symbols[Int(symbol) % symbols.size]
  }

  log = log_file.parse(bytes.utf8_lossy()) catch refusal {
    expect not refusal.explanation().is_empty()
    return
  }

  (damaged, good) = (Curve(log), Curve(log_file.parse(intact)))
  expect batch_report(good, damaged).contains("After first crack")
  expect batch_report(damaged, good).contains("After first crack")
}

// Has a reading every 5 seconds, first crack at 4:00 and drop at 5:00.
fn plain_csv() -> Text { csv_at(every_few(5s, 0s, 300s), 240s, steady_rise) }

test "a lone spike is a missing reading, and its event keeps its time" with scenarios {
  with_logs(() => {
    spiked = plain_csv().replace("\n100,120.0", "\n100,850").replace("\n240,148.0", "\n240,20")
    expect findings(plain_csv(), spiked) == [
      "Probe dropouts: none",
      "Probe dropouts: 1:35-1:45, 3:55-4:05",
      "0:00-1:35 0:00-1:35 no clear difference (0.0°/min)",
      "1:35-1:45 1:35-1:45 unknown: batch probe dropped out",
      "1:45-3:55 1:45-3:55 no clear difference (0.0°/min)",
      "3:55-4:00 3:55-4:00 unknown: batch probe dropped out",
      "4:00-4:05 4:00-4:05 unknown: batch probe dropped out",
      "4:05-5:00 4:05-5:00 no clear difference (0.0°/min)",
    ]
  })
}

test "a spike is over 10 degrees from both of its neighbors" with scenarios {
  with_logs(() => {
    ten = plain_csv().replace("\n150,130.0", "\n150,141")
    expect findings(plain_csv(), ten, "--tolerance 20") == [
      "Probe dropouts: none",
      "Probe dropouts: none",
      "0:00-4:00 0:00-4:00 no clear difference (0.0°/min)",
      "4:00-5:00 4:00-5:00 no clear difference (0.0°/min)",
    ]

    more = plain_csv().replace("\n150,130.0", "\n150,141.5")
    expect findings(plain_csv(), more, "--tolerance 20") == [
      "Probe dropouts: none",
      "Probe dropouts: 2:25-2:35",
      "0:00-2:25 0:00-2:25 no clear difference (0.0°/min)",
      "2:25-2:35 2:25-2:35 unknown: batch probe dropped out",
      "2:35-4:00 2:35-4:00 no clear difference (0.0°/min)",
      "4:00-5:00 4:00-5:00 no clear difference (0.0°/min)",
    ]
  })
}

test "a change of pace isn't a dropout, but a reading that's missing there is" with scenarios {
  with_logs(() => {
    paced =
      csv_at(every_few(10s, 0s, 190s) + every_few(2s, 200s, 300s), 240s, time => 100.0 + time * 0.4)
    expect findings(plain_csv(), paced) == [
      "Probe dropouts: none",
      "Probe dropouts: none",
      "0:00-4:00 0:00-4:00 faster by 12.0°/min",
      "4:00-5:00 4:00-5:00 faster by 12.0°/min",
    ]

    expect findings(plain_csv(), paced.replace("\n100,140.0", "\n100,")) == [
      "Probe dropouts: none",
      "Probe dropouts: 1:30-1:50",
      "0:00-1:30 0:00-1:30 faster by 12.0°/min",
      "1:30-1:50 1:30-1:50 unknown: batch probe dropped out",
      "1:50-4:00 1:50-4:00 faster by 12.0°/min",
      "4:00-5:00 4:00-5:00 faster by 12.0°/min",
    ]
  })
}

test "five like gaps in a row are a pace, and four are a dropout" with scenarios {
  with_logs(() => {
    (early, late) = (every_few(2s, 0s, 130s), every_few(2s, 190s, 300s))
    expect findings(plain_csv(), csv_at(early + [140s, 152s, 167s, 178s] + late, 240s, steady_rise))
      == [
        "Probe dropouts: none",
        "Probe dropouts: none",
        "0:00-4:00 0:00-4:00 no clear difference (0.0°/min)",
        "4:00-5:00 4:00-5:00 no clear difference (0.0°/min)",
      ]

    expect findings(plain_csv(), csv_at(early + [145s, 160s, 175s] + late, 240s, steady_rise)) == [
      "Probe dropouts: none",
      "Probe dropouts: 2:10-3:10",
      "0:00-2:10 0:00-2:10 no clear difference (0.0°/min)",
      "2:10-3:10 2:10-3:10 unknown: batch probe dropped out",
      "3:10-4:00 3:10-4:00 no clear difference (0.0°/min)",
      "4:00-5:00 4:00-5:00 no clear difference (0.0°/min)",
    ]
  })
}

test "at either end of a log, the probe is blamed only if a reading was due" with scenarios {
  with_logs(() => {
    whole = csv_at(every_few(10s, 0s, 300s), 240s, steady_rise)
    near =
      whole.replace("0,100.0,charge", "4,100.8,").replace("300,160.0,drop", "0,,charge\n300,,drop")
    expect findings(plain_csv(), near) == [
      "Probe dropouts: none",
      "Probe dropouts: none",
      "0:00-0:04 0:00-0:04 unknown: too few readings to measure",
      "0:04-4:00 0:04-4:00 no clear difference (0.0°/min)",
      "4:00-4:50 4:00-4:50 no clear difference (0.0°/min)",
      "4:50-5:00 4:50-5:00 unknown: too few readings to measure",
    ]

    expect findings(plain_csv(), whole.replace("290,158.0,\n300,160.0,drop", "291,,drop")) == [
      "Probe dropouts: none",
      "Probe dropouts: 4:40-4:51",
      "0:00-4:00 0:00-4:00 no clear difference (0.0°/min)",
      "4:00-4:40 4:00-4:40 no clear difference (0.0°/min)",
      "4:40-4:51 4:40-4:51 unknown: batch probe dropped out",
    ]

    expect findings(plain_csv(), whole.replace("300,160.0,drop", "296,NaN,drop")) == [
      "Probe dropouts: none",
      "Probe dropouts: 4:50-4:56",
      "0:00-4:00 0:00-4:00 no clear difference (0.0°/min)",
      "4:00-4:50 4:00-4:50 no clear difference (0.0°/min)",
      "4:50-4:56 4:50-4:56 unknown: batch probe dropped out",
    ]
  })
}

test "a dropout isn't blamed for the unknown time beside it" with scenarios {
  with_logs(() => {
    by_hand = csv_at(every_few(60s, 0s, 600s), 480s, brief_dip).replace("\n180,124.0", "\n180,")
    expect findings(csv_at(every_few(5s, 0s, 600s), 480s, brief_dip), by_hand) == [
      "Probe dropouts: none",
      "Probe dropouts: 2:00-4:00",
      "0:00-2:00 0:00-2:00 unknown: too few readings to measure",
      "2:00-4:00 2:00-4:00 unknown: batch probe dropped out",
      "4:00-8:00 4:00-8:00 no clear difference (0.0°/min)",
      "8:00-10:00 8:00-10:00 no clear difference (0.0°/min)",
    ]
  })
}

test "--dry-end takes only a number that's over 0 and at most 900" with scenarios {
  with_logs(() => {
    for degrees in ["0.001", "900"] {
      expect run_command("good batch --dry-end {degrees}").exit_code == 0
    }

    for degrees in [" 0", " -1", " 900.01", " hot", " nan", " inf", " 1e999", "=", ""] {
      run = run_command("good batch --dry-end{degrees}")
      expect run.exit_code == 2 and run.stdout.is_empty() and run.stderr.contains("dry-end")
    }
  })
}

test "a note with no letters isn't a lost reading, even at the end of the file" with scenarios {
  with_logs(() => {
    plain = usual_csv(steady_rise)
    noted =
      each(plain.replace("\n310,", "\n302,,+\n310,"), plain + "302,,+\n345,,↑\n425,,?\n545,,🔥\n")
    expect average_cells(plain, noted) == ["12.0 12.0 0.0", "12.0 12.0 0.0", "12.0 12.0 0.0"]
    expect findings(plain, noted) == findings(plain, plain)
  })
}
