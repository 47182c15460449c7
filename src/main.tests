// Tests of the command line, the files and the exit codes. Each module tests its own rules.
import server/scenarios { CommandResult, run_command, write_file }
import ./helpers { csv_at, csv_of, every_few, steady_rise, usual_csv }
import ./run_helpers { no_drop, steady_reference, with_logs }

const no_crack = "roastcmp: uncracked is refused: first crack isn't marked, so it can't be lined "
  + "up. Write 'first crack' in the event column, at the time it happened\n"

test "the report says where a batch was slower, faster and unknown" with scenarios {
  expected = """
    Reference: good
      First crack: 8:00 after charge
      Development: 2:00 after first crack
      Probe dropouts: none
    {no_drop}
    Batch: batch
      First crack: 10:00, 2:00 later than the reference
      Development: 1:30, 0:30 shorter than the reference
      Probe dropouts: 4:59-5:01
    {no_drop}
      Charge to first crack, stretched to line up:
        reference  batch       the batch's rate of rise
        0:00-3:59  0:00-4:59   slower by 3.0°/min
        3:59-4:01  4:59-5:01   unknown: batch probe dropped out
        4:01-8:00  5:01-10:00  slower by 3.0°/min

      After first crack, until either roast ends:
        reference  batch        the batch's rate of rise
        8:00-9:30  10:00-11:30  faster by 3.0°/min

    """
  with_logs(() => {
    expect run_command("good batch") == CommandResult { stdout: expected }
  })
}

test "--window sets how far to either side a change is blurred" with scenarios {
  with_logs(() => {
    write_file(
      "jump",
      csv_of(480s, 600s, time => 90.0 + time / 5.0 + (time - 240.0).clamp(0.0, 30.0)),
    )
    expect run_command("good jump").stdout.contains("3:30-5:00  faster")
    expect run_command("good jump --window 30").stdout.contains("4:00-4:30  faster by 60.0")
  })
}

test "--rows, --step and --window work together" with scenarios {
  expected = """
    Batch: eased.csv
      First crack: 8:00, the same as the reference
      Development: 2:00, the same as the reference
      Probe dropouts: none

      Charge to first crack, stretched to line up:
        reference  batch      the batch's rate of rise
        0:00-4:00  0:00-4:00  no clear difference (-0.2°/min)
        4:00-8:00  4:00-8:00  slower by 5.8°/min

        reference  batch      ref °/min  batch °/min  difference  margin
        0:00-1:00  0:00-1:00       12.0         12.0         0.0     1.0
        1:00-2:00  1:00-2:00       12.0         12.0         0.0     1.0
        2:00-3:00  2:00-3:00       12.0         12.0         0.0     1.0
        3:00-4:00  3:00-4:00       12.0         11.1        -0.9     1.0
        4:00-5:00  4:00-5:00       12.0          6.9        -5.1     1.0  slower
        5:00-6:00  5:00-6:00       12.0          6.0        -6.0     1.0  slower
        6:00-7:00  6:00-7:00       12.0          6.0        -6.0     1.0  slower
        7:00-8:00  7:00-8:00       12.0          6.0        -6.0     1.0  slower

      After first crack, until either roast ends:
        reference   batch       the batch's rate of rise
        8:00-10:00  8:00-10:00  slower by 6.0°/min

        reference   batch       ref °/min  batch °/min  difference  margin
        8:00-9:00   8:00-9:00        12.0          6.0        -6.0     1.0  slower
        9:00-10:00  9:00-10:00       12.0          6.0        -6.0     1.0  slower

    """
  with_logs(() => {
    write_file("ref.csv", usual_csv(steady_rise))
    write_file("eased.csv", usual_csv(time => min(steady_rise(time), 124.0 + time / 10.0)))
    expect run_command("ref.csv eased.csv --rows --step 60 --window 120")
      == CommandResult { stdout: steady_reference + expected }
  })
}

test "the defaults are those that the README gives" with scenarios {
  with_logs(() => {
    write_file("wavy", csv_of(480s, 600s, time => 90.0 + time / 5.0 + 3.0 * (time / 20.0).sin()))
    expect run_command("good wavy --rows")
      == run_command("good wavy --rows --tolerance 1.0 --step 30 --window 60")
  })
}

test "nothing differs from itself, or within the tolerance" with scenarios {
  with_logs(() => {
    output = run_command(each("batch batch", "good batch --tolerance 3")).stdout
    expect output.contains("no clear difference")
    expect not output.contains("faster") and not output.contains("slower")
  })
}

test "a refused reference ends the run" with scenarios {
  with_logs(() => {
    expect run_command("uncracked good") == CommandResult { exit_code: 1, stderr: no_crack }
  })
}

test "a reference that lacks charge is refused" with scenarios {
  with_logs(() => {
    write_file("uncharged", usual_csv(steady_rise).replace("charge", ""))
    run = run_command("uncharged good")
    expect run.exit_code == 1 and run.stdout.is_empty()
    expect run.stderr.contains("uncharged is refused: charge isn't marked")
  })
}

test "a refused or unreadable batch doesn't hold up the others" with scenarios {
  with_logs(() => {
    stdout = run_command("good batch").stdout
    stderr = "{no_crack}roastcmp: absent: no such file or folder\n"
    expect run_command("good uncracked absent batch")
      == CommandResult { exit_code: 1, stdout, stderr }
  })
}

test "a quicker batch is compared after one that lacks first crack" with scenarios {
  expected = """
    Batch: quick.csv
      First crack: 6:40, 1:20 earlier than the reference
      Development: 1:40, 0:20 shorter than the reference
      Probe dropouts: none

      Charge to first crack, stretched to line up:
        reference  batch      the batch's rate of rise
        0:00-8:00  0:00-6:40  faster by 3.0°/min

      After first crack, until either roast ends:
        reference  batch      the batch's rate of rise
        8:00-9:40  6:40-8:20  faster by 3.0°/min

    """
  with_logs(() => {
    write_file("ref.csv", usual_csv(steady_rise))
    write_file("uncracked", usual_csv(steady_rise).replace("first crack", ""))
    write_file("quick.csv", csv_at(every_few(10s, 0s, 500s), 400s, time => 100.0 + time / 4.0))
    expect run_command("ref.csv uncracked quick.csv")
      == CommandResult { exit_code: 1, stdout: steady_reference + expected, stderr: no_crack }
  })
}

test "control characters in a log or its name don't reach the terminal" with scenarios {
  with_logs(() => {
    write_file("a\u{1b}b", csv_of(480s, 600s, time => 90.0 + time / 5.0))
    stdout = run_command("good a\u{1b}b").stdout
    expect stdout.contains("Batch: a") and not stdout.contains("\u{1b}")

    write_file("odd", "time,bt,event\n0,\u{1b}[2J,charge\n")
    stderr = run_command("good odd").stderr
    expect stderr.contains("isn't a temperature") and not stderr.contains("\u{1b}")
  })
}

test "a Latin-1 log that ends at first crack is compared that far" with scenarios {
  with_logs(() => {
    rows = "0,90,charge\n10,92\n20,94\n30,96\n40,98\n50,100\n60,102,fc"
    write_file("short", concat(["time,BT ", [0xb0], "C,event\n{rows}"]))
    output = run_command("good short").stdout
    expect output.contains("0:30-7:30  0:04-0:56  no clear difference")
    expect output.contains("7:30-8:00  0:56-1:00  unknown: too few readings to measure")
    expect output.ends_with("nothing to compare\n")
  })
}

test "a Latin-1 note doesn't garble a UTF-8 header" with scenarios {
  with_logs(() => {
    write_file("mixed", concat(["\u{feff}time,BT °C,event\n0,90,charge\n60,102,fc\n90,,", [0xb0]]))
    expect run_command("good mixed").exit_code == 0
  })
}

test "a wrong command line exits with 2" with scenarios {
  with_logs(() => {
    arguments = each("", "good", "good batch --step 0", "good batch --tolerance -1")
    expect run_command(arguments).exit_code == 2
  })
}

test "a step is at least 10 seconds" with scenarios {
  with_logs(() => {
    expect run_command("good batch --step 10").exit_code == 0
    run = run_command("good batch --step 9")
    expect run.exit_code == 2 and run.stdout.is_empty() and run.stderr.contains("step")
  })
}

test "--dry-end takes only a number that's over 0 and at most 900" with scenarios {
  with_logs(() => {
    for degrees in ["0.001", "900"] {
      expect run_command("good batch --dry-end {degrees}").exit_code == 0
    }

    for degrees in [" 0", " -1", " 900.01", " hot", " nan", " inf", " 1e999", "=", ""] {
      run = run_command("good batch --dry-end{degrees}")
      expect run.exit_code == 2 and run.stdout.is_empty() and run.stderr.contains("dry-end")
    }
  })
}
