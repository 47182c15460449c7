// The command line, the files and the exit codes. No other module uses a port.
import cli
import io
import printf
import ./comparison { Resolution }
import ./curve { Curve }
import ./input/log_file
import ./milestone_tables { MilestoneSettings }
import ./report
import ./roast_log
import ./timeline { second }
import ./verdict { Tolerance }

const exit_refused: u8 = 1

// This leaves a row long enough to measure in a batch that's twice as quick as the reference.
type Seconds = Int where 10 <= it <= 3600

type DryEnd = F64 where roast_log.is_plausible(it), "must be over 0 and at most 900"

// Lines up roast logs at charge and first crack, and reports where each BATCH heated faster or
// slower than REFERENCE. A log is a CSV file with the columns time, temperature and event, in which
// the events "charge" and "first crack" are marked.
data Options {
  reference: cli.File,
  batches: Batches,
  tolerance: Tolerance = 1.0,  // ignore differences of up to this many degrees per minute
  step: Seconds = 30,          // compare the roasts in rows this long
  window: Seconds = 60,        // smooth over this long, and at least over a row
  rows: Bool,                  // also list both rates of rise for each row
  milestones: Bool,            // also compare the milestones and stages of each roast
  dry_end: DryEnd?,            // put an unmarked dry end at this temperature; implies --milestones
  averages: Bool,              // also compare average rates of rise; implies --milestones
}

type Batches = List<cli.File> where it.size > 0

Options is cli.Cli {
  reference as "REFERENCE",
  batches as "BATCH",
  tolerance as "--tolerance RATE",
  step as "--step SECONDS",
  window as "--window SECONDS",
  dry_end as "--dry-end DEGREES"
}

fn Options.settings(self) -> report.Settings {
  shows_milestones = @milestones or @averages or @dry_end is not none
  milestones = MilestoneSettings { dry_end: @dry_end, shows_averages: @averages }
  report.Settings {
    resolution: Resolution { step: @step * second, window: @window * second },
    tolerance: @tolerance,
    shows_rows: @rows,
    milestones: if shows_milestones { milestones } else { none },
  }
}

fn complain(message: Str) {
  io.print_error("roastcmp: {printf.replace_control_chars(message)}")
}

// A spreadsheet on Windows writes a degree sign as Latin-1 does. Lines are decoded separately, so
// that one such note doesn't garble a header that's in UTF-8.
fn decode(bytes: [u8]) -> Text {
  var text = ""
  for line in bytes.split('\n') {
    if line.utf8() is some(valid) { text.add(valid) } else { text.add(Text.from_latin1(line)) }
    text.push('\n')
  }

  text
}

// Explains on standard error why a file can't be used, and then returns none.
fn load(file: cli.File) -> Curve? {
  bytes = io.read(file.path()) catch e {
    complain("{e.unquoted()}")
    return none
  }

  log = log_file.parse(decode(bytes)) catch refusal {
    complain("{file.text()} is refused: {refusal.explanation()}")
    return none
  }

  Curve(log)
}

fn shown_name(file: cli.File) -> Text { printf.replace_control_chars(file.text()) }

pub fn main() -> u8 {
  options = cli.read<Options>("roastcmp") catch e { return cli.report(e) }
  settings = options.settings()
  reference = load(options.reference) else return exit_refused
  Console.print(report.on_reference(shown_name(options.reference), reference).trim_end())

  var exit_code: u8 = 0
  for file in options.batches {
    batch = load(file) else {
      exit_code = exit_refused
      continue
    }

    text = report.on_batch(shown_name(file), reference, batch, settings)
    Console.print("\n{text.trim_end()}")
  }

  exit_code
}
