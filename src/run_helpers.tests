// Compares logs for the other tests: in rows, in a report, or by the real command.
import server/scenarios { run_command, write_file }
import ./alignment { Aligned }
import ./comparison { Phase, Resolution, Row }
import ./curve { Curve }
import ./helpers { csv_of }
import ./main
import ./milestone_tables { MilestoneSettings }
import ./report { Settings }
import ./timeline { second }
import ./verdict { Verdict }

// Has the command's default window, and its default step unless one is given.
pub fn rows_in(span: Aligned, reference: Curve, batch: Curve, step: Duration = 30s) -> List<Row> {
  resolution = Resolution { step: step.ms(), window: 60 * second }
  Phase { reference, batch, span, resolution }.rows()
}

pub fn rows_before_crack(reference: Curve, batch: Curve, step: Duration = 30s) -> List<Row> {
  rows_in(alignment.before_crack(reference.events(), batch.events()), reference, batch, step)
}

// The verdicts up to first crack, with the default tolerance.
pub fn verdicts(reference: Curve, batch: Curve, step: Duration = 30s) -> List<Verdict> {
  rows_before_crack(reference, batch, step).map(row => verdict.judge(row, 1.0))
}

// Its rows and windows are short, so that a short log has several.
pub fn batch_report(
  reference: Curve,
  batch: Curve,
  milestones: MilestoneSettings? = none,
  shows_rows: Bool = true,
) -> Text {
  resolution = Resolution { step: 10 * second, window: 20 * second }
  settings = Settings { resolution, tolerance: 1.0, shows_rows, milestones }
  report.on_batch("b", reference, batch, settings)
}

pub fn whole_report(reference: Curve, batch: Curve, shows_rows: Bool = true) -> Text {
  report.on_reference("a", reference) + batch_report(reference, batch, none, shows_rows)
}

// Runs the scene on a simulated machine that has the real command, and three logs. "good" gains 12
// degrees a minute throughout. "batch" gains 9 until its first crack, and then 15, and misses one
// reading. "uncracked" lacks first crack.
pub fn with_logs(scene: fn()) {
  good = csv_of(480s, 600s, time => 90.0 + time / 5.0)
  batch = csv_of(600s, 690s, time => {
    if time == 300.0 { none } else { 90.0 + time * 0.15 + max(time - 600.0, 0.0) * 0.1 }
  })

  uncracked = "time,temperature,event\n0,90,charge\n1,91,\n"
  files: [(Str, [u8])] = [("good", good), ("batch", batch), ("uncracked", uncracked)]
  scenarios.run(main.main, autostart: false, files: files, scene)
}

// How a report starts if the reference is ref.csv, and has no dropouts.
pub const steady_reference = """
  Reference: ref.csv
    First crack: 8:00 after charge
    Development: 2:00 after first crack
    Probe dropouts: none


  """

pub const no_drop =
  "  Warning: no drop is marked, so the last row ends the roast. It may include cooling.\n"

// Runs the command on two logs, which it leaves in the files "a" and "b", and returns the report.
fn report_on(reference: Str, batch: Str, options: Str) -> Text {
  write_file("a", reference)
  write_file("b", batch)
  run = run_command("a b {options}".trim_end())
  expect run.exit_code == 0 and run.stderr.is_empty()
  run.stdout
}

fn single_spaced(line: Str) -> Text { line.words().list().join(" ") }

// Compares two logs, and returns both lists of dropouts and each stretch.
pub fn findings(reference: Str, batch: Str, options: Str = "") -> List<Text> {
  report_on(reference, batch, options)
    .lines()
    .map(line => single_spaced(line))
    .filter(line => line.starts_with("Probe") or (line.size > 0 and line[0].is_digit()))
}

// Compares two logs, and returns the lines of the tables that --milestones adds.
pub fn milestone_lines(reference: Str, batch: Str, options: Str = "--milestones") -> List<Text> {
  report_on(reference, batch, options)
    .cut_text("Charge to first crack").0
    .lines()
    .filter(line => line.starts_with("    ") and not line.contains("reference"))
    .map(line => single_spaced(line))
}

// Compares two logs, and returns the numbers in each line of the table of averages.
pub fn average_cells(reference: Str, batch: Str, options: Str = "--averages") -> List<Text> {
  milestone_lines(reference, batch, options)
    .filter(line => line.contains(" to "))
    .map(line => line.words().list().last_items(3).join(" "))
}
