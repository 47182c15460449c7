// Writes the report. Every time in it is counted from its own log's charge.
import unicode
import ./alignment { Aligned }
import ./averages { Average, Averages }
import ./comparison { Phase, Resolution, Row }
import ./curve { Curve }
import ./degrees { Degrees }
import ./milestones { Milestone, Milestones }
import ./probe { Probe }
import ./roast_log { Events, RoastLog }
import ./smoothing { Rate }
import ./stages { Percent, Stages }
import ./timeline { Micros, Millis, clock, micros_per_milli, second }
import ./units
import ./verdict { Stretch, Tolerance, Verdict }

pub data Settings {
  resolution: Resolution,
  tolerance: Tolerance,
  shows_rows: Bool,
  shows_milestones: Bool = false,
  shows_averages: Bool = false,  // only along with the milestones
  dry_end: F64? = none,          // the dry-end temperature for every log, if the user gave one
}

pub fn on_reference(name: Str, reference: Curve) -> Text {
  events = reference.events()
  """
    Reference: {name}
      First crack: {clock(events.time_to_crack())} after charge
      Development: {clock(events.development())} after first crack
      Probe dropouts: {dropout_list(reference.probe)}
    {drop_warning(events)}
    """
}

pub fn on_batch(name: Str, reference: Curve, batch: Curve, settings: Settings) -> Text {
  (expected, actual) = (reference.events(), batch.events())
  var text = """
    Batch: {name}
      First crack: {timing(actual.time_to_crack(), expected.time_to_crack(), "earlier", "later")}
      Development: {timing(actual.development(), expected.development(), "shorter", "longer")}
      Probe dropouts: {dropout_list(batch.probe)}
    {drop_warning(actual)}
    """

  has_mixed_units = units.seem_mixed(reference.probe.log, batch.probe.log)
  if has_mixed_units {
    text.add("  Warning: one log seems to be in °C and the other in °F. Nothing is converted.\n")
  }

  if settings.shows_milestones {
    wanted = milestones.find(reference.probe, settings.dry_end)
    found = milestones.find(batch.probe, settings.dry_end)
    text.add("\n  Milestones:\n{milestone_table(wanted, found, has_mixed_units)}")
    text.add("\n  Stages:\n{stage_table(Stages(wanted), Stages(found))}")
    if settings.shows_averages {
      averages = average_table(
        Averages(wanted, reference.probe),
        Averages(found, batch.probe),
        has_mixed_units,
      )
      text.add("\n  Average rate of rise:\n{averages}")
    }
  }

  tables = Tables { reference: expected, batch: actual, tolerance: settings.tolerance }
  phases = [
    ("Charge to first crack, stretched to line up", alignment.before_crack(expected, actual)),
    ("After first crack, until either roast ends", alignment.after_crack(expected, actual)),
  ]
  for (heading, span) in phases {
    rows = Phase { reference, batch, span, resolution: settings.resolution }.rows()
    text.add("\n  {heading}:\n")
    if rows.is_empty() {
      text.add("    nothing to compare\n")
      continue
    }

    text.add(tables.summary(rows))
    if settings.shows_rows { text.add("\n{tables.details(rows)}") }
  }

  text
}

// The drop is never guessed from a note, since "drop gas" is an ordinary one.
fn drop_warning(events: Events) -> Str {
  if events.has_drop { return "" }
  "  Warning: no drop is marked, so the last row ends the roast. It may include cooling.\n"
}

fn timing(actual: Millis, expected: Millis, less: Str, more: Str) -> Text {
  apart = (actual - expected).abs()
  if apart < second / 2 { return "{clock(actual)}, the same as the reference" }
  "{clock(actual)}, {clock(apart)} {if actual < expected { less } else { more }} than the reference"
}

fn dropout_list(probe: Probe) -> Text {
  spans = probe.dropouts().map(span => span.text_since(probe.log.events.charge))
  if spans.is_empty() { "none" } else { spans.join(", ") }
}

table why_unknown(reference_dropped: Bool, batch_dropped: Bool) -> Str {
  true  | true  => "both probes dropped out"
  true  | false => "reference probe dropped out"
  false | true  => "batch probe dropped out"
  false | false => "too few readings to measure"
}

fn verdict_text(judged: Verdict) -> Text {
  match judged {
    :faster => "faster"
    :slower => "slower"
    :similar => "no clear difference"
    :unknown(dropped) => "unknown: {why_unknown(dropped.reference, dropped.batch)}"
  }
}

fn signed(rate: Rate) -> Text {
  if rate > 0 { "+{rate}" } else { "{rate}" }
}

// A small difference is shown too, since one that lasts for minutes adds up.
fn finding(stretch: Stretch) -> Text {
  words = verdict_text(stretch.verdict)
  mean = stretch.mean_difference else return words
  if stretch.verdict is :similar { return "{words} ({signed(mean)}°/min)" }
  "{words} by {mean.abs()}°/min"
}

fn indented_table(rows: [List<Text>], alignments: [unicode.Align]) -> Text {
  unicode.format_table(rows, alignments).lines().map(line => "    {line.trim_end()}\n").join("")
}

// What the tables for one batch have in common.
type Tables { reference: Events, batch: Events, tolerance: Tolerance }

fn Tables.time_cells(self, span: Aligned) -> List<Text> {
  [span.reference.text_since(@reference.charge), span.batch.text_since(@batch.charge)]
}

fn Tables.summary(self, rows: [Row]) -> Text {
  proved require alignment.are_consecutive(rows.map(row => row.span))

  var lines: List<List<Text>> = [["reference", "batch", "the batch's rate of rise"]]
  for stretch in verdict.stretches(rows, @tolerance) {
    lines.push(@time_cells(stretch.span) + [finding(stretch)])
  }

  indented_table(lines, [])
}

fn Tables.details(self, rows: [Row]) -> Text {
  var lines: List<List<Text>> = [
    ["reference", "batch", "ref °/min", "batch °/min", "difference", "margin"],
  ]
  for row in rows { lines.push(@time_cells(row.span) + @rate_cells(row)) }
  indented_table(lines, [:left, :left, :right, :right, :right, :right])
}

fn Tables.rate_cells(self, row: Row) -> List<Text> {
  :measured(rates) = row.outcome else return ["?", "?", "?", "", "unknown"]
  judged = verdict.judge(row, @tolerance)
  [
    "{rates.reference.rate}",
    "{rates.batch.rate}",
    signed(verdict.difference(rates)),
    "{verdict.margin(rates, @tolerance)}",
    if judged is :similar { "" } else { verdict_text(judged) },
  ]
}

// Dropping part of a millisecond never changes the nearest second, as rounding it could.
fn nearest_second(elapsed: Micros) -> Text { clock(elapsed / micros_per_milli) }

type Tenths = Decimal(1)

fn nearest_tenth<D: Decimal>(value: D) -> Text {
  tenths = Tenths.from_decimal(value, :half_up) else panic("fewer places always fit")
  "{tenths}"
}

// The cells for the reference's value, the batch's and their difference. `show` rounds each.
fn compared_cells(reference: Int?, batch: Int?, show: fn(Int) -> Text) -> List<Text> {
  cells = [reference, batch].map(value => value.map(known => show(known)) else "?")
  (some(expected), some(actual)) = (reference, batch) else return cells + ["?"]
  size = show((actual - expected).abs())
  sign = if size == show(0) { "" } else if actual > expected { "+" } else { "-" }
  cells + ["{sign}{size}"]
}

const name_and_numbers: List<unicode.Align> = [
  :left,
  :right,
  :right,
  :right,
  :right,
  :right,
  :right,
]

fn milestone_table(reference: Milestones, batch: Milestones, has_mixed_units: Bool) -> Text {
  rows: List<(Text, Milestone?, Milestone?)> = [
    ("charge", reference.charge, batch.charge),
    ("turning point", reference.turning_point, batch.turning_point),
    ("dry end", reference.dry_end, batch.dry_end),
    ("first crack", reference.first_crack, batch.first_crack),
    ("drop", reference.drop, batch.drop),
  ]
  var lines: List<List<Text>> = [
    ["milestone", "reference", "batch", "difference", "ref °", "batch °", "difference"],
  ]
  for (name, expected, actual) in rows {
    times = compared_cells(expected?.micros(), actual?.micros(), nearest_second)
    var degrees = compared_cells(expected?.degrees?.units, actual?.degrees?.units, units => {
      nearest_tenth(Degrees.units(units))
    })

    if has_mixed_units { degrees[2] = "?" }
    lines.push([name] + times + degrees)
  }

  indented_table(lines, name_and_numbers)
}

fn stage_table(reference: Stages, batch: Stages) -> Text {
  rows: List<(Text, Micros?, Micros?)> = [
    ("drying", reference.drying, batch.drying),
    ("browning", reference.browning, batch.browning),
    ("development", reference.development, batch.development),
  ]
  var lines: List<List<Text>> = [
    ["stage", "reference", "batch", "difference", "ref %", "batch %", "difference"],
  ]
  for (name, expected, actual) in rows {
    times = compared_cells(expected, actual, nearest_second)
    shares = (reference.share_of(expected)?.units, batch.share_of(actual)?.units)
    percentages = compared_cells(shares.0, shares.1, units => nearest_tenth(Percent.units(units)))
    lines.push([name] + times + percentages)
  }

  indented_table(lines, name_and_numbers)
}

fn average_table(reference: Averages, batch: Averages, has_mixed_units: Bool) -> Text {
  rows: List<(Text, Average?, Average?)> = [
    ("turning point to dry end", reference.to_dry_end, batch.to_dry_end),
    ("dry end to first crack", reference.to_first_crack, batch.to_first_crack),
    ("first crack to drop", reference.to_drop, batch.to_drop),
  ]
  var lines: List<List<Text>> = [["span", "ref °/min", "batch °/min", "difference"]]
  for (name, expected, actual) in rows {
    var rates = compared_cells(expected?.units, actual?.units, units => {
      nearest_tenth(Average.units(units))
    })

    if has_mixed_units { rates[2] = "?" }
    lines.push([name] + rates)
  }

  indented_table(lines, name_and_numbers)
}
