// Writes the two tables that compare a phase's rates of rise.
import ./alignment { Aligned }
import ./comparison { Row }
import ./roast_log { Events }
import ./smoothing { Rate }
import ./text_table { indented_table }
import ./verdict { Stretch, Tolerance, Verdict }

// What the tables for one batch have in common.
pub data RateTables { reference: Events, batch: Events, tolerance: Tolerance }

// Has a line for each stretch.
pub fn RateTables.summary(self, rows: [Row]) -> Text {
  proved require alignment.are_consecutive(rows.map(row => row.span))

  var lines: List<List<Text>> = [["reference", "batch", "the batch's rate of rise"]]
  for stretch in verdict.stretches(rows, @tolerance) {
    lines.push(@time_cells(stretch.span) + [finding(stretch)])
  }

  indented_table(lines, [])
}

// Has a line for each row.
pub fn RateTables.details(self, rows: [Row]) -> Text {
  var lines: List<List<Text>> = [
    ["reference", "batch", "ref °/min", "batch °/min", "difference", "margin"],
  ]
  for row in rows { lines.push(@time_cells(row.span) + @rate_cells(row)) }
  indented_table(lines, [:left, :left, :right, :right, :right, :right])
}

fn RateTables.time_cells(self, span: Aligned) -> List<Text> {
  [span.reference.text_since(@reference.charge), span.batch.text_since(@batch.charge)]
}

fn RateTables.rate_cells(self, row: Row) -> List<Text> {
  :measured(rates) = row.outcome else return ["?", "?", "?", "", "unknown"]
  judged = verdict.judge(row, @tolerance)
  [
    "{rates.reference.rate}",
    "{rates.batch.rate}",
    signed(verdict.difference(rates)),
    "{verdict.margin(rates, @tolerance)}",
    if judged is :similar { "" } else { verdict_text(judged) },
  ]
}

// A small difference is shown too, since one that lasts for minutes adds up.
fn finding(stretch: Stretch) -> Text {
  words = verdict_text(stretch.verdict)
  mean = stretch.mean_difference else return words
  if stretch.verdict is :similar { return "{words} ({signed(mean)}°/min)" }
  "{words} by {mean.abs()}°/min"
}

fn verdict_text(judged: Verdict) -> Text {
  match judged {
    :faster => "faster"
    :slower => "slower"
    :similar => "no clear difference"
    :unknown(dropped) => "unknown: {why_unknown(dropped.reference, dropped.batch)}"
  }
}

table why_unknown(reference_dropped: Bool, batch_dropped: Bool) -> Str {
  true  | true  => "both probes dropped out"
  true  | false => "reference probe dropped out"
  false | true  => "batch probe dropped out"
  false | false => "too few readings to measure"
}

fn signed(rate: Rate) -> Text {
  if rate > 0 { "+{rate}" } else { "{rate}" }
}
