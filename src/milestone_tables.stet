// Writes the tables that set two logs' milestones, stages and averages side by side.
import unicode
import ./averages { Average, Averages }
import ./degrees { Degrees }
import ./milestones { Milestone, Milestones }
import ./probe { Probe }
import ./stages { Percent, Stages }
import ./text_table { indented_table }
import ./timeline { Micros, clock, micros_per_milli }

// `dry_end` is the dry-end temperature for every log, if the user gave one.
pub data MilestoneSettings { dry_end: F64? = none, shows_averages: Bool = false }

// Each quantity in a table takes three columns: the reference's, the batch's and their difference.
table Quantity | reference_heading: Str | batch_heading: Str | is_in_degrees: Bool {
  time         | "reference"            | "batch"            | false
  temperature  | "ref °"                | "batch °"          | true
  share        | "ref %"                | "batch %"          | false
  average      | "ref °/min"            | "batch °/min"      | true
}

// One log's side of a line. It has a value for each quantity, in the smallest unit of its type.
data Line { name: Text, values: List<Int?> }

data Layout { title: Text, first_heading: Text, quantities: List<Quantity> }

const milestone_layout = Layout {
  title: "Milestones",
  first_heading: "milestone",
  quantities: [:time, :temperature],
}

const stage_layout = Layout { title: "Stages", first_heading: "stage", quantities: [:time, :share] }

const average_layout = Layout {
  title: "Average rate of rise",
  first_heading: "span",
  quantities: [:average],
}

pub fn write(
  reference: Probe,
  batch: Probe,
  settings: MilestoneSettings,
  has_mixed_units: Bool,
) -> Text {
  (wanted, found) =
    (milestones.find(reference, settings.dry_end), milestones.find(batch, settings.dry_end))
  text = milestone_layout.write(milestone_lines(wanted), milestone_lines(found), has_mixed_units)
    + stage_layout.write(stage_lines(wanted), stage_lines(found), has_mixed_units)
  if not settings.shows_averages { return text }

  (expected, actual) = (average_lines(wanted, reference), average_lines(found, batch))
  text + average_layout.write(expected, actual, has_mixed_units)
}

fn milestone_lines(found: Milestones) -> List<Line> {
  named: List<(Text, Milestone?)> = [
    ("charge", found.charge),
    ("turning point", found.turning_point),
    ("dry end", found.dry_end),
    ("first crack", found.first_crack),
    ("drop", found.drop),
  ]
  named.map(((name, at)) => Line { name, values: [at?.micros(), at?.degrees?.units] })
}

fn stage_lines(found: Milestones) -> List<Line> {
  stages = Stages(found)
  named: List<(Text, Micros?)> = [
    ("drying", stages.drying),
    ("browning", stages.browning),
    ("development", stages.development),
  ]
  named.map(((name, length)) => Line { name, values: [length, stages.share_of(length)?.units] })
}

fn average_lines(found: Milestones, probe: Probe) -> List<Line> {
  averages = Averages(found, probe)
  named: List<(Text, Average?)> = [
    ("turning point to dry end", averages.to_dry_end),
    ("dry end to first crack", averages.to_first_crack),
    ("first crack to drop", averages.to_drop),
  ]
  named.map(((name, average)) => Line { name, values: [average?.units] })
}

fn Layout.write(self, reference: [Line], batch: [Line], has_mixed_units: Bool) -> Text {
  var headings: List<Text> = [@first_heading]
  for quantity in @quantities {
    headings.append([quantity.reference_heading, quantity.batch_heading, "difference"])
  }

  var rows: List<List<Text>> = [headings]
  for at, line in reference {
    var cells: List<Text> = [line.name]
    for i, quantity in @quantities {
      cells.append(quantity.cells(line.values[i], batch[at].values[i], has_mixed_units))
    }

    rows.push(cells)
  }

  alignments = List.filled_by(headings.size, i => if i == 0 { unicode.Align.left } else { :right })
  "\n  {@title}:\n{indented_table(rows, alignments)}"
}

// The cells for the reference's value, the batch's and their difference.
fn Quantity.cells(self, reference: Int?, batch: Int?, has_mixed_units: Bool) -> List<Text> {
  cells = [reference, batch].map(value => value.map(known => @rounded(known)) else "?")
  (some(expected), some(actual)) = (reference, batch) else return cells + ["?"]
  if has_mixed_units and @is_in_degrees { return cells + ["?"] }

  size = @rounded((actual - expected).abs())
  sign = if size == @rounded(0) { "" } else if actual > expected { "+" } else { "-" }
  cells + ["{sign}{size}"]
}

fn Quantity.rounded(self, units: Int) -> Text {
  match self {
    :time => nearest_second(units)
    :temperature => nearest_tenth(Degrees.units(units))
    :share => nearest_tenth(Percent.units(units))
    :average => nearest_tenth(Average.units(units))
  }
}

// Dropping part of a millisecond never changes the nearest second, as rounding it could.
fn nearest_second(elapsed: Micros) -> Text { clock(elapsed / micros_per_milli) }

type Tenths = Decimal(1)

fn nearest_tenth<D: Decimal>(value: D) -> Text {
  tenths = Tenths.from_decimal(value, :half_up) else panic("fewer places always fit")
  "{tenths}"
}
