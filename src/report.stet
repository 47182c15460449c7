// Writes the report. Every time in it is counted from its own log's charge.
import ./alignment { Aligned }
import ./comparison { Phase, Resolution }
import ./curve { Curve }
import ./milestone_tables { MilestoneSettings }
import ./probe { Probe }
import ./rate_tables { RateTables }
import ./roast_log { Events }
import ./timeline { Millis, clock, second }
import ./units
import ./verdict { Tolerance }

pub data Settings {
  resolution: Resolution,
  tolerance: Tolerance,
  shows_rows: Bool,
  milestones: MilestoneSettings? = none,  // none leaves their tables out
}

pub fn on_reference(name: Str, reference: Curve) -> Text {
  events = reference.events()
  """
    Reference: {name}
      First crack: {clock(events.time_to_crack())} after charge
      Development: {clock(events.development())} after first crack
      Probe dropouts: {dropout_list(reference.probe)}
    {drop_warning(events)}
    """
}

pub fn on_batch(name: Str, reference: Curve, batch: Curve, settings: Settings) -> Text {
  (expected, actual) = (reference.events(), batch.events())
  has_mixed_units = units.seem_mixed(reference.probe.log, batch.probe.log)
  var text = opening_lines(name, expected, batch) + unit_warning(has_mixed_units)
  if settings.milestones is some(wanted) {
    text.add(milestone_tables.write(reference.probe, batch.probe, wanted, has_mixed_units))
  }

  text.add("\n  Charge to first crack, stretched to line up:\n")
  text.add(on_phase(reference, batch, alignment.before_crack(expected, actual), settings))
  text.add("\n  After first crack, until either roast ends:\n")
  text.add(on_phase(reference, batch, alignment.after_crack(expected, actual), settings))
  text
}

fn opening_lines(name: Str, expected: Events, batch: Curve) -> Text {
  actual = batch.events()
  """
    Batch: {name}
      First crack: {timing(actual.time_to_crack(), expected.time_to_crack(), "earlier", "later")}
      Development: {timing(actual.development(), expected.development(), "shorter", "longer")}
      Probe dropouts: {dropout_list(batch.probe)}
    {drop_warning(actual)}
    """
}

fn on_phase(reference: Curve, batch: Curve, span: Aligned, settings: Settings) -> Text {
  rows = Phase { reference, batch, span, resolution: settings.resolution }.rows()
  if rows.is_empty() { return "    nothing to compare\n" }

  tables = RateTables {
    reference: reference.events(),
    batch: batch.events(),
    tolerance: settings.tolerance,
  }

  summary = tables.summary(rows)
  if settings.shows_rows { "{summary}\n{tables.details(rows)}" } else { summary }
}

fn unit_warning(has_mixed_units: Bool) -> Str {
  if not has_mixed_units { return "" }
  "  Warning: one log seems to be in °C and the other in °F. Nothing is converted.\n"
}

// The drop is never guessed from a note, since "drop gas" is an ordinary one.
fn drop_warning(events: Events) -> Str {
  if events.has_drop { return "" }
  "  Warning: no drop is marked, so the last row ends the roast. It may include cooling.\n"
}

fn timing(actual: Millis, expected: Millis, less: Str, more: Str) -> Text {
  apart = (actual - expected).abs()
  if apart < second / 2 { return "{clock(actual)}, the same as the reference" }
  "{clock(actual)}, {clock(apart)} {if actual < expected { less } else { more }} than the reference"
}

fn dropout_list(probe: Probe) -> Text {
  spans = probe.dropouts().map(span => span.text_since(probe.log.events.charge))
  if spans.is_empty() { "none" } else { spans.join(", ") }
}
