// Why a log is refused, in words for whoever wrote it.
import csv
import ./names { Column, Event }

pub type Refusal =
  | not_csv(csv.ParseError)
  | no_column(Column)
  | repeated_column(Column)
  | extra_cells(line: Int)
  | bad_time(line: Int, cell: Text)
  | bad_temperature(line: Int, cell: Text)
  | time_goes_back(line: Int)
  | repeated_event(line: Int, event: Event)
  | no_events
  | no_event(Event)
  | crack_not_after_charge
  | drop_before_crack

pub fn Refusal.explanation(self) -> Text {
  match self {
    :not_csv(error) => "it isn't valid CSV: {error}"
    :no_column(column) =>
      "its first row names no {column.name} column. Expected a header like time,temperature,event"
    :repeated_column(column) => "it has more than one {column.name} column"
    :extra_cells(line) => "line {line} has more cells than the header"
    :bad_time(line, cell) => "line {line}: '{cell}' isn't a time. Expected seconds, m:ss or h:mm:ss"
    :bad_temperature(line, cell) =>
      "line {line}: '{cell}' isn't a temperature. Leave the cell empty if the reading is missing"
    :time_goes_back(line) => "line {line}: the time is earlier than that of the reading above it"
    :repeated_event(line, event) => "line {line}: {event.title} is already marked at another time"
    :no_events => "neither charge nor first crack is marked, so it can't be lined up. "
      + "Write 'charge' and 'first crack' in the event column, at the times they happened"
    :no_event(event) => "{event.title} isn't marked, so it can't be lined up. "
      + "Write '{event.title}' in the event column, at the time it happened"
    :crack_not_after_charge => "first crack has to come after charge"
    :drop_before_crack => "drop is marked before first crack"
  }
}
