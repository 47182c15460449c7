// Reads the rows of a log's CSV text.
import csv
import ../roast_log { is_plausible }
import ../timeline { Time }
import ./names { Column, Event, name_key }
import ./refusal { Refusal }

pub type Temperature = measured(F64) | empty | probe_fault

// One row. `label` is the event cell as `name_key` gives it, or none if that cell is blank.
pub data Entry { line: Int, time: Time, temperature: Temperature, label: Text? }

pub fn Entry.marks(self, event: Event) -> Bool {
  @label is some(key) and event.spellings.words().has(key)
}

// An event or a note beside an empty temperature only says when something happened, so it may be
// anywhere in the file.
pub fn Entry.is_bare_label(self) -> Bool { @temperature is :empty and @label is not none }

pub fn read_entries(text: Str) -> List<Entry> {
  var reader = csv.reader(text, find_separator(text))
  if not reader.next() { fail Refusal.no_column(:time) }
  column_count = reader.row.size
  time_at = find_column(:time, reader.row)
  temperature_at = find_column(:temperature, reader.row)
  event_at = find_column(:event, reader.row)

  var entries = List<Entry>()
  while reader.next() {
    row = reader.row
    line = reader.line
    last_filled = row.find_last_where(cell => not cell.is_blank()) else continue
    if last_filled >= column_count { fail Refusal.extra_cells(line) }
    time = timeline.parse_time(cell_at(row, time_at).replace(",", "."))
      else fail Refusal.bad_time(line, cell_at(row, time_at))
    temperature = parse_temperature(cell_at(row, temperature_at))
      else fail Refusal.bad_temperature(line, cell_at(row, temperature_at))
    event = cell_at(row, event_at)
    label: Text? = if event.is_blank() { none } else { name_key(event) }
    entries.push(Entry { line, time, temperature, label })
  }

  entries
}

// The header decides, since the punctuation in notes could sway a guess from the rows. If no
// separator suits it, the guess only chooses why the log is refused.
fn find_separator(text: Str) -> csv.Separator {
  separators: [csv.Separator; 4] = [',', ';', '\t', '|']
  separators.first_where(separator => has_every_column(text, separator))
    else csv.guess_separator(text)
}

fn has_every_column(text: Str, separator: csv.Separator) -> Bool {
  var reader = csv.reader(text, separator)
  has_header = reader.next() catch _ { false }
  has_header and Column.all.all(column => reader.row.any(heading => column.is_named(heading)))
}

fn find_column(column: Column, header: [Text]) -> Int {
  if header.count(heading => column.is_named(heading)) > 1 { fail Refusal.repeated_column(column) }
  header.find_where(heading => column.is_named(heading)) else fail Refusal.no_column(column)
}

// A row may leave off its last cells.
fn cell_at(row: [Text], index: Int) -> Str {
  if index < row.size { row[index].trim() } else { "" }
}

fn parse_temperature(cell: Str) -> Temperature? {
  if cell.is_empty() { return :empty }
  if "- -- ? na n/a nan null".words().has(cell.lower_ascii()) { return :probe_fault }
  degrees = try cell.replace(",", ".").to_float()
  if is_plausible(degrees) { :measured(degrees) } else { :probe_fault }
}
