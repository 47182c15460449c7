// Reads a roast log from CSV, or says why it's refused.
import csv
import unicode
import ./timeline { Millis, Span, Time, second }

pub data Reading { time: Time, degrees: F64 }

pub data Events {
  charge: Time,
  dry_end: Time? = none,  // only if it's marked
  first_crack: Time,
  end: Time,  // the drop, or the last row's time in a log that doesn't mark one
  has_drop: Bool = false,
} where charge < first_crack <= end, if dry_end is some(time) { charge < time < first_crack }

pub fn Events.roast(self) -> Span { Span { start: @charge, end: @end } }

pub fn Events.time_to_crack(self) -> Millis { @first_crack - @charge }

// How long the roast went on after first crack.
pub fn Events.development(self) -> Millis { @end - @first_crack }

// Dry end doesn't count, since marking it mustn't change any rate.
pub spec fn Events.any_between(self, earlier: Millis, later: Millis) -> Bool {
  earlier < @charge < later or earlier < @first_crack < later or earlier < @end < later
}

pub spec fn Events.dip_is_missed_between(self, earlier: Millis, later: Millis) -> Bool {
  later - earlier > 12_000 and earlier < @charge + 120_000
}

pub data RoastLog {
  events: Events,
  readings: List<Reading>,
  missing: List<Time>,      // when the probe was read and gave no temperature, or a spike
  bare_labels: List<Time>,  // when an event or a note was written beside an empty temperature
}
  where every i in 1..readings.size { readings[i - 1].time < readings[i].time },
    missing.is_sorted(),
    bare_labels.is_sorted()

// Both ends of the span are included.
pub fn RoastLog.readings_in(self, span: Span) -> [Reading] {
  rest = @readings[@readings.partition_point(reading => reading.time < span.start)..]
  rest[..rest.partition_point(reading => reading.time <= span.end)]
}

// In both tables, `spellings` has the accepted names as `name_key` gives them.
pub table Event | title: Str    | spellings: Str {
  charge        | "charge"      | "charge"
  dry_end       | "dry end"     | "dryend drye yellow"
  first_crack   | "first crack" | "firstcrack firstcrackstart 1stcrack fc fcs fcstart"
  drop          | "drop"        | "drop"
}

pub table Column | spellings: Str {
  time           | "time times timesec timeseconds timemmss seconds"
  temperature    | "temperature temp beantemperature beantemp bt"
  event          | "event events"
}

pub type Refusal =
  | not_csv(csv.ParseError)
  | no_column(Column)
  | repeated_column(Column)
  | extra_cells(line: Int)
  | bad_time(line: Int, cell: Text)
  | bad_temperature(line: Int, cell: Text)
  | time_goes_back(line: Int)
  | repeated_event(line: Int, event: Event)
  | no_events
  | no_event(Event)
  | crack_not_after_charge
  | drop_before_crack

pub fn Refusal.explanation(self) -> Text {
  match self {
    :not_csv(error) => "it isn't valid CSV: {error}"
    :no_column(column) =>
      "its first row names no {column.name} column. Expected a header like time,temperature,event"
    :repeated_column(column) => "it has more than one {column.name} column"
    :extra_cells(line) => "line {line} has more cells than the header"
    :bad_time(line, cell) => "line {line}: '{cell}' isn't a time. Expected seconds, m:ss or h:mm:ss"
    :bad_temperature(line, cell) =>
      "line {line}: '{cell}' isn't a temperature. Leave the cell empty if the reading is missing"
    :time_goes_back(line) => "line {line}: the time is earlier than that of the reading above it"
    :repeated_event(line, event) => "line {line}: {event.title} is already marked at another time"
    :no_events => "neither charge nor first crack is marked, so it can't be lined up. "
      + "Write 'charge' and 'first crack' in the event column, at the times they happened"
    :no_event(event) => "{event.title} isn't marked, so it can't be lined up. "
      + "Write '{event.title}' in the event column, at the time it happened"
    :crack_not_after_charge => "first crack has to come after charge"
    :drop_before_crack => "drop is marked before first crack"
  }
}

// People type the letter º for a degree sign, and the symbol ∆ for the letter delta.
fn counts_in_name(c: Char) -> Bool {
  c == '∆' or (c != 'º' and (unicode.is_letter(c) or unicode.is_digit(c)))
}

// Ignores case, spaces and punctuation, so that "First Crack" and "first_crack" are one name.
fn name_key(name: Str) -> Text {
  var key = ""
  for c in name.chars {
    if counts_in_name(c) { key.push_char(c.lower_ascii()) }
  }

  key
}

fn Column.is_named(self, heading: Str) -> Bool {
  key = name_key(heading)
  has_unit = self is :temperature and (key.ends_with("c") or key.ends_with("f"))
  @spellings.words().has(key.first_bytes(if has_unit { key.size - 1 } else { key.size }))
}

fn Column.find_in(self, header: [Text]) -> Int {
  if header.count(heading => @is_named(heading)) > 1 { fail Refusal.repeated_column(self) }
  header.find_where(heading => @is_named(heading)) else fail Refusal.no_column(self)
}

type Temperature = measured(F64) | empty | probe_fault

// Loggers write a number such as -1, 0 or 9999 for an unplugged probe. Beans in a roaster are never
// outside this range, in Celsius or in Fahrenheit.
pub fn is_plausible(degrees: F64) -> Bool { 0.0 < degrees <= 900.0 }

fn parse_temperature(cell: Str) -> Temperature? {
  if cell.is_empty() { return :empty }
  if "- -- ? na n/a nan null".words().has(cell.lower_ascii()) { return :probe_fault }
  degrees = try cell.replace(",", ".").to_float()
  if is_plausible(degrees) { :measured(degrees) } else { :probe_fault }
}

// `label` is the event cell as `name_key` gives it, or none if that cell is blank.
type Entry { line: Int, time: Time, temperature: Temperature, label: Text? }

// An event or a note beside an empty temperature only says when something happened, so it may be
// anywhere in the file.
fn Entry.is_bare_label(self) -> Bool { @temperature is :empty and @label is not none }

// A row may leave off its last cells.
fn cell_at(row: [Text], index: Int) -> Str {
  if index < row.size { row[index].trim() } else { "" }
}

fn has_every_column(text: Str, separator: csv.Separator) -> Bool {
  var reader = csv.reader(text, separator)
  has_header = reader.next() catch _ { false }
  has_header and Column.all.all(column => reader.row.any(heading => column.is_named(heading)))
}

// The header decides, since the punctuation in notes could sway a guess from the rows. If no
// separator suits it, the guess only chooses why the log is refused.
fn find_separator(text: Str) -> csv.Separator {
  separators: [csv.Separator; 4] = [',', ';', '\t', '|']
  separators.first_where(separator => has_every_column(text, separator))
    else csv.guess_separator(text)
}

fn read_entries(text: Str) -> List<Entry> {
  var reader = csv.reader(text, find_separator(text))
  if not reader.next() { fail Refusal.no_column(:time) }
  column_count = reader.row.size
  time_at = Column.time.find_in(reader.row)
  temperature_at = Column.temperature.find_in(reader.row)
  event_at = Column.event.find_in(reader.row)

  var entries = List<Entry>()
  while reader.next() {
    row = reader.row
    line = reader.line
    last_filled = row.find_last_where(cell => not cell.is_blank()) else continue
    if last_filled >= column_count { fail Refusal.extra_cells(line) }
    time = timeline.parse_time(cell_at(row, time_at).replace(",", "."))
      else fail Refusal.bad_time(line, cell_at(row, time_at))
    temperature = parse_temperature(cell_at(row, temperature_at))
      else fail Refusal.bad_temperature(line, cell_at(row, temperature_at))
    event = cell_at(row, event_at)
    label: Text? = if event.is_blank() { none } else { name_key(event) }
    entries.push(Entry { line, time, temperature, label })
  }

  entries
}

fn Entry.marks(self, event: Event) -> Bool {
  @label is some(key) and event.spellings.words().has(key)
}

spec fn is_marked(event: Event, entries: [Entry]) -> Bool {
  any entry in entries { entry.marks(event) }
}

// Any two marks are in the order of their events, and marks of the same event agree.
spec fn marks_make_sense(entries: [Entry]) -> Bool {
  every a in entries {
    every b in entries {
      (not (a.marks(:charge) and b.marks(:charge)) or a.time == b.time)
        and (not (a.marks(:first_crack) and b.marks(:first_crack)) or a.time == b.time)
        and (not (a.marks(:drop) and b.marks(:drop)) or a.time == b.time)
        and (not (a.marks(:charge) and b.marks(:first_crack)) or a.time < b.time)
        and (not (a.marks(:first_crack) and b.marks(:drop)) or a.time <= b.time)
    }
  }
}

fn time_of(event: Event, entries: [Entry]) -> Time? {
  claim if succeeds {
    (result is none) == not entries.any(entry => entry.marks(event))
  }

  claim if succeeds {
    every entry in entries {
      if entry.marks(event) { result == entry.time }
    }
  }

  first = try entries.first_where(entry => entry.marks(event))
  if entries.first_where(entry => entry.marks(event) and entry.time != first.time) is some(other) {
    fail Refusal.repeated_event(other.line, event)
  }

  first.time
}

fn earliest_dry_end(entries: [Entry], charge: Time, first_crack: Time) -> Time? {
  marked = entries.filter(entry => charge < entry.time < first_crack and entry.marks(:dry_end))
  marked.min_by(entry => entry.time)?.time
}

fn find_events(entries: [Entry]) -> Events {
  // A log that lacks either event is refused.
  claim if not entries.any(entry => entry.marks(:charge)) { fails }
  claim if not entries.any(entry => entry.marks(:first_crack)) { fails }

  // A log whose marks make sense is refused only for the event that it lacks.
  spec has_charge = is_marked(:charge, entries)
  spec has_crack = is_marked(:first_crack, entries)
  claim succeeds == (has_charge and has_crack and marks_make_sense(entries))
  claim if marks_make_sense(entries) and not has_charge {
    if has_crack { fails :no_event(:charge) } else { fails :no_events }
  }

  claim if marks_make_sense(entries) and has_charge and not has_crack {
    fails :no_event(:first_crack)
  }

  // Each event is exactly where the log marks it.
  claim if succeeds {
    every entry in entries {
      if entry.marks(:charge) { result.charge == entry.time }
    }
  }

  claim if succeeds {
    every entry in entries {
      if entry.marks(:first_crack) { result.first_crack == entry.time }
    }
  }

  // Dry end is the earliest of its marks that's strictly between charge and first crack.
  claim if succeeds and result.dry_end is some(time) {
    any entry in entries { entry.marks(:dry_end) and entry.time == time }
  }

  claim if succeeds {
    every entry in entries {
      if entry.marks(:dry_end) and result.charge < entry.time < result.first_crack {
        result.dry_end is some(time) and time <= entry.time
      }
    }
  }

  // The roast ends at its drop, or else at the latest row.
  claim if succeeds { result.has_drop == is_marked(:drop, entries) }
  claim if succeeds {
    if is_marked(:drop, entries) {
      every entry in entries {
        if entry.marks(:drop) { result.end == entry.time }
      }
    } else {
      (any entry in entries { result.end == entry.time })
        and every entry in entries { entry.time <= result.end }
    }
  }

  (charge, first_crack) = match (time_of(:charge, entries), time_of(:first_crack, entries)) {
    (some(charged), some(cracked)) => (charged, cracked)
    (none, none) => fail Refusal.no_events
    (none, _) => fail Refusal.no_event(:charge)
    (_, none) => fail Refusal.no_event(:first_crack)
  }

  if first_crack <= charge { fail Refusal.crack_not_after_charge }

  latest = entries.max_by(entry => entry.time) else panic("the events came from entries")
  drop = time_of(:drop, entries)
  end = drop else latest.time
  if end < first_crack { fail Refusal.drop_before_crack }

  dry_end = earliest_dry_end(entries, charge, first_crack)
  Events { charge, dry_end, first_crack, end, has_drop: drop is not none }
}

// Averages readings that share a time, as they do if a logger samples faster than its clock ticks.
fn average_reading(simultaneous: [Entry]) -> Reading? {
  values = simultaneous.filter_map(entry => {
    if entry.temperature is :measured(degrees) { some(degrees) } else { none }
  })

  if values.is_empty() { return none }
  Reading { time: simultaneous[0].time, degrees: values.sum() / F64(values.size) }
}

// It's a hair over 10 degrees, since floats put 130.3 and 120.3 a little more than 10 apart.
const spike_height = 10.0 + 1e-9

// With a neighbor that's further off than this, the beans may really have turned.
const spike_reach: Millis = 12 * second

fn is_spike(before: Reading, reading: Reading, after: Reading) -> Bool {
  above = reading.degrees - max(before.degrees, after.degrees)
  below = min(before.degrees, after.degrees) - reading.degrees
  max(above, below) > spike_height
    and max(reading.time - before.time, after.time - reading.time) <= spike_reach
}

fn find_spikes(readings: [Reading]) -> Set<Time> {
  var spikes = Set<Time>()
  for i in 1..readings.size - 1 {
    if is_spike(readings[i - 1], readings[i], readings[i + 1]) { spikes.add(readings[i].time) }
  }

  spikes
}

pub fn parse(text: Str) -> RoastLog fails Refusal {
  // Nothing that's done to the readings moves an event, or lets a log through without one.
  claim if succeeds {
    read_entries(text) returns entries
      and find_events(entries) returns events
      and result.events == events
  }

  var entries = read_entries(text) catch csv.ParseError(error) { fail Refusal.not_csv(error) }
  events = find_events(entries)
  bare_labels = entries.filter(entry => entry.is_bare_label()).map(entry => entry.time).sorted()

  entries.retain(entry => not entry.is_bare_label())
  for i in 1..entries.size {
    if entries[i].time < entries[i - 1].time { fail Refusal.time_goes_back(entries[i].line) }
  }

  var readings = List<Reading>(), missing = List<Time>()
  for simultaneous in entries.chunks_by(entry => entry.time) {
    match average_reading(simultaneous) {
      some(reading) => readings.push(reading)
      none => missing.push(simultaneous[0].time)
    }
  }

  spikes = find_spikes(readings)
  readings.retain(reading => not spikes.has(reading.time))
  missing.append(spikes.keys())
  missing.sort()
  RoastLog { events, readings, missing, bare_labels }
}
