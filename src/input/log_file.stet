// Reads a roast log from CSV, or says why it's refused. The rest of this folder has the steps.
import csv
import ../roast_log { RoastLog }
import ./entries { read_entries }
import ./events { find_events }
import ./readings { find_readings }
import ./refusal { Refusal }

pub fn parse(text: Str) -> RoastLog fails Refusal {
  // Nothing that's done to the readings moves an event, or lets a log through without one.
  claim if succeeds {
    read_entries(text) returns entries
      and find_events(entries) returns events
      and result.events == events
  }

  var entries = read_entries(text) catch csv.ParseError(error) { fail Refusal.not_csv(error) }
  events = find_events(entries)
  bare_labels = entries.filter(entry => entry.is_bare_label()).map(entry => entry.time).sorted()

  entries.retain(entry => not entry.is_bare_label())
  (readings, missing) = find_readings(entries)
  RoastLog { events, readings, missing, bare_labels }
}
