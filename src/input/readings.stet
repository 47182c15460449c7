// Turns a log's temperatures into readings: one for each time, with the spikes taken out.
import ../roast_log { Reading }
import ../timeline { Millis, Time, second }
import ./entries { Entry }
import ./refusal { Refusal }

// It's a hair over 10 degrees, since floats put 130.3 and 120.3 a little more than 10 apart.
const spike_height = 10.0 + 1e-9

// With a neighbor that's further off than this, the beans may really have turned.
const spike_reach: Millis = 12 * second

// Returns the readings, and the times at which one is missing. Both are in order.
pub fn find_readings(entries: [Entry]) -> (List<Reading>, List<Time>) {
  for i in 1..entries.size {
    if entries[i].time < entries[i - 1].time { fail Refusal.time_goes_back(entries[i].line) }
  }

  var readings = List<Reading>(), missing = List<Time>()
  for simultaneous in entries.chunks_by(entry => entry.time) {
    match average_reading(simultaneous) {
      some(reading) => readings.push(reading)
      none => missing.push(simultaneous[0].time)
    }
  }

  spikes = find_spikes(readings)
  readings.retain(reading => not spikes.has(reading.time))
  missing.append(spikes.keys())
  missing.sort()
  (readings, missing)
}

// Averages readings that share a time, as they do if a logger samples faster than its clock ticks.
fn average_reading(simultaneous: [Entry]) -> Reading? {
  values = simultaneous.filter_map(entry => {
    if entry.temperature is :measured(degrees) { some(degrees) } else { none }
  })

  if values.is_empty() { return none }
  Reading { time: simultaneous[0].time, degrees: values.sum() / F64(values.size) }
}

fn is_spike(before: Reading, reading: Reading, after: Reading) -> Bool {
  above = reading.degrees - max(before.degrees, after.degrees)
  below = min(before.degrees, after.degrees) - reading.degrees
  max(above, below) > spike_height
    and max(reading.time - before.time, after.time - reading.time) <= spike_reach
}

fn find_spikes(readings: [Reading]) -> Set<Time> {
  var spikes = Set<Time>()
  for i in 1..readings.size - 1 {
    if is_spike(readings[i - 1], readings[i], readings[i + 1]) { spikes.add(readings[i].time) }
  }

  spikes
}
