// What a roast's log holds, once it has been read.
import ./timeline { Millis, Span, Time }

pub data Reading { time: Time, degrees: F64 }

pub data Events {
  charge: Time,
  dry_end: Time? = none,  // only if it's marked
  first_crack: Time,
  end: Time,  // the drop, or the last row's time in a log that doesn't mark one
  has_drop: Bool = false,
} where charge < first_crack <= end, if dry_end is some(time) { charge < time < first_crack }

pub fn Events.roast(self) -> Span { Span { start: @charge, end: @end } }

pub fn Events.time_to_crack(self) -> Millis { @first_crack - @charge }

// How long the roast went on after first crack.
pub fn Events.development(self) -> Millis { @end - @first_crack }

// Dry end doesn't count, since marking it mustn't change any rate.
pub spec fn Events.any_between(self, earlier: Millis, later: Millis) -> Bool {
  earlier < @charge < later or earlier < @first_crack < later or earlier < @end < later
}

pub spec fn Events.dip_is_missed_between(self, earlier: Millis, later: Millis) -> Bool {
  later - earlier > 12_000 and earlier < @charge + 120_000
}

pub data RoastLog {
  events: Events,
  readings: List<Reading>,
  missing: List<Time>,      // when the probe was read and gave no temperature, or a spike
  bare_labels: List<Time>,  // when an event or a note was written beside an empty temperature
}
  where every i in 1..readings.size { readings[i - 1].time < readings[i].time },
    missing.is_sorted(),
    bare_labels.is_sorted()

// Both ends of the span are included.
pub fn RoastLog.readings_in(self, span: Span) -> [Reading] {
  rest = @readings[@readings.partition_point(reading => reading.time < span.start)..]
  rest[..rest.partition_point(reading => reading.time <= span.end)]
}

pub proof fn times_increase(readings: [Reading]) {
  require every i in 1..readings.size { readings[i - 1].time < readings[i].time }
  claim every j in 0..readings.size {
    every i in 0..j { readings[i].time < readings[j].time }
  }

  if readings.size > 1 { times_increase(readings[..readings.size - 1]) }
}

// Loggers write a number such as -1, 0 or 9999 for an unplugged probe. Beans in a roaster are never
// outside this range, in Celsius or in Fahrenheit.
pub fn is_plausible(degrees: F64) -> Bool { 0.0 < degrees <= 900.0 }
