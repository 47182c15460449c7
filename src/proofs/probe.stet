// Lemmas about a log's readings.
part of probe

proof fn lengths_agree(readings: [Reading], events: Events, spans: [Span]) {
  require spans.size == max(readings.size - 1, 0)
  require every i, gap in spans {
    gap.start == readings[i].time and gap.end == readings[i + 1].time
  }

  claim spans.filter(gap => gap.overlaps(events.roast())).map(gap => gap.length())
    == gap_lengths(readings, events)

  if spans.size > 0 {
    lengths_agree(readings[..readings.size - 1], events, spans[..spans.size - 1])
  }
}

pub proof fn times_increase(readings: [Reading]) {
  require every i in 1..readings.size { readings[i - 1].time < readings[i].time }
  claim every j in 0..readings.size {
    every i in 0..j { readings[i].time < readings[j].time }
  }

  if readings.size > 1 { times_increase(readings[..readings.size - 1]) }
}
