// A lemma about the gaps between a log's readings.
part of probe

proof fn lengths_agree(readings: [Reading], events: Events, spans: [Span]) {
  require spans.size == max(readings.size - 1, 0)
  require every i, gap in spans {
    gap.start == readings[i].time and gap.end == readings[i + 1].time
  }

  claim spans.filter(gap => gap.overlaps(events.roast())).map(gap => gap.length())
    == gap_lengths(readings, events)

  if spans.size > 0 {
    lengths_agree(readings[..readings.size - 1], events, spans[..spans.size - 1])
  }
}
