// Lemmas for cutting a phase where a curve is unknown.
part of comparison

proof fn section_is_whole(phase: Phase, edges: [Time], section: Span) {
  require phase.are_edges(edges), phase.span.reference.contains(section)
  require section.start == phase.span.reference.start or edges.has(section.start)
  require section.end == phase.span.reference.end or edges.has(section.end)
  require every edge in edges { not section.start < edge < section.end }
  claim phase.can_measure(section) or phase.has_no_clear_time(section)
}

proof fn parts_are_known(phase: Phase, section: Span, part: Span) {
  require phase.can_measure(section), section.contains(part)
  claim phase.both_know(part)
}

proof fn covers_both_clocks(phase: Phase, rows: [Row]) {
  require covers(rows, phase.span.reference.start, phase.span.reference.end)
  require every row in rows { phase.is_lined_up(row.span) }
  claim phase.span.is_covered_by(rows.map(row => row.span))
}

proof fn dropout_lines_up(phase: Phase, dropout: Span) {
  require phase.span.batch.contains(dropout), dropout.start < dropout.end
  claim if phase.batch.probe.dropped_throughout(dropout) {
    phase.batch_dropped_throughout(phase.span.reference_span(dropout))
  }

  if not phase.batch.probe.dropped_throughout(dropout) { return }
  span = phase.span.reference_span(dropout)
  prove every time: Time {
    if span.start <= time < span.end {
      end = min(phase.span.batch_time(time + 1) + 1, phase.span.batch.end)
      phase.batch.probe.dropped_during(Span { start: phase.span.batch_time(time), end })
    }
  } by {
    if span.start <= time < span.end {
      end = min(phase.span.batch_time(time + 1) + 1, phase.span.batch.end)
      alignment.time_never_runs_backward(phase.span, time, time + 1)
      overlaps_dropout(phase.batch.probe, dropout, Span { start: phase.span.batch_time(time), end })
    }
  }
}

proof fn overlaps_dropout(probe: Probe, dropout: Span, span: Span) {
  require probe.dropped_throughout(dropout), span.intersection(dropout) is not none
  claim probe.dropped_during(span)
}
