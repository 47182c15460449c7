// Lemmas for cutting a phase where a curve is unknown.
part of comparison

proof fn section_is_whole(phase: Phase, edges: [Time], section: Span) {
  require phase.are_edges(edges), phase.span.reference.contains(section)
  require section.start == phase.span.reference.start or edges.has(section.start)
  require section.end == phase.span.reference.end or edges.has(section.end)
  require every edge in edges { not section.start < edge < section.end }
  claim phase.can_measure(section) or phase.has_no_clear_time(section)
}

proof fn parts_are_known(phase: Phase, section: Span, part: Span) {
  require phase.can_measure(section), section.contains(part)
  claim phase.both_know(part)
}

proof fn covers_both_clocks(phase: Phase, rows: [Row]) {
  require covers(rows, phase.span.reference.start, phase.span.reference.end)
  require every row in rows { phase.is_lined_up(row.span) }
  claim phase.span.is_covered_by(rows.map(row => row.span))
}
