// A lemma for cutting a phase at its dropouts.
part of comparison

proof fn section_is_whole(phase: Phase, edges: [Time], section: Span) {
  require phase.are_edges(edges), phase.span.reference.contains(section)
  require section.start == phase.span.reference.start or edges.has(section.start)
  require section.end == phase.span.reference.end or edges.has(section.end)
  require every edge in edges { not section.start < edge < section.end }
  claim phase.can_measure(section) or phase.has_no_clear_time(section)
}
