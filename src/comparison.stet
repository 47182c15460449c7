// Cuts a phase of two roasts into rows, and measures both rates of rise in each.
part proofs/comparison

import ./alignment { Aligned }
import ./curve { Curve }
import ./probe { Probe, any_overlaps }
import ./smoothing { Measurement }
import ./timeline { Millis, Span, Time, second }

// In less time than this, a rate would be mostly noise.
pub const shortest_window: Millis = 5 * second

// The length of a row and of its smoothing window, both in the reference's time.
pub data Resolution { step: Millis, window: Millis } where step > 0

pub data Rates { reference: Measurement, batch: Measurement }

// Which probes dropped out. If neither did, the stretch is too short, or has too few readings.
pub data Dropped { reference: Bool = false, batch: Bool = false }

pub type Outcome = measured(Rates) | unknown(Dropped)
pub data Row { span: Aligned, outcome: Outcome }

// The time before or after first crack. No window leaves its phase, so none blurs an event.
pub data Phase { reference: read Curve, batch: read Curve, span: Aligned, resolution: Resolution }
  where reference.probe.log.events.roast().contains(span.reference),
    batch.probe.log.events.roast().contains(span.batch),
    span.reference.length() > 0 or span.batch.length() == 0

// The rate is the curve's own, over a window that's centered on the row and takes all of it in, and
// that crosses no event and no dropout.
spec fn is_sound_rate(measured: Measurement, focus: Span, phase: Span, curve: Curve) -> Bool {
  window = measured.window
  measured.is_from(curve)
    and window.start + window.end == focus.start + focus.end
    and window.contains(focus)
    and window.length() >= 5000
    and phase.start <= window.start
    and window.end <= phase.end
    and curve.probe.worked_throughout(window)
}

// The span isn't empty, and is the same part of the phase in both logs.
spec fn Phase.is_lined_up(self, span: Aligned) -> Bool {
  span.reference.start < span.reference.end
    and @span.reference.contains(span.reference)
    and span.batch.start == @span.batch_time(span.reference.start)
    and span.batch.end == @span.batch_time(span.reference.end)
}

// An unknown row blames just the probes that dropped out during it.
spec fn Phase.is_sound(self, row: Row) -> Bool {
  @is_lined_up(row.span) and match row.outcome {
    :unknown(dropped) => dropped.reference == @reference.probe.dropped_during(row.span.reference)
      and dropped.batch == @batch.probe.dropped_during(row.span.batch)
    :measured(rates) => is_sound_rate(
      rates.reference, row.span.reference, @span.reference, @reference,
    ) and is_sound_rate(rates.batch, row.span.batch, @span.batch, @batch)
  }
}

// Each millisecond of the reference's span lines up with a dropout of the batch's, or with the
// millisecond before one, since the batch's times are rounded down.
spec fn Phase.batch_dropped_throughout(self, span: Span) -> Bool {
  @span.reference.contains(span) and every time: Time {
    if span.start <= time < span.end {
      end = min(@span.batch_time(time + 1) + 1, @span.batch.end)
      @batch.probe.dropped_during(Span { start: @span.batch_time(time), end })
    }
  }
}

// A probe that's blamed for a row was out for all of it.
spec fn Phase.blames_fairly(self, row: Row) -> Bool {
  :unknown(dropped) = row.outcome else return true
  (not dropped.reference or @reference.probe.dropped_throughout(row.span.reference))
    and (not dropped.batch or @batch_dropped_throughout(row.span.reference))
}

// Each probe was out for all of the span, or for none of it.
spec fn Phase.is_blamed_evenly(self, span: Span) -> Bool {
  (not @reference.probe.dropped_during(span) or @reference.probe.dropped_throughout(span))
    and (not @batch.probe.dropped_during(@span.part(span).batch) or @batch_dropped_throughout(span))
}

spec fn Phase.both_know(self, span: Span) -> Bool {
  @reference.probe.knows(span) and @batch.probe.knows(@span.part(span).batch)
}

// Both curves are known throughout the span, which lasts 5 seconds or more in both logs.
spec fn Phase.can_measure(self, span: Span) -> Bool {
  @span.reference.contains(span)
    and span.length() >= 5000
    and @span.part(span).batch.length() >= 5000
    and @both_know(span)
}

// The same, and the batch's is known for a millisecond more, since its times are rounded down.
spec fn Phase.is_clear(self, span: Span) -> Bool {
  if not @can_measure(span) { return false }
  batch = @span.part(span).batch
  @batch.probe.knows(Span { start: batch.start, end: min(batch.end + 1, @span.batch.end) })
}

spec fn Phase.has_no_clear_time(self, span: Span) -> Bool {
  every clear: Span {
    if @is_clear(clear) { not clear.overlaps(span) }
  }
}

// A step lasts 5 seconds or more in both logs. If it doesn't, a row may be too short to measure.
spec fn Phase.has_long_steps(self) -> Bool {
  @resolution.step >= 5000
    and @resolution.step * @span.batch.length() >= 5000 * @span.reference.length()
}

// Wherever both curves are known for long enough, the row is measured.
spec fn Phase.hides_nothing(self, row: Row) -> Bool {
  row.outcome is :measured(_) or not @has_long_steps() or @has_no_clear_time(row.span.reference)
}

spec fn Phase.is_right(self, row: Row) -> Bool {
  @is_sound(row) and @blames_fairly(row) and @hides_nothing(row)
}

// The rows run from `start` to `end` on the reference's clock, with no hole and no overlap.
spec fn covers(rows: [Row], start: Millis, end: Millis) -> Bool {
  if rows.size == 0 { return start == end }
  rows[0].span.reference.start == start
    and rows[rows.size - 1].span.reference.end == end
    and every i in 1..rows.size {
      rows[i - 1].span.reference.end == rows[i].span.reference.start
    }
}

pub fn Phase.rows(self) -> List<Row> {
  claim every row in result { @is_sound(row) }
  claim every row in result { @hides_nothing(row) }
  claim every row in result { @blames_fairly(row) }
  claim @span.is_covered_by(result.map(row => row.span))

  var rows = List<Row>(), start = @span.reference.start
  end = @span.reference.end
  edges = @unknown_edges()
  for at, edge in edges {
    invariant every earlier in edges[..at] { earlier <= start or end <= earlier }

    if start < edge < end {
      proof section_is_whole(self, edges, Span { start, end: edge })
      @add_section(edit rows, Span { start, end: edge })
      start = edge
    }
  }

  if start < end { @add_section(edit rows, Span { start, end }) }

  proof covers_both_clocks(self, rows)
  rows
}

// Where either curve is unknown, on the reference's clock.
fn Phase.unknown_spans(self) -> List<Span> {
  claim every span: Span {
    if @is_clear(span) { not any_overlaps(result, span) }
  }

  claim every span: Span {
    if @span.reference.contains(span) and span.start < span.end and not any_overlaps(result, span) {
      @reference.probe.knows(span)
        and (@span.part(span).batch.length() == 0 or @batch.probe.knows(@span.part(span).batch))
    }
  }

  claim every span: Span {
    if @span.reference.contains(span)
        and span.start < span.end
        and @reference.probe.dropped_during(span) {
      any each in result {
        each.overlaps(span) and @reference.probe.dropped_throughout(each)
      }
    }
  }

  claim every span: Span {
    if @span.reference.contains(span)
        and span.start < span.end
        and @batch.probe.dropped_during(@span.part(span).batch) {
      any each in result { each.overlaps(span) and @batch_dropped_throughout(each) }
    }
  }

  var unknown = @reference.probe.unknown_spans()
  lost = @batch.probe.unknown_spans()
  for at, whole in lost {
    invariant every span: Span {
      if @is_clear(span) { not any_overlaps(unknown, span) }
    }

    invariant every span: Span {
      if @span.reference.contains(span)
          and span.start < span.end
          and not any_overlaps(unknown, span) {
        @reference.probe.knows(span)
          and (@span.part(span).batch.length() == 0
            or not any_overlaps(lost[..at], @span.part(span).batch))
      }
    }

    invariant every span: Span {
      if @span.reference.contains(span) and span.start < span.end and any done in lost[..at] {
        @span.part(span).batch.intersection(done) is not none
          and @batch.probe.dropped_throughout(done)
      } {
        any each in unknown { each.overlaps(span) and @batch_dropped_throughout(each) }
      }
    }

    if whole.intersection(@span.batch) is some(part) {
      proof dropout_lines_up(self, part)
      unknown.push(@span.reference_span(part))
    }
  }

  unknown
}

// No edge is inside clear time, and clear time goes on as far as the nearest edge on each side.
spec fn Phase.are_edges(self, edges: [Time]) -> Bool {
  (every clear: Span {
    if @is_clear(clear) {
      every edge in edges { not clear.start < edge < clear.end }
    }
  })
    and every clear: Span {
      every wider: Span {
        if @is_clear(clear)
            and wider.contains(clear)
            and @span.reference.contains(wider)
            and (every edge in edges { not wider.start < edge < wider.end }) {
          @can_measure(wider)
        }
      }
    }
}

// The reference's times at which either curve is lost or comes back, in order.
fn Phase.unknown_edges(self) -> List<Time> {
  claim result.is_sorted() and @are_edges(result)
  claim every span: Span {
    if @span.reference.contains(span)
        and span.start < span.end
        and every edge in result { not span.start < edge < span.end } {
      @is_blamed_evenly(span)
    }
  }

  var edges = List<Time>()
  unknown = @unknown_spans()
  for at, span in unknown {
    invariant every each in unknown[..at] { edges.has(each.start) and edges.has(each.end) }

    edges.extend([span.start, span.end])
  }

  edges.sorted()
}

// Adds the rows for a section, which is the time between two neighboring edges.
fn Phase.add_section(self, edit rows: List<Row>, section: Span) {
  proved require covers(rows, @span.reference.start, section.start)
  proved require every row in rows { @is_right(row) }
  proved require @can_measure(section) or @has_no_clear_time(section)
  proved require @is_blamed_evenly(section)
  claim covers(rows, @span.reference.start, section.end)
  claim every row in rows { @is_right(row) }

  whole = @measure_row(section, section)
  if whole.outcome is :unknown(_) { return @add_row(edit rows, whole) }

  var start = section.start
  while start < section.end {
    invariant start == section.start
      or start == section.end
      or section.end - start >= @resolution.step

    end = @row_end(start, section.end)
    prove if @has_long_steps() and end - start >= @resolution.step {
      @span.part(Span { start, end }).batch.length() >= 5000
    } by {
      alignment.stretching_is_even(@span, Span { start, end }, 5000)
    }

    proof parts_are_known(self, section, Span { start, end })
    @add_row(edit rows, @measure_row(Span { start, end }, section))
    start = end
  }
}

// Rows end at whole steps from the phase's start. A section's first and last rows have no room for
// a wider window, so they take in any leftover time, and are never under a step.
fn Phase.row_end(self, start: Time, limit: Time) -> Time {
  (origin, step) = (@span.reference.start, @resolution.step)
  end = origin + (start - origin + step).round_up(step)
  if end + step <= limit { end } else { limit }
}

// The batch's window is stretched like its row, so that both curves are smoothed alike. Each rate
// is then measured on its own log's clock.
fn Phase.measure_row(self, focus: Span, section: Span) -> Row {
  require @span.reference.contains(section), focus.length() > 0
  proved require focus == section or @both_know(section)
  claim @is_sound(result) and result.span.reference == focus
  claim if @can_measure(focus) { result.outcome is :measured(_) }
  claim if focus == section and result.outcome is :measured(_) { @can_measure(section) }

  span = @span.part(focus)
  window = smoothing.centered_window(focus, section, @resolution.window)
  stretched = @span.part(window).batch
  batch_window = smoothing.centered_window(span.batch, stretched, stretched.length())
  prove @span.part(section).batch.contains(batch_window)
  if min(window.length(), batch_window.length()) >= shortest_window
      and smoothing.measure(@reference, window) is some(reference)
      and smoothing.measure(@batch, batch_window) is some(batch) {
    return Row { span, outcome: :measured(Rates { reference, batch }) }
  }

  dropped = Dropped {
    reference: @reference.probe.has_dropout_in(span.reference),
    batch: @batch.probe.has_dropout_in(span.batch),
  }

  Row { span, outcome: :unknown(dropped) }
}

// Unknown rows that meet are joined, but only if they blame the same probes.
fn Phase.add_row(self, edit rows: List<Row>, row: Row) {
  proved require covers(rows, @span.reference.start, row.span.reference.start)
  proved require @is_right(row)
  proved require every earlier in rows { @is_right(earlier) }
  claim covers(rows, @span.reference.start, row.span.reference.end)
  claim every kept in rows { @is_right(kept) }

  if row.outcome is :unknown(dropped)
      and rows.last() is some(last)
      and last.outcome == :unknown(dropped) {
    span = @span.part(Span { start: last.span.reference.start, end: row.span.reference.end })
    rows[rows.size - 1] = Row { span, outcome: :unknown(dropped) }
  } else {
    rows.push(row)
  }
}
