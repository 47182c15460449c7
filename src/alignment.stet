// Lines a batch's timeline up with the reference's.
import ./roast_log { Events }
import ./timeline { Millis, Span, Time }

// The same part of two roasts, each on its own log's clock.
pub data Aligned { reference: Span, batch: Span }

// Each part starts where the one before it ended, on both clocks, and none is empty in the
// reference.
pub spec fn are_consecutive(parts: [Aligned]) -> Bool {
  (every part in parts { part.reference.start < part.reference.end }) and every i in 1..parts.size {
    parts[i - 1].reference.end == parts[i].reference.start
      and parts[i - 1].batch.end == parts[i].batch.start
  }
}

// The parts cover this time on both clocks, with no hole and no overlap.
pub spec fn Aligned.is_covered_by(self, parts: [Aligned]) -> Bool {
  if parts.size == 0 { return @reference.length() == 0 and @batch.length() == 0 }
  (first, last) = (parts[0], parts[parts.size - 1])
  are_consecutive(parts)
    and first.reference.start == @reference.start
    and first.batch.start == @batch.start
    and last.reference.end == @reference.end
    and last.batch.end == @batch.end
}

// The batch is stretched evenly between charge and first crack.
pub fn before_crack(reference: Events, batch: Events) -> Aligned {
  Aligned {
    reference: Span { start: reference.charge, end: reference.first_crack },
    batch: Span { start: batch.charge, end: batch.first_crack },
  }
}

// Roasters time development by the clock, so it's compared second for second until one roast ends.
pub fn after_crack(reference: Events, batch: Events) -> Aligned {
  length = min(reference.development(), batch.development())
  Aligned {
    reference: Span { start: reference.first_crack, end: reference.first_crack + length },
    batch: Span { start: batch.first_crack, end: batch.first_crack + length },
  }
}

// Returns the batch's time for a time of the reference's.
pub fn Aligned.batch_time(self, time: Time) -> Time {
  require @reference.length() > 0, @reference.start <= time <= @reference.end
  claim @batch.start <= result <= @batch.end

  rescale(time, @reference, @batch, :floor)
}

fn rescale(time: Time, source: Span, target: Span, rounding: Round) -> Time {
  offset = (time - source.start).mul_div(target.length(), source.length(), rounding)
    else panic("the time is within a span that isn't empty")
  target.start + offset
}

// Pairs a part of the reference's span with the same part of the batch's.
pub fn Aligned.part(self, span: Span) -> Aligned {
  Aligned {
    reference: span,
    batch: Span { start: @batch_time(span.start), end: @batch_time(span.end) },
  }
}

// Returns the reference's span for one of the batch's. It's rounded outward, so that the parts on
// either side of a dropout don't reach into it.
pub fn Aligned.reference_span(self, span: Span) -> Span {
  require @reference.length() > 0, @batch.length() > 0, @batch.contains(span)
  claim @batch_time(result.start) <= span.start and span.end <= @batch_time(result.end)
  claim @reference.contains(result)

  claim every time: Time {
    if @reference.start <= time <= result.start { @batch_time(time) <= span.start }
  }

  claim every time: Time {
    if result.end <= time <= @reference.end { span.end <= @batch_time(time) }
  }

  // It's rounded no further than it has to be.
  claim every time: Time {
    if result.start < time <= @reference.end { span.start <= @batch_time(time) }
  }

  claim every time: Time {
    if @reference.start <= time < result.end { @batch_time(time) < span.end }
  }

  Span {
    start: rescale(span.start, @batch, @reference, :floor),
    end: rescale(span.end, @batch, @reference, :ceiling),
  }
}

pub proof fn events_line_up(reference: Events, batch: Events) {
  claim before_crack(reference, batch).batch_time(reference.charge) == batch.charge
  claim before_crack(reference, batch).batch_time(reference.first_crack) == batch.first_crack
}

pub proof fn phases_run_from_charge_until_a_roast_ends(reference: Events, batch: Events) {
  spec before = before_crack(reference, batch)
  spec after = after_crack(reference, batch)
  claim before.reference.start == reference.charge and before.batch.start == batch.charge
  claim before.reference.end == after.reference.start and before.batch.end == after.batch.start
  claim after.reference.end <= reference.end and after.batch.end <= batch.end
  claim after.reference.end == reference.end or after.batch.end == batch.end
}

pub proof fn time_never_runs_backward(aligned: Aligned, earlier: Time, later: Time) {
  require aligned.reference.start <= earlier < later <= aligned.reference.end
  claim aligned.batch_time(earlier) <= aligned.batch_time(later)
}

pub proof fn development_is_not_stretched(reference: Events, batch: Events, elapsed: Millis) {
  require 0 < elapsed <= min(reference.end - reference.first_crack, batch.end - batch.first_crack)
  claim after_crack(reference, batch).batch_time(reference.first_crack + elapsed)
    == batch.first_crack + elapsed
}

// Every part of the reference gets its share of the batch, rounded down to a millisecond.
pub proof fn stretching_is_even(aligned: Aligned, span: Span, least: Millis) {
  require aligned.reference.contains(span), span.start < span.end
  require span.length() * aligned.batch.length() >= least * aligned.reference.length()
  claim aligned.part(span).batch.length() >= least

  (source, target) = (aligned.reference.length(), aligned.batch.length())
  early = aligned.batch_time(span.start) - aligned.batch.start
  late = aligned.batch_time(span.end) - aligned.batch.start
  prove early * source <= (span.start - aligned.reference.start) * target
  prove (span.end - aligned.reference.start) * target < (late + 1) * source
}
