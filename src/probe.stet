// Decides where a log's probe dropped out, and where else its curve is unknown.
part proofs/probe

import ./dip
import ./roast_log { Events, Reading, RoastLog, times_increase }
import ./timeline { Millis, Span, Time, second }

// A log with hardly any readings would otherwise make any gap look usual.
const longest_trusted_gap: Millis = 90 * second

// This many like gaps in a row are a pace that the logger chose.
const steady_run = 5

// `usual_gap` is the median time between readings during the roast, or 0 if there are too few.
pub type Probe { pub readonly log: RoastLog, pub readonly usual_gap: Millis }
  claim is_median(@usual_gap, gap_lengths(@log.readings, @log.events))

// The lengths of the gaps between readings that are at least partly between charge and the end.
spec fn gap_lengths(readings: [Reading], events: Events) -> [Int] {
  if readings.size < 2 { return [] }
  (earlier, later) = (readings[readings.size - 2].time, readings[readings.size - 1].time)
  before = gap_lengths(readings[..readings.size - 1], events)
  if earlier < events.end and events.charge < later { before + [later - earlier] } else { before }
}

// Of two middle values, this is the greater.
spec fn is_median(middle: Int, values: [Int]) -> Bool {
  if values.size == 0 { return middle == 0 }
  2 * values.count(value => value < middle) <= values.size
    and 2 * values.count(value => value <= middle) > values.size
}

// The time from the reading before `index` to the one at it.
pub fn gap_before(readings: [Reading], index: Int) -> Span {
  Span { start: readings[index - 1].time, end: readings[index].time }
}

pub fn gaps(readings: [Reading]) -> List<Span> {
  claim result.size == max(readings.size - 1, 0)
  claim every i, gap in result {
    gap.start == readings[i].time and gap.end == readings[i + 1].time
  }

  var spans = List<Span>()
  for i in 1..readings.size { spans.push(gap_before(readings, i)) }
  spans
}

pub fn median(take values: List<Millis>) -> Millis {
  claim is_median(result, old values)

  values.sort()
  if values.is_empty() { 0 } else { values[values.size / 2] }
}

pub fn Probe.new(take log: RoastLog) -> Probe {
  claim identical(result.log, old log)

  roast = log.events.roast()
  lengths = gaps(log.readings).filter(gap => gap.overlaps(roast)).map(gap => gap.length())
  proof lengths_agree(log.readings, log.events, gaps(log.readings))
  usual_gap = median(lengths)
  Probe { log, usual_gap }
}

fn has_time_inside(times: [Time], span: Span) -> Bool {
  proved require times.is_sorted()
  claim result == any time in times { span.start < time < span.end }

  next = times.partition_point(time => time <= span.start)
  next < times.size and times[next] < span.end
}

// Of the five gaps that follow the reading at `first`, none is over 1.5 times another.
spec fn keeps_pace(readings: [Reading], first: Int) -> Bool {
  0 <= first and first + 5 < readings.size and every a in first..first + 5 {
    every b in first..first + 5 {
      2 * (readings[a + 1].time - readings[a].time) <= 3 * (readings[b + 1].time - readings[b].time)
    }
  }
}

// The rule for a dropout in the gap before the reading at `index`. An event or a note beside an
// empty temperature counts as a missing reading only if the gap shows that one was due.
spec fn Probe.lost_before(self, index: Int) -> Bool {
  (earlier, later) = (@log.readings[index - 1].time, @log.readings[index].time)
  if later - earlier > 90_000 or any time in @log.missing { earlier < time < later } { return true }
  if any first in index - 5..index { keeps_pace(@log.readings, first) } { return false }
  2 * (later - earlier) > 5 * @usual_gap
    or (2 * (later - earlier) > 3 * @usual_gap
      and any time in @log.bare_labels { earlier < time < later })
}

// The gap before the reading at `index` is one of five in a row that are about equally long.
fn is_steady(readings: [Reading], index: Int) -> Bool {
  claim result == any first in index - 5..index { keeps_pace(readings, first) }

  for first in max(index - steady_run, 0)..min(index, readings.size - steady_run) {
    var shortest = gap_before(readings, first + 1).length(), longest = shortest
    for i in first + 2..first + steady_run + 1 {
      length = gap_before(readings, i).length()
      shortest = min(shortest, length)
      longest = max(longest, length)
    }

    if 2 * longest <= 3 * shortest { return true }
  }

  false
}

fn Probe.is_dropout_before(self, index: Int) -> Bool {
  require 0 < index < @log.readings.size
  claim result == @lost_before(index)

  gap = gap_before(@log.readings, index)
  if gap.length() > longest_trusted_gap or has_time_inside(@log.missing, gap) { return true }

  is_long = 2 * gap.length() > 5 * @usual_gap
  skips_a_reading = 2 * gap.length() > 3 * @usual_gap and has_time_inside(@log.bare_labels, gap)
  (is_long or skips_a_reading) and not is_steady(@log.readings, index)
}

// Readings reach both ends of the span, and no part of it is in a dropout.
pub spec fn Probe.worked_throughout(self, span: Span) -> Bool {
  readings = @log.readings
  readings.size > 0
    and readings[0].time <= span.start
    and span.end <= readings[readings.size - 1].time
    and every i in 1..readings.size {
      if readings[i - 1].time < span.end and span.start < readings[i].time { not @lost_before(i) }
    }
}

// The rule for a dropout from charge to the first reading, or from the last one to the roast's end.
spec fn Probe.lost_at_edge(self, start: Millis, end: Millis) -> Bool {
  end - start > @usual_gap or any time in @log.missing { start <= time <= end }
}

fn Probe.is_dropout_at_edge(self, start: Time, end: Time) -> Bool {
  claim result == @lost_at_edge(start, end)

  missing = @log.missing
  next = missing.partition_point(time => time < start)
  end - start > @usual_gap or (next < missing.size and missing[next] <= end)
}

// Some of the span is in a dropout.
pub spec fn Probe.dropped_during(self, span: Span) -> Bool {
  readings = @log.readings
  if span.start == span.end or readings.size == 0 { return span.start < span.end }
  (first, last) = (readings[0].time, readings[readings.size - 1].time)
  (span.start < first and @lost_at_edge(@log.events.charge, first))
    or (last < span.end and @lost_at_edge(last, @log.events.end))
    or any i in 1..readings.size {
      readings[i - 1].time < span.end and span.start < readings[i].time and @lost_before(i)
    }
}

pub spec fn Probe.dropped_throughout(self, span: Span) -> Bool {
  every time: Time {
    if span.start <= time < span.end { @dropped_during(Span { start: time, end: time + 1 }) }
  }
}

// The readings start with the last one at or before the span, and stop with the first at or after
// it.
spec fn just_reach(readings: [Reading], span: Span) -> Bool {
  readings.size >= 2
    and readings[0].time <= span.start < readings[1].time
    and readings[readings.size - 2].time < span.end <= readings[readings.size - 1].time
}

// Returns the fewest readings that reach both ends of the span, or none if they don't reach that
// far or the probe dropped out.
pub fn Probe.readings_over(self, span: Span) -> [Reading]? {
  require span.start < span.end
  claim (result is not none) == @worked_throughout(span)
  claim if result is some(found) { just_reach(found, span) }
  claim if result is some(found) {
    any first in 0..=@log.readings.size - found.size {
      identical(found, @log.readings[first..first + found.size])
    }
  }

  readings = @log.readings
  proof times_increase(readings)
  after_start = readings.partition_point(reading => reading.time <= span.start)
  last = readings.partition_point(reading => reading.time < span.end)
  if after_start == 0 or last == readings.size { return none }

  for i in after_start..last + 1 {
    if @is_dropout_before(i) { return none }
  }

  readings[after_start - 1..last + 1]
}

pub fn Probe.has_dropout_in(self, span: Span) -> Bool {
  claim result == @dropped_during(span)

  readings = @log.readings
  if span.length() == 0 { return false }
  if readings.is_empty() { return true }

  (first, last) = (readings[0].time, readings[readings.size - 1].time)
  if span.start < first and @is_dropout_at_edge(@log.events.charge, first) { return true }
  if last < span.end and @is_dropout_at_edge(last, @log.events.end) { return true }

  proof times_increase(readings)
  span.intersection(Span { start: first, end: last }) is some(reached)
    and @readings_over(reached) is none
}

// Some of the span is between two readings that have an event between them, or that miss the dip.
spec fn Probe.is_near_hidden_turn(self, span: Span) -> Bool {
  readings = @log.readings
  any i in 1..readings.size {
    readings[i - 1].time < span.end
      and span.start < readings[i].time
      and (@log.events.any_between(readings[i - 1].time, readings[i].time)
        or @log.events.dip_is_missed_between(readings[i - 1].time, readings[i].time))
  }
}

// The curve can turn sharply at an event and in the dip, so two readings on either side of the turn
// don't tell how quickly it rose between them. That time is unknown, though the probe worked.
pub spec fn Probe.knows(self, span: Span) -> Bool {
  @worked_throughout(span) and not @is_near_hidden_turn(span)
}

fn Probe.may_hide_turn(self, gap: Span) -> Bool {
  claim result
    == (@log.events.any_between(gap.start, gap.end)
      or @log.events.dip_is_missed_between(gap.start, gap.end))

  Events { charge, first_crack, end, dry_end: _, has_drop: _ } = @log.events
  dip.is_missed_by(gap, @log.events)
    or [charge, first_crack, end].any(time => gap.start < time < gap.end)
}

// Returns the readings that give the curve over the span, or none if any of it is unknown.
pub fn Probe.curve_over(self, span: Span) -> [Reading]? {
  require span.start < span.end
  claim (result is not none) == @knows(span)
  claim if result is some(found) {
    @readings_over(span) is some(reaching) and identical(found, reaching)
  }

  readings = try @readings_over(span)

  // Their gaps are just those of the log that overlap the span.
  proof times_increase(@log.readings)
  spec first = @log.readings.partition_point(reading => reading.time <= span.start) - 1
  prove 0 <= first <= @log.readings.size - readings.size
  prove every i, reading in readings { reading.time == @log.readings[first + i].time }
  prove every i in first..first + readings.size {
    @log.readings[i].time == readings[i - first].time
  }

  for i in 1..readings.size {
    if @may_hide_turn(gap_before(readings, i)) { return none }
  }

  readings
}

// Lists the dropouts, any time that the readings don't reach, and the gaps that may hide a turn.
pub fn Probe.unknown_spans(self) -> List<Span> {
  claim every unknown in result { unknown.start < unknown.end }
  claim every span: Span {
    if @log.events.charge <= span.start < span.end <= @log.events.end {
      any_overlaps(result, span) == not @knows(span)
    }
  }

  // Each dropout is listed apart from any other unknown time.
  claim every span: Span {
    if @log.events.charge <= span.start < span.end <= @log.events.end and @dropped_during(span) {
      any unknown in result { unknown.overlaps(span) and @dropped_throughout(unknown) }
    }
  }

  var unknown = @dropouts()
  roast = @log.events.roast()
  if @log.readings.first() is some(first) and roast.start < first.time {
    unknown.push(Span { start: roast.start, end: first.time })
  }

  if @log.readings.last() is some(last) and last.time < roast.end {
    unknown.push(Span { start: last.time, end: roast.end })
  }

  for i in 1..@log.readings.size {
    gap = gap_before(@log.readings, i)
    if @may_hide_turn(gap) { unknown.push(gap) }
  }

  unknown
}

pub spec fn any_overlaps(spans: [Span], span: Span) -> Bool {
  any each in spans { each.start < span.end and span.start < each.end }
}

// Lists the roast's dropouts in order.
pub fn Probe.dropouts(self) -> List<Span> {
  claim every dropout in result {
    @log.events.charge <= dropout.start < dropout.end <= @log.events.end
  }

  claim every i in 1..result.size { result[i - 1].end < result[i].start }

  // Every dropout is listed, and no other time is.
  claim every span: Span {
    if @log.events.charge <= span.start < span.end <= @log.events.end {
      any_overlaps(result, span) == @dropped_during(span)
    }
  }

  join_within(@lost_spans(), @log.events.roast())
}

// No span is empty, and none starts before the one before it ends.
spec fn are_in_order(spans: [Span]) -> Bool {
  (every span in spans { span.start < span.end })
    and every i in 1..spans.size { spans[i - 1].end <= spans[i].start }
}

// Lists each gap that's a dropout, and any dropout before the first reading or after the last.
fn Probe.lost_spans(self) -> List<Span> {
  claim are_in_order(result)
  claim every span: Span {
    if @log.events.charge <= span.start < span.end <= @log.events.end {
      any_overlaps(result, span) == @dropped_during(span)
    }
  }

  roast = @log.events.roast()
  readings = @log.readings
  if readings.is_empty() { return [roast] }

  (first, last) = (readings[0].time, readings[readings.size - 1].time)
  var lost = List<Span>()
  if roast.start < first and @is_dropout_at_edge(roast.start, first) {
    lost.push(Span { start: roast.start, end: first })
  }

  for i in 1..readings.size {
    invariant every each in lost { each.end <= readings[i - 1].time }
    invariant every span: Span {
      if roast.start <= span.start < span.end {
        any_overlaps(lost, span)
          == ((span.start < first and @lost_at_edge(roast.start, first)) or any j in 1..i {
            readings[j - 1].time < span.end and span.start < readings[j].time and @lost_before(j)
          })
      }
    }

    if @is_dropout_before(i) { lost.push(gap_before(readings, i)) }
  }

  if last < roast.end and @is_dropout_at_edge(last, roast.end) {
    lost.push(Span { start: last, end: roast.end })
  }

  lost
}

// Cuts the spans down to `bounds`, and joins those that meet.
fn join_within(spans: [Span], bounds: Span) -> List<Span> {
  proved require are_in_order(spans)
  claim every i in 1..result.size { result[i - 1].end < result[i].start }
  claim every span in result { bounds.start <= span.start < span.end <= bounds.end }
  claim every span: Span {
    if bounds.start <= span.start < span.end <= bounds.end {
      any_overlaps(result, span) == any_overlaps(spans, span)
    }
  }

  var joined = List<Span>()
  for at, whole in spans {
    invariant if joined.size > 0 { at > 0 and joined[joined.size - 1].end <= spans[at - 1].end }

    part = whole.intersection(bounds) else continue
    if joined.last() is some(previous) and previous.end == part.start {
      joined[joined.size - 1] = Span { start: previous.start, end: part.end }
    } else {
      joined.push(part)
    }
  }

  joined
}
