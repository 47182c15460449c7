// Decides where a log's probe dropped out, and where else its curve is unknown.
part proofs/probe

import ./dip
import ./lasting_noise
import ./roast_log { Events, Reading, RoastLog }
import ./timeline { Millis, Span, Time, minute, second }

// A log with hardly any readings would otherwise make any gap look usual.
const longest_trusted_gap: Millis = 90 * second

// This many like gaps in a row are a pace that the logger chose.
const steady_run = 5

// With fewer samples than this, an estimate of the noise is often far too low.
const enough_noise_samples = 20

// Wobbles overlap, so it takes five to be worth one sample.
const enough_wobbles = 5 * enough_noise_samples

// Less of a roast than this after its dip would often make a noisy probe look quiet.
const fewest_readings_for_noise = 5
const shortest_time_for_noise: Millis = 2 * minute

// `usual_gap` is the median time between readings during the roast, or 0 if there are too few.
// `scatter` is the standard deviation of a reading's own noise, in degrees. `effective_scatter`
// adds an allowance for noise that lasts. `noise_gap` is the median time between readings after the
// dip, if both were estimated from those alone, and otherwise 0.
pub type Probe {
  pub readonly log: RoastLog,
  pub readonly usual_gap: Millis,
  pub readonly scatter: F64,
  pub readonly effective_scatter: F64,
  pub readonly noise_gap: Millis,
}
  claim is_median(@usual_gap, gap_lengths(@log.readings, @log.events))

// The lengths of the gaps between readings that are at least partly between charge and the end.
spec fn gap_lengths(readings: [Reading], events: Events) -> [Int] {
  if readings.size < 2 { return [] }
  (earlier, later) = (readings[readings.size - 2].time, readings[readings.size - 1].time)
  before = gap_lengths(readings[..readings.size - 1], events)
  if earlier < events.end and events.charge < later { before + [later - earlier] } else { before }
}

// Of two middle values, this is the greater.
spec fn is_median(middle: Int, values: [Int]) -> Bool {
  if values.size == 0 { return middle == 0 }
  2 * values.count(value => value < middle) <= values.size
    and 2 * values.count(value => value <= middle) > values.size
}

// The time from the reading before `index` to the one at it.
fn gap_before(readings: [Reading], index: Int) -> Span {
  Span { start: readings[index - 1].time, end: readings[index].time }
}

fn gaps(readings: [Reading]) -> List<Span> {
  claim result.size == max(readings.size - 1, 0)
  claim every i, gap in result {
    gap.start == readings[i].time and gap.end == readings[i + 1].time
  }

  var spans = List<Span>()
  for i in 1..readings.size { spans.push(gap_before(readings, i)) }
  spans
}

fn median(take values: List<Millis>) -> Millis {
  claim is_median(result, old values)

  values.sort()
  if values.is_empty() { 0 } else { values[values.size / 2] }
}

pub fn Probe.new(take log: RoastLog) -> Probe {
  claim identical(result.log, old log)

  roast = log.events.roast()
  lengths = gaps(log.readings).filter(gap => gap.overlaps(roast)).map(gap => gap.length())
  proof lengths_agree(log.readings, log.events, gaps(log.readings))
  usual_gap = median(lengths)
  var probe = Probe { log, usual_gap, scatter: 0.0, effective_scatter: 0.0, noise_gap: 0 }
  after_dip = probe.readings_after_dip()
  readings = after_dip else probe.log.readings_in(roast)
  (scatter, wobble) = (probe.estimate_scatter(readings), probe.estimate_wobble(readings))
  probe.noise_gap = after_dip.map(later => median(gaps(later).map(gap => gap.length()))) else 0
  probe.scatter = scatter
  probe.effective_scatter = lasting_noise.effective_scatter(scatter, wobble)
  probe
}

// The dip bends so sharply that it would pass for noise, so the noise is estimated from the rest of
// the roast. Returns none if there's too little of that to go by.
fn Probe.readings_after_dip(self) -> [Reading]? {
  roast = @log.readings_in(@log.events.roast())
  later = roast[roast.partition_point(reading => reading.time < dip.end(@log.events))..]
  if later.size < fewest_readings_for_noise { return none }

  var worked: Millis = 0
  for i in 1..later.size {
    gap = gap_before(later, i)
    if not @has_dropout_in(gap) { worked += gap.length() }
    if worked >= shortest_time_for_noise { return later }
  }

  none
}

// The noise's variance at the reading at `index`. If the dip is read more closely than the rest,
// nothing has shown that its extra readings have noise of their own, so they're taken to share it.
pub fn Probe.variance_at(self, readings: [Reading], index: Int) -> F64 {
  variance = @effective_scatter.powi(2)
  if readings[index].time >= dip.end(@log.events) { return variance }
  (first, last) = (max(index - 1, 0), min(index + 1, readings.size - 1))
  gap = F64(readings[last].time - readings[first].time) / F64(last - first)
  variance * max(F64(min(@noise_gap, lasting_noise.longest_noise)) / gap, 1.0)
}

// How far the reading at `index` is above the line between its neighbors.
fn bulge(readings: [Reading], index: Int) -> F64 {
  (before, middle, after) = (readings[index - 1], readings[index], readings[index + 1])
  share = F64(middle.time - before.time) / F64(after.time - before.time)
  middle.degrees - before.degrees - share * (after.degrees - before.degrees)
}

// A smooth curve bulges alike at neighboring readings, so a change in bulge is mostly noise. Taking
// the upper quartile ignores a sudden change of heat.
fn Probe.estimate_scatter(self, readings: [Reading]) -> F64 {
  var changes = List<F64>(), across_dropouts = List<F64>()
  for i in 3..readings.size {
    span = Span { start: readings[i - 3].time, end: readings[i].time }
    change = (bulge(readings, i - 1) - bulge(readings, i - 2)).abs()
    if @has_dropout_in(span) { across_dropouts.push(change) } else { changes.push(change) }
  }

  samples = usable_samples(changes, across_dropouts, enough_noise_samples)
  if not 2 <= samples.size < enough_noise_samples { return quartile_scatter(samples) }
  scatter_of_few(samples, readings[readings.size - 1].time - readings[0].time)
}

// For normal noise, the upper quartile of the changes in bulge is 2.57 standard deviations.
fn quartile_scatter(changes: [F64]) -> F64 { percentile(changes, 75) / 2.57 }

// `length` is the time that the changes in bulge were taken over.
fn scatter_of_few(take changes: List<F64>, length: Millis) -> F64 {
  // The first may hold the tail of a slow dip, so it counts for little more than the others, if
  // there are enough of them.
  if changes.size >= 5 and changes[1..].max() is some(most) {
    changes[0] = min(changes[0], 1.25 * most)
  }

  // Among so few, a change of heat can be the quartile, but moves their mean square less. For
  // normal noise, that's 5 variances.
  count = F64(changes.size)
  from_squares = (changes.sum(change => change * change) / (count - 1.0) / 5.0).sqrt()

  // A handful may all be small by chance, above all in a short roast. These factors were chosen by
  // simulation, so that noise is still a difference in at most 1 row in 50.
  caution = 1.0 + (F64(minute) / F64(max(length, shortest_time_for_noise))).powi(2)
  caution * min(
    quartile_scatter(changes) * (1.0 + 1.0 / count),
    from_squares * (1.0 + 4.0 / count.powi(3)),
  )
}

// Repeated readings only wobble fully where the blocks line up with them, so a run starts about
// once a second, and the percentile is a high one. For normal noise, it's 1.44 standard deviations.
fn Probe.estimate_wobble(self, readings: [Reading]) -> F64 {
  dropouts = @dropouts()
  var wobbles = List<F64>(), across_dropouts = List<F64>(), due: Millis = @log.events.charge
  for i, reading in readings {
    if reading.time < due { continue }
    due = reading.time + second
    wobble = lasting_noise.first_wobble(readings[i..]) else continue
    next = dropouts.partition_point(dropout => dropout.end <= wobble.span.start)
    if dropouts.get(next) is some(dropout) and dropout.overlaps(wobble.span) {
      across_dropouts.push(wobble.degrees)
    } else {
      wobbles.push(wobble.degrees)
    }
  }

  percentile(usable_samples(wobbles, across_dropouts, enough_wobbles), 85) / 1.44
}

// A probe that keeps dropping out mustn't look free of noise, so the samples across its dropouts
// count if there aren't enough others. Whatever the curve did during a dropout then counts as noise
// too, which errs toward a wide margin.
fn usable_samples(take clean: List<F64>, across_dropouts: [F64], enough: Int) -> List<F64> {
  if clean.size < min(across_dropouts.size, enough) { clean.extend(across_dropouts) }
  clean
}

// A percentile of few samples is often too low, so this takes the next sample up.
fn percentile(take samples: List<F64>, percent: Int) -> F64 {
  if samples.is_empty() { return 0.0 }
  samples.sort_by(sample => sample)
  samples[min((samples.size - 1) * percent / 100 + 1, samples.size - 1)]
}

fn has_time_inside(times: [Time], span: Span) -> Bool {
  proved require times.is_sorted()
  claim result == any time in times { span.start < time < span.end }

  next = times.partition_point(time => time <= span.start)
  next < times.size and times[next] < span.end
}

// Of the five gaps that follow the reading at `first`, none is over 1.5 times another.
spec fn keeps_pace(readings: [Reading], first: Int) -> Bool {
  0 <= first and first + 5 < readings.size and every a in first..first + 5 {
    every b in first..first + 5 {
      2 * (readings[a + 1].time - readings[a].time) <= 3 * (readings[b + 1].time - readings[b].time)
    }
  }
}

// The rule for a dropout in the gap before the reading at `index`. An event beside an empty
// temperature counts as a missing reading only if the gap shows that one was due.
spec fn Probe.lost_before(self, index: Int) -> Bool {
  (earlier, later) = (@log.readings[index - 1].time, @log.readings[index].time)
  if later - earlier > 90_000 or any time in @log.missing { earlier < time < later } { return true }
  if any first in index - 5..index { keeps_pace(@log.readings, first) } { return false }
  2 * (later - earlier) > 5 * @usual_gap
    or (2 * (later - earlier) > 3 * @usual_gap
      and any time in @log.marks { earlier < time < later })
}

// The gap before the reading at `index` is one of five in a row that are about equally long.
fn is_steady(readings: [Reading], index: Int) -> Bool {
  claim result == any first in index - 5..index { keeps_pace(readings, first) }

  for first in max(index - steady_run, 0)..min(index, readings.size - steady_run) {
    var shortest = gap_before(readings, first + 1).length(), longest = shortest
    for i in first + 2..first + steady_run + 1 {
      length = gap_before(readings, i).length()
      shortest = min(shortest, length)
      longest = max(longest, length)
    }

    if 2 * longest <= 3 * shortest { return true }
  }

  false
}

fn Probe.is_dropout_before(self, index: Int) -> Bool {
  require 0 < index < @log.readings.size
  claim result == @lost_before(index)

  gap = gap_before(@log.readings, index)
  if gap.length() > longest_trusted_gap or has_time_inside(@log.missing, gap) { return true }

  is_long = 2 * gap.length() > 5 * @usual_gap
  skips_a_reading = 2 * gap.length() > 3 * @usual_gap and has_time_inside(@log.marks, gap)
  (is_long or skips_a_reading) and not is_steady(@log.readings, index)
}

// Readings reach both ends of the span, and no part of it is in a dropout.
pub spec fn Probe.worked_throughout(self, span: Span) -> Bool {
  readings = @log.readings
  readings.size > 0
    and readings[0].time <= span.start
    and span.end <= readings[readings.size - 1].time
    and every i in 1..readings.size {
      if readings[i - 1].time < span.end and span.start < readings[i].time { not @lost_before(i) }
    }
}

// The rule for a dropout from charge to the first reading, or from the last one to the roast's end.
spec fn Probe.lost_at_edge(self, start: Millis, end: Millis) -> Bool {
  end - start > @usual_gap or any time in @log.missing { start <= time <= end }
}

fn Probe.is_dropout_at_edge(self, start: Time, end: Time) -> Bool {
  claim result == @lost_at_edge(start, end)

  missing = @log.missing
  next = missing.partition_point(time => time < start)
  end - start > @usual_gap or (next < missing.size and missing[next] <= end)
}

// Some of the span is in a dropout.
pub spec fn Probe.dropped_during(self, span: Span) -> Bool {
  readings = @log.readings
  if span.start == span.end or readings.size == 0 { return span.start < span.end }
  (first, last) = (readings[0].time, readings[readings.size - 1].time)
  (span.start < first and @lost_at_edge(@log.events.charge, first))
    or (last < span.end and @lost_at_edge(last, @log.events.end))
    or any i in 1..readings.size {
      readings[i - 1].time < span.end and span.start < readings[i].time and @lost_before(i)
    }
}

pub spec fn Probe.dropped_throughout(self, span: Span) -> Bool {
  every time: Time {
    if span.start <= time < span.end { @dropped_during(Span { start: time, end: time + 1 }) }
  }
}

// The readings start with the last one at or before the span, and stop with the first at or after
// it.
spec fn just_reach(readings: [Reading], span: Span) -> Bool {
  readings.size >= 2
    and readings[0].time <= span.start < readings[1].time
    and readings[readings.size - 2].time < span.end <= readings[readings.size - 1].time
}

// Returns the fewest readings that reach both ends of the span, or none if they don't reach that
// far or the probe dropped out.
pub fn Probe.readings_over(self, span: Span) -> [Reading]? {
  require span.start < span.end
  claim (result is not none) == @worked_throughout(span)
  claim if result is some(found) { just_reach(found, span) }
  claim if result is some(found) {
    any first in 0..=@log.readings.size - found.size {
      identical(found, @log.readings[first..first + found.size])
    }
  }

  readings = @log.readings
  proof times_increase(readings)
  after_start = readings.partition_point(reading => reading.time <= span.start)
  last = readings.partition_point(reading => reading.time < span.end)
  if after_start == 0 or last == readings.size { return none }

  for i in after_start..last + 1 {
    if @is_dropout_before(i) { return none }
  }

  readings[after_start - 1..last + 1]
}

pub fn Probe.has_dropout_in(self, span: Span) -> Bool {
  claim result == @dropped_during(span)

  readings = @log.readings
  if span.length() == 0 { return false }
  if readings.is_empty() { return true }

  (first, last) = (readings[0].time, readings[readings.size - 1].time)
  if span.start < first and @is_dropout_at_edge(@log.events.charge, first) { return true }
  if last < span.end and @is_dropout_at_edge(last, @log.events.end) { return true }

  proof times_increase(readings)
  span.intersection(Span { start: first, end: last }) is some(reached)
    and @readings_over(reached) is none
}

// Some of the span is between two readings that have an event between them, or that miss the dip.
spec fn Probe.is_near_hidden_turn(self, span: Span) -> Bool {
  readings = @log.readings
  any i in 1..readings.size {
    readings[i - 1].time < span.end
      and span.start < readings[i].time
      and (@log.events.any_between(readings[i - 1].time, readings[i].time)
        or @log.events.dip_is_missed_between(readings[i - 1].time, readings[i].time))
  }
}

// The curve can turn sharply at an event and in the dip, so two readings on either side of the turn
// don't tell how quickly it rose between them. That time is unknown, though the probe worked.
pub spec fn Probe.knows(self, span: Span) -> Bool {
  @worked_throughout(span) and not @is_near_hidden_turn(span)
}

fn Probe.may_hide_turn(self, gap: Span) -> Bool {
  claim result
    == (@log.events.any_between(gap.start, gap.end)
      or @log.events.dip_is_missed_between(gap.start, gap.end))

  Events { charge, first_crack, end, dry_end: _, has_drop: _ } = @log.events
  dip.is_missed_by(gap, @log.events)
    or [charge, first_crack, end].any(time => gap.start < time < gap.end)
}

// Returns the readings that give the curve over the span, or none if any of it is unknown.
pub fn Probe.curve_over(self, span: Span) -> [Reading]? {
  require span.start < span.end
  claim (result is not none) == @knows(span)
  claim if result is some(found) {
    @readings_over(span) is some(reaching) and identical(found, reaching)
  }

  readings = try @readings_over(span)

  // Their gaps are just those of the log that overlap the span.
  proof times_increase(@log.readings)
  spec first = @log.readings.partition_point(reading => reading.time <= span.start) - 1
  prove 0 <= first <= @log.readings.size - readings.size
  prove every i, reading in readings { reading.time == @log.readings[first + i].time }
  prove every i in first..first + readings.size {
    @log.readings[i].time == readings[i - first].time
  }

  for i in 1..readings.size {
    if @may_hide_turn(gap_before(readings, i)) { return none }
  }

  readings
}

// Lists the dropouts, any time that the readings don't reach, and the gaps that may hide a turn.
pub fn Probe.unknown_spans(self) -> List<Span> {
  claim every unknown in result { unknown.start < unknown.end }
  claim every span: Span {
    if @log.events.charge <= span.start < span.end <= @log.events.end {
      any_overlaps(result, span) == not @knows(span)
    }
  }

  // Each dropout is listed apart from any other unknown time.
  claim every span: Span {
    if @log.events.charge <= span.start < span.end <= @log.events.end and @dropped_during(span) {
      any unknown in result { unknown.overlaps(span) and @dropped_throughout(unknown) }
    }
  }

  var unknown = @dropouts()
  roast = @log.events.roast()
  if @log.readings.first() is some(first) and roast.start < first.time {
    unknown.push(Span { start: roast.start, end: first.time })
  }

  if @log.readings.last() is some(last) and last.time < roast.end {
    unknown.push(Span { start: last.time, end: roast.end })
  }

  for i in 1..@log.readings.size {
    gap = gap_before(@log.readings, i)
    if @may_hide_turn(gap) { unknown.push(gap) }
  }

  unknown
}

pub spec fn any_overlaps(spans: [Span], span: Span) -> Bool {
  any each in spans { each.start < span.end and span.start < each.end }
}

// Lists the roast's dropouts in order.
pub fn Probe.dropouts(self) -> List<Span> {
  claim every dropout in result {
    @log.events.charge <= dropout.start < dropout.end <= @log.events.end
  }

  claim every i in 1..result.size { result[i - 1].end < result[i].start }

  // Every dropout is listed, and no other time is.
  claim every span: Span {
    if @log.events.charge <= span.start < span.end <= @log.events.end {
      any_overlaps(result, span) == @dropped_during(span)
    }
  }

  join_within(@lost_spans(), @log.events.roast())
}

// No span is empty, and none starts before the one before it ends.
spec fn are_in_order(spans: [Span]) -> Bool {
  (every span in spans { span.start < span.end })
    and every i in 1..spans.size { spans[i - 1].end <= spans[i].start }
}

// Lists each gap that's a dropout, and any dropout before the first reading or after the last.
fn Probe.lost_spans(self) -> List<Span> {
  claim are_in_order(result)
  claim every span: Span {
    if @log.events.charge <= span.start < span.end <= @log.events.end {
      any_overlaps(result, span) == @dropped_during(span)
    }
  }

  roast = @log.events.roast()
  readings = @log.readings
  if readings.is_empty() { return [roast] }

  (first, last) = (readings[0].time, readings[readings.size - 1].time)
  var lost = List<Span>()
  if roast.start < first and @is_dropout_at_edge(roast.start, first) {
    lost.push(Span { start: roast.start, end: first })
  }

  for i in 1..readings.size {
    invariant every each in lost { each.end <= readings[i - 1].time }
    invariant every span: Span {
      if roast.start <= span.start < span.end {
        any_overlaps(lost, span)
          == ((span.start < first and @lost_at_edge(roast.start, first)) or any j in 1..i {
            readings[j - 1].time < span.end and span.start < readings[j].time and @lost_before(j)
          })
      }
    }

    if @is_dropout_before(i) { lost.push(gap_before(readings, i)) }
  }

  if last < roast.end and @is_dropout_at_edge(last, roast.end) {
    lost.push(Span { start: last, end: roast.end })
  }

  lost
}

// Cuts the spans down to `bounds`, and joins those that meet.
fn join_within(spans: [Span], bounds: Span) -> List<Span> {
  proved require are_in_order(spans)
  claim every i in 1..result.size { result[i - 1].end < result[i].start }
  claim every span in result { bounds.start <= span.start < span.end <= bounds.end }
  claim every span: Span {
    if bounds.start <= span.start < span.end <= bounds.end {
      any_overlaps(result, span) == any_overlaps(spans, span)
    }
  }

  var joined = List<Span>()
  for at, whole in spans {
    invariant if joined.size > 0 { at > 0 and joined[joined.size - 1].end <= spans[at - 1].end }

    part = whole.intersection(bounds) else continue
    if joined.last() is some(previous) and previous.end == part.start {
      joined[joined.size - 1] = Span { start: previous.start, end: part.end }
    } else {
      joined.push(part)
    }
  }

  joined
}
