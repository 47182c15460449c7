// Estimates how noisy a log's probe is, from that log's own readings.
import ./dip
import ./probe { Probe, gap_before, gaps, median }
import ./roast_log { Reading }
import ./timeline { Millis, Span, minute, second }

// Noise that lasts longer than this is taken for the roast's own.
const longest_noise: Millis = 5 * second

// Five blocks are the fewest that can stray from a cubic, which follows even the dip for that long.
const blocks_in_run = 5

// With fewer samples than this, an estimate of the noise is often far too low.
const enough_noise_samples = 20

// Wobbles overlap, so it takes five to be worth one sample.
const enough_wobbles = 5 * enough_noise_samples

// Less of a roast than this after its dip would often make a noisy probe look quiet.
const fewest_readings_for_noise = 5
const shortest_time_for_noise: Millis = 2 * minute

// Which of a roast's readings its noise was estimated from.
type Source = whole_roast | after_dip(dip_end: Millis, usual_gap: Millis)

// `scatter` is the standard deviation of a reading's own noise, in degrees. `effective_scatter`
// adds an allowance for noise that lasts.
pub type Noise { scatter: F64, pub readonly effective_scatter: F64, source: Source }

pub fn Noise.new(probe: Probe) -> Noise {
  dip_end = dip.end(probe.log.events)
  roast = probe.log.readings_in(probe.log.events.roast())

  // The dip bends so sharply that it would pass for noise, so it's left out if that leaves enough.
  later = roast[roast.partition_point(reading => reading.time < dip_end)..]
  if not are_enough(probe, later) { return estimate(probe, roast, :whole_roast) }
  estimate(probe, later, :after_dip(dip_end, median(gaps(later).map(gap => gap.length()))))
}

// The noise's variance at the reading at `index`. If the dip is read more closely than the rest,
// nothing has shown that its extra readings have noise of their own, so they're taken to share it.
pub fn Noise.variance_at(self, readings: [Reading], index: Int) -> F64 {
  variance = @effective_scatter.powi(2)
  :after_dip(dip_end, usual_gap) = @source else return variance
  if readings[index].time >= dip_end { return variance }

  (first, last) = (max(index - 1, 0), min(index + 1, readings.size - 1))
  gap = F64(readings[last].time - readings[first].time) / F64(last - first)
  variance * max(F64(min(usual_gap, longest_noise)) / gap, 1.0)
}

// There are enough readings to go by, and the probe worked for long enough between them.
fn are_enough(probe: Probe, readings: [Reading]) -> Bool {
  if readings.size < fewest_readings_for_noise { return false }

  var worked: Millis = 0
  for i in 1..readings.size {
    gap = gap_before(readings, i)
    if not probe.has_dropout_in(gap) { worked += gap.length() }
    if worked >= shortest_time_for_noise { return true }
  }

  false
}

fn estimate(probe: Probe, readings: [Reading], source: Source) -> Noise {
  (scatter, wobble) = (estimate_scatter(probe, readings), estimate_wobble(probe, readings))
  Noise { scatter, effective_scatter: effective_scatter(scatter, wobble), source }
}

// Returns the scatter that would move a rate as far as this probe's noise does, if each reading's
// noise were its own. `wobble` is the standard deviation of its wobbles.
fn effective_scatter(scatter: F64, wobble: F64) -> F64 {
  // The two variances are only estimates, so they may be a fifth apart when no noise lasts.
  lasting = wobble.powi(2) - 1.2 * scatter.powi(2)
  if lasting <= 0.0 { return scatter }

  // If it lasts the full five seconds, blocks share so much of it that little over a third shows.
  (scatter.powi(2) + 3.0 * lasting).sqrt()
}

// How far the reading at `index` is above the line between its neighbors.
fn bulge(readings: [Reading], index: Int) -> F64 {
  (before, middle, after) = (readings[index - 1], readings[index], readings[index + 1])
  share = F64(middle.time - before.time) / F64(after.time - before.time)
  middle.degrees - before.degrees - share * (after.degrees - before.degrees)
}

// A smooth curve bulges alike at neighboring readings, so a change in bulge is mostly noise. Taking
// the upper quartile ignores a sudden change of heat.
fn estimate_scatter(probe: Probe, readings: [Reading]) -> F64 {
  var changes = List<F64>(), across_dropouts = List<F64>()
  for i in 3..readings.size {
    span = Span { start: readings[i - 3].time, end: readings[i].time }
    change = (bulge(readings, i - 1) - bulge(readings, i - 2)).abs()
    if probe.has_dropout_in(span) { across_dropouts.push(change) } else { changes.push(change) }
  }

  samples = usable_samples(changes, across_dropouts, enough_noise_samples)
  if not 2 <= samples.size < enough_noise_samples { return quartile_scatter(samples) }
  scatter_of_few(samples, readings[readings.size - 1].time - readings[0].time)
}

// For normal noise, the upper quartile of the changes in bulge is 2.57 standard deviations.
fn quartile_scatter(changes: [F64]) -> F64 { percentile(changes, 75) / 2.57 }

// `length` is the time that the changes in bulge were taken over.
fn scatter_of_few(take changes: List<F64>, length: Millis) -> F64 {
  // The first may hold the tail of a slow dip, so it counts for little more than the others, if
  // there are enough of them.
  if changes.size >= 5 and changes[1..].max() is some(most) {
    changes[0] = min(changes[0], 1.25 * most)
  }

  // Among so few, a change of heat can be the quartile, but moves their mean square less. For
  // normal noise, that's 5 variances.
  count = F64(changes.size)
  from_squares = (changes.sum(change => change * change) / (count - 1.0) / 5.0).sqrt()

  // A handful may all be small by chance, above all in a short roast. These factors were chosen by
  // simulation, so that noise is still a difference in at most 1 row in 50.
  caution = 1.0 + (F64(minute) / F64(max(length, shortest_time_for_noise))).powi(2)
  caution * min(
    quartile_scatter(changes) * (1.0 + 1.0 / count),
    from_squares * (1.0 + 4.0 / count.powi(3)),
  )
}

// The mean of neighboring readings. Its time is in milliseconds from the start of its run.
data Block { time: F64 = 0.0, degrees: F64 = 0.0, count: Int = 0 }

// Noise lasts for several readings if a logger repeats or averages them. Neighboring readings then
// agree closely, so it only shows between the means of longer blocks.
//
// A wobble is how far a run of blocks is from a smooth curve. It's scaled so that, if each
// reading's noise is its own, it has the same standard deviation as a reading.
data Wobble { span: Span, degrees: F64 }

// Repeated readings only wobble fully where the blocks line up with them, so a run starts about
// once a second, and the percentile is a high one. For normal noise, it's 1.44 standard deviations.
fn estimate_wobble(probe: Probe, readings: [Reading]) -> F64 {
  dropouts = probe.dropouts()
  var wobbles = List<F64>(), across_dropouts = List<F64>(), due: Millis = probe.log.events.charge
  for i, reading in readings {
    if reading.time < due { continue }
    due = reading.time + second
    wobble = first_wobble(readings[i..]) else continue
    next = dropouts.partition_point(dropout => dropout.end <= wobble.span.start)
    if dropouts.get(next) is some(dropout) and dropout.overlaps(wobble.span) {
      across_dropouts.push(wobble.degrees)
    } else {
      wobbles.push(wobble.degrees)
    }
  }

  percentile(usable_samples(wobbles, across_dropouts, enough_wobbles), 85) / 1.44
}

// Measures the run that starts with the first reading. Returns none if the readings run out, or are
// too far apart to share their noise.
fn first_wobble(readings: [Reading]) -> Wobble? {
  origin = (try readings.first()).time
  var blocks = [Block {}; blocks_in_run], next = 0
  for edit block in blocks {
    limit = (try readings.get(next)).time + longest_noise
    var elapsed = 0, degrees = 0.0, count = 0
    while next < readings.size and readings[next].time < limit {
      elapsed += readings[next].time - origin
      degrees += readings[next].degrees
      count += 1
      next += 1
    }

    if count < 2 { return none }
    block = Block { time: F64(elapsed) / F64(count), degrees: degrees / F64(count), count }
  }

  Wobble { span: Span { start: origin, end: readings[next - 1].time }, degrees: roughness(blocks) }
}

// The size of the blocks' divided difference, which is zero for any cubic, over its standard
// deviation if each reading had a degree of its own noise.
fn roughness(blocks: [Block; blocks_in_run]) -> F64 {
  var difference = 0.0, variance = 0.0
  for i, block in blocks {
    var product = 1.0
    for j, other in blocks {
      if j != i { product *= block.time - other.time }
    }

    weight = 1.0 / product
    difference += weight * block.degrees
    variance += weight * weight / F64(block.count)
  }

  difference.abs() / variance.sqrt()
}

// A probe that keeps dropping out mustn't look free of noise, so the samples across its dropouts
// count if there aren't enough others. Whatever the curve did during a dropout then counts as noise
// too, which errs toward a wide margin.
fn usable_samples(take clean: List<F64>, across_dropouts: [F64], enough: Int) -> List<F64> {
  if clean.size < min(across_dropouts.size, enough) { clean.extend(across_dropouts) }
  clean
}

// A percentile of few samples is often too low, so this takes the next sample up.
fn percentile(take samples: List<F64>, percent: Int) -> F64 {
  if samples.is_empty() { return 0.0 }
  samples.sort_by(sample => sample)
  samples[min((samples.size - 1) * percent / 100 + 1, samples.size - 1)]
}
