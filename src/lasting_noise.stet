// Measures noise that lasts for several readings, as it does if a logger repeats or averages them.
// Neighboring readings then agree closely, so it only shows between the means of longer blocks.
import ./roast_log { Reading }
import ./timeline { Millis, Span, second }

pub const longest_noise: Millis = 5 * second

// Five blocks are the fewest that can stray from a cubic, which follows even the dip for that long.
const blocks_in_run = 5

// The mean of neighboring readings. Its time is in milliseconds from the start of its run.
data Block { time: F64 = 0.0, degrees: F64 = 0.0, count: Int = 0 }

// How far a run of blocks is from a smooth curve. It's scaled so that, if each reading's noise is
// its own, a wobble has the same standard deviation as a reading.
pub data Wobble { span: Span, degrees: F64 }

// Measures the run that starts with the first reading. Returns none if the readings run out, or are
// too far apart to share their noise.
pub fn first_wobble(readings: [Reading]) -> Wobble? {
  origin = (try readings.first()).time
  var blocks = [Block {}; blocks_in_run], next = 0
  for edit block in blocks {
    limit = (try readings.get(next)).time + longest_noise
    var elapsed = 0, degrees = 0.0, count = 0
    while next < readings.size and readings[next].time < limit {
      elapsed += readings[next].time - origin
      degrees += readings[next].degrees
      count += 1
      next += 1
    }

    if count < 2 { return none }
    block = Block { time: F64(elapsed) / F64(count), degrees: degrees / F64(count), count }
  }

  Wobble { span: Span { start: origin, end: readings[next - 1].time }, degrees: roughness(blocks) }
}

// The size of the blocks' divided difference, which is zero for any cubic, over its standard
// deviation if each reading had a degree of its own noise.
fn roughness(blocks: [Block; blocks_in_run]) -> F64 {
  var difference = 0.0, variance = 0.0
  for i, block in blocks {
    var product = 1.0
    for j, other in blocks {
      if j != i { product *= block.time - other.time }
    }

    weight = 1.0 / product
    difference += weight * block.degrees
    variance += weight * weight / F64(block.count)
  }

  difference.abs() / variance.sqrt()
}

// Returns the scatter that would move a rate as far as this probe's noise does, if each reading's
// noise were its own. `wobble` is the standard deviation of its wobbles.
pub fn effective_scatter(scatter: F64, wobble: F64) -> F64 {
  // The two variances are only estimates, so they may be a fifth apart when no noise lasts.
  lasting = wobble.powi(2) - 1.2 * scatter.powi(2)
  if lasting <= 0.0 { return scatter }

  // If it lasts the full five seconds, blocks share so much of it that little over a third shows.
  (scatter.powi(2) + 3.0 * lasting).sqrt()
}
