// Decides where a batch ran faster or slower, and by how much.
import ./alignment { Aligned }
import ./comparison { Dropped, Rates, Row }
import ./smoothing { Rate }
import ./timeline { Span }

pub type Tolerance = Rate where it >= 0, "can't be negative"
pub type Verdict = faster | slower | similar | unknown(Dropped)

pub fn difference(rates: Rates) -> Rate { rates.batch.rate - rates.reference.rate }

// The largest difference that isn't reported. Noise alone seldom makes one of three standard
// errors.
pub fn margin(rates: Rates, tolerance: Tolerance) -> Rate {
  noise = Rate.from_float(3.0 * rates.reference.noise.hypot(rates.batch.noise), :half_even)
    else panic("noise is bounded, as temperatures are")
  max(noise, tolerance)
}

// A difference is clear if it's over both the tolerance and three standard errors.
spec fn is_clear(rates: Rates, tolerance: Tolerance) -> Bool {
  apart = (rates.batch.rate.units - rates.reference.rate.units).abs()
  noise = Rate.from_float(3.0 * rates.reference.noise.hypot(rates.batch.noise), :half_even)
  apart > tolerance.units and noise is some(limit) and apart > limit.units
}

// Each row has just one verdict that fits it.
spec fn Verdict.fits(self, row: Row, tolerance: Tolerance) -> Bool {
  match row.outcome {
    :unknown(dropped) => self == :unknown(dropped)
    :measured(rates) if not is_clear(rates, tolerance) => self is :similar
    :measured(rates) if rates.batch.rate > rates.reference.rate => self is :faster
    :measured(_) => self is :slower
  }
}

pub fn judge(row: Row, tolerance: Tolerance) -> Verdict {
  claim result.fits(row, tolerance)

  // The verdict never points the wrong way, and what wasn't measured is never passed off as
  // similar.
  claim if result is :faster {
    row.outcome is :measured(rates) and rates.batch.rate > rates.reference.rate + tolerance
  }

  claim if result is :slower {
    row.outcome is :measured(rates) and rates.batch.rate < rates.reference.rate - tolerance
  }

  claim (result is :unknown(_)) == (row.outcome is :unknown(_))

  match row.outcome {
    :unknown(dropped) => :unknown(dropped)
    :measured(rates) if difference(rates).abs() <= margin(rates, tolerance) => :similar
    :measured(rates) => if difference(rates) > 0 { :faster } else { :slower }
  }
}

// Neighboring rows with the same verdict. An unknown stretch has no difference.
pub data Stretch { span: Aligned, verdict: Verdict, mean_difference: Rate? }

pub fn stretches(rows: [Row], tolerance: Tolerance) -> List<Stretch> {
  rows.chunks_by(row => judge(row, tolerance)).map(run => {
    (first, last) = (run[0].span, run[run.size - 1].span)
    span = Aligned {
      reference: Span { start: first.reference.start, end: last.reference.end },
      batch: Span { start: first.batch.start, end: last.batch.end },
    }

    Stretch { span, verdict: judge(run[0], tolerance), mean_difference: mean_difference(run) }
  })
}

// Each row counts in proportion to its length.
fn mean_difference(rows: [Row]) -> Rate? {
  var weighted = 0, length = 0
  for row in rows {
    :measured(rates) = row.outcome else return none
    weighted += difference(rates).units * row.span.reference.length()
    length += row.span.reference.length()
  }

  Rate.units(weighted).div(length, :half_even)
}
