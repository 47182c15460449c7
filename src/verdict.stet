// Decides where a batch ran faster or slower, and by how much.
part proofs/verdict

import ./alignment { Aligned, are_consecutive }
import ./comparison { Dropped, Rates, Row }
import ./smoothing { Rate }
import ./timeline { Span }

pub type Tolerance = Rate where it >= 0, "can't be negative"
pub type Verdict = faster | slower | similar | unknown(Dropped)

pub fn difference(rates: Rates) -> Rate { rates.batch.rate - rates.reference.rate }

// The largest difference that isn't reported. Noise alone seldom makes one of three standard
// errors. Both logs' lines cut across a bend on the same side, so only the greater miss counts.
pub fn margin(rates: Rates, tolerance: Tolerance) -> Rate {
  noise = 3.0 * rates.reference.noise.hypot(rates.batch.noise)
  bend = max(rates.reference.missed_bend, rates.batch.missed_bend)
  doubt = Rate.from_float(noise + bend, :half_even)
    else panic("noise and bends are bounded, as temperatures are")
  max(doubt, tolerance)
}

// A difference is clear if it's over the tolerance, and over three standard errors plus the
// greater missed bend.
spec fn is_clear(rates: Rates, tolerance: Tolerance) -> Bool {
  apart = (rates.batch.rate.units - rates.reference.rate.units).abs()
  noise = 3.0 * rates.reference.noise.hypot(rates.batch.noise)
  bend = max(rates.reference.missed_bend, rates.batch.missed_bend)
  doubt = Rate.from_float(noise + bend, :half_even)
  apart > tolerance.units and doubt is some(limit) and apart > limit.units
}

// Each row has just one verdict that fits it.
spec fn Verdict.fits(self, row: Row, tolerance: Tolerance) -> Bool {
  match row.outcome {
    :unknown(dropped) => self == :unknown(dropped)
    :measured(rates) if not is_clear(rates, tolerance) => self is :similar
    :measured(rates) if rates.batch.rate > rates.reference.rate => self is :faster
    :measured(_) => self is :slower
  }
}

pub fn judge(row: Row, tolerance: Tolerance) -> Verdict {
  claim result.fits(row, tolerance)

  // The verdict never points the wrong way, and what wasn't measured is never passed off as
  // similar.
  claim if result is :faster {
    row.outcome is :measured(rates) and rates.batch.rate > rates.reference.rate + tolerance
  }

  claim if result is :slower {
    row.outcome is :measured(rates) and rates.batch.rate < rates.reference.rate - tolerance
  }

  claim (result is :unknown(_)) == (row.outcome is :unknown(_))

  match row.outcome {
    :unknown(dropped) => :unknown(dropped)
    :measured(rates) if difference(rates).abs() <= margin(rates, tolerance) => :similar
    :measured(rates) => if difference(rates) > 0 { :faster } else { :slower }
  }
}

// Neighboring rows with the same verdict. An unknown stretch has no difference.
pub data Stretch { span: Aligned, verdict: Verdict, mean_difference: Rate? }

// A stretch is only faster or slower by an amount that's over the tolerance, and in that direction.
spec fn Stretch.has_fitting_amount(self, tolerance: Tolerance) -> Bool {
  match @verdict {
    :faster => @mean_difference is some(mean) and mean.units > tolerance.units
    :slower => @mean_difference is some(mean) and mean.units < -tolerance.units
    :similar => @mean_difference is not none
    :unknown(_) => @mean_difference is none
  }
}

// Each row that the stretch overlaps is wholly inside it, and has its verdict.
spec fn Stretch.agrees_with(self, rows: [Row], tolerance: Tolerance) -> Bool {
  every row in rows {
    if row.span.reference.overlaps(@span.reference) {
      @span.reference.contains(row.span.reference)
        and @span.batch.contains(row.span.batch)
        and @verdict.fits(row, tolerance)
    }
  }
}

// The stretch's amount is the mean over the rows from its start to its end.
spec fn Stretch.averages(self, rows: [Row]) -> Bool {
  any first in 0..rows.size {
    any end in first + 1..rows.size + 1 {
      rows[first].span.reference.start == @span.reference.start
        and rows[end - 1].span.reference.end == @span.reference.end
        and is_mean(@mean_difference, rows[first..end])
    }
  }
}

pub fn stretches(rows: [Row], tolerance: Tolerance) -> List<Stretch> {
  proved require are_consecutive(rows.map(row => row.span))

  // The stretches cover whatever the rows cover.
  claim every whole: Aligned {
    if whole.is_covered_by(rows.map(row => row.span)) {
      whole.is_covered_by(result.map(stretch => stretch.span))
    }
  }

  claim every stretch in result {
    stretch.agrees_with(rows, tolerance) and stretch.averages(rows)
  }

  claim every stretch in result { stretch.has_fitting_amount(tolerance) }
  claim every i in 1..result.size { result[i - 1].verdict != result[i].verdict }

  proof rows_are_ordered(rows)
  var found = List<Stretch>(), first = 0
  while first < rows.size {
    invariant are_consecutive(found.map(stretch => stretch.span))

    invariant if first > 0 {
      found[0].span.reference.start == rows[0].span.reference.start
        and found[0].span.batch.start == rows[0].span.batch.start
        and found[found.size - 1].span.reference.end == rows[first - 1].span.reference.end
        and found[found.size - 1].span.batch.end == rows[first - 1].span.batch.end
    }

    invariant if 0 < first < rows.size {
      not found[found.size - 1].verdict.fits(rows[first], tolerance)
    }

    verdict = judge(rows[first], tolerance)
    var end = first + 1
    while end < rows.size and judge(rows[end], tolerance) == verdict { end += 1 }

    stretch = join(rows[first..end], verdict)
    proof amount_fits(rows[first..end], stretch, tolerance)
    found.push(stretch)
    first = end
  }

  found
}

fn join(run: [Row], verdict: Verdict) -> Stretch {
  (first, last) = (run[0].span, run[run.size - 1].span)
  span = Aligned {
    reference: Span { start: first.reference.start, end: last.reference.end },
    batch: Span { start: first.batch.start, end: last.batch.end },
  }

  Stretch { span, verdict, mean_difference: mean_difference(run) }
}

// A row's difference in tenths of a degree per minute, times its length.
spec fn weighted_difference(row: Row) -> Int {
  :measured(rates) = row.outcome else return 0
  (rates.batch.rate.units - rates.reference.rate.units) * row.span.reference.length()
}

spec fn weighted_total(rows: [Row]) -> Int { rows.sum(row => weighted_difference(row)) }

spec fn total_length(rows: [Row]) -> Int { rows.sum(row => row.span.reference.length()) }

// This is the nearest tenth to the rows' mean difference, or none if any of them is unknown.
spec fn is_mean(amount: Rate?, rows: [Row]) -> Bool {
  some(mean) = amount else return rows.any(row => row.outcome is :unknown(_))
  rows.all(row => row.outcome is :measured(_))
    and 2 * (mean.units * total_length(rows) - weighted_total(rows)).abs() <= total_length(rows)
}

// Each row counts in proportion to its length.
fn mean_difference(rows: [Row]) -> Rate? {
  claim is_mean(result, rows)

  var weighted = 0, length = 0
  for row in rows {
    :measured(rates) = row.outcome else return none
    weighted += difference(rates).units * row.span.reference.length()
    length += row.span.reference.length()
  }

  Rate.units(weighted).div(length, :half_even)
}
