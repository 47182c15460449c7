// Lemmas for joining rows into stretches.
part of verdict

proof fn rows_are_ordered(rows: [Row]) {
  require are_consecutive(rows.map(row => row.span))
  claim every j in 0..rows.size {
    every i in 0..j {
      rows[i].span.reference.end <= rows[j].span.reference.start
        and rows[i].span.batch.end <= rows[j].span.batch.start
    }
  }

  if rows.size > 1 { rows_are_ordered(rows[..rows.size - 1]) }
}

proof fn sums_follow_the_verdict(run: [Row], verdict: Verdict, tolerance: Tolerance) {
  require every row in run {
    verdict.fits(row, tolerance) and row.span.reference.length() > 0
  }

  claim total_length(run) >= run.size
  claim if verdict is :faster {
    weighted_total(run) >= (tolerance.units + 1) * total_length(run)
  }

  claim if verdict is :slower {
    weighted_total(run) <= -(tolerance.units + 1) * total_length(run)
  }

  if run.size > 0 {
    sums_follow_the_verdict(run[..run.size - 1], verdict, tolerance)
  }
}

proof fn amount_fits(run: [Row], stretch: Stretch, tolerance: Tolerance) {
  require run.size > 0, is_mean(stretch.mean_difference, run)
  require every row in run {
    stretch.verdict.fits(row, tolerance) and row.span.reference.length() > 0
  }

  claim stretch.has_fitting_amount(tolerance)

  sums_follow_the_verdict(run, stretch.verdict, tolerance)
}
