# Notes

## Rules that must always hold
1. My batch's charge and first crack line up exactly with the reference's.
2. A rate of rise is in degrees per minute of real roasting time, however far a timeline is
   stretched.
3. Smoothing never moves an event, and never makes the curve lag. A marked milestone keeps its
   marked time.
4. Nothing is worked out or smoothed across time that's unknown, for a dropout or any other reason:
   no rate, average, temperature or unmarked milestone. I see it as unknown, or as `?`.
5. A log without charge or first crack is refused, and I'm told why.
6. A batch is only called faster where its rate of rise was higher, and slower where it was lower.
7. No part of the time that's compared is left out of the report, or reported twice.
8. A spike gives the same report as `NaN` in its place would, so long as no other reading becomes or
   stops being a spike.
9. A probe is blamed for just the time of its dropouts, in the table's lines as in the list.
10. A log's milestones, its averages and whether it seems °C or °F never depend on the log it's
    compared with.
11. Before rounding, a log's three stages, when known, are never negative and add up exactly to its
    time from charge to drop.
12. `--milestones`, `--dry-end` and `--averages` change nothing in the report but their own tables.
13. Noise that's even through a roast, and lasts up to five seconds, is called a difference in at
    most 1 row in 50.
14. A note's wording never changes a report, unless it names an event.

## Other rules
- Names of columns and events ignore case, spaces, punctuation and symbols, but no letter of any
  script, so `ΔBT` isn't `BT`. Common short forms such as `BT` and `FCs` are accepted. The tables in
  src/input/names.stet list them. A °C or °F in the header is ignored.
- Cells may be separated by commas, semicolons, tabs or bars, as the header shows, and a number may
  have a decimal comma. A line that isn't UTF-8 is read as Latin-1.
- An event cell is blank if it has only spaces, of any script. As in any CSV, a note that holds the
  separator or a `"` has to be quoted.
- `NaN`, `NA`, `N/A`, `null`, `?`, `-`, `--`, and any temperature of 0 or less or over 900, are
  missing readings. Any other text in place of a temperature gets the log refused.
- An event or a note beside an empty temperature may be anywhere in the file. It counts as a missing
  reading only if it's between two readings that are over 1.5 median gaps apart, and that gap isn't
  steady.
- The five gaps that make one steady may be before charge or after the roast's end, and may hold
  missing readings.
- The median gap is taken over the gaps that are at least partly between charge and the roast's end.
  Of two in the middle, it's the longer.
- Readings with the same time are averaged, and a missing one at that time is ignored.
- A log is also refused if its readings go back in time, if charge, first crack or drop is marked at
  two times, if first crack isn't after charge, or if drop is before first crack.
- A spike's neighbors are found after that averaging, and before any spike is taken out. An event on
  a spike's row keeps its time.
- The curve joins neighboring readings with straight lines, except where its time is unknown.
- A stretch is unknown if either log has no curve there, or if either window would be under 5
  seconds. Unknown stretches that meet are shown as one only if they blame the same probes, and
  never across first crack. One that blames neither says "too few readings to measure", as the
  moments between a flickering probe's dropouts do.
- A probe's noise is estimated from each run of four readings. Runs with a dropout are left out,
  unless they're the majority and there are under 20 others. A roast with under four readings is
  taken to have no noise.
- Where the dip is read more closely than the rest of the roast, its extra readings don't narrow the
  margin beyond that of the later pace, or of a reading every 5 seconds if that's closer.
- Noise that lasts is estimated from runs of five blocks, each the mean of up to 5 seconds of two or
  more readings. Runs with a dropout are left out, unless they're the majority and there are under
  100 others. It widens the margin of every row of that log, and never narrows one.
- The allowance for the dip's bend covers each gap in a row's window that starts earlier than 2:00
  after charge. The bend is judged from the roast's readings on either side, even across a dropout.
  Only the greater of the two logs' allowances counts, and it's never added to the tolerance.
- A row beside an event or unknown time takes in the leftover time, so it may be longer than a step.
- A marked dry end wins over `--dry-end`. An unmarked one shows the dry-end temperature, and is
  placed to a microsecond.
- For milestones and units, temperatures are compared to a billionth of a degree, so that the
  average of 100.1 and 100.3 is as low as 100.2.
- In the tables of milestones, stages and averages, a half is rounded away from zero. That's
  whatever comes to a half at nine decimal places for degrees, or at six for percentages and
  averages. So 200.0499996 degrees shows as 200.0.
