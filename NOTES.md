# Notes

## Rules that must always hold
1. My batch's charge and first crack line up exactly with the reference's.
2. A rate of rise is in degrees per minute of real roasting time, however far a timeline is
   stretched.
3. Smoothing never moves an event, and never makes the curve lag. A marked milestone keeps its
   marked time.
4. Nothing is worked out or smoothed across time that's unknown, for a dropout or any other reason:
   no rate, average, temperature or unmarked milestone. I see it as unknown, or as `?`.
5. A log without charge or first crack is refused, and I'm told why.
6. A batch is only called faster where its rate of rise was higher, and slower where it was lower.
7. No part of the time that's compared is left out of the report, or reported twice.
8. A spike gives the same report as `NaN` in its place would, so long as no other reading becomes or
   stops being a spike.
9. A probe is blamed for just the time of its dropouts, in the table's lines as in the list.
10. A log's milestones, its averages and whether it seems °C or °F never depend on the log it's
    compared with.
11. Before rounding, a log's three stages, when known, are never negative and add up exactly to its
    time from charge to drop.
12. `--milestones`, `--dry-end` and `--averages` change nothing in the report but their own tables.
13. Noise that's even through a roast, and lasts up to five seconds, is called a difference in at
    most 1 row in 50.
14. A note's wording never changes a report, unless it names an event.

## Other rules

### Reading a log
- Names of columns and events ignore case, spaces, punctuation and symbols, but no letter of any
  script, so `ΔBT` isn't `BT`. Common short forms such as `BT`, `FCs`, `DRYe` and `yellow` are
  accepted. The tables in src/input/names.stet list them. A °C or °F in the header is ignored.
- Cells may be separated by commas, semicolons, tabs or bars, as the header shows, and a number may
  have a decimal comma. A line that isn't UTF-8 is read as Latin-1.
- An event cell is blank if it has only spaces, of any script. As in any CSV, a note that holds the
  separator or a `"` has to be quoted.
- A row whose temperature and event are both blank is a missing reading, whatever else it holds. So
  are `NaN`, `NA`, `N/A`, `null`, `?`, `-`, `--`, and any temperature of 0 or less or over 900. Any
  other text in place of a temperature gets the log refused.
- An event or a note beside an empty temperature may be anywhere in the file. It counts as a missing
  reading only if it's between two readings that are over 1.5 median gaps apart, and that gap isn't
  steady.
- Readings with the same time are averaged, and a missing one at that time is ignored.
- A spike is a reading that's over 10 degrees above both of its neighbors, or over 10 below both,
  where each is within 12 seconds of it. It counts as missing. Neighbors are found after averaging,
  and before any spike is taken out. An event on a spike's row keeps its time.
- A log is also refused if its readings go back in time, if charge, first crack or drop is marked at
  two times, if first crack isn't after charge, or if drop is before first crack.

### Dropouts and other unknown time
- The time between two readings is a dropout if a reading is missing there, or if it's over 90
  seconds. So is a gap of over 2.5 median gaps, unless it's *steady*: one of five in a row whose
  longest is at most 1.5 times their shortest. Those five may be before charge or after the roast's
  end, and may hold missing readings.
- The median gap is taken over the gaps that are at least partly between charge and the roast's end.
  Of two in the middle, it's the longer.
- Any part of the roast before the first reading or after the last is unknown. It's a dropout only
  if it's longer than the median gap, or has a missing reading in it or at either end.
- The time between two readings is also unknown if charge, first crack or the roast's end is inside
  it, or if it's over 12 seconds and starts earlier than 2:00 after charge. That alone isn't a
  dropout.
- A stretch is unknown if either log's time is, or if either window would be under 5 seconds.
  Unknown stretches that meet are shown as one only if they blame the same probes, and never across
  first crack. One that blames neither says "too few readings to measure", as the moments between a
  flickering probe's dropouts do.

### Rates and margins
- The curve joins neighboring readings with straight lines. A row's rate is the slope of the line
  that best fits the curve over a window centered on that row, on the log's own clock. Near an event
  or unknown time, the window shrinks equally on both sides.
- A row beside an event or unknown time takes in the leftover time, so it may be longer than a step.
- A row's margin is the tolerance, or if it's more, three standard errors of the probes' noise plus
  the allowance for the dip's bend.
- A probe's noise is estimated from its readings from 2:00 on, and the fewer they are, the wider the
  margin. If there are under five, or under two minutes of them without dropouts, the log is *very
  short*, and its dip is used too. A roast with under four readings is taken to have no noise.
- The estimate uses each run of four readings. Runs with a dropout are left out, unless they're the
  majority and there are under 20 others.
- Noise that lasts is estimated from runs of five blocks, each the mean of up to 5 seconds of two or
  more readings. Runs with a dropout are left out, unless they're the majority and there are under
  100 others. It widens the margin of every row of that log, and never narrows one.
- Where the dip is read more closely than the rest of the roast, its extra readings don't narrow the
  margin beyond that of the later pace, or of a reading every 5 seconds if that's closer.
- The allowance for the dip's bend covers each gap in a row's window that starts earlier than 2:00
  after charge. The bend is judged from the roast's readings on either side, even across a dropout.
  Only the greater of the two logs' allowances counts.

### Units
- A log's unit is judged by its reading at first crack, or else by the nearest on each side, however
  far away. Only readings from charge to the roast's end count. It seems °F if any of those is over
  300. It seems °C if all are under 250, and one is no earlier than a minute before first crack.
- The warning is given if one log seems °F and the other °C. Every difference of temperatures or of
  averages is then `?`.

### Milestones and averages
- A milestone's temperature is the reading at its time, or else is on the line between its
  neighbors. A drop that isn't marked is `?`, and so is anything that's worked out from a `?`.
- The turning point is the lowest reading from charge to first crack, both included. Of several
  equally low, it's the middle one, or the earlier of two middle ones. It's `?` if any of the roast
  is unknown between 15 seconds before the first of them and 15 seconds after the last.
- Dry end is the earliest of its marks that's strictly between charge and first crack, even with
  `--dry-end`. Its other marks are ignored, and none gets a log refused. Outside these tables, it's
  just a note.
- With no such mark, take the first reading that's at least as hot as the dry-end temperature, after
  the last of the lowest readings and no later than first crack. Dry end is where the line to it
  from the previous reading meets that temperature, to a microsecond, and shows that temperature.
  It's `?` if there's no such reading, if the lowest is already that hot, or if that line is in
  unknown time. It can be known though the turning point is `?`.
- The dry-end temperature is 150, or 300 in a log whose last reading from charge to first crack is
  over 300. `--dry-end` sets it for every log, to a number that's over 0 and at most 900.
- An average uses its milestones' times and temperatures before rounding. It's `?` unless the second
  is at least 5 seconds after the first.
- Unknown time hides no milestone or average that it only touches.
- For milestones and units, temperatures are compared to a billionth of a degree, so that the
  average of 100.1 and 100.3 is as low as 100.2.
- These tables show times to the nearest second, and the rest to the nearest tenth. A difference is
  batch minus reference, taken before rounding. It has a sign unless it shows as zero, and so does
  an average that falls.
- A half is rounded away from zero. That's whatever comes to a half at nine decimal places for
  degrees, or at six for percentages and averages. So 200.0499996 degrees shows as 200.0.
