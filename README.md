# roastcmp

Lines up coffee roast logs at charge and first crack, and reports where each batch heated faster or
slower than a reference, and by how much.

    stet build -o tmp/roastcmp
    tmp/roastcmp samples/reference.csv samples/tuesday.csv

The samples are simulated. For them, it prints:

    Reference: samples/reference.csv
      First crack: 8:25 after charge
      Development: 2:00 after first crack
      Probe dropouts: none

    Batch: samples/tuesday.csv
      First crack: 9:10, 0:45 later than the reference
      Development: 1:40, 0:20 shorter than the reference
      Probe dropouts: 6:35-7:05

      Charge to first crack, stretched to line up:
        reference  batch      the batch's rate of rise
        0:00-2:00  0:00-2:11  faster by 5.5°/min
        2:00-2:30  2:11-2:43  no clear difference (+0.1°/min)
        2:30-6:03  2:43-6:35  slower by 2.7°/min
        6:03-6:30  6:35-7:05  unknown: batch probe dropped out
        6:30-8:25  7:05-9:10  no clear difference (0.0°/min)

      After first crack, until either roast ends:
        reference   batch       the batch's rate of rise
        8:25-8:55   9:10-9:40   no clear difference (+0.6°/min)
        8:55-10:05  9:40-10:50  faster by 1.4°/min

Times count from each log's own charge. "Faster" means a higher rate of rise, so in the dip after
charge, it's the batch whose temperature falls less steeply. You can name any number of batches.

| Option | What it does | Default |
|-|-|-|
| `--rows` | Also lists both rates for each row | off |
| `--tolerance RATE` | Ignores differences of up to this many degrees per minute | 1.0 |
| `--step SECONDS` | Sets the length of a row | 30 |
| `--window SECONDS` | Sets how much time a rate is smoothed over | 60 |
| `--milestones` | Also compares the milestones and stages | off |
| `--dry-end DEGREES` | Sets the dry-end temperature, and turns on `--milestones` | 150 or 300 |
| `--averages` | Also compares average rates of rise, and turns on `--milestones` | off |

It exits with 1 if a log is refused or can't be read, and with 2 for a wrong command line. A refused
batch doesn't stop the others from being compared.

## Logs

A log is a CSV file with these three columns, in any order. Other columns and events are ignored.

    time,temperature,event
    0:00,200.2,charge
    0:05,176.4,
    0:10,,
    8:25,196.3,first crack
    10:25,211.9,drop

- A **time** is seconds, `m:ss` or `h:mm:ss`, and may have a fraction. Charge needn't be at zero.
- A **temperature** is left empty if the reading is missing. Use the same unit in every log.
- The **events** `charge` and `first crack` are required, and may have rows of their own. The roast
  ends at `drop`, or else at the last row. Write a temperature beside each event if you can. If
  one of these three falls between two readings, the time between them is unknown.
- **Write `drop` by itself.** With other words or numbers beside it, as in `drop (214)`,
  `drop 下豆` or `drop gas`, it's only a note. Every log with no drop gets a warning, since its last
  rows may be of cooling beans.
- A **note** is any other event cell that isn't blank, such as `gas`, `+` or `🔥`, and may have a row
  of its own too. A row whose temperature and event are both blank is a missing reading, whatever
  its other columns hold.
- `dry end` may be marked too. Only `--milestones` tells it from any other note.

Nothing is converted, but the report warns of **mixed units** if one log seems °F and the other °C.
Each is judged by its reading at first crack, or else by the nearest on each side, however far away.
Only readings from charge to the roast's end count, and no spike does.

- It seems °F if any of those readings is over 300.
- It seems °C if all are under 250, and one is no earlier than a minute before first crack.
- **Otherwise it seems neither, and there's no warning,** even if the units are mixed. That's so if
  it's from 250 to 300 at first crack, or if its probe died for good over a minute before, at 300 or
  less.

## Method

- **Lining up.** The batch is stretched evenly from charge to first crack. After first crack, the
  roasts are compared second for second until either ends.
- **Smoothing.** A row's rate is the slope of the straight line that best fits the curve over a
  window centered on that row, on the log's own clock. Near an event or unknown time, the window
  shrinks equally on both sides.
- **Spikes.** A reading counts as missing if it's over 10 degrees above both of its neighbors, or
  over 10 below both, and each is within 12 seconds of it.
- **Dropouts.** The time between two readings is a dropout if a reading is missing there, or if it's
  over 90 seconds. So is a gap of over 2.5 times the roast's median gap, unless it's *steady*: one
  of five in a row whose longest is at most 1.5 times their shortest.
- **A log's ends.** Any part of the roast before the first reading or after the last is unknown.
  It's a dropout only if it's longer than the median gap, or has a missing reading in it or at
  either end. An event beside an empty temperature isn't a missing reading there.
- **The dip.** The time between two readings is also unknown if it's over 12 seconds, and starts
  earlier than 2:00 after charge. That alone isn't a dropout.
- **Noise.** A difference counts only if it exceeds the row's *margin*: the tolerance, or three
  standard errors of the probes' estimated noise if that's more. It allows for noise that lasts up
  to five seconds, as it does if a logger repeats or averages its readings. The dip isn't noise,
  so a log's noise is estimated from its readings from 2:00 on. The fewer they are, the wider the
  margin.
- **The dip's bend.** Straight lines between readings cut across the dip. So in the first two
  minutes, an allowance for the bend that they miss is added to those three standard errors. For a
  usual dip in °C, it's about 2°/min in the first row with readings every 5 seconds, and 7 with
  readings every 10. It's more if the dip starts gently. Read the dip closely to see small
  differences there.

These rules are simple, and a difference may be false where they fall short:

- **Smaller or repeated spikes.** A spike is believed if it's within 10 degrees of a neighbor, or
  over 12 seconds from one, or is the first or last reading. So are two like spikes in a row.
- **A frozen probe.** One that keeps giving the same temperature isn't a dropout, so the batch looks
  stalled, and then seems to leap. In the steepest part of the dip, even a value that's repeated for
  a few seconds can be stale enough to show in the first row, if the probe is otherwise quiet.
- **Noise that lasts longer** than five seconds, such as a slow drift, is taken for the roast's own.
- **A bend between sparse readings** can't be told after the first two minutes, and the margin
  doesn't allow for it. If the rate changes sharply between two readings that are a minute apart,
  the roast may be called faster or slower there than a closer log of itself.
- **The allowance in the dip is an estimate.** It can fall short in a very steep dip whose first
  readings are both sparse and uneven, or beside a dropout.

And a real difference may be missed where there's little to estimate the noise from:

- **A very short log.** If the roast has under five readings from 2:00 on, or under two minutes of
  them without its dropouts, the dip is used too, and its bend may widen the margin.
- **A short log that's kept by hand.** With a reading each minute for under nine minutes, a change
  of heat or the tail of a slow dip can't be told from noise, and may hide 4°/min or more.

## Milestones and stages

A batch that's hotter throughout has the same rate of rise. To show that too, `--milestones` adds
two tables to each batch's report:

    Milestones:
      milestone      reference  batch  difference  ref °  batch °  difference
      charge              0:00   0:00        0:00  200.2    200.3        +0.1
      turning point       1:05   1:05        0:00   97.5     97.6        +0.1
      dry end             4:26   4:49       +0:23  150.0    150.0         0.0
      first crack         8:25   9:10       +0:45  196.3    196.6        +0.3
      drop               10:25  10:50       +0:25  212.0    212.0         0.0

    Stages:
      stage        reference  batch  difference  ref %  batch %  difference
      drying            4:26   4:49       +0:23   42.6     44.4        +1.8
      browning          3:59   4:21       +0:23   38.2     40.2        +2.0
      development       2:00   1:40       -0:20   19.2     15.4        -3.8

Whatever can't be told is `?`, and so is anything that's worked out from it.

- The **temperature** at a moment is the reading at that time, after readings with the same time are
  averaged and spikes are taken out. With no reading then, it's on the straight line between the
  neighboring readings, or `?` if that time is unknown for any reason. Nothing is smoothed.
- The **turning point** is the lowest reading from charge to first crack, both included. Of several
  equally low, it's the middle one, or the earlier of two middle ones. It's `?` if any of the roast
  is unknown between 15 seconds before the first of them and 15 seconds after the last. Unknown time
  that only touches that span doesn't count.
- **Dry end** is the earliest event named `dry end`, `DRYe` or `yellow` that's strictly between
  charge and first crack. Case, spaces and punctuation don't matter. Other such marks are ignored,
  and none gets a log refused.
- **With no such mark,** take the first reading that's at least as hot as the dry-end temperature,
  after the last of the lowest readings and no later than first crack. Dry end is where the line to
  it from the previous reading meets that temperature. It's `?` if there's no such reading, if the
  lowest is already that hot, or if the time between those two readings is unknown. It can be known
  though the turning point is `?`.
- The **dry-end temperature** is 150, or 300 in a log whose last reading from charge to first crack
  is over 300. `--dry-end` sets it for every log, to a number that's over 0 and at most 900.
- A **drop** that isn't marked is `?`, since the last row may be of cooling beans.
- The **stages** are drying (charge to dry end), browning (dry end to first crack) and development
  (first crack to drop). Each one's percentage is of the time from charge to drop.

These times are never stretched. They're shown to the nearest second, and degrees and percentages to
the nearest tenth. A difference is batch minus reference, taken before rounding, so it may not match
the two numbers beside it. It has a sign unless it shows as zero. Under the warning of mixed units,
every difference of temperatures is `?`.

Since nothing is smoothed, **noise can shift a turning point or an unmarked dry end by some
seconds.**

## Average rate of rise

To show whether a batch kept to a plan, `--averages` adds one more table, after the stages:

    Average rate of rise:
      span                      ref °/min  batch °/min  difference
      turning point to dry end       15.7         14.1        -1.6
      dry end to first crack         11.6            ?           ?
      first crack to drop             7.9          9.2        +1.4

An average is the degrees gained from one milestone to the other, per minute of that log's own time.
It uses their times and temperatures before rounding, so it follows a marked dry end and `--dry-end`
as they do. It's `?` if:

- either milestone, or its temperature, is `?`
- the second milestone isn't at least 5 seconds after the first
- **any time between them is unknown,** since no rate is ever taken across that. One missing
  reading, spike or long gap in the dip is enough. Unknown time that only touches the span doesn't
  count, and nor does the other log's. The `?` above is for the batch's dropout at 6:35.

Averages are shown to the nearest tenth, with a half rounded away from zero. One that falls has `-`,
unless it shows as zero. Differences are as in the tables above, and under the warning of mixed
units, they're all `?`.

## What's proved

The proofs cover the steps between reading a log and writing the report, whenever those steps
finish. They take the readings as given: averaging those with the same time, and finding the spikes
and missing readings, are only tested. Here, an *event* is charge, first crack or the roast's end.

- **Events.** A log that lacks charge or first crack is refused. If its other marks make sense, the
  refusal is for the event that it lacks. A log's events are accepted if both are marked, they and
  any drop are in order, and none is marked at two times. They keep their marked times, and the
  roast ends at its drop or else its latest row.
- **Lining up.** The batch's charge and first crack land exactly on the reference's. The time
  between them is stretched evenly, to the millisecond, and never runs backward. The time after
  first crack isn't stretched, and is compared until either roast ends.
- **Dropouts.** A log's list of dropouts is in order. It has all the time that the rules above call
  a dropout, and no other. The median gap that those rules use is proved too.
- **Rates.** A rate comes from its own log's readings, on that log's clock. Its window is exactly
  centered on its row, lasts at least 5 seconds, and crosses no event and no unknown time. That the
  fit gives the right degrees per minute, and doesn't lag, is only tested.
- **Unknown time.** An unknown row blames just the probes that dropped out during it. Each of those
  was out for the whole row, give or take a millisecond of each clock.
- **Known time.** Wherever both curves are known for over 5 seconds of each log, on one side of
  first crack, they're compared. This is proved if a step lasts at least 5 seconds in the batch too.
  The default step does, unless the batch reaches first crack over six times as quickly.
- **Verdicts.** A row is called faster or slower exactly when its smoothed rates differ that way by
  more than its margin. It's called unknown exactly when it wasn't measured. **That the margin suits
  the probes' noise and the dip's bend is only tested,** so it isn't proved that a verdict is true
  of the beans. Method, above, says where a real difference may be missed, or a false one found.
- **Stretches.** A stretch is a line of the report, made of neighboring rows with the same verdict.
  The stretches cover the compared time once, on both clocks, and no two neighbors share a verdict.
  A stretch's amount is its rows' mean difference, weighted by time, to the nearest tenth. If it's
  faster or slower, that amount is over the tolerance, in that direction.
- **Marked milestones.** Each keeps its marked time, and drop is known only if it's marked. Dry end
  is the earliest of its marks that's strictly between charge and first crack, and those marks never
  get a log's events refused.
- **Unmarked milestones.** The turning point and an unmarked dry end are known exactly when the
  rules above say, and are where they say, to a microsecond. Choosing 150 or 300 is only tested.
- **Temperatures.** A milestone has the temperature of any reading at its time. Between two
  readings, it has one exactly when the time between them is known. A marked milestone's value there
  is only tested. So is rounding readings to a billionth of a degree, which is how they're compared.
- **Stages.** A stage is known exactly when the milestones at its ends are, and is never negative.
  When all three are known, they add up exactly to the time from charge to drop.
- **Averages.** An average is known exactly when both of its milestones have temperatures, the
  second is at least 5 seconds after the first, and no time between them is unknown. It's the
  degrees gained per minute, to the nearest millionth. **If dry end isn't marked, the length of the
  two spans beside it is only tested,** and so are those two averages' values and their 5-second
  rule. It's still proved that they cross no unknown time.
- **Units.** A log seems °F, °C or neither exactly as the rules above say, from its own readings.
  Printing the warning for the right pair of logs is only tested.

## What's only tested

- Reading times, temperatures, marks and missing readings from the CSV, and finding spikes, partly
  against a model. On generated notes, any that names no event is read just as `gas` is.
- The fit, against a plain regression and on curves whose rates are known, and a window's width.
- The noise estimate and the standard errors, on simulated normal noise. That includes noise that's
  repeated or averaged for up to five seconds, which is called a difference in under 1 row in 50.
  On generated logs of eight minutes, nothing in the dip changes the margin of a row whose window
  is after it.
- The allowance for the dip's bend. On generated dips at any two steady paces, a roast never differs
  from itself, and 12°/min shows in a usual dip.
- The command line, the words of a refusal, and the report. That includes handing the proved steps
  the right logs and options, counting times from each log's charge, the warnings, and the words for
  each verdict and each probe.
- The tables of milestones, stages and averages, with their percentages, differences and rounding.
  On generated logs, a log's cells are the same whatever it's compared with, and the rest of the
  report is the same with the tables as without.

Every run checks that a log's readings are in order and that the compared time lies within both
roasts. It checks indexes and overflow too.
