# roastcmp

roastcmp helps a coffee roaster to repeat a good batch. You give it the log of that batch, which is
the *reference*, and the logs of newer ones. It reports where each newer batch heated faster or
slower than the reference, and by how much.

A log holds the beans' temperature over time, and marks three events. **Charge** is when the beans
go into the roaster, **first crack** is when they begin to pop, and **drop** is when they come out.
The cold beans make the temperature fall after charge, so the first two minutes are called the
*dip*. The *rate of rise* is the number of degrees gained per minute.

## Comparing roasts

From this folder, build the program and run it on the two simulated samples:

    stet build -o tmp/roastcmp
    tmp/roastcmp samples/reference.csv samples/tuesday.csv

It prints this report:

    Reference: samples/reference.csv
      First crack: 8:25 after charge
      Development: 2:00 after first crack
      Probe dropouts: none

    Batch: samples/tuesday.csv
      First crack: 9:10, 0:45 later than the reference
      Development: 1:40, 0:20 shorter than the reference
      Probe dropouts: 6:35-7:05

      Charge to first crack, stretched to line up:
        reference  batch      the batch's rate of rise
        0:00-2:00  0:00-2:11  faster by 5.5°/min
        2:00-2:30  2:11-2:43  no clear difference (+0.1°/min)
        2:30-6:03  2:43-6:35  slower by 2.7°/min
        6:03-6:30  6:35-7:05  unknown: batch probe dropped out
        6:30-8:25  7:05-9:10  no clear difference (0.0°/min)

      After first crack, until either roast ends:
        reference   batch       the batch's rate of rise
        8:25-8:55   9:10-9:40   no clear difference (+0.6°/min)
        8:55-10:05  9:40-10:50  faster by 1.4°/min

The batch is stretched evenly so that its charge and first crack line up with the reference's. After
first crack, the roasts are compared second for second. Times count from each log's own charge.

The roasts are compared in short *rows*, and each line joins neighboring rows with the same verdict.
"Faster" means a higher rate of rise, so in the dip it means a gentler fall. A difference counts
only if it's over the row's *margin*, which allows for the probes' noise. A *dropout* is time in
which the temperature probe gave no readings. No rate is taken across one, so that time is unknown.

You can name any number of batches, and add these options:

| Option | What it does | Default |
|-|-|-|
| `--rows` | Also lists both rates and the margin for each row | off |
| `--tolerance RATE` | Ignores differences of up to this many degrees per minute | 1.0 |
| `--step SECONDS` | Sets the length of a row | 30 |
| `--window SECONDS` | Sets how much time a rate is smoothed over | 60 |
| `--milestones` | Also compares the milestones and stages | off |
| `--dry-end DEGREES` | Sets the dry-end temperature, and turns on `--milestones` | 150 or 300 |
| `--averages` | Also compares average rates of rise, and turns on `--milestones` | off |

The program exits with 1 if a log is refused or can't be read, and with 2 for a wrong command line.
A refused batch doesn't stop the others from being compared.

## Writing a log

A log is a CSV file with these three columns, in any order. Other columns are ignored.

    time,temperature,event
    0:00,200.2,charge
    0:05,176.4,
    0:10,,
    8:25,196.3,first crack
    10:25,211.9,drop

- A time is seconds, `m:ss` or `h:mm:ss`, and may have a fraction. Charge needn't be at zero.
- Leave a temperature empty if the reading is missing. Use °C in every log or °F in every log.
  Nothing is converted, but the report warns you if two logs seem to be in different units.
- Every log needs `charge` and `first crack`. Write a temperature beside each event if you can.
- Write `drop` by itself, since `drop (214)` is only a note. A log with no drop ends at its last
  row, and gets a warning. You may also mark `dry end`. Any other event cell, such as `gas`, is a
  note, which is ignored.

## Milestones and averages

A batch that's hotter throughout has the same rate of rise. To show that too, `--milestones` adds
two tables, and `--averages` adds a third:

    tmp/roastcmp samples/reference.csv samples/tuesday.csv --averages

The *turning point* is the bottom of the dip. *Dry end* is when the beans turn yellow, and if it
isn't marked, it's taken to be at 150 °C or 300 °F. Whatever can't be told is shown as `?`.

    Milestones:
      milestone      reference  batch  difference  ref °  batch °  difference
      charge              0:00   0:00        0:00  200.2    200.3        +0.1
      turning point       1:05   1:05        0:00   97.5     97.6        +0.1
      dry end             4:26   4:49       +0:23  150.0    150.0         0.0
      first crack         8:25   9:10       +0:45  196.3    196.6        +0.3
      drop               10:25  10:50       +0:25  212.0    212.0         0.0

    Stages:
      stage        reference  batch  difference  ref %  batch %  difference
      drying            4:26   4:49       +0:23   42.6     44.4        +1.8
      browning          3:59   4:21       +0:23   38.2     40.2        +2.0
      development       2:00   1:40       -0:20   19.2     15.4        -3.8

    Average rate of rise:
      span                      ref °/min  batch °/min  difference
      turning point to dry end       15.7         14.1        -1.6
      dry end to first crack         11.6            ?           ?
      first crack to drop             7.9          9.2        +1.4

Drying runs from charge to dry end, browning from there to first crack, and development from there
to drop. Each percentage is of the time from charge to drop. Nothing here is stretched or smoothed.

## Limits

A reported difference may be false in these cases:

- The dip is stretched too, so a later first crack alone makes it "faster", as in the example above.
- A wild reading, or *spike*, is believed if it's within 10 degrees of a neighbor, is over 12
  seconds from one, or is the first or last. So are two like bad readings in a row, which also move
  milestones and averages.
- A frozen probe isn't a dropout, so the batch seems to stall and then leap. In the steepest part of
  the dip, a few seconds of that can show.
- Noise that lasts over five seconds, such as a slow drift, is taken for the roast's own. Noise that
  grows during a roast is called a difference more often.
- A long `--window` can reverse a row's verdict.
- After the dip, a sharp change between readings that are a minute apart can make a roast differ
  from a closer log of itself. The margin allows for that in the dip, but can fall short if the dip
  is very steep and its first readings are sparse and uneven, or are beside a dropout.

A real difference may be missed in these:

- The margin is wider in the dip. For a usual dip in °C, the first row's is wider by about 2°/min
  with readings every 5 seconds and by 7 with readings every 10, or by more if it starts gently.
- In a very short log, the dip counts as noise. With a reading each minute for under nine minutes, a
  change of heat or a slow dip's tail looks like noise too, and may hide 4°/min or more.
- In a log that changes pace, an extra reading beside an event can make false dropouts. So can a
  closely read dip.

Milestones, units and files have these limits:

- Noise can shift a turning point or an unmarked dry end by some seconds. One missing reading is
  enough to hide an average.
- A °F log whose probe dies under 300 gets its dry end at 150.
- Mixed units get no warning if a log is from 250 to 300 at first crack, or if its probe died for
  good over a minute earlier, at 300 or less.
- Times can't be in minutes, and the file can't be in UTF-16. Ditto marks (`"`) lose rows, and
  decimal commas can lose their tenths if commas also separate the cells.

## What's proved

The compiler proves the following for every log, whenever the program finishes the step in question.
The proofs take a log's rows and readings as given, and end before the report is written.
[NOTES.md](NOTES.md) has the exact rules that they refer to.

- A log's events are accepted exactly when charge and first crack are marked, they and any drop are
  in order, and none is marked at two times. Each keeps its marked time.
- The batch's charge and first crack land exactly on the reference's. The time between them is
  stretched evenly, to the millisecond, and the time after first crack isn't stretched.
- A log's list of dropouts has all the time that the rules call a dropout, and no other. An unknown
  row blames just the probes that dropped out during it, and each of those was out for all of it,
  give or take a millisecond.
- A rate comes from its own log's readings, on that log's clock. Its window is centered on its row,
  lasts at least 5 seconds, and crosses no event and no unknown time.
- Wherever both curves are known for over 5 seconds on one side of first crack, they're compared, so
  long as a step lasts at least 5 seconds in the batch too.
- A row is called faster or slower exactly when its smoothed rates differ that way by more than its
  margin, and unknown exactly when it wasn't measured.
- The stretches that become the report's lines cover the compared time once. Each one's amount is
  its rows' mean difference, weighted by time.
- A milestone is known exactly when the rules say, and is at the time that they say. It has the
  temperature of any reading at that time, and none is worked out across unknown time.
- No stage is negative, and when all are known, they add up to the time from charge to drop.
- An average is known exactly when the rules say, and never crosses unknown time. It's the degrees
  gained per minute between its milestones, to a millionth.
- A log seems °C, °F or neither exactly as the rules say.

## What's only tested

**It isn't proved that a verdict is true of the beans,** since the fit and the margin are only
tested, on simulated logs. These are the parts that rest on tests:

- The fit gives the right degrees per minute, over a window of the right width, and doesn't lag. It
  is checked against a plain regression, and on curves whose rates are known.
- The margin suits the probes' noise and the dip's bend. Simulated noise that lasts up to five
  seconds is called a difference in at most 1 row in 50, and a generated dip that's read at two
  steady paces never differs from itself.
- The CSV is read correctly, readings with the same time are averaged, and spikes and missing
  readings are found.
- A marked milestone between two readings gets the right temperature, temperatures are rounded
  correctly for comparing, and an unmarked dry end gets the right one of 150 and 300.
- The command line hands the proved steps the right logs and options. The report has the right
  words, warnings, times, percentages, differences and rounding.

Every run also checks that readings are in order, that the compared time lies within both roasts,
and that no index or sum is out of range. To check the proofs and run the tests, use
`stet prove --thorough` and `stet test --thorough --scripts`. [AGENTS.md](AGENTS.md) has a map of
the code.
