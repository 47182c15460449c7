# roastcmp

Lines up coffee roast logs at charge and first crack, and reports where each batch heated faster or
slower than a reference, and by how much.

    stet build -o tmp/roastcmp
    tmp/roastcmp samples/reference.csv samples/tuesday.csv

The samples are simulated. For them, it prints:

    Reference: samples/reference.csv
      First crack: 8:25 after charge
      Development: 2:00 after first crack
      Probe dropouts: none

    Batch: samples/tuesday.csv
      First crack: 9:10, 0:45 later than the reference
      Development: 1:40, 0:20 shorter than the reference
      Probe dropouts: 6:35-7:05

      Charge to first crack, stretched to line up:
        reference  batch      the batch's rate of rise
        0:00-2:00  0:00-2:11  faster by 5.5°/min
        2:00-2:30  2:11-2:43  no clear difference (+0.1°/min)
        2:30-6:03  2:43-6:35  slower by 2.7°/min
        6:03-6:30  6:35-7:05  unknown: batch probe dropped out
        6:30-8:25  7:05-9:10  no clear difference (0.0°/min)

      After first crack, until either roast ends:
        reference   batch       the batch's rate of rise
        8:25-8:55   9:10-9:40   no clear difference (+0.6°/min)
        8:55-10:05  9:40-10:50  faster by 1.4°/min

Times count from each log's own charge. "Faster" means a higher rate of rise, so in the dip after
charge, it's the batch whose temperature falls less steeply. You can name any number of batches.

| Option | What it does | Default |
|-|-|-|
| `--rows` | Also lists both rates for each row | off |
| `--tolerance RATE` | Ignores differences of up to this many degrees per minute | 1.0 |
| `--step SECONDS` | Sets the length of a row | 30 |
| `--window SECONDS` | Sets how much time a rate is smoothed over | 60 |

It exits with 1 if a log is refused or can't be read, and with 2 for a wrong command line. A refused
batch doesn't stop the others from being compared.

## Logs

A log is a CSV file with these three columns, in any order. Other columns and events are ignored.

    time,temperature,event
    0:00,200.2,charge
    0:05,176.4,
    0:10,,
    8:25,196.3,first crack
    10:25,211.9,drop

- A **time** is seconds, `m:ss` or `h:mm:ss`, and may have a fraction. Charge needn't be at zero.
- A **temperature** is left empty if the reading is missing. Use the same unit in every log.
- The **events** `charge` and `first crack` are required, and may have rows of their own. The roast
  ends at `drop`, or else at the last row. Write a temperature beside each event if you can. If an
  event falls between two readings, the time between them is unknown.

## Method

- **Lining up.** The batch is stretched evenly from charge to first crack. After first crack, the
  roasts are compared second for second until either ends.
- **Smoothing.** A row's rate is the slope of the straight line that best fits the curve over a
  window centered on that row, on the log's own clock. Near an event or unknown time, the window
  shrinks equally on both sides.
- **Spikes.** A reading counts as missing if it's over 10 degrees above both of its neighbors, or
  over 10 below both, and each is within 12 seconds of it.
- **Dropouts.** The time between two readings is a dropout if a reading is missing there, or if it's
  over 90 seconds. So is a gap of over 2.5 times the roast's median gap, unless it's *steady*: one
  of five in a row whose longest is at most 1.5 times their shortest.
- **A log's ends.** Any part of the roast before the first reading or after the last is unknown.
  It's a dropout only if it's longer than the median gap, or has a missing reading in it or at
  either end. An event beside an empty temperature isn't a missing reading there.
- **The dip.** The time between two readings is also unknown if it's over 12 seconds, and starts
  earlier than 2:00 after charge. That alone isn't a dropout.
- **Noise.** A difference counts only if it exceeds the row's *margin*: the tolerance, or three
  standard errors of the probes' estimated noise if that's more. It allows for noise that lasts up
  to five seconds, as it does if a logger repeats or averages its readings.

These rules are simple, and a difference may be false where they fall short:

- **Smaller or repeated spikes.** A spike is believed if it's within 10 degrees of a neighbor, or
  over 12 seconds from one, or is the first or last reading. So are two like spikes in a row.
- **A frozen probe.** One that keeps giving the same temperature isn't a dropout, so the batch looks
  stalled, and then seems to leap. In the steepest part of the dip, even a value that's repeated for
  a few seconds can be stale enough to show in the first row, if the probe is otherwise quiet.
- **Noise that lasts longer** than five seconds, such as a slow drift, is taken for the roast's own.

## What's proved

The proofs start from a log's rows, once they're read, and stop at the stretches, before they're
written as text. They cover every call that returns.

- **Events.** A log that lacks charge or first crack is refused. If its other marks make sense, the
  refusal is for the event that it lacks. A log's events are accepted if both are marked and its
  marks are in order and agree. They then keep their marked times, and the roast ends at its drop
  or its latest row.
- **Lining up.** Stretching puts both events exactly on the reference's, is even to the millisecond,
  never runs time backward, and leaves the time after first crack unstretched. The two phases meet
  at first crack, and run from charge until either roast ends.
- **Dropouts.** The usual gap is the median of the roast's gaps. A log's list of dropouts is in
  order, and has all the time that the rules above call a dropout, and no other. Finding the missing
  readings and the spikes is only tested.
- **Rates.** Each rate is the fit to its own log's readings, on that log's clock. Its window is
  exactly centered on its row, and lasts at least 5 seconds. It crosses no event and no dropout, and
  stays between the first reading and the last. It uses no reading from the far side of an event or
  of a long gap in the dip. That the fit gives the right slope, and doesn't lag, is only tested.
- **Unknown time.** An unknown row blames each probe that dropped out during it, and only if that
  probe was out for the whole row, give or take a millisecond of each clock. Any time in which both
  curves are known for 5 seconds of each log, and a millisecond more of the batch's, is measured.
  That last proof needs a step to last 5 seconds in the batch too, as the default one does unless
  the batch reaches first crack over six times as quickly.
- **Verdicts.** A measured row is called faster or slower exactly when its rates differ that way by
  more than both the tolerance and three standard errors. A row is called unknown exactly when it
  wasn't measured. The size of a standard error is only tested.
- **Stretches.** The rows, and the stretches that are made from them, cover each phase on both
  clocks with no hole and no overlap. A stretch has the verdict of every row in it, and its
  neighbors have other verdicts. Its amount is its rows' mean difference, weighted by time, to the
  nearest tenth. If it's faster or slower, that amount is over the tolerance, in that direction.

## What's only tested

- Reading times, temperatures, marks and missing readings from the CSV, and finding spikes, partly
  against a model.
- The fit, against a plain regression and on curves whose rates are known, and a window's width.
- The noise estimate and the standard errors, on simulated normal noise. That includes noise that's
  repeated or averaged for up to five seconds, which is called a difference in under 1 row in 50.
- The command line, the words of a refusal, and the report. That includes giving each phase its two
  logs, counting times from each log's charge, and the words for each verdict and each probe.

It's checked at run time that a parsed log's readings are in order and that a phase lies within both
roasts, as are indexes and overflow.
