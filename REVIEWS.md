# Reviews

## 2027-01-06, after `--averages`

Four bugs, of which the last is slight. No panic, and nothing slow. Below, "the sample" is
samples/reference.csv, and options are the defaults unless they're given.

### Bugs, worst first

**1. In a log that's kept by hand, the dip widens the margin and hides a plain difference.** Write
two logs with a reading each minute, charge at 0:00, first crack at 8:00 and drop at 10:00:

    minute     0    1   2    3    4    5    6    7      8    9    10
    reference  200  98  109  127  144  158  171  182    193  201  209
    batch      200  98  109  127  140  150  159  empty  173  177  181

- Right: slower by about 4°/min over 3:00-6:00 and 8:00-10:00. The batch gains 4 degrees less in
  each of those minutes, and ends 28 cooler. Both curves are smooth, and README.md widens the margin
  only for a probe's noise. With 73 and 91 as both logs' first two readings, so that there's no dip,
  the program gives that answer, with margins of 1.8 to 2.3.
- Got: `no clear difference (-3.0°/min)` for 2:00-6:00, and `no clear difference (-4.0°/min)` for
  8:00-10:00. `--rows` shows margins of 7.9 to 10.2. No row is called slower.
- A short roast needs no missing reading. With first crack at 6:00, `200 98 109 127 145 163 181 199`
  against `200 98 109 127 150 173 196 219` is never called faster, though it's 5°/min faster from
  3:00. With one more minute in each (217 and 242), it's faster from 3:00.

**2. A roast that's read every 10 seconds is called slower than itself.** Compare the sample with
every other one of its own readings:

    awk -F, 'NR == 1 || $1 ~ /0$/ || $3' samples/reference.csv > ten.csv

- Right: no clear difference, or unknown. It's the same roast, so rule 6 forbids "slower", and none
  of README.md's limits (spikes, a frozen probe, lasting noise) applies.
- Got: `0:00-0:30  slower by 2.0°/min`.
- A noise-free curve in °F, read each second in the reference, is slower by 2.8 for the first minute
  if the batch reads it every 10 seconds, and by 4.1 at 12. Even at 5, its first row is slower by
  1.1. In seconds and °C, the curve was 65 + 135 exp(-t/25) + 0.36 t - 0.0002 t². Each reading was
  rounded to a tenth of a degree. With more places, the figures are 2.7, 4.0 and no difference.
- It isn't only the dip. Let that curve, in °C, go on at 3°/min from 8:30, with first crack at 8:00.
  Read each minute, it's `slower by 3.3°/min` over 8:00-8:30 than when it's read each second.

**3. A note with no letter or digit is taken for a lost reading.** In a copy of the sample, add the
row `5:02,,+` after the one for 5:00, as one might for more gas. `↑`, `?` and `🔥` do the same.

- Right: the report doesn't change, as it doesn't for `5:02,,gas`. README.md ignores other events.
  NOTES.md lets one be anywhere in the file, and makes it a missing reading only in a long gap.
- Got: `Probe dropouts: 5:00-5:05`, and that time is unknown. With `--averages`, dry end to first
  crack goes from 11.6 to `?`. If the row is last in the file, the log is refused, as "the time is
  earlier than that of the reading above it".

**4. A temperature isn't rounded as NOTES.md says.** Make the sample's charge `200.0499996`, and use
`--milestones`. It comes to a half at six decimal places, so by NOTES.md's last rule it's 200.1. The
program shows 200.0. That's the nearest tenth, so the note may be what's wrong.

### Gaps for the owner to decide

Each follows the written rules, but can mislead. I saw them all, and none gives a warning.

- **A file that's cut short.** If the sample's last row is cut to `10:25,21`, it's "slower by
  169.8°/min" than the whole one, since the last reading is never a spike. Should it be unknown?
- **Two bad readings in a row.** With 20 at 6:00 and 6:05 in the sample, the turning point moves to
  6:00, dry end to 6:09, and the average between them is 844.2. README.md warns only of false
  differences. Should such readings count as missing?
- **A drop that isn't recognized.** If it's written `drop (212)`, the roast ends at the last row.
  With 15 seconds of cooling logged, against a longer reference, that's "slower by 67.8°/min". With
  no drop, a last row `25:00,,bagged` makes the sample's development "14:35 longer", and a dropout.
  Should the opening lines say that no drop is marked?
- **Units, if a probe is out around first crack.** With no reading within a minute of it, a °F log
  against a °C one has no warning, and is "faster by 11.9°/min". A °F log whose probe dies before
  300, after a turning point of 142, gets its dry end at 150: at 1:41, where the whole log has 7:22.
  Should the unit be judged from more of the log?
- **Averages are easily lost.** One missing reading makes one `?`, as NOTES.md asks about. So does a
  first crack that's marked between two readings: at 8:27 in the sample, two of the three are `?`.
  A logger that times events apart from its readings will nearly always do that.
- **A row for another column.** With a `gas` column, the row `5:02,,,40` is a dropout, as in bug 3.
- **Noise that changes.** With noise of 0.2 degrees until first crack and 1.0 after it, and readings
  5 seconds apart, identical roasts differ in 8.5% of rows. README.md doesn't give this limit.
- **A frozen probe, or a drift.** Frozen for a minute, the sample is slower by 6.4 and then faster
  by 7.9. A drift of 1.5 degrees each way, every two minutes, gives about 2.6 each way all through.
- **Smoothing can reverse a row.** A row that's 2°/min slower, just before a surge of 7.5 degrees in
  15 seconds, is called faster with `--window 120`. Rule 6 holds only of the smoothed rates.

### What I tried, and found right

- Milestones, stages and averages against a separate model in exact fractions, on 4,000 random pairs
  with ties, spikes, gaps, changes of pace, shared times and events between readings. All matched.
- Even noise on identical roasts: each reading's own, repeated, averaged, or from whole degrees,
  with readings 0.1 to 60 seconds apart. At most 1.1% of rows were called different.
- CRLF, a byte-order mark, each separator, decimal commas, short rows, stray quotes, notes that look
  like events, a log twice over, two roasts in a file, a file cut at each of its last 21 bytes, a
  folder, a missing file and `/dev/stdin`. Apart from the above, each was read or refused.
- Dry end marked before the turning point, at it, and 5 seconds or a millisecond less from either
  neighbor. `--dry-end` at, and just over, the lowest reading and the one at first crack.
- The limits of the options, times of ±10¹² seconds, and a first crack a millisecond after charge.
- Two logs of 3 million rows take 5 seconds, or 17 with `--step 10 --window 3600`. Two with 250,000
  missing readings each take under a second.

### What's called proved

No claim ties down `leftover_picos`, the correction to an unmarked dry end's time. In a scratch copy
I made it seconds long. src/milestones.stet still proved, and the sample's first average went from
15.7 to 15.6. The tests caught it. README.md now says that those averages rest on tests.

## 2027-01-07, a second look at the same program

Three more bugs, of which the last is slight. The program hasn't changed, so those above are still
open. "The sample" is as above.

### Bugs, worst first

**1. Five times that are a millisecond early hide a plain difference for the whole roast.** These
logs have no noise, a reading every 5 seconds, and a dip that starts gently, as a slow probe's does:

    log() { awk -v gain=$1 -v early=$2 'BEGIN { print "time,temperature,event"
      for (t = 0; t <= 600; t += 5) printf "%.3f,%.1f,%s\n", t - (t < 50 && t % 10) * early,
        65 + .36*t - .0002*t*t + 178*exp(-t/25) - 43*exp(-t/6) + (t > 180) * gain * (t-180) / 60,
        t == 0 ? "charge" : t == 480 ? "first crack" : t == 600 ? "drop" : "" }'; }
    log 0 0 > reference.csv
    log 5 0.001 > batch.csv

- Right: faster by about 5°/min from 3:00 on. The batch ends 35 degrees hotter, and README.md widens
  the margin only for a probe's noise. With `log 5 0`, the program says so, with margins of 1.0.
  That log differs only in having 5, 15, 25, 35 and 45 for the times 4.999 to 44.999.
- Got: `no clear difference (+3.1°/min)` up to first crack, and `no clear difference (+5.0°/min)`
  after it. `--rows` shows margins of 6.4 to 16.8. No row is called faster.
- A logger's ordinary jitter does it now and then. With each time off by up to 20 ms at random, the
  margin at least doubled in 7 of 1,000 batches, and in 8 with half a degree of noise. It didn't in
  1,000 such copies of the sample.
- So does reading the dip more closely. With a gain of 2, exact times, and readings every 2 seconds
  until 0:30, no row is faster. With readings every 5 seconds throughout, it's faster from 3:00.

**2. Mixed units get no warning if the °F log passes 300 in the minute before first crack.** Compare
the sample with itself in °F, from a probe that reads low:

    awk -F, -v OFS=, 'NR > 1 { $2 = $2 * 1.8 - 43 } 1' samples/reference.csv > low.csv

- Right: the warning. NOTES.md gives it if, within a minute of first crack, one log is over 300 and
  the other under 250. At first crack they're 310.3 and 196.3, and low.csv is over 300 from 7:50 on.
  The program takes it for °F itself, since it puts its dry end at 300.
- Got: no warning, and `1:00-8:25  faster by 10.5°/min`. With `--milestones`, first crack differs by
  `+114.0` degrees, where it should be `?`.

**3. A log with bars and decimal commas is refused if an early row is short.**

    tr ',.' '|,' < samples/reference.csv | sed 's/^0:10|.*/0:10/' > bars.csv

- Right: a dropout at 0:05-0:15, as with semicolons, tabs or decimal points, or if the short row is
  at 0:55. NOTES.md allows both bars and decimal commas.
- Got: refused, as "its first row names no time column", though that's `time|temperature|event`. A
  line of one space after charge does the same, and so does an extra bar after every reading.

### Gaps for the owner to decide

Each follows the written rules, but can mislead. I saw them all.

- **Following README.md's advice makes false dropouts.** It wants close readings in the dip, and a
  temperature beside each event. Keep the sample's readings every 10 seconds until 2:00, then each
  minute, and its events. Nothing is lost, yet 8:25-10:00 is a dropout. Add the true reading
  `4:25,149.7,dry end`, and so are 2:00-4:00 and 4:25-8:00. At 5 and then 30 seconds, 8:30-10:25 is
  one. Should an extra reading be able to stop a pace from being steady?
- **A later first crack makes the same dip "faster".** Move the sample's mark to 8:45, and change no
  reading. It's `faster by 3.1°/min` over 0:00-1:30, since the dip is stretched too. README.md's own
  example leads with "faster by 5.5°/min", for two dips that turn at 1:05 and 0.1 degrees apart.
  Should the report or README.md warn of that?
- **Ditto marks lose rows.** In a hand-typed log with a `gas` column, a `"` there on two rows makes
  one quoted cell, as CSV says, and the second row vanishes. On the sample's last two rows, it loses
  the drop, and development is "0:05 shorter", with no warning.
- **Decimal commas between commas.** If events have rows of their own, `0:05,176,4` is read as 176
  with the note `4`. The sample loses every tenth, and its dry end moves to 4:30, with no warning.
- **Times in minutes.** With `8.417` for 8:25 in both samples, they're taken for roasts of 10
  seconds, and the batch is "slower by 52.2°/min". Should so short a roast be refused?
- **Refusals that don't help.** A log in UTF-16 is told that it "names no time column". A row with
  no time is refused even if it only fills a column that's ignored.

### What I tried, and found right

- The list of dropouts, and each measured row's times and rates, against a separate model. That was
  3,000 random pairs and 28,000 rows, with jitter, changes of pace, spikes, gaps, notes, and several
  steps and windows. All matched, and each report was the same with its logs' clocks shifted,
  columns reordered, times as `h:mm:ss`, and semicolons.
- Noise on identical roasts, in 208 setups that include jitter, missing readings, `--tolerance 0`,
  and steps and windows from 10 to 300 seconds. At most 1.6% of rows were called different.
- Commas in headings, blank lines, CR alone, odd numbers as temperatures and options, a refusal's
  line number after a quoted line break, a name in Latin-1, and a full disk for the report.
- A reading each millisecond, 86,000 spikes, 500,000 marks or columns, a 15 MB note, and 5,000
  batches. Each took under 2 seconds.

One panic, which I don't count since no real log could cause it. With charge and two readings at
-10¹² seconds, and then 6,000 readings a millisecond apart near +10¹², it stops with "Overflow".
