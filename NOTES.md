# Notes

## Open questions
- The spec names no file format. Logs are read as CSV with a time, a temperature and an event
  column. Does the owner need a logger's own format too?
- The spec names no unit. Temperatures aren't converted, so all the logs of one run have to use the
  same one.

## Rules that must always hold
1. My batch's charge and first crack line up exactly with the reference's.
2. A rate of rise is in degrees per minute of real roasting time, however far a timeline is
   stretched.
3. Smoothing never moves an event, and never makes the curve lag.
4. Nothing is smoothed, and no rate is given, across a probe dropout. I see it as unknown.
5. A log without charge or first crack is refused, and I'm told why.
6. A batch is only called faster where its rate of rise was higher, and slower where it was lower.
7. No part of the time that's compared is left out of the report, or reported twice.
